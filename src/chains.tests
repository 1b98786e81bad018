// Small networks, and a slow, plain model of what their links allow.
import ./network { Link }

pub const point_count = 5

pub type Point = Int where 0 <= it < point_count
pub type Small = Int where -9 <= it <= 9

pub fn links_of(drawn: [(Point, Point, Small)]) -> List<Link> {
  drawn.map(((from, to, gap)) => Link { from, to, gap })
}

// The model: the largest total gap along any chain of links from each point to each other one.
pub fn longest_chains(links: [Link]) -> List<List<Int?>> {
  var longest = List.filled(point_count, List<Int?>.filled(point_count, none))
  for point in 0..point_count { longest[point][point] = 0 }
  for link in links {
    longest[link.from][link.to] = max(longest[link.from][link.to] else link.gap, link.gap)
  }

  for via in 0..point_count {
    for from in 0..point_count {
      for to in 0..point_count {
        total = (longest[from][via] else continue) + (longest[via][to] else continue)
        longest[from][to] = max(longest[from][to] else total, total)
      }
    }
  }

  longest
}

pub fn is_possible(links: [Link]) -> Bool {
  longest = longest_chains(links)
  every point in 0..point_count { longest[point][point] == 0 }
}

pub fn check_loops(links: [Link], loops: [List<Size>]) {
  expect loops.is_empty() == is_possible(links)
  for found in loops {
    var total = 0
    for i, from in found {
      joining = links.filter(link => link.from == from and link.to == found[(i + 1) % found.size])
      total += joining.map(link => link.gap).max() else panic("no link joins these points")
    }

    expect total > 0
  }
}
