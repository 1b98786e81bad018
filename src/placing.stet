// Fits a batch's events among those that are saved with the same boot and uptime. An event's tie
// names it and never changes, while its place orders it, and gives way when another goes before it.
import ./event { max_per_uptime, Place, Tie }
import ./state { Report }

pub data Kept { tie: Tie, place: Place, report: Report }
pub data Spot { tie: Tie, place: Place }

// Returns none if there's no room. `kept` is what's saved, in its order. Each of those stands for
// just one of the batch, which keeps both copies of a line that was logged twice in one tick.
pub fn spots_for(batch: [Report], kept: [Kept]) -> List<Spot>? {
  var places = places_around(batch, Map.of(kept, each => (each.place, each.report)))
  if first_fit(batch, kept) is some(repeats) {
    if not can_be_order(places) { places = make_room(repeats) }
    return with_ties(places, repeats, kept)
  }

  by_place = Map.of(kept, each => (Int(each.place), Spot { tie: each.tie, place: each.place }))
  with_ties(places, places.map(place => by_place.get(place)), kept)
}

// If the batch has all of `kept` in the same order, returns the one that each of its lines repeats.
fn first_fit(batch: [Report], kept: [Kept]) -> List<Spot?>? {
  var repeats = List<Spot?>.filled(batch.size, none), from: Size = 0
  for each in kept {
    at = from + (try batch[from..].find(each.report))
    repeats[at] = Spot { tie: each.tie, place: each.place }
    from = at + 1
  }

  repeats
}

fn can_be_order(places: [Int]) -> Bool {
  places.is_sorted() and places.all(place => place < max_per_uptime)
}

// Moves saved events along to fit the new ones in. The gaps that deleted events left are kept if
// there's room, so that those can come back.
fn make_room(repeats: [Spot?]) -> List<Int> {
  var places = List<Int>(), next = 0, shift = 0
  for repeat in repeats {
    if repeat is some(spot) {
      shift = max(shift, next - spot.place)
      next = spot.place + shift
    }

    places.push(next)
    next += 1
  }

  if can_be_order(places) { places } else { List.filled_by(repeats.size, i => i) }
}

// Gives each new event the first free tie from its place on, going round to 0 if need be.
fn with_ties(places: [Int], repeats: [Spot?], kept: [Kept]) -> List<Spot>? {
  var taken = Set.of(kept.map(each => each.tie)), spots = List<Spot>()
  for i, repeat in repeats {
    place = try Place.of(places[i])
    var tie: Tie = repeat?.tie else place

    // There are as many ties as places, so one is free.
    while repeat is none and taken.has(tie) { tie = (tie + 1) % max_per_uptime }
    taken.add(tie)
    spots.push(Spot { tie, place })
  }

  spots
}

// Places a batch without moving what's saved. `kept` is by place, and in that order.
fn places_around(batch: [Report], kept: Map<Place, Report>) -> List<Int> {
  var unmatched = kept.keys(), places = List<Int>(), added = 0
  end = if unmatched.last() is some(place) { place + 1 } else { 0 }
  for report in batch {
    if unmatched.find_where(place => kept[place] == report) is some(at) {
      places.push(unmatched.remove(at))
    } else {
      places.push(end + added)
      added += 1
    }
  }

  if places.is_sorted() { return places }

  // That would break the batch's order, so look for where it was saved before. Some of its
  // events may have been deleted since.
  for first in 0..end {
    if repeats_from(first, batch, kept) == batch.size - added {
      return List.filled_by(batch.size, i => first + i)
    }
  }

  places
}

// How many of the batch are repeats if it's placed from `first`, or none if it doesn't fit there.
fn repeats_from(first: Int, batch: [Report], kept: Map<Place, Report>) -> Int? {
  var repeats = 0
  for i, report in batch {
    saved = kept.get(try Place.of(first + i)) else continue
    if saved != report { return none }
    repeats += 1
  }

  repeats
}
