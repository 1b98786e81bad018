// Checks that uptimes which drift more than they may don't make a full cluster's queries much
// slower. Each is timed beside a cluster that doesn't drift, so the machine's speed doesn't matter.
import exec
import json { Json }
import web
import ./support/built { check_that, Counts }
import ./support/drifting_cluster { fill, keeps_up_with, Shape }

data Shown { id: Text }
data Contradiction { kind: Text, set_aside: List<Text>, events: List<Shown> }
data Contradictions is Json { contradictions: List<Contradiction> }

fn contradictions(owner: web.Client, cluster: Str) -> List<Contradiction> {
  owner.get_json<Contradictions>("/clusters/{cluster}/contradictions?limit=1000").contradictions
}

fn check_every_query(owner: web.Client, plain: Str) {
  cluster = fill(owner, Shape {})
  counts = owner.get_json<Counts>("/clusters/{cluster}/events")
  check_that(counts.definitely_inside == 200_000, "an event is lost")
  clashes = contradictions(owner, cluster).count(each => each.kind == "uptimes_disagree")
  check_that(counts.contradictions == 521 and clashes == 521, "each two boots should clash")

  queries: List<Url> = [
    "/clusters/{cluster}/events?limit=1000",
    "/clusters/{cluster}/events/c0:520:0:0/preceding?limit=1000",
    "/clusters/{cluster}/outages?limit=1000",
    "/clusters/{cluster}/shared-outages?limit=1000",
    "/clusters/{cluster}/contradictions?limit=1000",
  ]
  for query in queries {
    check_that(keeps_up_with(owner, plain, query), "a query is slow")
  }

  // Only the second has to be held against another.
  for id in ["c0:0:0:0", "c0:1:0:0"] {
    body = json.object()
      .put("kind", "happened_at")
      .put("event", id)
      .put("time", "2020-01-01T00:00:00Z")
      .finish()
    post = web.Request { method: "POST", body: :json(body) }
    check_that(
      keeps_up_with(owner, plain, "/clusters/{cluster}/rulings", post),
      "stating a time is slow",
    )
  }
}

// Many other messages would show the same clashes, but these are the ones that its owner has seen.
fn check_smaller_cluster(owner: web.Client) {
  found = contradictions(owner, fill(owner, Shape { events: 50_000 }))
  expected = List.filled_by(130, boot => Contradiction {
    kind: "uptimes_disagree",
    set_aside: ["uptimes of c0:{boot}", "uptimes of c1:{boot}"],
    events: [
      Shown { id: "c0:{boot}:0:0" },
      Shown { id: "c0:{boot}:4200002:0" },
      Shown { id: "c1:{boot}:1440011:0" },
      Shown { id: "c1:{boot}:5640045:1" },
    ],
  })

  check_that(found == expected.reversed(), "a cluster's contradictions have changed")
}

// Which clashes are found, and in what order, depends on the searches and on what they cost.
fn check_clashes(owner: web.Client, shape: Shape, count: Int, first: [Str], last: [Str]) {
  found = contradictions(owner, fill(owner, shape))
  check_that(found.size == count, "the number of clashes has changed")
  check_that(
    found.all(each => each.kind == "uptimes_disagree" and each.set_aside.size == 2),
    "a contradiction isn't a clash of two boots",
  )
  check_that(
    found[0].set_aside == first.map(boot => "uptimes of {boot}")
      and found[count - 1].set_aside == last.map(boot => "uptimes of {boot}"),
    "the order of the clashes has changed",
  )
}

fn main() {
  server = built.start()
  owner = built.sign_up()
  check_smaller_cluster(owner)
  (half_full, chain) = (Shape { events: 100_000 }, Shape { computers: 10, gain_ppm: 20 })
  check_clashes(owner, half_full, 260, first: ["c0:259", "c1:259"], last: ["c0:238", "c1:238"])
  check_clashes(owner, chain, 272, first: ["c3:58", "c4:58"], last: ["c6:56", "c7:56"])
  plain = fill(owner, Shape { gain_ppm: 0 })
  check_every_query(owner, plain)
  _ = exec.stop(server, :kill, 0s)
}
