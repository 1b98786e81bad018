// Checks the built server, for what a simulation can't show: real sockets, files and speed.
import exec
import json { Json }
import unix
import web
import ./support/batches
import ./support/built { check_that, Counts }

data Total is Json { total: Int }
data Outages is Json { next: Int }
data Deleted is Json { deleted: Int, has_more: Bool }

// Two computers fill a cluster with round trips. They take turns to reboot, and only the first
// event has a date, so that has to be handed back and forth 2,500 times.
const events_each = 100_000
const events_per_boot = 80

// Computer 0 sends a ping every two seconds, and computer 1 answers it at once.
fn event_json(computer: Int, number: Int) -> Text {
  shifted = number + computer * events_per_boot / 2
  uptime_ms = shifted % events_per_boot / 2 * 2_000 + 500
  (ping, is_first) = (number / 2, number % 2 == 0)
  text = if number < 1_000 { "x".repeat(2_000) } else { "round trip {ping}" }
  start = batches.event(shifted / events_per_boot, uptime_ms).put("text", text)
  if computer == 0 and number == 0 { return batches.checked(start, "2020-01-01T00:00:00Z") }
  if is_first == (computer == 0) { return batches.sent(start, "{ping}") }
  batches.received(start, 1 - computer, "{ping}")
}

fn main() {
  var server = built.start()
  api = built.sign_up()
  id = built.add_cluster(api)

  var computers = List<web.Client>()
  for number in 0..2 {
    computer = built.add_computer(api, id, number)
    log = List.filled_by(events_each, i => event_json(number, i))
    check_that(batches.post(computer, log) == events_each, "an event wasn't added")
    computers.push(computer)
  }

  // A full cluster refuses a new event, but still acknowledges a repeat.
  body = batches.body_of([event_json(0, events_each)])
  one_more = web.Request { method: "POST", body: :json(body) }
  check_that(computers[0].send("/events", one_more).status() == 409, "the quota wasn't kept")
  check_that(batches.post(computers[0], [event_json(0, 0)]) == 0, "a repeat was added")

  // The events are really on the disk.
  _ = exec.stop(server, :kill, 0s)
  server = built.start()
  counts = api.get_json<Counts>(
    "/clusters/{id}/events?from=2019-12-31T00:00:00Z&to=2020-01-03T00:00:00Z&limit=1000"
  )
  check_that(counts.contradictions == 0, "honest events contradict each other")
  check_that(
    counts.definitely_inside + counts.possibly_inside == 2 * events_each,
    "an event is lost",
  )
  check_that(counts.possibly_inside == 0, "the date didn't reach every event")

  preceding = api.get_json<Total>("/clusters/{id}/events/c0:1249:78500:1/preceding?limit=1000")
  check_that(preceding.total == 2 * events_each - 1, "not everything preceded the last event")
  check_that(
    api.get_json<Outages>("/clusters/{id}/outages?limit=1000").next == 1_000,
    "outages are missing",
  )
  check_that(
    api.get_json<Total>("/clusters/{id}/shared-outages").total == 0,
    "they were never down together",
  )
  check_that(
    api.get_json<Total>("/clusters/{id}/contradictions").total == 0,
    "nothing is contradicted",
  )

  // Deleting makes room.
  reply = built.delete(api, "/clusters/{id}/computers/c1/events?before_boot=1000")
  check_that(
    json.decode<Deleted>(reply) == Deleted { deleted: 10_000, has_more: true },
    "the wrong events were deleted",
  )
  check_that(computers[0].send("/events", one_more).status() == 200, "there's still no room")

  // A receipt whose send was deleted would be disputed if it paired with one of these resends.
  resends = List.filled_by(1_000, ping => batches.sent(batches.event(2_000, ping), "{ping * 5}"))
  _ = batches.post(computers[1], resends)
  check_that(
    api.get_json<Counts>("/clusters/{id}/events").contradictions == 0,
    "a resend passed for a first send",
  )

  // On Windows, :term is a kill.
  stopped = exec.stop(server, :term, 10s)
  if stopped is not :exited(0) and Process.system() is not :windows {
    panic("the server didn't stop cleanly")
  }
}
