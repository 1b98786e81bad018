// Writes events as JSON, and posts them in batches.
import json { Json }
import web

data Saved is Json { added: Int }

// The start of an event, which is a log if nothing is added to it.
pub fn event(boot: Int, uptime_ms: Int) -> json.Writer {
  json.object().put("boot", boot).put("uptime_ms", uptime_ms)
}

pub fn sent(take start: json.Writer, message: Str) -> Text {
  start.put("kind", "sent").put("message", message).finish()
}

// `from` is the number that `built.add_computer` was given.
pub fn received(take start: json.Writer, from: Int, message: Str) -> Text {
  start.put("kind", "received").put("from", "c{from}").put("message", message).finish()
}

pub fn checked(take start: json.Writer, time: Str) -> Text {
  start.put("kind", "clock_check").put("time", time).finish()
}

pub fn body_of(events: [Text]) -> Text { "\{\"events\":[{events.join(",")}]}" }

// Posts them in the largest batches that are allowed, and returns how many were new.
pub fn post(computer: web.Client, events: [Text]) -> Int {
  var added = 0
  for batch in events.chunks(1_000) {
    added += computer.post_json<Saved>("/events", body_of(batch)).added
  }

  added
}
