test "an id reads back from its text" (boot: BootNumber, uptime_ms: UptimeMs, tie: Tie) {
  id = EventId { computer: "pi-1", boot, uptime_ms, tie }
  expect EventId.read("{id}") == id
}

test "a malformed id isn't read" {
  text = each("", "pi:1:2", "pi:1:2:3:4", "Pi:1:2:3", "pi:-1:2:3", "pi:1:x:3", "pi:1:2:1000")
  expect EventId.read(text) is none
}
