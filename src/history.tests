import time
import server/scenarios { wait }
import ./main
import ./scenes { new_home, post_events }

with scenarios

test "an event that's posted at once is within its latest time, at any part of a millisecond" {
  scenarios.run(main.main, () => {
    home = new_home("ann")
    _ = home.owner.patch(home.path, `{"server_clock_error_ms":0}`)
    for i in 0..10 {
      pi = home.add_computer("pi{i}")
      wait(1us * (1_000 + i * 100 - Clock.now().micros() % 1_000))
      happened = Clock.now()
      _ = post_events(pi, [`{"boot":1,"uptime_ms":5}`])
      answered = Clock.now()

      shown = home.get("/events?computer=pi{i}").text_at("events.0.event.latest")
      latest = time.parse(shown) else panic("it isn't a time")
      expect happened <= latest <= answered + 1ms
    }
  })
}
