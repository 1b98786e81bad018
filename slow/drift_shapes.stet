// Does as test/drift.stet does, for other boots, drifts and numbers of computers. AGENTS.md says
// how to run it.
import exec
import random
import /test/support/built
import /test/support/drifting_cluster { fill, keeps_up_with, Shape }

fn main() {
  server = built.start()
  owner = built.sign_up()
  plain = fill(owner, Shape { gain_ppm: 0 })
  var rng = random.new(1)
  for boot_minutes in [2, 3, 20, 96, 144, 200] {
    // Over a boot, this gains from 2 to 5 times what a round trip's ticks allow for.
    gain_ppm = (50 + rng.below(70)) * 1_000_000 / (boot_minutes * 60_000)
    shape = Shape { computers: [2, 3, 4, 100][rng.below(4)], boot_minutes, gain_ppm }
    cluster = fill(owner, shape)
    if not keeps_up_with(owner, plain, "/clusters/{cluster}/events") {
      panic("a query is slow for {shape}")
    }

    _ = built.delete(owner, "/clusters/{cluster}")
  }

  _ = exec.stop(server, :kill, 0s)
}
