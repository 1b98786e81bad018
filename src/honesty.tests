import ./worlds { honest_world, World }

spec fn reality_of(world: World) -> Reality {
  Reality {
    of: range_list(0, world.events.size).map(at => TrueTimes {
      happened: world.true_nanos[at],
      counted: world.counted_nanos[at],
      booted: world.boot_nanos[at],
    }),
  }
}

// If no real computer met the definition, the proofs would say nothing.
fn made_up(seed: Int) -> World {
  tested claim is_honest(reality_of(result), result.events)

  honest_world(seed, 20)
}

test "computers that drift, tick, reboot and resend count as honest" (seed: Int) {
  expect not made_up(seed).events.is_empty()
}
