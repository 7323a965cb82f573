import ./samples { gull_rules, seen }

test "a sighting follows another that's in range, and never one that's later" {
  expect gull_rules().can_follow(seen(0, 0), seen(2, 80))
  expect not gull_rules().can_follow(seen(0, 0), seen(2, 81))
  expect gull_rules().can_follow(seen(2, 5), seen(2, 5))
  expect not gull_rules().can_follow(seen(3, 5), seen(2, 5))
}

test "a fixed feature has to match, if both saw it" {
  expect gull_rules().can_follow(seen(0, 0, [1]), seen(1, 0, [1]))
  expect gull_rules().can_follow(seen(0, 0, [1]), seen(1, 0, [none]))
  expect not gull_rules().can_follow(seen(0, 0, [1]), seen(1, 0, [each(0, 2)]))
}

test "a bird gets older, but not younger, and isn't two ages at once" {
  expect gull_rules().can_follow(seen(0, 0, [none, 0]), seen(1, 0, [none, 1]))
  expect not gull_rules().can_follow(seen(0, 0, [none, 1]), seen(1, 0, [none, 0]))
  expect not gull_rules().can_follow(seen(0, 0, [none, 0]), seen(0, 0, [none, 1]))
}

test "an unreliable feature tells nothing apart" {
  expect gull_rules().can_follow(seen(0, 0, [none, none, 1]), seen(0, 0, [none, none, 0]))
}
