import ./samples { different, gull_tolerances, ruled, seen }

test "a sighting follows another that's in range, and never one that's later" {
  expect gull_tolerances().can_follow(seen(0, 0), seen(2, 80))
  expect not gull_tolerances().can_follow(seen(0, 0), seen(2, 81))
  expect gull_tolerances().can_follow(seen(2, 5), seen(2, 5))
  expect not gull_tolerances().can_follow(seen(3, 5), seen(2, 5))
}

test "a fixed feature has to match, if both saw it" {
  expect gull_tolerances().can_follow(seen(0, 0, [1]), seen(1, 0, [1]))
  expect gull_tolerances().can_follow(seen(0, 0, [1]), seen(1, 0, [none]))
  expect not gull_tolerances().can_follow(seen(0, 0, [1]), seen(1, 0, [each(0, 2)]))
}

test "a bird gets older, but not younger, and isn't two ages at once" {
  expect gull_tolerances().can_follow(seen(0, 0, [none, 0]), seen(1, 0, [none, 1]))
  expect not gull_tolerances().can_follow(seen(0, 0, [none, 1]), seen(1, 0, [none, 0]))
  expect not gull_tolerances().can_follow(seen(0, 0, [none, 0]), seen(0, 0, [none, 1]))
}

test "an unreliable feature tells nothing apart" {
  expect gull_tolerances().can_follow(seen(0, 0, [none, none, 1]), seen(0, 0, [none, none, 0]))
}

test "two sightings clash if one `different` ruling lists both, but none clashes with itself" {
  sightings = ruled([seen(0, 0), seen(1, 0), seen(2, 0)], [different([0, 1]), different([1, 2])])
  for (one, other, is_clash) in [(0, 1, true), (2, 1, true), (2, 0, false), (1, 1, false)] {
    expect gull_tolerances().is_clash(sightings[one], sightings[other]) == is_clash
  }
}
