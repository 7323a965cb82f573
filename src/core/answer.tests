import ./samples { gull_rules, seen }

// Two birds with different rings, and between them one whose ring wasn't seen.
fn is_right(take chains: List<List<Size>>, take distinct: List<Size> = []) -> Bool {
  Answer { chains, distinct }.is_right(gull_rules(), [seen(0, 0, [0]), seen(1, 0), seen(2, 0, [1])])
}

test "a vague sighting may go with either bird" {
  expect is_right([[0, 1], [2]], [0, 2]) and is_right([[0], [1, 2]], [2, 0])
}

test "a vague sighting doesn't join two that contradict each other" {
  expect not is_right([[0, 1, 2]])
}

test "a sighting can't be lost, repeated, made up or out of order" {
  expect not is_right([[0], [2]])
  expect not is_right([[0, 1], [1, 2]]) and not is_right([[0, 1, 1], [2]])
  expect not is_right([[0, 1], [2, 3]]) and not is_right([[0, 1], [2], []])
  expect not is_right([[1, 0], [2]])
}

test "sightings that could be one bird aren't distinct" {
  expect not is_right([[0], [1], [2]], [0, 1]) and not is_right([[0], [1], [2]], [2, 1])
  expect not is_right([[0], [1], [2]], [0, 0]) and not is_right([[0], [1], [2]], [3])
}

test "a chain can't need an impossible flight" {
  expect not Answer { chains: [[0, 1]], distinct: [] }.is_right(gull_rules(), [
    seen(0, 0),
    seen(1, 41),
  ])
}
