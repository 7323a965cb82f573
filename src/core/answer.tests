import ./samples { different, gull_tolerances, ruled, same, seen }
import ./ruling { Ruling }

// Two birds with different rings, and between them one whose ring wasn't seen.
fn is_right(
  take chains: List<List<Size>>,
  take distinct: List<Size> = [],
  rulings: List<Ruling> = [],
) -> Bool {
  sightings = ruled([seen(0, 0, [0]), seen(1, 0), seen(2, 0, [1])], rulings)
  Answer { chains, distinct }.is_right(gull_tolerances(), sightings)
}

test "a vague sighting may go with either bird" {
  expect is_right([[0, 1], [2]], [0, 2]) and is_right([[0], [1, 2]], [2, 0])
}

test "a vague sighting doesn't join two that contradict each other" {
  expect not is_right([[0, 1, 2]])
}

test "a sighting can't be lost, repeated, made up or out of order" {
  expect not is_right([[0], [2]])
  expect not is_right([[0, 1], [1, 2]]) and not is_right([[0, 1, 1], [2]])
  expect not is_right([[0, 1], [2, 3]]) and not is_right([[0, 1], [2], []])
  expect not is_right([[1, 0], [2]])
}

test "sightings that could be one bird aren't distinct" {
  expect not is_right([[0], [1], [2]], [0, 1]) and not is_right([[0], [1], [2]], [2, 1])
  expect not is_right([[0], [1], [2]], [0, 0]) and not is_right([[0], [1], [2]], [3])
}

test "a chain can't need an impossible flight" {
  sightings = ruled([seen(0, 0), seen(1, 41)])
  expect not Answer { chains: [[0, 1]], distinct: [] }.is_right(gull_tolerances(), sightings)
}

test "a group can't be split, and a chain can't join what's ruled different" {
  expect is_right([[0, 1], [2]], [], [same([0, 1])])
  expect not is_right([[0], [1, 2]], [], [same([0, 1])])
  expect not is_right([[0, 1], [2]], [], [different([0, 1])])
}

test "sightings are distinct if their groups clash" {
  expect is_right([[0, 1], [2]], [1, 2], [same([0, 1])])
  expect not is_right([[0, 1], [2]], [0, 1], [same([0, 1])])
  expect is_right([[0], [1, 2]], [0, 1], [different([0, 1])])
}

test "shortening can't add metres or a bird, or change which are distinct" {
  sightings = ruled([seen(0, 0), seen(0, 30), seen(1, 30)])
  tangled = Answer { chains: [[0, 2], [1]], distinct: [0, 1] }
  settled = Answer { ..tangled, chains: [[0], [1, 2]] }
  expect settled.shortens(sightings, tangled) and tangled.shortens(sightings, tangled)
  expect not tangled.shortens(sightings, settled)
  expect not Answer { ..settled, chains: [[0], [1], [2]] }.shortens(sightings, tangled)
  expect not Answer { ..settled, distinct: [0] }.shortens(sightings, tangled)
}
