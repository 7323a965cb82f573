import ./samples { gull_rules, seen }

fn count_gulls(sightings: [Sighting]) -> Count { count_birds(gull_rules(), sightings) }

test "no sightings need no birds" {
  expect count_gulls([]) == Count { answer: Answer { chains: [], distinct: [] }, is_minimum: true }
}

test "one bird along a coast, whatever order it's reported in" {
  count = count_gulls([seen(5, 100), seen(0, 0), seen(2, 60), seen(2, 60)])
  expect count.answer.chains == [[1, 2, 3, 0]] and count.is_minimum
}

test "taking the first sighting in reach would need a bird too many" {
  // Only the first bird can reach the last sighting, so the second has to take the third.
  count = count_gulls([seen(0, 0), seen(0, 60), seen(1, 30), seen(1, -30)])
  expect count.answer.chains == [[0, 3], [1, 2]] and count.is_minimum
}

test "a vague sighting doesn't make one bird of two" {
  count = count_gulls([seen(0, 0, [0]), seen(1, 0), seen(2, 0, [1])])
  expect count.answer.chains.size == 2
}

type Hour = Int where 0 <= it <= 5
type Step = Int where 0 <= it <= 6

test "if only flights tell birds apart, the count is the minimum" (reports: [(Hour, Step)]) {
  expect count_gulls(reports.map(((hour, step)) => seen(hour, step * 25))).is_minimum
}
