import ./samples { different, same }

test "rulings join sightings directly or through others, and only if they say `same`" {
  apart = different([1, 5, 7])
  index = RulingIndex([same([1, 2]), same([3, 4]), apart, same([5, 6]), same([2, 4]), same([1, 3])])
  expect index.with_groups([3]).sorted() == [1, 2, 3, 4]
  expect index.with_groups([6, 7]).sorted() == [5, 6, 7]
  expect index.joined().sorted() == [1, 2, 3, 4, 5, 6]
  expect index.different_rulings_on(5).list() == [2] and index.different_rulings_on(6).is_empty()
}

type Small = Int where 0 <= it <= 11

test "a group is all that can be reached through `same` rulings" (
  drawn: [(Verdict, Small, Small, Small)],
  start: Small,
) {
  rulings = drawn.map(((verdict, a, b, c)) => Ruling { verdict, sightings: [a, b, c] })
  var reached = Set<Int>.of([start])
  for _ in rulings {
    for ruling in rulings {
      if ruling.verdict == :same and ruling.sightings.any(id => reached.has(id)) {
        reached.extend(ruling.sightings)
      }
    }
  }

  index = RulingIndex(rulings)
  expect index.with_groups([start]).sorted() == reached.keys().sorted()
  for id in 0..12 {
    expect (index.group_of(id) == index.group_of(start)) == reached.has(id)
  }
}
