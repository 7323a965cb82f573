import ./samples { different, same }

test "rulings join sightings directly or through others, and only if they say `same`" {
  apart = different([1, 5, 7])
  ties = Ties([same([1, 2]), same([3, 4]), apart, same([5, 6]), same([2, 4]), same([1, 3])])
  expect ties.with_groups([3]).sorted() == [1, 2, 3, 4]
  expect ties.with_groups([6, 7]).sorted() == [5, 6, 7]
  expect ties.joined().sorted() == [1, 2, 3, 4, 5, 6]
  expect ties.listings_of(5).list() == [2] and ties.listings_of(6).is_empty()
}

type Small = Int where 0 <= it <= 11

test "a group is all that can be reached through `same` rulings" (
  listed: [(Verdict, Small, Small, Small)],
  start: Small,
) {
  rulings = listed.map(((verdict, a, b, c)) => Ruling { verdict, sightings: [a, b, c] })
  var reached = Set<Int>.of([start])
  for _ in rulings {
    for ruling in rulings {
      if ruling.verdict == :same and ruling.sightings.any(id => reached.has(id)) {
        reached.extend(ruling.sightings)
      }
    }
  }

  ties = Ties(rulings)
  expect ties.with_groups([start]).sorted() == reached.keys().sorted()
  for id in 0..12 {
    expect (ties.group_of(id) == ties.group_of(start)) == reached.has(id)
  }
}
