import random
import ./answer { Answer }
import ./samples { different, gull_tolerances, ruled, same, seen }
import ./ruling { Ruling }
import ./sighting { Sighting }

// The sightings have to be in order of time, so that their positions are their ranks.
fn shortened(
  sightings: [Sighting],
  take chains: List<List<Size>>,
  max_steps: Int = Int.max_value(),
) -> List<List<Size>> {
  timeline = Timeline(sightings)
  shorten(timeline, timeline.conflicts(gull_tolerances()), chains, max_steps).sorted()
}

// Two birds that stay 30 km apart. The even sightings are of one, and the odd ones of the other.
fn two_stayers(hours: Size) -> List<Sighting> {
  List.filled_by(2 * hours, at => seen(at / 2, at % 2 * 30))
}

test "two birds that stay put don't change places" {
  tangled = each<List<List<Size>>>([[0, 3, 5], [1, 2, 4]], [[0, 3, 4], [1, 2, 5]])
  expect shortened(ruled(two_stayers(3)), tangled) == [[0, 2, 4], [1, 3, 5]]
}

test "a chain takes sightings from a span in which it has none" {
  sightings = ruled([seen(0, 0), seen(0, 30), seen(1, 30), seen(2, 30), seen(3, 0), seen(3, 30)])
  expect shortened(sightings, [[0, 2, 3, 4], [1, 5]]) == [[0, 4], [1, 2, 3, 5]]
}

test "no swap leaves a chain empty, even if that would save a flight" {
  sightings =
    ruled([seen(0, 0), seen(1, 0), seen(2, 30), seen(3, 30)], [same([0, 3]), same([1, 2])])
  chains = each<List<List<Size>>>([[0, 3], [1, 2]], [[1, 2], [0, 3]])
  expect shortened(sightings, chains) == [[0, 3], [1, 2]]
}

test "a swap that saves nothing isn't made" {
  expect shortened(ruled([seen(0, -15), seen(0, 15), seen(1, 0)]), [[0, 2], [1]]) == [[0, 2], [1]]
}

test "no swap splits a group, or joins what's ruled different" {
  ruling = each(same([0, 3]), different([0, 2]))
  expect shortened(ruled(two_stayers(2), [ruling]), [[0, 3], [1, 2]]) == [[0, 3], [1, 2]]
}

test "a swap moves a group whole" {
  sightings = ruled(two_stayers(4), [same([3, 5])])
  expect shortened(sightings, [[0, 3, 5, 6], [1, 2, 4, 7]]) == [[0, 2, 4, 6], [1, 3, 5, 7]]
}

test "no swap joins contradictory features through a vague sighting" {
  var sightings = two_stayers(3)
  (sightings[0].marks, sightings[4].marks) = ([0], [1])
  expect shortened(ruled(sightings), [[0, 2, 5], [1, 3, 4]]) == [[0, 2, 5], [1, 3, 4]]
}

test "only a season of more than 200 sightings has a limit on its steps" {
  expect max_steps_for(200) == Int.max_value() and max_steps_for(201) < Int.max_value()
}

test "with few steps, the longest journeys are shortened and the rest are left" {
  sightings = ruled(List.filled_by(8, at => seen(at / 4, [0, 1, 100, 130][at % 4])))
  tangled: List<List<Size>> = [[0, 5], [1, 4], [2, 7], [3, 6]]
  expect shortened(sightings, tangled, max_steps: 1) == [[0, 5], [1, 4], [2, 6], [3, 7]]
}

// ## A slow model, which tries every span on every two chains

fn metres_of(sightings: [Sighting], chains: [List<Size>]) -> Int {
  var total = 0
  for chain in chains {
    for i in 1..chain.size {
      total += metres_between(sightings[chain[i - 1]].place, sightings[chain[i]].place)
    }
  }

  total
}

fn is_possible(sightings: [Sighting], chains: List<List<Size>>) -> Bool {
  Answer { chains, distinct: [] }.is_right(gull_tolerances(), sightings)
}

fn has_swap_left(sightings: [Sighting], chains: List<List<Size>>) -> Bool {
  times = Set.of(sightings.map(sighting => sighting.seen_at)).keys()
  for d in 0..chains.size {
    for c in 0..d {
      for (from, to) in times.flat_map(from => times.map(to => (from, to))) {
        var swapped = copy chains
        for (keeper, giver) in [(c, d), (d, c)] {
          kept = chains[keeper].filter(at => not (from <= sightings[at].seen_at <= to))
          given = chains[giver].filter(at => from <= sightings[at].seen_at <= to)
          swapped[keeper] = (kept + given).sorted()
        }

        is_shorter = metres_of(sightings, swapped) < metres_of(sightings, chains)
        if is_shorter and is_possible(sightings, swapped) { return true }
      }
    }
  }

  false
}

// Possible chains, which may be more than are needed, with rulings that they obey. Many sightings
// share a moment or a place.
fn invent(edit rng: random.Rng) -> (List<Sighting>, List<List<Size>>) {
  var sightings = List<Sighting>(), chains = List<List<Size>>(), rulings = List<Ruling>()
  var hour = 0
  vagueness = rng.float()
  for at in 0..rng.between(0, 20) {
    hour += rng.below(3)
    marks =
      List.filled_by(2, _ => if rng.chance(0.3 * vagueness) { some(rng.below(2)) } else { none })
    sightings.push(seen(hour, 10 * rng.below(7), marks))
    fitting = List.filled_by(chains.size, c => c).filter(c => {
      chains[c].all(other => not gull_tolerances().is_clash(sightings[other], sightings[at]))
    })

    if rng.chance(0.9) and rng.choice(fitting) is some(c) {
      if rng.chance(0.15) {
        rulings.push(same([chains[c][rng.below(chains[c].size)], at]))
      }

      chains[c].push(at)
    } else {
      if at > 0 and rng.chance(0.3) { rulings.push(different([rng.below(at), at])) }
      chains.push([at])
    }
  }

  (ruled(sightings, rulings), chains)
}

test "shortened chains are possible, as many, no longer, and have no swap left" (seed: u32) {
  var rng = random.new(seed)
  (sightings, chains) = invent(edit rng)
  found = shortened(sightings, chains)
  expect is_possible(sightings, chains) and is_possible(sightings, found)
  expect found.size == chains.size and not has_swap_left(sightings, found)
  expect if has_swap_left(sightings, chains) {
    metres_of(sightings, found) < metres_of(sightings, chains)
  } else {
    found == chains
  }
}

test "wherever the steps run out, the chains are possible, as many and no longer" (seed: u32) {
  var rng = random.new(seed)
  (sightings, chains) = invent(edit rng)
  found = shortened(sightings, chains, max_steps: rng.below(300))
  expect is_possible(sightings, found) and found.size == chains.size
  expect metres_of(sightings, found) <= metres_of(sightings, chains)
}
