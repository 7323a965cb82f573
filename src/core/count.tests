import random
import ./flight { Flight, Place }
import ./samples { different, gull_tolerances, ruled, same, seen }
import ./ruling { Ruling }

fn count_gulls(sightings: [Sighting], rulings: List<Ruling> = []) -> Count {
  count_birds(gull_tolerances(), ruled(sightings, rulings))
}

test "no sightings need no birds" {
  expect count_gulls([]) == Count { answer: Answer { chains: [], distinct: [] }, is_minimum: true }
}

test "one bird along a coast, whatever order it's reported in" {
  count = count_gulls([seen(5, 100), seen(0, 0), seen(2, 60), seen(2, 60)])
  expect count.answer.chains == [[1, 2, 3, 0]] and count.is_minimum
}

test "taking the first sighting in reach would need a bird too many" {
  // Only the first bird can reach the last sighting, so the second has to take the third.
  count = count_gulls([seen(0, 0), seen(0, 60), seen(1, 30), seen(1, -30)])
  expect count.answer.chains == [[0, 3], [1, 2]] and count.is_minimum
}

test "a vague sighting doesn't make one bird of two" {
  count = count_gulls([seen(0, 0, [0]), seen(1, 0), seen(2, 0, [1])])
  expect count.answer.chains.size == 2 and count.answer.distinct == [0, 2] and count.is_minimum
}

test "groups whose sightings alternate can share a chain, which is in order of time" {
  sightings = [seen(3, 0), seen(0, 0), seen(2, 0), seen(1, 0), seen(1, 0)]
  expect count_gulls(sightings, [same([0, 4]), same([1, 2])]).answer.chains == [[1, 3, 4, 2, 0]]
}

type Hour = Int where 0 <= it <= 5
type Step = Int where 0 <= it <= 6

test "if only flights tell birds apart, the count is the minimum" (reports: [(Hour, Step)]) {
  expect count_gulls(reports.map(((hour, step)) => seen(hour, step * 25))).is_minimum
}

// Each sighting contradicts only its two neighbours in a ring of five. So two birds aren't enough,
// and yet no three sightings are mutually incompatible.
test "a count isn't called the minimum without that many distinct sightings" {
  tolerances = Tolerances {
    flight: Flight { max_speed_kmh: 40, slack_m: 0 },
    kinds: List.filled(5, :fixed),
  }

  count = count_birds(tolerances, ruled(List.filled_by(5, hour => {
    var marks = List<Int?>.filled(5, none)
    marks[hour] = 0
    marks[(hour + 1) % 5] = 1
    seen(hour, 0, marks)
  })))

  expect count.answer.chains.size == 3 and count.answer.distinct.size == 2 and not count.is_minimum
}

// ## A slow model, which tries every subset. A set is a number with a bit for each sighting.

fn is_uniform(set: Int, size: Int, is_wanted: fn(Int, Int) -> Bool) -> Bool {
  for b in 0..size {
    for a in 0..b {
      if (set >> a) & 1 == 1 and (set >> b) & 1 == 1 and not is_wanted(a, b) { return false }
    }
  }

  true
}

// Returns the fewest chains, and the most sightings that all conflict.
fn model(size: Int, is_conflict: fn(Int, Int) -> Bool) -> (Int, Int) {
  is_chain =
    List.filled_by(1 << size, set => is_uniform(set, size, (a, b) => not is_conflict(a, b)))
  var fewest = List.filled(1 << size, size), most = 0
  fewest[0] = 0
  for set in 1..(1 << size) {
    if is_uniform(set, size, is_conflict) { most = max(most, set.to_radix(2, 1).count("1")) }
    var part = set
    while part > 0 {
      if is_chain[part] { fewest[set] = min(fewest[set], fewest[set - part] + 1) }
      part = (part - 1) & set
    }
  }

  (fewest[(1 << size) - 1], most)
}

data Report { hour: Int, km: Int, ring: Int?, age: Int? }

fn model_conflict(a: Report, b: Report) -> Bool {
  if (a.km - b.km).abs() > 40 * (a.hour - b.hour).abs() { return true }
  if a.ring is not none and b.ring is not none and a.ring != b.ring { return true }
  (a_age, b_age) = (a.age else return false, b.age else return false)
  (a_age > b_age and a.hour <= b.hour) or (b_age > a_age and b.hour <= a.hour)
}

fn maybe_seen(edit rng: random.Rng) -> Int? {
  if rng.chance(0.5) { rng.below(3) } else { none }
}

test "a small season gets the model's count" (seed: u32) {
  var rng = random.new(seed), reports = List<Report>()
  for _ in 0..rng.between(1, 9) {
    (hour, km) = (rng.below(6), 25 * rng.below(5))
    reports.push(Report { hour, km, ring: maybe_seen(edit rng), age: maybe_seen(edit rng) })
  }

  count =
    count_gulls(reports.map(report => seen(report.hour, report.km, [report.ring, report.age])))
  (fewest, most) = model(reports.size, (a, b) => model_conflict(reports[a], reports[b]))
  expect count.answer.chains.size == fewest and count.answer.distinct.size == most
}

test "a small season with rulings gets the model's count" (seed: u32) {
  var rng = random.new(seed), reports = List<Report>(), groups = List<List<Int>>()
  var rulings = List<Ruling>()

  // Each report may be ruled the same as a member of a group that it fits.
  for id in 0..rng.between(2, 9) {
    (hour, km) = (rng.below(6), 25 * rng.below(5))
    reports.push(Report { hour, km, ring: maybe_seen(edit rng), age: maybe_seen(edit rng) })
    at = rng.below(groups.size + 1)
    if at < groups.size
        and groups[at].all(other => not model_conflict(reports[id], reports[other])) {
      rulings.push(same([id, groups[at][rng.below(groups[at].size)]]))
      groups[at].push(id)
    } else {
      groups.push([id])
    }
  }

  apart = List.filled_by(rng.below(3), _ => {
    groups.filter(_ => rng.chance(0.4)).map(group => group[rng.below(group.size)])
  })

  (fewest, most) = model(groups.size, (g, h) => groups[g].any(a => groups[h].any(b => {
    model_conflict(reports[a], reports[b]) or apart.any(ids => ids.has(a) and ids.has(b))
  })))

  count = count_gulls(
    reports.map(report => seen(report.hour, report.km, [report.ring, report.age])),
    rulings + apart.map(ids => different(ids)),
  )
  expect count.answer.chains.size == fewest and count.answer.distinct.size == most
}

// The earlier stages seldom leave anything to do in a case that's this small, so these start cold.
test "the exhaustive searches get the model's sizes, for any conflicts" (seed: u32) {
  var rng = random.new(seed)
  (size, density) = (rng.between(1, 9), rng.float())
  graph = Conflicts.new(size, (_, _) => rng.chance(density))
  (fewest, most) = model(size, (a, b) => graph.of(a).has(b))

  apart = distinct.branch_and_bound(graph, [], enough: size)
  expect apart.size == most
  expect chains.backtrack(graph, List.filled_by(size, at => [at]), apart).size == fewest
}

test "squeezing loses no group and joins none that conflict, even if it's asked for too few" (
  seed: u32,
) {
  var rng = random.new(seed)
  (size, density) = (rng.between(0, 30), rng.float())
  graph = Conflicts.new(size, (_, _) => rng.chance(density))

  found = chains.squeeze(graph, List.filled_by(size, at => [at]), enough: 0)
  expect found.flat_map(chain => chain).sorted() == graph.everyone().list()
  for chain in found {
    expect not chain.is_empty() and chain.all(a => chain.all(b => not graph.of(a).has(b)))
  }
}

// ## Seasons that are too large for the model, made by a known number of birds

// Each bird keeps within 20 km of its home, on 300 km of coast, and has four marks that are often
// missed. Each ruling is about two sightings, and is true.
fn invent(seed: Int, birds: Size, size: Size, rulings: Size) -> List<Sighting> {
  var rng = random.new(seed), sightings = List<Sighting>(), made_by = List<Int>()
  homes = List.filled_by(birds, _ => rng.below(300))
  looks = List.filled_by(birds, _ => List.filled_by(4, _ => rng.below(3)))
  for _ in 0..size {
    (bird, hour) = (rng.below(birds), rng.below(100))
    km = homes[bird] + (hour * 5 % 40 - 20).abs()
    marks = looks[bird].map(mark => if rng.chance(0.35) { some(mark) } else { none })
    sightings.push(seen(hour, km, marks))
    made_by.push(bird)
  }

  ruled(sightings, List.filled_by(rulings, n => {
    one = rng.below(size)
    is_same = n % 2 == 0
    others = List.filled_by(size, id => id).filter(id => (made_by[id] == made_by[one]) == is_same)
    other = others[rng.below(others.size)]
    if is_same { same([one, other]) } else { different([one, other]) }
  }))
}

// No search of limited length can promise this of every season, so the seeds are fixed.
test "a count has no more birds than made the season's sightings" {
  set_time_limit(2m)
  (birds, size) = each((6, 100), (10, 300), (15, 500), (20, 600))
  tolerances = Tolerances {
    flight: Flight { max_speed_kmh: 10, slack_m: 0 },
    kinds: List.filled(4, :fixed),
  }

  sightings = invent(each(0..8), birds, size, rulings: each(0, size / 3))
  expect count_birds(tolerances, sightings).answer.chains.size <= birds
}

// The season is so large and vague that the search wouldn't come across such a set by itself.
test "a count shows at least as many birds as one ruling says are different" {
  set_time_limit(2m)
  var rng = random.new(1), ids = List.filled_by(2000, id => id)
  rulings = List.filled_by(1000, _ => {
    rng.shuffle(edit ids)
    different(ids[..50])
  })

  tolerances = Tolerances {
    flight: Flight { max_speed_kmh: 10, slack_m: 0 },
    kinds: List.filled(30, :fixed),
  }

  sightings = List.filled_by(2000, hour => {
    seen(hour, 0, List.filled_by(30, _ => if rng.chance(0.15) { some(rng.below(3)) } else { none }))
  })

  expect count_birds(tolerances, ruled(sightings, rulings)).answer.distinct.size >= 50
}

// ## Seasons at one moment and one longitude

// The places are evenly spaced, scattered or bunched, over a few metres or from pole to pole. The
// slack is anything from none to all of that.
fn along_a_meridian(edit rng: random.Rng, size: Size) -> (Tolerances, List<Sighting>) {
  degrees = 180.0 / 10.0.powi(rng.below(7))
  south = (180.0 - degrees) * rng.float() - 90.0
  (spacing, longitude) = (rng.below(3), 360.0 * rng.float() - 180.0)
  var sightings = List.filled_by(size, n => {
    along = match spacing {
      0 => F64(n) / F64(size)
      1 => rng.float()
      else => F64(rng.below(size)).powi(2) / F64(size * size)
    }

    Sighting { ..seen(0, 0), place: Place { latitude: south + degrees * along, longitude } }
  })

  rng.shuffle(edit sightings)
  slack_m = (111_195.0 * degrees / 500.0.pow(rng.float())).to_int() else panic("it's small")
  (Tolerances { flight: Flight { max_speed_kmh: 40, slack_m }, kinds: [] }, ruled(sightings))
}

test "a season at one moment and one longitude is counted at the minimum" (seed: u32) {
  set_time_limit(2m)
  var rng = random.new(seed)
  size = rng.between(1, 400)
  (tolerances, sightings) = along_a_meridian(edit rng, size)
  expect count_birds(tolerances, sightings).is_minimum
}
