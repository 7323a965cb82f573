// Shortens journeys by swaps. In a swap, two chains exchange all the sightings that they have in a
// span of time. A sighting is known here by its rank in order of time, so a chain is sorted.
import ./conflicts { Conflicts, Group }
import ./flight { Metres, metres_between }
import ./timeline { Rank, Timeline }

// A small season is always finished. A larger one stops by steps and not by time, so the same
// sightings always get the same journeys.
pub fn max_steps_for(sightings: Size) -> Int {
  if sightings <= 200 { Int.max_value() } else { 100_000_000 }
}

// A step is about the work of trying one span. It takes this many to set up for two short chains.
const steps_per_pair = 10

// Both ends are included.
type Span { from: Moment, to: Moment }

fn Span.cover(edit self, other: Span) {
  (@from, @to) = (min(@from, other.from), max(@to, other.to))
}

// What the swaps need to know of a sighting.
type Waypoint {
  seen_at: Moment,
  group: Group,
  group_span: Span,           // From its group's first sighting to its last.
  metres_from: List<Metres>,  // The distance from each earlier sighting.
}

// There's one for each rank.
fn waypoints_of(timeline: Timeline) -> List<Waypoint> {
  sightings = timeline.sightings
  var group_of = List.filled(sightings.size, Group(0))
  for group, members in timeline.groups {
    for rank in members { group_of[rank] = group }
  }

  List.filled_by(sightings.size, rank => {
    members = timeline.groups[group_of[rank]]
    (first, last) = (sightings[members[0]], sightings[members[members.size - 1]])
    Waypoint {
      seen_at: sightings[rank].seen_at,
      group: group_of[rank],
      group_span: Span { from: first.seen_at, to: last.seen_at },
      metres_from: sightings[..rank].map(
        other => metres_between(other.place, sightings[rank].place)
      ),
    }
  })
}

// A place where a span can begin or end, given by how many of each chain's sightings come before
// it.
type Cut { one: Size, other: Size }

// The cuts before, between and after the instants at which either chain has a sighting.
fn cuts_of(waypoints: [Waypoint], one: [Rank], other: [Rank]) -> List<Cut> {
  var cut = Cut { one: 0, other: 0 }, cuts: List<Cut> = [cut]
  while instant_after(waypoints, one, other, cut) is some(now) {
    while one.get(cut.one) is some(rank) and waypoints[rank].seen_at == now { cut.one += 1 }
    while other.get(cut.other) is some(rank) and waypoints[rank].seen_at == now { cut.other += 1 }
    cuts.push(cut)
  }

  cuts
}

fn instant_after(waypoints: [Waypoint], one: [Rank], other: [Rank], cut: Cut) -> Moment? {
  a = one.get(cut.one) else return waypoints[try other.get(cut.other)].seen_at
  b = other.get(cut.other) else return waypoints[a].seen_at
  waypoints[min(a, b)].seen_at
}

// A sighting can only change chains together with the rest of its group, and with all that it
// conflicts with in the other chain. So a swap that has this instant has to cover what it `needs`.
// That stays true however the two chains exchange their sightings.
type Instant { at: Moment, needs: Span }

fn instants_of(
  waypoints: [Waypoint],
  conflicts: Conflicts,
  one: [Rank],
  other: [Rank],
  cuts: [Cut],
) -> List<Instant> {
  List.filled_by(cuts.size - 1, i => {
    (from, to) = (cuts[i], cuts[i + 1])
    at = instant_after(waypoints, one, other, from)
      else panic("only the last cut has none after it")
    var needs = Span { from: at, to: at }
    add_needs(edit needs, waypoints, conflicts, one[from.one..to.one], other)
    add_needs(edit needs, waypoints, conflicts, other[from.other..to.other], one)
    Instant { at, needs }
  })
}

fn add_needs(
  edit needs: Span,
  waypoints: [Waypoint],
  conflicts: Conflicts,
  moved: [Rank],
  into: [Rank],
) {
  for rank in moved {
    needs.cover(waypoints[rank].group_span)
    rivals = conflicts.of(waypoints[rank].group)
    for other in into {
      if rivals.has(waypoints[other].group) { needs.cover(waypoints[other].group_span) }
    }
  }
}

// There's no flight before a chain's first sighting, or after its last.
fn leg(waypoints: [Waypoint], from: Rank?, to: Rank?) -> Metres {
  if from is some(earlier) and to is some(later) {
    waypoints[later].metres_from[earlier]
  } else {
    0
  }
}

// How much further a bird flies to get to `guest` and back than to what it has in `from..to`. The
// flights inside either are left out, since a swap only moves those to another chain.
fn detour(waypoints: [Waypoint], chain: [Rank], from: Size, to: Size, guest: [Rank]) -> Int {
  (before, after) = (chain.get(from - 1), chain.get(to))
  joins(waypoints, before, guest, after) - joins(waypoints, before, chain[from..to], after)
}

fn joins(waypoints: [Waypoint], before: Rank?, middle: [Rank], after: Rank?) -> Int {
  if middle.is_empty() { return leg(waypoints, before, after) }
  leg(waypoints, before, middle.first()) + leg(waypoints, middle.last(), after)
}

// A swap mustn't leave a chain empty, since that would change the number of birds.
fn is_emptied(chain: [Rank], given: [Rank], taken: [Rank]) -> Bool {
  // This runs for every span, and one comparison is faster than two.
  given.size - taken.size == chain.size
}

// The cut at which to end the swap that saves most, of those that begin at the cut `start`.
fn best_end(
  waypoints: [Waypoint],
  one: [Rank],
  other: [Rank],
  cuts: [Cut],
  instants: [Instant],
  start: Size,
  edit steps_left: Int,
) -> Cut? {
  var best: Cut? = none, most = 0, needs = instants[start].needs
  for last in start..instants.size {
    steps_left -= 1
    needs.cover(instants[last].needs)
    if needs.from < instants[start].at { break }
    if needs.to > instants[last].at { continue }

    (from, to) = (cuts[start], cuts[last + 1])
    (ones, others) = (one[from.one..to.one], other[from.other..to.other])
    if is_emptied(one, ones, others) or is_emptied(other, others, ones) { continue }

    saving = -detour(waypoints, one, from.one, to.one, others)
      - detour(waypoints, other, from.other, to.other, ones)
    if saving > most { (best, most) = (to, saving) }
  }

  best
}

// Which spans to try. There are far fewer that begin with the season, and they undo most tangles.
type Spans = from_the_start | anywhere

// Goes through the two chains once, and makes the swaps that begin at each instant, best first.
// Returns true if it made any.
fn shorten_pair(
  waypoints: [Waypoint],
  conflicts: Conflicts,
  spans: Spans,
  edit one: List<Rank>,
  edit other: List<Rank>,
  edit steps_left: Int,
) -> Bool {
  var cuts = cuts_of(waypoints, one, other), has_swapped = false
  instants = instants_of(waypoints, conflicts, one, other, cuts)
  steps_left -= steps_per_pair + one.size * other.size + instants.size
  for start in 0..(if spans == :anywhere { instants.size } else { 1 }) {
    while best_end(waypoints, one, other, cuts, instants, start, edit steps_left) is some(to) {
      from = cuts[start]
      (one, other) = (
        one[..from.one] + other[from.other..to.other] + one[to.one..],
        other[..from.other] + one[from.one..to.one] + other[to.other..],
      )
      cuts = cuts_of(waypoints, one, other)
      has_swapped = true
      steps_left -= one.size + other.size
      if steps_left <= 0 { return true }
    }
  }

  has_swapped
}

fn length(waypoints: [Waypoint], chain: [Rank]) -> Int {
  List.filled_by(chain.size, i => leg(waypoints, chain.get(i - 1), chain[i])).sum()
}

// Shortens every two chains, as far as the steps allow. Returns true if that made any swap.
fn shorten_pairs(
  waypoints: [Waypoint],
  conflicts: Conflicts,
  spans: Spans,
  edit chains: List<List<Rank>>,
  edit steps_left: Int,
) -> Bool {
  // The steps go first to the journeys that have the most to save, and none to two with nothing.
  chains.sort_by_int(chain => -length(waypoints, chain))
  moving = chains.count(chain => length(waypoints, chain) > 0)
  var has_swapped = false
  for c in 0..chains.size {
    for d in 0..min(c, moving) {
      if steps_left <= 0 { return has_swapped }
      chains.edit_two(d, c, (one, other) => {
        if shorten_pair(waypoints, conflicts, spans, edit one, edit other, edit steps_left) {
          has_swapped = true
        }
      })
    }
  }

  has_swapped
}

// Makes swaps until none is left that saves anything, or it's out of steps. It keeps every chain
// possible and every group whole.
pub fn shorten(
  timeline: Timeline,
  conflicts: Conflicts,
  take chains: List<List<Rank>>,
  max_steps: Int,
) -> List<List<Rank>> {
  waypoints = waypoints_of(timeline)
  var steps_left = max_steps
  for spans in Spans.all {
    while shorten_pairs(waypoints, conflicts, spans, edit chains, edit steps_left) {}
  }

  chains
}
