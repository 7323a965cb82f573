// What a season's rulings say about its sightings, which are known here by their ids.
import bitset { BitSet }
import json { Json }
import sql { Row }

pub type Verdict =
  | same       // The sightings are all one bird.
  | different  // No two of them are.

pub Verdict is Json
pub Verdict is Row

pub data Ruling is Row { verdict: Verdict, sightings: List<Int> }

// The two are in one group: they're the same sighting, or `same` rulings join them, directly or
// through others.
pub spec fn are_joined(rulings: [Ruling], one: Int, other: Int) -> Bool {
  last = rulings.last() else return one == other
  before = rulings[..rulings.size - 1]
  are_joined(before, one, other)
    or (last.verdict == :same
      and (any id in last.sightings { are_joined(before, one, id) })
      and any id in last.sightings { are_joined(before, other, id) })
}

// A `different` ruling lists both.
pub spec fn are_ruled_apart(rulings: [Ruling], one: Int, other: Int) -> Bool {
  one != other and any ruling in rulings {
    ruling.verdict == :different and ruling.sightings.has(one) and ruling.sightings.has(other)
  }
}

// The rulings, arranged so that asking about two sightings is quick.
pub type Ties {
  pub readonly rulings: List<Ruling> = [],
  groups: Map<Int, Int> = Map(),       // For each sighting that a `same` ruling lists.
  listings: Map<Int, BitSet> = Map(),  // The positions of the `different` rulings that list each.
}

pub fn Ties.new(take rulings: List<Ruling>) -> Ties {
  var ties = Ties {}
  for ruling in take rulings { ties.add(ruling) }
  ties
}

pub fn Ties.add(edit self, take ruling: Ruling) {
  match ruling.verdict {
    :same => join(edit @groups, ruling.sightings)
    :different => for id in ruling.sightings {
      @listings.get_or_insert(id, BitSet.new()).add(@rulings.size)
    }
  }

  @rulings.push(ruling)
}

fn group_in(groups: Map<Int, Int>, id: Int) -> Int { groups.get(id) else id }

// Makes one group of all those that have one of these sightings.
fn join(edit groups: Map<Int, Int>, ids: [Int]) {
  merged = Set.of(ids.map(id => group_in(groups, id)))
  if merged.size < 2 { return }

  joined = group_in(groups, ids[0])
  for _, edit group in groups {
    if merged.has(group) { group = joined }
  }

  for id in ids { groups[id] = joined }
}

// A group is known by the id of one of its members.
pub fn Ties.group_of(self, id: Int) -> Int { group_in(@groups, id) }

// The sightings that aren't a group by themselves.
pub fn Ties.joined(self) -> List<Int> { @groups.keys() }

// These sightings, and the others in their groups.
pub fn Ties.with_groups(self, ids: [Int]) -> List<Int> {
  wanted = Set.of(ids.map(id => @group_of(id)))
  ids.filter(id => not @groups.has(id)) + @joined().filter(id => wanted.has(@group_of(id)))
}

// The positions of the `different` rulings that list this sighting.
pub fn Ties.listings_of(self, id: Int) -> BitSet { @listings.get(id) else BitSet.new() }

// What's been ruled of these two, or of their groups.
pub fn Ties.verdict_on(self, one: Int, other: Int) -> Verdict? {
  claim (result == some(:same)) == (one != other and are_joined(@rulings, one, other))
  claim (result == some(:different))
    == (not are_joined(@rulings, one, other) and any ruling in @rulings {
      ruling.verdict == :different
        and (any id in ruling.sightings { are_joined(@rulings, one, id) })
        and any id in ruling.sightings { are_joined(@rulings, other, id) }
    })

  if one == other { return none }
  (group, other_group) = (@group_of(one), @group_of(other))
  if group == other_group { return :same }

  is_apart = @rulings.any(ruling => {
    ruling.verdict == :different
      and ruling.sightings.any(id => @group_of(id) == group)
      and ruling.sightings.any(id => @group_of(id) == other_group)
  })

  if is_apart { :different } else { none }
}
