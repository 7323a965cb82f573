// What a season's rulings say about its sightings, which are known here by their ids.
import bitset { BitSet }
import json { Json }
import sql { Row }

pub type Verdict =
  | same       // The sightings are all one bird.
  | different  // No two of them are.

pub Verdict is Json
pub Verdict is Row

pub data Ruling is Row { verdict: Verdict, sightings: List<Int> }

// The two are in one group: they're the same sighting, or `same` rulings join them, directly or
// through others.
pub spec fn are_joined(rulings: [Ruling], one: Int, other: Int) -> Bool {
  last = rulings.last() else return one == other
  before = rulings[..rulings.size - 1]
  are_joined(before, one, other)
    or (last.verdict == :same
      and (any id in last.sightings { are_joined(before, one, id) })
      and any id in last.sightings { are_joined(before, other, id) })
}

// A `different` ruling lists both.
pub spec fn are_ruled_apart(rulings: [Ruling], one: Int, other: Int) -> Bool {
  one != other and any ruling in rulings {
    ruling.verdict == :different and ruling.sightings.has(one) and ruling.sightings.has(other)
  }
}

// The ruling at this position says `different`, and lists the sighting.
pub spec fn is_different_ruling_on(rulings: [Ruling], at: Int, id: Int) -> Bool {
  0 <= at < rulings.size and rulings[at].verdict == :different and rulings[at].sightings.has(id)
}

spec fn is_noted(different_rulings: Map<Int, BitSet>, at: Int, id: Int) -> Bool {
  different_rulings.get(id) is some(positions) and positions.has(at)
}

// Each group is known by the id of one of its members.
spec fn are_named_for_members(groups: Map<Int, Int>) -> Bool {
  every id: Int { groups.get(id) is not some(group) or groups.has(group) }
}

// A season's rulings, arranged so that asking about two sightings is quick.
pub type RulingIndex {
  pub readonly all: List<Ruling> = [],

  // The group of each sighting that isn't by itself.
  groups: Map<Int, Int> = Map(),

  // For each sighting, the positions of the `different` rulings that list it.
  different_rulings: Map<Int, BitSet> = Map(),
}
  claim are_named_for_members(@groups)
  claim every one: Int, other: Int {
    (group_in(@groups, one) == group_in(@groups, other)) == are_joined(@all, one, other)
  }
  claim every at: Int, id: Int {
    is_noted(@different_rulings, at, id) == is_different_ruling_on(@all, at, id)
  }

pub fn RulingIndex.new(take rulings: List<Ruling>) -> RulingIndex {
  claim result.all == old rulings

  var index = RulingIndex {}
  for ruling in take rulings { index.add(ruling) }
  index
}

pub fn RulingIndex.add(edit self, take ruling: Ruling) {
  claim @all == old @all + [old ruling]

  match ruling.verdict {
    :same => join(edit @groups, ruling.sightings)
    :different => note(edit @different_rulings, @all.size, ruling.sightings)
  }

  @all.push(ruling)
}

// Records that the `different` ruling at this position lists these sightings.
fn note(edit different_rulings: Map<Int, BitSet>, position: Size, ids: [Int]) {
  claim every at: Int, id: Int {
    is_noted(different_rulings, at, id)
      == (is_noted(old different_rulings, at, id) or (at == position and ids.has(id)))
  }

  for done, next_id in ids {
    invariant every at: Int, id: Int {
      is_noted(different_rulings, at, id)
        == (is_noted(old different_rulings, at, id) or (at == position and ids[..done].has(id)))
    }

    different_rulings.get_or_insert(next_id, BitSet.new()).add(position)
  }
}

// `one` is in a group with one of these.
spec fn is_with_any(groups: Map<Int, Int>, ids: [Int], one: Int) -> Bool {
  any id in ids { group_in(groups, id) == group_in(groups, one) }
}

fn group_in(groups: Map<Int, Int>, id: Int) -> Int { groups.get(id) else id }

// Makes one group of all those that have one of these sightings.
fn join(edit groups: Map<Int, Int>, ids: [Int]) {
  proved require are_named_for_members(groups)
  claim are_named_for_members(groups)
  claim every id: Int {
    group_in(groups, id)
      == group_in(old groups, if is_with_any(old groups, ids, id) { ids[0] } else { id })
  }

  merged = Set.of(ids.map(id => group_in(groups, id)))
  if merged.size < 2 { return }

  joined = group_in(groups, ids[0])
  prove every id: Int {
    merged.has(group_in(groups, id)) == is_with_any(groups, ids, id)
  }

  prove every id: Int {
    if merged.has(id) and not groups.has(id) { ids.has(id) }
  }

  rename(edit groups, merged, joined)
  spec renamed = groups
  for done, next_id in ids {
    invariant every id: Int {
      groups.get(id) == if ids[..done].has(id) { some(joined) } else { renamed.get(id) }
    }

    groups[next_id] = joined
  }
}

fn rename(edit groups: Map<Int, Int>, merged: Set<Int>, joined: Int) {
  claim every id: Int {
    groups.get(id)
      == if (old groups).get(id) is some(group) and merged.has(group) {
        some(joined)
      } else {
        (old groups).get(id)
      }
  }

  for _, edit group in groups {
    if merged.has(group) { group = joined }
  }
}

pub fn RulingIndex.group_of(self, id: Int) -> Int { group_in(@groups, id) }

// The sightings that aren't a group by themselves.
pub fn RulingIndex.joined(self) -> List<Int> {
  claim every one: Int, other: Int {
    if one != other and are_joined(@all, one, other) { result.has(one) }
  }

  @groups.keys()
}

// These sightings, and the others in their groups.
pub fn RulingIndex.with_groups(self, ids: [Int]) -> List<Int> {
  claim every other: Int {
    result.has(other) == any id in ids { are_joined(@all, id, other) }
  }

  wanted = Set.of(ids.map(id => @group_of(id)))
  prove every other: Int {
    wanted.has(@group_of(other)) == is_with_any(@groups, ids, other)
  }

  alone = ids.filter(id => not @groups.has(id))
  grouped = @groups.keys().filter(id => wanted.has(@group_of(id)))
  prove every id: Int {
    alone.has(id) == (not @groups.has(id) and is_with_any(@groups, ids, id))
  }

  prove every id: Int {
    grouped.has(id) == (@groups.has(id) and is_with_any(@groups, ids, id))
  }

  alone + grouped
}

// The positions of the `different` rulings that list this sighting.
pub fn RulingIndex.different_rulings_on(self, id: Int) -> BitSet {
  claim every at: Int { result.has(at) == is_different_ruling_on(@all, at, id) }

  @different_rulings.get(id) else BitSet.new()
}

// What's been ruled of these two, or of their groups.
pub fn RulingIndex.verdict_on(self, one: Int, other: Int) -> Verdict? {
  claim (result == some(:same)) == (one != other and are_joined(@all, one, other))
  claim (result == some(:different))
    == (not are_joined(@all, one, other) and any ruling in @all {
      ruling.verdict == :different
        and (any id in ruling.sightings { are_joined(@all, one, id) })
        and any id in ruling.sightings { are_joined(@all, other, id) }
    })

  if one == other { return none }
  (group, other_group) = (@group_of(one), @group_of(other))
  if group == other_group { return :same }

  is_apart = @all.any(ruling => {
    ruling.verdict == :different
      and ruling.sightings.any(id => @group_of(id) == group)
      and ruling.sightings.any(id => @group_of(id) == other_group)
  })

  if is_apart { :different } else { none }
}
