// Links as many groups as possible to a next one, which leaves the fewest paths. This looks only
// at neighbours in a path. That's the whole answer when flights with no slack are all that tell
// birds apart (Dilworth's theorem), and otherwise it's a start.
import bitset { BitSet }
import ./conflicts { Conflicts, Group }

pub data Paths {
  paths: List<List<Group>>,
  distinct: List<Group>,  // Every two of these conflict, and there are at least as many as paths.
}

type Links { next: List<Group?>, previous: List<Group?> }

// Looks breadth first for a way to give `start` a next group, by moving other links along. It
// takes each group that it tries as a next one out of `untried`.
fn Links.extend(edit self, conflicts: Conflicts, start: Group, edit untried: BitSet) -> Bool {
  var queue = Deque<Size>(), reached_from = List.filled(conflicts.size(), start)
  queue.push_back(start)
  while queue.pop_front() is some(from) {
    var options = copy untried
    options.remove_all(conflicts.of(from))
    for to in options.iter_from(from + 1) {
      untried.remove(to)
      reached_from[to] = from
      holder = @previous[to] else {
        @relink(to, reached_from)
        return true
      }

      queue.push_back(holder)
    }
  }

  false
}

fn Links.relink(edit self, end: Group, reached_from: [Group]) {
  var freed: Group? = end
  while freed is some(to) {
    from = reached_from[to]
    @previous[to] = from
    freed = replace(edit @next[from], to)
  }
}

fn Links.path_from(self, start: Group) -> List<Group> {
  var path: List<Group> = [start], group = start
  while @next[group] is some(next) {
    path.push(next)
    group = next
  }

  path
}

pub fn fewest_paths(conflicts: Conflicts) -> Paths {
  unlinked = List<Group?>.filled(conflicts.size(), none)
  var links = Links { next: unlinked, previous: unlinked }

  // What a failed search has tried can't help a later one, so it's left out for good.
  var open = conflicts.everyone()
  for start in 0..conflicts.size() {
    var untried = copy open
    if not links.extend(conflicts, start, edit untried) { open = untried }
  }

  // By Kőnig's theorem, no link is possible from a group that a failed search went on from to
  // one that none of them tried.
  Paths {
    paths: conflicts.everyone()
      .list()
      .filter(group => links.previous[group] is none)
      .map(start => links.path_from(start)),
    distinct: open.list().filter(group => not (links.next[group] is some(next) and open.has(next))),
  }
}
