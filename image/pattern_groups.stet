// The patterns that are still to come fall into *groups*, which share no free unknown. What one
// group matches then makes no difference to another.

import graph { UnionFind }
import ./draft { Draft }
import ./question { Question, Unknown }

// A group's place in line, lowest first. `turns_back` is how long ago the latest of a group's
// unknowns was bound.
data Rank { has_chosen: Bool, turns_back: Int }

Rank is Ordered

// Returns the patterns of the groups that go first: the ones with nothing chosen, since they're
// only met once, and then the latest reached.
pub fn first(
  asked: Question,
  so_far: Draft,
  turn: Size,
  is_chosen: fn(Unknown) -> Bool,
) -> List<Size> {
  waiting = so_far.order[turn..]
  var groups = UnionFind.new()
  for pattern in waiting {
    for part in asked.goals[pattern].unknowns {
      if part is some(unknown) and not so_far.is_bound(unknown, turn) {
        _ = groups.union(pattern, unknown.pattern)
      }
    }
  }

  var ranks = List.filled(asked.goals.size, Rank { has_chosen: false, turns_back: turn + 1 })
  for pattern in waiting {
    edit rank = ranks[groups.find(pattern)]
    for part in asked.goals[pattern].unknowns {
      unknown = part else continue
      if so_far.is_bound(unknown, turn) {
        rank.turns_back = min(rank.turns_back, turn - so_far.bound_at(unknown))
      } else if is_chosen(unknown) {
        rank.has_chosen = true
      }
    }
  }

  ranked = waiting.map(pattern => (ranks[groups.find(pattern)], pattern))
  (lowest, _) = ranked.min() else panic("a pattern is waiting")
  ranked.filter_map(((rank, pattern)) => if rank == lowest { pattern } else { none })
}
