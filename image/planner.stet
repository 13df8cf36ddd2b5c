// Picks the pattern that a question takes up next. It's asked afresh for each fact, and goes by
// real counts, so a busy name and a quiet one may lead to different orders. It only decides how
// quick a question is, since any order gives the same answers.

import ./draft { Draft }
import ./image { Image }
import ./naming { Role }
import ./question { Question, Spot, Unknown }
import ./search

pub type Planner {
  // For each unknown that's at several spots, the one whose pattern has the fewest matches.
  rarest: Map<Unknown, Spot>,
}

// What taking up a pattern would do, best first.
type Effect =
  // It goes on from an unknown that's bound, and binds one that other patterns are waiting for.
  | leads_on
  // It binds such an unknown too, but all of its matches would be tried again for each fact so far.
  | starts_afresh
  // It binds nothing that another pattern needs, so it can only multiply the work that's left.
  | multiplies

data Move { effect: Effect, cost: Int, pattern: Size }

// Returns the patterns in the order to consider them, with the fewest matches first. A tie goes by
// their names, so that it doesn't matter how they were written.
pub fn by_rarity(asked: Question) -> List<Size> {
  List.filled_by(asked.goals.size, i => Size(i)).sorted_by(pattern => {
    goal = asked.goals[pattern]
    numbers = (goal.query?.subject else 0, goal.query?.relation else 0, goal.query?.object else 0)
    (goal.count, numbers)
  })
}

// `order` has the patterns by rarity.
pub fn Planner.new(asked: Question, order: [Size]) -> Planner {
  var first_spots = Map<Unknown, Spot>(), rarest = Map<Unknown, Spot>()
  for pattern in order {
    for role in Role.all {
      spot = Spot { pattern, role }
      unknown = asked.unknown_at(spot) else continue
      if first_spots.get(unknown) is some(first) {
        rarest[unknown] = first
      } else {
        first_spots[unknown] = spot
      }
    }
  }

  Planner { rarest }
}

// Returns one of the patterns that are still to come at a turn.
pub fn Planner.pick(self, image: Image, asked: Question, so_far: Draft, turn: Size) -> Size {
  waiting = so_far.order[turn..]
  if waiting.size == 1 { return waiting[0] }
  var best = Move { effect: :multiplies, cost: Int.max_value(), pattern: waiting[0] }
  for pattern in waiting {
    goal = asked.goals[pattern]
    is_linked = goal.unknowns.any(part => part is some(unknown) and so_far.bound_at(unknown) < turn)
    count = if is_linked {
      search.start(image, so_far.query(image, asked, pattern, turn)).remaining
    } else {
      goal.count
    }

    // This one ends the search here, or at least doesn't branch.
    if count <= 1 { return pattern }
    move = @move_for(asked, so_far, turn, pattern, is_linked, count)
    if (Int(move.effect), move.cost) < (Int(best.effect), best.cost) { best = move }
  }

  best.pattern
}

// As in a join, a rarer pattern with the same free unknown goes first. This one then only checks
// it.
inline fn Planner.move_for(
  self,
  asked: Question,
  so_far: Draft,
  turn: Size,
  pattern: Size,
  is_linked: Bool,
  count: Size,
) -> Move {
  var move = Move { effect: :multiplies, cost: count, pattern }
  for part in asked.goals[pattern].unknowns {
    unknown = part else continue
    if so_far.bound_at(unknown) < turn { continue }
    rarest = @rarest.get(unknown) else continue
    move.effect = if is_linked { :leads_on } else { :starts_afresh }
    cost = asked.goals[rarest.pattern].count
    if cost < move.cost { move = Move { ..move, cost, pattern: rarest.pattern } }
  }

  move
}
