// Picks the pattern that a question takes up next. It's asked afresh for each fact, and goes by
// real counts, so a busy name and a quiet one may lead to different orders. It only decides how
// quick a question is, since any order gives the same answers.

import ./draft { Draft }
import ./image { Image }
import ./naming { Role }
import ./question { Question, Spot, Unknown }
import ./search

pub type Planner {
  // For each unknown that's at several spots, the one whose pattern has the fewest matches.
  rarest: Map<Unknown, Spot>,
  // For some of those unknowns, a cheaper way to reach them from two patterns away.
  shortcuts: Map<Unknown, Shortcut>,
}

// `cost` is about how many facts are tried on the way from the pattern `start`.
data Shortcut { start: Size, cost: Int }

// How many facts an estimate goes by.
const sample_size = 16

// What taking up a pattern would do, best first.
type Effect =
  // It goes on from an unknown that's bound, and binds one that other patterns are waiting for.
  | leads_on
  // It binds such an unknown too, but all of its matches would be tried again for each fact so far.
  | starts_afresh
  // It binds nothing that another pattern needs, so it can only multiply the work that's left.
  | multiplies

data Move { effect: Effect, cost: Int, pattern: Size }

// Returns a planner, and the order that the patterns are to wait in.
pub fn prepare(image: Image, asked: Question) -> (Planner, List<Size>) {
  patterns = by_rarity(asked)
  var spots = Map<Unknown, List<Spot>>()
  for pattern in patterns {
    for role in Role.all {
      spot = Spot { pattern, role }
      if asked.unknown_at(spot) is some(unknown) { spots.get_or_insert(unknown, []).push(spot) }
    }
  }

  var plan = Planner { rarest: Map(), shortcuts: Map() }
  for unknown, shared in spots {
    if shared.size > 1 { plan.rarest[unknown] = shared[0] }
  }

  first = asked.rarest()
  for pattern in patterns {
    for from in Role.all {
      entry = Spot { pattern, role: from }
      for to in Role.all { plan.try_shortcut(image, asked, first, entry, to) }
    }
  }

  (plan, by_distance(asked, [first] + patterns, spots))
}

// Returns the patterns with the fewest matches first. A tie goes by their names, so that it doesn't
// matter how they were written.
fn by_rarity(asked: Question) -> List<Size> {
  List.filled_by(asked.goals.size, i => Size(i)).sorted_by(pattern => {
    goal = asked.goals[pattern]
    numbers = (goal.query?.subject else 0, goal.query?.relation else 0, goal.query?.object else 0)
    (goal.count, numbers)
  })
}

// Returns the patterns as they're reached from each root in turn, through the unknowns that they
// share, nearest first. So in a long question, `pick` seldom has far to look.
fn by_distance(asked: Question, roots: [Size], take spots: Map<Unknown, List<Spot>>) -> List<Size> {
  var reached = Set<Size>()
  for root in roots {
    done = reached.size
    reached.add(root)
    for at in done..asked.goals.size {
      if at == reached.size { break }
      for part in asked.goals[reached.key_at(at)].unknowns {
        shared = spots.swap_remove(part else continue) else continue
        for spot in shared { reached.add(spot.pattern) }
      }
    }
  }

  reached.into_list()
}

// Tries going into a pattern at one unknown, from the rarest pattern that has it, and out at
// another. The question's `first` pattern can't be put off, so it starts no shortcut.
fn Planner.try_shortcut(
  edit self,
  image: Image,
  asked: Question,
  first: Size,
  entry: Spot,
  exit: Role,
) {
  source = @rarest.get(asked.unknown_at(entry) else return) else return
  target = asked.unknown_at(Spot { ..entry, role: exit }) else return
  direct = @rarest.get(target) else return
  best = @shortcuts.get(target)?.cost else asked.goals[direct.pattern].count
  if source.pattern == first or asked.goals[source.pattern].count >= best { return }
  cost = estimate(image, asked, source, entry)
  if cost < best {
    @shortcuts[target] = Shortcut { start: source.pattern, cost }
  }
}

// Returns about how many facts it takes to join two patterns at a spot in each.
fn estimate(image: Image, asked: Question, source: Spot, entry: Spot) -> Int {
  var matches = search.start(image, asked.goals[source.pattern].query), tried = 0
  (count, sampled) = (matches.remaining, min(matches.remaining, sample_size))
  query = asked.goals[entry.pattern].query else return count
  for _ in 0..sampled {
    known = naming.part(matches.pop(image), source.role)
    number = naming.renumber(image, known, source.role, entry.role) else continue
    tried += search.start(image, query.with_part(entry.role, number)).remaining
  }

  if sampled == 0 { 0 } else { count + count * tried.ceil_div(sampled) }
}

// Returns one of the patterns that are still to come at a turn.
pub fn Planner.pick(self, image: Image, asked: Question, so_far: Draft, turn: Size) -> Size {
  waiting = so_far.order[turn..]
  if waiting.size == 1 { return waiting[0] }
  var best = Move { effect: :multiplies, cost: Int.max_value(), pattern: waiting[0] }
  for pattern in waiting {
    goal = asked.goals[pattern]
    is_linked = goal.unknowns.any(part => part is some(unknown) and so_far.bound_at(unknown) < turn)
    count = if is_linked {
      search.start(image, so_far.query(image, asked, pattern, turn)).remaining
    } else {
      goal.count
    }

    // This one ends the search here, or at least doesn't branch.
    if count <= 1 { return pattern }
    move = @move_for(asked, so_far, turn, pattern, is_linked, count)
    if (Int(move.effect), move.cost) < (Int(best.effect), best.cost) { best = move }
  }

  best.pattern
}

// If there's a cheaper way to one of a pattern's free unknowns, that goes first, as the rarer side
// of a join does. This pattern is then left with less to find.
inline fn Planner.move_for(
  self,
  asked: Question,
  so_far: Draft,
  turn: Size,
  pattern: Size,
  is_linked: Bool,
  count: Size,
) -> Move {
  var move = Move { effect: :multiplies, cost: count, pattern }
  for part in asked.goals[pattern].unknowns {
    unknown = part else continue
    if so_far.bound_at(unknown) < turn { continue }
    rarest = @rarest.get(unknown) else continue
    move.effect = if is_linked { :leads_on } else { :starts_afresh }
    cost = asked.goals[rarest.pattern].count
    if cost < move.cost { move = Move { ..move, cost, pattern: rarest.pattern } }
    shortcut = @shortcuts.get(unknown) else continue
    if shortcut.cost < move.cost and so_far.turns[shortcut.start] >= turn {
      move = Move { ..move, cost: shortcut.cost, pattern: shortcut.start }
    }
  }

  move
}
