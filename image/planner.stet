// Picks the pattern that a question takes up next. It's asked afresh for each fact, and goes by
// real counts, so a busy name and a quiet one may lead to different orders. It only decides how
// quick a question is, since any order gives the same answers.
//
// shortcuts.stet looks further ahead for it, and pattern_groups.stet finds a choice's groups.

import ./draft { Draft }
import ./image { Image }
import ./naming { Role }
import ./pattern_groups
import ./question { Question, Spot, Unknown }
import ./search
import ./shortcuts { Shortcuts }

pub type Planner {
  // The order that the patterns are to wait in.
  pub readonly order: List<Size>,
  // For each unknown that's at several spots, the one whose pattern has the fewest matches.
  rarest: Map<Unknown, Spot>,
  shortcuts: Shortcuts,
  // How often it has had a choice of patterns, which measures the work so far.
  picks: Int,
  // The unknowns whose names are wanted, or none if every answer is.
  chosen: Set<Unknown>?,
}

// What taking up a pattern would do, best first.
type Effect =
  // It has one match at most, so it ends the search here, or at least doesn't branch.
  | narrows
  // It binds nothing that's chosen or that another pattern needs, so just one match is tried.
  | only_tests
  // It goes on from an unknown that's bound, and binds one that other patterns are waiting for.
  | leads_on
  // It binds such an unknown too, but all of its matches would be tried again for each fact so far.
  | starts_afresh
  // It binds nothing that another pattern needs, but each match counts. So it can only multiply the
  // work that's left.
  | multiplies

data Move { effect: Effect, cost: Int, pattern: Size }

pub fn prepare(image: Image, asked: Question, chosen: [Unknown]?) -> Planner {
  patterns = by_rarity(asked)
  var spots = Map<Unknown, List<Spot>>()
  for pattern in patterns {
    for role in Role.all {
      spot = Spot { pattern, role }
      if asked.unknown_at(spot) is some(unknown) { spots.get_or_insert(unknown, []).push(spot) }
    }
  }

  var rarest = Map<Unknown, Spot>()
  for unknown, shared in spots {
    if shared.size > 1 { rarest[unknown] = shared[0] }
  }

  Planner {
    shortcuts: Shortcuts.new(image, asked, patterns, rarest),
    order: by_distance(asked, [asked.rarest()] + patterns, spots),
    rarest,
    picks: 0,
    chosen: chosen.map(all => Set.of(all)),
  }
}

// Returns the patterns with the fewest matches first. A tie goes by their names, so that it doesn't
// matter how they were written.
fn by_rarity(asked: Question) -> List<Size> {
  List.filled_by(asked.goals.size, i => Size(i)).sorted_by(pattern => {
    goal = asked.goals[pattern]
    numbers = (goal.query?.subject else 0, goal.query?.relation else 0, goal.query?.object else 0)
    (goal.count, numbers)
  })
}

// Returns the patterns as they're reached from each root in turn, through the unknowns that they
// share, nearest first. So in a long question, `pick` seldom has far to look.
fn by_distance(asked: Question, roots: [Size], take spots: Map<Unknown, List<Spot>>) -> List<Size> {
  var reached = Set<Size>()
  for root in roots {
    done = reached.size
    reached.add(root)
    for at in done..asked.goals.size {
      if at == reached.size { break }
      for part in asked.goals[reached.key_at(at)].unknowns {
        shared = spots.swap_remove(part else continue) else continue
        for spot in shared { reached.add(spot.pattern) }
      }
    }
  }

  reached.into_list()
}

// Returns one of the patterns that are still to come at a turn.
pub fn Planner.pick(edit self, image: Image, asked: Question, so_far: Draft, turn: Size) -> Size {
  waiting = so_far.order[turn..]
  if waiting.size == 1 { return waiting[0] }
  @picks += 1
  @best_move(image, asked, so_far, turn, waiting).pattern
}

// Does the same, but finishes one group of patterns before it starts another. Going back and forth
// finds a dead end sooner, but leaves more names needed, so that a choice can skip less.
pub fn Planner.pick_by_groups(
  edit self,
  image: Image,
  asked: Question,
  so_far: Draft,
  turn: Size,
) -> Size {
  waiting = so_far.order[turn..]
  if waiting.size == 1 { return waiting[0] }
  @picks += 1
  best = @best_move(image, asked, so_far, turn, waiting)
  if best.effect is :narrows { return best.pattern }
  first = pattern_groups.first(asked, so_far, turn, unknown => @is_chosen(unknown))
  if first.has(best.pattern) { return best.pattern }
  @best_move(image, asked, so_far, turn, first).pattern
}

inline fn Planner.best_move(
  edit self,
  image: Image,
  asked: Question,
  so_far: Draft,
  turn: Size,
  patterns: [Size],
) -> Move {
  var best = Move { effect: :multiplies, cost: Int.max_value(), pattern: patterns[0] }
  for pattern in patterns {
    count = if is_linked(asked, so_far, turn, pattern) {
      search.start(image, so_far.query(image, asked, pattern, turn)).remaining
    } else {
      asked.goals[pattern].count
    }

    if count <= 1 { return Move { effect: :narrows, cost: count, pattern } }
    move = @move_for(asked, so_far, turn, pattern, count)
    if (Int(move.effect), move.cost) < (Int(best.effect), best.cost) { best = copy move }
  }

  // A shortcut to one of a linked pattern's free unknowns goes first, if it beats the best move.
  if best.effect is :leads_on and not @shortcuts.is_empty() {
    for pattern in patterns {
      if is_linked(asked, so_far, turn, pattern)
          and @shortcuts.cheapest(image, asked, so_far, turn, pattern, best.cost, @picks)
            is some(way) {
        best = Move { ..best, cost: way.cost, pattern: way.start }
      }
    }
  }

  best
}

inline fn Planner.is_chosen(self, unknown: Unknown) -> Bool { @chosen?.has(unknown) else false }

// Whether a pattern has an unknown that's bound.
inline fn is_linked(asked: Question, so_far: Draft, turn: Size, pattern: Size) -> Bool {
  asked.goals[pattern].unknowns.any(part => part is some(known) and so_far.is_bound(known, turn))
}

// If one of a pattern's free unknowns is in a rarer pattern, that goes first, as the rarer side of
// a join does. This pattern is then left with less to find.
inline fn Planner.move_for(
  self,
  asked: Question,
  so_far: Draft,
  turn: Size,
  pattern: Size,
  count: Size,
) -> Move {
  var move = Move {
    effect: if @chosen is none { :multiplies } else { :only_tests },
    cost: count,
    pattern,
  }

  for part in asked.goals[pattern].unknowns {
    unknown = part else continue
    if so_far.is_bound(unknown, turn) { continue }
    if move.effect is :only_tests and @is_chosen(unknown) { move.effect = :multiplies }
    rarest = @rarest.get(unknown) else continue
    move.effect = if is_linked(asked, so_far, turn, pattern) { :leads_on } else { :starts_afresh }
    cost = asked.goals[rarest.pattern].count
    if cost < move.cost { move = Move { ..move, cost, pattern: rarest.pattern } }
  }

  move
}
