// Goes through the different rows that a question's answers have for some chosen unknowns.
//
// A finder steps a walk through the answers, and gives each row the first time that it sees it. The
// walk takes up one pattern at each *turn*, as draft.stet describes. There may be billions of
// answers to a row, so the finder has three ways to leave most of them out.
//
// 1. It meets each *condition* once. A condition is a run of turns whose new unknowns are neither
//    chosen nor in a later pattern. So if $t is chosen, the last two of these patterns are one, and
//    a second prizewinner can't give another title:
//      ($f, is titled, $t), ($f, stars, $a), ($a, won, _)
// 2. It keeps a memo. The rows beyond a turn depend only on the names so far that are chosen or
//    that later patterns have. Once it has had those rows, the names are *spent*, and it skips any
//    turn that begins with them again.
// 3. Both of those only help beyond facts that gave an answer, so it may still come to a dead end
//    again and again. If it has taken too many steps, it changes its Mode, and sieves those out.
//
// None of them loses a row, as proofs/row_finder.stet shows.

part proofs/row_finder

import ./draft { Draft }
import ./guide { Guide }
import ./image { Image }
import ./layers { Triple }
import ./memo { Memo }
import ./naming
import ./planner { Planner }
import ./proofs/lists
import ./proofs/names { Names, are_named }
import ./proofs/turns { follows }
import ./question { Question, RowNames, Unknown, row_of }
import ./sieve { Sieve }
import ./walk { Walk }

pub type RowFinder {
  pub readonly walk: Walk,
  chosen: List<Unknown>,
  // The rows so far. An unknown is always read at the same spot, where a name has just one number.
  seen: Set<List<u32>>,
  memo: Memo,
  // How many steps the walk has taken.
  steps: Int,
  mode: Mode,
}

// How a finder steers its walk. It starts direct, and changes once at most.
type Mode =
  // It tries every match, and takes up the cheapest pattern next, as `ask` does. This holds how
  // many facts fit the patterns, which is what a sieve would have to read.
  | direct(Int)
  // It tries only the matches that pass a sieve, and finishes one group of patterns at a time.
  | sieved(Sieve)

Mode is Guide {
  spec fn keeps_answers(self, image: Image, asked: Question) -> Bool {
    if self is :sieved(sieve) { sieve.keeps_answers(image, asked) } else { true }
  }

  inline fn may_use(self, image: Image, asked: Question, pattern: Size, fact: Triple) -> Bool {
    match self {
      :direct(_) => true
      :sieved(sieve) => sieve.passes(image, asked, pattern, fact)
    }
  }

  inline fn pick(
    self,
    edit plan: Planner,
    image: Image,
    asked: Question,
    so_far: Draft,
    turn: Size,
  ) -> Size {
    match self {
      :direct(_) => plan.pick(image, asked, so_far, turn)
      :sieved(_) => plan.pick_by_groups(image, asked, so_far, turn)
    }
  }
}

// Whether a valid finder has yet to give a row.
pub spec fn RowFinder.will_give(self, image: Image, asked: Question, row: RowNames) -> Bool {
  asked.has_row(image, @chosen, row) and not has_seen(image, @chosen, @seen, row)
}

// Whether a list has each row that's yet to come once, and nothing else.
pub spec fn RowFinder.is_rest(self, image: Image, asked: Question, rest: [RowNames]) -> Bool {
  rest.all_distinct(row => row)
    and every row: RowNames { rest.has(row) == @will_give(image, asked, row) }
}

// The row that it has just moved on to.
pub spec fn RowFinder.last_row(self, image: Image) -> RowNames {
  row_of(@walk.answer(image), @chosen)
}

// Whether the row of each answer that's no longer to come, or that the memo covers, has been seen.
pub spec fn RowFinder.is_valid(self, image: Image, asked: Question) -> Bool {
  image.is_sound()
    and @walk.is_valid(image, asked)
    and asked.has_unknowns(@chosen)
    and @mode.keeps_answers(image, asked)
    and (every numbers in @seen { is_named(image, @chosen, numbers) })
    and every facts: [Names] {
      if asked.is_answer(image, facts)
          and (not @walk.will_give(image, asked, facts) or @memo.covers(image, facts)) {
        has_seen(image, @chosen, @seen, row_of(facts, @chosen))
      }
    }
}

pub fn RowFinder.new(image: Image, asked: Question, take chosen: List<Unknown>) -> RowFinder {
  claim result.walk.starts_from() == asked.rarest()
  claim if image.is_sound() and asked.is_valid() and asked.has_unknowns(old chosen) {
    result.is_valid(image, asked) and every row: RowNames {
      result.will_give(image, asked, row) == asked.has_row(image, old chosen, row)
    }
  }

  RowFinder {
    walk: Walk.new(image, asked, planner.prepare(image, asked, chosen)),
    chosen,
    seen: Set(),
    memo: Memo.new(asked),
    steps: 0,
    mode: :direct(asked.fitting_facts()),
  }
}

// Moves on to the next answer that has a new row. Returns false if there are no more.
pub fn RowFinder.advance(edit self, image: Image, asked: Question) -> Bool {
  spec is_valid = (old self).is_valid(image, asked)
  claim if is_valid { @is_valid(image, asked) }
  claim if is_valid and result {
    (old self).will_give(image, asked, @last_row(image)) and every row: RowNames {
      @will_give(image, asked, row)
        == ((old self).will_give(image, asked, row) and row != @last_row(image))
    }
  }

  claim if is_valid and not result {
    every row: RowNames {
      not (old self).will_give(image, asked, row) and not @will_give(image, asked, row)
    }
  }

  claim if result { @walk.work_left() < (old @walk).work_left() }

  while not @walk.is_finished() {
    decreases @walk.work_left()
    invariant @walk.work_left() <= (old @walk).work_left()
    invariant if is_valid {
      @is_valid(image, asked) and every row: RowNames {
        has_seen(image, @chosen, @seen, row) == has_seen(image, @chosen, old @seen, row)
      }
    }

    if @step(image, asked) { return true }
  }

  prove if is_valid {
    every facts: [Names] { not @walk.will_give(image, asked, facts) }
  }

  false
}

// Takes a step of the walk, and skips what can give no new row from there. Returns true at a new
// row.
inline fn RowFinder.step(edit self, image: Image, asked: Question) -> Bool {
  spec is_valid = (old self).is_valid(image, asked)
  claim if is_valid { @is_valid(image, asked) }
  claim if is_valid and result { (old self).will_give(image, asked, @last_row(image)) }
  claim if is_valid {
    every row: RowNames {
      has_seen(image, @chosen, @seen, row)
        == (has_seen(image, @chosen, old @seen, row) or result and row == @last_row(image))
    }
  }

  claim @walk.work_left() < (old @walk).work_left()

  if @needs_sieve(asked) { @start_sieving(image, asked) }
  @steps += 1
  taken = @walk.step(image, asked, @mode)
  is_new = taken is :found_answer and @note_row()
  prove if is_valid { @is_valid(image, asked) }
  if taken is :began_turn { @enter_turn(asked) }
  if @walk.has_used_up_facts() { @leave_turns(asked) }
  is_new
}

// Skips a turn that has just begun, if the memo says that it can give no new row. Only a turn that
// branches is worth the lookup, or worth remembering.
fn RowFinder.enter_turn(edit self, asked: Question) {
  claim every image: Image {
    if (old self).is_valid(image, asked) { @is_valid(image, asked) }
  }

  claim identical(@walk.draft, old @walk.draft) and @walk.work_left() <= (old @walk).work_left()

  turn = @walk.turn_count() - 1
  branches = @walk.untried_count() > 1
  is_spent = branches
    and @memo.has_any_from(turn)
    and @memo.has(@walk.draft.needed_names(asked, turn, @chosen))
  @memo.watch(turn, if branches and not is_spent { @steps } else { none })
  if not is_spent { return }
  @walk.skip_to(turn)
  prove every image: Image {
    if (old self).is_valid(image, asked) { @is_valid(image, asked) }
  } by {
    if (old self).is_valid(image, asked) { may_give_up(old @walk, image, asked, @chosen) }
  }
}

// Once the facts so far have given all their answers, leaves any condition that they end with. Its
// other matches could only give the same rows again.
fn RowFinder.leave_turns(edit self, asked: Question) {
  proved require @walk.has_used_up_facts()
  claim every image: Image {
    if (old self).is_valid(image, asked) { @is_valid(image, asked) }
  }

  claim identical(@walk.draft, old @walk.draft) and @walk.work_left() <= (old @walk).work_left()

  // The condition has the turns from `kept` up to `next`, and may have none.
  next = @walk.turn_count()
  kept = @walk.draft.needed_turns(asked, next, @chosen)

  // A condition is remembered only where it first branches. Turning back in its middle would lead
  // to its next match, and so through all of them.
  if @memo.first_watched(kept, next) is some(turn) { @remember(asked, turn, proof_only(kept)) }
  @remember(asked, next, proof_only(kept))

  spec before = self
  @walk.skip_to(kept)
  prove every image: Image {
    if before.is_valid(image, asked) { @is_valid(image, asked) }
  } by {
    if before.is_valid(image, asked) { may_skip(before.walk, image, asked, @chosen, kept) }
  }
}

// Tells the memo of the names that a turn began with, now that all their rows have been seen.
inline fn RowFinder.remember(edit self, asked: Question, turn: Size, kept: ProofOnly<Size>) {
  spec next = (old @walk).turn_count()
  spec is_leaving = (old @walk).has_used_up_facts()
    and kept <= turn <= next
    and (old @walk).draft.is_enough(asked, next, old @chosen, kept)
  claim every image: Image {
    if is_leaving and (old self).is_valid(image, asked) { @is_valid(image, asked) }
  }

  if not @memo.wants(turn, @steps) { return }
  needed = @walk.draft.needed_names(asked, turn, @chosen)
  if not @walk.draft.may_recur(asked, turn, needed) { return }
  @memo.add(turn, needed)
  prove every image: Image {
    if is_leaving and (old self).is_valid(image, asked) { @is_valid(image, asked) }
  } by {
    if is_leaving and (old self).is_valid(image, asked) {
      may_remember(@walk, image, asked, @chosen, kept, turn)
    }
  }
}

// Whether a direct walk has outdone the steps that it takes to try each fact that fits once, and to
// find each of the rows so far. It goes forward and back for each.
inline fn RowFinder.needs_sieve(self, asked: Question) -> Bool {
  @mode is :direct(facts) and @steps > 2 * (facts + @seen.size * asked.goals.size)
}

fn RowFinder.start_sieving(edit self, image: Image, asked: Question) {
  claim if (old self).is_valid(image, asked) { @is_valid(image, asked) }

  @mode = :sieved(Sieve.new(image, asked, @walk.plan.order))

  // The patterns will come in a new order, in which spent names may be from a condition's middle.
  @memo = Memo.new(asked)
}

// Remembers the row of the walk's answer. Returns false if it was seen before.
inline fn RowFinder.note_row(edit self) -> Bool {
  claim identical(@walk, old @walk) and identical(@memo, old @memo) and @chosen == old @chosen
  claim every image: Image { @has_noted(image, old @seen, result) }

  numbers = @chosen.map(unknown => @walk.draft.number_at(unknown))
  spec key = numbers
  is_new = @seen.put(numbers)
  prove every image: Image { @has_noted(image, old @seen, is_new) } by {
    if image.is_sound() and are_named(image, @walk.draft.facts) {
      prove is_named(image, @chosen, key) and spelled(image, @chosen, key) == @last_row(image)
      prove every other in old @seen {
        if is_named(image, @chosen, other) {
          (spelled(image, @chosen, other) == @last_row(image)) == (other == key)
        }
      } by {
        same_row_same_numbers(image, @chosen, other, key)
      }
    }
  }

  is_new
}

// Returns the row that it has just moved on to.
pub fn RowFinder.row(self, image: Image) -> List<Str> {
  from image
  claim if image.is_sound() { result.map(name => name.bytes) == @last_row(image).names }

  @chosen.map(unknown => naming.name(image, unknown.role, @walk.draft.number_at(unknown)))
}

// Returns how many rows are left.
pub fn RowFinder.count(self, image: Image, asked: Question) -> Int {
  claim if @is_valid(image, asked) {
    every listing: [RowNames] {
      not @is_rest(image, asked, listing) or result == listing.size
    }
  }

  var rest = copy self, total = 0
  spec var counted: [RowNames] = []
  while rest.advance(image, asked) {
    decreases rest.walk.work_left()
    invariant if @is_valid(image, asked) {
      rest.is_valid(image, asked) and rest.has_given(image, asked, self, counted)
    }

    spec counted = counted + [rest.last_row(image)]
    total += 1
  }

  proof if @is_valid(image, asked) { rest.has_counted_all(image, asked, self, counted) }
  total
}
