// Goes through the different rows that a question's answers have for some chosen unknowns.

part proofs/row_finder

import ./image { Image }
import ./memo { Memo }
import ./naming
import ./proofs/lists
import ./proofs/names { Names, are_named }
import ./question { Question, RowNames, Unknown, row_of }
import ./walk { Walk }

pub type RowFinder {
  pub readonly walk: Walk,
  chosen: List<Unknown>,
  // The rows so far. An unknown is always read at the same spot, where a name has just one number.
  seen: Set<List<u32>>,
  known: Memo,
  // How many facts fit the patterns, until the walk has been told to take care.
  patience: Int?,
}

// Whether a valid finder has yet to give a row.
pub spec fn RowFinder.will_give(self, image: Image, asked: Question, row: RowNames) -> Bool {
  asked.has_row(image, @chosen, row) and not has_seen(image, @chosen, @seen, row)
}

// Whether a list has each row that's yet to come once, and nothing else.
pub spec fn RowFinder.is_rest(self, image: Image, asked: Question, rest: [RowNames]) -> Bool {
  rest.all_distinct(row => row)
    and every row: RowNames { rest.has(row) == @will_give(image, asked, row) }
}

// The row that it has just moved on to.
pub spec fn RowFinder.last_row(self, image: Image) -> RowNames {
  row_of(@walk.answer(image), @chosen)
}

// Whether the row of each answer that's no longer to come, or that the memo covers, has been seen.
pub spec fn RowFinder.is_valid(self, image: Image, asked: Question) -> Bool {
  image.is_sound()
    and @walk.is_valid(image, asked)
    and asked.has_unknowns(@chosen)
    and (every numbers in @seen { is_named(image, @chosen, numbers) })
    and every facts: [Names] {
      if asked.is_answer(image, facts)
          and (not @walk.will_give(image, asked, facts) or @known.covers(image, facts)) {
        has_seen(image, @chosen, @seen, row_of(facts, @chosen))
      }
    }
}

pub fn RowFinder.new(image: Image, asked: Question, take chosen: List<Unknown>) -> RowFinder {
  claim result.walk.starts_from() == asked.rarest()
  claim if image.is_sound() and asked.is_valid() and asked.has_unknowns(old chosen) {
    result.is_valid(image, asked) and every row: RowNames {
      result.will_give(image, asked, row) == asked.has_row(image, old chosen, row)
    }
  }

  RowFinder {
    walk: Walk.new(image, asked, chosen),
    chosen,
    seen: Set(),
    known: Memo.new(asked),
    patience: asked.fitting_facts(),
  }
}

// Moves on to the next answer that has a new row. Returns false if there are no more.
pub fn RowFinder.advance(edit self, image: Image, asked: Question) -> Bool {
  spec is_valid = (old self).is_valid(image, asked)
  claim if is_valid { @is_valid(image, asked) }
  claim if is_valid and result {
    (old self).will_give(image, asked, @last_row(image)) and every row: RowNames {
      @will_give(image, asked, row)
        == ((old self).will_give(image, asked, row) and row != @last_row(image))
    }
  }

  claim if is_valid and not result {
    every row: RowNames {
      not (old self).will_give(image, asked, row) and not @will_give(image, asked, row)
    }
  }

  claim if result { @walk.work_left() < (old @walk).work_left() }

  while not @walk.is_finished() {
    decreases @walk.work_left()
    invariant @walk.work_left() <= (old @walk).work_left()
    invariant if is_valid {
      @is_valid(image, asked) and every row: RowNames {
        has_seen(image, @chosen, @seen, row) == has_seen(image, @chosen, old @seen, row)
      }
    }

    if @is_going_round(asked) {
      @patience = none
      @walk.take_care(image, asked)

      // What it has remembered so far may be from the middle of a condition.
      @known = Memo.new(asked)
    }

    prove if is_valid { @is_valid(image, asked) }
    turn_count = @walk.turn_count()
    is_new = @walk.step(image, asked) and @note_row()
    prove if is_valid { @is_valid(image, asked) }
    if @walk.turn_count() > turn_count { @walk.skip_if_spent(asked, @chosen, edit @known) }
    prove if is_valid { @is_valid(image, asked) }
    @walk.skip_repeats(asked, @chosen, edit @known)
    prove if is_valid { @walk.is_valid(image, asked) }
    if is_new { return true }
  }

  prove if is_valid {
    every facts: [Names] { not @walk.will_give(image, asked, facts) }
  }

  false
}

// Whether the walk has just outdone the steps that it takes to try each fact that fits once, and to
// find each of the rows so far. It goes forward and back for each.
inline fn RowFinder.is_going_round(self, asked: Question) -> Bool {
  @patience is some(facts) and @walk.steps > 2 * (facts + @seen.size * asked.goals.size)
}

// Remembers the row of the walk's answer. Returns false if it was seen before.
inline fn RowFinder.note_row(edit self) -> Bool {
  claim identical(@walk, old @walk) and identical(@known, old @known) and @chosen == old @chosen
  claim every image: Image { @has_noted(image, old @seen, result) }

  numbers = @chosen.map(unknown => @walk.draft.number_at(unknown))
  spec key = numbers
  is_new = @seen.put(numbers)
  prove every image: Image { @has_noted(image, old @seen, is_new) } by {
    if image.is_sound() and are_named(image, @walk.draft.facts) {
      prove is_named(image, @chosen, key) and spelled(image, @chosen, key) == @last_row(image)
      prove every other in old @seen {
        if is_named(image, @chosen, other) {
          (spelled(image, @chosen, other) == @last_row(image)) == (other == key)
        }
      } by {
        same_row_same_numbers(image, @chosen, other, key)
      }
    }
  }

  is_new
}

// Returns the row that it has just moved on to.
pub fn RowFinder.row(self, image: Image) -> List<Str> {
  from image
  claim if image.is_sound() { result.map(name => name.bytes) == @last_row(image).names }

  @chosen.map(unknown => naming.name(image, unknown.role, @walk.draft.number_at(unknown)))
}

// Returns how many rows are left.
pub fn RowFinder.count(self, image: Image, asked: Question) -> Int {
  claim if @is_valid(image, asked) {
    every listing: [RowNames] {
      not @is_rest(image, asked, listing) or result == listing.size
    }
  }

  var rest = copy self, total = 0
  spec var counted: [RowNames] = []
  while rest.advance(image, asked) {
    decreases rest.walk.work_left()
    invariant if @is_valid(image, asked) {
      rest.is_valid(image, asked) and rest.has_given(image, asked, self, counted)
    }

    spec counted = counted + [rest.last_row(image)]
    total += 1
  }

  proof if @is_valid(image, asked) { rest.has_counted_all(image, asked, self, counted) }
  total
}
