// The names whose rows a choice has had, so that it can turn back when it comes to them by another
// way. row_finder.stet says how that fits into choosing.

import ./image { Image }
import ./proofs/names { Names }
import ./question { Binding, Question, has_names }

pub type Memo {
  // The lists of names that can give no new row.
  spent: Set<List<Binding>>,
  // How many names those have in all, and may have.
  held: Int,
  room: Int,
  // The step at which each turn began, if it's being watched.
  begun: List<Int?>,
  // Whether any names have been kept from each turn.
  is_used: List<Bool>,
}

// A turn that took fewer steps is as quick to take again.
const least_steps = 8

// Whether an answer has one of the lists of names.
pub spec fn Memo.covers(self, image: Image, facts: [Names]) -> Bool {
  opaque

  any names in @spent { has_names(image, facts, names) }
}

pub fn Memo.new(asked: Question) -> Memo {
  claim every image: Image {
    every facts: [Names] { not result.covers(image, facts) }
  }

  Memo {
    spent: Set(),
    held: 0,
    room: asked.fitting_facts(),
    begun: List.filled(asked.goals.size + 1, none),
    is_used: List.filled(asked.goals.size + 1, false),
  }
}

pub inline fn Memo.has_any_from(self, turn: Size) -> Bool { @is_used[turn] }

pub inline fn Memo.has(self, names: [Binding]) -> Bool {
  claim every image: Image {
    every facts: [Names] {
      if result and has_names(image, facts, names) { @covers(image, facts) }
    }
  }

  @spent.has(names)
}

// Notes the step at which a turn begins, or none if its names won't be worth keeping.
pub inline fn Memo.watch(edit self, turn: Size, step: Int?) {
  claim every image: Image {
    every facts: [Names] { @covers(image, facts) == (old self).covers(image, facts) }
  }

  @begun[turn] = step
}

// Returns the first turn from `start` up to `end` whose names may be worth keeping.
pub inline fn Memo.first_watched(self, start: Size, end: Size) -> Size? {
  claim if result is some(turn) { start <= turn < end }

  for turn in start..end {
    if @begun[turn] is not none { return turn }
  }

  none
}

// Whether a turn that ends at a step is watched, and took long enough to keep its names.
pub inline fn Memo.wants(self, turn: Size, step: Int) -> Bool {
  @begun[turn] is some(begun) and step - begun >= least_steps
}

// When it's full it starts again, since the latest names are the likeliest to come back.
pub fn Memo.add(edit self, turn: Size, names: [Binding]) {
  claim every image: Image {
    every facts: [Names] {
      if @covers(image, facts) {
        (old self).covers(image, facts) or has_names(image, facts, names)
      }
    }
  }

  @is_used[turn] = true
  if @held + names.size > @room {
    @spent.clear()
    @held = 0
  }

  if @spent.add(names) { @held += names.size }
}
