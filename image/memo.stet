// What a choice has been through. The rows beyond a turn depend only on the names that are chosen
// or that later patterns have. So once it has had those rows, it can turn back whenever it comes to
// the same names by another way.

import ./image { Image }
import ./proofs/names { Names }
import ./question { Binding, Question, has_names }

pub type Memo {
  // The lists of names that can give no new row.
  spent: Set<List<Binding>>,
  // How many names those have in all, and may have.
  held: Int,
  room: Int,
  // The step at which each turn began, unless its names aren't to be kept.
  begun: List<Int?>,
  // Whether any names have been kept from each turn.
  is_used: List<Bool>,
}

// A turn that took fewer steps is as quick to take again.
const least_steps = 8

// Whether an answer has one of the lists of names.
pub spec fn Memo.covers(self, image: Image, facts: [Names]) -> Bool {
  opaque

  any names in @spent { has_names(image, facts, names) }
}

pub fn Memo.new(asked: Question) -> Memo {
  claim every image: Image {
    every facts: [Names] { not result.covers(image, facts) }
  }

  Memo {
    spent: Set(),
    held: 0,
    room: asked.fitting_facts(),
    begun: List.filled(asked.goals.size + 1, none),
    is_used: List.filled(asked.goals.size + 1, false),
  }
}

pub inline fn Memo.has_any_from(self, turn: Size) -> Bool { @is_used[turn] }

pub inline fn Memo.has(self, names: [Binding]) -> Bool {
  claim every image: Image {
    every facts: [Names] {
      if result and has_names(image, facts, names) { @covers(image, facts) }
    }
  }

  @spent.has(names)
}

pub inline fn Memo.begin(edit self, turn: Size, step: Int?) {
  claim every image: Image {
    every facts: [Names] { @covers(image, facts) == (old self).covers(image, facts) }
  }

  @begun[turn] = step
}

pub inline fn Memo.has_begun(self, turn: Size) -> Bool { @begun[turn] is not none }

pub inline fn Memo.wants(self, turn: Size, step: Int) -> Bool {
  @begun[turn] is some(begun) and step - begun >= least_steps
}

// When it's full it starts again, since the latest names are the likeliest to come back.
pub fn Memo.add(edit self, turn: Size, names: [Binding]) {
  claim every image: Image {
    every facts: [Names] {
      if @covers(image, facts) {
        (old self).covers(image, facts) or has_names(image, facts, names)
      }
    }
  }

  @is_used[turn] = true
  if @held + names.size > @room {
    @spent.clear()
    @held = 0
  }

  if @spent.add(names) { @held += names.size }
}
