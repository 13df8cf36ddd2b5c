// What steers a walk: which matches it may use, and which pattern it takes up next.

import ./draft { Draft }
import ./image { Image }
import ./layers { Triple }
import ./planner { Planner }
import ./proofs/names { Names }
import ./question { Question, is_answer_with }

pub trait Guide {
  // Whether it only rejects matches that are in no answer.
  spec keeps_answers(self, image: Image, asked: Question) -> Bool

  may_use(self, image: Image, asked: Question, pattern: Size, fact: Triple) -> Bool
    claim if @keeps_answers(image, asked) and not result { may_reject(image, asked, pattern, fact) }

  // Returns one of the patterns that are still to come at a turn.
  pick(self, edit plan: Planner, image: Image, asked: Question, so_far: Draft, turn: Size) -> Size
}

// Whether a match is in no answer. That's only asked of a sound image's facts.
pub spec fn may_reject(image: Image, asked: Question, pattern: Size, fact: Triple) -> Bool {
  not (image.is_sound() and asked.is_valid() and image.counts().has(fact))
    or every facts: [Names] { not is_answer_with(image, asked, facts, pattern, fact) }
}

// Uses every match, and leaves the order to the planner.
pub data Direct {}

pub Direct is Guide {
  spec fn keeps_answers(self, _image: Image, _asked: Question) -> Bool { true }

  inline fn may_use(self, _image: Image, _asked: Question, _pattern: Size, _fact: Triple) -> Bool {
    true
  }

  inline fn pick(
    self,
    edit plan: Planner,
    image: Image,
    asked: Question,
    so_far: Draft,
    turn: Size,
  ) -> Size {
    plan.pick(image, asked, so_far, turn)
  }
}
