// Goes through the different rows that a question's answers have for some chosen unknowns.

import ./image { Image }
import ./naming
import ./question { Question, Unknown }
import ./walk { Walk }

pub type RowFinder {
  pub readonly walk: Walk,
  chosen: List<Unknown>,
  // The rows so far. An unknown is always read at the same spot, where a name has just one number.
  seen: Set<List<u32>>,
}

pub fn RowFinder.new(image: Image, asked: Question, take chosen: List<Unknown>) -> RowFinder {
  RowFinder { walk: Walk.new(image, asked), chosen, seen: Set() }
}

// Moves on to the next answer that has a new row. Returns false if there are no more.
pub fn RowFinder.advance(edit self, image: Image, asked: Question) -> Bool {
  claim if result { @walk.work_left() < (old @walk).work_left() }

  while not @walk.is_finished() {
    decreases @walk.work_left()
    invariant @walk.work_left() <= (old @walk).work_left()

    is_new =
      @walk.step(image, asked) and @seen.put(@chosen.map(unknown => @walk.draft.number_at(unknown)))
    @walk.skip_repeats(asked, @chosen)
    if is_new { return true }
  }

  false
}

// Returns the row that it has just moved on to.
pub fn RowFinder.row(self, image: Image) -> List<Str> {
  from image

  @chosen.map(unknown => naming.name(image, unknown.role, @walk.draft.number_at(unknown)))
}

// Returns how many rows are left.
pub fn RowFinder.count(self, image: Image, asked: Question) -> Int {
  var rest = copy self, total = 0
  while rest.advance(image, asked) {
    decreases rest.walk.work_left()

    total += 1
  }

  total
}
