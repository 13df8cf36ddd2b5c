// Goes through a question's answers, as nested loops would. There's a search for each pattern that
// has been taken up. They're kept in a list, so a question may be of any length.

import ./draft { Draft }
import ./image { Image }
import ./planner { Planner }
import ./question { Question }
import ./search { Search }

pub type Walk {
  pub readonly draft: Draft,
  // The matches that each turn hasn't tried yet.
  searches: List<Search>,
  plan: Planner,
}

pub fn Walk.new(image: Image, asked: Question) -> Walk {
  order = planner.by_rarity(asked)
  var walk = Walk { draft: Draft.new(order), searches: [], plan: Planner.new(image, asked, order) }
  walk.take_up(image, asked, asked.rarest())
  walk
}

pub fn Walk.starts_from(self) -> Size { @draft.order[0] }
pub inline fn Walk.is_finished(self) -> Bool { @searches.is_empty() }

// Moves on to the next answer, which is then the draft's facts. Returns false if there are no more.
pub fn Walk.advance(edit self, image: Image, asked: Question) -> Bool {
  while not @is_finished() {
    if @step(image, asked) { return true }
  }

  false
}

// Returns how many answers are left.
pub fn Walk.count(self, image: Image, asked: Question) -> Int {
  var rest = copy self, total = 0
  while rest.advance(image, asked) { total += 1 }
  total
}

// Tries the last turn's next match, or goes back if it has none. Returns true at an answer.
fn Walk.step(edit self, image: Image, asked: Question) -> Bool {
  turn = @searches.size - 1
  if @searches[turn].remaining == 0 {
    @searches.truncate(turn)
    return false
  }

  fact = @searches[turn].pop(image)
  if not @draft.put(image, asked, @draft.order[turn], fact) { return false }
  if turn + 1 == asked.goals.size { return true }
  @take_up(image, asked, @plan.pick(image, asked, @draft, turn + 1))
  false
}

fn Walk.take_up(edit self, image: Image, asked: Question, pattern: Size) {
  turn = @searches.size
  @draft.take_up(asked, pattern, turn)
  @searches.push(search.start(image, @draft.query(image, asked, pattern, turn)))
}
