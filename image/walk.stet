// Goes through a question's answers, as nested loops would. There's a search for each pattern that
// has been taken up. They're kept in a list, so a question may be of any length.

part proofs/walk

import ./draft { Draft }
import ./image { Image }
import ./planner { Planner }
import ./question { Question, Unknown }
import ./search { Search }

pub type Walk {
  pub readonly draft: Draft,
  // The matches that each turn hasn't tried yet.
  searches: List<Search>,
  // How many of the first turns have facts that were in the last answer.
  fruitful: Size,
  plan: Planner,
}

// An upper limit on the steps that are left, whatever the image holds.
pub spec fn Walk.work_left(self) -> Int { work(@searches, @draft.order.size) }

pub fn Walk.new(image: Image, asked: Question) -> Walk {
  claim result.starts_from() == asked.rarest()

  (plan, order) = planner.prepare(image, asked)
  var walk = Walk { draft: Draft.new(order), searches: [], fruitful: 0, plan }
  walk.take_up(image, asked, asked.rarest())
  walk
}

pub fn Walk.starts_from(self) -> Size { @draft.order[0] }
pub inline fn Walk.is_finished(self) -> Bool { @searches.is_empty() }

// Moves on to the next answer, which is then the draft's facts. Returns false if there are no more.
pub fn Walk.advance(edit self, image: Image, asked: Question) -> Bool {
  claim if result { @work_left() < (old self).work_left() }

  while not @is_finished() {
    decreases @work_left()
    invariant @work_left() <= (old self).work_left()

    if @step(image, asked) { return true }
  }

  false
}

// Returns how many answers are left.
pub fn Walk.count(self, image: Image, asked: Question) -> Int {
  var rest = copy self, total = 0
  while rest.advance(image, asked) {
    decreases rest.work_left()

    total += 1
  }

  total
}

// Tries the last turn's next match, or goes back if it has none. Returns true at an answer.
pub fn Walk.step(edit self, image: Image, asked: Question) -> Bool {
  claim @work_left() < (old self).work_left()

  turn = @searches.size - 1
  if @searches[turn].remaining == 0 {
    // If the facts so far led to no answer, only a change that the later patterns see can help.
    @go_back(if @fruitful < turn { @draft.needed_turns(asked, turn, []) } else { turn })
    return false
  }

  @fruitful = min(@fruitful, turn)
  fact = @searches[turn].pop(image)
  @draft.put(@draft.order[turn], fact)
  if not asked.is_consistent(image, @draft.order[turn], fact) { return false }
  if turn + 1 == asked.goals.size {
    @fruitful = turn + 1
    return true
  }

  @take_up(image, asked, @plan.pick(image, asked, @draft, turn + 1))
  false
}

// Once the facts so far have given all their answers, passes over other facts that could only give
// the chosen unknowns the same names again.
pub fn Walk.skip_repeats(edit self, asked: Question, chosen: [Unknown]) {
  claim @work_left() <= (old self).work_left()

  if @fruitful == @searches.size { @go_back(@draft.needed_turns(asked, @fruitful, chosen)) }
}

fn Walk.go_back(edit self, turn_count: Size) {
  proved require turn_count <= @searches.size
  claim @work_left() + (old @searches.size - turn_count) <= (old self).work_left()

  proof fewer_searches_are_less_work(@searches, @draft.order.size, turn_count)
  @searches.truncate(turn_count)
  @fruitful = min(@fruitful, turn_count)
}

fn Walk.take_up(edit self, image: Image, asked: Question, pattern: Size) {
  turn = @searches.size
  @draft.take_up(asked, pattern, turn)
  @searches.push(search.start(image, @draft.query(image, asked, pattern, turn)))
}
