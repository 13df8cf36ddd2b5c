// Looks two patterns ahead for the planner. An unknown may have many names in each pattern that has
// it, but few that a rare pattern leads to through one of those. Taking up that rare pattern first
// is a *shortcut* to the unknown.

import ./draft { Draft }
import ./image { Image }
import ./naming { Role }
import ./question { Question, Spot, Unknown }
import ./search { Search }

// For some unknowns, the shortcuts to them that may be cheaper than their own rarest pattern.
pub type Shortcuts { by_target: Map<Unknown, List<Shortcut>> }

// A way from the pattern at `source` into the one at `entry`, which has the same unknown there.
// Those of the source's matches that have been counted lead to `joined` facts.
data Shortcut { source: Spot, entry: Spot, uncounted: Search, joined: Int }

// The pattern that a shortcut starts from, and how many facts it tries.
pub data Way { start: Size, cost: Int }

// How many matches are counted, at least, before a shortcut is put off.
const least_sample = 16

// `rarest` has, for each unknown that's at several spots, the one whose pattern has the fewest
// matches. Shortcuts are tried in the order of the `patterns` that they lead into.
pub fn Shortcuts.new(
  image: Image,
  asked: Question,
  patterns: [Size],
  rarest: Map<Unknown, Spot>,
) -> Shortcuts {
  var all = Shortcuts { by_target: Map() }
  first = asked.rarest()
  for pattern in patterns {
    for from in Role.all {
      entry = Spot { pattern, role: from }
      for to in Role.all { all.note(image, asked, rarest, first, entry, to) }
    }
  }

  all
}

// Notes the way into a pattern at one unknown, from the rarest pattern that has it, and out at
// another. The question's `first` pattern can't be put off, so it starts no shortcut.
fn Shortcuts.note(
  edit self,
  image: Image,
  asked: Question,
  rarest: Map<Unknown, Spot>,
  first: Size,
  entry: Spot,
  exit: Role,
) {
  source = rarest.get(asked.unknown_at(entry) else return) else return
  target = asked.unknown_at(Spot { ..entry, role: exit }) else return
  direct = rarest.get(target) else return
  goal = asked.goals[source.pattern]
  if source.pattern == first or goal.count >= asked.goals[direct.pattern].count { return }
  shortcut = Shortcut { source, entry, uncounted: search.start(image, goal.query), joined: 0 }
  @by_target.get_or_insert(target, []).push(shortcut)
}

pub inline fn Shortcuts.is_empty(self) -> Bool { @by_target.is_empty() }

// Returns the cheapest shortcut to one of a pattern's free unknowns, if any is known to cost less
// than a limit. The more work the question has done, the more counting that's worth.
pub fn Shortcuts.cheapest(
  edit self,
  image: Image,
  asked: Question,
  so_far: Draft,
  turn: Size,
  pattern: Size,
  limit: Int,
  work_done: Int,
) -> Way? {
  var best: Way? = none
  sample_size = least_sample + work_done
  for part in asked.goals[pattern].unknowns {
    unknown = part else continue
    if so_far.is_bound(unknown, turn) { continue }
    edit shortcuts = @by_target.get(unknown) else continue
    for edit shortcut in shortcuts {
      if so_far.is_settled(shortcut.source.pattern, turn) { continue }
      cost = shortcut.cost_under(image, asked, best?.cost else limit, sample_size) else continue
      best = Way { start: shortcut.source.pattern, cost }
    }
  }

  best
}

// Returns how many facts a shortcut tries, if it's known to be under a limit. Any sample may be
// unlike the rest, so that takes counting them all. But counting may take longer than the whole
// question, so while the shortcut looks no good, it only goes as far as `sample_size` matches.
fn Shortcut.cost_under(
  edit self,
  image: Image,
  asked: Question,
  limit: Int,
  sample_size: Int,
) -> Int? {
  count = asked.goals[@source.pattern].count
  query = asked.goals[@entry.pattern].query else return none
  while count + @joined < limit {
    decreases @uncounted.remaining

    if @uncounted.remaining == 0 { return count + @joined }
    counted = count - @uncounted.remaining
    if counted >= sample_size and count + count * @joined / counted >= limit { break }
    known = naming.part(@uncounted.pop(image), @source.role)
    number = naming.renumber(image, known, @source.role, @entry.role) else continue
    @joined += search.start(image, query.with_part(@entry.role, number)).remaining
  }

  none
}
