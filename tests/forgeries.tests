// A changed byte rarely gets past the first of `open`'s checks. This forger knows the format, and
// makes the rest of an image fit each change, so that only one check can catch it.

import random { Rng }
import ./plain_image {
  Numbering, Numbers, Section, bucket_of, dictionary_of, encode, layers_and_indexes,
}
import ./samples { DrawnFact, OwnedFact, facts_of, skewed_facts }
import ./soundness { check_refused_or_sound }

// An image before its indexes are made.
data Unindexed { dictionaries: List<List<Text>>, bucket_counts: List<Int>, facts: List<Numbers> }

fn Unindexed.new(facts: [OwnedFact]) -> Unindexed {
  numbering = Numbering.new(facts)
  Unindexed {
    dictionaries: numbering.dictionaries,
    bucket_counts: numbering.dictionaries.map(names => names.size / 4 + 1),
    facts: numbering.facts(facts),
  }
}

fn Unindexed.sections(self) -> List<Section> {
  List.filled_by(4, i => dictionary_of(@dictionaries[i], @bucket_counts[i])).flatten()
    + layers_and_indexes(@facts)
}

fn Unindexed.sort_names(edit self, which: Int) {
  bucket_count = @bucket_counts[which]
  @dictionaries[which].sort_by(name => (bucket_of(name, bucket_count), name[..]))
}

// Adds, removes or replaces a name, with one that may be in another dictionary or in this one.
fn Unindexed.forge_names(edit self, edit rng: Rng) {
  name = copy rng.choice(@dictionaries.flatten() + ["new"]) else never
  which = rng.below(4)
  change(edit @dictionaries[which], name, edit rng)
  if rng.below(4) > 0 { @sort_names(which) }
}

// Adds, removes or replaces a fact, with one whose numbers may have no names.
fn Unindexed.forge_facts(edit self, edit rng: Rng) {
  sizes = @dictionaries.map(names => Int(names.size))
  fact = (
    rng.below(sizes[0] + sizes[1] + 1),
    rng.below(sizes[3] + 1),
    rng.below(sizes[1] + sizes[2] + 1),
  )
  change(edit @facts, fact, edit rng)
  if rng.below(4) > 0 { @facts.sort() }
}

// Changes one section, and leaves the others as they were.
fn forge_section(edit section: Section, edit rng: Rng) {
  match edit section {
    :packed(numbers) => {
      near = rng.choice(numbers) else 0
      far = (1 << rng.below(58)) - 1
      change(edit numbers, [max(near - 1, 0), near, near + 1, far][rng.below(4)], edit rng)
    }
    :bounds(sizes) => {
      // Moving one boundary keeps the numbers of lists and items.
      at = rng.below(sizes.size + 1)
      if at + 1 < sizes.size and sizes[at] > 1 {
        sizes[at] -= 1
        sizes[at + 1] += 1
      } else {
        change(edit sizes, 1 + rng.below(70), edit rng)
      }
    }
    :bytes(bytes) => change(edit bytes, u8(rng.below(256)), edit rng)
  }
}

fn change<T: Owned>(edit items: List<T>, take item: T, edit rng: Rng) {
  at = rng.below(items.size + 1)
  if at == items.size { return items.push(item) }
  match rng.below(5) {
    0 => items.insert(at, item)
    1 => _ = items.remove(at)
    2 => items.swap(at, (at + 1) % items.size)
    else => items[at] = item
  }
}

// The four dictionaries have three sections each, and the layers have four.
const sections_before_indexes = 16

// Starts from a sound image that no builder would write, with other numbers of buckets and with
// wider numbers, and then makes some changes that may break it.
fn forgery(facts: [OwnedFact], change_count: Int, edit rng: Rng) -> List<u8> {
  var unindexed = Unindexed.new(facts), section_changes = 0
  for which in 0..4 {
    unindexed.bucket_counts[which] =
      [1, unindexed.bucket_counts[which], 1 + rng.below(300)][rng.below(3)]
    unindexed.sort_names(which)
  }

  for _ in 0..change_count {
    match rng.below(3) {
      0 => unindexed.forge_names(edit rng)
      1 => unindexed.forge_facts(edit rng)
      else => section_changes += 1
    }
  }

  var sections = unindexed.sections()
  for _ in 0..section_changes {
    forge_section(edit sections[rng.below(sections.size)], edit rng)
  }

  encode(sections, List.filled_by(sections_before_indexes, _ => 1 + rng.below(2) * rng.below(57)))
}

test "a sound image that no builder would write is accepted, and answers like any other" {
  var rng = random.new(each(0..6))
  expect check_refused_or_sound(forgery(skewed_facts(11, 200), 0, edit rng))
}

test "a small image that's forged with care is refused or sound" (
  drawn: List<DrawnFact>,
  seed: Int,
) {
  var rng = random.new(seed)
  for change_count in [1, 1, 1, 1, 2, 2, 3, 6] {
    check_refused_or_sound(forgery(facts_of(drawn), change_count, edit rng))
  }
}

test "an image with long lists that's forged with care is refused or sound" {
  seed = each(0..8)
  var rng = random.new(seed)
  facts = skewed_facts(seed, 100)
  verdicts = List.filled_by(40, i => check_refused_or_sound(forgery(facts, 1 + i % 2, edit rng)))
  expect verdicts.has(true) and verdicts.has(false)
}

test "an index is refused unless it's written as tightly as a builder would write it" {
  var sections = Unindexed.new(facts_of([(1, 2, 3)])).sections()
  expect check_refused_or_sound(encode(sections))

  // The relation index's two lists, and the reverse index's one.
  widened = sections_before_indexes + each(0, 1, 4)
  widths = List.filled_by(sections.size, i => 1 + Int(i == widened))
  expect not check_refused_or_sound(encode(sections, widths))

  // The only gap is 0. Here it's padded to two bytes or three, or has a byte after it.
  gaps: List<u8> = each([0x80, 0], [0x80, 0x80, 0], [0, 0])
  sections[sections_before_indexes + 2] = :bytes(gaps)
  expect not check_refused_or_sound(encode(sections))
}
