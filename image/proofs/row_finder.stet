// Why remembering a row's numbers is as good as remembering its names, and why the answers that a
// finder skips have no new row.

part of row_finder

spec fn is_named(image: Image, chosen: [Unknown], numbers: [u32]) -> Bool {
  numbers.size == chosen.size
    and every i in 0..chosen.size { naming.has_name(image, chosen[i].role, numbers[i]) }
}

spec fn spelled(image: Image, chosen: [Unknown], numbers: [u32]) -> RowNames {
  opaque

  spec size = min(chosen.size, numbers.size)
  claim result.names.size == size
  claim every i in 0..size {
    result.names[i] == naming.spelling(image, chosen[i].role, numbers[i])
  }

  positions = range_list(0, min(chosen.size, numbers.size))
  RowNames { names: positions.map(i => naming.spelling(image, chosen[i].role, numbers[i])) }
}

spec fn has_seen(image: Image, chosen: [Unknown], seen: Set<List<u32>>, row: RowNames) -> Bool {
  opaque

  any numbers in seen { spelled(image, chosen, numbers) == row }
}

proof fn same_row_same_numbers(image: Image, chosen: [Unknown], a: [u32], b: [u32]) {
  require image.is_sound(), is_named(image, chosen, a), is_named(image, chosen, b)
  claim (spelled(image, chosen, a) == spelled(image, chosen, b)) == (a == b)

  prove every i in 0..chosen.size {
    (spelled(image, chosen, a).names[i] == spelled(image, chosen, b).names[i]) == (a[i] == b[i])
  } by {
    naming.same_name_same_number(image, chosen[i].role, a[i], b[i])
  }
}

// Whether it has seen its last row and those of `before`, and `is_new` says if that's one more.
spec fn RowFinder.has_noted(self, image: Image, before: Set<List<u32>>, is_new: Bool) -> Bool {
  applies = image.is_sound()
    and are_named(image, @walk.draft.facts)
    and every numbers in before { is_named(image, @chosen, numbers) }
  not applies
    or (every numbers in @seen { is_named(image, @chosen, numbers) })
      and is_new == not has_seen(image, @chosen, before, @last_row(image))
      and every row: RowNames {
        has_seen(image, @chosen, @seen, row)
          == (has_seen(image, @chosen, before, row) or row == @last_row(image))
      }
}

// Whether some answer that's no longer to come has a row.
spec fn has_passed_row(
  walker: Walk,
  image: Image,
  asked: Question,
  chosen: [Unknown],
  row: RowNames,
) -> Bool {
  any facts: [Names] {
    asked.is_answer(image, facts)
      and not walker.will_give(image, asked, facts)
      and row_of(facts, chosen) == row
  }
}

// An answer that's passed over has the row of one that follows all the turns, which has been
// passed.
proof fn may_skip(walker: Walk, image: Image, asked: Question, chosen: [Unknown], kept: Int) {
  require walker.is_valid(image, asked),
    asked.has_unknowns(chosen),
    walker.fruitful == walker.turn_count()
  require 0 <= kept <= walker.fruitful, walker.draft.is_enough(asked, walker.fruitful, chosen, kept)

  all = walker.turns(image)
  claim turns.are_valid(image, asked, all[..kept], kept)
  claim every facts: [Names] {
    if asked.is_answer(image, facts)
        and (follows(facts, all[..kept]) or not turns.will_give(image, asked, all[..kept], facts)) {
      has_passed_row(walker, image, asked, chosen, row_of(facts, chosen))
    }
  }

  turns.passing_over(image, asked, all, kept)
  turns.settled_turns_agree(image, asked, all)
  prove every facts: [Names] {
    if asked.is_answer(image, facts) and follows(facts, all[..kept]) {
      has_passed_row(walker, image, asked, chosen, row_of(facts, chosen))
    }
  } by {
    walker.draft.following(image, asked, all, chosen, kept, facts)
    walker.draft.splicing(image, asked, all, chosen, facts)
  }
}

// So does an answer that has the names needed at one of the turns that are left.
proof fn may_remember(
  walker: Walk,
  image: Image,
  asked: Question,
  chosen: [Unknown],
  kept: Int,
  turn: Int,
) {
  require walker.is_valid(image, asked),
    asked.has_unknowns(chosen),
    walker.fruitful == walker.turn_count()
  require 0 <= kept <= turn <= walker.fruitful,
    walker.draft.is_enough(asked, walker.fruitful, chosen, kept)
  claim every facts: [Names] {
    if asked.is_answer(image, facts)
        and walker.draft.has_needed_names(image, asked, turn, chosen, facts) {
      has_passed_row(walker, image, asked, chosen, row_of(facts, chosen))
    }
  }

  all = walker.turns(image)
  may_skip(walker, image, asked, chosen, kept)
  turns.passing_over(image, asked, all, turn)
  turns.settled_turns_agree(image, asked, all[..turn])
  prove every facts: [Names] {
    if asked.is_answer(image, facts)
        and walker.draft.has_needed_names(image, asked, turn, chosen, facts) {
      has_passed_row(walker, image, asked, chosen, row_of(facts, chosen))
    }
  } by {
    walker.draft.splicing(image, asked, all[..turn], chosen, facts)
  }
}

// The answers that are left in the last turn all have the names that are needed there.
proof fn may_give_up(walker: Walk, image: Image, asked: Question, chosen: [Unknown]) {
  require walker.is_valid(image, asked), walker.turn_count() > 0

  last = walker.turn_count() - 1
  before = walker.turns(image)[..last]
  claim turns.are_valid(image, asked, before, last)
  claim every facts: [Names] {
    if walker.will_give(image, asked, facts) and not turns.will_give(image, asked, before, facts) {
      walker.draft.has_needed_names(image, asked, last, chosen, facts)
    }
  }

  // What's passed over follows the turns before the last.
  turns.giving_up(image, asked, walker.turns(image), walker.fruitful)
  prove every facts: [Names] {
    if follows(facts, before) {
      walker.draft.has_needed_names(image, asked, last, chosen, facts)
    }
  } by {
    walker.draft.following(image, asked, before, chosen, last, facts)
  }
}

// Whether a list has each row that it has given since it was `before`, once.
spec fn RowFinder.has_given(
  self,
  image: Image,
  asked: Question,
  before: RowFinder,
  given: [RowNames],
) -> Bool {
  given.all_distinct(row => row)
    and (every row in given {
      before.will_give(image, asked, row) and not @will_give(image, asked, row)
    })
    and every row: RowNames {
      before.will_give(image, asked, row) == (given.has(row) or @will_give(image, asked, row))
    }
}

proof fn RowFinder.has_counted_all(
  self,
  image: Image,
  asked: Question,
  before: RowFinder,
  given: [RowNames],
) {
  require @has_given(image, asked, before, given)
  require every row: RowNames { not @will_give(image, asked, row) }
  claim every listing: [RowNames] {
    not before.is_rest(image, asked, listing) or given.size == listing.size
  }

  prove every listing: [RowNames] {
    if before.is_rest(image, asked, listing) { given.size == listing.size }
  } by {
    lists.same_members_once(given, listing)
  }
}
