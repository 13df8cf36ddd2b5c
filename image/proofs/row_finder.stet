// Why remembering a row's numbers is as good as remembering its names.

part of row_finder

spec fn is_named(image: Image, chosen: [Unknown], numbers: [u32]) -> Bool {
  numbers.size == chosen.size
    and every i in 0..chosen.size { naming.has_name(image, chosen[i].role, numbers[i]) }
}

spec fn spelled(image: Image, chosen: [Unknown], numbers: [u32]) -> RowNames {
  opaque

  spec size = min(chosen.size, numbers.size)
  claim result.names.size == size
  claim every i in 0..size {
    result.names[i] == naming.spelling(image, chosen[i].role, numbers[i])
  }

  positions = range_list(0, min(chosen.size, numbers.size))
  RowNames { names: positions.map(i => naming.spelling(image, chosen[i].role, numbers[i])) }
}

spec fn has_seen(image: Image, chosen: [Unknown], seen: Set<List<u32>>, row: RowNames) -> Bool {
  opaque

  any numbers in seen { spelled(image, chosen, numbers) == row }
}

proof fn same_row_same_numbers(image: Image, chosen: [Unknown], a: [u32], b: [u32]) {
  require image.is_sound(), is_named(image, chosen, a), is_named(image, chosen, b)
  claim (spelled(image, chosen, a) == spelled(image, chosen, b)) == (a == b)

  prove every i in 0..chosen.size {
    (spelled(image, chosen, a).names[i] == spelled(image, chosen, b).names[i]) == (a[i] == b[i])
  } by {
    naming.same_name_same_number(image, chosen[i].role, a[i], b[i])
  }
}

// Whether it has seen its last row and those of `before`, and `is_new` says if that's one more.
spec fn RowFinder.has_noted(self, image: Image, before: Set<List<u32>>, is_new: Bool) -> Bool {
  applies = image.is_sound()
    and are_named(image, @walk.draft.facts)
    and every numbers in before { is_named(image, @chosen, numbers) }
  not applies
    or (every numbers in @seen { is_named(image, @chosen, numbers) })
      and is_new == not has_seen(image, @chosen, before, @last_row(image))
      and every row: RowNames {
        has_seen(image, @chosen, @seen, row)
          == (has_seen(image, @chosen, before, row) or row == @last_row(image))
      }
}

// Whether a list has each row that it has given since it was `before`, once.
spec fn RowFinder.has_given(
  self,
  image: Image,
  asked: Question,
  before: RowFinder,
  given: [RowNames],
) -> Bool {
  given.all_distinct(row => row)
    and (every row in given {
      before.will_give(image, asked, row) and not @will_give(image, asked, row)
    })
    and every row: RowNames {
      before.will_give(image, asked, row) == (given.has(row) or @will_give(image, asked, row))
    }
}

proof fn RowFinder.has_counted_all(
  self,
  image: Image,
  asked: Question,
  before: RowFinder,
  given: [RowNames],
) {
  require @has_given(image, asked, before, given)
  require every row: RowNames { not @will_give(image, asked, row) }
  claim every listing: [RowNames] {
    not before.is_rest(image, asked, listing) or given.size == listing.size
  }

  prove every listing: [RowNames] {
    if before.is_rest(image, asked, listing) { given.size == listing.size }
  } by {
    lists.same_members_once(given, listing)
  }
}
