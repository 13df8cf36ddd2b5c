import factstore { Pattern }
import ./plain { patterns_of, row_of }
import ./plain_image { Numbering, plain_image_of }
import ./samples { Name, Row, image_of, places, rows_of, skewed_rows }

test "an image of overlapping facts is the plain builder's" (facts: List<(Name, Name, Name)>) {
  expect image_of(rows_of(facts)) == plain_image_of(rows_of(facts))
}

test "an image of any names is the plain builder's" (rows: List<Row>) {
  expect image_of(rows) == plain_image_of(rows)
}

test "an image of long and short lists is the plain builder's" {
  rows = each(places, skewed_rows(4, 10_000), skewed_rows(5, 10_000).sorted())
  expect image_of(rows) == plain_image_of(rows)
}

test "facts are listed by their numbers, and an object's by relation first" {
  rows = skewed_rows(6, 2000)
  numbering = Numbering.new(rows)
  bytes = image_of(rows)
  store = factstore.open(bytes)
  for row in rows[..10] {
    for pattern in patterns_of(row) {
      listed = store.find(pattern).map(fact => numbering.numbers(row_of(fact)))
      expect listed.is_sorted_by(((s, r, o)) => if pattern.object is none {
        (s, r, o)
      } else {
        (o, r, s)
      })
    }
  }
}
