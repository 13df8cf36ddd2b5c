import ../tests/plain_image { plain_image_of }
import ../tests/samples { Name, Row, rows_of, skewed_rows }

fn image_in_parts(rows: [Row], part_size: PartSize) -> List<u8> {
  var added = Intake.new()
  for (subject, relation, object) in rows { added.add(subject, relation, object) }
  pack(added.finish(), part_size)
}

type Tiny = Int where 1 <= it <= 20

test "an image that's made in tiny parts is the plain builder's" (
  facts: List<(Name, Name, Name)>,
  part_size: Tiny,
) {
  expect image_in_parts(rows_of(facts), part_size) == plain_image_of(rows_of(facts))
}

test "lists that span many parts are the plain builder's" {
  rows = skewed_rows(7, 3000)
  expect image_in_parts(rows, each(1, 7, 64, 1000)) == plain_image_of(rows)
}

// Long names fill a batch after a few facts.
test "names keep their ids over several rounds of batches" {
  long = "x".repeat(20_000)
  rows: List<Row> = skewed_rows(8, 2000).sorted().map(((s, r, o)) => (s, long + r, o))
  expect image_in_parts(rows, parts.usual_size) == plain_image_of(rows)
}
