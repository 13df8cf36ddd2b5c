import ../tests/plain_image { plain_image_of }
import ../tests/samples { DrawnFact, OwnedFact, facts_of, skewed_facts }

fn image_in_parts(facts: [OwnedFact], part_size: PartSize) -> List<u8> {
  var added = Intake.new()
  for (subject, relation, object) in facts { added.add(subject, relation, object) }
  pack(added.finish(), part_size)
}

type Tiny = Int where 1 <= it <= 20

test "an image that's made in tiny parts is the plain builder's" (
  drawn: List<DrawnFact>,
  part_size: Tiny,
) {
  expect image_in_parts(facts_of(drawn), part_size) == plain_image_of(facts_of(drawn))
}

test "lists that span many parts are the plain builder's" {
  facts = skewed_facts(7, 3000)
  expect image_in_parts(facts, each(1, 7, 64, 1000)) == plain_image_of(facts)
}

// Long names fill a batch after a few facts.
test "names keep their ids over several rounds of batches" {
  long = "x".repeat(20_000)
  facts: List<OwnedFact> = skewed_facts(8, 2000).sorted().map(((s, r, o)) => (s, long + r, o))
  expect image_in_parts(facts, parts.usual_size) == plain_image_of(facts)
}
