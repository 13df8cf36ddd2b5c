import ./layers { Triple }
import ./numbered { put_layers }
import ./relation_writer { RelationWriter }

test "each relation has its pairs and its count, however far apart they are" {
  // Every subject has two facts with relation 0. Every 200th has one with relation 1 too.
  var facts = List<Triple>(), bytes = List<u8>(), index_bytes = List<u8>()
  for number in 0..500 {
    subject = u32(number)
    for object in 0..2 {
      facts.push(Triple { subject, relation: 0, object: u32(object) })
    }

    if subject % 200 == 0 { facts.push(Triple { subject, relation: 1, object: 0 }) }
  }

  put_layers(edit bytes, 500, facts)
  var input = cursor.new(bytes)
  stored = layers.read(edit input)
  RelationWriter.new(stored, 2, each(1, 150, 1000)).put(edit index_bytes)
  var index_input = cursor.new(index_bytes)
  index = read(edit index_input)
  expect index.fact_count(0) == 1000 and index.fact_count(1) == 3

  var common = index.reader(0), rare = index.reader(1)
  expect List.filled_by(4, _ => index.next_pair(edit common)) == [0, 2, 3, 4]
  expect List.filled_by(3, _ => index.next_pair(edit rare)) == [1, 202, 403]
}
