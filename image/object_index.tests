import ./layers { Triple }
import ./numbered { put_layers }
import ./object_writer { ObjectWriter }

type Small = u32 where it < 4

test "an object's entries are its facts, by relation and subject" (
  extra: List<(Small, Small, Small)>,
) {
  var facts = extra.map(((subject, relation, object)) => Triple { subject, relation, object })
  for n in 0..4 {
    facts.push(Triple { subject: u32(n), relation: 0, object: u32(n) })
  }

  var bytes = List<u8>(), index_bytes = List<u8>()
  put_layers(edit bytes, 4, facts)
  var input = cursor.new(bytes)
  stored = layers.read(edit input)
  ObjectWriter.new(stored, 4, 5).put(edit index_bytes)
  var index_input = cursor.new(index_bytes)
  index = read(edit index_input)

  for object in 0..4 {
    var start = index.entries(object).start
    for relation in 0..4 {
      wanted = facts.filter(fact => fact.relation == relation and fact.object == object)
      subjects = Set.of(wanted.map(fact => Int(fact.subject))).keys().sorted()
      expect index.entries_with(stored, relation, object)
        == Span { start, end: start + subjects.size }
      for i, subject in subjects {
        expect stored.find_pair(subject, relation) == index.pairs.at(start + i)
      }

      start += subjects.size
    }

    expect start == index.entries(object).end
  }
}
