import ./bit_string
import ./numbered { put_layers }

type Small = u32 where it < 4

fn triple(subject: u32, relation: u32, object: u32) -> Triple {
  Triple { subject, relation, object }
}

test "the layers, worked by hand" {
  var bytes = List<u8>()
  put_layers(edit bytes, 2, [triple(1, 1, 2), triple(0, 0, 2), triple(0, 1, 0), triple(0, 0, 1)])
  var input = cursor.new(bytes)
  layers = read(edit input)
  expect List.filled_by(3, i => layers.pair_bounds.end_bit(i)) == [0, 1, 1]
  expect List.filled_by(3, i => layers.relations.at(i)) == [0, 1, 1]
  expect List.filled_by(4, i => layers.fact_bounds.end_bit(i)) == [0, 1, 1, 1]
  expect List.filled_by(4, i => layers.objects.at(i)) == [1, 2, 0, 2]
}

test "facts come back sorted and once each, and can be found" (extra: List<(Small, Small, Small)>) {
  var facts = extra.map(((s, r, o)) => triple(s, r, o)), bytes = List<u8>()
  for subject in 0..4 { facts.push(triple(u32(subject), 1, 2)) }
  put_layers(edit bytes, 4, facts)
  var input = cursor.new(bytes), place = Place { subject: 0, pair: 0, fact: 0 }
  layers = read(edit input)
  for subject in 0..4 {
    for relation in 0..4 {
      pair = layers.find_pair(subject, relation)
      for object in 0..4 {
        wanted = triple(u32(subject), u32(relation), u32(object))
        found = if pair is some(number) { layers.find_fact(number, object) } else { none }
        expect found == (if facts.has(wanted) { some(place.fact) } else { none })
        if found is not none { expect layers.step(edit place) == wanted }
      }
    }
  }

  expect place.fact == layers.objects.size
}

// A forger can make indexes to match, so the layers have to be sound by themselves.
test "a list that repeats or falls, or a number that's unused or has no name, is refused" {
  (items, limit) = each(([0, 1, 1], 2), ([0, 2, 1], 3), ([0, 1, 3], 4), ([0, 1, 3], 3))
  var bytes = List<u8>()
  bounds.put(edit bytes, bit_string.of_flags([0, 0, 1]))
  packed.put(edit bytes, 3, i => items[i])
  var input = cursor.new(bytes)
  expect check_layer(
    bounds.read(edit input),
    packed.read(edit input),
    limit,
    each(1, 2, 3),
  ) fails :malformed
}
