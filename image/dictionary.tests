import ./dictionary_writer
import ./name_list { NameList }

fn put_names(edit out: List<u8>, names: [Text]) -> List<u32> {
  var list = NameList.new()
  for name in names { list.push(name) }
  dictionary_writer.put(edit out, list, List.filled_by(names.size, i => u32(i)), 20)
}

fn check_names(names: [Text], others: [Text]) {
  var bytes = List<u8>()
  order = put_names(edit bytes, names)
  var input = cursor.new(bytes)
  dictionary = read(edit input)
  expect input.is_at_end() and dictionary.size == names.size
  dictionary.check()
  expect order.sorted() == List.filled_by(names.size, i => u32(i))
  for number, i in order {
    expect dictionary.name(number) == names[i] and dictionary.number(names[i]) == number
  }

  for other in others {
    expect (dictionary.number(other) is not none) == names.has(other)
  }
}

test "it finds its own names, and no others" (names: Set<Text>, others: List<Text>) {
  check_names(names.keys(), others)
}

test "empty names, prefixes and other alphabets" {
  check_names(["", "a", "ab", "Zürich", "東京"], ["b", "abc", "Zurich", "東"])
  check_names([], [""])
}

test "names that only differ after a long prefix, or in how many zeros they end with" {
  prefix = "x".repeat(each(0, 31, 63, 64, 65, 200))
  endings: List<Text> = ["b", "", "\u{0}\u{0}", "a", "\u{0}", "ab", "é"]
  check_names(endings.map(ending => prefix + ending), [prefix + "c"])
}

test "names that all fall in one bucket" {
  colliding =
    List.filled_by(600, i => "name {i}").filter(name => bucket_of(saved_hash(name), 11) == 3)
  check_names(colliding[..40], colliding[40..])
}

test "text that isn't UTF-8 is refused" {
  var bytes = List<u8>()
  _ = put_names(edit bytes, ["a"])
  bytes[bytes.size - 1] = 0xff
  var input = cursor.new(bytes)
  expect read(edit input) fails Damaged.malformed
}

test "a name that's there twice is refused" {
  var bytes = List<u8>()
  _ = put_names(edit bytes, ["a", "a"])
  var input = cursor.new(bytes)
  expect read(edit input).check() fails :malformed
}
