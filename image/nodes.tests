fn list_of(names: [Text]) -> NameList {
  var list = NameList.new()
  for name in names { list.push(name) }
  list
}

test "a name has one number, and is found only in the roles that it has" (uses: Map<Text, Use>) {
  var bytes = List<u8>()
  numbers = put(edit bytes, list_of(uses.keys()), uses.values(), 20)
  var input = cursor.new(bytes)
  nodes = read(edit input)
  for i, number in numbers {
    name = uses.key_at(i)
    use = uses.value_at(i)
    node = Int(number)
    expect nodes.name(node) == name
    expect nodes.subject(name) == (if use is :only_object { none } else { some(node) })
    expect nodes.object(name) == (if use is :only_subject { none } else { some(node) })
    expect (node < nodes.subject_count()) == (use is not :only_object)
    expect (node >= nodes.first_object()) == (use is not :only_subject)
  }
}

test "a name that's in two dictionaries is refused" {
  uses: [Use; 2] =
    each([:only_subject, :shared], [:shared, :only_object], [:only_subject, :only_object])
  var bytes = List<u8>()
  _ = put(edit bytes, list_of(["twice", "twice"]), uses, 20)
  var input = cursor.new(bytes)
  expect read(edit input).check() fails :malformed
}
