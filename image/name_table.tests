fn check_ids(names: [Text], hash: fn(Str) -> u32) {
  var ids_by_name = NameTable.new(), plain = Map<Text, ()>(), list = NameList.new()
  for name in names {
    expect ids_by_name.id(name, hash(name)) == plain.position_or_insert(name, ())
    list.push(name)
  }

  var ids = List.filled(names.size, u32(0))
  ids_by_name.find_each(list, names.map(name => hash(name)), edit ids)
  for i, name in names {
    id = ids_by_name.id(name, hash(name))
    expect plain.position(name) == Int(id) and ids_by_name.names.at(id) == name.bytes
    expect ids[i] == id or ids[i] == no_id
  }
}

test "ids are given in order, one for each name" (names: List<Text>) {
  check_ids(names + names, name => quick_hash(name))
}

test "names with the same hash, or the same home, keep their own ids" {
  spread = each(1, 3, 1000)
  lowest = each(1, 0xffff_f000)
  check_ids(
    List.filled_by(500, i => "name {i % 400}"),
    name => u32(lowest + Int(quick_hash(name)) % spread),
  )
}

test "every byte of a name affects its hash" {
  for size in 1..120 {
    name = List.filled(size, u8('a'))
    for at in 0..size {
      var other = copy name
      other[at] = 'b'
      expect quick_hash(other) != quick_hash(name)
    }
  }
}
