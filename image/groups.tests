type Key = Int where 0 <= it < 5

test "each group has its positions, in order" (keys: List<Key>) {
  positions = List.filled_by(keys.size, i => u32(i))
  groups = of_items(5, positions, keys.map(key => u32(key)))
  for key in 0..5 {
    expect groups.items[groups.starts[key]..groups.starts[key + 1]]
      == positions.filter(i => keys[i] == key)
  }
}
