type Key = Int where 0 <= it < 5

test "each group has its positions, in order" (keys: List<Key>) {
  groups = of_positions(5, keys.size, i => keys[i])
  positions = List.filled_by(keys.size, i => u32(i))
  for key in 0..5 {
    expect groups.group(key) == positions.filter(i => keys[i] == key)
  }
}
