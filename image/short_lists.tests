test "keys are sorted, however many there are and however often they repeat" (
  drawn: List<(u8, Bool)>,
) {
  keys = drawn.map(((low, high)) => (Int(high) << 62) | Int(low % 12))
  spare = List.filled_by(few, i => few - i)
  for size in 0..=min(keys.size, 2 * few) {
    var sorted = keys[..size].list() + spare
    sort_each(edit sorted, [u32(size)])
    expect sorted == keys[..size].sorted() + spare
  }
}
