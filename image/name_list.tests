test "names of any size differ if any one byte does" {
  for size in 0..70 {
    name = List.filled_by(size, i => u8(i))
    expect is_same_name(name, name) and not is_same_name(name, name + [0])
    for at in 0..size {
      var other = copy name
      other[at] ^= 0x80
      expect not is_same_name(name, other)
    }
  }
}

test "names of any size read back, even after the list is cleared" {
  var names = NameList.new()
  for round in 0..2 {
    names.clear()
    for size in 0..70 { names.push(List.filled_by(size, i => u8(round + size + i))) }
    for size in 0..70 {
      expect names.at(size) == List.filled_by(size, i => u8(round + size + i))
    }
  }
}
