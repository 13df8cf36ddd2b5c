test "parts join to the same bits, wherever they were cut" (width: Width, lists: List<List<u64>>) {
  parts = lists.map(list => of_numbers(list.size, width, i => list[i] >> (64 - width)))
  numbers = lists.flatten()
  var joined: List<u8> = [0xff]
  put_joined(edit joined, parts)

  var expected = List.filled((numbers.size * width).ceil_div(8), u8(0))
  for at in 0..numbers.size * width {
    expected[at / 8] |= u8((numbers[at / width] >> (64 - width + at % width)) & 1) << (at % 8)
  }

  expect joined[0] == 0xff and joined[1..] == expected
}

test "flags are numbers of one bit" (flags: List<Bool>) {
  expect of_flags(flags.map(flag => u8(Int(flag))))
    == of_numbers(flags.size, 1, i => u64(Int(flags[i])))
}
