test "parts join to the same bits, wherever they were cut" (width: Width, lists: List<List<u64>>) {
  parts = lists.map(list => of_numbers(list.size, width, i => list[i] >> (64 - width)))
  numbers = lists.flatten()
  var joined: List<u8> = [0xff], cuts: List<Int> = [0], appended = BitString.new()
  for part in parts {
    appended.append(part)
    cuts.push(appended.size)
  }

  expect put_each(edit joined, cuts, k => (parts[k], k)) == List.filled_by(parts.size, k => k)

  var expected = List.filled((numbers.size * width).ceil_div(8), u8(0))
  for at in 0..numbers.size * width {
    expected[at / 8] |= u8((numbers[at / width] >> (64 - width + at % width)) & 1) << (at % 8)
  }

  expect joined[0] == 0xff and joined[1..] == expected and appended.padded() == expected
}

test "flags are numbers of one bit" (flags: List<Bool>) {
  expect of_flags(flags.map(flag => u8(Int(flag))))
    == of_numbers(flags.size, 1, i => u64(Int(flags[i])))
}
