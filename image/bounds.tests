import ./damage { Damaged }

type ListSize = Int where 1 <= it <= 150

fn written(sizes: [Int]) -> List<u8> {
  var out = List<u8>()
  put(edit out, bit_string.of_flags(sizes.flat_map(size => List.filled(size - 1, u8(0)) + [1])))
  out
}

fn list_count(bytes: [u8]) -> Int {
  var input = cursor.new(bytes)
  read(edit input).list_count
}

fn check_lists(sizes: [Int]) {
  bytes = written(sizes)
  var input = cursor.new(bytes), start = 0
  bounds = read(edit input)
  expect input.is_at_end() and bounds.list_count == sizes.size
  for list, size in sizes {
    end = start + size
    expect bounds.span(list) == Span { start, end }
    for item in start..end {
      expect bounds.list_of(item) == list and bounds.end_bit(item) == Int(item == end - 1)
    }

    start = end
  }

  expect bounds.item_count == start and bounds.start_of(sizes.size) == start
}

test "the format, worked by hand" {
  expect written([2, 1, 3]) == [6, 0b100_1_10, 0, 0, 0, 0, 0, 0, 0]
  expect written([]) == [0]
}

test "every list and item is found" (sizes: List<ListSize>) {
  check_lists(sizes.map(size => Int(size)))
}

test "lists that end at the edges of words and samples" {
  check_lists(List.filled(each(63, 64, 65, 128, 129), each(1, 2, 63, 64, 65)))
}

test "a few long lists among many short ones" {
  check_lists(List.filled_by(400, i => if i % 97 == 5 { 3000 } else { 1 + i % 3 }))
}

test "lists that nearly all have one item" {
  longer = each(2, 3, 9, 25, 26, 27, 57, 70)
  check_lists(List.filled_by(2000, i => if i % (longer * 3 + 1) == 0 { longer } else { 1 }))
}

test "each set bit of a word is found" (word: u64) {
  var n = 0
  for bit in 0..64 {
    if (word >> bit) & 1 == 0 { continue }
    expect nth_set_bit(word, n) == bit
    n += 1
  }
}

test "an unfinished list, or a bit past the end, is refused" {
  expect list_count([3, 0b101, 0, 0, 0, 0, 0, 0, 0]) == 2
  expect list_count([3, each(0b001, 0b1101), 0, 0, 0, 0, 0, 0, 0]) fails Damaged.malformed
}
