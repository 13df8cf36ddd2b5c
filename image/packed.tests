import ./damage { Damaged }

fn written(numbers: [Size]) -> List<u8> {
  var out = List<u8>()
  put(edit out, numbers.size, i => numbers[i])
  out
}

fn read_all(bytes: [u8]) -> List<Int> {
  var input = cursor.new(bytes)
  packed = read(edit input)
  insist(input.is_at_end())
  List.filled_by(packed.size, i => packed.at(i))
}

test "the format, worked by hand" {
  expect written([6, 1, 4]) == [3, 3, 0b00_001_110, 0b1, 0, 0, 0, 0, 0, 0, 0, 0]
  expect written([]) == [0, 1, 0, 0, 0, 0, 0, 0, 0, 0]
}

test "numbers read back as they were written" (numbers: List<Size>) {
  expect read_all(written(numbers)) == numbers.map(number => Int(number))
}

test "every width, at every offset in a byte" {
  largest = min((1 << each(1..=max_width)) - 1, 1 << 56)
  numbers = List.filled_by(17, i => if i % 3 == 1 { 0 } else { largest })
  expect read_all(written(numbers.map(number => Size(number)))) == numbers
}

test "two numbers in a row are read together at every width" {
  largest = Size(min((1 << each(1..=max_width)) - 1, 1 << 56))
  numbers = List.filled_by(17, i => Size(largest >> (i % 3)))
  bytes = written(numbers)
  var input = cursor.new(bytes)
  packed = read(edit input)
  expect bytes.size == full_size(17, packed.width) and packed.is_padded_with_zeros()
  for i in 0..16 {
    expect packed.span_at(i) == Span { start: numbers[i], end: numbers[i + 1] }
    expect packed.get(i) == numbers[i]
  }
}

test "a list that's cut short or has an impossible width is refused" {
  bytes = written([6, 1, 4])
  for size in 0..bytes.size { expect read_all(bytes[..size]) fails cursor.Error { .. } }
  expect read_all([0, each(0, 58), 0, 0, 0, 0, 0, 0, 0, 0]) fails Damaged.malformed
}

test "a number is found only within its span" (width: Width, drawn: List<u64>, cut: (u8, u8)) {
  var numbers = drawn.map(bits => Size(min(Int(bits >> (64 - width)), 1 << 56))).sorted()
  numbers.dedup()
  bytes = written(numbers + numbers)
  var input = cursor.new(bytes)
  packed = read(edit input)
  end = Int(cut.0) % (numbers.size + 1)
  span = Span { start: Int(cut.1) % (end + 1), end }
  for near in numbers {
    for number in [Int(near), near + 1, near * 2] {
      expect packed.find(span, number)
        == numbers[span.start..end].find_where(n => n == number).map(i => span.start + i)
    }
  }
}
