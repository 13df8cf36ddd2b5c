// A list of numbers that each take only as many bits as the largest needs, and are read in place.
//
//   varint    how many numbers there are
//   1 byte    their width in bits, from 1 to 57
//   the rest  the numbers, lowest bit first, padded to a whole byte, and then 8 spare bytes
//
// The spare bytes let even the last number be read with one 64-bit load. The width is never 0, so
// that a few bytes can't stand for a huge list.

part proofs/packed

import cursor { Cursor }
import leb128
import ./bit_string { BitString, Width, max_width }
import ./damage { insist }
import ./proofs/bits
import ./span { Span }

const spare_bytes = 8

pub type Packed {
  pub readonly size: Size,
  pub readonly width: Width,
  mask: u64,
  // How many whole numbers any load has, and a bit at the bottom of each.
  per_load: Int where 1 <= it <= max_width,
  low_bits: u64,
  bytes: [u8],
} where size * width + 64 <= bytes.size * 8
  claim @mask == (u64(1) << @width) - 1
  claim @per_load == max_width / @width and @low_bits == low_bits_by_width[@width]

const low_bits_by_width: [u64; max_width + 1] = all_low_bits()

fn all_low_bits() -> [u64; max_width + 1] {
  var all = [u64(0); max_width + 1]
  for width in 1..=max_width {
    for bit in 0..=max_width - width by width { all[width] |= u64(1) << bit }
  }

  all
}

// The number at a position, which is 0 outside the list.
pub spec fn Packed.item(self, i: Int) -> Int {
  opaque

  claim 0 <= result <= @mask and result < 1 << max_width

  if 0 <= i < @size { Int(@load(i) & @mask) } else { 0 }
}

// Whether the numbers go from 0 to `end` and never fall.
pub spec fn Packed.is_staircase(self, end: Int) -> Bool {
  opaque

  claim if result { @size > 0 and @item(0) == 0 and @item(@size - 1) == end }

  @size > 0
    and @item(0) == 0
    and @item(@size - 1) == end
    and every i in 1..@size { @item(i - 1) <= @item(i) }
}

// Whether each number in a span is more than those before it.
pub spec fn Packed.rises_in(self, start: Int, end: Int) -> Bool {
  every j in start..end {
    every i in start..j { @item(i) < @item(j) }
  }
}

// Appends a list of `size` numbers. It asks for each of them twice.
pub fn put(edit out: List<u8>, size: Size, number_at: fn(Int) -> Size) {
  var largest: Size = 0
  for i in 0..size { largest = max(largest, number_at(i)) }
  width = width_for(largest)
  put_bits(edit out, width, bit_string.of_numbers(size, width, i => u64(number_at(i))))
}

// Appends a list that has already been packed.
pub fn put_bits(edit out: List<u8>, width: Width, bits: BitString) {
  put_header(edit out, bits.size / width, width)
  out.extend(bits.padded())
  put_end(edit out)
}

pub fn put_header(edit out: List<u8>, size: Size, width: Width) {
  leb128.put(edit out, u64(size))
  out.push(u8(width))
}

pub fn put_end(edit out: List<u8>) { out.grow_by(spare_bytes, 0) }

// An empty list has no largest number, so that may be given as -1.
pub fn width_for(largest: Int) -> Width { u64(max(largest, 1)).bit_width() }

pub fn read(edit input: Cursor) -> Packed {
  claim never panics

  size = input.varint_size()
  width = Int(input.u8())
  insist(1 <= width <= max_width)
  Packed {
    size,
    width,
    mask: (u64(1) << width) - 1,
    per_load: max_width / width,
    low_bits: low_bits_by_width[width],
    bytes: input.bytes(stored_size(size, width)),
  }
}

// Returns how many bytes a list takes, including its header.
pub fn full_size(size: Size, width: Width) -> Int {
  varint_size(size) + 1 + stored_size(size, width)
}

pub fn varint_size(number: Size) -> Int { width_for(number).ceil_div(7) }

fn stored_size(size: Size, width: Width) -> Int { (size * width + 7) / 8 + spare_bytes }

pub inline fn Packed.at(self, i: Int) -> Int {
  require 0 <= i < @size
  claim result == @item(i)
  claim never panics

  Int.wrap(@bits_from(i * @width) & @mask)
}

// Returns a number and the next one.
pub inline fn Packed.span_at(self, i: Int) -> Span {
  require 0 <= i < @size
  require i + 1 < @size
  claim result.start == @item(i) and result.end == @item(i + 1)
  claim never panics

  proof {
    if @per_load >= 2 { @load_has_item(i, 1) } else { unfold @item(i + 1) }
  }

  first = @bits_from(i * @width)
  second = if @per_load >= 2 { first >> @width } else { @bits_from((i + 1) * @width) }
  Span { start: Int.wrap(first & @mask), end: Int.wrap(second & @mask) }
}

inline fn Packed.bits_from(self, bit: Int) -> u64 { @bytes.load_le64(bit >> 3) >> (bit & 7) }

// Does what `at` does, for code that mustn't panic on any image.
pub fn Packed.get(self, i: Int) -> Size? {
  claim never panics
  claim if result is some(number) { 0 <= i < @size and number == @item(i) }

  if i < 0 or i >= @size { return none }
  bit = i * @width
  Size.of(Int.wrap(((try @bytes.le64(bit >> 3)) >> (bit & 7)) & @mask))
}

pub inline fn Packed.prefetch(self, i: Int) {
  claim never panics

  // A number's load may cross into the next cache line.
  @bytes.prefetch((i *% @width) >> 3)
  @bytes.prefetch(((i *% @width) >> 3) + 7)
}

pub inline fn Packed.prefetch_span(self, span: Span) {
  claim never panics

  Span { start: (span.start *% @width) >> 3, end: ((span.end *% @width) >> 3) + 8 }.prefetch_in(
    @bytes
  )
}

// Returns the numbers from `start` up to `end`, which have to fit in 32 bits.
pub simd fn Packed.unpack(self, start: Int, end: Int) -> List<u32> {
  require 0 <= start <= end <= @size
  claim result.size == end - start
  claim every i in 0..result.size { result[i] == @item(start + i) }

  List.filled_by(end - start, i => u32(@at(start + i)))
}

pub fn Packed.is_padded_with_zeros(self) -> Bool {
  @bits_from(@size * @width) == 0 and @bytes[@bytes.size - 1] == 0
}

// Whether the list is written as `put` would write it, apart from its header.
pub fn Packed.is_tight(self) -> Bool {
  claim never panics

  var largest = 0
  for i in 0..@size { largest = max(largest, @at(i)) }
  @width == width_for(largest) and @is_padded_with_zeros()
}

// Whether the numbers go from 0 to `end` and never fall, as the starts of consecutive parts do.
pub simd fn Packed.rises_to(self, end: Size) -> Bool {
  claim if result { @is_staircase(end) }
  claim never panics

  if @size == 0 or @at(0) != 0 or @at(@size - 1) != end { return false }
  var previous = 0
  for i in 1..@size {
    invariant previous == @item(i - 1)
    invariant every done in 1..i { @item(done - 1) <= @item(done) }

    number = @at(i)
    if number < replace(edit previous, number) { return false }
  }

  true
}

// Returns the position of a number within a span whose numbers are sorted.
pub inline fn Packed.find(self, span: Span, number: Int) -> Int? {
  require number >= 0
  proved require 0 <= span.start <= span.end <= @size
  spec is_sorted = @rises_in(span.start, span.end)
  claim if result is some(i) { span.start <= i < span.end and @item(i) == number }
  claim if result is none and is_sorted {
    every i in span.start..span.end { @item(i) != number }
  }

  claim never panics

  var at = span.start, end = span.end
  while end - at > 4 * @per_load {
    invariant span.start <= at <= end <= span.end

    // Halving never drops the number.
    invariant every i in span.start..span.end {
      if is_sorted and @item(i) == number { at <= i < end }
    }

    middle = at + ((end - at) >> 1)
    if @at(middle) <= number { at = middle } else { end = middle }
  }

  while at < end {
    invariant span.start <= at
    invariant every i in span.start..span.end {
      if is_sorted and @item(i) == number { at <= i < end }
    }

    if @find_in_load(at, u64(number)) is some(found) {
      return if found < end and @at(found) == number { found } else { none }
    }

    at += @per_load
  }

  none
}

// Compares all of a load's numbers at once, and returns the position of the first that's equal. If
// the number is too wide for the list, it may return any position.
inline fn Packed.find_in_load(self, at: Int, number: u64) -> Int? {
  proved require 0 <= at < @size
  claim every i in at..min(at + @per_load, @size) {
    if @item(i) == number { result is some(found) and found <= i }
  }

  claim if result is some(found) {
    at <= found < at + @per_load and (found >= @size or number > @mask or @item(found) == number)
  }

  claim never panics

  // Taking 1 from each difference first borrows a number's top bit where that difference is 0.
  top_bits = @low_bits <<% (@width - 1)
  differences = @bits_from(at * @width) ^ (number *% @low_bits)
  borrowed = (differences -% @low_bits) & ~differences & top_bits
  spec first = first_borrow(differences, @width)
  prove every i in at..min(at + @per_load, @size) {
    if @item(i) == number { first is some(k) and at + k <= i }
  } by {
    @comparing_finds_first(at, i - at, number)
  }

  proof if number <= @mask and first is some(k) and at + k < @size {
    @comparing_finds_first(at, k, number)
  }

  proof unfold first_borrow(differences, @width)
  if borrowed == 0 { none } else { at + ((borrowed - 1) & ~borrowed & top_bits).count_ones() }
}
