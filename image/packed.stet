// A list of numbers that each take only as many bits as the largest needs, and are read in place.
//
//   varint    how many numbers there are
//   1 byte    their width in bits, from 1 to 57
//   the rest  the numbers, lowest bit first, padded to a whole byte, and then 8 spare bytes
//
// The spare bytes let even the last number be read with one 64-bit load. The width is never 0, so
// that a few bytes can't stand for a huge list.

import cursor { Cursor }
import leb128
import ./bit_string { BitString, Width, max_width }
import ./damage { insist }
import ./span { Span }

const spare_bytes = 8

pub type Packed { pub readonly size: Size, pub readonly width: Width, mask: u64, bytes: [u8] }

// Appends a list of `size` numbers. It asks for each of them twice.
pub fn put(edit out: List<u8>, size: Size, number_at: fn(Int) -> Size) {
  var largest: Size = 0
  for i in 0..size { largest = max(largest, number_at(i)) }
  width = width_for(largest)
  put_parts(edit out, width, [bit_string.of_numbers(size, width, i => u64(number_at(i)))])
}

// Appends a list that has been packed in parts.
pub fn put_parts(edit out: List<u8>, width: Width, parts: [BitString]) {
  leb128.put(edit out, u64(parts.sum(part => Int(part.size)) / width))
  out.push(u8(width))
  bit_string.put_joined(edit out, parts)
  out.grow_by(spare_bytes, 0)
}

// An empty list has no largest number, so that may be given as -1.
pub fn width_for(largest: Int) -> Width { u64(max(largest, 1)).bit_width() }

pub fn read(edit input: Cursor) -> Packed {
  claim never panics

  size = input.varint_size()
  width = Int(input.u8())
  insist(1 <= width <= max_width)
  Packed { size, width, mask: (u64(1) << width) - 1, bytes: input.bytes(stored_size(size, width)) }
}

// Returns how many bytes a list takes, including its header.
pub fn full_size(size: Size, width: Width) -> Int {
  width_for(size).ceil_div(7) + 1 + stored_size(size, width)
}

fn stored_size(size: Size, width: Width) -> Int { (size * width + 7) / 8 + spare_bytes }

pub inline fn Packed.at(self, i: Int) -> Int {
  require 0 <= i < @size

  first_bit = i * @width
  Int.wrap((@bytes.load_le64(first_bit >> 3) >> (first_bit & 7)) & @mask)
}

// Returns the numbers from `start` up to `end`, which have to fit in 32 bits.
pub simd fn Packed.unpack(self, start: Int, end: Int) -> List<u32> {
  require 0 <= start <= end <= @size

  List.filled_by(end - start, i => u32(@at(start + i)))
}

// Whether the numbers go from 0 to `end` and never fall, as the starts of consecutive parts do.
pub fn Packed.rises_to(self, end: Size) -> Bool {
  if @size == 0 or @at(0) != 0 or @at(@size - 1) != end { return false }
  for i in 1..@size {
    if @at(i) < @at(i - 1) { return false }
  }

  true
}

// Returns the position of a number within a span whose numbers are sorted.
pub fn Packed.find(self, span: Span, number: Int) -> Int? {
  claim if result is some(i) { span.start <= i < span.end and @at(i) == number }

  found = span.partition_point(i => @at(i) < number)
  if found < span.end and @at(found) == number { found } else { none }
}
