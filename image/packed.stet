// A list of numbers that each take only as many bits as the largest needs, and are read in place.
//
//   varint    how many numbers there are
//   1 byte    their width in bits, from 1 to 57
//   the rest  the numbers, lowest bit first, padded to a whole byte, and then 8 spare bytes
//
// The spare bytes let even the last number be read with one 64-bit load. The width is never 0, so
// that a few bytes can't stand for a huge list.

import cursor { Cursor }
import leb128
import ./damage { insist }
import ./span { Span }

// A number can start at any bit of a byte, and has to end within that byte's 64-bit load.
const max_width = 57
const spare_bytes = 8

type Width = Int where 1 <= it <= max_width

pub type Packed { pub readonly size: Size, width: Width, mask: u64, bytes: [u8] }

// Appends a list of `size` numbers. It asks for each of them twice.
pub fn put(edit out: List<u8>, size: Size, number_at: fn(Int) -> Size) {
  var largest: Size = 1
  for i in 0..size { largest = max(largest, number_at(i)) }
  width = u64(largest).bit_width()
  leb128.put(edit out, u64(size))
  out.push(u8(width))

  var at = out.size, pending = u64(0), pending_bits = 0
  out.grow_by(stored_size(size, width), 0)
  for i in 0..size {
    pending |= u64(number_at(i)) << pending_bits
    pending_bits += width
    out.store_le64(at, pending)
    at += pending_bits / 8
    pending = if pending_bits == 64 { 0 } else { pending >> (pending_bits / 8 * 8) }
    pending_bits %= 8
  }
}

pub fn read(edit input: Cursor) -> Packed {
  claim never panics

  size = input.varint_size()
  width = Int(input.u8())
  insist(1 <= width <= max_width)
  Packed { size, width, mask: (u64(1) << width) - 1, bytes: input.bytes(stored_size(size, width)) }
}

fn stored_size(size: Size, width: Width) -> Int { (size * width + 7) / 8 + spare_bytes }

pub inline fn Packed.at(self, i: Int) -> Int {
  require 0 <= i < @size

  first_bit = i * @width
  Int.wrap((@bytes.load_le64(first_bit >> 3) >> (first_bit & 7)) & @mask)
}

// Whether the numbers go from 0 to `end` and never fall, as the starts of consecutive parts do.
pub fn Packed.rises_to(self, end: Size) -> Bool {
  if @size == 0 or @at(0) != 0 or @at(@size - 1) != end { return false }
  for i in 1..@size {
    if @at(i) < @at(i - 1) { return false }
  }

  true
}

// Returns the position of a number within a span whose numbers are sorted.
pub fn Packed.find(self, span: Span, number: Int) -> Int? {
  claim if result is some(i) { span.start <= i < span.end and @at(i) == number }

  found = span.partition_point(i => @at(i) < number)
  if found < span.end and @at(found) == number { found } else { none }
}
