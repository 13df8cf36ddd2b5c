// A stretch of a packed list or of boundary bits. Each core makes its own, and they're then joined.

// A number can start at any bit of a byte, and has to end within that byte's 64-bit load.
pub const max_width = 57

pub type Width = Int where 1 <= it <= max_width

// The bits are lowest first, and are followed by at least 64 zeros.
pub type BitString { pub readonly size: Size, bytes: List<u8> }

// Every number has to fit the width.
pub inline fn of_numbers(count: Size, width: Width, number_at: fn(Int) -> u64) -> BitString {
  var bytes = List.filled(count * width / 8 + 9, u8(0)), pending = u64(0), at: Size = 0
  for i in 0..count {
    pending |= number_at(i) <<% (at & 7)
    bytes.store_le64(at >> 3, pending)
    half_of_written = (((at & 7) + width) >> 3) * 4  // One shift can't be by all 64 bits.
    pending = (pending >> half_of_written) >> half_of_written
    at += width
  }

  BitString { size: at, bytes }
}

// Every flag has to be 0 or 1.
pub fn of_flags(flags: [u8]) -> BitString {
  var bytes = List.filled(flags.size / 8 + 9, u8(0))
  for i in 0..flags.size.ceil_div(8) {
    // The product's top byte collects the lowest bit of each byte.
    bytes[i] = u8((flags[i * 8..].load_le64_padded() *% 0x0102_0408_1020_4080) >> 56)
  }

  BitString { size: flags.size, bytes }
}

// Appends strings with no gaps between them, and pads the last byte with zeros.
pub fn put_joined(edit out: List<u8>, parts: [BitString]) {
  var end = out.size * 8
  for part in parts {
    out.grow_to((end >> 3) + part.size / 64 * 8 + 16, 0)
    write_shifted(edit out[end >> 3..], part, end & 7)
    end += part.size
  }

  out.truncate(end.ceil_div(8))
}

fn write_shifted(edit out: [u8], part: BitString, shift: Int) {
  require 0 <= shift < 8

  var carried = u64(out[0])
  word_count = part.size / 64 + 1
  for i in 0..word_count {
    word = part.bytes.load_le64(i * 8)
    out.store_le64(i * 8, carried | (word <<% shift))
    carried = (word >> 1) >> (63 - shift)
  }

  out.store_le64(word_count * 8, carried)
}
