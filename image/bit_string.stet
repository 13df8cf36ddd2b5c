// A stretch of a packed list or of boundary bits. Each core makes its own, and they're then joined.

import parallel

// A number can start at any bit of a byte, and has to end within that byte's 64-bit load.
pub const max_width = 57

pub type Width = Int where 1 <= it <= max_width

// The bits are lowest first, and are followed by at least 64 zeros.
pub type BitString { pub readonly size: Size, bytes: List<u8> }

// Every number has to fit the width.
pub inline fn of_numbers(count: Size, width: Width, number_at: fn(Int) -> u64) -> BitString {
  var bytes = List.filled(count * width / 8 + 9, u8(0)), pending = u64(0), at: Size = 0
  for i in 0..count {
    pending |= number_at(i) <<% (at & 7)
    bytes.store_le64(at >> 3, pending)
    half_of_written = (((at & 7) + width) >> 3) * 4  // One shift can't be by all 64 bits.
    pending = (pending >> half_of_written) >> half_of_written
    at += width
  }

  BitString { size: at, bytes }
}

// Every flag has to be 0 or 1.
pub fn of_flags(flags: [u8]) -> BitString {
  var bytes = List.filled(flags.size / 8 + 9, u8(0))
  for i in 0..flags.size.ceil_div(8) {
    // The product's top byte collects the lowest bit of each byte.
    bytes[i] = u8((flags[i * 8..].load_le64_padded() *% 0x0102_0408_1020_4080) >> 56)
  }

  BitString { size: flags.size, bytes }
}

pub fn BitString.new() -> BitString { of_flags([]) }

pub fn BitString.append(edit self, more: BitString) {
  @bytes.grow_to((@size >> 3) + room_for(more) + 8, 0)
  write_shifted(edit @bytes[@size >> 3..], more, @size & 7)
  @size += more.size
}

// The last byte is padded with zeros.
pub fn BitString.padded(self) -> [u8] { @bytes[..@size.ceil_div(8)] }

// Makes strings on all cores, and appends them with no gaps, padding the last byte with zeros.
// `cuts` says which bit each starts at, and then where the last ends. It returns what else `make`
// returned.
pub inline fn put_each<T: Owned>(
  edit out: List<u8>,
  cuts: [Int],
  make: pure fn(Int) -> (BitString, T),
) -> List<T> {
  start = out.size
  size = cuts[cuts.size - 1]
  out.grow_by(size / 8 + 1, 0)

  // A string's last few bits are in the next one's byte, so they're added afterward.
  written = parallel.map_parts(edit out[start..], cuts.map(bit => bit / 8), (k, edit own) => {
    (bits, extra) = make(k)
    var shifted = List.filled(room_for(bits), u8(0))
    write_shifted(edit shifted, bits, cuts[k] % 8)
    own.copy_from(shifted[..own.size])
    (shifted[own.size], extra)
  })

  var extras = List<T>()
  for k, (last_byte, extra) in take written {
    out[start + cuts[k + 1] / 8] |= last_byte
    extras.push(extra)
  }

  out.truncate(start + size.ceil_div(8))
  extras
}

// Returns how many bytes `write_shifted` writes.
fn room_for(part: BitString) -> Int { part.size / 64 * 8 + 16 }

fn write_shifted(edit out: [u8], part: BitString, shift: Int) {
  require 0 <= shift < 8

  var carried = u64(out[0])
  word_count = part.size / 64 + 1
  for i in 0..word_count {
    word = part.bytes.load_le64(i * 8)
    out.store_le64(i * 8, carried | (word <<% shift))
    carried = (word >> 1) >> (63 - shift)
  }

  out.store_le64(word_count * 8, carried)
}
