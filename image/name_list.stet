// Names laid end to end, which takes far less memory than a list of Texts.

import ./span { Span }

// `bytes` may have room to spare after the last name.
pub type NameList { bytes: List<u8>, starts: List<Size> }
  claim @starts.size > 0 and @starts[@starts.size - 1] <= @bytes.size
  claim every i in 1..@starts.size { @starts[i - 1] <= @starts[i] <= @starts[@starts.size - 1] }

pub spec fn NameList.list(self) -> [[u8]] {
  opaque

  claim result.size == @starts.size - 1
  claim every i in 0..result.size { result[i] == @bytes[@starts[i]..@starts[i + 1]] }

  range_list(0, @starts.size - 1).map(i => @bytes[@starts[i]..@starts[i + 1]])
}

// Whether a name is at a position.
pub spec fn NameList.has_at(self, i: Int, name: [u8]) -> Bool {
  0 <= i < @list().size and @list()[i] == name
}

pub fn NameList.new() -> NameList { NameList { bytes: [], starts: [0] } }

pub inline fn NameList.count(self) -> Int { @starts.size - 1 }
pub inline fn NameList.text_size(self) -> Size { @starts[@count()] }
pub inline fn NameList.size_at(self, i: Int) -> Int { @starts[i + 1] - @starts[i] }

pub inline fn NameList.at(self, i: Int) -> [u8] {
  claim @has_at(i, result)

  @bytes[@starts[i]..@starts[i + 1]]
}

pub inline fn NameList.push(edit self, name: [u8]) {
  claim @list() == (old self).list() + [name]

  start = @text_size()
  end = start + name.size
  if end > @bytes.size { @make_room(end) }
  copy_name(edit @bytes[start..end], name)
  @starts.push(end)
}

fn NameList.make_room(edit self, size: Size) { @bytes.grow_to(size + min(size, 4096), 0) }

pub fn NameList.clear(edit self) { @starts.truncate(1) }

const few_names = 12

// Sorts the positions of distinct names by those names.
pub simd fn NameList.sort(self, edit positions: [u32]) {
  if positions.size > few_names { return positions.sort_with((a, b) => @at(a).less(@at(b))) }

  // For a few names, comparing every two is quicker than branching on the results.
  var ranks = [0; few_names]
  var unsorted = [u32(0); few_names]
  var spans = [Span { start: 0, end: 0 }; few_names]
  for i, position in positions {
    spans[i] = Span { start: @starts[position], end: @starts[Int(position) + 1] }
    var rank = 0
    for j in 0..i {
      is_after = Int(is_before(@bytes, spans[j], spans[i]))
      rank += is_after
      ranks[j] += 1 - is_after
    }

    (ranks[i], unsorted[i]) = (rank, position)
  }

  for i in 0..positions.size { positions[ranks[i]] = unsorted[i] }
}

// Compares two names in one text. Reading past their ends lets it compare 64 bytes at once.
pub inline fn is_before(text: [u8], a: Span, b: Span) -> Bool {
  claim if 0 <= a.start <= a.end <= text.size and 0 <= b.start <= b.end <= text.size {
    result == text[a.start..a.end].less(text[b.start..b.end])
  }

  if max(a.start, b.start) + 64 <= text.size {
    first = text[a.start..a.start + 64]
    second = text[b.start..b.start + 64]
    var differing = u64(0)
    for k in 0..64 {
      invariant every j in 0..64 { has_bit(differing, j) == (j < k and first[j] != second[j]) }

      proof set_bit_if(differing, k, first[k] != second[k])
      differing |= if first[k] != second[k] { u64(1) << k } else { 0 }
    }

    at = differing.trailing_zeros()
    if at < min(64, min(a.size(), b.size())) {
      prove has_bit(differing, at) and every j in 0..at { not has_bit(differing, j) }
      proof if a.end <= text.size and b.end <= text.size {
        less_past(text[a.start..a.end], text[b.start..b.end], at)
      }

      return first[at] < second[at]
    }
  }

  text[a.start..a.end].less(text[b.start..b.end])
}

// Reading a name at random misses the cache twice. Call this, and a while later `prefetch_text`.
pub inline fn NameList.prefetch_start(self, i: Int) { @starts.prefetch(i) }

pub inline fn NameList.prefetch_text(self, i: Int) {
  @bytes.prefetch(@starts[i])
  @bytes.prefetch(@starts[i + 1] - 1)
}

// This and `is_same_name` cover any name of 16 to 48 bytes with three overlapping parts, so they
// don't have to branch on its size.
pub inline fn copy_name(edit to: [u8], name: [u8]) {
  require to.size == name.size
  claim to == name

  size = name.size
  if size < 16 or size > 48 { return to.copy_from(name) }
  middle = (size >> 1) - 8
  to[..16].copy_from(name[..16])
  to[middle..middle + 16].copy_from(name[middle..middle + 16])
  to[size - 16..size].copy_from(name[size - 16..size])
}

pub inline fn is_same_name(a: [u8], b: [u8]) -> Bool {
  claim result == (a == b)
  claim never panics

  size = a.size
  if b.size != size { return false }
  if size < 16 or size > 48 { return a == b }
  (difference_at(a, b, 0) | difference_at(a, b, (size >> 1) - 8) | difference_at(a, b, size - 16))
    == 0
}

// Returns 0 if 16 bytes are the same.
inline fn difference_at(a: [u8], b: [u8], at: Int) -> u64 {
  require 0 <= at, at + 16 <= a.size, at + 16 <= b.size
  claim (result == 0) == every i in at..at + 16 { a[i] == b[i] }

  (a.load_le64(at) ^ b.load_le64(at)) | (a.load_le64(at + 8) ^ b.load_le64(at + 8))
}
