// A set of names, numbered from 0. A name is stored whole, so that it can be lent without a copy.
//
//   packed    the number of the first name in each bucket, and then the number of names
//   packed    where each name starts in the text, and then where the last one ends
//   varint    the size of the text
//   the rest  the text, which is the names end to end, in UTF-8
//
// A name's hash picks its bucket, so finding it touches a few cache lines however many there are.
// Each bucket is sorted, so names that were chosen to collide only cost a binary search.

import cursor { Cursor }
import leb128
import xxh
import ./damage { Damaged, insist }
import ./groups
import ./packed { Packed }

const names_per_bucket = 4

pub type Dictionary { pub readonly size: Size, buckets: Packed, offsets: Packed, text: Str }

// Appends a dictionary of distinct names. Returns their positions in `names`, in the order of the
// numbers that they were given.
pub fn put(edit out: List<u8>, names: [Str]) -> List<u32> {
  bucket_count = names.size / names_per_bucket + 1
  homes = names.map(name => u32(bucket_of(name, bucket_count)))
  var buckets = groups.of_positions(bucket_count, names.size, i => homes[i])
  for bucket in 0..bucket_count {
    buckets.group(bucket).sort_with((a, b) => names[a] < names[b])
  }

  var offsets = List.filled(names.size + 1, Size(0))
  for number, i in buckets.items { offsets[number + 1] = offsets[number] + names[i].size }

  packed.put(edit out, buckets.starts.size, i => buckets.starts[i])
  packed.put(edit out, offsets.size, i => offsets[i])
  leb128.put(edit out, u64(offsets[names.size]))
  for i in buckets.items { out.extend(names[i]) }
  buckets.items
}

pub fn read(edit input: Cursor) -> Dictionary {
  claim never panics

  buckets = packed.read(edit input)
  offsets = packed.read(edit input)
  text = input.length_prefixed().utf8() else fail Damaged.malformed
  insist(buckets.size >= 2 and offsets.size >= 1)
  Dictionary { size: offsets.size - 1, buckets, offsets, text }
}

// Refuses a dictionary unless each name can be read, and is where a lookup would find it.
pub fn Dictionary.check(self) fails Damaged {
  insist(@buckets.rises_to(@size) and @offsets.rises_to(@text.size))
  for number in 0..@size { insist(@text.is_boundary(@offsets.at(number))) }

  bucket_count = @buckets.size - 1
  for bucket in 0..bucket_count {
    first = @buckets.at(bucket)
    for number in first..@buckets.at(bucket + 1) {
      insist(bucket_of(@name(number), bucket_count) == bucket)
      insist(number == first or @name(number - 1) < @name(number))
    }
  }
}

// Names are in the order of their hashes, so this reads both dictionaries from start to end.
pub fn Dictionary.overlaps(self, other: Dictionary) -> Bool {
  for number in 0..@size {
    if other.number(@name(number)) is not none { return true }
  }

  false
}

pub inline fn Dictionary.name(self, number: Int) -> Str {
  @text[@offsets.at(number)..@offsets.at(number + 1)]
}

pub fn Dictionary.number(self, name: Str) -> Int? {
  bucket = bucket_of(name, @buckets.size - 1)
  var low = @buckets.at(bucket), high = @buckets.at(bucket + 1)
  while low < high {
    middle = (low + high) >> 1
    candidate = @name(middle)
    if candidate == name { return middle }
    if candidate < name { low = middle + 1 } else { high = middle }
  }

  none
}

fn bucket_of(name: Str, bucket_count: Size) -> Int {
  Int(xxh.xxh64(name).mul_high(u64(bucket_count)))
}
