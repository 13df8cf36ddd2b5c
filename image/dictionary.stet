// A set of names, numbered from 0. A name is stored whole, so that it can be lent without a copy.
//
//   packed    the number of the first name in each bucket, and then the number of names
//   packed    where each name starts in the text, and then where the last one ends
//   varint    the size of the text
//   the rest  the text, which is the names end to end, in UTF-8
//
// A name's hash picks its bucket, so finding it touches a few cache lines however many there are.
// Each bucket is sorted, so names that were chosen to collide only cost a binary search.
//
// This file reads a dictionary and looks names up. dictionary_writer.stet writes one.

part dictionary_checks, proofs/dictionary

import cursor { Cursor }
import parallel
import xxh
import ./damage { Damaged, insist }
import ./name_list { is_before, is_same_name }
import ./parts { PartSize }
import ./packed { Packed }
import ./ramp { Ramp }
import ./span { Span }

pub const names_per_bucket = 4

// A name has to be hashed, compared and fetched from far away, so it's reckoned as this many facts'
// work. It's a rough figure, and no byte of an image depends on it.
const work_per_name = 4

pub type Dictionary {
  pub readonly size: Size,
  buckets: Packed,
  offsets: Packed,
  text: Str,
  rough_offsets: Ramp,
}
  claim @size == @offsets.size - 1 and @buckets.size >= 2

// The name that has a number.
pub spec fn Dictionary.spelling(self, number: Int) -> [u8] { @spelling_at(@span_of(number)) }

pub spec fn Dictionary.spelling_at(self, span: Span) -> [u8] {
  if 0 <= span.start <= span.end <= @text.size { @text.bytes[span.start..span.end] } else { [] }
}

pub spec fn Dictionary.span_of(self, number: Int) -> Span {
  Span { start: @offsets.item(number), end: @offsets.item(number + 1) }
}

pub spec fn Dictionary.is_text(self, span: Span) -> Bool {
  0 <= span.start <= span.end <= @text.size
    and @text.is_boundary(span.start)
    and @text.is_boundary(span.end)
}

pub spec fn Dictionary.lacks(self, name: [u8]) -> Bool {
  every number in 0..@size { @spelling(number) != name }
}

// The numbers of the names in a hash's bucket.
pub spec fn Dictionary.candidates_for(self, hash: u64) -> Span {
  Span { start: @buckets.item(@home_of(hash)), end: @buckets.item(@home_of(hash) + 1) }
}

pub spec fn hashed(name: [u8]) -> u64 {
  opaque

  xxh.xxh64_spec(name, 0)
}

pub spec fn Dictionary.is_sound(self) -> Bool {
  @buckets.is_staircase(@size) and @offsets.is_staircase(@text.size) and @has_names_in_place()
}

// Whether a set of sizes has those of all the names.
pub spec fn Dictionary.has_sizes_in(self, sizes: u64) -> Bool {
  every number in 0..@size { has_size(sizes, @spelling(number).size) }
}

pub spec fn has_size(sizes: u64, size: Int) -> Bool {
  opaque

  sizes & (u64(1) << (size & 63)) != 0
}

pub fn read(edit input: Cursor) -> Dictionary {
  claim never panics

  buckets = packed.read(edit input)
  offsets = packed.read(edit input)
  text = input.length_prefixed().utf8() else fail Damaged.malformed
  insist(buckets.size >= 2 and offsets.size >= 1)
  size = offsets.size - 1
  rough_offsets = Ramp.new(size, 7, number => offsets.get(number) else fail Damaged.malformed)
  Dictionary { size, buckets, offsets, text, rough_offsets }
}

pub inline fn Dictionary.name(self, number: Int) -> Str {
  claim result == @spelling(number)

  proof if @is_sound() and 0 <= number < @size { @name_is_text(number) }
  span = @offsets.span_at(number)
  @text[span.start..span.end]
}

pub inline fn Dictionary.prefetch_offset(self, number: Int) { @offsets.prefetch(number) }

pub inline fn Dictionary.prefetch_name(self, number: Int) {
  claim never panics

  @offsets.prefetch(number)
  start = @rough_offsets.guess(number)
  @text.bytes.prefetch(start - 8)
  @text.bytes.prefetch(start + 48)
}

// Returns where a name is in the text, and starts to fetch it.
pub inline fn Dictionary.locate(self, number: Int) -> Span {
  claim result == @span_of(number)

  span = @offsets.span_at(number)
  @text.bytes.prefetch(span.start)
  @text.bytes.prefetch(span.end)  // Slicing a name reads the byte after it too.
  span
}

pub inline fn Dictionary.name_at(self, span: Span) -> Str {
  claim result == @spelling_at(span)

  @text[span.start..span.end]
}

// Returns every name, or none if the offsets aren't sound.
pub fn Dictionary.all_names(self) -> List<Str>? {
  claim if result is some(names) {
    names.size == @size and every number in 0..@size { names[number] == @spelling(number) }
  }

  var names = List<Str>()
  for number in 0..@size {
    invariant names.size == number and every done in 0..number { names[done] == @spelling(done) }

    names.push(try @text.slice(try @offsets.get(number), try @offsets.get(number + 1)))
  }

  names
}

pub inline fn Dictionary.number(self, name: Str) -> Int? {
  claim if result is some(number) { 0 <= number < @size and @spelling(number) == name }
  claim if result is none and @is_sound() { @lacks(name) }

  @number_among(@candidates(saved_hash(name)), name)
}

// A lookup can also be made in steps, so that it waits for memory at the same time as other work.
// This first one returns roughly what the name's number will be.
pub inline fn Dictionary.prefetch_bucket(self, hash: u64) -> Int {
  claim 0 <= result <= @size
  claim never panics

  @buckets.prefetch(bucket_of(hash, @bucket_count()))
  roughly = Int(hash.mul_high(u64(@size)))
  @rough_offsets.prefetch_near(roughly)
  roughly
}

// Returns the numbers of the names in a hash's bucket.
pub inline fn Dictionary.candidates(self, hash: u64) -> Span {
  claim result == @candidates_for(hash)
  claim never panics

  @buckets.span_at(bucket_of(hash, @bucket_count()))
}

pub inline fn Dictionary.prefetch_names(self, numbers: Span) {
  claim never panics

  @offsets.prefetch(numbers.start)
  @offsets.prefetch(numbers.end)
  text = Span { start: @rough_offsets.guess(numbers.start), end: @rough_offsets.guess(numbers.end) }
  text.widened(8).prefetch_in(@text)
}

pub inline fn Dictionary.number_among(self, candidates: Span, name: [u8]) -> Int? {
  spec is_sound = @is_sound() and candidates == @candidates_for(hashed(name))
  claim if result is some(number) { 0 <= number < @size and @spelling(number) == name }
  claim if result is none and is_sound { @lacks(name) }

  proof if is_sound { @bucket_has_names(hashed(name)) }
  prove every number in 0..@size {
    if is_sound and @spelling(number) == name { candidates.start <= number < candidates.end }
  } by {
    @name_is_in_place(number)
  }

  var start = candidates.start, end = candidates.end
  if candidates.size() > 4 * names_per_bucket {
    start = candidates.partition_point(number => @bytes(number).less(name))
    prove every number in 0..@size {
      if is_sound and @spelling(number) == name { number == start }
    } by {
      if number < start - 1 { @bucket_is_sorted(hashed(name), number, start - 1) }
      if number > start { @bucket_is_sorted(hashed(name), start, number) }
    }

    end = min(start + 1, end)
  }

  for number in start..end {
    if is_same_name(@bytes(number), name) { return number }
  }

  none
}

// Returns the `size_bit`s of a few hundred of the names.
pub fn Dictionary.common_sizes(self) -> u64 {
  var sizes = u64(0)
  for number in 0..min(@size, 256) {
    if (@offsets.get(number), @offsets.get(number + 1)) is (some(start), some(end)) {
      sizes |= size_bit(end - start)
    }
  }

  sizes
}

// A set of sizes is a word, in which sizes that are 64 apart share a bit.
pub inline fn size_bit(size: Int) -> u64 { u64(1) << (size & 63) }

inline fn Dictionary.bytes(self, number: Int) -> [u8] {
  claim 0 <= number < @size and result == @spelling(number)

  proof if @is_sound() and 0 <= number < @size { @name_is_text(number) }
  span = @offsets.span_at(number)
  @text.bytes[span.start..span.end]
}

// This is part of the format. With any other hash, saved images would be refused or misread.
pub fn saved_hash(name: [u8]) -> u64 {
  claim result == hashed(name)
  claim never panics

  xxh.xxh64(name)
}

inline fn Dictionary.bucket_count(self) -> Size { @buckets.size - 1 }

// This is part of the format too. Buckets are in the order of their hashes.
pub inline fn bucket_of(hash: u64, bucket_count: Size) -> Int {
  Int(hash.mul_high(u64(bucket_count)))
}

// Returns how many buckets are about as much work to write or to check as a part's facts.
pub inline fn buckets_per_part(part_size: PartSize) -> Int {
  part_size.ceil_div(names_per_bucket * work_per_name)
}
