// A set of names, numbered from 0. A name is stored whole, so that it can be lent without a copy.
//
//   packed    the number of the first name in each bucket, and then the number of names
//   packed    where each name starts in the text, and then where the last one ends
//   varint    the size of the text
//   the rest  the text, which is the names end to end, in UTF-8
//
// A name's hash picks its bucket, so finding it touches a few cache lines however many there are.
// Each bucket is sorted, so names that were chosen to collide only cost a binary search.

part proofs/dictionary

import cursor { Cursor }
import leb128
import parallel
import xxh
import ./damage { Damaged, insist }
import ./groups { Groups }
import ./name_list { NameList, copy_name, is_before, is_same_name }
import ./bit_string { BitString, Width }
import ./parts { PartSize }
import ./packed { Packed }
import ./ramp { Ramp }
import ./span { Span }

const names_per_bucket = 4

pub type Dictionary {
  pub readonly size: Size,
  buckets: Packed,
  offsets: Packed,
  text: Str,
  rough_offsets: Ramp,
}
  claim @size == @offsets.size - 1 and @buckets.size >= 2

// The name that has a number.
pub spec fn Dictionary.spelling(self, number: Int) -> [u8] { @spelling_at(@span_of(number)) }

pub spec fn Dictionary.spelling_at(self, span: Span) -> [u8] {
  if 0 <= span.start <= span.end <= @text.size { @text.bytes[span.start..span.end] } else { [] }
}

pub spec fn Dictionary.span_of(self, number: Int) -> Span {
  Span { start: @offsets.item(number), end: @offsets.item(number + 1) }
}

pub spec fn Dictionary.is_text(self, span: Span) -> Bool {
  0 <= span.start <= span.end <= @text.size
    and @text.is_boundary(span.start)
    and @text.is_boundary(span.end)
}

pub spec fn Dictionary.lacks(self, name: [u8]) -> Bool {
  every number in 0..@size { @spelling(number) != name }
}

// The numbers of the names in a hash's bucket.
pub spec fn Dictionary.candidates_for(self, hash: u64) -> Span {
  Span { start: @buckets.item(@home_of(hash)), end: @buckets.item(@home_of(hash) + 1) }
}

pub spec fn hashed(name: [u8]) -> u64 {
  opaque

  xxh.xxh64_spec(name, 0)
}

pub spec fn Dictionary.is_sound(self) -> Bool {
  @buckets.is_staircase(@size) and @offsets.is_staircase(@text.size) and @has_names_in_place()
}

// Whether a set of sizes has those of all the names.
pub spec fn Dictionary.has_sizes_in(self, sizes: u64) -> Bool {
  every number in 0..@size { has_size(sizes, @spelling(number).size) }
}

pub spec fn has_size(sizes: u64, size: Int) -> Bool {
  opaque

  sizes & (u64(1) << (size & 63)) != 0
}

// Appends a dictionary of the names at some positions of a list, which have to be distinct. Returns
// those positions in the order of the numbers that the names were given.
pub fn put(edit out: List<u8>, names: NameList, members: [u32], part_size: PartSize) -> List<u32> {
  bucket_count = members.size / names_per_bucket + 1
  var buckets = group_by_bucket(names, members, bucket_count, part_size)
  packed.put(edit out, buckets.starts.size, i => buckets.starts[i])

  cuts = parts.cuts(bucket_count, part_size.ceil_div(16))
  var text_cuts: List<Int> = [0]
  for k, size in parallel.filled_by(cuts.size - 1, k => {
    buckets.items[buckets.starts[cuts[k]]..buckets.starts[cuts[k + 1]]].sum(i => names.size_at(i))
  }) {
    text_cuts.push(text_cuts[k] + size)
  }

  // The offsets come before the text, but aren't known until it's written.
  text_size = text_cuts[cuts.size - 1]
  width = packed.width_for(text_size)
  offsets_at = out.size
  out.grow_by(packed.full_size(members.size + 1, width), 0)
  leb128.put(edit out, u64(text_size))
  text_at = out.size
  out.grow_by(text_size, 0)

  var offset_bits = bit_string.of_numbers(1, width, _ => 0)
  written = parallel.map_parts(edit out[text_at..], text_cuts, (k, edit text) => {
    write_part(
      edit text,
      text_cuts[k],
      width,
      names,
      buckets.starts[cuts[k]..=cuts[k + 1]],
      buckets.items,
    )
  })

  var order = take buckets.items
  order.clear()
  for part in take written {
    order.extend(part.order)
    offset_bits.append(part.ends)
  }

  var offsets = List<u8>()
  packed.put_bits(edit offsets, width, offset_bits)
  out[offsets_at..offsets_at + offsets.size].copy_from(offsets)
  order
}

fn group_by_bucket(
  names: NameList,
  members: [u32],
  bucket_count: Size,
  part_size: PartSize,
) -> Groups<u32> {
  var homes = List.filled(members.size, u32(0))
  homes.parallel_chunks(part_size, (start, edit chunk) => {
    for i in 0..chunk.size {
      chunk[i] = u32(bucket_of(saved_hash(names.at(members[start + i])), bucket_count))
    }
  })

  groups.of_items(bucket_count, members, homes)
}

// Some buckets' names, as their positions in the list and where each ends in the text.
data Part { order: List<u32>, ends: BitString }

// Sorts some buckets, and writes their names to their own part of the text.
fn write_part(
  edit text: [u8],
  text_start: Int,
  width: Width,
  names: NameList,
  starts: [u32],
  members: [u32],
) -> Part {
  first = Int(starts[0])
  var order = copy members[first..starts[starts.size - 1]], ends = List<u64>(), at = 0
  for bucket in 1..starts.size {
    start = starts[bucket - 1] - first
    end = starts[bucket] - first
    for i in start..end {
      if i + 32 < order.size { names.prefetch_start(order[i + 32]) }
      if i + 16 < order.size { names.prefetch_text(order[i + 16]) }
    }

    names.sort(edit order[start..end])
    for i in order[start..end] {
      name = names.at(i)
      copy_name(edit text[at..at + name.size], name)
      at += name.size
      ends.push(u64(text_start + at))
    }
  }

  Part { order, ends: bit_string.of_numbers(ends.size, width, i => ends[i]) }
}

pub fn read(edit input: Cursor) -> Dictionary {
  claim never panics

  buckets = packed.read(edit input)
  offsets = packed.read(edit input)
  text = input.length_prefixed().utf8() else fail Damaged.malformed
  insist(buckets.size >= 2 and offsets.size >= 1)
  size = offsets.size - 1
  rough_offsets = Ramp.new(size, 7, number => offsets.get(number) else fail Damaged.malformed)
  Dictionary { size, buckets, offsets, text, rough_offsets }
}

// Refuses a dictionary unless each name can be read, and is where a lookup would find it. Returns
// the `size_bit`s of all its names.
pub fn Dictionary.check(self, part_size: PartSize = parts.usual_size) -> ignorable u64
    fails Damaged {
  claim if succeeds { @is_sound() and @has_sizes_in(result) }
  claim never panics

  insist(@buckets.rises_to(@size) and @offsets.rises_to(@text.size))
  cuts = parts.cuts(@bucket_count(), part_size.ceil_div(16))

  // With `parallel.filled_by`, a caller's release can't prove what `check_buckets` requires.
  var found = List.filled(cuts.size - 1, u64(0))
  parallel.each_index(found.size, k => { found[k] = @check_buckets(cuts[k], cuts[k + 1]) })
  prove every k in 0..found.size {
    every number in @buckets.item(cuts[k])..@buckets.item(cuts[k + 1]) {
      @is_checked(number, found[k])
    }
  }

  var sizes = u64(0)
  for k, more in found {
    invariant every number in 0..@buckets.item(cuts[k]) { @is_checked(number, sizes) }

    prove every number in 0..@buckets.item(cuts[k + 1]) { @is_checked(number, sizes | more) } by {
      @stays_checked(number, sizes, more)
    }

    sizes |= more
  }

  proof @all_are_checked(sizes)
  sizes
}

simd fn Dictionary.check_buckets(self, start: Int, end: Int) -> u64 fails Damaged {
  proved require @buckets.is_staircase(@size), @offsets.is_staircase(@text.size)
  proved require 0 <= start <= end < @buckets.size
  claim if succeeds {
    every number in @buckets.item(start)..@buckets.item(end) { @is_checked(number, result) }
  }

  claim never panics

  proof @buckets.steps_up(@size, start, end)
  var sizes = u64(0), before = Span { start: 0, end: 0 }
  for number in @buckets.at(start)..@buckets.at(end) {
    invariant 0 <= before.start <= before.end <= @text.size
    invariant number == @buckets.item(start) or before == @span_of(number - 1)
    invariant every done in @buckets.item(start)..number { @is_checked(done, sizes) }

    proof @offsets.steps_up(@text.size, number, number + 1)
    span = @offsets.span_at(number)
    bucket = @candidates(saved_hash(@text.bytes[span.start..span.end]))
    insist(@text.is_boundary(span.start) and bucket.start <= number < bucket.end)
    insist((number == bucket.start) | is_before(@text, before, span))

    // A part's first name is the first of its bucket too.
    spec home = @home_of(hashed(@spelling(number)))
    proof if home < start {
      @buckets.steps_up(@size, home + 1, start)
    } else {
      @buckets.steps_up(@size, start, home)
    }

    prove @is_in_place(number)
    prove @is_checked(number, size_bit(span.size()))
    prove every done in @buckets.item(start)..number + 1 {
      @is_checked(done, sizes | size_bit(span.size()))
    } by {
      @stays_checked(done, sizes, size_bit(span.size()))
    }

    sizes |= size_bit(span.size())
    before = span
  }

  sizes
}

// `other_sizes` is what the other's check returned. Names are in the order of their hashes, so this
// reads both from start to end.
pub fn Dictionary.overlaps(self, other: Dictionary, other_sizes: u64, part_size: PartSize) -> Bool {
  proved require @is_sound(), other.is_sound(), other.has_sizes_in(other_sizes)
  claim result or every number in 0..@size { other.lacks(@spelling(number)) }
  claim never panics

  cuts = parts.cuts(@size, part_size)
  found =
    parallel.filled_by(cuts.size - 1, k => @overlaps_in(other, other_sizes, cuts[k], cuts[k + 1]))
  prove every number in 0..@size { found.has(true) or other.lacks(@spelling(number)) } by {
    k = parts.part_with(cuts, number)
    prove found[k] or other.lacks(@spelling(number))
  }

  found.has(true)
}

fn Dictionary.overlaps_in(self, other: Dictionary, other_sizes: u64, start: Int, end: Int) -> Bool {
  proved require @is_sound(), other.is_sound(), other.has_sizes_in(other_sizes)
  proved require 0 <= start <= end <= @size
  claim result or every number in start..end { other.lacks(@spelling(number)) }
  claim never panics

  for number in start..end {
    invariant every done in start..number { other.lacks(@spelling(done)) }

    name = @name(number)
    proof unfold has_size(other_sizes, name.size)
    if other_sizes & size_bit(name.size) != 0 and other.number(name) is not none { return true }
  }

  false
}

pub inline fn Dictionary.name(self, number: Int) -> Str {
  claim result == @spelling(number)

  proof if @is_sound() and 0 <= number < @size { @name_is_text(number) }
  span = @offsets.span_at(number)
  @text[span.start..span.end]
}

pub inline fn Dictionary.prefetch_offset(self, number: Int) { @offsets.prefetch(number) }

pub inline fn Dictionary.prefetch_name(self, number: Int) {
  claim never panics

  @offsets.prefetch(number)
  start = @rough_offsets.guess(number)
  @text.bytes.prefetch(start - 8)
  @text.bytes.prefetch(start + 48)
}

// Returns where a name is in the text, and starts to fetch it.
pub inline fn Dictionary.locate(self, number: Int) -> Span {
  claim result == @span_of(number)

  span = @offsets.span_at(number)
  @text.bytes.prefetch(span.start)
  @text.bytes.prefetch(span.end)  // Slicing a name reads the byte after it too.
  span
}

pub inline fn Dictionary.name_at(self, span: Span) -> Str {
  claim result == @spelling_at(span)

  @text[span.start..span.end]
}

// Returns every name, or none if the offsets aren't sound.
pub fn Dictionary.all_names(self) -> List<Str>? {
  claim if result is some(names) {
    names.size == @size and every number in 0..@size { names[number] == @spelling(number) }
  }

  var names = List<Str>()
  for number in 0..@size {
    invariant names.size == number and every done in 0..number { names[done] == @spelling(done) }

    names.push(try @text.slice(try @offsets.get(number), try @offsets.get(number + 1)))
  }

  names
}

pub inline fn Dictionary.number(self, name: Str) -> Int? {
  claim if result is some(number) { 0 <= number < @size and @spelling(number) == name }
  claim if result is none and @is_sound() { @lacks(name) }

  @number_among(@candidates(saved_hash(name)), name)
}

// A lookup can also be made in steps, so that it waits for memory at the same time as other work.
// This first one returns roughly what the name's number will be.
pub inline fn Dictionary.prefetch_bucket(self, hash: u64) -> Int {
  claim 0 <= result <= @size
  claim never panics

  @buckets.prefetch(bucket_of(hash, @bucket_count()))
  roughly = Int(hash.mul_high(u64(@size)))
  @rough_offsets.prefetch_near(roughly)
  roughly
}

// Returns the numbers of the names in a hash's bucket.
pub inline fn Dictionary.candidates(self, hash: u64) -> Span {
  claim result == @candidates_for(hash)
  claim never panics

  @buckets.span_at(bucket_of(hash, @bucket_count()))
}

pub inline fn Dictionary.prefetch_names(self, numbers: Span) {
  claim never panics

  @offsets.prefetch(numbers.start)
  @offsets.prefetch(numbers.end)
  text = Span { start: @rough_offsets.guess(numbers.start), end: @rough_offsets.guess(numbers.end) }
  text.widened(8).prefetch_in(@text)
}

pub inline fn Dictionary.number_among(self, candidates: Span, name: [u8]) -> Int? {
  spec is_sound = @is_sound() and candidates == @candidates_for(hashed(name))
  claim if result is some(number) { 0 <= number < @size and @spelling(number) == name }
  claim if result is none and is_sound { @lacks(name) }

  proof if is_sound { @bucket_has_names(hashed(name)) }
  prove every number in 0..@size {
    if is_sound and @spelling(number) == name { candidates.start <= number < candidates.end }
  } by {
    @name_is_in_place(number)
  }

  var start = candidates.start, end = candidates.end
  if candidates.size() > 4 * names_per_bucket {
    start = candidates.partition_point(number => @bytes(number).less(name))
    prove every number in 0..@size {
      if is_sound and @spelling(number) == name { number == start }
    } by {
      if number < start - 1 { @bucket_is_sorted(hashed(name), number, start - 1) }
      if number > start { @bucket_is_sorted(hashed(name), start, number) }
    }

    end = min(start + 1, end)
  }

  for number in start..end {
    if is_same_name(@bytes(number), name) { return number }
  }

  none
}

// Returns the `size_bit`s of a few hundred of the names.
pub fn Dictionary.common_sizes(self) -> u64 {
  var sizes = u64(0)
  for number in 0..min(@size, 256) {
    if (@offsets.get(number), @offsets.get(number + 1)) is (some(start), some(end)) {
      sizes |= size_bit(end - start)
    }
  }

  sizes
}

// A set of sizes is a word, in which sizes that are 64 apart share a bit.
pub inline fn size_bit(size: Int) -> u64 { u64(1) << (size & 63) }

inline fn Dictionary.bytes(self, number: Int) -> [u8] {
  claim 0 <= number < @size and result == @spelling(number)

  proof if @is_sound() and 0 <= number < @size { @name_is_text(number) }
  span = @offsets.span_at(number)
  @text.bytes[span.start..span.end]
}

// This is part of the format. With any other hash, saved images would be refused or misread.
pub fn saved_hash(name: [u8]) -> u64 {
  claim result == hashed(name)
  claim never panics

  xxh.xxh64(name)
}

inline fn Dictionary.bucket_count(self) -> Size { @buckets.size - 1 }

// This is part of the format too. Buckets are in the order of their hashes.
inline fn bucket_of(hash: u64, bucket_count: Size) -> Int { Int(hash.mul_high(u64(bucket_count))) }
