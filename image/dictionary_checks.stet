// What `open` checks of a dictionary, before a lookup may rely on it.

part of dictionary

// Refuses a dictionary unless each name can be read, and is where a lookup would find it. Returns
// the `size_bit`s of all its names.
pub fn Dictionary.check(self, part_size: PartSize = parts.usual_size) -> ignorable u64
    fails Damaged {
  claim if succeeds { @is_sound() and @has_sizes_in(result) }
  claim never panics

  insist(@buckets.rises_to(@size) and @offsets.rises_to(@text.size))
  cuts = parts.cuts(@bucket_count(), buckets_per_part(part_size))

  // With `parallel.filled_by`, a caller's release can't prove what `check_buckets` requires.
  var found = List.filled(cuts.size - 1, u64(0))
  parallel.each_index(found.size, k => { found[k] = @check_buckets(cuts[k], cuts[k + 1]) })
  prove every k in 0..found.size {
    every number in @buckets.item(cuts[k])..@buckets.item(cuts[k + 1]) {
      @is_checked(number, found[k])
    }
  }

  var sizes = u64(0)
  for k, more in found {
    invariant every number in 0..@buckets.item(cuts[k]) { @is_checked(number, sizes) }

    prove every number in 0..@buckets.item(cuts[k + 1]) { @is_checked(number, sizes | more) } by {
      @stays_checked(number, sizes, more)
    }

    sizes |= more
  }

  proof @all_are_checked(sizes)
  sizes
}

simd fn Dictionary.check_buckets(self, start: Int, end: Int) -> u64 fails Damaged {
  proved require @buckets.is_staircase(@size), @offsets.is_staircase(@text.size)
  proved require 0 <= start <= end < @buckets.size
  claim if succeeds {
    every number in @buckets.item(start)..@buckets.item(end) { @is_checked(number, result) }
  }

  claim never panics

  proof @buckets.steps_up(@size, start, end)
  var sizes = u64(0), before = Span { start: 0, end: 0 }
  for number in @buckets.at(start)..@buckets.at(end) {
    invariant 0 <= before.start <= before.end <= @text.size
    invariant number == @buckets.item(start) or before == @span_of(number - 1)
    invariant every done in @buckets.item(start)..number { @is_checked(done, sizes) }

    proof @offsets.steps_up(@text.size, number, number + 1)
    span = @offsets.span_at(number)
    bucket = @candidates(saved_hash(@text.bytes[span.start..span.end]))
    insist(@text.is_boundary(span.start) and bucket.start <= number < bucket.end)
    insist((number == bucket.start) | is_before(@text, before, span))

    // A part's first name is the first of its bucket too.
    spec home = @home_of(hashed(@spelling(number)))
    proof if home < start {
      @buckets.steps_up(@size, home + 1, start)
    } else {
      @buckets.steps_up(@size, start, home)
    }

    prove @is_in_place(number)
    prove @is_checked(number, size_bit(span.size()))
    prove every done in @buckets.item(start)..number + 1 {
      @is_checked(done, sizes | size_bit(span.size()))
    } by {
      @stays_checked(done, sizes, size_bit(span.size()))
    }

    sizes |= size_bit(span.size())
    before = span
  }

  sizes
}

// `other_sizes` is what the other's check returned. Names are in the order of their hashes, so this
// reads both from start to end.
pub fn Dictionary.overlaps(self, other: Dictionary, other_sizes: u64, part_size: PartSize) -> Bool {
  proved require @is_sound(), other.is_sound(), other.has_sizes_in(other_sizes)
  claim result or every number in 0..@size { other.lacks(@spelling(number)) }
  claim never panics

  cuts = parts.cuts(@size, part_size)
  found =
    parallel.filled_by(cuts.size - 1, k => @overlaps_in(other, other_sizes, cuts[k], cuts[k + 1]))
  prove every number in 0..@size { found.has(true) or other.lacks(@spelling(number)) } by {
    k = parts.part_with(cuts, number)
    prove found[k] or other.lacks(@spelling(number))
  }

  found.has(true)
}

fn Dictionary.overlaps_in(self, other: Dictionary, other_sizes: u64, start: Int, end: Int) -> Bool {
  proved require @is_sound(), other.is_sound(), other.has_sizes_in(other_sizes)
  proved require 0 <= start <= end <= @size
  claim result or every number in start..end { other.lacks(@spelling(number)) }
  claim never panics

  for number in start..end {
    invariant every done in start..number { other.lacks(@spelling(done)) }

    name = @name(number)
    proof unfold has_size(other_sizes, name.size)
    if other_sizes & size_bit(name.size) != 0 and other.number(name) is not none { return true }
  }

  false
}
