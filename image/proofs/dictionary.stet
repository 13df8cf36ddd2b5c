// Why a sound dictionary has no name twice, and has each in the place where it's looked for.

part of dictionary

spec fn Dictionary.home_of(self, hash: u64) -> Int {
  opaque

  claim 0 <= result < @buckets.size - 1

  Int(hash.mul_high(u64(@buckets.size - 1)))
}

// Whether a name starts with a whole character, is in its bucket, and is in order there.
spec fn Dictionary.is_in_place(self, number: Int) -> Bool {
  bucket = @candidates_for(hashed(@spelling(number)))
  @offsets.item(number) <= @text.size
    and @text.is_boundary(@offsets.item(number))
    and bucket.start <= number < bucket.end
    and (number == bucket.start or @spelling(number - 1).less(@spelling(number)))
}

spec fn Dictionary.has_names_in_place(self) -> Bool {
  opaque

  every number in 0..@size { @is_in_place(number) }
}

proof fn Dictionary.name_is_in_place(self, number: Int) {
  require @is_sound(), 0 <= number < @size
  claim @is_in_place(number)
}

proof fn Dictionary.bucket_is_sorted(self, hash: u64, i: Int, j: Int) {
  require @is_sound(), @candidates_for(hash).start <= i < j < @candidates_for(hash).end
  claim @spelling(i).less(@spelling(j))
  decreases j

  home = @home_of(hash)
  own = @home_of(hashed(@spelling(j)))
  @buckets.steps_up(@size, home + 1, @buckets.size - 1)
  @name_is_in_place(j)
  if own > home {
    @buckets.steps_up(@size, home + 1, own)
  } else {
    @buckets.steps_up(@size, own, home)
  }

  if i < j - 1 { @bucket_is_sorted(hash, i, j - 1) }
}

pub proof fn Dictionary.names_differ(self, i: Int, j: Int) {
  require @is_sound(), 0 <= i < @size, 0 <= j < @size, i != j
  claim @spelling(i) != @spelling(j)

  @name_is_in_place(i)
  @name_is_in_place(j)
  if @spelling(i) == @spelling(j) {
    @bucket_is_sorted(hashed(@spelling(i)), min(i, j), max(i, j))
  }
}

// A name is a slice of the text, between whole characters.
pub proof fn Dictionary.name_is_text(self, number: Int) {
  require @is_sound(), 0 <= number < @size
  claim @is_text(@span_of(number))

  @name_is_in_place(number)
}

pub proof fn Dictionary.bucket_has_names(self, hash: u64) {
  require @is_sound()
  claim 0 <= @candidates_for(hash).start <= @candidates_for(hash).end <= @size

  @buckets.steps_up(@size, @home_of(hash), @home_of(hash) + 1)
}

spec fn Dictionary.is_checked(self, number: Int, sizes: u64) -> Bool {
  opaque

  @is_in_place(number) and has_size(sizes, @spelling(number).size)
}

proof fn Dictionary.stays_checked(self, number: Int, sizes: u64, more: u64) {
  require @is_checked(number, sizes) or @is_checked(number, more)
  claim @is_checked(number, sizes | more)
}

proof fn Dictionary.all_are_checked(self, sizes: u64) {
  require every number in 0..@size { @is_checked(number, sizes) }
  claim @has_names_in_place() and @has_sizes_in(sizes)

  prove every number in 0..@size {
    @is_in_place(number) and has_size(sizes, @spelling(number).size)
  } by {
    unfold @is_checked(number, sizes)
  }
}

pub proof fn shared_size(a: u64, b: u64, size: Int) {
  require has_size(a, size), has_size(b, size)
  claim a & b != 0
}
