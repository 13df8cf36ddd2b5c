// Why one load gives several numbers, and why they can all be compared at once.

part of packed

pub proof fn Packed.steps_up(self, end: Int, i: Int, j: Int) {
  require @is_staircase(end), 0 <= i <= j < @size
  claim @item(i) <= @item(j) <= end

  prove every k in i..j + 1 { @item(i) <= @item(k) }
  prove every k in j..@size { @item(j) <= @item(k) }
}

spec fn field(word: u64, width: Width, k: Int) -> u64 {
  require 0 <= k * width < 64

  (word >> (k * width)) & ((u64(1) << width) - 1)
}

spec fn Packed.load(self, i: Int) -> u64 {
  require 0 <= i < @size

  @bytes.load_le64((i * @width) >> 3) >> ((i * @width) & 7)
}

proof fn Packed.load_has_item(self, i: Int, k: Int) {
  require 0 <= i, 0 <= k < @per_load, i + k < @size
  claim field(@load(i), @width, k) == @item(i + k)

  bits.load_is_window(@bytes, (i * @width) >> 3, (i * @width) & 7)
  bits.load_is_window(@bytes, ((i + k) * @width) >> 3, ((i + k) * @width) & 7)
  bits.windows_agree(@load(i), @load(i + k), @bytes, i * @width, k * @width, @width)
}

proof fn repeats_in_fields(number: u64, width: Width, k: Int) {
  require number < u64(1) << width, 0 <= k < max_width / width, 0 <= k * width < 64
  claim field(number *% low_bits_by_width[width], width, k) == number
}

proof fn same_fields_cancel(a: u64, b: u64, width: Width, k: Int) {
  require 0 <= k * width < 64
  claim (field(a ^ b, width, k) == 0) == (field(a, width, k) == field(b, width, k))

  shift = k * width
  prove (a ^ b) >> shift == (a >> shift) ^ (b >> shift)
}

// The field with the first top bit that's borrowed.
spec fn first_borrow(word: u64, width: Width) -> Int? {
  opaque

  claim if result is some(k) { 0 <= k < max_width / width } by { cases width }

  low_bits = low_bits_by_width[width]
  top_bits = low_bits <<% (width - 1)
  borrowed = (word -% low_bits) & ~word & top_bits
  if borrowed == 0 { none } else { ((borrowed - 1) & ~borrowed & top_bits).count_ones() }
}

proof fn borrow_finds_first_zero(word: u64, width: Width, k: Int) {
  require 0 <= k < max_width / width, 0 <= k * width < 64
  claim if field(word, width, k) == 0 { first_borrow(word, width) is some(first) and first <= k }
  claim if first_borrow(word, width) == k { field(word, width, k) == 0 }

  low_bits = low_bits_by_width[width]
  top_bits = low_bits <<% (width - 1)
  borrowed = (word -% low_bits) & ~word & top_bits
  count = ((borrowed -% 1) & ~borrowed & top_bits).count_ones()
  prove if borrowed != 0 and count == k { field(word, width, k) == 0 }
}

proof fn Packed.comparing_finds_first(self, i: Int, k: Int, number: u64) {
  require 0 <= i, 0 <= k < @per_load, i + k < @size, number <= @mask

  differences = @load(i) ^ (number *% @low_bits)
  claim if @item(i + k) == number {
    first_borrow(differences, @width) is some(first) and first <= k
  }

  claim if first_borrow(differences, @width) == k { @item(i + k) == number }

  @load_has_item(i, k)
  repeats_in_fields(number, @width, k)
  same_fields_cancel(@load(i), number *% @low_bits, @width, k)
  borrow_finds_first_zero(differences, @width, k)
}
