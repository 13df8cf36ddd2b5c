// A small dictionary's names, ready to lend and quick to find. Nearly every query and every answer
// has a relation, and most stores have few.

import ./damage { Damaged }
import ./dictionary { Dictionary }
import ./name_list { is_same_name }
import ./name_table { quick_hash }

// A larger dictionary isn't cached at all.
const max_names = 4096
const slots_per_name = 8

// A slot has the number of one name that hashes to it. Any others have to be found the long way.
pub type NameCache { names: List<Str>, slots: List<u16> }
  claim every number in @slots { number < @names.size }

pub spec fn NameCache.is_copy_of(self, source: Dictionary) -> Bool {
  @names.size <= source.size
    and every number in 0..@names.size { @names[number] == source.spelling(number) }
}

pub fn NameCache.new(source: Dictionary) -> NameCache fails Damaged {
  claim if succeeds { result.is_copy_of(source) }

  if source.size > max_names { return NameCache { names: [], slots: [] } }
  names = source.all_names() else fail :malformed
  var slots = List.filled(source.size * slots_per_name, u16(0))
  for number, name in names.first_items(max_names) {
    at = slot_of(name, slots.size)
    if edit slots.get(at) is some(slot) { slot = u16(number) }
  }

  NameCache { names, slots }
}

// This and `number` return none if the name isn't cached, so then ask the dictionary.
pub inline fn NameCache.name(self, number: Int) -> Str? { @names.get(number) }

pub inline fn NameCache.number(self, name: Str) -> u32? {
  claim never panics

  number = try @slots.get(slot_of(name, @slots.size))
  if is_same_name(@names[number], name) { u32(number) } else { none }
}

inline fn slot_of(name: Str, slot_count: Size) -> Int {
  Int.wrap((u64(quick_hash(name)) << 32).mul_high(u64(slot_count)))
}
