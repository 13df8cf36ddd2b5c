// Gives each distinct name an id as it's first seen. Ids only last until the image is made, so
// nothing that's saved depends on this module's hash.

import ./name_list { NameList, is_same_name }

// A name that has no room this many rows from its home goes in a Map, so that names that were
// chosen to collide can't make each other slow.
const max_probes = 16

// How many lookups are in flight at once.
const group_size = 64

// A row fills a cache line. It has the hashes of its slots, and then their ids. The slots are
// filled in order, and searched all at once.
const slots_per_row = 8
const row_size = 2 * slots_per_row

pub type NameTable {
  pub readonly names: NameList,
  rows: List<u32>,
  crowded_out: Map<List<u8>, u32>,
}
  claim every name, id in @crowded_out { @names.has_at(id, name) }

// No name has this hash.
const free: u32 = 0

// A builder has fewer names than this, so it's no name's id.
pub const no_id: u32 = 0xffff_ffff

pub fn NameTable.new() -> NameTable {
  NameTable { names: NameList.new(), rows: List.filled(row_size, free), crowded_out: Map() }
}

pub fn NameTable.into_names(take self) -> NameList { take @names }

// Returns a name's id, and adds the name if it's new.
pub inline fn NameTable.id(edit self, name: [u8], hash: u32) -> u32 {
  require hash != free
  claim @names.has_at(result, name) and (old @names).list().is_prefix_of(@names.list())

  known = @find(hash, id => is_same_name(@names.at(id), name))
  if known != no_id { return known }
  if not @crowded_out.is_empty() and @crowded_out.get(name) is some(id) { return id }

  new_id = u32(@names.count())
  @names.push(name)
  if @names.count() * 8 > @rows.size * 3 { @grow() }  // That's three slots in four.
  @place(hash, new_id)
  new_id
}

inline fn NameTable.place(edit self, hash: u32, id: u32) {
  for probe in 0..max_probes {
    row = @row_of(hash, probe)
    free_slots = slots_with(@rows[row..row + row_size], free)
    if free_slots != 0 {
      @rows[row + free_slots.trailing_zeros()] = hash
      @rows[row + free_slots.trailing_zeros() + slots_per_row] = id
      return
    }
  }

  @crowd_out(id)
}

fn NameTable.crowd_out(edit self, id: u32) { @crowded_out[@names.at(id)] = id }

// Rows are in the order of their hashes, so this goes through both tables from start to end.
simd fn NameTable.grow(edit self) {
  earlier = replace(edit @rows, List.filled(@rows.size * 2, free))
  for part in earlier.chunks(group_size * row_size) {
    // A row that was just written is slow to read, so the rows take turns.
    var used = [u32(0); group_size * slots_per_row], used_count = 0
    for slot in 0..slots_per_row {
      for at in slot..part.size by row_size {
        used[used_count] = u32(at)
        used_count += Int(part[at] != free)
      }
    }

    for at in used[..used_count] { @place(part[at], part[at + slots_per_row]) }
  }
}

// Looks up many names without changing the table, so several cores can do it at once. An id may be
// `no_id` even though the table has the name, so pass those names to `id`.
pub simd fn NameTable.find_each(self, wanted: NameList, hashes: [u32], edit ids: [u32]) {
  claim every i in 0..ids.size { @is_id_or_missing(ids[i], wanted, i) }

  for start in 0..ids.size by group_size {
    end = min(start + group_size, ids.size)
    for i in start..end { @prefetch(hashes[i]) }
    for i in start..end {
      ids[i] = @find(hashes[i], _ => true)
      if ids[i] != no_id { @names.prefetch_start(ids[i]) }
    }

    for id in ids[start..end] {
      if id != no_id { @names.prefetch_text(id) }
    }

    for i in start..end {
      invariant every done in 0..i { @is_id_or_missing(ids[done], wanted, done) }

      if ids[i] != no_id and not is_same_name(@names.at(ids[i]), wanted.at(i)) { ids[i] = no_id }
    }
  }
}

pub spec fn NameTable.is_id_or_missing(self, id: u32, wanted: NameList, i: Int) -> Bool {
  id == no_id or 0 <= i < wanted.list().size and @names.has_at(id, wanted.list()[i])
}

pub inline fn NameTable.prefetch(self, hash: u32) {
  @rows.prefetch(@row_of(hash, 0))
  @rows.prefetch(@row_of(hash, 0) + row_size - 1)
}

// Returns the first id that has this hash and passes a test, or `no_id`.
inline fn NameTable.find(self, hash: u32, is_wanted: fn(u32) -> Bool) -> u32 {
  for probe in 0..max_probes {
    start = @row_of(hash, probe)
    row = @rows[start..start + row_size]
    var slots = slots_with(row, hash)
    while slots != 0 {
      id = row[slots_per_row + slots.trailing_zeros()]
      if is_wanted(id) { return id }
      slots &= slots - 1
    }

    if row[slots_per_row - 1] == free { break }
  }

  no_id
}

inline fn NameTable.row_of(self, hash: u32, probe: Int) -> Int {
  (Int((u64(hash) << 32).mul_high(u64(@rows.size))) + probe * row_size) & (@rows.size - row_size)
}

// Returns a bit for each slot that has the hash.
inline fn slots_with(row: [u32], hash: u32) -> u32 {
  require row.size == row_size

  var slots = u32(0)
  for slot in 0..slots_per_row {
    slots |= if row[slot] == hash { u32(1) << slot } else { 0 }
  }

  slots
}

// Reads overlapping words, so that names of 16 to 48 bytes all take the same path. The hash is
// odd, and so is never `free`. Unlike `dictionary.saved_hash`, it can change without breaking an
// image.
pub inline fn quick_hash(name: [u8]) -> u32 {
  size = name.size
  var state = u64(size) *% 0x9e37_79b9_7f4a_7c15
  if size >= 16 {
    var at = 0
    while size - at > 48 {
      state = stir(state, name.load_le64(at), name.load_le64(at + 8))
      at += 16
    }

    middle = ((at + size) >> 1) - 8
    state = stir(state, name.load_le64(at), name.load_le64(at + 8))
      ^ stir(state, name.load_le64(middle), name.load_le64(middle + 8)).rotate_left(21)
      ^ stir(state, name.load_le64(size - 16), name.load_le64(size - 8)).rotate_left(42)
  } else if size >= 8 {
    state = stir(state, name.load_le64(0), name.load_le64(size - 8))
  } else {
    state = stir(state, name.load_le64_padded(), 0)
  }

  u32((state *% 0x9e37_79b9_7f4a_7c15) >> 32) | 1
}

inline fn stir(state: u64, first: u64, second: u64) -> u64 {
  a = first ^ 0xa076_1d64_78bd_642f
  b = second ^ state ^ 0xe703_7ed1_a0b4_28db
  (a *% b) ^ a.mul_high(b)
}
