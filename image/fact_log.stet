// The facts that a builder has been given, as ids. Facts that came in a row with the same subject
// are a *run*, which has its subject once. Each fact's relation and object share a word of as few
// bytes as the ids needed at the time.

import ./groups { Groups }

// The most facts in one call of `append`, and so in one run.
pub const max_run_size = 4096

// These let the last word be read and written as 64 bits.
const spare_bytes = 8

pub type FactLog {
  pub readonly fact_count: Size,
  subjects: List<u32>,
  runs: List<Run>,
  words: List<u8>,
}

// From the top: the run's first byte, and then 13 bits for its size, 6 for how many bits an object
// has, and 4 for how many bytes a word has.
pub data Run { fields: u64 = 0 }

pub inline fn Run.size(self) -> Int { Int((@fields >> 10) & 0x1fff) }
inline fn Run.start(self) -> Int { Int(@fields >> 23) }
inline fn Run.object_bits(self) -> Int { Int((@fields >> 4) & 63) }
inline fn Run.word_size(self) -> Int { Int(@fields & 15) }

pub fn FactLog.new() -> FactLog {
  FactLog { fact_count: 0, subjects: [], runs: [], words: List.filled(spare_bytes, 0) }
}

// Appends a run for each subject. `run_starts` says which of the facts each begins with.
pub fn FactLog.append(
  edit self,
  subjects: [u32],
  run_starts: [u32],
  relations: [u32],
  objects: [u32],
) {
  require subjects.size == run_starts.size, relations.size == objects.size <= max_run_size

  object_bits = width_of(objects)
  word_size = (width_of(relations) + object_bits).ceil_div(8)
  start = @words.size - spare_bytes
  @words.grow_by(objects.size * word_size, 0)
  edit words = @words[start..]
  for i, object in objects {
    words.store_le64(i * word_size, (u64(relations[i]) << object_bits) | u64(object))
  }

  @fact_count += objects.size
  @subjects.extend(subjects)
  for i, first in run_starts {
    end = if i + 1 < run_starts.size { Int(run_starts[i + 1]) } else { objects.size }
    first_byte = start + first * word_size
    @runs.push(Run {
      fields: u64((first_byte << 23) | ((end - first) << 10) | (object_bits << 4) | word_size),
    })
  }
}

fn width_of(ids: [u32]) -> Int {
  var any = u32(0)
  for id in ids { any |= id }
  any.bit_width()
}

// Removes the runs, and groups them by the numbers of their subjects. Their facts can still be
// read.
pub fn FactLog.take_runs(edit self, subject_count: Size, numbers: [u32]) -> Groups<Run> {
  var subjects = @subjects.take()
  for edit subject in subjects { subject = numbers[subject] }
  groups.of_items(subject_count, @runs.take(), subjects)
}

pub inline fn FactLog.prefetch(self, run: Run) {
  @words.prefetch(run.start())
  @words.prefetch(run.start() + run.size() * run.word_size())
}

// Visits the relation and the object of each fact in a run.
pub inline fn FactLog.each_fact(self, run: Run, visit: fn(Int, Int)) {
  object_mask = (u64(1) << run.object_bits()) - 1
  word_mask = if run.word_size() >= 8 {
    u64.max_value()
  } else {
    (u64(1) << (run.word_size() * 8)) - 1
  }

  for i in 0..run.size() {
    word = @words.load_le64(run.start() + i * run.word_size()) & word_mask
    visit(Int(word >> run.object_bits()), Int(word & object_mask))
  }
}
