// The facts that a builder has been given, as ids. Facts that came in a row with the same subject
// are a *run*, which has its subject once. Each fact's relation and object share a word of as few
// bytes as the ids needed at the time.

import ./groups { Groups }
import ./layers { Triple }

// The most facts in one call of `append`, and so in one run.
pub const max_run_size = 4096

// These let the last word be read and written as 64 bits.
const spare_bytes = 8

pub type FactLog {
  pub readonly fact_count: Size,
  subjects: List<u32>,
  runs: List<Run>,
  words: List<u8>,
  // What `append` was given. That the runs and the words read back as this is only tested.
  pub readonly facts: ProofOnly<List<Triple>>,
}
  claim @fact_count == @facts.size

// Whether each of some facts is in one run.
pub spec fn are_run_starts(starts: [u32], fact_count: Int) -> Bool {
  (if starts.size == 0 { fact_count == 0 } else { starts[0] == 0 })
    and (every k in 1..starts.size { starts[k - 1] < starts[k] })
    and every start in starts { start < fact_count }
}

// The last run that starts at or before a fact.
pub spec fn run_with(starts: [u32], fact: Int) -> Int {
  claim -1 <= result < starts.size
  claim if starts.size > 0 and starts[0] <= fact { result >= 0 }

  last = starts.last() else return -1
  if last <= fact { starts.size - 1 } else { run_with(starts[..starts.size - 1], fact) }
}

pub spec fn facts_of(
  subjects: [u32],
  run_starts: [u32],
  relations: [u32],
  objects: [u32],
) -> [Triple] {
  opaque

  claim result.size == objects.size
  claim every i in 0..result.size {
    result[i] == fact_of(subjects, run_starts, relations, objects, i)
  }

  range_list(0, objects.size).map(i => fact_of(subjects, run_starts, relations, objects, i))
}

spec fn fact_of(
  subjects: [u32],
  run_starts: [u32],
  relations: [u32],
  objects: [u32],
  i: Int,
) -> Triple {
  Triple {
    subject: subjects.get(run_with(run_starts, i)) else 0,
    relation: relations.get(i) else 0,
    object: objects.get(i) else 0,
  }
}

// From the top: the run's first byte, and then 13 bits for its size, 6 for how many bits an object
// has, and 4 for how many bytes a word has.
pub data Run { fields: u64 = 0 }

pub inline fn Run.size(self) -> Int { Int((@fields >> 10) & 0x1fff) }
inline fn Run.start(self) -> Int { Int(@fields >> 23) }
inline fn Run.object_bits(self) -> Int { Int((@fields >> 4) & 63) }
inline fn Run.word_size(self) -> Int { Int(@fields & 15) }

pub fn FactLog.new() -> FactLog {
  FactLog {
    fact_count: 0,
    subjects: [],
    runs: [],
    words: List.filled(spare_bytes, 0),
    facts: proof_only([]),
  }
}

// Appends a run for each subject. `run_starts` says which of the facts each begins with.
pub fn FactLog.append(
  edit self,
  subjects: [u32],
  run_starts: [u32],
  relations: [u32],
  objects: [u32],
) {
  require subjects.size == run_starts.size, relations.size == objects.size <= max_run_size
  proved require are_run_starts(run_starts, objects.size)
  claim @facts == old @facts + facts_of(subjects, run_starts, relations, objects)

  object_bits = width_of(objects)
  word_size = (width_of(relations) + object_bits).ceil_div(8)
  start = @words.size - spare_bytes
  @words.grow_by(objects.size * word_size, 0)
  edit words = @words[start..]
  for i, object in objects {
    words.store_le64(i * word_size, (u64(relations[i]) << object_bits) | u64(object))
  }

  @fact_count += objects.size
  @facts = proof_only(@facts + facts_of(subjects, run_starts, relations, objects))
  @subjects.extend(subjects)
  for i, first in run_starts {
    end = if i + 1 < run_starts.size { Int(run_starts[i + 1]) } else { objects.size }
    first_byte = start + first * word_size
    @runs.push(Run {
      fields: u64((first_byte << 23) | ((end - first) << 10) | (object_bits << 4) | word_size),
    })
  }
}

fn width_of(ids: [u32]) -> Int {
  var any = u32(0)
  for id in ids { any |= id }
  any.bit_width()
}

// Removes the runs, and groups them by the numbers of their subjects. Their facts can still be
// read.
pub fn FactLog.take_runs(edit self, subject_count: Size, numbers: [u32]) -> Groups<Run> {
  var subjects = @subjects.take()
  for edit subject in subjects { subject = numbers[subject] }
  groups.of_items(subject_count, @runs.take(), subjects)
}

pub inline fn FactLog.prefetch(self, run: Run) {
  @words.prefetch(run.start())
  @words.prefetch(run.start() + run.size() * run.word_size())
}

// Visits the relation and the object of each fact in a run.
pub inline fn FactLog.each_fact(self, run: Run, visit: fn(Int, Int)) {
  object_mask = (u64(1) << run.object_bits()) - 1
  word_mask = if run.word_size() >= 8 {
    u64.max_value()
  } else {
    (u64(1) << (run.word_size() * 8)) - 1
  }

  for i in 0..run.size() {
    word = @words.load_le64(run.start() + i * run.word_size()) & word_mask
    visit(Int(word >> run.object_bits()), Int(word & object_mask))
  }
}
