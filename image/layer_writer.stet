// Sorts a builder's facts into the two layers. Each part is a range of subjects.

import parallel
import ./bit_string { BitString, Width }
import ./bounds
import ./fact_log { FactLog, Run }
import ./packed
import ./parts { PartSize }
import ./short_lists { few }

// The number that each id of the log has in the image. Every number has to be used by some fact.
pub data Numbering {
  nodes: List<u32>,
  relations: List<u32>,
  subject_count: Size,
  first_object: Size,
}

fn Numbering.relation_width(self) -> Width { packed.width_for(@relations.size - 1) }
fn Numbering.object_width(self) -> Width { packed.width_for(@nodes.size - @first_object - 1) }

data Part {
  pair_bounds: BitString,
  relations: BitString,
  fact_bounds: BitString,
  objects: BitString,
}

// Small lists aren't given back to the system when they're freed, so only a few parts are kept.
const parts_at_once = 24

// Appends the layers, with each fact once.
pub fn put(edit out: List<u8>, take log: FactLog, take numbering: Numbering, part_size: PartSize) {
  (relation_width, object_width) = (numbering.relation_width(), numbering.object_width())
  whole = make_whole(log, numbering, part_size)
  (pair_count, fact_count) = (whole.pair_bounds.size, whole.fact_bounds.size)
  out.reserve_exact(
    bounds.full_size(pair_count)
      + packed.full_size(pair_count, relation_width)
      + bounds.full_size(fact_count)
      + packed.full_size(fact_count, object_width)
  )
  bounds.put(edit out, whole.pair_bounds)
  packed.put_bits(edit out, relation_width, whole.relations)
  bounds.put(edit out, whole.fact_bounds)
  packed.put_bits(edit out, object_width, whole.objects)
}

// It takes the log and the numbering, so that they're freed before the image grows.
fn make_whole(take log: FactLog, take numbering: Numbering, part_size: PartSize) -> Part {
  by_subject = log.take_runs(numbering.subject_count, numbering.nodes)
  subjects_per_part = numbering.subject_count * part_size / (log.fact_count + 1) + 1
  cuts = parts.cuts(numbering.subject_count, subjects_per_part)
  empty = BitString.new()
  var whole = Part { pair_bounds: empty, relations: empty, fact_bounds: empty, objects: empty }
  for first in 0..cuts.size - 1 by parts_at_once {
    made = parallel.filled_by(min(parts_at_once, cuts.size - 1 - first), k => {
      starts = by_subject.starts[cuts[first + k]..=cuts[first + k + 1]]
      make_part(gather(log, numbering, by_subject.items, starts), numbering)
    })

    for part in made { whole.append(part) }
  }

  whole
}

fn Part.append(edit self, more: Part) {
  @pair_bounds.append(more.pair_bounds)
  @relations.append(more.relations)
  @fact_bounds.append(more.fact_bounds)
  @objects.append(more.objects)
}

// A fact's key has its relation above its object, so that keys sort as the layers need. `ends` says
// where each subject's keys end. There are `few` spare keys after the last.
data Keys { keys: List<Int>, ends: List<u32> }

// `starts` says where each subject's runs start, and then where the last one's end.
simd fn gather(log: FactLog, numbering: Numbering, runs: [Run], starts: [u32]) -> Keys {
  size = runs[starts[0]..starts[starts.size - 1]].sum(run => run.size())
  var keys = List.filled(size + few, 0), ends = List<u32>(), filled = 0
  for subject in 1..starts.size {
    for i in starts[subject - 1]..starts[subject] {
      if runs.get(i + 8) is some(later) { log.prefetch(later) }
      log.each_fact(runs[i], (relation, object) => {
        keys[filled] = (Int(numbering.relations[relation]) << 32) | object
        filled += 1
      })
    }

    ends.push(u32(filled))
  }

  for i in 0..size {
    numbering.nodes.prefetch(object_in(keys[i + few]))
    id = object_in(keys[i])
    keys[i] += Int(numbering.nodes[id]) - numbering.first_object - id
  }

  Keys { keys, ends }
}

inline fn relation_in(key: Int) -> Int { key >> 32 }
inline fn object_in(key: Int) -> Int { key & 0xffff_ffff }

simd fn make_part(take gathered: Keys, numbering: Numbering) -> Part {
  var keys = take gathered.keys, start = 0, fact_count = 0, pair_count = 0
  var ends_pair = List.filled(keys.size, u8(0)), ends_subject = List.filled(keys.size, u8(0))
  var relations = List.filled(keys.size, u32(0))
  short_lists.sort_each(edit keys, gathered.ends)
  for end in gathered.ends {
    for i in start..end {
      key = keys[i]
      next = keys[i + 1] | -Int(i + 1 == end)  // After a subject's last key comes -1.
      is_pair_over = relation_in(next) != relation_in(key)
      keys[fact_count] = key
      ends_pair[fact_count] = u8(Int(is_pair_over))
      relations[pair_count] = u32(relation_in(key))
      fact_count += Int(next != key)
      pair_count += Int(is_pair_over)
    }

    ends_subject[pair_count - 1] = 1
    start = end
  }

  Part {
    pair_bounds: bit_string.of_flags(ends_subject[..pair_count]),
    relations: bit_string.of_numbers(pair_count, numbering.relation_width(), i => relations[i]),
    fact_bounds: bit_string.of_flags(ends_pair[..fact_count]),
    objects: bit_string.of_numbers(
      fact_count,
      numbering.object_width(),
      i => u64(object_in(keys[i])),
    ),
  }
}
