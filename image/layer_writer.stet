// Sorts a builder's facts into the two layers. Each part is a range of subjects.

import parallel
import ./bit_string { BitString, Width }
import ./bounds
import ./fact_log { FactLog, Run }
import ./packed
import ./parts { PartSize }
import ./short_lists { few }

// The number that each id of the log has in the image. Every number has to be used by some fact.
pub data Numbering {
  nodes: List<u32>,
  relations: List<u32>,
  subject_count: Size,
  first_object: Size,
}

fn Numbering.relation_width(self) -> Width { packed.width_for(@relations.size - 1) }
fn Numbering.object_width(self) -> Width { packed.width_for(@nodes.size - @first_object - 1) }

data Part {
  pair_bounds: BitString,
  relations: BitString,
  fact_bounds: BitString,
  objects: BitString,
}

// Appends the layers, with each fact once.
pub fn put(edit out: List<u8>, take log: FactLog, take numbering: Numbering, part_size: PartSize) {
  (relation_width, object_width) = (numbering.relation_width(), numbering.object_width())
  var pair_bounds = List<BitString>(), relations = List<BitString>()
  var fact_bounds = List<BitString>(), objects = List<BitString>()
  for part in take make_parts(log, numbering, part_size) {
    pair_bounds.push(take part.pair_bounds)
    relations.push(take part.relations)
    fact_bounds.push(take part.fact_bounds)
    objects.push(take part.objects)
  }

  bounds.put_parts(edit out, pair_bounds)
  packed.put_parts(edit out, relation_width, relations)
  bounds.put_parts(edit out, fact_bounds)
  packed.put_parts(edit out, object_width, objects)
}

// It takes the log and the numbering, so that they're freed before the image grows.
fn make_parts(take log: FactLog, take numbering: Numbering, part_size: PartSize) -> List<Part> {
  by_subject = log.take_runs(numbering.subject_count, numbering.nodes)
  subjects_per_part = numbering.subject_count * part_size / (log.fact_count + 1) + 1
  cuts = parts.cuts(numbering.subject_count, subjects_per_part)
  parallel.filled_by(cuts.size - 1, k => {
    make_part(
      gather(log, numbering, by_subject.items, by_subject.starts[cuts[k]..=cuts[k + 1]]),
      numbering,
    )
  })
}

// A fact's key has its relation above its object, so that keys sort as the layers need. `ends` says
// where each subject's keys end. There are `few` spare keys after the last.
data Keys { keys: List<Int>, ends: List<u32> }

// `starts` says where each subject's runs start, and then where the last one's end.
simd fn gather(log: FactLog, numbering: Numbering, runs: [Run], starts: [u32]) -> Keys {
  size = runs[starts[0]..starts[starts.size - 1]].sum(run => run.size())
  var keys = List.filled(size + few, 0), ends = List<u32>(), filled = 0
  for subject in 1..starts.size {
    for i in starts[subject - 1]..starts[subject] {
      if runs.get(i + 8) is some(later) { log.prefetch(later) }
      log.each_fact(runs[i], (relation, object) => {
        keys[filled] = (Int(numbering.relations[relation]) << 32) | object
        filled += 1
      })
    }

    ends.push(u32(filled))
  }

  for i in 0..size {
    numbering.nodes.prefetch(object_in(keys[i + few]))
    id = object_in(keys[i])
    keys[i] += Int(numbering.nodes[id]) - numbering.first_object - id
  }

  Keys { keys, ends }
}

inline fn relation_in(key: Int) -> Int { key >> 32 }
inline fn object_in(key: Int) -> Int { key & 0xffff_ffff }

simd fn make_part(take gathered: Keys, numbering: Numbering) -> Part {
  var keys = take gathered.keys, start = 0, fact_count = 0, pair_count = 0
  var ends_pair = List.filled(keys.size, u8(0)), ends_subject = List.filled(keys.size, u8(0))
  var relations = List.filled(keys.size, u32(0))
  short_lists.sort_each(edit keys, gathered.ends)
  for end in gathered.ends {
    for i in start..end {
      key = keys[i]
      next = keys[i + 1] | -Int(i + 1 == end)  // After a subject's last key comes -1.
      is_pair_over = relation_in(next) != relation_in(key)
      keys[fact_count] = key
      ends_pair[fact_count] = u8(Int(is_pair_over))
      relations[pair_count] = u32(relation_in(key))
      fact_count += Int(next != key)
      pair_count += Int(is_pair_over)
    }

    ends_subject[pair_count - 1] = 1
    start = end
  }

  Part {
    pair_bounds: bit_string.of_flags(ends_subject[..pair_count]),
    relations: bit_string.of_numbers(pair_count, numbering.relation_width(), i => relations[i]),
    fact_bounds: bit_string.of_flags(ends_pair[..fact_count]),
    objects: bit_string.of_numbers(
      fact_count,
      numbering.object_width(),
      i => u64(object_in(keys[i])),
    ),
  }
}
