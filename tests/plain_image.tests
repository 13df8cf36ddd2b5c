// The plain version of the builder. It writes format 1 by sorting whole lists and setting one bit
// at a time, and shares no code with the package.

import crc
import leb128
import xxh
import ./samples { Row }

// A fact as the numbers of its subject, relation and object.
pub type Numbers = (Int, Int, Int)

// The image's four dictionaries, each in the order of its names' numbers.
pub type Numbering {
  dictionaries: List<List<Text>>,
  nodes: Map<Text, Int>,
  relations: Map<Text, Int>,
}

pub fn Numbering.new(rows: [Row]) -> Numbering {
  subjects = Set.of(rows.map(row => row.0))
  relations = Set.of(rows.map(row => row.1))
  objects = Set.of(rows.map(row => row.2))
  dictionaries: List<List<Text>> = [
    in_hash_order(subjects.difference(objects)),
    in_hash_order(subjects.intersection(objects)),
    in_hash_order(objects.difference(subjects)),
    in_hash_order(relations),
  ]

  Numbering {
    nodes: positions(dictionaries[..3].flatten()),
    relations: positions(dictionaries[3]),
    dictionaries,
  }
}

pub fn Numbering.numbers(self, row: Row) -> Numbers {
  (@nodes[row.0], @relations[row.1], @nodes[row.2] - @dictionaries[0].size)
}

fn in_hash_order(names: Set<Text>) -> List<Text> {
  names.keys().map(name => (bucket_of(name, names.size), name)).sorted().map(entry => entry.1)
}

fn bucket_of(name: Str, name_count: Int) -> Int {
  Int(xxh.xxh64(name).mul_high(u64(name_count / 4 + 1)))
}

fn positions(names: [Text]) -> Map<Text, Int> {
  Map.of_pairs(List.filled_by(names.size, i => (names[i], i)))
}

pub fn plain_image_of(rows: [Row]) -> List<u8> {
  numbering = Numbering.new(rows)
  facts = Set.of(rows.map(row => numbering.numbers(row))).keys().sorted()
  var out = concat(["FACT", [1]])
  for names in numbering.dictionaries { put_dictionary(edit out, names) }
  out.extend(plain_layers(facts))
  out.extend(plain_relation_index(facts))
  out.extend(plain_object_index(facts))
  out.put_le32(crc.crc32c(0, out))
  out
}

fn put_dictionary(edit out: List<u8>, names: [Text]) {
  var bucket_sizes = List.filled(names.size / 4 + 1, 0)
  for name in names { bucket_sizes[bucket_of(name, names.size)] += 1 }
  put_packed(edit out, running_totals(bucket_sizes))
  put_packed(edit out, running_totals(names.map(name => Int(name.size))))
  put_with_size(edit out, names.join(""))
}

// Here and in the indexes, the facts have to be sorted and distinct.
pub fn plain_layers(facts: [Numbers]) -> List<u8> {
  pairs = facts.chunks_by(fact => (fact.0, fact.1))
  var out = List<u8>()
  put_bounds(edit out, pairs.chunks_by(pair => pair[0].0).map(list => Int(list.size)))
  put_packed(edit out, pairs.map(pair => pair[0].1))
  put_bounds(edit out, pairs.map(pair => Int(pair.size)))
  put_packed(edit out, facts.map(fact => fact.2))
  out
}

pub fn plain_relation_index(facts: [Numbers]) -> List<u8> {
  relation_count = Set.of(facts.map(fact => fact.1)).size
  var counts = List.filled(relation_count, 0), previous = List.filled(relation_count, 0)
  var gaps = List.filled(relation_count, List<u8>()), out = List<u8>()
  for number, pair in facts.chunks_by(fact => (fact.0, fact.1)) {
    relation = pair[0].1
    counts[relation] += pair.size
    leb128.put(edit gaps[relation], u64(number - previous[relation]))
    previous[relation] = number
  }

  put_packed(edit out, counts)
  put_packed(edit out, running_totals(gaps.map(list => Int(list.size)))[..relation_count])
  put_with_size(edit out, gaps.flatten())
  out
}

pub fn plain_object_index(facts: [Numbers]) -> List<u8> {
  var entries = List<(Int, Int, Int)>(), out = List<u8>()
  for number, pair in facts.chunks_by(fact => (fact.0, fact.1)) {
    for (_, relation, object) in pair { entries.push((object, relation, number)) }
  }

  entries.sort()
  put_bounds(edit out, entries.chunks_by(entry => entry.0).map(list => Int(list.size)))
  put_packed(edit out, entries.map(entry => entry.2))
  out
}

fn running_totals(sizes: [Int]) -> List<Int> {
  var totals: List<Int> = [0]
  for i, size in sizes { totals.push(totals[i] + size) }
  totals
}

fn put_with_size(edit out: List<u8>, bytes: [u8]) {
  leb128.put(edit out, u64(bytes.size))
  out.extend(bytes)
}

fn put_packed(edit out: List<u8>, numbers: [Int]) {
  width = max(u64(numbers.max() else 0).bit_width(), 1)
  var bytes = List.filled((numbers.size * width).ceil_div(8) + 8, u8(0))
  for i, number in numbers {
    for bit in 0..width {
      if (number >> bit) & 1 == 1 { set_bit(edit bytes, i * width + bit) }
    }
  }

  leb128.put(edit out, u64(numbers.size))
  out.push(u8(width))
  out.extend(bytes)
}

fn put_bounds(edit out: List<u8>, sizes: [Int]) {
  var bytes = List.filled(sizes.sum().ceil_div(64) * 8, u8(0))
  for end in running_totals(sizes)[1..] { set_bit(edit bytes, end - 1) }
  leb128.put(edit out, u64(sizes.sum()))
  out.extend(bytes)
}

fn set_bit(edit bytes: [u8], bit: Int) { bytes[bit / 8] |= u8(1) << (bit % 8) }
