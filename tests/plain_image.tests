// The plain version of the builder. It writes format 1 by sorting whole lists and setting one bit
// at a time, and shares no code with the package.

import crc
import leb128
import xxh
import ./samples { OwnedFact }

// A fact as the numbers of its subject, relation and object.
pub type Numbers = (Int, Int, Int)

// The image's four dictionaries, each in the order of its names' numbers.
pub type Numbering {
  pub readonly dictionaries: List<List<Text>>,
  nodes: Map<Text, Int>,
  relations: Map<Text, Int>,
}

pub fn Numbering.new(facts: [OwnedFact]) -> Numbering {
  subjects = Set.of(facts.map(fact => fact.0))
  relations = Set.of(facts.map(fact => fact.1))
  objects = Set.of(facts.map(fact => fact.2))
  dictionaries: List<List<Text>> = [
    in_hash_order(subjects.difference(objects)),
    in_hash_order(subjects.intersection(objects)),
    in_hash_order(objects.difference(subjects)),
    in_hash_order(relations),
  ]

  Numbering {
    nodes: positions(dictionaries[..3].flatten()),
    relations: positions(dictionaries[3]),
    dictionaries,
  }
}

pub fn Numbering.numbers(self, fact: OwnedFact) -> Numbers {
  (@nodes[fact.0], @relations[fact.1], @nodes[fact.2] - @dictionaries[0].size)
}

// Returns the facts sorted, and once each.
pub fn Numbering.facts(self, facts: [OwnedFact]) -> List<Numbers> {
  Set.of(facts.map(fact => @numbers(fact))).keys().sorted()
}

fn in_hash_order(names: Set<Text>) -> List<Text> {
  names.keys()
    .map(name => (bucket_of(name, names.size / 4 + 1), name))
    .sorted()
    .map(entry => entry.1)
}

pub fn bucket_of(name: Str, bucket_count: Int) -> Int {
  Int(xxh.xxh64(name).mul_high(u64(bucket_count)))
}

fn positions(names: [Text]) -> Map<Text, Int> {
  Map.of_pairs(List.filled_by(names.size, i => (names[i], i)))
}

// One piece of an image. Boundary bits are given by the sizes of their lists.
pub type Section = packed(List<Int>) | bounds(List<Int>) | bytes(List<u8>)

pub fn plain_image_of(facts: [OwnedFact]) -> List<u8> {
  numbering = Numbering.new(facts)
  names = numbering.dictionaries.flat_map(names => dictionary_of(names, names.size / 4 + 1))
  encode(names + layers_and_indexes(numbering.facts(facts)))
}

// The names have to be in the order of their buckets.
pub fn dictionary_of(names: [Text], bucket_count: Int) -> List<Section> {
  var bucket_sizes = List.filled(bucket_count, 0)
  for name in names { bucket_sizes[bucket_of(name, bucket_count)] += 1 }
  [
    :packed(running_totals(bucket_sizes)),
    :packed(running_totals(names.map(name => Int(name.size)))),
    :bytes(names.join("").into_bytes()),
  ]
}

// The facts have to be sorted and distinct.
pub fn layers_and_indexes(facts: [Numbers]) -> List<Section> {
  layers_of(facts) + relation_index_of(facts) + object_index_of(facts)
}

fn layers_of(facts: [Numbers]) -> List<Section> {
  pairs = facts.chunks_by(fact => (fact.0, fact.1))
  [
    :bounds(pairs.chunks_by(pair => pair[0].0).map(list => Int(list.size))),
    :packed(pairs.map(pair => pair[0].1)),
    :bounds(pairs.map(pair => Int(pair.size))),
    :packed(facts.map(fact => fact.2)),
  ]
}

fn relation_index_of(facts: [Numbers]) -> List<Section> {
  relation_count = (facts.map(fact => fact.1).max() else -1) + 1
  var counts = List.filled(relation_count, 0), previous = List.filled(relation_count, 0)
  var gaps = List.filled(relation_count, List<u8>())
  for number, pair in facts.chunks_by(fact => (fact.0, fact.1)) {
    relation = pair[0].1
    counts[relation] += pair.size
    leb128.put(edit gaps[relation], u64(number - previous[relation]))
    previous[relation] = number
  }

  starts = running_totals(gaps.map(list => Int(list.size)))
  [:packed(counts), :packed(starts[..relation_count]), :bytes(gaps.flatten())]
}

fn object_index_of(facts: [Numbers]) -> List<Section> {
  var entries = List<(Int, Int, Int)>()
  for number, pair in facts.chunks_by(fact => (fact.0, fact.1)) {
    for (_, relation, object) in pair { entries.push((object, relation, number)) }
  }

  entries.sort()
  [
    :bounds(entries.chunks_by(entry => entry.0).map(list => Int(list.size))),
    :packed(entries.map(entry => entry.2)),
  ]
}

// A builder packs numbers as tightly as it can. A forger may give the first few sections wider
// ones.
pub fn encode(sections: [Section], least_widths: [Int] = []) -> List<u8> {
  var out = concat(["FACT", [1]])
  for i, section in sections {
    match section {
      :packed(numbers) => put_packed(edit out, numbers, least_widths.get(i) else 1)
      :bounds(sizes) => put_bounds(edit out, sizes)
      :bytes(bytes) => put_with_size(edit out, bytes)
    }
  }

  out.put_le32(crc.crc32c(0, out))
  out
}

fn running_totals(sizes: [Int]) -> List<Int> {
  var totals: List<Int> = [0]
  for i, size in sizes { totals.push(totals[i] + size) }
  totals
}

fn put_with_size(edit out: List<u8>, bytes: [u8]) {
  leb128.put(edit out, u64(bytes.size))
  out.extend(bytes)
}

fn put_packed(edit out: List<u8>, numbers: [Int], least_width: Int) {
  width = max(u64(numbers.max() else 0).bit_width(), least_width)
  var bytes = List.filled((numbers.size * width).ceil_div(8) + 8, u8(0))
  for i, number in numbers {
    for bit in 0..width {
      if (number >> bit) & 1 == 1 { set_bit(edit bytes, i * width + bit) }
    }
  }

  leb128.put(edit out, u64(numbers.size))
  out.push(u8(width))
  out.extend(bytes)
}

fn put_bounds(edit out: List<u8>, sizes: [Int]) {
  var bytes = List.filled(sizes.sum().ceil_div(64) * 8, u8(0))
  for end in running_totals(sizes)[1..] { set_bit(edit bytes, end - 1) }
  leb128.put(edit out, u64(sizes.sum()))
  out.extend(bytes)
}

fn set_bit(edit bytes: [u8], bit: Int) { bytes[bit / 8] |= u8(1) << (bit % 8) }
