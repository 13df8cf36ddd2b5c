// Makes the relation index, in the format that relation_index.stet gives. Each part is a range of
// pairs.

import leb128
import parallel
import ./bounds
import ./layers { Layers }
import ./packed
import ./parts { PartSize }
import ./span { Span }

// The index in parts, which no longer borrow the layers.
pub type RelationWriter { relation_count: Size, made: List<Part> }

pub fn RelationWriter.new(
  layers: Layers,
  relation_count: Size,
  part_size: PartSize,
) -> RelationWriter {
  // A part has a share for every relation, so with many relations it has to be larger.
  cuts = parts.cuts(layers.relations.size, max(part_size, 16 * relation_count))
  made =
    parallel.filled_by(cuts.size - 1, k => make_part(layers, relation_count, cuts[k], cuts[k + 1]))
  RelationWriter { relation_count, made }
}

// Returns the most bytes that `put` could append. A part's first gaps take up to five bytes each.
pub fn RelationWriter.max_size(self) -> Int {
  gaps_size = @made.sum(part => part.gaps.size + 5 * @relation_count)
  packed.full_size(@relation_count, packed.width_for(bounds.max_items))
    + packed.full_size(@relation_count, packed.width_for(gaps_size))
    + packed.varint_size(gaps_size)
    + gaps_size
}

pub fn RelationWriter.put(take self, edit out: List<u8>) {
  var fact_counts = List.filled(@relation_count, u32(0)), starts = List<Size>(), gaps_size: Size = 0
  for relation in 0..@relation_count {
    starts.push(gaps_size)
    for part in @made { fact_counts[relation] += part.shares[relation].fact_count }
    @each_share(relation, (first_gap, rest) => {
      gaps_size += packed.varint_size(first_gap) + rest.size
    })
  }

  packed.put(edit out, @relation_count, i => fact_counts[i])
  packed.put(edit out, @relation_count, i => starts[i])
  leb128.put(edit out, u64(gaps_size))
  for relation in 0..@relation_count {
    @each_share(relation, (first_gap, rest) => {
      leb128.put(edit out, first_gap)
      out.extend(rest)
    })
  }
}

// Visits each part that has a relation, with the gap to its first pair and its other gaps' bytes.
inline fn RelationWriter.each_share(self, relation: Int, visit: fn(u32, [u8])) {
  var previous = u32(0)
  for part in @made {
    share = part.shares[relation]
    if share.fact_count == 0 { continue }
    start = if relation == 0 { 0 } else { part.shares[relation - 1].gaps_end }
    visit(share.first_pair - previous, part.gaps[start..share.gaps_end])
    previous = share.last_pair
  }
}

// The index of a range of pairs. A relation's first gap is left out, as it depends on earlier
// parts.
data Part { shares: List<Share>, gaps: List<u8> }
data Share { fact_count: u32 = 0, first_pair: u32 = 0, last_pair: u32 = 0, gaps_end: Size = 0 }

simd fn make_part(layers: Layers, relation_count: Size, start: Int, end: Int) -> Part {
  relations = layers.relations.unpack(start, end)
  var shares = List.filled(relation_count, Share {})

  // At first a share's `gaps_end` is its size, and it counts one fact for each pair.
  for i, relation in relations {
    edit share = shares[relation]
    pair = u32(start + i)
    if share.fact_count == 0 {
      share.first_pair = pair
    } else {
      share.gaps_end += gap_size(pair - share.last_pair)
    }

    share.fact_count += 1
    share.last_pair = pair
  }

  facts = layers.facts_of(Span { start, end })
  layers.fact_bounds.each_inner_item(facts, pair => {
    shares[relations[pair - start]].fact_count += 1
  })

  var gaps_size: Size = 0
  for edit share in shares {
    gaps_size += replace(edit share.gaps_end, gaps_size)
    share.last_pair = share.first_pair
  }

  var gaps = List.filled(gaps_size, u8(0))
  for i, relation in relations {
    edit share = shares[relation]
    pair = u32(start + i)
    var gap = pair - replace(edit share.last_pair, pair), at = share.gaps_end
    while gap > 0 {
      gaps[at] = u8(gap & 0x7f) | (u8(Int(gap > 0x7f)) << 7)
      gap >>= 7
      at += 1
    }

    share.gaps_end = at
  }

  Part { shares, gaps }
}

inline fn gap_size(gap: u32) -> Size { (gap.bit_width() + 6) / 7 }
