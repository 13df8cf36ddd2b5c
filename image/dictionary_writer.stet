// Writes a dictionary, in the format that dictionary.stet gives. Each part is a range of buckets.

import leb128
import parallel
import ./bit_string { BitString, Width }
import ./dictionary { bucket_of, buckets_per_part, names_per_bucket, saved_hash }
import ./groups { Groups }
import ./name_list { NameList, copy_name }
import ./packed
import ./parts { PartSize }

// Appends a dictionary of the names at some positions of a list, which have to be distinct. Returns
// those positions in the order of the numbers that the names were given.
pub fn put(edit out: List<u8>, names: NameList, members: [u32], part_size: PartSize) -> List<u32> {
  bucket_count = members.size / names_per_bucket + 1
  var buckets = group_by_bucket(names, members, bucket_count, part_size)
  packed.put(edit out, buckets.starts.size, i => buckets.starts[i])

  cuts = parts.cuts(bucket_count, buckets_per_part(part_size))
  var text_cuts: List<Int> = [0]
  for k, size in parallel.filled_by(cuts.size - 1, k => {
    buckets.items[buckets.starts[cuts[k]]..buckets.starts[cuts[k + 1]]].sum(i => names.size_at(i))
  }) {
    text_cuts.push(text_cuts[k] + size)
  }

  // The offsets come before the text, but aren't known until it's written.
  text_size = text_cuts[cuts.size - 1]
  width = packed.width_for(text_size)
  offsets_at = out.size
  out.grow_by(packed.full_size(members.size + 1, width), 0)
  leb128.put(edit out, u64(text_size))
  text_at = out.size
  out.grow_by(text_size, 0)

  var offset_bits = bit_string.of_numbers(1, width, _ => 0)
  written = parallel.map_parts(edit out[text_at..], text_cuts, (k, edit text) => {
    write_part(
      edit text,
      text_cuts[k],
      width,
      names,
      buckets.starts[cuts[k]..=cuts[k + 1]],
      buckets.items,
    )
  })

  var order = take buckets.items
  order.clear()
  for part in take written {
    order.extend(part.order)
    offset_bits.append(part.ends)
  }

  var offsets = List<u8>()
  packed.put_bits(edit offsets, width, offset_bits)
  out[offsets_at..offsets_at + offsets.size].copy_from(offsets)
  order
}

fn group_by_bucket(
  names: NameList,
  members: [u32],
  bucket_count: Size,
  part_size: PartSize,
) -> Groups<u32> {
  var homes = List.filled(members.size, u32(0))
  homes.parallel_chunks(part_size, (start, edit chunk) => {
    for i in 0..chunk.size {
      chunk[i] = u32(bucket_of(saved_hash(names.at(members[start + i])), bucket_count))
    }
  })

  groups.of_items(bucket_count, members, homes)
}

// Some buckets' names, as their positions in the list and where each ends in the text.
data Part { order: List<u32>, ends: BitString }

// Sorts some buckets, and writes their names to their own part of the text.
fn write_part(
  edit text: [u8],
  text_start: Int,
  width: Width,
  names: NameList,
  starts: [u32],
  members: [u32],
) -> Part {
  first = Int(starts[0])
  var order = copy members[first..starts[starts.size - 1]], ends = List<u64>(), at = 0
  for bucket in 1..starts.size {
    start = starts[bucket - 1] - first
    end = starts[bucket] - first
    for i in start..end {
      if i + 32 < order.size { names.prefetch_start(order[i + 32]) }
      if i + 16 < order.size { names.prefetch_text(order[i + 16]) }
    }

    names.sort(edit order[start..end])
    for i in order[start..end] {
      name = names.at(i)
      copy_name(edit text[at..at + name.size], name)
      at += name.size
      ends.push(u64(text_start + at))
    }
  }

  Part { order, ends: bit_string.of_numbers(ends.size, width, i => ends[i]) }
}
