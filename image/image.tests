import ../tests/samples { DrawnFact, facts_of, image_of, skewed_facts }
import ./packed

fn check_forged(take bytes: List<u8>, part_size: PartSize) {
  bytes.truncate(bytes.size - checksum_size)
  put_checksum(edit bytes)
  read(bytes).check(part_size)
}

// The plain check makes both indexes again and compares them, so it refuses any change to them.
test "an image is refused if any one bit of its indexes is forged" {
  bytes = image_of(skewed_facts(10, 60))
  part_size: PartSize = each(1, 7, 1000)
  check_forged(bytes, part_size)
  end = bytes.size - checksum_size
  for bit in (end - read(bytes).index_bytes.size) * 8..end * 8 {
    var forged = copy bytes
    forged[bit / 8] ^= u8(1) << (bit % 8)
    expect check_forged(forged, part_size) fails :malformed
  }
}

test "an image is refused if its reverse index swaps or repeats an entry" (
  drawn: List<DrawnFact>,
  picked: (u8, u8),
  swaps: Bool,
) {
  bytes = image_of(facts_of(drawn + [(0, 0, 0), (1, 0, 0)]))
  pairs = read(bytes).by_object.pairs
  var entries = pairs.unpack(0, pairs.size)
  i = Int(picked.0) % (pairs.size - 1)
  if swaps { entries.swap(i, i + 1) } else { entries[i] = entries[i + 1] }

  var forged = copy bytes[..bytes.size - checksum_size - packed.full_size(pairs.size, pairs.width)]
  packed.put(edit forged, entries.size, k => entries[k])
  put_checksum(edit forged)

  // One pair can end an object's entries and begin the next one's, and then nothing has changed.
  if pairs.at(i) == pairs.at(i + 1) {
    expect forged == bytes
  } else {
    expect read(forged).check(Int(picked.1) % 3 + 1) fails :malformed
  }
}

test "an image is refused if its reverse index has a size that isn't in its shortest form" {
  var bytes = image_of(facts_of([(0, 0, 0)]))
  at = bytes.size - checksum_size - packed.full_size(1, 1)
  bytes.replace_range(at, at + 1, [0x81, 0])
  expect check_forged(bytes, 1) fails :malformed
}
