import codec
import crc
import factstore { Pattern }
import ./samples { DrawnFact, Name, OwnedFact, facts_of, friends, image_of, owned, places }
import ./soundness { check_refused_or_sound }

test "a repeated fact is stored once" (drawn: List<DrawnFact>) {
  bytes = image_of(facts_of(drawn + drawn))
  expect factstore.open(bytes).fact_count() == Set.of(drawn).size
}

test "the order of the facts doesn't change the image" (drawn: List<DrawnFact>) {
  expect image_of(facts_of(drawn)) == image_of(facts_of(drawn.sorted()))
}

test "a subject's or an object's name is in the image once" (drawn: List<(Name, Name)>) {
  facts: List<OwnedFact> =
    drawn.map(((subject, object)) => ("<node {subject}>", "is near", "<node {object}>"))
  bytes = image_of(facts)
  for (subject, _, object) in facts {
    expect bytes.find_all_bytes(subject).size == 1 and bytes.find_all_bytes(object).size == 1
  }
}

// Users keep their images, so a change that fails this test needs a new version of the format.
test "an image that was saved in format 1 is still read and written" {
  hex: List<Text> = [
    "4641435401030358010000000000000000060388c60200000000000000000564656866690202080000000000",
    "0000000302240000000000000000026162020208000000000000000003022400000000000000000263670202",
    "080000000000000000030224000000000000000002707108df00000000000000080154000000000000000008",
    "ff000000000000000802f1a6000000000000000002031d000000000000000002032800000000000000000800",
    "0102020202020208a5000000000000000803414f4f000000000000000072b6e156",
  ]

  saved = try codec.from_hex(hex.join(""))
  facts: List<OwnedFact> =
    "apb aqc bpc dpb epa fpg hqg iqc".words().map(w => (w[..1], w[1..2], w[2..]))
  expect image_of(facts) == saved
  expect factstore.open(saved).find(Pattern {}).map(fact => owned(fact)).sorted() == facts
}

test "an image that's cut short, extended or changed anywhere is refused" {
  bytes = image_of(places)
  expect factstore.open(bytes).fact_count() == 10
  expect factstore.open(bytes + [0]) fails :bad_checksum
  for at in 0..bytes.size {
    var changed = copy bytes
    changed[at] ^= 0x10
    if at < 5 {
      expect factstore.open(bytes[..at]) fails :not_an_image
    } else {
      expect factstore.open(bytes[..at]) fails :bad_checksum
    }

    match at {
      0..=3 => expect factstore.open(changed) fails :not_an_image
      4 => expect factstore.open(changed) fails :unknown_version(0x11)
      else => {
        expect factstore.open(changed) fails :bad_checksum
        expect factstore.open_trusted(changed) fails :bad_checksum
      }
    }
  }
}

fn check_reason(bytes: [u8], expected: Str) {
  var reasons = List<Text>()
  _ = factstore.open(bytes) catch problem { reasons.push("{problem}") }
  _ = factstore.open_trusted(bytes) catch problem { reasons.push("{problem}") }
  expect reasons == [expected, expected]
}

test "a refused image prints its reason, whether or not it's trusted" {
  bytes = image_of(friends)
  var newer = copy bytes, hollow = copy bytes[..5]
  newer[4] = 2
  hollow.put_le32(crc.crc32c(0, bytes[..5]))
  check_reason("hello", "this isn't the image of a fact store")
  check_reason(newer, "the image has format 2, which this package can't read")
  check_reason(bytes[..bytes.size - 1], "the image has been changed or cut short")
  check_reason(hollow, "the image's parts don't fit together")
}

// Gives changed bytes a matching checksum.
fn check_forgery(take bytes: List<u8>) {
  end = bytes.size - 4
  bytes.store_le32(end, crc.crc32c(0, bytes[..end]))
  check_refused_or_sound(bytes)
}

test "a forged image with any one bit flipped is refused or sound" {
  bytes = image_of(places)
  bit = each(0..8)
  for at in 5..bytes.size - 4 {
    var forged = copy bytes
    forged[at] ^= u8(1) << bit
    check_forgery(forged)
  }
}

test "a forged image is refused or sound" (drawn: List<DrawnFact>, edits: List<(u16, u8)>) {
  bytes = image_of(facts_of(drawn))
  var forged = copy bytes
  for (position, byte) in edits.first_items(3) {
    forged[5 + Int(position) % (bytes.size - 9)] = byte
    check_forgery(forged)
  }
}
