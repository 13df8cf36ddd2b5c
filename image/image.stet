// A whole image. Each part's own module gives its format.
//
//   4 bytes          "FACT"
//   1 byte           the format's version
//   nodes            the names of subjects and objects
//   dictionary       the names of relations
//   layers           the facts
//   relation index
//   object index
//   4 bytes          the CRC-32C of all that's before it, little-endian

import crc
import cursor
import parallel
import ./damage { Damaged, insist }
import ./dictionary { Dictionary }
import ./layers { Counts, Layers }
import ./name_cache { NameCache }
import ./nodes { Nodes }
import ./object_index { ObjectIndex }
import ./parts { PartSize }
import ./relation_index { RelationIndex }

const magic = "FACT"
const version: u8 = 1
const header_size = magic.size + 1
pub const checksum_size = 4

pub data Image {
  nodes: Nodes,
  relations: Dictionary,
  cached_relations: NameCache,
  layers: Layers,
  by_relation: RelationIndex,
  by_object: ObjectIndex,
  // The bytes of both indexes.
  index_bytes: [u8],
}

pub fn put_header(edit out: List<u8>) {
  out.extend(magic)
  out.push(version)
}

pub fn put_checksum(edit out: List<u8>) { out.put_le32(crc.crc32c(0, out)) }

// Finds the parts of an image whose checksum is right. That catches accidents, but not forgeries.
pub fn read(bytes: [u8]) -> Image fails Damaged {
  claim if succeeds { result.cached_relations.is_copy_of(result.relations) }

  read_parts(contents(bytes)) catch cursor.Error { .. } { fail Damaged.malformed }
}

// Checks the header and the checksum, and returns what's between them.
fn contents(bytes: [u8]) -> [u8] fails Damaged {
  claim never panics

  if bytes.size < header_size or not bytes.starts_with(magic) { fail :not_an_image }
  if bytes[magic.size] != version { fail :unknown_version(bytes[magic.size]) }
  end = bytes.size - checksum_size
  if end < header_size or bytes.load_le32(end) != crc.crc32c(0, bytes[..end]) { fail :bad_checksum }
  bytes[header_size..end]
}

fn read_parts(bytes: [u8]) -> Image {
  var input = cursor.new(bytes)
  node_names = nodes.read(edit input)
  relations = dictionary.read(edit input)
  cached_relations = NameCache.new(relations)
  stored = layers.read(edit input)
  index_bytes = input.rest
  by_relation = relation_index.read(edit input)
  by_object = object_index.read(edit input)
  insist(input.is_at_end())
  Image {
    nodes: node_names,
    relations,
    cached_relations,
    layers: stored,
    by_relation,
    by_object,
    index_bytes,
  }
}

pub inline fn Image.counts(self) -> Counts {
  Counts {
    subjects: @nodes.subject_count(),
    relations: @relations.size,
    objects: @nodes.object_count(),
  }
}

// Whether each name has one number, by which it's found.
pub spec fn Image.has_sound_names(self) -> Bool {
  @nodes.is_sound() and @relations.is_sound() and @cached_relations.is_copy_of(@relations)
}

// Whether no fact is there twice, and both indexes have just the facts in the layers.
pub spec fn Image.has_sound_facts(self) -> Bool {
  @layers.is_sound()
    and @layers.is_named(@counts())
    and @by_relation.is_sound(@layers, @relations.size)
    and @by_object.is_sound(@layers)
    and @by_object.bounds.list_count == @nodes.object_count()
}

pub spec fn Image.is_sound(self) -> Bool { @has_sound_names() and @has_sound_facts() }

// Refuses an image unless it has all that a search relies on.
pub fn Image.check(self, part_size: PartSize = parts.usual_size) fails Damaged {
  proved require @cached_relations.is_copy_of(@relations)
  claim if succeeds { @is_sound() }
  claim never panics

  counts = @counts()
  @layers.check(counts, part_size)

  // One core reads through the relation index, while the others check the rest.
  (_, relation_bytes) = parallel.both_complete(
    () => {
      @nodes.check(part_size)
      @relations.check(part_size)
      @by_object.check(@layers, counts.objects, part_size)
    },
    () => @by_relation.check(@layers, counts),
  )

  // No size in either index is written with more bytes than it needs.
  insist(@index_bytes.size == relation_bytes + @by_object.full_size())
}
