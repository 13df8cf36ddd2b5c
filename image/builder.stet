// Collects facts, and packs them into an image.

import cursor
import ./bounds
import ./dictionary_writer
import ./image
import ./intake { Collected, Intake }
import ./layer_writer { Numbering }
import ./layers
import ./nodes
import ./object_writer { ObjectWriter }
import ./parts { PartSize }
import ./proofs/names { Names }
import ./relation_writer { RelationWriter }

// The most facts that a builder takes, counting repeats. It lets every number fit in a u32.
pub const max_facts = bounds.max_items

pub data TooManyFacts {}

TooManyFacts is Shown {
  fn text(self) -> Text { "a fact store can't hold more than {max_facts} facts" }
}

pub type Builder { added: Size, intake: Intake }
  claim @added == @intake.facts().size

// The facts that it holds, in the order that they came, and with any repeats.
pub spec fn Builder.facts(self) -> [Names] { @intake.facts() }

pub fn Builder.new() -> Builder {
  claim result.facts() == []

  Builder { added: 0, intake: Intake.new() }
}

pub fn Builder.add(edit self, subject: Str, relation: Str, object: Str) fails TooManyFacts {
  claim fails == ((old self).facts().size >= max_facts)
  claim @facts()
    == (old self).facts() + if succeeds { [Names { subject, relation, object }] } else { [] }

  if @added >= max_facts { fail TooManyFacts {} }
  @added += 1
  @intake.add(subject, relation, object)
}

// Returns the image. The same facts give the same bytes, whatever order they were added in.
pub fn Builder.finish(take self) -> List<u8> {
  // Just the facts that were added are packed. That packing keeps them is only tested.
  claim before pack(all, _) { all.has(@facts()) }
  claim pack called

  pack((take @intake).finish(), parts.usual_size)
}

// Beside its text, a name takes an offset of up to five bytes, and a quarter of its bucket's start,
// which has up to four.
const room_per_name = 6

// This covers the image's header, and the sizes, last entries and spare bytes of four dictionaries.
const room_for_headers = 256

fn pack(take all: Collected, part_size: PartSize) -> List<u8> {
  var out = List<u8>()

  // Room is set aside for each stage once its size is about known. Too much could be refused, and
  // too little would make the list double.
  out.reserve_exact(
    all.nodes.text_size()
      + all.relations.text_size()
      + room_per_name * (all.nodes.count() + all.relations.count())
      + room_for_headers
  )
  image.put_header(edit out)

  node_numbers = nodes.put(edit out, take all.nodes, all.uses, part_size)
  relation_ids = List.filled_by(all.relations.count(), i => u32(i))
  var relation_numbers = List.filled(relation_ids.size, u32(0))
  for number, id in dictionary_writer.put(edit out, all.relations, relation_ids, part_size) {
    relation_numbers[id] = u32(number)
  }

  numbering = Numbering {
    nodes: node_numbers,
    relations: relation_numbers,
    subject_count: all.uses.count(use => use is not :only_object),
    first_object: all.uses.count(use => use is :only_subject),
  }

  object_count = all.uses.size - numbering.first_object
  layers_at = out.size
  layer_writer.put(edit out, take all.log, numbering, part_size)

  var input = cursor.new(out[layers_at..])
  stored = layers.read(edit input) catch _ { panic("layers that were just written can be read") }
  by_object = ObjectWriter.new(stored, object_count, part_size)
  by_relation = RelationWriter.new(stored, relation_ids.size, part_size)
  out.reserve_exact(by_relation.max_size() + by_object.size() + image.checksum_size)
  by_relation.put(edit out)
  by_object.put(edit out)
  image.put_checksum(edit out)
  out
}
