// Collects facts, and packs them into an image.

import cursor
import ./bounds
import ./dictionary
import ./image
import ./layers { Triple }
import ./nodes
import ./parts
import ./intake { Intake }

// The most facts that a builder takes, counting repeats. It lets every number fit in a u32.
pub const max_facts = bounds.max_items

pub data TooManyFacts {}

TooManyFacts is Shown {
  fn text(self) -> Text { "a fact store can't hold more than {max_facts} facts" }
}

pub type Builder { added: Size, intake: Intake }

pub fn Builder.new() -> Builder { Builder { added: 0, intake: Intake.new() } }

pub fn Builder.add(edit self, subject: Str, relation: Str, object: Str) fails TooManyFacts {
  tested claim fails == (old @added >= max_facts)

  if @added >= max_facts { fail TooManyFacts {} }
  @added += 1
  @intake.add(subject, relation, object)
}

// Returns the image. The same facts give the same bytes, whatever order they were added in.
pub fn Builder.finish(take self) -> List<u8> {
  all = (take @intake).finish()
  var out = List<u8>(), facts = List<Triple>()
  image.put_header(edit out)

  node_numbers = nodes.put(edit out, take all.nodes, all.uses, parts.usual_size)
  relation_ids = List.filled_by(all.relations.count(), i => u32(i))
  var relation_numbers = List.filled(relation_ids.size, u32(0))
  for number, id in dictionary.put(edit out, all.relations, relation_ids, parts.usual_size) {
    relation_numbers[id] = u32(number)
  }

  subject_count = all.uses.count(use => use is not :only_object)
  first_object = all.uses.count(use => use is :only_subject)
  for i, run in all.log.runs {
    all.log.each_fact(run, (relation, object) => facts.push(Triple {
      subject: node_numbers[all.log.subjects[i]],
      relation: relation_numbers[relation],
      object: node_numbers[object] - u32(first_object),
    }))
  }

  var layer_bytes = List<u8>()
  layers.put(edit layer_bytes, subject_count, facts)
  out.extend(layer_bytes)

  var input = cursor.new(layer_bytes)
  stored = layers.read(edit input) catch _ { panic("layers that were just written can be read") }
  image.put_indexes(edit out, stored, relation_ids.size, all.uses.size - first_object)
  image.put_checksum(edit out)
  out
}
