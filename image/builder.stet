// Collects facts, and packs them into an image.

import cursor
import ./bounds
import ./dictionary
import ./image
import ./layers { Triple }
import ./nodes { Use }

// The most facts that a builder takes, counting repeats. It lets every number fit in a u32.
pub const max_facts = bounds.max_items

pub data TooManyFacts {}

TooManyFacts is Shown {
  fn text(self) -> Text { "a fact store can't hold more than {max_facts} facts" }
}

// Until the image is made, a name's number is its position in its map.
pub type Builder { nodes: Map<Text, Use>, relations: Map<Text, ()>, facts: List<Triple> }

pub fn Builder.new() -> Builder { Builder { nodes: Map(), relations: Map(), facts: [] } }

pub fn Builder.add(edit self, subject: Str, relation: Str, object: Str) fails TooManyFacts {
  claim fails == (old @facts.size >= max_facts)

  if @facts.size >= max_facts { fail TooManyFacts {} }
  fact = Triple {
    subject: note_use(edit @nodes, subject, :only_subject),
    relation: u32(@relations.position_or_insert(relation, ())),
    object: note_use(edit @nodes, object, :only_object),
  }

  @facts.push(fact)
}

fn note_use(edit uses: Map<Text, Use>, name: Str, use: Use) -> u32 {
  position = uses.position_or_insert(name, use)
  if uses.value_at(position) != use { uses.value_at(position) = :shared }
  u32(position)
}

// Returns the image. The same facts give the same bytes, whatever order they were added in.
pub fn Builder.finish(take self) -> List<u8> {
  var out = List<u8>(), facts = take @facts
  image.put_header(edit out)

  node_numbers = nodes.put(edit out, @nodes.size, i => @nodes.key_at(i), i => @nodes.value_at(i))
  relation_names = List<Str>.filled_by(@relations.size, i => @relations.key_at(i))
  var relation_numbers = List.filled(relation_names.size, u32(0))
  for number, i in dictionary.put(edit out, relation_names) { relation_numbers[i] = u32(number) }

  subject_count = @nodes.count((_, use) => use is not :only_object)
  first_object = @nodes.count((_, use) => use is :only_subject)
  for edit fact in facts {
    fact = Triple {
      subject: node_numbers[fact.subject],
      relation: relation_numbers[fact.relation],
      object: node_numbers[fact.object] - u32(first_object),
    }
  }

  var layer_bytes = List<u8>()
  layers.put(edit layer_bytes, subject_count, facts)
  out.extend(layer_bytes)

  var input = cursor.new(layer_bytes)
  stored = layers.read(edit input) catch _ { panic("layers that were just written can be read") }
  image.put_indexes(edit out, stored, relation_names.size, @nodes.size - first_object)
  image.put_checksum(edit out)
  out
}
