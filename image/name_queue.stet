// Gives facts their names. A name costs two cache misses, for its offset and then its text, so
// facts wait in a queue while both are fetched.

import ./image { Image }
import ./layers { Triple }
import ./naming
import ./triples { Triples }

// A fact's names are borrowed from the image.
pub data Fact { subject: Str, relation: Str, object: Str }

// How far from the front of the queue each fetch starts.
const offset_distance = 20
const text_distance = 10

pub type NameQueue {
  image: read Image,
  facts: Triples,
  front: Int where 0 <= it <= triples.capacity,
  // The fact that left last. The next one often shares some of its names.
  last: Triple,
  last_names: Fact,
}

// No name has this number.
const unused: u32 = 0xffff_ffff

pub inline fn NameQueue.new(image: Image) -> NameQueue {
  NameQueue {
    image,
    facts: Triples.new(),
    front: 0,
    last: Triple { subject: unused, relation: unused, object: unused },
    last_names: Fact { subject: "", relation: "", object: "" },
  }
}

pub inline fn NameQueue.count(self) -> Int { @facts.size - @front }
pub inline fn NameQueue.is_low(self) -> Bool { @count() <= offset_distance }

// Lets `fill` add facts. Call it whenever the queue is low and there are more.
pub inline fn NameQueue.refill(edit self, fill: fn(edit Triples)) {
  was_empty = @count() == 0
  @facts.remove_first(@front)
  @front = 0
  fill(edit @facts)
  if was_empty {
    for i in 0..min(@facts.size, offset_distance) {
      @each_new_node(i, node => @image.nodes.prefetch_offset(node))
    }

    for i in 0..min(@facts.size, offset_distance) {
      @each_new_node(i, node => @image.nodes.prefetch_text(node))
    }
  }
}

pub inline fn NameQueue.pop(edit self) -> Fact {
  if @front + offset_distance < @facts.size {
    @each_new_node(@front + offset_distance, node => @image.nodes.prefetch_offset(node))
  }

  if @front + text_distance < @facts.size {
    @each_new_node(@front + text_distance, node => @image.nodes.prefetch_text(node))
  }

  fact = @facts.at(@front)
  @front += 1
  if fact.subject != @last.subject {
    @last_names.subject = naming.name(@image, :subject, fact.subject)
  }

  if fact.relation != @last.relation {
    @last_names.relation = naming.name(@image, :relation, fact.relation)
  }

  if fact.object != @last.object {
    @last_names.object = naming.name(@image, :object, fact.object)
  }

  @last = fact
  @last_names
}

// Visits a fact's subject and object, unless the fact before it has the same one.
inline fn NameQueue.each_new_node(self, i: Int, visit: fn(Int)) {
  fact = @facts.at(i)
  before = if i == 0 { @last } else { @facts.at(i - 1) }
  if fact.subject != before.subject { visit(fact.subject) }
  if fact.object != before.object { visit(@image.nodes.first_object() + fact.object) }
}
