// Gives facts their names. A name costs two cache misses, for its offset and then its text, so
// facts wait in a queue while both are fetched.

import ./image { Image }
import ./layers { Triple }
import ./named_fact { Fact }
import ./naming
import ./nodes { Location }
import ./proofs/names { names_of }
import ./triples { Triples }

// How far from the front of the queue each fetch starts.
const offset_distance = 20
const text_distance = 10

const ring_size = 16

pub type NameQueue {
  pub readonly image: read Image,
  facts: Triples,
  front: Int where 0 <= it <= triples.capacity,
  // Where the names of the first few facts are. The front fact's are at `ring_front`.
  subjects: [Location; ring_size],
  objects: [Location; ring_size],
  ring_front: Int where 0 <= it < ring_size,
  // The fact that left last. The next one often shares some of its names.
  last: Triple,
  last_names: Fact,
}
  claim @front <= @facts.size

// The facts that are waiting.
pub spec fn NameQueue.list(self) -> [Triple] { @facts.list()[@front..] }

// Whether `pop` will give the right names.
pub spec fn NameQueue.is_ready(self) -> Bool {
  @has_last_names() and @has_located(min(@count(), text_distance))
}

// Whether it can be refilled, since `pop` will still locate every new fact in time.
pub spec fn NameQueue.can_grow(self) -> Bool { @count() == 0 or @count() >= text_distance }

spec fn NameQueue.has_last_names(self) -> Bool {
  names = names_of(@image, @last)
  (@last.subject == unused or @last_names.subject == names.subject)
    and (@last.object == unused or @last_names.object == names.object)
}

spec fn NameQueue.has_located(self, count: Int) -> Bool {
  require count <= @count()

  every distance in 0..count {
    before = if distance == 0 { @last } else { @list()[distance - 1] }
    slot = (@ring_front + distance) % ring_size
    is_located(@image, @list()[distance], before, @subjects[slot], @objects[slot])
  }
}

// A name that's the same as the one before it needs no location.
spec fn is_located(
  image: Image,
  fact: Triple,
  before: Triple,
  subject: Location,
  object: Location,
) -> Bool {
  opaque

  nodes = image.nodes
  (fact.subject == before.subject or subject == nodes.location_of(fact.subject))
    and (fact.object == before.object
      or object == nodes.location_of(nodes.first_object() + fact.object))
}

// No name has this number.
const unused: u32 = 0xffff_ffff

pub inline fn NameQueue.new(image: Image) -> NameQueue {
  NameQueue {
    image,
    facts: Triples.new(),
    front: 0,
    subjects: [Location {}; ring_size],
    objects: [Location {}; ring_size],
    ring_front: 0,
    last: Triple { subject: unused, relation: unused, object: unused },
    last_names: Fact { subject: "", relation: "", object: "" },
  }
}

pub inline fn NameQueue.count(self) -> Int { @facts.size - @front }
pub inline fn NameQueue.is_low(self) -> Bool { @count() <= offset_distance }

// Lets `fill` add facts. It has to be called whenever the queue is low and there are more, and has
// to add all that fit, since `pop` only locates a fact's names as it passes `text_distance`.
pub inline fn NameQueue.refill(edit self, fill: fn(edit Triples)) {
  was_empty = @count() == 0
  @facts.remove_first(@front)
  @front = 0
  fill(edit @facts)
  if was_empty { @fetch_first() }
}

inline fn NameQueue.fetch_first(edit self) {
  proved require @front == 0
  claim identical(self, NameQueue { ..old self, subjects: @subjects, objects: @objects })
  claim @has_located(min(@count(), ring_size))

  for i in 0..min(@facts.size, offset_distance) {
    @each_new_node(@facts.at(i), @before(i), node => @image.nodes.prefetch_name(node))
  }

  for i in 0..min(@facts.size, ring_size) {
    invariant @has_located(i)

    @locate(i, @facts.at(i), @before(i))
  }
}

inline fn NameQueue.before(self, i: Int) -> Triple {
  if i == 0 { @last } else { @facts.at(i - 1) }
}

pub inline fn NameQueue.pop(edit self) -> Fact {
  spec first = (old self).list().first()
  claim (old self).count() > 0
    and @list() == (old self).list()[1..]
    and identical(@image, old @image)
  claim if @image.is_sound()
      and (old self).is_ready()
      and first is some(fact)
      and @image.counts().has(fact) {
    @is_ready() and result.names() == names_of(@image, fact)
  }

  (near, far) = (@front + text_distance, @front + offset_distance)
  if far < @facts.size {
    @each_new_node(@facts.at(far), @facts.at(far - 1), node => @image.nodes.prefetch_offset(node))
  }

  if near < @facts.size { @locate(text_distance, @facts.at(near), @facts.at(near - 1)) }

  fact = @facts.at(@front)
  proof unfold is_located(@image, fact, @last, @subjects[@ring_front], @objects[@ring_front])
  if fact.subject != @last.subject {
    @last_names.subject = @image.nodes.name_at(@subjects[@ring_front])
  }

  if fact.object != @last.object {
    @last_names.object = @image.nodes.name_at(@objects[@ring_front])
  }

  @last_names.relation = naming.name(@image, :relation, fact.relation)
  @last = fact
  @front += 1
  @ring_front = (@ring_front + 1) % ring_size
  @last_names
}

inline fn NameQueue.each_new_node(self, fact: Triple, before: Triple, visit: fn(Int)) {
  if fact.subject != before.subject { visit(fact.subject) }
  if fact.object != before.object { visit(@image.nodes.first_object() + fact.object) }
}

inline fn NameQueue.locate(edit self, distance: Size, fact: Triple, before: Triple) {
  spec own = (old @ring_front + distance) % ring_size
  claim identical(self, NameQueue { ..old self, subjects: @subjects, objects: @objects })
  claim is_located(@image, fact, before, @subjects[own], @objects[own])
  claim every other in 0..ring_size {
    other == own
      or @subjects[other] == (old @subjects)[other] and @objects[other] == (old @objects)[other]
  }

  slot = (@ring_front + distance) % ring_size
  if fact.subject != before.subject { @subjects[slot] = @image.nodes.locate(fact.subject) }
  if fact.object != before.object {
    @objects[slot] = @image.nodes.locate(@image.nodes.first_object() + fact.object)
  }
}
