// Turns the names in a fact into the numbers that the layers use, and back.

part proofs/naming

import ./image { Image }
import ./layers { Triple }
import ./nodes { Lookup, Use }

pub type Role = subject | relation | object

// A part that's none is blank.
pub data Query { subject: u32?, relation: u32?, object: u32? }

pub spec fn Query.fits(self, fact: Triple) -> Bool {
  (@subject is none or @subject == fact.subject)
    and (@relation is none or @relation == fact.relation)
    and (@object is none or @object == fact.object)
}

// Whether it begins from the object.
pub spec fn Query.is_backward(self) -> Bool { @subject is none and @object is not none }

pub inline fn part(fact: Triple, role: Role) -> u32 {
  match role {
    :subject => fact.subject
    :relation => fact.relation
    :object => fact.object
  }
}

pub inline fn Query.part(self, role: Role) -> u32? {
  match role {
    :subject => @subject
    :relation => @relation
    :object => @object
  }
}

pub inline fn Query.with_part(self, role: Role, number: u32) -> Query {
  match role {
    :subject => Query { ..self, subject: number }
    :relation => Query { ..self, relation: number }
    :object => Query { ..self, object: number }
  }
}

// Returns how many names have a role.
pub inline fn count(image: Image, role: Role) -> Int {
  match role {
    :subject => image.nodes.subject_count()
    :relation => image.relations.size
    :object => image.nodes.object_count()
  }
}

pub spec fn has_name(image: Image, role: Role, number: Int) -> Bool {
  0 <= number < count(image, role)
}

// Whether each number that a query gives has a name.
pub spec fn is_named(image: Image, wanted: Query?) -> Bool {
  query = wanted else return true
  is_blank_or_named(image, :subject, query.subject)
    and is_blank_or_named(image, :relation, query.relation)
    and is_blank_or_named(image, :object, query.object)
}

spec fn is_blank_or_named(image: Image, role: Role, part: u32?) -> Bool {
  if part is some(number) { has_name(image, role, number) } else { true }
}

// The name that has a number in a role.
pub spec fn spelling(image: Image, role: Role, number: Int) -> [u8] {
  match role {
    :subject => image.nodes.spelling(number)
    :relation => image.relations.spelling(number)
    :object => image.nodes.spelling(image.nodes.first_object() + number)
  }
}

// Whether `found` is the one number that a name has in a role, or is none and it has no number.
pub spec fn is_number_of(image: Image, role: Role, name: [u8], found: u32?) -> Bool {
  (if found is some(number) { has_name(image, role, number) } else { true }) and every number: u32 {
    if has_name(image, role, number) {
      (spelling(image, role, number) == name) == (found == number)
    }
  }
}

// Whether a part of a query stands for a part of a pattern.
pub spec fn stands_for(image: Image, role: Role, number: u32?, name: Str?) -> Bool {
  if name is some(given) {
    number is not none and is_number_of(image, role, given, number)
  } else {
    number is none
  }
}

// Whether a name is given, and no fact has it in a role.
pub spec fn is_absent(image: Image, role: Role, name: Str?) -> Bool {
  name is some(given) and is_number_of(image, role, given, none)
}

// Returns none if a name isn't in any fact in its role. The names are looked up side by side, and
// what the search will read is fetched along with them.
pub simd fn query(image: Image, subject: Str?, relation: Str?, object: Str?) -> Query? {
  claim if image.has_sound_names() and result is some(found) {
    stands_for(image, :subject, found.subject, subject)
      and stands_for(image, :relation, found.relation, relation)
      and stands_for(image, :object, found.object, object)
  }

  claim if image.has_sound_names() and result is none {
    is_absent(image, :subject, subject)
      or is_absent(image, :relation, relation)
      or is_absent(image, :object, object)
  }

  nodes = image.nodes
  subject_lookup: Lookup? = if subject is some(given) {
    nodes.start_lookup(given, :only_subject, node => image.layers.pair_bounds.prefetch_guess(node))
  } else {
    none
  }

  object_lookup: Lookup? = if object is some(given) {
    nodes.start_lookup(given, :only_object, node => {
      if subject is none { image.by_object.prefetch_guess(node - nodes.first_object()) }
    })
  } else {
    none
  }

  var found = Query { subject: none, relation: none, object: none }
  if relation is some(given) { found.relation = try relation_number(image, given) }

  if subject_lookup is some(lookup) {
    reads_facts = relation is not none or object is not none
    nodes.prefetch_candidates(
      lookup,
      subjects => image.layers.prefetch_subjects(subjects, reads_facts),
    )
  }

  if object_lookup is some(lookup) {
    nodes.prefetch_candidates(lookup, objects => {
      if subject is none {
        image.by_object.prefetch(objects.moved(-nodes.first_object()), relation is not none)
      }
    })
  }

  if subject_lookup is some(lookup) { found.subject = try finish_lookup(image, :subject, lookup) }
  if object_lookup is some(lookup) { found.object = try finish_lookup(image, :object, lookup) }
  found
}

inline fn relation_number(image: Image, name: Str) -> u32? {
  claim if image.has_sound_names() { is_number_of(image, :relation, name, result) }

  cached = image.cached_relations.number(name) else return number(image, :relation, name)
  proof if image.has_sound_names() { only_number(image, :relation, name, cached) }
  cached
}

inline fn finish_lookup(image: Image, role: Role, lookup: Lookup) -> u32? {
  proved require role is not :relation
  proved require lookup.own() == if role is :subject { Use.only_subject } else { Use.only_object }
  claim if image.has_sound_names() { is_number_of(image, role, lookup.name, result) }

  node = try image.nodes.finish_lookup(lookup)
  found = u32(if role is :subject { node } else { node - image.nodes.first_object() })
  proof if image.has_sound_names() { only_number(image, role, lookup.name, found) }
  found
}

pub inline fn name(image: Image, role: Role, number: u32) -> Str {
  claim if image.has_sound_names() { result == spelling(image, role, number) }

  match role {
    :subject => image.nodes.name(number)
    :relation => image.cached_relations.name(number) else image.relations.name(number)
    :object => image.nodes.name(image.nodes.first_object() + number)
  }
}

// Returns none if no fact has the name in that role.
pub fn number(image: Image, role: Role, name: Str) -> u32? {
  claim if image.has_sound_names() { is_number_of(image, role, name, result) }

  found = match role {
    :subject => u32(try image.nodes.subject(name))
    :relation => u32(try image.relations.number(name))
    :object => u32((try image.nodes.object(name)) - image.nodes.first_object())
  }

  proof if image.has_sound_names() { only_number(image, role, name, found) }
  found
}

// Returns the number that a name has in another role, or none if no fact has it in that role.
pub fn renumber(image: Image, known: u32, from: Role, to: Role) -> u32? {
  spec applies = image.has_sound_names() and has_name(image, from, known)
  claim if applies {
    is_number_of(image, to, spelling(image, from, known), result)
  }

  proof if applies {
    only_number(image, from, spelling(image, from, known), known)
  }

  prove every other: u32 {
    if applies
        and has_name(image, to, other)
        and (from, to) is (:subject, :object) | (:object, :subject) {
      (spelling(image, to, other) == spelling(image, from, known))
        == (node_of(image, to, other) == node_of(image, from, known))
    }
  } by {
    if from is :subject {
      same_name_same_node(image, known, other)
    } else {
      same_name_same_node(image, other, known)
    }
  }

  first_object = image.nodes.first_object()
  match (from, to) {
    (:subject, :subject) | (:relation, :relation) | (:object, :object) => known
    (:subject, :object) => if known >= first_object { u32(known - first_object) } else { none }
    (:object, :subject) => {
      node = first_object + known
      if node < image.nodes.subject_count() { u32(node) } else { none }
    }
    (:relation, _) | (_, :relation) => number(image, to, name(image, from, known))
  }
}
