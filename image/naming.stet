// Turns the names in a fact into the numbers that the layers use, and back.

import ./image { Image }
import ./nodes { Lookup }

pub type Role = subject | relation | object

// A part that's none is blank.
pub data Query { subject: u32?, relation: u32?, object: u32? }

// Returns none if a name isn't in any fact in its role. The names are looked up side by side, and
// what the search will read is fetched along with them.
pub simd fn query(image: Image, subject: Str?, relation: Str?, object: Str?) -> Query? {
  nodes = image.nodes
  subject_lookup: Lookup? = if subject is some(given) {
    nodes.start_lookup(given, :only_subject, node => image.layers.pair_bounds.prefetch_guess(node))
  } else {
    none
  }

  object_lookup: Lookup? = if object is some(given) {
    nodes.start_lookup(given, :only_object, node => {
      if subject is none { image.by_object.prefetch_guess(node - nodes.first_object()) }
    })
  } else {
    none
  }

  var found = Query { subject: none, relation: none, object: none }
  if relation is some(given) {
    found.relation = image.cached_relations.number(given) else try number(image, :relation, given)
  }

  if subject_lookup is some(lookup) {
    reads_facts = relation is not none or object is not none
    nodes.prefetch_candidates(
      lookup,
      subjects => image.layers.prefetch_subjects(subjects, reads_facts),
    )
  }

  if object_lookup is some(lookup) {
    nodes.prefetch_candidates(lookup, objects => {
      if subject is none {
        image.by_object.prefetch(objects.moved(-nodes.first_object()), relation is not none)
      }
    })
  }

  if subject_lookup is some(lookup) { found.subject = u32(try nodes.finish_lookup(lookup)) }
  if object_lookup is some(lookup) {
    found.object = u32((try nodes.finish_lookup(lookup)) - nodes.first_object())
  }

  found
}

pub inline fn name(image: Image, role: Role, number: u32) -> Str {
  match role {
    :subject => image.nodes.name(number)
    :relation => image.cached_relations.name(number) else image.relations.name(number)
    :object => image.nodes.name(image.nodes.first_object() + number)
  }
}

// Returns none if no fact has the name in that role.
pub fn number(image: Image, role: Role, name: Str) -> u32? {
  match role {
    :subject => u32(try image.nodes.subject(name))
    :relation => u32(try image.relations.number(name))
    :object => u32((try image.nodes.object(name)) - image.nodes.first_object())
  }
}

// Returns the number that a name has in another role, or none if no fact has it in that role.
pub fn renumber(image: Image, known: u32, from: Role, to: Role) -> u32? {
  first_object = image.nodes.first_object()
  match (from, to) {
    (:subject, :subject) | (:relation, :relation) | (:object, :object) => known
    (:subject, :object) => if known >= first_object { u32(known - first_object) } else { none }
    (:object, :subject) => {
      node = first_object + known
      if node < image.nodes.subject_count() { u32(node) } else { none }
    }
    (:relation, _) | (_, :relation) => number(image, to, name(image, from, known))
  }
}
