// Turns the names in a fact into the numbers that the layers use, and back.

import ./image { Image }

pub type Role = subject | relation | object

pub inline fn name(image: Image, role: Role, number: u32) -> Str {
  match role {
    :subject => image.nodes.name(number)
    :relation => image.relations.name(number)
    :object => image.nodes.name(image.nodes.first_object() + number)
  }
}

// Returns none if no fact has the name in that role.
pub fn number(image: Image, role: Role, name: Str) -> u32? {
  match role {
    :subject => u32(try image.nodes.subject(name))
    :relation => u32(try image.relations.number(name))
    :object => u32((try image.nodes.object(name)) - image.nodes.first_object())
  }
}

// Returns the number that a name has in another role, or none if no fact has it in that role.
pub fn renumber(image: Image, known: u32, from: Role, to: Role) -> u32? {
  first_object = image.nodes.first_object()
  match (from, to) {
    (:subject, :subject) | (:relation, :relation) | (:object, :object) => known
    (:subject, :object) => if known >= first_object { u32(known - first_object) } else { none }
    (:object, :subject) => {
      node = first_object + known
      if node < image.nodes.subject_count() { u32(node) } else { none }
    }
    (:relation, _) | (_, :relation) => number(image, to, name(image, from, known))
  }
}
