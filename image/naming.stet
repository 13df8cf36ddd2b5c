// Turns the names in a fact into the numbers that the layers use, and back.

import ./image { Image }

pub type Role = subject | relation | object

pub inline fn name(image: Image, role: Role, number: u32) -> Str {
  match role {
    :subject => image.nodes.name(number)
    :relation => image.relations.name(number)
    :object => image.nodes.name(image.nodes.first_object() + number)
  }
}

// Returns none if no fact has the name in that role.
pub fn number(image: Image, role: Role, name: Str) -> u32? {
  match role {
    :subject => u32(try image.nodes.subject(name))
    :relation => u32(try image.relations.number(name))
    :object => u32((try image.nodes.object(name)) - image.nodes.first_object())
  }
}
