// Why comparing numbers is the same as comparing names.

part of naming

pub spec fn node_of(image: Image, role: Role, number: Int) -> Int {
  if role is :object { image.nodes.first_object() + number } else { number }
}

pub proof fn same_name_same_number(image: Image, role: Role, a: Int, b: Int) {
  require image.has_sound_names(), has_name(image, role, a), has_name(image, role, b)
  claim (spelling(image, role, a) == spelling(image, role, b)) == (a == b)

  first = if role is :object { image.nodes.first_object() } else { 0 }
  if a != b {
    if role is :relation {
      image.relations.names_differ(a, b)
    } else {
      image.nodes.names_differ(first + min(a, b), first + max(a, b))
    }
  }
}

pub proof fn same_name_same_node(image: Image, subject: Int, object: Int) {
  require image.has_sound_names(),
    has_name(image, :subject, subject),
    has_name(image, :object, object)

  node = image.nodes.first_object() + object
  claim (spelling(image, :subject, subject) == spelling(image, :object, object))
    == (subject == node)

  if subject != node {
    image.nodes.names_differ(min(subject, node), max(subject, node))
  }
}

proof fn only_number(image: Image, role: Role, name: [u8], number: u32) {
  require image.has_sound_names(),
    has_name(image, role, number),
    spelling(image, role, number) == name
  claim is_number_of(image, role, name, number)

  prove every other: u32 {
    if has_name(image, role, other) { (spelling(image, role, other) == name) == (other == number) }
  } by {
    same_name_same_number(image, role, other, number)
  }
}
