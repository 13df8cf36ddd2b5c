// The names of subjects and objects, which together are called nodes. They're in three
// dictionaries, so that none is stored twice, and are numbered straight through:
//
//   only subjects | shared | only objects
//
// So the subjects are the nodes below `subject_count`, the objects are those from `first_object`
// on, and a name has the same number in both roles.

import cursor { Cursor }
import ./damage { Damaged, insist }
import ./dictionary { Dictionary }

pub type Use = only_subject | shared | only_object

pub type Nodes { only_subjects: Dictionary, shared: Dictionary, only_objects: Dictionary }

// Appends the dictionaries of distinct names, and returns the number that each name was given.
pub fn put(
  edit out: List<u8>,
  size: Size,
  name_at: fn(Int) -> Str,
  use_at: fn(Int) -> Use,
) -> List<u32> {
  var numbers = List.filled(size, u32(0)), next = u32(0)
  for use in Use.all {
    var members = List<u32>()
    for i in 0..size {
      if use_at(i) == use { members.push(u32(i)) }
    }

    for position in dictionary.put(edit out, members.map(i => name_at(i))) {
      numbers[members[position]] = next
      next += 1
    }
  }

  numbers
}

pub fn read(edit input: Cursor) -> Nodes {
  Nodes {
    only_subjects: dictionary.read(edit input),
    shared: dictionary.read(edit input),
    only_objects: dictionary.read(edit input),
  }
}

// Refuses the dictionaries unless each is sound, and no name is in two of them.
pub fn Nodes.check(self) fails Damaged {
  @only_subjects.check()
  @shared.check()
  @only_objects.check()
  insist(not @shared.overlaps(@only_subjects) and not @shared.overlaps(@only_objects))
  insist(not @only_subjects.overlaps(@only_objects))
}

pub inline fn Nodes.first_object(self) -> Int { @only_subjects.size }
pub inline fn Nodes.subject_count(self) -> Int { @only_subjects.size + @shared.size }
pub inline fn Nodes.object_count(self) -> Int { @shared.size + @only_objects.size }

pub fn Nodes.name(self, node: Int) -> Str {
  if node < @first_object() { return @only_subjects.name(node) }
  if node < @subject_count() { return @shared.name(node - @first_object()) }
  @only_objects.name(node - @subject_count())
}

// Returns the node with this name, if it's the subject of some fact.
pub fn Nodes.subject(self, name: Str) -> Int? {
  @shared_node(name) else @only_subjects.number(name)
}

// Returns the node with this name, if it's the object of some fact.
pub fn Nodes.object(self, name: Str) -> Int? {
  @shared_node(name) else @only_objects.number(name).map(number => @subject_count() + number)
}

fn Nodes.shared_node(self, name: Str) -> Int? { @first_object() + try @shared.number(name) }
