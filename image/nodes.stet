// The names of subjects and objects, which together are called nodes. They're in three
// dictionaries, so that none is stored twice, and are numbered straight through:
//
//   only subjects | shared | only objects
//
// So the subjects are the nodes below `subject_count`, the objects are those from `first_object`
// on, and a name has the same number in both roles.

import cursor { Cursor }
import ./damage { Damaged, insist }
import ./dictionary { Dictionary }
import ./name_list { NameList }
import ./parts { PartSize }

pub type Use = only_subject | shared | only_object

pub type Nodes { only_subjects: Dictionary, shared: Dictionary, only_objects: Dictionary }

// Appends the dictionaries of distinct names, and returns the number that each name was given.
pub fn put(
  edit out: List<u8>,
  take names: NameList,
  uses: [Use],
  part_size: PartSize,
) -> List<u32> {
  var orders = List<List<u32>>()
  for use in Use.all {
    orders.push(dictionary.put(edit out, names, positions_of(uses, use), part_size))
  }

  _ = take names  // This makes room for the numbers.

  var numbers = List.filled(uses.size, u32(0)), next = u32(0)
  for order in orders {
    for position in order {
      numbers[position] = next
      next += 1
    }
  }

  numbers
}

fn positions_of(uses: [Use], wanted: Use) -> List<u32> {
  count = uses.count(use => use == wanted)
  var positions = List.filled(count + 1, u32(0)), found = 0
  for i, use in uses {
    positions[found] = u32(i)
    found += Int(use == wanted)
  }

  positions.truncate(count)
  positions
}

pub fn read(edit input: Cursor) -> Nodes {
  Nodes {
    only_subjects: dictionary.read(edit input),
    shared: dictionary.read(edit input),
    only_objects: dictionary.read(edit input),
  }
}

// Refuses the dictionaries unless each is sound, and no name is in two of them.
pub fn Nodes.check(self) fails Damaged {
  @only_subjects.check()
  @shared.check()
  @only_objects.check()
  insist(not @shared.overlaps(@only_subjects) and not @shared.overlaps(@only_objects))
  insist(not @only_subjects.overlaps(@only_objects))
}

pub inline fn Nodes.first_object(self) -> Int { @only_subjects.size }
pub inline fn Nodes.subject_count(self) -> Int { @only_subjects.size + @shared.size }
pub inline fn Nodes.object_count(self) -> Int { @shared.size + @only_objects.size }

pub fn Nodes.name(self, node: Int) -> Str {
  if node < @first_object() { return @only_subjects.name(node) }
  if node < @subject_count() { return @shared.name(node - @first_object()) }
  @only_objects.name(node - @subject_count())
}

// Returns the node with this name, if it's the subject of some fact.
pub fn Nodes.subject(self, name: Str) -> Int? {
  @shared_node(name) else @only_subjects.number(name)
}

// Returns the node with this name, if it's the object of some fact.
pub fn Nodes.object(self, name: Str) -> Int? {
  @shared_node(name) else @only_objects.number(name).map(number => @subject_count() + number)
}

fn Nodes.shared_node(self, name: Str) -> Int? { @first_object() + try @shared.number(name) }
