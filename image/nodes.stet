// The names of subjects and objects, which together are called nodes. They're in three
// dictionaries, so that none is stored twice, and are numbered straight through:
//
//   only subjects | shared | only objects
//
// So the subjects are the nodes below `subject_count`, the objects are those from `first_object`
// on, and a name has the same number in both roles.

part proofs/nodes

import cursor { Cursor }
import ./damage { Damaged, insist }
import ./dictionary { Dictionary, size_bit }
import ./dictionary_writer
import ./name_list { NameList }
import ./parts { PartSize }
import ./span { Span }

pub type Use = only_subject | shared | only_object

type Node = Int where 0 <= it <= 1 << 57
type Home = Int where 0 <= it < 3

// The arrays have an item for each Use.
pub type Nodes {
  dictionaries: [Dictionary; 3],
  first_nodes: [Node; 3],
  // Which sizes of name are likely to be in a dictionary, and which in the shared one instead.
  likely_sizes: [(u64, u64); 3],
}
  claim @first_nodes[0] == 0 and @first_nodes[1] == @dictionaries[0].size
  claim @first_nodes[2] == @dictionaries[0].size + @dictionaries[1].size

pub spec fn Nodes.count(self) -> Int { @first_object() + @object_count() }

// A node's name.
pub spec fn Nodes.spelling(self, node: Int) -> [u8] {
  home = @home(node)
  @dictionaries[home].spelling(node - @first_nodes[home])
}

// Whether each dictionary is sound, and no name is in two of them.
pub spec fn Nodes.is_sound(self) -> Bool {
  @dictionaries[0].is_sound()
    and @dictionaries[1].is_sound()
    and @dictionaries[2].is_sound()
    and are_apart(@dictionaries[0], @dictionaries[1])
    and are_apart(@dictionaries[0], @dictionaries[2])
    and are_apart(@dictionaries[1], @dictionaries[2])
}

// Appends the dictionaries of distinct names, and returns the number that each name was given.
pub fn put(
  edit out: List<u8>,
  take names: NameList,
  uses: [Use],
  part_size: PartSize,
) -> List<u32> {
  var orders = List<List<u32>>()
  for use in Use.all {
    orders.push(dictionary_writer.put(edit out, names, positions_of(uses, use), part_size))
  }

  _ = take names  // This makes room for the numbers.

  var numbers = List.filled(uses.size, u32(0)), next = u32(0)
  for order in orders {
    for position in order {
      numbers[position] = next
      next += 1
    }
  }

  numbers
}

fn positions_of(uses: [Use], wanted: Use) -> List<u32> {
  count = uses.count(use => use == wanted)
  var positions = List.filled(count + 1, u32(0)), found = 0
  for i, use in uses {
    positions[found] = u32(i)
    found += Int(use == wanted)
  }

  positions.truncate(count)
  positions
}

pub fn read(edit input: Cursor) -> Nodes {
  only_subjects = dictionary.read(edit input)
  shared = dictionary.read(edit input)
  only_objects = dictionary.read(edit input)
  Nodes {
    first_nodes: [0, only_subjects.size, only_subjects.size + shared.size],
    likely_sizes: [
      (likely_sizes(only_subjects, shared), likely_sizes(shared, only_subjects)),
      (0, 0),
      (likely_sizes(only_objects, shared), likely_sizes(shared, only_objects)),
    ],
    dictionaries: [only_subjects, shared, only_objects],
  }
}

// A dictionary that's this many times smaller than its rival has too few of the names to be worth
// fetching at the same time. It's a rough figure, and no answer depends on it.
const lopsided_ratio = 8

// Returns the sizes of name to expect in a dictionary. A far smaller one leaves its rival the sizes
// that they share.
fn likely_sizes(own: Dictionary, rival: Dictionary) -> u64 {
  own.common_sizes()
    & ~(if own.size < rival.size / lopsided_ratio { rival.common_sizes() } else { 0 })
}

// Refuses the dictionaries unless each is sound, and no name is in two of them.
pub fn Nodes.check(self, part_size: PartSize = parts.usual_size) fails Damaged {
  claim if succeeds { @is_sound() }
  claim never panics

  [only_subjects, shared, only_objects] = @dictionaries
  subject_sizes = only_subjects.check(part_size)
  shared_sizes = shared.check(part_size)
  object_sizes = only_objects.check(part_size)
  check_apart(only_subjects, subject_sizes, shared, shared_sizes, part_size)
  check_apart(only_subjects, subject_sizes, only_objects, object_sizes, part_size)
  check_apart(shared, shared_sizes, only_objects, object_sizes, part_size)
}

// Looks for the smaller dictionary's names in the larger.
fn check_apart(a: Dictionary, a_sizes: u64, b: Dictionary, b_sizes: u64, part_size: PartSize)
    fails Damaged {
  proved require a.is_sound(), b.is_sound(), a.has_sizes_in(a_sizes), b.has_sizes_in(b_sizes)
  claim if succeeds { are_apart(a, b) }
  claim never panics

  if a_sizes & b_sizes == 0 {
    proof apart_by_size(a, b, a_sizes, b_sizes)
  } else if a.size < b.size {
    insist(not a.overlaps(b, b_sizes, part_size))
  } else {
    insist(not b.overlaps(a, a_sizes, part_size))
  }
}

pub inline fn Nodes.first_object(self) -> Int { @first_nodes[1] }
pub inline fn Nodes.subject_count(self) -> Int { @first_nodes[2] }
pub inline fn Nodes.object_count(self) -> Int { @dictionaries[1].size + @dictionaries[2].size }

pub inline fn Nodes.name(self, node: Int) -> Str {
  claim result == @spelling(node)

  home = @home(node)
  @dictionaries[home].name(node - @first_nodes[home])
}

// Reading a name at random misses the cache twice. Call this, and a while later `locate`.
pub inline fn Nodes.prefetch_offset(self, node: Int) {
  home = @home(node)
  @dictionaries[home].prefetch_offset(node - @first_nodes[home])
}

// Starts to fetch a name's offset and its likely text together, for when there's no time to wait.
pub inline fn Nodes.prefetch_name(self, node: Int) {
  home = @home(node)
  @dictionaries[home].prefetch_name(node - @first_nodes[home])
}

// Which dictionary has a name, and where it is in that one's text.
pub data Location { home: Home = 0, span: Span = Span { start: 0, end: 0 } }

pub spec fn Nodes.location_of(self, node: Int) -> Location {
  home = @home(node)
  Location { home, span: @dictionaries[home].span_of(node - @first_nodes[home]) }
}

pub spec fn Nodes.spelling_at(self, location: Location) -> [u8] {
  @dictionaries[location.home].spelling_at(location.span)
}

// Finds a name, and starts to fetch it.
pub inline fn Nodes.locate(self, node: Int) -> Location {
  claim result == @location_of(node)

  home = @home(node)
  Location { home, span: @dictionaries[home].locate(node - @first_nodes[home]) }
}

pub inline fn Nodes.name_at(self, location: Location) -> Str {
  claim result == @spelling_at(location)

  @dictionaries[location.home].name_at(location.span)
}

inline fn Nodes.home(self, node: Int) -> Home {
  Int(node >= @first_object()) + Int(node >= @subject_count())
}

// A search for a subject or an object, which is in either its `own` dictionary or the shared one. A
// name's size often tells which, as with URLs and labels. That only decides what's fetched and
// tried first.
pub type Lookup {
  pub readonly name: Str,
  hash: u64,
  first: Use,
  second: Use,
  are_both_likely: Bool,
}
  claim @hash == dictionary.hashed(@name) and (@first is :shared or @second is :shared)

pub spec fn Lookup.own(self) -> Use {
  if @first is :shared { @second } else { @first }
}

// Whether a node is in the shared dictionary or in another one.
pub spec fn Nodes.is_shared_or(self, own: Use, node: Int) -> Bool {
  0 <= node < @count() and (@home(node) == Int(own) or @home(node) == Int(Use.shared))
}

// Names are in the order of their hashes, so `prefetch_near` is given a node that's close to the
// name's.
pub inline fn Nodes.start_lookup(self, name: Str, own: Use, prefetch_near: fn(Int)) -> Lookup {
  from name
  claim result.name == name and result.own() == own

  hash = dictionary.saved_hash(name)
  (own_sizes, shared_sizes) = @likely_sizes[Int(own)]
  (first, second) = if own_sizes & size_bit(name.size) != 0 {
    (own, Use.shared)
  } else {
    (Use.shared, own)
  }

  are_both_likely = own_sizes & shared_sizes & size_bit(name.size) != 0
  prefetch_near(@first_nodes[Int(first)] + @dictionaries[Int(first)].prefetch_bucket(hash))
  if are_both_likely {
    prefetch_near(@first_nodes[Int(second)] + @dictionaries[Int(second)].prefetch_bucket(hash))
  }

  Lookup { name, hash, first, second, are_both_likely }
}

// Starts to fetch the names that a lookup will probably compare. It passes on their nodes, so that
// the caller can fetch their facts at the same time.
pub inline fn Nodes.prefetch_candidates(self, lookup: Lookup, prefetch_facts: fn(Span)) {
  for attempt in 0..=Int(lookup.are_both_likely) {
    home = Int(if attempt == 0 { lookup.first } else { lookup.second })
    candidates = @dictionaries[home].candidates(lookup.hash)
    @dictionaries[home].prefetch_names(candidates)
    prefetch_facts(candidates.moved(@first_nodes[home]))
  }
}

// Returns the node with the name, if some fact has it in the lookup's role.
pub inline fn Nodes.finish_lookup(self, lookup: Lookup) -> Int? {
  claim if result is some(node) {
    @is_shared_or(lookup.own(), node) and @spelling(node) == lookup.name
  }

  claim if result is none and @is_sound() {
    every node in 0..@count() {
      not @is_shared_or(lookup.own(), node) or @spelling(node) != lookup.name
    }
  }

  for attempt, use in [lookup.first, lookup.second] {
    invariant if @is_sound() and attempt > 0 { @dictionaries[Int(lookup.first)].lacks(lookup.name) }
    invariant if @is_sound() and attempt > 1 {
      @dictionaries[Int(lookup.second)].lacks(lookup.name)
    }

    names = @dictionaries[Int(use)]
    if names.number_among(names.candidates(lookup.hash), lookup.name) is some(number) {
      return @first_nodes[Int(use)] + number
    }
  }

  none
}

pub fn Nodes.subject(self, name: Str) -> Int? {
  @finish_lookup(@start_lookup(name, :only_subject, _ => {}))
}

pub fn Nodes.object(self, name: Str) -> Int? {
  @finish_lookup(@start_lookup(name, :only_object, _ => {}))
}
