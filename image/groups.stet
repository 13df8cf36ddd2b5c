// A counting sort, which lays numbered groups end to end. Each keeps its items in the order that
// they were added.

pub type Groups<T: Plain> {
  // Where each group starts, and then where the last one ends. That holds once every item has been
  // added. Until then, the entry after a group's is where its next item goes.
  pub readonly starts: List<u32>,
  pub items: List<T>,
}

// Makes room for `size` items, given the group of each in any order. They then have to be added.
pub fn with_room<T: Plain>(
  group_count: Size,
  size: Size,
  filler: T,
  group_at: fn(Int) -> Int,
) -> Groups<T> {
  var starts = List.filled(group_count + 1, u32(0)), total = u32(0)
  for i in 0..size { starts[group_at(i) + 1] += 1 }
  for edit entry in starts { total += replace(edit entry, total) }
  Groups { starts, items: List.filled(size, filler) }
}

pub inline fn Groups.add(edit self, group: Int, item: T) {
  @items[@starts[group + 1]] = item
  @starts[group + 1] += 1
}

pub inline fn Groups.group(self, number: Int) -> edit [T] {
  @items[@starts[number]..@starts[number + 1]]
}

// Groups the numbers from 0 up to `size`.
pub fn of_positions(group_count: Size, size: Size, group_at: fn(Int) -> Int) -> Groups<u32> {
  var groups = with_room(group_count, size, u32(0), i => group_at(i))
  for i in 0..size { groups.add(group_at(i), u32(i)) }
  groups
}

// Groups a list's items, given the group of each.
pub fn of_items<T: Plain>(group_count: Size, items: [T], homes: [u32]) -> Groups<T> {
  require homes.size == items.size

  var starts = List.filled(group_count + 1, u32(0)), total = u32(0), grouped = copy items
  for home in homes { starts[home + 1] += 1 }
  for edit entry in starts { total += replace(edit entry, total) }

  // A store holds up later loads until its place is known, so a batch's places are found first.
  var places = [u32(0); 256]
  for first in 0..items.size by places.size {
    batch = homes[first..min(first + places.size, items.size)]
    for home in batch { starts.prefetch(home + 1) }
    for i, home in batch {
      places[i] = starts[home + 1]
      starts[home + 1] += 1
      grouped.prefetch(places[i])
    }

    for i in 0..batch.size { grouped[places[i]] = items[first + i] }
  }

  Groups { starts, items: grouped }
}
