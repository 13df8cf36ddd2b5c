// A counting sort, which lays numbered groups end to end. Each keeps its items in order.

pub type Groups<T: Plain> {
  // Where each group starts, and then where the last one ends.
  pub readonly starts: List<u32>,
  pub items: List<T>,
}

// Groups a list's items, given the group of each.
pub fn of_items<T: Plain>(group_count: Size, items: [T], homes: [u32]) -> Groups<T> {
  require homes.size == items.size

  var starts = List.filled(group_count + 1, u32(0)), total = u32(0), grouped = copy items
  for home in homes { starts[home + 1] += 1 }
  for edit entry in starts { total += replace(edit entry, total) }

  // A store holds up later loads until its place is known, so a batch's places are found first.
  var places = [u32(0); 256]
  for first in 0..items.size by places.size {
    batch = homes[first..min(first + places.size, items.size)]
    for home in batch { starts.prefetch(home + 1) }
    for i, home in batch {
      places[i] = starts[home + 1]
      starts[home + 1] += 1
      grouped.prefetch(places[i])
    }

    for i in 0..batch.size { grouped[places[i]] = items[first + i] }
  }

  Groups { starts, items: grouped }
}
