// Why no two nodes have the same name.

part of nodes

// Whether two of the dictionaries have no name in common.
spec fn are_apart(a: Dictionary, b: Dictionary) -> Bool {
  opaque

  every i in 0..a.size { b.lacks(a.spelling(i)) }
}

proof fn apart_names_differ(a: Dictionary, b: Dictionary, i: Int, j: Int) {
  require are_apart(a, b), 0 <= i < a.size, 0 <= j < b.size
  claim a.spelling(i) != b.spelling(j)
}

proof fn apart_by_size(a: Dictionary, b: Dictionary, a_sizes: u64, b_sizes: u64) {
  require a.has_sizes_in(a_sizes), b.has_sizes_in(b_sizes), a_sizes & b_sizes == 0
  claim are_apart(a, b)

  prove every i in 0..a.size {
    every j in 0..b.size { b.spelling(j) != a.spelling(i) }
  } by {
    if b.spelling(j) == a.spelling(i) {
      dictionary.shared_size(a_sizes, b_sizes, a.spelling(i).size)
    }
  }
}

pub proof fn Nodes.names_differ(self, i: Int, j: Int) {
  require @is_sound(), 0 <= i < j < @count()
  claim @spelling(i) != @spelling(j)

  a = @home(i)
  b = @home(j)
  if a == b {
    @dictionaries[a].names_differ(i - @first_nodes[a], j - @first_nodes[b])
  } else {
    apart_names_differ(@dictionaries[a], @dictionaries[b], i - @first_nodes[a], j - @first_nodes[b])
  }
}
