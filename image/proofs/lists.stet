// Facts about any lists, which only proofs use.

pub proof fn distinct_items_count_once<T: Exact + Equal>(items: [T], item: T) {
  require items.all_distinct(each => each)
  claim items.count_of(item) == Int(items.has(item))
}

pub proof fn same_members_once<T: Exact + Equal>(a: [T], b: [T]) {
  require a.all_distinct(item => item), b.all_distinct(item => item)
  require every item in a { b.has(item) }
  require every item in b { a.has(item) }
  claim is_permutation(a, b)
}
