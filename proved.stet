// Laws about several calls. This file is only here for its proofs, and users can't import it.
import ./factstore { Pattern, Store }

// A pattern's count agrees with its listing.
pub fn count_by_listing(store: Store, pattern: Pattern) -> Int {
  claim result == store.count(pattern)

  var matches = store.find(pattern), listed = 0
  while matches.next() is not none {
    invariant listed + matches.count() == store.count(pattern)

    listed += 1
  }

  listed
}
