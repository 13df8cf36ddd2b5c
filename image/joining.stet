// Joins two patterns. It lists the one with fewer matches, and for each of those facts searches for
// the other, with the linked parts filled in. Names are only read where a link ties a relation to a
// subject or an object, since those are numbered apart.

import ./image { Image }
import ./layers { Triple }
import ./naming { Query, Role }
import ./search { Search }

pub type Side = left | right

pub type Joiner {
  pub readonly starts_from: Side,
  // The starting pattern's facts that haven't been looked up yet.
  pub readonly outer: Search,
  probe: Probe,
  // The starting fact that was looked up last, and what's left of its partners.
  current: Triple,
  partners: Search,
}

// The pattern that's searched for again and again. `is_linked[a][b]` says that role a of the
// starting fact fills its role b.
data Probe { query: Query?, is_linked: [[Bool; 3]; 3] }

// A query is none if nothing can match it.
pub fn start(image: Image, left: Query?, right: Query?, links: [(Role, Role)]) -> Joiner {
  left_search = search.start(image, left)
  right_search = search.start(image, right)
  is_left_first = left_search.remaining <= right_search.remaining

  var is_linked = [[false; 3]; 3]
  for (left_role, right_role) in links {
    (known, filled) = if is_left_first { (left_role, right_role) } else { (right_role, left_role) }
    is_linked[Int(known)][Int(filled)] = true
  }

  Joiner {
    starts_from: if is_left_first { :left } else { :right },
    outer: if is_left_first { left_search } else { right_search },
    probe: Probe { query: if is_left_first { right } else { left }, is_linked },
    current: Triple { subject: 0, relation: 0, object: 0 },
    partners: search.empty(),
  }
}

// Returns a fact of the left pattern and one of the right, whichever the join started from.
pub fn Joiner.next(edit self, image: Image) -> (Triple, Triple)? {
  loop {
    if @partners.next(image) is some(partner) {
      return if @starts_from is :left { (@current, partner) } else { (partner, @current) }
    }

    @current = try @outer.next(image)
    @partners = search.start(image, @probe.filled_from(image, @current))
  }
}

// Returns how many results are left. It counts each starting fact's partners without listing them.
pub fn Joiner.count(self, image: Image) -> Int {
  var outer = copy @outer, total: Int = @partners.remaining
  while outer.next(image) is some(fact) {
    total += search.start(image, @probe.filled_from(image, fact)).remaining
  }

  total
}

// Returns none if a linked name never has its new role, or the part already has another name.
fn Probe.filled_from(self, image: Image, fact: Triple) -> Query? {
  query = try @query
  known = [fact.subject, fact.relation, fact.object]
  var parts = [query.subject, query.relation, query.object]
  for from in Role.all {
    for to in Role.all {
      if not @is_linked[Int(from)][Int(to)] { continue }
      number = try naming.renumber(image, known[Int(from)], from, to)
      if parts[Int(to)] is some(other) and other != number { return none }
      parts[Int(to)] = number
    }
  }

  Query { subject: parts[0], relation: parts[1], object: parts[2] }
}
