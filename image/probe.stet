// The pattern that a join searches for again and again, with parts filled in from a starting fact.

import ./image { Image }
import ./layers { Triple }
import ./naming { Query, Role }

// `is_linked[a][b]` says that role a of the starting fact fills the pattern's role b.
pub type Probe { query: Query?, is_linked: [[Bool; 3]; 3], shortcut: [Source; 3]? }

// Where a part's number comes from, in the usual join. There each part is blank, is given, or has
// one link, which doesn't tie a relation to a subject or an object.
type Source = blank | given(u32) | linked(Link)

// A name that has the new role has its old number plus `offset`, which is then below `limit`.
data Link { from: Role, offset: Int, limit: Int }

// A query is none if nothing can match it.
pub fn Probe.new(image: Image, query: Query?, is_linked: [[Bool; 3]; 3]) -> Probe {
  Probe {
    query,
    is_linked,
    shortcut: if query is some(given) { sources(image, given, is_linked) } else { none },
  }
}

fn sources(image: Image, query: Query, is_linked: [[Bool; 3]; 3]) -> [Source; 3]? {
  limits = [image.nodes.subject_count(), image.relations.size, image.nodes.object_count()]
  first_nodes = [0, 0, image.nodes.first_object()]
  var found = [Source.blank; 3]
  for to, given in [query.subject, query.relation, query.object] {
    if given is some(number) { found[to] = :given(number) }
    for from in Role.all {
      if not is_linked[Int(from)][to] { continue }
      if found[to] is not :blank or (from is :relation) != (Role.all[to] is :relation) {
        return none
      }

      found[to] =
        :linked(Link { from, offset: first_nodes[Int(from)] - first_nodes[to], limit: limits[to] })
    }
  }

  found
}

// Returns none if a linked name never has its new role, or the part already has another name.
pub inline fn Probe.filled_from(self, image: Image, fact: Triple) -> Query? {
  parts = @shortcut else return @filled_by_names(image, fact)
  var query = Query { subject: none, relation: none, object: none }
  if parts[0] is not :blank { query.subject = try parts[0].number(fact) }
  if parts[1] is not :blank { query.relation = try parts[1].number(fact) }
  if parts[2] is not :blank { query.object = try parts[2].number(fact) }
  query
}

inline fn Source.number(self, fact: Triple) -> u32? {
  match self {
    :blank => none
    :given(number) => number
    :linked(link) => {
      known = match link.from {
        :subject => fact.subject
        :relation => fact.relation
        :object => fact.object
      }

      number = link.offset + known
      if 0 <= number < link.limit { u32(number) } else { none }
    }
  }
}

// This handles any links. It reads a name where a link ties a relation to a subject or an object,
// since those are numbered apart.
fn Probe.filled_by_names(self, image: Image, fact: Triple) -> Query? {
  query = try @query
  known = [fact.subject, fact.relation, fact.object]
  var parts = [query.subject, query.relation, query.object]
  for from in Role.all {
    for to in Role.all {
      if not @is_linked[Int(from)][Int(to)] { continue }
      number = try naming.renumber(image, known[Int(from)], from, to)
      if parts[Int(to)] is some(other) and other != number { return none }
      parts[Int(to)] = number
    }
  }

  Query { subject: parts[0], relation: parts[1], object: parts[2] }
}
