// The pattern that a join searches for again and again, with parts filled in from a starting fact.

part proofs/probe

import ./image { Image }
import ./layers { Triple }
import ./naming { Query, Role, has_name, spelling }
import ./proofs/names
import ./search

// `is_linked[a][b]` says that role a of the starting fact fills the pattern's role b.
pub type Links = [[Bool; 3]; 3]

pub type Probe { pub readonly query: Query?, pub readonly is_linked: Links, sources: [Source; 3]? }

// Where a part's number comes from, in the usual join. There each part is blank, is given, or has
// one link, which doesn't tie a relation to a subject or an object.
type Source = blank | given(u32) | linked(Link)

// A name that has the new role has its old number plus `offset`, which is then below `limit`.
data Link { from: Role, offset: Int, limit: Int }

// The facts that a starting fact is joined with, in the order that a search finds them.
pub spec fn Probe.partners_of(self, image: Image, fact: Triple) -> [Triple] {
  opaque

  search.in_order(image, @is_backward()).filter(other => @accepts(image, fact, other))
}

// Whether another fact fits the pattern, and has the same names as this one where they're linked.
pub spec fn Probe.accepts(self, image: Image, fact: Triple, other: Triple) -> Bool {
  @query is some(query)
    and query.fits(other)
    and links_allow(image, @is_linked, fact, :subject, other.subject, 3)
    and links_allow(image, @is_linked, fact, :relation, other.relation, 3)
    and links_allow(image, @is_linked, fact, :object, other.object, 3)
}

pub spec fn Probe.is_backward(self) -> Bool {
  @query is some(query)
    and query.subject is none
    and link_count(@is_linked, :subject, 3) == 0
    and (query.object is not none or link_count(@is_linked, :object, 3) > 0)
}

pub spec fn Probe.is_valid(self, image: Image) -> Bool {
  opaque

  parts = @sources else return true
  @query is some(query) and are_sources(image, @is_linked, query, parts)
}

// A query is none if nothing can match it.
pub fn Probe.new(image: Image, query: Query?, is_linked: Links) -> Probe {
  claim result.query == query and result.is_linked == is_linked and result.is_valid(image)

  Probe {
    query,
    is_linked,
    sources: if query is some(given) { sources_of(image, given, is_linked) } else { none },
  }
}

fn sources_of(image: Image, query: Query, is_linked: Links) -> [Source; 3]? {
  claim if result is some(found) { are_sources(image, is_linked, query, found) }

  [
    try source(image, is_linked, :subject, query.subject),
    try source(image, is_linked, :relation, query.relation),
    try source(image, is_linked, :object, query.object),
  ]
}

fn source(image: Image, is_linked: Links, to: Role, given: u32?) -> Source? {
  claim if result is some(found) { is_source(image, is_linked, to, given, found, 3) }

  first_nodes = [0, 0, image.nodes.first_object()]
  var found: Source = if given is some(number) { :given(number) } else { :blank }
  for from in Role.all {
    if not is_linked[Int(from)][Int(to)] { continue }
    if found is not :blank or (from is :relation) != (to is :relation) { return none }
    offset = first_nodes[Int(from)] - first_nodes[Int(to)]
    found = :linked(Link { from, offset, limit: naming.count(image, to) })
  }

  found
}

// Returns none if a linked name never has its new role, or the part already has another name.
pub inline fn Probe.filled_from(self, image: Image, fact: Triple) -> Query? {
  spec applies = image.is_sound() and @is_valid(image) and image.counts().has(fact)
  claim if applies { search.answers(image, result) == @partners_of(image, fact) }

  filled = if @sources is some(parts) {
    filled_by_numbers(parts, fact)
  } else {
    @filled_by_names(image, fact)
  }

  proof if applies {
    if @sources is some(parts) and @query is some(given) {
      source_fills(image, @is_linked, fact, :subject, given.subject, parts[0])
      source_fills(image, @is_linked, fact, :relation, given.relation, parts[1])
      source_fills(image, @is_linked, fact, :object, given.object, parts[2])
    }

    @filling_finds_partners(image, fact, filled)
  }

  filled
}

inline fn filled_by_numbers(parts: [Source; 3], fact: Triple) -> Query? {
  var query = Query { subject: none, relation: none, object: none }
  if parts[0] is not :blank { query.subject = try parts[0].number(fact) }
  if parts[1] is not :blank { query.relation = try parts[1].number(fact) }
  if parts[2] is not :blank { query.object = try parts[2].number(fact) }
  query
}

inline fn Source.number(self, fact: Triple) -> u32? {
  match self {
    :blank => none
    :given(number) => number
    :linked(link) => {
      number = link.offset + naming.part(fact, link.from)
      if 0 <= number < link.limit { u32(number) } else { none }
    }
  }
}

// This handles any links. It reads a name where a link ties a relation to a subject or an object,
// since those are numbered apart.
fn Probe.filled_by_names(self, image: Image, fact: Triple) -> Query? {
  claim if image.has_sound_names() and image.counts().has(fact) { @has_filled(image, fact, result) }

  var query = try @query
  is_possible = @fill_part(image, fact, :subject, edit query.subject)
    and @fill_part(image, fact, :relation, edit query.relation)
    and @fill_part(image, fact, :object, edit query.object)
  if is_possible { query } else { none }
}

// Returns false if no name would do.
inline fn Probe.fill_part(self, image: Image, fact: Triple, to: Role, edit part: u32?) -> Bool {
  spec applies = image.has_sound_names() and image.counts().has(fact)
  claim if applies and result { is_filled(image, @is_linked, fact, to, old part, part, 3) }
  claim if applies and not result { is_impossible(image, @is_linked, fact, to, old part) }

  for done, from in Role.all {
    invariant if applies { is_filled(image, @is_linked, fact, to, old part, part, done) }

    if not @is_linked[Int(from)][Int(to)] { continue }
    number = naming.renumber(image, naming.part(fact, from), from, to) else return false
    if part is some(other) and other != number { return false }
    part = number
  }

  true
}
