// Proofs that each stage of a query can't panic on an image that `open` accepted. The stages can't
// claim that themselves, since `open_trusted` may give them a forged one. Nothing calls these.

import ../image { Image }
import ../layers { Triple }
import ../naming { Query }
import ../probe { Probe }
import ../search { Search }
import ../span { Span }
import ../triples { Triples }

pub fn look_up_names(image: Image, subject: Str?, relation: Str?, object: Str?) -> Query? {
  proved require image.is_sound()
  claim naming.is_named(image, result)
  claim never panics

  naming.query(image, subject, relation, object)
}

// Starting a search is proved in parts, as one proof takes too long.
pub fn start_from_subject(image: Image, query: Query) -> Search {
  proved require image.has_sound_facts(), naming.is_named(image, query), query.subject is not none
  claim never panics

  search.start(image, query)
}

pub fn start_from_object(image: Image, query: Query) -> Search {
  proved require image.has_sound_facts(), naming.is_named(image, query), query.is_backward()
  proved require query.relation is none
  claim never panics

  search.start(image, query)
}

// With a relation too, this is the one call that `start` makes.
pub fn find_entries(image: Image, relation: u32, object: u32) -> Span {
  proved require image.has_sound_facts(), naming.has_name(image, :object, object)
  claim never panics

  image.by_object.entries_with(image.layers, relation, object)
}

pub fn start_from_neither(image: Image, query: Query) -> Search {
  proved require image.has_sound_facts(), naming.is_named(image, query)
  proved require query.subject is none, query.object is none
  claim never panics

  search.start(image, query)
}

pub fn find_more(image: Image, edit source: Search, edit out: Triples) {
  proved require source.is_valid(image)
  claim never panics

  source.fill(image, edit out)
}

pub fn fill_in_pattern(image: Image, pattern: Probe, fact: Triple) -> Query? {
  proved require image.is_sound(), pattern.is_valid(image), image.counts().has(fact)
  claim never panics

  pattern.filled_from(image, fact)
}

pub fn read_name(image: Image, role: naming.Role, number: u32) -> Str {
  proved require image.is_sound(), naming.has_name(image, role, number)
  claim never panics

  naming.name(image, role, number)
}
