// Why filling in a pattern's parts from a fact picks out just that fact's partners.

part of probe

// Whether the first few roles of a fact, where they're linked to a part, have that part's name.
spec fn links_allow(
  image: Image,
  is_linked: Links,
  fact: Triple,
  to: Role,
  number: Int,
  role_count: Int,
) -> Bool {
  name = spelling(image, to, number)
  (role_count < 1 or not is_linked[0][Int(to)] or spelling(image, :subject, fact.subject) == name)
    and (role_count < 2
      or not is_linked[1][Int(to)]
      or spelling(image, :relation, fact.relation) == name)
    and (role_count < 3
      or not is_linked[2][Int(to)]
      or spelling(image, :object, fact.object) == name)
}

spec fn link_count(is_linked: Links, to: Role, role_count: Int) -> Int {
  Int(role_count > 0 and is_linked[0][Int(to)])
    + Int(role_count > 1 and is_linked[1][Int(to)])
    + Int(role_count > 2 and is_linked[2][Int(to)])
}

// Whether `part` allows just the numbers that both `given` and the first few links do.
spec fn is_filled(
  image: Image,
  is_linked: Links,
  fact: Triple,
  to: Role,
  given: u32?,
  part: u32?,
  role_count: Int,
) -> Bool {
  (part is none) == (given is none and link_count(is_linked, to, role_count) == 0)
    and (part == given or part is some(number) and has_name(image, to, number))
    and every number: u32 {
      not has_name(image, to, number)
        or (part is none or part == number)
          == ((given is none or given == number)
            and links_allow(image, is_linked, fact, to, number, role_count))
    }
}

spec fn is_impossible(image: Image, is_linked: Links, fact: Triple, to: Role, given: u32?) -> Bool {
  every number: u32 {
    not has_name(image, to, number)
      or given is some(other) and other != number
      or not links_allow(image, is_linked, fact, to, number, 3)
  }
}

// Whether a source is what the given part and the first few links come to.
spec fn is_source(
  image: Image,
  is_linked: Links,
  to: Role,
  given: u32?,
  source: Source,
  role_count: Int,
) -> Bool {
  match source {
    :blank => given is none and link_count(is_linked, to, role_count) == 0
    :given(number) => given == number and link_count(is_linked, to, role_count) == 0
    :linked(link) => given is none
      and link_count(is_linked, to, role_count) == 1
      and Int(link.from) < role_count
      and is_linked[Int(link.from)][Int(to)]
      and (link.from is :relation) == (to is :relation)
      and link.offset == naming.node_of(image, link.from, 0) - naming.node_of(image, to, 0)
      and link.limit == naming.count(image, to)
  }
}

spec fn are_sources(image: Image, is_linked: Links, query: Query, sources: [Source; 3]) -> Bool {
  is_source(image, is_linked, :subject, query.subject, sources[0], 3)
    and is_source(image, is_linked, :relation, query.relation, sources[1], 3)
    and is_source(image, is_linked, :object, query.object, sources[2], 3)
}

proof fn source_fills(
  image: Image,
  is_linked: Links,
  fact: Triple,
  to: Role,
  given: u32?,
  source: Source,
) {
  require image.has_sound_names(),
    image.counts().has(fact),
    is_source(image, is_linked, to, given, source, 3)
  claim if source is :blank {
    is_filled(image, is_linked, fact, to, given, none, 3)
  } else if source.filled_from(fact) is some(number) {
    every part: u32 {
      part != number or is_filled(image, is_linked, fact, to, given, part, 3)
    }
  } else {
    is_impossible(image, is_linked, fact, to, given)
  }

  if source is :linked(link) {
    known = naming.part(fact, link.from)
    prove every number: u32 {
      if has_name(image, to, number) {
        links_allow(image, is_linked, fact, to, number, 3) == (number == link.offset + known)
      }
    } by {
      if link.from == to {
        naming.same_name_same_number(image, to, known, number)
      } else if to is :object {
        naming.same_name_same_node(image, known, number)
      } else {
        naming.same_name_same_node(image, number, known)
      }
    }
  }
}

spec fn Source.filled_from(self, fact: Triple) -> Int? {
  match self {
    :blank => none
    :given(number) => Int(number)
    :linked(link) => {
      number = link.offset + naming.part(fact, link.from)
      if 0 <= number < link.limit { number } else { none }
    }
  }
}

// What filling in each part comes to.
spec fn Probe.has_filled(self, image: Image, fact: Triple, filled: Query?) -> Bool {
  given = @query else return filled is none
  if filled is some(query) {
    is_filled(image, @is_linked, fact, :subject, given.subject, query.subject, 3)
      and is_filled(image, @is_linked, fact, :relation, given.relation, query.relation, 3)
      and is_filled(image, @is_linked, fact, :object, given.object, query.object, 3)
  } else {
    is_impossible(image, @is_linked, fact, :subject, given.subject)
      or is_impossible(image, @is_linked, fact, :relation, given.relation)
      or is_impossible(image, @is_linked, fact, :object, given.object)
  }
}

proof fn Probe.filling_finds_partners(self, image: Image, fact: Triple, filled: Query?) {
  require image.is_sound(), @has_filled(image, fact, filled)
  claim search.answers(image, filled) == @partners_of(image, fact)

  facts = search.in_order(image, @is_backward())
  names.either_order_has_each_fact(image, @is_backward())
  unfold search.answers(image, filled)
  prove every other in facts {
    @accepts(image, fact, other) == (filled is some(query) and query.fits(other))
  }

  if filled is none { filter_none(facts, other => @accepts(image, fact, other)) }
}
