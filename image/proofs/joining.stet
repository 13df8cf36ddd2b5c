// What a join has left to list, and why that begins as every pair that fits and agrees.

part of joining

spec fn with_each(starter: Triple, partners: [Triple]) -> [Pair] {
  opaque

  claim result.size == partners.size
  claim every i in 0..result.size { result[i] == (starter, partners[i]) }

  partners.map(partner => (starter, partner))
}

// Each starting fact with each of its partners.
spec fn results(image: Image, probe: Probe, starters: [Triple]) -> [Pair] {
  opaque

  claim starters.size > 0 or result.size == 0

  if starters.size == 0 { return [] }
  with_each(starters[0], probe.partners_of(image, starters[0]))
    + results(image, probe, starters[1..])
}

// The starting facts that haven't been searched for.
spec fn Joiner.unstarted(self, image: Image) -> [Triple] {
  @batch.list()[@searched..] + @outer.rest(image)
}

spec fn Joiner.unstarted_count(self) -> Int { @outer.remaining + @batch.size - @searched }

spec fn Joiner.starter(self) -> Triple {
  if @searched > 0 { @batch.list()[@searched - 1] } else { triples.zero }
}

spec fn are_queries(
  image: Image,
  probe: Probe,
  batch: [Triple],
  queries: [Query?],
  count: Int,
) -> Bool {
  count <= batch.size and count <= queries.size and every i in 0..count {
    search.answers(image, queries[i]) == probe.partners_of(image, batch[i])
  }
}

proof fn with_each_joins(starter: Triple, a: [Triple], b: [Triple]) {
  claim with_each(starter, a + b) == with_each(starter, a) + with_each(starter, b)
}

proof fn partners_are_facts(image: Image, probe: Probe, starter: Triple) {
  require image.has_sound_facts()

  partners = probe.partners_of(image, starter)
  claim partners.all_distinct(fact => fact)
  claim every fact: Triple {
    partners.has(fact) == (image.layers.facts().has(fact) and probe.accepts(image, starter, fact))
  }

  names.either_order_has_each_fact(image, probe.is_backward())
  unfold probe.partners_of(image, starter)
}

proof fn results_have(image: Image, probe: Probe, starters: [Triple], pair: Pair) {
  claim results(image, probe, starters).has(pair)
    == (starters.has(pair.0) and probe.partners_of(image, pair.0).has(pair.1))

  if starters.size > 0 { results_have(image, probe, starters[1..], pair) }
}

proof fn results_are_distinct(image: Image, probe: Probe, starters: [Triple]) {
  require image.has_sound_facts(), starters.all_distinct(fact => fact)
  claim results(image, probe, starters).all_distinct(pair => pair)

  if starters.size > 0 {
    later = results(image, probe, starters[1..])
    results_are_distinct(image, probe, starters[1..])
    partners_are_facts(image, probe, starters[0])
    prove every i in 0..later.size { later[i].0 != starters[0] } by {
      results_have(image, probe, starters[1..], later[i])
    }
  }
}

// A probe's table of links says what the list of links does.
proof fn probe_accepts_linked(
  image: Image,
  probe: Probe,
  links: [(Role, Role)],
  side: Side,
  starter: Triple,
  partner: Triple,
) {
  require has_links(probe.is_linked, links, side)

  left = side.arrange((starter, partner)).0
  right = side.arrange((starter, partner)).1
  claim probe.accepts(image, starter, partner)
    == (fits(probe.query, partner) and names_of(image, left).agrees(names_of(image, right), links))

  a = names_of(image, starter)
  b = names_of(image, partner)
  prove probe.accepts(image, starter, partner)
    == (fits(probe.query, partner) and every known in Role.all {
      every filled in Role.all {
        not probe.is_linked[Int(known)][Int(filled)] or a.part(known) == b.part(filled)
      }
    })
}

spec fn has_links(is_linked: Links, links: [(Role, Role)], side: Side) -> Bool {
  every known: Role {
    every filled: Role {
      is_linked[Int(known)][Int(filled)] == links.has(side.arrange((known, filled)))
    }
  }
}

proof fn results_are_a_join(
  image: Image,
  probe: Probe,
  left: Query?,
  right: Query?,
  links: [(Role, Role)],
  side: Side,
) {
  first = side.arrange((left, right)).0
  second = side.arrange((left, right)).1

  require image.has_sound_facts(), probe.query == second, has_links(probe.is_linked, links, side)

  starters = search.answers(image, first)
  claim is_join(image, results(image, probe, starters), left, right, links, side)

  names.answers_are_facts(image, first)
  results_are_distinct(image, probe, starters)
  prove every pair: Pair {
    results(image, probe, starters).has(pair)
      == is_result(image, side.arrange(pair), left, right, links)
  } by {
    results_have(image, probe, starters, pair)
    partners_are_facts(image, probe, pair.0)
    probe_accepts_linked(image, probe, links, side, pair.0, pair.1)
  }
}
