// Reads the facts of each of a relation's pairs, for a query that gives only the relation.

part of search

// `subject` and `fact` mean nothing between one pair and the next.
data AlongRelation {
  relation: u32,
  pairs: PairReader,
  pairs_passed: ProofOnly<Int>,
  is_pair_over: Bool,
  subject: u32,
  fact: Int,
}

// How far ahead the objects are fetched on a scan along a relation.
const facts_ahead = 1024

// A relation is rare if it has less than one in this many of the facts.
const rare_share = 32

inline fn along_relation(image: Image, relation: u32) -> Search {
  spec query = Query { subject: none, relation, object: none }
  claim result.is_for(image, query)

  proof {
    facts = image.layers.facts()
    answers_are_within(image, query, 0, facts.size)
    unfold answers(image, query)
    count_same(facts, fact => query.fits(fact), fact => fact.relation == Int(relation))
  }

  Search {
    remaining: image.by_relation.fact_count(relation),
    scan: :along_relation(AlongRelation {
      relation,
      pairs: image.by_relation.reader(relation),
      pairs_passed: proof_only(0),
      is_pair_over: true,
      subject: 0,
      fact: 0,
    }),
  }
}

simd fn AlongRelation.fill(edit self, image: Image, edit found: [Triple]) {
  spec all = (old self).rest(image)
  spec is_valid = (old self).is_valid(image) and found.size <= all.size
  claim if is_valid { @is_valid(image) and found + @rest(image) == all }

  stored = image.layers
  @prefetch(image, found.size)
  var scan = copy self
  for i, edit triple in found {
    invariant if is_valid {
      scan.is_valid(image)
        and scan.rest(image) == all[i..]
        and every k in 0..i { stands_in_for(stored, found[k], all[k]) }
    }

    triple = scan.step(image)
  }

  // Until here, each object is only its position.
  for i, edit triple in found {
    invariant if is_valid {
      every k in 0..found.size {
        if k < i { found[k] == all[k] } else { stands_in_for(stored, found[k], all[k]) }
      }
    }

    triple.object = u32(stored.objects.at(triple.object))
  }

  self = scan
}

// A rare relation's pairs are far apart, so each would miss the cache.
inline fn AlongRelation.prefetch(self, image: Image, count: Size) {
  Image { layers: stored, by_relation: index, .. } = image
  if index.fact_count(@relation) >= stored.objects.size / rare_share { return }
  var scout = copy @pairs
  spec var passed = @pairs_passed
  for _ in 0..count {
    // The scout reads the same list, further on.
    invariant if @is_valid(image) { index.reads_from(stored, @relation, scout, passed) }

    proof if @is_valid(image) { index.reader_is_ready(stored, @relation, scout, passed) }
    if scout.is_at_end() { break }
    spec before = scout
    pair = index.next_pair(edit scout)
    proof if @is_valid(image) {
      index.step_finds_next(stored, @relation, before, scout, passed)
    }

    spec passed = pair + 1
    stored.prefetch_pair(pair)
  }
}

// Returns the next fact, with its position in place of its object.
inline fn AlongRelation.step(edit self, image: Image) -> Triple {
  spec all = (old self).rest(image)
  spec is_valid = (old self).is_valid(image) and all.size > 0
  claim if is_valid {
    @is_valid(image) and @rest(image) == all[1..] and stands_in_for(image.layers, result, all[0])
  }

  stored = image.layers
  if @is_pair_over {
    proof if is_valid {
      @skips_to_next_pair(image)
      image.by_relation.reader_is_ready(stored, @relation, @pairs, @pairs_passed)
    }

    pair = image.by_relation.next_pair(edit @pairs)
    proof if is_valid {
      image.by_relation.step_finds_next(stored, @relation, old @pairs, @pairs, @pairs_passed)
      stored.fact_bounds.list_has_item(pair)
    }

    @subject = u32(stored.pair_bounds.list_of(pair))
    @fact = stored.fact_bounds.start_of(pair)
    @pairs_passed = proof_only(pair + 1)
  }

  proof if is_valid {
    stored.fact_is(@fact)
    fitting_steps(stored.facts(), @query(), @fact, stored.objects.size)
    stored.fact_bounds.next_list_follows(@fact)
  }

  triple = Triple { subject: @subject, relation: @relation, object: u32(@fact) }
  stored.objects.prefetch(@fact + facts_ahead)
  @is_pair_over = stored.fact_bounds.end_bit(@fact) == 1
  @fact += 1
  triple
}
