// Facts as their names, which is how a caller knows them. Only proofs use this module.

import ../image { Image }
import ../layers { Triple }
import ../naming { Query, Role, spelling }
import ../search { answers, in_order }

pub spec data Names { subject: [u8], relation: [u8], object: [u8] }

pub spec fn Names.part(self, role: Role) -> [u8] {
  match role {
    :subject => @subject
    :relation => @relation
    :object => @object
  }
}

// Whether it has each name that's given.
pub spec fn Names.fits(self, subject: Str?, relation: Str?, object: Str?) -> Bool {
  is_blank_or(subject, @subject)
    and is_blank_or(relation, @relation)
    and is_blank_or(object, @object)
}

// Whether two facts have the same name wherever they're linked.
pub spec fn Names.agrees(self, right: Names, links: [(Role, Role)]) -> Bool {
  every link in links { @part(link.0) == right.part(link.1) }
}

spec fn is_blank_or(wanted: Str?, name: [u8]) -> Bool {
  if wanted is some(given) { given == name } else { true }
}

pub spec fn names_of(image: Image, fact: Triple) -> Names {
  Names {
    subject: spelling(image, :subject, fact.subject),
    relation: spelling(image, :relation, fact.relation),
    object: spelling(image, :object, fact.object),
  }
}

pub spec fn all_names_of(image: Image, facts: [Triple]) -> [Names] {
  opaque

  claim result.size == facts.size
  claim every i in 0..facts.size { result[i] == names_of(image, facts[i]) }

  facts.map(fact => names_of(image, fact))
}

// Whether every number in some facts has a name.
pub spec fn are_named(image: Image, facts: [Triple]) -> Bool {
  every i in 0..facts.size { image.counts().has(facts[i]) }
}

// Whether a query picks out the same facts as some names do.
pub spec fn is_query_for(
  image: Image,
  query: Query?,
  subject: Str?,
  relation: Str?,
  object: Str?,
) -> Bool {
  opaque

  every fact: Triple {
    not image.counts().has(fact)
      or names_of(image, fact).fits(subject, relation, object)
        == (query is some(given) and given.fits(fact))
  }
}

pub proof fn either_order_has_each_fact(image: Image, is_backward: Bool) {
  require image.has_sound_facts()

  facts = in_order(image, is_backward)
  claim is_permutation(facts, image.layers.facts()) and facts.all_distinct(fact => fact)
  claim are_named(image, facts)
  claim every fact: Triple { facts.has(fact) == image.layers.facts().has(fact) }

  image.by_object.has_each_fact_once(image.layers)
  image.layers.facts_are_distinct()
  prove every i in 0..facts.size { image.counts().has(image.layers.facts()[i]) } by {
    image.layers.fact_is_named(image.counts(), i)
  }
}

// The answers to a query are the facts that fit it, once each.
pub proof fn answers_are_facts(image: Image, query: Query?) {
  require image.has_sound_facts()

  found = answers(image, query)
  claim found.all_distinct(fact => fact) and are_named(image, found)
  claim every fact: Triple {
    found.has(fact)
      == (image.layers.facts().has(fact) and query is some(given) and given.fits(fact))
  }

  unfold answers(image, query)
  if query is some(given) { either_order_has_each_fact(image, given.is_backward()) }
}

pub proof fn query_fits(
  image: Image,
  query: Query?,
  subject: Str?,
  relation: Str?,
  object: Str?,
  fact: Triple,
) {
  require image.has_sound_facts(), is_query_for(image, query, subject, relation, object)
  require image.layers.facts().has(fact)
  claim all_names_of(image, image.layers.facts()).has(names_of(image, fact))
  claim names_of(image, fact).fits(subject, relation, object)
    == (query is some(given) and given.fits(fact))

  either_order_has_each_fact(image, false)
}

pub proof fn same_names_same_fact(image: Image, a: Triple, b: Triple) {
  require image.has_sound_names(), image.counts().has(a), image.counts().has(b)
  claim (names_of(image, a) == names_of(image, b)) == (a == b)

  naming.same_name_same_number(image, :subject, a.subject, b.subject)
  naming.same_name_same_number(image, :relation, a.relation, b.relation)
  naming.same_name_same_number(image, :object, a.object, b.object)
}

pub proof fn named_facts_are_distinct(image: Image) {
  require image.is_sound()
  claim all_names_of(image, image.layers.facts()).all_distinct(names => names)

  facts = image.layers.facts()
  either_order_has_each_fact(image, false)
  prove every j in 0..facts.size {
    every i in 0..j { names_of(image, facts[i]) != names_of(image, facts[j]) }
  } by {
    same_names_same_fact(image, facts[i], facts[j])
  }
}

pub proof fn named_answers_fit(
  image: Image,
  query: Query?,
  subject: Str?,
  relation: Str?,
  object: Str?,
) {
  require image.is_sound(), is_query_for(image, query, subject, relation, object)

  fitting =
    all_names_of(image, image.layers.facts()).filter(names => names.fits(subject, relation, object))
  claim is_permutation(all_names_of(image, answers(image, query)), fitting)
  claim answers(image, query).size == fitting.size

  facts = image.layers.facts()
  either_order_has_each_fact(image, false)
  unfold is_query_for(image, query, subject, relation, object)
  unfold answers(image, query)
  unfold all_names_of(image, facts)
  unfold all_names_of(image, answers(image, query))
  kept = facts.filter(fact => names_of(image, fact).fits(subject, relation, object))
  prove fitting == kept.map(fact => names_of(image, fact))
  if query is some(given) {
    either_order_has_each_fact(image, given.is_backward())
    filter_same(
      facts,
      fact => given.fits(fact),
      fact => names_of(image, fact).fits(subject, relation, object),
    )
    permutation_filter(in_order(image, given.is_backward()), facts, fact => given.fits(fact))
    permutation_map(answers(image, query), kept, fact => names_of(image, fact))
    permutation_size(answers(image, query), kept)
  } else {
    filter_none(facts, fact => names_of(image, fact).fits(subject, relation, object))
  }
}
