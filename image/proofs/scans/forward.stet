// Why the facts of a subject, or of one of its pairs, are side by side in the layers.

part of search

spec fn first_fact(layers: Layers, subject: Int) -> Int {
  layers.fact_bounds.first_of(layers.pair_bounds.first_of(subject))
}

proof fn subject_is_a_run(layers: Layers, subject: Int) {
  require layers.is_sound(), 0 <= subject < layers.pair_bounds.list_count

  start = first_fact(layers, subject)
  end = first_fact(layers, subject + 1)
  claim start < end and layers.fact_bounds.list_at(start) == layers.pair_bounds.first_of(subject)
  claim every i in 0..layers.objects.size {
    (layers.facts()[i].subject == subject) == (start <= i < end)
  }
}

// What a query that gives a subject and a relation can learn from their pair.
proof fn pair_is_a_run(layers: Layers, subject: Int, relation: Int, pair: Int) {
  require layers.is_sound(), 0 <= pair < layers.relations.size
  require layers.pair_bounds.list_at(pair) == subject, layers.relations.item(pair) == relation

  start = layers.fact_bounds.first_of(pair)
  end = layers.fact_bounds.first_of(pair + 1)
  facts = layers.facts()
  claim start < end and layers.fact_bounds.list_at(start) == pair
  claim every i in 0..facts.size {
    (facts[i].subject == subject and facts[i].relation == relation) == (start <= i < end)
  }

  prove every i in 0..facts.size {
    (facts[i].subject == subject and facts[i].relation == relation) == (start <= i < end)
  } by {
    layers.fact_is_in_pair(pair, i)
  }
}

proof fn no_pair_no_answers(image: Image, query: Query) {
  layers = image.layers

  require layers.is_sound(), query.subject is not none, query.relation is not none
  require every pair in 0..layers.relations.size {
    query.subject != layers.pair_bounds.list_at(pair)
      or query.relation != layers.relations.item(pair)
  }

  claim answers(image, query) == []

  answers_are_a_run(image, query, 0, 0)
}

// A pair has an object at most once.
proof fn pair_has_object_once(layers: Layers, pair: Int, object: Int, found: Int?) {
  require layers.is_sound(), 0 <= pair < layers.relations.size
  require if found is some(fact) {
    0 <= fact < layers.objects.size
      and layers.fact_bounds.list_at(fact) == pair
      and layers.objects.item(fact) == object
  } else {
    not layers.has_fact(pair, object)
  }

  claim every i in layers.fact_bounds.first_of(pair)..layers.fact_bounds.first_of(pair + 1) {
    (layers.facts()[i].object == object) == (found == i)
  } by {
    if found is some(fact) and fact != i { layers.facts_rise(min(i, fact), max(i, fact)) }
  }
}
