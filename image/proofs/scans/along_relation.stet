// What a scan along a relation has left to list.

part of search

spec fn AlongRelation.query(self) -> Query {
  Query { subject: none, relation: @relation, object: none }
}

spec fn AlongRelation.rest(self, image: Image) -> [Triple] {
  start = if @is_pair_over { image.layers.fact_bounds.first_of(@pairs_passed) } else { @fact }
  fitting(image.layers.facts(), @query(), start, image.layers.objects.size)
}

spec fn AlongRelation.is_valid(self, image: Image) -> Bool {
  layers = image.layers
  image.has_sound_facts()
    and @relation < image.relations.size
    and 0 <= @pairs_passed <= layers.relations.size
    and image.by_relation.reads_from(layers, @relation, @pairs, @pairs_passed)
    and (@is_pair_over
      or 0 <= @fact < layers.objects.size
        and layers.fact_bounds.list_at(@fact) == @pairs_passed - 1
        and layers.relations.item(@pairs_passed - 1) == @relation
        and layers.pair_bounds.list_at(@pairs_passed - 1) == @subject)
}

proof fn AlongRelation.skips_to_next_pair(self, image: Image) {
  require @is_valid(image), @is_pair_over

  layers = image.layers
  next = layers.fact_bounds.first_of(layers.next_pair_with(@relation, @pairs_passed))
  claim @rest(image) == fitting(layers.facts(), @query(), next, layers.objects.size)
  claim if @rest(image).size > 0 {
    layers.next_pair_with(@relation, @pairs_passed) < layers.relations.size
  }

  start = layers.fact_bounds.first_of(@pairs_passed)
  prove every i in start..next { not @query().fits(layers.facts()[i]) } by { layers.fact_is(i) }

  fitting_narrows(layers.facts(), @query(), start, layers.objects.size, next, layers.objects.size)
}

// A scan along a relation first gives each fact its position in place of its object.
spec fn stands_in_for(layers: Layers, placed: Triple, fact: Triple) -> Bool {
  placed.object < layers.objects.size
    and placed.subject == fact.subject
    and placed.relation == fact.relation
    and layers.objects.item(placed.object) == fact.object
}
