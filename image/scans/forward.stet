// Reads consecutive facts of the layers. That serves a query that gives nothing, or gives a
// subject, unless only its relation is blank.

part of search

// Lists the facts from a place up to `end`.
inline fn forward(place: Place, end: Int) -> Search {
  claim every image: Image {
    if image.has_sound_facts()
        and image.layers.is_place(place)
        and 0 <= place.fact
        and end <= image.layers.objects.size {
      place.fact <= end
        and result.is_valid(image)
        and result.rest(image) == image.layers.facts()[place.fact..end]
    }
  }

  Search { remaining: end - place.fact, scan: :forward(place) }
}

inline fn of_everything(image: Image) -> Search {
  spec query = Query { subject: none, relation: none, object: none }
  claim result.is_for(image, query)

  proof answers_are_a_run(image, query, 0, image.layers.objects.size)
  forward(Place { subject: 0, pair: 0, fact: 0 }, image.layers.objects.size)
}

inline fn of_subject(image: Image, subject: u32) -> Search {
  spec query = Query { subject, relation: none, object: none }
  claim result.is_for(image, query)

  pairs = image.layers.pair_bounds.span(subject)
  facts = image.layers.facts_of(pairs)
  proof if image.has_sound_facts() {
    subject_is_a_run(image.layers, subject)
    answers_are_a_run(image, query, facts.start, facts.end)
  }

  forward(Place { subject, pair: pairs.start, fact: facts.start }, facts.end)
}

inline fn of_pair(image: Image, subject: u32, relation: u32, object: u32?) -> Search {
  spec query = Query { subject, relation, object }
  spec is_sound = image.has_sound_facts()
  claim result.is_for(image, query)

  pair = image.layers.find_pair(subject, relation) else {
    proof if is_sound { no_pair_no_answers(image, query) }
    return empty()
  }

  proof if is_sound { pair_is_a_run(image.layers, subject, relation, pair) }
  if object is some(number) {
    found = image.layers.find_fact(pair, number)
    proof if is_sound {
      pair_has_object_once(image.layers, pair, number, found)
      if found is some(i) {
        answers_are_a_run(image, query, i, i + 1)
      } else {
        answers_are_a_run(image, query, 0, 0)
      }
    }

    fact = found else return empty()
    return forward(Place { subject, pair, fact }, fact + 1)
  }

  facts = image.layers.fact_bounds.span(pair)
  proof if is_sound { answers_are_a_run(image, query, facts.start, facts.end) }
  forward(Place { subject, pair, fact: facts.start }, facts.end)
}

inline fn fill_forward(layers: Layers, edit place: Place, edit found: [Triple]) {
  claim place.fact == old place.fact + found.size
  claim if layers.is_place(old place)
      and 0 <= old place.fact
      and place.fact <= layers.objects.size {
    layers.is_place(place) and found == layers.facts()[old place.fact..place.fact]
  }

  var here = copy place
  for i, edit triple in found {
    invariant if layers.is_place(place) {
      layers.is_place(here) and every k in 0..i {
        0 <= place.fact + k < layers.objects.size and found[k] == layers.facts()[place.fact + k]
      }
    }

    triple = layers.step(edit here)
  }

  place = here
}
