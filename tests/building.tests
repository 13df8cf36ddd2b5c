import factstore { Pattern }
import ./plain { patterns_of }
import ./plain_image { Numbering, plain_image_of }
import ./samples { DrawnFact, OwnedFact, facts_of, image_of, owned, places, skewed_facts }

test "an image of overlapping facts is the plain builder's" (drawn: List<DrawnFact>) {
  expect image_of(facts_of(drawn)) == plain_image_of(facts_of(drawn))
}

test "an image of any names is the plain builder's" (facts: List<OwnedFact>) {
  expect image_of(facts) == plain_image_of(facts)
}

test "an image of long and short lists is the plain builder's" {
  facts = each(places, skewed_facts(4, 10_000), skewed_facts(5, 10_000).sorted())
  expect image_of(facts) == plain_image_of(facts)
}

test "facts are listed by their numbers, and an object's by relation first" {
  facts = skewed_facts(6, 2000)
  numbering = Numbering.new(facts)
  bytes = image_of(facts)
  store = factstore.open(bytes)
  for fact in facts[..10] {
    for pattern in patterns_of(fact) {
      listed = store.find(pattern).map(found => numbering.numbers(owned(found)))
      expect listed.is_sorted_by(((s, r, o)) => if pattern.object is none {
        (s, r, o)
      } else {
        (o, r, s)
      })
    }
  }
}
