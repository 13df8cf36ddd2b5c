// The names that each unknown can still take, once the patterns beyond it have been read through.
// If the patterns make no circle, a walk that keeps to those names meets no dead end.

part proofs/sieve

import ./image { Image }
import ./layers { Triple }
import ./naming { Query, Role }
import ./proofs/names { Names, all_names_of, are_named, names_of }
import ./question { Question, Spot, Unknown, is_answer_with, name_at }
import ./search

// The numbers are those of an unknown's own spot. One that isn't listed may take any name.
pub type Sieve { allowed: Map<Unknown, Set<u32>> }

// Whether each answer has only names that are allowed.
pub spec fn Sieve.keeps_answers(self, image: Image, asked: Question) -> Bool {
  opaque

  every facts: [Names] {
    every unknown: Unknown {
      if asked.is_answer(image, facts) and @allowed.get(unknown) is some(numbers) {
        has_number_for(image, unknown.role, numbers, name_at(facts, unknown))
      }
    }
  }
}

pub spec fn Sieve.is_valid(self, image: Image, asked: Question) -> Bool {
  image.is_sound() and asked.is_valid() and @keeps_answers(image, asked)
}

// `order` has the patterns as they're reached from the start. They're read from the last to the
// first, and each narrows the unknowns that it's reached by.
pub fn Sieve.new(image: Image, asked: Question, order: [Size]) -> Sieve {
  spec applies = image.is_sound() and asked.is_valid()
  claim if applies { result.keeps_answers(image, asked) }

  var sieve = Sieve { allowed: Map() }, reached = Set<Unknown>(), entries = List<Spot>()
  for pattern in order {
    for role in Role.all {
      spot = Spot { pattern, role }
      if asked.unknown_at(spot) is some(unknown) and not reached.add(unknown) { entries.push(spot) }
    }
  }

  for spot in reverse entries { sieve.narrow(image, asked, spot) }

  sieve
}

// Leaves the unknown at a spot just the names that it has in that pattern's matches that pass.
fn Sieve.narrow(edit self, image: Image, asked: Question, spot: Spot) {
  spec applies = (old self).is_valid(image, asked)
  claim if applies { @keeps_answers(image, asked) }

  unknown = asked.unknown_at(spot) else return
  query = asked.goals[spot.pattern].query
  var matches = search.start(image, query), found = Set<u32>()
  proof if applies {
    all_are_unread(image, asked, spot.pattern, unknown, found, query)
  }

  while matches.remaining > 0 {
    decreases matches.remaining
    invariant if applies {
      matches.is_valid(image)
        and are_named(image, matches.rest(image))
        and loses_none(image, asked, spot.pattern, unknown, found, matches.rest(image))
    }

    spec before = found
    fact = matches.pop(image)
    if asked.is_consistent(image, spot.pattern, fact)
        and @passes(image, asked, spot.pattern, fact)
        and number_of(image, asked, spot, unknown, fact) is some(number) {
      found.add(number)
    }

    proof if applies {
      reading(image, asked, spot.pattern, unknown, before, found, fact, matches.rest(image))
    }
  }

  proof if applies { all_are_read(image, asked, spot.pattern, unknown, found) }
  @allowed[unknown] = found
}

// Returns false if a pattern's match has a name that its unknown can't take.
pub inline fn Sieve.passes(
  self,
  image: Image,
  asked: Question,
  pattern: Size,
  fact: Triple,
) -> Bool {
  claim if @is_valid(image, asked) and image.counts().has(fact) and not result {
    every facts: [Names] { not is_answer_with(image, asked, facts, pattern, fact) }
  }

  @allowed.is_empty()
    or @allows(image, asked, Spot { pattern, role: :subject }, fact)
      and @allows(image, asked, Spot { pattern, role: :relation }, fact)
      and @allows(image, asked, Spot { pattern, role: :object }, fact)
}

fn Sieve.allows(self, image: Image, asked: Question, spot: Spot, fact: Triple) -> Bool {
  claim if @is_valid(image, asked) and image.counts().has(fact) and not result {
    every facts: [Names] { not is_answer_with(image, asked, facts, spot.pattern, fact) }
  }

  unknown = asked.unknown_at(spot) else return true
  numbers = @allowed.get(unknown) else return true
  number_of(image, asked, spot, unknown, fact) is some(number) and numbers.has(number)
}

// Returns the number that a match's name at a spot has for the unknown that's there.
inline fn number_of(
  image: Image,
  asked: Question,
  spot: Spot,
  unknown: Unknown,
  fact: Triple,
) -> u32? {
  spec applies = image.is_sound()
    and asked.is_valid()
    and image.counts().has(fact)
    and asked.unknown(spot.pattern, spot.role) == unknown
  claim if applies {
    every facts: [Names] {
      if is_answer_with(image, asked, facts, spot.pattern, fact) {
        result is not none
          and naming.is_number_of(image, unknown.role, name_at(facts, unknown), result)
      }
    }
  }

  prove every facts: [Names] {
    if applies and is_answer_with(image, asked, facts, spot.pattern, fact) {
      name_at(facts, unknown) == naming.spelling(image, spot.role, naming.part(fact, spot.role))
        and not naming.is_number_of(image, unknown.role, name_at(facts, unknown), none)
    }
  } by {
    asked.has_one_name(image, facts, spot.pattern, spot.role, unknown)
    has_a_number(image, asked, facts, unknown)
  }

  naming.renumber(image, naming.part(fact, spot.role), spot.role, unknown.role)
}
