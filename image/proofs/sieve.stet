// Why reading through a pattern's matches finds every name that an answer has.

part of sieve

spec fn has_number_for(image: Image, role: Role, numbers: Set<u32>, name: [u8]) -> Bool {
  any number in numbers {
    naming.has_name(image, role, number) and naming.spelling(image, role, number) == name
  }
}

// Whether each answer has a name that's been found, or a match that's unread.
spec fn loses_none(
  image: Image,
  asked: Question,
  pattern: Int,
  unknown: Unknown,
  found: Set<u32>,
  unread: [Triple],
) -> Bool {
  opaque

  every facts: [Names] {
    if asked.is_answer(image, facts) {
      has_number_for(image, unknown.role, found, name_at(facts, unknown))
        or any fact in unread { is_answer_with(image, asked, facts, pattern, fact) }
    }
  }
}

// Returns the match that an answer has for a pattern.
spec fn match_in(image: Image, asked: Question, facts: [Names], pattern: Int) -> Triple {
  require asked.is_answer(image, facts), 0 <= pattern < asked.goals.size

  claim search.answers(image, asked.goals[pattern].query).has(result)
  claim is_answer_with(image, asked, facts, pattern, result)

  found = search.answers(image, asked.goals[pattern].query)
  proof unfold asked.is_answer(image, facts)
  prove asked.allows(image, pattern, facts[pattern])
  proof unfold question.matches(image, asked.goals[pattern].query, facts[pattern])
  found[all_names_of(image, found).find(facts[pattern]) else 0]
}

proof fn has_a_number(image: Image, asked: Question, facts: [Names], unknown: Unknown) {
  require image.is_sound(), asked.is_answer(image, facts), asked.has_unknown(unknown)
  claim not naming.is_number_of(image, unknown.role, name_at(facts, unknown), none)

  names.answers_are_facts(image, asked.goals[unknown.pattern].query)
  number = naming.part(match_in(image, asked, facts, unknown.pattern), unknown.role)
  prove naming.has_name(image, unknown.role, number)
  prove naming.spelling(image, unknown.role, number) == name_at(facts, unknown)
}

proof fn all_are_unread(
  image: Image,
  asked: Question,
  pattern: Int,
  unknown: Unknown,
  found: Set<u32>,
  query: Query?,
) {
  require image.is_sound(), 0 <= pattern < asked.goals.size, query == asked.goals[pattern].query

  unread = search.answers(image, query)
  claim are_named(image, unread) and loses_none(image, asked, pattern, unknown, found, unread)

  names.answers_are_facts(image, query)
  prove every facts: [Names] {
    if asked.is_answer(image, facts) {
      any fact in unread { is_answer_with(image, asked, facts, pattern, fact) }
    }
  } by {
    prove unread.has(match_in(image, asked, facts, pattern))
  }
}

// A match may be left out if it's in no answer, and one that's in an answer agrees with itself.
proof fn reading(
  image: Image,
  asked: Question,
  pattern: Int,
  unknown: Unknown,
  before: Set<u32>,
  found: Set<u32>,
  fact: Triple,
  unread: [Triple],
) {
  require loses_none(image, asked, pattern, unknown, before, [fact] + unread)
  require every number in before { found.has(number) }
  require every facts: [Names] {
    if is_answer_with(image, asked, facts, pattern, fact)
        and asked.agree(pattern, names_of(image, fact), pattern, names_of(image, fact)) {
      has_number_for(image, unknown.role, found, name_at(facts, unknown))
    }
  }

  claim loses_none(image, asked, pattern, unknown, found, unread)
}

proof fn all_are_read(
  image: Image,
  asked: Question,
  pattern: Int,
  unknown: Unknown,
  found: Set<u32>,
) {
  require loses_none(image, asked, pattern, unknown, found, [])
  claim every facts: [Names] {
    if asked.is_answer(image, facts) {
      has_number_for(image, unknown.role, found, name_at(facts, unknown))
    }
  }
}
