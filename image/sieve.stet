// The names that each unknown can still take, once the patterns beyond it have been read through.
// If the patterns make no circle, a walk that keeps to those names meets no dead end.

import ./image { Image }
import ./layers { Triple }
import ./naming { Role }
import ./question { Question, Spot, Unknown }
import ./search

// The numbers are those of an unknown's own spot. One that isn't listed may take any name.
pub type Sieve { allowed: Map<Unknown, Set<u32>> }

pub fn empty() -> Sieve { Sieve { allowed: Map() } }

// `order` has the patterns as they're reached from the start. They're read from the last to the
// first, and each narrows the unknowns that it's reached by.
pub fn Sieve.new(image: Image, asked: Question, order: [Size]) -> Sieve {
  var sieve = empty(), reached = Set<Unknown>(), entries = List<Spot>()
  for pattern in order {
    for role in Role.all {
      spot = Spot { pattern, role }
      if asked.unknown_at(spot) is some(unknown) and not reached.add(unknown) { entries.push(spot) }
    }
  }

  for spot in reverse entries { sieve.narrow(image, asked, spot) }
  sieve
}

// Leaves the unknown at a spot just the names that it has in that pattern's matches that pass.
fn Sieve.narrow(edit self, image: Image, asked: Question, spot: Spot) {
  unknown = asked.unknown_at(spot) else return
  var matches = search.start(image, asked.goals[spot.pattern].query), found = Set<u32>()
  while matches.remaining > 0 {
    fact = matches.pop(image)
    if asked.is_consistent(image, spot.pattern, fact)
        and @passes(image, asked, spot.pattern, fact) {
      found.add(number_of(image, unknown, fact, spot.role) else continue)
    }
  }

  @allowed[unknown] = found
}

// Returns false if a pattern's match has a name that its unknown can't take.
pub inline fn Sieve.passes(
  self,
  image: Image,
  asked: Question,
  pattern: Size,
  fact: Triple,
) -> Bool {
  if @allowed.is_empty() { return true }
  for role in Role.all {
    unknown = asked.unknown_at(Spot { pattern, role }) else continue
    allowed = @allowed.get(unknown) else continue
    if not allowed.has(number_of(image, unknown, fact, role) else return false) { return false }
  }

  true
}

inline fn number_of(image: Image, unknown: Unknown, fact: Triple, role: Role) -> u32? {
  naming.renumber(image, naming.part(fact, role), role, unknown.role)
}
