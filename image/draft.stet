// An answer that's being put together. Its patterns are taken up one after another, and a pattern's
// turn is its position in that order. The first pattern to have an unknown binds it to a name.
//
// A method that's given a turn takes the patterns before it as settled, and the others as still to
// come. So going back to an earlier turn has nothing to undo.

part proofs/draft

import ./image { Image }
import ./layers { Triple }
import ./naming { Query, Role }
import ./proofs/names { Names, names_of }
import ./proofs/turns { Turn, all_agree, follows, may_come }
import ./question { Binding, Question, Spot, Unknown, has_names, is_blank, matches }
import ./search
import ./triples

pub type Draft {
  // The pattern that has each turn, and the turn that each pattern has.
  pub readonly order: List<Size>,
  pub readonly turns: List<Size>,
  // The fact that each pattern was last given.
  pub readonly facts: List<Triple>,
  // For each unknown, the spot that binds it. Until then, it's any spot that has the unknown.
  binders: List<[Spot; 3]>,
}
  claim @order.size == @turns.size == @facts.size == @binders.size
  claim every turn in 0..@order.size { @order[turn] < @order.size and @turns[@order[turn]] == turn }
  claim every pattern in 0..@order.size {
    @turns[pattern] < @order.size and @order[@turns[pattern]] == pattern
  }

// `order` is the order that the patterns are to wait in.
pub fn Draft.new(size: Size, order: [Size]) -> Draft {
  claim result.order.size == size
  claim every asked: Question {
    if asked.is_valid() and asked.goals.size == size { result.has_binders(asked, 0) }
  }

  var draft = Draft {
    order: List.filled_by(size, i => Size(i)),
    turns: List.filled_by(size, i => Size(i)),
    facts: List.filled(size, triples.zero),
    binders: List.filled_by(size, pattern => [
      Spot { pattern, role: :subject },
      Spot { pattern, role: :relation },
      Spot { pattern, role: :object },
    ]),
  }

  for turn, pattern in order { draft.swap(pattern, draft.order[turn]) }
  draft
}

inline fn Draft.binder(self, unknown: Unknown) -> Spot {
  @binders[unknown.pattern][Int(unknown.role)]
}

// Returns the turn that binds an unknown, or one that's still to come.
pub inline fn Draft.bound_at(self, unknown: Unknown) -> Size { @turns[@binder(unknown).pattern] }

// Whether one of the turns before this one binds an unknown. If none does, the unknown is *free*.
pub inline fn Draft.is_bound(self, unknown: Unknown, turn: Size) -> Bool {
  @bound_at(unknown) < turn
}

// Whether a pattern has one of the turns before this one.
pub inline fn Draft.is_settled(self, pattern: Size, turn: Size) -> Bool { @turns[pattern] < turn }

pub inline fn Draft.number_at(self, spot: Spot) -> u32 {
  naming.part(@facts[spot.pattern], spot.role)
}

// Gives a turn to a pattern that's still to come, and has it bind the unknowns that are free.
pub fn Draft.take_up(edit self, asked: Question, pattern: Size, turn: Size) {
  require turn <= @turns[pattern]
  claim @facts == old @facts and turn < @order.size and @order[turn] == pattern
  claim every earlier in 0..turn { @order[earlier] == (old @order)[earlier] }
  claim if (old self).has_binders(asked, turn) { @has_binders(asked, turn + 1) }

  @swap(pattern, @order[turn])
  for done, role in Role.all {
    invariant if (old self).has_binders(asked, turn) {
      @has_binders(asked, turn) and @binds(asked, pattern, done)
    }

    spot = Spot { pattern, role }
    if asked.unknown_at(spot) is some(unknown) and not @is_bound(unknown, turn) {
      @binders[unknown.pattern][Int(unknown.role)] = spot
    }
  }
}

inline fn Draft.swap(edit self, a: Size, b: Size) {
  @order.swap(@turns[a], @turns[b])
  @turns.swap(a, b)
}

// Returns a pattern's query, with the names that were bound before a turn filled in. It's none if
// nothing can match.
pub fn Draft.query(self, image: Image, asked: Question, pattern: Size, turn: Size) -> Query? {
  spec applies = image.is_sound() and @has_binders(asked, turn) and @is_named(image, turn)
  claim if applies {
    every fact: Names {
      matches(image, result, fact)
        == (asked.allows(image, pattern, fact)
          and @has_bound_names(image, asked, turn, pattern, fact, 3))
    }
  }

  var query = asked.goals[pattern].query
  for done, role in Role.all {
    invariant if applies {
      every later: Role {
        Int(later) < done or asked.unknown(pattern, later) is none or is_blank(query, later)
      }
    }

    invariant if applies {
      every fact: Names {
        matches(image, query, fact)
          == (asked.allows(image, pattern, fact)
            and @has_bound_names(image, asked, turn, pattern, fact, done))
      }
    }

    if asked.unknown_at(Spot { pattern, role }) is some(unknown) and @is_bound(unknown, turn) {
      number = @number_for(image, @binder(unknown), role)
      proof if applies {
        filling_in(image, query, role, @name_at(image, @binder(unknown)), number)
      }

      query = filled_in(query, role, number)
    }
  }

  query
}

inline fn filled_in(query: Query?, role: Role, number: u32?) -> Query? {
  (try query).with_part(role, try number)
}

// Returns the number that the name at a spot has in a role, if it has one.
inline fn Draft.number_for(self, image: Image, spot: Spot, role: Role) -> u32? {
  claim if image.has_sound_names() and image.counts().has(@facts[spot.pattern]) {
    naming.is_number_of(image, role, @name_at(image, spot), result)
  }

  naming.renumber(image, @number_at(spot), spot.role, role)
}

pub inline fn Draft.put(edit self, pattern: Size, fact: Triple) { @facts[pattern] = fact }

// Returns how many of the settled turns it takes to bind each of their unknowns that's chosen, or
// that a pattern to come has. Nothing that's left depends on the facts of the others.
pub fn Draft.needed_turns(self, asked: Question, turn: Size, chosen: [Unknown]) -> Size {
  claim result <= turn and @is_enough(asked, turn, chosen, result)

  var needed: Size = 0
  for unknown in chosen { needed = max(needed, @turns_to_bind(unknown, turn)) }
  for later in turn..@order.size {
    invariant needed <= turn and @binds_chosen(turn, chosen, needed)
    invariant every t in turn..later { @binds_pattern(asked, turn, @order[t], needed) }

    if needed == turn { break }
    for role in Role.all {
      unknown = asked.unknown_at(Spot { pattern: @order[later], role }) else continue
      needed = max(needed, @turns_to_bind(unknown, turn))
    }
  }

  needed
}

// It's 0 for an unknown that's still free at the turn.
inline fn Draft.turns_to_bind(self, unknown: Unknown, turn: Size) -> Size {
  if @is_bound(unknown, turn) { @bound_at(unknown) + 1 } else { 0 }
}

// Returns the names that were bound before a turn, and are chosen or in a pattern that's to come.
pub fn Draft.needed_names(self, asked: Question, turn: Size, chosen: [Unknown]) -> List<Binding> {
  claim every image: Image {
    every facts: [Names] {
      has_names(image, facts, result) == @has_needed_names(image, asked, turn, chosen, facts)
    }
  }

  var needed = List<Binding>()
  for done, unknown in chosen {
    invariant every image: Image {
      every facts: [Names] {
        has_names(image, facts, needed) == @keeps_chosen(image, turn, chosen[..done], facts)
      }
    }

    @add_if_bound(edit needed, unknown, turn)
  }

  for pattern, goal in asked.goals {
    invariant every image: Image {
      every facts: [Names] {
        has_names(image, facts, needed)
          == (@keeps_chosen(image, turn, chosen, facts)
            and @keeps_patterns(image, asked, turn, pattern, facts))
      }
    }

    if @is_settled(pattern, turn) { continue }
    [subject, relation, object] = goal.unknowns
    @add_if_bound(edit needed, subject, turn)
    @add_if_bound(edit needed, relation, turn)
    @add_if_bound(edit needed, object, turn)
  }

  needed
}

inline fn Draft.add_if_bound(self, edit bound: List<Binding>, part: Unknown?, turn: Size) {
  claim every image: Image {
    every facts: [Names] {
      has_names(image, facts, bound)
        == (has_names(image, facts, old bound) and @keeps_name(image, turn, part, facts))
    }
  }

  unknown = part else return
  spot = @binder(unknown)
  if @is_bound(unknown, turn) { bound.push(Binding { spot, number: @number_at(spot) }) }
}

// Returns false if some names settle all the facts before a turn, so that no others can have them.
pub fn Draft.may_recur(self, asked: Question, turn: Size, bound: [Binding]) -> Bool {
  spots = Set.of(bound.map(each => each.spot))
  @order[..turn].any(pattern => Role.all.any(role => {
    match asked.unknown_at(Spot { pattern, role }) {
      some(unknown) => not spots.has(@binder(unknown))
      none => asked.goals[pattern].query?.part(role) is none
    }
  }))
}
