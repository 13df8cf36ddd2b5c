// A fact as a caller gets it, with names in place of numbers.

import ./image { Image }
import ./layers { Triple }
import ./naming { Role }
import ./proofs/names { Names }

// A fact's names are borrowed from the image.
pub data Fact { subject: Str, relation: Str, object: Str }

pub spec fn Fact.names(self) -> Names {
  Names { subject: @subject, relation: @relation, object: @object }
}

// Reads one fact's names. A NameQueue is quicker for many.
pub inline fn of(image: Image, fact: Triple) -> Fact {
  Fact {
    subject: naming.name(image, :subject, fact.subject),
    relation: naming.name(image, :relation, fact.relation),
    object: naming.name(image, :object, fact.object),
  }
}

pub inline fn part(fact: Fact, role: Role) -> Str {
  match role {
    :subject => fact.subject
    :relation => fact.relation
    :object => fact.object
  }
}
