// Facts for the other tests to share.

import factstore { Builder, Fact }
import random

// A fact that owns its names: its subject, relation and object.
pub type OwnedFact = (Text, Text, Text)

pub fn owned(fact: Fact) -> OwnedFact { (fact.subject, fact.relation, fact.object) }

pub const places: List<OwnedFact> = [
  ("Delft", "lies in", "South Holland"),
  ("Leiden", "lies in", "South Holland"),
  ("Haarlem", "lies in", "North Holland"),
  ("Haarlem", "capital of", "North Holland"),
  ("Sneek", "lies in", "Fryslân"),
  ("Delft", "known for", "pottery"),
  ("Delft", "known for", "painting"),
  ("Haarlem", "known for", "painting"),
  ("South Holland", "part of", "Netherlands"),
  ("North Holland", "part of", "Netherlands"),
]

// There are two ways from a to d, and a circle through b and d.
pub const friends: List<OwnedFact> = [
  ("a", "knows", "b"),
  ("a", "knows", "c"),
  ("b", "knows", "d"),
  ("c", "knows", "d"),
  ("d", "knows", "b"),
  ("d", "knows", "e"),
]

// There are few names, so that generated facts overlap, and any name can have any role.
pub type Name = Int where 0 <= it < 6

pub const names: List<Text> = ["", "a", "ab", "b", "é", "zebra"]

// A generated fact, as the positions of its three names in that list.
pub type DrawnFact = (Name, Name, Name)

pub fn facts_of(drawn: [DrawnFact]) -> List<OwnedFact> {
  drawn.map(((subject, relation, object)) => (names[subject], names[relation], names[object]))
}

pub fn image_of(facts: [OwnedFact]) -> List<u8> {
  var builder = Builder.new()
  for (subject, relation, object) in facts { builder.add(subject, relation, object) }
  builder.finish()
}

// Returns facts with a few busy names and many quiet ones, so that some lists span many words of
// boundary bits. Nodes 0 to 39 are never objects, and those from 160 on are never subjects.
pub fn skewed_facts(seed: Int, size: Size) -> List<OwnedFact> {
  var rng = random.new(seed)
  List.filled_by(size, _ => {
    subject = skewed(edit rng, 160)
    relation = skewed(edit rng, 12)
    ("node {subject}", "relation {relation}", "node {40 + skewed(edit rng, 300)}")
  })
}

fn skewed(edit rng: random.Rng, limit: Int) -> Int {
  rng.below(rng.below(rng.below(limit) + 1) + 1)
}
