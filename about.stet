// The facts about a name: those that have it as their subject or their object.
//
// A *loop* is a fact whose subject is its object. It fits the patterns for both ends, and belongs
// with the facts that have the name as their subject.

part of factstore

// Returns how many facts are about a name, and have the relation if one is given.
pub fn Store.count_about(self, name: Str, relation: Str? = none) -> Size {
  outgoing = @count(Pattern { subject: name, relation })
  incoming = @count(Pattern { relation, object: name })
  loops = @count(Pattern { subject: name, relation, object: name })
  outgoing + incoming - loops
}
