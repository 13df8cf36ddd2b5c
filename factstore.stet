// A read-only store of facts such as ("Delft", "lies in", "South Holland").
//
// A Builder packs facts into an image, which is a list of bytes that you can save. A Store reads an
// image in place, without unpacking it.

pub module

part about, joins, questions

import ./image/builder
import ./image/damage
import ./image/image { Image }
import ./image/joining { Joiner, Pair, paired }
import ./image/layers { Triple }
import ./image/name_queue { NameQueue }
import ./image/named_fact
import ./image/naming { Query }
import ./image/planner
import ./image/proofs/named_pairs { are_named_pairs, names_of_pair, names_of_pairs }
import ./image/proofs/names { all_names_of, are_named, names_of }
import ./image/question { Question, Unknown }
import ./image/row_finder { RowFinder }
import ./image/search { Search }
import ./image/walk { Walk }

pub type Builder = builder.Builder
pub type TooManyFacts = builder.TooManyFacts
pub type Damaged = damage.Damaged
pub type Role = naming.Role

// A fact has a `subject`, a `relation` and an `object`, which are Strs borrowed from the image.
pub type Fact = named_fact.Fact

// The same three names in a claim, as bytes.
pub type Names = names.Names

// A part that's left out is blank, and matches any name.
pub data Pattern { subject: Str? = none, relation: Str? = none, object: Str? = none }

// A store borrows its image.
pub type Store { image: Image }

// Whether the image has all that a query relies on. Most claims about answers depend on it.
pub spec fn Store.is_sound(self) -> Bool { @image.is_sound() }

// The facts that a store holds, read plainly from its layers and dictionaries.
pub spec fn Store.facts(self) -> [Names] {
  claim if @is_sound() { result.all_distinct(fact => fact) } by {
    names.named_facts_are_distinct(@image)
  }

  all_names_of(@image, @image.layers.facts())
}

pub spec fn Pattern.fits(self, fact: Names) -> Bool { fact.fits(@subject, @relation, @object) }

// Opens an image after checking all of it, so the bytes may come from anyone.
pub fn open(bytes: [u8]) -> Store fails Damaged {
  claim if succeeds { result.is_sound() }
  claim never panics
  claim terminates

  store = open_trusted(bytes)
  store.image.check()
  store
}

// Opens an image much sooner, by relying on its checksum. That catches accidental damage, but an
// image that was forged with a matching checksum can make a query panic or give wrong answers.
pub fn open_trusted(bytes: [u8]) -> Store fails Damaged {
  claim never panics

  Store { image: image.read(bytes) }
}

// Returns the number of distinct facts.
pub fn Store.fact_count(self) -> Size {
  claim result == @facts().size

  @image.layers.objects.size
}

// Returns how many facts fit a pattern, without reading their names.
pub fn Store.count(self, pattern: Pattern) -> Size {
  claim if @is_sound() { result == @facts().count(fact => pattern.fits(fact)) }
  claim terminates
  claim never allocates

  @search(pattern).remaining
}

// Lists the facts that fit a pattern, once each.
pub fn Store.find(self, pattern: Pattern) -> Matches {
  from self
  claim result.count() == @count(pattern)
  claim if @is_sound() {
    result.is_sound() and is_permutation(result.rest(), @facts().filter(fact => pattern.fits(fact)))
  }

  claim terminates
  claim never allocates

  started = @search(pattern)
  Matches {
    image: @image,
    remaining: started.remaining,
    search: started,
    queue: NameQueue.new(@image),
  }
}

inline fn Store.search(self, pattern: Pattern) -> Search {
  spec fitting = @facts().filter(fact => pattern.fits(fact))
  claim if @is_sound() {
    result.is_valid(@image)
      and result.remaining == fitting.size
      and are_named(@image, result.rest(@image))
      and is_permutation(all_names_of(@image, result.rest(@image)), fitting)
  }

  query = @query(pattern)
  proof if @is_sound() {
    names.answers_are_facts(@image, query)
    names.named_answers_fit(@image, query, pattern.subject, pattern.relation, pattern.object)
  }

  search.start(@image, query)
}

pub type Matches { image: read Image, remaining: Size, search: Search, queue: NameQueue }
  // The count is what the search and the queue really hold.
  claim @remaining == @search.remaining + @queue.count()
  claim identical(@queue.image, @image) and (@search.remaining == 0 or @queue.can_grow())

// The facts that a sound listing has yet to give.
pub spec fn Matches.rest(self) -> [Names] { all_names_of(@image, @waiting()) }

spec fn Matches.waiting(self) -> [Triple] { @queue.list() + @search.rest(@image) }

pub spec fn Matches.is_sound(self) -> Bool {
  @image.is_sound()
    and @search.is_valid(@image)
    and @queue.is_ready()
    and are_named(@image, @waiting())
}

// Returns how many facts haven't been listed yet.
pub fn Matches.count(self) -> Size {
  claim if @is_sound() { result == @rest().size }

  @remaining
}

pub Matches is Iterator {
  inline fn next(edit self) -> Fact? {
    claim (result is none) == ((old self).count() == 0)
    claim @count() == max((old self).count() - 1, 0)
    claim if (old self).is_sound() {
      @is_sound()
        and (old self).rest() == if result is some(fact) { [fact.names()] + @rest() } else { [] }
    }

    claim terminates
    claim never allocates

    if @remaining == 0 { return none }
    if @queue.is_low() and @search.remaining > 0 { refill(edit @queue, edit @search, @image) }
    @remaining -= 1
    @queue.pop()
  }
}

simd fn refill(edit queue: NameQueue, edit source: Search, image: Image) {
  claim queue.count() + source.remaining == (old queue).count() + old source.remaining
  claim (source.remaining == 0 or not queue.is_low()) and identical(queue.image, old queue.image)
  claim if (old queue).is_ready() and (old queue).can_grow() { queue.is_ready() }
  claim if (old source).is_valid(image) {
    source.is_valid(image)
      and queue.list() + source.rest(image) == (old queue).list() + (old source).rest(image)
  }

  queue.refill((edit facts) => source.fill(image, edit facts))
}

// Returns none if the pattern has a name that no fact has in that role.
inline fn Store.query(self, pattern: Pattern) -> Query? {
  claim if @is_sound() {
    names.is_query_for(@image, result, pattern.subject, pattern.relation, pattern.object)
  }

  naming.query(@image, pattern.subject, pattern.relation, pattern.object)
}
