// A read-only store of facts such as ("Delft", "lies in", "South Holland").
//
// A Builder packs facts into an image, which is a list of bytes that you can save. A Store reads an
// image in place, without unpacking it.

pub module

part about, questions

import ./image/builder
import ./image/damage
import ./image/image { Image }
import ./image/joining { Joiner, Pair, paired }
import ./image/layers { Triple }
import ./image/name_queue { NameQueue }
import ./image/named_fact
import ./image/naming { Query }
import ./image/proofs/named_pairs { are_named_pairs, names_of_pair, names_of_pairs }
import ./image/proofs/names { all_names_of, are_named, names_of }
import ./image/question { Question, Unknown }
import ./image/row_finder { RowFinder }
import ./image/search { Search }
import ./image/walk { Walk }

pub type Builder = builder.Builder
pub type TooManyFacts = builder.TooManyFacts
pub type Damaged = damage.Damaged
pub type Role = naming.Role
pub type Side = joining.Side

// A fact has a `subject`, a `relation` and an `object`, which are Strs borrowed from the image.
pub type Fact = named_fact.Fact

// The same three names in a claim, as bytes.
pub type Names = names.Names

// A part that's left out is blank, and matches any name.
pub data Pattern { subject: Str? = none, relation: Str? = none, object: Str? = none }

// A store borrows its image.
pub type Store { image: Image }

// Whether the image has all that a query relies on. Most claims about answers depend on it.
pub spec fn Store.is_sound(self) -> Bool { @image.is_sound() }

// The facts that a store holds, read plainly from its layers and dictionaries.
pub spec fn Store.facts(self) -> [Names] {
  claim if @is_sound() { result.all_distinct(fact => fact) } by {
    names.named_facts_are_distinct(@image)
  }

  all_names_of(@image, @image.layers.facts())
}

pub spec fn Pattern.fits(self, fact: Names) -> Bool { fact.fits(@subject, @relation, @object) }

// Opens an image after checking all of it, so the bytes may come from anyone.
pub fn open(bytes: [u8]) -> Store fails Damaged {
  claim if succeeds { result.is_sound() }
  claim never panics
  claim terminates

  store = open_trusted(bytes)
  store.image.check()
  store
}

// Opens an image much sooner, by relying on its checksum. That catches accidental damage, but an
// image that was forged with a matching checksum can make a query panic or give wrong answers.
pub fn open_trusted(bytes: [u8]) -> Store fails Damaged {
  claim never panics

  Store { image: image.read(bytes) }
}

// Returns the number of distinct facts.
pub fn Store.fact_count(self) -> Size {
  claim result == @facts().size

  @image.layers.objects.size
}

// Returns how many facts fit a pattern, without reading their names.
pub fn Store.count(self, pattern: Pattern) -> Size {
  claim if @is_sound() { result == @facts().count(fact => pattern.fits(fact)) }
  claim terminates
  claim never allocates

  @search(pattern).remaining
}

// Lists the facts that fit a pattern, once each.
pub fn Store.find(self, pattern: Pattern) -> Matches {
  from self
  claim result.count() == @count(pattern)
  claim if @is_sound() {
    result.is_sound() and is_permutation(result.rest(), @facts().filter(fact => pattern.fits(fact)))
  }

  claim terminates
  claim never allocates

  started = @search(pattern)
  Matches {
    image: @image,
    remaining: started.remaining,
    search: started,
    queue: NameQueue.new(@image),
  }
}

inline fn Store.search(self, pattern: Pattern) -> Search {
  spec fitting = @facts().filter(fact => pattern.fits(fact))
  claim if @is_sound() {
    result.is_valid(@image)
      and result.remaining == fitting.size
      and are_named(@image, result.rest(@image))
      and is_permutation(all_names_of(@image, result.rest(@image)), fitting)
  }

  query = @query(pattern)
  proof if @is_sound() {
    names.answers_are_facts(@image, query)
    names.named_answers_fit(@image, query, pattern.subject, pattern.relation, pattern.object)
  }

  search.start(@image, query)
}

pub type Matches { image: read Image, remaining: Size, search: Search, queue: NameQueue }
  // The count is what the search and the queue really hold.
  claim @remaining == @search.remaining + @queue.count()
  claim identical(@queue.image, @image) and (@search.remaining == 0 or @queue.can_grow())

// The facts that a sound listing has yet to give.
pub spec fn Matches.rest(self) -> [Names] { all_names_of(@image, @waiting()) }

spec fn Matches.waiting(self) -> [Triple] { @queue.list() + @search.rest(@image) }

pub spec fn Matches.is_sound(self) -> Bool {
  @image.is_sound()
    and @search.is_valid(@image)
    and @queue.is_ready()
    and are_named(@image, @waiting())
}

// Returns how many facts haven't been listed yet.
pub fn Matches.count(self) -> Size {
  claim if @is_sound() { result == @rest().size }

  @remaining
}

pub Matches is Iterator {
  inline fn next(edit self) -> Fact? {
    claim (result is none) == ((old self).count() == 0)
    claim @count() == max((old self).count() - 1, 0)
    claim if (old self).is_sound() {
      @is_sound()
        and (old self).rest() == if result is some(fact) { [fact.names()] + @rest() } else { [] }
    }

    claim terminates
    claim never allocates

    if @remaining == 0 { return none }
    if @queue.is_low() and @search.remaining > 0 { refill(edit @queue, edit @search, @image) }
    @remaining -= 1
    @queue.pop()
  }
}

simd fn refill(edit queue: NameQueue, edit source: Search, image: Image) {
  claim queue.count() + source.remaining == (old queue).count() + old source.remaining
  claim (source.remaining == 0 or not queue.is_low()) and identical(queue.image, old queue.image)
  claim if (old queue).is_ready() and (old queue).can_grow() { queue.is_ready() }
  claim if (old source).is_valid(image) {
    source.is_valid(image)
      and queue.list() + source.rest(image) == (old queue).list() + (old source).rest(image)
  }

  queue.refill((edit facts) => source.fill(image, edit facts))
}

// Lists each fact that fits `left` with each that fits `right`, if they agree on every link. The
// link (:object, :subject) says that the left fact's object is the right fact's subject. With no
// links, every combination is listed.
pub fn Store.join(self, left: Pattern, right: Pattern, on: [(Role, Role)]) -> Join {
  from self
  claim (result.starts_from() is :left) == (@count(left) <= @count(right))
  claim result.joiner.outer.remaining == min(@count(left), @count(right))
  claim if @is_sound() {
    result.is_sound() and @is_join(result.rest(), left, right, on)
  }

  claim terminates
  claim never allocates

  (left_query, right_query) = (@query(left), @query(right))
  joiner = joining.start(@image, left_query, right_query, on)
  proof if @is_sound() {
    @join_has_names(
      joiner.rest(@image),
      joiner.starts_from,
      left_query,
      right_query,
      left,
      right,
      on,
    )
  }

  Join { image: @image, joiner, starters: NameQueue.new(@image), partners: NameQueue.new(@image) }
}

// Whether a list has every two facts that fit and agree, once each, and nothing else.
pub spec fn Store.is_join(
  self,
  results: [(Names, Names)],
  left: Pattern,
  right: Pattern,
  on: [(Role, Role)],
) -> Bool {
  results.all_distinct(pair => pair)
    and (every pair in results { @facts().has(pair.0) and @facts().has(pair.1) })
    and every a in @facts() {
      every b in @facts() {
        results.has((a, b)) == (left.fits(a) and right.fits(b) and a.agrees(b, on))
      }
    }
}

// The two queues hold the two halves of the results that have been found but not listed.
pub type Join { image: read Image, joiner: Joiner, starters: NameQueue, partners: NameQueue }
  claim @starters.count() == @partners.count() and (@joiner.is_finished() or @starters.can_grow())
  claim identical(@starters.image, @image) and identical(@partners.image, @image)

// The results that a sound join has yet to give.
pub spec fn Join.rest(self) -> [(Names, Names)] {
  names_of_pairs(@image, @waiting(), @starts_from())
}

spec fn Join.waiting(self) -> [Pair] {
  paired(@starters.list(), @partners.list()) + @joiner.rest(@image)
}

pub spec fn Join.is_sound(self) -> Bool {
  @joiner.is_valid(@image)
    and @starters.is_ready()
    and @partners.is_ready()
    and are_named_pairs(@image, @waiting())
}

// Says which pattern has fewer matches, and so drives the join. A tie goes to the left.
pub fn Join.starts_from(self) -> Side { @joiner.starts_from }

// Returns how many results haven't been listed yet. It takes a lookup for each starting fact.
pub fn Join.count(self) -> Int {
  claim if @is_sound() { result == @rest().size }
  claim terminates
  claim never allocates

  @starters.count() + @joiner.count(@image)
}

pub Join is Iterator {
  inline fn next(edit self) -> (Fact, Fact)? {
    claim if (old self).is_sound() {
      @is_sound()
        and (old self).rest()
          == if result is some((left, right)) {
            [(left.names(), right.names())] + @rest()
          } else {
            []
          }
    }

    claim if (old self).is_sound() and result is none { @rest() == [] }
    claim terminates
    claim never allocates

    if @starters.is_low() and not @joiner.is_finished() {
      refill_both(edit @starters, edit @partners, edit @joiner, @image)
    }

    spec all = @waiting()
    prove if (old self).is_sound() { all == (old self).waiting() }
    if @starters.count() == 0 { return none }
    prove all[0] == (@starters.list()[0], @partners.list()[0])
    (starter, partner) = (@starters.pop(), @partners.pop())
    prove @waiting() == all[1..]
    if @starts_from() is :left { (starter, partner) } else { (partner, starter) }
  }
}

simd fn refill_both(
  edit starters: NameQueue,
  edit partners: NameQueue,
  edit source: Joiner,
  image: Image,
) {
  proved require starters.count() == partners.count(), starters.can_grow()
  claim starters.count() == partners.count() and (source.is_finished() or not starters.is_low())
  claim identical(starters.image, old starters.image)
    and identical(partners.image, old partners.image)
  claim source.starts_from == old source.starts_from
  claim if (old starters).is_ready() { starters.is_ready() }
  claim if (old partners).is_ready() { partners.is_ready() }
  claim if (old source).is_valid(image) {
    source.is_valid(image)
      and paired(starters.list(), partners.list()) + source.rest(image)
        == paired((old starters).list(), (old partners).list()) + (old source).rest(image)
  }

  starters.refill(
    (edit first) => partners.refill((edit second) => source.fill(image, edit first, edit second))
  )
}

// Returns none if the pattern has a name that no fact has in that role.
inline fn Store.query(self, pattern: Pattern) -> Query? {
  claim if @is_sound() {
    names.is_query_for(@image, result, pattern.subject, pattern.relation, pattern.object)
  }

  naming.query(@image, pattern.subject, pattern.relation, pattern.object)
}

// A join of numbered facts is a join of their names too.
proof fn Store.join_has_names(
  self,
  pairs: [Pair],
  side: Side,
  left_query: Query?,
  right_query: Query?,
  left: Pattern,
  right: Pattern,
  on: [(Role, Role)],
) {
  require @is_sound(), joining.is_join(@image, pairs, left_query, right_query, on, side)
  require names.is_query_for(@image, left_query, left.subject, left.relation, left.object)
  require names.is_query_for(@image, right_query, right.subject, right.relation, right.object)

  results = names_of_pairs(@image, pairs, side)
  claim are_named_pairs(@image, pairs) and @is_join(results, left, right, on)

  facts = @image.layers.facts()
  names.either_order_has_each_fact(@image, false)
  named_pairs.named_pairs_are_distinct(@image, pairs, left_query, right_query, on, side)
  prove every k in 0..pairs.size {
    @facts().has(results[k].0)
      and @facts().has(results[k].1)
      and left.fits(results[k].0)
      and right.fits(results[k].1)
      and results[k].0.agrees(results[k].1, on)
  } by {
    (a, b) = side.arrange(pairs[k])
    names.query_fits(@image, left_query, left.subject, left.relation, left.object, a)
    names.query_fits(@image, right_query, right.subject, right.relation, right.object, b)
  }

  prove every i in 0..facts.size {
    every j in 0..facts.size {
      a = @facts()[i]
      b = @facts()[j]
      results.has((a, b)) or not (left.fits(a) and right.fits(b) and a.agrees(b, on))
    }
  } by {
    names.query_fits(@image, left_query, left.subject, left.relation, left.object, facts[i])
    names.query_fits(@image, right_query, right.subject, right.relation, right.object, facts[j])
    prove pairs.has(side.arrange((facts[i], facts[j])))
  }
}
