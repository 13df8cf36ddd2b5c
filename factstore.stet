// A read-only store of facts such as ("Delft", "lies in", "South Holland").
//
// A Builder packs facts into an image, which is a list of bytes that you can save. A Store reads an
// image in place, without unpacking it.

pub module

import ./image/builder
import ./image/damage
import ./image/image { Image }
import ./image/joining { Joiner }
import ./image/name_queue { NameQueue }
import ./image/naming { Query }
import ./image/search { Search }

pub type Builder = builder.Builder
pub type TooManyFacts = builder.TooManyFacts
pub type Damaged = damage.Damaged
pub type Role = naming.Role
pub type Side = joining.Side

// A fact has a `subject`, a `relation` and an `object`, which are Strs borrowed from the image.
pub type Fact = name_queue.Fact

// A part that's left out is blank, and matches any name.
pub data Pattern { subject: Str? = none, relation: Str? = none, object: Str? = none }

// A store borrows its image.
pub type Store { image: Image }

// Whether the image has all that a query relies on. Most claims about answers depend on it.
pub spec fn Store.is_sound(self) -> Bool { @image.is_sound() }

// Opens an image after checking all of it, so the bytes may come from anyone.
pub fn open(bytes: [u8]) -> Store fails Damaged {
  claim if succeeds { result.is_sound() }
  claim never panics
  claim terminates

  store = open_trusted(bytes)
  store.image.check()
  store
}

// Opens an image much sooner, by relying on its checksum. That catches accidental damage, but an
// image that was forged with a matching checksum can make a query panic or give wrong answers.
pub fn open_trusted(bytes: [u8]) -> Store fails Damaged {
  claim never panics

  Store { image: image.read(bytes) }
}

// Returns the number of distinct facts.
pub fn Store.fact_count(self) -> Size { @image.layers.objects.size }

// Returns how many facts fit a pattern, without reading their names.
pub fn Store.count(self, pattern: Pattern) -> Size {
  claim never allocates

  search.start(@image, @query(pattern)).remaining
}

// Lists the facts that fit a pattern, once each.
pub fn Store.find(self, pattern: Pattern) -> Matches {
  from self
  claim result.count() == @count(pattern)
  claim never allocates

  started = search.start(@image, @query(pattern))
  Matches {
    image: @image,
    remaining: started.remaining,
    search: started,
    queue: NameQueue.new(@image),
  }
}

pub type Matches { image: read Image, remaining: Size, search: Search, queue: NameQueue }

// Returns how many facts haven't been listed yet.
pub fn Matches.count(self) -> Size { @remaining }

pub Matches is Iterator {
  inline fn next(edit self) -> Fact? {
    claim (result is none) == ((old self).count() == 0)
    claim @count() == max((old self).count() - 1, 0)
    claim never allocates

    if @remaining == 0 { return none }
    if @queue.is_low() and @search.remaining > 0 { refill(edit @queue, edit @search, @image) }
    @remaining -= 1
    @queue.pop()
  }
}

simd fn refill(edit queue: NameQueue, edit source: Search, image: Image) {
  queue.refill((edit facts) => source.fill(image, edit facts))
}

// Lists each fact that fits `left` with each that fits `right`, if they agree on every link. The
// link (:object, :subject) says that the left fact's object is the right fact's subject. With no
// links, every combination is listed.
pub fn Store.join(self, left: Pattern, right: Pattern, on: [(Role, Role)]) -> Join {
  from self
  claim (result.starts_from() is :left) == (@count(left) <= @count(right))
  claim result.joiner.outer.remaining == min(@count(left), @count(right))
  claim never allocates

  Join {
    image: @image,
    joiner: joining.start(@image, @query(left), @query(right), on),
    starters: NameQueue.new(@image),
    partners: NameQueue.new(@image),
  }
}

// The two queues hold the two halves of the results that have been found but not listed.
pub type Join { image: read Image, joiner: Joiner, starters: NameQueue, partners: NameQueue }

// Says which pattern has fewer matches, and so drives the join. A tie goes to the left.
pub fn Join.starts_from(self) -> Side { @joiner.starts_from }

// Returns how many results haven't been listed yet. It takes a lookup for each starting fact.
pub fn Join.count(self) -> Int {
  claim never allocates

  @starters.count() + @joiner.count(@image)
}

pub Join is Iterator {
  inline fn next(edit self) -> (Fact, Fact)? {
    claim never allocates

    if @starters.is_low() and not @joiner.is_finished() {
      refill_both(edit @starters, edit @partners, edit @joiner, @image)
    }

    if @starters.count() == 0 { return none }
    (starter, partner) = (@starters.pop(), @partners.pop())
    if @starts_from() is :left { (starter, partner) } else { (partner, starter) }
  }
}

simd fn refill_both(
  edit starters: NameQueue,
  edit partners: NameQueue,
  edit source: Joiner,
  image: Image,
) {
  starters.refill(
    (edit first) => partners.refill((edit second) => source.fill(image, edit first, edit second))
  )
}

// Returns none if the pattern has a name that no fact has in that role.
inline fn Store.query(self, pattern: Pattern) -> Query? {
  naming.query(@image, pattern.subject, pattern.relation, pattern.object)
}
