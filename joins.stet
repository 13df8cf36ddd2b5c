// Joins of two patterns.

part of factstore

pub type Side = joining.Side

// Lists each fact that fits `left` with each that fits `right`, if they agree on every link. The
// link (:object, :subject) says that the left fact's object is the right fact's subject. With no
// links, every combination is listed.
pub fn Store.join(self, left: Pattern, right: Pattern, on: [(Role, Role)]) -> Join {
  from self
  claim (result.starts_from() is :left) == (@count(left) <= @count(right))
  claim result.joiner.outer.remaining == min(@count(left), @count(right))
  claim if @is_sound() {
    result.is_sound() and @is_join(result.rest(), left, right, on)
  }

  claim terminates
  claim never allocates

  (left_query, right_query) = (@query(left), @query(right))
  joiner = joining.start(@image, left_query, right_query, on)
  proof if @is_sound() {
    @join_has_names(
      joiner.rest(@image),
      joiner.starts_from,
      left_query,
      right_query,
      left,
      right,
      on,
    )
  }

  Join { image: @image, joiner, starters: NameQueue.new(@image), partners: NameQueue.new(@image) }
}

// Whether a list has every two facts that fit and agree, once each, and nothing else.
pub spec fn Store.is_join(
  self,
  results: [(Names, Names)],
  left: Pattern,
  right: Pattern,
  on: [(Role, Role)],
) -> Bool {
  results.all_distinct(pair => pair)
    and (every pair in results { @facts().has(pair.0) and @facts().has(pair.1) })
    and every a in @facts() {
      every b in @facts() {
        results.has((a, b)) == (left.fits(a) and right.fits(b) and a.agrees(b, on))
      }
    }
}

// The two queues hold the two halves of the results that have been found but not listed.
pub type Join { image: read Image, joiner: Joiner, starters: NameQueue, partners: NameQueue }
  claim @starters.count() == @partners.count() and (@joiner.is_finished() or @starters.can_grow())
  claim identical(@starters.image, @image) and identical(@partners.image, @image)

// The results that a sound join has yet to give.
pub spec fn Join.rest(self) -> [(Names, Names)] {
  names_of_pairs(@image, @waiting(), @starts_from())
}

spec fn Join.waiting(self) -> [Pair] {
  paired(@starters.list(), @partners.list()) + @joiner.rest(@image)
}

pub spec fn Join.is_sound(self) -> Bool {
  @joiner.is_valid(@image)
    and @starters.is_ready()
    and @partners.is_ready()
    and are_named_pairs(@image, @waiting())
}

// Says which pattern has fewer matches, and so drives the join. A tie goes to the left.
pub fn Join.starts_from(self) -> Side { @joiner.starts_from }

// Returns how many results haven't been listed yet. It takes a lookup for each starting fact.
pub fn Join.count(self) -> Int {
  claim if @is_sound() { result == @rest().size }
  claim terminates
  claim never allocates

  @starters.count() + @joiner.count(@image)
}

pub Join is Iterator {
  inline fn next(edit self) -> (Fact, Fact)? {
    claim if (old self).is_sound() {
      @is_sound()
        and (old self).rest()
          == if result is some((left, right)) {
            [(left.names(), right.names())] + @rest()
          } else {
            []
          }
    }

    claim if (old self).is_sound() and result is none { @rest() == [] }
    claim terminates
    claim never allocates

    if @starters.is_low() and not @joiner.is_finished() {
      refill_both(edit @starters, edit @partners, edit @joiner, @image)
    }

    spec all = @waiting()
    prove if (old self).is_sound() { all == (old self).waiting() }
    if @starters.count() == 0 { return none }
    prove all[0] == (@starters.list()[0], @partners.list()[0])
    (starter, partner) = (@starters.pop(), @partners.pop())
    prove @waiting() == all[1..]
    if @starts_from() is :left { (starter, partner) } else { (partner, starter) }
  }
}

simd fn refill_both(
  edit starters: NameQueue,
  edit partners: NameQueue,
  edit source: Joiner,
  image: Image,
) {
  proved require starters.count() == partners.count(), starters.can_grow()
  claim starters.count() == partners.count() and (source.is_finished() or not starters.is_low())
  claim identical(starters.image, old starters.image)
    and identical(partners.image, old partners.image)
  claim source.starts_from == old source.starts_from
  claim if (old starters).is_ready() { starters.is_ready() }
  claim if (old partners).is_ready() { partners.is_ready() }
  claim if (old source).is_valid(image) {
    source.is_valid(image)
      and paired(starters.list(), partners.list()) + source.rest(image)
        == paired((old starters).list(), (old partners).list()) + (old source).rest(image)
  }

  starters.refill(
    (edit first) => partners.refill((edit second) => source.fill(image, edit first, edit second))
  )
}

// A join of numbered facts is a join of their names too.
proof fn Store.join_has_names(
  self,
  pairs: [Pair],
  side: Side,
  left_query: Query?,
  right_query: Query?,
  left: Pattern,
  right: Pattern,
  on: [(Role, Role)],
) {
  require @is_sound(), joining.is_join(@image, pairs, left_query, right_query, on, side)
  require names.is_query_for(@image, left_query, left.subject, left.relation, left.object)
  require names.is_query_for(@image, right_query, right.subject, right.relation, right.object)

  results = names_of_pairs(@image, pairs, side)
  claim are_named_pairs(@image, pairs) and @is_join(results, left, right, on)

  facts = @image.layers.facts()
  names.either_order_has_each_fact(@image, false)
  named_pairs.named_pairs_are_distinct(@image, pairs, left_query, right_query, on, side)
  prove every k in 0..pairs.size {
    @facts().has(results[k].0)
      and @facts().has(results[k].1)
      and left.fits(results[k].0)
      and right.fits(results[k].1)
      and results[k].0.agrees(results[k].1, on)
  } by {
    (a, b) = side.arrange(pairs[k])
    names.query_fits(@image, left_query, left.subject, left.relation, left.object, a)
    names.query_fits(@image, right_query, right.subject, right.relation, right.object, b)
  }

  prove every i in 0..facts.size {
    every j in 0..facts.size {
      a = @facts()[i]
      b = @facts()[j]
      results.has((a, b)) or not (left.fits(a) and right.fits(b) and a.agrees(b, on))
    }
  } by {
    names.query_fits(@image, left_query, left.subject, left.relation, left.object, facts[i])
    names.query_fits(@image, right_query, right.subject, right.relation, right.object, facts[j])
    prove pairs.has(side.arrange((facts[i], facts[j])))
  }
}
