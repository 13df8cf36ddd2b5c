// A join's results as their names. Only proofs use this module.

import ../image { Image }
import ../joining { Pair, Side, is_join, is_result }
import ../naming { Query, Role }
import ./names { Names, all_names_of, is_query_for, names_of }

// Each result as the names of its left fact and of its right one.
pub spec fn names_of_pairs(image: Image, pairs: [Pair], side: Side) -> [(Names, Names)] {
  opaque

  claim result.size == pairs.size
  claim every i in 0..pairs.size { result[i] == names_of_pair(image, pairs[i], side) }

  pairs.map(pair => names_of_pair(image, pair, side))
}

pub spec fn names_of_pair(image: Image, pair: Pair, side: Side) -> (Names, Names) {
  (left, right) = side.arrange(pair)
  (names_of(image, left), names_of(image, right))
}

pub spec fn are_named_pairs(image: Image, pairs: [Pair]) -> Bool {
  every i in 0..pairs.size {
    image.counts().has(pairs[i].0) and image.counts().has(pairs[i].1)
  }
}

pub proof fn named_pairs_are_distinct(
  image: Image,
  pairs: [Pair],
  left: Query?,
  right: Query?,
  links: [(Role, Role)],
  side: Side,
) {
  require image.is_sound(), is_join(image, pairs, left, right, links, side)
  claim are_named_pairs(image, pairs)
    and names_of_pairs(image, pairs, side).all_distinct(pair => pair)

  names.either_order_has_each_fact(image, false)
  prove every i in 0..pairs.size {
    image.counts().has(pairs[i].0) and image.counts().has(pairs[i].1)
  } by {
    prove pairs.has(pairs[i])
  }

  prove every j in 0..pairs.size {
    every i in 0..j {
      names_of_pair(image, pairs[i], side) != names_of_pair(image, pairs[j], side)
    }
  } by {
    names.same_names_same_fact(image, pairs[i].0, pairs[j].0)
    names.same_names_same_fact(image, pairs[i].1, pairs[j].1)
  }
}
