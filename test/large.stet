// Checks stores of millions of facts against what's known from how their facts were made.
import factstore { Builder, Pattern, Store }
import tasks
import ../bench/towns { country_count, province_count }
import ./support/checking { check }

const town_count = 400_000

fn main() {
  check_towns()
  check_hub()
}

// The expected size and checksum are from the package's first builder, which ran on one core.
fn check_bytes(image: [u8], size: Int, checksum: u32) {
  check(image.size == size and image.load_le32(size - 4) == checksum, "the image's bytes")
}

// Checks a pattern's count, the length of its listing, and that each listed fact fits it.
fn check_size(store: Store, pattern: Pattern, expected: Int) {
  var listed = 0
  for fact in store.find(pattern) {
    check(pattern.subject is none or pattern.subject == fact.subject, "a listed subject")
    check(pattern.relation is none or pattern.relation == fact.relation, "a listed relation")
    check(pattern.object is none or pattern.object == fact.object, "a listed object")
    listed += 1
  }

  check(listed == expected and store.count(pattern) == expected, "the size of a pattern")
}

fn check_towns() {
  var builder = Builder.new()
  towns.each_fact(town_count, (subject, relation, object) => builder.add(subject, relation, object))
  image = builder.finish()
  check_bytes(image, 34_624_062, 0x2d89_fbc3)
  store = factstore.open(image)
  check(image.size < 12 * store.fact_count(), "the image's size")

  towns.each_fact(town_count, (subject, relation, object) => {
    check_size(store, Pattern { subject, relation, object }, 1)
  })

  check_size(store, Pattern {}, 8 * town_count + province_count)
  check_size(store, Pattern { relation: "twinned with" }, 2 * town_count)
  check_size(store, Pattern { object: "yes" }, town_count)
  check_size(store, Pattern { relation: "has feature 7", object: "yes" }, town_count / 200)
  for town in 0..town_count {
    subject = towns.name(town)
    check_size(store, Pattern { subject }, 6 + town % 5)
    check_size(store, Pattern { subject, relation: "twinned with" }, town % 5)
    check_size(store, Pattern { subject, object: "yes" }, 1)
  }

  in_country = Pattern { relation: "is part of", object: "country 3" }
  joined = store.join(Pattern { relation: "lies in" }, in_country, on: [(:object, :subject)])
  var expected = Set<Text>()
  for town in 3..town_count by country_count { expected.add(towns.name(town)) }
  listed: List<Text> = joined.map(((town, _)) => copy town.subject)
  check(joined.starts_from() is :right, "where the join starts")
  check(joined.count() == expected.size and listed.size == expected.size, "the join's size")
  check(Set.of(listed) == expected, "the join's towns")
}

// One subject has a million relations, and one object a million subjects. These joins would take
// hours if a search between a subject and an object read all of the longer list, or of either.
fn check_hub() {
  size = 1_000_000
  var builder = Builder.new()
  for i in 0..size {
    builder.add("hub", "link {i}", "spoke {i}")
    builder.add("spoke {i}", "points to", "rim")
  }

  image = builder.finish()
  check_bytes(image, 55_261_494, 0x9b4e_f8f6)
  store = factstore.open(image)
  for pattern in [Pattern { subject: "hub" }, Pattern { object: "rim" }] {
    joined = store.join(pattern, Pattern {}, on: [(:subject, :subject), (:object, :object)])
    check(joined.count() == size and joined.all(((a, b)) => a == b), "a join through a hub")
  }

  (from_hub, to_rim) = (Pattern { subject: "hub" }, Pattern { object: "rim" })
  pairs = tasks.isolated(limits: tasks.Limits { cpu: :total(30s) }, () => {
    store.join(from_hub, to_rim, on: [(:subject, :subject)]).count()
  })

  check(pairs == 0, "a join between a hub and a rim")
}
