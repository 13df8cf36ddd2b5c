// Times a store of made-up reference data. Its argument is the number of towns, which have about
// eight facts each.
import factstore { Builder, Pattern, Store }
import random
import ./towns

const lookups = 1_000_000

fn main() -> u8 {
  [argument] = Env.args() else return usage()
  town_count = argument.to_int() else return usage()
  if town_count < 1 { return usage() }

  start = Clock.monotonic()
  var builder = Builder.new(), text_size = 0
  towns.each_fact(town_count, (subject, relation, object) => {
    builder.add(subject, relation, object)
    text_size += subject.size + relation.size + object.size + 3
  })

  added = Clock.monotonic()
  image = builder.finish()
  finished = Clock.monotonic()
  _ = factstore.open_trusted(image)
  trusted = Clock.monotonic()
  store = factstore.open(image)
  Console.print("add {added - start}, finish {finished - added}")
  Console.print("open_trusted {trusted - finished}, open {Clock.monotonic() - trusted}")
  Console.print(
    "{store.fact_count()} facts in {image.size} bytes, from {text_size} as lines of text"
  )

  time_counts(store, town_count)
  time_listing(store, "everything", Pattern {})
  time_listing(store, "a relation", Pattern { relation: "twinned with" })
  time_listing(store, "an object", Pattern { object: "town" })
  time_join(store)
  0
}

fn usage() -> u8 {
  Log.line("usage: bench TOWNS")
  2
}

fn time_counts(store: Store, town_count: Int) {
  var rng = random.new(1)
  names = List.filled_by(lookups + 1, _ => towns.name(rng.below(town_count)))
  time("count, subject", "pattern", () => count_each(i => store.count(Pattern {
    subject: names[i],
  })))

  time("count, all three", "pattern", () => {
    count_each(i => store.count(Pattern { subject: names[i], relation: "is a", object: "town" }))
  })

  time("count, relation and object", "pattern", () => {
    count_each(i => store.count(Pattern { relation: "twinned with", object: names[i] }))
  })

  time("count, subject and object", "pattern", () => {
    count_each(i => store.count(Pattern { subject: names[i], object: names[i + 1] }))
  })
}

// `count` is how many things were done. The checksum is printed so that the work can't be dropped.
data Work { count: Int, checksum: Int }

fn count_each(count_at: fn(Int) -> Int) -> Work {
  var checksum = 0
  for i in 0..lookups { checksum += count_at(i) }
  Work { count: lookups, checksum }
}

fn time_listing(store: Store, title: Str, pattern: Pattern) {
  time("list {title}", "fact", () => {
    var work = Work { count: 0, checksum: 0 }
    for fact in store.find(pattern) {
      work.count += 1
      work.checksum += fact.subject.size + fact.relation.size + fact.object.size
    }

    work
  })
}

fn time_join(store: Store) {
  time("join twins to provinces", "result", () => {
    var work = Work { count: 0, checksum: 0 }
    twins = Pattern { relation: "twinned with" }
    for (twin, place) in store.join(twins, Pattern { relation: "lies in" }, on: [
      (:object, :subject),
    ]) {
      work.count += 1
      work.checksum += twin.subject.size + place.object.size
    }

    work
  })
}

fn time(title: Str, unit: Str, run: fn() -> Work) {
  start = Clock.monotonic()
  work = run()
  nanos = (Clock.monotonic() - start).micros() * 1000 / max(work.count, 1)
  Console.print("{title}: {nanos} ns a {unit}, for {work.count} (checksum {work.checksum})")
}
