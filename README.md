# factstore
A read-only store of subject, relation and object facts, such as ("Delft", "lies in", "South Holland"). It packs millions of them into one image of bytes. You can then ask patterns with any part left blank, or join two patterns, and the answers are read straight from the image.

Add it to a program with `stet add PATH/TO/factstore local/factstore`. The package needs no permissions. This example saves a file, so its own limits in package.stet need the line `may edit places.facts`.

```stet
import io
import local/factstore { Builder, Pattern }

fn main() {
  var builder = Builder.new()
  builder.add("Delft", "lies in", "South Holland")
  builder.add("Bruges", "lies in", "West Flanders")
  builder.add("South Holland", "is part of", "the Netherlands")
  io.save("places.facts", builder.finish())

  image = io.read("places.facts")
  store = factstore.open(image)

  towns = Pattern { relation: "lies in" }  // The subject and the object are blank.
  Console.print("{store.count(towns)} towns")
  for fact in store.find(towns) { Console.print("{fact.subject}: {fact.object}") }

  // A town's object has to be a province's subject. This prints "Delft is in the Netherlands".
  provinces = Pattern { relation: "is part of" }
  for (town, province) in store.join(towns, provinces, on: [(:object, :subject)]) {
    Console.print("{town.subject} is in {province.object}")
  }
}
```

demo/main.stet is a program to start from. Build it with `stet build demo/main.stet -o tmp/demo`.

| Call | What it does |
|-|-|
| `Builder.new()`, `add(subject, relation, object)` | Collects facts in any order. After 2^31 - 1 of them, counting repeats, `add` fails with `TooManyFacts`. |
| `finish()` | Returns the image. The same facts always give the same bytes. |
| `open(image)` | Checks all of an image and returns a Store that borrows it, or fails with `Damaged`. |
| `open_trusted(image)` | Is much quicker, since it relies on the checksum. Use it only for images of your own: a forged one can make a query panic or lie. |
| `store.fact_count()` | Returns the number of distinct facts. |
| `store.find(pattern)` | Iterates over the facts that fit. Their names are borrowed from the image. |
| `store.count(pattern)` | Counts them in a few lookups. With only the relation blank, the time grows with the number of different relations that the subject or the object has, whichever has fewer. |
| `store.join(left, right, on: links)` | Iterates over `(left fact, right fact)`. Each link names a part of the left fact and a part of the right that have to be the same name. With no links, you get every combination. The result also has `count()` and `starts_from()`. |

Answers come in the same order each time, but it isn't alphabetical. A listing or a join works up to 64 answers ahead of the one that you've taken.

A join looks up the other pattern once for each starting fact. So if that lookup has a subject and an object that both have thousands of relations, give the relation too if you can.

`add`, `finish` and `open` use all cores, and `STET_CORES` limits that. Inside a server's request or `tasks.isolated` they use one. Their results are the same on any number. Queries run on the calling thread.

Repeats are only dropped by `finish`, so each takes memory until then. That's as little as a byte if there are many subjects and each one's facts come together, and otherwise up to about 25.

## How it's stored
- **Names** are numbered in four dictionaries: only subjects, both subject and object, only objects, and relations. They aren't compressed, so that an answer can lend them without a copy.
- **Facts** are two layers of packed numbers: each subject's relations, and then their objects. Bit vectors mark where each list ends.
- **A reverse index,** with one packed number for each fact, serves patterns that begin from the object. Another index, of about a byte for each entry of the first layer, serves those that give only a relation.

Opening an image also makes lookup tables, which add a few percent to its memory.

image/image.stet gives the layout, and names the module for each part.

## Size and speed
These were measured on four cores of a shared Xeon server, with names picked at random. Times vary by about a quarter between runs.

bench/dump/main.stet times a dump of 10 million facts, with 2.5 million names of which many are URLs. Build it with `stet build bench/dump/main.stet -o tmp/dump`, and run `tmp/dump 1000000`. The image is 143 MB, and memory peaks at about 250 MB.

| | Time |
|-|-:|
| Building | 1.1 s |
| `open` | 0.2 s |
| 2.1 million counts | 0.7 s |
| 1.2 million listings that give the subject | 0.7 s |
| Long listings, of 40 million facts in all | 1.1 s |
| Four joins, of patterns with a million matches each | 0.6 s |

bench/main.stet has shorter names. Build it with `stet build bench/main.stet -o tmp/bench`, and run `tmp/bench 1250000` for the first column.

| | 10 million facts | 100 million facts |
|-|-:|-:|
| As lines of text | 325 MB | 3,378 MB |
| As an image | 113 MB | 1,221 MB |
| Peak memory | 0.27 GB | 2.1 GB |
| Building | 1.1 s | 12 s |
| `open` | 0.2 s | 2.5 s |
| `open_trusted` | 22 ms | 220 ms |
| A count | 0.3 to 0.4 µs | 0.5 to 0.75 µs |
| Each fact that's listed | 15 to 30 ns | 15 to 40 ns |
| Each result of a join | 0.14 µs | 0.16 µs |

## What's proved, and what's tested
A store's *facts* here are what its layers and dictionaries say when they're read plainly, one at a time (`Store.facts`). The claims are in factstore.stet, proved.stet and image/builder.stet, and the lemmas are in image/proofs/.

Proved of any bytes:
- `open` ends and never panics. `open_trusted` never panics either.
- A listing that's run to its end without a panic has exactly as many facts as the pattern's count, and its own count is what its search and its queue hold.
- A join starts from the pattern with the smaller count, or from the left one in a tie.
- Counting, starting a listing or a join, and taking its next answer all end. They never allocate either, which is checked in native builds of the programs here, and not in yours.

Proved of any image that `open` accepts, even a forged one, for calls that don't panic:
- No fact is there twice, and no name is stored as two subjects or objects, or as one of each.
- A pattern lists every fact that fits it and no other, once each. Its count is the number of those facts.
- A join lists every two facts that fit its patterns and agree on its links, once each, and no others.
- After any number of answers, the count of a listing or a join is the number that are still to come.

These hold after `open_trusted` too, if `open` would have accepted the image.

Proved of a builder:
- `add` fails just when the builder holds 2^31 - 1 facts, and then changes none. Otherwise the builder holds the new fact after all the earlier ones.
- `finish` packs a log that was given just those facts, as ids that lead back to their names. **The proof stops there.** How the log stores its ids, and how they're packed into an image, are only tested.

Partly proved: that a query never panics on an image that `open` accepts. It's proved separately for looking up a pattern's names, starting a search, finding its next facts, filling in a join's pattern and reading one name (image/proofs/stages.stet). With just a relation and an object, it covers the search of the reverse index, and not the few lines around that. The queues, a join's batches, and the calls from one stage to the next are only tested.

Only tested:
- An image has just the facts that were added, and `open` accepts it. Its bytes are compared with a plain builder's, however the work is cut into parts. Patterns and joins are compared with a plain list on generated facts, and checked on stores of millions.
- A pattern's answers come in the order of the plain builder's numbers.
- The image and the answers are the same with `STET_CORES` at 1, 2, 3, 4 and 8, though a machine can't try more cores than it has. The proofs assume that parallel work gives a plain loop's result.
- Damaged images are refused.
- A build fits in memory that's in proportion to the facts added and the image. slow/most_facts.stet, which is run by hand, adds 2^31 - 1 facts, though few of them are distinct.
- Joins of every shape with up to two links stay quick among names that have very many facts, where the subject or the object has few relations.
- Patterns and joins don't panic on forged images that `open` accepts. Those are made by changing bytes, and by a forger that knows the format and makes the indexes fit.

About 300 indexes and sums are still checked at run time, so a bug there panics and can't read outside the image. The proofs also assume the claims of Stet's own libraries, and that memory doesn't run out. They set no limit on how long a call takes.
