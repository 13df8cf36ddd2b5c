# factstore
This Stet package is for reference data that you build once and then look things up in. It holds facts that have a subject, a relation and an object, such as ("Delft", "lies in", "South Holland"), and packs millions of them into one *image* of bytes that you can save.

You can then find the facts that fit a pattern with any part left blank, list the facts about a name, join two patterns, or ask a question of many. The answers are read straight from the image, without unpacking it. An image can't be changed, so to add or remove a fact you build a new one.

## Getting started
Make a program, and add the package to it. The package itself needs no permissions.

```sh
stet new app tool empty
cd app
stet add PATH/TO/factstore local/factstore
```

This example saves a file, so your program needs permission for that. In package.stet, add a line to the block that begins with `limits src/main.stet`, so that it reads:

```
limits src/main.stet
  may run nothing
  may edit places.facts
```

Put this in src/main.stet. It builds an image, saves it, reads it back and asks it about its facts.

```stet
import io
import local/factstore { Builder, Pattern }

fn main() {
  var builder = Builder.new()
  builder.add("Delft", "lies in", "South Holland")
  builder.add("Bruges", "lies in", "West Flanders")
  builder.add("South Holland", "is part of", "the Netherlands")
  io.save("places.facts", builder.finish())

  // The rest could be another program.
  image = io.read("places.facts")
  store = factstore.open(image)

  towns = Pattern { relation: "lies in" }  // The subject and the object are blank.
  Console.print("{store.count(towns)} towns")
  for fact in store.find(towns) { Console.print("{fact.subject}: {fact.object}") }

  for fact in store.about("South Holland") {
    Console.print("{fact.subject} {fact.relation} {fact.object}")
  }

  // A town's object has to be a province's subject.
  provinces = Pattern { relation: "is part of" }
  for (town, province) in store.join(towns, provinces, on: [(:object, :subject)]) {
    Console.print("{town.subject} is in {province.object}")
  }
}
```

Run it with `stet run`, and it prints:

```text
2 towns
Bruges: West Flanders
Delft: South Holland
South Holland is part of the Netherlands
Delft lies in South Holland
Delft is in the Netherlands
```

To ship it, run `stet release`. The first time, that proves some of the store's claims again, which takes a minute or two and needs no step from you. demo/main.stet is a longer program to start from.

## Questions
A question is a list of patterns, in any order. Each is a tuple of a subject, a relation and an object, and each of those is `:name(text)`, `:blank` or `:unknown(label)`. An unknown stands for the same name wherever its label appears. `ask` gives every answer, and `choose` gives the different names that some of the unknowns take.

```stet
import local/factstore { Builder, Clause }

fn main() {
  var builder = Builder.new()
  builder.add("Rotterdam", "is a", "port")
  builder.add("Rotterdam", "lies in", "South Holland")
  builder.add("Dordrecht", "is a", "port")
  builder.add("Dordrecht", "lies in", "South Holland")
  builder.add("Delft", "lies in", "South Holland")
  builder.add("South Holland", "is part of", "the Netherlands")
  image = builder.finish()
  store = factstore.open(image)

  ports: List<Clause> = [
    (:unknown("town"), :name("is a"), :name("port")),
    (:unknown("town"), :name("lies in"), :unknown("province")),
    (:unknown("province"), :name("is part of"), :unknown("country")),
  ]

  for answer in store.ask(ports) {
    Console.print("{answer.facts[0].subject} is a port in {answer.name("country") else never}")
  }

  for row in store.choose(ports, ["country"]) { Console.print("{row[0]} has a port") }
}
```

This prints:

```text
Dordrecht is a port in the Netherlands
Rotterdam is a port in the Netherlands
the Netherlands has a port
```

- **An answer** has `facts`, with one for each pattern in the order that you wrote them. `name(label)` returns the name that an unknown took, or none if the question has no such label. That name is borrowed from the answer, so `copy` it to keep it. The names in facts and rows are borrowed from the image.
- **A row** is a list of the chosen unknowns' names. Choosing none gives one empty row if there's any answer.
- **Both iterators** have `count()`, which goes through all that's still to come, and `starts_from()`. That's the position, from 0, of the pattern with the fewest matches, or of the earliest in a tie.
- **`ask` and `choose` fail** with the `BadQuestion` `:no_patterns`, and `choose` also with `:no_such_unknown(label)`.

## The calls
| Call | What it does |
|-|-|
| `Builder.new()`, `add(subject, relation, object)` | Collects facts in any order. After 2^31 - 1 of them, counting repeats, `add` fails with `TooManyFacts`. |
| `finish()` | Returns the image. The same facts always give the same bytes. |
| `open(image)` | Checks all of an image and returns a Store that borrows it, or fails with `Damaged`. |
| `open_trusted(image)` | Is much quicker, since it relies on the checksum. Use it only for images of your own: a forged one can make a query panic or lie. |
| `store.fact_count()` | Returns the number of distinct facts. |
| `store.find(pattern)` | Iterates over the facts that fit. Each has a `subject`, a `relation` and an `object`, which are borrowed from the image. The result also has `count()`, for how many are still to come. |
| `store.count(pattern)` | Counts them in a few lookups. With only the relation blank, the time grows with the number of different relations that the subject or the object has, whichever has fewer. |
| `store.about(name)`, `store.about(name, relation)` | Iterates over the facts that have the name as their subject, and then those that point at it, each group in its pattern's order. Given a relation, it lists only the facts that have it. A fact with the name at both ends comes once, in the first group. The result has `count()` too. |
| `store.count_about(name)`, `store.count_about(name, relation)` | Counts them in a few lookups. With no relation, the time grows with the number of different relations that the name has as a subject or as an object, whichever is fewer. Starting `about` takes that time too. |
| `store.join(left, right, on: links)` | Iterates over `(left fact, right fact)`. Each link names a part of the left fact and a part of the right that have to be the same name. With no links, you get every combination. The result also has `count()`, and `starts_from()`, which is `:left` or `:right`. |
| `store.ask(patterns)` | Iterates over a question's answers. See [Questions](#questions). |
| `store.choose(patterns, labels)` | Iterates over the different rows of names that some of a question's unknowns take. |

Answers come in the same order each time, but it isn't alphabetical. They're found as you take them, though a listing or a join works up to 64 answers ahead.

`add`, `finish` and `open` use all cores, and `STET_CORES` limits that. Inside a server's request or `tasks.isolated` they use one. Their results are the same on any number. Queries run on the calling thread.

## What's proved, and what's tested
**If `open` accepts an image, it's proved that the answers are exactly right for the facts that it holds.** That those are the facts you added is only proved in part, and so is that a query never panics. That `open` accepts your image at all is only tested, and so is how much time and memory the store takes.

These are proved. The first three hold for any image that `open` accepts, even a forged one and even if you open it with `open_trusted`, and the others hold for any bytes. The rules about answers are for calls that don't panic.
- No fact is stored twice. A name that's a subject, an object or both is stored once, and a relation with the same name is stored apart.
- A pattern, `about`, a join, a question and a choice each give every result that fits and no other, once each. Their counts are the number of results still to come. An answer's name for an unknown is the one that its facts have there, and `about` keeps the order that's described above.
- A new question's `starts_from()` is the pattern with the fewest matches, or the earliest in a tie.
- A join starts from the pattern with the smaller count, or from the left one in a tie. `find` and `about` list as many facts as `count` and `count_about` give.
- A question is refused just when it has no patterns, or an unknown is chosen that none of them has. `add` fails just when the builder is full, and then changes none of its facts.
- `open` ends, and neither it nor `open_trusted` ever panics. No query loops forever as you start it, take its next answer or count its answers, though [some questions take minutes](#what-can-be-slow).
- Patterns, the facts about a name and joins never allocate memory, though questions do. That's checked in native builds of the programs here, and not in yours.

These are only tested, apart from the parts that are named:
- An image has just the facts that were added, and `open` accepts it. It's proved that a builder takes in each fact and hands just those on to be packed, but not how they're stored meanwhile or how they're packed. The bytes are compared with a plain builder's, and the answers with a plain list's.
- A query doesn't panic on an image that `open` accepts, which is tried on forged ones too. That's proved of its main steps one at a time, but not of the code that ties them together. About 370 indexes and sums are still checked at run time, so a bug there panics and can't read outside the image.
- Damaged images are refused, and a refused image or question gives the right reason.
- Answers come in the same order each time, and a question's come in the order of its starting pattern.
- The image and the answers are the same on any number of cores. The tests ask for up to eight, though a machine can't try more than it has.
- Building, joins, counts and questions keep to limits on time and memory, for the stores in test/.
- A program that uses the store can be released. That test, and the one that fills a builder, are in slow/ and are run by hand.

The proofs assume the claims of Stet's own libraries, that parallel work gives a plain loop's result, and that memory doesn't run out. The claims are in factstore.stet, about.stet, joins.stet, questions.stet, proved.stet and image/builder.stet.

## Size, speed and limits
These were measured by bench/main.stet on four cores of a shared Xeon server, with short names that were picked at random. Times vary by about a quarter between runs. For the first column, run `stet build bench/main.stet -o tmp/bench` and then `tmp/bench 1250000`.

| | 10 million facts | 100 million facts |
|-|-:|-:|
| As lines of text | 325 MB | 3,378 MB |
| As an image | 113 MB | 1,221 MB |
| Peak memory | 0.27 GB | 2.1 GB |
| Building | 1.1 s | 12 s |
| `open` | 0.2 s | 2.5 s |
| `open_trusted` | 22 ms | 220 ms |
| A count | 0.3 to 0.4 µs | 0.5 to 0.75 µs |
| Each fact that's listed | 15 to 30 ns | 15 to 40 ns |
| Each result of a join | 0.14 µs | 0.16 µs |

Among millions of facts, the questions of three or four patterns that were timed took about a microsecond for each answer. A question doesn't fetch names ahead, so for one or two patterns with millions of answers, `find` and `join` are three to eight times as quick.

- A builder takes at most 2^31 - 1 facts, counting repeats.
- A fact that's added twice is stored once, but repeats are only dropped by `finish`, so each takes memory until then. That's as little as a byte if there are many subjects and each one's facts come together, and otherwise up to about 25.
- A store needs its whole image as bytes. Opening it also makes lookup tables, which add a few percent to that.
- Listing or counting a question's answers takes memory only for its patterns. Choosing also keeps the rows that it has given, and may keep memory in proportion to the facts that fit its patterns. Counting rows takes a copy of all that.

### What can be slow
A pattern with only its relation blank is slow if its subject and its object both have thousands of relations. A join looks up its other pattern once for each starting fact, so give the relation there if you can. In the same way, `count_about` and `about` are slow for a name with very many relations in each direction, unless you give one. A count takes 3 µs with 20 each way, 35 µs with 300, and 20 ms with a million.

A question starts from its rarest pattern. After that, the store picks each next pattern by its real number of matches there, and passes over facts that can't give anything new. It looks two patterns ahead for a rarer one, and goes that way only once it has counted what that costs.

Choosing also remembers the names whose rows it has had. If it still finds itself going over the same facts, it reads each pattern through once, to rule out the names that lead nowhere. So **if you choose one unknown, and the patterns make no circle,** the time is at most about in proportion to the facts that fit the patterns, however many answers there are. That's a few microseconds for each. Only the first, third and last kinds below can take longer. Two patterns that share two unknowns count as a circle.

Other questions have no such limit, and at worst try every combination of their patterns' matches. These can take far longer than their answers or rows suggest:
- **A group of patterns that's worked out again for each answer of another,** even if it takes a million tries to find few answers or none. It's as slow whether the groups share no unknown or share one, as when a shop's wooden wares are paired with its Dutch speakers. Ask such groups separately.
- **A rare pattern that's three or more steps beyond a busy name.**
- **A subject and an object that both have thousands of relations,** with the relation blank or unknown, as in a join.
- **Many partial answers that lead nowhere,** as in looking for a long circle among facts that have many paths. Choosing is only slow for that if the patterns make a circle, and then it may also go through many answers for each row.
- **Choosing several unknowns that are far apart.** What lies between them is gone through again for each name that the nearer ones take. Among 1,000 people who each know 40, the far end of a path takes 50 ms, and the million pairs of ends of a four-step path take over 10 s.
- **Thousands of patterns that each have several matches.** Picking one looks at all that are left, so with 1,000 the first answer takes 30 ms, and with 10,000 it takes 4 s. Patterns that have one match when they're reached cost no such time.

## How it's stored
- **Names** are numbered in four dictionaries: only subjects, both subject and object, only objects, and relations. They aren't compressed, so that an answer can lend them without a copy.
- **Facts** are two layers of packed numbers: each subject's relations, and then their objects. Bit vectors mark where each list ends.
- **A reverse index,** with one packed number for each fact, serves patterns that begin from the object. Another index, of about a byte for each entry of the first layer, serves those that give only a relation.

image/image.stet gives the layout, and names the module for each part. AGENTS.md says where the rest of the code is.
