# factstore
A read-only store of subject, relation and object facts, such as ("Delft", "lies in", "South Holland"). It packs millions of them into one image of bytes. You can then ask patterns with any part left blank, list the facts about a name, join two patterns, or ask a question of many, and the answers are read straight from the image.

Add it to a program with `stet add PATH/TO/factstore local/factstore`. The package needs no permissions. This example saves a file, so its own limits in package.stet need the line `may edit places.facts`.

```stet
import io
import local/factstore { Builder, Pattern }

fn main() {
  var builder = Builder.new()
  builder.add("Delft", "lies in", "South Holland")
  builder.add("Bruges", "lies in", "West Flanders")
  builder.add("South Holland", "is part of", "the Netherlands")
  io.save("places.facts", builder.finish())

  image = io.read("places.facts")
  store = factstore.open(image)

  towns = Pattern { relation: "lies in" }  // The subject and the object are blank.
  Console.print("{store.count(towns)} towns")
  for fact in store.find(towns) { Console.print("{fact.subject}: {fact.object}") }

  // This prints what South Holland is part of, and then that Delft lies in it.
  for fact in store.about("South Holland") {
    Console.print("{fact.subject} {fact.relation} {fact.object}")
  }

  // A town's object has to be a province's subject. This prints "Delft is in the Netherlands".
  provinces = Pattern { relation: "is part of" }
  for (town, province) in store.join(towns, provinces, on: [(:object, :subject)]) {
    Console.print("{town.subject} is in {province.object}")
  }
}
```

Your first `stet release` proves some of the store's claims again, which takes a minute or two, and needs no step from you.

demo/main.stet is a program to start from. Build it with `stet build demo/main.stet -o tmp/demo`.

| Call | What it does |
|-|-|
| `Builder.new()`, `add(subject, relation, object)` | Collects facts in any order. After 2^31 - 1 of them, counting repeats, `add` fails with `TooManyFacts`. |
| `finish()` | Returns the image. The same facts always give the same bytes. |
| `open(image)` | Checks all of an image and returns a Store that borrows it, or fails with `Damaged`. |
| `open_trusted(image)` | Is much quicker, since it relies on the checksum. Use it only for images of your own: a forged one can make a query panic or lie. |
| `store.fact_count()` | Returns the number of distinct facts. |
| `store.find(pattern)` | Iterates over the facts that fit. Their names are borrowed from the image. |
| `store.count(pattern)` | Counts them in a few lookups. With only the relation blank, the time grows with the number of different relations that the subject or the object has, whichever has fewer. |
| `store.about(name)`, `store.about(name, relation)` | Iterates over the facts that have the name as their subject, and then those that point at it, each group in its pattern's order. Given a relation, it lists only the facts that have it. A fact with the name at both ends comes once, in the first group. The result also has `count()`, for how many are still to come. |
| `store.count_about(name)`, `store.count_about(name, relation)` | Counts them in a few lookups. With no relation, the time grows with the number of different relations that the name has as a subject or as an object, whichever is fewer. Starting `about` takes that time too. |
| `store.join(left, right, on: links)` | Iterates over `(left fact, right fact)`. Each link names a part of the left fact and a part of the right that have to be the same name. With no links, you get every combination. The result also has `count()` and `starts_from()`. |
| `store.ask(patterns)` | Iterates over a question's answers. See [Questions](#questions). |
| `store.choose(patterns, labels)` | Iterates over the different rows of names that some of a question's unknowns take. |

Answers come in the same order each time, but it isn't alphabetical. A listing or a join works up to 64 answers ahead of the one that you've taken.

A join looks up the other pattern once for each starting fact. So if that lookup has a subject and an object that both have thousands of relations, give the relation too if you can.

`add`, `finish` and `open` use all cores, and `STET_CORES` limits that. Inside a server's request or `tasks.isolated` they use one. Their results are the same on any number. Queries run on the calling thread.

Repeats are only dropped by `finish`, so each takes memory until then. That's as little as a byte if there are many subjects and each one's facts come together, and otherwise up to about 25.

## Questions
A question is a list of patterns, in any order. Each is a tuple of a subject, a relation and an object, and each of those is `:name(text)`, `:blank` or `:unknown(label)`. An unknown stands for the same name wherever its label appears.

```stet
import local/factstore { Builder, Clause }

fn main() {
  var builder = Builder.new()
  builder.add("Rotterdam", "is a", "port")
  builder.add("Rotterdam", "lies in", "South Holland")
  builder.add("Dordrecht", "is a", "port")
  builder.add("Dordrecht", "lies in", "South Holland")
  builder.add("Delft", "lies in", "South Holland")
  builder.add("South Holland", "is part of", "the Netherlands")
  image = builder.finish()
  store = factstore.open(image)

  ports: List<Clause> = [
    (:unknown("town"), :name("is a"), :name("port")),
    (:unknown("town"), :name("lies in"), :unknown("province")),
    (:unknown("province"), :name("is part of"), :unknown("country")),
  ]

  // This prints a line for Rotterdam, and one for Dordrecht.
  for answer in store.ask(ports) {
    Console.print("{answer.facts[0].subject} is a port in {answer.name("country") else never}")
  }

  // This prints "the Netherlands has a port", once.
  for row in store.choose(ports, ["country"]) { Console.print("{row[0]} has a port") }
}
```

- **An answer** has `facts`, with one for each pattern in the order that you wrote them. `name(label)` returns the name that an unknown took, or none if the question has no such label. That name is borrowed from the answer, so `copy` it to keep it. The names in facts and rows are borrowed from the image.
- **A row** is a list of the chosen unknowns' names. Choosing none gives one empty row if there's any answer.
- **Both iterators** have `count()`, which goes through all that's still to come, and `starts_from()`. That's the position, from 0, of the pattern with the fewest matches, or of the earliest in a tie.
- **`ask` and `choose` fail** with the `BadQuestion` `:no_patterns`, and `choose` also with `:no_such_unknown(label)`.

Answers and rows are found as you take them, in the same order each time. Listing or counting answers takes memory only for the patterns. Choosing also keeps the rows that it has given, and may keep memory in proportion to the facts that fit its patterns. Counting rows takes a copy of all that.

### What can still be slow
After the start, the store picks each next pattern by its real number of matches there, and passes over facts that can't give anything new. It looks two patterns ahead for a rarer one, and goes that way only once it has counted what that costs.

Choosing also remembers the names whose rows it has had. If it still finds itself going over the same facts, it reads each pattern through once, to rule out the names that lead nowhere. So **if you choose one unknown, and the patterns make no circle,** the time is at most about in proportion to the facts that fit the patterns, however many answers there are. That's a few microseconds for each. Only the first, third and last kinds below can take longer. Two patterns that share two unknowns count as a circle.

Other questions have no such limit, and at worst try every combination of their patterns' matches. These can take far longer than their answers or rows suggest:
- **A group of patterns that's worked out again for each answer of another,** even if it takes a million tries to find few answers or none. It's as slow whether the groups share no unknown or share one, as when a shop's wooden wares are paired with its Dutch speakers. Ask such groups separately.
- **A rare pattern that's three or more steps beyond a busy name.**
- **A subject and an object that both have thousands of relations,** with the relation blank or unknown, as in a join.
- **Many partial answers that lead nowhere,** as in looking for a long circle among facts that have many paths. Choosing is only slow for that if the patterns make a circle, and then it may also go through many answers for each row.
- **Choosing several unknowns that are far apart.** What lies between them is gone through again for each name that the nearer ones take. Among 1,000 people who each know 40, the far end of a path takes 50 ms, and the million pairs of ends of a four-step path take over 10 s.
- **Thousands of patterns that each have several matches.** Picking one looks at all that are left, so with 1,000 the first answer takes 30 ms, and with 10,000 it takes 4 s. Patterns that have one match when they're reached cost no such time.

## How it's stored
- **Names** are numbered in four dictionaries: only subjects, both subject and object, only objects, and relations. They aren't compressed, so that an answer can lend them without a copy.
- **Facts** are two layers of packed numbers: each subject's relations, and then their objects. Bit vectors mark where each list ends.
- **A reverse index,** with one packed number for each fact, serves patterns that begin from the object. Another index, of about a byte for each entry of the first layer, serves those that give only a relation.

Opening an image also makes lookup tables, which add a few percent to its memory.

image/image.stet gives the layout, and names the module for each part.

## Size and speed
These were measured on four cores of a shared Xeon server, with names picked at random. Times vary by about a quarter between runs.

bench/dump/main.stet times a dump of 10 million facts, with 2.5 million names of which many are URLs. Build it with `stet build bench/dump/main.stet -o tmp/dump`, and run `tmp/dump 1000000`. The image is 143 MB, and memory peaks at about 250 MB.

| | Time |
|-|-:|
| Building | 1.1 s |
| `open` | 0.2 s |
| 2.1 million counts | 0.7 s |
| 1.2 million listings that give the subject | 0.7 s |
| Long listings, of 40 million facts in all | 1.1 s |
| Four joins, of patterns with a million matches each | 0.6 s |

bench/main.stet has shorter names. Build it with `stet build bench/main.stet -o tmp/bench`, and run `tmp/bench 1250000` for the first column.

| | 10 million facts | 100 million facts |
|-|-:|-:|
| As lines of text | 325 MB | 3,378 MB |
| As an image | 113 MB | 1,221 MB |
| Peak memory | 0.27 GB | 2.1 GB |
| Building | 1.1 s | 12 s |
| `open` | 0.2 s | 2.5 s |
| `open_trusted` | 22 ms | 220 ms |
| A count | 0.3 to 0.4 µs | 0.5 to 0.75 µs |
| Each fact that's listed | 15 to 30 ns | 15 to 40 ns |
| Each result of a join | 0.14 µs | 0.16 µs |

test/quick_questions.stet asks about a million towns, in 2.4 million facts. Each time is for any order of the patterns.

| | Time |
|-|-:|
| The 300 ports of one country with their names, from four patterns | 0.2 ms, as for the best loops by hand |
| 333,334 ports with their countries, from three patterns | 0.3 s |
| The 1,112 countries that have a port | 0.07 s |

test/loose_ends.stet and test/quick_choices.stet have these, which take as long in any order too.

| | Time |
|-|-:|
| A million wares with their shops and makers, from four patterns | 1.2 s |
| The 10,000 titles of the films that meet three conditions, in 510,000 facts | 25 ms |
| The 1,000 people who are six steps from one, behind 4 billion answers | 50 ms |

A question doesn't fetch names ahead, so for one or two patterns with millions of answers, `find` and `join` are three to eight times as quick.

Counting the facts about a name that a million facts point at takes 0.3 to 0.6 µs, and listing them takes 18 ms. With no relation given, a count takes 3 µs if the name has 20 different relations in each direction, 35 µs with 300, and 20 ms with a million. That time goes on finding the facts that have the name at both ends, so as to count them once.

## What's proved, and what's tested
The proofs are about the facts that an image holds. **That those are the facts you added is only proved in part,** and that `open` accepts your image at all is only tested. The rules about answers hold for calls that don't panic, and that a query never panics is also only proved in part.

Proved of any image that `open` accepts, even a forged one, and even if you open it with `open_trusted`:
- No fact is stored twice. A name that's a subject, an object or both is stored once. A relation with the same name is stored apart.
- A pattern lists every fact that fits it and no other, once each. Its count is the number of those facts.
- `about` lists every fact that has the name as its subject or its object, and the relation if you gave one, once each, and no other. Those with it as their subject come first, and each group is in the order that `find` gives. `count_about` is the number of those facts.
- A join lists every two facts that fit its patterns and agree on its links, once each, and no others.
- A question lists every combination of facts that fit its patterns and agree on its unknowns, once each, and no other. An answer's name for an unknown is the one that its facts have there.
- Choosing lists each row that some answer has, once, and no other.
- A new question's `starts_from()` is the pattern with the fewest matches, or the earliest in a tie. That its answers then come in that pattern's order is only tested.
- After any number of answers or rows, the count of a listing, a join, a question or a choice is the number that are still to come.

Proved of any bytes, even a forged image that only `open_trusted` accepts:
- `open` ends and never panics. `open_trusted` never panics either.
- `find` lists exactly as many facts as `count` gives, and `about` as many as `count_about` gives.
- A join starts from the pattern with the smaller count, or from the left one in a tie.
- A question is refused just when it has no patterns, or an unknown is chosen that none of them has. Which error it gives is only tested.
- No query loops forever as you start it, take its next answer or count its answers. That sets no limit on its time, and [some questions take minutes](#what-can-still-be-slow).
- Patterns, the facts about a name and joins never allocate memory, though questions do. That's checked in native builds of the programs here, and not in yours.

Proved in part:
- **An image has the facts that you added.** It's proved that a builder takes in each fact, and that `finish` hands just those on to be packed. `add` fails just when the builder already has 2^31 - 1 facts, and then changes none. How the facts are stored meanwhile, and how they're packed, are only tested.
- **A query never panics on an image that `open` accepts.** It's proved of the main steps, one at a time: looking up names, most of starting a search, finding its next facts, filling in a join's pattern and reading a name. The code that ties those into a listing, a join or a question is only tested.

Only tested:
- An image has just the facts that were added, and `open` accepts it. Its bytes are compared with a plain builder's, however the work is cut into parts. Patterns, the facts about a name, joins and questions are compared with a plain list on generated facts, and checked on stores of millions.
- A pattern's answers come in the order of the plain builder's numbers.
- The image and the answers are the same with `STET_CORES` at 1, 2, 3, 4 and 8, though a machine can't try more cores than it has. The proofs assume that parallel work gives a plain loop's result.
- Damaged images are refused.
- A build fits in memory that's in proportion to the facts added and the image. slow/most_facts.stet, which is run by hand, adds 2^31 - 1 facts, though few of them are distinct.
- Joins of every shape with up to two links stay quick among names that have very many facts, where the subject or the object has few relations.
- Counting the facts about a name stays quick when it has millions, with few relations in at least one direction.
- Questions stay quick and small in every order of their patterns, for the questions in test/quick_questions.stet. So do those in test/loose_ends.stet and test/quick_choices.stet, in the orders that they try. Their answers and rows come in the same order each time.
- Choosing one unknown takes time and memory in proportion to the facts, for the drawn questions with no circle in test/drawn_choices.stet.
- A program that uses the store can be released. slow/release.sh tries the examples above, each call alone and all of them together. It's run by hand, from the project's top, after a change to a proof or a `proved require`.
- Patterns, the facts about a name, joins and questions don't panic on forged images that `open` accepts. Those are made by changing bytes, and by a forger that knows the format and makes the indexes fit.

About 350 indexes and sums are still checked at run time, so a bug there panics and can't read outside the image. The proofs also assume the claims of Stet's own libraries, and that memory doesn't run out.

The claims are in factstore.stet, about.stet, questions.stet, proved.stet and image/builder.stet, and the lemmas are in image/proofs/. There, `Store.facts` defines the facts that an image holds, and stages.stet has the steps that can't panic.
