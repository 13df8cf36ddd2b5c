# Reviews

## 2027-01-07, of f6aef9f
I found two bugs, and no wrong answer or lost fact. Everything was tried from a caller's project.

### Bugs

**1. A program that calls `open` can't be released.** That includes both of README.md's examples.
- **Input:** Run `stet new app tool`, and remove its src/main.tests, src/rules.stet and test/run.sh. Run `stet add PATH/TO/factstore local/factstore`, put this in src/main.stet, and run `stet release`.
  ```stet
  import local/factstore { Builder }

  fn main() {
    var builder = Builder.new()
    builder.add("a", "b", "c")
    image = builder.finish()
    Console.print("{factstore.open(image).fact_count()}")
  }
  ```
- **Right:** The release is built. SPEC.md asks for a package that other programs import, README.md says to add it this way, and this program makes no claim of its own.
- **Seen:** `release: FAILED: 2 claims aren't proved (deps/local.factstore/image/dictionary.stet:227, deps/local.factstore/image/nodes.stet:124).` The caller's `stet prove` fails on the same two, with or without `--thorough`. Running `stet prove deps` first passes, and doesn't help.
- **What does work:** `stet run`, `stet build`, and `stet release` in the package's own folder. Both examples release with `open_trusted` in place of `open`, so a user can only ship by giving up the check for forged images.

**2. Sixteen facts that are in no answer make a question take over two minutes, and not a second.**
- **Input:** For each i from 0 to 999,999, add (shop i mod 500, sells, ware i) and (ware i, is made by, maker i/1000), rounding down. For each j from 0 to 499, add (shop j, is a, shop). For each j from 0 to 1,015, add (maker j, is based in, China). So the last 16 makers have no wares. Ask ($s, is a, shop), ($s, sells, $w), ($w, is made by, $m), ($m, is based in, China).
- **Right:** 1,000,000 answers in about a second. Loops nested by hand in the written order take 0.7 s, and none of their partial answers leads nowhere. It's none of the slow kinds in README.md, which says that each next pattern is picked by its real number of matches.
- **Seen:** The right number of answers, after 130 s. Counting them takes 135 s. Without (maker 1015, is based in, China), listing takes 1.2 s and counting 0.9 s. Reordering doesn't help: in each of the 24 orders, the first 4,000 answers take over 100 times as long as without that fact.

### For the owner to decide
README.md or NOTES.md names each of these gaps. The answers were right, but a user could wait minutes on a small store.
- **A group of patterns is worked out again for each answer of another.** Take 80,000 facts, where a shop sells 20,000 wooden wares and employs 20,001 workers, and just one of 20,002 Dutch speakers works there. (shop, sells, $w), ($w, is made of, wood), (shop, employs, $e), ($e, speaks, Dutch) takes 27 s for 20,000 answers. Its last two patterns alone take 1 ms. README.md warns of groups that share no unknown, but it's as slow (33 s) when they share one: write $s for the shop, and add ($s, is, open).
- **Choosing beyond a busy name.** With only 30,000 facts (town i, is a, port), the question ($town, is a, $kind), ($other, is a, $kind) takes 12 ms choosing $town, and 67 s choosing $other. So here the way that it's written does decide whether it's quick.
- **A rare pattern three steps beyond a busy name.** Of a million ports, 300 have a university, and 900 are in the one country that's among a union's 301 members. ($u, has, university), ($u, is a, $k), ($t, is a, $k), ($t, lies in, $p), ($p, is part of, $c), ($c, is in, union) takes 115 s for 270,000 answers. Finding the 900 alone takes 1 ms.
- **Many relations at both ends.** A join that looks up a subject and an object with 40,000 relations each, 40,000 times, takes 9 s. The owner has accepted that one. For NOTES.md's second question, 100,000 calls of `count_about` take 0.05 s for a name that a million facts point at, with 20 relations each way, and 0.95 s with 500. That's at the limit of the ticket's case 6.

### What else I tried
- 316 random stores of up to 300,000 facts, with 25,000 patterns, listings about a name, joins, questions and choices, against a model in Python. Sizes were at the edges of batches and parts, and names were empty, long, nearly alike, or had NULs or accents. Each image had the same bytes when it was built again in another order on one core.
- Large stores: 4.6 GB of names, one name of 4.4 GB, 20 million relations, 30 million facts on one subject or one object, and 100 million repeats, which took 22 bytes each.
- 2,000 small images cut short at every byte, and 4 million with bytes changed and the checksum mended. All that were cut short were refused. The million that `open` accepted gave listings, joins and questions that agreed, with no panic.
- Adding to a builder after `finish`, and a question of 10,000 patterns.

## 2027-01-07, a second review, of 01154fa
I found one more bug, and no wrong answer or lost fact. The code is the same as in the review above, so I left its findings alone and looked elsewhere.

### Bug

**Choosing takes two and a half minutes if each film has two titles, and 9 ms if each has four.**
- **Input:** For each i from 0 to 4,999, add these, which make 510,000 facts:
  - (film i, is a, film), (film i, is titled, title i 0) and (film i, is titled, title i 1).
  - For each k from 0 to 29, with j = (i + k) mod 5,000: (film i, stars, actor j), (film i, employs, worker j) and (film i, was shown at, cinema j).
  - For each k from 0 to 2: (actor i, won, prize k), (worker i, holds, diploma k) and (cinema i, has, screen k).

  Choose $t from ($f, is a, film), ($f, is titled, $t), ($f, stars, $a), ($a, won, _), ($f, employs, $w), ($w, holds, _), ($f, was shown at, $c), ($c, has, _). That asks for the titles of the films that meet three conditions.
- **Right:** 10,000 rows in about 10 ms. Loops by hand that stop at each condition's first match take 9 ms, and keep no partial results. README.md says that the store "passes over facts that can't give anything new", and this is none of its slow kinds. The patterns are all linked, no partial answer leads nowhere, and $t is one step from the start, among a film's two titles.
- **Seen:** The right rows, after 154 s. With one title for each film it takes 6 ms, with four it takes 9 ms, and choosing $f takes 7 ms. Reordering doesn't help: with 100 films, each of 50 orders took 3 s with two titles, 4 s with three, and 0.2 ms with four.

### For the owner to decide
- **Choosing the end of a path is slow even with no busy name.** For each i from 0 to 999 and k from 0 to 39, add (person i, knows, person (40i + k) mod 1,000). Choose $f from (person 0, knows, $a), ($a, knows, $b), ($b, knows, $c), ($c, knows, $d), ($d, knows, $e), ($e, knows, $f). The 1,000 people who are six steps away take 133 s, on 40,000 facts. A set for each step would take milliseconds. README.md does say that no partial results are kept, and the ticket for questions limited their memory. But it warns of few rows from many answers only "beyond a busy name", and here every name has just 40 facts each way.

### What else I tried
- Counting the answers of 700 random questions of up to five patterns, on 2 million lopsided facts about people, towns, firms and films. None panicked. Of the 31 that were slow, 26 have over 20 million answers, and the other five took 2 to 11 s.
- Building and opening in `tasks.isolated`, in a parallel loop, on four cores at once, in a canceled task, past a deadline, as a constant at build time, and after builds that a limit had stopped. The images' sizes and checksums agreed.
- One store and one question shared by four cores, and a server that answered 16 callers at once from one store.
- Builds with `--dev`, `--min`, `--no-avx512` and `--js`, which all gave the same bytes for 2 million facts. The tests pass with `--js` and `--wasm`. I couldn't try ARM or Windows here.
- An image at each alignment inside other bytes, which opened, and two images end to end, which were refused.
- Eleven odd shapes of 8 million added facts, such as dense grids, loops alone, 400-byte names that differ in the middle, and interleaved repeats. Each built in under 5 s, and choosing 8 million rows from four of them took under 3 s.
