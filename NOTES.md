# Notes

## Open questions about the spec
- **What ties two patterns together in a join?** The spec doesn't say. Here the caller lists which part of the left fact has to be the same name as which part of the right one.
- **Is a name that's a relation, and also a subject or an object, stored once?** The spec asks that only of subjects and objects. Here relations have their own dictionary, which keeps their numbers narrow, so such a name is stored twice. A join still treats it as one name.
- **Does a join have to be quick between a subject and an object that both have thousands of relations?** With the relation blank, each starting fact then reads one of their lists, so 40,000 facts with 40,000 relations on each side take 10 s. A second reverse index, sorted by subject, would end that. It would add about 3 bytes a fact and change the format, and the spec asks for a small index, so there's none.

## Rules that must always hold
1. A pattern gives me every fact that fits it and no other, once each, whichever parts I leave blank.
2. A pattern's count is the number of facts that it lists.
3. A join gives me every pair of facts that fit its patterns and agree where I said, once each.
4. A join starts from whichever pattern has fewer matches.
5. A name that I use as both subject and object is stored only once.
6. An image has every fact that I added and no other, and has the same bytes on any number of cores.
7. A damaged image is refused when I open it. One that `open` accepts, even a forged one, never crashes my program or gives answers that contradict each other.

## Other rules
- Names are compared byte for byte. Any text is a name, including the empty one, which isn't a blank.
- A fact that's added twice is stored once.
- A name that the store doesn't have matches nothing, and isn't an error.
