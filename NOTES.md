# Notes

## Open questions about the spec
None.

## Rules that must always hold
1. A pattern gives me every fact that fits it and no other, once each, whichever parts I leave blank.
2. A pattern's count is the number of facts that it lists.
3. A join gives me every pair of facts that fit its patterns and agree where I said, once each.
4. A join starts from whichever pattern has fewer matches.
5. A name that I use as both subject and object is stored only once.
6. An image has every fact that I added and no other, and has the same bytes on any number of cores.
7. A damaged image is refused when I open it. One that `open` accepts, even a forged one, never crashes my program or gives answers that contradict each other.
8. A question gives me every combination of facts that fit its patterns and agree on its unknowns, once each, and no other, in whatever order I write the patterns. Its count agrees.
9. Choosing gives me each row that some answer has, once, and no other. Its count agrees.
10. A question starts from the pattern with the fewest matches.

## Other rules
- Names are compared byte for byte. Any text is a name, including the empty one, which isn't a blank.
- A fact that's added twice is stored once.
- A name that the store doesn't have matches nothing, and isn't an error.
- A label is any text, and is compared byte for byte. It has nothing to do with a name that's spelled the same.
- Reading an unknown that the question doesn't have, from an answer, gives none.
- An unknown that's chosen twice is in each row twice.
- A question with no patterns is refused for that, whatever is chosen. Otherwise the refusal names the first chosen unknown that no pattern has, even if the question has no answers.
