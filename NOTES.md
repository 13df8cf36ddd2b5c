# Notes

## Open questions about the spec
None.

## Rules that must always hold
1. A pattern gives me every fact that fits it and no other, once each, whichever parts I leave blank.
2. A pattern's count is the number of facts that it lists.
3. A join gives me every pair of facts that fit its patterns and agree where I said, once each.
4. A join starts from whichever pattern has fewer matches.
5. A name that I use as both subject and object is stored only once.
6. An image has every fact that I added and no other, and has the same bytes on any number of cores.
7. A damaged image is refused when I open it. One that `open` accepts, even a forged one, never crashes my program or gives answers that contradict each other.
8. A question gives me every combination of facts that fit its patterns and agree on its unknowns, once each, and no other, in whatever order I write the patterns. Its count agrees.
9. Choosing gives me each row that some answer has, once, and no other. Its count agrees.
10. A question starts from the pattern with the fewest matches.
11. The facts about a name are just those that have it as their subject or their object, and that have the relation if I gave one, once each. Those with it as their subject come first, and each group is in its pattern's order. Their count agrees.
12. A question's memory never grows with its number of answers. Listing or counting answers takes memory for its patterns. Choosing may also keep its rows, and memory in proportion to the facts that fit its patterns.
13. A program that adds the store as README.md says can be released, whichever of the store's calls it uses.

## Other rules
- Names are compared byte for byte. Any text is a name, including the empty one, which isn't a blank.
- A fact that's added twice is stored once.
- A name that the store doesn't have matches nothing, and isn't an error.
- A label is any text, and is compared byte for byte. It has nothing to do with a name that's spelled the same.
- Reading an unknown that the question doesn't have, from an answer, gives none.
- An unknown that's chosen twice is in each row twice.
- A question with no patterns is refused for that, whatever is chosen. Otherwise the refusal names the first chosen unknown that no pattern has, even if the question has no answers.
