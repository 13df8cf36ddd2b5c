# Notes

## Rules that must always hold
1. A pattern gives me every fact that fits it and no other, once each, whichever parts I leave blank. Its count agrees.
2. The facts about a name are just those that have it as their subject or their object, and that have the relation if I gave one, once each. Those with it as their subject come first, and each group is in its pattern's order. Their count agrees.
3. A join gives me every pair of facts that fit its patterns and agree where I said, once each. It starts from whichever pattern has fewer matches.
4. A question gives me every combination of facts that fit its patterns and agree on its unknowns, and choosing gives me every row that one of those has. Each comes once and no other comes, in whatever order I write the patterns, and the count agrees. Both start from the pattern with the fewest matches.
5. A question's memory never grows with its number of answers. Listing or counting answers takes memory for its patterns. Choosing may also keep its rows, and memory in proportion to the facts that fit its patterns.
6. An image has every fact that I added and no other, and stores a name only once if I use it as both subject and object. It has the same bytes on any number of cores.
7. A damaged image is refused when I open it. One that `open` accepts, even a forged one, never crashes my program or gives answers that contradict each other.
8. A program that adds the store as README.md says can be released, whichever of the store's calls it uses.

## Other rules
- Any text is a name or a label, including the empty one, which isn't a blank. Both are compared byte for byte, and a label has nothing to do with a name that's spelled the same.
- A name that the store doesn't have matches nothing, and isn't an error.
- An unknown that's chosen twice is in each row twice.
- A question with no patterns is refused for that, whatever is chosen. Otherwise the refusal names the first chosen unknown that no pattern has, even if the question has no answers.
