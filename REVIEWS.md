# Reviews

## 2027-01-06, after dragging was added
**No bug found.** Labels below are written (target, size, importance), and indexed from 0.

### What was tried
All but the demo went through a separate program that added the package with `stet add`.
- 100,000 random calls, shared among the four, against a new model in exact fractions. They had up to 25 labels, many ties, sizes of 0, overlong labels, repeated selections, both anchors and numbers at their limits. Every layout and refusal matched.
- Dragging a shown label to where it already is changes nothing (74,000 drags). Moving the pointer on by one unit moves no label back, or by more than one (22,000). Selecting or dragging a label that gets dropped has no effect (9,000).
- Each call on 100,000 labels and on a million: scattered, all tied, falling, rising and then falling, and saw-toothed, with up to all of them selected. The slowest took 1.2 s.
- Numbers just out of range, and bad indexes. Each panics at the caller's line.
- The demo with no names, all nine, a repeat, an unknown name, an empty one and bad UTF-8.

### For the owner to decide
Both look deliberate, and are the open questions in NOTES.md. Both could get in a reader's way.
1. **A dragged label never passes another, so it can stop far short of the pointer, or not move at all.** On a rail of 200 with a gap of 2, take (50, 20, 1), (100, 20, 1) and (150, 20, 1), and drag 0 to 190. The starts are 136, 158 and 180, so its anchor is 44 short and both others are far from their lines. The workaround that the ticket describes (move the target, and select) gives 180, 90 and 140, with the anchor on the pointer. On a full rail with no overhang, nothing can be dragged anywhere: with a length of 64, a gap of 2 and labels of size 20 at 10, 32 and 54, dragging 0 to 54 leaves 0, 22 and 44. The ticket has "the pointer standing in for its target", which can be read as passing. But passing would cross connectors, and SPEC.md keeps the order of the targets, so this isn't counted as a bug.
2. **Nor does it pass a label with the same target, though no connectors would cross.** On a rail of 300 with a gap of 5, anchored at the start, take two notes (0, 40, 1). Dragging 1 to 0 leaves it at 45, and it can't be brought level with its line without an overhang.

README.md and NOTES.md name other gaps, which the owner settled in the ticket on selecting: a small label staying when a larger one goes, a hold failing off the rail, ties not being reordered freely, and an odd size's center. They behave as written.
