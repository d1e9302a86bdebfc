# Reviews

## 2027-01-06, after dragging was added
**No bug found.** Labels below are written (target, size, importance), and indexed from 0.

### What was tried
All but the demo went through a separate program that added the package with `stet add`.
- 100,000 random calls, shared among the four, against a new model in exact fractions. They had up to 25 labels, many ties, sizes of 0, overlong labels, repeated selections, both anchors and numbers at their limits. Every layout and refusal matched.
- Dragging a shown label to where it already is changes nothing (74,000 drags). Moving the pointer on by one unit moves no label back, or by more than one (22,000). Selecting or dragging a label that gets dropped has no effect (9,000).
- Each call on 100,000 labels and on a million: scattered, all tied, falling, rising and then falling, and saw-toothed, with up to all of them selected. The slowest took 1.2 s.
- Numbers just out of range, and bad indexes. Each panics at the caller's line.
- The demo with no names, all nine, a repeat, an unknown name, an empty one and bad UTF-8.

### For the owner to decide
Both look deliberate, and are the open questions in NOTES.md. Both could get in a reader's way.
1. **A dragged label never passes another, so it can stop far short of the pointer, or not move at all.** On a rail of 200 with a gap of 2, take (50, 20, 1), (100, 20, 1) and (150, 20, 1), and drag 0 to 190. The starts are 136, 158 and 180, so its anchor is 44 short and both others are far from their lines. The workaround that the ticket describes (move the target, and select) gives 180, 90 and 140, with the anchor on the pointer. On a full rail with no overhang, nothing can be dragged anywhere: with a length of 64, a gap of 2 and labels of size 20 at 10, 32 and 54, dragging 0 to 54 leaves 0, 22 and 44. The ticket has "the pointer standing in for its target", which can be read as passing. But passing would cross connectors, and SPEC.md keeps the order of the targets, so this isn't counted as a bug.
2. **Nor does it pass a label with the same target, though no connectors would cross.** On a rail of 300 with a gap of 5, anchored at the start, take two notes (0, 40, 1). Dragging 1 to 0 leaves it at 45, and it can't be brought level with its line without an overhang.

README.md and NOTES.md name other gaps, which the owner settled in the ticket on selecting: a small label staying when a larger one goes, a hold failing off the rail, ties not being reordered freely, and an odd size's center. They behave as written.

## 2027-01-06, a second look at the same code
**One minor bug, in using the package from a strict program.** No layout was wrong, and no call with allowed input panicked. Labels are written as above.

### Bug: a program under `must not panic` can't be released if it selects or drags
**Input.** In a new program (`stet new . tool empty`), add the package as charts/labelrail, put this in src/main.stet, and run `stet release`:
```stet
must not panic

import charts/labelrail { Label, Rail }

fn main() {
  labels = [Label { target: 5, size: 2 }]
  layout = labelrail.spread_dragged(labels, Rail { length: 10 }, 0, 7)
  Console.print("placed {layout.placed.size}")
}
```
**The right answer** is a release, as the same program gets with `spread` or `spread_around`. The index is in the list, README.md calls it proved that none of the four calls then panics, and labelrail.stet says `must not panic` to promise that to programs that add it.

**What happened.** The release fails with "`spread_dragged` may panic […] It reaches an unproved guard at deps/charts.labelrail/labelrail.stet:432, and 38 other places that may panic". So does one that calls `spread_selected(labels, Rail { length: 10 }, [0])`. `stet add` gives no warning, and neither `stet prove deps` nor `--thorough` helps. The program runs correctly, and can be released if it weakens its line to `must only panic explicitly`. A scratch copy showed that this can be mended in the package, with no change to the toolchain.

### What else was tried
- Lists between the last review's small and huge ones: 6,400 calls on 26 to 2,048 labels, and 1,600 on 0 to 3, against a new exact model. They had rails that were just full or one unit short, many ties, and importances of 1 beside 10^10. All matched.
- The same 8,000 calls from a caller built as JavaScript, and as Wasm. Both gave the native answers.
- Changing one thing, in 1,300 to 20,000 small cases each. No label moved on scaling the importances, removing the dropped labels, reversing a list with no ties or drops, laying out a layout again, or holding or selecting a label that was on its target. Raising a label's importance never dropped it.
- Time and memory in five patterns, such as a hold among tied labels of mixed sizes. A million labels took at most 0.9 s and 191 MB, and four million 3.9 s and 707 MB. A million took 1.0 s in Wasm, and 7.4 s in JavaScript.
- `Position.of`, `Length.of` and `Importance.of` at their limits, a release of the package, and a caller under `must terminate`. The demo's SVG parses, though it wasn't viewed as a picture.

### For the owner to decide
**With an overhang, a later choice can move an earlier one off its target.** On a rail of 300 with a gap of 5, anchored at the start and with an overhang of 500 before it, take labels of size 40 at 10, 20, 30 and 200. Selecting 2 puts it at 30, and selecting 2 and then 0 puts it at 90, since 0 now has to be on the rail. Case 5 of the ticket on selecting asks for this, so it isn't a bug. But README.md's "without moving one that was selected before it" could lead a caller to expect the first choice to stay put when a reader picks a second. With no overhang, it did in all 19,590 tries.
