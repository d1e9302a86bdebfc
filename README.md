# labelrail
The names at the ends of a chart's lines, like the notes in a document's margin, often want the same spot. This package spreads such labels along one line, called the rail, so that they keep their order, never overlap and sit as near their targets as possible. If they can't all fit, it drops the least important.

## Lay out some labels
Add the package to a Stet program with `stet add PATH/TO/THIS/FOLDER charts/labelrail`. Then give `spread` each label's target and size, and the length of the rail:

```stet
import charts/labelrail { Label, Rail }

fn main() {
  labels = [Label { target: 40, size: 20 }, Label { target: 46, size: 20 }]
  layout = labelrail.spread(labels, Rail { length: 100, gap: 2 })
  for each in layout.placed { Console.print("label {each.index}: {each.start} to {each.end}") }
}
```
```text
label 0: 22 to 42
label 1: 44 to 64
```

These two would have overlapped, so they moved apart equally. The layout also lists any labels that were dropped, and gives each placed one a connector, which is the line to draw from its target to the label.

demo/main.stet draws a whole line chart as an SVG. Build it with `stet build demo/main.stet -o tmp/chart`, and run `tmp/chart > tmp/chart.svg`, or `tmp/chart Grapes Limes > tmp/chart.svg` to select any number of names.

## Select, hold or drag?
**Select** when a reader hovers over a line, clicks a note or picks several to compare. It never refuses, and as long as the selected labels were showing, no label vanishes or changes places. In return, a selected label may stop short of its target. For notes in a margin, allow an overhang, so that the selected note can sit level with its line while others slide out of view.

**Hold** when one label has to be exactly on its target, even if others are dropped for it, and you'd rather have a failure than have it anywhere else.

**Drag** when a reader moves a label to see what lies beneath it. Leave its target as it is, and pass the pointer's position, so that its connector still shows which line it names. It pushes the other labels along and never passes one, even one that shares its target, so no connectors cross. It stops short of the pointer when those ahead of it run out of room, and an overhang lets it go further.

This does each of them to the second of two notes, which wants to start at 20:

```stet
import charts/labelrail { Label, Layout, Overhang, Rail }

fn show(name: Str, layout: Layout) {
  Console.print("{name}: starts {layout.placed.map(each => each.start)}, dropped {layout.dropped}")
}

fn main() {
  notes = [Label { target: 10, size: 40 }, Label { target: 20, size: 40 }]
  margin = Rail { length: 300, gap: 5, anchor: :start }

  selected = labelrail.spread_selected(notes, margin, [1])
  show("selected", selected)
  show("with an overhang", labelrail.spread_selected(notes, margin, [1], Overhang { before: 50 }))

  // A hold fails if the note would hang off the rail at its target.
  held = labelrail.spread_around(notes, margin, 1) catch _ { selected }
  show("held", held)

  // The pointer is at 150. Call this again each time that it moves.
  show("dragged", labelrail.spread_dragged(notes, margin, 1, 150))
}
```
```text
selected: starts [0, 45], dropped []
with an overhang: starts [-25, 20], dropped []
held: starts [20], dropped [0]
dragged: starts [10, 150], dropped []
```

**Adding a choice to a selection can move an earlier one,** because every selected label that fits has to be shown on the rail. With the overhang above, selecting `[1, 0]` brings the first note back to 0, which pushes the second to 45. That happens whenever the new choice was hanging off an end. It can also happen, even with no overhang, if the new choice had been dropped and now gets its room.

## The calls
| Call | What it does |
|-|-|
| `spread(labels, rail)` | Lays out labels that come in any order. |
| `spread_selected(labels, rail, selected, overhang)` | Does the same, but favors the labels whose indexes are in `selected`, first choice first. `overhang` can be left out. |
| `spread_dragged(labels, rail, dragged, pointer, overhang)` | Is like selecting `labels[dragged]` alone, but brings its anchor as near `pointer` as it can. `overhang` can be left out. |
| `spread_around(labels, rail, held)` | Lays them out with `labels[held]` exactly at its target. It fails with `HeldOffRail` if that label would hang off the rail there. |

| Type | Its fields |
|-|-|
| `Label` | `target`, which may be off the rail; `size`; and `importance` (1 unless given), which is both the weight of its squared movement and its rank when there's no room. |
| `Rail` | `length`, counted from 0; `gap` (0 unless given), kept between labels but not at the ends; and `anchor`, the point of a label that wants to be at its target. That's `:center` unless given, or `:start` for notes that begin level with their line. |
| `Overhang` | `before` the rail's start and `after` its end (each 0 unless given): how far past it a label may reach, if it isn't selected or dragged. |
| `Layout` | `placed`, in order along the rail; and `dropped`, the other labels' indexes, lowest first. |
| `Placement` | The label's `index` in your list, its `start` and `end`, and its `connector`. |
| `Connector` | `from` the target `to` the label's anchor, both along the rail. You choose how far apart to draw them across it. |

### The details
- **Numbers are whole,** in any unit. For finer positions than pixels, use a smaller unit, such as 1/64 of a pixel. The center of an odd size is rounded down, to `size / 2` from the label's start.
- **Ranges.** Targets and the pointer go from -10^12 to 10^12, sizes, lengths, gaps and overhangs from 0 to 10^12, and importances from 1 to 10^10. A number outside its range panics, as does a held, selected or dragged index that isn't in the list. Test outside data with `Position.of(n)`, `Length.of(n)` and `Importance.of(n)`, which return none for those.
- **Ties** go by your list. Labels with the same target keep its order, except that a held one changes places with as few of them as it takes to save a label from being dropped. Of two equally important labels, the later one is dropped. Of two layouts that move the labels equally, you get the one further along the rail, so a half is rounded up.
- **Dropping.** Room is given out from the most important label down, so a small label can stay when a larger, more important one can't fit. Only a label with the same target can go on either side of a held one, so each side has only its own room, and a hold can drop a label that `spread` would show.
- **Selecting.** The selected labels get their room first, in the order selected, and one that doesn't fit is dropped and has no further effect. Overhangs add no room. A label named twice counts where it's first named. Each selected label stays on the rail, and goes as near its target as the earlier ones and the room for the others allow, whatever its importance. The rest settle between them, and pass an end only if they don't fit between it and the nearest selected label.
- **Dragging.** The dragged label gets its room first, and stays on the rail even if the pointer leaves it. If it's longer than the rail, it's dropped and you get the plain layout. The order of the labels goes by their real targets, and nothing is remembered between calls.
- **Time** grows as n log n, however many labels are selected. A million labels take about a second.

## What's proved
In short, it's proved for every input that the labels keep their order and their gaps, move as little as they can, and are dropped only for lack of room. The lists below say exactly what that means for each call.

The proofs have three limits:
- **"Nearest" and "least" are for the labels that are shown, in the order shown.** Nothing is proved about what a swap might gain, in movement or in room, even between labels with the same target. The exception is a held label, which is tried in every place among those that share its target before a label is dropped.
- **The center of an odd size is rounded down first,** and distances are measured from there. That half unit isn't counted as movement.
- **They rely on the standard library** doing what it says.

### Every call
- **Order.** Placed labels come in the order of their targets. Those with the same target keep the order of your list, apart from a held one.
- **Spacing.** They have their own sizes, and are at least the gap apart.
- **Connectors.** Each runs from its label's target to its anchor, and no two cross.
- **Nothing is lost.** Every label is either placed or dropped, once, and `dropped` is sorted.
- **No panics.** A call always ends, and doesn't panic if the indexes that you give are in the list and memory lasts.

### The plain layout
- **Bounds.** Placed labels lie on the rail.
- **Movement.** No other placing in whole units has less weighted squared movement. Of those that tie, you get the one furthest along the rail.
- **Rounding.** Each label is within half a unit of its best place if fractions were allowed.
- **Fitting.** Nothing is dropped if there's any way to show every label. That's exactly when their sizes and the gaps between them fit in the rail.
- **Dropping.** A label is dropped only if it can't fit with the placed ones that outrank it. Those are the more important ones, and the equally important ones that are earlier in your list.

### Holding
- **The held label** is placed exactly at its target. The call fails exactly when it would hang off the rail, and the failure names it.
- **Ties.** It passes a label that shares its target only if the placed labels wouldn't fit otherwise.
- **The rest** keep the rules of the plain layout, with the held label left where it is and outranking them all. They all fit exactly when those on each side of it, with one gap each, fit between it and that end.

### Selecting
- **Bounds.** Selected labels that are placed lie on the rail, and the rest lie within the overhangs.
- **The selected labels.** Each is as near its target as the order, the gaps and those bounds allow, with the earlier choices where this same layout has them, and the later ones that are placed still on the rail.
- **Overhanging.** Labels that pass an end are packed against a selected one, exactly the gap apart. None could hang off any less without moving a selected label.
- **The rest** have the least weighted squared movement that they can, without moving a selected label or passing an end any further. Ties and rounding are as in the plain layout.
- **Dropping.** The placed labels would fit on the rail with no overhang. A label is dropped only if it can't fit there with the placed ones that get their room before it, so nothing is dropped if they all fit.
- **What's shown.** If the plain layout shows every selected label, the same labels are shown in the same order. An empty selection gives exactly the plain layout.
- **Adding choices** that were showing wholly on the rail moves no earlier one, and shows the same labels in the same order.

### Dragging
- **The dragged label** is dropped exactly when it's longer than the rail. Otherwise it lies on the rail, and its connector still starts at its real target.
- **Its anchor** is as near the pointer as it can be *without passing another label*, while the others keep their gaps and stay within the overhangs. So it can stop far short of the pointer, and on a full rail with no overhang it doesn't move.
- **The rest** are dropped, overhang and move by the rules of selecting, with the dragged label as the only selected one.
- **What's shown.** Dragging a label to its own target gives exactly the layout that selecting it alone does. Dragging it anywhere else shows the same labels in the same order.

## What's checked as your program runs
The numbers that you give have to be in their ranges, and each held, selected or dragged index has to be in the list. Either mistake panics in your code, before the package starts.

A program that says `must not panic` can be released with any of the four calls once it shows both, as with `Position.of(n)` and `if index < labels.size` or `if selected.all(index => index < labels.size)`. Otherwise its release is refused at its own line.

## What's only tested
- If the labels are all one size, no swap among those with the same target would save one from being dropped by a hold.
- Leaving a dropped label out of the selection gives the same layout.
- A new choice that hung off the rail never leaves all of the earlier ones in place.
- Dragging a label that's longer than the rail gives the plain layout.
- A million labels can be laid out. The times above were measured, and aren't proved.
- `stet add` warns of no panics, and a program that must not panic can be released.
- The defaults, the failure's message, the examples above and the demo work as described.

The tests also compare layouts of up to nine labels with brute-force searches, for all four calls, including at the limits of the numbers.

## Working on the package
| Where | What it has |
|-|-|
| labelrail.stet | The types, the calls and their claims. |
| layout/rules.stet | The terms that those claims use. |
| layout/ | The code behind the calls, and its proofs, whose files end in `_proof`. What the proofs share is in terms.stet and lemmas.stet. |
| labelrail.tests | Cases that were worked out by hand. |
| tests/ | The slow model, and the generated tests that compare the calls with it. |
| test/ and slow/ | Scripts that use the package from a program. |

To check a change, run `stet prove --thorough`, `stet test --thorough --scripts` and `slow/strict_release.sh`. The last is too slow for CI, and is the only check that a program that must not panic can still be released.
