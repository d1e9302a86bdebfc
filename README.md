# labelrail
Spreads labels or margin notes along one line, so that they keep their order, never overlap and sit as near their targets as possible. Labels that collide merge into a block, which settles around their weighted targets.

Add it to a Stet program with `stet add PATH/TO/THIS/FOLDER charts/labelrail`, and then:

```stet
import charts/labelrail { Label, Overhang, Rail }

fn main() {
  names = ["Apples", "Pears", "Plums", "Figs"]
  labels = [
    Label { target: 40, size: 20, importance: 3 },
    Label { target: 46, size: 20, importance: 2 },
    Label { target: 70, size: 20, importance: 2 },
    Label { target: 50, size: 40 },
  ]

  rail = Rail { length: 100, gap: 2 }
  layout = labelrail.spread(labels, rail)
  for each in layout.placed {
    line = each.connector
    Console.print("{names[each.index]}: {each.start} to {each.end}, line {line.from} to {line.to}")
  }

  for index in layout.dropped { Console.print("{names[index]}: no room") }

  // Select Pears, and then Apples, which goes as near its target as Pears allows.
  compared = labelrail.spread_selected(labels, rail, [1, 0])
  Console.print("with Pears and Apples selected: {compared.placed.map(each => each.start)}")

  // Apples only reaches its target on a shorter rail if the others may slide off its end.
  short = Rail { length: 80, gap: 2 }
  slid = labelrail.spread_selected(labels, short, [0], Overhang { after: 50 })
  Console.print("with an overhang: {slid.placed.map(each => each.start)}")

  // Hold Pears exactly on its target, unless that would hang it off the rail.
  held = labelrail.spread_around(labels, rail, 1) catch _ { layout }
  Console.print("with Pears held: {held.placed.map(each => each.start)}")

  // Drag Figs to the pointer at 68. Call this again each time that the pointer moves.
  dragged = labelrail.spread_dragged(labels, rail, 3, 68)
  Console.print("with Figs dragged: {dragged.placed.map(each => each.start)}")
  if dragged.placed.first_where(each => each.index == 3) is some(figs) {
    Console.print("its line: {figs.connector.from} to {figs.connector.to}")
  }
}
```
```text
Apples: 21 to 41, line 40 to 31
Pears: 43 to 63, line 46 to 53
Plums: 65 to 85, line 70 to 75
Figs: no room
with Pears and Apples selected: [14, 36, 60]
with an overhang: [30, 52, 74]
with Pears held: [14, 36, 60]
with Figs dragged: [4, 26, 48]
its line: 50 to 68
```

demo/main.stet draws a whole line chart as an SVG. Build it with `stet build demo/main.stet -o tmp/chart`, and run `tmp/chart > tmp/chart.svg`, or `tmp/chart Grapes Limes > tmp/chart.svg` to select any number of names.

## Select, hold or drag?
**Select** when a reader hovers over a line, clicks a note or picks several to compare. It never refuses, and as long as the selected labels were showing, no label vanishes or changes places. In return, a selected label may stop short of its target. For notes in a margin, allow an overhang, so that the selected note can sit level with its line while others slide out of view.

**Hold** when one label has to be exactly on its target, even if others are dropped for it, and you'd rather have a failure than have it anywhere else.

**Drag** when a reader moves a label to see what lies beneath it. Leave its target as it is, and pass the pointer's position, so that its connector still shows which line it names. It pushes the other labels along and never passes one, so no connectors cross. It stops short of the pointer when those ahead of it run out of room, and an overhang lets it go further.

## The calls
| Call | What it does |
|-|-|
| `spread(labels, rail)` | Lays out labels that come in any order. |
| `spread_selected(labels, rail, selected, overhang)` | Does the same, but favors the labels whose indexes are in `selected`, first choice first. `overhang` can be left out. |
| `spread_dragged(labels, rail, dragged, pointer, overhang)` | Is like selecting `labels[dragged]` alone, but brings its anchor as near `pointer` as it can. `overhang` can be left out. |
| `spread_around(labels, rail, held)` | Lays them out with `labels[held]` exactly at its target. It fails with `HeldOffRail` if that label would hang off the rail there. |

| Type | Its fields |
|-|-|
| `Label` | `target`, which may be off the rail; `size`; and `importance` (1 unless given), which is both the weight of its squared movement and its rank when there's no room. |
| `Rail` | `length`, counted from 0; `gap` (0 unless given), kept between labels but not at the ends; and `anchor`, the point of a label that wants to be at its target. That's `:center` unless given, or `:start` for notes that begin level with their line. |
| `Overhang` | `before` the rail's start and `after` its end (each 0 unless given): how far past it a label may reach, if it isn't selected or dragged. |
| `Layout` | `placed`, in order along the rail; and `dropped`, the other labels' indexes, lowest first. |
| `Placement` | The label's `index` in your list, its `start` and `end`, and its `connector`. |
| `Connector` | `from` the target `to` the label's anchor, both along the rail. You choose how far apart to draw them across it. |

- **Numbers are whole,** in any unit. For finer positions than pixels, use a smaller unit, such as 1/64 of a pixel. The center of an odd size is rounded down, to `size / 2` from the label's start.
- **Ranges.** Targets and the pointer go from -10^12 to 10^12, sizes, lengths, gaps and overhangs from 0 to 10^12, and importances from 1 to 10^10. A number outside its range panics, as does a held, selected or dragged index that isn't in the list. Test outside data with `Position.of(n)`, `Length.of(n)` and `Importance.of(n)`, which return none for those.
- **Ties** go by your list. Labels with the same target keep its order, except that a held one changes places with as few of them as it takes to save a label from being dropped. Of two equally important labels, the later one is dropped. Of two layouts that move the labels equally, you get the one further along the rail, so a half is rounded up.
- **Dropping.** Room is given out from the most important label down, so a small label can stay when a larger, more important one can't fit. Only a label with the same target can go on either side of a held one, so each side has only its own room, and a hold can drop a label that `spread` would show.
- **Selecting.** The selected labels get their room first, in the order selected, and one that doesn't fit is dropped and has no further effect. Overhangs add no room. A label named twice counts where it's first named. Each selected label stays on the rail, and goes as near its target as the earlier ones and the room for the others allow, whatever its importance. The rest settle between them, and pass an end only if they don't fit between it and the nearest selected label.
- **Dragging.** The dragged label gets its room first, and stays on the rail even if the pointer leaves it. If it's longer than the rail, it's dropped and you get the plain layout. The order of the labels goes by their real targets, and nothing is remembered between calls.
- **Time** grows as n log n, however many labels are selected. A million labels take about a second.

## What's proved
These hold for every input. They rely on the standard library doing what it says. labelrail.stet has the claims, and layout/rules.stet defines their terms.

For `spread` and `spread_around`:
- Placed labels have their own sizes, lie on the rail, come in the order of their targets and are at least the gap apart.
- Labels with the same target keep the order of your list. Only a held one may leave it, and only to pass a label that it has to pass for the placed labels to fit.
- Each connector runs from its label's target to its anchor, and no two cross.
- No other such placing of the same labels in the same order, in whole units, has less weighted squared movement. One that has just as little has no label further along the rail, so each placed label has only one right position.
- Any placing in fractions of a unit can be brought within half a unit of this one at no extra cost, so only rounding separates it from the exact best. Movement is measured at the anchor, so this doesn't count the half unit by which the center of an odd size was already rounded.
- The held label is placed exactly at its target. The call fails exactly when it would hang off the rail, and the failure names it.
- Nothing is dropped if there's any way to show every label on the rail and the gap apart, in the order of their targets and then of your list (which a held label may leave). For `spread`, that's exactly when their sizes and the gaps between them fit in the rail. For `spread_around`, it's exactly when those on each side of the held label, with one gap each, fit between it and that end, with the held label in some place among those that share its target.
- A label is dropped only if it can't fit with the placed labels that outrank it and any held label, whichever of those places that one takes.
- Every label is either placed or dropped, once, and `dropped` is sorted.
- A call always ends, and doesn't panic if `held` is in the list and memory lasts. That covers the indexes and sums that the package still tests as it runs, so none of those tests can fail.

With a held label, the placings that are compared hold it too. Those that are compared for movement have the same order as yours. Those that are compared for dropping keep the list's order for labels with the same target, apart from the held one. So nothing is proved about what other swaps might save.

For `spread_selected`:
- Placed labels have their own sizes, come in the order of their targets and then of your list, and are at least the gap apart. Each connector runs from its label's target to its anchor, and no two cross.
- Selected labels lie on the rail, and the rest within the overhangs.
- If `spread` shows every selected label, the same labels are shown in the same order. An empty selection gives exactly the layout of `spread`.
- The placed labels would fit on the rail with no overhang. A label is dropped only if it can't fit there with the placed ones that get their room before it, so nothing is dropped if they all fit.
- Any other place for a selected label is further from its target, breaks one of the first two rules, or moves a label that was selected before it.
- Labels that pass an end are packed against a selected one, exactly the gap apart. None could hang off any less without moving a selected label.
- Of the placings that leave the selected labels where they are and pass neither end any further, none has less weighted squared movement. Ties and rounding are as for `spread`.
- Every label is either placed or dropped, once, and `dropped` is sorted. A call always ends, and doesn't panic if the selected indexes are in the list and memory lasts.

For `spread_dragged`:
- The dragged label is dropped exactly when it's longer than the rail. Otherwise it lies on the rail, and its connector runs from its real target to its anchor.
- Any other place for it has its anchor further from the pointer, hangs it off the rail, or leaves the others no room to keep their order and gaps within the overhangs.
- Dragging a label to its own target gives exactly the layout that selecting it alone does. Dragging it anywhere else shows the same labels in the same order.
- What's said above of sizes, order, gaps, connectors, dropping, overhangs and the other labels' movement holds too, with the dragged label as the only selected one.
- Every label is either placed or dropped, once, and `dropped` is sorted. A call always ends, and doesn't panic if `dragged` is in the list and memory lasts.

For both selecting and dragging, the placings that are compared have the same labels in the same order.

**Checked as your program runs,** unless it proves them: that the numbers you give are in their ranges, and that each held, selected or dragged index is in the list. Either mistake panics in your code, before the package starts.

**Only tested:** that no swap among labels with the same target would save one from being dropped by a hold if they're all one size, that leaving a dropped label out of the selection gives the same layout, that dragging a label that's longer than the rail gives the plain layout, that a million labels can be laid out, that `stet add` warns of no panics, the defaults, the example above, the failure's message and the demo. The times were measured, and aren't proved. The tests also compare layouts of up to nine labels with brute-force searches, with and without a selection or a drag, including at the limits of the numbers.
