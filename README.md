# labelrail
Spreads labels or margin notes along one line, so that they keep their order, never overlap and sit as near their targets as possible. Labels that collide merge into a block, which settles around their weighted targets.

Add it to a Stet program with `stet add PATH/TO/THIS/FOLDER charts/labelrail`, and then:

```stet
import charts/labelrail { Label, Overhang, Rail }

fn main() {
  names = ["Apples", "Pears", "Plums", "Figs"]
  labels = [
    Label { target: 40, size: 20, importance: 3 },
    Label { target: 46, size: 20, importance: 2 },
    Label { target: 70, size: 20, importance: 2 },
    Label { target: 50, size: 40 },
  ]

  rail = Rail { length: 100, gap: 2 }
  layout = labelrail.spread(labels, rail)
  for each in layout.placed {
    line = each.connector
    Console.print("{names[each.index]}: {each.start} to {each.end}, line {line.from} to {line.to}")
  }

  for index in layout.dropped { Console.print("{names[index]}: no room") }

  // Select Pears, and then Apples, which goes as near its target as Pears allows.
  compared = labelrail.spread_selected(labels, rail, [1, 0])
  Console.print("with Pears and Apples selected: {compared.placed.map(each => each.start)}")

  // Apples only reaches its target on a shorter rail if the others may slide off its end.
  short = Rail { length: 80, gap: 2 }
  slid = labelrail.spread_selected(labels, short, [0], Overhang { after: 50 })
  Console.print("with an overhang: {slid.placed.map(each => each.start)}")

  // Hold Pears exactly on its target, unless that would hang it off the rail.
  held = labelrail.spread_around(labels, rail, 1) catch _ { layout }
  Console.print("with Pears held: {held.placed.map(each => each.start)}")

  // Drag Figs to the pointer at 68. Call this again each time that the pointer moves.
  dragged = labelrail.spread_dragged(labels, rail, 3, 68)
  Console.print("with Figs dragged: {dragged.placed.map(each => each.start)}")
  if dragged.placed.first_where(each => each.index == 3) is some(figs) {
    Console.print("its line: {figs.connector.from} to {figs.connector.to}")
  }
}
```
```text
Apples: 21 to 41, line 40 to 31
Pears: 43 to 63, line 46 to 53
Plums: 65 to 85, line 70 to 75
Figs: no room
with Pears and Apples selected: [14, 36, 60]
with an overhang: [30, 52, 74]
with Pears held: [14, 36, 60]
with Figs dragged: [4, 26, 48]
its line: 50 to 68
```

demo/main.stet draws a whole line chart as an SVG. Build it with `stet build demo/main.stet -o tmp/chart`, and run `tmp/chart > tmp/chart.svg`, or `tmp/chart Grapes Limes > tmp/chart.svg` to select any number of names.

## Select, hold or drag?
**Select** when a reader hovers over a line, clicks a note or picks several to compare. It never refuses, and as long as the selected labels were showing, no label vanishes or changes places. In return, a selected label may stop short of its target. For notes in a margin, allow an overhang, so that the selected note can sit level with its line while others slide out of view.

**Adding a choice can move an earlier one,** because every selected label that fits has to be shown on the rail. That happens if the new choice was hanging off an end, and it can happen, even with no overhang, if the new choice had been dropped and now gets its room. If it was already showing wholly on the rail, the earlier ones stay put. For example, take notes of size 40 at 10, 20, 30 and 200, anchored at the start, with a gap of 5 and plenty of overhang before the rail. Selecting the third puts it at 30, and slides the first two off the rail. Adding the first brings that one back to 0, which pushes the third to 90.

**Hold** when one label has to be exactly on its target, even if others are dropped for it, and you'd rather have a failure than have it anywhere else.

**Drag** when a reader moves a label to see what lies beneath it. Leave its target as it is, and pass the pointer's position, so that its connector still shows which line it names. It pushes the other labels along and never passes one, even one that shares its target, so no connectors cross. It stops short of the pointer when those ahead of it run out of room, and an overhang lets it go further.

## The calls
| Call | What it does |
|-|-|
| `spread(labels, rail)` | Lays out labels that come in any order. |
| `spread_selected(labels, rail, selected, overhang)` | Does the same, but favors the labels whose indexes are in `selected`, first choice first. `overhang` can be left out. |
| `spread_dragged(labels, rail, dragged, pointer, overhang)` | Is like selecting `labels[dragged]` alone, but brings its anchor as near `pointer` as it can. `overhang` can be left out. |
| `spread_around(labels, rail, held)` | Lays them out with `labels[held]` exactly at its target. It fails with `HeldOffRail` if that label would hang off the rail there. |

| Type | Its fields |
|-|-|
| `Label` | `target`, which may be off the rail; `size`; and `importance` (1 unless given), which is both the weight of its squared movement and its rank when there's no room. |
| `Rail` | `length`, counted from 0; `gap` (0 unless given), kept between labels but not at the ends; and `anchor`, the point of a label that wants to be at its target. That's `:center` unless given, or `:start` for notes that begin level with their line. |
| `Overhang` | `before` the rail's start and `after` its end (each 0 unless given): how far past it a label may reach, if it isn't selected or dragged. |
| `Layout` | `placed`, in order along the rail; and `dropped`, the other labels' indexes, lowest first. |
| `Placement` | The label's `index` in your list, its `start` and `end`, and its `connector`. |
| `Connector` | `from` the target `to` the label's anchor, both along the rail. You choose how far apart to draw them across it. |

- **Numbers are whole,** in any unit. For finer positions than pixels, use a smaller unit, such as 1/64 of a pixel. The center of an odd size is rounded down, to `size / 2` from the label's start.
- **Ranges.** Targets and the pointer go from -10^12 to 10^12, sizes, lengths, gaps and overhangs from 0 to 10^12, and importances from 1 to 10^10. A number outside its range panics, as does a held, selected or dragged index that isn't in the list. Test outside data with `Position.of(n)`, `Length.of(n)` and `Importance.of(n)`, which return none for those.
- **Ties** go by your list. Labels with the same target keep its order, except that a held one changes places with as few of them as it takes to save a label from being dropped. Of two equally important labels, the later one is dropped. Of two layouts that move the labels equally, you get the one further along the rail, so a half is rounded up.
- **Dropping.** Room is given out from the most important label down, so a small label can stay when a larger, more important one can't fit. Only a label with the same target can go on either side of a held one, so each side has only its own room, and a hold can drop a label that `spread` would show.
- **Selecting.** The selected labels get their room first, in the order selected, and one that doesn't fit is dropped and has no further effect. Overhangs add no room. A label named twice counts where it's first named. Each selected label stays on the rail, and goes as near its target as the earlier ones and the room for the others allow, whatever its importance. Later choices need their room on the rail too, so adding one that hung off it or was dropped can move an earlier one. The rest settle between them, and pass an end only if they don't fit between it and the nearest selected label.
- **Dragging.** The dragged label gets its room first, and stays on the rail even if the pointer leaves it. If it's longer than the rail, it's dropped and you get the plain layout. The order of the labels goes by their real targets, and nothing is remembered between calls.
- **Time** grows as n log n, however many labels are selected. A million labels take about a second.

## What's proved
These hold for every input. They rely on the standard library doing what it says. labelrail.stet has the claims, and layout/rules.stet defines their terms.

Two limits apply to them all:
- **"Nearest" and "least" are for the labels that are shown, in the order shown.** Nothing is proved about what a swap might gain, in movement or in room, even between labels with the same target. The exception is a held label, which is tried in every place among those that share its target before a label is dropped.
- **The center of an odd size is rounded down first,** and distances are measured from there. That half unit isn't counted as movement.

For all four calls:
- Placed labels have their own sizes, come in the order of their targets and are at least the gap apart. Those with the same target keep the order of your list, apart from a held one.
- Each connector runs from its label's target to its anchor, and no two cross.
- Every label is either placed or dropped, once, and `dropped` is sorted.
- A call always ends, and doesn't panic if the indexes that you give are in the list and memory lasts.

For `spread` and `spread_around`:
- Placed labels lie on the rail.
- No other placing in whole units has less weighted squared movement, with any held label left where it is. Of those that tie, you get the one furthest along the rail.
- Only rounding separates that from the exact best: each label is within half a unit of where it would be if fractions were allowed.
- Nothing is dropped if there's any way to show every label. For `spread`, that's exactly when their sizes and the gaps between them fit in the rail. For `spread_around`, it's exactly when those on each side of the held label, with one gap each, fit between it and that end.
- A label is dropped only if it can't fit with any held label and the placed ones that outrank it. Those are the more important ones, and the equally important ones that are earlier in your list.
- The held label is placed exactly at its target. The call fails exactly when it would hang off the rail, and the failure names it.
- The held label passes one that shares its target only if the placed labels wouldn't fit otherwise.

For `spread_selected`:
- Selected labels that are placed lie on the rail, and the rest lie within the overhangs.
- If `spread` shows every selected label, the same labels are shown in the same order. An empty selection gives exactly the layout of `spread`.
- The placed labels would fit on the rail with no overhang. A label is dropped only if it can't fit there with the placed ones that get their room before it, so nothing is dropped if they all fit.
- Within one layout, earlier choices come first. Each selected label is as near its target as the order, the gaps and the overhangs allow, with the earlier ones where that layout has them, and with every selected label that's placed on the rail, later ones included.
- So **adding a choice can move an earlier one,** but only if the new one was hanging off an end or had been dropped. Adding choices that were showing wholly on the rail moves no earlier one, and shows the same labels in the same order.
- Labels that pass an end are packed against a selected one, exactly the gap apart. None could hang off any less without moving a selected label.
- The rest have the least weighted squared movement that they can, without moving a selected label or passing an end any further. Ties and rounding are as for `spread`.

For `spread_dragged`:
- The dragged label is dropped exactly when it's longer than the rail. Otherwise it lies on the rail, and its connector still starts at its real target.
- Its anchor is as near the pointer as it can be **without passing another label**, while the others keep their gaps and stay within the overhangs. So it can stop far short of the pointer, and on a full rail with no overhang it doesn't move.
- Dragging a label to its own target gives exactly the layout that selecting it alone does. Dragging it anywhere else shows the same labels in the same order.
- The other labels are dropped, overhang and move by the rules of `spread_selected`, with the dragged label as the only selected one.

**Checked as your program runs,** unless it proves them: that the numbers you give are in their ranges, and that each held, selected or dragged index is in the list. Either mistake panics in your code, before the package starts. A program that says `must not panic` can be released with any of the four calls once it shows both, as with `Position.of(n)` and `if index < labels.size` or `if selected.all(index => index < labels.size)`. Otherwise its release is refused at its own line.

**Only tested:** that no swap among labels with the same target would save one from being dropped by a hold if they're all one size, that leaving a dropped label out of the selection gives the same layout, that adding a choice that hung off the rail always moves an earlier one, that dragging a label that's longer than the rail gives the plain layout, that a million labels can be laid out, that `stet add` warns of no panics, that a program that must not panic can be released, the defaults, the example above, the failure's message and the demo. The times were measured, and aren't proved. The tests also compare layouts of up to nine labels with brute-force searches, with and without a selection or a drag, including at the limits of the numbers.
