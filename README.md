# labelrail
Spreads labels or margin notes along one line, so that they keep their order, never overlap and sit as near their targets as possible. Labels that collide merge into a block, which settles around their weighted targets.

Add it to a Stet program with `stet add PATH/TO/THIS/FOLDER charts/labelrail`, and then:

```stet
import charts/labelrail { Label, Rail }

fn main() {
  names = ["Apples", "Pears", "Plums", "Figs"]
  labels = [
    Label { target: 40, size: 20, importance: 3 },
    Label { target: 46, size: 20, importance: 2 },
    Label { target: 70, size: 20, importance: 2 },
    Label { target: 50, size: 40 },
  ]

  rail = Rail { length: 100, gap: 2 }
  layout = labelrail.spread(labels, rail)
  for each in layout.placed {
    line = each.connector
    Console.print("{names[each.index]}: {each.start} to {each.end}, line {line.from} to {line.to}")
  }

  for index in layout.dropped { Console.print("{names[index]}: no room") }

  // Hold Pears on its target, unless that would hang it off the rail.
  selected = labelrail.spread_around(labels, rail, 1) catch _ { layout }
  Console.print("with Pears held: {selected.placed.map(each => each.start)}")
}
```
```text
Apples: 21 to 41, line 40 to 31
Pears: 43 to 63, line 46 to 53
Plums: 65 to 85, line 70 to 75
Figs: no room
with Pears held: [14, 36, 60]
```

demo/main.stet draws a whole line chart as an SVG. Build it with `stet build demo/main.stet -o tmp/chart`, and run `tmp/chart > tmp/chart.svg`, or `tmp/chart Grapes > tmp/chart.svg` to hold a name.

## The calls
| Call | What it does |
|-|-|
| `spread(labels, rail)` | Lays out labels that come in any order. |
| `spread_around(labels, rail, held)` | Does the same with `labels[held]` exactly at its target. It fails with `HeldOffRail` if that label would hang off the rail there. |

| Type | Its fields |
|-|-|
| `Label` | `target`, which may be off the rail; `size`; and `importance` (1 unless given), which is both the weight of its squared movement and its rank when there's no room. |
| `Rail` | `length`, counted from 0; `gap` (0 unless given), kept between labels but not at the ends; and `anchor`, the point of a label that wants to be at its target. That's `:center` unless given, or `:start` for notes that begin level with their line. |
| `Layout` | `placed`, in order along the rail; and `dropped`, the other labels' indexes, lowest first. |
| `Placement` | The label's `index` in your list, its `start` and `end`, and its `connector`. |
| `Connector` | `from` the target `to` the label's anchor, both along the rail. You choose how far apart to draw them across it. |

- **Numbers are whole,** in any unit. For finer positions than pixels, use a smaller unit, such as 1/64 of a pixel. The center of an odd size is rounded down, to `size / 2` from the label's start.
- **Ranges.** Targets go from -10^12 to 10^12, sizes, lengths and gaps from 0 to 10^12, and importances from 1 to 10^10. A number outside its range panics, as does a `held` that isn't in the list. Test outside data with `Position.of(n)`, `Length.of(n)` and `Importance.of(n)`, which return none for those.
- **Ties** go by your list. Labels with the same target keep its order, except that a held one changes places with as few of them as it takes to save a label from being dropped. Of two equally important labels, the later one is dropped. Of two layouts that move the labels equally, you get the one further along the rail, so a half is rounded up.
- **Dropping.** Room is given out from the most important label down, so a small label can stay when a larger, more important one can't fit. Only a label with the same target can go on either side of a held one, so each side has only its own room, and a hold can drop a label that `spread` would show.
- **Time** grows as n log n. A million labels take about a second.

## What's proved
These hold for both calls and for every input. They rely on the standard library doing what it says. labelrail.stet has the claims, and layout/rules.stet defines their terms.
- Placed labels have their own sizes, lie on the rail, come in the order of their targets and are at least the gap apart.
- Labels with the same target keep the order of your list. Only a held one may leave it, and only to pass a label that it has to pass for the placed labels to fit.
- Each connector runs from its label's target to its anchor, and no two cross.
- No other such placing of the same labels in the same order, in whole units, has less weighted squared movement. One that has just as little has no label further along the rail, so each placed label has only one right position.
- Any placing in fractions of a unit can be brought within half a unit of this one at no extra cost, so only rounding separates it from the exact best. Movement is measured at the anchor, so this doesn't count the half unit by which the center of an odd size was already rounded.
- The held label is placed exactly at its target. The call fails exactly when it would hang off the rail, and the failure names it.
- Nothing is dropped if there's any way to show every label on the rail and the gap apart, in the order of their targets and then of your list (which a held label may leave). For `spread`, that's exactly when their sizes and the gaps between them fit in the rail. For `spread_around`, it's exactly when those on each side of the held label, with one gap each, fit between it and that end, with the held label in some place among those that share its target.
- A label is dropped only if it can't fit with the placed labels that outrank it and any held label, whichever of those places that one takes.
- Every label is either placed or dropped, once, and `dropped` is sorted.
- A call always ends, and doesn't panic if `held` is in the list and memory lasts. That covers the indexes and sums that the package still tests as it runs, so none of those tests can fail.

With a held label, the placings that are compared hold it too. Those that are compared for movement have the same order as yours. Those that are compared for dropping keep the list's order for labels with the same target, apart from the held one. So nothing is proved about what other swaps might save.

**Checked as your program runs,** unless it proves them: that the numbers you give are in their ranges, and that `held` is in the list. Either mistake panics in your code, before the package starts.

**Only tested:** that no such swap would save a label from being dropped if they're all one size, that a million labels can be laid out, that `stet add` warns of no panics, the defaults, the example above, the failure's message and the demo. The times were measured, and aren't proved. The tests also compare layouts of up to nine labels with brute-force searches, including at the limits of the numbers.
