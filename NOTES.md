# Notes

## Open questions about the spec
None.

## Rules that must always hold
1. My labels come in the order of their targets, so their connectors never cross. That goes for a dragged label too, by its real target: it never passes another, however far the pointer goes. Nor does it pass one that shares its target.
2. No two labels are closer than the gap I asked for. None hangs off the rail, unless I'm selecting and allow an overhang. Even then no selected label does, and no other does further than I allowed or further than it has to, with the selected ones where they are.
3. My labels move as little as they can: their weighted squared movement is the smallest possible, before rounding. Where two layouts tie, I get the one further along the rail. When I select, each selected label is as near its target as it can be, given those that I selected before it and that the later ones have to be on the rail too, and the rest then move as little as they can.
4. The label that I hold is shown, exactly at its target.
5. Nothing is dropped if everything fits, and no label is dropped to make room for a less important one, unless I hold or select that one. A selected label is dropped only to make room for those that I selected before it, or because it's longer than the rail. With a held label, everything fits when the labels before it fit between it and the start of the rail, and those after it between it and the end, each with one gap. It may take any place among the labels that share its target. Otherwise, room on one side is no help to the other.
6. No label goes missing: each is either placed or reported as dropped, once.
7. If the plain layout shows every label that I select, selecting shows exactly the same labels, in the same order.
8. The label that I drag is as near the pointer as it can be, and its connector still starts at its real target. In the other rules it counts as the only selected label, which aims for the pointer in place of its target.
9. Dragging a label to its own target gives exactly the layout that selecting it alone does.
10. If my program must not panic, I can release it with any of the four calls, so long as it shows that its numbers are in range and its indexes are in its list. An index that I haven't checked stops the release, at my own line.
11. Adding a choice that was showing wholly on the rail moves none of my earlier ones. One that hung off an end does, and one that had been dropped may.

## Other rules
- A label of size 0 is allowed, and still keeps the gap from its neighbors.
- An importance of 0 isn't allowed, since such a label would have no best place.
- A small label may stay when a larger, more important one has to go.
- An exact hold fails if the label would hang off the rail at its target.
- Labels with the same target aren't reordered freely, even where another order would move them less or show more. They keep the order of my list. Only a held label leaves it, and only to save a label from being dropped. A selected or dragged one never does.
- The center of an odd size is rounded down before the layout, and movement is measured from there. So two labels of size 5 with their targets at 50 cover 46 to 56.
- Selecting never refuses. An empty selection gives exactly the plain layout, whatever the overhangs, and a label named twice counts where it's first named. An index outside my list panics, as with a hold.
- Selecting gives out room over the whole rail: to the selected labels in the order selected, and then to the rest by importance. Overhangs add none. A selected label that doesn't fit is dropped, and has no further effect.
- Importance plays no part in where a selected label goes.
- Each overhang is 0 unless given, and has the range of a length. Unselected labels pass an end only when those between it and the nearest selected label don't fit there, and are then packed against that one, exactly the gap apart.
- Dragging never refuses, and remembers nothing between calls. The pointer has the range of a target, and may be off the rail. An index outside my list panics.
- A dragged label is dropped only if it's longer than the rail, and then I get the plain layout.
