# Notes

## Open questions about the spec
None.

## Rules that must always hold
1. **Order.** My labels come in the order of their targets, so their connectors never cross.
2. **Spacing.** No two labels are closer than the gap I asked for. None hangs off the rail, unless I'm selecting and allow an overhang. Even then no selected label does, and no other does further than I allowed or further than it has to, with the selected ones where they are.
3. **Movement.** My labels move as little as they can: their weighted squared movement is the smallest possible, before rounding. Where two layouts tie, I get the one further along the rail.
4. **Dropping.** Each label is either placed or reported as dropped, once. Nothing is dropped if everything fits, and no label is dropped to make room for a less important one, unless I hold or select that one.
5. **Holding.** The label that I hold is shown, exactly at its target. It may take any place among the labels that share its target, but otherwise room on one side of it is no help to the other. So everything fits when the labels on each side fit between it and that end of the rail, each with one gap.
6. **What selecting shows.** A selected label is dropped only to make room for those that I selected before it, or because it's longer than the rail. If the plain layout shows every label that I select, selecting shows exactly the same labels, in the same order.
7. **Where selecting puts them.** Each selected label is as near its target as it can be, given those that I selected before it and that the later ones have to be on the rail too. The rest then move as little as they can. Adding a choice that was showing wholly on the rail moves none of my earlier ones. One that hung off an end does, and one that had been dropped may, even with no overhang.
8. **Dragging.** In the rules above, the label that I drag counts as the only selected one, and aims for the pointer in place of its target. So dragging it to its own target gives exactly the layout that selecting it alone does. Its connector and its place in the order still go by its real target: however far the pointer goes, it never passes another label, even one that shares its target.
9. **No panics.** If my program must not panic, I can release it with any of the four calls, so long as it shows that its numbers are in range and its indexes are in its list. An index that I haven't checked stops the release, at my own line.

## Other rules
- A label of size 0 still keeps the gap from its neighbors.
