# Notes

## Open questions about the spec
- **May a small label stay when a larger, more important one has to go?** Here it may. The least important go first, but any that fit in the room that's left are put back. The stricter reading would empty the whole rail for one important label that's too long for it.
- **What if the held label would hang off the rail at its target?** The call fails, since the label can't be both exactly in place and on the rail.
- **In what order do labels with the same target go?** In the order of the caller's list, so that they don't swap as the selection changes. Only the held label leaves that order, and only to save a label from being dropped. Another order may move them less. If their sizes differ and both sides of the held label are nearly full, another may also show more: with notes of 70, 10 and 20 that all want to start at 20 on a rail of 100, holding the 10 drops the 20, which would fit before it. Finding the best order is NP-hard in both cases, so the alternative is a search that's only practical for a few.
- **Where is the center of a label with an odd size?** It's the middle unit, and movement is measured from there: one of size 5 with its target at 50 covers 48 to 53. That rounds before the layout does, so two such labels cover 46 to 56, where their true centers would give 45 to 55. The alternative is to measure in half units, and then a held label of odd size is half a unit off its target.

## Rules that must always hold
1. My labels come in the order of their targets, so their connectors never cross.
2. No two labels are closer than the gap I asked for, and none hangs off the rail.
3. My labels move as little as they can: their weighted squared movement is the smallest possible, before rounding. Where two layouts tie, I get the one further along the rail.
4. The label that I hold is shown, exactly at its target.
5. Nothing is dropped if everything fits, and no label is dropped to make room for a less important one, unless I hold that one. With a held label, everything fits when the labels before it fit between it and the start of the rail, and those after it between it and the end, each with one gap. It may take any place among the labels that share its target. Otherwise, room on one side is no help to the other.
6. No label goes missing: each is either placed or reported as dropped, once.

## Other rules
- A label of size 0 is allowed, and still keeps the gap from its neighbors.
- An importance of 0 isn't allowed, since such a label would have no best place.
