// The terms that several proofs share. Those that the public claims use are in rules.stet, and one
// that only a single proof needs is in that proof's file.

part of labelrail

// They have their own sizes, and are at least a gap apart, wherever on or off the rail that is.
spec fn keep_their_gaps(labels: [Label], rail: Rail, placed: [Placement]) -> Bool {
  (every each in placed { each.end == each.start + size_of(labels, each.index) })
    and every at in 1..placed.size { placed[at - 1].end + rail.gap <= placed[at].start }
}

// How far a label's anchor is past its target.
spec fn movement_of(labels: [Label], rail: Rail, each: Placement) -> Int {
  each.start + anchor_offset(labels, rail, each.index) - target_of(labels, each.index)
}

// How far a rival has a label beyond half a unit from ours.
spec fn Rival.nudge(self, each: Placement) -> Int { @start(each) - @start_near(each) }

// What a rival pays for having a label more than half a unit from ours.
spec fn Rival.loss(self, labels: [Label], rail: Rail, each: Placement) -> Int {
  opaque
  cost(labels, rail, each.index, @start(each), @parts)
    - cost(labels, rail, each.index, @start_near(each), @parts)
}

// It gains nothing, and loses something if it has any label more than half a unit after ours.
spec fn Rival.is_beaten(self, labels: [Label], rail: Rail, placed: [Placement]) -> Bool {
  loss = placed.sum(each => @loss(labels, rail, each))
  loss >= 0 and every each in placed { loss >= @nudge(each) }
}

// They beat every rival that stays within from..to.
spec fn is_settled(labels: [Label], rail: Rail, placed: [Placement], from: Int, to: Int) -> Bool {
  opaque
  every rival: Rival {
    if rival.is_spaced(rail, placed, from, to) { rival.is_beaten(labels, rail, placed) }
  }
}

// They beat every rival that leaves the selected labels in place, and overhangs no further.
spec fn is_rest_settled(
  labels: [Label],
  rail: Rail,
  placed: [Placement],
  selected: [Size],
) -> Bool {
  opaque
  every rival: Rival {
    if rival.is_fair_to_selection(rail, placed, selected) { rival.is_beaten(labels, rail, placed) }
  }
}

// `placed` has the first few labels of `pinned`, and has moved no selected one.
spec fn follows_pinned(selected: [Size], pinned: [Placement], placed: [Placement]) -> Bool {
  placed.size <= pinned.size and every at, each in placed {
    each.index == pinned[at].index and (each == pinned[at] or not is_selected(selected, each.index))
  }
}

// The part of the rail between a run's neighbors, which grows past an end if it must.
spec fn bounds_between(
  labels: [Label],
  rail: Rail,
  run: [Placement],
  previous: Placement?,
  next: Placement?,
) -> (Int, Int) {
  room = room_of(labels, rail, run)
  limit = next?.start else (rail.length + rail.gap)
  from = if previous is some(pin) { pin.end + rail.gap } else { min(0, limit - room) }
  (from, max(limit, from + room) - rail.gap)
}

// The run has its best places between its neighbors, where none stands for an end of the rail.
spec fn is_run_between(
  labels: [Label],
  rail: Rail,
  run: [Placement],
  previous: Placement?,
  next: Placement?,
) -> Bool {
  (from, to) = bounds_between(labels, rail, run, previous, next)
  are_spaced(labels, rail, run, from, to) and is_settled(labels, rail, run, from, to)
}
