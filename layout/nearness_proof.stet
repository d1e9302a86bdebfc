// Why each selected label is as near its aim as it can be. If it's short of its aim, it's
// packed against a label that can't move that way: an earlier choice, or one that's at its limit.

part of labelrail

// How far a label's anchor is past its aim.
spec fn overshoot_of(labels: [Label], rail: Rail, aim: Aim, each: Placement) -> Int {
  each.start + anchor_offset(labels, rail, each.index) - aim_of(labels, aim, each.index)
}

spec fn is_at_start(selection: Selection, each: Placement) -> Bool {
  each.start == -selection.overhang.before
    or (each.start == 0 and is_selected(selection.indexes, each.index))
}

spec fn is_at_end(rail: Rail, selection: Selection, each: Placement) -> Bool {
  each.end == rail.length + selection.overhang.after
    or (each.end == rail.length and is_selected(selection.indexes, each.index))
}

spec fn is_stopped(
  labels: [Label],
  rail: Rail,
  selection: Selection,
  placed: [Placement],
  at: Int,
) -> Bool {
  each = placed.get(at) else return false
  turn = turn_of(selection.indexes, each.index)
  excess = overshoot_of(labels, rail, selection.aim, each)
  (excess >= 0 or any other in at..placed.size {
    are_tight(rail, placed, at, other)
      and (is_at_end(rail, selection, placed[other])
        or (other != at and turn_of(selection.indexes, placed[other].index) <= turn))
  })
    and (excess <= 0 or any other in 0..=at {
      are_tight(rail, placed, other, at)
        and (is_at_start(selection, placed[other])
          or (other != at and turn_of(selection.indexes, placed[other].index) <= turn))
    })
}

spec fn are_shifted(
  rail: Rail,
  placed: [Placement],
  starts: [Int],
  shifts: [pooling.Value],
) -> Bool {
  starts.size == placed.size
    and shifts.size == placed.size
    and (every at, each in placed { each.start == starts[at] + shifts[at] })
    and every at in 1..placed.size {
      shifts[at - 1] <= shifts[at]
        and starts[at] == starts[at - 1] + placed[at - 1].end - placed[at - 1].start + rail.gap
    }
}

proof fn shift_is_stopped(
  labels: [Label],
  rail: Rail,
  selection: Selection,
  placed: [Placement],
  starts: [Int],
  wishes: [pinning.Wish],
  shifts: [pooling.Value],
  low: Int,
  high: Int,
  first: Int,
  at: Int,
  last: Int,
) {
  require are_shifted(rail, placed, starts, shifts),
    wishes.size == placed.size,
    0 <= first <= at <= last < placed.size
  require every shift in shifts { low <= shift <= high }
  require every other, each in placed {
    wishes[other].turn == turn_of(selection.indexes, each.index)
  }

  require shifts[at] - wishes[at].value == overshoot_of(labels, rail, selection.aim, placed[at])
  require wishes[at].value <= shifts[at]
    or shifts[at] == high
    or pinning.is_stopped_above(wishes, shifts, at)
  require wishes[at].value >= shifts[at]
    or shifts[at] == low
    or pinning.is_stopped_below(wishes, shifts, at)
  require shifts[first] != low or is_at_start(selection, placed[first])
  require shifts[last] != high or is_at_end(rail, selection, placed[last])
  claim is_stopped(labels, rail, selection, placed, at)

  prove every other in at..placed.size {
    if shifts[other] == shifts[at] { are_tight(rail, placed, at, other) }
  }

  // It's the same looking back.
  prove every other in 0..at {
    if shifts[other] == shifts[at] { are_tight(rail, placed, other, at) }
  }
}

proof fn stopped_is_nearest(
  labels: [Label],
  rail: Rail,
  selection: Selection,
  placed: [Placement],
  rival: Rival,
  at: Int,
) {
  spec selected = selection.indexes

  require 0 <= at < placed.size, is_selected(selected, placed[at].index)
  require every other, each in placed { other == at or each.index != placed[at].index }
  require is_stopped(labels, rail, selection, placed, at)
  require rival.is_allowed(rail, placed, selected, selection.overhang)
  require rival.keeps_choices(placed, selected, turn_of(selected, placed[at].index))

  claim rival.is_no_nearer(labels, rail, selection.aim, placed[at])

  lead = rival.start(placed[at]) - placed[at].start
  prove every other in at..placed.size {
    if are_tight(rail, placed, at, other) {
      lead <= rival.start(placed[other]) - placed[other].start
    }
  }

  // It's the same looking back.
  prove every other in 0..=at {
    if are_tight(rail, placed, other, at) {
      lead >= rival.start(placed[other]) - placed[other].start
    }
  }
}

proof fn stopped_are_nearest(
  labels: [Label],
  rail: Rail,
  selection: Selection,
  placed: [Placement],
) {
  spec selected = selection.indexes

  require keep_list_order(labels, placed, none)
  require every at, each in placed {
    each.index < labels.size
      and (not is_selected(selected, each.index) or is_stopped(labels, rail, selection, placed, at))
  }

  claim selected_are_nearest(labels, rail, placed, selection)

  prove every rival: Rival {
    every at, each in placed {
      if is_selected(selected, each.index)
          and rival.is_allowed(rail, placed, selected, selection.overhang)
          and rival.keeps_choices(placed, selected, turn_of(selected, each.index)) {
        rival.is_no_nearer(labels, rail, selection.aim, each)
      }
    }
  } by {
    stopped_is_nearest(labels, rail, selection, placed, rival, at)
  }
}

// Settling the rest changes nothing that a rival is judged by.
proof fn selected_stay_nearest(
  labels: [Label],
  rail: Rail,
  selection: Selection,
  pinned: [Placement],
  placed: [Placement],
) {
  spec selected = selection.indexes

  require placed.size == pinned.size, follows_pinned(selected, pinned, placed)
  require keep_their_gaps(labels, rail, pinned), keep_their_gaps(labels, rail, placed)
  require selected_are_nearest(labels, rail, pinned, selection)

  claim selected_are_nearest(labels, rail, placed, selection)

  prove every rival: Rival {
    if rival.is_allowed(rail, placed, selected, selection.overhang) {
      rival.is_allowed(rail, pinned, selected, selection.overhang)
    }
  }
}
