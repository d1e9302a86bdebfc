// Why the unselected labels overhang and move no more than they must. No rival can move a selected
// label, so it has to beat each run on that run's own stretch.

part of labelrail

// It's empty, or its last label is a selected one that's on the rail.
spec fn ends_at_pin(rail: Rail, placed: [Placement], selected: [Size]) -> Bool {
  last = placed.last() else return true
  is_selected(selected, last.index) and 0 <= last.start <= last.end <= rail.length
}

// A run that has just its own room is packed from one end of it to the other.
proof fn full_run_is_tight(labels: [Label], rail: Rail, run: [Placement], from: Int, to: Int) {
  require are_spaced(labels, rail, run, from, to), run.size > 0
  require room_of(labels, rail, run) == to + rail.gap - from
  claim run[0].start == from and run[run.size - 1].end == to
  claim are_tight(rail, run, 0, run.size - 1)

  run_needs_its_room(labels, rail, run, 0, run.size)
  prove every at in 1..run.size { run[at - 1].end + rail.gap == run[at].start } by {
    run_needs_its_room(labels, rail, run, 0, at)
    run_needs_its_room(labels, rail, run, at, run.size)
  }
}

// The rival has the labels in first..end within low..high, if it leaves their neighbors in place.
proof fn rival_stays_between(
  rail: Rail,
  placed: [Placement],
  rival: Rival,
  first: Int,
  end: Int,
  low: Int,
  high: Int,
) {
  spec from = lowest_reach(placed)
  spec to = highest_reach(rail, placed)

  require rival.is_spaced(rail, placed, from, to), every each in placed { each.start <= each.end }
  require 0 <= first < end <= placed.size
  require if first == 0 {
    low <= from
  } else {
    low == placed[first - 1].end + rail.gap
      and rival.start(placed[first - 1]) == rival.parts * placed[first - 1].start
  }

  require if end == placed.size {
    high >= to
  } else {
    high == placed[end].start - rail.gap
      and rival.start(placed[end]) == rival.parts * placed[end].start
  }

  claim rival.is_spaced(rail, placed[first..end], low, high)

  prove every at in first..end {
    rival.start(placed[at]) + rival.parts * (placed[at].end - placed[at].start)
      <= rival.parts * high
  }
}

// A rival for more labels is also one for those up to a selected label.
proof fn rival_is_fair_to_prefix(
  rail: Rail,
  selected: [Size],
  placed: [Placement],
  more: [Placement],
  rival: Rival,
) {
  require ends_at_pin(rail, placed, selected),
    every each in placed + more { each.start <= each.end }
  require rival.is_fair_to_selection(rail, placed + more, selected)
  claim rival.is_fair_to_selection(rail, placed, selected)

  if placed.size == 0 { return }
  (all, last) = (placed + more, placed.size - 1)
  prove every at, each in placed {
    rival.start(each) + rival.parts * (each.end - each.start) <= rival.parts * rail.length
  } by {
    if at < last {
      rival_keeps_order(rail, all, rival, lowest_reach(all), highest_reach(rail, all), at, last)
    }
  }
}

// `pins` has the selected label that follows the run, or is empty if the rail's end does.
proof fn run_beats_rival(
  labels: [Label],
  rail: Rail,
  selected: [Size],
  placed: [Placement],
  run: [Placement],
  pins: [Placement],
  rival: Rival,
) {
  require ends_at_pin(rail, placed, selected), pins.size <= 1, ends_at_pin(rail, pins, selected)
  require keep_their_gaps(labels, rail, placed + run + pins)
  require is_run_between(labels, rail, run, placed.last(), pins.last())
  require rival.is_fair_to_selection(rail, placed + run + pins, selected)
  claim rival.is_beaten(labels, rail, run)

  if run.size == 0 { return }
  all = placed + run + pins
  (first, end) = (placed.size, placed.size + run.size)
  (from, to) = bounds_between(labels, rail, run, placed.last(), pins.last())
  run_needs_its_room(labels, rail, run, 0, run.size)
  rival_stays_between(rail, all, rival, first, end, from, to)
}

proof fn run_keeps_rest_settled(
  labels: [Label],
  rail: Rail,
  selected: [Size],
  placed: [Placement],
  run: [Placement],
  pins: [Placement],
) {
  require ends_at_pin(rail, placed, selected), pins.size <= 1, ends_at_pin(rail, pins, selected)
  require keep_their_gaps(labels, rail, placed + run + pins)
  require is_run_between(labels, rail, run, placed.last(), pins.last())
  require is_rest_settled(labels, rail, placed, selected)
  claim is_rest_settled(labels, rail, placed + run + pins, selected)

  all = placed + run + pins
  prove every rival: Rival {
    if rival.is_fair_to_selection(rail, all, selected) { rival.is_beaten(labels, rail, all) }
  } by {
    rival_is_fair_to_prefix(rail, selected, placed, run + pins, rival)
    run_beats_rival(labels, rail, selected, placed, run, pins, rival)
  }
}

proof fn run_and_pin_are_settled(
  labels: [Label],
  rail: Rail,
  selected: [Size],
  placed: [Placement],
  run: [Placement],
  pin: Placement,
) {
  require ends_at_pin(rail, placed, selected), ends_at_pin(rail, [pin], selected)
  require keep_their_gaps(labels, rail, placed + run + [pin])
  require is_run_between(labels, rail, run, placed.last(), pin)
  require is_packed_before(rail, placed, selected), is_rest_settled(labels, rail, placed, selected)
  claim is_packed_before(rail, placed + run + [pin], selected)
  claim is_rest_settled(labels, rail, placed + run + [pin], selected)

  run_keeps_rest_settled(labels, rail, selected, placed, run, [pin])
  all = placed + run + [pin]
  if placed.size == 0 and lowest_reach(all) < 0 {
    full_run_is_tight(
      labels,
      rail,
      run,
      pin.start - room_of(labels, rail, run),
      pin.start - rail.gap,
    )
  }
}

proof fn last_run_is_settled(
  labels: [Label],
  rail: Rail,
  selected: [Size],
  placed: [Placement],
  run: [Placement],
) {
  require ends_at_pin(rail, placed, selected), keep_their_gaps(labels, rail, placed + run)
  require is_run_between(labels, rail, run, placed.last(), none)
  require placed.size > 0 or room_of(labels, rail, run) <= rail.length + rail.gap
  require is_packed_before(rail, placed, selected), is_rest_settled(labels, rail, placed, selected)
  claim overhangs_are_packed(rail, placed + run, selected)
  claim is_rest_settled(labels, rail, placed + run, selected)

  all = placed + run
  run_keeps_rest_settled(labels, rail, selected, placed, run, [])
  if placed.size == 0 { return }
  if highest_reach(rail, all) > rail.length {
    pin = placed.size - 1
    from = placed[pin].end + rail.gap
    full_run_is_tight(labels, rail, run, from, from + room_of(labels, rail, run) - rail.gap)
  }
}

proof fn packed_overhang_is_forced(
  rail: Rail,
  placed: [Placement],
  selected: [Size],
  overhang: Overhang,
) {
  require overhangs_are_packed(rail, placed, selected), selected_are_on_rail(rail, placed, selected)
  require nothing_collides(placed), every each in placed { each.start <= each.end }
  claim overhang_only_if_forced(rail, placed, selected, overhang)

  prove every rival: Rival {
    every at, each in placed {
      if rival.is_allowed(rail, placed, selected, overhang)
          and rival.keeps_choices(placed, selected, selected.size) {
        (each.start >= 0 or rival.start(each) <= each.start)
          and (each.end <= rail.length or rival.start(each) >= each.start)
      }
    }
  } by {
    rival_overhangs_as_far(rail, placed, selected, overhang, rival, at)
  }
}

proof fn rival_overhangs_as_far(
  rail: Rail,
  placed: [Placement],
  selected: [Size],
  overhang: Overhang,
  rival: Rival,
  at: Int,
) {
  require overhangs_are_packed(rail, placed, selected), selected_are_on_rail(rail, placed, selected)
  require nothing_collides(placed), every each in placed { each.start <= each.end }
  require rival.is_allowed(rail, placed, selected, overhang),
    rival.keeps_choices(placed, selected, selected.size)
  require 0 <= at < placed.size
  claim placed[at].start >= 0 or rival.start(placed[at]) <= placed[at].start
  claim placed[at].end <= rail.length or rival.start(placed[at]) >= placed[at].start

  (from, to, each) = (-overhang.before, rail.length + overhang.after, placed[at])
  prove every pin in 0..placed.size {
    if each.start < 0
        and is_selected(selected, placed[pin].index)
        and are_tight(rail, placed, 0, pin) {
      rival.start(each) <= each.start
    }
  } by {
    tight_labels_push(rail, placed, rival, from, to, at, pin)
  }

  // It's the same at the other end.
  prove every pin in 0..placed.size {
    if each.end > rail.length
        and is_selected(selected, placed[pin].index)
        and are_tight(rail, placed, pin, placed.size - 1) {
      rival.start(each) >= each.start
    }
  } by {
    tight_labels_push(rail, placed, rival, from, to, pin, at)
  }
}

// Turns what `arrange_selected` claims into the terms that selecting and dragging both promise.
proof fn rest_overhang_and_move_least(
  labels: [Label],
  rail: Rail,
  placed: [Placement],
  selected: [Size],
  overhang: Overhang,
) {
  require are_spaced(labels, rail, placed, -overhang.before, rail.length + overhang.after)
  require overhangs_are_packed(rail, placed, selected), selected_are_on_rail(rail, placed, selected)
  require nothing_collides(placed), is_rest_settled(labels, rail, placed, selected)
  claim overhang_only_if_forced(rail, placed, selected, overhang)
  claim rest_move_least(labels, rail, placed, selected)

  packed_overhang_is_forced(rail, placed, selected, overhang)
  beaten_rivals_do_no_better(labels, rail, placed)
}
