// Why the runs between the selected labels join up into a layout that keeps the rules.

part of labelrail

// The labels have all been placed once, with the selected ones where they'll stay.
spec fn are_pinned(
  labels: [Label],
  rail: Rail,
  selected: [Size],
  overhang: Overhang,
  order: [Size],
  pinned: [Placement],
) -> Bool {
  pinned.size == order.size
    and (every at, each in pinned { each.index == order[at] })
    and order.sum(index => room_for(labels, rail, index)) <= rail.length + rail.gap
    and are_spaced(labels, rail, pinned, -overhang.before, rail.length + overhang.after)
    and selected_are_on_rail(rail, pinned, selected)
}

// `placed` has the labels up to the last selected one before `end`.
spec fn is_done_before(
  labels: [Label],
  rail: Rail,
  selected: [Size],
  overhang: Overhang,
  pinned: [Placement],
  placed: [Placement],
  end: Int,
) -> Bool {
  placed.size <= end <= pinned.size
    and follows_pinned(selected, pinned, placed)
    and are_spaced(labels, rail, placed, -overhang.before, rail.length + overhang.after)
    and (placed.size == 0 or is_selected(selected, placed[placed.size - 1].index))
    and every at in placed.size..end { not is_selected(selected, pinned[at].index) }
}

// The next run fits between its neighbors, or the ends of the overhangs, since it did in `pinned`.
proof fn run_has_room(
  labels: [Label],
  rail: Rail,
  selected: [Size],
  overhang: Overhang,
  order: [Size],
  pinned: [Placement],
  placed: [Placement],
  end: Int,
) {
  require are_pinned(labels, rail, selected, overhang, order, pinned)
  require is_done_before(labels, rail, selected, overhang, pinned, placed, end)

  spec room = order[placed.size..end].sum(index => room_for(labels, rail, index))
  spec from = if placed.size == 0 {
    -overhang.before
  } else {
    placed[placed.size - 1].end + rail.gap
  }

  spec to = if end < pinned.size {
    pinned[end].start
  } else {
    rail.length + overhang.after + rail.gap
  }

  claim room <= rail.length + rail.gap
  claim from + room <= to

  prove order[placed.size..end] == indexes_in(pinned[placed.size..end])
  prove order == order[..placed.size] + order[placed.size..end] + order[end..]
  if placed.size < end { run_needs_its_room(labels, rail, pinned, placed.size, end) }
}

proof fn run_and_pin_join(
  labels: [Label],
  rail: Rail,
  selected: [Size],
  overhang: Overhang,
  order: [Size],
  pinned: [Placement],
  placed: [Placement],
  run: [Placement],
  at: Int,
) {
  require are_pinned(labels, rail, selected, overhang, order, pinned)
  require is_done_before(labels, rail, selected, overhang, pinned, placed, at)
  require at < pinned.size, is_selected(selected, pinned[at].index)
  require indexes_in(run) == order[placed.size..at]
  require is_run_between(labels, rail, run, placed.last(), pinned[at])
  claim is_done_before(
    labels,
    rail,
    selected,
    overhang,
    pinned,
    placed + run + [pinned[at]],
    at + 1,
  )

  run_has_room(labels, rail, selected, overhang, order, pinned, placed, at)
  prove room_of(labels, rail, run)
    == order[placed.size..at].sum(index => room_for(labels, rail, index))
}

proof fn last_run_joins(
  labels: [Label],
  rail: Rail,
  selected: [Size],
  overhang: Overhang,
  order: [Size],
  pinned: [Placement],
  placed: [Placement],
  run: [Placement],
) {
  require are_pinned(labels, rail, selected, overhang, order, pinned)
  require is_done_before(labels, rail, selected, overhang, pinned, placed, pinned.size)
  require indexes_in(run) == order[placed.size..]
  require is_run_between(labels, rail, run, placed.last(), none)
  claim indexes_in(placed + run) == order
  claim follows_pinned(selected, pinned, placed + run)
  claim are_spaced(labels, rail, placed + run, -overhang.before, rail.length + overhang.after)

  run_has_room(labels, rail, selected, overhang, order, pinned, placed, pinned.size)
}

// With nothing selected, all of the labels are one run, which is settled as `spread` settles them.
proof fn no_pins_leave_one_run(labels: [Label], rail: Rail, overhang: Overhang) {
  claim spread_selected(labels, rail, [], overhang) == spread(labels, rail)

  whole = Stretch { from: 0, to: rail.length + rail.gap }
  choice = choose(labels, rail, [], whole.to)
  prove spread(labels, rail).placed == arrange(labels, choice.kept, rail, whole)
  prove arrange(labels, choice.kept, rail, whole)
    == settle(labels, in_rail_order(labels, choice.kept), rail, whole)
}
