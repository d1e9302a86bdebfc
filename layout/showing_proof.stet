// Why selecting labels that are already shown changes nothing about which are shown. Take the
// labels in order of priority, and suppose that the two layouts agree so far. Whichever of them
// drops the next label has shown that it can't fit with some of those, so the other can't show it
// either.

part of labelrail

// It's what giving out the room leads to, with this selection.
spec fn is_chosen(labels: [Label], rail: Rail, selected: [Size], layout: Layout) -> Bool {
  accounts_for_all(labels, layout)
    and room_of(labels, rail, layout.placed) <= rail.length + rail.gap
    and every index in layout.dropped {
      is_crowded_out(labels, rail, selected, layout.placed, index, rail.length)
    }
}

// If the others include a label and all that come ahead of it, they take at least the room of
// those.
proof fn some_need_less_room(
  labels: [Label],
  rail: Rail,
  selected: [Size],
  betters: [Size],
  others: [Size],
  dropped: Size,
) {
  require every index: Size { betters.count_of(index) <= 1 }
  require every index in betters {
    others.has(index) or not has_priority(labels, selected, index, dropped)
  }

  require others.has(dropped)
  decreases betters.size
  claim betters.sum(index => room_ahead(labels, rail, selected, index, dropped))
      + room_for(labels, rail, dropped)
    <= others.sum(index => room_for(labels, rail, index))

  last = betters.last() else {
    sum_without(others, others.find(dropped) else 0, index => room_for(labels, rail, index))
    return
  }

  rest = betters[..betters.size - 1]
  prove not rest.has(last)
  if has_priority(labels, selected, last, dropped) {
    at = others.find(last) else 0
    some_need_less_room(labels, rail, selected, rest, others.without(at), dropped)
  } else {
    some_need_less_room(labels, rail, selected, rest, others, dropped)
  }
}

// A label that one layout drops is dropped by any other that shows all that crowded it out.
proof fn crowded_out_of_both(
  labels: [Label],
  rail: Rail,
  selected: [Size],
  layout: Layout,
  other: Layout,
  dropped: Size,
) {
  require is_chosen(labels, rail, selected, layout), layout.dropped.has(dropped)
  require room_of(labels, rail, other.placed) <= rail.length + rail.gap
  require every index in indexes_in(layout.placed) {
    indexes_in(other.placed).has(index) or not has_priority(labels, selected, index, dropped)
  }

  claim not indexes_in(other.placed).has(dropped)

  if indexes_in(other.placed).has(dropped) {
    some_need_less_room(
      labels,
      rail,
      selected,
      indexes_in(layout.placed),
      indexes_in(other.placed),
      dropped,
    )
  }
}

// `selected` begins with the `earlier` choices, and adds only labels that `before` shows.
spec fn adds_only_shown(earlier: [Size], selected: [Size], before: Layout) -> Bool {
  earlier.size <= selected.size and every turn, index in selected {
    if turn < earlier.size { earlier[turn] == index } else { indexes_in(before.placed).has(index) }
  }
}

proof fn both_show_or_drop(
  labels: [Label],
  rail: Rail,
  earlier: [Size],
  selected: [Size],
  before: Layout,
  after: Layout,
  index: Size,
) {
  require is_chosen(labels, rail, earlier, before), is_chosen(labels, rail, selected, after)
  require adds_only_shown(earlier, selected, before)
  decreases (turn_of(selected, index), 10_000_000_000 - importance_of(labels, index), index)
  claim indexes_in(before.placed).has(index) == indexes_in(after.placed).has(index)

  prove every ahead: Size {
    if has_priority(labels, selected, ahead, index) {
      indexes_in(before.placed).has(ahead) == indexes_in(after.placed).has(ahead)
    }
  } by {
    both_show_or_drop(labels, rail, earlier, selected, before, after, ahead)
  }

  if after.dropped.has(index) {
    crowded_out_of_both(labels, rail, selected, after, before, index)
  }

  if before.dropped.has(index) {
    prove is_selected(earlier, index) or not is_selected(selected, index)
    crowded_out_of_both(labels, rail, earlier, before, after, index)
  }
}

proof fn both_show_the_same(
  labels: [Label],
  rail: Rail,
  earlier: [Size],
  selected: [Size],
  before: Layout,
  after: Layout,
) {
  require is_chosen(labels, rail, earlier, before), is_chosen(labels, rail, selected, after)
  require keep_list_order(labels, before.placed, none), keep_list_order(labels, after.placed, none)
  require adds_only_shown(earlier, selected, before)
  claim indexes_in(before.placed) == indexes_in(after.placed)

  prove every index: Size {
    indexes_in(before.placed).has(index) == indexes_in(after.placed).has(index)
  } by {
    both_show_or_drop(labels, rail, earlier, selected, before, after, index)
  }

  same_members_sorted(
    indexes_in(before.placed),
    indexes_in(after.placed),
    (a, b) => comes_before(labels, a, b),
  )
}
