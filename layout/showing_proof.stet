// Why selecting labels that the plain layout shows changes nothing about which are shown. Take the
// labels in order of priority, and suppose that the two layouts agree so far. Whichever of them
// drops the next label has shown that it can't fit with some of those, so the other can't show it
// either.

part of labelrail

// It's what giving out the room leads to, with this selection.
spec fn is_chosen(labels: [Label], rail: Rail, selected: [Size], layout: Layout) -> Bool {
  accounts_for_all(labels, layout)
    and room_of(labels, rail, layout.placed) <= rail.length + rail.gap
    and every index in layout.dropped {
      is_crowded_out(labels, rail, selected, layout.placed, index, rail.length)
    }
}

// If the others include a label and all that come ahead of it, they take at least the room of
// those.
proof fn some_need_less_room(
  labels: [Label],
  rail: Rail,
  selected: [Size],
  betters: [Size],
  others: [Size],
  dropped: Size,
) {
  require every index: Size { betters.count_of(index) <= 1 }
  require every index in betters {
    others.has(index) or not has_priority(labels, selected, index, dropped)
  }

  require others.has(dropped)
  decreases betters.size
  claim betters.sum(index => room_ahead(labels, rail, selected, index, dropped))
      + room_for(labels, rail, dropped)
    <= others.sum(index => room_for(labels, rail, index))

  last = betters.last() else {
    sum_without(others, others.find(dropped) else 0, index => room_for(labels, rail, index))
    return
  }

  rest = betters[..betters.size - 1]
  prove not rest.has(last)
  if has_priority(labels, selected, last, dropped) {
    at = others.find(last) else 0
    some_need_less_room(labels, rail, selected, rest, others.without(at), dropped)
  } else {
    some_need_less_room(labels, rail, selected, rest, others, dropped)
  }
}

// A label that one layout drops is dropped by any other that shows all that crowded it out.
proof fn crowded_out_of_both(
  labels: [Label],
  rail: Rail,
  selected: [Size],
  layout: Layout,
  other: Layout,
  dropped: Size,
) {
  require is_chosen(labels, rail, selected, layout), layout.dropped.has(dropped)
  require room_of(labels, rail, other.placed) <= rail.length + rail.gap
  require every index in shown_in(layout) {
    shown_in(other).has(index) or not has_priority(labels, selected, index, dropped)
  }

  claim not shown_in(other).has(dropped)

  if shown_in(other).has(dropped) {
    some_need_less_room(labels, rail, selected, shown_in(layout), shown_in(other), dropped)
  }
}

proof fn both_show_or_drop(
  labels: [Label],
  rail: Rail,
  selected: [Size],
  plain: Layout,
  layout: Layout,
  index: Size,
) {
  require is_chosen(labels, rail, [], plain), is_chosen(labels, rail, selected, layout)
  require every each in selected { shown_in(plain).has(each) }
  decreases (turn_of(selected, index), 10_000_000_000 - importance_of(labels, index), index)
  claim shown_in(plain).has(index) == shown_in(layout).has(index)

  prove every earlier: Size {
    if has_priority(labels, selected, earlier, index) {
      shown_in(plain).has(earlier) == shown_in(layout).has(earlier)
    }
  } by {
    both_show_or_drop(labels, rail, selected, plain, layout, earlier)
  }

  prove mentions(plain, index) == mentions(layout, index) <= 1

  if layout.dropped.has(index) {
    crowded_out_of_both(labels, rail, selected, layout, plain, index)
  }

  if plain.dropped.has(index) {
    prove not is_selected(selected, index)
    crowded_out_of_both(labels, rail, [], plain, layout, index)
  }
}

proof fn both_show_the_same(
  labels: [Label],
  rail: Rail,
  selected: [Size],
  plain: Layout,
  layout: Layout,
) {
  require is_chosen(labels, rail, [], plain), is_chosen(labels, rail, selected, layout)
  require keep_list_order(labels, plain.placed, none), keep_list_order(labels, layout.placed, none)
  require every each in selected { shown_in(plain).has(each) }
  claim shown_in(plain) == shown_in(layout)

  prove every index: Size { shown_in(plain).has(index) == shown_in(layout).has(index) } by {
    both_show_or_drop(labels, rail, selected, plain, layout, index)
  }

  same_members_sorted(shown_in(plain), shown_in(layout), (a, b) => comes_before(labels, a, b))
}

// Nothing gets its room ahead of a label that's selected alone.
proof fn only_choice_stays_if_it_fits(labels: [Label], rail: Rail, index: Size, layout: Layout) {
  require index < labels.size, is_chosen(labels, rail, [index], layout)
  claim layout.dropped.has(index) == (size_of(labels, index) > rail.length)
}
