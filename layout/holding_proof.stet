// Why what's decided about the labels around a held one is still true of the finished layout.

part of labelrail

// With any cut, the room that's taken on each side is what these labels need there.
spec fn is_taken_by(labels: [Label], rail: Rail, indexes: [Int], held: Int, room: Sides) -> Bool {
  room.taken.size() == labels.size + 2 and every cut in 0..=labels.size {
    room.taken.held_through(cut)
        == indexes.sum(index => room_before(labels, rail, index, held, cut))
      and room.taken.total - room.taken.held_through(cut)
        == indexes.sum(index => room_after(labels, rail, index, held, cut))
  }
}

// The two lists need the room that these labels take on each side of the held one.
spec fn take_their_room(
  labels: [Label],
  rail: Rail,
  indexes: [Int],
  held: Size,
  cut: Int,
  before: [Size],
  after: [Size],
) -> Bool {
  before.sum(index => room_for(labels, rail, index))
      == indexes.sum(index => room_before(labels, rail, index, held, cut))
    and after.sum(index => room_for(labels, rail, index))
      == indexes.sum(index => room_after(labels, rail, index, held, cut))
}

// No cut that fits is nearer than the chosen one to the held label's place in the list.
spec fn is_nearest_cut(
  labels: [Label],
  rail: Rail,
  indexes: [Int],
  held: Int,
  chosen: Int,
) -> Bool {
  every cut in 0..=labels.size {
    if fit_around(labels, rail, indexes, held, cut) { min(held, cut) <= chosen <= max(held, cut) }
  }
}

// The held label takes no room from either side.
proof fn fits_with_held(labels: [Label], rail: Rail, shown: [Int], kept: [Int], held: Int) {
  require is_permutation(shown, kept + [held])
  claim every cut in 0..=labels.size {
    fit_around(labels, rail, shown, held, cut) == fit_around(labels, rail, kept, held, cut)
  }
}

proof fn stays_crowded_out(
  labels: [Label],
  rail: Rail,
  shown: [Int],
  kept: [Int],
  dropped: Int,
  held: Int,
) {
  require is_permutation(shown, kept + [held])
  require is_crowded_out_around(labels, rail, kept, dropped, held)
  claim is_crowded_out_around(labels, rail, shown, dropped, held)

  ours = shown.filter(index => matters_more(labels, index, dropped)) + [dropped]
  theirs = kept.filter(index => matters_more(labels, index, dropped)) + [dropped]
  if matters_more(labels, held, dropped) {
    fits_with_held(labels, rail, ours, theirs, held)
  } else {
    prove every cut in 0..=labels.size { not fit_around(labels, rail, ours, held, cut) } by {
      fits_in_any_order(labels, rail, ours, theirs, held, cut)
    }
  }
}

// What was decided about the kept labels still holds once they're placed, with the held one.
proof fn placing_keeps_the_room_around(
  labels: [Label],
  rail: Rail,
  held: Size,
  kept: [Size],
  placed: [Placement],
) {
  spec shown = as_ints(indexes_in(placed))

  require is_permutation(indexes_in(placed), kept + [held])

  claim every cut in 0..=labels.size {
    fit_around(labels, rail, shown, held, cut) == fit_around(labels, rail, as_ints(kept), held, cut)
  }

  claim every index: Size {
    if is_crowded_out_around(labels, rail, as_ints(kept), index, held) {
      is_crowded_out_around(labels, rail, shown, index, held)
    }
  } by {
    stays_crowded_out(labels, rail, shown, as_ints(kept), index, held)
  }

  // Placing only reorders them and adds the held one, which takes no room from either side.
  fits_with_held(labels, rail, shown, as_ints(kept), held)
}

proof fn lesser_changes_nothing(
  labels: [Label],
  rail: Rail,
  kept: [Int],
  lesser: Int,
  dropped: Int,
  held: Int,
) {
  require matters_more(labels, dropped, lesser)
  require is_crowded_out_around(labels, rail, kept, dropped, held)
  claim is_crowded_out_around(labels, rail, kept + [lesser], dropped, held)
}

proof fn refused_is_crowded_out(labels: [Label], rail: Rail, kept: [Int], dropped: Int, held: Int) {
  require every index in kept { matters_more(labels, index, dropped) }
  require every cut in 0..=labels.size { not fit_around(labels, rail, kept + [dropped], held, cut) }
  claim is_crowded_out_around(labels, rail, kept, dropped, held)
}

proof fn drops_mean_no_fit(labels: [Label], rail: Rail, kept: [Int], dropped: [Int], held: Int) {
  require is_permutation(range_list(0, labels.size), kept + dropped + [held])
  require can_fit_around(labels, rail, kept, held)
  require every index in dropped { is_crowded_out_around(labels, rail, kept, index, held) }
  claim dropped.is_empty() == can_fit_around(labels, rail, range_list(0, labels.size), held)

  if dropped.is_empty() { return }

  prove every cut in 0..=labels.size {
    not fit_around(labels, rail, kept + dropped, held, cut)
  } by {
    more_need_more_room(labels, rail, kept, dropped, held, cut)
  }
}

proof fn more_need_more_room(
  labels: [Label],
  rail: Rail,
  kept: [Int],
  dropped: [Int],
  held: Int,
  cut: Int,
) {
  require dropped.size > 0,
    0 <= cut <= labels.size,
    is_crowded_out_around(labels, rail, kept, dropped[0], held)
  claim not fit_around(labels, rail, kept + dropped, held, cut)

  first = dropped[0]
  betters = kept.filter(index => matters_more(labels, index, first))
  prove not fit_around(labels, rail, betters + [first], held, cut)
  prove betters.sum(index => room_before(labels, rail, index, held, cut))
    <= kept.sum(index => room_before(labels, rail, index, held, cut))
  prove room_before(labels, rail, first, held, cut)
    <= dropped.sum(index => room_before(labels, rail, index, held, cut))

  // It's the same on the other side.
  prove betters.sum(index => room_after(labels, rail, index, held, cut))
    <= kept.sum(index => room_after(labels, rail, index, held, cut))
  prove room_after(labels, rail, first, held, cut)
    <= dropped.sum(index => room_after(labels, rail, index, held, cut))
}

proof fn nearest_cut_swaps_least(
  labels: [Label],
  rail: Rail,
  before: [Placement],
  pivot: Placement,
  after: [Placement],
  chosen: Int,
) {
  spec placed = before + [pivot] + after
  spec held = pivot.index

  require keep_list_order(labels, before, none), keep_list_order(labels, after, none)
  require every each in before {
    each.index != held and goes_before(labels, each.index, held, chosen)
  }

  require every each in after {
    each.index != held and not goes_before(labels, each.index, held, chosen)
  }

  require is_nearest_cut(labels, rail, as_ints(indexes_in(placed)), held, chosen)

  claim keep_list_order(labels, placed, held)
  claim swaps_only_if_forced(labels, rail, placed, held)
}

// No rival can pass the held label, so it has to beat each side on that side's own stretch.
proof fn both_sides_are_unbeaten(
  labels: [Label],
  rail: Rail,
  before: [Placement],
  pivot: Placement,
  after: [Placement],
  rival: Rival,
) {
  require is_settled(labels, rail, before, 0, pivot.start - rail.gap)
  require is_settled(labels, rail, after, pivot.end + rail.gap, rail.length)
  require every each in before + [pivot] + after { each.start <= each.end }
  require rival.is_fair(rail, before + [pivot] + after, pivot.index)
  claim rival.is_beaten(labels, rail, before + [pivot] + after)

  placed = before + [pivot] + after
  middle = before.size
  prove every at, each in before {
    rival.start(each) + rival.parts * (each.end - each.start)
      <= rival.parts * (pivot.start - rail.gap)
  } by {
    rival_keeps_order(rail, placed, rival, 0, rail.length, at, middle)
  }

  prove rival.is_spaced(rail, before, 0, pivot.start - rail.gap)
  prove rival.is_spaced(rail, after, pivot.end + rail.gap, rail.length)
}

proof fn settled_sides_move_least(
  labels: [Label],
  rail: Rail,
  before: [Placement],
  pivot: Placement,
  after: [Placement],
) {
  spec placed = before + [pivot] + after

  require is_settled(labels, rail, before, 0, pivot.start - rail.gap)
  require is_settled(labels, rail, after, pivot.end + rail.gap, rail.length)
  require every each in placed { each.start <= each.end }

  claim all_move_least(labels, rail, placed, pivot.index)

  prove every rival: Rival {
    if rival.is_fair(rail, placed, pivot.index) { rival.is_beaten(labels, rail, placed) }
  } by {
    both_sides_are_unbeaten(labels, rail, before, pivot, after, rival)
  }

  beaten_rivals_do_no_better(labels, rail, placed)
}
