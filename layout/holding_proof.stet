// Why what's decided about the labels around a held one is still true of the finished layout.

part of labelrail

// With any cut, the room that's taken on each side is what these labels need there.
spec fn is_taken_by(labels: [Label], rail: Rail, indexes: [Int], held: Int, room: Sides) -> Bool {
  room.taken.size() == labels.size + 2 and every cut in 0..=labels.size {
    room.taken.held_through(cut)
        == indexes.sum(index => room_before(labels, rail, index, held, cut))
      and room.taken.total - room.taken.held_through(cut)
        == indexes.sum(index => room_after(labels, rail, index, held, cut))
  }
}

// The two lists need the room that these labels take on each side of the held one.
spec fn take_their_room(
  labels: [Label],
  rail: Rail,
  indexes: [Int],
  held: Size,
  cut: Int,
  lower: [Size],
  higher: [Size],
) -> Bool {
  lower.sum(index => room_for(labels, rail, index))
      == indexes.sum(index => room_before(labels, rail, index, held, cut))
    and higher.sum(index => room_for(labels, rail, index))
      == indexes.sum(index => room_after(labels, rail, index, held, cut))
}

// The held label takes no room from either side.
proof fn fits_with_held(labels: [Label], rail: Rail, shown: [Int], kept: [Int], held: Int) {
  require is_permutation(shown, kept + [held])
  claim every cut in 0..=labels.size {
    fit_around(labels, rail, shown, held, cut) == fit_around(labels, rail, kept, held, cut)
  }
}

proof fn stays_crowded_out(
  labels: [Label],
  rail: Rail,
  shown: [Int],
  kept: [Int],
  dropped: Int,
  held: Int,
) {
  require is_permutation(shown, kept + [held])
  require is_crowded_out_around(labels, rail, kept, dropped, held)
  claim is_crowded_out_around(labels, rail, shown, dropped, held)

  ours = shown.filter(index => matters_more(labels, index, dropped)) + [dropped]
  theirs = kept.filter(index => matters_more(labels, index, dropped)) + [dropped]
  if matters_more(labels, held, dropped) {
    fits_with_held(labels, rail, ours, theirs, held)
  } else {
    prove every cut in 0..=labels.size { not fit_around(labels, rail, ours, held, cut) } by {
      fits_in_any_order(labels, rail, ours, theirs, held, cut)
    }
  }
}

proof fn lesser_changes_nothing(
  labels: [Label],
  rail: Rail,
  kept: [Int],
  lesser: Int,
  dropped: Int,
  held: Int,
) {
  require matters_more(labels, dropped, lesser)
  require is_crowded_out_around(labels, rail, kept, dropped, held)
  claim is_crowded_out_around(labels, rail, kept + [lesser], dropped, held)
}

proof fn refused_is_crowded_out(labels: [Label], rail: Rail, kept: [Int], dropped: Int, held: Int) {
  require every index in kept { matters_more(labels, index, dropped) }
  require every cut in 0..=labels.size { not fit_around(labels, rail, kept + [dropped], held, cut) }
  claim is_crowded_out_around(labels, rail, kept, dropped, held)
}

proof fn drops_mean_no_fit(labels: [Label], rail: Rail, kept: [Int], dropped: [Int], held: Int) {
  require is_permutation(range_list(0, labels.size), kept + dropped + [held])
  require can_fit_around(labels, rail, kept, held)
  require every index in dropped { is_crowded_out_around(labels, rail, kept, index, held) }
  claim dropped.is_empty() == can_fit_around(labels, rail, range_list(0, labels.size), held)

  if dropped.is_empty() { return }

  prove every cut in 0..=labels.size {
    not fit_around(labels, rail, kept + dropped, held, cut)
  } by {
    more_need_more_room(labels, rail, kept, dropped, held, cut)
  }
}

proof fn more_need_more_room(
  labels: [Label],
  rail: Rail,
  kept: [Int],
  dropped: [Int],
  held: Int,
  cut: Int,
) {
  require dropped.size > 0,
    0 <= cut <= labels.size,
    is_crowded_out_around(labels, rail, kept, dropped[0], held)
  claim not fit_around(labels, rail, kept + dropped, held, cut)

  first = dropped[0]
  betters = kept.filter(index => matters_more(labels, index, first))
  prove not fit_around(labels, rail, betters + [first], held, cut)
  prove betters.sum(index => room_before(labels, rail, index, held, cut))
    <= kept.sum(index => room_before(labels, rail, index, held, cut))
  prove room_before(labels, rail, first, held, cut)
    <= dropped.sum(index => room_before(labels, rail, index, held, cut))

  // It's the same on the other side.
  prove betters.sum(index => room_after(labels, rail, index, held, cut))
    <= kept.sum(index => room_after(labels, rail, index, held, cut))
  prove room_after(labels, rail, first, held, cut)
    <= dropped.sum(index => room_after(labels, rail, index, held, cut))
}

proof fn nearest_cut_swaps_least(
  labels: [Label],
  rail: Rail,
  before: [Placement],
  pivot: Placement,
  after: [Placement],
  chosen: Int,
) {
  spec placed = before + [pivot] + after
  spec held = pivot.index

  require keep_list_order(labels, before, none), keep_list_order(labels, after, none)
  require every each in before {
    each.index != held and goes_before(labels, each.index, held, chosen)
  }

  require every each in after {
    each.index != held and not goes_before(labels, each.index, held, chosen)
  }

  require every cut in 0..=labels.size {
    if fit_around(labels, rail, as_ints(indexes_in(placed)), held, cut) {
      min(held, cut) <= chosen <= max(held, cut)
    }
  }

  claim keep_list_order(labels, placed, held)
  claim swaps_only_if_forced(labels, rail, placed, held)
}
