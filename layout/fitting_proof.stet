// Why adding up the labels' room tells whether they all fit. Any layout that shows them all has
// the same labels on each side, so it needs at least that much.

part of labelrail

proof fn room_adds_up(labels: [Label], rail: Rail, count: Int) {
  require 0 <= count <= labels.size
  decreases count
  claim range_list(0, count).sum(index => room_for(labels, rail, index))
    == labels[..count].sum(label => label.size) + count * rail.gap

  if count > 0 { room_adds_up(labels, rail, count - 1) }
}

proof fn layout_needs_room(labels: [Label], rail: Rail, placed: [Placement]) {
  claim if shows_all(labels, rail, placed, none) { all_fit(labels, rail) }

  if not shows_all(labels, rail, placed, none) { return }
  shown = as_ints(indexes_in(placed))
  permutation_sum(shown, range_list(0, labels.size), index => room_for(labels, rail, index))
  room_adds_up(labels, rail, labels.size)
  if placed.size > 0 { run_needs_its_room(labels, rail, placed, 0, placed.size) }
}

proof fn no_layout_needs_less_room(labels: [Label], rail: Rail) {
  claim all_fit(labels, rail)
    or every other: List<Placement> { not shows_all(labels, rail, other, none) }

  if all_fit(labels, rail) { return }
  prove every other: List<Placement> { not shows_all(labels, rail, other, none) } by {
    layout_needs_room(labels, rail, other)
  }
}

proof fn sides_need_room(labels: [Label], rail: Rail, placed: [Placement], at: Int, cut: Int) {
  require are_spaced(labels, rail, placed, 0, rail.length), 0 <= at < placed.size
  require every each in placed[..at] {
    each.index != placed[at].index and goes_before(labels, each.index, placed[at].index, cut)
  }

  require every each in placed[at + 1..] {
    each.index != placed[at].index and not goes_before(labels, each.index, placed[at].index, cut)
  }

  claim placed.sum(each => room_before(labels, rail, each.index, placed[at].index, cut))
    <= placed[at].start
  claim placed.sum(each => room_after(labels, rail, each.index, placed[at].index, cut))
    <= rail.length - placed[at].end

  held = placed[at].index
  (before, after) = (placed[..at], placed[at + 1..])
  prove placed == before + [placed[at]] + after
  prove before.sum(each => room_before(labels, rail, each.index, held, cut))
    == before.sum(each => room_for(labels, rail, each.index))
  prove after.sum(each => room_after(labels, rail, each.index, held, cut))
    == after.sum(each => room_for(labels, rail, each.index))
  prove before.sum(each => room_after(labels, rail, each.index, held, cut)) == 0
  prove after.sum(each => room_before(labels, rail, each.index, held, cut)) == 0
  if at > 0 { run_needs_its_room(labels, rail, placed, 0, at) }
  if at + 1 < placed.size {
    run_needs_its_room(labels, rail, placed, at + 1, placed.size)
  }
}

proof fn hold_needs_room(labels: [Label], rail: Rail, placed: [Placement], held: Size) {
  require held < labels.size
  claim if shows_all(labels, rail, placed, held) {
    can_fit_around(labels, rail, range_list(0, labels.size), held)
  }

  if not shows_all(labels, rail, placed, held) { return }
  shown = as_ints(indexes_in(placed))
  prove range_list(0, labels.size)[held] == held
  prove shown.has(held)
  at = shown.find(held) else 0
  prove range_list(0, labels.size).count_of(held) == 1
  prove every other, each in placed {
    if each.index == held { other == at }
  }

  prove every b in 0..placed.size {
    every a in 0..b {
      target_of(labels, placed[a].index) <= target_of(labels, placed[b].index)
    }
  }

  // The layout's own cut is just after the last label before the held one, if they share a target.
  follows_a_tie = at > 0 and target_of(labels, shown[at - 1]) == target_of(labels, held)
  cut = if follows_a_tie { shown[at - 1] + 1 } else { 0 }
  sides_need_room(labels, rail, placed, at, cut)
  prove shown.sum(index => room_before(labels, rail, index, held, cut))
    == placed.sum(each => room_before(labels, rail, each.index, held, cut))
  prove shown.sum(index => room_after(labels, rail, index, held, cut))
    == placed.sum(each => room_after(labels, rail, each.index, held, cut))
  prove fit_around(labels, rail, shown, held, cut)
  fits_in_any_order(labels, rail, shown, range_list(0, labels.size), held, cut)
  prove fit_around(labels, rail, range_list(0, labels.size), held, cut)
}

proof fn no_hold_needs_less_room(labels: [Label], rail: Rail, held: Size) {
  require held < labels.size
  claim can_fit_around(labels, rail, range_list(0, labels.size), held)
    or every other: List<Placement> { not shows_all(labels, rail, other, held) }

  if can_fit_around(labels, rail, range_list(0, labels.size), held) { return }
  prove every other: List<Placement> { not shows_all(labels, rail, other, held) } by {
    hold_needs_room(labels, rail, other, held)
  }
}
