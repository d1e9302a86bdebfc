// Why adding up the labels' room tells whether they all fit. Any layout that shows them all has
// the same labels on each side, so it needs at least that much.

part of labelrail

// The labels in from..to lie between the start of the first and the end of the last.
proof fn run_needs_its_room(labels: [Label], rail: Rail, placed: [Placement], from: Int, to: Int) {
  require are_spaced(labels, rail, placed, 0, rail.length), 0 <= from < to <= placed.size
  decreases to
  claim placed[from..to].sum(each => room_for(labels, rail, each.index))
    <= placed[to - 1].end + rail.gap - placed[from].start

  if from < to - 1 { run_needs_its_room(labels, rail, placed, from, to - 1) }
}

proof fn room_adds_up(labels: [Label], rail: Rail, count: Int) {
  require 0 <= count <= labels.size
  decreases count
  claim range_list(0, count).sum(index => room_for(labels, rail, index))
    == labels[..count].sum(label => label.size) + count * rail.gap

  if count > 0 { room_adds_up(labels, rail, count - 1) }
}

proof fn layout_needs_room(labels: [Label], rail: Rail, placed: [Placement]) {
  claim if shows_all(labels, rail, placed, none) { all_fit(labels, rail) }

  if not shows_all(labels, rail, placed, none) { return }
  shown = placed.map(each => Int(each.index))
  permutation_sum(shown, range_list(0, labels.size), index => room_for(labels, rail, index))
  room_adds_up(labels, rail, labels.size)
  if placed.size > 0 { run_needs_its_room(labels, rail, placed, 0, placed.size) }
}

proof fn no_layout_needs_less_room(labels: [Label], rail: Rail) {
  claim all_fit(labels, rail)
    or every other: List<Placement> { not shows_all(labels, rail, other, none) }

  if all_fit(labels, rail) { return }
  prove every other: List<Placement> { not shows_all(labels, rail, other, none) } by {
    layout_needs_room(labels, rail, other)
  }
}

proof fn sides_need_room(labels: [Label], rail: Rail, placed: [Placement], at: Int) {
  require are_spaced(labels, rail, placed, 0, rail.length), 0 <= at < placed.size
  require keep_list_order(labels, placed, none)
  claim placed.sum(each => room_before(labels, rail, each.index, placed[at].index))
    <= placed[at].start
  claim placed.sum(each => room_after(labels, rail, each.index, placed[at].index))
    <= rail.length - placed[at].end

  held = placed[at].index
  (before, after) = (placed[..at], placed[at + 1..])
  prove every b in 0..placed.size {
    every a in 0..b { comes_before(labels, placed[a].index, placed[b].index) }
  }

  prove placed == before + [placed[at]] + after
  prove before.sum(each => room_before(labels, rail, each.index, held))
    == before.sum(each => room_for(labels, rail, each.index))
  prove after.sum(each => room_after(labels, rail, each.index, held))
    == after.sum(each => room_for(labels, rail, each.index))
  prove before.sum(each => room_after(labels, rail, each.index, held)) == 0
  prove after.sum(each => room_before(labels, rail, each.index, held)) == 0
  if at > 0 { run_needs_its_room(labels, rail, placed, 0, at) }
  if at + 1 < placed.size {
    run_needs_its_room(labels, rail, placed, at + 1, placed.size)
  }
}

proof fn hold_needs_room(labels: [Label], rail: Rail, placed: [Placement], held: Size) {
  require held < labels.size
  claim if shows_all(labels, rail, placed, held) { all_fit_around(labels, rail, held) }

  if not shows_all(labels, rail, placed, held) { return }
  shown = placed.map(each => Int(each.index))
  prove range_list(0, labels.size)[held] == held
  prove shown.has(held)
  at = shown.find(held) else 0
  sides_need_room(labels, rail, placed, at)
  permutation_sum(
    shown,
    range_list(0, labels.size),
    index => room_before(labels, rail, index, held),
  )
  permutation_sum(shown, range_list(0, labels.size), index => room_after(labels, rail, index, held))
}

proof fn no_hold_needs_less_room(labels: [Label], rail: Rail, held: Size) {
  require held < labels.size
  claim all_fit_around(labels, rail, held)
    or every other: List<Placement> { not shows_all(labels, rail, other, held) }

  if all_fit_around(labels, rail, held) { return }
  prove every other: List<Placement> { not shows_all(labels, rail, other, held) } by {
    hold_needs_room(labels, rail, other, held)
  }
}
