// General facts that several proofs rely on.

part of labelrail

proof fn same_room_ahead(
  labels: [Label],
  rail: Rail,
  selected: [Size],
  kept: [Size],
  placed: [Placement],
  dropped: Int,
) {
  require is_permutation(indexes_in(placed), kept)
  claim placed.sum(each => room_ahead(labels, rail, selected, each.index, dropped))
    == kept.sum(each => room_ahead(labels, rail, selected, each, dropped))

  permutation_sum(
    indexes_in(placed),
    kept,
    each => room_ahead(labels, rail, selected, each, dropped),
  )
}

proof fn placing_keeps_the_room(
  labels: [Label],
  rail: Rail,
  selected: [Size],
  kept: [Size],
  placed: [Placement],
) {
  require is_permutation(indexes_in(placed), kept)
  claim room_of(labels, rail, placed) == kept.sum(index => room_for(labels, rail, index))
  claim every index: Size {
    placed.sum(each => room_ahead(labels, rail, selected, each.index, index))
      == kept.sum(each => room_ahead(labels, rail, selected, each, index))
  } by {
    same_room_ahead(labels, rail, selected, kept, placed, index)
  }

  permutation_sum(indexes_in(placed), kept, index => room_for(labels, rail, index))
}

proof fn spaced_labels_never_collide(
  labels: [Label],
  rail: Rail,
  placed: [Placement],
  from: Int,
  to: Int,
) {
  require are_spaced(labels, rail, placed, from, to)
  claim nothing_collides(placed)
}

proof fn has_no_repeats(indexes: [Size]) {
  require every index: Size { indexes.count_of(index) <= 1 }
  claim every b in 0..indexes.size {
    every a in 0..b { indexes[a] != indexes[b] }
  }
}

// The labels in from..to lie between the start of the first and the end of the last.
proof fn run_needs_its_room(labels: [Label], rail: Rail, placed: [Placement], from: Int, to: Int) {
  require keep_their_gaps(labels, rail, placed), 0 <= from < to <= placed.size
  decreases to
  claim placed[from..to].sum(each => room_for(labels, rail, each.index))
    <= placed[to - 1].end + rail.gap - placed[from].start

  if from < to - 1 { run_needs_its_room(labels, rail, placed, from, to - 1) }
}

proof fn fits_in_any_order(labels: [Label], rail: Rail, a: [Int], b: [Int], held: Int, cut: Int) {
  require is_permutation(a, b)
  claim fit_around(labels, rail, a, held, cut) == fit_around(labels, rail, b, held, cut)
}

proof fn rival_keeps_order(
  rail: Rail,
  placed: [Placement],
  rival: Rival,
  from: Int,
  to: Int,
  a: Int,
  b: Int,
) {
  require rival.is_spaced(rail, placed, from, to), every each in placed { each.start <= each.end }
  require 0 <= a < b < placed.size
  decreases b
  claim rival.start(placed[a]) + rival.parts * (placed[a].end - placed[a].start + rail.gap)
    <= rival.start(placed[b])

  if a < b - 1 { rival_keeps_order(rail, placed, rival, from, to, a, b - 1) }
}

// A rival can't have tightly packed labels any closer together than we do.
proof fn tight_labels_push(
  rail: Rail,
  placed: [Placement],
  rival: Rival,
  from: Int,
  to: Int,
  first: Int,
  last: Int,
) {
  require rival.parts == 1,
    rival.is_spaced(rail, placed, from, to),
    are_tight(rail, placed, first, last)
  decreases last
  claim rival.start(placed[first]) - placed[first].start
    <= rival.start(placed[last]) - placed[last].start

  if first < last {
    tight_labels_push(rail, placed, rival, from, to, first, last - 1)
  }
}
