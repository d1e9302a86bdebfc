// Facts that the proofs of the package's claims rely on.

part of labelrail

proof fn same_room_ahead(
  labels: [Label],
  rail: Rail,
  kept: [Size],
  placed: [Placement],
  dropped: Int,
) {
  require is_permutation(placed.map(each => each.index), kept)
  claim placed.sum(each => room_ahead(labels, rail, each.index, dropped))
    == kept.sum(each => room_ahead(labels, rail, each, dropped))

  permutation_sum(
    placed.map(each => each.index),
    kept,
    each => room_ahead(labels, rail, each, dropped),
  )
}

proof fn spaced_labels_never_collide(labels: [Label], rail: Rail, placed: [Placement]) {
  require are_spaced(labels, rail, placed, 0, rail.length)
  claim nothing_collides(placed)
}

proof fn has_no_repeats(indexes: [Size]) {
  require every index: Size { indexes.count_of(index) <= 1 }
  claim every b in 0..indexes.size {
    every a in 0..b { indexes[a] != indexes[b] }
  }
}

// The two lists sort the first `count` labels by their side of the held one.
spec fn are_either_side(
  labels: [Label],
  held: Size,
  lower: [Size],
  higher: [Size],
  count: Int,
) -> Bool {
  (every index in lower { index < count and comes_before(labels, index, held) })
    and (every index in higher { index < count and comes_before(labels, held, index) })
    and every index: Size {
      lower.count_of(index) + higher.count_of(index)
        == if index < count and index != held { 1 } else { 0 }
    }
}

// The two lists need the room that the first `count` labels take on each side of the held one.
spec fn take_their_room(
  labels: [Label],
  rail: Rail,
  held: Size,
  lower: [Size],
  higher: [Size],
  count: Int,
) -> Bool {
  lower.sum(index => room_for(labels, rail, index))
      == range_list(0, count).sum(index => room_before(labels, rail, index, held))
    and higher.sum(index => room_for(labels, rail, index))
      == range_list(0, count).sum(index => room_after(labels, rail, index, held))
}
