// Facts that the proofs of the package's claims rely on.

part of labelrail

proof fn same_room_ahead(
  labels: [Label],
  rail: Rail,
  selected: [Size],
  kept: [Size],
  placed: [Placement],
  dropped: Int,
) {
  require is_permutation(indexes_in(placed), kept)
  claim placed.sum(each => room_ahead(labels, rail, selected, each.index, dropped))
    == kept.sum(each => room_ahead(labels, rail, selected, each, dropped))

  permutation_sum(
    indexes_in(placed),
    kept,
    each => room_ahead(labels, rail, selected, each, dropped),
  )
}

proof fn placing_keeps_the_room(
  labels: [Label],
  rail: Rail,
  selected: [Size],
  kept: [Size],
  placed: [Placement],
) {
  require is_permutation(indexes_in(placed), kept)
  claim placed.sum(each => room_for(labels, rail, each.index))
    == kept.sum(index => room_for(labels, rail, index))
  claim every index: Size {
    placed.sum(each => room_ahead(labels, rail, selected, each.index, index))
      == kept.sum(each => room_ahead(labels, rail, selected, each, index))
  } by {
    same_room_ahead(labels, rail, selected, kept, placed, index)
  }

  permutation_sum(indexes_in(placed), kept, index => room_for(labels, rail, index))
}

proof fn spaced_labels_never_collide(
  labels: [Label],
  rail: Rail,
  placed: [Placement],
  from: Int,
  to: Int,
) {
  require are_spaced(labels, rail, placed, from, to)
  claim nothing_collides(placed)
}

proof fn has_no_repeats(indexes: [Size]) {
  require every index: Size { indexes.count_of(index) <= 1 }
  claim every b in 0..indexes.size {
    every a in 0..b { indexes[a] != indexes[b] }
  }
}
