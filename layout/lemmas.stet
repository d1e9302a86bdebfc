// Facts that the proofs of the package's claims rely on.

part of labelrail

proof fn room_for_all(labels: [Label], rail: Rail, indexes: [Size], count: Int) {
  require 0 <= count <= labels.size, indexes.size == labels.size
  require every at in 0..indexes.size { indexes[at] == at }
  decreases count
  claim indexes[..count].sum(index => room_for(labels, rail, index))
    == labels[..count].sum(label => label.size) + count * rail.gap

  if count > 0 { room_for_all(labels, rail, indexes, count - 1) }
}

proof fn same_room_ahead(
  labels: [Label],
  rail: Rail,
  kept: [Size],
  placed: [Placement],
  dropped: Int,
) {
  require is_permutation(placed.map(each => each.index), kept)
  claim placed.sum(each => room_ahead(labels, rail, each.index, dropped))
    == kept.sum(each => room_ahead(labels, rail, each, dropped))

  permutation_sum(
    placed.map(each => each.index),
    kept,
    each => room_ahead(labels, rail, each, dropped),
  )
}
