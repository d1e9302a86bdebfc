// Finds the best places for labels that are in order, and are known to fit.

part of labelrail

// Picture the labels packed tightly from 0, and then each shifted forward. They keep their order
// and their gaps exactly when no label is shifted less than the one before it. So the best shifts
// are the closest fit that never falls to the shifts that the labels want, and labels that share
// one are a block.
fn settle(labels: [Label], order: [Size], rail: Rail, stretch: Stretch) -> List<Placement> {
  var wanted = List<pooling.Point>(), packed_starts = List<Int>(), packed_size = 0
  for index in order {
    label = labels[index]
    wanted_shift = rail.ideal_start(label) - packed_size
    wanted.push(pooling.Point { value: wanted_shift, weight: label.importance })
    packed_starts.push(packed_size)
    packed_size += rail.footprint(label)
  }

  shifts = pooling.fit(wanted, stretch.from, stretch.to - packed_size)
  List.filled_by(order.size, at => {
    rail.place(labels[order[at]], order[at], packed_starts[at] + shifts[at])
  })
}
