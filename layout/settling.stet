// Finds the best places for labels that are in order, and are known to fit.

part of labelrail

// Picture the labels packed tightly from 0, and then each shifted forward. They keep their order
// and their gaps exactly when no label is shifted less than the one before it. So the best shifts
// are the closest fit that never falls to the shifts that the labels want, and labels that share
// one are a block.
fn settle(entries: [Entry], rail: Rail, stretch: Stretch) -> List<Placement> {
  var wanted = List<pooling.Point>(), packed_starts = List<Int>(), packed_size = 0
  for entry in entries {
    wanted_shift = rail.ideal_start(entry.label) - packed_size
    wanted.push(pooling.Point { value: wanted_shift, weight: entry.label.importance })
    packed_starts.push(packed_size)
    packed_size += rail.footprint(entry.label)
  }

  shifts = pooling.fit(wanted, stretch.from, stretch.to - packed_size)
  List.filled_by(entries.size, at => rail.place(entries[at], packed_starts[at] + shifts[at]))
}
