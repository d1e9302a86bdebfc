// Finds the best places for labels that are in order, and are known to fit.

part of labelrail

// Picture the labels packed tightly from 0, and then each shifted forward. They keep their order
// and their gaps exactly when no label is shifted less than the one before it. So the best shifts
// are the closest fit that never falls to the shifts that the labels want, and labels that share
// one are a block.
fn settle(labels: [Label], order: [Size], rail: Rail, stretch: Stretch) -> List<Placement> {
  proved require every index in order { index < labels.size }
  proved require every at in 1..order.size { comes_before(labels, order[at - 1], order[at]) }
  proved require -pooling.max_value <= stretch.from, stretch.to <= pooling.max_value
  proved require order.sum(index => room_for(labels, rail, index)) <= rail.length + rail.gap
  proved require order.sum(index => room_for(labels, rail, index)) <= stretch.to - stretch.from
  claim result.map(each => each.index) == order
  claim are_spaced(labels, rail, result, stretch.from, stretch.to - rail.gap)
  claim is_settled(labels, rail, result, stretch.from, stretch.to - rail.gap)

  packing = pack(labels, order, rail)
  high = stretch.to - packing.size
  shifts = pooling.fit(packing.wanted, stretch.from, high)
  placed = place_shifted(labels, order, rail, packing.starts, shifts)

  spec end = stretch.to - rail.gap
  prove stand_for(labels, rail, placed, packing.wanted, shifts)
  prove are_packed(rail, placed, shifts, high, end)
  prove every rival: Rival {
    if rival.is_spaced(rail, placed, stretch.from, end) { rival.is_beaten(labels, rail, placed) }
  } by {
    rival_is_no_better(labels, rail, placed, packing.wanted, shifts, stretch.from, high, end, rival)
  }

  placed
}

// Labels packed tightly from 0. `wanted` has the shift that would bring each to its target, and
// `size` includes a gap after the last.
type Packing { starts: List<Int>, wanted: List<pooling.Point>, size: Int }

fn pack(labels: [Label], order: [Size], rail: Rail) -> Packing {
  proved require every index in order { index < labels.size }
  proved require order.sum(index => room_for(labels, rail, index)) <= rail.length + rail.gap

  var wanted = List<pooling.Point>(), packed_starts = List<Int>(), packed_size = 0
  for done, index in order {
    invariant wanted.size == done and packed_starts.size == done
    invariant packed_size == order[..done].sum(each => room_for(labels, rail, each))
    invariant every at in 0..done {
      0 <= packed_starts[at]
        and packed_starts[at] + room_for(labels, rail, order[at]) <= packed_size
    }

    invariant done == 0 or packed_starts[0] == 0
    invariant every at in 0..done {
      wanted[at].weight == labels[order[at]].importance
        and wanted[at].value == rail.ideal_start(labels[order[at]]) - packed_starts[at]
    }

    invariant every at in 1..done {
      packed_starts[at] == packed_starts[at - 1] + room_for(labels, rail, order[at - 1])
    }

    invariant packed_size
      == if done == 0 {
        0
      } else {
        packed_starts[done - 1] + room_for(labels, rail, order[done - 1])
      }

    label = labels[index]
    wanted_shift = rail.ideal_start(label) - packed_size
    wanted.push(pooling.Point { value: wanted_shift, weight: label.importance })
    packed_starts.push(packed_size)
    packed_size += rail.footprint(label)
  }

  Packing { starts: packed_starts, wanted, size: packed_size }
}

fn place_shifted(
  labels: [Label],
  order: [Size],
  rail: Rail,
  packed_starts: [Int],
  shifts: [pooling.Value],
) -> List<Placement> {
  var placed = List<Placement>()
  for at, index in order {
    invariant placed.size == at
    invariant every done in 0..at {
      placed[done].index == order[done]
        and placed[done].start == packed_starts[done] + shifts[done]
        and is_true_to_label(labels, rail, placed[done])
    }

    placed.push(rail.place(labels[index], index, packed_starts[at] + shifts[at]))
  }

  placed
}
