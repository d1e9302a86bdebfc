// Puts labels that are known to fit in order, and finds their best places.

part of labelrail

// Places the labels at `indexes`, which are known to fit in the stretch.
fn arrange(
  labels: [Label],
  take indexes: List<Size>,
  rail: Rail,
  stretch: Stretch,
) -> List<Placement> {
  proved require every index in indexes { index < labels.size }
  proved require every index: Size { indexes.count_of(index) <= 1 }
  proved require 0 <= stretch.from <= stretch.to <= rail.length + rail.gap
  proved require indexes.sum(index => room_for(labels, rail, index)) <= stretch.to - stretch.from
  claim is_permutation(indexes_in(result), indexes)
  claim every each in result { indexes.has(each.index) }
  claim are_spaced(labels, rail, result, stretch.from, stretch.to - rail.gap)
  claim keep_list_order(labels, result, none)
  claim is_settled(labels, rail, result, stretch.from, stretch.to - rail.gap)

  settle(labels, in_rail_order(labels, indexes), rail, stretch)
}

fn in_rail_order(labels: [Label], take indexes: List<Size>) -> List<Size> {
  proved require every index in indexes { index < labels.size }
  proved require every index: Size { indexes.count_of(index) <= 1 }
  claim is_permutation(result, indexes)
  claim every index in result { index < labels.size }
  claim every b in 0..result.size {
    every a in 0..b { comes_before(labels, result[a], result[b]) }
  }

  var order = indexes
  order.sort_with((a, b) => precedes(labels, a, b))
  order
}

// The order along the rail.
fn precedes(labels: [Label], a: Size, b: Size) -> Bool {
  labels[a].target < labels[b].target or (labels[a].target == labels[b].target and a < b)
}

// Picture the labels packed tightly from 0, and then each shifted forward. They keep their order
// and their gaps exactly when no label is shifted less than the one before it. So the best shifts
// are the closest fit that never falls to the shifts that the labels want, and labels that share
// one are a block.
fn settle(labels: [Label], order: [Size], rail: Rail, stretch: Stretch) -> List<Placement> {
  proved require every index in order { index < labels.size }
  proved require every at in 1..order.size { comes_before(labels, order[at - 1], order[at]) }
  proved require -pooling.max_value <= stretch.from, stretch.to <= pooling.max_value
  proved require order.sum(index => room_for(labels, rail, index)) <= rail.length + rail.gap
  proved require order.sum(index => room_for(labels, rail, index)) <= stretch.to - stretch.from
  claim indexes_in(result) == order
  claim are_spaced(labels, rail, result, stretch.from, stretch.to - rail.gap)
  claim is_settled(labels, rail, result, stretch.from, stretch.to - rail.gap)

  packing = pack(labels, order, rail)
  high = stretch.to - packing.size
  shifts = pooling.fit(packing.wanted, stretch.from, high)
  placed = place_shifted(labels, order, rail, packing.starts, shifts)

  spec end = stretch.to - rail.gap
  prove every rival: Rival {
    if rival.is_spaced(rail, placed, stretch.from, end) { rival.is_beaten(labels, rail, placed) }
  } by {
    rival_is_no_better(labels, rail, placed, packing.wanted, shifts, stretch.from, high, end, rival)
  }

  placed
}

// Labels packed tightly from 0. `wanted` has the shift that would bring each to its target, and
// `size` includes a gap after the last.
type Packing { starts: List<Int>, wanted: List<pooling.Point>, size: Int }

fn pack(labels: [Label], order: [Size], rail: Rail) -> Packing {
  proved require every index in order { index < labels.size }
  proved require order.sum(index => room_for(labels, rail, index)) <= rail.length + rail.gap
  claim result.size == order.sum(index => room_for(labels, rail, index))
  claim is_packing_of(labels, rail, order, result.starts, result.wanted, result.size)

  var wanted = List<pooling.Point>(), packed_starts = List<Int>(), packed_size = 0
  for done, index in order {
    invariant packed_size == order[..done].sum(each => room_for(labels, rail, each))
    invariant is_packing_of(labels, rail, order[..done], packed_starts, wanted, packed_size)

    label = labels[index]
    wanted_shift = rail.ideal_start(label) - packed_size
    wanted.push(pooling.Point { value: wanted_shift, weight: label.importance })
    packed_starts.push(packed_size)
    packed_size += rail.footprint(label)
  }

  Packing { starts: packed_starts, wanted, size: packed_size }
}

spec fn is_packing_of(
  labels: [Label],
  rail: Rail,
  order: [Size],
  starts: [Int],
  wanted: [pooling.Point],
  size: Int,
) -> Bool {
  count = order.size
  wanted.size == count
    and starts.size == count
    and (every at in 0..count {
      0 <= starts[at] and starts[at] + room_for(labels, rail, order[at]) <= size
    })
    and (every at in 0..count {
      wanted[at].weight == importance_of(labels, order[at])
        and wanted[at].value + starts[at]
          == target_of(labels, order[at]) - anchor_offset(labels, rail, order[at])
    })
    and (every at in 1..count {
      starts[at] == starts[at - 1] + room_for(labels, rail, order[at - 1])
    })
    and if count == 0 {
      size == 0
    } else {
      starts[0] == 0 and size == starts[count - 1] + room_for(labels, rail, order[count - 1])
    }
}

fn place_shifted(
  labels: [Label],
  order: [Size],
  rail: Rail,
  packed_starts: [Int],
  shifts: [pooling.Value],
) -> List<Placement> {
  proved require packed_starts.size == order.size, shifts.size == order.size
  proved require every index in order { index < labels.size }
  proved require every at in 0..order.size {
    -pooling.max_value <= packed_starts[at] + shifts[at] <= pooling.max_value
  }

  claim result.size == order.size and every at, each in result {
    each.index == order[at]
      and each.start == packed_starts[at] + shifts[at]
      and is_true_to_label(labels, rail, each)
  }

  var placed = List<Placement>()
  for at, index in order {
    placed.push(rail.place(labels[index], index, packed_starts[at] + shifts[at]))
  }

  placed
}
