// Places the selected labels first, and then settles the rest between them.

part of labelrail

// A label's turn is where the selection first names it. The rest all share the last turn.
type Turns { by_index: List<Size>, last: Size }

fn Turns.new(labels: [Label], selected: [Size]) -> Turns {
  proved require every index in selected { index < labels.size }
  claim result.are_of(labels, selected)

  var by_index = List.filled(labels.size, Size(selected.size))
  for turn, index in reverse selected {
    invariant every each in 0..labels.size {
      turn_of(selected, each) < turn or by_index[each] == turn_of(selected, each)
    }

    by_index[index] = turn
  }

  Turns { by_index, last: selected.size }
}

spec fn Turns.are_of(self, labels: [Label], selected: [Size]) -> Bool {
  @last == selected.size
    and @by_index.size == labels.size
    and every index in 0..labels.size { @by_index[index] == turn_of(selected, index) }
}

fn Turns.is_selected(self, index: Size) -> Bool {
  proved require index < @by_index.size

  @by_index[index] < @last
}

// Claims use this in place of `is_selected`, whose index has a guard. A claim that calls that only
// holds if it returns, which is no use to a program that has to prove that nothing here panics.
spec fn Turns.selects(self, index: Int) -> Bool { (@by_index.get(index) else @last) < @last }

// The label's aim has the range of a target.
spec fn aims_in_range(labels: [Label], index: Int, pull: Int) -> Bool {
  -1_000_000_000_000 <= target_of(labels, index) + pull <= 1_000_000_000_000
}

// Like `arrange`, on the whole rail and with a selection. The selected labels aim for `pull` past
// their targets, which is 0 unless one is being dragged.
fn arrange_selected(
  labels: [Label],
  take indexes: List<Size>,
  rail: Rail,
  selected: [Size],
  pull: Int,
  overhang: Overhang,
) -> List<Placement> {
  proved require every index in indexes { index < labels.size }
  proved require every index: Size { indexes.count_of(index) <= 1 }
  proved require indexes.sum(index => room_for(labels, rail, index)) <= rail.length + rail.gap
  proved require every index in selected { index < labels.size }
  proved require every index in selected { aims_in_range(labels, index, pull) }
  claim is_permutation(result.map(each => each.index), indexes)
  claim are_spaced(labels, rail, result, -overhang.before, rail.length + overhang.after)
  claim selected_are_on_rail(rail, result, selected)
  claim selected_are_nearest(labels, rail, result, selected, pull, overhang)
  claim overhangs_are_packed(rail, result, selected)
  claim is_rest_settled(labels, rail, result, selected)
  claim keep_list_order(labels, result, none)
  claim if selected.is_empty() {
    result == settle_between(labels, in_rail_order(labels, indexes), rail, none, none)
  }

  order = in_rail_order(labels, indexes)
  turns = Turns(labels, selected)
  pinned = pin_selected(labels, order, rail, turns, pull, overhang)
  proof stopped_are_nearest(labels, rail, selected, pull, overhang, turns, pinned)
  var placed = List<Placement>()
  for at, pin in pinned {
    // What's placed so far ends at the last selected label, so the next run starts there.
    invariant is_done_before(labels, rail, selected, overhang, pinned, placed, at)
    invariant is_packed_before(rail, placed, selected)
      and is_rest_settled(labels, rail, placed, selected)

    if not turns.is_selected(pin.index) { continue }
    proof run_has_room(labels, rail, selected, overhang, order, pinned, placed, at)
    run = settle_between(labels, order[placed.size..at], rail, placed.last(), pin)
    proof run_and_pin_join(labels, rail, selected, overhang, order, pinned, placed, run, at)
    proof run_and_pin_are_settled(labels, rail, selected, placed, run, pin)
    placed.append(run)
    placed.push(pin)
  }

  proof run_has_room(labels, rail, selected, overhang, order, pinned, placed, order.size)
  run = settle_between(labels, order[placed.size..], rail, placed.last(), none)
  proof last_run_joins(labels, rail, selected, overhang, order, pinned, placed, run)
  proof last_run_is_settled(labels, rail, selected, placed, run)
  placed.append(run)
  proof selected_stay_nearest(labels, rail, selected, pull, overhang, pinned, placed)
  placed
}

// Places labels that are in order and are known to fit, with each selected one as near its aim
// as the earlier ones allow. The rest only keep their room, and still have to be settled.
fn pin_selected(
  labels: [Label],
  order: [Size],
  rail: Rail,
  turns: Turns,
  pull: Int,
  overhang: Overhang,
) -> List<Placement> {
  proved require every index in order { index < labels.size }, turns.by_index.size == labels.size
  proved require every at in 1..order.size { comes_before(labels, order[at - 1], order[at]) }
  proved require order.sum(index => room_for(labels, rail, index)) <= rail.length + rail.gap
  proved require every index in order {
    if turns.selects(index) { aims_in_range(labels, index, pull) }
  }

  claim result.map(each => each.index) == order
  claim are_spaced(labels, rail, result, -overhang.before, rail.length + overhang.after)
  claim every each in result {
    if turns.selects(each.index) { 0 <= each.start and each.end <= rail.length }
  }

  claim every at, each in result {
    if turns.selects(each.index) { is_stopped(labels, rail, turns, pull, overhang, result, at) }
  }

  packing = pack(labels, order, rail)
  wishes = wishes_of(order, packing.wanted, turns, pull)

  // The labels can shift past an end until the overhang is used up, or a selected one gets there.
  var low = -overhang.before, high = rail.length + rail.gap + overhang.after - packing.size
  if order.find_where(index => turns.is_selected(index)) is some(first) {
    low = max(low, -packing.starts[first])
  }

  if order.find_last_where(index => turns.is_selected(index)) is some(last) {
    high = min(high, rail.length - labels[order[last]].size - packing.starts[last])
  }

  prove every b in 0..order.size {
    every a in 0..b {
      packing.starts[a] + room_for(labels, rail, order[a]) <= packing.starts[b]
    }
  }

  prove every at, index in order {
    if turns.selects(index) {
      0 <= packing.starts[at] + low
        and packing.starts[at] + high + size_of(labels, index) <= rail.length
    }
  }

  shifts = pinning.fit(wishes, low, high)
  pinned = place_shifted(labels, order, rail, packing.starts, shifts)

  // These are the labels that set the two limits.
  spec lowest = if low == -overhang.before {
    0
  } else {
    order.find_where(index => turns.selects(index)) else 0
  }

  spec highest = if high == rail.length + rail.gap + overhang.after - packing.size {
    order.size - 1
  } else {
    order.find_last_where(index => turns.selects(index)) else 0
  }

  prove every at, each in pinned {
    if turns.selects(each.index) { is_stopped(labels, rail, turns, pull, overhang, pinned, at) }
  } by {
    shift_is_stopped(
      labels, rail, turns, pull, overhang, pinned, packing.starts, wishes, shifts, low, high,
      lowest, at, highest,
    )
  }

  pinned
}

// The shift that each label wants, with the pull added for a selected one.
fn wishes_of(
  order: [Size],
  wanted: [pooling.Point],
  turns: Turns,
  pull: Int,
) -> List<pinning.Wish> {
  proved require wanted.size == order.size, every index in order { index < turns.by_index.size }
  proved require every at, index in order {
    if turns.selects(index) { (wanted[at].value + pull).abs() <= pooling.max_value }
  }

  claim result.size == order.size and every at, wish in result {
    wish.turn == turns.by_index[order[at]]
      and (wish.turn >= turns.last or wish.value == wanted[at].value + pull)
  }

  List.filled_by(order.size, at => pinning.Wish {
    value: wanted[at].value + if turns.is_selected(order[at]) { pull } else { 0 },
    turn: turns.by_index[order[at]],
  })
}

// Settles a run of unselected labels between two selected ones, where none stands for the rail's
// end. A run that doesn't fit before an end gets just its own room, which packs it tightly.
fn settle_between(
  labels: [Label],
  run: [Size],
  rail: Rail,
  previous: Placement?,
  next: Placement?,
) -> List<Placement> {
  spec needed = run.sum(index => room_for(labels, rail, index))
  proved require every index in run { index < labels.size }
  proved require every at in 1..run.size { comes_before(labels, run[at - 1], run[at]) }
  proved require needed <= rail.length + rail.gap
  proved require if previous is some(pin) { 0 <= pin.end <= pooling.max_value - rail.gap - needed }
  proved require if next is some(pin) { 0 <= pin.start <= rail.length }
  claim result.map(each => each.index) == run
  claim is_run_between(labels, rail, result, previous, next)
  claim if previous is none and next is none {
    result == settle(labels, run, rail, Stretch { from: 0, to: rail.length + rail.gap })
  }

  room = run.sum(index => rail.footprint(labels[index]))
  limit = next?.start else (rail.length + rail.gap)
  from = if previous is some(pin) { pin.end + rail.gap } else { min(0, limit - room) }
  settle(labels, run, rail, Stretch { from, to: max(limit, from + room) })
}
