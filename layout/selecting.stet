// Places the selected labels first, and then settles the rest between them. A drag is a selection
// of one label, which aims for the pointer.

part of labelrail

// What a selected label's anchor tries to reach.
type Aim = own_target | pointer(Position)

// The labels to favor, first choice first, and how far they may push the rest off the rail.
type Selection { indexes: [Size], aim: Aim, overhang: Overhang }

fn Aim.offset_from_target(self, label: Label) -> Int {
  match self {
    :own_target => 0
    :pointer(pointer) => pointer - label.target
  }
}

// This is inline so that its callers' claims needn't be repeated here.
inline fn lay_out_selection(labels: [Label], rail: Rail, selection: Selection) -> Layout {
  proved require every index in selection.indexes { index < labels.size }

  choice = choose(labels, rail, selection.indexes, rail.length + rail.gap)
  spec kept = choice.kept
  placed = arrange_selected(labels, choice.kept, rail, selection)

  spec overhang = selection.overhang
  proof no_layout_needs_less_room(labels, rail)
  proof room_adds_up(labels, rail, labels.size)
  proof placing_keeps_the_room(labels, rail, selection.indexes, kept, placed)
  proof spaced_labels_never_collide(
    labels,
    rail,
    placed,
    -overhang.before,
    rail.length + overhang.after,
  )
  proof rest_overhang_and_move_least(labels, rail, placed, selection.indexes, overhang)
  Layout { placed, dropped: choice.dropped.sorted() }
}

// A label's turn is where the selection first names it. The rest all share the last turn.
type Turns { by_index: List<Size>, last: Size }

fn Turns.new(labels: [Label], selected: [Size]) -> Turns {
  proved require every index in selected { index < labels.size }
  claim result.are_of(labels, selected)

  var by_index = List.filled(labels.size, Size(selected.size))
  for turn, index in reverse selected {
    invariant every each in 0..labels.size {
      turn_of(selected, each) < turn or by_index[each] == turn_of(selected, each)
    }

    by_index[index] = turn
  }

  Turns { by_index, last: selected.size }
}

spec fn Turns.are_of(self, labels: [Label], selected: [Size]) -> Bool {
  @last == selected.size
    and @by_index.size == labels.size
    and every index in 0..labels.size { @by_index[index] == turn_of(selected, index) }
}

// No claim may call this, since its index has a guard. Such a claim would only hold if the call
// returned, which is no use to a program that has to prove that nothing here panics.
fn Turns.is_selected(self, index: Size) -> Bool {
  proved require index < @by_index.size

  @by_index[index] < @last
}

// Like `arrange`, on the whole rail and with a selection.
fn arrange_selected(
  labels: [Label],
  take indexes: List<Size>,
  rail: Rail,
  selection: Selection,
) -> List<Placement> {
  spec selected = selection.indexes
  spec overhang = selection.overhang
  proved require every index in indexes { index < labels.size }
  proved require every index: Size { indexes.count_of(index) <= 1 }
  proved require indexes.sum(index => room_for(labels, rail, index)) <= rail.length + rail.gap
  proved require every index in selected { index < labels.size }
  claim is_permutation(indexes_in(result), indexes)
  claim are_spaced(labels, rail, result, -overhang.before, rail.length + overhang.after)
  claim selected_are_on_rail(rail, result, selected)
  claim selected_are_nearest(labels, rail, result, selection)
  claim overhangs_are_packed(rail, result, selected)
  claim is_rest_settled(labels, rail, result, selected)
  claim keep_list_order(labels, result, none)
  claim if selected.is_empty() {
    result == settle_between(labels, in_rail_order(labels, indexes), rail, none, none)
  }

  order = in_rail_order(labels, indexes)
  turns = Turns(labels, selection.indexes)
  pinned = pin_selected(labels, order, rail, selection, turns)
  proof stopped_are_nearest(labels, rail, selection, pinned)
  placed = settle_rest(labels, order, rail, turns, pinned, selection.indexes, selection.overhang)
  proof selected_stay_nearest(labels, rail, selection, pinned, placed)
  placed
}

// Places labels that are in order and are known to fit, with each selected one as near its aim
// as the earlier ones allow. The rest only keep their room, and still have to be settled.
fn pin_selected(
  labels: [Label],
  order: [Size],
  rail: Rail,
  selection: Selection,
  turns: Turns,
) -> List<Placement> {
  spec selected = selection.indexes
  proved require every index in order { index < labels.size }, turns.are_of(labels, selected)
  proved require every at in 1..order.size { comes_before(labels, order[at - 1], order[at]) }
  proved require order.sum(index => room_for(labels, rail, index)) <= rail.length + rail.gap
  claim indexes_in(result) == order
  claim are_spaced(
    labels,
    rail,
    result,
    -selection.overhang.before,
    rail.length + selection.overhang.after,
  )
  claim selected_are_on_rail(rail, result, selected)
  claim every at, each in result {
    if is_selected(selected, each.index) { is_stopped(labels, rail, selection, result, at) }
  }

  packing = pack(labels, order, rail)
  wishes = wishes_of(labels, order, packing.wanted, selection.aim, turns)

  // The labels can shift past an end until the overhang is used up, or a selected one gets there.
  overhang = selection.overhang
  var low = -overhang.before, high = rail.length + rail.gap + overhang.after - packing.size
  if order.find_where(index => turns.is_selected(index)) is some(first) {
    low = max(low, -packing.starts[first])
  }

  if order.find_last_where(index => turns.is_selected(index)) is some(last) {
    high = min(high, rail.length - labels[order[last]].size - packing.starts[last])
  }

  prove every b in 0..order.size {
    every a in 0..b {
      packing.starts[a] + room_for(labels, rail, order[a]) <= packing.starts[b]
    }
  }

  prove every at, index in order {
    if is_selected(selected, index) {
      0 <= packing.starts[at] + low
        and packing.starts[at] + high + size_of(labels, index) <= rail.length
    }
  }

  shifts = pinning.fit(wishes, low, high)
  pinned = place_shifted(labels, order, rail, packing.starts, shifts)

  // These are the labels that set the two limits.
  spec lowest = if low == -overhang.before {
    0
  } else {
    order.find_where(index => is_selected(selected, index)) else 0
  }

  spec highest = if high == rail.length + rail.gap + overhang.after - packing.size {
    order.size - 1
  } else {
    order.find_last_where(index => is_selected(selected, index)) else 0
  }

  prove every at, each in pinned {
    if is_selected(selected, each.index) { is_stopped(labels, rail, selection, pinned, at) }
  } by {
    shift_is_stopped(
      labels, rail, selection, pinned, packing.starts, wishes, shifts, low, high, lowest, at,
      highest,
    )
  }

  pinned
}

// The shift that would bring each selected label to its aim, and each other one to its target.
fn wishes_of(
  labels: [Label],
  order: [Size],
  wanted: [pooling.Point],
  aim: Aim,
  turns: Turns,
) -> List<pinning.Wish> {
  proved require wanted.size == order.size, turns.by_index.size == labels.size
  proved require every at, index in order {
    index < labels.size
      and (wanted[at].value + aim_of(labels, aim, index) - target_of(labels, index)).abs()
        <= pooling.max_value
  }

  claim result.size == order.size and every at, index in order {
    offset = aim_of(labels, aim, index) - target_of(labels, index)
    result[at].turn == turns.by_index[index]
      and result[at].value
        == wanted[at].value + if result[at].turn < turns.last { offset } else { 0 }
  }

  List.filled_by(order.size, at => {
    index = order[at]
    offset = if turns.is_selected(index) { aim.offset_from_target(labels[index]) } else { 0 }
    pinning.Wish { value: wanted[at].value + offset, turn: turns.by_index[index] }
  })
}

// Leaves the selected labels where they're pinned, and settles each run of the others. Only the
// proof uses `selected` and `overhang`.
fn settle_rest(
  labels: [Label],
  order: [Size],
  rail: Rail,
  turns: Turns,
  pinned: [Placement],
  selected: [Size],
  overhang: Overhang,
) -> List<Placement> {
  proved require turns.are_of(labels, selected)
  proved require every at in 1..order.size { comes_before(labels, order[at - 1], order[at]) }
  proved require are_pinned(labels, rail, selected, overhang, order, pinned)
  claim indexes_in(result) == order
  claim follows_pinned(selected, pinned, result)
  claim are_spaced(labels, rail, result, -overhang.before, rail.length + overhang.after)
  claim overhangs_are_packed(rail, result, selected)
  claim is_rest_settled(labels, rail, result, selected)
  claim if selected.is_empty() { result == settle_between(labels, order, rail, none, none) }

  var placed = List<Placement>()
  for at, pin in pinned {
    // What's placed so far ends at the last selected label, so the next run starts there.
    invariant is_done_before(labels, rail, selected, overhang, pinned, placed, at)
    invariant is_packed_before(rail, placed, selected)
      and is_rest_settled(labels, rail, placed, selected)

    if not turns.is_selected(pin.index) { continue }
    proof run_has_room(labels, rail, selected, overhang, order, pinned, placed, at)
    run = settle_between(labels, order[placed.size..at], rail, placed.last(), pin)
    proof run_and_pin_join(labels, rail, selected, overhang, order, pinned, placed, run, at)
    proof run_and_pin_are_settled(labels, rail, selected, placed, run, pin)
    placed.append(run)
    placed.push(pin)
  }

  proof run_has_room(labels, rail, selected, overhang, order, pinned, placed, order.size)
  run = settle_between(labels, order[placed.size..], rail, placed.last(), none)
  proof last_run_joins(labels, rail, selected, overhang, order, pinned, placed, run)
  proof last_run_is_settled(labels, rail, selected, placed, run)
  placed.append(run)
  placed
}

// Settles a run of unselected labels between two selected ones, where none stands for the rail's
// end. A run that doesn't fit before an end gets just its own room, which packs it tightly.
fn settle_between(
  labels: [Label],
  run: [Size],
  rail: Rail,
  previous: Placement?,
  next: Placement?,
) -> List<Placement> {
  spec needed = run.sum(index => room_for(labels, rail, index))
  proved require every index in run { index < labels.size }
  proved require every at in 1..run.size { comes_before(labels, run[at - 1], run[at]) }
  proved require needed <= rail.length + rail.gap
  proved require if previous is some(pin) { 0 <= pin.end <= pooling.max_value - rail.gap - needed }
  proved require if next is some(pin) { 0 <= pin.start <= rail.length }
  claim indexes_in(result) == run
  claim is_run_between(labels, rail, result, previous, next)
  claim if previous is none and next is none {
    result == settle(labels, run, rail, Stretch { from: 0, to: rail.length + rail.gap })
  }

  room = run.sum(index => rail.footprint(labels[index]))
  limit = next?.start else (rail.length + rail.gap)
  from = if previous is some(pin) { pin.end + rail.gap } else { min(0, limit - room) }
  settle(labels, run, rail, Stretch { from, to: max(limit, from + room) })
}
