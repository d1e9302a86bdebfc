// Places the selected labels first, and then settles the rest between them.

part of labelrail

// A label's turn is where the selection first names it. The rest all share the last turn.
type Turns { by_index: List<Size>, last: Size }

fn Turns.new(labels: [Label], selected: [Size]) -> Turns {
  var by_index = List.filled(labels.size, Size(selected.size))
  for turn, index in reverse selected { by_index[index] = turn }
  Turns { by_index, last: selected.size }
}

fn Turns.is_selected(self, index: Size) -> Bool { @by_index[index] < @last }

// Like `arrange`, on the whole rail and with a selection.
fn arrange_selected(
  labels: [Label],
  take indexes: List<Size>,
  rail: Rail,
  selected: [Size],
  overhang: Overhang,
) -> List<Placement> {
  order = in_rail_order(labels, indexes)
  turns = Turns(labels, selected)
  pinned = pin_selected(labels, order, rail, turns, overhang)
  var placed = List<Placement>()
  for at, pin in pinned {
    if not turns.is_selected(pin.index) { continue }
    placed.append(settle_between(labels, order[placed.size..at], rail, placed.last(), pin))
    placed.push(pin)
  }

  placed.append(settle_between(labels, order[placed.size..], rail, placed.last(), none))
  placed
}

// Places labels that are in order and are known to fit, with each selected one as near its target
// as the earlier ones allow. The rest only keep their room, and still have to be settled.
fn pin_selected(
  labels: [Label],
  order: [Size],
  rail: Rail,
  turns: Turns,
  overhang: Overhang,
) -> List<Placement> {
  packing = pack(labels, order, rail)
  wishes = List.filled_by(order.size, at => pinning.Wish {
    value: packing.wanted[at].value,
    turn: turns.by_index[order[at]],
  })

  // The labels can shift past an end until the overhang is used up, or a selected one gets there.
  var low = -overhang.before, high = rail.length + rail.gap + overhang.after - packing.size
  if order.find_where(index => turns.is_selected(index)) is some(first) {
    low = max(low, -packing.starts[first])
  }

  if order.find_last_where(index => turns.is_selected(index)) is some(last) {
    high = min(high, rail.length - labels[order[last]].size - packing.starts[last])
  }

  place_shifted(labels, order, rail, packing.starts, pinning.fit(wishes, low, high))
}

// Settles a run of unselected labels between two selected ones, where none stands for the rail's
// end. A run that doesn't fit before an end gets just its own room, which packs it tightly.
fn settle_between(
  labels: [Label],
  run: [Size],
  rail: Rail,
  previous: Placement?,
  next: Placement?,
) -> List<Placement> {
  room = run.sum(index => rail.footprint(labels[index]))
  limit = next?.start else (rail.length + rail.gap)
  from = if previous is some(pin) { pin.end + rail.gap } else { min(0, limit - room) }
  settle(labels, run, rail, Stretch { from, to: max(limit, from + room) })
}
