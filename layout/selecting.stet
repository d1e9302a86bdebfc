// Places the selected labels first, and then settles the rest between them.

part of labelrail

// Each label's turn, which is where the selection first names it. Those that it doesn't name all
// have the turn `selected.size`.
fn turns_of(labels: [Label], selected: [Size]) -> List<Size> {
  var turns = List.filled(labels.size, Size(selected.size))
  for turn, index in reverse selected { turns[index] = turn }
  turns
}

// Places labels that are in order and are known to fit, with each selected one as near its target
// as the earlier ones allow. The rest only keep their room, and still have to be settled.
fn pin_selected(labels: [Label], order: [Size], rail: Rail, turns: [Size]) -> List<Placement> {
  packing = pack(labels, order, rail)
  wishes = List.filled_by(order.size, at => pinning.Wish {
    value: packing.wanted[at].value,
    turn: turns[order[at]],
  })

  shifts = pinning.fit(wishes, 0, rail.length + rail.gap - packing.size)
  place_shifted(labels, order, rail, packing.starts, shifts)
}

// Like `arrange`, on the whole rail and with a selection.
fn arrange_selected(
  labels: [Label],
  take indexes: List<Size>,
  rail: Rail,
  selected: [Size],
) -> List<Placement> {
  order = in_rail_order(labels, indexes)
  turns = turns_of(labels, selected)
  pinned = pin_selected(labels, order, rail, turns)
  var placed = List<Placement>()
  for at, pin in pinned {
    if turns[pin.index] == selected.size { continue }
    placed.append(settle_between(labels, order[placed.size..at], rail, placed.last(), pin))
    placed.push(pin)
  }

  placed.append(settle_between(labels, order[placed.size..], rail, placed.last(), none))
  placed
}

// Settles a run of unselected labels between two selected ones, where none stands for the rail's
// end.
fn settle_between(
  labels: [Label],
  run: [Size],
  rail: Rail,
  previous: Placement?,
  next: Placement?,
) -> List<Placement> {
  from = if previous is some(pin) { pin.end + rail.gap } else { 0 }
  to = next?.start else (rail.length + rail.gap)
  settle(labels, run, rail, Stretch { from, to })
}
