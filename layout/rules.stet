// The terms that the package's claims use. They're never compiled, and call none of its code.

part of labelrail

spec fn target_of(labels: [Label], index: Int) -> Int { labels.get(index)?.target else 0 }
spec fn size_of(labels: [Label], index: Int) -> Int { labels.get(index)?.size else 0 }

// The room that a label needs, with the gap that follows it.
spec fn room_for(labels: [Label], rail: Rail, index: Int) -> Int {
  claim result >= 0

  size_of(labels, index) + rail.gap
}

spec fn room_of(labels: [Label], rail: Rail, placed: [Placement]) -> Int {
  claim result >= 0

  placed.sum(each => room_for(labels, rail, each.index))
}

// How far into a label its anchor is.
spec fn anchor_offset(labels: [Label], rail: Rail, index: Int) -> Int {
  if rail.anchor == :center { size_of(labels, index) / 2 } else { 0 }
}

spec fn comes_before(labels: [Label], a: Int, b: Int) -> Bool {
  target_of(labels, a) < target_of(labels, b)
    or (target_of(labels, a) == target_of(labels, b) and a < b)
}

// It's a real label at its own size, and its connector runs from its target to its anchor.
spec fn is_true_to_label(labels: [Label], rail: Rail, placement: Placement) -> Bool {
  placement.index < labels.size
    and placement.end == placement.start + size_of(labels, placement.index)
    and placement.connector.from == target_of(labels, placement.index)
    and placement.connector.to == placement.start + anchor_offset(labels, rail, placement.index)
}

// They're all in from..to, in the order of their targets and at least a gap apart.
spec fn are_spaced(labels: [Label], rail: Rail, placed: [Placement], from: Int, to: Int) -> Bool {
  (every each in placed { is_true_to_label(labels, rail, each) })
    and (every each in placed { from <= each.start and each.end <= to })
    and every at in 1..placed.size {
      target_of(labels, placed[at - 1].index) <= target_of(labels, placed[at].index)
        and placed[at - 1].end + rail.gap <= placed[at].start
    }
}

// Labels with the same target are in the order of the list, leaving aside a held one.
spec fn keep_list_order(labels: [Label], placed: [Placement], held: Size?) -> Bool {
  every b in 0..placed.size {
    every a in 0..b {
      held == placed[a].index
        or held == placed[b].index
        or comes_before(labels, placed[a].index, placed[b].index)
    }
  }
}

// No label covers any other, and no two connectors cross, whether or not they're neighbors.
spec fn nothing_collides(placed: [Placement]) -> Bool {
  every b in 0..placed.size {
    every a in 0..b { is_clear_of(placed[a], placed[b]) }
  }
}

spec fn is_clear_of(first: Placement, second: Placement) -> Bool {
  first.end <= second.start
    and first.connector.from <= second.connector.from
    and first.connector.to <= second.connector.to
}

spec fn indexes_in(placed: [Placement]) -> [Size] { placed.map(each => each.index) }

spec fn mentions(layout: Layout, index: Size) -> Int {
  indexes_in(layout.placed).count_of(index) + layout.dropped.count_of(index)
}

// Each label is either placed or dropped, once, and there's nothing else in the layout.
spec fn accounts_for_all(labels: [Label], layout: Layout) -> Bool {
  every index: Size {
    mentions(layout, index) == if index < labels.size { 1 } else { 0 }
  }
}

spec fn would_hang_off(labels: [Label], rail: Rail, index: Int) -> Bool {
  start = target_of(labels, index) - anchor_offset(labels, rail, index)
  start < 0 or start + size_of(labels, index) > rail.length
}

// The labels fit end to end, with a gap between each pair of neighbors.
spec fn all_fit(labels: [Label], rail: Rail) -> Bool {
  labels.sum(label => label.size) + (labels.size - 1) * rail.gap <= rail.length
}

// Which side of the held label another is on. Of the labels that share its target, a cut puts those
// at lower indexes before it, and the rest after it.
spec fn goes_before(labels: [Label], index: Int, held: Int, cut: Int) -> Bool {
  target_of(labels, index) < target_of(labels, held)
    or (target_of(labels, index) == target_of(labels, held) and index < cut)
}

// The room that the label at `index` takes from the part of the rail before the held one.
spec fn room_before(labels: [Label], rail: Rail, index: Int, held: Int, cut: Int) -> Int {
  claim result >= 0

  if index != held and goes_before(labels, index, held, cut) {
    room_for(labels, rail, index)
  } else {
    0
  }
}

spec fn room_after(labels: [Label], rail: Rail, index: Int, held: Int, cut: Int) -> Int {
  claim result >= 0

  if index != held and not goes_before(labels, index, held, cut) {
    room_for(labels, rail, index)
  } else {
    0
  }
}

// The terms for holding take Ints, since they're also given `range_list` for all of the labels.
spec fn as_ints(indexes: [Size]) -> [Int] { indexes.map(index => Int(index)) }

// Those on each side of the held label fit between it and that end of the rail, with a gap each.
spec fn fit_around(labels: [Label], rail: Rail, indexes: [Int], held: Int, cut: Int) -> Bool {
  start = target_of(labels, held) - anchor_offset(labels, rail, held)
  end = start + size_of(labels, held)
  indexes.sum(index => room_before(labels, rail, index, held, cut)) <= start
    and indexes.sum(index => room_after(labels, rail, index, held, cut)) <= rail.length - end
}

spec fn can_fit_around(labels: [Label], rail: Rail, indexes: [Int], held: Int) -> Bool {
  any cut in 0..=labels.size { fit_around(labels, rail, indexes, held, cut) }
}

// The held label and another are out of the list's order only if every cut that fits swaps them.
spec fn swaps_only_if_forced(labels: [Label], rail: Rail, placed: [Placement], held: Int) -> Bool {
  every cut in 0..=labels.size {
    if fit_around(labels, rail, as_ints(indexes_in(placed)), held, cut) {
      every b in 0..placed.size {
        every a in 0..b {
          comes_before(labels, placed[a].index, placed[b].index)
            or (placed[b].index == held and goes_before(labels, placed[a].index, held, cut))
            or (placed[a].index == held and not goes_before(labels, placed[b].index, held, cut))
        }
      }
    }
  }
}

// It's a way to show every label: in order, apart, on the rail and with any held one on its target.
// That one may be anywhere among those that share its target.
spec fn shows_all(labels: [Label], rail: Rail, placed: [Placement], held: Size?) -> Bool {
  is_permutation(as_ints(indexes_in(placed)), range_list(0, labels.size))
    and are_spaced(labels, rail, placed, 0, rail.length)
    and keep_list_order(labels, placed, held)
    and every each in placed {
      held != each.index or each.connector.to == each.connector.from
    }
}

// Nothing is dropped if there's any way at all to show every label. This counts no room, so it
// can't share a mistake with the sums that say what fits.
spec fn drops_only_if_forced(labels: [Label], rail: Rail, layout: Layout, held: Size?) -> Bool {
  layout.dropped.is_empty()
    or every other: List<Placement> { not shows_all(labels, rail, other, held) }
}

spec fn importance_of(labels: [Label], index: Int) -> Int {
  claim result >= 0

  labels.get(index)?.importance else 0
}

spec fn matters_more(labels: [Label], a: Int, b: Int) -> Bool {
  importance_of(labels, a) > importance_of(labels, b)
    or (importance_of(labels, a) == importance_of(labels, b) and a < b)
}

// Where the selection first names a label. Those that it doesn't name all come last.
spec fn turn_of(selected: [Size], index: Int) -> Int {
  opaque

  claim 0 <= result <= selected.size
  claim result == selected.size or selected[result] == index
  claim every earlier in 0..result { selected[earlier] != index }

  selected.find_where(each => each == index) else selected.size
}

spec fn is_selected(selected: [Size], index: Int) -> Bool {
  turn_of(selected, index) < selected.size
}

// The order in which room is given out.
spec fn has_priority(labels: [Label], selected: [Size], a: Int, b: Int) -> Bool {
  turn_of(selected, a) < turn_of(selected, b)
    or (turn_of(selected, a) == turn_of(selected, b) and matters_more(labels, a, b))
}

// The room that the label at `index` takes ahead of the one that was dropped.
spec fn room_ahead(labels: [Label], rail: Rail, selected: [Size], index: Int, dropped: Int) -> Int {
  claim result >= 0

  if has_priority(labels, selected, index, dropped) { room_for(labels, rail, index) } else { 0 }
}

// The dropped label wouldn't fit in `length`, even if only those with priority were placed.
spec fn is_crowded_out(
  labels: [Label],
  rail: Rail,
  selected: [Size],
  placed: [Placement],
  dropped: Int,
  length: Int,
) -> Bool {
  placed.sum(each => room_ahead(labels, rail, selected, each.index, dropped))
      + size_of(labels, dropped)
    > length
}

// The same with a held label, wherever that goes among those that share its target.
spec fn is_crowded_out_around(
  labels: [Label],
  rail: Rail,
  shown: [Int],
  dropped: Int,
  held: Int,
) -> Bool {
  betters = shown.filter(index => matters_more(labels, index, dropped))
  not can_fit_around(labels, rail, betters + [dropped], held)
}

// Another way to place the same labels. `starts` goes by their indexes, and is counted in fractions
// of a unit, `parts` to the unit.
spec data Rival { parts: Int, starts: List<Int> }

spec fn Rival.start(self, each: Placement) -> Int { @starts.get(each.index) else 0 }

// It keeps the order and the gaps, within from..to.
spec fn Rival.is_spaced(self, rail: Rail, placed: [Placement], from: Int, to: Int) -> Bool {
  @parts >= 1
    and (every each in placed { @parts * from <= @start(each) })
    and (every each in placed {
      @start(each) + @parts * (each.end - each.start) <= @parts * to
    })
    and every at in 1..placed.size {
      @start(placed[at - 1]) + @parts * (placed[at - 1].end - placed[at - 1].start + rail.gap)
        <= @start(placed[at])
    }
}

// It's on the rail too, and leaves the held label where it is.
spec fn Rival.is_fair(self, rail: Rail, placed: [Placement], held: Size?) -> Bool {
  @is_spaced(rail, placed, 0, rail.length)
    and every each in placed { held != each.index or @start(each) == @parts * each.start }
}

// The rival's start for a label, brought to within half a unit of ours.
spec fn Rival.start_near(self, each: Placement) -> Int {
  ours = @parts * each.start
  max(ours - @parts / 2, min(@start(each), ours + @parts / 2))
}

// The weighted squared movement of a label that starts at start / parts, times parts squared.
spec fn cost(labels: [Label], rail: Rail, index: Int, start: Int, parts: Int) -> Int {
  movement = start + parts * (anchor_offset(labels, rail, index) - target_of(labels, index))
  importance_of(labels, index) * (movement * movement)
}

// In whole units, it has more weighted squared movement than ours, or else it ties and has no label
// further along the rail. That's what rounding a half up comes to, and it leaves each label only
// one place.
spec fn Rival.loses_in_whole_units(self, labels: [Label], rail: Rail, placed: [Placement]) -> Bool {
  ours = placed.sum(each => cost(labels, rail, each.index, each.start, 1))
  theirs = placed.sum(each => cost(labels, rail, each.index, @start(each), 1))
  ours < theirs or (ours == theirs and every each in placed { @start(each) <= each.start })
}

// It gains nothing by being more than half a unit from ours. So only rounding separates ours from
// the best that there is in fractions of a unit.
spec fn Rival.gains_only_by_rounding(
  self,
  labels: [Label],
  rail: Rail,
  placed: [Placement],
) -> Bool {
  placed.sum(each => cost(labels, rail, each.index, @start_near(each), @parts))
    <= placed.sum(each => cost(labels, rail, each.index, @start(each), @parts))
}

// This is what "the labels move least" means for every call. Only the rivals that count differ.
spec fn Rival.does_no_better(self, labels: [Label], rail: Rail, placed: [Placement]) -> Bool {
  @gains_only_by_rounding(labels, rail, placed)
    and (@parts != 1 or @loses_in_whole_units(labels, rail, placed))
}

// No rival does better on the rail, with any held label where it is.
spec fn all_move_least(labels: [Label], rail: Rail, placed: [Placement], held: Size?) -> Bool {
  every rival: Rival {
    if rival.is_fair(rail, placed, held) { rival.does_no_better(labels, rail, placed) }
  }
}

spec fn selected_are_on_rail(rail: Rail, placed: [Placement], selected: [Size]) -> Bool {
  every each in placed {
    if is_selected(selected, each.index) { 0 <= each.start and each.end <= rail.length }
  }
}

// It's in whole units, within the overhangs, and has the selected labels on the rail.
spec fn Rival.is_allowed(
  self,
  rail: Rail,
  placed: [Placement],
  selected: [Size],
  overhang: Overhang,
) -> Bool {
  @parts == 1
    and @is_spaced(rail, placed, -overhang.before, rail.length + overhang.after)
    and every each in placed {
      if is_selected(selected, each.index) {
        0 <= @start(each) and @start(each) + (each.end - each.start) <= rail.length
      }
    }
}

// It leaves the labels that were selected before `turn` where they are.
spec fn Rival.keeps_choices(self, placed: [Placement], selected: [Size], turn: Int) -> Bool {
  every each in placed {
    turn_of(selected, each.index) >= turn or @start(each) == @parts * each.start
  }
}

// Where a selected label's anchor wants to be.
spec fn aim_of(labels: [Label], aim: Aim, index: Int) -> Int {
  match aim {
    :own_target => target_of(labels, index)
    :pointer(pointer) => pointer
  }
}

// It has this label where we do, or else further from its aim.
spec fn Rival.is_no_nearer(self, labels: [Label], rail: Rail, aim: Aim, each: Placement) -> Bool {
  ideal = aim_of(labels, aim, each.index) - anchor_offset(labels, rail, each.index)
  @start(each) == each.start or (@start(each) - ideal).abs() > (each.start - ideal).abs()
}

// A selected label could only be nearer its aim by breaking a rule or moving an earlier choice.
spec fn selected_are_nearest(
  labels: [Label],
  rail: Rail,
  placed: [Placement],
  selection: Selection,
) -> Bool {
  selected = selection.indexes
  every rival: Rival {
    every each in placed {
      if is_selected(selected, each.index)
          and rival.is_allowed(rail, placed, selected, selection.overhang)
          and rival.keeps_choices(placed, selected, turn_of(selected, each.index)) {
        rival.is_no_nearer(labels, rail, selection.aim, each)
      }
    }
  }
}

// Any other place for the dragged label breaks a rule, or has its anchor further from the pointer.
spec fn is_nearest_pointer(
  rail: Rail,
  placed: [Placement],
  dragged: Size,
  pointer: Int,
  overhang: Overhang,
) -> Bool {
  every rival: Rival {
    every each in placed {
      if each.index == dragged and rival.is_allowed(rail, placed, [dragged], overhang) {
        (miss, lead) = (each.connector.to - pointer, rival.start(each) - each.start)
        lead == 0 or (miss + lead).abs() > miss.abs()
      }
    }
  }
}

// The labels in first..=last are exactly the gap apart.
spec fn are_tight(rail: Rail, placed: [Placement], first: Int, last: Int) -> Bool {
  0 <= first <= last < placed.size
    and every at in first + 1..=last { placed[at - 1].end + rail.gap == placed[at].start }
}

// Where the labels begin and end, or the rail does if they're on it.
spec fn lowest_reach(placed: [Placement]) -> Int { min(0, placed.first()?.start else 0) }

spec fn highest_reach(rail: Rail, placed: [Placement]) -> Int {
  max(rail.length, placed.last()?.end else 0)
}

// Labels that pass an end are packed against a selected one, so they wouldn't fit on the rail
// there.
spec fn overhangs_are_packed(rail: Rail, placed: [Placement], selected: [Size]) -> Bool {
  is_packed_before(rail, placed, selected)
    and (highest_reach(rail, placed) == rail.length or any pin in 0..placed.size {
      is_selected(selected, placed[pin].index) and are_tight(rail, placed, pin, placed.size - 1)
    })
}

spec fn is_packed_before(rail: Rail, placed: [Placement], selected: [Size]) -> Bool {
  lowest_reach(placed) == 0 or any pin in 0..placed.size {
    is_selected(selected, placed[pin].index) and are_tight(rail, placed, 0, pin)
  }
}

// No label could hang off the rail any less without moving a selected one.
spec fn overhang_only_if_forced(
  rail: Rail,
  placed: [Placement],
  selected: [Size],
  overhang: Overhang,
) -> Bool {
  every rival: Rival {
    if rival.is_allowed(rail, placed, selected, overhang)
        and rival.keeps_choices(placed, selected, selected.size) {
      every each in placed {
        (each.start >= 0 or rival.start(each) <= each.start)
          and (each.end <= rail.length or rival.start(each) >= each.start)
      }
    }
  }
}

// It leaves every selected label where it is, and passes neither end any further than we do.
spec fn Rival.is_fair_to_selection(
  self,
  rail: Rail,
  placed: [Placement],
  selected: [Size],
) -> Bool {
  @is_spaced(rail, placed, lowest_reach(placed), highest_reach(rail, placed))
    and @keeps_choices(placed, selected, selected.size)
}

// None of those rivals does better.
spec fn rest_move_least(
  labels: [Label],
  rail: Rail,
  placed: [Placement],
  selected: [Size],
) -> Bool {
  every rival: Rival {
    if rival.is_fair_to_selection(rail, placed, selected) {
      rival.does_no_better(labels, rail, placed)
    }
  }
}
