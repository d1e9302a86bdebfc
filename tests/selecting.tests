// Checks `spread_selected` and `spread_dragged` against the model.

import labelrail { Anchor, Label, Layout, Overhang, Position, Rail }
import ./crowds { Crowd, HugeCrowd, ShortLength, SmallGap, SmallOverhang, Target, TiedCrowd, limit }
import ./model { Favoring, Question }

// Picks are taken modulo the number of labels, so they often repeat.
type Picks = List<u8> where it.size <= 6

test "selecting on a crowded rail keeps every rule" (
  crowd: Crowd,
  length: ShortLength,
  gap: SmallGap,
  anchor: Anchor,
  picks: Picks,
  before: SmallOverhang,
  after: SmallOverhang,
) {
  labels = crowds.small_labels(crowd)
  check_selections(labels, Rail { length, gap, anchor }, picks, Overhang { before, after })
}

test "selecting among labels that want the same few spots keeps every rule" (
  crowd: TiedCrowd,
  gap: SmallGap,
  anchor: Anchor,
  picks: Picks,
  before: SmallOverhang,
  after: SmallOverhang,
) {
  labels = crowds.tied_labels(crowd, 26)
  check_selections(labels, Rail { length: 80, gap, anchor }, picks, Overhang { before, after })
}

test "selecting among huge labels is exact" (
  crowd: HugeCrowd,
  gap: SmallGap,
  anchor: Anchor,
  picks: Picks,
  overhang: Overhang,
) {
  rail = Rail { length: limit, gap: gap * (limit / 100), anchor }
  check_selections(crowds.huge_labels(crowd), rail, picks, overhang)
}

test "dragging on a crowded rail keeps every rule" (
  crowd: Crowd,
  length: ShortLength,
  gap: SmallGap,
  anchor: Anchor,
  pointer: Target,
  before: SmallOverhang,
  after: SmallOverhang,
) {
  labels = crowds.small_labels(crowd)
  check_drags(labels, Rail { length, gap, anchor }, pointer, Overhang { before, after })
}

test "dragging among labels that want the same few spots keeps every rule" (
  crowd: TiedCrowd,
  gap: SmallGap,
  anchor: Anchor,
  pointer: Target,
  before: SmallOverhang,
  after: SmallOverhang,
) {
  labels = crowds.tied_labels(crowd, 26)
  check_drags(labels, Rail { length: 80, gap, anchor }, pointer, Overhang { before, after })
}

test "dragging among huge labels is exact" (
  crowd: HugeCrowd,
  gap: SmallGap,
  anchor: Anchor,
  pointer: Position,
  overhang: Overhang,
) {
  rail = Rail { length: limit, gap: gap * (limit / 100), anchor }
  check_drags(crowds.huge_labels(crowd), rail, pointer, overhang)
}

// Tries the first few picks, for every few, with and without the overhang.
fn check_selections(labels: [Label], rail: Rail, picks: [u8], overhang: Overhang) {
  all = if labels.is_empty() {
    List<Size>()
  } else {
    picks.map(pick => Size(Int(pick) % labels.size))
  }

  for count in 0..=all.size {
    for allowed in [Overhang {}, overhang] {
      check_selection(labels, rail, all[..count], allowed)
      check_next_choices(labels, rail, all[..count], allowed)
    }
  }
}

fn check_selection(labels: [Label], rail: Rail, selected: [Size], overhang: Overhang) {
  layout = labelrail.spread_selected(labels, rail, selected, overhang)
  question = Question { labels, rail, held: none }
  aims = selected.map(index => labels[index].target)
  Favoring { question, selected, aims, overhang }.check_layout(layout)

  shown = layout.placed.map(placement => placement.index)
  plain = labelrail.spread(labels, rail)
  if selected.all(index => not plain.dropped.has(index)) {
    expect shown == plain.placed.map(placement => placement.index)
  }

  if selected.is_empty() { expect layout == plain }

  // A selected label that's dropped has no further effect.
  surviving = selected.filter(index => shown.has(index))
  expect layout == labelrail.spread_selected(labels, rail, surviving, overhang)
}

// Adds each label to the selection, to see when that moves an earlier choice.
fn check_next_choices(labels: [Label], rail: Rail, selected: [Size], overhang: Overhang) {
  before = labelrail.spread_selected(labels, rail, selected, overhang)
  for added, _ in labels {
    after = labelrail.spread_selected(labels, rail, selected + [added], overhang)
    stay_put = before.placed.all(each => not selected.has(each.index) or after.placed.has(each))
    if before.placed.first_where(each => each.index == added) is some(was) {
      expect stay_put == (0 <= was.start and was.end <= rail.length)
    } else if after.dropped.has(added) {
      expect after == before
    }
  }
}

// Drags each label to the pointer and to its own target, with and without the overhang.
fn check_drags(labels: [Label], rail: Rail, pointer: Position, overhang: Overhang) {
  question = Question { labels, rail, held: none }
  for dragged, label in labels {
    for allowed in [Overhang {}, overhang] {
      layout = labelrail.spread_dragged(labels, rail, dragged, pointer, allowed)
      favoring = Favoring { question, selected: [dragged], aims: [pointer], overhang: allowed }
      favoring.check_layout(layout)
      if label.size > rail.length { expect layout == labelrail.spread(labels, rail) }
      expect labelrail.spread_dragged(labels, rail, dragged, label.target, allowed)
        == labelrail.spread_selected(labels, rail, [dragged], allowed)

      // Moving its target to the pointer gives the same places, unless that changes the order.
      var moved = copy labels
      moved[dragged].target = pointer
      by_hand = labelrail.spread_selected(moved, rail, [dragged], allowed)
      expect layout.dropped == by_hand.dropped
      if layout.placed.map(each => each.index) == by_hand.placed.map(each => each.index) {
        expect layout.placed.map(each => each.start) == by_hand.placed.map(each => each.start)
      }
    }
  }
}

fn Favoring.check_layout(self, layout: Layout) {
  labels = @question.labels
  shown = layout.placed.map(placement => placement.index)
  expect shown == @shown()
  expect layout.dropped == @question.all_indexes().filter(index => not shown.has(index))
  expect layout.placed.map(placement => placement.start) == @starts(shown)
  for placement in layout.placed {
    expect placement.end == placement.start + labels[placement.index].size
    expect placement.connector.from == labels[placement.index].target
    expect placement.connector.to == placement.start + @question.anchor_offset(placement.index)
  }
}
