// Checks `spread` and `spread_around` against the model.

import labelrail { Anchor, Label, Layout, Rail }
import ./crowds {
  Crowd, HugeCrowd, ShortLength, SmallGap, SmallSize, TiedCrowd, WeightedCrowd, limit,
}
import ./model { Question, float_error }

test "a crowded rail keeps every rule" (
  crowd: Crowd,
  length: ShortLength,
  gap: SmallGap,
  anchor: Anchor,
) {
  labels = crowds.small_labels(crowd)
  rail = Rail { length, gap, anchor }
  for question in questions(labels, rail) {
    if question.checked_layout() is some(layout) {
      question.check_is_fractional_best_rounded(layout)
    }
  }
}

test "labels that want the same few spots keep every rule" (
  crowd: TiedCrowd,
  length: ShortLength,
  gap: SmallGap,
  anchor: Anchor,
) {
  labels = crowds.tied_labels(crowd, 13)
  for question in questions(labels, Rail { length, gap, anchor }) { _ = question.checked_layout() }
}

// The spec orders labels by their targets alone, so this takes no rule for ties from the package.
test "no order of equal targets could show more labels of one size" (
  crowd: TiedCrowd,
  size: SmallSize,
  length: ShortLength,
  gap: SmallGap,
  anchor: Anchor,
) {
  labels = crowds.tied_labels(crowd, 13).map(label => Label { ..label, size })
  for question in questions(labels, Rail { length, gap, anchor }) {
    layout = question.checked_layout() else continue
    for chosen in 0..(1 << labels.size) {
      // The chosen labels go ahead of any with the same target, and the rest behind a held one.
      for dropped in layout.dropped {
        order = (layout.placed.map(placement => placement.index) + [dropped]).sorted_by(index => {
          (labels[index].target, (chosen >> index) % 2 == 0, question.held != index)
        })

        expect not question.fits_in_order(order)
      }
    }
  }
}

// Floats are too coarse for numbers this large, so only the search in whole units checks them.
test "numbers of any size keep the exact rules" (labels: List<Label>, rail: Rail) {
  for question in questions(labels, rail) { _ = question.checked_layout() }
}

test "a crowd at the far end of the longest rail is placed to the unit" (
  crowd: WeightedCrowd,
  gap: SmallGap,
  anchor: Anchor,
) {
  labels = crowds.far_labels(crowd)
  for question in questions(labels, Rail { length: limit, gap, anchor }) {
    _ = question.checked_layout()
  }
}

test "huge labels that pull from both ends of the range are placed to the unit" (
  crowd: HugeCrowd,
  gap: SmallGap,
  anchor: Anchor,
) {
  labels = crowds.huge_labels(crowd)
  for question in questions(labels, Rail { length: limit, gap: gap * (limit / 100), anchor }) {
    _ = question.checked_layout()
  }
}

// The same labels with none held, and then with each held in turn.
fn questions(labels: [Label], rail: Rail) -> List<Question> {
  var all: List<Question> = [Question { labels, rail, held: none }]
  for held in 0..labels.size { all.push(Question { labels, rail, held }) }
  all
}

// Returns none if the hold was rightly refused.
fn Question.checked_layout(self) -> Layout? {
  layout = match @held {
    none => labelrail.spread(@labels, @rail)
    some(held) => labelrail.spread_around(@labels, @rail, held) catch _ {
      expect not @can_fit([held])
      return none
    }
  }

  @check_places(layout)
  @check_drops(layout)
  if layout.placed.size <= most_to_search { @check_is_best_in_whole_units(layout) }
  layout
}

fn Question.check_places(self, layout: Layout) {
  shown = layout.placed.map(placement => placement.index)
  expect shown == @orders_that_fit(shown).first()

  for at, placement in layout.placed {
    label = @labels[placement.index]
    expect 0 <= placement.start and placement.end <= @rail.length
    expect placement.end - placement.start == label.size
    expect placement.connector.from == label.target
    expect placement.connector.to == placement.start + @anchor_offset(placement.index)
    if at > 0 {
      expect placement.start - layout.placed[at - 1].end >= @rail.gap
    }

    if @held == placement.index { expect placement.connector.to == label.target }
  }
}

fn Question.check_drops(self, layout: Layout) {
  shown = layout.placed.map(placement => placement.index)
  expect (shown + layout.dropped).sorted() == @all_indexes()
  expect layout.dropped.is_sorted()
  expect layout.dropped.is_empty() == @can_fit(shown + layout.dropped)

  for dropped in layout.dropped {
    expect @held != dropped

    // It wouldn't fit even if all the lesser labels made way for it.
    rank = (-@labels[dropped].importance, dropped)
    betters = shown.filter(index => @held == index or (-@labels[index].importance, index) < rank)
    expect not @can_fit(betters + [dropped])
  }
}

// The search takes twice as long for each label. Every crowd is within this limit.
const most_to_search = 9

fn Question.check_is_best_in_whole_units(self, layout: Layout) {
  shown = layout.placed.map(placement => placement.index)
  expect @best_whole_starts(shown, 0, @rail.length)
    == layout.placed.map(placement => placement.start)
}

fn Question.check_is_fractional_best_rounded(self, layout: Layout) {
  best = @best_fractional_starts(layout.placed.map(placement => placement.index))
  for at, placement in layout.placed {
    expect F64(placement.start) == (best[at] + 0.5 + float_error).floor()
  }
}
