// Checks whole layouts against the spec's words, using nothing of the package's but its calls.

import labelrail { Anchor, Label, Layout, Overhang, Position, Rail }
import ./crowds {
  Crowd, HugeCrowd, ShortLength, SmallGap, SmallOverhang, SmallSize, Target, TiedCrowd,
  WeightedCrowd, limit,
}

test "a crowded rail keeps every rule" (
  crowd: Crowd,
  length: ShortLength,
  gap: SmallGap,
  anchor: Anchor,
) {
  labels = crowds.small_labels(crowd)
  rail = Rail { length, gap, anchor }
  for question in questions(labels, rail) {
    if question.checked_layout() is some(layout) { question.check_movement(layout) }
  }
}

test "labels that want the same few spots keep every rule" (
  crowd: TiedCrowd,
  length: ShortLength,
  gap: SmallGap,
  anchor: Anchor,
) {
  labels = crowds.tied_labels(crowd, 13)
  for question in questions(labels, Rail { length, gap, anchor }) { _ = question.checked_layout() }
}

// The spec orders labels by their targets alone, so this takes no rule for ties from the package.
test "no order of equal targets could show more labels of one size" (
  crowd: TiedCrowd,
  size: SmallSize,
  length: ShortLength,
  gap: SmallGap,
  anchor: Anchor,
) {
  labels = crowds.tied_labels(crowd, 13).map(label => Label { ..label, size })
  for question in questions(labels, Rail { length, gap, anchor }) {
    layout = question.checked_layout() else continue
    for chosen in 0..(1 << labels.size) {
      // The chosen labels go ahead of any with the same target, and the rest behind a held one.
      for dropped in layout.dropped {
        order = (layout.placed.map(placement => placement.index) + [dropped]).sorted_by(index => {
          (labels[index].target, (chosen >> index) % 2 == 0, question.held != index)
        })

        expect not question.fits_in_order(order)
      }
    }
  }
}

// Floats are too coarse for numbers this large, so only the search in whole units checks them.
test "numbers of any size keep the exact rules" (labels: List<Label>, rail: Rail) {
  for question in questions(labels, rail) { _ = question.checked_layout() }
}

test "a crowd at the far end of the longest rail is placed to the unit" (
  crowd: WeightedCrowd,
  gap: SmallGap,
  anchor: Anchor,
) {
  labels = crowds.far_labels(crowd)
  for question in questions(labels, Rail { length: limit, gap, anchor }) {
    _ = question.checked_layout()
  }
}

test "huge labels that pull from both ends of the range are placed to the unit" (
  crowd: HugeCrowd,
  gap: SmallGap,
  anchor: Anchor,
) {
  labels = crowds.huge_labels(crowd)
  for question in questions(labels, Rail { length: limit, gap: gap * (limit / 100), anchor }) {
    _ = question.checked_layout()
  }
}

data Question { labels: List<Label>, rail: Rail, held: Size? }

// The same labels with none held, and then with each held in turn.
fn questions(labels: [Label], rail: Rail) -> List<Question> {
  var all: List<Question> = [Question { labels, rail, held: none }]
  for held in 0..labels.size { all.push(Question { labels, rail, held }) }
  all
}

// Returns none if the hold was rightly refused.
fn Question.checked_layout(self) -> Layout? {
  layout = match @held {
    none => labelrail.spread(@labels, @rail)
    some(held) => labelrail.spread_around(@labels, @rail, held) catch _ {
      expect not @can_fit([held])
      return none
    }
  }

  @check_places(layout)
  @check_drops(layout)
  if layout.placed.size <= most_to_search { @check_starts(layout) }
  layout
}

fn Question.check_places(self, layout: Layout) {
  shown = layout.placed.map(placement => placement.index)
  expect shown == @orders_that_fit(shown).first()

  for at, placement in layout.placed {
    label = @labels[placement.index]
    expect 0 <= placement.start and placement.end <= @rail.length
    expect placement.end - placement.start == label.size
    expect placement.connector.from == label.target
    expect placement.connector.to == placement.start + @anchor_offset(placement.index)
    if at > 0 {
      expect placement.start - layout.placed[at - 1].end >= @rail.gap
    }

    if @held == placement.index { expect placement.connector.to == label.target }
  }
}

fn Question.check_drops(self, layout: Layout) {
  shown = layout.placed.map(placement => placement.index)
  expect (shown + layout.dropped).sorted() == List.filled_by(@labels.size, index => Size(index))
  expect layout.dropped.is_sorted()
  expect layout.dropped.is_empty() == @can_fit(shown + layout.dropped)

  for dropped in layout.dropped {
    expect @held != dropped

    // It wouldn't fit even if all the lesser labels made way for it.
    rank = (-@labels[dropped].importance, dropped)
    betters = shown.filter(index => @held == index or (-@labels[index].importance, index) < rank)
    expect not @can_fit(betters + [dropped])
  }
}

fn Question.can_fit(self, indexes: [Size]) -> Bool { not @orders_that_fit(indexes).is_empty() }

// Tries a held label in every place that keeps the targets in order. Those that are nearest to its
// place in the list come first.
fn Question.orders_that_fit(self, indexes: [Size]) -> List<List<Size>> {
  listed = @in_rail_order(indexes)
  var orders: List<List<Size>> = [listed]
  if listed.find_where(index => @held == index) is some(home) {
    for at in List.filled_by(listed.size, at => at).sorted_by(at => (at - home).abs()) {
      var order = copy listed
      order.insert(at, order.remove(home))
      if order.map(index => @labels[index].target).is_sorted() { orders.push(order) }
    }
  }

  orders.filter(order => @fits_in_order(order))
}

// Puts each label as early as it can go, and sees whether any is forced out of bounds.
fn Question.fits_in_order(self, order: [Size]) -> Bool {
  var earliest = 0
  for index in order {
    start = if @held == index { @wanted_start(index) } else { earliest }
    end = start + @labels[index].size
    if start < earliest or end > @rail.length { return false }
    earliest = end + @rail.gap
  }

  true
}

// The search takes twice as long for each label. Every crowd in this file is within this limit.
const most_to_search = 9

fn Question.check_starts(self, layout: Layout) {
  shown = layout.placed.map(placement => placement.index)
  expect @best_whole_starts(shown, 0, @rail.length)
    == layout.placed.map(placement => placement.start)
}

// Tries every choice of which neighbors touch, in exact arithmetic. This is the cheapest of those
// in whole units within from..to, and of equally cheap ones, the furthest along the rail.
fn Question.best_whole_starts(self, shown: [Size], from: Int, to: Int) -> List<Int>? {
  var candidates = List<List<Int>>()
  for touching in 0..(1 << max(shown.size - 1, 0)) {
    var starts = List<Int>()
    for at in 0..shown.size {
      if (touching >> at) % 2 == 0 {
        starts.append(@whole_run_starts(shown[starts.size..at + 1], from, to))
      }
    }

    if @is_allowed(shown, starts, from, to) { candidates.push(starts) }
  }

  candidates.min_by(starts => (@cost(shown, starts), -starts.sum()))
}

// The best whole starts for labels that all touch. It compares the costs on each side of their
// mean, so that it has no rule for rounding to share with the package.
fn Question.whole_run_starts(self, run: [Size], from: Int, to: Int) -> List<Int> {
  var offsets = List<Int>(), next = 0, pull = i128(0), weight = 0, fixed_start: Int? = none
  for index in run {
    offsets.push(next)
    if @held == index { fixed_start = @wanted_start(index) - next }
    pull += i128(@labels[index].importance) * (@wanted_start(index) - next)
    weight += @labels[index].importance
    next += @labels[index].size + @rail.gap
  }

  if fixed_start is some(fixed) { return offsets.map(offset => fixed + offset) }

  below = Int(pull.floor_div(weight))
  last_start = to + @rail.gap - next
  earlier = offsets.map(offset => below.clamp(from, last_start) + offset)
  later = offsets.map(offset => (below + 1).clamp(from, last_start) + offset)
  if @cost(run, earlier) < @cost(run, later) { earlier } else { later }
}

fn Question.is_allowed(self, shown: [Size], starts: [Int], from: Int, to: Int) -> Bool {
  var earliest = from
  for at, index in shown {
    end = starts[at] + @labels[index].size
    if starts[at] < earliest or end > to { return false }
    earliest = end + @rail.gap
  }

  true
}

fn Question.cost(self, shown: [Size], starts: [Int]) -> i128 {
  var total = i128(0)
  for at, index in shown {
    movement = i128(starts[at] - @wanted_start(index))
    total += movement * movement * @labels[index].importance
  }

  total
}

const float_error = 1e-9

fn Question.check_movement(self, layout: Layout) {
  best = @best_starts(layout.placed.map(placement => placement.index))
  for at, placement in layout.placed {
    expect F64(placement.start) == (best[at] + 0.5 + float_error).floor()
  }
}

// The unrounded best layout, found by trying every choice of which neighbors touch.
fn Question.best_starts(self, shown: [Size]) -> List<F64> {
  var best = List<F64>(), least_cost = F64.infinity()
  for touching in 0..(1 << shown.size) {
    var starts = List<F64>()
    for at in 0..shown.size {
      touches_next = at + 1 < shown.size and (touching >> at) % 2 == 1
      if not touches_next { starts.append(@run_starts(shown[starts.size..at + 1])) }
    }

    var cost = 0.0, is_spaced = true
    for at, index in shown {
      cost += F64(@labels[index].importance) * (starts[at] - F64(@wanted_start(index))).powi(2)
      end = starts[at] + F64(@labels[index].size + @rail.gap)
      if at + 1 < shown.size and end > starts[at + 1] + float_error { is_spaced = false }
    }

    is_on_rail = shown.is_empty()
      or (starts[0] >= -float_error
        and starts[shown.size - 1] + F64(@labels[shown[shown.size - 1]].size)
          <= F64(@rail.length) + float_error)
    if is_spaced and is_on_rail and cost < least_cost { (best, least_cost) = (starts, cost) }
  }

  best
}

// The best starts for labels that all touch, and so move as one.
fn Question.run_starts(self, run: [Size]) -> List<F64> {
  var offsets = List<Int>(), next = 0, pull = 0, weight = 0, fixed_start: Int? = none
  for index in run {
    offsets.push(next)
    if @held == index { fixed_start = @wanted_start(index) - next }
    pull += @labels[index].importance * (@wanted_start(index) - next)
    weight += @labels[index].importance
    next += @labels[index].size + @rail.gap
  }

  free_start = (F64(pull) / F64(weight)).clamp(0.0, F64(@rail.length + @rail.gap - next))
  start = if fixed_start is some(fixed) { F64(fixed) } else { free_start }
  offsets.map(offset => start + F64(offset))
}

fn Question.in_rail_order(self, indexes: [Size]) -> List<Size> {
  indexes.sorted_by(index => (@labels[index].target, index))
}

fn Question.wanted_start(self, index: Size) -> Int { @labels[index].target - @anchor_offset(index) }

fn Question.anchor_offset(self, index: Size) -> Int {
  if @rail.anchor == :center { @labels[index].size / 2 } else { 0 }
}

// Picks are taken modulo the number of labels, so they often repeat.
type Picks = List<u8> where it.size <= 6

test "selecting on a crowded rail keeps every rule" (
  crowd: Crowd,
  length: ShortLength,
  gap: SmallGap,
  anchor: Anchor,
  picks: Picks,
  before: SmallOverhang,
  after: SmallOverhang,
) {
  labels = crowds.small_labels(crowd)
  check_selections(labels, Rail { length, gap, anchor }, picks, Overhang { before, after })
}

test "selecting among labels that want the same few spots keeps every rule" (
  crowd: TiedCrowd,
  gap: SmallGap,
  anchor: Anchor,
  picks: Picks,
  before: SmallOverhang,
  after: SmallOverhang,
) {
  labels = crowds.tied_labels(crowd, 26)
  check_selections(labels, Rail { length: 80, gap, anchor }, picks, Overhang { before, after })
}

test "selecting among huge labels is exact" (
  crowd: HugeCrowd,
  gap: SmallGap,
  anchor: Anchor,
  picks: Picks,
  overhang: Overhang,
) {
  rail = Rail { length: limit, gap: gap * (limit / 100), anchor }
  check_selections(crowds.huge_labels(crowd), rail, picks, overhang)
}

// Tries the first few picks, for every few, with and without the overhang.
fn check_selections(labels: [Label], rail: Rail, picks: [u8], overhang: Overhang) {
  question = Question { labels, rail, held: none }
  all = if labels.is_empty() {
    List<Size>()
  } else {
    picks.map(pick => Size(Int(pick) % labels.size))
  }

  for count in 0..=all.size {
    for allowed in [Overhang {}, overhang] {
      selecting = Selecting { question, selected: all[..count], overhang: allowed }
      selecting.check()
      selecting.check_next_choices()
    }
  }
}

test "dragging on a crowded rail keeps every rule" (
  crowd: Crowd,
  length: ShortLength,
  gap: SmallGap,
  anchor: Anchor,
  pointer: Target,
  before: SmallOverhang,
  after: SmallOverhang,
) {
  labels = crowds.small_labels(crowd)
  check_drags(labels, Rail { length, gap, anchor }, pointer, Overhang { before, after })
}

test "dragging among labels that want the same few spots keeps every rule" (
  crowd: TiedCrowd,
  gap: SmallGap,
  anchor: Anchor,
  pointer: Target,
  before: SmallOverhang,
  after: SmallOverhang,
) {
  labels = crowds.tied_labels(crowd, 26)
  check_drags(labels, Rail { length: 80, gap, anchor }, pointer, Overhang { before, after })
}

test "dragging among huge labels is exact" (
  crowd: HugeCrowd,
  gap: SmallGap,
  anchor: Anchor,
  pointer: Position,
  overhang: Overhang,
) {
  rail = Rail { length: limit, gap: gap * (limit / 100), anchor }
  check_drags(crowds.huge_labels(crowd), rail, pointer, overhang)
}

// Drags each label to the pointer and to its own target, with and without the overhang.
fn check_drags(labels: [Label], rail: Rail, pointer: Position, overhang: Overhang) {
  question = Question { labels, rail, held: none }
  for dragged, label in labels {
    for allowed in [Overhang {}, overhang] {
      layout = labelrail.spread_dragged(labels, rail, dragged, pointer, allowed)
      Selecting { question, selected: [dragged], overhang: allowed, pointer }.check_layout(layout)
      if label.size > rail.length { expect layout == labelrail.spread(labels, rail) }
      expect labelrail.spread_dragged(labels, rail, dragged, label.target, allowed)
        == labelrail.spread_selected(labels, rail, [dragged], allowed)

      // Moving its target to the pointer gives the same places, unless that changes the order.
      var moved = copy labels
      moved[dragged].target = pointer
      by_hand = labelrail.spread_selected(moved, rail, [dragged], allowed)
      expect layout.dropped == by_hand.dropped
      if layout.placed.map(each => each.index) == by_hand.placed.map(each => each.index) {
        expect layout.placed.map(each => each.start) == by_hand.placed.map(each => each.start)
      }
    }
  }
}

// With a pointer, the one selected label is being dragged.
data Selecting {
  question: Question,
  selected: List<Size>,
  overhang: Overhang,
  pointer: Position? = none,
}

fn Selecting.check_layout(self, layout: Layout) {
  labels = @question.labels
  shown = layout.placed.map(placement => placement.index)
  expect shown == @shown()
  expect layout.dropped == @all_indexes().filter(index => not shown.has(index))
  expect layout.placed.map(placement => placement.start) == @starts(shown)
  for placement in layout.placed {
    expect placement.end == placement.start + labels[placement.index].size
    expect placement.connector.from == labels[placement.index].target
    expect placement.connector.to == placement.start + @question.anchor_offset(placement.index)
  }
}

fn Selecting.check(self) {
  (labels, rail) = (@question.labels, @question.rail)
  layout = labelrail.spread_selected(labels, rail, @selected, @overhang)
  @check_layout(layout)

  shown = layout.placed.map(placement => placement.index)
  plain = labelrail.spread(labels, rail)
  if @selected.all(index => not plain.dropped.has(index)) {
    expect shown == plain.placed.map(placement => placement.index)
  }

  if @selected.is_empty() { expect layout == plain }

  // A selected label that's dropped has no further effect.
  expect layout == labelrail.spread_selected(
    labels,
    rail,
    @selected.filter(index => shown.has(index)),
    @overhang,
  )
}

// Adds each label to the selection, to see when that moves an earlier choice.
fn Selecting.check_next_choices(self) {
  (labels, rail) = (@question.labels, @question.rail)
  before = labelrail.spread_selected(labels, rail, @selected, @overhang)
  for added in @all_indexes() {
    after = labelrail.spread_selected(labels, rail, @selected + [added], @overhang)
    stay_put = before.placed.all(each => not @selected.has(each.index) or after.placed.has(each))
    if before.placed.first_where(each => each.index == added) is some(was) {
      expect stay_put == (0 <= was.start and was.end <= rail.length)
    } else if after.dropped.has(added) {
      expect after == before
    }
  }
}

fn Selecting.all_indexes(self) -> List<Size> {
  List.filled_by(@question.labels.size, index => Size(index))
}

fn Selecting.shown(self) -> List<Size> {
  var shown = List<Size>()
  for index in @selected + @all_indexes().sorted_by(index => -@question.labels[index].importance) {
    if not shown.has(index) and @question.can_fit(shown + [index]) { shown.push(index) }
  }

  @question.in_rail_order(shown)
}

fn Selecting.starts(self, shown: [Size]) -> List<Int> {
  var fixed = Map<Size, Int>()
  for index in @selected {
    if not shown.has(index) or fixed.has(index) { continue }
    (earliest, latest) = @free_range(shown, fixed, index)
    expect earliest <= latest
    aim = @pointer else @question.labels[index].target
    fixed[index] = (aim - @question.anchor_offset(index)).clamp(earliest, latest)
  }

  var starts = List<Int>(), from = 0
  for at, index in shown {
    start = fixed.get(index) else continue
    run = shown[starts.size..at]
    starts.append(@run_starts(run, from, start - @question.rail.gap, start - @room(run)))
    starts.push(start)
    from = start + @room([index])
  }

  starts + @run_starts(shown[starts.size..], from, @question.rail.length, from)
}

// The starts that a label could have, found by putting all the others as early or as late as they
// can go.
fn Selecting.free_range(self, shown: [Size], fixed: Map<Size, Int>, free: Size) -> (Int, Int) {
  rail = @question.rail
  var earliest = -@overhang.before
  for index in shown {
    if @selected.has(index) { earliest = max(earliest, 0) }
    if index == free { break }
    earliest = (fixed.get(index) else earliest) + @room([index])
  }

  var latest = rail.length + @overhang.after + rail.gap
  for index in reverse shown {
    if @selected.has(index) { latest = min(latest, rail.length + rail.gap) }
    latest = fixed.get(index) else (latest - @room([index]))
    if index == free { break }
  }

  (earliest, latest)
}

// The best starts for unselected labels in from..to. If they don't fit, they're packed from
// `packed`.
fn Selecting.run_starts(self, run: [Size], from: Int, to: Int, packed: Int) -> List<Int> {
  if @room(run) - @question.rail.gap > to - from {
    return List.filled_by(run.size, at => packed + @room(run[..at]))
  }

  @question.best_whole_starts(run, from, to) else panic("labels that fit have a layout")
}

fn Selecting.room(self, run: [Size]) -> Int {
  run.sum(index => @question.labels[index].size + @question.rail.gap)
}
