// A slow model of the spec's words, which works out layouts by trying the possibilities. It uses
// nothing of the package's but its types.

import labelrail { Label, Overhang, Position, Rail }

pub data Question { labels: List<Label>, rail: Rail, held: Size? }

pub fn Question.all_indexes(self) -> List<Size> {
  List.filled_by(@labels.size, index => Size(index))
}

fn Question.in_rail_order(self, indexes: [Size]) -> List<Size> {
  indexes.sorted_by(index => (@labels[index].target, index))
}

fn Question.wanted_start(self, index: Size) -> Int { @labels[index].target - @anchor_offset(index) }

pub fn Question.anchor_offset(self, index: Size) -> Int {
  if @rail.anchor == :center { @labels[index].size / 2 } else { 0 }
}

pub fn Question.can_fit(self, indexes: [Size]) -> Bool { not @orders_that_fit(indexes).is_empty() }

// Tries a held label in every place that keeps the targets in order. Those that are nearest to its
// place in the list come first.
pub fn Question.orders_that_fit(self, indexes: [Size]) -> List<List<Size>> {
  listed = @in_rail_order(indexes)
  var orders: List<List<Size>> = [listed]
  if listed.find_where(index => @held == index) is some(home) {
    for at in List.filled_by(listed.size, at => at).sorted_by(at => (at - home).abs()) {
      var order = copy listed
      order.insert(at, order.remove(home))
      if order.map(index => @labels[index].target).is_sorted() { orders.push(order) }
    }
  }

  orders.filter(order => @fits_in_order(order))
}

// Puts each label as early as it can go, and sees whether any is forced out of bounds.
pub fn Question.fits_in_order(self, order: [Size]) -> Bool {
  var earliest = 0
  for index in order {
    start = if @held == index { @wanted_start(index) } else { earliest }
    end = start + @labels[index].size
    if start < earliest or end > @rail.length { return false }
    earliest = end + @rail.gap
  }

  true
}

// Labels that all touch, and so move as one. `offsets` are from the first one's start, whose best
// place is total / weight, unless a held label fixes it. `room` includes a gap after the last.
data Block { offsets: List<Int>, room: Int, total: i128, weight: Int, fixed_start: Int? }

fn Question.block_of(self, indexes: [Size]) -> Block {
  var offsets = List<Int>(), room = 0, total = i128(0), weight = 0, fixed_start: Int? = none
  for index in indexes {
    offsets.push(room)
    if @held == index { fixed_start = @wanted_start(index) - room }
    total += i128(@labels[index].importance) * (@wanted_start(index) - room)
    weight += @labels[index].importance
    room += @labels[index].size + @rail.gap
  }

  Block { offsets, room, total, weight, fixed_start }
}

// The cheapest layout in whole units within from..to, and of equally cheap ones, the furthest along
// the rail. It tries every choice of which neighbors touch, and is exact for numbers of any size.
pub fn Question.best_whole_starts(self, shown: [Size], from: Int, to: Int) -> List<Int>? {
  var candidates = List<List<Int>>()
  for touching in 0..(1 << max(shown.size - 1, 0)) {
    var starts = List<Int>()
    for at in 0..shown.size {
      if (touching >> at) % 2 == 0 {
        starts.append(@whole_block_starts(shown[starts.size..at + 1], from, to))
      }
    }

    if @is_allowed(shown, starts, from, to) { candidates.push(starts) }
  }

  candidates.min_by(starts => (@cost(shown, starts), -starts.sum()))
}

// This compares the costs on each side of the block's best place, so that it has no rule for
// rounding to share with the package.
fn Question.whole_block_starts(self, indexes: [Size], from: Int, to: Int) -> List<Int> {
  block = @block_of(indexes)
  if block.fixed_start is some(fixed) { return block.offsets.map(offset => fixed + offset) }

  below = Int(block.total.floor_div(block.weight))
  last_start = to + @rail.gap - block.room
  earlier = block.offsets.map(offset => below.clamp(from, last_start) + offset)
  later = block.offsets.map(offset => (below + 1).clamp(from, last_start) + offset)
  if @cost(indexes, earlier) < @cost(indexes, later) { earlier } else { later }
}

fn Question.is_allowed(self, shown: [Size], starts: [Int], from: Int, to: Int) -> Bool {
  var earliest = from
  for at, index in shown {
    end = starts[at] + @labels[index].size
    if starts[at] < earliest or end > to { return false }
    earliest = end + @rail.gap
  }

  true
}

fn Question.cost(self, shown: [Size], starts: [Int]) -> i128 {
  var total = i128(0)
  for at, index in shown {
    movement = i128(starts[at] - @wanted_start(index))
    total += movement * movement * @labels[index].importance
  }

  total
}

pub const float_error = 1e-9

// The best layout "before rounding", which is what the spec promises, and which the search in whole
// units never sees. It tries the same choices in floats, so it only suits small numbers.
pub fn Question.best_fractional_starts(self, shown: [Size]) -> List<F64> {
  var best = List<F64>(), least_cost = F64.infinity()
  for touching in 0..(1 << shown.size) {
    var starts = List<F64>()
    for at in 0..shown.size {
      touches_next = at + 1 < shown.size and (touching >> at) % 2 == 1
      if not touches_next {
        starts.append(@fractional_block_starts(shown[starts.size..at + 1]))
      }
    }

    var cost = 0.0, is_spaced = true
    for at, index in shown {
      cost += F64(@labels[index].importance) * (starts[at] - F64(@wanted_start(index))).powi(2)
      end = starts[at] + F64(@labels[index].size + @rail.gap)
      if at + 1 < shown.size and end > starts[at + 1] + float_error { is_spaced = false }
    }

    is_on_rail = shown.is_empty()
      or (starts[0] >= -float_error
        and starts[shown.size - 1] + F64(@labels[shown[shown.size - 1]].size)
          <= F64(@rail.length) + float_error)
    if is_spaced and is_on_rail and cost < least_cost { (best, least_cost) = (starts, cost) }
  }

  best
}

fn Question.fractional_block_starts(self, indexes: [Size]) -> List<F64> {
  block = @block_of(indexes)
  last_start = @rail.length + @rail.gap - block.room
  free_start = (F64(Int(block.total)) / F64(block.weight)).clamp(0.0, F64(last_start))
  start = if block.fixed_start is some(fixed) { F64(fixed) } else { free_start }
  block.offsets.map(offset => start + F64(offset))
}

// Some labels go first, in the order selected, and each wants its anchor at its own aim. That's its
// target if it's selected, or the pointer if it's dragged.
pub data Favoring {
  question: Question,
  selected: List<Size>,
  aims: List<Position>,
  overhang: Overhang,
}

pub fn Favoring.shown(self) -> List<Size> {
  var shown = List<Size>()
  for index in @selected
      + @question.all_indexes().sorted_by(index => -@question.labels[index].importance) {
    if not shown.has(index) and @question.can_fit(shown + [index]) { shown.push(index) }
  }

  @question.in_rail_order(shown)
}

pub fn Favoring.starts(self, shown: [Size]) -> List<Int> {
  var fixed = Map<Size, Int>()
  for turn, index in @selected {
    if not shown.has(index) or fixed.has(index) { continue }
    (earliest, latest) = @free_range(shown, fixed, index)
    expect earliest <= latest
    fixed[index] = (@aims[turn] - @question.anchor_offset(index)).clamp(earliest, latest)
  }

  var starts = List<Int>(), from = 0
  for at, index in shown {
    start = fixed.get(index) else continue
    run = shown[starts.size..at]
    starts.append(@unselected_starts(run, from, start - @question.rail.gap, start - @room(run)))
    starts.push(start)
    from = start + @room([index])
  }

  starts + @unselected_starts(shown[starts.size..], from, @question.rail.length, from)
}

// The starts that a label could have, found by putting all the others as early or as late as they
// can go.
fn Favoring.free_range(self, shown: [Size], fixed: Map<Size, Int>, free: Size) -> (Int, Int) {
  rail = @question.rail
  var earliest = -@overhang.before
  for index in shown {
    if @selected.has(index) { earliest = max(earliest, 0) }
    if index == free { break }
    earliest = (fixed.get(index) else earliest) + @room([index])
  }

  var latest = rail.length + @overhang.after + rail.gap
  for index in reverse shown {
    if @selected.has(index) { latest = min(latest, rail.length + rail.gap) }
    latest = fixed.get(index) else (latest - @room([index]))
    if index == free { break }
  }

  (earliest, latest)
}

// The best starts for unselected labels in from..to. If they don't fit, they're packed from
// `packed`.
fn Favoring.unselected_starts(self, run: [Size], from: Int, to: Int, packed: Int) -> List<Int> {
  if @room(run) - @question.rail.gap > to - from {
    return List.filled_by(run.size, at => packed + @room(run[..at]))
  }

  @question.best_whole_starts(run, from, to) else panic("labels that fit have a layout")
}

fn Favoring.room(self, run: [Size]) -> Int {
  run.sum(index => @question.labels[index].size + @question.rail.gap)
}
