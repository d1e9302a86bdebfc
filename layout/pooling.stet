// Fits a sequence that never falls to some weighted points, with the least weighted squared error.
// This is isotonic regression by pooling adjacent violators, and takes linear time.

part pooling_proof

import ./limits { max_list_size }

// The limits keep the sums in an i128, however many points there are.
pub const max_value = 3_000_000_000_000
const max_weight = 10_000_000_000

pub type Value = Int where -max_value <= it <= max_value
pub type Weight = Int where 1 <= it <= max_weight
pub data Point { value: Value, weight: Weight }

// The points in from..to, which share one level. `total` is the sum of their weighted values.
type Block { from: Size, to: Size, weight: i128, total: i128, level: Value }
  claim 1 <= @weight <= (@to - @from) * max_weight
  claim -max_value * @weight <= @total <= max_value * @weight

// Returns a level in low..=high for each point. It's the exact best fit, with each level rounded to
// the nearest whole number, and a half rounded up.
pub fn fit(points: [Point], low: Value, high: Value) -> List<Value> {
  require low <= high
  claim result.size == points.size
  claim every level in result { low <= level <= high }
  claim every at in 1..result.size { result[at - 1] <= result[at] }
  claim every nudges: Nudges {
    if nudges.are_allowed(result, low, high) { nudges.are_no_help(points, result, points.size) }
  }

  blocks = pool(points)
  var levels = List<Value>()
  for done, block in blocks {
    invariant levels.size == end_of(blocks, done)

    // The best fit between two limits is the best fit without them, cut off at the limits.
    levels.grow_to(block.to, block.level.clamp(low, high))
  }

  prove every nudges: Nudges {
    if nudges.are_allowed(levels, low, high) { nudges.are_no_help(points, levels, points.size) }
  } by {
    blocks_resist(points, blocks, levels, low, high, nudges, blocks.size)
  }

  levels
}

fn pool(points: [Point]) -> List<Block> {
  claim are_pooled(points, result) and end_of(result, result.size) == points.size

  var blocks = List<Block>()
  for at, point in points {
    invariant are_pooled(points, blocks) and end_of(blocks, blocks.size) == at

    var block = Block.single(at, point)
    proof single_is_balanced(points, block)

    // Rounded levels are enough to compare. Two blocks whose means round alike would still have
    // that level if they were merged.
    while blocks.last() is some(previous) and previous.level > block.level {
      invariant are_pooled(points, blocks) and end_of(blocks, blocks.size) == block.from
      invariant is_balanced(points, block) and block.to == at + 1

      spec next = block
      block = previous.merged_with(block)
      proof merged_is_balanced(points, previous, next, block)
      _ = blocks.pop()
    }

    blocks.push(block)
  }

  blocks
}

fn Block.single(at: Size, point: Point) -> Block {
  proved require at < max_list_size

  Block {
    from: at,
    to: at + 1,
    weight: point.weight,
    total: i128(point.weight) * point.value,
    level: point.value,
  }
}

fn Block.merged_with(self, next: Block) -> Block {
  proved require @to == next.from, next.to <= max_list_size

  weight = @weight + next.weight
  total = @total + next.total
  Block { from: @from, to: next.to, weight, total, level: Int(rounded_mean(total, weight)) }
}

fn rounded_mean(total: i128, weight: i128) -> i128 {
  proved require 1 <= weight <= max_list_size * max_weight
  proved require -max_value * weight <= total <= max_value * weight
  claim (2 * result - 1) * weight <= 2 * total < (2 * result + 1) * weight
  claim -max_value <= result <= max_value

  (2 * total + weight).floor_div(2 * weight)
}

// A change to each level. They may be measured in any fraction of a unit.
pub spec data Nudges { by_point: List<Int> }

pub spec fn Nudges.at(self, at: Int) -> Int { @by_point.get(at) else 0 }

// They push no level past a limit that it's at, or past a neighbor that it's equal to.
pub spec fn Nudges.are_allowed(self, levels: [Value], low: Int, high: Int) -> Bool {
  (every at in 1..levels.size { levels[at - 1] != levels[at] or @at(at - 1) <= @at(at) })
    and (every at in 0..levels.size { levels[at] != low or @at(at) >= 0 })
    and (every at in 0..levels.size { levels[at] != high or @at(at) <= 0 })
}

// What the nudges in from..to add to the weighted squared error, if each level's error grows at the
// rate that it has half a unit along the way.
pub spec fn Nudges.cost(self, points: [Point], levels: [Value], from: Int, to: Int) -> Int {
  decreases to - from

  if not (0 <= from < to <= points.size and to <= levels.size) { return 0 }
  last = to - 1
  @cost(points, levels, from, last)
    + nudge_cost(points[last].weight, levels[last] - points[last].value, @at(last))
}

// The nudges before `end` save nothing, and cost something if any is upward. So of the fits that
// are equally good, this is the highest.
pub spec fn Nudges.are_no_help(self, points: [Point], levels: [Value], end: Int) -> Bool {
  cost = @cost(points, levels, 0, end)
  cost >= 0 and every at in 0..end { cost >= @at(at) }
}

pub spec fn nudge_cost(weight: Int, error: Int, nudge: Int) -> Int {
  max(nudge, 0) * (weight * (2 * error + 1)) + max(-nudge, 0) * (weight * (1 - 2 * error))
}
