// Fits a sequence that never falls to some weighted points, with the least weighted squared error.
// This is isotonic regression by pooling adjacent violators, and takes linear time.

// The limits keep the sums in an i128, however many points there are.
pub type Value = Int where -3_000_000_000_000 <= it <= 3_000_000_000_000
pub type Weight = Int where 1 <= it <= 10_000_000_000
pub data Point { value: Value, weight: Weight }

// The points in from..to, which share one level. `total` is the sum of their weighted values.
type Block { from: Size, to: Size, weight: i128, total: i128, level: Value }

// Returns a level in low..=high for each point. It's the exact best fit, with each level rounded to
// the nearest whole number, and a half rounded up.
pub fn fit(points: [Point], low: Value, high: Value) -> List<Value> {
  require low <= high

  var levels = List<Value>()
  for block in pool(points) {
    // The best fit between two limits is the best fit without them, cut off at the limits.
    levels.grow_to(block.to, block.level.clamp(low, high))
  }

  levels
}

fn pool(points: [Point]) -> List<Block> {
  var blocks = List<Block>()
  for at, point in points {
    var block = Block.single(at, point)

    // Rounded levels are enough to compare. Two blocks whose means round alike would still have
    // that level if they were merged.
    while blocks.last() is some(previous) and previous.level > block.level {
      block = previous.merged_with(block)
      _ = blocks.pop()
    }

    blocks.push(block)
  }

  blocks
}

fn Block.single(at: Size, point: Point) -> Block {
  Block {
    from: at,
    to: at + 1,
    weight: point.weight,
    total: i128(point.weight) * point.value,
    level: point.value,
  }
}

fn Block.merged_with(self, next: Block) -> Block {
  weight = @weight + next.weight
  total = @total + next.total
  Block { from: @from, to: next.to, weight, total, level: Int(rounded_mean(total, weight)) }
}

fn rounded_mean(total: i128, weight: i128) -> i128 { (2 * total + weight).floor_div(2 * weight) }
