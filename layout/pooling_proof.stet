// Why pooling finds the best fit. Each block is balanced: its first few points would never rather
// be a unit lower, and its last few would always be worse off a unit higher. Merging keeps that
// true. Any change that keeps the order is made of such moves, so none of them helps.

part of pooling

spec fn weight_before(points: [Point], end: Int) -> Int {
  if not (0 < end <= points.size) { return 0 }
  weight_before(points, end - 1) + points[end - 1].weight
}

spec fn total_before(points: [Point], end: Int) -> Int {
  if not (0 < end <= points.size) { return 0 }
  total_before(points, end - 1) + points[end - 1].weight * points[end - 1].value
}

// How hard the points before `end` pull upward from a mark, which is counted in halves of a unit.
spec fn pull(points: [Point], mark: Int, end: Int) -> Int {
  if not (0 < end <= points.size) { return 0 }
  pull(points, mark, end - 1) + points[end - 1].weight * (2 * points[end - 1].value - mark)
}

spec fn wont_sink(points: [Point], from: Int, to: Int, level: Int) -> Bool {
  every cut in from..=to {
    pull(points, 2 * level - 1, from) <= pull(points, 2 * level - 1, cut)
  }
}

spec fn wont_rise(points: [Point], from: Int, to: Int, level: Int) -> Bool {
  every cut in from..to {
    pull(points, 2 * level + 1, to) < pull(points, 2 * level + 1, cut)
  }
}

spec fn is_balanced(points: [Point], block: Block) -> Bool {
  opaque
  block.from < block.to <= points.size
    and block.weight > 0
    and is_at_mean(block)
    and block.weight == weight_before(points, block.to) - weight_before(points, block.from)
    and block.total == total_before(points, block.to) - total_before(points, block.from)
    and wont_sink(points, block.from, block.to, block.level)
    and wont_rise(points, block.from, block.to, block.level)
}

// Where the first `count` blocks end.
spec fn end_of(blocks: [Block], count: Int) -> Int {
  if 0 < count <= blocks.size { blocks[count - 1].to } else { 0 }
}

spec fn are_pooled(points: [Point], blocks: [Block]) -> Bool {
  (every block in blocks { is_balanced(points, block) and block.from < block.to })
    and (every b in 0..blocks.size { blocks[b].from == end_of(blocks, b) })
    and (every b in 1..blocks.size { blocks[b - 1].level <= blocks[b].level })
}

// `levels` gives the whole block its own level, cut off at the limits.
spec fn is_at_its_level(block: Block, levels: [Value], low: Int, high: Int) -> Bool {
  block.to <= levels.size
    and every at in block.from..block.to { levels[at] == max(low, min(block.level, high)) }
}

proof fn pull_from_sums(points: [Point], mark: Int, end: Int) {
  claim pull(points, mark, end) == 2 * total_before(points, end) - mark * weight_before(points, end)

  if 0 < end <= points.size { pull_from_sums(points, mark, end - 1) }
}

proof fn lower_mark_pulls_more(points: [Point], lower: Int, higher: Int, from: Int, to: Int) {
  require lower <= higher, 0 <= from <= to <= points.size
  decreases to
  claim pull(points, lower, to) - pull(points, lower, from)
    >= pull(points, higher, to) - pull(points, higher, from)

  if from < to { lower_mark_pulls_more(points, lower, higher, from, to - 1) }
}

proof fn wont_sink_from_lower(points: [Point], from: Int, to: Int, level: Int, lower: Int) {
  require 0 <= from <= to <= points.size, lower <= level, wont_sink(points, from, to, level)
  claim wont_sink(points, from, to, lower)

  prove every cut in from..=to {
    pull(points, 2 * lower - 1, from) <= pull(points, 2 * lower - 1, cut)
  } by {
    lower_mark_pulls_more(points, 2 * lower - 1, 2 * level - 1, from, cut)
  }
}

proof fn wont_rise_from_higher(points: [Point], from: Int, to: Int, level: Int, higher: Int) {
  require 0 <= from <= to <= points.size, level <= higher, wont_rise(points, from, to, level)
  claim wont_rise(points, from, to, higher)

  // This mirrors the lemma above.
  prove every cut in from..to {
    pull(points, 2 * higher + 1, to) < pull(points, 2 * higher + 1, cut)
  } by {
    lower_mark_pulls_more(points, 2 * level + 1, 2 * higher + 1, cut, to)
  }
}

proof fn single_is_balanced(points: [Point], block: Block) {
  require block.from + 1 == block.to <= points.size
  require block.weight == points[block.from].weight, block.level == points[block.from].value
  require block.total == block.weight * block.level
  claim is_balanced(points, block)
}

spec fn is_at_mean(block: Block) -> Bool {
  (2 * block.level - 1) * block.weight <= 2 * block.total < (2 * block.level + 1) * block.weight
}

proof fn merged_is_balanced(points: [Point], first: Block, second: Block, merged: Block) {
  require is_balanced(points, first), is_balanced(points, second)
  require first.level > second.level
  require merged.from == first.from, first.to == second.from, merged.to == second.to
  require merged.weight == first.weight + second.weight, merged.total == first.total + second.total
  require is_at_mean(merged)
  claim is_balanced(points, merged)

  (from, middle, to, level) = (first.from, first.to, second.to, merged.level)
  (below, above) = (2 * level - 1, 2 * level + 1)
  merged_level_is_between(first, second, merged)

  // The whole block is at its mean, so it pulls up from the mark below and down from the one above.
  pull_of_block(points, merged, below)
  pull_of_block(points, merged, above)
  wont_sink_from_lower(points, from, middle, first.level, level)
  wont_rise_from_higher(points, middle, to, second.level, level)

  // The first few points are the whole block, less the last few of the second.
  if level > second.level {
    wont_rise_from_higher(points, middle, to, second.level, level - 1)
  }

  // The last few points are the whole block, less the first few of the first.
  if level < first.level {
    wont_sink_from_lower(points, from, middle, first.level, level + 1)
  }
}

proof fn merged_level_is_between(first: Block, second: Block, merged: Block) {
  require is_at_mean(first), is_at_mean(second), is_at_mean(merged)
  require first.weight > 0, second.weight > 0, first.level > second.level
  require merged.weight == first.weight + second.weight, merged.total == first.total + second.total
  claim second.level <= merged.level <= first.level
}

proof fn pull_of_block(points: [Point], block: Block, mark: Int) {
  require block.weight == weight_before(points, block.to) - weight_before(points, block.from)
  require block.total == total_before(points, block.to) - total_before(points, block.from)
  claim pull(points, mark, block.to) - pull(points, mark, block.from)
    == 2 * block.total - mark * block.weight

  // A block's pull is the difference between the pulls at its two ends.
  pull_from_sums(points, mark, block.from)
  pull_from_sums(points, mark, block.to)
}

// Summation by parts, over the points in from..cut of a run that shares a level.
proof fn run_resists(
  points: [Point],
  levels: [Value],
  nudges: Nudges,
  level: Int,
  from: Int,
  cut: Int,
  to: Int,
) {
  require 0 <= from < cut <= to <= points.size, levels.size == points.size
  require every at in from..to { levels[at] == level }
  require every at in from + 1..to { nudges.at(at - 1) <= nudges.at(at) }
  require wont_sink(points, from, to, level) or every at in from..to { nudges.at(at) >= 0 }
  require wont_rise(points, from, to, level) or every at in from..to { nudges.at(at) <= 0 }
  decreases cut
  claim nudges.cost(points, levels, from, cut)
    >= max(-nudges.at(cut - 1), 0) * (
      pull(points, 2 * level - 1, cut) - pull(points, 2 * level - 1, from)
    )
      - max(nudges.at(cut - 1), 0) * (
        pull(points, 2 * level + 1, cut) - pull(points, 2 * level + 1, to) - 1
      )

  last = cut - 1
  (down, up) = (max(-nudges.at(last), 0), max(nudges.at(last), 0))
  lift = pull(points, 2 * level - 1, last) - pull(points, 2 * level - 1, from)
  drag = pull(points, 2 * level + 1, last) - pull(points, 2 * level + 1, to) - 1
  if last > from {
    run_resists(points, levels, nudges, level, from, last, to)
    prove max(-nudges.at(last - 1), 0) * lift >= down * lift
    prove max(nudges.at(last - 1), 0) * drag <= up * drag
  } else {
    prove up * drag >= 0
  }
}

proof fn cost_splits(points: [Point], levels: [Value], nudges: Nudges, middle: Int, to: Int) {
  require 0 <= middle <= to <= points.size, levels.size == points.size
  decreases to
  claim nudges.cost(points, levels, 0, to)
    == nudges.cost(points, levels, 0, middle) + nudges.cost(points, levels, middle, to)

  if middle < to { cost_splits(points, levels, nudges, middle, to - 1) }
}

proof fn blocks_resist(
  points: [Point],
  blocks: [Block],
  levels: [Value],
  low: Int,
  high: Int,
  nudges: Nudges,
  count: Int,
) {
  require 0 <= count <= blocks.size, levels.size == points.size, low <= high
  require are_pooled(points, blocks),
    every block in blocks { is_at_its_level(block, levels, low, high) }
  decreases count
  claim if nudges.are_allowed(levels, low, high) {
    nudges.are_no_help(points, levels, end_of(blocks, count))
  }

  if count == 0 or not nudges.are_allowed(levels, low, high) { return }
  blocks_resist(points, blocks, levels, low, high, nudges, count - 1)
  block = blocks[count - 1]
  (from, to, level) = (block.from, block.to, max(low, min(block.level, high)))
  if level <= block.level { wont_sink_from_lower(points, from, to, block.level, level) }
  if level >= block.level { wont_rise_from_higher(points, from, to, block.level, level) }
  run_resists(points, levels, nudges, level, from, to, to)
  cost_splits(points, levels, nudges, from, to)
  prove every at in from..to { nudges.at(at) <= nudges.at(to - 1) }
}
