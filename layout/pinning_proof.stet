// Why each wish gets as near as it can. In a block, one that wants another level has a wish in its
// way whose turn is no later. Merging keeps that true, since the block that gives way has the other
// one's earliest wish in its way.

part of pinning

// Where the first `count` blocks end.
spec fn end_of(blocks: [Block], count: Int) -> Int {
  if 0 < count <= blocks.size { blocks[count - 1].to } else { 0 }
}

spec fn are_pooled(wishes: [Wish], blocks: [Block]) -> Bool {
  (every block in blocks {
    is_fair(wishes, block) and block.from < block.to <= wishes.size
  })
    and (every b in 0..blocks.size { blocks[b].from == end_of(blocks, b) })
    and (every b in 1..blocks.size { blocks[b - 1].level <= blocks[b].level })
}

// One of the wishes in from..to has this turn, or an earlier one.
spec fn has_turn_by(wishes: [Wish], from: Int, to: Int, turn: Int) -> Bool {
  any at in max(from, 0)..min(to, wishes.size) { wishes[at].turn <= turn }
}

spec fn is_fair(wishes: [Wish], block: Block) -> Bool {
  opaque
  block.from < block.to <= wishes.size
    and has_turn_by(wishes, block.from, block.to, block.turn)
    and every at in block.from..block.to { is_fair_to(wishes, block, at) }
}

spec fn is_fair_to(wishes: [Wish], block: Block, at: Int) -> Bool {
  wish = wishes.get(at) else return false
  block.turn <= wish.turn
    and (wish.value <= block.level or has_turn_by(wishes, at + 1, block.to, wish.turn))
    and (wish.value >= block.level or has_turn_by(wishes, block.from, at, wish.turn))
}

// `levels` gives the whole block its own level, cut off at the limits.
spec fn is_at_its_level(block: Block, levels: [Value], low: Int, high: Int) -> Bool {
  block.to <= levels.size
    and every at in block.from..block.to { levels[at] == max(low, min(block.level, high)) }
}

proof fn only_turns_stop(
  wishes: [Wish],
  blocks: [Block],
  levels: [Value],
  low: Int,
  high: Int,
  at: Int,
  count: Int,
) {
  require 0 <= count <= blocks.size,
    0 <= at < end_of(blocks, count),
    levels.size == wishes.size,
    low <= high
  require are_pooled(wishes, blocks),
    every block in blocks { is_at_its_level(block, levels, low, high) }
  decreases count
  claim wishes[at].value <= levels[at] or levels[at] == high or is_stopped_above(wishes, levels, at)
  claim wishes[at].value >= levels[at] or levels[at] == low or is_stopped_below(wishes, levels, at)

  block = blocks[count - 1]
  if at < block.from {
    only_turns_stop(wishes, blocks, levels, low, high, at, count - 1)
  }
}
