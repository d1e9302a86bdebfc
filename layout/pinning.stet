// Fits a sequence that never falls to some wishes, which take turns. Each gets as near its value as
// those with earlier turns allow. This pools like `pooling`, and takes linear time, but a block has
// the value of its earliest wish in place of a mean.

import ./pooling { Value }

pub data Wish { value: Value, turn: Size }

// The wishes in from..to, which share one level. That's the value of the one with the earliest
// turn.
type Block { from: Size, to: Size, turn: Size, level: Value }

// Returns a level in low..=high for each wish.
pub fn fit(wishes: [Wish], low: Value, high: Value) -> List<Value> {
  require low <= high
  claim result.size == wishes.size
  claim every level in result { low <= level <= high }
  claim every at in 1..result.size { result[at - 1] <= result[at] }

  blocks = pool(wishes)
  var levels = List<Value>()
  for done, block in blocks {
    invariant levels.size == end_of(blocks, done)

    levels.grow_to(block.to, block.level.clamp(low, high))
  }

  levels
}

fn pool(wishes: [Wish]) -> List<Block> {
  claim are_pooled(wishes, result) and end_of(result, result.size) == wishes.size

  var blocks = List<Block>()
  for at, wish in wishes {
    invariant are_pooled(wishes, blocks) and end_of(blocks, blocks.size) == at

    var block = Block { from: at, to: at + 1, turn: wish.turn, level: wish.value }
    while blocks.last() is some(previous) and previous.level > block.level {
      invariant are_pooled(wishes, blocks) and end_of(blocks, blocks.size) == block.from
      invariant block.from < block.to == at + 1

      block = previous.merged_with(block)
      _ = blocks.pop()
    }

    blocks.push(block)
  }

  blocks
}

fn Block.merged_with(self, next: Block) -> Block {
  if @turn <= next.turn { Block { ..self, to: next.to } } else { Block { ..next, from: @from } }
}

// Where the first `count` blocks end.
spec fn end_of(blocks: [Block], count: Int) -> Int {
  if 0 < count <= blocks.size { blocks[count - 1].to } else { 0 }
}

spec fn are_pooled(wishes: [Wish], blocks: [Block]) -> Bool {
  (every block in blocks { block.from < block.to <= wishes.size })
    and (every b in 0..blocks.size { blocks[b].from == end_of(blocks, b) })
    and (every b in 1..blocks.size { blocks[b - 1].level <= blocks[b].level })
}
