// Fits a sequence that never falls to some wishes, which take turns. Each gets as near its value as
// those with earlier turns allow. This pools like `pooling`, and takes linear time, but a block has
// the value of its earliest wish in place of a mean.

import ./pooling { Value }

pub data Wish { value: Value, turn: Size }

// The wishes in from..to, which share one level. That's the value of the one with the earliest
// turn.
type Block { from: Size, to: Size, turn: Size, level: Value }

// Returns a level in low..=high for each wish.
pub fn fit(wishes: [Wish], low: Value, high: Value) -> List<Value> {
  require low <= high

  var levels = List<Value>()
  for block in pool(wishes) { levels.grow_to(block.to, block.level.clamp(low, high)) }
  levels
}

fn pool(wishes: [Wish]) -> List<Block> {
  var blocks = List<Block>()
  for at, wish in wishes {
    var block = Block { from: at, to: at + 1, turn: wish.turn, level: wish.value }
    while blocks.last() is some(previous) and previous.level > block.level {
      block = previous.merged_with(block)
      _ = blocks.pop()
    }

    blocks.push(block)
  }

  blocks
}

fn Block.merged_with(self, next: Block) -> Block {
  if @turn <= next.turn { Block { ..self, to: next.to } } else { Block { ..next, from: @from } }
}
