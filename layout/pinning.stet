// Fits a sequence that never falls to some wishes, which take turns. Each gets as near its value as
// those with earlier turns allow. This pools like `pooling`, and takes linear time, but a block has
// the value of its earliest wish in place of a mean.

part pinning_proof

import ./pooling { Value }

pub data Wish { value: Value, turn: Size }

// The wishes in from..to, which share one level. That's the value of the one with the earliest
// turn.
type Block { from: Size, to: Size, turn: Size, level: Value }

// Returns a level in low..=high for each wish.
pub fn fit(wishes: [Wish], low: Value, high: Value) -> List<Value> {
  require low <= high
  claim result.size == wishes.size
  claim every level in result { low <= level <= high }
  claim every at in 1..result.size { result[at - 1] <= result[at] }
  claim every at, wish in wishes {
    (wish.value <= result[at] or result[at] == high or is_stopped_above(wishes, result, at))
      and (wish.value >= result[at] or result[at] == low or is_stopped_below(wishes, result, at))
  }

  blocks = pool(wishes)
  var levels = List<Value>()
  for done, block in blocks {
    invariant levels.size == end_of(blocks, done)

    levels.grow_to(block.to, block.level.clamp(low, high))
  }

  prove every at, wish in wishes {
    (wish.value <= levels[at] or levels[at] == high or is_stopped_above(wishes, levels, at))
      and (wish.value >= levels[at] or levels[at] == low or is_stopped_below(wishes, levels, at))
  } by {
    only_turns_stop(wishes, blocks, levels, low, high, at, blocks.size)
  }

  levels
}

// The wish is level with one further on whose turn is no later, so it can't rise without that one.
pub spec fn is_stopped_above(wishes: [Wish], levels: [Value], at: Int) -> Bool {
  0 <= at < wishes.size == levels.size and any other in at + 1..wishes.size {
    wishes[other].turn <= wishes[at].turn and levels[other] == levels[at]
  }
}

pub spec fn is_stopped_below(wishes: [Wish], levels: [Value], at: Int) -> Bool {
  0 <= at < wishes.size == levels.size and any other in 0..at {
    wishes[other].turn <= wishes[at].turn and levels[other] == levels[at]
  }
}

fn pool(wishes: [Wish]) -> List<Block> {
  claim are_pooled(wishes, result) and end_of(result, result.size) == wishes.size

  var blocks = List<Block>()
  for at, wish in wishes {
    var block = Block { from: at, to: at + 1, turn: wish.turn, level: wish.value }
    while blocks.last() is some(previous) and previous.level > block.level {
      invariant are_pooled(wishes, blocks) and end_of(blocks, blocks.size) == block.from
      invariant is_fair(wishes, block) and block.from < block.to == at + 1

      block = previous.merged_with(block)
      _ = blocks.pop()
    }

    blocks.push(block)
  }

  blocks
}

fn Block.merged_with(self, next: Block) -> Block {
  if @turn <= next.turn { Block { ..self, to: next.to } } else { Block { ..next, from: @from } }
}
