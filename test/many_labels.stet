// Lays out a million labels at the largest sizes and weights, in the orders that cost the most.

import labelrail { Label, Layout, Overhang, Rail }
import random

const count = 1_000_000
const rail = Rail { length: 1_000_000_000_000, gap: 1 }
const most_important = 10_000_000_000

fn check(name: Str, layout: Layout, dropped: Int) {
  if layout.dropped.size != dropped or layout.placed.size != count - dropped {
    panic("{name}: {layout.placed.size} were placed and {layout.dropped.size} dropped")
  }

  var earliest = 0
  for placement in layout.placed {
    if placement.start < earliest or placement.end > rail.length { panic("{name}: an overlap") }
    earliest = placement.end + rail.gap
  }
}

// The labels are all placed, in the order of the list, and their starts are `step` apart.
fn check_block(name: Str, layout: Layout, first_start: Int, step: Int) {
  check(name, layout, 0)
  for at, placement in layout.placed {
    if placement.index != at or placement.start != first_start + at * step {
      panic("{name}: label {placement.index} is in place {at}, and starts at {placement.start}")
    }
  }
}

fn main() {
  // They all merge into one block, which fills the rail.
  far_off = Label { target: -rail.length, size: 999_999, importance: most_important }
  check_block("one block", labelrail.spread(List.filled(count, far_off), rail), 0, 1_000_000)

  // This block is clear of both ends, so its place comes from sums that are far beyond 64 bits.
  // The first start is 699_999_750_000 - 999_999 * 500_001 / 2, which ends in a half.
  inside = Label { target: 700_000_000_000, size: 500_000, importance: most_important }
  alike = List.filled(count, inside)
  check_block("free block", labelrail.spread(alike, rail), 449_999_500_001, 500_001)

  around = labelrail.spread_around(alike, rail, count / 2)
  check_block("held block", around, 699_999_750_000 - count / 2 * 500_001, 500_001)

  // There's room for just a thousand before the held label, so it passes all of the rest.
  near_start = Label { ..inside, target: 1000 * 500_001 + 250_000 }
  passed = labelrail.spread_around(List.filled(count, near_start), rail, count - 1)
  check("passing", passed, 0)
  if passed.placed[1000].index != count - 1 { panic("passing: the held label is out of place") }

  // Every label is selected, and the first choice sets the place of the whole block.
  forward = List.filled_by(count, index => Size(index))
  check_block(
    "all selected",
    labelrail.spread_selected(alike, rail, forward),
    rail.length + 1 - count * 500_001,
    500_001,
  )
  backward = labelrail.spread_selected(alike, rail, forward.reversed())
  check_block("all selected backward", backward, 699_999_750_000 - (count - 1) * 500_001, 500_001)

  // All but the first choice slide off the end of the rail, as far as it takes.
  overhang = Overhang { after: rail.length }
  slid = labelrail.spread_selected(alike, rail, List.filled(count, Size(0)), overhang)
  if slid.placed.size != count { panic("overhang: some were dropped") }
  for at, placement in slid.placed {
    if placement.start != 699_999_750_000 + at * 500_001 {
      panic("overhang: label {at} is out of place")
    }
  }

  // The last label pushes all of the others ahead of it, until the first reaches the rail's start.
  pushed = labelrail.spread_dragged(alike, rail, count - 1, -rail.length)
  check_block("dragged block", pushed, 0, 500_001)

  var rng = random.new(1)
  var scattered = List.filled_by(count, _ => Label {
    target: rng.below(rail.length),
    size: 1_999_999,
    importance: rng.below(most_important) + 1,
  })

  check("scattered", labelrail.spread(scattered, rail), count / 2)

  scattered[0] = Label { target: 500_000_999_999, size: 1_999_999 }
  check("held", labelrail.spread_around(scattered, rail, 0), count / 2)
  check("dragged", labelrail.spread_dragged(scattered, rail, 0, rail.length), count / 2)

  var shuffled = copy forward
  rng.shuffle(edit shuffled)
  check("selected at random", labelrail.spread_selected(scattered, rail, shuffled), count / 2)

  // These all fit, so there are many short runs between the selected ones.
  smaller = scattered.map(label => Label { ..label, size: 500_000 })
  check("half selected", labelrail.spread_selected(smaller, rail, shuffled[..count / 2]), 0)
}
