// A row of slots that each hold an amount. Adding to one, or totaling those up to one, takes log n
// steps. This is a Fenwick tree.

import ./limits { max_list_size }

// The longest rail, and one gap.
pub const max_total = 2_000_000_000_000

// `sums[at]` is the total of the slots in first_covered(at)..=at.
pub type RunningTotals { sums: List<Int>, pub readonly total: Int }
  claim 0 <= @total <= max_total
  claim every sum in @sums { 0 <= sum <= @total }
  claim every slot in 0..@sums.size { sum_through(@sums, slot) <= @total }
  claim every b in 0..@sums.size {
    every a in 0..b { sum_through(@sums, a) <= sum_through(@sums, b) }
  }

pub fn RunningTotals.new(size: Size) -> RunningTotals {
  claim result.size() == size and result.total == 0
  claim every slot in 0..size { result.held_through(slot) == 0 }

  sums = List.filled(size, 0)
  prove every slot in 0..size { sum_through(sums, slot) == 0 }
  RunningTotals { sums, total: 0 }
}

pub fn RunningTotals.size(self) -> Size { @sums.size }

pub fn RunningTotals.add(edit self, slot: Int, amount: Int) {
  proved require 0 <= slot < @size(), 0 <= amount <= max_total - @total
  claim @size() == (old self).size() and @total == old @total + amount
  claim every last in 0..@size() {
    @held_through(last) == (old self).held_through(last) + if slot <= last { amount } else { 0 }
  }

  spec before = @sums
  var at = slot
  while at < @sums.size {
    decreases 2 * @sums.size - at
    invariant is_added(before, @sums, slot, amount, at)

    @sums[at] += amount
    proof next_cover(slot, at)
    at |= at + 1
  }

  @total += amount
  prove every last in 0..before.size {
    sum_through(@sums, last) == sum_through(before, last) + if slot <= last { amount } else { 0 }
  } by {
    is_added_once(before, @sums, slot, amount, last)
  }
}

// The total of the slots in 0..=last.
pub fn RunningTotals.through(self, last: Int) -> Int {
  proved require 0 <= last < @size()
  claim result == @held_through(last) and 0 <= result <= @total

  var total = 0, at = last
  while at >= 0 {
    decreases at + 1
    invariant total + sum_through(@sums, at) == sum_through(@sums, last)

    total += @sums[at]
    at = (at & (at + 1)) - 1
  }

  total
}

// The total of the slots after `last`.
pub fn RunningTotals.beyond(self, last: Int) -> Int {
  proved require 0 <= last < @size()

  @total - @through(last)
}

// What `through` returns, for use in claims.
pub spec fn RunningTotals.held_through(self, last: Int) -> Int { sum_through(@sums, last) }

spec fn first_covered(at: Int) -> Int {
  claim if at >= 0 { 0 <= result <= at }

  at & (at + 1)
}

spec fn sum_through(sums: [Int], last: Int) -> Int {
  decreases last + 1
  claim if (every sum in sums { sum >= 0 }) { result >= 0 }

  if not (0 <= last < sums.size) { return 0 }
  sums[last] + sum_through(sums, first_covered(last) - 1)
}

// Of the sums before `end`, just those that cover the slot have grown by the amount.
spec fn is_added(before: [Int], after: [Int], slot: Int, amount: Int, end: Int) -> Bool {
  before.size == after.size and every at in 0..before.size {
    after[at] == before[at] + if first_covered(at) <= slot <= at < end { amount } else { 0 }
  }
}

// `at | (at + 1)` is the very next sum that covers the slot.
proof fn next_cover(slot: Int, at: Int) {
  require 0 <= at < max_list_size, first_covered(at) <= slot <= at
  claim at < (at | (at + 1)) <= 2 * at + 1
  claim first_covered(at | (at + 1)) <= slot
  claim every between in at + 1..(at | (at + 1)) { first_covered(between) > at }
}

proof fn is_added_once(before: [Int], after: [Int], slot: Int, amount: Int, last: Int) {
  require is_added(before, after, slot, amount, before.size), 0 <= slot, last < before.size
  decreases last + 1
  claim sum_through(after, last)
    == sum_through(before, last) + if slot <= last { amount } else { 0 }

  if last >= 0 {
    is_added_once(before, after, slot, amount, first_covered(last) - 1)
  }
}
