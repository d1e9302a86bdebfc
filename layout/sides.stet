// Gives out the room on the two sides of a divider whose place isn't settled yet. Room is taken in
// slots, which are in order. A cut puts the slots in 0..=cut before the divider, and the rest after
// it, so the first slot is always before it and the last is always after.

import ./running_totals { RunningTotals, max_total }

// What's been taken fits with just the cuts in first_cut..=last_cut.
pub type Sides {
  pub readonly before: Int,
  pub readonly after: Int,
  pub readonly taken: RunningTotals,
  pub readonly first_cut: Int,
  pub readonly last_cut: Int,
}
  claim @before >= 0 and @after >= 0 and @before + @after <= max_total
  claim 0 <= @first_cut <= @last_cut < @taken.size() - 1
  claim every cut in 0..@taken.size() - 1 {
    (@taken.held_through(cut) <= @before) == (cut <= @last_cut)
      and (@taken.total - @taken.held_through(cut) <= @after) == (cut >= @first_cut)
  }

pub fn Sides.new(before: Int, after: Int, slots: Size) -> Sides {
  proved require before >= 0, after >= 0, before + after <= max_total, slots >= 2

  Sides { before, after, taken: RunningTotals.new(slots), first_cut: 0, last_cut: slots - 2 }
}

// Takes some room in a slot, unless no cut would then fit.
pub fn Sides.try_take(edit self, slot: Int, amount: Int) -> Bool {
  proved require 0 <= slot < @taken.size(), 0 <= amount <= max_total
  claim @before == old @before and @after == old @after and @taken.size() == (old @taken).size()
  claim @taken.total == old @taken.total + if result { amount } else { 0 }
  claim every cut in 0..@taken.size() {
    @taken.held_through(cut)
      == (old @taken).held_through(cut) + if result and slot <= cut { amount } else { 0 }
  }

  claim result or every cut in 0..@taken.size() - 1 {
    @taken.held_through(cut) + (if slot <= cut { amount } else { 0 }) > @before
      or @taken.total - @taken.held_through(cut) + (if slot <= cut { 0 } else { amount }) > @after
  }

  // Each side has the most to spare with the cut that gives it the fewest slots.
  fits_before = slot <= @last_cut and @taken.through(max(slot, @first_cut)) + amount <= @before
  fits_after = slot > @first_cut and @taken.beyond(min(slot - 1, @last_cut)) + amount <= @after
  if not (fits_before or fits_after) { return false }

  spec fitting = if fits_before { max(slot, @first_cut) } else { min(slot - 1, @last_cut) }
  @taken.add(slot, amount)

  // The cuts only close in, so these loops take n steps over all of the calls.
  while @first_cut < @last_cut and @taken.through(@last_cut) > @before {
    invariant fitting <= @last_cut <= old @last_cut
    invariant every cut in @last_cut + 1..@taken.size() - 1 { @taken.held_through(cut) > @before }

    @last_cut -= 1
  }

  while @first_cut < @last_cut and @taken.beyond(@first_cut) > @after {
    invariant old @first_cut <= @first_cut <= fitting
    invariant every cut in 0..@first_cut { @taken.total - @taken.held_through(cut) > @after }

    @first_cut += 1
  }

  true
}
