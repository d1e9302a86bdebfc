type Slot = Int where 0 <= it <= 36
type Amount = Int where 0 <= it <= 1_000_000

test "it matches adding up a plain list" (additions: List<(Slot, Amount)>) {
  var totals = RunningTotals.new(37), plain = List.filled(37, 0)
  for (slot, amount) in additions {
    totals.add(slot, amount)
    plain[slot] += amount
  }

  expect totals.total == plain.sum()
  for last in 0..37 { expect totals.through(last) == plain[..last + 1].sum() }
}
