type Slot = Int where 0 <= it <= 5
type Amount = Int where 0 <= it <= 9
type Room = Int where 0 <= it <= 20

fn cuts_that_fit(amounts: [Int], before: Room, after: Room) -> List<Int> {
  List
    .filled_by(amounts.size - 1, cut => cut)
    .filter(cut => amounts[..cut + 1].sum() <= before and amounts[cut + 1..].sum() <= after)
}

test "it matches trying every cut" (requests: List<(Slot, Amount)>, before: Room, after: Room) {
  var sides = Sides.new(before, after, 6), amounts = List.filled(6, 0)
  for (slot, amount) in requests {
    amounts[slot] += amount
    fits = not cuts_that_fit(amounts, before, after).is_empty()
    if not fits { amounts[slot] -= amount }

    expect sides.try_take(slot, amount) == fits
    cuts = cuts_that_fit(amounts, before, after)
    expect cuts.first() == sides.first_cut and cuts.last() == sides.last_cut
  }
}
