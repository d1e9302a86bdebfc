fn wishes_of(pairs: [(Value, Size)]) -> List<Wish> {
  pairs.map(((value, turn)) => Wish { value, turn })
}

expect fit([], 0, 0).is_empty()

test "values that never fall are left alone, apart from the limits" {
  expect fit(wishes_of([(-3, 2), (4, 0), (4, 3), (12, 1)]), 0, 10) == [0, 4, 4, 10]
}

test "the earliest turn has its way, however many are against it" {
  expect fit(wishes_of([(1, 1), (6, 2), (7, 3), (8, 4), (2, 0)]), 0, 10) == [1, 2, 2, 2, 2]
}

test "a wish that has given way doesn't hold back a later one" {
  expect fit(wishes_of([(5, 0), (1, 1), (7, 2)]), 0, 10) == [5, 5, 7]
}

// Takes the turns one at a time, and puts each wish between the levels that are already fixed.
fn one_at_a_time(wishes: [Wish], low: Int, high: Int) -> List<Int> {
  var fixed = List<Int?>.filled(wishes.size, none)
  for at in List.filled_by(wishes.size, at => at).sorted_by(at => wishes[at].turn) {
    floor = fixed[..at].filter_map(level => level).max() else low
    ceiling = fixed[at..].filter_map(level => level).min() else high
    fixed[at] = wishes[at].value.clamp(floor, ceiling)
  }

  fixed.filter_map(level => level)
}

test "it matches taking the turns one at a time" (wishes: List<Wish>, a: Value, b: Value) {
  (low, high) = (min(a, b), max(a, b))
  expect fit(wishes, low, high).map(level => Int(level)) == one_at_a_time(wishes, low, high)
}

type NearZero = Int where -4 <= it <= 4
type EarlyTurn = Int where 0 <= it <= 6

test "it matches where values or turns tie" (drawn: List<(NearZero, EarlyTurn)>) {
  wishes = drawn.map(((value, turn)) => Wish { value, turn })
  expect fit(wishes, -3, 3).map(level => Int(level)) == one_at_a_time(wishes, -3, 3)
}
