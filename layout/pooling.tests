fn evenly_weighted(values: [Value]) -> List<Point> {
  values.map(value => Point { value, weight: 1 })
}

expect fit([], 0, 0).is_empty()

test "values that never fall are left alone" {
  expect fit(evenly_weighted([1, 4, 4, 9]), 0, 10) == [1, 4, 4, 9]
}

test "a low value pulls down each block that it collides with" {
  expect fit(evenly_weighted([1, 6, 7, 8, -1]), 0, 10) == [1, 5, 5, 5, 5]
}

test "a block settles nearer to its heavier point" {
  expect fit([Point { value: 8, weight: 3 }, Point { value: 0, weight: 1 }], 0, 10) == [6, 6]
}

test "a half is rounded up on both sides of zero" {
  expect fit(evenly_weighted([-2, -3, 3, 2]), -10, 10) == [-2, -2, 3, 3]
}

test "a point beyond a limit still pulls with its whole distance" {
  expect fit(evenly_weighted([-5, 30, -20, 40]), 0, 10) == [0, 5, 5, 10]
}

// The textbook formula, which merges nothing: the best level at a point is the largest, over the
// starts of the runs that include it, of the smallest mean of such a run.
fn textbook_level(points: [Point], at: Int) -> Int {
  lowest_means = List.filled_by(at + 1, from => {
    means = List.filled_by(points.size - at, extra => mean_of(points[from..at + extra + 1]))
    means.min() else panic("the point itself is a run")
  })

  lowest_means.max() else panic("the point itself is a start")
}

fn mean_of(run: [Point]) -> Int {
  total = run.sum(point => i128(point.weight) * point.value)
  weight = run.sum(point => i128(point.weight))
  is_half_or_more = 2 * total.floor_mod(weight) >= weight
  Int(total.floor_div(weight)) + if is_half_or_more { 1 } else { 0 }
}

test "it matches the textbook formula" (points: List<Point>, a: Value, b: Value) {
  (low, high) = (min(a, b), max(a, b))
  for at, level in fit(points, low, high) {
    expect level == textbook_level(points, at).clamp(low, high)
  }
}

type NearZero = Int where -4 <= it <= 4
type Light = Int where 1 <= it <= 3

test "it matches the formula where means are close, or tie" (drawn: List<(NearZero, Light)>) {
  points = drawn.map(((value, weight)) => Point { value, weight })
  expect fit(points, -4, 4) == List.filled_by(points.size, at => textbook_level(points, at))
}
