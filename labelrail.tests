fn label(target: Position, size: Length, importance: Importance = 1) -> Label {
  Label { target, size, importance }
}

// Each placed label's index and start, in order along the rail.
fn Layout.starts(self) -> List<(Int, Int)> {
  @placed.map(placement => (Int(placement.index), placement.start))
}

const plain_rail = Rail { length: 100 }

test "no labels make an empty layout, even on a rail of no length" {
  expect spread([], Rail { length: each(0, 100), gap: 5 }).placed.is_empty()
}

test "labels with room sit on their targets, in order along the rail" {
  expect spread([label(80, 10), label(20, 10)], plain_rail).starts() == [(1, 15), (0, 75)]
}

test "labels with the same target share the movement, in the order of the list" {
  layout = spread([label(50, 10), label(50, 10)], Rail { length: 100, gap: 2 })
  expect layout.placed == [
    Placement { index: 0, start: 39, end: 49, connector: Connector { from: 50, to: 44 } },
    Placement { index: 1, start: 51, end: 61, connector: Connector { from: 50, to: 56 } },
  ]
}

test "a more important label moves less" {
  expect spread([label(50, 10, 9), label(50, 10)], plain_rail).starts() == [(0, 44), (1, 54)]
}

test "a block that grows takes in its neighbor" {
  labels = [label(38, 10), label(50, 10), label(50, 10)]
  expect spread(labels, plain_rail).starts() == [(0, 31), (1, 41), (2, 51)]
}

test "a large label doesn't jump ahead of a small one with an earlier target" {
  expect spread([label(51, 40), label(50, 2)], plain_rail).starts() == [(1, 39), (0, 41)]
}

test "labels whose targets are off the rail stop at its ends" {
  labels = [label(-30, 10), label(2, 10), label(500, 10)]
  expect spread(labels, Rail { length: 100, gap: 3 }).starts() == [(0, 0), (1, 13), (2, 90)]
}

test "labels can fill the rail exactly, with no gap at its ends" {
  expect spread([label(0, 45), label(0, 45)], Rail { length: 100, gap: 10 }).starts()
    == [(0, 0), (1, 55)]
}

test "the center of an odd size is its middle unit" {
  expect spread([label(50, 5)], plain_rail).placed
    == [Placement { index: 0, start: 48, end: 53, connector: Connector { from: 50, to: 50 } }]
}

test "notes can begin level with their targets" {
  layout =
    spread([label(10, 30), label(60, 20), label(70, 20)], Rail { length: 200, anchor: :start })
  expect layout.starts() == [(0, 10), (1, 55), (2, 75)]
  expect layout.placed.map(placement => placement.connector.to) == [10, 55, 75]
}

test "one unit too many drops the least important label" {
  labels = [label(20, 30, 2), label(50, 30, 1), label(80, 30, 3)]
  expect spread(labels, Rail { length: 100, gap: 5 }).dropped.is_empty()

  layout = spread(labels, Rail { length: 99, gap: 5 })
  expect layout.dropped == [1]
  expect layout.starts() == [(0, 5), (2, 65)]
}

test "among equally important labels, the last in the list go first" {
  labels = [label(90, 40), label(70, 40), label(30, 40), label(10, 40)]
  expect spread(labels, plain_rail).dropped == [2, 3]
}

test "one important label is kept at the cost of several lesser ones" {
  labels = [label(10, 30, 4), label(50, 30, 5), label(90, 30, 4), label(50, 80, 6)]
  expect spread(labels, plain_rail).dropped == [0, 1, 2]
}

test "a label that's longer than the rail takes no others with it" {
  layout = spread([label(50, 101, 9), label(50, 10)], plain_rail)
  expect layout.dropped == [0]
  expect layout.starts() == [(1, 45)]
}

test "a small label stays in the room that a dropped one couldn't use" {
  expect spread([label(30, 60, 3), label(70, 60, 2), label(90, 10, 1)], plain_rail).dropped == [1]
}

test "labels of no size still need their gaps" {
  labels = [label(0, 0), label(0, 0)]
  expect spread(labels, Rail { length: 0 }).dropped.is_empty()
  expect spread(labels, Rail { length: 0, gap: 1 }).dropped == [1]
}
