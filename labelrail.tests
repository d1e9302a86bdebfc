fn label(target: Position, size: Length, importance: Importance = 1) -> Label {
  Label { target, size, importance }
}

// Each placed label's index and start, in order along the rail.
fn Layout.starts(self) -> List<(Int, Int)> {
  @placed.map(placement => (Int(placement.index), placement.start))
}

const plain_rail = Rail { length: 100 }

test "no labels make an empty layout, even on a rail of no length" {
  expect spread([], Rail { length: each(0, 100), gap: 5 }).placed.is_empty()
}

test "labels with room sit on their targets, in order along the rail" {
  expect spread([label(80, 10), label(20, 10)], plain_rail).starts() == [(1, 15), (0, 75)]
}

test "labels with the same target share the movement, in the order of the list" {
  layout = spread([label(50, 10), label(50, 10)], Rail { length: 100, gap: 2 })
  expect layout.placed == [
    Placement { index: 0, start: 39, end: 49, connector: Connector { from: 50, to: 44 } },
    Placement { index: 1, start: 51, end: 61, connector: Connector { from: 50, to: 56 } },
  ]
}

test "a more important label moves less" {
  expect spread([label(50, 10, 9), label(50, 10)], plain_rail).starts() == [(0, 44), (1, 54)]
}

test "of two layouts that cost the same, it's the one further along the rail" {
  // Starts of 44 and 54 would cost as much, with the first label moving in place of the second.
  rail = Rail { length: 100, anchor: :start }
  expect spread([label(45, 10), label(54, 10)], rail).starts() == [(0, 45), (1, 55)]

  // Each side of a held label has a tie of its own.
  labels = [label(10, 10), label(19, 10), label(45, 10), label(70, 10), label(79, 10)]
  expect spread_around(labels, rail, 2).starts() == [(0, 10), (1, 20), (2, 45), (3, 70), (4, 80)]
}

test "a block that grows takes in its neighbor" {
  labels = [label(38, 10), label(50, 10), label(50, 10)]
  expect spread(labels, plain_rail).starts() == [(0, 31), (1, 41), (2, 51)]
}

test "a large label doesn't jump ahead of a small one with an earlier target" {
  expect spread([label(51, 40), label(50, 2)], plain_rail).starts() == [(1, 39), (0, 41)]
}

test "labels whose targets are off the rail stop at its ends" {
  labels = [label(-30, 10), label(2, 10), label(500, 10)]
  expect spread(labels, Rail { length: 100, gap: 3 }).starts() == [(0, 0), (1, 13), (2, 90)]
}

test "labels can fill the rail exactly, with no gap at its ends" {
  expect spread([label(0, 45), label(0, 45)], Rail { length: 100, gap: 10 }).starts()
    == [(0, 0), (1, 55)]
}

test "the center of an odd size is its middle unit" {
  expect spread([label(50, 5)], plain_rail).placed
    == [Placement { index: 0, start: 48, end: 53, connector: Connector { from: 50, to: 50 } }]
}

test "labels of odd size share the movement from their middle units" {
  expect spread([label(50, 5), label(50, 5)], plain_rail).placed == [
    Placement { index: 0, start: 46, end: 51, connector: Connector { from: 50, to: 48 } },
    Placement { index: 1, start: 51, end: 56, connector: Connector { from: 50, to: 53 } },
  ]
}

test "notes can begin level with their targets" {
  layout =
    spread([label(10, 30), label(60, 20), label(70, 20)], Rail { length: 200, anchor: :start })
  expect layout.starts() == [(0, 10), (1, 55), (2, 75)]
  expect layout.placed.map(placement => placement.connector.to) == [10, 55, 75]
}

test "one unit too many drops the least important label" {
  labels = [label(20, 30, 2), label(50, 30, 1), label(80, 30, 3)]
  expect spread(labels, Rail { length: 100, gap: 5 }).dropped.is_empty()

  layout = spread(labels, Rail { length: 99, gap: 5 })
  expect layout.dropped == [1]
  expect layout.starts() == [(0, 5), (2, 65)]
}

test "among equally important labels, the last in the list go first" {
  labels = [label(90, 40), label(70, 40), label(30, 40), label(10, 40)]
  expect spread(labels, plain_rail).dropped == [2, 3]
}

test "one important label is kept at the cost of several lesser ones" {
  labels = [label(10, 30, 4), label(50, 30, 5), label(90, 30, 4), label(50, 80, 6)]
  expect spread(labels, plain_rail).dropped == [0, 1, 2]
}

test "a label that's longer than the rail takes no others with it" {
  layout = spread([label(50, 101, 9), label(50, 10)], plain_rail)
  expect layout.dropped == [0]
  expect layout.starts() == [(1, 45)]
}

test "a small label stays in the room that a dropped one couldn't use" {
  expect spread([label(30, 60, 3), label(70, 60, 2), label(90, 10, 1)], plain_rail).dropped == [1]
}

test "labels of no size still need their gaps" {
  labels = [label(0, 0), label(0, 0)]
  expect spread(labels, Rail { length: 0 }).dropped.is_empty()
  expect spread(labels, Rail { length: 0, gap: 1 }).dropped == [1]
}

test "the held label stays on its target, however important the others are" {
  labels = [label(48, 10, 1000), label(50, 10), label(52, 10, 1000)]
  layout = spread_around(labels, Rail { length: 100, gap: 2 }, 1)
  expect layout.starts() == [(0, 33), (1, 45), (2, 57)]
  expect layout.placed[1].connector == Connector { from: 50, to: 50 }
}

test "while there's room, a hold doesn't change the order of those that share its target" {
  labels = [label(50, 10), label(50, 10), label(50, 10)]
  expect spread_around(labels, plain_rail, 0).starts() == [(0, 45), (1, 55), (2, 65)]
  expect spread_around(labels, plain_rail, 2).starts() == [(0, 25), (1, 35), (2, 45)]
}

test "selecting the second of two notes on the top line doesn't hide the first" {
  margin = Rail { length: 1000, gap: 4, anchor: :start }
  expect spread_around([label(0, 40), label(0, 40)], margin, 1).starts() == [(1, 0), (0, 44)]
}

test "a label that shares the held one's target changes sides to save another" {
  labels = [label(2, 10), label(15, 10, 2), label(15, 10)]
  expect spread_around(labels, plain_rail, 2).starts() == [(0, 0), (2, 10), (1, 20)]
}

test "the held label passes as few as it can, and the others keep their order" {
  at_start = List.filled(4, label(15, 10))
  expect spread_around(at_start, plain_rail, 3).starts() == [(0, 0), (3, 10), (1, 20), (2, 30)]

  at_end = List.filled(4, label(85, 10))
  expect spread_around(at_end, plain_rail, 0).starts() == [(1, 60), (2, 70), (0, 80), (3, 90)]
}

test "a lesser label makes way for one that shares the held one's target" {
  labels = [label(95, 10), label(95, 10, 9), label(40, 90)]
  expect spread_around(labels, plain_rail, 0).dropped == [2]
}

test "the held label is kept even if it's the least important" {
  expect spread_around([label(60, 60, 9), label(30, 60)], plain_rail, 1).dropped == [0]
}

test "only the crowded side of the held label loses any" {
  labels = [label(5, 10, 8), label(6, 10, 9), label(20, 10), label(90, 10)]
  layout = spread_around(labels, plain_rail, 2)
  expect layout.dropped == [0]
  expect layout.starts() == [(1, 1), (2, 15), (3, 85)]
}

test "labels can fill both sides of the held one exactly, and one unit less drops from that side" {
  (first, last) = (label(0, 38), label(100, 48))
  rail = Rail { length: 100, gap: 2 }
  expect spread_around([first, label(45, 10), last], rail, 1).starts() == [(0, 0), (1, 40), (2, 52)]
  expect spread_around([first, label(44, 10), last], rail, 1).dropped == [0]
  expect spread_around([first, label(46, 10), last], rail, 1).dropped == [2]
}

test "a hold can drop a label that would fit on the rail without it" {
  labels = [label(10, 10), label(12, 10)]
  expect spread(labels, plain_rail).dropped.is_empty()
  expect spread_around(labels, plain_rail, 1).dropped == [0]
}

test "a label can be held against either end of the rail, but not past it" {
  rail = Rail { length: 100, gap: 4 }
  expect spread_around([label(5, 10)], rail, 0).starts() == [(0, 0)]
  expect spread_around([label(95, 10)], rail, 0).starts() == [(0, 90)]
  expect spread_around([label(50, 10), label(each(4, 96), 10)], rail, 1) fails HeldOffRail {
    index: 1,
  }
}

test "selecting a label keeps the one that holding it drops" {
  labels = [label(10, 20), label(20, 20), label(30, 20)]
  rail = Rail { length: 100, gap: 2 }
  layout = spread_selected(labels, rail, [1])
  expect layout.starts() == [(0, 0), (1, 22), (2, 44)] and layout.dropped.is_empty()
  expect layout.placed[1].connector == Connector { from: 20, to: 32 }
  expect spread_around(labels, rail, 1).dropped == [0]
}

test "a label that can't be held can be selected" {
  labels = [label(97, 20), label(80, 20)]
  rail = Rail { length: 100, gap: 2 }
  layout = spread_selected(labels, rail, [0])
  expect layout.starts() == [(1, 58), (0, 80)] and layout.dropped.is_empty()
  expect spread_around(labels, rail, 0) fails HeldOffRail { index: 0 }
}

test "a note that's one unit too far along to be held stops at the rail's end if it's selected" {
  margin = Rail { length: 100, gap: 4, anchor: :start }
  expect spread_around([label(50, 20), label(60, 40)], margin, 1).starts() == [(0, 36), (1, 60)]

  notes = [label(50, 20), label(61, 40)]
  expect spread_around(notes, margin, 1) fails HeldOffRail { index: 1 }

  layout = spread_selected(notes, margin, [1])
  expect layout.starts() == [(0, 36), (1, 60)]
  expect layout.placed[1].connector == Connector { from: 61, to: 60 }
}

// Only three of these fit on the crowded rail.
const one_too_many: List<Label> = [
  label(40, 20, 3),
  label(46, 20, 2),
  label(70, 20, 2),
  label(50, 40),
]

const crowded_rail = Rail { length: 100, gap: 2 }

test "the labels that stay settle as a block, which a hold can break up" {
  layout = spread(one_too_many, crowded_rail)
  expect layout.starts() == [(0, 21), (1, 43), (2, 65)] and layout.dropped == [3]
  expect layout.placed.map(each => (each.end, each.connector.from, each.connector.to))
    == [(41, 40, 31), (63, 46, 53), (85, 70, 75)]
  expect spread_around(one_too_many, crowded_rail, 1).starts() == [(0, 14), (1, 36), (2, 60)]
}

test "selecting changes which are shown only if the selected label wasn't" {
  plain = spread_selected(one_too_many, crowded_rail, [])
  expect plain.starts() == [(0, 21), (1, 43), (2, 65)] and plain.dropped == [3]

  shown = spread_selected(one_too_many, crowded_rail, [1])
  expect shown.starts() == [(0, 14), (1, 36), (2, 60)] and shown.dropped == [3]

  hidden = spread_selected(one_too_many, crowded_rail, [3])
  expect hidden.starts() == [(0, 0), (1, 22), (3, 44)] and hidden.dropped == [2]
}

test "a second choice goes as near its target as the first allows" {
  expect spread_selected(one_too_many, crowded_rail, [1, 0]).starts() == [(0, 14), (1, 36), (2, 60)]
}

test "a selected label reaches its target on a short rail if the others may slide off its end" {
  short = Rail { ..crowded_rail, length: 80 }
  expect spread_selected(one_too_many, short, [0], Overhang { after: 50 }).starts()
    == [(0, 30), (1, 52), (2, 74)]
}

test "the first choice has its way, and a label counts where it's first named" {
  labels = [label(80, 20), label(90, 20, 5), label(100, 20), label(110, 20, 9)]
  rail = Rail { length: 200 }
  expect spread_selected(labels, rail, [0, 2]).starts() == [(0, 70), (1, 90), (2, 110), (3, 130)]
  expect spread_selected(labels, rail, [2, 0]).starts() == [(0, 50), (1, 70), (2, 90), (3, 110)]
  expect spread_selected(labels, rail, [2, 0, 2]) == spread_selected(labels, rail, [2, 0])
}

test "labels between two selected ones settle as usual, in the room that's left" {
  labels = [label(10, 10), label(50, 10, 9), label(50, 10), label(90, 10)]
  expect spread_selected(labels, plain_rail, [3, 0]).starts() == [(0, 5), (1, 44), (2, 54), (3, 85)]
}

test "selecting nothing from no labels makes an empty layout" {
  expect spread_selected([], Rail { length: 0, gap: 5 }, []) == Layout { placed: [], dropped: [] }
}

test "notes slide out before the rail's start, as far as they may and no further than they must" {
  notes = [label(10, 40), label(20, 40), label(30, 40), label(200, 40)]
  margin = Rail { length: 300, gap: 5, anchor: :start }
  (little, plenty) = (Overhang { before: 25 }, Overhang { before: 500 })
  on_rail = [(0, 0), (1, 45), (2, 90), (3, 200)]
  expect spread_selected(notes, margin, [2]).starts() == on_rail
  expect spread_selected(notes, margin, [2], little).starts()
    == [(0, -25), (1, 20), (2, 65), (3, 200)]
  expect spread_selected(notes, margin, [2], plenty).starts()
    == [(0, -60), (1, -15), (2, 30), (3, 200)]
  expect spread_selected(notes, margin, [2, 1], plenty).starts()
    == [(0, -45), (1, 0), (2, 45), (3, 200)]
  expect spread_selected(notes, margin, [3], plenty).starts() == on_rail
  expect spread_selected(notes, margin, [], plenty).starts() == on_rail
}

test "a second choice that hung off the rail moves the first" {
  notes = [label(10, 40), label(20, 40), label(30, 40), label(200, 40)]
  margin = Rail { length: 300, gap: 5, anchor: :start }
  overhang = Overhang { before: 500 }
  expect spread_selected(notes, margin, [2], overhang).starts()
    == [(0, -60), (1, -15), (2, 30), (3, 200)]
  expect spread_selected(notes, margin, [2, 0], overhang).starts()
    == [(0, 0), (1, 45), (2, 90), (3, 200)]
}

test "a second choice that had been dropped can move the first, even with no overhang" {
  notes = [label(0, 40), label(10, 20), label(50, 50, 2)]
  margin = Rail { length: 100, anchor: :start }
  expect spread_selected(notes, margin, [1]).starts() == [(1, 10), (2, 50)]
  expect spread_selected(notes, margin, [1, 0]).starts() == [(0, 0), (1, 40)]
}

test "a second choice that had been dropped needn't move the first" {
  notes = [label(0, 20), label(50, 40), label(50, 50, 2)]
  margin = Rail { length: 100, anchor: :start }
  alone = spread_selected(notes, margin, [0])
  expect alone.starts() == [(0, 0), (2, 50)] and alone.dropped == [1]

  both = spread_selected(notes, margin, [0, 1])
  expect both.starts() == [(0, 0), (1, 50)] and both.dropped == [2]
}

test "labels slide out past the rail's end too, but not a selected one" {
  labels = [label(70, 20), label(80, 20), label(95, 20)]
  (little, plenty) = (Overhang { after: 12 }, Overhang { after: 50 })
  expect spread_selected(labels, plain_rail, [0]).starts() == [(0, 40), (1, 60), (2, 80)]
  expect spread_selected(labels, plain_rail, [0], little).starts() == [(0, 52), (1, 72), (2, 92)]
  expect spread_selected(labels, plain_rail, [0], plenty).starts() == [(0, 60), (1, 80), (2, 100)]
  expect spread_selected(labels, plain_rail, [2], plenty).starts() == [(0, 40), (1, 60), (2, 80)]
}

test "labels can pass both ends at once, each as far as its own overhang allows" {
  labels = [label(5, 20), label(15, 20), label(85, 20), label(95, 20)]
  rail = Rail { length: 100, gap: 2 }
  expect spread_selected(labels, rail, [1, 2], Overhang { before: 30, after: 30 }).starts()
    == [(0, -17), (1, 5), (2, 75), (3, 97)]
  expect spread_selected(labels, rail, [1, 2], Overhang { before: 30, after: 5 }).starts()
    == [(0, -17), (1, 5), (2, 63), (3, 85)]
}

test "a selected label doesn't pass one that shares its target" {
  notes = [label(0, 40), label(0, 40)]
  margin = Rail { length: 1000, anchor: :start }
  expect spread_selected(notes, margin, [1]).starts() == [(0, 0), (1, 40)]
  expect spread_selected(notes, margin, [1], Overhang { before: 40 }).starts() == [(0, -40), (1, 0)]
}

test "an overhang makes no room, and a selected label that doesn't fit has no effect" {
  labels = [label(20, 60), label(50, 60, 9), label(90, 30), label(50, 120)]
  layout = spread_selected(labels, plain_rail, [3, 0, 1], Overhang { before: 500, after: 500 })
  expect layout.starts() == [(0, 0), (2, 70)] and layout.dropped == [1, 3]
}

const three_apart: List<Label> = [label(50, 20), label(100, 20), label(150, 20)]
const roomy_rail = Rail { length: 200, gap: 2 }

test "a dragged label follows the pointer, and its connector still starts at its target" {
  expect spread_dragged(three_apart, roomy_rail, 1, 100).starts() == [(0, 40), (1, 90), (2, 140)]

  clear = spread_dragged(three_apart, roomy_rail, 1, 110)
  expect clear.starts() == [(0, 40), (1, 100), (2, 140)]
  expect clear.placed[1].connector == Connector { from: 100, to: 110 }

  pushing = spread_dragged(three_apart, roomy_rail, 1, 140)
  expect pushing.starts() == [(0, 40), (1, 130), (2, 152)] and pushing.dropped.is_empty()
  expect pushing.placed[1].connector == Connector { from: 100, to: 140 }
  expect pushing.placed[2].connector == Connector { from: 150, to: 162 }
}

test "a dragged label stays on the rail when the pointer leaves it, whatever the overhangs" {
  overhang = each(Overhang {}, Overhang { before: 500, after: 500 })
  at_end = spread_dragged(three_apart, roomy_rail, 2, 260, overhang)
  expect at_end.starts() == [(0, 40), (1, 90), (2, 180)]
  expect at_end.placed[2].connector == Connector { from: 150, to: 190 }

  at_start = spread_dragged(three_apart, roomy_rail, 0, -30, overhang)
  expect at_start.starts() == [(0, 0), (1, 90), (2, 140)]
  expect at_start.placed[0].connector == Connector { from: 50, to: 10 }
}

test "a drag pushes labels past the rail's end, as far as they may and no further than they must" {
  labels = [label(50, 20), label(80, 20), label(95, 20)]
  (little, plenty) = (Overhang { after: 12 }, Overhang { after: 50 })
  expect spread_dragged(labels, plain_rail, 0, 70).starts() == [(0, 40), (1, 60), (2, 80)]
  expect spread_dragged(labels, plain_rail, 0, 70, little).starts() == [(0, 52), (1, 72), (2, 92)]
  expect spread_dragged(labels, plain_rail, 0, 70, plenty).starts() == [(0, 60), (1, 80), (2, 100)]
}

test "on a full rail, a label can only be dragged as far as the overhang" {
  labels = [label(10, 20), label(32, 20), label(54, 20)]
  rail = Rail { length: 64, gap: 2 }
  expect spread_dragged(labels, rail, 0, 54).starts() == [(0, 0), (1, 22), (2, 44)]

  slid = spread_dragged(labels, rail, 0, 54, Overhang { after: 10 })
  expect slid.starts() == [(0, 10), (1, 32), (2, 54)]
  expect slid.placed[0].connector == Connector { from: 10, to: 20 }
}

test "the labels that a drag leaves behind settle again" {
  labels = [label(40, 20), label(50, 20), label(60, 20)]
  rail = Rail { length: 200 }
  expect spread(labels, rail).starts() == [(0, 20), (1, 40), (2, 60)]
  expect spread_dragged(labels, rail, 2, 150).starts() == [(0, 25), (1, 45), (2, 140)]
}

test "a dragged note stops short of the pointer, unless those above it may slide out" {
  notes = [label(10, 40), label(20, 40), label(120, 40), label(200, 40)]
  margin = Rail { length: 300, gap: 5, anchor: :start }
  stopped = spread_dragged(notes, margin, 2, 30)
  expect stopped.starts() == [(0, 0), (1, 45), (2, 90), (3, 200)]
  expect stopped.placed[2].connector == Connector { from: 120, to: 90 }

  slid = spread_dragged(notes, margin, 2, 30, Overhang { before: 500 })
  expect slid.starts() == [(0, -60), (1, -15), (2, 30), (3, 200)]
  expect slid.placed[2].connector == Connector { from: 120, to: 30 }
}

test "a dragged label gets its room first, even if it's the least important" {
  layout = spread_dragged(one_too_many, crowded_rail, 3, 68)
  expect layout.starts() == [(0, 4), (1, 26), (3, 48)] and layout.dropped == [2]
  expect layout.placed[2].connector == Connector { from: 50, to: 68 }
}

test "a dragged label that's longer than the rail is dropped, and has no further effect" {
  layout = spread_dragged([label(30, 20), label(50, 120)], plain_rail, 1, 60)
  expect layout.starts() == [(0, 20)] and layout.dropped == [1]
}

test "a dragged label of odd size has its middle unit on the pointer" {
  expect spread_dragged([label(50, 5)], plain_rail, 0, 70).placed
    == [Placement { index: 0, start: 68, end: 73, connector: Connector { from: 50, to: 70 } }]
}

test "a label that's dragged past its neighbors' targets pushes them, so no connectors cross" {
  expect spread_dragged(three_apart, roomy_rail, 0, 120).starts() == [(0, 110), (1, 132), (2, 154)]

  far = spread_dragged(three_apart, roomy_rail, 0, 190)
  expect far.starts() == [(0, 136), (1, 158), (2, 180)]
  expect far.placed[0].connector == Connector { from: 50, to: 146 }

  expect spread_dragged(three_apart, roomy_rail, 2, 10).starts() == [(0, 0), (1, 22), (2, 44)]
  expect spread_dragged(three_apart, roomy_rail, 2, 10, Overhang { before: 500 }).starts()
    == [(0, -44), (1, -22), (2, 0)]
}

test "a dragged label doesn't pass one that shares its target" {
  labels = [label(50, 10), label(50, 10)]
  expect spread_dragged(labels, plain_rail, 0, 70).starts() == [(0, 65), (1, 75)]
  expect spread_dragged(labels, plain_rail, 1, 30).starts() == [(0, 15), (1, 25)]

  notes = [label(0, 40), label(0, 40)]
  margin = Rail { length: 300, gap: 5, anchor: :start }
  expect spread_dragged(notes, margin, 1, 0).starts() == [(0, 0), (1, 45)]
  expect spread_dragged(notes, margin, 1, 0, Overhang { before: 45 }).starts() == [(0, -45), (1, 0)]
}

const limit = 1_000_000_000_000
const most_important = 10_000_000_000
const longest_rail = Rail { length: limit, anchor: :start }

test "the ranges are the README's" {
  expect Position.of(each(-limit, limit)) is not none
  expect Length.of(each(0, limit)) is not none
  expect Importance.of(each(1, most_important)) is not none
  expect Position.of(each(-limit - 1, limit + 1)) is none
  expect Length.of(each(-1, limit + 1)) is none
  expect Importance.of(each(0, most_important + 1)) is none
}

test "the defaults are the README's" {
  expect Label { target: 0, size: 0 }.importance == 1
  expect Rail { length: 0 } == Rail { length: 0, gap: 0, anchor: :center }
  expect Overhang {} == Overhang { before: 0, after: 0 }
}

test "one part in ten billion decides which label moves, at the far end of the rail" {
  (first, second) = (limit - 30, limit - 21)
  first_wins = [label(first, 10, most_important), label(second, 10, most_important - 1)]
  expect spread(first_wins, longest_rail).starts() == [(0, first), (1, second + 1)]

  second_wins = [label(first, 10, most_important - 1), label(second, 10, most_important)]
  expect spread(second_wins, longest_rail).starts() == [(0, first - 1), (1, second)]
}

test "the least important label still moves the most important, if it's pushed far enough" {
  // Their overlap of 5 * 10^11 is shared in the ratio of 1 to 10^10.
  labels = [label(limit / 2, limit / 2, most_important), label(limit / 2, 0)]
  expect spread(labels, longest_rail).starts() == [(0, limit / 2 - 50), (1, limit - 50)]
}

test "a label or a gap can take the whole of the longest rail" {
  (lowest, highest) = (label(-limit, 0, most_important), label(limit, 0, most_important))
  expect spread([highest, label(-limit, limit)], Rail { length: limit }).starts()
    == [(1, 0), (0, limit)]

  rail = Rail { length: limit, gap: limit }
  expect spread([lowest, lowest, lowest], rail).starts() == [(0, 0), (1, limit)]
  expect spread_around([lowest, highest], rail, 1).starts() == [(0, 0), (1, limit)]
  expect spread_around([lowest, label(limit / 2, limit), highest], rail, 1).dropped == [0, 2]
}

test "a label can hang a whole rail's length off either end of the longest rail" {
  overhang = Overhang { before: limit, after: limit }
  expect spread_selected([label(-limit, limit), label(-limit, 0)], longest_rail, [1], overhang)
      .starts()
    == [(0, -limit), (1, 0)]

  rail = Rail { length: limit, gap: limit }
  expect spread_selected([label(limit, 0), label(limit, 0)], rail, [0], overhang).starts()
    == [(0, limit), (1, 2 * limit)]
}

test "a label can be dragged from one end of the range to the other" {
  rail = Rail { length: limit }
  connector = Connector { from: -limit, to: limit - 5 }
  expect spread_dragged([label(-limit, 10)], rail, 0, limit).placed
    == [Placement { index: 0, start: limit - 10, end: limit, connector }]

  // This is the furthest that a label can want to shift.
  (labels, widest_gap) = ([label(limit, 0), label(limit, 0)], Rail { ..rail, gap: limit })
  expect spread_dragged(labels, widest_gap, 1, -limit, Overhang { before: limit }).starts()
    == [(0, -limit), (1, 0)]
}

expect "{HeldOffRail { index: 3 }}" == "label 3 can't be held, as it would hang off the rail"
