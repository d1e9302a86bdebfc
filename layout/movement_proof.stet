// Why the labels move as little as they can. Pooling shows that no nudge helps its fit, and this
// turns a rival layout into such a nudge.

part of labelrail

// Each label has its point's weight, and has moved as far as its shift is from its point.
spec fn stand_for(
  labels: [Label],
  rail: Rail,
  placed: [Placement],
  points: [pooling.Point],
  shifts: [pooling.Value],
) -> Bool {
  points.size == placed.size and shifts.size == placed.size and every at, each in placed {
    points[at].weight == importance_of(labels, each.index)
      and shifts[at] - points[at].value == movement_of(labels, rail, each)
  }
}

// A rival that's `nudge` beyond `near` pays at least the rate at half a unit for all of that way.
proof fn square_grows(weight: Int, error: Int, parts: Int, near: Int, nudge: Int) {
  require weight >= 0, parts >= 1
  require nudge <= 0 or near == parts * error + parts / 2
  require nudge >= 0 or near == parts * error - parts / 2
  claim weight * ((near + nudge) * (near + nudge)) - weight * (near * near)
    >= parts * pooling.nudge_cost(weight, error, nudge)

  // The difference of the squares is nudge * (2 * near + nudge), so bound its second factor.
  prove if nudge > 0 { 2 * near + nudge >= parts * (2 * error + 1) }

  // It's the same going down.
  prove if nudge < 0 { -2 * near - nudge >= parts * (1 - 2 * error) }
}

proof fn loss_covers_nudge(labels: [Label], rail: Rail, each: Placement, rival: Rival) {
  require rival.parts >= 1
  claim rival.loss(labels, rail, each)
    >= rival.parts * pooling.nudge_cost(
      importance_of(labels, each.index),
      movement_of(labels, rail, each),
      rival.nudge(each),
    )

  error = movement_of(labels, rail, each)
  near = rival.start_near(each) + rival.parts * (error - each.start)
  square_grows(importance_of(labels, each.index), error, rival.parts, near, rival.nudge(each))
}

proof fn losses_cover_nudges(
  labels: [Label],
  rail: Rail,
  placed: [Placement],
  points: [pooling.Point],
  shifts: [pooling.Value],
  rival: Rival,
  nudges: pooling.Nudges,
  count: Int,
) {
  require 0 <= count <= placed.size,
    rival.parts >= 1,
    stand_for(labels, rail, placed, points, shifts)
  require every at, each in placed { nudges.at(at) == rival.nudge(each) }
  decreases count
  claim placed[..count].sum(each => rival.loss(labels, rail, each))
    >= rival.parts * nudges.cost(points, shifts, 0, count)

  if count == 0 { return }
  losses_cover_nudges(labels, rail, placed, points, shifts, rival, nudges, count - 1)
  loss_covers_nudge(labels, rail, placed[count - 1], rival)
}

// Labels that share a shift touch each other, and those whose shift is at a limit are packed
// against that end of the stretch.
spec fn are_packed(
  rail: Rail,
  placed: [Placement],
  shifts: [pooling.Value],
  high: Int,
  to: Int,
) -> Bool {
  shifts.size == placed.size
    and (every at in 1..placed.size {
      placed[at].start - shifts[at] == placed[at - 1].end + rail.gap - shifts[at - 1]
    })
    and (placed.size == 0 or placed[0].start == shifts[0])
    and (placed.size == 0 or placed[placed.size - 1].end - shifts[placed.size - 1] + high == to)
}

// How far ahead of ours the rival has a label, plus our shift. That's the rival's own shift.
spec fn Rival.shift(self, each: Placement, ours: Int) -> Int {
  @start(each) - @parts * each.start + @parts * ours
}

proof fn rival_shifts_rise(
  rail: Rail,
  placed: [Placement],
  shifts: [pooling.Value],
  low: Int,
  high: Int,
  to: Int,
  rival: Rival,
  a: Int,
  b: Int,
) {
  require are_packed(rail, placed, shifts, high, to), rival.is_spaced(rail, placed, low, to)
  require 0 <= a <= b < placed.size
  decreases b
  claim rival.shift(placed[a], shifts[a]) <= rival.shift(placed[b], shifts[b])

  if a == b { return }
  rival_shifts_rise(rail, placed, shifts, low, high, to, rival, a, b - 1)
}

proof fn rival_is_no_better(
  labels: [Label],
  rail: Rail,
  placed: [Placement],
  points: [pooling.Point],
  shifts: [pooling.Value],
  low: Int,
  high: Int,
  to: Int,
  rival: Rival,
) {
  require stand_for(labels, rail, placed, points, shifts),
    are_packed(rail, placed, shifts, high, to)
  require rival.is_spaced(rail, placed, low, to)
  require every nudges: pooling.Nudges {
    if nudges.are_allowed(shifts, low, high) { nudges.are_no_help(points, shifts, points.size) }
  }

  claim rival.is_beaten(labels, rail, placed)

  nudges = pooling.Nudges { by_point: placed.map(each => rival.nudge(each)) }
  last = placed.size - 1
  prove every at in 1..placed.size {
    if shifts[at - 1] == shifts[at] { nudges.at(at - 1) <= nudges.at(at) }
  }

  prove every at in 0..placed.size {
    if shifts[at] == low { nudges.at(at) >= 0 }
  } by {
    rival_shifts_rise(rail, placed, shifts, low, high, to, rival, 0, at)
  }

  prove every at in 0..placed.size {
    if shifts[at] == high { nudges.at(at) <= 0 }
  } by {
    rival_shifts_rise(rail, placed, shifts, low, high, to, rival, at, last)
  }

  // So the rival's nudges are among those that pooling has shown to be no help.
  prove nudges.are_allowed(shifts, low, high)
  losses_cover_nudges(labels, rail, placed, points, shifts, rival, nudges, placed.size)
}

proof fn losses_add_up(labels: [Label], rail: Rail, placed: [Placement], rival: Rival) {
  claim placed.sum(each => rival.loss(labels, rail, each))
    == placed.sum(each => cost(labels, rail, each.index, rival.start(each), rival.parts))
      - placed.sum(each => cost(labels, rail, each.index, rival.start_near(each), rival.parts))

  if placed.size > 0 {
    losses_add_up(labels, rail, placed[..placed.size - 1], rival)
  }
}

// In whole units, a rival's loss is all that it costs beyond ours.
proof fn whole_loss(labels: [Label], rail: Rail, placed: [Placement], rival: Rival) {
  require rival.parts == 1
  claim placed.sum(each => rival.loss(labels, rail, each))
    == placed.sum(each => cost(labels, rail, each.index, rival.start(each), 1))
      - placed.sum(each => cost(labels, rail, each.index, each.start, 1))

  if placed.size > 0 { whole_loss(labels, rail, placed[..placed.size - 1], rival) }
}

// The proofs work with `is_beaten`, since losses add up from one run to the next. This turns it
// into the term that the calls promise.
proof fn beaten_rivals_do_no_better(labels: [Label], rail: Rail, placed: [Placement]) {
  claim every rival: Rival {
    if rival.is_beaten(labels, rail, placed) { rival.does_no_better(labels, rail, placed) }
  } by {
    losses_add_up(labels, rail, placed, rival)
    if rival.parts == 1 { whole_loss(labels, rail, placed, rival) }
  }
}

// Bringing a fair rival near to ours leaves it fair, so `gains_only_by_rounding` compares real
// layouts.
pub proof fn near_is_fair(
  labels: [Label],
  rail: Rail,
  placed: [Placement],
  held: Size?,
  rival: Rival,
  near: Rival,
) {
  require are_spaced(labels, rail, placed, 0, rail.length), rival.is_fair(rail, placed, held)
  require near.parts == rival.parts,
    every each in placed { near.start(each) == rival.start_near(each) }
  claim near.is_fair(rail, placed, held)
}
