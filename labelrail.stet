// Spreads labels or margin notes along one line, so that they keep their order, never overlap and
// sit as near their targets as possible.
//
// Positions are whole numbers in any unit, such as pixels, so the gaps are exact.

pub module

// A program that adds the package goes by these lines, and not by each function's claims.
must not panic
must terminate

part layout/dropping, layout/fitting_proof, layout/lemmas, layout/movement_proof
part layout/rules, layout/settling

import ./layout/pooling

// These limits keep the arithmetic exact, however many labels there are.
pub type Position = Int where -1_000_000_000_000 <= it <= 1_000_000_000_000
pub type Length = Int where 0 <= it <= 1_000_000_000_000
pub type Importance = Int where 1 <= it <= 10_000_000_000

// A label takes up `size` units of the rail. Its target may be off the rail. Its importance is the
// weight of its squared movement, and its rank when labels have to be dropped.
pub data Label { target: Position, size: Length, importance: Importance = 1 }

// The point of a label that wants to be at its target. `center` suits the names on a chart, and
// `start` suits notes that begin level with their line. The center of an odd size is rounded down.
pub type Anchor = center | start

// The rail runs from 0 to `length`. The gap is kept between labels, and not at the rail's ends.
pub data Rail { length: Length, gap: Length = 0, anchor: Anchor = :center }

// The line that ties a label to what it names. It runs from the label's target to its anchor, and
// both are positions along the rail. How far apart they are across it is up to whoever draws them.
pub data Connector { from: Int, to: Int }

// The label at `index` in the caller's list covers start..end.
pub data Placement { index: Size, start: Int, end: Int, connector: Connector }

// `placed` is in order along the rail. `dropped` has the other labels' indexes, lowest first.
pub data Layout { placed: List<Placement>, dropped: List<Size> }

// The held label would hang off the rail at its target, so it can't be held there.
pub data HeldOffRail { index: Size }

HeldOffRail is Shown {
  fn text(self) -> Text {
    "label {@index} can't be held, as it would hang off the rail"
  }
}

// Lays out labels that come in any order. Those with the same target keep the order of the list.
pub fn spread(labels: [Label], rail: Rail) -> Layout {
  claim never panics
  claim terminates
  claim are_spaced(labels, rail, result.placed, 0, rail.length)
  claim keep_list_order(labels, result.placed, none)
  claim nothing_collides(result.placed)
  claim moves_least(labels, rail, result.placed, none)
  claim is_last_of_equals(labels, rail, result.placed, none)
  claim is_rounded_best(labels, rail, result.placed, none)
  claim accounts_for_all(labels, result)
  claim result.dropped.is_sorted()
  claim every index in result.dropped {
    is_crowded_out(labels, rail, result.placed, index, rail.length)
  }

  claim result.dropped.is_empty() == all_fit(labels, rail)
  claim drops_only_if_forced(labels, rail, result, none)

  proof no_layout_needs_less_room(labels, rail)
  prove indexes_of(labels).sum(index => room_for(labels, rail, index))
    == labels.sum(label => label.size) + labels.size * rail.gap

  whole = Stretch { from: 0, to: rail.length + rail.gap }
  layout = arrange(labels, indexes_of(labels), rail, whole)
  proof spaced_labels_never_collide(labels, rail, layout.placed)
  proof unbeaten_is_best(labels, rail, layout.placed, none)
  Layout { placed: layout.placed, dropped: layout.dropped.sorted() }
}

// Like `spread`, but the label at index `held` stays exactly at its target, and is never dropped.
// The others can't pass it, so each side of it has only its own room.
pub fn spread_around(labels: [Label], rail: Rail, held: Size) -> Layout fails HeldOffRail {
  require held < labels.size
  claim never panics
  claim terminates
  claim if would_hang_off(labels, rail, held) {
    fails HeldOffRail { index: held }
  } else {
    succeeds
  }

  claim if succeeds {
    any each in result.placed {
      each.index == held and each.connector.to == labels[held].target
    }
  }

  claim if succeeds { are_spaced(labels, rail, result.placed, 0, rail.length) }
  claim if succeeds { keep_list_order(labels, result.placed, none) }
  claim if succeeds { nothing_collides(result.placed) }
  claim if succeeds { moves_least(labels, rail, result.placed, held) }
  claim if succeeds { is_last_of_equals(labels, rail, result.placed, held) }
  claim if succeeds { is_rounded_best(labels, rail, result.placed, held) }
  claim if succeeds { accounts_for_all(labels, result) }
  claim if succeeds { result.dropped.is_sorted() }
  claim if succeeds {
    every at, each in result.placed {
      if each.index == held {
        every index in result.dropped {
          is_crowded_out_beside(labels, rail, result.placed, index, at)
        }
      }
    }
  }

  claim if succeeds {
    result.dropped.is_empty() == all_fit_around(labels, rail, held)
  }

  claim if succeeds { drops_only_if_forced(labels, rail, result, held) }

  proof no_hold_needs_less_room(labels, rail, held)

  pivot = rail.place(labels[held], held, rail.ideal_start(labels[held]))
  if pivot.start < 0 or pivot.end > rail.length { fail HeldOffRail { index: held } }

  (lower, higher) = split_around(labels, held)
  below = Stretch { from: 0, to: pivot.start }
  above = Stretch { from: pivot.end + rail.gap, to: rail.length + rail.gap }
  earlier = arrange(labels, lower, rail, below)
  later = arrange(labels, higher, rail, above)
  spec before = earlier
  spec after = later
  placed = earlier.placed + [pivot] + later.placed

  spec middle = before.placed.size
  prove placed[..middle] == before.placed and placed[middle + 1..] == after.placed
  prove every at, each in placed {
    if each.index == held { at == middle }
  }

  prove every index in before.dropped { is_crowded_out_beside(labels, rail, placed, index, middle) }
  prove every index in after.dropped { is_crowded_out_beside(labels, rail, placed, index, middle) }

  prove every rival: Rival {
    if rival.is_fair(rail, placed, held) { rival.is_beaten(labels, rail, placed) }
  } by {
    both_sides_are_unbeaten(labels, rail, before.placed, pivot, after.placed, rival)
  }

  proof spaced_labels_never_collide(labels, rail, placed)
  proof unbeaten_is_best(labels, rail, placed, held)

  Layout { placed, dropped: (earlier.dropped + later.dropped).sorted() }
}

fn indexes_of(labels: [Label]) -> List<Size> {
  claim result.size == labels.size and every at in 0..result.size { result[at] == at }
  claim every index: Size {
    result.count_of(index) == if index < labels.size { 1 } else { 0 }
  }

  List.filled_by(labels.size, index => Size(index))
}

// The indexes of the labels that come before the held one, and of those that come after it.
fn split_around(labels: [Label], held: Size) -> (List<Size>, List<Size>) {
  proved require held < labels.size
  claim are_either_side(labels, held, result.0, result.1, labels.size)
  claim every rail: Rail {
    take_their_room(labels, rail, held, result.0, result.1, labels.size)
  }

  var lower = List<Size>(), higher = List<Size>()
  for index in 0..labels.size {
    invariant every rail: Rail { take_their_room(labels, rail, held, lower, higher, index) }

    if precedes(labels, index, held) {
      lower.push(index)
    } else if index != held {
      higher.push(index)
    }
  }

  (lower, higher)
}

// Places as many of the labels at `indexes` as fit in a stretch.
fn arrange(labels: [Label], indexes: [Size], rail: Rail, stretch: Stretch) -> Layout {
  proved require every index in indexes { index < labels.size }
  proved require every index: Size { indexes.count_of(index) <= 1 }
  proved require 0 <= stretch.from <= stretch.to <= rail.length + rail.gap
  claim are_spaced(labels, rail, result.placed, stretch.from, stretch.to - rail.gap)
  claim keep_list_order(labels, result.placed, none)
  claim is_settled(labels, rail, result.placed, stretch.from, stretch.to - rail.gap)
  claim every index: Size { mentions(result, index) == indexes.count_of(index) }
  claim every each in result.placed { indexes.has(each.index) }
  claim every index in result.dropped { indexes.has(index) }
  claim every index in result.dropped {
    is_crowded_out(labels, rail, result.placed, index, stretch.to - stretch.from - rail.gap)
  }

  claim result.dropped.is_empty()
    == (indexes.sum(index => room_for(labels, rail, index)) <= stretch.to - stretch.from)

  choice = choose(labels, indexes, rail, stretch.to - stretch.from)
  spec chosen = choice
  var order = choice.kept
  order.sort_with((a, b) => precedes(labels, a, b))
  prove is_permutation(order, chosen.kept) and every index in order { index < labels.size }
  proof has_no_repeats(order)
  placed = settle(labels, order, rail, stretch)

  prove every index in chosen.dropped {
    placed.sum(each => room_ahead(labels, rail, each.index, index))
      == chosen.kept.sum(each => room_ahead(labels, rail, each, index))
  } by {
    same_room_ahead(labels, rail, chosen.kept, placed, index)
  }

  Layout { placed, dropped: choice.dropped }
}

// The order along the rail.
fn precedes(labels: [Label], a: Size, b: Size) -> Bool {
  labels[a].target < labels[b].target or (labels[a].target == labels[b].target and a < b)
}

// A part of the rail that labels share. Each takes its footprint from it, so a stretch that reaches
// the rail's end runs one gap past it.
type Stretch { from: Int, to: Int }

// The room that a label needs, with the gap that follows it.
fn Rail.footprint(self, label: Label) -> Int { label.size + @gap }

// Where a label starts if it doesn't have to move.
fn Rail.ideal_start(self, label: Label) -> Int {
  match @anchor {
    :center => label.target - label.size / 2
    :start => label.target
  }
}

fn Rail.place(self, label: Label, index: Size, start: pooling.Value) -> Placement {
  movement = start - @ideal_start(label)
  connector = Connector { from: label.target, to: label.target + movement }
  Placement { index, start, end: start + label.size, connector }
}
