// Spreads labels or margin notes along one line, so that they keep their order, never overlap and
// sit as near their targets as possible.
//
// Positions are whole numbers in any unit, such as pixels, so the gaps are exact.

pub module

// A program that adds the package goes by these lines, and not by each function's claims.
must not panic
must terminate

// The terms that the claims below use.
part layout/rules

// The code behind the calls.
part layout/dropping, layout/holding, layout/measuring, layout/selecting, layout/settling

// The proofs, starting with what they share.
part layout/terms, layout/lemmas
part layout/adding_proof, layout/dragging_proof, layout/fitting_proof, layout/holding_proof
part layout/movement_proof, layout/nearness_proof, layout/rest_proof, layout/selecting_proof
part layout/showing_proof

import ./layout/pinning
import ./layout/pooling
import ./layout/sides { Sides }

// These limits keep the arithmetic exact, however many labels there are.
pub type Position = Int where -1_000_000_000_000 <= it <= 1_000_000_000_000
pub type Length = Int where 0 <= it <= 1_000_000_000_000
pub type Importance = Int where 1 <= it <= 10_000_000_000

// A label takes up `size` units of the rail. Its target may be off the rail. Its importance is the
// weight of its squared movement, and its rank when labels have to be dropped.
pub data Label { target: Position, size: Length, importance: Importance = 1 }

// The point of a label that wants to be at its target. `center` suits the names on a chart, and
// `start` suits notes that begin level with their line. The center of an odd size is rounded down.
pub type Anchor = center | start

// The rail runs from 0 to `length`. The gap is kept between labels, and not at the rail's ends.
pub data Rail { length: Length, gap: Length = 0, anchor: Anchor = :center }

// How far past each end of the rail the labels that aren't selected or dragged may reach.
pub data Overhang { before: Length = 0, after: Length = 0 }

// The line that ties a label to what it names. It runs from the label's target to its anchor, and
// both are positions along the rail. How far apart they are across it is up to whoever draws them.
pub data Connector { from: Int, to: Int }

// The label at `index` in the caller's list covers start..end.
pub data Placement { index: Size, start: Int, end: Int, connector: Connector }

// `placed` is in order along the rail. `dropped` has the other labels' indexes, lowest first.
pub data Layout { placed: List<Placement>, dropped: List<Size> }

// The held label would hang off the rail at its target, so it can't be held there.
pub data HeldOffRail { index: Size }

HeldOffRail is Shown {
  fn text(self) -> Text {
    "label {@index} can't be held, as it would hang off the rail"
  }
}

// Lays out labels that come in any order. Those with the same target keep the order of the list.
pub fn spread(labels: [Label], rail: Rail) -> Layout {
  claim never panics
  claim terminates
  claim are_spaced(labels, rail, result.placed, 0, rail.length)
  claim keep_list_order(labels, result.placed, none)
  claim nothing_collides(result.placed)
  claim all_move_least(labels, rail, result.placed, none)
  claim accounts_for_all(labels, result)
  claim result.dropped.is_sorted()
  claim every index in result.dropped {
    is_crowded_out(labels, rail, [], result.placed, index, rail.length)
  }

  claim result.dropped.is_empty() == all_fit(labels, rail)
  claim drops_only_if_forced(labels, rail, result, none)

  whole = Stretch { from: 0, to: rail.length + rail.gap }
  choice = choose(labels, rail, [], whole.to)
  spec kept = choice.kept
  placed = arrange(labels, choice.kept, rail, whole)

  proof no_layout_needs_less_room(labels, rail)
  proof room_adds_up(labels, rail, labels.size)
  proof placing_keeps_the_room(labels, rail, [], kept, placed)
  proof spaced_labels_never_collide(labels, rail, placed, 0, rail.length)
  proof beaten_rivals_do_no_better(labels, rail, placed)
  Layout { placed, dropped: choice.dropped.sorted() }
}

// Like `spread`, but the label at index `held` stays exactly at its target, and is never dropped.
// Each side of it has only its own room. Labels that share its target stay on the side that the
// list puts them on, unless that would cost a label its place.
pub fn spread_around(labels: [Label], rail: Rail, held: Size) -> Layout fails HeldOffRail {
  require held < labels.size
  claim never panics
  claim terminates
  claim if would_hang_off(labels, rail, held) {
    fails HeldOffRail { index: held }
  } else {
    succeeds
  }

  claim if succeeds {
    any each in result.placed {
      each.index == held and each.connector.to == labels[held].target
    }
  }

  claim if succeeds { are_spaced(labels, rail, result.placed, 0, rail.length) }
  claim if succeeds { keep_list_order(labels, result.placed, held) }
  claim if succeeds { swaps_only_if_forced(labels, rail, result.placed, held) }
  claim if succeeds { nothing_collides(result.placed) }
  claim if succeeds { all_move_least(labels, rail, result.placed, held) }
  claim if succeeds { accounts_for_all(labels, result) }
  claim if succeeds { result.dropped.is_sorted() }
  claim if succeeds {
    every index in result.dropped {
      is_crowded_out_around(labels, rail, as_ints(indexes_in(result.placed)), index, held)
    }
  }

  claim if succeeds {
    result.dropped.is_empty() == can_fit_around(labels, rail, range_list(0, labels.size), held)
  }

  claim if succeeds { drops_only_if_forced(labels, rail, result, held) }

  pivot = rail.place(labels[held], held, rail.ideal_start(labels[held]))
  if pivot.start < 0 or pivot.end > rail.length { fail HeldOffRail { index: held } }

  (choice, cut) = choose_around(labels, rail, held, pivot.start, rail.length - pivot.end)
  placed = arrange_around(labels, choice.kept, rail, pivot, cut)

  proof no_hold_needs_less_room(labels, rail, held)
  proof placing_keeps_the_room_around(labels, rail, held, choice.kept, placed)
  proof spaced_labels_never_collide(labels, rail, placed, 0, rail.length)
  Layout { placed, dropped: choice.dropped.sorted() }
}

// Like `spread`, but favors the labels whose indexes are in `selected`, first choice first. They
// get their room before the rest, and each goes as near its target as the earlier ones allow.
// Unlike a hold, that costs no label its place if `spread` shows the selected ones too. The rest
// may be pushed past the rail's ends as far as `overhang` says, which makes no room for more of
// them. Adding a choice that hung off the rail, or was dropped, can move an earlier one.
pub fn spread_selected(
  labels: [Label],
  rail: Rail,
  selected: [Size],
  overhang: Overhang = Overhang {},
) -> Layout {
  require every index in selected { index < labels.size }
  claim never panics
  claim terminates
  claim are_spaced(labels, rail, result.placed, -overhang.before, rail.length + overhang.after)
  claim selected_are_on_rail(rail, result.placed, selected)
  claim selected_are_nearest(labels, rail, result.placed, Selection {
    indexes: selected,
    aim: :own_target,
    overhang,
  })

  claim overhangs_are_packed(rail, result.placed, selected)
  claim overhang_only_if_forced(rail, result.placed, selected, overhang)
  claim rest_move_least(labels, rail, result.placed, selected)
  claim keep_list_order(labels, result.placed, none)
  claim nothing_collides(result.placed)
  claim accounts_for_all(labels, result)
  claim result.dropped.is_sorted()
  claim every index in result.dropped {
    is_crowded_out(labels, rail, selected, result.placed, index, rail.length)
  }

  claim room_of(labels, rail, result.placed) <= rail.length + rail.gap
  claim result.dropped.is_empty() == all_fit(labels, rail)
  claim drops_only_if_forced(labels, rail, result, none)

  lay_out_selection(labels, rail, Selection { indexes: selected, aim: :own_target, overhang })
}

// Like selecting the label at index `dragged` alone, but its anchor goes as near `pointer` as it
// can. Its connector still starts at its target, so it pushes the others along and never passes
// one, which would cross their connectors.
pub fn spread_dragged(
  labels: [Label],
  rail: Rail,
  dragged: Size,
  pointer: Position,
  overhang: Overhang = Overhang {},
) -> Layout {
  require dragged < labels.size
  claim never panics
  claim terminates
  claim is_nearest_pointer(rail, result.placed, dragged, pointer, overhang)
  claim result.dropped.has(dragged) == (labels[dragged].size > rail.length)

  // The rest are the rules of selecting, and go by the labels' real targets.
  claim are_spaced(labels, rail, result.placed, -overhang.before, rail.length + overhang.after)
  claim selected_are_on_rail(rail, result.placed, [dragged])
  claim overhangs_are_packed(rail, result.placed, [dragged])
  claim overhang_only_if_forced(rail, result.placed, [dragged], overhang)
  claim rest_move_least(labels, rail, result.placed, [dragged])
  claim keep_list_order(labels, result.placed, none)
  claim nothing_collides(result.placed)
  claim accounts_for_all(labels, result)
  claim result.dropped.is_sorted()
  claim every index in result.dropped {
    is_crowded_out(labels, rail, [dragged], result.placed, index, rail.length)
  }

  claim room_of(labels, rail, result.placed) <= rail.length + rail.gap
  claim result.dropped.is_empty() == all_fit(labels, rail)
  claim drops_only_if_forced(labels, rail, result, none)

  selection = Selection { indexes: [dragged], aim: :pointer(pointer), overhang }
  layout = lay_out_selection(labels, rail, selection)
  proof only_choice_stays_if_it_fits(labels, rail, dragged, layout)
  layout
}

// Selecting labels that the plain layout shows changes neither which are shown nor their order.
pub proof fn selecting_loses_nothing(
  labels: [Label],
  rail: Rail,
  selected: [Size],
  overhang: Overhang,
) {
  require every index in selected {
    index < labels.size and indexes_in(spread(labels, rail).placed).has(index)
  }

  claim indexes_in(spread_selected(labels, rail, selected, overhang).placed)
    == indexes_in(spread(labels, rail).placed)

  plain = spread(labels, rail)
  if plain.placed.size > 0 {
    run_needs_its_room(labels, rail, plain.placed, 0, plain.placed.size)
  }

  both_show_the_same(
    labels,
    rail,
    [],
    selected,
    plain,
    spread_selected(labels, rail, selected, overhang),
  )
}

// If the choices after the first `count` were all showing wholly on the rail, adding them moves
// none of the earlier ones, and the same labels are shown in the same order.
pub proof fn adding_from_the_rail_moves_no_choice(
  labels: [Label],
  rail: Rail,
  selected: [Size],
  count: Size,
  overhang: Overhang,
) {
  require count <= selected.size, every index in selected { index < labels.size }

  spec before = spread_selected(labels, rail, selected[..count], overhang)
  spec after = spread_selected(labels, rail, selected, overhang)

  require every index in selected[count..] { indexes_in(before.placed).has(index) }
  require selected_are_on_rail(rail, before.placed, selected)

  claim indexes_in(after.placed) == indexes_in(before.placed)
  claim every at, each in before.placed {
    if is_selected(selected[..count], each.index) { after.placed[at] == each }
  }

  both_show_the_same(labels, rail, selected[..count], selected, before, after)
  choices_agree(
    labels,
    rail,
    selected[..count],
    selected,
    overhang,
    before.placed,
    after.placed,
    count,
  )
}

// An empty selection gives exactly the plain layout, whatever the overhangs.
pub proof fn selecting_nothing_is_plain(labels: [Label], rail: Rail, overhang: Overhang) {
  claim spread_selected(labels, rail, [], overhang) == spread(labels, rail)

  no_pins_leave_one_run(labels, rail, overhang)
}

// Dragging a label to its own target gives exactly the layout that selecting it alone does.
pub proof fn dragging_to_target_is_selecting(
  labels: [Label],
  rail: Rail,
  dragged: Size,
  overhang: Overhang,
) {
  require dragged < labels.size
  claim spread_dragged(labels, rail, dragged, labels[dragged].target, overhang)
    == spread_selected(labels, rail, [dragged], overhang)

  pointer_at_target_changes_nothing(labels, rail, dragged, overhang)
}

// Wherever the pointer goes, a drag shows the labels that selecting does, in the same order. So
// none vanishes or changes places along the way.
pub proof fn dragging_shows_what_selecting_does(
  labels: [Label],
  rail: Rail,
  dragged: Size,
  pointer: Position,
  overhang: Overhang,
) {
  require dragged < labels.size
  claim indexes_in(spread_dragged(labels, rail, dragged, pointer, overhang).placed)
    == indexes_in(spread_selected(labels, rail, [dragged], overhang).placed)

  dragging = spread_dragged(labels, rail, dragged, pointer, overhang)
  selecting = spread_selected(labels, rail, [dragged], overhang)
  both_show_the_same(labels, rail, [dragged], [dragged], dragging, selecting)
}
