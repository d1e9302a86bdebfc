// Why adding choices that were on the rail moves no earlier one. Take the earlier ones in turn, and
// suppose that the two layouts agree so far. Each layout is then a rival of the other, so neither
// has the next choice any nearer its target, and only one place is nearest.

part of labelrail

spec fn as_rival(labels: [Label], placed: [Placement]) -> Rival {
  starts = range_list(0, labels.size).map(index => {
    placed.first_where(each => each.index == index)?.start else 0
  })

  Rival { parts: 1, starts }
}

// It keeps the rules of selecting for `favored`, and has all of `selected` on the rail.
spec fn is_best_for(
  labels: [Label],
  rail: Rail,
  favored: [Size],
  selected: [Size],
  overhang: Overhang,
  placed: [Placement],
) -> Bool {
  selection = Selection { indexes: favored, aim: :own_target, overhang }
  are_spaced(labels, rail, placed, -overhang.before, rail.length + overhang.after)
    and keep_list_order(labels, placed, none)
    and selected_are_on_rail(rail, placed, selected)
    and selected_are_nearest(labels, rail, placed, selection)
}

spec fn are_same_labels(ours: [Placement], theirs: [Placement]) -> Bool {
  ours.size == theirs.size and every at, each in ours { theirs[at].index == each.index }
}

// The two layouts agree on the labels that were selected before `turn`.
spec fn agree_before(selected: [Size], ours: [Placement], theirs: [Placement], turn: Int) -> Bool {
  ours.size == theirs.size and every at, each in ours {
    turn_of(selected, each.index) >= turn or theirs[at].start == each.start
  }
}

proof fn other_is_allowed(
  labels: [Label],
  rail: Rail,
  selected: [Size],
  overhang: Overhang,
  ours: [Placement],
  theirs: [Placement],
) {
  require are_same_labels(ours, theirs), keep_list_order(labels, theirs, none)
  require every each in ours { is_true_to_label(labels, rail, each) }
  require are_spaced(labels, rail, theirs, -overhang.before, rail.length + overhang.after)
  require selected_are_on_rail(rail, theirs, selected)
  claim every at, each in ours { as_rival(labels, theirs).start(each) == theirs[at].start }
  claim as_rival(labels, theirs).is_allowed(rail, ours, selected, overhang)
}

proof fn choices_agree(
  labels: [Label],
  rail: Rail,
  earlier: [Size],
  selected: [Size],
  overhang: Overhang,
  before: [Placement],
  after: [Placement],
  count: Int,
) {
  require 0 <= count <= earlier.size <= selected.size, earlier == selected[..earlier.size]
  require are_same_labels(before, after)
  require is_best_for(labels, rail, earlier, selected, overhang, before)
  require is_best_for(labels, rail, selected, selected, overhang, after)
  decreases count
  claim agree_before(earlier, before, after, count)

  if count == 0 { return }
  choices_agree(labels, rail, earlier, selected, overhang, before, after, count - 1)

  // Each layout is a rival of the other, and leaves the choices so far where they are.
  other_is_allowed(labels, rail, earlier, overhang, before, after)
  other_is_allowed(labels, rail, selected, overhang, after, before)
  prove as_rival(labels, after).keeps_choices(before, earlier, count - 1)

  // It's the same the other way around.
  prove as_rival(labels, before).keeps_choices(after, selected, count - 1)
}
