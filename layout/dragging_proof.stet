// Why a drag is just a selection of one label, with another aim.

part of labelrail

// Nothing gets its room ahead of a label that's selected alone.
proof fn only_choice_stays_if_it_fits(labels: [Label], rail: Rail, index: Size, layout: Layout) {
  require index < labels.size, is_chosen(labels, rail, [index], layout)
  claim layout.dropped.has(index) == (size_of(labels, index) > rail.length)
}

// The aim only affects the wishes, and a pointer at the label's target leaves those the same.
proof fn pointer_at_target_changes_nothing(
  labels: [Label],
  rail: Rail,
  dragged: Size,
  overhang: Overhang,
) {
  require dragged < labels.size

  spec selecting = Selection { indexes: [dragged], aim: :own_target, overhang }
  spec dragging = Selection { ..selecting, aim: :pointer(labels[dragged].target) }

  claim spread_dragged(labels, rail, dragged, labels[dragged].target, overhang)
    == spread_selected(labels, rail, [dragged], overhang)

  kept = choose(labels, rail, [dragged], rail.length + rail.gap).kept
  order = in_rail_order(labels, kept)
  turns = Turns(labels, [dragged])
  wanted = pack(labels, order, rail).wanted
  prove wishes_of(labels, order, wanted, dragging.aim, turns)
    == wishes_of(labels, order, wanted, selecting.aim, turns)
  prove pin_selected(labels, order, rail, dragging, turns)
    == pin_selected(labels, order, rail, selecting, turns)
  prove arrange_selected(labels, kept, rail, dragging)
    == arrange_selected(labels, kept, rail, selecting)
}
