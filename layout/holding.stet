// Holds one label on its target. That cuts the rail in two, so the labels before it and those after
// it are each given their own room, and are settled separately.

part of labelrail

// Like `choose`, for the labels around a held one, given the room `before` and `after` it. Those
// that share its target can go on either side, so this also returns the cut that divides them. The
// first `cut` of the caller's list go before it.
fn choose_around(
  labels: [Label],
  rail: Rail,
  held: Size,
  before: Int,
  after: Int,
) -> (Choice, Int) {
  proved require held < labels.size, before >= 0, after >= 0
  proved require before == target_of(labels, held) - anchor_offset(labels, rail, held)
  proved require after == rail.length - before - size_of(labels, held)
  spec kept_ints = as_ints(result.0.kept)
  claim every index: Size {
    result.0.kept.count_of(index) + result.0.dropped.count_of(index)
      == if index < labels.size and index != held { 1 } else { 0 }
  }

  claim 0 <= result.1 <= labels.size and fit_around(labels, rail, kept_ints, held, result.1)
  claim is_nearest_cut(labels, rail, kept_ints, held, result.1)
  claim every index in result.0.dropped {
    is_crowded_out_around(labels, rail, kept_ints, index, held)
  }

  claim result.0.dropped.is_empty()
    == can_fit_around(labels, rail, range_list(0, labels.size), held)

  ranked = by_rank(labels)
  var kept = List<Size>(), dropped = List<Size>()
  var room = Sides.new(before, after, labels.size + 2)
  for done, index in ranked {
    invariant every each: Size {
      kept.count_of(each) + dropped.count_of(each)
        == if each == held { 0 } else { ranked[..done].count_of(each) }
    }

    invariant room.before == before and room.after == after and room.taken.size() == labels.size + 2
    invariant is_taken_by(labels, rail, as_ints(kept), held, room)
    invariant every each in kept {
      every later in done..ranked.size { matters_more(labels, each, ranked[later]) }
    }

    invariant every each in dropped {
      every later in done..ranked.size { matters_more(labels, each, ranked[later]) }
    }

    invariant every each in dropped {
      is_crowded_out_around(labels, rail, as_ints(kept), each, held)
    }

    if index == held { continue }
    if room.try_take(slot_of(labels, index, held), rail.footprint(labels[index])) {
      prove every each in dropped {
        is_crowded_out_around(labels, rail, as_ints(kept) + [Int(index)], each, held)
      } by {
        lesser_changes_nothing(labels, rail, as_ints(kept), index, each, held)
      }

      spec earlier = kept
      kept.push(index)
      prove as_ints(kept) == as_ints(earlier) + [Int(index)]
    } else {
      proof refused_is_crowded_out(labels, rail, as_ints(kept), index, held)
      dropped.push(index)
    }
  }

  prove is_permutation(ranked, kept + dropped + [held])
  proof permutation_map(ranked, kept + dropped + [held], index => Int(index))
  prove as_ints(kept + dropped + [held]) == as_ints(kept) + as_ints(dropped) + [Int(held)]
  prove fit_around(labels, rail, as_ints(kept), held, room.first_cut)
  proof drops_mean_no_fit(labels, rail, as_ints(kept), as_ints(dropped), held)

  // The held label stays as near as it can to its place in the list.
  (Choice { kept, dropped }, held.clamp(room.first_cut, room.last_cut))
}

// Labels that share the held one's target have a slot each, between those that must go before it
// and those that must go after it.
fn slot_of(labels: [Label], index: Size, held: Size) -> Int {
  (target, held_target) = (labels[index].target, labels[held].target)
  if target < held_target { 0 } else if target == held_target { index + 1 } else { labels.size + 1 }
}

// Like `arrange`, on each side of `pivot`, which is the held label in its place.
fn arrange_around(
  labels: [Label],
  indexes: [Size],
  rail: Rail,
  pivot: Placement,
  cut: Int,
) -> List<Placement> {
  spec held = pivot.index
  proved require is_true_to_label(labels, rail, pivot), movement_of(labels, rail, pivot) == 0
  proved require 0 <= pivot.start <= pivot.end <= rail.length
  proved require every index in indexes { index < labels.size and index != held }
  proved require every index: Size { indexes.count_of(index) <= 1 }
  proved require 0 <= cut <= labels.size, fit_around(labels, rail, as_ints(indexes), held, cut)
  proved require is_nearest_cut(labels, rail, as_ints(indexes), held, cut)
  claim is_permutation(indexes_in(result), indexes + [held])
  claim result.has(pivot)
  claim are_spaced(labels, rail, result, 0, rail.length)
  claim keep_list_order(labels, result, held)
  claim swaps_only_if_forced(labels, rail, result, held)
  claim all_move_least(labels, rail, result, held)

  (indexes_before, indexes_after) = split_around(labels, indexes, pivot.index, cut)
  stretch_before = Stretch { from: 0, to: pivot.start }
  stretch_after = Stretch { from: pivot.end + rail.gap, to: rail.length + rail.gap }
  before = arrange(labels, indexes_before, rail, stretch_before)
  after = arrange(labels, indexes_after, rail, stretch_after)

  spec placed = before + [pivot] + after
  prove indexes_in(placed) == indexes_in(before) + [held] + indexes_in(after)
  proof placing_keeps_the_room_around(labels, rail, held, indexes, placed)
  proof nearest_cut_swaps_least(labels, rail, before, pivot, after, cut)
  proof settled_sides_move_least(labels, rail, before, pivot, after)
  before + [pivot] + after
}

// Divides `indexes` into the labels that go before the held one, and those that go after it.
fn split_around(
  labels: [Label],
  indexes: [Size],
  held: Size,
  cut: Int,
) -> (List<Size>, List<Size>) {
  proved require held < labels.size, 0 <= cut <= labels.size
  proved require every index in indexes { index < labels.size and index != held }
  claim every index in result.0 {
    index < labels.size and index != held and goes_before(labels, index, held, cut)
  }

  claim every index in result.1 {
    index < labels.size and index != held and not goes_before(labels, index, held, cut)
  }

  claim every index: Size {
    result.0.count_of(index) + result.1.count_of(index) == indexes.count_of(index)
  }

  claim every rail: Rail {
    take_their_room(labels, rail, as_ints(indexes), held, cut, result.0, result.1)
  }

  var before = List<Size>(), after = List<Size>()
  for done, index in indexes {
    invariant every each: Size {
      before.count_of(each) + after.count_of(each) == indexes[..done].count_of(each)
    }

    invariant every rail: Rail {
      take_their_room(labels, rail, as_ints(indexes[..done]), held, cut, before, after)
    }

    if slot_of(labels, index, held) <= cut { before.push(index) } else { after.push(index) }
  }

  (before, after)
}
