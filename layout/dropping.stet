// Decides which labels stay when they can't all fit.

part of labelrail

type Choice { kept: List<Size>, dropped: List<Size> }

// Gives out the room to the selected labels in turn, and then from the most important label down.
// One that doesn't fit is dropped, but that's no reason to drop the smaller ones after it.
fn choose(labels: [Label], rail: Rail, selected: [Size], room: Int) -> Choice {
  proved require room >= 0, every index in selected { index < labels.size }
  claim every index: Size {
    result.kept.count_of(index) + result.dropped.count_of(index)
      == if index < labels.size { 1 } else { 0 }
  }

  claim result.kept.sum(index => room_for(labels, rail, index)) <= room
  claim result.dropped.is_empty()
    == (range_list(0, labels.size).sum(index => room_for(labels, rail, index)) <= room)
  claim every index in result.dropped {
    result.kept.sum(each => room_ahead(labels, rail, selected, each, index))
        + room_for(labels, rail, index)
      > room
  }

  ranked = by_turn(labels, selected)
  proof permutation_sum(
    as_ints(ranked),
    range_list(0, labels.size),
    index => room_for(labels, rail, index),
  )
  var kept = List<Size>(), dropped = List<Size>(), room_left = room
  for done, index in ranked {
    invariant every each: Size {
      kept.count_of(each) + dropped.count_of(each) == ranked[..done].count_of(each)
    }

    invariant 0 <= room_left == room - kept.sum(each => room_for(labels, rail, each))
    invariant if dropped.is_empty() {
      ranked[..done].sum(each => room_for(labels, rail, each)) == room - room_left
    } else {
      ranked[..done].sum(each => room_for(labels, rail, each)) > room
    }

    invariant every each in kept {
      every later in done..ranked.size { has_priority(labels, selected, each, ranked[later]) }
    }

    footprint = rail.footprint(labels[index])
    if footprint <= room_left {
      kept.push(index)
      room_left -= footprint
    } else {
      dropped.push(index)
    }
  }

  Choice { kept, dropped }
}

// Does the same for the labels around a held one, which has `before` and `after` on its two sides.
// Those that share its target can go on either, so this also returns the cut that divides them. The
// first `cut` of the caller's list go before it.
fn choose_around(
  labels: [Label],
  rail: Rail,
  held: Size,
  before: Int,
  after: Int,
) -> (Choice, Int) {
  proved require held < labels.size, before >= 0, after >= 0
  proved require before == target_of(labels, held) - anchor_offset(labels, rail, held)
  proved require after == rail.length - before - size_of(labels, held)
  spec kept_ints = as_ints(result.0.kept)
  claim every index: Size {
    result.0.kept.count_of(index) + result.0.dropped.count_of(index)
      == if index < labels.size and index != held { 1 } else { 0 }
  }

  claim 0 <= result.1 <= labels.size and fit_around(labels, rail, kept_ints, held, result.1)
  claim every cut in 0..=labels.size {
    if fit_around(labels, rail, kept_ints, held, cut) {
      min(held, cut) <= result.1 <= max(held, cut)
    }
  }

  claim every index in result.0.dropped {
    is_crowded_out_around(labels, rail, kept_ints, index, held)
  }

  claim result.0.dropped.is_empty()
    == can_fit_around(labels, rail, range_list(0, labels.size), held)

  ranked = by_rank(labels)
  var kept = List<Size>(), dropped = List<Size>()
  var room = Sides.new(before, after, labels.size + 2)
  for done, index in ranked {
    invariant every each: Size {
      kept.count_of(each) + dropped.count_of(each)
        == if each == held { 0 } else { ranked[..done].count_of(each) }
    }

    invariant room.before == before and room.after == after and room.taken.size() == labels.size + 2
    invariant is_taken_by(labels, rail, as_ints(kept), held, room)
    invariant every each in kept {
      every later in done..ranked.size { matters_more(labels, each, ranked[later]) }
    }

    invariant every each in dropped {
      every later in done..ranked.size { matters_more(labels, each, ranked[later]) }
    }

    invariant every each in dropped {
      is_crowded_out_around(labels, rail, as_ints(kept), each, held)
    }

    if index == held { continue }
    if room.try_take(slot_of(labels, index, held), rail.footprint(labels[index])) {
      prove every each in dropped {
        is_crowded_out_around(labels, rail, as_ints(kept) + [Int(index)], each, held)
      } by {
        lesser_changes_nothing(labels, rail, as_ints(kept), index, each, held)
      }

      spec earlier = kept
      kept.push(index)
      prove as_ints(kept) == as_ints(earlier) + [Int(index)]
    } else {
      proof refused_is_crowded_out(labels, rail, as_ints(kept), index, held)
      dropped.push(index)
    }
  }

  prove is_permutation(ranked, kept + dropped + [held])
  proof permutation_map(ranked, kept + dropped + [held], index => Int(index))
  prove as_ints(kept + dropped + [held]) == as_ints(kept) + as_ints(dropped) + [Int(held)]
  prove fit_around(labels, rail, as_ints(kept), held, room.first_cut)
  proof drops_mean_no_fit(labels, rail, as_ints(kept), as_ints(dropped), held)

  // The held label stays as near as it can to its place in the list.
  (Choice { kept, dropped }, held.clamp(room.first_cut, room.last_cut))
}

// Labels that share the held one's target have a slot each, between those that must go before it
// and those that must go after it.
fn slot_of(labels: [Label], index: Size, held: Size) -> Int {
  (target, held_target) = (labels[index].target, labels[held].target)
  if target < held_target { 0 } else if target == held_target { index + 1 } else { labels.size + 1 }
}

// The indexes of all the labels: the selected ones in turn, and then the rest by rank.
fn by_turn(labels: [Label], selected: [Size]) -> List<Size> {
  proved require every index in selected { index < labels.size }
  claim every index: Size {
    result.count_of(index) == if index < labels.size { 1 } else { 0 }
  }

  claim is_permutation(as_ints(result), range_list(0, labels.size))
  claim every b in 0..result.size {
    every a in 0..b { has_priority(labels, selected, result[a], result[b]) }
  }

  if selected.is_empty() { return by_rank(labels) }

  turns = Turns(labels, selected).by_index
  var ranked = indexes_of(labels)
  ranked.sort_with(
    (a, b) => turns[a] < turns[b] or (turns[a] == turns[b] and outranks(labels, a, b))
  )

  // No two labels tie, so each has priority over all that follow it.
  proof has_no_repeats(ranked)
  ranked
}

// The indexes of all the labels, from the most important down.
fn by_rank(labels: [Label]) -> List<Size> {
  claim every index: Size {
    result.count_of(index) == if index < labels.size { 1 } else { 0 }
  }

  claim is_permutation(as_ints(result), range_list(0, labels.size))
  claim every b in 0..result.size {
    every a in 0..b { matters_more(labels, result[a], result[b]) }
  }

  var ranked = indexes_of(labels)
  ranked.sort_with((a, b) => outranks(labels, a, b))
  proof has_no_repeats(ranked)
  ranked
}

// Of two labels that are equally important, the one that's earlier in the caller's list wins.
fn outranks(labels: [Label], a: Size, b: Size) -> Bool {
  labels[a].importance > labels[b].importance
    or (labels[a].importance == labels[b].importance and a < b)
}
