// Decides which labels stay when they can't all fit.

part of labelrail

type Choice { kept: List<Size>, dropped: List<Size> }

// Gives out the room to the selected labels in turn, and then from the most important label down.
// One that doesn't fit is dropped, but that's no reason to drop the smaller ones after it.
fn choose(labels: [Label], rail: Rail, selected: [Size], room: Int) -> Choice {
  proved require room >= 0, every index in selected { index < labels.size }
  claim every index: Size {
    result.kept.count_of(index) + result.dropped.count_of(index)
      == if index < labels.size { 1 } else { 0 }
  }

  claim result.kept.sum(index => room_for(labels, rail, index)) <= room
  claim result.dropped.is_empty()
    == (range_list(0, labels.size).sum(index => room_for(labels, rail, index)) <= room)
  claim every index in result.dropped {
    result.kept.sum(each => room_ahead(labels, rail, selected, each, index))
        + room_for(labels, rail, index)
      > room
  }

  ranked = by_turn(labels, selected)
  proof permutation_sum(
    as_ints(ranked),
    range_list(0, labels.size),
    index => room_for(labels, rail, index),
  )
  var kept = List<Size>(), dropped = List<Size>(), room_left = room
  for done, index in ranked {
    invariant every each: Size {
      kept.count_of(each) + dropped.count_of(each) == ranked[..done].count_of(each)
    }

    invariant 0 <= room_left == room - kept.sum(each => room_for(labels, rail, each))
    invariant if dropped.is_empty() {
      ranked[..done].sum(each => room_for(labels, rail, each)) == room - room_left
    } else {
      ranked[..done].sum(each => room_for(labels, rail, each)) > room
    }

    invariant every each in kept {
      every later in done..ranked.size { has_priority(labels, selected, each, ranked[later]) }
    }

    footprint = rail.footprint(labels[index])
    if footprint <= room_left {
      kept.push(index)
      room_left -= footprint
    } else {
      dropped.push(index)
    }
  }

  Choice { kept, dropped }
}

// The indexes of all the labels: the selected ones in turn, and then the rest by rank.
fn by_turn(labels: [Label], selected: [Size]) -> List<Size> {
  proved require every index in selected { index < labels.size }
  claim every index: Size {
    result.count_of(index) == if index < labels.size { 1 } else { 0 }
  }

  claim is_permutation(as_ints(result), range_list(0, labels.size))
  claim every b in 0..result.size {
    every a in 0..b { has_priority(labels, selected, result[a], result[b]) }
  }

  if selected.is_empty() { return by_rank(labels) }

  turns = Turns(labels, selected).by_index
  var ranked = all_indexes(labels)
  ranked.sort_with(
    (a, b) => turns[a] < turns[b] or (turns[a] == turns[b] and outranks(labels, a, b))
  )

  // No two labels tie, so each has priority over all that follow it.
  proof has_no_repeats(ranked)
  ranked
}

// The indexes of all the labels, from the most important down.
fn by_rank(labels: [Label]) -> List<Size> {
  claim every index: Size {
    result.count_of(index) == if index < labels.size { 1 } else { 0 }
  }

  claim is_permutation(as_ints(result), range_list(0, labels.size))
  claim every b in 0..result.size {
    every a in 0..b { matters_more(labels, result[a], result[b]) }
  }

  var ranked = all_indexes(labels)
  ranked.sort_with((a, b) => outranks(labels, a, b))
  proof has_no_repeats(ranked)
  ranked
}

// Of two labels that are equally important, the one that's earlier in the caller's list wins.
fn outranks(labels: [Label], a: Size, b: Size) -> Bool {
  labels[a].importance > labels[b].importance
    or (labels[a].importance == labels[b].importance and a < b)
}

fn all_indexes(labels: [Label]) -> List<Size> {
  claim result.size == labels.size and every at in 0..result.size { result[at] == at }
  claim every index: Size {
    result.count_of(index) == if index < labels.size { 1 } else { 0 }
  }

  List.filled_by(labels.size, index => Size(index))
}
