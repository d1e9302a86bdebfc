// Decides which labels stay when they can't all fit.

part of labelrail

type Choice { kept: List<Size>, dropped: List<Size> }

// Gives out the room from the most important label down. One that doesn't fit is dropped, but
// that's no reason to drop the smaller ones after it.
fn choose(labels: [Label], indexes: [Size], rail: Rail, room: Int) -> Choice {
  proved require room >= 0, every index in indexes { index < labels.size }
  proved require every index: Size { indexes.count_of(index) <= 1 }
  claim every index: Size {
    result.kept.count_of(index) + result.dropped.count_of(index) == indexes.count_of(index)
  }

  claim result.kept.sum(index => room_for(labels, rail, index)) <= room
  claim result.dropped.is_empty() == (indexes.sum(index => room_for(labels, rail, index)) <= room)
  claim every index in result.dropped {
    result.kept.sum(each => room_ahead(labels, rail, each, index)) + room_for(labels, rail, index)
      > room
  }

  var ranked = copy indexes
  ranked.sort_with((a, b) => outranks(labels, a, b))

  proof has_no_repeats(ranked)

  var kept = List<Size>(), dropped = List<Size>(), room_left = room
  for done, index in ranked {
    invariant every each: Size {
      kept.count_of(each) + dropped.count_of(each) == ranked[..done].count_of(each)
    }

    invariant 0 <= room_left == room - kept.sum(each => room_for(labels, rail, each))
    invariant if dropped.is_empty() {
      ranked[..done].sum(each => room_for(labels, rail, each)) == room - room_left
    } else {
      ranked[..done].sum(each => room_for(labels, rail, each)) > room
    }

    invariant every each in kept {
      every later in done..ranked.size { matters_more(labels, each, ranked[later]) }
    }

    footprint = rail.footprint(labels[index])
    if footprint <= room_left {
      kept.push(index)
      room_left -= footprint
    } else {
      dropped.push(index)
    }
  }

  Choice { kept, dropped }
}

// Of two labels that are equally important, the one that's earlier in the caller's list wins.
fn outranks(labels: [Label], a: Size, b: Size) -> Bool {
  labels[a].importance > labels[b].importance
    or (labels[a].importance == labels[b].importance and a < b)
}
