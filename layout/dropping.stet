// Decides which labels stay when they can't all fit.

part of labelrail

type Choice { kept: List<Entry>, dropped: List<Entry> }

// Gives out the room from the most important label down. One that doesn't fit is dropped, but
// that's no reason to drop the smaller ones after it.
fn choose(entries: [Entry], rail: Rail, room: Int) -> Choice {
  var ranked = copy entries
  ranked.sort_with(outranks)

  var kept = List<Entry>(), dropped = List<Entry>(), room_left = room
  for entry in ranked {
    footprint = rail.footprint(entry.label)
    if footprint <= room_left {
      kept.push(entry)
      room_left -= footprint
    } else {
      dropped.push(entry)
    }
  }

  Choice { kept, dropped }
}

// Of two labels that are equally important, the one that's earlier in the caller's list wins.
fn outranks(a: Entry, b: Entry) -> Bool {
  a.label.importance > b.label.importance
    or (a.label.importance == b.label.importance and a.index < b.index)
}
