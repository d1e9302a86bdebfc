// Measures labels along the rail.

part of labelrail

// A part of the rail that labels share. Each takes its footprint from it, so a stretch that reaches
// the rail's end runs one gap past it.
type Stretch { from: Int, to: Int }

// The room that a label needs, with the gap that follows it.
fn Rail.footprint(self, label: Label) -> Int { label.size + @gap }

// Where a label starts if it doesn't have to move.
fn Rail.ideal_start(self, label: Label) -> Int {
  match @anchor {
    :center => label.target - label.size / 2
    :start => label.target
  }
}

fn Rail.place(self, label: Label, index: Size, start: pooling.Value) -> Placement {
  movement = start - @ideal_start(label)
  connector = Connector { from: label.target, to: label.target + movement }
  Placement { index, start, end: start + label.size, connector }
}
