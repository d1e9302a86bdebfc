#!/bin/sh
# A program that must not panic proves the package's guards again, and the package's own proofs
# don't show that it can. So for each public function, this releases such a program, which calls it
# with any arguments that it allows.
set -eu

package=$PWD
program=$(mktemp -d)
trap 'rm -rf "$program"' EXIT
cd "$program"

stet new . tool empty > /dev/null
stet add "$package" charts/labelrail

# Every number comes from outside, so the release knows only what's checked here.
cat > start.txt <<'END'
must not panic

import charts/labelrail { Importance, Label, Layout, Length, Overhang, Position, Rail }

data Input {
  labels: List<Label>,
  rail: Rail,
  overhang: Overhang,
  indexes: List<Size>,
  pointer: Position,
}

fn read_input(numbers: [Int]) -> Input? {
  labels = numbers.chunks(3).filter_map(fields => Label {
    target: try Position.of(try fields.get(0)),
    size: try Length.of(try fields.get(1)),
    importance: try Importance.of(try fields.get(2)),
  })

  [length, gap, before, after, ..] = numbers.filter_map(n => Length.of(n)) else return none
  Input {
    labels,
    rail: Rail { length, gap, anchor: if numbers.size % 2 == 0 { :center } else { :start } },
    overhang: Overhang { before, after },
    indexes: numbers.filter_map(n => Size.of(n)),
    pointer: try Position.of(try numbers.last()),
  }
}

fn main() {
  input = read_input(Env.args().filter_map(arg => arg.to_int())) else return
  layout = lay_out(input) else return
  Console.print("{layout.placed.map(each => each.start)}")
}

END

# Prints a call of $1, after the checks that the README asks for.
checked_call() {
  case $1 in
    spread)
      echo '  labelrail.spread(input.labels, input.rail)' ;;
    spread_around)
      echo '  held = try input.indexes.first_where(index => index < input.labels.size)'
      echo '  labelrail.spread_around(input.labels, input.rail, held)' ;;
    spread_selected)
      echo '  if not input.indexes.all(index => index < input.labels.size) { return none }'
      echo '  labelrail.spread_selected(input.labels, input.rail, input.indexes, input.overhang)' ;;
    spread_dragged)
      echo '  index = try input.indexes.first_where(each => each < input.labels.size)'
      echo '  labelrail.spread_dragged(input.labels, input.rail, index, input.pointer, input.overhang)' ;;
    *)
      echo "this script needs a call of $1" >&2
      exit 1 ;;
  esac
}

names=$(sed -n -E 's/^(pub|export) fn ([A-Za-z0-9_.]+).*/\2/p' "$package/labelrail.stet")
test -n "$names"
refused=
for name in $names; do
  body=$(checked_call "$name")
  printf 'fn lay_out(input: Input) -> Layout? {\n%s\n}\n' "$body" | cat start.txt - > src/main.stet
  stet release || refused="$refused $name"
done

test -z "$refused" || { echo "a program that must not panic can't call:$refused"; exit 1; }
