#!/bin/sh
# Releases programs that add the package and must not panic. Each proves the package's guards again,
# and the package's own proofs don't show that it can. Run this from the package's folder after
# changing any code or claim. It takes about two minutes from an empty cache.
set -eu

. test/support/new_program.sh

# Makes standard input the program, with any further `must` line that's given.
write_program() {
  cat > src/main.stet <<END
must not panic
${1-}

import charts/labelrail { Label, Layout, Rail }

fn show(layout: Layout) {
  for each in layout.placed {
    line = each.connector
    Console.print("{each.index}: {each.start} to {each.end}, line {line.from} to {line.to}")
  }

  for index in layout.dropped { Console.print("{index}: dropped") }
}

END
  cat >> src/main.stet
}

# Releases the program, which has to print standard input.
check_release() {
  cat > expected.txt
  stet release
  out/main > printed.txt
  diff expected.txt printed.txt
}

# The release has to fail with one error, which is at the program's call of $1 and says $2.
check_refused() {
  if stet release > refused.txt 2>&1; then exit 1; fi
  cat refused.txt
  line=$(grep -n "labelrail.$1(" src/main.stet | cut -d : -f 1)
  test "$(grep -c ': error: ' refused.txt)" = 1
  grep "^src/main.stet:$line:.*: error: " refused.txt | grep -q -F "$2"
}

remove_line() {
  grep -v "$1" src/main.stet > shorter.txt
  mv shorter.txt src/main.stet
}

echo "It drags."
write_program <<'END'
fn main() {
  show(labelrail.spread_dragged([Label { target: 5, size: 2 }], Rail { length: 10 }, 0, 7))
}
END
check_release <<'END'
0: 6 to 8, line 5 to 7
END

echo "It selects a label, and then nothing."
write_program <<'END'
fn main() {
  labels = [Label { target: 5, size: 2 }]
  show(labelrail.spread_selected(labels, Rail { length: 10 }, [0]))
  show(labelrail.spread_selected(labels, Rail { length: 10 }, []))
}
END
check_release <<'END'
0: 4 to 6, line 5 to 5
0: 4 to 6, line 5 to 5
END

echo "It checks an index from outside."
write_program <<'END'
fn main() {
  labels = [Label { target: 5, size: 2 }]
  index = Env.args().size
  if index >= labels.size { return }
  show(labelrail.spread_selected(labels, Rail { length: 10 }, [index]))
  show(labelrail.spread_dragged(labels, Rail { length: 10 }, index, 7))
}
END
check_release <<'END'
0: 4 to 6, line 5 to 5
0: 6 to 8, line 5 to 7
END
out/main one > printed.txt
test ! -s printed.txt

echo "Without that check, it's refused at its first call, whose only requirement is the index."
remove_line 'if index >='
check_refused spread_selected 'may not satisfy a `require` clause of `labelrail.spread_selected`'
remove_line spread_selected
check_refused spread_dragged '`index <= 0`, which `labelrail.spread_dragged` requires'

echo "It makes all four calls, and must terminate too."
write_program 'must terminate' <<'END'
fn main() {
  labels = [
    Label { target: 40, size: 20, importance: 3 },
    Label { target: 46, size: 20, importance: 2 },
    Label { target: 70, size: 20, importance: 2 },
    Label { target: 50, size: 40 },
  ]

  rail = Rail { length: 100, gap: 2 }
  show(labelrail.spread(labels, rail))
  show(labelrail.spread_around(labels, rail, 1))
  show(labelrail.spread_selected(labels, rail, [1, 0]))
  show(labelrail.spread_dragged(labels, rail, 3, 68))
}
END
check_release <<'END'
0: 21 to 41, line 40 to 31
1: 43 to 63, line 46 to 53
2: 65 to 85, line 70 to 75
3: dropped
0: 14 to 34, line 40 to 24
1: 36 to 56, line 46 to 46
2: 60 to 80, line 70 to 70
3: dropped
0: 14 to 34, line 40 to 24
1: 36 to 56, line 46 to 46
2: 60 to 80, line 70 to 70
3: dropped
0: 4 to 24, line 40 to 14
1: 26 to 46, line 46 to 36
3: 48 to 88, line 50 to 68
2: dropped
END

echo "It calls each public function by itself, with any arguments that the function allows."

# Every number comes from outside, so the release knows only what's checked here.
cat > start.txt <<'END'
must not panic

import charts/labelrail { Importance, Label, Layout, Length, Overhang, Position, Rail }

data Input {
  labels: List<Label>,
  rail: Rail,
  overhang: Overhang,
  indexes: List<Size>,
  pointer: Position,
}

fn read_input(numbers: [Int]) -> Input? {
  labels = numbers.chunks(3).filter_map(fields => Label {
    target: try Position.of(try fields.get(0)),
    size: try Length.of(try fields.get(1)),
    importance: try Importance.of(try fields.get(2)),
  })

  [length, gap, before, after, ..] = numbers.filter_map(n => Length.of(n)) else return none
  Input {
    labels,
    rail: Rail { length, gap, anchor: if numbers.size % 2 == 0 { :center } else { :start } },
    overhang: Overhang { before, after },
    indexes: numbers.filter_map(n => Size.of(n)),
    pointer: try Position.of(try numbers.last()),
  }
}

fn main() {
  input = read_input(Env.args().filter_map(arg => arg.to_int())) else return
  layout = lay_out(input) else return
  Console.print("{layout.placed.map(each => each.start)}")
}

END

# Prints a call of $1, after the checks that the README asks for.
checked_call() {
  case $1 in
    spread)
      echo '  labelrail.spread(input.labels, input.rail)' ;;
    spread_around)
      echo '  held = try input.indexes.first_where(index => index < input.labels.size)'
      echo '  labelrail.spread_around(input.labels, input.rail, held)' ;;
    spread_selected)
      echo '  if not input.indexes.all(index => index < input.labels.size) { return none }'
      echo '  labelrail.spread_selected(input.labels, input.rail, input.indexes, input.overhang)' ;;
    spread_dragged)
      echo '  index = try input.indexes.first_where(each => each < input.labels.size)'
      echo '  labelrail.spread_dragged(input.labels, input.rail, index, input.pointer, input.overhang)' ;;
    *)
      echo "this script needs a call of $1" >&2
      exit 1 ;;
  esac
}

names=$(sed -n -E 's/^(pub|export) fn ([A-Za-z0-9_.]+).*/\2/p' "$package/labelrail.stet")
test -n "$names"
refused=
for name in $names; do
  body=$(checked_call "$name")
  printf 'fn lay_out(input: Input) -> Layout? {\n%s\n}\n' "$body" | cat start.txt - > src/main.stet
  stet release || refused="$refused $name"
done

test -z "$refused" || { echo "a program that must not panic can't call:$refused"; exit 1; }
