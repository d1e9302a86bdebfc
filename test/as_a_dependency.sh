#!/bin/sh
# Runs the README's examples, and a caller's mistakes, in a program that has added the package.
set -eu

. test/support/new_program.sh

if grep -i -e unproved -e 'could panic' added.txt; then
  echo "a program that adds the package is warned that it could panic"
  exit 1
fi

# Each block of Stet in the README is a program, and the next block of text is what it prints.
awk '
  /^```stet$/ { count += 1; file = "example" count ".source"; next }
  /^```text$/ { file = "example" count ".expected"; next }
  /^```$/ { file = "" }
  file { print > file }
' "$package/README.md"

for source in example*.source; do
  cp "$source" src/main.stet
  stet run src/main.stet > printed.txt
  diff "${source%.source}.expected" printed.txt
done

# The call $2 takes `outside` unchecked. With 0 it has to place the label, and with 1 it has to
# panic at the program's own line, for breaking the kind of clause that $1 names.
check_mistake() {
  cat > src/main.stet <<END
import charts/labelrail { Label, Rail }

fn main() {
  (label, rail, outside) = (Label { target: 5, size: 2 }, Rail { length: 10 }, Env.args().size)
  layout = labelrail.$2
  Console.print("{layout.placed.map(each => each.start)}")
}
END
  test "$(stet run src/main.stet)" = "[4]"
  if stet run src/main.stet -- one > printed.txt 2>&1; then exit 1; fi
  grep "$1 at src/main.stet:5" printed.txt
}

check_mistake Requires 'spread_around([label], rail, outside)'
check_mistake Requires 'spread_selected([label], rail, [0, outside])'
check_mistake Requires 'spread_dragged([label], rail, outside, 5)'
check_mistake Where 'spread([Label { ..label, importance: 1 - outside }], rail)'
