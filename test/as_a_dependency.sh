#!/bin/sh
# Adds the package to a new program, as a user would, and runs the README's example there.
set -eu

package=$PWD
program=$(mktemp -d)
trap 'rm -rf "$program"' EXIT
cd "$program"

readme_block() {
  sed -n "/^\`\`\`$1\$/,/^\`\`\`\$/p" "$package/README.md" | sed '1d;$d'
}

stet new . tool empty
stet add "$package" charts/labelrail > added.txt 2>&1 || { cat added.txt; exit 1; }
if grep -i -e unproved -e 'could panic' added.txt; then
  echo "a program that adds the package is warned that it could panic"
  exit 1
fi

readme_block stet > src/main.stet
readme_block text > expected.txt
stet run src/main.stet > printed.txt
diff expected.txt printed.txt

# An index that isn't in the list is the caller's mistake, and panics.
check_bad_index() {
  cat > src/main.stet <<END
import charts/labelrail { Label, Rail }

fn main() {
  labels = [Label { target: 5, size: 2 }]
  layout = labelrail.$1
  Console.print("placed {layout.placed.size}")
}
END
  test "$(stet run src/main.stet)" = "placed 1"
  if stet run src/main.stet -- one > printed.txt 2>&1; then exit 1; fi
  grep 'Requires at src/main.stet' printed.txt
}

check_bad_index 'spread_selected(labels, Rail { length: 10 }, [0, Env.args().size])'
check_bad_index 'spread_dragged(labels, Rail { length: 10 }, Env.args().size, 7)'
