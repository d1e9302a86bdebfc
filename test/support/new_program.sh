# A script sources this from the package's folder. It adds the package to a new program, as a user
# would, and leaves the script in that program's folder, with what `stet add` printed in added.txt.

package=$PWD
program=$(mktemp -d)
trap 'rm -rf "$program"' EXIT
cd "$program"

stet new . tool empty > /dev/null
stet add "$package" charts/labelrail > added.txt 2>&1 || { cat added.txt; exit 1; }
