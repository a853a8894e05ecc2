#!/bin/sh
# Runs the README's example from a project of its own, and proves that project. Its proof takes in
# some of this package's, and can fail there even though they pass here.
set -eu

package=$PWD
work=$(mktemp -d)
trap 'rm -rf "$work"' EXIT

# Prints the README's block of this kind.
block() {
  awk -v start='```'"$1" '/^```/ { is_inside = ($0 == start); next } is_inside' "$package/README.md"
}

stet new "$work/user" tool empty
cd "$work/user"
stet add "$package" lab/degrees
rm -f src/main.tests
block stet > src/main.stet

stet run src/main.stet > "$work/printed"
block text | diff - "$work/printed"
stet prove
