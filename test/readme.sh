#!/bin/sh
# Runs each of the README's examples from another project, and proves that project. Its proof takes
# in some of this package's, and can fail there even though they pass here.
set -eu

package=$PWD
work=$(mktemp -d)
trap 'rm -rf "$work"' EXIT

# Prints one of the README's blocks, given its kind and its number among those of that kind.
block() {
  awk -v start='```'"$1" -v number="$2" \
    '/^```/ { is_inside = ($0 == start && ++seen == number); next } is_inside' "$package/README.md"
}

stet new "$work/user" tool empty
cd "$work/user"
stet add "$package" lab/degrees
rm -f src/main.tests

examples=$(grep -c '^```stet$' "$package/README.md")
for number in $(seq "$examples"); do
  block stet "$number" > src/main.stet
  stet run src/main.stet > "$work/printed"
  block text "$number" | diff - "$work/printed"
  stet prove
done
