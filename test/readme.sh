#!/bin/sh
# Runs each example in README.md, and compares what it prints with the output that's shown there.
#
# Inside this package, `local/samplers` has to be imported as `samplers`. slow/install.sh passes a
# project that has added the package, where the examples run with no change at all.
set -eu

readme=$PWD/README.md
if [ $# -gt 0 ]; then
  cd "$1"
  name=local/samplers
else
  name=samplers
fi

mkdir -p tmp
work=$(mktemp -d tmp/readme_XXXXXX)
trap 'rm -rf "$work"' EXIT

# Prints a fenced block, given its language and its number among the blocks in that language.
block() {
  awk -v fence='```'"$1" -v wanted="$2" \
    '/^```/ { inside = $0 == fence && ++seen == wanted; next } inside' "$readme"
}

count=$(grep -c '^```stet$' "$readme")
for number in $(seq "$count"); do
  block stet "$number" | sed "s|^import local/samplers\$|import $name|" > "$work/example.stet"
  stet run "$work/example.stet" > "$work/printed.txt"
  block text "$number" | diff - "$work/printed.txt"
done
