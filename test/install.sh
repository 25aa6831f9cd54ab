#!/bin/sh
# Adds the package to a new project, and runs the README's example there. `stet add` proves the
# generic `fit` with fewer facts than `stet prove` has, so it can reject what that accepts.
set -eu

package=$PWD
work=$(mktemp -d)
trap 'rm -rf "$work"' EXIT

stet new "$work/app" tool empty
cd "$work/app"
stet add "$package" local/samplers
sed -n '/^```stet$/,/^```$/p' "$package/README.md" | grep -v '^```' > src/main.stet
stet run src/main.stet > printed.txt
grep '^the median is 2.6740603' printed.txt
