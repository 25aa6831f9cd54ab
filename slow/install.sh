#!/bin/sh
# Adds the package to a new project, and runs the README's examples there. `stet add` proves the
# generic `fit` with fewer facts than `stet prove` has, so it can reject what that accepts.
# That takes over a minute, so the gate leaves it out. Run `sh slow/install.sh` from the top folder.
set -eu

package=$PWD
work=$(mktemp -d)
trap 'rm -rf "$work"' EXIT

stet new "$work/app" tool empty
cd "$work/app"
stet add "$package" local/samplers

run_example() {
  awk -v wanted="$1" '/^```/ { inside = /stet$/ && ++seen == wanted; next } inside' \
    "$package/README.md" > src/main.stet
  stet run src/main.stet > printed.txt
}

run_example 1
grep '^the median is 2.6740603' printed.txt

run_example 2
grep 'from 0.280114 to 0.320265$' printed.txt
grep 'evidence is -1223.829636$' printed.txt

run_example 3
grep 'takes 46.588831 minutes$' printed.txt
grep 'under 336.844894 minutes$' printed.txt
