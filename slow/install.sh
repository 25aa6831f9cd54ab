#!/bin/sh
# Adds the package to a new project, and checks that it works there. `stet add` proves the generic
# `fit` with fewer facts than `stet prove` has, so it can reject what that accepts.
# That takes over a minute, so the gate leaves it out. Run `sh slow/install.sh` from the top folder.
set -eu

package=$PWD
work=$(mktemp -d)
trap 'rm -rf "$work"' EXIT

stet new "$work/app" tool empty
(cd "$work/app" && stet add "$package" local/samplers)
sh test/readme.sh "$work/app"
