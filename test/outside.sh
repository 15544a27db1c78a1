#!/bin/sh
# Adds the library to a project of its own, as a user would, and runs README.md's example there.
set -e

library=$PWD
work=$(mktemp -d)
trap 'rm -rf "$work"' EXIT
cd "$work"

stet new app tool empty
cd app
stet add "$library" ranch/paddocks
sed 's#^import paddocks#import ranch/paddocks#' "$library/examples/ewes.stet" > src/main.stet
stet run > out

diff - out <<'END'
2027-05-01: Ewes in North
2027-05-08: Ewes in South
2027-05-15: Ewes in the yard
2027-05-14: Ewes 120.000 kg short
2027-05-15: Ewes 300.000 kg short
END
