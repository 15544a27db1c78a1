#!/bin/sh
# Tests the output and exit codes of the built program, $PROGRAM.
set -e

work=$(mktemp -d)
trap 'rm -rf "$work"' EXIT
cd "$work"

# Runs the program on a file, and checks its exit code and a part of what it prints.
expect_run() {
  code=0
  "$PROGRAM" "$1" > out 2>&1 || code=$?
  if [ "$code" != "$2" ] || ! grep -qF -- "$3" out; then
    echo "$1: expected exit code $2 and '$3', but got $code: $(cat out)"
    exit 1
  fi
}

# There are two and a half days of feed.
cat > fed.json <<'END'
{"start": "2028-02-28", "end": "2028-02-29",
 "paddocks": [{"name": "A", "area": 2, "forage": 125, "growth": 0, "rest_days": 9, "regrowth": 0}],
 "herds": [{"name": "Cows", "head": 10, "appetite": 10}]}
END
sed 's/02-29/03-01/' fed.json > short.json

expect_run fed.json 0 'No herd runs short.'
expect_run short.json 1 '2028-03-01  Cows    100        50'
expect_run missing.json 2 'no such file or folder'
expect_run --help 0 usage
