#!/bin/sh
# Tests the output and exit codes of the built program, $PROGRAM.
set -e

work=$(mktemp -d)
trap 'rm -rf "$work"' EXIT
cd "$work"

# Runs the program on a file, and checks its exit code and a part of what it prints.
expect_run() {
  code=0
  "$PROGRAM" "$1" > out 2>&1 || code=$?
  if [ "$code" != "$2" ] || ! grep -qF -- "$3" out; then
    echo "$1: expected exit code $2 and '$3', but got $code: $(cat out)"
    exit 1
  fi
}

# There are two and a half days of feed.
cat > fed.json <<'END'
{"start": "2028-02-28", "end": "2028-02-29",
 "paddocks": [{"name": "A", "area": 2, "forage": 125, "growth": 0, "rest_days": 9, "regrowth": 0}],
 "herds": [{"name": "Cows", "head": 10, "appetite": 10}]}
END
sed 's/02-29/03-01/' fed.json > short.json

expect_run fed.json 0 'No herd runs short.'
expect_run short.json 1 '2028-03-01  Cows    100        50'
expect_run missing.json 2 'no such file or folder'
expect_run --help 0 usage

# Runs the program with standard error on a full disk, and checks that it prints what it usually does.
expect_run_on_full_disk() {
  "$PROGRAM" "$1" > usual 2> /dev/null || true
  code=0
  "$PROGRAM" "$1" > out 2> /dev/full || code=$?
  if [ "$code" != "$2" ] || ! cmp -s usual out; then
    echo "$1, on a full disk: expected exit code $2 and the usual plan, but got $code: $(cat out)"
    exit 1
  fi
}

late_move='"moves": [{"date": "2029-01-01", "herd": "Cows", "paddock": "A"}]'
late_rename='"regroupings": [{"date": "2029-01-01", "type": "rename", "herd": "Cows", "to": "Dams"}]'
sed "s/\"herds\"/$late_move, &/" fed.json > late_move.json
sed "s/\"herds\"/$late_rename, &/" short.json > late_rename.json
sed 's/"head": 10/"head": 0/' late_move.json > refused.json

expect_run_on_full_disk late_move.json 3
expect_run_on_full_disk late_rename.json 3
expect_run_on_full_disk fed.json 0
expect_run_on_full_disk short.json 1
expect_run_on_full_disk refused.json 2

cat > plain.json <<'END'
{"start": "2027-05-01", "end": "2027-05-06",
 "paddocks": [
   {"name": "Creek", "area": 1, "forage": 5000, "growth": 0, "rest_days": 30, "regrowth": 0},
   {"name": "Ridge", "area": 1, "forage": 3000, "growth": 0, "rest_days": 30, "regrowth": 0}],
 "herds": [{"name": "Cows", "head": 10, "appetite": 10, "paddock": "Creek"}]}
END

code=0
"$PROGRAM" plain.json > /dev/full 2> out || code=$?
if [ "$code" != 3 ] || ! grep -q "^paddocks: the plan wasn't all written" out; then
  echo "a plan on a full disk: expected exit code 3 and a message, but got $code: $(cat out)"
  exit 1
fi
