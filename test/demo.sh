#!/bin/sh
# Runs the built program against the demo's services, over real sockets.
set -eu

services="$(dirname "$0")/../demo/services.py"

python3 "$services" "$PROGRAM" homes --from 2015 --to 2024 --out groups.csv
test "$(wc -l < groups.csv)" -eq 21
grep -qxF 'D4,Moorside,D4,2015,241,57300,4.21,exact,' groups.csv
grep -qF 'D4,Moorside,D4,2017,,58150,,incomplete,The homes figure was withheld for Birchall' groups.csv
grep -qF 'group D1,East Vale and West Vale,D1 D5,2022,409,76400,5.35,exact,' groups.csv

python3 "$services" "$PROGRAM" homes --from 2015 --to 2024 --estimate > estimates.csv
test "$(wc -l < estimates.csv)" -eq 31
grep -qF 'D1,East Vale,D1,2015,189,44020,4.29,estimated,' estimates.csv
grep -qF 'D5,West Vale,D5,2015,116,26980,4.30,estimated,' estimates.csv

code=0
python3 "$services" "$PROGRAM" homes --from 2015 --to 2025 --out none.csv || code=$?
test "$code" -eq 3
test ! -e none.csv

# A table that can't be printed isn't reported as written.
if test -c /dev/full; then
  code=0
  python3 "$services" "$PROGRAM" homes --from 2015 --to 2024 > /dev/full || code=$?
  test "$code" -eq 4
fi
