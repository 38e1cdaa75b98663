#!/bin/sh
# Runs the built program, $PROGRAM, on the example: from a file, from a pipe and into a full disk.
set -eu
example=$(dirname "$0")/../example

"$PROGRAM" "$example/itineraries.csv" --tables "$example/tables" > out
diff "$example/report.txt" out

cat "$example/itineraries.csv" | "$PROGRAM" /dev/stdin --tables "$example/tables" > out
diff "$example/report.txt" out

if [ -c /dev/full ]; then
  code=0
  "$PROGRAM" "$example/itineraries.csv" --tables "$example/tables" > /dev/full 2> err || code=$?
  [ "$code" = 3 ] || { echo "expected exit code 3, but got $code"; exit 1; }
  grep -q 'the report is incomplete' err
fi
