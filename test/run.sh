#!/bin/sh
# Runs the built program, $PROGRAM, for a simulated week with each detector failed in turn. The
# safety rules are then checked on what it prints, against the file's own table of conflicts.
set -e
here=$(dirname "$0")
cp "$here/../examples/bundesstrasse.json" junction.json

for failure in "" "--failed east" "--failed north" "--failed walk"; do
  "$PROGRAM" run junction.json --placement pair --extension 2.5 --duration 168h $failure --greens \
    > greens.csv
  python3 "$here/check_greens.py" junction.json greens.csv
done
