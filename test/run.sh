#!/bin/sh
# Runs the built program, $PROGRAM, on the examples for simulated days, with detectors failed in turn.
# The safety rules are then checked on what it prints, against the file's own table of conflicts.
set -e
here=$(dirname "$0")
cp "$here/../examples/bundesstrasse.json" junction.json

for failure in "" "--failed east" "--failed north" "--failed walk"; do
  "$PROGRAM" run junction.json --placement pair --extension 2.5 --duration 168h $failure --greens \
    > greens.csv
  python3 "$here/check_greens.py" junction.json greens.csv
done

# Every approach has the longest call_delay.
sed 's/"yellow"/"call_delay": 120, "yellow"/' "$here/../examples/bundesstrasse.json" > junction.json

for failure in "" "--failed north"; do
  "$PROGRAM" run junction.json --placement pair --extension 2.5 --duration 48h $failure --greens \
    > greens.csv
  python3 "$here/check_greens.py" junction.json greens.csv
done

cp "$here/../examples/four_stages.json" junction.json

for failure in "" "--failed W" "--failed S-right"; do
  "$PROGRAM" run junction.json --placement pair --extension 2.5 --duration 48h $failure --greens \
    > greens.csv
  python3 "$here/check_greens.py" junction.json greens.csv
done
