#!/bin/sh
# Checks the example's comparison against README.md, and against the greens of one of its runs.
set -e
top=$(dirname "$0")/..
cp "$top/examples/bundesstrasse.json" junction.json

sed -n '/^```text$/,/^```$/p' "$top/README.md" | sed '1d;$d' > expected
"$PROGRAM" compare junction.json > table
diff expected table

"$PROGRAM" compare junction.json --csv > runs.csv
"$PROGRAM" run junction.json --placement near --extension 4 --failed north --greens > greens.csv
compared=$(grep '^near,4.0,north,' runs.csv | cut -d, -f5,8)
listed=$(awk -F, '{ trapped += $5 } $4 == "max_green" { n++ } END { print trapped "," n }' greens.csv)
test "$compared" = "$listed"
