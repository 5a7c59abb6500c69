#!/bin/sh
# Runs a large, overloaded junction, whose numbers are at the ends of their ranges.
set -e
here=$(dirname "$0")

python3 - > junction.json <<'PYTHON'
import json

approaches = [
    {
        "name": f"lane{n}",
        "per_hour": [3600, 600, 30][n % 3],
        "speed_kmh": [{"low": 5, "high": 200}, {"low": 200, "high": 200}][n % 2],
        "junction_width_m": [0, 2000][n % 2],
        "min_green": [0.1, 10][n % 2],
        "max_green": [6, 10, 120][n % 3] + 10 * (n % 2),
        "yellow": [0.1, 5][n % 2],
    }
    for n in range(16)
]
crossings = [{"name": f"walk{n}", "green": 0.1, "per_hour": 3600} for n in range(8)]
names = [entry["name"] for entry in approaches + crossings]
print(json.dumps({
    "approaches": approaches,
    "crossings": crossings,
    "clearances": {
        a: {b: 5 + (i + 2 * j) % 7 for j, b in enumerate(names) if i % 5 != j % 5}
        for i, a in enumerate(names)
    },
    "placements": {"ends": {entry["name"]: [0, 2000] for entry in approaches}},
    "extensions": [0, 3600],
    "drivers": {"reaction": {"low": 0.2, "high": 5}, "braking": {"low": 0.5, "high": 10}},
    "flashing_green": 0,
    "red_yellow": 0,
}))
PYTHON

"$PROGRAM" run junction.json --placement ends --extension 3600 --duration 2h --greens > greens.csv
python3 "$here/check_greens.py" junction.json greens.csv

# Clearances of over a minute are kept as well.
python3 - > slow.json <<'PYTHON'
import json

with open("junction.json") as file:
    junction = json.load(file)
for row in junction["clearances"].values():
    for name in row:
        row[name] *= 13
print(json.dumps(junction))
PYTHON

"$PROGRAM" run slow.json --placement ends --extension 0 --duration 2h --greens > greens.csv
python3 "$here/check_greens.py" slow.json greens.csv

# So are the clearances under 200 listed stages, in which every approach is shared.
python3 - > staged.json <<'PYTHON'
import json

with open("junction.json") as file:
    junction = json.load(file)
names = list(junction["clearances"])
junction["stages"] = [
    [name for k, name in enumerate(names[n // 4 % 5::5]) if (n + k) % 3] for n in range(200)
]
print(json.dumps(junction))
PYTHON

"$PROGRAM" run staged.json --placement ends --extension 3600 --duration 2h --greens > greens.csv
python3 "$here/check_greens.py" staged.json greens.csv

# There's a heading, and for each extension, a working run and 24 with a failure.
"$PROGRAM" compare junction.json --duration 5m --csv > runs.csv
test "$(wc -l < runs.csv)" -eq 51
