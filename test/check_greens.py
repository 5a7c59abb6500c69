"""Checks a list of greens against a junction's file: check_greens.py JUNCTION GREENS"""
import csv
import json
import sys
from decimal import Decimal

REASONS = {"gap", "max_green", "detector_fault", "walk_time", "end_of_run"}

with open(sys.argv[1]) as file:
    junction = json.load(file, parse_float=Decimal)
with open(sys.argv[2]) as file:
    greens = list(csv.DictReader(file))

flashing = junction.get("flashing_green", 4)
shortest = {entry["name"]: entry["min_green"] for entry in junction["approaches"]}
shortest |= {entry["name"]: entry["green"] for entry in junction["crossings"]}

last_end = {}
for green in greens:
    movement, start, end = green["movement"], Decimal(green["start"]), Decimal(green["end"])
    assert green["reason"] in REASONS and start < end, green
    assert end - start >= shortest[movement] + flashing, f"{green} is shorter than its minimum"
    assert start >= last_end.get(movement, 0), f"{green} overlaps its own last green"
    for other, other_end in last_end.items():
        clearance = junction["clearances"][other].get(movement)
        assert clearance is None or start >= other_end + clearance, f"{green} is too soon after {other}"
    last_end[movement] = end

assert set(last_end) == set(shortest), "a movement was never served"
