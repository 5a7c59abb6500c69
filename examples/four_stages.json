{
  "approaches": [
    {
      "name": "W", "per_hour": 650, "speed_kmh": {"low": 55, "high": 85},
      "junction_width_m": 26, "min_green": 8, "max_green": 45, "yellow": 4
    },
    {
      "name": "E", "per_hour": 600, "speed_kmh": {"low": 55, "high": 85},
      "junction_width_m": 26, "min_green": 8, "max_green": 45, "yellow": 4
    },
    {
      "name": "W-left", "per_hour": 90, "speed_kmh": {"low": 40, "high": 60},
      "junction_width_m": 28, "min_green": 5, "max_green": 15, "yellow": 3
    },
    {
      "name": "S-left", "per_hour": 120, "speed_kmh": {"low": 35, "high": 55},
      "junction_width_m": 24, "min_green": 5, "max_green": 20, "yellow": 3
    },
    {
      "name": "S-right", "per_hour": 200, "speed_kmh": {"low": 35, "high": 55},
      "junction_width_m": 14, "min_green": 5, "max_green": 20, "yellow": 3
    }
  ],
  "crossings": [
    {"name": "side-walk", "green": 6, "per_hour": 30}
  ],
  "clearances": {
    "W":         {"S-left": 6},
    "E":         {"W-left": 6, "S-left": 6, "S-right": 6, "side-walk": 6},
    "W-left":    {"E": 6, "S-left": 6, "side-walk": 7},
    "S-left":    {"W": 6, "E": 6, "W-left": 6, "side-walk": 4},
    "S-right":   {"E": 5, "side-walk": 4},
    "side-walk": {"E": 9, "W-left": 8, "S-left": 10, "S-right": 10}
  },
  "stages": [["W", "E"], ["W", "W-left", "S-right"], ["S-left", "S-right"], ["W", "side-walk"]],
  "placements": {
    "near":  {"W": [40], "E": [40]},
    "pair":  {"W": [215, 175], "E": [215, 175]},
    "three": {"W": [215, 175, 130], "E": [215, 175, 130]}
  },
  "extensions": [2, 2.5, 3, 4]
}
