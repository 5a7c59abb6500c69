{
  "approaches": [
    {
      "name": "east", "per_hour": 520, "speed_kmh": {"low": 55, "high": 85},
      "junction_width_m": 18, "min_green": 8, "max_green": 45, "yellow": 4
    },
    {
      "name": "west", "per_hour": 440, "speed_kmh": {"low": 55, "high": 85},
      "junction_width_m": 18, "min_green": 8, "max_green": 45, "yellow": 4
    },
    {
      "name": "north", "per_hour": 140, "speed_kmh": {"low": 40, "high": 56},
      "junction_width_m": 16, "min_green": 5, "max_green": 20, "yellow": 3
    }
  ],
  "crossings": [
    {"name": "walk", "green": 6, "per_hour": 20, "requests_at": [90, 600]}
  ],
  "clearances": {
    "east":  {"north": 6, "walk": 7},
    "west":  {"north": 6, "walk": 6},
    "north": {"east": 6, "west": 6},
    "walk":  {"east": 9, "west": 9}
  },
  "placements": {
    "near": {"east": [40], "west": [40], "north": [25]},
    "far":  {"east": [190], "west": [190], "north": [110]},
    "pair": {"east": [215, 175], "west": [215, 175], "north": [115]}
  },
  "extensions": [1.5, 2.5, 4]
}
