#!/usr/bin/env python3
# Plans 80 routes that have a point every 0.1 m with the built program, $PROGRAM. That has to take
# seconds and not minutes, whichever way their aisles run. It starts in an empty folder.
import json
import math
import os
import subprocess
from pathlib import Path

MAX_SECONDS = 40


# The routes go along one aisle, each to its own station. `place` says where on the floor a point
# is that's so far across the aisle and so far along it.
def make_factory(place):
    routes = [
        {"name": f"R{end}", "points": [place(20, k / 10) for k in range(10 * end + 1)] + [place(35, end)]}
        for end in range(5, 401, 5)
    ]
    return {
        "name": "Dense",
        "floor": [place(0, -1), place(40, -1), place(40, 410), place(0, 410)],
        "radios": [{"name": f"A{along}", "at": place(25, along), "power_dbm": 10} for along in range(20, 381, 40)],
        "routes": routes,
        "identity_pool": [{"first": 1, "last": 9}],
    }


def heading(degrees):
    cos, sin = math.cos(math.radians(degrees)), math.sin(math.radians(degrees))
    return lambda across, along: [round(across * cos + along * sin, 3), round(along * cos - across * sin, 3)]


def expect_sound_plan(factory):
    Path("factory.json").write_text(json.dumps(factory))
    run = subprocess.run([os.environ["PROGRAM"], "factory.json", "plan"], capture_output=True, text=True, timeout=MAX_SECONDS)
    assert run.returncode == 0 and run.stdout.endswith("No problems.\n"), run


for degrees in [0, 90, 181, 315]:
    expect_sound_plan(make_factory(heading(degrees)))

# With an aisle each way, no one direction is good to search in.
north = make_factory(heading(0))
east = make_factory(lambda across, along: [along - 180, across + 180])
for each in east["radios"] + east["routes"]:
    each["name"] += " east"
floor = [[-181, -1], [230, -1], [230, 410], [-181, 410]]
expect_sound_plan({**north, "floor": floor, "radios": north["radios"] + east["radios"], "routes": north["routes"] + east["routes"]})
