#!/usr/bin/env python3
# Plans a very large factory with the built program, $PROGRAM, and checks the rules on the files
# that it writes. It starts in an empty folder.
import csv
import json
import os
import random
import re
import shutil
import subprocess
import xml.etree.ElementTree as xml
from pathlib import Path

WIDTH, DEPTH, BAY = 800, 400, 40
POOL_SIZE = 30


def make_factory():
    rng = random.Random(1)
    bays = [(x, y) for x in range(0, WIDTH, BAY) for y in range(0, DEPTH, BAY)]
    radios = [
        {"name": f"R{x}-{y}", "at": [x + rng.randint(10, 30) + 0.5, y + rng.randint(10, 30) + 0.5], "power_dbm": 24}
        for x, y in bays
    ]
    for number, radio in enumerate(radios[::10]):
        radio["installed_identity"] = number

    walls = []
    for x, y in bays * 15:
        x, y, length = x + rng.randint(2, 30), y + rng.randint(2, 30), rng.randint(2, 8)
        end = rng.choice([[x + length, y], [x, y + length]])
        walls.append({"kind": rng.choice(["rack", "panel"]), "points": [[x, y], end]})

    routes = [{"name": f"Aisle {y}", "points": [[0, y], [WIDTH, y]]} for y in range(BAY, DEPTH, BAY)]
    routes += [{"name": f"Cross {x}", "points": [[x, 0], [x, DEPTH]]} for x in range(BAY, WIDTH, BAY)]
    return {
        "name": "Large",
        "floor": [[0, 0], [WIDTH, 0], [WIDTH, DEPTH], [0, DEPTH]],
        "wall_loss_db": {"rack": 4, "panel": 1.5},
        "walls": walls,
        "radios": radios,
        "routes": routes,
        "identity_pool": [{"first": 0, "last": POOL_SIZE - 1}],
    }


# Returns the finished run, and each radio's settings by name.
def plan(factory, *options):
    Path("factory.json").write_text(json.dumps(factory))
    run = subprocess.run([os.environ["PROGRAM"], "factory.json", "plan", *options], capture_output=True, text=True)
    files = [json.loads(path.read_bytes()) for path in Path("plan").glob("radios/*")]
    return run, {settings["radio"]: settings for settings in files}


factory = make_factory()
run, settings = plan(factory)
assert run.returncode == 0, run
xml.parse("plan/coverage.svg")

for radio in factory["radios"]:
    own = settings[radio["name"]]
    assert own["identity"] == radio.get("installed_identity", own["identity"]) < POOL_SIZE
    group = [own["identity"]] + [settings[other["radio"]]["identity"] for other in own["neighbors"]]
    assert len(set(group)) == len(group) > 1, own

# That plan goes into service. Planning again from it changes nothing.
shutil.copytree("plan", "old")
run, same = plan(factory, "--from", "old")
assert run.stdout.endswith("\n\nNo changes.\n") and same == settings, run


# Plans from "old", and returns the radios that are renumbered, which the summary has to list.
def renumbered_in(changed):
    run, planned = plan(changed, "--from", "old")
    assert run.returncode == 0, run
    renumbered = [name for name in planned if planned[name]["identity"] != settings.get(name, planned[name])["identity"]]
    assert sorted(renumbered) == sorted(re.findall(r"^- (.*): identity", run.stdout, re.MULTILINE)), run
    return renumbered


added = {"name": "New", "at": [400.5, 200.5], "power_dbm": 24}
assert renumbered_in({**factory, "radios": factory["radios"] + [added]}) == []

# A much smaller pool leaves no room around the radios that could keep theirs. Few of those move.
renumbered = renumbered_in({**factory, "identity_pool": [{"first": 0, "last": 22}]})
assert 0 < sum(settings[name]["identity"] <= 22 for name in renumbered) <= 4, renumbered
assert all(json.loads(Path(f"old/radios/{name}.json").read_bytes()) == settings[name] for name in settings)

# Shorter lists change no identity, and keep every handover.
run, shortened = plan({**factory, "max_neighbors": 1})
assert run.returncode == 1 and "all needed by routes, but the limit is 1" in run.stdout, run
assert all(shortened[name]["identity"] == settings[name]["identity"] for name in settings)
with open("plan/handovers.csv", encoding="utf-8-sig") as sheet:
    handovers = [row for row in csv.DictReader(sheet) if "handover" in row["event"]]
assert len(handovers) > 300
assert sum(row["event"] == "possible handover" for row in handovers) > 300
assert len({tuple(row.values()) for row in handovers}) == len(handovers)
for row in handovers:
    target = {"radio": row["to"], "identity": shortened[row["to"]]["identity"]}
    assert target in shortened[row["from"]]["neighbors"], row

# If every radio leaves off all the others, the lists have just the handovers, each with a note.
names = list(settings)
radios = [{**radio, "leave_off": [name for name in names if name != radio["name"]]} for radio in factory["radios"]]
run, bare = plan({**factory, "radios": radios})
assert run.returncode == 0, run
assert all(bare[name]["identity"] == settings[name]["identity"] for name in names)
listed = {(name, other["radio"]) for name in names for other in bare[name]["neighbors"]}
assert listed == {(row["from"], row["to"]) for row in handovers}
assert listed == set(re.findall(r"^- (.*) can't leave off (.*), since", run.stdout, re.MULTILINE))

# A hopeless search ends, and leaves none of the earlier plan's settings.
run, settings = plan({**factory, "identity_pool": [{"first": 0, "last": 7}]})
assert run.returncode == 1 and "has no identity" in run.stdout and not settings, run
