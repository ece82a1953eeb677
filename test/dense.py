#!/usr/bin/env python3
# Plans 80 routes that have a point every 0.1 m with the built program, $PROGRAM, which has to take
# seconds and not minutes. It starts in an empty folder.
import json
import os
import subprocess
from pathlib import Path

MAX_SECONDS = 40

factory = {
    "name": "Dense",
    "floor": [[0, 0], [40, 0], [40, 410], [0, 410]],
    "radios": [{"name": f"A{y}", "at": [25, y], "power_dbm": 10} for y in range(20, 381, 40)],
    "routes": [
        {"name": f"R{y}", "points": [[20, k / 10] for k in range(10 * y + 1)] + [[35, y]]} for y in range(5, 401, 5)
    ],
    "identity_pool": [{"first": 1, "last": 9}],
}
Path("factory.json").write_text(json.dumps(factory))
run = subprocess.run([os.environ["PROGRAM"], "factory.json", "plan"], capture_output=True, text=True, timeout=MAX_SECONDS)
assert run.returncode == 0 and run.stdout.endswith("No problems.\n"), run
