#!/usr/bin/env python3
"""Reaches a script and its module through symbolic links, and wants the module that Python would run."""
import os
import pathlib
import subprocess
import sys

SCRIPT = "import random, lab.noise\nrandom.seed(1)\nlab.noise.start()\nrandom.random()\n"
MODULE = "import random\ndef start():\n    random.seed()\n    print('found')\n"

# Each layout's links, and where its script and its module really are. It's run as run/train.py.
LAYOUTS = {
    "module": ({"run/lab/noise.py": "../../shared/noise.py"}, "run/train.py", "shared/noise.py"),
    "package": ({"run/lab": "../shared"}, "run/train.py", "shared/noise.py"),
    "script": ({"run/train.py": "../shared/study.py"}, "shared/study.py", "shared/lab/noise.py"),
    "folder": ({"run": "shared"}, "shared/train.py", "shared/lab/noise.py"),
    "namesake": ({"run/random": "../shared", "shared/lab": "missing"}, "run/train.py", "run/lab/noise.py"),
}

faults = []
for name, (links, script, module) in LAYOUTS.items():
    top = pathlib.Path(name)
    for path in map(top.joinpath, [script, module, *links]):
        path.parent.mkdir(parents=True, exist_ok=True)
    (top / script).write_text(SCRIPT)
    (top / module).write_text(MODULE)
    for link, target in links.items():
        (top / link).symlink_to(target)

    assert subprocess.check_output([sys.executable, "-B", "run/train.py"], cwd=top) == b"found\n"
    traced = subprocess.run([os.environ["PROGRAM"], "run/train.py"], cwd=top, capture_output=True, text=True)
    if traced.returncode != 1 or "run/train.py:4: unrepeatable seed" not in traced.stdout:
        faults.append(f"{name}: {(traced.stderr or traced.stdout).splitlines()[-1]}")
sys.exit("\n".join(faults) or None)
