#!/usr/bin/env python3
"""Does all kinds of things to sys.path and to its namesakes, and runs each. It has to be refused just if it changed.

Usage: paths_against_python.py, with the built program in $PROGRAM.
"""
import concurrent.futures
import itertools
import os
import subprocess
import sys

# Ways to name a list, which may or may not be sys.path. USE is replaced by a statement about it.
NAMES = [
    ("import sys\nUSE", "sys.path"),
    ("import os, sys as system\nUSE", "system.path"),
    ("import os\nUSE", "os.sys.path"),
    ("from os import sys\nUSE", "sys.path"),
    ("from sys import path\nUSE", "path"),
    ("from sys import path as folders\nUSE", "folders"),
    ("from sys import *\nUSE", "path"),
    ("import sys\nfolders = sys.path\nUSE", "folders"),
    ("USE", "__import__('sys').path"),
    ("def f():\n USE\nimport sys\nf()", "sys.path"),
    ("def f():\n from sys import path\n USE\nf()", "path"),
    ("from sys import path\ndef f():\n global path\n USE\nf()", "path"),
    ("import sys\nclass A:\n sys = None\n def f(self):\n  USE\nA().f()", "sys.path"),
    ("import sys\nfolders = list(sys.path)\nUSE", "folders"),
    ("import sys\npath = ['b', 'c']\nUSE", "path"),
    ("from sys import path\ndef f(path):\n USE\nf(['b', 'c'])", "path"),
    ("import types\nsys = types.SimpleNamespace(path=['b', 'c'])\nUSE", "sys.path"),
    ("class A:\n class sys: path = ['b', 'c']\nUSE", "A.sys.path"),
]
USES = """
    X.append('a'); X.insert(0, 'a'); X.extend(['a']); X.remove(X[0]); X.pop(); X.clear(); X.reverse(); X.sort()
    X += ['a']; X = ['a']; X, n = ['a'], 1; X[0] = 'a'; X[:0] = ['a']; X[0] += 'a'; del X[0]; list(map(X.append, 'a'))
    print(X); n = X + ['a']; X.copy().append('a'); X[:].append('a'); X.index(X[0]); 'a' in X; [n for n in X]
"""
OTHERS = [
    "import site\nsite.addsitedir('a')", "from site import addsitedir as add\nadd('a')", "import site\nsite.getsitepackages()",
    "import sys\nsetattr(sys, 'path', [])", "import sys\nsetattr(sys, 'paths', [])", "import sys\nsys.argv.append('a')",
    "import sys\nsys.path: list", "import sys\n# sys.path.append('a')\n'sys.path.append(1)'",
]


def changes_path(script):
    saved, sys.path = sys.path, ["c", "b"]
    try:
        exec(script, {"print": len})
        return sys.path != ["c", "b"]
    finally:
        sys.path = saved


def is_refused(number, script):
    with open(f"paths{number}.py", "w") as out:
        out.write(script)
    traced = subprocess.run([os.environ["PROGRAM"], out.name], capture_output=True, text=True)
    assert (traced.returncode == 2) == ("this changes sys.path" in traced.stderr), traced.stderr
    return traced.returncode == 2


uses = [use.strip() for line in USES.strip().splitlines() for use in line.split(";")]
scripts = OTHERS + [code.replace("USE", use.replace("X", name)) for code, name in NAMES for use in uses]
changed = list(map(changes_path, scripts))
with concurrent.futures.ThreadPoolExecutor(3) as pool:
    refused = list(pool.map(is_refused, itertools.count(), scripts))
faults = [script for script, one, other in zip(scripts, changed, refused) if one != other]
print(*faults, f"{len(scripts)} scripts, {sum(changed)} that change sys.path, {len(faults)} wrong", sep="\n\n")
sys.exit(bool(faults))
