#!/usr/bin/env python3
"""Imports a module in every way, once or in each trial, and checks the report against real runs.

If the name can be read, the findings have to be just what two runs show. If it can't, its line has to get "can't tell".
Usage: imports_against_python.py, with the built program in $PROGRAM.
"""
import concurrent.futures
import itertools
import os
import pathlib
import re
import subprocess
import sys

# In all of these, statements are separated by " ;; ". A module, and the findings that it deserves in a loop of trials.
MODULES = [
    ("def run(): return random.random()", ["never seeded"]),
    ("first = random.random() ;; def run(): return first", ["never seeded"]),
    ("random.seed(0) ;; def run(): return random.random()", []),
    ("rng = random.Random(0) ;; def run(): return rng.random()", []),
    ("def run(): return random.Random(0).random()", ["same seed in a loop"]),
]

# Each leaves that module in m. It's in noise.py and pk/noise.py, and the second item is in pk/__init__.py.
NAMES = ", ".join(f"'n{n}'" for n in range(50))
DEFINED = "".join(f"n{n} = " for n in range(50)) + "0"
READABLE = [
    ("import noise as m", ""),
    ("m = importlib.import_module('noise')", ""),
    ("from importlib import * ;; m = import_module(name='pk.noise')", ""),
    ("def load(name): return importlib.import_module(name) ;; m = load({'a': 'noise'}['a'])", ""),
    ("m = importlib.import_module('.noise', 'pk')", ""),
    ("m = importlib.import_module('..noise', package='pk.other')", ""),
    ("m = importlib.import_module('pk').m", "m = importlib.import_module('.noise', __name__)"),
    ("from pk import m", "m = importlib.import_module('.noise', __package__)"),
    ("m = __import__('noise')", ""),
    ("m = __import__('pk.noise').noise", ""),
    ("m = importlib.__import__('pk.noise', fromlist=['run'])", ""),
    ("m = __import__('pk', None, None, ('noise',)).noise", ""),
    ("m = __import__('pk', fromlist=['*']).noise", "__all__ = ['noise']"),
    ("from pk import m", "m = __import__('noise', globals(), None, ['run'], 1)"),
    ("from pk import * ;; m = noise", "__all__ = ['noise']"),
    ("from pk import * ;; m = noise", "names = ('noise',) ;; __all__ = list(names)"),
    ("from pk import * ;; m = noise", f"{DEFINED} ;; __all__ = [{NAMES}] ;; __all__ += ['noise']"),
    ("from pk import * ;; m = noise", f"{DEFINED} ;; __all__ = [n for n in dir() if n[0] == 'n'] ;; __all__.append('noise')"),
]
UNREADABLE = [
    ("m = importlib.import_module(sys.argv[1])", ""),
    ("m = importlib.import_module(f'pk.{sys.argv[1]}')", ""),
    ("m = importlib.import_module('.noise', 'PK'.lower())", ""),
    ("m = __import__(os.environ.get('MODEL', 'noise'))", ""),
    ("m = __import__('pk', fromlist=sys.argv[1:]).noise", ""),
    ("from pk import * ;; m = noise", "__all__ = [name[:-3] for name in os.listdir('pk') if name[0] == 'n']"),
]


def check(number, case):
    (way, package), (module, wanted), is_in_loop = case
    lines = way.split(" ;; ")
    before, each = ([], lines) if is_in_loop else (lines, [])
    files = {
        "s.py": "\n".join([*before, "for trial in range(2):", *[f"    {line}" for line in each + ["print(m.run())"]]]),
        "noise.py": module, "pk/noise.py": module, "pk/__init__.py": package,
    }
    folder = pathlib.Path(f"imports{number}")
    (folder / "pk").mkdir(parents=True)
    for name, code in files.items():
        (folder / name).write_text("import importlib, os, random, sys\n" + code.replace(" ;; ", "\n"))

    report = subprocess.run([os.environ["PROGRAM"], "s.py"], cwd=folder, capture_output=True, text=True).stdout
    found = re.findall(r"^(\S+:\d+): ([a-z' ]+?)(?: \(.*)?$", report, re.M)
    if (way, package) in UNREADABLE:
        return (f"s.py:{2 + is_in_loop}", "can't tell") in found

    first, second = [subprocess.check_output([sys.executable, "-BS", "s.py"], cwd=folder).split() for _ in range(2)]
    assert wanted == (["never seeded"] if first != second else ["same seed in a loop"] * (first[0] == first[1])), folder
    return [kind for _, kind in found] == wanted and "No random draws" not in report


cases = list(itertools.product(READABLE + UNREADABLE, MODULES, [False, True]))
with concurrent.futures.ThreadPoolExecutor(3) as pool:
    faults = [case for case, is_right in zip(cases, pool.map(check, itertools.count(), cases)) if not is_right]
print(*faults, f"{len(cases)} scripts, {len(faults)} wrong", sep="\n")
sys.exit(bool(faults))
