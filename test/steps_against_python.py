#!/usr/bin/env python3
"""Makes up scripts with one optional step, traces each, and runs it with the step on and then off.

The step has to be reported just when that changes what the draws outside it get.
Usage: steps_against_python.py [FIRST_SEED [COUNT]], with the built program in $PROGRAM.
"""
import collections
import concurrent.futures
import os
import random
import subprocess
import sys

PRELUDE = """\
import argparse, copy, os, random
parser = argparse.ArgumentParser()
parser.add_argument("--augment", action="store_true")
args = parser.parse_args()
AUGMENT = True
class Box:
    def __init__(self, rng):
        self.rng = rng
random.seed(1)
g, h = random.Random(2), random.Random(3)
box = Box(g)
"""

# Each of these is true in one run and false in the other.
TESTS = [
    "args.augment", "not args.augment", "AUGMENT", 'os.environ.get("AUGMENT")', 'os.getenv("AUGMENT") == "1"',
    'os.path.exists("cache")', "AUGMENT and args.augment", "AUGMENT or args.augment",
]
GENERATORS = ["random", "g", "h", "box.rng"]

# The step, which draws from RNG if TEST holds. Statements are separated by " ;; ".
STEPS = [
    "if TEST: RNG.random()",
    "if TEST: pass ;; else: RNG.shuffle([1, 2, 3])",
    "x = RNG.random() if TEST else 0",
    "(TEST) and RNG.random()",
    "if TEST: ;;  for k in range(2): RNG.random()",
    "for k in range(2): ;;  if not (TEST): continue ;;  RNG.random()",
    "x = [RNG.random() for k in range(2) if TEST]",
    "def step(rng, is_on): ;;  if is_on: rng.random() ;; step(RNG, TEST)",
    "def step(rng): ;;  if not (TEST): return ;;  rng.random() ;; step(RNG)",
    "def step(rng): rng.random() ;; if TEST: step(RNG)",
    "if TEST: RNG.random(); RNG.random() ;; else: RNG.random()",
    "if TEST: RNG.random() ;; else: RNG.getrandbits(1)",
    "if TEST: RNG.random() ;; else: ;;  for k in range(2): RNG.random()",
    # These leave the generator in the same state either way.
    "x = RNG.random() if TEST else -RNG.random()",
    "x = RNG.random() ;; if TEST: x += 1",
    "if TEST: random.Random(4).random()",
    "if TEST: copy.copy(g).random()",
]

# The code around it. Only these draws are shown.
OTHERS = [
    "print(RNG.random())", "print(RNG.random())", "print(RNG.random())", "RNG.seed(5)",
    "for k in range(2): print(RNG.random())", "def later(rng): print(rng.random()) ;; later(RNG)",
]


def write(seed):
    rng = random.Random(seed)
    statements = [rng.choice(OTHERS) for _ in range(rng.randint(1, 5))]
    statements.insert(rng.randrange(len(statements)), rng.choice(STEPS).replace("TEST", rng.choice(TESTS)))
    lines = " ;; ".join(each.replace("RNG", rng.choice(GENERATORS)) for each in statements).split(" ;; ")
    if rng.random() < 0.3:
        lines = ["for epoch in range(3):", *("    " + line for line in lines)]
    return PRELUDE + "\n".join(lines) + "\n"


def run(script, is_on):
    """Returns what a script prints, with every kind of switch set one way."""
    return subprocess.run(
        [sys.executable, "-S", "-c", script.replace("AUGMENT = True", f"AUGMENT = {is_on}"), *["--augment"] * is_on],
        cwd="on" if is_on else ".", env=os.environ | {"AUGMENT": "1" * is_on}, capture_output=True, check=True,
    ).stdout


def check(seed):
    os.makedirs("on/cache", exist_ok=True)
    script, file = write(seed), f"steps{seed}.py"
    with open(file, "w") as out:
        out.write(script)
    traced = subprocess.run([os.environ["PROGRAM"], file], capture_output=True, text=True)
    assert traced.returncode in (0, 1), f"{file}: {traced.stderr}"

    is_shifted = run(script, True) != run(script, False)
    is_reported = "optional step shifts later draws" in traced.stdout
    assert is_reported == is_shifted, f"{file}: " + ("a shift was missed" if is_shifted else "nothing shifts")
    os.remove(file)
    return "shifted" if is_shifted else "steady"


if __name__ == "__main__":
    first, count = [*map(int, sys.argv[1:]), *[0, 150][len(sys.argv) - 1:]]
    with concurrent.futures.ThreadPoolExecutor(3) as pool:
        totals = collections.Counter(pool.map(check, range(first, first + count)))
    print(dict(totals))
    assert min(totals["shifted"], totals["steady"]) > count / 4
