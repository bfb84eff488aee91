#!/usr/bin/env python3
"""Makes up studies of four trials, traces each, and then runs it with real threads and processes.

The report has to say that the turns draw the same numbers just when they do. So unlike the other
checks against Python, this one notices a real repeat that goes unreported. Every study is well
seeded, so its draw has to be called repeatable too.
Usage: trials_against_python.py [FIRST_SEED [COUNT]], with the built program in $PROGRAM.
"""
import collections
import concurrent.futures
import os
import pathlib
import random
import shutil
import subprocess
import sys

LAB = """\
import os, random
SEED = 40 + 2
class Box:
    def __init__(self, item, n):
        self.item, self.n = item, n
def show(number):
    os.write(1, f"{number}\\n".encode())
"""

PRELUDE = """\
import argparse, copy, functools, itertools, multiprocessing, multiprocessing.dummy, os, random, threading
from concurrent.futures import ProcessPoolExecutor, ThreadPoolExecutor
import lab
from lab import Box, show
parser = argparse.ArgumentParser()
parser.add_argument("--seed", type=int, default=0)
args = parser.parse_args()
given = int(os.environ["SEED"])
"""

BASES = ["42", "args.seed", "lab.SEED", "given"]

# What a trial is given, if t is its number. Some of these set just one trial apart.
SEEDS = ["BASE", "BASE", "BASE", "BASE", "BASE + t", "t", "BASE + t // 3", "(1 if t == 2 else BASE)"]
GENERATORS = [
    "copy.copy(rng)", "copy.deepcopy(rng)", "random.Random(BASE)", "copy.deepcopy(random.Random(BASE))",
    "random.Random(BASE + t)", "copy.copy(random.Random(t))", "moved(rng)", "copy.copy(spare if t == 2 else rng)",
]

# How that's packed, and how the task gets it out of x.
HOLDERS = [("{}", "x"), ("{}", "x"), ("Box({}, t)", "x.item"), ("(t, {})", "x[1]"), ('dict(item={}, n=t)', 'x["item"]')]

# Ways to call task(x, t) for each of some rows, whose items are (x, t).
LISTS = [
    ["rows = [(ITEM, t) for t in range(4)]"],
    ["rows = []", "for t in range(4):", "    rows.append([ITEM, t])"],
    ["rows = list(zip([ITEM for t in range(4)], range(4)))"],
]
HERE = [
    ["for t in range(4): task(ITEM, t)"],
    ["t = 0", "while t < 4:", "    task(t=t, x=ITEM)", "    t += 1"],
    ["list(map(lambda t: task(ITEM, t), range(4)))"],
    ["for x, t in rows: task(x, t)"],
    ["[task(*row) for row in rows]"],
]
POOL = [
    ["pool.starmap(task, rows)"],
    ["pool.starmap_async(task, rows).get()"],
    ["pool.starmap(task, ((ITEM, t) for t in range(4)))"],
    ["pool.map(functools.partial(task, t=0), [ITEM for t in range(4)])"],
    ["for t in range(4): pool.apply(task, (ITEM, t))"],
    ["for job in [pool.apply_async(task, row) for row in rows]: job.get()"],
]
EXECUTOR = [
    ["list(pool.map(task, [ITEM for t in range(4)], range(4)))"],
    ["for job in [pool.submit(task, *row) for row in rows]: job.result()"],
    ["for t in range(4): pool.submit(task, ITEM, t=t).result()"],
]
WORKER = [["jobs = [pool(target=task, args=row) for row in rows]", "for job in jobs: job.start()", "for job in jobs: job.join()"]]

# What makes `pool`, the ways to use it, and whether it has threads.
RUNNERS = [
    ("None", HERE, False), ("None", HERE, False),
    ("multiprocessing.Pool(2)", POOL, False), ("multiprocessing.Pool(2)", POOL, False),
    ("multiprocessing.dummy.Pool(2)", POOL, True),
    ("ProcessPoolExecutor(2)", EXECUTOR, False), ("ThreadPoolExecutor(2)", EXECUTOR, True),
    ("multiprocessing.Process", WORKER, False), ("threading.Thread", WORKER, True),
]


def write(seed):
    """Returns the text of each of a study's files."""
    pick = random.Random(seed).choice
    pool, ways, has_threads = pick(RUNNERS)
    holder, inner = pick(HOLDERS)
    if pick([True, False]):
        item, body = pick(GENERATORS), f"show({inner}.random())"
    else:
        item = pick(SEEDS)
        body = pick([f"show(random.Random({inner}).random())", *[f"random.seed({inner}); show(random.random())"][has_threads:]])
    work = pick(ways)
    if "rows" in "".join(work):
        work = pick(LISTS) + work
    task = f"def task(x, t):\n    {body}\n"
    is_imported = pick([True, False])
    lines = [
        "from lab import task" if is_imported else task,
        "rng, spare = random.Random(BASE), random.Random(-1)",
        *["def moved(g):", "    g.random()", "    return copy.copy(g)"][:3 * ("moved" in item)],
        f"pool = {pool}", *work,
    ]
    script = PRELUDE + "\n".join(lines).replace("ITEM", holder.format(item)).replace("BASE", pick(BASES)) + "\n"
    return {"study.py": script, "lab.py": LAB + task * is_imported}


def check(seed):
    folder = pathlib.Path(f"trials{seed}")
    folder.mkdir()
    for name, text in write(seed).items():
        (folder / name).write_text(text)
    file = folder / "study.py"
    traced = subprocess.run([os.environ["PROGRAM"], file], capture_output=True, text=True)
    ran = subprocess.run(
        [sys.executable, "-B", file, "--seed", "7"], env=os.environ | {"SEED": "9"}, capture_output=True, text=True, check=True,
    )
    numbers = ran.stdout.split()
    assert len(numbers) == 4, f"{file} ran {len(numbers)} trials"

    is_repeating = len(set(numbers)) == 1
    assert ("so the turns draw the same numbers" in traced.stdout) == is_repeating, f"{file} drew {numbers}"
    assert traced.returncode == is_repeating, f"{file} exits with {traced.returncode}"
    assert ", 0 unknown, 0 not repeatable." in traced.stdout, f"{file} has a false alarm"
    shutil.rmtree(folder)
    return "repeating" if is_repeating else "differing"


if __name__ == "__main__":
    first, count = [*map(int, sys.argv[1:]), *[0, 150][len(sys.argv) - 1:]]
    with concurrent.futures.ThreadPoolExecutor(3) as pool:
        totals = collections.Counter(pool.map(check, range(first, first + count)))
    print(dict(totals))
    assert min(totals["repeating"], totals["differing"]) > count / 4
