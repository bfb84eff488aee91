#!/usr/bin/env python3
"""Makes up scripts with workers, traces each, and then runs it with real threads and processes.

Every task pauses at random, so each run is scheduled differently. A draw that's called repeatable
must give each trial the same numbers in every run, and trials that are reported as repeating must
draw the same number.
Usage: workers_against_python.py [FIRST_SEED [COUNT]], with the built program in $PROGRAM.
"""
import collections
import concurrent.futures
import os
import random
import re
import subprocess
import sys

PRELUDE = """\
import copy, functools, multiprocessing, multiprocessing.dummy, random, threading
from concurrent.futures import ProcessPoolExecutor, ThreadPoolExecutor, as_completed, wait
from random import Random
class Box:
    def __init__(self, rng):
        self.rng = rng
rng, spare, count, level = Random(1), None, 0, 1
box, rngs = Box(rng), [Random(n) for n in range(4)]
"""
TASK_DRAW = len(PRELUDE.splitlines()) + 4  # the line on which a task draws

# A script's `pause` and `show` aren't defined, so to the tracer they're a library's.
RUNNER = """\
import os, random, sys, time
def pause():
    time.sleep(random.SystemRandom().random() / 300)
def show(trial, number):
    os.write(1, f"{sys._getframe(1).f_lineno} {trial} {number}\\n".encode())
exec(compile(open(sys.argv[1]).read(), "script", "exec"))
"""

GENERATORS = ["rng", "box.rng", "Random(t)", "Random(t)", "rngs[t]", "rngs[0]", "copy.deepcopy(rng)"]
HOLDERS = [("{}", "x"), ("Box({})", "x.rng"), ("[{}]", "x[0]")]
BODIES = [
    "g = {x}", "g = {x}", "g = {x}", "g = {x}; g.seed(t)", "g = copy.deepcopy({x})", "g = Random(t)",
    "g = rng", "g = rngs[t]", "g = rng; g.seed(t)", "g = copy.deepcopy(rng)",
    "spare = Random(t); pause(); g = spare", "spare = spare or Random(1); g = spare",
    "count += 1; g = Random(count)", "count += 1; g = Random(t); count % 2 and g.random()",
    "g = Random(level)", "g = Random(t); level == 1 and g.random()",
    "g = random; g.seed(1)", "g = rng; g.seed(1)", "g = rngs[0]; g.seed(1)", "g = Random(1)",
    "g = rngs[t % 2]; g.seed(1)", "g = {x}; g.seed(1)",
]
POOLS = ["ThreadPoolExecutor(2)", "ProcessPoolExecutor(2)", "multiprocessing.dummy.Pool(2)", "multiprocessing.Pool(2)"]


def write(seed):
    pick = random.Random(seed).choice
    holder, inner = pick(HOLDERS)
    argument = holder.format(pick(GENERATORS))
    pool = pick([*POOLS, "threading.Thread", "multiprocessing.Process"])
    header, item = pick([
        ("for t in range(4)", argument), ("for t in range(4)", argument),
        (f"for t, item in enumerate([{argument} for t in range(4)])", "item"),
        (f"for t, item in enumerate([{argument}] * 4)", "item"),
        ("for t, item in enumerate(rngs)", holder.format("item")),
    ])
    between = pick(["pass", "pass", "pass", "show(t, rng.random())"])
    closure = f"lambda trial=t: task({item}, t, trial)"  # It may read t late, so that can't name its trial.
    if "(" not in pool:
        start, finish = f"jobs.append({pool}(target=task, args=({item}, t))); jobs[-1].start()", "job.join()"
    elif "Executor" in pool:
        start, finish = pick([
            f"jobs.append(pool.submit(task, {item}, t))", f"jobs.append(pool.submit({closure}))",
            f"jobs.append(pool.submit(functools.partial(task, {item}), t))",
        ]), "job.exception()"
    else:
        start, finish = f"jobs.append(pool.apply_async(task, ({item}, t)))", "job.wait()"
    if "Process" in pool:
        start = start.replace(closure, f"task, {item}, t")  # A lambda can't be sent.
    work = [f"{header}:", f"    {start}", f"    pause(); {between}"]
    if "(" in pool and pick([True, False]):
        items = f"[{item} {header}]"
        work = [f"list(pool.map(task, {items}, range(4)))" if "Executor" in pool else f"pool.starmap(task, zip({items}, range(4)))"]
    early = pick(["pass", "pass", "rng.seed(5)", "show(0, rng.random())"])
    lines = [
        "def task(x, t, trial=None):", "    global spare, count",
        f"    pause(); {pick(BODIES).format(x=inner)}", "    pause(); show(t if trial is None else trial, g.random())",
        f"jobs, t, pool = [], 0, {pool}", *work, f"pause(); level = 2; {early}",
        f"for job in {pick(['jobs', 'jobs', 'jobs[:1]'])}: {finish}",
        f"pause(); {pick(['pass', 'rng.seed(6)'])}", "pause(); show(0, rng.random())", "show(0, rngs[0].random())",
        f"for job in jobs: {finish}",
    ]
    return PRELUDE + "\n".join(lines) + "\n"


def run(file):
    """Returns the numbers that each line gave each trial."""
    output = subprocess.run([sys.executable, "-c", RUNNER, file], capture_output=True, text=True, check=True)
    numbers = collections.defaultdict(list)
    for line, trial, number in sorted(map(str.split, output.stdout.splitlines())):
        numbers[int(line)].append((trial, number))
    return numbers


def check(seed):
    file = f"workers{seed}.py"
    with open(file, "w") as out:
        out.write(write(seed))
    traced = subprocess.run([os.environ["PROGRAM"], file], capture_output=True, text=True)
    assert traced.returncode in (0, 1), f"{file}: {traced.stderr}"

    verdicts = collections.defaultdict(set)
    for line, verdict in re.findall(r"^  \S+:(\d+) +draw .*?  (repeatable|unknown|NOT REPEATABLE)", traced.stdout, re.M):
        verdicts[int(line)].add(verdict)
    repeatable = [line for line, found in verdicts.items() if found == {"repeatable"}]

    is_repeating = "so the turns draw the same numbers" in traced.stdout

    runs = [run(file) for _ in range(3)]
    for numbers in runs:
        assert set(numbers) <= set(verdicts), f"{file}: a draw was missed among lines {list(numbers)}"
        for line in repeatable:
            assert numbers[line] == runs[0][line], f"{file}:{line} isn't repeatable"
        drawn = {number for _, number in numbers[TASK_DRAW]}
        assert len(drawn) == 1 or not is_repeating, f"{file}: its trials differ"
    os.remove(file)
    return collections.Counter(draws=len(verdicts), repeatable=len(repeatable), repeating=is_repeating)


if __name__ == "__main__":
    first, count = [*map(int, sys.argv[1:]), *[0, 100][len(sys.argv) - 1:]]
    with concurrent.futures.ThreadPoolExecutor(3) as pool:
        totals = sum(pool.map(check, range(first, first + count)), collections.Counter())
    print(dict(totals))

    # A tracer that vouched for nothing, or reported nothing, would pass the checks above.
    assert totals["repeatable"] > totals["draws"] / 3 and totals["repeating"] > count / 20
