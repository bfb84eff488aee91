"""Traces scripts and runs each of them, to check the verdicts against what really happens.

A script passes the numbers that it draws to `show`. A line whose numbers differ between the runs mustn't be
called repeatable, and one that ends in `# steady` has to be. Statements may be separated by " ;; ".

Given a hash seed, every run has that one and the tracer is told so. What's repeatable without that still has to be.
"""
import collections
import concurrent.futures
import itertools
import os
import re
import subprocess
import sys

# A script's `pause` and `show` aren't defined, so to the tracer they're a library's. Each run hashes strings
# in its own way unless there's a hash seed, and lists a made-up folder in its own order.
RUNNER = """\
import os, random, sys, time
os.listdir = lambda folder: random.SystemRandom().sample([f"{'f' * (n % 3)}{n}" for n in range(12)], 12)
def pause():
    time.sleep(random.SystemRandom().random() / 300)
def show(*numbers):
    os.write(1, f"{sys._getframe(1).f_lineno} {numbers}\\n".encode())
exec(compile(open(sys.argv[1]).read(), "script", "exec"))
"""


def run(file, hash_seed):
    """Returns what each line showed."""
    ran = subprocess.run([sys.executable, "-c", RUNNER, file], capture_output=True, text=True, timeout=60, env=os.environ | {"PYTHONHASHSEED": hash_seed or "random"})
    assert ran.returncode == 0, f"{file}: {ran.stderr}"
    shown = collections.defaultdict(list)
    for line, _, numbers in sorted(row.partition(" ") for row in ran.stdout.splitlines()):
        shown[int(line)].append(numbers)
    return shown


def trace(file, *options):
    """Returns each line's verdicts."""
    traced = subprocess.run([os.environ["PROGRAM"], file, *options], capture_output=True, text=True)
    assert traced.returncode in (0, 1), f"{file}: {traced.stderr}"
    verdicts = collections.defaultdict(set)
    for line, verdict in re.findall(r"^  \S+:(\d+) +draw .*?  (repeatable|unknown|NOT REPEATABLE)", traced.stdout, re.M):
        verdicts[int(line)].add(verdict)
    return verdicts


def check(number, script, hash_seed):
    """Returns what's wrong with the report, and whether any line's numbers differed."""
    file, script = f"script{number}.py", script.replace(" ;; ", "\n")
    with open(file, "w") as out:
        out.write(script)
    usual = trace(file)
    verdicts = trace(file, "--fixed-hash-seed") if hash_seed else usual

    first, *others = [run(file, hash_seed) for _ in range(3)]
    faults, varies = [], False
    for line, code in enumerate(script.splitlines(), 1):
        differs = any(other[line] != first[line] for other in others)
        varies |= differs
        if differs and verdicts[line] <= {"repeatable"}:
            faults.append(f"{file}:{line} isn't repeatable")
        if (code.endswith("# steady") or usual[line] == {"repeatable"}) and verdicts[line] != {"repeatable"}:
            faults.append(f"{file}:{line} is a false alarm")
    if not faults:
        os.remove(file)
    return faults, varies


def compare(scripts, hash_seed=None):
    with concurrent.futures.ThreadPoolExecutor(3) as pool:
        results = list(pool.map(check, itertools.count(), scripts, itertools.repeat(hash_seed)))
    faults = [fault for found, _ in results for fault in found]
    varying = sum(varies for _, varies in results)
    print(*faults, f"{len(results)} scripts, {varying} that vary, {len(faults)} wrong", sep="\n")

    # Scripts that always drew the same numbers would catch nothing.
    if faults or varying < len(results) / 4:
        sys.exit(1)
