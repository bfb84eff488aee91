#!/usr/bin/env python3
"""Takes each trial's seed from a file of settings, by many routes, and checks the report against a real run.

Trials that get one number have to be reported: as repeating if the file is read once, and with "can't tell" if each
trial reads it again. Trials that differ mustn't have a finding.
Usage: files_against_python.py, with the built program in $PROGRAM.
"""
import concurrent.futures
import itertools
import os
import re
import subprocess
import sys

PRELUDE = """\
import configparser, copy, csv, json, pathlib, random
path = pathlib.Path("c0.json")
def keep(**settings): return settings
def load(name):
    with open(name) as file: return json.load(file)
"""

# In all of these, statements are separated by " ;; ". Each file cN.json has its own seed.
LOADS = [
    'base = load("c0.json")', 'base = load("c0.json")["run"]', "base = json.loads(path.read_text())", "base = json.load(path.open())",
    'base = json.loads(open("c0.json").read())', 'base = {"seed": int(open("c.txt").readline())}',
    'base = next(csv.DictReader(open("c.csv")))', 'ini = configparser.ConfigParser() ;; ini.read("c.ini") ;; base = dict(ini["run"])',
]

# Ways to make a trial's own settings, with KEY set to its number.
MERGES = [
    'c = {**base, "KEY": trial}', "c = dict(base, KEY=trial)", 'c = base | {"KEY": trial}', 'c = {"rate": 1, **base, **{"KEY": trial}}',
    'c = dict(base) ;; c["KEY"] = trial', "c = {} ;; c.update(base, KEY=trial)", 'c = {} ;; c |= base ;; c["KEY"] = trial',
    'c = keep(**base) ;; c["KEY"] = trial', 'c = copy.deepcopy(base) ;; c["KEY"] = trial', 'base["KEY"] = trial ;; c = {**base}',
]

# Other ways for trials to differ, after `base` and `rows` have been set once.
OTHERS = [
    'c = load(f"c{trial}.json")', 'c = {**base, **load(f"c{trial}.json")}', 'c = {**base, **base["runs"][trial]}',
    'c = dict(base["runs"].pop())', 'c = {**base} ;; base["seed"] += 1', 'c = {**base} ;; c["run"]["seed"] += 1 ;; c = c["run"]',
    'base.update(seed=trial) ;; c = dict(base)', 'base["SEED".lower()] = trial ;; c = base | {}', "c = dict(next(rows))",
    'pairs = base["pairs"] ;; pairs[0] = ("seed", trial) ;; c = dict(pairs)', 'pairs = base["pairs"] ;; pairs[0][1] = trial ;; c = dict(pairs)',
    'c = dict(base) ;; c["pairs"] += [1] ;; c = {"seed": len(c["pairs"])}',
    'c = dict(lines, rate=1) ;; c = {"seed": c.get("0", 9)}', 'c = load("c0.json")["runs"][trial]', 'c = {"seed": load("c0.json")["seed"] + trial}',
    'f = open("c.txt") ;; f.seek(2 * trial) ;; c = {"seed": f.readline()}',
    'f = open("c.txt") ;; for _ in range(trial): f.readline() ;; c = {"seed": f.readline()}',
    'f = open("c.txt") ;; for _ in range(trial): next(f) ;; c = {"seed": next(f)}',
]

SAME, UNSURE = ["same seed in a loop"], ["can't tell"]


def cases():
    """Yields what's done once, what each trial does, and the findings if the trials turn out alike."""
    for load, merge, key in itertools.product(LOADS, MERGES, ["trial", "seed"]):
        # A store into one section of a file's settings is taken to change all that's in the file.
        is_section = load.endswith('["run"]') or "csv" in load
        if is_section and key == "trial" and ("deepcopy" in merge or merge.startswith("base[")):
            continue
        yield load, merge.replace("KEY", key), SAME
        yield "", f"{load} ;; {merge.replace('KEY', key)}", UNSURE
    for other in OTHERS:
        yield f'{LOADS[0]} ;; rows = csv.DictReader(open("c.csv")) ;; lines = csv.reader(open("c.csv"))', other, None


def check(number, case):
    (once, each, wanted), file = case, f"files{number}.py"
    lines = [*each.split(" ;; "), 'print(random.Random(c["seed"]).random())']
    script = PRELUDE + once.replace(" ;; ", "\n") + "\nfor trial in range(2):\n" + "".join(f"    {line}\n" for line in lines)
    with open(file, "w") as out:
        out.write(script)
    traced = subprocess.run([os.environ["PROGRAM"], file], capture_output=True, text=True)
    assert traced.returncode in (0, 1), f"{file}: {traced.stderr}"

    numbers = []
    exec(script, {"print": numbers.append})
    found = re.findall(r"^\S+:\d+: (.*)", traced.stdout, re.M)
    is_right = found == (wanted if numbers[0] == numbers[1] else [])
    return [] if is_right else [f"{found} for {numbers} in:\n{script.removeprefix(PRELUDE)}"]


settings = '{"seed": N, "run": {"seed": 5}, "runs": [{"seed": 1}, {"seed": 2}], "pairs": [["seed", 1]]}'
files = {f"c{n}.json": settings.replace("N", str(n)) for n in range(2)}
for name, text in (files | {"c.txt": "1\n2\n", "c.csv": "seed,rate\n0,1\n1,1\n", "c.ini": "[run]\nseed = 1\n"}).items():
    with open(name, "w") as out:
        out.write(text)
with concurrent.futures.ThreadPoolExecutor(3) as pool:
    results = list(pool.map(check, itertools.count(), cases()))
faults = sum(results, [])
print(*faults, f"{len(results)} scripts, {len(faults)} wrong", sep="\n")
sys.exit(bool(faults))
