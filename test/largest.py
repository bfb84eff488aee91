#!/usr/bin/env python3
"""Traces the largest and deepest scripts through the built program, which must end with a report."""
import os
import subprocess


def trace(script, *options):
    with open("script.py", "w") as out:
        out.write(script)
    return subprocess.run([os.environ["PROGRAM"], "script.py", *options], capture_output=True, text=True)


def expect(script, code, ending, *options):
    result = trace(script, *options)
    output = result.stdout or result.stderr
    assert result.returncode == code and output.endswith(ending + "\n"), (result.returncode, output[-400:])


# 10,000 lines: 1,000 experiments, each with its own generator, loops and a branch.
experiment = """
def experiment{0}(seed):
    rng = random.Random(seed)
    total = 0
    for step in range(10):
        if rng.random() < 0.5:
            total += random.random()
    return total
for trial in range(3):
    experiment{0}(trial + {0})
"""
expect(
    "import random\nrandom.seed(1)" + "".join(map(experiment.format, range(1000))),
    0, "2,000 draws: 2,000 repeatable, 0 unknown, 0 not repeatable. 0 findings.",
)

# 1,500 lines: 50 studies, each with threads that share a generator and processes that copy one.
study = """
class World{0}:
    def __init__(self, seed):
        self.rng = random.Random(seed)
        self.log = []
    def run(self, trial):
        for step in range(10):
            self.log.append(step)
        return self.rng.random()
def own{0}(rng):
    return rng.random()
def copied{0}(rng):
    return rng.random()
def study{0}():
    world = World{0}({0})
    with ThreadPoolExecutor() as pool:
        shared = list(pool.map(world.run, range(4)))
        rngs = [random.Random(n) for n in range(4)]
        jobs = []
        for rng in rngs:
            jobs.append(pool.submit(own{0}, rng))
        for job in jobs:
            job.result()
    base = random.Random({0})
    with ProcessPoolExecutor() as pool:
        for trial in range(4):
            jobs.append(pool.submit(copied{0}, base))
    return shared, jobs

study{0}()
"""
expect(
    "import random\nfrom concurrent.futures import ProcessPoolExecutor, ThreadPoolExecutor" + "".join(map(study.format, range(50))),
    1, "150 draws: 100 repeatable, 50 unknown, 0 not repeatable. 100 findings.",
)

# 600 lines: 50 studies, each with a list of copies for processes, and threads that use one seed.
study = """
def listed{0}(rng):
    return rng.random()
def reseeded{0}(trial):
    random.seed(1)
def study{0}():
    base = random.Random({0})
    rngs = [copy.deepcopy(base) for trial in range(4)]
    multiprocessing.Pool().map(listed{0}, rngs, 4)
    multiprocessing.dummy.Pool().map(reseeded{0}, range(4))
    random.seed(2)
study{0}()
"""
expect(
    "import copy, multiprocessing.dummy, random" + "".join(map(study.format, range(50))),
    1, "50 draws: 50 repeatable, 0 unknown, 0 not repeatable. 100 findings.",
)

# 750 lines: 50 studies, each with asyncio's and dask's tasks, an operator and a chain of lazy maps.
study = """
class Vector{0}:
    def __add__(self, other): return Vector{0}()
async def shared{0}(rng):
    return rng.random()
async def own{0}(rng):
    return rng.random()
async def study{0}(rng):
    await asyncio.gather(*[shared{0}(rng) for trial in range(4)])
    await asyncio.gather(*[own{0}(random.Random(trial)) for trial in range(4)])
    dask.compute([dask.delayed(lambda n: random.Random(n).random())(trial) for trial in range(4)])
    rng.seed(1)
    xs = map(lambda n: rng.random(), range(4))
    for x in {1}: Vector{0}() + x + x
asyncio.run(study{0}(random.Random({0})))
"""
expect(
    "import asyncio, dask, random" + "".join(study.format(n, "map(lambda x: x, " * 4 + "xs" + ")" * 4) for n in range(50)),
    1, "200 draws: 150 repeatable, 50 unknown, 0 not repeatable. 50 findings.",
)

# 7,000 lines: 500 studies, each with a listing that's grouped, sorted by group, split and gone through.
study = """
def study{0}(rng):
    files = [name.lower() for name in os.listdir("{0}") if name not in {{"a", "b"}}]
    groups = collections.defaultdict(list)
    for name in files:
        groups[name[0]].append(name)
    for label in sorted(groups):
        groups[label].sort()
        rng.shuffle(groups[label])
    print(files[rng.randrange(len(files))])
    for name in set(files):
        random.random()
study{0}(random.Random({0}))
"""
expect(
    "import collections, os, random\nrandom.seed(1)" + "".join(map(study.format, range(500))),
    1, "1,500 draws: 500 repeatable, 0 unknown, 1,000 not repeatable. 1,000 findings.",
)

# 6,500 lines: 500 studies, each of which unzips rows as wide as can be told apart, and flattens and batches them.
study = """
def study{0}(rng):
    rows = [(time.time(), {1}) for n in range(9)]
    stamps, seeds, *others = map(list, zip(*rows))
    for seed in seeds:
        random.Random(seed).random()
    for stamp in stamps:
        random.Random(stamp).random()
    docs = [line.split() for line in open("{0}")]
    rng.shuffle(list(set(itertools.chain(*docs))))
    for batch in zip(*[iter(docs)] * 2):
        [random.random() for point in itertools.product(*batch) for word in point]
study{0}(random.Random({0}))
"""
expect(
    "import itertools, random, time\nrandom.seed(1)" + "".join(study.format(n, "n, " * 31) for n in range(500)),
    1, "2,000 draws: 1,000 repeatable, 0 unknown, 1,000 not repeatable. 1,000 findings.",
)

# 6,000 lines: 500 studies with a fixed hash seed, each with sets of words, of nested tuples, of objects and of a listing.
study = """
def study{0}(rng):
    words = set(open("{0}").read().split()) - {{None}}
    pairs = set()
    for word in words:
        pairs |= {{(word, {1}word{2})}}
    rng.shuffle(list(pairs))
    for pair in pairs:
        random.Random(hash(pair)).random()
    rng.choice(list({{Agent() for word in words}}))
    rng.choice(list(words.union(os.listdir("{0}"))))
study{0}(random.Random({0}))
"""
expect(
    "import os, random\nclass Agent: pass" + "".join(study.format(n, "(1, " * 9, ")" * 9) for n in range(500)),
    1, "2,000 draws: 1,000 repeatable, 0 unknown, 1,000 not repeatable. 1,000 findings.", "--fixed-hash-seed",
)

# 7,000 lines: 500 studies, each with a file that's read again, a setting that's left out, a hash and time limits.
study = """
def budget{0}(end):
    while time.time() < end: yield 1
def study{0}(rng):
    base = json.load(open("{0}"))
    for trial in range(9):
        random.Random({{**base, "trial": trial}}["seed"]).random()
        random.Random(json.load(open("{0}"))["seed"]).random()
    importlib.import_module("lib{0}").graph(seed=base.get("seed"))
    random.Random(hash("{0}".lower())).random()
    for step in itertools.takewhile(bool, iter(Timer(budget{0}(9)).__next__, None)):
        rng.random()
study{0}(random.Random({0}))
"""
timer = "class Timer:\n def __init__(self, steps): self.steps = steps\n def __next__(self): return next(self.steps)"
expect(
    f"import importlib, itertools, json, random, time\n{timer}" + "".join(map(study.format, range(500))),
    1, "2,500 draws: 1,000 repeatable, 500 unknown, 1,000 not repeatable. 2,500 findings.",
)

# Calls that go deeper than Python allows, each inside several blocks.
level = "def f{1}():\n if g():\n  with a:\n   try:\n    if h(): return [1 + f{0}()]\n   except E: pass\n"
expect(
    "import random\ndef f0(): random.random()\n" + "".join(level.format(n, n + 1) for n in range(1200)) + "f1200()",
    1, "1 draw: 0 repeatable, 1 unknown, 0 not repeatable. 2 findings.",
)

# Loops nested as deeply as Python allows, each of which changes something.
loops = "".join(f"{' ' * n}for i{n} in range(9):\n{' ' * n} x{n} = 0; x{max(n - 1, 0)} += 1\n" for n in range(20))
expect(
    f"import random\nrandom.seed(1)\n{loops}{' ' * 20}random.random()",
    1, "1 draw: 0 repeatable, 1 unknown, 0 not repeatable. 2 findings.",
)

# A long chain of elifs is traced, and one that's too long for ast to walk is refused.
chain = "import random\nif a: pass\n{}"
expect(chain.format("elif b(): random.random()\n" * 200), 1, "200 not repeatable. 1 finding.")
expect(chain.format("elif b(): random.random()\n" * 900), 2, "the code is nested too deeply")

# The script is only read.
expect("open('ran', 'w')", 0, "No random draws were found.")
assert os.listdir() == ["script.py"]
