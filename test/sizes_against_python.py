#!/usr/bin/env python3
"""Gives each of random's draws an argument from the clock, traces that, and runs it with several clocks.

The next draw may be called repeatable only if it gets the same number in every run. Where it does, it has to be.
Usage: sizes_against_python.py, with the built program in $PROGRAM.
"""
import os
import re
import subprocess
import types

DRAWS = """
    randint(0, n); randrange(n); randrange(0, 99, n); randbytes(n); getrandbits(n); choice(range(n)); choice([0] * n)
    choice("a" * n); choice([n, n]); choices([1, 2], k=n); choices([1, 2], weights=[n, 1]); sample(range(99), n)
    sample(range(99), k=n); sample(range(n), 2); sample([n, n, n], 2); shuffle(list(range(n))); shuffle([n, n, n])
    uniform(n, 99); uniform(a=n, b=99); triangular(0, 99, n); gauss(n, n); gauss(mu=n, sigma=1); normalvariate(n, 1)
    lognormvariate(0, n); expovariate(n); paretovariate(n); weibullvariate(n, 1); betavariate(n / 9, 1)
    gammavariate(n / 9, 1); vonmisesvariate(0, n / 9)
"""


def last_number(script, clock):
    names = {"time": types.SimpleNamespace(time_ns=lambda: clock)}
    exec(script, names)
    return names["last"]


faults = []
for draw in re.split(r"\s*[;\n]\s*", DRAWS.strip()):
    script = f"import random\nn = time.time_ns()\nrandom.seed(1)\nfor _ in range(9): random.{draw}\nlast = random.random()\n"
    with open("sizes.py", "w") as out:
        out.write("import time; " + script)
    report = subprocess.run([os.environ["PROGRAM"], "sizes.py"], capture_output=True, text=True).stdout
    is_vouched = re.search(r"sizes.py:5 +draw .*  (repeatable|NOT REPEATABLE)", report)[1] == "repeatable"
    if is_vouched != (len({last_number(script, clock) for clock in range(2, 80)}) == 1):
        faults.append(draw)
assert not faults, f"the draw after each of these is misjudged: {faults}"
