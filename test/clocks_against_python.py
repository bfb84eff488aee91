#!/usr/bin/env python3
"""Finds the clocks of time and datetime by calling all that's there, and traces a loop that each one ends.

A call whose answer moves on with time has to be named as the clock, and any other mustn't be.
Usage: clocks_against_python.py, with the built program in $PROGRAM.
"""
import datetime
import os
import subprocess
import time

OWNERS = ["time", "datetime.datetime", "datetime.datetime.min"]
ARGUMENTS = {"clock_gettime": "0", "clock_gettime_ns": "0", "clock_getres": "0", "strftime": "'%S'"}


def answers():
    found = {}
    for owner in OWNERS:
        for name in dir(eval(owner)):
            call = f"{owner}.{name}({ARGUMENTS.get(name, '')})"
            try:
                if not name.startswith("_"):
                    found[call] = eval(call)
            except (TypeError, ValueError):
                pass
    return found


before = answers()
time.sleep(1.1)
faults, clocks = [], 0
for call, answer in answers().items():
    with open("clocks.py", "w") as out:
        out.write(f"import datetime, random, time\nrandom.seed(1)\nwhile {call} != end: random.random()\n")
    report = subprocess.run([os.environ["PROGRAM"], "clocks.py"], capture_output=True, text=True).stdout
    is_clock = answer != before[call]
    clocks += is_clock
    if ("takes a value from the clock" in report) != is_clock:
        faults.append(call)
assert clocks > 15 and not faults, f"these are misjudged: {faults}"
