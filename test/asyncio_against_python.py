#!/usr/bin/env python3
"""Runs four trials as asyncio's tasks, in each way to start and to wait for them, and checks real runs.

Usage: asyncio_against_python.py, with the built program in $PROGRAM.
"""
import itertools

import runs

SCRIPT = """\
import asyncio, itertools, random
from asyncio import create_task, gather
from random import Random
rng, count = Random(1), 0
async def task(x, t):
    global count
    await asyncio.to_thread(pause)
    {body}
async def limited(job):
    async with asyncio.Semaphore(2): await job
async def main():
    {work}
asyncio.run(main())
rng.seed(3) ;; show(rng.random())  # steady
"""

# Each of these has finished all four by its end. CALL is trial t's coroutine.
CALLS = "[CALL for t in range(4)]"
TASKS = "[create_task(CALL) for t in range(4)]"
FINISHED = [
    f"await gather(*{CALLS})", "await gather(*(CALL for t in range(4)))", f"await gather(*{TASKS})",
    f"jobs = {CALLS} ;; job = asyncio.gather(*jobs, return_exceptions=True) ;; await job",
    "t = 0; a = CALL; t = 1; b = CALL ;; await gather(a, b)", "t = 0 ;; await gather(*[CALL for t in range(1, 4)], CALL)",
    "await gather(*[limited(CALL) for t in range(4)])", "await gather(*[asyncio.wait_for(CALL, 9) for t in range(4)])",
    "t = 0; a = create_task(CALL); t = 1; b = asyncio.ensure_future(CALL) ;; await a; await b",
    f"for job in {TASKS}: await job", f"await asyncio.wait({TASKS})", f"for job in asyncio.as_completed({CALLS}): await job",
    "jobs = [] ;; for t in range(4): jobs.append(asyncio.get_running_loop().create_task(CALL)) ;; await gather(*jobs)",
    "async with asyncio.TaskGroup() as group: ;;  for t in range(4): group.create_task(CALL)",
    "await gather(gather(*[CALL for t in range(2)]), gather(*[CALL for t in range(2, 4)]))",
]

# With these, the tracer needn't tell that each task has its own generator, or that all have finished.
OTHERS = [
    "await gather(*map(lambda t: CALL, range(4)))", f"await gather(*itertools.compress({CALLS}, [1] * 4))",
    f"jobs = {TASKS} ;; await jobs[0]", f"await asyncio.wait({TASKS}, return_when=asyncio.FIRST_COMPLETED)",
    f"jobs = {TASKS} ;; await asyncio.sleep(0.002)", "def calls(): ;;  for t in range(4): yield CALL ;; await gather(*calls())",
]

# What a task is given and what it does, if that's in a race and if it isn't.
RACING = [
    ("t", "show(t, rng.random())"), ("rng", "show(t, x.random())"), ("t", "show(t, random.random())"),
    ("t", "count += 1; show(t, Random(count).random())"), ("t", "rng.seed(t); await asyncio.to_thread(pause); show(t, rng.random())"),
]
STEADY = [("Random(t)", "show(t, x.random())  # steady"), ("t", "show(t, Random(x).random())  # steady")]

# A lone task that draws until timing stops it.
TICKER = "while True: rng.random(); count += 1; await asyncio.sleep(0)"
STOPPED = [
    "job = create_task(task(0, 0)) ;; await asyncio.sleep(0.02) ;; job.cancel() ;; await gather(job, return_exceptions=True)",
    "try: await asyncio.wait_for(task(0, 0), 0.02) ;; except TimeoutError: pass",
    "try: ;;  async with asyncio.timeout(0.02): await task(0, 0) ;; except TimeoutError: pass",
    "job = create_task(asyncio.sleep(0.02)) ;; while not job.done(): rng.random(); await asyncio.sleep(0)",
    "stop = asyncio.Event() ;; async def later(): await asyncio.sleep(0.02); stop.set() ;; job = create_task(later()) ;; "
    "while not stop.is_set(): rng.random(); await asyncio.sleep(0)",
]

# A coroutine runs where it's awaited.
AWAITED = [
    ("show(rng.random())  # steady", "for t in range(4): await task(t, t)"),
    ("random.seed(1)", "await task(0, 0) ;; show(random.random())  # steady"),
    ("show(rng.random())", "job = task(0, 0) ;; rng.seed() ;; await job"),
    ("rng.seed()", "job = task(0, 0) ;; rng.seed(1) ;; await job ;; show(rng.random())"),
    ("rng.seed(1)", "rng.seed() ;; task(0, 0).close() ;; show(rng.random())"),
    ("rng.seed()", "class M: ;;  __aenter__ = lambda self: task(0, 0) ;;  async def __aexit__(self, *error): pass ;; async with M(): show(rng.random())"),
    ("rng.seed()", "class M: ;;  __aexit__ = lambda self, *error: task(0, 0) ;;  async def __aenter__(self): pass ;; async with M(): pass ;; show(rng.random())"),
]


def script(argument, body, work, after):
    work = "\n    ".join(f"random.seed(1) ;; {work} ;; {after}".split(" ;; "))
    return SCRIPT.format(body=body, work=work.replace("CALL", f"task({argument}, t)"))


def scripts():
    racing = itertools.cycle(RACING)
    for work in FINISHED:
        for argument, body in [next(racing), next(racing), *STEADY]:
            yield script(argument, body, work, "rng.seed(2) ;; show(rng.random())  # steady")
    for work in OTHERS:
        for argument, body in RACING:
            yield script(argument, body, work, "rng.seed(2); await asyncio.sleep(0.001) ;; show(rng.random())")
    for work in STOPPED:
        yield script("", TICKER, work, "show(rng.random()) ;; show(Random(count).random())")
    left = script("", TICKER, "create_task(task(0, 0))", "await asyncio.sleep(0.02)")
    yield left.replace("rng.seed(3)", "show(rng.random()) ;; show(Random(count).random()) ;; rng.seed(3)")
    for body, work in AWAITED:
        yield script("", body, work, "pass")


runs.compare(scripts())
