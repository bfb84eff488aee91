#!/usr/bin/env python3
"""Draws until a worker has got somewhere, in each way that the standard library has to ask, and checks real runs.

Usage: timing_against_python.py, with the built program in $PROGRAM.
"""
import itertools

import runs

PRELUDE = """\
import multiprocessing, multiprocessing.pool, queue, random, threading, time
from concurrent.futures import ProcessPoolExecutor, ThreadPoolExecutor, wait
from threading import Event as Flag
class Inbox(queue.Queue): pass
class Stop(threading.Event):
    def is_set(self): return super().is_set()
def nap(seconds): time.sleep(seconds)
rng = random.Random(1)
"""

POLL = "while {}: rng.random()"
RETRY = "while True: ;;  try: {}; break ;;  except Exception: rng.random()"

# What makes x, the call by which a worker signals through it, and the ways to draw until it has.
EVENTS = ["threading.Event()", "Flag()", "Stop()", "multiprocessing.Event()", "multiprocessing.get_context().Event()"]
QUEUES = ["queue.Queue()", "queue.LifoQueue()", "queue.SimpleQueue()", "queue.Queue[int]()", "Inbox()", "multiprocessing.Queue()"]
CHANNELS = [
    (EVENTS, "x.set", "", [POLL.format("not x.is_set()"), POLL.format("not x.wait(0)"), "f = x.is_set ;; " + POLL.format("not f()")]),
    (QUEUES, "x.put", "1", [POLL.format("x.empty()"), POLL.format("x.qsize() == 0"), RETRY.format("x.get_nowait()"), RETRY.format("x.get(timeout=0)")]),
    (QUEUES[:1], "x.put", "1", [POLL.format("not x.unfinished_tasks")]),
]
SIGNALERS = [
    "threading.Timer(0.02, {0}, [{1}]).start()",
    "threading.Thread(target=lambda: (nap(0.02), {0}({1}))).start()",
    "p = ThreadPoolExecutor(1) ;; p.submit(time.sleep, 0.02) ;; p.submit({0}, {1})",
    "class T(threading.Timer): pass ;; T(0.02, {0}, [{1}]).start()",
]

# What starts `job`, which calls F, and the ways to draw until it has finished.
FUTURE = [POLL.format("not job.done()"), POLL.format("wait([job], 0).not_done"), RETRY.format("job.result(0)")]
RESULT = [POLL.format("not job.ready()"), RETRY.format("job.get(timeout=0)")]
THREAD = [POLL.format("job.is_alive()")]
PROCESS = [*THREAD, POLL.format("job.exitcode is None")]
JOBS = [
    ("job = ThreadPoolExecutor().submit(F, 0.02)", FUTURE),
    ("job = ProcessPoolExecutor(1).submit(F, 0.02)", FUTURE),
    ("p = multiprocessing.Pool(1) ;; job = p.apply_async(F, [0.02])", RESULT),
    ("p = multiprocessing.pool.ThreadPool(1) ;; job = p.map_async(F, [0.02])", RESULT),
    ("job = threading.Thread(target=F, args=[0.02]) ;; job.start()", THREAD),
    ("job = threading.Timer(0.02, F, [0]) ;; job.start()", THREAD),
    ("class W(threading.Thread): run = lambda self: F(0.02) ;; job = W() ;; job.start()", THREAD),
    ("class W(multiprocessing.Process): run = lambda self: F(0.02) ;; job = W() ;; job.start()", PROCESS),
    ("job = multiprocessing.Process(target=F, args=[0.02]) ;; job.start()", PROCESS),
    ("job = multiprocessing.get_context().Process(target=F, args=[0.02]) ;; job.start()", PROCESS),
]

# Ways to hand an event to a worker that draws until it's set.
POLLERS = ["threading.Thread(target=work, args=[x])", "threading.Timer(0, work, [x])", "threading.Thread(None, work, args=(x,))"]


def ways():
    signalers = itertools.cycle(SIGNALERS)
    for makers, signal, argument, waits in CHANNELS:
        for maker in makers:
            for wait in waits:
                yield f"x = {maker} ;; {next(signalers).format(signal, argument)} ;; {wait}"
            next(signalers)
    for (job, waits), function in itertools.product(JOBS, ["nap", "time.sleep"]):
        yield from (f"{job.replace('F', function)} ;; {wait}" for wait in waits)
    work = "def work(x): ;;  g = random.Random(2) ;;  while not x.is_set(): g.random() ;;  show(g.random())"
    yield from (f"{work} ;; x = Flag() ;; {poller}.start() ;; nap(0.02) ;; x.set()" for poller in POLLERS)

    # Without workers there's no race.
    yield "x = queue.Queue() ;; x.put(1) ;; while not x.empty(): x.get(); show(rng.random())  # steady"
    yield "x = Flag() ;; while not x.is_set(): x.set(); show(rng.random())  # steady"


runs.compare(f"{PRELUDE}{way} ;; show(rng.random()) ;; rng.seed(2) ;; show(rng.random())  # steady" for way in ways())
