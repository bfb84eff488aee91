#!/usr/bin/env python3
"""Puts a seeding between where code is written and where it runs, and checks real runs.

Usage: later_against_python.py, with the built program in $PROGRAM.
"""
import itertools

import runs

PRELUDE = """\
import contextlib, itertools, random, types
random.seed(1)
seed = 1
def each(f):
    for n in range(3): yield f(n)
"""

# Ways to make xs, which calls f when it's read, and ways to read it with BETWEEN done before some item.
LAZY = [
    "map(f, range(3))", "filter(f, range(3))", "map(abs, map(f, range(3)))", "map(abs, each(f))", "filter(None, each(f))",
    "enumerate(map(f, range(3)))", "zip(range(3), map(f, range(3)))", "iter(map(f, range(3)))", "(x for x in map(f, range(3)))",
    "itertools.chain(map(f, range(3)))", "itertools.islice(each(f), 3)", "itertools.starmap(f, [(1,), (2,)])",
    "itertools.takewhile(f, range(3))", "itertools.accumulate(each(f))", "itertools.chain.from_iterable([map(f, range(3))])",
]
READS = [
    "BETWEEN ;; list(xs)", "for x in xs: BETWEEN", "next(xs) ;; BETWEEN ;; next(xs)", "BETWEEN ;; [*xs]", "BETWEEN ;; all(xs)",
    "BETWEEN ;; first, *rest = xs", "BETWEEN ;; sorted(xs)", "BETWEEN ;; 5 in xs", "BETWEEN ;; [].extend(xs)",
]

# What f does, and what's done in between.
HARMS = [
    ("show(random.random())", "random.seed()"),
    ("random.seed()", "random.seed(1)"),
    ("show(random.Random(seed).random())", "seed = None"),
]

# A flag's first value, the test that it then passes, and the change after which it doesn't.
FLAGS = [("None", "s.flag is None", "s.flag = 1"), ("False", "not s.flag", "s.flag = True"), ("'a'", "s.flag == 'a'", "s.flag = 'b'")]
PAUSERS = [
    "if TEST: ;;   CHANGE; random.seed(1); yield; random.seed() ;;  else: yield",
    "if not (TEST): ;;   yield; return ;;  CHANGE; yield; random.seed()",
    "if not (TEST): return ;;  CHANGE; yield; random.seed()",
    "assert TEST ;;  CHANGE ;;  try: yield ;;  finally: random.seed()",
    "while TEST: CHANGE; yield; random.seed()",
    "check(); CHANGE; yield; random.seed()",
    "if TEST: ;;   yield; random.seed() ;;  else: yield",
    "for n in s.todo: s.todo = []; yield; random.seed()",
]
RESUMERS = ["with g(): CHANGE", "it = g() ;; next(it) ;; CHANGE ;; random.seed(1) ;; next(it, None)"]


def scripts():
    harms = itertools.cycle(HARMS)
    for lazy in LAZY:
        for read, (deed, between) in zip(READS, harms):
            if deed == "random.seed()" and read.startswith("for"):
                read = "random.seed(1) ;; for x in xs: pass"
            yield f"def f(n): {deed}; return 1 ;; xs = {lazy} ;; {read.replace('BETWEEN', between)} ;; show(random.random())"
        next(harms)

        # What has been read into a list is done with.
        if "each" not in lazy and "for" not in lazy:
            yield f"def f(n): ;;  show(random.random()); return 1  # steady ;; xs = list({lazy}) ;; random.seed() ;; list(xs)"

    for (first, test, change), pauser, resumer in itertools.product(FLAGS, PAUSERS, RESUMERS):
        decorator = "@contextlib.contextmanager ;; " * resumer.startswith("with")
        code = (
            f"s = types.SimpleNamespace(flag={first}, todo=[1]) ;; def check(): assert TEST ;; {decorator}def g(): ;;  {pauser} ;; "
            f"{resumer} ;; show(random.random()) ;; random.seed(2) ;; show(random.random())  # steady"
        )
        yield code.replace("TEST", test).replace("CHANGE", change)


runs.compare(PRELUDE + script for script in scripts())
