#!/usr/bin/env python3
"""Ends an iterator by the clock, a count or a repeatable draw, reads it in every way, and checks real runs.

Each iterator gets the first three readers and a quarter of the others, or with `all` every one.
Usage: endings_against_python.py [all], with the built program in $PROGRAM.
"""
import itertools
import sys

import runs

PRELUDE = """\
import collections, itertools, random, time
random.seed(1)
rng, ticks, end = random.Random(2), itertools.count(), 3 + time.time_ns() // 1000 % 997
def draw(*given): return random.random()
def draws():
 while True: yield random.random()
"""

# What says whether to go on. Only the first is left to chance.
TESTS = ["next(ticks) < end", "next(ticks) < 9", "rng.random() < 0.99"]

# In all of these, statements are separated by " ;; ". Each leaves in xs an iterator that ends when `more` says so.
CLASS = "class It: ;;  done = False ;;  def __iter__(self): return self ;;  def __next__(self):"
GENERATOR = "def g(): ;;  while more(): yield 1"
ITERATORS = [
    f"{GENERATOR} ;; xs = g()",
    "def g(): ;;  while True: ;;   yield 1 ;;   if not more(): return ;; xs = g()",
    "def g(): ;;  for n in itertools.count(): ;;   if not more(): break ;;   yield n ;; xs = g()",
    "def g(): ;;  while True: ;;   if more(): yield 1 ;;   else: yield 2; break ;; xs = g()",
    f"{GENERATOR} ;; def h(): yield from g() ;; xs = h()",
    f"{GENERATOR} ;; xs = (x for x in g())",
    f"{GENERATOR} ;; class It: ;;  def __iter__(self): return g() ;; xs = It()",
    "xs = itertools.takewhile(lambda n: more(), itertools.count())",
    "xs = itertools.takewhile(bool, iter(more, None))",
    "from itertools import * ;; xs = takewhile(lambda n: n, (more() for n in range(9999)))",
    "xs = iter(more, False)",
    "xs = iter(lambda: 1 if more() else None, None)",
    "def f(): ;;  if not more(): raise StopIteration ;;  return 1 ;; xs = iter(f, None)",
    f"{GENERATOR} ;; xs = iter(g().__next__, None)",
    f"{CLASS} ;;   if not more(): raise StopIteration ;;   return 1 ;; xs = It()",
    f"{CLASS} ;;   if more(): return 1 ;;   raise StopIteration() ;; xs = It()",
    f"{CLASS} ;;   if self.done: raise StopIteration ;;   self.done = not more() ;;   return 1 ;; xs = It()",
    f"{GENERATOR} ;; inner = g() ;; {CLASS} return next(inner) ;; xs = It()",
    f"{CLASS} ;;   if not self.left: raise StopIteration ;;   self.left -= 1 ;;   return 1 ;; "
    "class Set(It): ;;  def __iter__(self): self.left = len(list(iter(more, False))); return self ;; xs = iter(Set())",
    "class It: ;;  def __getitem__(self, n): ;;   if not more(): raise IndexError ;;   return 1 ;; xs = It()",
]
READERS = [
    *[f"for x in {items}: draw()" for items in [
        "xs", "list(xs)", "[*xs]", "sorted(xs)", "enumerate(xs)", "zip(itertools.count(), xs)", "map(str, xs)", "filter(None, list(xs))",
        "itertools.chain([1], xs)", "itertools.islice(xs, 9999)", "itertools.accumulate(xs)", "itertools.dropwhile(callable, xs)",
        "collections.deque(xs)", "range(len(tuple(xs)))",
    ]],
    "[draw() for x in xs]", "list(map(draw, xs))", "list(zip(xs, draws()))", "random.choices([1], k=len(list(xs)))",
    "it = iter(xs) ;; while next(it, None) is not None: draw()",
    "it = iter(xs) ;; try: ;;  while True: next(it); draw() ;; except StopIteration: pass",
]

# These draw as they go, and are read with no loop.
DRAWING = [
    "xs = itertools.takewhile(lambda n: more(), draws())",
    "xs = itertools.takewhile(lambda n: more(), (draw() for n in range(9999)))",
    "xs = itertools.takewhile(lambda n: (draw(), more())[1], itertools.count())",
    "xs = iter(lambda: (draw(), more())[1], False)",
    f"{CLASS} ;;   if not more(): raise StopIteration ;;   return draw() ;; xs = It()",
]

# The clock has a part in each of these, but a count ends them.
COUNTED = [
    "def g(): ;;  for n in range(3): yield time.time() ;; xs = g()",
    "def g(): ;;  for n in range(3): ;;   if end % 2 and end % 3: yield 1 ;;   elif end % 5: print(end=''); yield 2 ;;   else: yield 3 ;; xs = g()",
    "xs = itertools.islice(iter(time.time, None), 3)",
    "xs = itertools.takewhile(lambda row: row[0] < 3, enumerate(iter(time.time, None)))",
    "xs = itertools.starmap(lambda n: time.time(), [(1,), (2,)])",
    f"{CLASS} ;;   if time.time() < 0: raise TimeoutError ;;   if next(ticks) > 3: raise StopIteration ;;   return time.time() ;; xs = It()",
]


def scripts():
    ways = [
        (iterator, reader) for row, iterator in enumerate(ITERATORS) for column, reader in enumerate(READERS)
        if column < 3 or (row + column) % 4 == 0 or sys.argv[1:] == ["all"]
    ]
    ways += itertools.product(DRAWING, ["list(xs)", "random.seed(1) ;; [*xs]"])
    for number, (iterator, reader) in enumerate(ways):
        for test in TESTS[0], TESTS[1 + number % 2]:
            yield f"def more(): return {test} ;; {iterator} ;; {reader} ;; show(random.random()){'  # steady' * (test != TESTS[0])}"
    for iterator, reader in itertools.product(COUNTED, READERS[:3] + READERS[4:7]):
        yield f"{iterator} ;; {reader} ;; show(random.random())  # steady"


runs.compare(PRELUDE + script for script in scripts())
