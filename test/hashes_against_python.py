#!/usr/bin/env python3
"""Builds sets on the way to a draw, and checks --fixed-hash-seed against runs that all have one hash seed.

Usage: hashes_against_python.py [FIRST_SEED [COUNT]], with the built program in $PROGRAM.
"""
import random
import sys

import runs

# The spare objects put the others at new addresses in each run.
PRELUDE = """\
import collections, concurrent.futures, copy, dataclasses, itertools, os, random, sys, typing
random.seed(1)
words = "the quick brown fox jumps over a lazy dog and two cats".split()
class Agent:
 def __init__(self, name): self.name = name
 def __repr__(self): return self.name
class Row(typing.NamedTuple): item: object
@dataclasses.dataclass(frozen=True)
class Cell: item: object
spare = [Agent("") for _ in range(os.urandom(1)[0])]
"""

# Each of these leaves a list in xs, whose sets are the same in every run.
STEADY = [
    "xs = words", "xs = [w.upper() for w in words]", "xs = sorted(os.listdir('data'))", "xs = [len(w) / 7 for w in words]",
    "xs = list(zip(words, words[1:]))", "xs = list(enumerate(words))", "xs = [w.encode() for w in words]",
    "xs = [Agent(w).name for w in words]", "xs = [hash(w) for w in words]", "xs = open(sys.argv[1]).read().split()[:20]",
]
UNSTEADY = [
    "xs = os.listdir('data')", "xs = [Agent(w) for w in words]", "xs = words + [Agent('a'), Agent('b')]",
    "xs = [(w, Agent(w)) for w in words]", "xs = [a.name for a in {Agent(w) for w in words}]",
    "found = set() ;; def find(w): pause(); found.add(w) ;; list(concurrent.futures.ThreadPoolExecutor(9).map(find, words)) ;; xs = list(found)",
]
WRAPPINGS = ["xs = [(x, 1) for x in xs]", "xs = [frozenset([x]) for x in xs]", "xs = [Row(x) for x in xs]", "xs = [Cell(x) for x in xs]"]

# Each of these leaves a set of xs's items in s.
SETS = [
    "s = set(xs)", "s = frozenset(xs)", "s = {*xs, 'z'}", "s = {x for x in xs}", "s = set() ;; for x in xs: s.add(x)",
    "s = set() ;; for x in xs: s = s | {x}", "s = {'z'} ;; s.update(xs)", "s = {'z'} ;; s ^= set(xs)", "s = set().union(*[[x] for x in xs])",
    "d = {x: Agent('') for x in xs} ;; s = d.keys() & d.keys()", "s = dict.fromkeys(xs).keys() | words", "s = set(sum([xs, xs], []))",
    "def each(zs): yield from zs ;; s = {'z'}.union(each(xs))", "s = set(itertools.chain(xs, words))", "s = {'z'} ;; list(map(s.add, list(map(repr, xs))))",
    "d = collections.defaultdict(set) ;; for x in xs: d[0].add(x) ;; s = d[0]", "s = set(xs) - {None}", "s = set(xs).difference(os.listdir('data'), [Agent('')]) | {'z'}",
    "s = set(xs) ;; s.intersection_update(xs)", "s = copy.copy(set(xs))",
]

# STEADY marks a draw that has to be repeatable if the data is steady.
DRAWS = [
    "show(random.choices(xs, k=9)) STEADY", "show(random.shuffle(xs), xs) STEADY", "for x in s: show(x, random.random()) STEADY",
    "show(list(zip(s, [random.random() for w in words]))) STEADY", "show(xs[random.randrange(len(xs))]) STEADY",
    "for i, x in enumerate(s): show(x, random.Random(i).random()) STEADY", "s = set(s) ;; while s: show(s.pop(), random.random()) STEADY",
    "for x in s: show(random.Random(hash(x)).random()) SEEDED", "show(random.Random(hash(tuple(s))).random()) SEEDED",
    "show(random.Random(hash(frozenset(s))).random()) SEEDED", "show(random.Random(str(s)).random()) SEEDED",
]


def script(seed):
    pick = random.Random(seed)
    is_steady = pick.random() < 0.4
    lines = [pick.choice(STEADY if is_steady else UNSTEADY)]
    for _ in range(pick.randrange(1, 4)):
        lines += pick.sample(WRAPPINGS, pick.random() < 0.3) + [pick.choice(SETS), "xs = list(s)"]

    # A seed that's made from a listing, an object, a paused function or a library's result may be unknown, with any hash seed.
    is_known = is_steady and not any(word in line for line in lines for word in ["listdir", "Row", "Cell", "fromkeys", "yield"])
    lines += [pick.choice(DRAWS), "show(random.random()) STEADY"]
    return PRELUDE + " ;; ".join(lines).replace(" STEADY", "  # steady" * is_steady).replace(" SEEDED", "  # steady" * is_known)


first, count = [int(word) for word in sys.argv[1:]] + [0, 300][len(sys.argv) - 1:]
runs.compare(map(script, range(first, first + count)), hash_seed="0")
