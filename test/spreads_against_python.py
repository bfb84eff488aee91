#!/usr/bin/env python3
"""Unzips, flattens and regroups rows on their way to a loop, and checks the report against real runs.

Usage: spreads_against_python.py [FIRST_SEED [COUNT]], with the built program in $PROGRAM.
"""
import random
import sys

import runs

PRELUDE = """\
import functools, itertools, os, random, time
random.seed(1)
words = "the quick brown fox jumps over a lazy dog and two cats".split()
def gather(*parts): return parts
"""

# Each of these is at least two rows of at least two strings.
STEADY = [
    "[(w, w + 'y') for w in words]", "[('a', 'b'), ('c', 'd')]", "[['a', 'b'], ['c', 'd', 'e']]", "[w.split() * 2 for w in words]",
    "list(zip(words, words))", "[(f, 'z') for f in sorted(os.listdir('data'))]", "[sorted(set(words)) for n in range(2)]",
]
UNSTEADY = [
    "[(w, str(time.time_ns())) for w in words]", "[(str(time.time_ns()), 'a'), (str(time.time_ns()), 'b')]",
    "[['a', 'b'], ['c', str(time.time_ns()), 'e']]", "[(w, w + 'y') for w in set(words)]", "[[f] * 2 for f in os.listdir('data')]",
    "[list(set(words)) for n in range(2)]", "[words, os.listdir('data')]", "[set(words), set(words[1:])]",
    "[(str(n), 'a') for n in range(2 + time.time_ns() // 1000 % 50)]",
]

# These make other such rows.
REGROUPS = [
    "list(zip(*rows))", "list(map(list, zip(*rows)))", "[list(c) for c in zip(*rows)]", "list(zip(words, *rows))", "list(zip(*rows, words))",
    "list(zip(*(row for row in rows)))", "list(zip(*zip(*rows)))", "[*itertools.zip_longest(*rows, fillvalue='z')]", "list(map(gather, *rows))",
    "list(zip(*[iter(list(itertools.chain(*rows)))] * 2))", "list(itertools.islice(itertools.product(*rows), 9))", "list(gather(*rows))",
    "list(functools.partial(zip, *rows)())", "sorted(map(tuple, rows))", "list(map(sorted, zip(*rows)))", "list(map(gather, words, *rows))",
    "list(zip(*[itertools.chain(*rows)] * 2))",
]

# These leave some of the strings in xs.
TAKES = [
    "xs, *others = zip(*rows)", "first, xs, *others = zip(*rows)", "first, xs, *others = map(list, zip(*rows))", "xs = list(zip(*rows))[1]",
    "xs = list(zip(*rows))[-1]", "xs = next(zip(*rows))", "columns = zip(*rows) ;; next(columns) ;; xs = next(columns)",
    "columns = zip(*rows) ;; for c in columns: break ;; xs = list(columns)[0]", "columns = map(list, zip(*rows)) ;; next(columns) ;; xs, *others = columns",
    "xs = itertools.chain(*rows)", "xs = itertools.chain([], *rows, [])", "xs = itertools.chain.from_iterable(rows)",
    "xs = next(itertools.product(*rows))", "xs = next(itertools.product(list(rows[1]), repeat=2))", "xs = list(map(max, *rows))",
    "xs = max(*map(list, rows))", "xs = [min('zz', *row) for row in rows]", "xs = list(filter(None, *[list(row) for row in rows][:1]))",
    "xs = set() ;; xs.update([], *rows) ;; xs = sorted(xs)", "xs = sorted(set().union([], *rows))", "xs = sorted(set.union(*map(set, rows)))",
    "xs = [str(n) for n in range(0, *[len(row) for row in rows][:1])]",
]

# A draw that has no seed differs in every run, so it fails the check if its loop is skipped.
SEEDED = [
    "for x in xs: show(random.Random().random())", "for x in xs: random.seed(x) ;; show(random.random()) STEADY",
    "for x in xs: show(random.Random(x).random()) STEADY", "show(random.Random(str(sorted(xs))).random()) STEADY",
]

# These show only numbers, and how many items there are decides them.
COUNTED = ["for x in xs: show(random.random()) STEADY", "show(random.choices(range(len(list(xs))), k=9)) STEADY"]

# These show the items too, so they'd differ for rows that the clock has a part in, even if the draws didn't.
DEALT = ["for x in xs: show(x, random.random()) STEADY", "show(random.choices(list(xs), k=9)) STEADY", "show(random.choices(list(set(xs)), k=9))"]


def script(seed):
    pick = random.Random(seed)
    rows = pick.choice(STEADY + UNSTEADY)
    regroups = [f"rows = {pick.choice(REGROUPS)}" for _ in range(pick.randrange(3))]
    draw = pick.choice(SEEDED + COUNTED + DEALT * ("time" not in rows))
    lines = [f"rows = {rows}", *regroups, pick.choice(TAKES), draw]

    # A seed that's made from a file's name is unknown, since it's a question about the machine.
    is_steady = rows in STEADY and not ("listdir" in rows and draw in SEEDED)
    return PRELUDE + " ;; ".join(lines).replace(" STEADY", "  # steady" * is_steady)


first, count = [int(word) for word in sys.argv[1:]] + [0, 300][len(sys.argv) - 1:]
runs.compare(map(script, range(first, first + count)))
