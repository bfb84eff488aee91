#!/usr/bin/env python3
"""Passes a set or a listing through some steps to a draw, and checks the report against real runs.

Usage: orders_against_python.py [FIRST_SEED [COUNT]], with the built program in $PROGRAM.
"""
import random
import sys

import runs

PRELUDE = """\
import collections, copy, itertools, os, random, types
random.seed(1)
words = "the quick brown fox jumps over a lazy dog and two cats".split()
"""

# Each of these leaves a list of at least one string in xs.
SOURCES = [
    "xs = list(set(words))", "xs = os.listdir('data')", "xs = [*{w.upper() for w in words}]",
    "a = {w: 1 for w in words} ;; xs = list(a.keys() & a.keys())", "xs = list(set().union(*[[w] for w in words]))",
    "s = set() ;; for w in words: s.add(w) ;; xs = list(s - {'a'})",
]
NUMBER_SOURCES = ["xs = [str(n) for n in set(range(12)) - {2, len(os.listdir('data'))}]", "xs = list(map(str, {5, 1.5, 3, 70}))"]

# These keep all the items, or choose them by their values.
WHOLE = [
    "xs = xs[::-1]", "xs = xs + ['z']", "xs = copy.deepcopy(xs)", "xs = [x + 'y' for x in xs]", "xs = list(map(str.lower, xs))",
    "xs = list(x for x in xs if x != 'dog')", "xs = list(dict.fromkeys(xs))", "xs = ' '.join(xs).split()", "xs = list({x: 1 for x in xs})",
    "ys = [] ;; for x in xs: ys.append(x) ;; xs = ys", "ys = [] ;; for x in xs: ys = ys + [x] ;; xs = ys",
    "ys = [] ;; for x in xs: ;;  if x not in ys: ys += [x] ;; xs = ys", "ys = ['z'] ;; ys.extend(xs) ;; xs = ys",
    "ys = [] ;; while xs: ys.append(xs.pop()) ;; xs = ys", "xs = [xs[i] for i in range(len(xs))]", "xs = [x for i, x in enumerate(xs)]",
    "def each(zs): yield from zs ;; xs = list(each(xs))", "box = types.SimpleNamespace(zs=xs) ;; xs = box.zs",
    "d = collections.defaultdict(list) ;; for x in xs: d[len(x)].append(x) ;; xs = [x for k in d for x in d[k]]",
    "d = {} ;; for x in xs: d.setdefault(len(x), []).append(x) ;; xs = sum(d.values(), [])",
    "xs = list(itertools.chain(xs, xs))", "xs = list(collections.Counter(xs))", "xs = sorted(xs, key=len)", "xs.sort(key=len)",
    "text = '' ;; for x in xs: text += x + ' ' ;; xs = text.split()", "if len(words) > 99: xs.sort()",
]

# These go by position.
CUTS = [
    "xs = xs[:3]", "xs = list(itertools.islice(xs, 3))", "xs = [xs[0], xs[-1]]", "xs = [x for i, x in enumerate(xs) if i < 3]",
    "ys = [] ;; for x in xs: ;;  ys.append(x) ;;  if len(ys) == 3: break ;; xs = ys", "xs = [x + w for x, w in zip(xs, words)]",
    "ys = [] ;; n = 0 ;; for x in xs: n += 1; ys.append(f'{n}{x}') ;; xs = ys", "xs = xs * 2 + xs ;; del xs[2:]",
    "xs = xs * 2 ;; first, *xs = xs", "xs = [next(iter(xs)), 'z']", "at = {x: i for i, x in enumerate(xs)} ;; xs = [str(at[x]) + x for x in sorted(at)]",
    "xs = [max(xs, key=len), 'z']", "xs = [x for i, x in zip(range(3), xs)]", "xs = list(collections.deque(xs, maxlen=3))",
]
SORTS = [
    "xs = sorted(xs)", "xs.sort()", "xs[:] = sorted(xs)", "def tidy(zs): zs.sort(reverse=True) ;; tidy(xs)", "xs = sorted(set(xs))",
    "xs = [min(xs), max(xs), str(len(xs))]", "xs = ['z'] + [w for w in words if w in xs]",
]

# STEADY marks a draw that has to be repeatable once the data is sorted.
DRAWS = [
    "show(random.choice(xs), random.choices(xs, k=9)) STEADY", "show(random.shuffle(xs), xs) STEADY",
    "show(random.choices(range(len(xs)), [len(x) for x in xs], k=99)) STEADY", "show(xs[random.randrange(len(xs))]) STEADY",
    "order = list(range(len(xs))) ;; show(random.shuffle(order), [xs[i] for i in order]) STEADY",
    "show(list(zip(xs, [random.random() for w in words]))) STEADY", "for x in xs: show(x, random.random()) STEADY",
    "def noise(x): show(x, random.sample(range(99), min(len(x), 9))) STEADY ;; list(map(noise, xs))",
    "for i in range(len(xs)): show(random.random(), xs[i]) STEADY", "while xs: show(xs.pop(), random.random()) STEADY",
    "for i, x in enumerate(xs): show(x, random.Random(i).random()) STEADY",
    "for x in xs: random.seed(2); random.sample(range(99), min(len(x), 9))",
]


def script(seed):
    pick = random.Random(seed)
    is_stable = pick.random() < 0.1
    lines, is_cut = [pick.choice(NUMBER_SOURCES if is_stable else SOURCES)], False
    for _ in range(pick.randrange(5)):
        steps = pick.choices([WHOLE, CUTS, SORTS], [6, 1, 3])[0]
        lines.append(pick.choice(steps))
        is_cut |= steps is CUTS and not is_stable
        is_stable |= steps is SORTS and not is_cut

    lines += [pick.choice(DRAWS), "show(random.random()) STEADY", "random.seed(3)", "show(random.random())  # steady"]
    return PRELUDE + " ;; ".join(lines).replace(" STEADY", "  # steady" * is_stable)


first, count = [int(word) for word in sys.argv[1:]] + [0, 300][len(sys.argv) - 1:]
runs.compare(map(script, range(first, first + count)))
