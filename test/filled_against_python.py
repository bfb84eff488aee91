#!/usr/bin/env python3
"""Fills an empty collection in many ways, and checks that a loop over it isn't skipped.

Usage: filled_against_python.py, with the built program in $PROGRAM.
"""
import itertools

import runs

PRELUDE = """\
import bisect, collections, functools, heapq, itertools, json, operator, random, re, types
options = json.loads('{"a": 1}')
def keywords(**given): return given
"""

# An empty collection c, the ways to fill it, and ways to read it that see what's added later.
READS = ["c", "iter(c)", "enumerate(c)", "zip(c, c)", "filter(None, c)", "itertools.chain(c, c)", "itertools.islice(c, 2)", "zip(*[c] * 2)"]
VIEWS = ["c.keys()", "c.values()", "c.items()"]
KINDS = [
    ("[]", READS + ["itertools.chain.from_iterable([c])", "itertools.zip_longest(c, c)", "enumerate(zip(c, c))"], [
        "c.append(1)", "c += options", "c[:] = [1]", "c.insert(*[n + 1 for n in range(2)])", "c.extend(*[[1] for k in options])",
        "list.extend(c, [1])", "operator.iadd(c, [1])", "operator.iconcat(c, [1])", "bisect.insort_left(c, 1)", "heapq.heappush(c, 1)",
        "list(map(c.append, [1]))", "list(itertools.starmap(c.append, [(1,)]))", "re.sub('a', c.append, 'a')",
        "json.loads('{\"a\": 1}', object_hook=c.append)",
    ]),
    ("set()", ["c"], ["c.update([], [1])", "c.update(*[[1] for k in options])", "c.symmetric_difference_update([1])", "c ^= {1}", "operator.ior(c, {1})"]),
    ("{}", ["c"] + VIEWS, [
        "c.update(options)", "c.update(**options)", "c.update(**keywords(**options))", "c |= dict(**options)", "c.__setitem__(1, 2)",
        "c.update(functools.partial(keywords, **options)())", "dict.update(c, a=1)", "operator.setitem(c, 1, 2)", "c.setdefault(1.5)",
    ]),
    ("collections.defaultdict(list)", ["c"] + VIEWS, ["c[1].append(1)", "list(map(c.__getitem__, [1]))", "operator.getitem(c, 1)"]),
    ("vars(box := types.SimpleNamespace())", VIEWS, ["for k in options: setattr(box, k, 1)", "c.update(**options)", "box.a = 1"]),
]


def scripts():
    for empty, reads, fills in KINDS:
        for read, fill in itertools.product(reads, fills):
            # The draws have no seed, so they fail the check unless they're in the report.
            yield f"c = {empty} ;; early = {read} ;; {fill} ;; assert [DRAW for x in {read}] ;; assert [DRAW for x in early]"


runs.compare(PRELUDE + script.replace("DRAW", "show(random.random())") for script in scripts())
