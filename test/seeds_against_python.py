#!/usr/bin/env python3
"""Seeds a generator with the hash of every kind of value, and checks real runs, with a fixed hash seed and without.

Usage: seeds_against_python.py, with the built program in $PROGRAM.
"""
import itertools

import runs

PRELUDE = """\
import enum, json, math, os, pathlib, random, re, string, sys
def model(): pass
class Agent: pass
class Split(enum.Enum): TRAIN = 1
"""

NUMBERS = ["7", "(1, 2)", "()"]
TEXTS = [
    '"run{}".format(1)', '"A".lower()', '"_".join(["a", "b"])', '"run%d" % 1', 'json.dumps({"lr": 1})', 'pathlib.Path("a/b")',
    'pathlib.Path("a") / "b"', 'open(sys.argv[1]).read()', 'pathlib.Path(sys.argv[1]).read_text()', '"a".encode()', 're.sub("a", "b", "a")',
    'tuple("a b".split())', 'json.loads(\'["a"]\')[0]', 'random.Random(1).choice("abc")', '"a".upper() if sys.argv else 1',
    "string.digits", "Split.TRAIN",
]
ADDRESSES = ["model", "lambda: 1", "Agent", "Agent()", "Agent.__init__", "type(Agent())", "model if sys.argv else 1", "math.sin", "json.dumps", "pathlib.Path"]
HASHES = ["hash(x)", "x.__hash__()", "hash((1, x))", "hash(frozenset([x]))", "next(map(hash, [x]))"]


def scripts(steady):
    for value, way in itertools.product(NUMBERS + TEXTS + ADDRESSES, HASHES):
        is_class = value in ["Agent", "type(Agent())", "pathlib.Path"]
        if not (is_class and "__hash__" in way):
            is_steady = value in steady and (value not in NUMBERS or way in HASHES[:2])
            yield f"{PRELUDE}x = {value} ;; show(random.Random({way}).random()){'  # steady' * is_steady}"


runs.compare(scripts(NUMBERS))
runs.compare(scripts(NUMBERS + TEXTS), hash_seed="0")
