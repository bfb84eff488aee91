#!/usr/bin/env python3
"""Passes a seed through each way that a script may keep its settings, traces it, and runs it in Python.

The seed is in turn the trial number, None, the clock and a constant. The draw may be called repeatable
only if two runs agree, and the trials may be reported only if they get the same number. With a constant,
nothing may be called NOT REPEATABLE unless it is.
Usage: settings_against_python.py, with the built program in $PROGRAM.
"""
import concurrent.futures
import itertools
import os
import subprocess
import sys

PRELUDE = """\
import argparse, collections, configparser, contextlib, dataclasses, functools, itertools, json, operator
import os, random, re, sys, time, types
from dataclasses import dataclass, field
class Base:
    def __init__(self): pass
"""
VALUES = ["trial + 2", "None", "time.time_ns()", "7"]

# In all of these, statements are separated by " ;; ", the new seed is v, and the one that's used is s.

# Settings c whose seed is 1 by default, with how to get at their dict and at their seed.
HOLDERS = [
    ('c = {"seed": 1}', "c", 'c["seed"]'),
    ("""c = json.loads('{"seed": 1}')""", "c", 'c["seed"]'),
    ("c = types.SimpleNamespace(seed=1)", "vars(c)", "c.seed"),
    ("class C: seed = 1 ;; c = C()", "c.__dict__", "c.seed"),
    ("class C(Exception): seed = 1; update = print ;; c = C()", "c.__dict__", "c.seed"),
    ("@dataclass ;; class C: seed: int = 1 ;; c = C()", "vars(c)", "c.seed"),
    ("seed = 1", "globals()", "seed"),
]

# Ways to put it in DICT under NAME, which is written out, one of a few, or can't be read.
NAMES = ['"seed"', '("seed" if len(sys.argv) else "rate")', '"SEED".lower()']
STORES = [
    "DICT[NAME] = v", "DICT.update({NAME: v})", "DICT.update(**{NAME: v})", "DICT.update([(NAME, v)])",
    "d = DICT ;; d |= {NAME: v}", "for key, value in {NAME: v}.items(): DICT[key] = value",
]

OTHERS = [
    "class C: seed = 1 ;; c = C() ;; c.__dict__ = {NAME: v} ;; s = c.seed",
    "class C: seed = 1 ;; setattr(C, NAME, v) ;; s = C().seed",
    "class C: seed = v ;; c = C() ;; c.seed = 1 ;; del c.seed ;; s = c.seed",
    'c = {"seed": 1} ;; c.popitem() ;; s = c.get("seed", v)',
    'c = collections.defaultdict(int, {NAME: v}) ;; s = c["seed"]',
    "@dataclass ;; class C: seed: int = 1 ;; s = dataclasses.replace(C(), **{NAME: v}).seed",
    "@dataclass ;; class C(Base): seed: int = 1 ;; s = C(**{NAME: v}).seed",
    "@dataclass(frozen=True) ;; class C(Base): seed: int = 1 ;; s = C(v).seed",
    "@dataclass ;; class C: log: list = field(init=False); seed: int = 1 ;; s = C(v).seed",
    "@dataclass ;; class C: rate: int = field(default=0, kw_only=True); seed: int = 1 ;; s = C(v).seed",
    "@dataclass ;; class C: seed: int = 1 ;; class D(C): ;;  def __init__(self, n): super().__init__(n) ;; s = D(v).seed",
]

# Ways to set an option of the parser p, which each of these starts with.
PARSER = "p = argparse.ArgumentParser() ;; sys.argv = ['train.py']"
OPTION = 'p.add_argument("--seed", default=1)'
OPTIONS = [
    f'{OPTION} ;; s = p.parse_args(["--seed", str(v)]).seed',
    f'{OPTION} ;; s = p.parse_known_args(args=f"--seed={{v}}".split())[0].seed',
    f'{OPTION} ;; p.add_argument("--out") ;; s = p.parse_args(["--out", "a", "--se", str(v)]).seed',
    f'{OPTION} ;; sys.argv = ["train.py", "--seed", str(v)] ;; s = p.parse_args().seed',
    f'{OPTION} ;; sys.argv += ["--seed", str(v)] ;; s = p.parse_args(None).seed',
    f'{OPTION} ;; sys.argv[1:] = ["--seed", str(v)] ;; s = p.parse_args(sys.argv[1:]).seed',
    f"{OPTION} ;; p.set_defaults(**{{NAME: v}}) ;; s = p.parse_args().seed",
    f"{OPTION} ;; s = p.parse_args(namespace=argparse.Namespace(**{{NAME: v}})).seed",
    f"{OPTION} ;; class C: seed = v ;; s = p.parse_args([], C()).seed",
    f'{OPTION} ;; class C: seed = 1 ;; c = C() ;; p.parse_args(["--seed", str(v)], c) ;; s = c.seed',
    'p.add_argument("--seed", default="auto", type=lambda text: v) ;; s = p.parse_args().seed',
    'p.add_argument("seeds", nargs="+", type=lambda text: v) ;; s = p.parse_args(["auto"]).seeds[0]',
    'p.add_subparsers().add_parser("a").add_argument("--seed", default=1) ;; s = getattr(p.parse_args(), "seed", v)',
    'sys.argv = ["train.py", str(v)] ;; s = sys.argv[1]',
]

# Ways for a library to pass the seed to a function that has a default for it.
CALLEES = [
    "def f(n, seed=1): got.append(seed)",
    "def f(n, *seeds): got.extend(seeds)",
    "def g(n, seed=1): got.append(seed) ;; f = functools.partial(g)",
    "def g(n, seed=1): got.append(seed) ;; f = lambda *given, **named: g(*given, **named)",
    "class C: ;;  def g(self, n, seed=1): got.append(seed) ;; f = C().g",
]
CALLERS = [
    "list(itertools.starmap(f, [(0, v)]))", "functools.reduce(f, [v], 0)", "operator.call(f, 0, v)",
    "with contextlib.ExitStack() as stack: stack.callback(f, 0, v)",
]

# Lookups that find nothing, and so give None, and the code that then falls back on v.
SOURCES = (
    'c = json.loads("{}") ;; ini = configparser.ConfigParser() ;; ini.add_section("run") ;; '
    f'{PARSER} ;; p.add_argument("--more", type=json.loads, default="{{}}") ;; args = p.parse_args()'
)
MISSES = [
    'c.get("seed")', 'c.pop("seed", None)', 'c.setdefault("seed")', 'c.setdefault("seed", None)', 'args.more.get("seed")',
    'os.environ.pop("NO_SUCH_SEED", None)', 'ini.get("run", "seed", fallback=None)', 'ini["run"].getint("seed")',
    'ini.getint("run", "seed", fallback=None)', 'ini.getfloat("run", "seed", fallback=None)',
    're.search("seed", sys.argv[0])', 're.compile("seed").fullmatch(sys.argv[0])',
]
FALLBACKS = ["s = MISS ;; if s is None: s = v", "s = 1 if MISS is not None else v", "s = MISS or v"]

# Managers that stop an error, so that the seed which their block would have set isn't.
MANAGERS = [
    "def M(): return contextlib.suppress(KeyError)",
    "class M: ;;  def __enter__(self): pass ;;  def __exit__(self, *error): return True",
    "class M: ;;  def __enter__(self): pass ;;  def __exit__(self, kind, *rest): return kind is KeyError",
    "class M(contextlib.AbstractContextManager): __exit__ = lambda self, *error: True",
    "@contextlib.contextmanager ;; def M(): ;;  try: yield ;;  except KeyError: pass",
    "@contextlib.contextmanager ;; def M(): ;;  try: ;;   if sys.argv: yield ;;  except KeyError: ;;   if sys.argv: return ;;   raise",
]

# Functions that set a seed before they yield, and the code that leaves v in its place.
PAUSES = [
    "def f(): PLACE = 1; yield ;; for _ in f(): PLACE = v",
    "def f(): PLACE = 1; yield; yield ;; it = f() ;; next(it) ;; PLACE = v ;; next(it)",
    "def f(): before = PLACE; PLACE = 1; yield; PLACE = before ;; PLACE = v ;; list(f())",
    "@contextlib.contextmanager ;; def f(): PLACE = 1; yield ;; with f(): PLACE = v",
    "@contextlib.contextmanager ;; def f(): before = PLACE; PLACE = 1; yield; PLACE = before ;; PLACE = v ;; with f(): pass",
    "@contextlib.contextmanager ;; def f(): before = [PLACE]; PLACE = 1; yield; PLACE = before[0] ;; PLACE = v ;; with f(): pass",
]


def ways():
    for make, entries, seed in HOLDERS:
        for store in STORES + ["setattr(c, NAME, v)"] * seed.startswith("c."):
            yield f"{make} ;; {store.replace('DICT', entries)} ;; s = {seed}"
    yield from OTHERS
    for (make, _, seed), way in itertools.product(HOLDERS[:3], PAUSES):
        yield f"{make} ;; {way.replace('PLACE', seed)} ;; s = {seed}"
    yield from (f'{manager} ;; s = v ;; with M(): s = int(os.environ["NO_SUCH_SEED"])' for manager in MANAGERS)
    for miss, fallback in itertools.product(MISSES, FALLBACKS):
        yield f"{SOURCES} ;; {fallback.replace('MISS', miss)}"
    for callee, caller in itertools.product(CALLEES, CALLERS):
        yield f"got = [1] ;; {callee} ;; {caller} ;; s = got[-1]"
    yield from (f"{PARSER} ;; {way}" for way in OPTIONS)


def scripts():
    for way, name, value in itertools.product(ways(), NAMES, VALUES):
        lines = [f"v = {value}", *way.replace("NAME", name).split(" ;; "), "print(random.Random(s).random())"]
        yield PRELUDE + "for trial in range(2):\n" + "".join(f"    {line}\n" for line in lines), value


def run(script):
    """Returns each trial's number."""
    numbers = []
    exec(script, {"__name__": __name__, "print": numbers.append})
    return numbers


def check(number, case):
    """Returns what's wrong with the report, and whether it vouches for the draw."""
    (script, value), file = case, f"settings{number}.py"
    with open(file, "w") as out:
        out.write(script)
    traced = subprocess.run([os.environ["PROGRAM"], file], capture_output=True, text=True)
    assert traced.returncode in (0, 1), f"{file}: {traced.stderr}"
    os.remove(file)

    first, second = run(script), run(script)
    is_repeatable = "0 unknown, 0 not repeatable" in traced.stdout

    # A seed that may be None or a constant is reported for each, and a run shows only one of them.
    is_repeating = "same seed in a loop" in traced.stdout and not (value == "None" and "when the seed is None" in traced.stdout)
    faults = {
        "isn't repeatable": is_repeatable and first != second,
        "has trials that differ": is_repeating and first[0] != first[1],
        "is a false alarm": value == "7" and "NOT REPEATABLE" in traced.stdout and first == second,
    }
    return [f"This {fault}:\n{script.removeprefix(PRELUDE)}" for fault, is_so in faults.items() if is_so], is_repeatable


if __name__ == "__main__":
    with concurrent.futures.ProcessPoolExecutor(3) as pool:  # The scripts change sys.argv.
        results = list(pool.map(check, itertools.count(), dict.fromkeys(scripts())))
    faults = [fault for found, _ in results for fault in found]
    vouched = sum(is_repeatable for _, is_repeatable in results)
    print(*faults, f"{len(results)} scripts, {vouched} repeatable, {len(faults)} wrong", sep="\n")

    # A tracer that vouched for nothing would pass the checks above.
    sys.exit(bool(faults) or vouched < len(results) * 0.4)
