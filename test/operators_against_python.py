#!/usr/bin/env python3
"""Uses each of Python's operators on an object whose special method reseeds, and checks real runs.

Python is asked which methods each use calls. A method of another operator mustn't spoil the draw.
Usage: operators_against_python.py, with the built program in $PROGRAM.
"""
import itertools

import runs

BINARY = "add sub mul matmul truediv floordiv mod pow lshift rshift and or xor".split()
OTHER = "neg pos invert abs lt le gt ge eq ne bool len contains iter getitem setitem delitem format str repr int float hash index"
METHODS = [f"__{kind}{name}__" for name in BINARY for kind in ["", "r", "i"]] + [f"__{name}__" for name in OTHER.split()]
RESULTS = dict(getitem="1", bool="True", len="1", iter="iter([1])", format="''", str="''", repr="''", int="1", float="1.0", hash="1", index="0")

USES = [
    *(use.replace("?", sign) for sign in "+ - * @ / // % ** << >> & | ^".split() for use in ["x ? 1", "1 ? x", "x ?= 1"]),
    *(use.replace("?", sign) for sign in "< <= > >= == !=".split() for use in ["x ? 1", "1 ? x", "if x ? 1: pass"]),
    "-x", "+x", "~x", "not x", "x and 1", "x or 1", "1 if x else 2", "if x: pass", "while x: break", "assert x",
    "1 in x", "1 not in x", "x in [1]", "1 in [x]", "[x] == [1]", "0 < 1 < x", "n = 1 ;; n += x", "1 + 2 - x",
    "x[1]", "x[1:]", "x[1] = 1", "x[1:] = []", "del x[1]", "f'{x}'", "f'{x!r}'", "f'{[x]}'", "'%s' % x",
    "[1][x]", "[1][x:]", "[1] * x", "x in {1}", "(x, 1) in {1}", "d = {} ;; d[x] = 1", "del [1][x]",
    "match x: ;;  case 1: pass", "match x: ;;  case 1 | 2: pass", "(Quiet() + 1) * 2", "Quiet() + 1 - 2", "q = Quiet() ;; q += 1 ;; -q",
    "abs(x)", "len(x)", "bool(x)", "int(x)", "float(x)", "str(x)", "repr(x)", "format(x)", "hash(x)", "pow(x, 2)",
    "print(x, file=io.StringIO())", "sum([x])", "sorted([x, x])", "max(x, x)", "any([x])", "operator.add(x, 1)", "operator.neg(x)",
]


def classes(method, body):
    return (
        "import io, operator, random ;; rng = random.Random(1) ;; "
        f"class Noisy: ;;  def {method}(self, *others): {body}; return {RESULTS.get(method.strip('_'), 'self')} ;; "
        "class Quiet: __add__ = lambda self, other: Noisy() ;; x = Noisy()"
    )


def is_called(method, use):
    calls = []
    try:
        exec(f"{classes(method, 'calls.append(1)')} ;; {use}".replace(" ;; ", "\n"), {"calls": calls})
    except (TypeError, AttributeError):
        return False
    return bool(calls)


def scripts():
    generators = itertools.cycle(["random", "rng"])
    for use in USES:
        for method in METHODS:
            if is_called(method, use):
                g = next(generators)
                yield f"{classes(method, f'{g}.seed()')} ;; {g}.seed(1) ;; {use} ;; show({g}.random())"

    # Each operand is worked out after the operators to its left.
    yield f"{classes('__add__', 'rng.seed()')} ;; x + 1 + (show(rng.random()) or 1)"
    for use in ["x - 1", "x < 1", "x is None", "if x is None: pass", "[x] + [x]", "len([x])", "if [x]: pass"]:
        for method in ["__add__", "__eq__", "__len__"]:
            quiet = "Noisy.__sub__ = Noisy.__lt__ = lambda self, other: 1"
            yield f"{classes(method, 'rng.seed()')} ;; {quiet} ;; {use} ;; show(rng.random())  # steady"


runs.compare(scripts())
