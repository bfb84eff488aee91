#!/usr/bin/env python3
"""Makes up scripts, traces each, and then runs it in Python to see that the report was true.

A draw that's called repeatable must give the same numbers in every run with the same input, and a
seed that's reported as repeating must be the same each time that it's used. A script with nothing
unrepeatable in it must raise no false alarm. Scripts take options by argparse, and half of them import
a module that's made up in the same way.
Usage: against_python.py [FIRST_SEED [COUNT]], with the built program in $PROGRAM.
"""
import argparse
import collections
import concurrent.futures
import os
import pathlib
import random
import re
import shutil
import subprocess
import sys
import types

PRELUDE = """\
import argparse, contextlib, copy, random, sys, time
from random import Random
class Box:
    def __init__(self, n, rng):
        self.n = n
        self.rng = rng
@contextlib.contextmanager
def borrowed(rng):
    state = rng.getstate()
    try:
        yield
    finally:
        rng.setstate(state)
@contextlib.contextmanager
def ignoring():
    try:
        yield
    except KeyError:
        pass
class Ignoring:
    def __enter__(self):
        pass
    def __exit__(self, kind, error, trace):
        return kind is KeyError
a, b = 1, int(sys.argv[1])
g, h = Random(1), Random(2)
box, numbers, rngs, table = Box(3, Random(3)), [1, 2], [Random(4)], {"n": 5, "rng": g}
parser = argparse.ArgumentParser()
parser.add_argument("count", type=int)
parser.add_argument("--flag", action="store_true")
parser.add_argument("--maybe", type=int)
"""

# Ways to declare an option that's always a seed, and ways that may leave it as None.
SURE_OPTIONS = [
    'parser.add_argument("--seed", type=int, default=3)',
    'parser.add_argument("-s", "--seed", type=int, required=True)',
    'parser.add_argument("--seed", type=int); parser.set_defaults(seed=3)',
    'parser.add_argument_group().add_argument("--seed-value", dest="seed", type=int, default=3)',
]
RISKY_OPTIONS = [
    'parser.add_argument("--seed", type=int, default=None)',
    'parser.add_argument("--seed", type=int, default=3); parser.set_defaults(seed=None)',
    'parser.add_argument("--seed", type=int, default=time.time_ns())',
]

# Ways to import the module, with what each then calls the module's names.
IMPORTS = [("import lab", "lab.{}"), ("import lab as mine", "mine.{}"), ("from lab import {}", "lab_{}")]


class Writer:
    def __init__(self, rng, risk):
        self.rng, self.risk = rng, risk  # The risk is how often something unrepeatable is used.
        self.lines = PRELUDE.splitlines()
        self.functions, self.sequences = [], []
        self.numbers, self.generators = [], []  # those that come from the module

    def pick(self, *choices):
        choice = self.rng.choice(choices)
        return choice() if callable(choice) else choice

    def number(self, names):
        if self.rng.random() < self.risk:
            return "time.time_ns()"
        return self.pick(
            "7", "8", "a", "b", "box.n", "numbers[0]", "numbers[-1]", "len(numbers)", 'table["n"]', *names, *names,
            "args.count", 'vars(args)["count"]', "(5 if args.maybe is None else args.maybe)", *self.numbers,
            lambda: f"({self.number(names)} + {self.number(names)})",
            lambda: f"({self.number(names)} if {self.test(names)} else {self.number(names)})",
        )

    def test(self, names):
        return self.pick(
            "mystery()", "g is h", "args.flag", "args.maybe", lambda: f"{self.number(names)} % 2", lambda: f"{self.number(names)} == 7",
            lambda: f"{self.number(names)} % 2", lambda: f"not {self.number(names)} % 3",
            lambda: f"({self.test(names)} {self.pick('and', 'or')} {self.test(names)})",
        )

    def generator(self, names):
        return self.pick(
            "g", "h", "random", "box.rng", "rngs[-1]", "rngs[0]", 'table["rng"]', *(["r", "r"] if "p" in names else []),
            *self.generators,
            lambda: f"rngs[{self.number(names)} % len(rngs)]",
            lambda: f"({self.generator(names)} if {self.test(names)} else {self.generator(names)})",
        )

    def block(self, depth, names, jumps):
        for _ in range(self.rng.randint(1, 3)):
            self.statement(depth, names, jumps)

    def statement(self, depth, names, jumps):
        def line(text):
            self.lines.append("    " * depth + text)

        def nested(header, more_names=(), more_jumps=()):
            line(header)
            self.block(depth + 1, [*names, *more_names], [*jumps, *more_jumps])

        number, generator, test = self.number(names), self.generator(names), self.test(names)
        seed = self.pick("None", "args.maybe") if self.rng.random() < self.risk else self.pick(number, number, number, "args.seed")
        variable = self.pick("a", "b", "box.n", 'table["n"]', "numbers[0]", *self.numbers[:1])
        holder = self.pick("g", "h", "box.rng", 'table["rng"]', *self.generators[:1])
        turn, loop_jumps = f"i{depth}", ["break", "continue"]
        match self.rng.randrange(21 if depth < 3 else 13):
            case 0 | 1 | 2:
                line(f"x = {generator}.random(); print('draw', x)" + self.pick("", f"; {variable} = int(x * 99)"))
            case 3 | 4:
                line(f"s = {seed}; print('seed', s); {generator}.seed(s)")
            case 5:
                line(f"s = {seed}; print('seed', s); " + self.pick(f"{holder} = Random(s)", "rngs.append(Random(s))"))
            case 6 | 7:
                line(self.pick(f"{variable} = {number}", f"{variable} += 1", f"numbers.append({number})", "numbers.reverse()"))
            case 8:
                line(self.pick(f"{holder} = {generator}", f"box = Box({number}, {generator})", "rngs = copy.deepcopy(rngs)"))
            case 9 | 10 if self.functions:
                line(f"{variable} = {self.pick(*self.functions)}({number}, {generator}, 2)")
            case 11 | 12 if jumps:
                line(f"if {test}: {self.pick(*jumps).format(number)}")
                if depth < 3 and self.rng.random() < 0.3:
                    nested("else:")
            case 13 | 14:
                nested(f"if {test}:")
                if self.rng.random() < 0.5:
                    nested("else:")
            case 15 | 16:
                sequences = [f"{name}({number}, {generator})" for name in self.sequences]
                nested(f"for {turn} in {self.pick('range(3)', '(7, 8)', f'range({number} % 3)', *sequences)}:", [turn], loop_jumps)
            case 17:
                line(f"{turn} = 0")
                line(f"while {turn} < 3:")
                line(f"    {turn} += 1")
                self.block(depth + 1, [*names, turn], [*jumps, *loop_jumps])
            case 18:
                nested("try:", more_jumps=["raise KeyError()"])
                nested("except KeyError:")
                if self.rng.random() < 0.3:
                    line("finally:")
                    self.block(depth + 1, names, [])
            case 19:
                nested(f"with borrowed({generator}):")
            case 20:
                line(f"with {self.pick('ignoring()', 'Ignoring()', 'contextlib.suppress(KeyError)')}:")
                line(f"    if {test}: raise KeyError()")
                self.block(depth + 1, names, [*jumps, "raise KeyError()"])
            case _:
                line("pass")

    def load(self, module):
        """Imports the module that another Writer has written."""
        statement, name = self.rng.choice(IMPORTS)
        names = ["a", "g", "box", *module.functions]
        self.lines.append(statement.format(", ".join(f"{each} as lab_{each}" for each in names)))
        self.numbers = [name.format("a"), name.format("box") + ".n"]
        self.generators = [name.format("g"), name.format("box") + ".rng"]
        self.functions = [name.format(each) for each in module.functions]

    def script(self, option, module=None, length=8):
        self.lines += [option, "args = parser.parse_args()", "random.seed(6)"]
        if module:
            self.load(module)
        shared = "    global a, b, g, h, box, rngs, lab_a, lab_g"

        # The chains of calls multiply, so the two files have two such functions between them.
        for name in ["first", "second"][len(self.functions):self.rng.randint(0, 2)]:
            self.lines += [f"def {name}(p, r, left):", shared]
            self.block(1, ["p"], ["return {}"])
            if self.rng.random() < 0.3:
                self.lines.append(f"    if left: p = {name}({self.number(['p'])}, {self.generator(['p'])}, left - 1)")
                self.block(1, ["p"], ["return {}"])
            self.lines.append(f"    return {self.number(['p'])}")
            self.functions.append(name)
        if self.rng.random() < 0.3:
            self.lines += ["def sequence(p, r):", shared]
            for _ in range(2):
                self.block(1, ["p"], [])
                self.lines.append(f"    yield {self.number(['p'])}")
            self.sequences.append("sequence")
        for _ in range(length):
            self.statement(0, [], [])
        return "\n".join(self.lines) + "\n"


def write(seed):
    """Returns the text of each file, by its module's name."""
    rng = random.Random(seed)
    risk = rng.choice([0, 0.03, 0.1])
    option = rng.choice(SURE_OPTIONS + (RISKY_OPTIONS if risk else []))
    if rng.random() < 0.5:
        return {"script": Writer(rng, risk).script(option)}
    module = Writer(rng, risk)
    return {"lab": module.script(option, length=2), "script": Writer(rng, risk).script(option, module)}


def run(codes, argv):
    """Returns the draws on each line, and the seeds on each line by each chain of calls."""
    draws, seeds = collections.defaultdict(list), collections.defaultdict(set)

    def record(kind, value):
        frame, lines = sys._getframe(1), []
        while frame:
            if frame.f_code.co_filename in codes:
                lines.append(f"{frame.f_code.co_filename}.py:{frame.f_lineno}")
            frame = frame.f_back
        if kind == "draw":
            draws[lines[0]].append(value)
        else:
            seeds[tuple(lines)].add(value)

    # The script gets a shared generator and a clock of its own, which differ in each run.
    shared = random.Random()
    shared.Random = random.Random
    clock = types.SimpleNamespace(time_ns=lambda: random.SystemRandom().randrange(7, 99))

    class Parser(argparse.ArgumentParser):
        def parse_args(self):
            return super().parse_args(argv)

    modules = {
        "random": shared, "time": clock, "sys": types.SimpleNamespace(argv=["", *argv]),
        "argparse": types.SimpleNamespace(ArgumentParser=Parser),
    }

    def load(name, *rest):
        if name in codes and name not in modules:
            modules[name] = types.ModuleType(name)
            modules[name].__builtins__ = builtins
            exec(codes[name], vars(modules[name]))
        return modules.get(name) or __import__(name, *rest)

    builtins = vars(__builtins__) | {"__import__": load, "print": record, "mystery": lambda: bool(int(argv[0]) % 2)}
    load("script")
    return draws, seeds


def check(seed):
    folder, texts = pathlib.Path(f"script{seed}"), write(seed)
    folder.mkdir()
    for name, text in texts.items():
        (folder / f"{name}.py").write_text(text)

    # A rare script, with recursions inside loops, takes a minute to use up the default effort.
    command = [os.environ["PROGRAM"], "script.py", "--effort", "2000000"]
    traced = subprocess.run(command, cwd=folder, capture_output=True, text=True)
    assert traced.returncode in (0, 1), f"{folder}: {traced.stderr}"

    verdicts = collections.defaultdict(set)
    for line, verdict in re.findall(r"^  (\S+:\d+) +draw .*?  (repeatable|unknown|NOT REPEATABLE)", traced.stdout, re.M):
        verdicts[line].add(verdict)
    repeatable = [line for line, found in verdicts.items() if found == {"repeatable"}]
    headings = re.findall(r"^.*: same seed in a loop.*", traced.stdout, re.M)
    repeating = [tuple(re.findall(r"\w+\.py:\d+", heading)) for heading in headings]

    source = "".join(texts.values())
    if not re.search(r"time_ns|= ?None|s = args.maybe", source):
        assert "NOT REPEATABLE" not in traced.stdout, f"{folder} has a false alarm"

    # One run gives every option, and the other only those that it has to.
    codes = {name: compile(text, name, "exec") for name, text in texts.items()}
    for argv in ["7", "--flag", "--maybe", "2", "--seed", "4"], ["8", *["--seed", "5"] * ("required" in source)]:
        runs = [run(codes, argv) for _ in range(5)]
        for draws, seeds in runs:
            assert set(draws) <= set(verdicts), f"{folder}: a draw was missed among lines {list(draws)}"
            for line in repeatable:
                assert draws.get(line) == runs[0][0].get(line), f"{folder}/{line} isn't repeatable"
            for lines in repeating:
                assert len(seeds[lines]) <= 1, f"{folder}: {lines} has the seeds {seeds[lines]}"
    shutil.rmtree(folder)
    return collections.Counter(draws=len(verdicts), repeatable=len(repeatable), repeating=len(repeating))


if __name__ == "__main__":
    first, count = [*map(int, sys.argv[1:]), *[0, 150][len(sys.argv) - 1:]]
    with concurrent.futures.ThreadPoolExecutor(3) as pool:
        totals = sum(pool.map(check, range(first, first + count)), collections.Counter())
    print(dict(totals))

    # A tracer that vouched for nothing, or reported nothing, would pass the checks above.
    assert totals["repeatable"] > totals["draws"] / 3 and totals["repeating"] > count / 20
