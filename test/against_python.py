#!/usr/bin/env python3
"""Makes up scripts, traces each, and then runs it in Python to see that the report was true.

A draw that's called repeatable must give the same numbers in every run with the same input, and a
seed that's reported as repeating must be the same each time that it's used. A script with nothing
unrepeatable in it must raise no false alarm.
Usage: against_python.py [FIRST_SEED [COUNT]], with the built program in $PROGRAM.
"""
import collections
import concurrent.futures
import os
import random
import re
import subprocess
import sys
import types

PRELUDE = """\
import contextlib, copy, random, sys, time
from random import Random
class Box:
    def __init__(self, n, rng):
        self.n = n
        self.rng = rng
@contextlib.contextmanager
def borrowed(rng):
    state = rng.getstate()
    try:
        yield
    finally:
        rng.setstate(state)
a, b = 1, int(sys.argv[1])
g, h = Random(1), Random(2)
box, numbers, rngs, table = Box(3, Random(3)), [1, 2], [Random(4)], {"n": 5, "rng": g}
random.seed(6)
"""


class Writer:
    def __init__(self, seed):
        self.rng = random.Random(seed)
        self.lines = PRELUDE.splitlines()
        self.functions, self.sequences = [], []
        self.risk = self.rng.choice([0, 0.03, 0.1])  # how often something unrepeatable is used

    def pick(self, *choices):
        choice = self.rng.choice(choices)
        return choice() if callable(choice) else choice

    def number(self, names):
        if self.rng.random() < self.risk:
            return "time.time_ns()"
        return self.pick(
            "7", "8", "a", "b", "box.n", "numbers[0]", "numbers[-1]", "len(numbers)", 'table["n"]', *names, *names,
            lambda: f"({self.number(names)} + {self.number(names)})",
            lambda: f"({self.number(names)} if {self.test(names)} else {self.number(names)})",
        )

    def test(self, names):
        return self.pick(
            "mystery()", "g is h", lambda: f"{self.number(names)} % 2", lambda: f"{self.number(names)} == 7",
            lambda: f"{self.number(names)} % 2", lambda: f"not {self.number(names)} % 3",
            lambda: f"({self.test(names)} {self.pick('and', 'or')} {self.test(names)})",
        )

    def generator(self, names):
        return self.pick(
            "g", "h", "random", "box.rng", "rngs[-1]", "rngs[0]", 'table["rng"]', *(["r", "r"] if "p" in names else []),
            lambda: f"rngs[{self.number(names)} % len(rngs)]",
            lambda: f"({self.generator(names)} if {self.test(names)} else {self.generator(names)})",
        )

    def block(self, depth, names, jumps):
        for _ in range(self.rng.randint(1, 3) if depth else 8):
            self.statement(depth, names, jumps)

    def statement(self, depth, names, jumps):
        def line(text):
            self.lines.append("    " * depth + text)

        def nested(header, more_names=(), more_jumps=()):
            line(header)
            self.block(depth + 1, [*names, *more_names], [*jumps, *more_jumps])

        number, generator, test = self.number(names), self.generator(names), self.test(names)
        seed = "None" if self.rng.random() < self.risk else number
        variable, holder = self.pick("a", "b", "box.n", 'table["n"]', "numbers[0]"), self.pick("g", "h", "box.rng", 'table["rng"]')
        turn, loop_jumps = f"i{depth}", ["break", "continue"]
        match self.rng.randrange(20 if depth < 3 else 13):
            case 0 | 1 | 2:
                line(f"x = {generator}.random(); print('draw', x)" + self.pick("", f"; {variable} = int(x * 99)"))
            case 3 | 4:
                line(f"s = {seed}; print('seed', s); {generator}.seed(s)")
            case 5:
                line(f"s = {seed}; print('seed', s); " + self.pick(f"{holder} = Random(s)", "rngs.append(Random(s))"))
            case 6 | 7:
                line(self.pick(f"{variable} = {number}", f"{variable} += 1", f"numbers.append({number})", "numbers.reverse()"))
            case 8:
                line(self.pick(f"{holder} = {generator}", f"box = Box({number}, {generator})", "rngs = copy.deepcopy(rngs)"))
            case 9 | 10 if self.functions:
                line(f"{variable} = {self.pick(*self.functions)}({number}, {generator}, 2)")
            case 11 | 12 if jumps:
                line(f"if {test}: {self.pick(*jumps).format(number)}")
            case 13 | 14:
                nested(f"if {test}:")
                if self.rng.random() < 0.5:
                    nested("else:")
            case 15 | 16:
                sequences = [f"{name}({number}, {generator})" for name in self.sequences]
                nested(f"for {turn} in {self.pick('range(3)', '(7, 8)', f'range({number} % 3)', *sequences)}:", [turn], loop_jumps)
            case 17:
                line(f"{turn} = 0")
                line(f"while {turn} < 3:")
                line(f"    {turn} += 1")
                self.block(depth + 1, [*names, turn], [*jumps, *loop_jumps])
            case 18:
                nested("try:", more_jumps=["raise KeyError()"])
                nested("except KeyError:")
                if self.rng.random() < 0.3:
                    line("finally:")
                    self.block(depth + 1, names, [])
            case 19:
                nested(f"with borrowed({generator}):")
            case _:
                line("pass")

    def script(self):
        shared = "    global a, b, g, h, box, rngs"
        for name in ["first", "second"][:self.rng.randint(0, 2)]:
            self.lines += [f"def {name}(p, r, left):", shared]
            self.block(1, ["p"], ["return {}"])
            if self.rng.random() < 0.3:
                self.lines.append(f"    if left: p = {name}({self.number(['p'])}, {self.generator(['p'])}, left - 1)")
                self.block(1, ["p"], ["return {}"])
            self.lines.append(f"    return {self.number(['p'])}")
            self.functions.append(name)
        if self.rng.random() < 0.3:
            self.lines += ["def sequence(p, r):", shared]
            for _ in range(2):
                self.block(1, ["p"], [])
                self.lines.append(f"    yield {self.number(['p'])}")
            self.sequences.append("sequence")
        self.block(0, [], [])
        return "\n".join(self.lines) + "\n"


def run(code, argument):
    """Returns the draws on each line, and the seeds on each line by each chain of calls."""
    draws, seeds = collections.defaultdict(list), collections.defaultdict(set)

    def record(kind, value):
        frame, lines = sys._getframe(1), []
        while frame.f_code.co_filename == "script":
            lines.append(frame.f_lineno)
            frame = frame.f_back
        if kind == "draw":
            draws[lines[0]].append(value)
        else:
            seeds[tuple(lines)].add(value)

    # The script gets a shared generator and a clock of its own, which differ in each run.
    shared = random.Random()
    shared.Random = random.Random
    clock = types.SimpleNamespace(time_ns=lambda: random.SystemRandom().randrange(7, 99))
    modules = {"random": shared, "time": clock, "sys": types.SimpleNamespace(argv=["", argument])}
    builtins = vars(__builtins__) | {
        "__import__": lambda name, *rest: modules.get(name) or __import__(name, *rest),
        "print": record,
        "mystery": lambda: bool(int(argument) % 2),
    }
    exec(code, {"__builtins__": builtins, "__name__": "__main__"})
    return draws, seeds


def check(seed):
    script, file = Writer(seed).script(), f"script{seed}.py"
    with open(file, "w") as out:
        out.write(script)
    traced = subprocess.run([os.environ["PROGRAM"], file], capture_output=True, text=True)
    assert traced.returncode in (0, 1), f"{file}: {traced.stderr}"

    verdicts = collections.defaultdict(set)
    for line, verdict in re.findall(r"^  \S+:(\d+) +draw .*?  (repeatable|unknown|NOT REPEATABLE)", traced.stdout, re.M):
        verdicts[int(line)].add(verdict)
    repeatable = [line for line, found in verdicts.items() if found == {"repeatable"}]
    headings = re.findall(r"^.*: same seed in a loop.*", traced.stdout, re.M)
    repeating = [tuple(map(int, re.findall(r"py:(\d+)", heading))) for heading in headings]

    if "time_ns" not in script and "None" not in script:
        assert "NOT REPEATABLE" not in traced.stdout, f"{file} has a false alarm"

    code = compile(script, "script", "exec")
    for argument in "78":
        runs = [run(code, argument) for _ in range(5)]
        for draws, seeds in runs:
            assert set(draws) <= set(verdicts), f"{file}: a draw was missed among lines {list(draws)}"
            for line in repeatable:
                assert draws.get(line) == runs[0][0].get(line), f"{file}:{line} isn't repeatable"
            for lines in repeating:
                assert len(seeds[lines]) <= 1, f"{file}:{lines} has the seeds {seeds[lines]}"
    os.remove(file)
    return collections.Counter(draws=len(verdicts), repeatable=len(repeatable), repeating=len(repeating))


if __name__ == "__main__":
    first, count = [*map(int, sys.argv[1:]), *[0, 150][len(sys.argv) - 1:]]
    with concurrent.futures.ThreadPoolExecutor(3) as pool:
        totals = sum(pool.map(check, range(first, first + count)), collections.Counter())
    print(dict(totals))

    # A tracer that vouched for nothing, or reported nothing, would pass the checks above.
    assert totals["repeatable"] > totals["draws"] / 3 and totals["repeating"] > count / 20
