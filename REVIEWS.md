# Reviews

Since these were written, the owner has settled each of their questions as the program stands. Bugs 3 and 11 are fixed.
So are bug 1 but for `key=hash` and `f"{f}"`, bug 4's `import_module`, `__import__`, `__all__` and `iter`, bug 12's
settings files, bug 16's `required=False` and `dest`, and bug 20's loop. The rest are still open.

## 2027-01-09, of commit 35ca3fa

I traced about 350 small scripts, and ran those that need no outside library four times each under Python 3.11.
They tried seeds, trials, sets, `--fixed-hash-seed`, imports, workers, and most of the gaps that README.md and NOTES.md
name. NumPy, PyTorch and the like aren't installed, so those scripts were only traced. I also tried 394 files of the
standard library (none crashed or took over 8 seconds), and odd files: empty, cut short, with a BOM, in Latin-1,
piped, linked, deep and large. `--fixed-hash-seed` did what its ticket asks, but for `hash(f)` in bug 1.

### Bugs, worst first

Each script also has `import random, time`. **"All clear" means exit 0 and no findings, though real runs differ.**

**1. A seed from `hash()` of built text is called repeatable.**

    for trial in range(2):
        print(random.Random(hash("run{}".format(trial))).random())

The hash is new in each run, so SPEC.md rules out "repeatable". With an f-string it's "can't tell". Got: all clear.
So did the hashes of `args.name.lower()`, `"_".join(["a", "b"])`, `json.dumps({"lr": 1})`, `Path("a/b")` and
`open("s.py").read()`, a seed of `"abc".__hash__()`, and a seeded `choice(sorted(words, key=hash))`. For a function
`f`, so did `Random(f"{f}")` and `Random(hash(f))`, the last with `--fixed-hash-seed` too. NOTES.md has part of this as an open
question, but README.md doesn't warn of it.

**2. A `defaultdict`'s draws aren't judged where they happen.**

    from collections import defaultdict
    r = random.Random(1)
    weight = defaultdict(lambda: r.random())
    print(sorted((w, weight[w]) for w in {"a", "b", "c", "d"}))

The set decides which word gets which number, so it's "unstable order" (rule 9). Got: all clear. So did
`seed(1); d = defaultdict(random.random); seed(); d["a"]`, and lookups of new keys until a time limit. And
`d = defaultdict(random.random); seed(1); d["a"]`, which is sound, got "draw before seeding".

**3. A loop that the clock ends through an iterator is called repeatable.**

    import itertools
    random.seed(1)
    end = time.time() + 0.01
    for _ in itertools.takewhile(lambda _: time.time() < end, itertools.count()):
        random.random()
    print(random.random())

It should be "left to chance", as it is with `while` or `filter`, since the test is the script's own and reads the clock.
Got: all clear. So did `iter(lambda: time.time() < end, False)`, and a class whose `__next__` raises `StopIteration`
at a deadline. README.md's known bug, with `yield`, is still there too.

**4. Draws in the user's own modules go missing.** With `def run(): return random.random()` in noise.py:

    import importlib
    print(importlib.import_module("noise").run())

It should be "never seeded", or at least "can't tell" (rule 4). Got: all clear, with "No random draws were found". So did:
- `from pk import *` and `noise.run()`, where pk/\_\_init\_\_.py has `__all__ = ["noise"]`
- `__import__("noise")`, if the module draws as it loads
- `for x in iter(noise.run, None)`, and `iter(random.random, None)`
- an imported class that's found by `__subclasses__()` or registered by `__init_subclass__`

If the module calls `random.seed()`, a draw after `seed(1)` and then `import_module`, `reload` or `runpy.run_path` is all clear too.

**5. A seed's old value is used after it has changed.**

    class Config:
        def __init__(self): self.__dict__["data"] = {"seed": 0}
        def __setattr__(self, key, value): self.data[key] = value
    config = Config()
    config.seed = time.time_ns()
    print(random.Random(config.data["seed"]).random())

It should be "unrepeatable seed", or "can't tell". Got: all clear. With `config.seed = trial` in a loop, it got "fixed at 0"
and "same seed in a loop" for trials that differ. SPEC.md rules out both. Both also came from:
- a seed that a `functools.singledispatch` function's registered case returns
- `dict.update(config, …)` and `operator.setitem(config, "seed", …)`
- `v = config.values()`, read after `config["seed"]` is set

An `argparse.Action` that turns `--seed random` into the time got the all-clear. A loop that seeds from `heap[0]` and then calls
`heapq.heapreplace`, or from a `bytearray` in which it has set `b[0] = trial`, got the false repeat.

**6. A seeding that one trial reaches, past a `continue`, is said to repeat.**

    random.seed(0)
    for trial in range(3):
        print(random.random())
        if trial != 0: continue
        random.seed(1)

The trials get three different numbers, so there should be no finding (rule 7), and there's none with
`if trial == 0: random.seed(1)`. Got: exit 1, and "same seed in a loop … so the turns draw the same numbers".

**7. Some unstable orders are missed.**

    class Vocab(set): pass
    print(random.Random(1).choice(list(Vocab("abcdef"))))

It should be "unstable order" (rule 9). Got: all clear. So did a seeded pick from a `weakref.WeakSet`, from a list after
`list.extend(xs, set_of_words)`, and from a list that 30 threads fill by `Timer(0.01, xs.append, [i])`.

**8. `DataLoader(data, 32, True)` has no draw.** Its third argument is `shuffle`, so with no seed it should be "never seeded", as
it is with `shuffle=True`. Got: exit 0, and "No random draws were found".

**9. A long `elif` chain panics.** Take `if x == '': pass` and then 255 to 300 lines of `elif x == 'N': y = N`, or a chain of
130 to 150 `.strip()` calls. Python runs both. It should give a report, as for 250 arms, or refuse with 2, as for 400.
Got: exit 101, and "Panic at src/syntax.stet:130".

**10. A large written-out table takes minutes.** Take `D = [(0, 0.5), (1, 1.5), …]` and one seeded `choice(D)`. With
200,000 pairs (3.4 MB), Python takes 1.5 seconds. The trace took 179, after 46 for 100,000 pairs and 5 for 30,000.
Its answer was right, but the default `--effort` didn't cut it short.

### Gaps for the owner to decide

README.md or NOTES.md allows each of these. Each exits with 0 and no findings, unless it says otherwise.

- **Should a file always count as a user-supplied seed?** `"seed": null` in a JSON or YAML file is repeatable, though `--seed`
  with no default isn't. So is a seed that the script takes from the clock, saves to a file and reads back.
- **Should a library's draws that it doesn't know go unmentioned?** These get "No random draws were found": `from pylab import *`
  with `rand(3)`, `statistics.NormalDist().samples(2)`, `scipy.sparse.random`, `BaggingClassifier`,
  `GradientBoostingClassifier(subsample=0.5)`, and PyTorch's `rsample`, `WeightedRandomSampler` and `SubsetRandomSampler`.
- **Should it say which imports it took for libraries?** If you forget `--path`, or change `sys.path` in a function that's
  passed the list, your module's draws vanish.
- **Does `sorted` mend a set of frozensets?** Python can't order them, so a seeded `choice(sorted(pairs))` differs between runs. Rules 9 and 10 clash.
- **Should a model draw where it's used?** A seeding between making a scikit-learn model and `fit` is overlooked. The same goes for a
  shuffling `DataLoader` and a `Dropout`, which the docs don't name. To make one, call `manual_seed(0)` and then use it gets "draw before seeding".
- **Should `--fixed-hash-seed` trust all that a library or a file gives?** Runs differed for `set(combinations(agents, 2))`, a set of
  `collections.namedtuple`s that hold objects, tuples with a JSON `null` or a file's `nan`, and `hash(math.sin)`.
- **Should a library be taken to leave data alone?** A seed that `OmegaConf.update` or `mock.patch.object` sets keeps its old
  source. In a loop of trials that's a false "same seed in a loop".
- **Should these stay unseen?** Runs differed for each: a reseeding in `__getattr__`, `exec("r.seed()")`, a loop over a list that `exec` fills,
  a set's order through a `Queue`, a generator expression that `zip` holds across a reseeding, draws while a lock is held,
  and a cancelled task's draws.
- **Should identical trials go unreported** when `Pool.map(work, [rng] * 4, chunksize=2)` gives two pairs of them, or when
  `for run …: for epoch …: Random(epoch)` gives every run the same numbers, as no loop says "trial"?

## 2027-01-09, a second review, of commit f637c1e

I looked where the first review didn't: classes and dataclasses, ways to declare options, decorators, imports inside
functions, optional steps, and repeats that go unreported. I traced about 390 small scripts, and ran most of those that
need no missing library five times each under Python 3.11. click, networkx, pydantic and attrs are installed, so those ran
too. Scripts for NumPy, PyTorch, SciPy and scikit-learn were only traced. I also traced 36 large or odd files, and 8,622 files
from Python's tests and installed packages, each on its own. None of the 8,622 crashed. The first review's bugs aren't repeated here,
though its panic (bug 9) also comes from a `match` with 300 cases, and from 300 tests joined by `or`.

### Bugs, worst first

They're numbered on from the first review's. Each script also has `import random, time`, and **"all clear" again means exit 0 and no
findings, though real runs differ.** "A false repeat" is "same seed in a loop" for trials that really differ. SPEC.md rules out both.

**11. A `--seed` that's left out is repeatable once it's handed to a library.**

    import argparse, networkx as nx
    p = argparse.ArgumentParser(); p.add_argument("--seed", type=int)
    print(nx.erdos_renyi_graph(10, 0.5, seed=p.parse_args().seed).edges)

Run with no option, the seed is None and the graph differs. NOTES.md says that such an option isn't a user-supplied seed, and
`random.Random(args.seed)` gets "unrepeatable seed". Got: all clear, with "from --seed" and "repeatable". Gymnasium's
`reset(seed=args.seed)` and SciPy's `qmc.Sobol(2, seed=args.seed)` got no finding either (only traced).

**12. Identical trials go unreported if the settings come from a file.** With `{"seed": 0}` in c.json:

    import json
    base = json.load(open("c.json"))
    for trial in range(3):
        config = {**base, "trial": trial}
        print(random.Random(config["seed"]).random())

It prints one number three times, so it's "same seed in a loop", as it is with `deepcopy(base)` and a store. Got: exit 0, and the
map says that the seed "changes with the loop". So did `dict(base, trial=trial)`, and a `run()` that loads c.json itself on each trial.
These identical trials got the same words:
- `s = random.getstate()`, a draw and `random.setstate(s)` in each turn
- `default_rng(SeedSequence(0).spawn(1)[0])` in each turn (only traced)

**13. An optional step is missed unless it's called under its `if`.** Here `args.noise` is a `store_true` option:

    random.seed(1)
    steps = []
    if args.noise: steps.append(lambda x: x + random.random())
    for step in steps: step(1)
    print(random.random())

It prints 0.134, or 0.847 with `--noise`, so it's "optional step shifts later draws". Got: exit 0 and no findings. So did:
- `f = add_noise if args.noise else same` and then `f(1)`, or `{"a": same, "b": add_noise}[args.mode](1)`
- a step after `if not args.noise: break`, or under `while args.noise and …`
- data that's drawn only under `except FileNotFoundError`, when its cache is missing, though `os.path.exists` is caught.
  There the first run and the second print different numbers

**14. A context manager that's used as a decorator isn't run.**

    from contextlib import contextmanager
    random.seed(1)
    @contextmanager
    def seeded(s):
        random.seed(s); yield
    @seeded(0)
    def run(): print(random.random())
    for trial in range(3): run()

The trials are identical, as is reported for `with seeded(0):`. Got: exit 0, and "seeded at" the line of `seed(1)`. With
`@seeded(None)` it's all clear. Without `seed(1)`, one sound call of `run()` gets "draw before seeding".

**15. A change to the dict from `asdict` is taken to change the dataclass.**

    from dataclasses import dataclass, asdict
    @dataclass
    class Config: seed: int = 0
    config = Config(time.time_ns())
    logged = asdict(config); del logged["seed"]
    print(random.Random(config.seed).random())

The dict is a copy, so it's "unrepeatable seed". Got: all clear, with "fixed at 0". With `Config(trial)` in a loop it's a false repeat.
`pop`, `update` and a store do the same.

**16. Some ways to declare `--seed` hide that it's None or the time.**

    import click
    @click.command()
    @click.option("--seed", default=lambda: time.time_ns())
    def main(seed): print(random.Random(seed).random())
    main()

It should be "unrepeatable seed". Got: all clear, with "from --seed". These were all clear too:
- click's `argument("seed", required=False)`, and an option's `callback=` that returns the time
- `run(**vars(args))` for `def run(seed=0)`, where `--seed` has no default and comes from `ArgumentParser(parents=[common])`, or is
  added in a loop as `"--" + name`. The map says "fixed at 0"
- `--seed` with no default, followed by `--fixed` with `dest="seed"` and `default=0`. argparse keeps the first default

**17. One class's private generator vouches for another's.**

    class Env:
        def __init__(self): self.__rng = random.Random()
        def step(self): return self.__rng.random()
    class Noisy(Env):
        def __init__(self): super().__init__(); self.__rng = random.Random(1)
    print(Noisy().step())

Python keeps the two `__rng` apart, so it's "never seeded" (rule 2). Got: all clear. Two `__seed` give a false repeat.

**18. Code that runs when an object is made or set is skipped, so an old seed is used.** This is like bug 5, by other routes.

    class Config:
        only = None; seed = 0
        def __new__(cls):
            if cls.only is None: cls.only = super().__new__(cls)
            return cls.only
    Config().seed = time.time_ns()
    print(random.Random(Config().seed).random())

It should be "unrepeatable seed", or "can't tell". Got: all clear, and a false repeat for `Config().seed = trial`. Also all clear:
- a seed that's turned into the time by pydantic's `field_validator` or `model_post_init`, or by `__attrs_post_init__`
- the same by a descriptor's `__set__`, or by the setter in `seed = property(get, set)`. With `@seed.setter` it's caught
- a seed that's set through another object with the same `__dict__`, or through a `ChainMap`
- `Sub(5)`, where a `kw_only=True` dataclass or a plain base class has `seed: int = None`. The 5 is taken for the seed

**19. Draws in an `Enum` of the user's module go missing.** With this in noise.py:

    import enum, random
    class Kind(enum.Enum):
        GAUSS = 1
        def draw(self): return random.gauss(0, 1)

`import noise; print(noise.Kind.GAUSS.draw())` should be "never seeded". Got: all clear, with "No random draws were found". So did
`for k in noise.Kind: k.draw()`, a module that calls its own function by `globals()[name]()`, and a draw in an `assert`'s message.
A `random.seed()` in an `Enum`'s method, called after `seed(1)`, is all clear too.

**20. A module is run at the wrong times.** With `import random; random.seed(0)` in noise.py:

    def run():
        import noise
        return random.random()
    for trial in range(3): print(run())

A module loads once, so the trials differ and there should be no finding (rule 7). Got: a false repeat, as for a module's own
`rng = Random(0)`. If the module calls `random.seed()`, then `if plot: import noise`, `seed(1)`, `import noise` and a draw is all clear.
So is `seed = None; from noise import *`, where the module sets `seed = 1` only under an `if`.

**21. What `yield from` returns is taken to be fixed.**

    def warm_up():
        yield 1
        return time.time_ns()
    def run():
        seed = yield from warm_up()
        print(random.Random(seed).random())
    list(run())

It should be "unrepeatable seed". Got: all clear, with "from fixed values". If it returns the trial number, that's a false repeat.

**22. More false repeats.** Each of these, in `for trial in range(3)`, gives three different numbers:
- `rngs.setdefault("a", random.Random(0)).random()`, where `rngs = {}` comes before the loop
- a seed of `min(seeds)` and then `seeds.difference_update([seed])`, or an `OrderedDict`'s first key and then `move_to_end`
- `config.update(seed=trial)` and a seed of `config.seed`, after `config.seed = 0`, on a `dict` subclass with
  `__getattr__ = dict.__getitem__` and `__setattr__ = dict.__setitem__`
- `torch.manual_seed(0); torch.cuda.manual_seed(trial)` and a draw with `device="cuda"` (only traced)

**23. More all-clears.**
- A seeded `sample(list(words), 6)` after `words = set[str]()` is filled with words, or of a `Manager().list()` that a
  pool's processes append to. Both should be "unstable order" (rule 9).
- A seeded generator `r` after `random.Random.seed(r)` or `r.__init__()`, and a seed from `Path("/dev/urandom").open("rb")`.
  All should be "unrepeatable seed".
- These were only traced, and got "repeatable": a draw with `device="cuda"` after `torch.manual_seed(0); torch.cuda.seed_all()`,
  and, after `np.random.seed(0)`, a SciPy distribution whose `random_state` is set to `default_rng()`.

**24. A real file of 1,300 lines takes six and a half minutes.** Copy `pip/_vendor/distlib/locators.py` from pip 23.2.1 to an empty
folder, and trace it. It took 397 seconds to say "No random draws were found", and 8 with `--effort 1000000`.
That pip's `urllib3/response.py` (879 lines) and `pyparsing/diagram/__init__.py` (642) take over 40 each.

**25. A valid f-string is refused.** Take `print(f"{' '.join(words)} {random.random()}")`, with a no-break space (U+00A0) between the
single quotes. Python runs it, so there should be a report. Got: exit 2, and "s.py:1: Unable to avoid backslash in f-string expression part",
whichever line it's on. So did an ideographic space (U+3000), and an emoji with a joiner.

### Gaps for the owner to decide

README.md or NOTES.md allows each of these. Each exits with 0 and no findings, unless it says otherwise.

- **Should a fixed seed be reported in a loop that skips finished trials?** With `if not os.path.exists(f"out{trial}.txt"):` round
  `seed(0)` and the draws, all the trials are identical. So they are after an early `return`. With `continue` it's reported.
- **Should the clock be followed through a library?** Runs differed for `while timedelta(seconds=time.time() - start) < limit`, for an
  elapsed time that's kept in a `namedtuple` or a `Counter`, and for a loop that `signal.setitimer`, `loop.time()` or `call_later` ends.
- **Should a callback be taken to run where it's handed over?** Runs differed for a draw in an `atexit` function after a later
  `random.seed()`, and for a reseeding by `ExitStack.callback`.
- **Should a singleton's metaclass be followed?** If its `__call__` makes one object with `Random(0)`, trials that share it get a false repeat.
- **Should the word "trial" count inside a string?** In `for run …: for name in ["trials_a.csv", "b.csv"]: Random(run)`,
  the file's name makes the inner loop count the trials, so it's "same seed in a loop".
