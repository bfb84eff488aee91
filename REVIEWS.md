# Reviews

## 2027-01-09, of commit 35ca3fa

I traced about 350 small scripts, and ran those that need no outside library four times each under Python 3.11.
They tried seeds, trials, sets, `--fixed-hash-seed`, imports, workers, and most of the gaps that README.md and NOTES.md
name. NumPy, PyTorch and the like aren't installed, so those scripts were only traced. I also tried 394 files of the
standard library (none crashed or took over 8 seconds), and odd files: empty, cut short, with a BOM, in Latin-1,
piped, linked, deep and large. `--fixed-hash-seed` did what its ticket asks, but for `hash(f)` in bug 1.

### Bugs, worst first

Each script also has `import random, time`. **"All clear" means exit 0 and no findings, though real runs differ.**

**1. A seed from `hash()` of built text is called repeatable.**

    for trial in range(2):
        print(random.Random(hash("run{}".format(trial))).random())

The hash is new in each run, so SPEC.md rules out "repeatable". With an f-string it's "can't tell". Got: all clear.
So did the hashes of `args.name.lower()`, `"_".join(["a", "b"])`, `json.dumps({"lr": 1})`, `Path("a/b")` and
`open("s.py").read()`, a seed of `"abc".__hash__()`, and a seeded `choice(sorted(words, key=hash))`. For a function
`f`, so did `Random(f"{f}")` and `Random(hash(f))`, the last with `--fixed-hash-seed` too. NOTES.md has part of this as an open
question, but README.md doesn't warn of it.

**2. A `defaultdict`'s draws aren't judged where they happen.**

    from collections import defaultdict
    r = random.Random(1)
    weight = defaultdict(lambda: r.random())
    print(sorted((w, weight[w]) for w in {"a", "b", "c", "d"}))

The set decides which word gets which number, so it's "unstable order" (rule 9). Got: all clear. So did
`seed(1); d = defaultdict(random.random); seed(); d["a"]`, and lookups of new keys until a time limit. And
`d = defaultdict(random.random); seed(1); d["a"]`, which is sound, got "draw before seeding".

**3. A loop that the clock ends through an iterator is called repeatable.**

    import itertools
    random.seed(1)
    end = time.time() + 0.01
    for _ in itertools.takewhile(lambda _: time.time() < end, itertools.count()):
        random.random()
    print(random.random())

It should be "left to chance", as it is with `while` or `filter`, since the test is the script's own and reads the clock.
Got: all clear. So did `iter(lambda: time.time() < end, False)`, and a class whose `__next__` raises `StopIteration`
at a deadline. README.md's known bug, with `yield`, is still there too.

**4. Draws in the user's own modules go missing.** With `def run(): return random.random()` in noise.py:

    import importlib
    print(importlib.import_module("noise").run())

It should be "never seeded", or at least "can't tell" (rule 4). Got: all clear, with "No random draws were found". So did:
- `from pk import *` and `noise.run()`, where pk/\_\_init\_\_.py has `__all__ = ["noise"]`
- `__import__("noise")`, if the module draws as it loads
- `for x in iter(noise.run, None)`, and `iter(random.random, None)`
- an imported class that's found by `__subclasses__()` or registered by `__init_subclass__`

If the module calls `random.seed()`, a draw after `seed(1)` and then `import_module`, `reload` or `runpy.run_path` is all clear too.

**5. A seed's old value is used after it has changed.**

    class Config:
        def __init__(self): self.__dict__["data"] = {"seed": 0}
        def __setattr__(self, key, value): self.data[key] = value
    config = Config()
    config.seed = time.time_ns()
    print(random.Random(config.data["seed"]).random())

It should be "unrepeatable seed", or "can't tell". Got: all clear. With `config.seed = trial` in a loop, it got "fixed at 0"
and "same seed in a loop" for trials that differ. SPEC.md rules out both. Both also came from:
- a seed that a `functools.singledispatch` function's registered case returns
- `dict.update(config, …)` and `operator.setitem(config, "seed", …)`
- `v = config.values()`, read after `config["seed"]` is set

An `argparse.Action` that turns `--seed random` into the time got the all-clear. A loop that seeds from `heap[0]` and then calls
`heapq.heapreplace`, or from a `bytearray` in which it has set `b[0] = trial`, got the false repeat.

**6. A seeding that one trial reaches, past a `continue`, is said to repeat.**

    random.seed(0)
    for trial in range(3):
        print(random.random())
        if trial != 0: continue
        random.seed(1)

The trials get three different numbers, so there should be no finding (rule 7), and there's none with
`if trial == 0: random.seed(1)`. Got: exit 1, and "same seed in a loop … so the turns draw the same numbers".

**7. Some unstable orders are missed.**

    class Vocab(set): pass
    print(random.Random(1).choice(list(Vocab("abcdef"))))

It should be "unstable order" (rule 9). Got: all clear. So did a seeded pick from a `weakref.WeakSet`, from a list after
`list.extend(xs, set_of_words)`, and from a list that 30 threads fill by `Timer(0.01, xs.append, [i])`.

**8. `DataLoader(data, 32, True)` has no draw.** Its third argument is `shuffle`, so with no seed it should be "never seeded", as
it is with `shuffle=True`. Got: exit 0, and "No random draws were found".

**9. A long `elif` chain panics.** Take `if x == '': pass` and then 255 to 300 lines of `elif x == 'N': y = N`, or a chain of
130 to 150 `.strip()` calls. Python runs both. It should give a report, as for 250 arms, or refuse with 2, as for 400.
Got: exit 101, and "Panic at src/syntax.stet:130".

**10. A large written-out table takes minutes.** Take `D = [(0, 0.5), (1, 1.5), …]` and one seeded `choice(D)`. With
200,000 pairs (3.4 MB), Python takes 1.5 seconds. The trace took 179, after 46 for 100,000 pairs and 5 for 30,000.
Its answer was right, but the default `--effort` didn't cut it short.

### Gaps for the owner to decide

README.md or NOTES.md allows each of these. Each exits with 0 and no findings, unless it says otherwise.

- **Should a file always count as a user-supplied seed?** `"seed": null` in a JSON or YAML file is repeatable, though `--seed`
  with no default isn't. So is a seed that the script takes from the clock, saves to a file and reads back.
- **Should a library's draws that it doesn't know go unmentioned?** These get "No random draws were found": `from pylab import *`
  with `rand(3)`, `statistics.NormalDist().samples(2)`, `scipy.sparse.random`, `BaggingClassifier`,
  `GradientBoostingClassifier(subsample=0.5)`, and PyTorch's `rsample`, `WeightedRandomSampler` and `SubsetRandomSampler`.
- **Should it say which imports it took for libraries?** If you forget `--path`, or change `sys.path` in a function that's
  passed the list, your module's draws vanish.
- **Does `sorted` mend a set of frozensets?** Python can't order them, so a seeded `choice(sorted(pairs))` differs between runs. Rules 9 and 10 clash.
- **Should a model draw where it's used?** A seeding between making a scikit-learn model and `fit` is overlooked. The same goes for a
  shuffling `DataLoader` and a `Dropout`, which the docs don't name. To make one, call `manual_seed(0)` and then use it gets "draw before seeding".
- **Should `--fixed-hash-seed` trust all that a library or a file gives?** Runs differed for `set(combinations(agents, 2))`, a set of
  `collections.namedtuple`s that hold objects, tuples with a JSON `null` or a file's `nan`, and `hash(math.sin)`.
- **Should a library be taken to leave data alone?** A seed that `OmegaConf.update` or `mock.patch.object` sets keeps its old
  source. In a loop of trials that's a false "same seed in a loop".
- **Should these stay unseen?** Runs differed for each: a reseeding in `__getattr__`, `exec("r.seed()")`, a loop over a list that `exec` fills,
  a set's order through a `Queue`, a generator expression that `zip` holds across a reseeding, draws while a lock is held,
  and a cancelled task's draws.
- **Should identical trials go unreported** when `Pool.map(work, [rng] * 4, chunksize=2)` gives two pairs of them, or when
  `for run …: for epoch …: Random(epoch)` gives every run the same numbers, as no loop says "trial"?
