import ./helpers { findings_in }

// Whether the last line, which is in `for t in range(9)`, is reported as repeating.
fn repeats(before: Str, body: Str) -> Bool {
  indented = body.lines().map(line => "    {line}").join("\n")
  findings_in("{before}\nfor t in range(9):\n{indented}")
    .any(found => found.starts_with("repeated_seed"))
}

test repeats {
  "", "random.seed(42); random.random()"                     => true
  "", "random.seed(42); simulate()"                          => true
  "", "np.random.default_rng(6 * 7).normal()"                => true
  "s = time.time()", "Random(s).random()"                    => true
  "s = mystery()", "if s is not None: random.seed(s)"        => true
  "", "if done(t): continue\nrandom.seed(1)"                 => true
  "seeds = [7] * 9", "Random(seeds[t]).random()"             => true
  "rngs = [Random() for _ in range(9)]", "rngs[t].seed(1); rngs[t].random()" => true

  "", "random.seed(42 + t)"                                  => false
  "", "random.seed(f'run \{t}')"                             => false
  "", "np.random.default_rng([42, t]).normal()"              => false
  "s = 0", "random.seed(s); s += 1"                          => false
  "s = int('1')", "random.seed(s); s = s + 1"                => false
  "seeds = [1, 2]", "random.seed(seeds[t])"                  => false
  "seeds = [1, 2]", "random.seed(seeds[0]); seeds.reverse()" => false
  "seeds = [1, 2]", "random.seed(seeds.pop())"               => false
  "seeds = iter(range(9))", "random.seed(next(seeds))"       => false
  "done = []", "random.seed(len(done)); done.append(1)"      => false
  "", "random.seed(1 if t < 3 else 2)"                       => false
  "", "if t < 3: random.seed(1)\nelse: random.seed(2)"       => false
  "", "n = 0\nfor _ in range(t): n += 1\nrandom.seed(n)"     => false
  "", "for n in range(9):\n if n % 2: continue\n if n > t: break\nrandom.seed(n)" => false
  "r = Random(1)", "random.seed(r.random())"                 => false
  "", "random.seed(mystery())"                               => false
  "", "random.seed(time.time())"                             => false
  "", "random.seed()"                                        => false

  "", "if t == 0: random.seed(1)"                            => false
  "", "random.seed(1); break"                                => false
  "", "random.seed(1); random.seed(t); random.random()"      => false
  "r = None", "if r is None: r = Random(1)\nr.random()"      => false
}

test "in nested loops, only one that's named for trials is taken to count them" {
  expect not repeats("", "for step in range(9): random.seed(t)")
  expect not repeats("", "for step in range(9): random.seed(step)")
  expect not repeats("", "for trial in range(9): random.seed(trial)")
  expect repeats("", "for trial in range(9): random.seed(t)")
  expect findings_in("for trial in range(9):\n for step in range(9): random.seed(step)")
    == ["repeated_seed 3"]
  expect findings_in("for trial in range(9):\n for step in range(9): random.seed(trial)").is_empty()
}

test "a loop with one turn repeats nothing" {
  expect findings_in("for t in range(1): random.seed(1)\nfor s in [5]: random.seed(s)").is_empty()
}

test "a trial is followed into the functions that it calls" {
  run = "def run(seed=0):\n    return Random(seed).random()"
  expect repeats(run, "run()") and repeats(run, "run(1)") and not repeats(run, "run(t)")
  expect not repeats("def run():\n    random.seed(t)", "run()")
  expect not repeats("def pick(n):\n    if n: return 1\n    return 2", "random.seed(pick(t))")
  expect not repeats("n = 0\ndef run():\n    global n\n    n += 1\n    random.seed(n)", "run()")
  expect not repeats("runs = [lambda s=s: random.seed(s) for s in range(9)]", "runs[t]()")
  expect not repeats("runs = [lambda: random.seed(1), lambda: random.seed(2)]", "runs[t]()")
}

test "a trial is followed through objects" {
  trial = """
    class Trial:
        def __init__(self, seed): self.seed = seed
        def run(self): Random(self.seed).random()
        def advance(self): self.seed += 1
    one = Trial(1)
    trials = [Trial(n) for n in range(9)]
    """
  expect repeats(trial, "one.run()") and repeats(trial, "Trial(1).run()")
  expect not repeats(trial, "Trial(t).run()") and not repeats(trial, "trials[t].run()")
  expect not repeats(trial, "one.run(); one.advance()")
  expect not repeats(trial, "one.advance(); random.seed(str(one))")
  expect not repeats(trial, "Trial.count = 0\ntype(one).count = t; random.seed(Trial.count)")
  expect not repeats("import settings", "settings.seed = t; random.seed(settings.seed)")
}

test "a memoized generator is only made once" {
  make = "import functools\n@functools.lru_cache(maxsize=1)\ndef rng(): return Random(1)"
  expect not repeats(make, "rng().random()")
}

test "a function that yields doesn't start again for each item" {
  numbers =
    "def numbers():\n    random.seed(1)\n    while True: yield random.random()\nit = numbers()"
  expect not repeats(numbers, "next(it)")
  seeded = "def seeded(seed):\n    random.seed(seed)\n    yield"
  expect repeats(seeded, "with seeded(1): random.random()")
  expect not repeats(seeded, "with seeded(t): random.random()")
}

test "a trial is followed through files, arrays and hashes" {
  config = "import json, hashlib\nc = json.load(open('c'))\nf = open('f')\na = np.arange(9) + 1"
  expect repeats(config, "random.seed(c['seed'])")
  expect repeats(config, "c['trial'] = t; random.seed(c['seed'])")
  for body in [
    "c['run']['seed'] = t; random.seed(c['run']['seed'])",
    "c['run']['n'] = t; random.seed(str(c['run']))",
    "os.environ['S'] = str(t); random.seed(os.getenv('S', 0))",
    "random.seed(f.readline())",
    "random.seed(a[t])",
    "b = a; b += 1; random.seed(a[0])",
    "np.random.shuffle(a); random.seed(a[0])",
    "h = hashlib.md5(); h.update(bytes(t)); random.seed(h.digest())",
  ] {
    expect not repeats(config, body)
  }
}

test "a seed that's passed to a library repeats too" {
  expect repeats("", "split(data, random_state=42)") and repeats("", "make_env().seed(1)")
  expect not repeats("", "split(data, random_state=t)")
}

test "a pool's tasks are trials, but a library that calls main isn't a loop" {
  run = "def run(n, fixed=True):\n    Random(1 if fixed else n).random()\n"
  expect findings_in("{run}Pool().map(run, range(9))") == ["repeated_seed 3"]
  expect findings_in("{run}Pool().starmap(run, [(n, False) for n in range(9)])").is_empty()
  expect findings_in("{run}app.run(run)") == ["unknown_seed 3"]
  expect findings_in("def run(n): Random(1).random()\napp.run(run)").is_empty()
}

// Whether a loop that does this with copies of `base` is reported.
fn copies_repeat(body: Str) -> Bool {
  before = """
    from copy import copy, deepcopy
    from concurrent.futures import ProcessPoolExecutor
    base, others, kept = Random(1), [Random(n) for n in range(9)], Random(2)
    model, pool = mystery(kept), ProcessPoolExecutor()
    class Fresh:
        def __init__(self): self.rng = Random(1)
        def __deepcopy__(self, memo): return mystery()
    fresh = Fresh()
    def run(rng): rng.random()
    def pick(rngs, n): rngs[n].random()
    """
  repeats(before, body)
}

test copies_repeat {
  "copy(base).random()"                                   => true
  "deepcopy(deepcopy(base)).random()"                     => true
  "deepcopy(others[0]).random()"                          => true
  "for rng in deepcopy(others): rng.random()"             => true
  "base.seed(1); deepcopy(base).random()"                 => true
  "a, b = deepcopy((base, others[0])); a.random(); others[0].random()" => true
  "deepcopy(kept).random()"                               => true
  "pool.submit(base.random)"                              => true
  "pool.map(run, [base] * 4, chunksize=1)"                => true
  "pool.map(pick, [[base]] * 4, range(4), chunksize=2)"   => true

  "deepcopy(base).random(); mystery() and base.random()"  => false
  "deepcopy(base).random(); mystery(base)"                => false
  "deepcopy(base).random(); base.seed(2)"                 => false
  "base.seed(t); deepcopy(base).random()"                 => false
  "base = deepcopy(base); base.random()"                  => false
  "base = pool.submit(run, base).result()"                => false
  "others = list(pool.map(lambda rng: (rng.random(), rng)[1], others))" => false
  "deepcopy(kept).random(); model.step()"                 => false
  "deepcopy(others[t]).random()"                          => false
  "deepcopy(others)[t].random()"                          => false
  "deepcopy([base, kept])[t].random()"                    => false
  "pool.submit(pick, others, t)"                          => false
  "rng = deepcopy(base); rng.advance(t); rng.random()"    => false
  "rng = deepcopy(base)\nif t: rng.seed(t)\nrng.random()" => false
  "rng = deepcopy(base)\nif t == 0: rng.random()"         => false
  "if t == 0: deepcopy(base).random()"                    => false
  "deepcopy(fresh).rng.random()"                          => false
  "pool.map(run, [base] * 4, chunksize=4)"                => false
}

test "turns that start from the same seeds but go to other numbers don't repeat" {
  expect not repeats(
    "",
    "bits = np.random.PCG64(1); bits.advance(t << 64); np.random.Generator(bits).random()",
  )
  expect not repeats("", "[Random(1), Random(2)][t].random()")
  expect repeats("", "rngs = [Random(1), Random(2)]\nfor n in range(2): rngs[n].random()")
  expect repeats(
    "import copy\nrngs = [Random(1)]",
    "rngs = copy.deepcopy(rngs); g = Random(2); rngs.append(g); g.random(); rngs[t]",
  )
  expect repeats("", "rngs = [Random(1), Random(2)]; rngs[random.randrange(2)].random()")
}

test "a list of one seed repeats unless other seeds may have been added to it" {
  (seeds, is_repeat) = each(
    ("[42] * 2 + [42]", true),
    ("[42] * int(sys.argv[1])", true),
    ("([42] * 9)[:mystery()]", true),
    ("[42] + sys.argv[1:]", false),
    ("[42] * 2 + mystery()", false),
    ("([42] + mystery()) * 2", false),
    ("[42] + np.arange(9)", false),
    ("[42] * np.arange(9)", false),
    ("sorted(\{42}.union(mystery()))", false),
  )

  expect (seeds, repeats("seeds = {seeds}", "Random(seeds[t]).random()")) == (seeds, is_repeat)
}

test "a seed that was set once is known again in each entry of a list" {
  source = each("int(sys.argv[1])", "sys.argv[1]", "6 * 7", "time.time()")
  (seeds, is_repeat) = each(
    ("[a] * 9", true),
    ("[a, a]", true),
    ("[row[0] for row in [(a, n) for n in range(9)]]", true),
    ("[run['seed'] for run in [dict(seed=a, n=n) for n in range(9)]]", true),
    ("[a, b]", false),
    ("[a, 1]", false),
    ("[a, first]", false),
    ("[a + n for n in range(9)]", false),
    ("[b if n else a for n in range(9)]", false),
    ("[a] + np.arange(9)", false),
    ("[a] * np.arange(9)", false),
    ("[a] * 9; seeds[1] += 1", false),
    ("[a] * 9; seeds.append(b)", false),
    ("[]\nfor n in range(9): seeds.append(a); a = b", false),
    ("[]\nfor n in range(9): c = a + n; seeds.append(c)", false),
    ("[shift(0), shift(1)]", false),
    ("[next(it)]; b = b + 1; seeds.append(next(it))", false),
  )

  before = """
    a = {source}; first = a; a = a + 1; b = a + 1
    def shift(n): c = a + n; return c
    def shifts():
        while True: c = b + 1; yield c
    it = shifts()
    seeds = {seeds}
    """
  expect (before, repeats(before, "Random(seeds[t]).random()")) == (before, is_repeat)
}

test "trials that share TensorFlow's seed repeat just when no draw's own seed changes with them" {
  draw = each(
    "tf.random.normal([3], seed=SEED)",
    "tf.random.uniform([3], 0, 1, tf.float32, SEED)",
    "tf.random.shuffle(data, SEED)",
    "tf.random.normal([3], **dict(seed=SEED))",
    "tf.random.normal([3]); tf.random.normal([3], seed=SEED)",
    "tf.nn.dropout(data, 0.5, seed=SEED)",
    "noise(SEED)",
    "for step in range(9): noise(SEED + step)",
  )

  (seed, is_repeat) = each(("7", true), ("given", true), ("t", false), ("(1 if t else 2)", false))
  seeding = each("tf.random.set_seed(1)", "tf.keras.utils.set_random_seed(1)")
  before =
    "import tensorflow as tf\ngiven = int(sys.argv[1])\ndef noise(n): tf.random.normal([3], seed=n)"
  found = findings_in("{before}\nfor t in range(9):\n {seeding}\n {draw.replace("SEED", seed)}")
  expect found.has("repeated_seed 6") == is_repeat
}

test "a TensorFlow draw's own seed sets apart only the seeding that it follows" {
  start = "import tensorflow as tf\nfor t in range(9):\n tf.random.set_seed(1)\n"
  varied = " tf.random.normal([3], seed=t)\n"
  expect findings_in("{start}{varied} tf.random.set_seed(2)\n tf.random.normal([3])")
    == ["repeated_seed 6"]
  expect findings_in("{start}{varied} random.seed(1)") == ["repeated_seed 6"]
  expect findings_in("{start} tf.random.normal([3], mean=t)") == ["repeated_seed 4"]
  expect findings_in(
    "{start} if t: tf.random.normal([3], seed=1)\n else: tf.random.normal([3], seed=2)"
  ).is_empty()
}

test "the calls that end an iterator aren't trials" {
  start = "import itertools\nseed = 1\ndef f(*given): return Random(seed).random()"
  made =
    each("itertools.takewhile(f, range(9))", "itertools.filterfalse(f, range(9))", "iter(f, 0)")
  expect findings_in("{start}\nxs = {made}\nnext(xs)\nseed = 2\nnext(xs)").is_empty()
}
