import ../helpers { annotated, check, findings_in }

const prelude = `
  import collections, copy, functools, glob, sklearn, itertools, pathlib, tqdm, pandas as pd
  from sklearn.model_selection import KFold, cross_val_score, train_test_split
  random.seed(1); np.random.seed(1); torch.manual_seed(1); rng = np.random.default_rng(1)
  words = input().split(); a = dict.fromkeys(words); b = {w: 1 for w in words}
  `

// The verdicts on the last line. Statements are separated by " ;; ".
fn verdict(code: Str) -> Text {
  lines = annotated("{prelude}\n{code.replace(" ;; ", "\n")}").lines().map(line => Text(line))
  lines[lines.size - 1].cut_text("  # ").1 else "no draw"
}

// Tries each line of `codes` after each kind of unstable data has been put in xs.
fn expect_each(wanted: Str, codes: Str) {
  source = each("list(set(words))", "os.listdir()", "mystery(os.listdir())")
  found = codes.lines().map(code => (code, verdict("xs = {source} ;; {code}")))
  expect found.filter(((_, given)) => given != wanted) == []
}

// The same, for a draw that picks from what each line leaves in ys.
fn expect_picks(wanted: Str, codes: Str) {
  expect_each(wanted, codes.lines().map(code => "{code} ;; random.choice(ys)").join("\n"))
}

test "sets and listings are unstable" {
  expect_picks(
    "unrepeatable",
    `
      ys = list({"a", "b"})
      ys = list({w for w in words})
      ys = tuple(frozenset(words))
      s = set() ;; s.add(words[0]) ;; ys = list(s)
      ys = list(set().union(words))
      ys = list(collections.defaultdict(set, a={"a"})["a"])
      os.environ["PYTHONHASHSEED"] = "0" ;; ys = list(set(words))
      ys = list(os.scandir())
      ys = list(os.walk("."))
      ys = glob.glob("*")
      ys = list(glob.iglob("*"))
      ys = list(pathlib.Path(".").iterdir())
      ys = list((pathlib.Path(".") / "a").glob("*"))
      ys = list(mystery().folder.rglob("*"))
      `,
  )
}

test "a set is unstable however it's made" {
  expect_picks(
    "unrepeatable",
    `
      ys = list(b.keys() & b.keys())
      ys = list(b.items() - [1])
      ks = mystery().keys() ;; ys = list(ks ^ mystery())
      ks = b.keys() ;; ks |= words ;; ys = list(ks)
      ys = list(set().union(*[w.split() for w in words]))
      ys = list(set.intersection(*mystery()))
      ys = list({1}.symmetric_difference(words))
      ys = list(set(range(9)) | {"a"})
      s = {1} ;; s.add("a") ;; ys = list(s)
      ys = list({1, None})
      ys = list({b"1"})
      ys = list({f"{n}" for n in range(9)})
      ys = list(set(range(9)) & set(words))
      ys = list(set(words) - {1})
      `,
  )
}

test "a set of numbers is stable, and so is what a difference leaves of it" {
  expect_picks(
    "repeatable",
    `
      ys = list({1, -2, 0.5, -0.5, True, 10**30, 99999999999999999999})
      ys = list({1, 2, 3, 4, 5, 6, 7, 8, 9, 10, 11})
      ys = list(frozenset(range(len(xs))))
      ys = list({2 * n for n in range(9) if n} | {1})
      ys = list(set(range(9)) - set(xs) - set(mystery()))
      ys = list(set(range(9)).difference(xs).union([1]))
      s = set(range(9)) ;; s -= set(xs) ;; s.discard(1) ;; ys = list(set(list(s)))
      s = set() ;; for n in range(9): s.add(n) ;; ys = list(s)
      ys = list({1: "a"}.keys() - words)
      ys = list({1, 2}.symmetric_difference({3}))
      `,
  )
}

test "operators and spreading keep an order" {
  expect_picks(
    "unrepeatable",
    `
      ys = ["a"] + xs
      ys = xs * 2
      ys = f"{xs}"
      ys = ["a"] ;; zs = ys ;; zs += xs
      ys = [*xs, "a"]
      ys = list({**dict(zip(xs, xs))})
      ys = list({"a": 1} | dict(zip(xs, xs)))
      def rest(*zs): return zs ;; ys = rest(*xs)
      ys = np.array(xs) > 0
      `,
  )
}

test "what's built from it in order is unstable" {
  expect_picks(
    "unrepeatable",
    `
      ys = tuple(reversed(xs))
      ys = list(enumerate(xs))
      ys = list(zip(xs, words))
      ys = list(dict(zip(xs, words)).values())
      ys = list(dict.fromkeys(xs))
      ys = list(map(str, filter(None, xs)))
      ys = list(itertools.chain(words, xs))
      ys = sum([words, xs], [])
      ys = list(itertools.chain.from_iterable(map(lambda w: xs, words)))
      ys = " ".join(xs).split()
      ys = copy.deepcopy(xs).copy()
      ys = np.concatenate([words, np.array(xs)]).T.tolist()
      ys = pd.DataFrame({"x": xs}).x.values
      ys = np.array(xs).max(axis=1)
      def same(zs): return zs ;; ys = same(xs)
      class C: zs = xs ;; ys = C().zs
      ys = {"k": xs}.get("k")
      `,
  )
}

test "its size, its members and its extremes are stable" {
  expect_picks(
    "repeatable",
    `
      ys = range(len(xs))
      ys = [w for w in words if w in xs]
      ys = [min(xs), max(xs), np.max(xs), np.array(xs).min(), sum(xs)]
      ys = np.arange(np.array(xs).shape[0])
      ys = np.zeros_like(xs)
      ys = np.isin(words, xs)
      ys = pd.Series(words).isin(xs)
      ys = [xs, xs]
      ys = dict(zip(xs, xs)).get("k")
      `,
  )
}

test "a plain sort mends it" {
  expect_picks(
    "repeatable",
    `
      ys = sorted(xs)
      ys = sorted(xs, key=None, reverse=True)
      ys = np.sort(xs)
      ys = np.unique(np.array(xs))
      ys = sorted(map(str, xs))
      ys = sorted({x.split("_")[0] + x[x.index("_"):] for x in xs})
      ys = open(sorted(xs)[0]).readlines()
      `,
  )
}

test "a sort in place mends it under each of its names" {
  expect_picks(
    "repeatable",
    `
      xs.sort() ;; ys = xs
      list.sort(xs) ;; ys = xs
      ys = list(xs) ;; zs = ys ;; zs.sort(reverse=True)
      def tidy(zs): zs.sort() ;; tidy(xs) ;; ys = xs
      class C: ;;  def tidy(self): self.zs.sort() ;; c = C() ;; c.zs = xs ;; c.tidy() ;; ys = c.zs
      ys = np.array(xs) ;; ys.sort()
      ys = xs if input() else glob.glob("*") ;; ys.sort()
      def tidy(zs): zs.sort() ;; ys = list(xs) if input() else glob.glob("*") ;; tidy(ys)
      ys = list(xs) ;; ys.clear() ;; ys.extend(words)
      ys = ["a"] ;; ys.append(xs)
      `,
  )
}

test "a sort in place mends nothing else" {
  expect_picks(
    "unrepeatable",
    `
      ys = list(xs) ;; xs.sort()
      xs.sort(key=len) ;; ys = xs
      if input(): xs.sort() ;; ys = xs
      ys = list(xs) ;; if input(): ys.sort()
      ys = list(xs) ;; zs = ys if input() else list(xs) ;; zs.sort()
      groups = [list(xs) for n in range(3)] ;; groups[0].sort() ;; ys = groups[1]
      ys = list(itertools.islice(xs, 3)) ;; ys.sort()
      ys = sorted(xs) ;; ys.extend(xs)
      ys = input().split() ;; ys.extend(xs)
      ys = mystery() ;; ys.extend(xs)
      cfg = np.load("a") ;; cfg["a"].extend(xs) ;; ys = cfg["a"]
      s = {1} ;; s.update([2], words) ;; ys = list(s)
      `,
  )
}

test "ties and cuts aren't mended" {
  expect_picks(
    "unrepeatable",
    `
      ys = sorted(xs, key=len)
      ys = sorted(xs, key=lambda x: x.lower())
      ys = max(xs, key=len)
      ys = sorted(itertools.islice(xs, 3))
      ys = np.sort(pd.Series(xs).head())
      ys = np.sort(np.array(xs), axis=1)
      ys = [min(itertools.islice(xs, 3))]
      ys = [xs.index("a")]
      ys = sorted(xs) if input() else xs
      `,
  )
}

test "a draw that picks from it, splits it or is weighted by it is spoiled" {
  expect_each(
    "unrepeatable",
    `
      random.sample(xs, 2)
      random.shuffle(xs)
      random.choices(population=xs, k=2)
      random.choices(words, xs)
      rng.choice(9, p=xs)
      rng.permutation(xs)
      rng.normal(xs, 1)
      torch.multinomial(torch.tensor(xs), 1)
      torch.utils.data.DataLoader(xs, shuffle=True)
      train_test_split(words, xs, random_state=0)
      pd.DataFrame(xs).sample(2, random_state=0)
      mystery(rng, xs)
      random.randrange(len(xs[0]))
      `,
  )
}

test "other draws are judged as before" {
  expect_each(
    "repeatable",
    `
      random.shuffle(xs) ;; random.random()
      random.randrange(len(xs))
      torch.nn.Linear(len(xs[0]), 1)
      for n in range(len(xs[0])): random.random()
      rng.normal(np.mean(xs), 1, size=len(xs))
      torch.randn_like(torch.tensor(xs))
      `,
  )
}

test "a draw with another fault keeps its verdict and its one finding" {
  expect findings_in("random.shuffle(os.listdir())") == ["never_seeded 2"]
  check("Random(mystery()).shuffle(os.listdir())  # unknown")
  check("Random(Random(1).choice(os.listdir())).random()  # unrepeatable, unknown")
}

test "a draw in a loop over it is spoiled, and so are the later ones" {
  expect_each(
    "unrepeatable",
    `
      for x in xs: random.random()
      [random.random() for x in xs]
      list(random.random() for x in tqdm.tqdm(xs))
      def f(x): return random.random() ;; for x in xs: f(x) ;; random.random()
      list(map(lambda x: random.random(), xs))
      sorted(xs, key=lambda x: random.random())
      pd.Series(xs).apply(lambda x: random.random())
      np.array(xs).apply(lambda x: random.random())
      def each(): yield from xs ;; for x in each(): random.random()
      zs = (x for x in xs) ;; random.choice(list(zs))
      class C: ;;  def __iter__(self): return iter(xs) ;; for x in C(): random.random()
      d = collections.defaultdict(list) ;; for x in xs: d[len(x)].append(x) ;; for k, g in d.items(): random.random()
      ys, zs = zip(*[(x, 1) for x in xs]) ;; for y in ys: random.random()
      for x in set().union(*[[x] for x in xs]): random.random()
      d = collections.defaultdict(list) ;; for w in words: d[w].extend(xs) ;; for k in d: random.shuffle(d[k])
      for x in xs: random.random(); break
      for x in xs: random.random(); random.seed(1)
      for x in xs: ;;  if x: random.seed(1) ;;  random.random()
      for x in xs: np.random.seed(1); random.random()
      for x in xs: random.random() ;; random.random()
      for n, x in enumerate(xs): random.seed(n); random.random()
      n = 0 ;; for x in xs: n += 1; Random(n).random()
      for x in xs: n = rng.integers(9); Random(n).random()
      for x in xs: ;;  with torch.random.fork_rng(): pass ;;  torch.rand(1)
      for x in xs: random.seed(1); random.sample(words, len(x)) ;; random.random()
      for x in set(words): n = random.random() ;; Random(n).random()
      `,
  )
}

test "a turn that seeds its own generator isn't spoiled" {
  expect_each(
    "repeatable",
    `
      for x in xs: random.seed(1); random.random()
      for x in xs: random.seed(1); random.random() ;; random.random()
      for x in xs: Random(1).choice(open(x).readlines())
      for t in range(3): ;;  for x in xs: Random(t).random()
      seeds = np.arange(3) ;; for x in xs: ;;  for n in seeds: Random(n).random()
      for x in xs: [Random(n) for n in range(3)][0].random()
      for x in xs: copy.deepcopy(rng).random()
      for x in xs: train_test_split(words, random_state=0)
      for x in b.keys() & b.keys(): Random(x).random()
      for x in xs: print(x) ;; random.random()
      for x in xs: rng.random() ;; random.random()
      for x in xs: random.random() ;; random.seed(2) ;; random.random()
      for x in xs: random.random(); random.seed(2) ;; random.random()
      for x in sorted(xs): random.random()
      for n in range(len(xs)): random.random()
      `,
  )
}

test "a seed is still the same in a loop over it, and an item is still an unknown one" {
  expect findings_in("for x in os.listdir(): random.seed(1); random.random()")
    == ["repeated_seed 2"]
  check("for x in os.listdir(): Random(x).random()  # unknown")
}

test "what a loop over it builds is unstable" {
  expect_picks(
    "unrepeatable",
    `
      ys = [x.lower() for x in xs if x]
      ys = [w for w in words for x in xs]
      ys = list({x: 1 for x in xs})
      ys = [] ;; for x in xs: ys.append(1)
      ys = [] ;; add = ys.append ;; list(map(lambda x: add(x), xs))
      ys = [] ;; for x in xs: ys += [x]
      ys = [] ;; for x in xs: ys = ys + [x]
      ys = "" ;; for x in xs: ys += x
      ys = np.array([]) ;; for x in xs: ys = np.append(ys, x)
      ys = mystery() ;; for x in xs: ys.append(x)
      for x in xs: ys = x
      d = {} ;; for x in xs: d[x] = 1 ;; ys = list(d)
      d = collections.defaultdict(list) ;; for x in xs: d[x.lower()].append(x) ;; ys = list(d)
      d = collections.defaultdict(list) ;; for x in xs: d[x.lower()].append(x) ;; ys = d["a"]
      d = {} ;; for x in xs: d.setdefault(x.lower(), []).append(x) ;; ys = d["a"]
      d = {} ;; for x in xs: d[len(x)] = d.get(len(x), []) + [x] ;; ys = d[1]
      `,
  )
}

test "a sort mends what a whole loop built, and a total needs none" {
  expect_picks(
    "repeatable",
    `
      ys = sorted(x.lower() for x in xs if x)
      ys = [] ;; for x in xs: ys.append(x) ;; ys.sort()
      ys = [] ;; for x in xs: ys.append(x); ys.sort()
      ys = [] ;; for x in xs: ys = ys + [x] ;; ys.sort()
      def tidy(zs): zs.sort() ;; us = [] ;; for x in xs: us = us + [x] ;; ys = us ;; tidy(ys)
      ys = [] ;; for x in xs: ;;  if x not in ys: ys.append(x) ;; ys = sorted(ys)
      d = {} ;; for x in xs: d[x] = d.get(x, 0) + 1 ;; ys = sorted(d.items())
      d = {} ;; for x in xs: ys = sorted(open(x)); d[x] = ys ;; ys = d["a"]
      d = collections.defaultdict(list) ;; for x in xs: d[x].extend(words) ;; ys = d["a"]
      d = {} ;; for x in xs: d[x] = []; d[x].append(1) ;; ys = d["a"]
      n = 0 ;; for x in xs: n += len(x) ;; ys = [n]
      n = 0 ;; for x in xs: n += np.load(x).sum() ;; ys = n
      def walk(top, zs): ;;  for x in os.listdir(top): walk(x, zs) if x else zs.append(top + x) ;; ys = [] ;; walk(".", ys) ;; ys.sort()
      ys = ["a"] ;; for x in xs: zs = []; zs.append(x)
      `,
  )
}

test "no sort mends what a loop took by position" {
  expect_picks(
    "unrepeatable",
    `
      ys = [] ;; for x in xs: ;;  ys.append(x) ;;  if x: break ;; ys.sort()
      ys = [] ;; for x in xs: ;;  if len(ys) < 3: ys.append(x) ;; ys.sort()
      ys = []; n = 0 ;; for x in xs: ;;  n += 1 ;;  if n > 3: ys.append(x) ;; ys.sort()
      ids = {} ;; for x in xs: ids[x] = len(ids) ;; ys = sorted(ids.items())
      def first(): ;;  for x in xs: return x ;; ys = sorted(first())
      def some(): ;;  for x in xs: ;;   yield x ;;   if x: break ;; ys = sorted(some())
      `,
  )
}

test "what's taken by position depends on the order, sorted or not" {
  expect_picks(
    "unrepeatable",
    `
      ys = xs[:]
      ys = sorted(xs[:3])
      ys = sorted(xs[::2])
      ys = sorted(open(xs[0]))
      ys = mystery(next(iter(xs)))
      ys = {w: w.split() for w in words}[xs[0]]
      y, *ys = xs ;; ys.sort()
      ys = list(xs) ;; ys.pop() ;; ys.sort()
      ys = list(xs) ;; del ys[3:] ;; ys.sort()
      ys = sorted(enumerate(xs))
      ys = sorted(x for n, x in zip(range(len(words)), xs))
      ys = sorted(collections.deque(xs, maxlen=3))
      zs = xs[:3] ;; ys = [w for w in words if w in zs]
      ys = sorted(zip(xs, words))
      ys = sorted(x for n, x in enumerate(xs) if n < 3)
      ids = {x: n for n, x in enumerate(xs)} ;; ys = [ids[w] for w in words]
      ys, zs = zip(*[(x, 1) for x in xs])
      ys, zs = mystery(xs)
      ys = pd.DataFrame(xs)["a"]
      ys = np.array(xs)[:, 0]
      ys = np.array(words)[xs]
      ys = list(collections.Counter(xs))
      `,
  )
}

test "what's taken whole or by key doesn't" {
  expect_picks(
    "repeatable",
    `
      ys = sorted(xs[::-1][:][0:])
      ys = range(len(xs[:3]))
      ys = sorted(x for n, x in enumerate(xs))
      ys = sorted(zip(xs, [len(x) for x in xs]))
      ys = sorted(dict(zip(xs, range(len(xs)))))
      ys = sorted(xs[n] for n in range(len(xs)))
      ys, zs = zip(*[(x, 1) for x in xs]) ;; ys = sorted(ys)
      df = pd.DataFrame(xs) ;; ys = sorted(df[df["a"] > 0]["b"])
      ys = np.sort(np.array(xs)[:, 0])
      counts = collections.Counter(xs) ;; ys = [counts[w] + counts.get(w) for w in words]
      todo = list(xs); ys = [] ;; while len(todo) > 0: x = todo.pop(); ys.append(x); todo.extend(os.listdir(x)) ;; ys.sort()
      `,
  )
}

// The verdicts on the first line, which may be followed by others.
fn expect_first(wanted: Str, codes: Str) {
  source = each("list(set(words))", "os.listdir()", "mystery(os.listdir())")
  found = codes.lines().map(code => {
    lines = annotated("{prelude}\nxs = {source}; n = len(xs)\n{code.replace(" ;; ", "\n")}").lines()
    (code, Text(lines[prelude.lines().size + 1].cut_text("  # ").1 else "no draw"))
  })

  expect found.filter(((_, given)) => given != wanted) == []
}

test "a draw whose result indexes it is spoiled" {
  expect_first(
    "unrepeatable",
    `
      xs[random.randrange(n)]
      i = int(random.random() * n) ;; def get(zs, at): return zs[at] ;; get(xs, i)
      order = rng.permutation(n) ;; [xs[i] for i in order[:3]]
      order = list(range(n)); random.shuffle(order) ;; [xs[i] for i in order]
      order = torch.randperm(n).tolist() ;; np.array(xs)[order]
      mask = rng.random(n) < 0.8 ;; pd.DataFrame(xs).loc[mask, "a"]
      i = random.randrange(n) ;; xs[i:i + 3]
      xs.pop(random.randrange(n))
      noise = rng.normal(size=n) ;; dict(zip(xs, noise))
      noise = [random.random() for i in range(n)] ;; for i, x in enumerate(xs): noise[i]
      noise = rng.normal(size=n) ;; for i in range(n): print(noise[i], xs[i])
      arms = iter(random.sample(words, n)) ;; {x: next(arms) for x in xs}
      noise = rng.normal(size=n) ;; list(map(max, xs, noise))
      `,
  )
  expect_first(
    "repeatable",
    `
      sorted(xs)[random.randrange(n)]
      dict(zip(xs, xs))[random.choice(words)]
      i = random.randrange(n) ;; words[i] in xs
      noise = rng.normal(size=n) ;; dict(zip(sorted(xs), noise))
      `,
  )
}

test "a loop may go through it by position" {
  expect_each(
    "unrepeatable",
    `
      for n in range(len(xs)): print(random.random(), xs[n])
      for n in range(len(xs)): random.seed(n); print(random.random(), xs[n])
      for n in range(0, 9, 3): print(xs[n:n + 3], random.random())
      order = rng.permutation(9) ;; for n in order: print(xs[n], random.random())
      while xs: print(xs.pop(), random.random())
      ys = [xs[0], "z"] ;; while ys: print(ys.pop(), random.random())
      ys = [xs[0], "z"] ;; for n in range(2): print(ys[n], random.random())
      for y in sorted(x + w for x, w in zip(xs, words)): random.random()
      it = iter(xs) ;; for n in range(3): print(next(it), random.random())
      xs = list(xs) ;; while xs: print(xs[:3], random.random()); xs = xs[3:]
      `,
  )
  expect_each(
    "repeatable",
    `
      for t in range(3): ;;  xs[random.randrange(9)] ;;  random.random()
      for t in range(3): print(xs[0], next(iter(xs)), random.random())
      df = pd.DataFrame(xs) ;; for c in ["a", "b"]: print(df[c], random.random())
      `,
  )
}

test "a library may apply a draw to it later" {
  expect_first(
    "unrepeatable",
    `
      order = rng.permutation(n) ;; np.take(xs, order)
      order = rng.permutation(n) ;; import operator ;; operator.itemgetter(*order)(xs)
      order = torch.randperm(n) ;; torch.utils.data.Subset(xs, order[:3])
      order = torch.from_numpy(rng.permutation(n)) ;; torch.tensor(xs)[order]
      noise = rng.normal(size=n) ;; np.array(xs) + noise
      noise = torch.randn(n) ;; torch.tensor(xs) + 0.1 * noise
      noise = np.random.rand(n) ;; pd.DataFrame({"x": xs, "noise": noise})
      folds = KFold(shuffle=True, random_state=0) ;; folds.split(xs)
      folds = KFold(shuffle=True, random_state=0) ;; cross_val_score(mystery(), xs, cv=folds)
      model = sklearn.pipeline.Pipeline([("a", Forest(random_state=0))]) ;; model.fit(xs)
      `,
  )
  expect_first(
    "repeatable",
    `
      scale = rng.normal(0, 1) ;; np.array(xs) * scale
      weights = rng.normal(size=3) ;; np.array(xs) @ weights
      extra = rng.choice(words, 3) ;; xs + extra
      noise = rng.normal(size=n) ;; mystery(xs, noise)
      model = Forest(random_state=0) ;; model.fit(sorted(xs)).predict(xs)
      `,
  )
}

test "a spoiled draw's result is as large as ever" {
  expect_each(
    "repeatable",
    `
      xs = np.array(xs) ;; rng.shuffle(xs) ;; rng.random(xs.shape)
      random.shuffle(xs) ;; random.sample(xs, 2) ;; random.random()
      random.shuffle(xs) ;; xs.sort() ;; random.choice(xs)
      random.shuffle(xs) ;; if xs: rng.random(len(xs[:3]))
      train, test = train_test_split(xs) ;; for n in range(len(train)): np.random.rand()
      train = [xs[i] for i in rng.permutation(9)] ;; rng.random(len(train))
      `,
  )
  expect_each(
    "unrepeatable",
    `
      xs = list(xs) ;; random.shuffle(xs) ;; if xs[0] == "a": random.random()
      if random.choice(xs).endswith("a"): rng.random()
      x = random.choice(xs) ;; rng.random(len(x))
      `,
  )
}

test "a dataset is in the order of what its items come from" {
  dataset = "class D(torch.utils.data.Dataset): ;;  def __getitem__(self, i): return mystery(self.ys[i]), 1 ;; d = D() ;; d.zs = xs"
  draw = each(
    "torch.utils.data.DataLoader(d, shuffle=True)",
    "for x in torch.utils.data.DataLoader(d): torch.rand(1)",
  )
  expect_each("unrepeatable", "{dataset} ;; d.ys = xs ;; {draw}")
  expect_each("repeatable", "{dataset} ;; d.ys = sorted(xs) ;; {draw}")
}

test "a store may give data an order" {
  expect_picks(
    "unrepeatable",
    `
      ys = ["a"] ;; ys[:] = xs
      ys = ["a"] ;; ys[:1] = xs
      ys = [0] * 9 ;; for n, x in enumerate(xs): ys[n] = x
      ys = np.zeros(9) ;; for n, x in enumerate(xs): ys[n] = x
      d = {} ;; for x in xs: ;;  if x: d["a"] = 1 ;;  else: d["b"] = 1 ;; ys = list(d)
      d = collections.Counter() ;; for x in xs: d[x] += 1 ;; ys = list(d)
      df = pd.DataFrame() ;; df["x"] = xs ;; ys = df.values
      df = pd.read_csv("a") ;; df["x"] = xs ;; ys = df.iloc[:]
      args = mystery() ;; args.files = xs ;; ys = args.files
      zs, ys = np.unique(xs, return_inverse=True)
      `,
  )
  expect_first(
    "unrepeatable",
    "noise = rng.normal(size=n) ;; df = pd.DataFrame(xs) ;; df['noise'] = noise",
  )
  expect_picks(
    "repeatable",
    `
      ys = list(xs) ;; ys[:] = sorted(ys)
      at = {w: n for n, w in enumerate(words)} ;; ys = np.zeros(9) ;; for x in xs: ys[at[x]] = len(x)
      d = {"n": 0} ;; for x in xs: d["n"] += 1 ;; ys = list(d.items())
      d = collections.Counter() ;; for x in xs: d.update(x) ;; ys = [d[w] for w in sorted(d)]
      args = mystery() ;; args.files = xs ;; ys = args.other
      args = mystery() ;; args.files = xs ;; args.files.sort() ;; ys = args.files
      cfg = np.load("a") ;; cfg["files"] = list(xs) ;; cfg["files"].sort() ;; ys = cfg["files"]
      ys, zs = np.unique(xs, return_inverse=True)
      `,
  )
}

test "a loop that sorts a list on every turn sorts them all" {
  groups = "d = collections.defaultdict(list) ;; for x in xs: d[len(x)].append(x) ;; "
  expect_picks(
    "repeatable",
    `
      for g in d.values(): g.sort() ;; ys = d[1]
      for k in d: d[k].sort() ;; ys = d[1]
      ys = d[1] ;; ys.sort()
      d[1].sort(); d[2].sort() ;; ys = d[1]
      k = input() ;; d[k].sort() ;; ys = d[k]
      us, ys = list(xs), list(xs) ;; for g in (us, ys): g.sort()
      `.lines()
      .map(code => "{groups}{code}")
      .join("\n"),
  )
  expect_picks(
    "unrepeatable",
    `
      for g in d.values(): ;;  if input(): g.sort() ;; ys = d[1]
      for g in d.values(): ;;  g.sort() ;;  if input(): break ;; ys = d[1]
      for g in list(d.values())[1:]: g.sort() ;; ys = d[1]
      d[2].sort() ;; ys = d[1]
      k = input() ;; d[k].sort() ;; k = input() ;; ys = d[k]
      if input(): d[1].sort() ;; ys = d[1]
      d[1].sort(); d[1].extend(xs); d[2].sort() ;; ys = d[1]
      `.lines()
      .map(code => "{groups}{code}")
      .join("\n"),
  )
}

test "a walk is stable if its subfolders and its files are both sorted" {
  expect_picks(
    "repeatable",
    `
      ys = [] ;; for top, ds, fs in os.walk("."): ds.sort(); ys += sorted(fs)
      ys = [] ;; for top, ds, fs in os.walk("."): fs.sort(); ys += fs; ds[:] = sorted(ds)
      ys = [f for top, ds, fs in sorted(os.walk(".")) for f in sorted(fs)]
      ys = sorted(os.path.join(top, f) for top, ds, fs in os.walk(".") for f in fs)
      ys = sorted(next(os.walk("."))[2])
      for top, ds, fs in os.walk("."): ys = sorted(fs); break
      `,
  )
  expect_picks(
    "unrepeatable",
    `
      ys = [] ;; for top, ds, fs in os.walk("."): ys += sorted(fs)
      ys = [] ;; for top, ds, fs in os.walk("."): ds.sort(); ys += fs
      ys = [] ;; for top, ds, fs in os.walk(".", topdown=False): ds.sort(); ys += sorted(fs)
      ys = [] ;; for top, ds, fs in os.walk("."): ;;  if fs: ds.sort() ;;  ys += sorted(fs)
      ys = [f for top, ds, fs in sorted(os.walk(".")) for f in fs]
      ys = next(os.walk("."))[2]
      `,
  )
}

const workers = "import asyncio, multiprocessing, threading; import concurrent.futures ;; pool = concurrent.futures.ThreadPoolExecutor(); ys = [] ;; def add(n): ys.append(n)"

fn expect_with_workers(wanted: Str, codes: Str) {
  expect_picks(wanted, codes.lines().map(code => "{workers} ;; {code}").join("\n"))
}

test "results in the order that workers finish are unstable" {
  set_time_limit(120s)
  expect_with_workers(
    "unrepeatable",
    `
      ys = list(multiprocessing.Pool().imap_unordered(abs, range(9)))
      ys = list(multiprocessing.Pool().imap_unordered(lambda n: n, range(9)))
      ys = [job.result() for job in concurrent.futures.as_completed([pool.submit(add, 1)])]
      done, late = concurrent.futures.wait([pool.submit(abs, 1)]) ;; ys = [job.result() for job in done]
      async def one(): pass ;; async def main(): return [await job for job in asyncio.as_completed([one(), one()])] ;; ys = asyncio.run(main())
      list(pool.map(add, range(9)))
      ts = [threading.Thread(target=add, args=[n]) for n in range(9)] ;; for t in ts: t.start() ;; for t in ts: t.join()
      with pool: pool.submit(add, 1); ys.append(2)
      with pool: [pool.submit(ys.append, n) for n in range(9)]
      for n in range(9): multiprocessing.Pool().apply_async(abs, [n], callback=ys.append)
      for n in range(9): multiprocessing.Pool().apply_async(lambda n: n, [n], callback=add)
      ys = multiprocessing.Pool().map(lambda x: x, xs)
      ys = pool.submit(lambda: xs).result()
      ys = pool.submit(os.listdir, ".").result()
      ys = multiprocessing.Pool().map_async(lambda x: x, xs).get()
      import joblib ;; ys = joblib.Parallel(2)(joblib.delayed(abs)(x) for x in xs)
      import joblib ;; ys = list(joblib.Parallel(2, return_as="generator_unordered")(joblib.delayed(abs)(n) for n in range(9)))
      async def one(): return xs ;; async def main(): return await asyncio.create_task(one()) ;; ys = asyncio.run(main())
      `,
  )
  expect_with_workers(
    "repeatable",
    `
      ys = list(multiprocessing.Pool().imap(lambda n: n, range(9)))
      ys = [job.result() for job in [pool.submit(lambda n: n, n) for n in range(9)]]
      ys = sorted(multiprocessing.Pool().imap_unordered(lambda n: n, range(9)))
      ys = sorted(job.result() for job in concurrent.futures.as_completed([pool.submit(add, 1)]))
      list(pool.map(add, range(9))) ;; ys.sort()
      pool.submit(add, 1).result() ;; ys.append(2)
      ys = [0] * 9 ;; def put(n): ys[n] = n ;; list(pool.map(put, range(9)))
      ys = multiprocessing.Pool().map(lambda row: row[1], [(xs, n) for n in range(9)])
      `,
  )
}

test "a pool over it is a loop over it" {
  expect_each(
    "unrepeatable",
    `
      import multiprocessing ;; multiprocessing.Pool().map(lambda row: Random(row[0]).random(), enumerate(xs))
      import multiprocessing ;; multiprocessing.Pool().starmap(lambda x, n: Random(n).random(), zip(xs, range(9)))
      import multiprocessing ;; for x in multiprocessing.Pool().imap_unordered(abs, range(9)): rng.random()
      `,
  )
  expect_each(
    "repeatable",
    `
      import multiprocessing ;; multiprocessing.Pool().map(lambda x: Random(1).random(), xs)
      import multiprocessing ;; multiprocessing.Pool().map(functools.partial(lambda g, x: g.random(), rng), xs)
      `,
  )
}

test "a seed that's made from an unstable order is spoiled" {
  expect verdict("Random(str(b.keys() & b.keys())).random()") == "unrepeatable"
  expect verdict("Random(str(sorted(b.keys() & b.keys()))).random()") == "repeatable"
  expect verdict("n = input() ;; for x in b.keys() & b.keys(): m = n ;; Random(m).random()")
    == "repeatable"
}
