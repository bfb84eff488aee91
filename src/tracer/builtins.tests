import ../helpers { annotated, findings_in }

const prelude = `
  import collections, functools, operator, types
  from itertools import *; from itertools import islice
  random.seed(1); words = input().split()
  def gather(*parts): return parts
  `

// Statements are separated by " ;; ".
fn script(code: Str) -> Text { "{prelude}\n{code.replace(" ;; ", "\n")}" }

// The verdicts on each line that draws, and then the kinds of the findings.
fn judged(code: Str) -> List<Text> {
  lines = annotated(script(code)).lines().map(line => Text(line))
  lines.filter_map(line => line.cut_text("  # ").1.map(verdicts => Text(verdicts)))
    + findings_in(script(code)).map(found => Text(found.cut(' ').0))
}

// Each of these is a list of rows.
const tables = `
  [(n, n + 1) for n in range(3)]
  [(1, 2), (3, 4)]
  [[1], [2, 3], [4, 5, 6]]
  [w.split() for w in words]
  [(n, time.time()) for n in range(3)]
  [(time.time(), n) for n in range(3)]
  [[n] * 2 for n in range(int(time.time()))]
  [(w, w) for w in set(words)]
  [(w, w) for w in sorted(os.listdir())]
  [[w] * 2 for w in os.listdir()]
  [mystery() for n in range(3)]
  `

// Each of these does something with xs that the report has to judge.
const readers = `
  for x in xs: Random().random()
  for x in xs: random.random()
  for x in xs: Random(42).random()
  for x in xs: random.seed(x) ;; random.random()
  random.choice(list(xs))
  random.choice(list(set(xs)))
  random.choice(sorted(xs))
  `

// Each line of `ways` has to be judged as the comprehension is, whatever the rows and their use.
fn expect_as(comprehension: Str, ways: Str) {
  start = "rows = {each(tables.lines())}"
  reader = each(readers.lines())
  wanted = judged("{start} ;; {comprehension} ;; {reader}")
  found = ways.lines().map(way => (way, judged("{start} ;; {way} ;; {reader}")))
  expect (start, reader, wanted, found.filter(((_, given)) => given != wanted))
    == (start, reader, wanted, [])
}

test "flattened rows are judged as a comprehension of their items is" {
  set_time_limit(120s)
  expect_as(
    "xs = [x for row in rows for x in row]",
    `
      xs = chain(*rows)
      xs = chain([], *rows)
      xs = list(chain(*rows, []))
      xs = chain(*(row for row in rows))
      xs = chain.from_iterable(rows)
      xs = functools.partial(chain, *rows)()
      xs = functools.partial(chain, [])(*rows)
      xs = [x for row in gather(*rows) for x in row]
      xs = collections.deque(); xs.extendleft(chain(*rows))
      xs = [x for point in product(*rows) for x in point]
      xs = [x for column in zip(*rows) for x in column]
      xs = [x for column in zip_longest(*rows, fillvalue=0) for x in column]
      xs = [x for column in map(gather, *rows) for x in column]
      `,
  )
}

test "a set that's given rows is judged as a comprehension of their items is" {
  set_time_limit(120s)
  expect_as(
    "xs = \{x for row in rows for x in row}",
    `
      xs = set(); xs.update(*rows)
      xs = set(); xs.update([], *rows)
      xs = set(); xs.update([], [x for row in rows for x in row])
      xs = set().union(*rows)
      xs = set.union(*map(set, rows))
      `,
  )
}

test "a column is judged as a comprehension of the rows' items is" {
  set_time_limit(120s)
  expect_as(
    "xs = [row[0] for row in rows]",
    `
      xs, ys = zip(*rows)
      xs, *others = zip(*(row for row in rows))
      xs, ys = map(list, zip(*rows))
      xs, ys = [list(column) for column in zip(*rows)]
      xs = list(zip(*rows))[0]
      xs = [*zip(*rows)][0]
      xs = next(zip(*rows))
      xs = gather(*zip(*rows))[0]
      def unzip(pairs): return zip(*pairs) ;; xs, ys = unzip(rows)
      `,
  )
}

test "a column that isn't told apart may hold any row's item" {
  set_time_limit(120s)
  expect_as(
    "xs = [next(iter(row)) for row in rows]",
    `
      xs = next(zip(*map(iter, rows)))
      xs = next(map(gather, *rows))
      `,
  )
}

test "a pool's map over columns is judged as a loop that submits each row is" {
  rows = each(
    "[(Random(n), n) for n in range(3)]",
    "[(Random(1), 1), (Random(2), 2)]",
    "[(Random(1), n) for n in range(3)]",
    "[(Random(), n) for n in range(3)]",
    "[(shared, n) for n in range(3)]",
  )
  pool = each("ThreadPoolExecutor", "ProcessPoolExecutor")
  start = "from concurrent.futures import {pool} ;; shared = Random(1); pool = {pool}() ;; rows = {rows} ;; def task(rng, n): rng.random()"
  wanted = judged("{start} ;; for row in rows: pool.submit(task, *row)")
  way = each(
    "pool.map(task, *zip(*rows))",
    "rngs, ns = zip(*rows); pool.map(task, rngs, ns)",
    "rngs, ns = map(list, zip(*rows)); pool.map(task, rngs, ns)",
  )
  expect judged("{start} ;; {way}") == wanted
}

// Each of these is given `a, b`, and then the same two by `*` from a list whose length isn't known.
const takers = `
  xs = [max(ARGUMENTS)]
  xs = [min(9, ARGUMENTS)]
  xs = [max(ARGUMENTS, key=lambda n: -n)]
  xs = range(ARGUMENTS)
  xs = range(0, ARGUMENTS)
  xs = islice([5, 6], ARGUMENTS)
  xs = []; xs.insert(ARGUMENTS)
  xs = gather(ARGUMENTS)
  torch.manual_seed(1); torch.randn(ARGUMENTS); xs = [torch.randn(1)]
  `

test "arguments are judged alike whether they're written out or spread" {
  set_time_limit(120s)
  taker = each(takers.lines())
  start = "a = {each("int(input())", "int(time.time())", "mystery()")}; b = a"
  reader = each(readers.lines())
  written = judged("{start} ;; {taker.replace("ARGUMENTS", "a, b")} ;; {reader}")
  spread = taker.replace("ARGUMENTS", "*[n for n in (a, b)]")
  expect (taker, judged("{start} ;; {spread} ;; {reader}")) == (taker, written)
}

test "what's taken by position from spread data keeps its unstable order" {
  way = each(
    "x = max(*set(words), key=len)",
    "def first(a, b): return a ;; x = first(*set(words))",
    "def first(a, b): return a ;; x = sorted(first(*[[w] for w in set(words)]))",
    "x = sorted(zip(*[iter(os.listdir())] * 2))",
    "it = iter(os.listdir()); x = sorted(zip(it, it))",
    "x = sorted(zip(*[list(set(w)) for w in words]))",
    "x = list(zip(*np.array([os.listdir(), words])))",
  )
  expect judged("{way} ;; random.choice(x)") == ["unrepeatable", "unstable_order"]
}

test "spread data that's sorted isn't blamed" {
  way = each(
    "ns, x = zip(*enumerate(os.listdir()))",
    "x, ys = zip(*mystery(os.listdir()))",
    "x, ys = map(list, zip(*[mystery(f) for f in os.listdir()]))",
    "x = zip(*zip(*[(f, 1) for f in os.listdir()]))",
    "fs = os.listdir(); table = dict(a=[f for f in fs], b=[f for f in fs]); x = zip(*table.values())",
    "x = chain(*map(os.listdir, words))",
  )
  expect judged("{way} ;; random.choice(sorted(x))") == ["repeatable"]
}

test "a library runs the paused functions that are spread over it" {
  code = "def noise(): yield random.random() ;; mystery(*[noise() for w in words])"
  expect judged(code) == ["repeatable"]
}

test "a loop over what can't be seen to be empty is followed" {
  way = each(
    "def given(**options): return options ;; xs = given(**mystery()).items()",
    "box = types.SimpleNamespace(); setattr(box, input(), 1); xs = vars(box).items()",
    "table = \{}; mystery(table); xs = table",
    "ys = []; operator.iadd(ys, words); xs = ys",
    "ys = []; mystery(callback=ys.append); xs = ys",
    "table = \{}; xs = table.keys(); table[1] = 2",
    "ys = []; xs = enumerate(ys); ys.append(1)",
    "ys = []; rows = zip(*[ys] * 2); ys.append(1); xs = next(rows)",
    "import itertools; xs = itertools.repeat(object=1, times=2)",
  )
  expect judged("{way} ;; for x in xs: Random().random()") == ["unrepeatable", "never_seeded"]
}

test "an object's fields can be copied as a dict" {
  code = "xs = vars(types.SimpleNamespace(a=1)).copy() ;; Random(xs['a']).random()"
  expect judged(code) == ["repeatable"]
}

test "a loop over what's surely empty is skipped" {
  way = each(
    "xs = chain(*[], [])",
    "xs = set(); xs.update([], *[])",
    "xs = zip([], *[w for w in words])",
    "xs = product([], repeat=2)",
    "xs = dict(**\{})",
    "table = \{}; xs = table.items(); table.update()",
    "ys = []; xs = list(ys); ys.append(1)",
  )
  expect judged("{way} ;; for x in xs: Random().random()") == []
}
