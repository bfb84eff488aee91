import ../helpers { annotated, check, findings_in, traced }
import ../report { Report }

const prelude = `
  import asyncio, copy, dask, functools, joblib, threading, multiprocessing.dummy, multiprocessing.pool
  from concurrent.futures import ProcessPoolExecutor, ThreadPoolExecutor, as_completed, wait
  from multiprocessing.pool import ThreadPool, ThreadPool as Pool
  class Box:
      def __init__(self, rng): self.rng = rng
  rng = Random(1)
  box = Box(rng)
  `

// Each line calls task(ARG) for four values of t, and waits. Statements are separated by " ;; ".
const thread_pools = `
  with ThreadPoolExecutor() as p: [p.submit(task, ARG) for t in range(4)]
  with ThreadPoolExecutor() as p: p.map(task, [ARG for t in range(4)])
  list(ThreadPoolExecutor().map(task, (ARG for t in range(4))))
  p = ThreadPoolExecutor() ;; wait([p.submit(task, ARG) for t in range(4)])
  Pool().map(task, [ARG for t in range(4)])
  multiprocessing.dummy.Pool().starmap(task, [(ARG,) for t in range(4)])
  p = ThreadPool() ;; for t in range(4): p.apply_async(task, (ARG,)) ;; p.close() ;; p.join()
  ts = [threading.Thread(target=task, args=(ARG,)) for t in range(4)] ;; for t in ts: t.start() ;; for t in ts: t.join()
  joblib.Parallel(2, prefer="threads")(joblib.delayed(task)(ARG) for t in range(4))
  async def run(x): task(x) ;; async def main(): await asyncio.gather(*[run(ARG) for t in range(4)]) ;; asyncio.run(main())
  async def run(x): task(x) ;; async with asyncio.TaskGroup() as p: [p.create_task(run(ARG)) for t in range(4)]
  dask.compute(*[dask.delayed(task)(ARG) for t in range(4)])
  dask.delayed(sum)([dask.delayed(task)(ARG) for t in range(4)]).compute()
  `

const process_pools = `
  with ProcessPoolExecutor(nThreads) as p: [p.submit(task, ARG) for t in range(4)]
  with ProcessPoolExecutor() as p: [p.submit(task, x=ARG) for t in range(4)]
  with ProcessPoolExecutor() as p: [p.submit(functools.partial(task, ARG)) for t in range(4)]
  with ProcessPoolExecutor() as p: p.map(task, [ARG for t in range(4)])
  multiprocessing.Pool().map(task, [ARG for t in range(4)])
  list(multiprocessing.Pool().imap_unordered(task, [ARG for t in range(4)]))
  multiprocessing.get_context("fork").Pool().starmap(task, [(ARG,) for t in range(4)])
  multiprocessing.Pool().map_async(task, [ARG for t in range(4)]).get()
  p = multiprocessing.Pool() ;; for t in range(4): p.apply_async(task, (ARG,)).get()
  p = multiprocessing.Pool() ;; for t in range(4): p.apply(task, (ARG,))
  for t in range(4): multiprocessing.Process(target=task, kwargs=dict(x=ARG)).start()
  joblib.Parallel(2)(joblib.delayed(task)(ARG) for t in range(4))
  `

// An argument that holds the generator GEN, and how the task gets it out.
const holders: [(Str, Str)] = [
  ("GEN", "x"),
  ("Box(GEN)", "x.rng"),
  ("[t, GEN]", "x[1]"),
  ("dict(box=Box(GEN))", "x['box'].rng"),
]

// The task draws on its last line, and the script draws from rng before and after seeding it again.
fn script(pool: Str, argument: Str, body: Str) -> Text {
  launch = pool.replace("ARG", argument).replace(" ;; ", "\n")
  "{prelude}\ndef task(x): {body}\n{launch}\nrng.random()\nrng.seed(2)\nrng.random()"
}

fn expect_verdicts(script: Str, wanted: Str) {
  found = annotated(script).lines().filter_map(line => line.cut_text("  # ").1).join("; ")
  expect (script, found) == (script, wanted)
}

test "a generator that threads share is unknown, however they reach it, until it's seeded again" {
  pool = each(thread_pools.lines())
  wanted = "unknown; unknown; repeatable"
  for body in ["rng.random()", "box.rng.random()", "rng.seed(1); rng.random()", "mystery(rng)"] {
    expect_verdicts(script(pool, "t", body), wanted)
  }

  for (holder, generator) in holders {
    expect_verdicts(script(pool, holder.replace("GEN", "rng"), "{generator}.random()"), wanted)
  }
}

test "a generator that a process inherits is unknown until the task seeds it" {
  pool = each(process_pools.lines())
  for generator in ["rng", "box.rng"] {
    for argument in ["t", "rng"] {
      expect_verdicts(
        script(pool, argument, "{generator}.random()"),
        "unknown; repeatable; repeatable",
      )
    }

    expect_verdicts(
      script(pool, "t", "{generator}.seed(x); {generator}.random(); {generator}.seed()"),
      "repeatable; repeatable; repeatable",
    )
  }
}

test "a generator that's made in a task, or for one task alone, is repeatable" {
  pool = each(thread_pools.lines() + process_pools.lines())
  wanted = "repeatable; repeatable; repeatable"
  expect_verdicts(script(pool, "t", "Random(x).random()"), wanted)
  expect_verdicts(
    script(pool, "t", "g = [Random(x + n) for n in range(3)]; g[0].random(); return g"),
    wanted,
  )
  for (holder, generator) in holders {
    expect_verdicts(
      script(pool, holder.replace("GEN", "Random(t)"), "{generator}.random()"),
      wanted,
    )
  }
}

test "a pool has threads or processes by what made it, whatever it's called" {
  body = "random.seed(x); random.random()"
  expect_verdicts(
    script(each(process_pools.lines()), "t", body),
    "repeatable; repeatable; repeatable",
  )
  expect_verdicts(script(each(thread_pools.lines()), "t", body), "unknown; repeatable; repeatable")
}

test "joblib's tasks are run as its settings say" {
  (pool, verdict) = each(
    ("jobs = [JOB] ;; joblib.Parallel(2, 'threading')(jobs)", "unknown"),
    ("joblib.Parallel(2, backend=mystery())(JOB)", "unknown"),
    ("with joblib.parallel_backend('threading'): joblib.Parallel()(JOB)", "unknown"),
    ("with joblib.parallel_config(prefer='threads'): joblib.Parallel(2)(JOB)", "unknown"),
    ("joblib.Parallel(2, backend='loky')(JOB)", "repeatable"),
    ("joblib.Parallel(prefer='threads')(JOB)", "repeatable"),
  )

  launch = pool.replace("JOB", "joblib.delayed(task)(t) for t in range(4)")
  expect_verdicts(
    script(launch, "", "random.seed(x); random.random()"),
    "{verdict}; repeatable; repeatable",
  )
}

test "a process gets its arguments as they were, and changes only its own copies" {
  pool = each(process_pools.lines())
  expect_verdicts(script(pool, "Random()", "x.random()"), "unrepeatable; repeatable; repeatable")
  expect_verdicts(
    script(pool, "box", "x.rng.random(); x.rng.seed(); x.rng = Random()"),
    "repeatable; repeatable; repeatable",
  )
}

test "an optional step shifts what a process draws from its copy" {
  source =
    "g = Random(1)\nif sys.argv[1]: g.random()\nPool().apply_async(lambda x: x.random(), [g])"
  expect findings_in(source) == ["shift 3"]
}

test "seeding a generator helps only once the threads that use it have finished" {
  (launch, has_finished) = each(
    ("job = threading.Thread(target=task, args=[1]) ;; job.start() ;; job.join()", true),
    ("job = threading.Thread(target=task, args=[1]) ;; job.start() ;; job.join(5)", false),
    ("job = ThreadPoolExecutor().submit(task, 1) ;; job.result()", true),
    ("ThreadPool().apply(task, [1])", true),
    ("job = ThreadPoolExecutor().submit(task, 1) ;; mystery() and job.result()", false),
    ("p = ThreadPoolExecutor() ;; p.map(task, range(4))", false),
    ("p = ThreadPoolExecutor() ;; p.map(task, range(4)) ;; p.shutdown()", true),
    ("p = ThreadPoolExecutor() ;; p.map(task, range(4)) ;; p.shutdown(wait=False)", false),
    ("p = ThreadPoolExecutor() ;; for r in p.map(task, range(4)): pass", true),
    ("p = ThreadPoolExecutor() ;; for r in p.map(task, range(4)): break", false),
    ("p = ThreadPoolExecutor() ;; p.map(task, range(4)) ;; with ThreadPoolExecutor(): pass", false),
    ("def f(): ;;  with ThreadPoolExecutor() as p: return p.map(task, range(4)) ;; f()", true),
    ("js = JOBS ;; for j in js: j.result()", true),
    ("js = JOBS ;; [j.result() for i, j in enumerate(js)]", true),
    ("js = JOBS ;; for j in as_completed(js): pass", true),
    ("js = \{ThreadPoolExecutor().submit(task, t): t for t in range(4)} ;; wait(js)", true),
    (
      "a = Pool().apply_async(task, [1]) ;; b = Pool().apply_async(task, [2]) ;; for j in (a, b): j.get()",
      true,
    ),
    ("js = JOBS ;; wait(js, timeout=1)", false),
    ("js = JOBS ;; js[0].result()", false),
    ("js = JOBS ;; for j in js[:2]: j.result()", false),
    ("js = JOBS ;; for j in js: mystery() and j.result()", false),
    ("js = JOBS ;; for j in js: js[0].result()", false),
    ("js = JOBS ;; js.pop() ;; for j in js: j.result()", false),
    (
      "js = [] ;; for t in range(4): ;;  j = Pool().apply_async(task, [t]) ;;  if t: js.append(j) ;; for j in js: j.get()",
      false,
    ),
    ("with ThreadPool() as p: p.map_async(task, range(4))", false),
    ("with ThreadPool() as p: p.map_async(task, range(4)).wait()", true),
    ("async def run(): task(1) ;; job = asyncio.create_task(run())", false),
    (
      "async def run(): task(1) ;; mystery().run_until_complete(asyncio.gather(run(), run()))",
      true,
    ),
    (
      "async def run(): task(1) ;; async def f(): asyncio.gather(run(), run()) ;; asyncio.run(f())",
      true,
    ),
    (
      "async def run(): task(1) ;; async def f(): asyncio.gather(run()) ;; mystery().run_until_complete(f())",
      false,
    ),
    (
      "async def run(): task(1) ;; for t in range(4): ;;  j = asyncio.create_task(run()) ;;  if t: await asyncio.gather(j)",
      false,
    ),
    ("job = dask.delayed(task)(1)", false),
    ("job = dask.delayed(pure=True)(task)(1) ;; job.compute(scheduler='threads')", true),
    ("a, b = dask.delayed(task)(1), dask.delayed(task)(2) ;; dask.compute(a)", false),
    ("a, b = dask.delayed(task)(1), dask.delayed(task)(2) ;; dask.compute([a], b)", true),
    ("for j in [dask.delayed(task)(t) for t in range(4)]: j.compute()", true),
    ("dask.compute([dask.delayed(abs)(dask.delayed(task)(t)) for t in range(4)])", true),
    ("class A: run = dask.delayed(lambda self: task(self)) ;; A().run().compute()", true),
    ("job = dask.delayed(task)(1) ;; for t in range(4): job.compute()", false),
    (
      "js = [dask.delayed(task)(t) for t in range(4)] ;; dask.compute(*js); dask.compute(js)",
      false,
    ),
  )

  generator = each("rng", "random")
  jobs = "[ThreadPoolExecutor().submit(task, t) for t in range(4)]"
  source = script(launch.replace("JOBS", jobs), "", "{generator}.random()")
    .replace("rng.seed(2)\nrng", "{generator}.seed(2)\n{generator}")
  expect annotated(source).ends_with(if has_finished { "# repeatable" } else { "# unknown" })
}

test "a lone thread shares a generator only if the script uses it meanwhile" {
  check(`
    import threading
    a, b = Random(1), Random(2)
    def first():
        a.random()  # repeatable
    def second():
        b.random()  # unknown
    one, two = threading.Thread(target=first), threading.Thread(target=second)
    one.start(); two.start()
    b.random()  # unknown
    one.join(); two.join()
    a.random()  # repeatable
    b.random()  # unknown
    `)
}

test "threads may all read a generator's state, but not spawn from it" {
  pool = each(thread_pools.lines())
  expect_verdicts(
    script(pool, "t", "copy.deepcopy(rng).random()"),
    "repeatable; repeatable; repeatable",
  )
  expect_verdicts(script(pool, "t", "rng.spawn(1)[0].random()"), "unknown; unknown; repeatable")
}

// The verdict on a task that draws from its argument, or from the generator in it.
fn handed(launch: Str) -> Text {
  start = "p = ThreadPoolExecutor() ;; gs = [Random(n) for n in range(4)]"
  source = script("{start} ;; {launch}", "", "(x.rng if isinstance(x, Box) else x).random()")
  annotated(source).lines().filter_map(line => line.cut_text("  # ").1)[0]
}

test handed {
  "p.map(task, gs)"                                        => "repeatable"
  "p.map(task, [Random(1), Random(2)])"                    => "repeatable"
  "p.map(task, np.random.default_rng(1).spawn(4))"         => "repeatable"
  "p.map(task, map(Random, range(4)))"                     => "repeatable"
  "p.map(task, [Box(g) for g in gs])"                      => "repeatable"
  "for g in gs: p.submit(task, g)"                         => "repeatable"
  "for t, g in zip(range(4), reversed(gs)): p.submit(task, Box(g))" => "repeatable"
  "for g in \{n: Random(n) for n in range(4)}.values(): p.submit(task, g)" => "repeatable"
  "hs = [] ;; for n in range(4): hs.append(Random(n)) ;; p.map(task, hs)" => "repeatable"
  "for n in range(4): p.map(task, [Random(n + k) for k in range(4)])" => "repeatable"
  "for n in range(4): p.submit(task, rng.spawn(1)[0])"     => "repeatable"
  "p.submit(task, Random(1)) ;; p.submit(task, Random(2))" => "repeatable"

  "p.submit(task, rng) ;; p.submit(task, box)"             => "unknown"
  "p.map(task, [rng, rng])"                                => "unknown"
  "p.map(task, gs * 2)"                                    => "unknown"
  "p.map(task, [g for g in gs for k in range(2)])"         => "unknown"
  "import itertools ;; p.map(task, itertools.cycle(gs))"   => "unknown"
  "gs.append(gs[0]) ;; p.map(task, gs)"                    => "unknown"
  "gs[1] = gs[0] ;; p.map(task, gs)"                       => "unknown"
  "gs += gs ;; p.map(task, gs)"                            => "unknown"
  "bs = [Box(Random(n)) for n in range(4)] ;; bs[1].rng = bs[0].rng ;; p.map(task, bs)" => "unknown"
  "for n in range(4): p.map(task, gs)"                     => "unknown"
  "for g in gs: p.submit(task, gs[0])"                     => "unknown"
  "for g in gs: ;;  for k in range(2): p.submit(task, g)"  => "unknown"
  "for n in range(8): p.submit(task, gs[n % 4])"           => "unknown"
  "for n in range(4): ;;  if n % 2 == 0: g = Random(n) ;;  p.submit(task, g)" => "unknown"
  "def same(): ;;  g = Random(1) ;;  while True: yield g ;; p.map(task, same())" => "unknown"
}

test "a seed or a generator that tasks pass through a common variable is unknown" {
  pool =
    each(thread_pools.lines() + process_pools.lines().filter(line => not line.contains("Process(")))
  for body in [
    "global n; n += 1; Random(n).random()",
    "Random(seeds.pop()).random()",
    "Random(next(counter)).random()",
    "global spare; spare = spare or Random(1); spare.random()",
  ] {
    start = "n, seeds, counter, spare = 0, [1, 2, 3, 4], iter(range(4)), None ;; "
    expect_verdicts(script("{start}{pool}", "t", body), "unknown; repeatable; repeatable")
  }
}

test "a task's own write can be overwritten by another thread, but not by another process" {
  for body in ["global g; g = Random(x); g.random()", "box.n = x; Random(box.n).random()"] {
    for pool in thread_pools.lines() {
      expect_verdicts(script(pool, "t", body), "unknown; repeatable; repeatable")
    }

    for pool in process_pools.lines() {
      expect_verdicts(script(pool, "t", body), "repeatable; repeatable; repeatable")
    }
  }
}

test "a thread reads the script's variables whenever it happens to run" {
  check(`
    from concurrent.futures import ThreadPoolExecutor
    results = []
    def run(seed):
        rng = Random(seed)
        results.append((rng, rng.random()))  # repeatable
    with ThreadPoolExecutor() as pool:
        for trial in range(4):
            rng = Random(trial)
            pool.submit(lambda: rng.random())  # unknown
            pool.submit(lambda: Random(trial).random())  # unknown
            pool.submit(lambda n=trial: Random(n).random())  # repeatable
            pool.submit(run, trial)
    random.seed(1)
    for result in results:
        random.random()  # unrepeatable
    Random(2).sample(range(9), len(results))  # repeatable
    Random(results[0][1]).random()  # unknown
    for n in Pool().imap_unordered(lambda n: n, range(4)):
        Random(n).random()  # unknown
    `)
}

test "a subclass of Thread runs in a thread" {
  start = "class W(threading.Thread): ;;  def __init__(self, x): super().__init__(); self.x = x ;;  def run(self): task(self.x)"
  launch = each(
    "ws = [W(ARG) for t in range(4)] ;; for w in ws: w.start() ;; for w in ws: w.join()",
    "t = 1; a, b = W(ARG), W(ARG) ;; a.start(); b.start(); a.join(); b.join()",
  )

  expect_verdicts(
    script("{start} ;; {launch}", "rng", "x.random()"),
    "unknown; unknown; repeatable",
  )
  expect_verdicts(
    script("{start} ;; {launch}", "Random(t)", "x.random()"),
    "repeatable; repeatable; repeatable",
  )
}

test "a function that a library runs in a worker is doubted, though its arguments aren't followed" {
  (launch, wanted) = each(
    ("threading.Timer(1, task).start()", "unknown; unknown; unknown"),
    ("import asyncio; asyncio.to_thread(task)", "unknown; unknown; unknown"),
    ("mystery().run_in_executor(None, task)", "unknown; unknown; unknown"),
    ("class W(threading.Thread): pass ;; W(target=task).start()", "unknown; unknown; unknown"),
    ("multiprocessing.Pool().apply(task)", "unknown; repeatable; repeatable"),
    ("multiprocessing.get_context().Process(target=task)", "unknown; repeatable; repeatable"),
    ("import timeit; timeit.Timer(task)", "repeatable; repeatable; repeatable"),
  )

  expect_verdicts(script(launch, "", "rng.random()"), wanted)
}

test "a pool's copy is unknown if the script may change the original before it's made" {
  (launch, wanted) = each(
    ("for t in range(4): p.submit(task, rng); rng.seed(t)", "unknown"),
    ("for t in range(4): p.submit(task, rng).result(); rng.seed(t)", "repeatable"),
    ("for t in range(4): g = Random(t); p.submit(task, g); g.seed(1)", "unknown"),
    ("for t in range(4): g = Random(t); g.seed(t); p.submit(task, g)", "repeatable"),
    ("for t, g in enumerate(gs): g.seed(t); p.submit(task, g)", "repeatable"),
    (
      "for t in range(4): g = Random(t); [p.submit(task, g) for k in range(2)]; g.seed(1)",
      "unknown",
    ),
    ("for g in gs: p.submit(task, g) ;;  for g in gs: g.seed(1)", "unknown"),
    (
      "for t in range(4): multiprocessing.Process(target=task, args=[rng]).start(); rng.seed(t)",
      "repeatable",
    ),
  )

  start = "gs = [Random(n) for n in range(4)] ;; with ProcessPoolExecutor() as p: ;;  "
  expect_verdicts(script("{start}{launch}", "", "x.random()"), "{wanted}; repeatable; repeatable")
}

fn is_reported(script: Str) -> (Text, Bool) {
  (script, findings_in(script).any(found => found.starts_with("repeated_seed")))
}

// Each line calls task with a copy of ARG for four values of t.
const copiers = `
  for t in range(4): task(copy.deepcopy(ARG))
  for x in [copy.deepcopy(ARG) for t in range(4)]: task(x)
  with ThreadPoolExecutor() as p: p.map(lambda t: task(copy.deepcopy(ARG)), range(4))
  with ProcessPoolExecutor() as p: [p.submit(task, copy.deepcopy(ARG)) for t in range(4)]
  `

test "turns repeat just when each draws from a copy of one generator in one state" {
  pool = each(process_pools.lines() + copiers.lines())

  // To seed one of a list of copies may be to seed the next one, for all that can be told.
  is_listed = pool.starts_with("for x in [")
  for (holder, generator) in holders {
    for (source, body, is_repeat) in [
      ("rng", "G.random()", true),
      ("rng", "G.random(); G.seed(5 if mystery() else 6)", not is_listed),
      ("rng", "G.seed(mystery()); G.random()", false),
      ("rng", "mystery() and G.seed(mystery()); G.random()", false),
      ("rng", "pass", false),
      ("Random(t)", "G.random()", false),
      ("[rng, Random(2), Random(3), Random(4)][t]", "G.random()", false),
    ] {
      code = script(pool, holder.replace("GEN", source), body.replace("G", generator))
      expect is_reported(code) == (code, is_repeat)
    }
  }
}

// Each line calls task once with each item of the list xs. The first two make no further copies.
const list_readers = `
  for x in xs: task(x)
  with ThreadPoolExecutor() as p: p.map(task, xs)
  multiprocessing.Pool().map(task, xs)
  multiprocessing.Pool().map(task, xs, chunksize=mystery())
  multiprocessing.Pool().starmap(task, zip(xs), 4)
  for x in xs: multiprocessing.Process(target=task, args=[x]).start()
  ProcessPoolExecutor().submit(lambda ys: [task(y) for y in ys], xs)
  multiprocessing.Pool().map(functools.partial(lambda ys, t: task(ys[t]), xs), range(4))
  multiprocessing.Pool().map(lambda x: ProcessPoolExecutor().submit(task, x), xs)
  for n in range(2): xs = multiprocessing.Pool().map(lambda x: (task(x), x)[1], xs)
  multiprocessing.Pool().map(task, xs) ;; multiprocessing.Pool().map(task, xs)
  `

// Each report of repeating turns, as the call that's blamed and the loop that's named.
fn repeats_in(script: Str) -> List<Text> {
  Report.of(traced(script)).findings.filter(found => found.kind is :repeated_seed).map(found => {
    parts = found.message.split('`').list()
    "{parts[1]} in {parts[3]}"
  })
}

test "copies that wait in a list are reported alike, whoever draws from them" {
  reader = each(list_readers.lines() + process_pools.lines())
  (holder, generator) = each(holders)
  for (filling, body, is_repeat) in [
    ("xs = [ITEM for t in range(4)]", "G.random()", true),
    ("xs = [] ;; for t in range(4): xs.append(ITEM)", "mystery(G)", true),
    ("xs = [ITEM for t in range(4)]", "pass", false),
    ("xs = [ITEM for t in range(4)]", "mystery() and G.seed(mystery()); G.random()", false),
    ("xs = [] ;; for t in range(4): x = ITEM; G.seed(t); xs.append(x)", "G.random()", false),
    ("xs = [ITEM for t in range(4)] ;; x = xs[0]; G.seed(2)", "G.random()", false),
    ("xs = [] ;; for t in range(4): xs.append(ITEM); rng.random()", "G.random()", false),
    ("xs = [] ;; for t in range(4): rng.seed(t); xs.append(ITEM)", "G.random()", false),
  ] {
    start = filling.replace("G", generator).replace("ITEM", holder.replace("GEN", "copy.copy(rng)"))
    code = script("{start} ;; {reader}", "xs[t]", body.replace("G", generator))
    wanted: List<Text> = if is_repeat { ["copy.copy(rng) in for t in range(4)"] } else { [] }
    expect (code, repeats_in(code)) == (code, wanted)
  }
}

// What's reported if these statements follow the making of four copies.
fn after_copying(launch: Str) -> Text {
  start = "p = multiprocessing.Pool() ;; xs = [copy.copy(rng) for n in range(4)]"
  repeats_in(script("{start} ;; {launch}", "", "x.random()")).join("; ")
}

const copying = "copy.copy(rng) in for n in range(4)"

test after_copying {
  "for x in xs: p.apply_async(x.random)"            => copying
  "p.map(lambda x: (x.advance(9), task(x)), xs)"    => copying
  "p.map(task, xs) ;; xs[0].seed(2)"                => copying
  "p.map(task, p.map(lambda x: x, [rng] * 4))"      => "p.map(lambda x: x, [rng] * 4) in p.map(lambda x: x, [rng] * 4)"
  "for t in range(4): p.apply_async(task, [xs[0]])" => "p.apply_async(task, [xs[0]]) in for t in range(4)"
  "for trial in range(2): p.map(task, xs)"          => "{copying}; p.map(task, xs) in for trial in range(2)"
}

test "copies aren't reported if their trials get different numbers" {
  launch = each(
    "p.map(task, xs + [Random(2)])",
    "p.map(task, [xs[0]] * 4, chunksize=4)",
    "p.map_async(task, xs) ;; xs[0].seed(2)",
    "p.starmap(lambda t, x: (x.advance(t), task(x)), enumerate(xs))",
    "p.starmap(lambda t, x: (x.advance(t), task(x)), enumerate(p.map(lambda x: x, [rng] * 4)))",
    "for t, x in enumerate(xs): x.advance(t) ;; p.map(task, xs)",
    "for t, x in enumerate(xs): x.advance(t); task(x)",
    "xs = [np.random.PCG64(1) for n in range(4)] ;; for t, x in enumerate(xs): x.advance(t); task(x)",
    "xs = [] ;; for t in range(4): x = copy.copy(rng); t and task(x); xs.append(x) ;; p.map(task, xs)",
    "xs = [copy.copy(Random(t)) for t in range(4)] ;; p.map(task, xs)",
    "xs = [copy.deepcopy([rng, Random(2)])[t] for t in range(2)] ;; p.map(task, xs)",
    "class B(Box): __setstate__ = mystery ;; p.map(lambda b: task(b.rng), [B(x) for x in xs])",
  )

  expect (launch, after_copying(launch)) == (launch, "")
}

test "tasks that aren't given copies don't repeat" {
  pool =
    each(thread_pools.lines() + ["joblib.Parallel()(joblib.delayed(task)(ARG) for t in range(4))"])
  code = script(pool, "rng", "x.random()")
  expect is_reported(code) == (code, false)
}

test "threads share a generator even if the code that draws from it isn't a plain function" {
  (launch, wanted) = each(
    ("Pool().map(mystery, [rng] * 4)", "unknown; unknown; repeatable"),
    (
      "class Run: __call__ = lambda self, t: rng.random() ;; Pool().map(Run(), range(4))",
      "unknown; unknown; repeatable",
    ),
    ("threading.Timer(1, task, [box]).start()", "unknown; unknown"),
  )

  expect_verdicts(script(launch, "", "pass"), wanted)
}

test "a thread that never returns shares its generators too" {
  check(`
    import threading
    rng = Random(1)
    random.seed(1)
    def work():
        while True:
            rng.random()  # unknown
            random.random()  # unknown
    threading.Thread(target=work, daemon=True).start()
    rng.random()  # unknown
    random.random()  # unknown
    `)
}

test "a thread's own generator is unknown if a race decides how often it's drawn from" {
  check(`
    import threading
    stop = mystery()
    def work(rng):
        rng.random()  # repeatable
        while not stop:
            rng.random()  # unknown
        rng.random()  # unknown
    threading.Thread(target=work, args=[Random(1)]).start()
    stop = True
    `)
}

// The label of each finding about one seed on every turn.
fn same_seed_labels(script: Str) -> Text {
  findings = Report.of(traced(script)).findings
  findings
    .filter(found => found.message.contains("uses the same seed"))
    .map(found => found.kind.label)
    .join("; ")
}

test "one seed surely repeats unless threads share the generator that gets it" {
  (pools, if_shared) = each((thread_pools, "can't tell"), (process_pools, "same seed in a loop"))
  pool = each(pools.lines())
  for (body, wanted) in [
    ("random.seed(1); random.random()", if_shared),
    ("np.random.seed(1); mystery()", if_shared),
    ("torch.manual_seed(1); torch.rand(1)", if_shared),
    ("gs[0].seed(1); gs[0].random()", if_shared),
    ("env.seed(1); env.step()", if_shared),
    ("random.seed(x); random.random()", ""),
    ("Random(1).random()", "same seed in a loop"),
    ("gs[x].seed(1); gs[x].random()", if_shared),
    ("gs[x % 2].seed(1); gs[x % 2].random()", if_shared),
    ("mystery().seed(1)", if_shared),
    ("mystery(random_state=1)", "same seed in a loop"),
  ] {
    code = script("env, gs = mystery(), [Random(n) for n in range(4)] ;; {pool}", "t", body)
    expect (code, same_seed_labels(code)) == (code, wanted)
  }
}

// What's said of a task that gives the shared generator one seed, if it's run like this.
fn reseeded(launch: Str) -> Text {
  start = "p, ps = ThreadPoolExecutor(1), ProcessPoolExecutor()"
  same_seed_labels(script("{start} ;; {launch}", "", "random.seed(1); random.random()"))
}

test reseeded {
  "for t in range(4): p.submit(task, t).result()"                                   => "can't tell"
  "p.submit(lambda: [task(t) for t in range(4)])"                                   => "can't tell"
  "ps.map(lambda t: p.submit(task, t), range(4))"                                   => "can't tell"
  "p.submit(lambda: joblib.Parallel(1)(joblib.delayed(task)(t) for t in range(4)))" => "can't tell"
  "for t in range(4): task(t); p.submit(random.random)"                             => "can't tell"

  "p.map(lambda t: ps.submit(task, t), range(4))"                                   => "same seed in a loop"
  "joblib.Parallel(1)(joblib.delayed(task)(t) for t in range(4))"                   => "same seed in a loop"
  "for t in range(4): task(t); p.submit(random.random).result()"                    => "same seed in a loop"
  "for t in range(4): task(t); p.submit(np.random.rand)"                            => "same seed in a loop"
  "env = mystery() ;; p.submit(lambda: [env.seed(1) for t in range(4)])"            => "can't tell"
}

test "a task that has its own seed or generator isn't taken for the others, however it's started" {
  launch = each(
    "for w in ws: w.start()",
    "for t in range(4): ws[t].start()",
    "for w in ws: threading.Thread(target=w.run).start()",
    "for w in ws: ThreadPoolExecutor().submit(w.run)",
    "for w in ws: w.run()",
  )

  (body, wanted) = each(
    ("Random(x.n).random()", ""),
    ("random.seed(x.n)", ""),
    ("Random(1).random()", "same seed in a loop"),
    (
      "x.env.seed(1)",
      if launch.ends_with("w.run()") { "same seed in a loop" } else { "can't tell" },
    ),
  )

  start = """
    class W(threading.Thread):
        def __init__(self, n): super().__init__(); self.n, self.env = n, mystery()
        def run(self): task(self)
    ws = [W(n) for n in range(4)]
    """
  expect same_seed_labels(script("{start}\n{launch}", "", body)) == wanted
}

// Each line calls task with the items of each tuple in ROWS.
const spreaders = `
  multiprocessing.Pool().starmap(task, ROWS)
  multiprocessing.Pool().starmap_async(task, ROWS).get()
  multiprocessing.Pool().map(lambda row: task(*row), ROWS)
  for row in ROWS: ProcessPoolExecutor().submit(task, *row)
  for row in ROWS: multiprocessing.Pool().apply_async(task, row)
  for row in ROWS: multiprocessing.Process(target=task, args=row).start()
  for row in ROWS: task(*row)
  ThreadPool().starmap(task, ROWS)
  `

fn spreading(spreader: Str, rows: Str, body: Str) -> Text {
  task = "def task(first, second, third=0): {body}"
  "{prelude}\ngiven = int(sys.argv[1])\n{task}\n{spreader.replace("ROWS", rows)}"
}

test "a tuple's items are told apart when they're spread over a task's parameters" {
  spreader = each(spreaders.lines())
  for (rows, is_repeat) in [
    ("[(42, trial) for trial in range(4)]", true),
    ("[[42, trial, time.time()] for trial in range(4)]", true),
    ("[(42, 0), (42, 1)]", true),
    ("[(given, trial) for trial in range(4)]", true),
    ("[(given + trial, 42) for trial in range(4)]", false),
    ("[(trial, 42) for trial in range(4)]", false),
    ("[(42, 0), (43, 0)]", false),
    ("[(42, 0), (43, 0, 42)]", false),
    ("[(*[trial], 42) for trial in range(4)]", false),
    ("[(42, 0) if trial else (43, 0) for trial in range(4)]", false),
  ] {
    code = spreading(spreader, rows, "Random(first).random()")
    wanted: List<Text> = if is_repeat { ["repeated_seed"] } else { [] }
    expect (code, findings_in(code).map(found => Text(found.cut(' ').0))) == (code, wanted)
  }
}

test "a listed copy is reported whatever else its tuple holds" {
  other = each("t", "dict(n=t)", "mystery()", "Random(t)", "Box(Random(t))")
  rows = "[(copy.copy(rng), {other}) for t in range(4)]"
  code = spreading(each(spreaders.lines()), rows, "first.random()")
  expect (code, repeats_in(code)) == (code, ["copy.copy(rng) in for t in range(4)"])
}

// A variable's first value, what's stored in it later, and a test of it.
const changing_flags: [(Str, Str, Str)] = [
  ("False", "flag = True", "flag"),
  ("False", "flag = True; flag = False", "not flag"),
  ("int(sys.argv[1])", "flag = 1", "flag"),
  ("None", "flag = 1", "flag is None"),
  ("box", "flag = None", "flag is None"),
  ("Box(False)", "flag.rng = True", "flag.rng"),
  ("[]", "flag.append(1)", "len(flag) == 0"),
  ("[1]", "flag.append(2)", "flag[-1] == 1"),
]

test "a draw that a race decides on is unknown, and so are the later ones, whoever makes them" {
  (first, change, test) = each(changing_flags)
  (reader, writer) = each(
    ("threading.Thread(target=read).start()", "write()"),
    ("threading.Thread(target=write).start()", "read()"),
    ("ThreadPoolExecutor().submit(read)", "ThreadPoolExecutor().submit(write)"),
  )

  keyword = each("if", "while")
  source = """
    {prelude}
    flag = {first}
    def write(): global flag; {change}
    def read():
        g = Random(2)
        g.random()
        {keyword} {test}: g.random()
        g.random()
    {reader}
    {writer}
    """
  expect_verdicts(source, "repeatable; unknown; unknown")
}

test "a constant that's replaced while a thread runs isn't a fixed seed" {
  check(`
    import threading
    seed, steady, seeds = 1, 1, []
    def work():
        Random(seed).random()  # unknown
        Random(steady).random()  # repeatable
        for n in seeds:
            Random(n).random()  # unknown
    threading.Thread(target=work).start()
    seed = 2
    seeds.append(3)
    `)
}

test "the order in which tasks finish decides which draws happen, and which task gets their numbers" {
  check(`
    from concurrent.futures import ThreadPoolExecutor, as_completed
    a, b = Random(1), Random(2)
    for job in as_completed([ThreadPoolExecutor().submit(print, n) for n in range(4)]):
        a.random()  # unrepeatable
        if job.result():
            b.random()  # unknown
        b.random()  # unknown
    c = Random(3)
    c.sample(range(9), len(list(as_completed([ThreadPoolExecutor().submit(print, 1)]))))  # repeatable
    `)
}

test "a draw that's made until a task has finished is unknown" {
  (job, is_running) = each(
    ("ThreadPoolExecutor().submit(task, 1)", "not job.done()"),
    ("multiprocessing.Pool().apply_async(task, [1])", "not job.ready()"),
    ("threading.Thread(target=task, args=[1]) ;; job.start()", "job.is_alive()"),
    ("ThreadPoolExecutor().submit(time.sleep, 1)", "not job.done()"),
    ("mystery().submit(model.fit)", "not job.done()"),
  )

  launch = "job = {job} ;; while {is_running}: rng.random()"
  expect_verdicts(script(launch, "", "pass"), "unknown; unknown; repeatable")
}

test "a seed that's replaced while the trials run isn't the same on every turn" {
  launch = "level = 1 ;; for t in range(4): ThreadPoolExecutor().submit(task, t) ;; level = 2"
  expect same_seed_labels(script(launch, "", "Random(level).random()")) == ""
}

test "one seed surely repeats in threads that are each handed a generator of their own" {
  code = script(each(thread_pools.lines()), "Random(t)", "x.seed(1); x.random()")
  expect (code, same_seed_labels(code)) == (code, "same seed in a loop")
}

test "a function that sets up each worker process doesn't seed the script's generators" {
  maker = each(
    "multiprocessing.Pool(4, start)",
    "multiprocessing.Pool(initializer=np.random.seed)",
    "concurrent.futures.ProcessPoolExecutor(initializer=start)",
    "torch.utils.data.DataLoader(data, num_workers=4, worker_init_fn=start)",
  )

  check("""
    import multiprocessing, concurrent.futures
    def start(*worker): np.random.seed()
    np.random.seed(1)
    {maker}
    np.random.rand()  # repeatable
    """)
}

test "only the standard library's queues are in a race, and only if the script starts workers" {
  (maker, other, verdict) = each(
    ("queue.Queue()", "threading.Thread(target=mystery).start()", "unknown"),
    ("multiprocessing.Manager().Queue()", "multiprocessing.Pool().map(abs, [1])", "unknown"),
    ("asyncio.Queue()", "asyncio.to_thread(mystery)", "unknown"),
    ("queue.Queue()", "psutil.Process(os.getpid()); mystery().submit('yes')", "repeatable"),
    ("mystery()", "threading.Thread(target=mystery).start()", "repeatable"),
  )

  check("""
    import asyncio, multiprocessing, psutil, queue, threading
    rng, q = Random(1), {maker}
    if q is not None: q.put(rng.random())  # repeatable
    try: q.get_nowait()
    except queue.Empty: pass
    rng.random()  # repeatable
    while not q.empty(): rng.random()  # {verdict}
    {other}
    """)
}

test "threads are never said to repeat by way of an object that can't be traced" {
  pool = each(thread_pools.lines())
  for (owner, verb) in [
    ("envs[x % 2]", "may share"),
    ("envs[x]", "may share"),
    ("mystery()", "may share"),
    ("env", "share"),
  ] {
    code = script("env = mystery() ;; envs = [env, mystery()] ;; {pool}", "t", "{owner}.seed(1)")
    found = Report.of(traced(code)).findings
    expect (code, found.map(finding => finding.kind.label)) == (code, ["can't tell"])
    expect found[0].message.contains("threads {verb} this generator")
  }
}

test "dask's tasks that share a generator can't be vouched for" {
  check(`
    import dask
    rng = Random(1)
    @dask.delayed
    def run(trial): return rng.random()  # unknown
    dask.compute(*[run(t) for t in range(8)])
    `)
}

test "a coroutine that a library gets hold of is a plain call, unless it may become a task" {
  (launch, verdict) = each(
    ("mystery(run)", "repeatable"),
    ("mystery().run(run())", "repeatable"),
    ("mystery([run()])", "repeatable"),
    ("async def main(): await mystery(run()) ;; asyncio.run(main())", "repeatable"),
    ("await asyncio.gather(*mystery([run() for t in range(4)]))", "unknown"),
    (
      "async def main(): await asyncio.gather(lab.run(run()), lab.run(run())) ;; asyncio.run(main())",
      "unknown",
    ),
    ("for t in range(4): ThreadPoolExecutor().submit(asyncio.run, run())", "unknown"),
  )

  code = script("async def run(): task(1) ;; {launch}", "", "rng.random()")
  expect (code, annotated(code).contains("task(x): rng.random()  # {verdict}\n")) == (code, true)
}

test "threads that read their generator from the loop's variable may get the same one" {
  (closure, wanted) =
    each(("lambda: task(g)", "can't tell"), ("lambda g=g: task(g)", "same seed in a loop"))
  launch = "for g in [Random(t) for t in range(4)]: ThreadPoolExecutor().submit({closure})"
  expect same_seed_labels(script(launch, "", "x.seed(1); x.random()")) == wanted
}
