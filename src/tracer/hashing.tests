import ../helpers { annotated }

const prelude = `
  import collections, copy, itertools, math
  random.seed(1); words = input().split(); b = {w: 1 for w in words}
  class Agent: name = "a"
  agents = [Agent() for w in words]
  `

// The verdicts on the last line, with the hash seed fixed. Statements are separated by " ;; ".
fn verdict(code: Str) -> Text {
  script = annotated("{prelude}\n{code.replace(" ;; ", "\n")}", is_hash_seed_fixed: true)
  lines = script.lines().map(line => Text(line))
  lines[lines.size - 1].cut_text("  # ").1 else "no draw"
}

// Tries each line of `codes`, followed by `last`.
fn expect_each(wanted: Str, last: Str, codes: Str) {
  found = codes.lines().map(code => (code, verdict("{code} ;; {last}")))
  expect found.filter(((_, given)) => given != wanted) == []
}

// Each line leaves a value in x.
const steady_values = `
  x = "a"
  x = b"a"
  x = 1.5
  x = "a" * 300
  x = sys.argv[1]
  x = words[0].lower()
  x = open("a").read().strip()
  x = os.environ.get("A", "a")
  x = f"{words[0]}-{random.random()}"
  x = ("a", 1, (words[0], 2.5))
  x = tuple(words)
  x = frozenset(words)
  x = math.pi
  x = agents[0].name
  x = sum([words, words], [])[0]
  `

const addressed_values = `
  x = None
  x = ...
  x = Agent()
  x = object()
  x = str
  x = float("NaN")
  x = np.nan
  x = os.environ.get("A")
  x = "a" if input() else None
  x = ("a", (1, None))
  x = ("a", Agent)
  x = ("a", lambda: 1)
  x = ("a", Random(1))
  x = ("a", agents.append)
  x = frozenset(["a", None])
  x = hash(Agent())
  x = next(iter(sum([agents], [])))
  x = tuple(dict.fromkeys(agents))
  `

test "the hash of strings and numbers is as steady as they are" {
  expect_each("repeatable", "Random(hash(x)).random()", steady_values)
  expect_each("unknown", "Random(hash(x)).random()", "x = mystery()\nx = os.listdir()[0]")
  expect_each("unrepeatable", "Random(hash(x)).random()", `x = ("a", str(time.time()))`)
}

test "a hash that may come from an address is unknown" {
  expect_each("unknown", "Random(hash(x)).random()", addressed_values)
}

const pick = "random.choice(list(s))"

// Each line makes a set s that has x in it.
const set_makers = `
  s = {"a", x}
  s = frozenset((w, x) for w in words)
  s = set(words) ;; s.add(x)
  s = set(words) ;; s |= {x}
  s = b.keys() ^ [x]
  s = {"a": x}.items() | set(words)
  s = dict.fromkeys([x]).keys() | words
  s = {x, "a"} - {1}
  s = mystery().union([x])
  s = set.intersection(*[{x, w} for w in words])
  def g(): yield x ;; s = set(words).union(g())
  d = collections.defaultdict(set) ;; d["a"].add(x) ;; s = copy.deepcopy(d["a"])
  `

test "a set is stable just if no member is hashed by its address" {
  last = "{each(set_makers.lines())} ;; {pick}"
  expect_each("repeatable", last, "{steady_values}\nx = mystery()")
  expect_each("unrepeatable", last, addressed_values)
}

test "a NamedTuple and a frozen dataclass are as stable as their fields" {
  class = each(
    "from typing import NamedTuple ;; class P(NamedTuple):",
    "from dataclasses import dataclass ;; @dataclass(frozen=True) ;; class P:",
    "import dataclasses ;; @dataclasses.dataclass(unsafe_hash=True) ;; class P:",
  )
  record = "{class} ;;  a: str ;;  b: str = None"
  expect verdict("{record} ;; s = \{P(w, (w, 1)) for w in words} ;; {pick}") == "repeatable"
  expect_each(
    "unrepeatable",
    "list(s)[int(random.random() * 2)]",
    `
      s = {P(w) for w in words}
      s = {P(w, Agent()) for w in words}
      s = {P(w, time.time()) for w in words}
       def __hash__(self): return id(self) ;; s = {P(w, w) for w in words}
      `.lines()
      .map(code => "{record} ;; {code}")
      .join("\n"),
  )
}

test "a dataclass that isn't compared by its fields is hashed by its address" {
  class = "import dataclasses ;; @dataclasses.dataclass(frozen=True, eq=False) ;; class P: a: str"
  expect verdict("{class} ;; s = \{P(w) for w in words} ;; {pick}") == "unrepeatable"
}

test "only a set's own members count" {
  expect_each("repeatable", pick, `
    s = set(words) - {None}
    s = set(words) ;; s -= set(agents)
    s = set(words).difference(agents)
    s = {w: Agent() for w in words}.keys() | words
    s = set(words).intersection({w: Agent() for w in words})
    s = {w for w in ["a", "b", None] if w is not None}
    s = {agent.name for agent in agents if agent not in agents[:2]}
    `)
}

test "a member that's new in each run moves the others" {
  expect verdict(`s = {"a", "b", str(time.time())} ;; list(s)[int(random.random() * 3)]`)
    == "unrepeatable"
}

test "a seed may be made from a stable set's items" {
  draw = each(
    "for x in s: Random(str(x)).random()",
    "for n, x in enumerate(s): Random(n).random()",
    "Random(str(s)).random()",
    "Random(str(s.pop())).random()",
  )
  expect_each("repeatable", draw, "s = set(words)\ns = \{1, 2}")
  expect verdict("s = set(agents) ;; {draw}") != "repeatable"
}

test "a set that's filled in an unstable order is unstable, unless that's sorted first" {
  fillings = `
    s = set(xs)
    s = {x.lower() for x in xs}
    s = frozenset([*xs, "a"])
    s = set() ;; for x in xs: s.add(x)
    s = set() ;; for x in xs: s = s | {x}
    s = set(words) ;; for x in xs: s ^= {x}
    s = set(words) ;; for x in xs: set.add(s, x)
    s = set(words) ;; set.update(s, xs)
    s = set(words) ;; list(map(s.add, xs))
    s = set(words) & set(xs)
    s = set(words) ;; s.intersection_update(xs)
    s = set(words) ;; s.difference_update(xs[:3])
    s = set(xs) - set(words)
    s = b.keys() | xs
    s = set().union(*[open(x) for x in xs])
    `
  source = each("os.listdir()", "[agent.name for agent in set(agents)]")
  expect_each(
    "unrepeatable",
    pick,
    fillings.lines().map(code => "xs = {source} ;; {code}").join("\n"),
  )
  expect_each(
    "repeatable",
    pick,
    fillings.lines().map(code => "xs = sorted({source}) ;; {code}").join("\n"),
  )
}

test "the order of what's taken out of a set doesn't matter" {
  expect_each("repeatable", pick, `
    s = set(words) - set(os.listdir())
    s = set(words) ;; s.difference_update(os.listdir())
    s = set(words) ;; for x in os.listdir(): s.discard(x)
    `)
}

test "a set that threads fill is unstable" {
  start = "import concurrent.futures, threading ;; pool = concurrent.futures.ThreadPoolExecutor() ;; s = set()"
  filling = each(
    "list(pool.map(lambda w: s.add(w), words))",
    "list(pool.map(s.add, words))",
    "with pool: [pool.submit(s.update, [w]) for w in words]",
    "with pool: [pool.submit(str, w).add_done_callback(s.add) for w in words]",
    "ts = [threading.Thread(target=s.add, args=[w]) for w in words] ;; for t in ts: t.start() ;; for t in ts: t.join()",
  )
  expect verdict("{start} ;; {filling} ;; {pick}") == "unrepeatable"
  expect verdict("{start} ;; {filling} ;; s = sorted(s) ;; {pick}") == "repeatable"
  expect verdict("{start} ;; s.update(pool.map(lambda w: w, words)) ;; {pick}") == "repeatable"
}

test "a set of numbers that's stable with any hash seed is stable with a fixed one" {
  expect_each("repeatable", pick, `
    s = set(range(9)) ;; s.intersection_update(map(len, os.listdir()))
    s = {1} ;; import concurrent.futures as f ;; list(f.ThreadPoolExecutor().map(lambda n: s.add(n), range(9)))
    `)
}

test "a set doesn't hide the listing that its numbers are dealt out to" {
  dealing = "list(zip(os.listdir(), set([random.random() for w in words])))"
  expect verdict(dealing) == "unrepeatable"
  expect verdict(dealing.replace("os.listdir()", "sorted(os.listdir())")) == "repeatable"
}
