import ./helpers { annotated, check, findings_in }

test "a draw is repeatable once its generator is seeded" {
  check(`
    random.random()  # unrepeatable
    random.seed(42)
    random.random()  # repeatable
    random.seed()
    random.random()  # unrepeatable
    `)
}

test "seeding one generator never vouches for another" {
  check(`
    random.seed(1)
    np.random.rand()  # unrepeatable
    torch.randn(3)  # unrepeatable
    np.random.seed(1)
    np.random.default_rng().normal()  # unrepeatable
    a = Random()
    b = Random()
    a.seed(1)
    a.random()  # repeatable
    b.random()  # unrepeatable
    torch.cuda.manual_seed(1)
    torch.randn(3)  # unrepeatable
    `)
}

test "a generator is followed through other names" {
  check(`
    from numpy import random as npr
    from numpy.random import Generator, PCG64
    npr.seed(seed=3)
    np.random.rand()  # repeatable
    rng = Generator(PCG64(5))
    draw = rng.normal
    draw()  # repeatable
    `)
}

test "a seed is as good as what it's made from" {
  check(`
    Random(7 * 6 + int("1")).random()  # repeatable
    Random(int(time.time()) % 100).random()  # unrepeatable
    Random(f"run {os.getpid()}").random()  # unrepeatable
    Random(mystery()).random()  # unknown
    seed = Random(1).randint(0, 9)  # repeatable
    Random(seed).random()  # repeatable
    seed = random.randint(0, 9)  # unrepeatable
    Random(seed).random()  # unrepeatable
    `)
}

test "a generator has to be seeded on every path" {
  check(`
    if mystery():
        random.seed(1)
        np.random.seed(1)
    else:
        np.random.seed(2)
    random.random()  # unrepeatable
    np.random.rand()  # repeatable
    mystery() and torch.manual_seed(1)
    torch.rand(1)  # unrepeatable
    `)
}

test "a path that the code rules out, or that ends the script, doesn't count" {
  check(`
    seed = 3
    if __name__ == "__main__" and seed is not None:
        random.seed(seed)
    random.random()  # repeatable
    if mystery():
        np.random.seed(1)
    elif mystery():
        sys.exit(1)
    else:
        raise ValueError()
    np.random.rand()  # repeatable
    `)
}

test "a test for None is remembered" {
  check(`
    FIXED = True
    seed = 1 if FIXED else None
    Random(seed).random()  # unrepeatable
    Random(seed or 5).random()  # repeatable
    if seed is None:
        seed = 2
    Random(seed).random()  # repeatable
    `)
}

test "seeding one of two generators vouches for neither" {
  check(`
    a = Random()
    b = Random()
    (a if mystery() else b).seed(1)
    a.random()  # unrepeatable
    b.random()  # unrepeatable
    (Random(1) if mystery() else Random(2)).random()  # repeatable
    `)
}

test "the clock spoils what it chooses" {
  check(`
    Random(1 if time.time() > 5 else 2).random()  # unrepeatable
    random.seed(1)
    if time.time() > 5:
        random.seed(2)
    random.random()  # unrepeatable
    np.random.seed(1)
    if time.time() > 5 or mystery():
        np.random.rand()  # unrepeatable
    np.random.rand()  # unrepeatable
    `)
}

test "generators and seeds are told apart in tuples and dicts" {
  check(`
    good, bad = Random(1), Random()
    good.random()  # repeatable
    bad.random()  # unrepeatable
    config = {"seed": 1, "stamp": time.time()}
    Random(config["seed"]).random()  # repeatable
    Random(config["stamp"]).random()  # unrepeatable
    Random({**config, "stamp": 2}["stamp"]).random()  # repeatable
    Random(config[mystery()]).random()  # unrepeatable
    np.random.default_rng([1, config["stamp"]]).random()  # unrepeatable
    first, *rest = [good] + [bad]
    rest[-1].random()  # unrepeatable
    `)
}

test "a change to a collection is seen through its other names" {
  check(`
    seeds = [1, 2]
    alias = seeds
    alias[-1] = time.time()
    Random(seeds[1]).random()  # unrepeatable
    more = []
    alias = more
    alias += [time.time()]
    Random(more[0]).random()  # unrepeatable
    `)
}

test "generators are followed through the built-in functions and methods" {
  check(`
    rngs = []
    rngs.append(Random(1))
    list(reversed(rngs))[0].random()  # repeatable
    next(zip(rngs, range(3)))[0].random()  # repeatable
    rngs.insert(0, Random())
    rngs.pop().random()  # unrepeatable
    named = dict(a=Random(1))
    named.setdefault("b", Random()).random()  # unrepeatable
    named.get("a").random()  # repeatable
    Random(dict(size=3).get("seed")).random()  # unrepeatable
    Random(dict(size=3).get("seed", 0)).random()  # repeatable
    np.random.default_rng(**{"seed": 1}).random()  # repeatable
    Random(*[]).random()  # unrepeatable
    `)
}

test "a seed that's hashed from text, or picked by an unseeded generator, isn't repeatable" {
  check(`
    Random(hash(("trial", 1))).random()  # unrepeatable
    Random(hash((1, 2))).random()  # repeatable
    Random(hash(sys.argv[1])).random()  # unknown
    Random(list({"a", "b"})[0]).random()  # unknown
    Random(sorted({"a", "b"})[0]).random()  # repeatable
    seeds = [1, 2]
    random.shuffle(seeds)  # unrepeatable
    Random(seeds[0]).random()  # unrepeatable
    `)
}

test "a loop may not run, and a later turn follows an earlier one" {
  check(`
    for name in mystery():
        random.seed(1)
    random.random()  # unrepeatable
    for turn in range(3):
        random.seed(turn)
    while mystery():
        random.random()  # unrepeatable
        random.seed()
    `)
  check(`
    for turn in range(3):
        random.seed(turn)
    random.random()  # repeatable
    a = b = c = 0
    for turn in range(5):
        Random(a).random()  # unrepeatable
        a, b, c = b, c, time.time()
    `)
}

test "break and continue are paths too" {
  check(`
    for turn in range(3):
        if mystery():
            continue
        random.seed(1)
    random.random()  # unrepeatable
    while True:
        np.random.seed(1)
        if mystery():
            break
        np.random.seed()
    np.random.rand()  # repeatable
    for turn in range(3):
        if mystery():
            break
    else:
        torch.manual_seed(1)
    torch.rand(1)  # unrepeatable
    `)
}

test "generators that one line makes don't vouch for each other" {
  check(`
    rngs = [Random() for _ in range(3)]
    rngs[0].seed(1)
    rngs[1].random()  # unrepeatable
    previous = Random(0)
    for turn in range(3):
        rng = Random()
        rng.seed(turn)
        rng.random()  # repeatable
        previous.random()  # repeatable
        previous = rng
    previous = Random(0)
    for turn in range(3):
        rng = Random()
        previous.seed(1)
        rng.random()  # unrepeatable
        previous = rng
    for rng in {n: Random(n) for n in range(3)}.values():
        rng.random()  # repeatable
    `)
}

test "a loop that the clock ends spoils its draws and its count" {
  check(`
    random.seed(1)
    count = 0
    while True:
        random.random()  # unrepeatable
        count += 1
        if time.time() > 5:
            break
    Random(count).random()  # unrepeatable
    [Random(n) for n in range(3)][count % 3].random()  # unrepeatable
    `)
}

test "a generator and its seed are followed through arguments and results" {
  check(`
    def make(seed=None):
        return Random(seed)
    def noise(*args, rng=random, **options):
        return rng.random()  # repeatable, unrepeatable
    make(1).random()  # repeatable
    make().random()  # unrepeatable
    noise(rng=make(seed=2))
    noise()
    def forward(*args, **options):
        return make(*args, **options)
    forward(seed=3).random()  # repeatable
    forward().random()  # unrepeatable
    `)
}

test "a function's seeding counts if every way out of it has seeded" {
  check(`
    def set_seed(seed):
        if seed is None:
            return
        random.seed(seed)
    set_seed(None)
    random.random()  # unrepeatable
    set_seed(1 if mystery() else None)
    random.random()  # unrepeatable
    set_seed(1)
    random.random()  # repeatable
    `)
}

test "names are looked up in their own scopes" {
  check(`
    rng = Random()
    def shadow():
        rng = Random(1)
    def rebind():
        global rng
        rng = Random(1)
    shadow()
    rng.random()  # unrepeatable
    rebind()
    rng.random()  # repeatable
    def sampler(seed):
        rng = Random(seed)
        return lambda: rng.random()  # repeatable, unrepeatable
    sampler(1)()
    sampler(None)()
    def early(rng=Random()):
        rng.random()  # unrepeatable
    early()
    `)
}

test "a recursion is followed to any depth" {
  check(`
    def walk(rng, depth):
        if depth == 0:
            return rng
        rng.random()  # repeatable
        return walk(walk(rng, depth - 1), depth - 1)
    walk(Random(1), 9).random()  # repeatable
    def rotate(a, b, c, d, e):
        return a if mystery() else rotate(b, c, d, e, a)
    Random(rotate(1, 2, 3, 4, time.time())).random()  # unrepeatable
    def fresh():
        return lambda: mystery() and fresh()()
    fresh()()
    random.random()  # unrepeatable
    `)
}

test "a generator is followed through attributes" {
  check(`
    class Model:
        def __init__(self, seed=None):
            self.rng = Random()
            if seed is not None:
                self.rng.seed(seed)
        def step(self):
            return self.rng.random()  # repeatable, unrepeatable
    good, bad = Model(1), Model()
    good.step()
    bad.step()
    good.rng.random()  # repeatable
    good.rng = bad.rng
    getattr(good, "rng").random()  # unrepeatable
    `)
}

test "methods are found as Python finds them" {
  check(`
    class Base:
        seed = None
        def __init__(self):
            self.rng = Random(self.seed)
        @classmethod
        def make(cls):
            return cls()
        @staticmethod
        def fixed():
            return Random(1)
        @property
        def source(self):
            return self.rng
        @source.setter
        def source(self, rng):
            self.rng = rng
    class Left(Base):
        def __init__(self):
            super().__init__()
    class Right(Base):
        seed = 1
    class Both(Left, Right):
        def __call__(self):
            return self.source.random()  # repeatable
    Both.make()()
    left = Left.make()
    left.source.random()  # unrepeatable
    left.source = left.fixed()
    left.rng.random()  # repeatable
    `)
}

test "a dataclass's fields are filled from its arguments and defaults" {
  check(`
    from dataclasses import dataclass, field
    @dataclass
    class Config:
        size: int
        seed: int = 7
        spare: Random = field(default_factory=Random)
        def __post_init__(self):
            self.rng = Random(self.seed)
    Config(3).rng.random()  # repeatable
    Config(3, None).rng.random()  # unrepeatable
    Config(3).spare.random()  # unrepeatable
    `)
}

test "a helper that takes a seed or a generator is followed each way" {
  check(`
    def check_random_state(seed):
        if isinstance(seed, (int, np.integer)):
            return np.random.RandomState(seed)
        if isinstance(seed, np.random.RandomState):
            return seed
        return np.random
    check_random_state(check_random_state(1)).rand()  # repeatable
    check_random_state(None).rand()  # unrepeatable
    `)
}

test "the user's decorators are followed, and a library's leave the function as it is" {
  check(`
    import functools
    def seeded(function):
        @functools.wraps(function)
        def wrapper(*args):
            random.seed(1)
            return function(*args)
        return wrapper
    @torch.no_grad()
    @seeded
    def run():
        random.random()  # repeatable
    run()
    `)
}

test "an exception is a path around the rest of a try" {
  check(`
    try:
        mystery()
        random.seed(1)
    except ValueError:
        pass
    random.random()  # unrepeatable
    try:
        seed = time.time()
        mystery()
        seed = 1
    except ValueError:
        Random(seed).random()  # unrepeatable
        seed = 2
    Random(seed).random()  # repeatable
    with contextlib.suppress(OSError):
        np.random.seed(1)
    np.random.rand()  # unrepeatable
    try:
        import torch
        torch.manual_seed(1)
    except ImportError:
        pass
    torch.rand(1)  # repeatable
    `)
}

test "a return that the clock decides on, inside a handler, spoils the draws after it" {
  check(`
    def run():
        try:
            mystery()
        except KeyError:
            if time.time() > 5:
                return
        random.random()  # unrepeatable
    random.seed(1)
    run()
    `)
}

test "a finally runs on every way out" {
  check(`
    def run():
        try:
            random.seed(1)
            return 1
        finally:
            random.seed()
    run()
    random.random()  # unrepeatable
    for turn in range(3):
        try:
            break
        finally:
            random.seed(1)
    random.random()  # repeatable
    `)
}

test "a function that yields draws when it's read, and not when it's called" {
  check(`
    def early():
        yield random.random()  # repeatable
    def late():
        while True:
            yield random.random()  # unrepeatable
    numbers = early()
    lazy = (random.random() for _ in range(3))  # unrepeatable
    random.seed(1)
    sum(numbers)
    for count, number in enumerate(late()):
        random.seed()
    list(lazy)
    def streams():
        yield Random(1)
        yield from [Random(2)]
    for rng in streams():
        rng.random()  # repeatable
    def tree(depth):
        yield time.time()
        if depth:
            yield from tree(depth - 1)
    Random(next(tree(3))).random()  # unrepeatable
    `)
}

test "a with runs its manager's code around the block" {
  check(`
    @contextlib.contextmanager
    def seeded(seed):
        random.seed(seed)
        try:
            yield
        finally:
            random.seed()
    with seeded(1):
        random.random()  # repeatable
    random.random()  # unrepeatable
    class Seeded:
        def __enter__(self):
            np.random.seed(1)
            return np.random
        def __exit__(self, *error):
            np.random.seed()
    with Seeded() as rng, mystery():
        rng.rand()  # repeatable
    np.random.rand()  # unrepeatable
    `)
}

test "an option is a user-supplied seed, unless it may be left as None" {
  check(`
    import argparse
    parser = argparse.ArgumentParser()
    parser.add_argument("first", type=int)
    parser.add_argument("-s", "--seed", type=int)
    parser.add_argument("--data-seed", type=int, default=0)
    parser.add_argument("--clock", default=int(time.time()))
    parser.add_argument_group().add_argument("--needed", required=True)
    parser.add_argument("--later", dest="other")
    parser.set_defaults(other=3)
    args = parser.parse_args()
    Random(args.first + args.data_seed + args.needed).random()  # repeatable
    Random(args.other).random()  # repeatable
    Random(args.seed).random()  # unrepeatable
    Random(args.clock).random()  # unrepeatable
    if args.seed is not None:
        random.seed(args.seed)
    random.random()  # unrepeatable
    def run(seed, **others):
        Random(seed).random()  # repeatable
    if args.seed is None:
        parser.error("give a seed")
    run(**vars(args))
    `)
}

test "subcommands and click's options are followed" {
  check(`
    import argparse, click
    def train(args):
        Random(args.seed).random()  # repeatable
    def test(args):
        random.random()  # unrepeatable
    commands = (parser := argparse.ArgumentParser()).add_subparsers()
    commands.add_parser("train").set_defaults(run=train, seed=1)
    commands.add_parser("test").set_defaults(run=test)
    args = parser.parse_args()
    args.run(args)
    @click.command()
    @click.option("--seed", default=1)
    @click.option("--other", type=int)
    def main(seed, other):
        Random(seed).random()  # repeatable
        Random(other).random()  # unrepeatable
    main()
    `)
}

test "the environment and files supply seeds too" {
  check(`
    import json
    Random(int(sys.argv[1]) + int(os.environ["SEED"]) + int(input())).random()  # repeatable
    Random(os.getenv("SEED")).random()  # unrepeatable
    Random(int(os.environ.get("SEED", 0))).random()  # repeatable
    with open("config.json") as file:
        config = json.load(file)
    config["log"]["stamp"] = time.time()
    Random(config["run"]["seed"]).random()  # repeatable
    Random(config["log"]["stamp"]).random()  # unrepeatable
    Random(config.get("seed")).random()  # unrepeatable
    Random(open("/dev/urandom", "rb").read(4)).random()  # unrepeatable
    `)
}

test "a saved state is as good as the generator that it came from" {
  check(`
    before = random.getstate()
    random.seed(1)
    after = random.getstate()
    random.setstate(before)
    random.random()  # unrepeatable
    random.setstate(after)
    random.random()  # repeatable
    rng = np.random.default_rng(1)
    other = np.random.default_rng()
    rng.bit_generator.state = other.bit_generator.state
    rng.random()  # unrepeatable
    `)
}

test "a spawned or copied generator is a stream of its own" {
  check(`
    import copy
    for child in np.random.SeedSequence(1).spawn(3):
        np.random.default_rng(child).random()  # repeatable
    np.random.default_rng(np.random.SeedSequence().spawn(3)[0]).random()  # unrepeatable
    np.random.default_rng(1).spawn(2)[0].random()  # repeatable
    np.random.default_rng().spawn(2)[0].random()  # unrepeatable
    first = {"rng": Random()}
    second = copy.deepcopy(first)
    second["rng"].random()  # unrepeatable
    second["rng"].seed(1)
    second["rng"].random()  # repeatable
    first["rng"].random()  # unrepeatable
    copy.copy(first)["rng"].seed(1)
    first["rng"].random()  # repeatable
    for turn in range(3):
        first = [copy.deepcopy(first), first]
    `)
}

test "the operating system's generator can't be seeded" {
  check(`
    import secrets
    rng = random.SystemRandom(1)
    rng.seed(1)
    rng.random()  # unrepeatable
    secrets.randbelow(9)  # unrepeatable
    `)
}

test "a library draws from the generator or the seed that it's given" {
  check(`
    import pandas, scipy.stats
    from sklearn.model_selection import train_test_split
    train_test_split(data)  # unrepeatable
    train_test_split(data, random_state=0)  # repeatable
    train_test_split(data, random_state=np.random.RandomState())  # unrepeatable
    mystery(Random(1))  # repeatable
    mystery(random_state=None)  # unrepeatable
    mystery().reset(seed=int(time.time()))  # unrepeatable
    mystery().reset(seed=None)
    scipy.stats.norm(0, 1).rvs()  # unrepeatable
    pandas.read_csv("a").sample(5)  # unrepeatable
    torch.randn(3, generator=torch.Generator().manual_seed(1))  # repeatable
    torch.utils.data.DataLoader(data, shuffle=True)  # unrepeatable
    torch.utils.data.DataLoader(data, shuffle=False)
    `)
}

test "what can't be followed is unknown, and never repeatable" {
  check(`
    import jax, helpers
    mystery().seed(1)
    mystery().normal()  # unknown
    jax.random.normal(key)  # unknown
    rng = Random(1)
    box = mystery([rng])
    box.inner.seed()
    rng.random()  # unknown
    np.array([rng])[0].random()  # unknown
    helpers.set_seed(1)
    random.random()  # unknown
    random.seed(1)
    exec(code)
    random.random()  # unknown
    Random(helpers.settings.seed).random()  # unknown
    Random("".join({"a", "b"})).random()  # unknown
    Random(os.path.getctime("a")).random()  # unknown
    other = Random(1)
    helpers.reseed(other)
    other.random()  # unknown
    found = []
    mystery(found)
    for item in found:
        Random(item).random()  # unknown
    `)
}

test "a function that's passed to a library is followed, but its seeding isn't counted on" {
  check(`
    import functools, collections
    def run(seed, scale=1):
        Random(seed).random()  # repeatable
    list(map(run, [1, 2]))
    functools.partial(run, 1)(scale=2)
    sorted(data, key=lambda item: random.random())  # unrepeatable
    def start(worker):
        random.seed(1)
        Random(worker).random()  # unknown
    mystery(on_start=start)
    random.random()  # unrepeatable
    collections.defaultdict(Random)["a"].random()  # unrepeatable
    for rng in map(Random, range(3)):
        rng.random()  # repeatable
    `)
}

test "a worker's shared generators aren't the script's" {
  check(`
    import multiprocessing, joblib, concurrent.futures
    def inherits(n):
        np.random.rand()  # unknown
    def seeds(n):
        random.seed(n)
        random.random()  # repeatable
    def races(n):
        random.seed(n)
        random.random()  # unknown
    np.random.seed(1)
    with multiprocessing.Pool() as pool:
        pool.map(inherits, range(3))
        pool.starmap(seeds, [(1,), (2,)])
    joblib.Parallel()(joblib.delayed(seeds)(n) for n in range(3))
    multiprocessing.Process(target=seeds, args=(1,)).start()
    np.random.rand()  # repeatable
    random.random()  # unrepeatable
    concurrent.futures.ThreadPoolExecutor().submit(races, 1)
    np.random.rand()  # repeatable
    with torch.random.fork_rng():
        torch.manual_seed(1)
        torch.rand(1)  # repeatable
    torch.rand(1)  # unrepeatable
    `)
}

test "import * brings in a library's functions" {
  check(`
    from random import *
    seed(1)
    gauss(0, 1)  # repeatable
    simulate(len([]))
    from numpy import *
    random.rand()  # unrepeatable
    seed()
    seed(1)
    gauss(0, 1)  # repeatable
    `)
}

test "a function that nothing calls is still traced, but the script's seeding doesn't vouch for it" {
  check(`
    random.seed(1)
    shared = Random(1)
    def helper(rng):
        rng.random()  # repeatable
    def unused(seed):
        random.random()  # unknown
        shared.random()  # unknown
        Random(seed).random()  # unknown
        Random().random()  # unrepeatable
        helper(Random(1))
        return lambda: random.random()  # unknown
    class Unused:
        def __init__(self):
            self.rng = Random(1)
        def numbers(self):
            yield self.rng.random()  # repeatable
    sys.exit(0)
    `)
}

test "a method that a library may call can undo a seeding" {
  check(`
    class Data(torch.utils.data.Dataset):
        def __getitem__(self, index):
            np.random.seed()
            return random.random()  # unknown
    random.seed(1)
    np.random.seed(1)
    np.random.rand()  # repeatable
    def load():
        mystery(Data())
    load()
    random.random()  # repeatable
    np.random.rand()  # unknown
    `)
}

test "code that would go on forever is traced in a finite time" {
  check(`
    import tree
    node = tree.root
    while mystery():
        node = node.left or node.right or node.parent or node.next
    random.random()  # unrepeatable
    `)
  check(`
    random.random()  # unknown
    class Endless: pass
    Endless.__call__ = Endless()
    Endless()()
    `)
}

// Ways for the value v to get into the seed s. The statements are separated by " ;; ".
const carriers = `
  s = [0, v][1:][0]
  s = [*[v]][0]
  s = list({v: 0})[0]
  s = list({v: 0}.keys())[0]
  s = dict([("a", v)])["a"]
  s = ({"a": 0} | {"a": v})["a"]
  s = {None: v}[None]
  s = {"a": v}.pop("a")
  s = {"a": v}.copy()["a"]
  s = min(set([v]))
  s = len({0, v})
  s = len(set([0, v]))
  s = len({0: 1, v: 2})
  d = {0} ;; d.update([v]) ;; s = len(d)
  s = max(0, v)
  s = max([0, v], key=lambda n: n)
  s = range(v, v + 1)[0]
  s = "abc"[v]
  s = (v).real
  s = [1, 2].index(v)
  s = next(itertools.chain([v], [0]))
  s = next(itertools.islice(itertools.count(v), 1))
  s = list(itertools.islice([1, 2], v, None))[0]
  s = next(itertools.repeat(v))
  s = len(list(itertools.repeat(1, v)))
  s = len(list(itertools.product([1, 2], repeat=v)))
  s = list(enumerate([1], v))[0][0]
  s = list(reversed(range(v)))[0]
  s = sorted([1, 2], reverse=v)[0]
  s = sorted([1, 2], key=lambda n: n, reverse=v)[0]
  s = collections.deque([1, 2], v)[0]
  s = range(0, 9, v)[1]
  s = np.random.Generator(np.random.Philox(key=1, counter=v)).bytes(8)
  s = np.random.Generator(np.random.Philox(1, v)).bytes(8)
  s = np.random.SeedSequence(1, spawn_key=(v,))
  s = np.random.PCG64(1).jumped(v).random_raw()
  d = types.SimpleNamespace() ;; if v: d.n = 1 ;; s = hasattr(d, "n")
  s = next(filter(lambda n: n > v, [1, 2]))
  s = Random(1).choice([v, 0])
  s = Random(1).sample([v, 0], 1)[0]
  s = int.from_bytes(str(v).encode(), "big")
  s = types.SimpleNamespace(n=v).n
  s = getattr(types.SimpleNamespace(), "n", v)
  *_, s = 0, v
  for _, s in {"a": v}.items(): pass
  for s in tqdm.tqdm([v]): pass
  d = {"a": 0} ;; d.update(a=v) ;; s = d["a"]
  d = [] ;; d.extend([v]) ;; s = d[0]
  d = [0] ;; d.insert(0, v) ;; s = d[0]
  d = [1, 2] ;; d.sort(key=lambda n: n * v) ;; s = d[0]
  d = [] ;; heapq.heappush(d, v) ;; s = heapq.heappop(d)
  d = np.zeros(1) ;; d.n = v ;; s = d.n
  class A: n = 0 ;; d = A() ;; setattr(d, "n", v) ;; s = d.n
  class A: n = 0 ;; d = A() ;; d.__dict__.update(n=v) ;; s = d.n
  class A: v = v ;; s = A.v
  class A: n: int = dataclasses.field(default=0) ;; s = dataclasses.replace(A(), n=v).n
  class A: __getitem__ = lambda self, key: v ;; s = A()[0]
  class A: __getitem__ = lambda self, key: v ;; s = list(A())[0]
  class A: __iter__ = lambda self: iter([v]) ;; s = list(A())[0]
  class A: __next__ = lambda self: v ;; s = next(A())
  class A: n = functools.cached_property(lambda self: v) ;; s = A().n
  class A(torch.nn.Module): forward = lambda self: v ;; s = A()()
  def f(): ;;  for n in range(9): ;;   if n > v: return n ;;  return 0 ;; s = f()
  def f(): ;;  if sys.argv[1]: ;;   if v: return 1 ;;  return 2 ;; s = f()
  try: ;;  assert v ;;  s = 1 ;; except AssertionError: s = 2
  match v: ;;  case 1: s = 1 ;;  case _: s = 2
  `

// The last line draws from a generator that's seeded with s.
fn script(carrier: Str, value: Str) -> Text {
  lines =
    ["v = {value}"] + carrier.split_text(" ;; ").map(line => Text(line)) + ["Random(s).random()"]
  "import collections, itertools, functools, heapq, types, dataclasses, tqdm\nfor t in range(9):\n"
    + lines.map(line => "  {line}").join("\n")
}

fn verdict(carrier: Str, value: Str) -> (Str, Text) {
  lines = annotated(script(carrier, value))
  (carrier, lines.cut_last(' ').1 else "")
}

test "a seed keeps its source, however it's carried" {
  for carrier in carriers.lines() {
    expect verdict(carrier, "int(sys.argv[1])") == (carrier, "repeatable")
    expect verdict(carrier, "time.time_ns()") == (carrier, "unrepeatable")
    expect verdict(carrier, "mystery()").1 != "repeatable"
  }
}

test "a seed that varies with the trial isn't reported, however it's carried" {
  for carrier in carriers.lines() {
    if carrier.contains("Random(1)") { continue }  // That one does repeat.
    expect (carrier, findings_in(script(carrier, "t"))) == (carrier, [])
  }
}

test "a K-fold splitter draws as the shuffle splitter does, unless its shuffling is surely off" {
  splitter = each("KFold", "StratifiedKFold", "GroupKFold", "StratifiedGroupKFold")
  (shuffling, may_be_on) = each(
    ("", false),
    ("shuffle=False,", false),
    ("shuffle=0,", false),
    ("shuffle=True,", true),
    ("True,", true),
    ("shuffle=mystery(),", true),
    ("**mystery(),", true),
  )

  state = each("", "random_state=None", "random_state=1", "random_state=np.random.RandomState()")
  for seeding in ["random.seed(1)", "np.random.seed(1)"] {
    start = "from sklearn import model_selection as m; {seeding}\nm."
    call = "(5, {shuffling} {state})"
    shuffled = annotated("{start}ShuffleSplit{call}").cut('#').1
    expect shuffled is not none
    expect annotated("{start}{splitter}{call}").cut('#').1
      == if may_be_on { shuffled } else { none }
  }
}

test "what's added to a list brings its own items" {
  check(`
    for s in [42] + mystery():
        Random(s).random()  # unknown
    for s in [42] + [time.time()][:mystery()] * 2:
        Random(s).random()  # unrepeatable
    for g in [Random(1)] + mystery():
        g.random()  # unknown
    for g in [Random(1)] * mystery():
        g.random()  # repeatable
    `)
}

test "a jump that the clock decides on spoils a loop's draws, though some turns skip its test" {
  check(`
    a, b, c = Random(1), Random(2), Random(3)
    def run():
        for n in range(9):
            a.random()  # unrepeatable
            if n % 2: continue
            if time.time() > 5: return
    for k in range(9):
        run()
        b.random()  # repeatable
        for n in range(9):
            c.random()  # unrepeatable
            if n % 2: continue
            if time.time() > 5: break
    `)
}

test "a raise that the clock decides on spoils the draws that it skips, after its call or its loop" {
  check(`
    a, b, c, d = Random(1), Random(2), Random(3), Random(4)
    def check_time():
        if time.time() > 5: raise TimeoutError()
    def check_draw():
        if d.random() > 0.5: raise TimeoutError()  # repeatable
    try:
        check_draw()
        a.random()  # repeatable
        check_time()
        b.random()  # unrepeatable
    except TimeoutError: pass
    try:
        for n in range(9):
            if time.time() > 5: break
            if n > 3: raise TimeoutError()
        c.random()  # unrepeatable
    except TimeoutError: pass
    try: check_time()
    finally: pass
    a.random()  # repeatable
    b.random()  # unrepeatable
    for n in range(9):
        try: check_time()
        except TimeoutError: continue
        a.seed(1); a.random()  # unrepeatable
    `)
}

test "a default seed is overridden, though the name is computed or the dict is merged" {
  check(`
    class Config:
        seed = 1
        def __init__(self, **settings):
            for name, value in settings.items():
                setattr(self, name, value)
    Random(Config(seed=None, rate=2).seed).random()  # unrepeatable
    Random(Config(size=None, rate=None).seed).random()  # repeatable
    settings = {"seed": 1}
    settings |= {"seed": time.time_ns()}
    Random(settings["seed"]).random()  # unrepeatable
    seed = 1
    globals().update(seed=None)
    Random(seed).random()  # unrepeatable
    `)
}

test "a dataclass's default seed is overridden, whatever its bases and its other fields" {
  check(`
    from dataclasses import dataclass, field
    class Logged:
        def __init__(self): pass
    @dataclass
    class Study(Logged):
        log: list = field(init=False)
        seed: int = 1
    class Pilot(Study):
        def __init__(self, **settings):
            super().__init__(**settings)
    Random(Study().seed).random()  # repeatable
    Random(Study(seed=None).seed).random()  # unrepeatable
    Random(Study(None).seed).random()  # unrepeatable
    Random(Pilot(seed=None).seed).random()  # unrepeatable
    `)
}

test "an option is as good as the arguments that the script hands to its parser" {
  parser = "import argparse; p = argparse.ArgumentParser(); p.add_argument('--seed', default=0)"
  expect findings_in("""
    {parser}
    for trial in range(3):
        Random(p.parse_args(['--seed', str(trial)]).seed).random()
        sys.argv = ['train.py', '--seed', str(trial)]
        Random(p.parse_args().seed).random()
    """)
    .is_empty()
  check("""
    {parser}
    p.add_argument('--out')
    p.add_argument('--other', default='now', type=lambda s: time.time() if s == 'now' else int(s))
    Random(p.parse_args(['--seed', str(time.time())]).seed).random()  # unrepeatable
    Random(p.parse_args(['--out', str(time.time())]).seed).random()  # repeatable
    Random(p.parse_args(sys.argv[1:]).seed).random()  # repeatable
    Random(p.parse_args().other).random()  # unrepeatable
    """)
}

test "a default doesn't stand in for what a library, or a caller that wasn't found, may pass" {
  expect findings_in(`
    def objective(x, seed=0): return Random(seed).random()
    for trial in range(3): minimize(objective, 0, args=(trial,))
    `)
    == ["unknown_seed 2"]
  check(`
    import fire, click
    def unused(seed=42, is_noisy=False):
        Random(seed).random()  # unknown
        if is_noisy: Random().random()  # unrepeatable
    def main(seed=42, augment=False):
        Random(seed).random()  # repeatable
        if augment: random.random()  # unrepeatable
    fire.Fire(main)
    @group.command()
    @click.option("--seed", default=1)
    def train(seed):
        Random(seed).random()  # repeatable
    `)
}

test "a lookup in outside data may give None, by whatever method" {
  check(`
    import json, re, configparser
    config = json.load(open("config.json"))
    seed = config.pop("seed", None)
    if seed is None: seed = time.time_ns()
    Random(seed).random()  # unrepeatable
    Random(config.pop("seed", 1) + config.pop("other")).random()  # repeatable
    ini = configparser.ConfigParser()
    Random(ini.getint("run", "seed", fallback=None)).random()  # unrepeatable
    Random(ini.getint("run", "seed")).random()  # repeatable
    found = re.search("seed([0-9]+)", sys.argv[1])
    Random(found.group(1)).random()  # repeatable
    Random(None if found is None else found.group(1)).random()  # unrepeatable
    `)
}

test "a with whose manager may stop an exception is a path around the rest of its block" {
  check(`
    import contextlib
    class Quiet:
        def __enter__(self): pass
        def __exit__(self, *error): return True
    @contextlib.contextmanager
    def logged():
        try: yield
        except Exception as error: print(error)
    @contextlib.contextmanager
    def loud():
        try: yield
        except Exception: raise
    with Quiet(): random.seed(int(sys.argv[1]))
    random.random()  # unrepeatable
    with logged(): np.random.seed(int(sys.argv[1]))
    np.random.rand()  # unrepeatable
    with loud(): torch.manual_seed(int(sys.argv[1]))
    torch.rand(1)  # repeatable
    `)
}

test "a seed doesn't vouch for code that draws from other generators under the same names" {
  check(`
    import numba
    @numba.njit
    def walk(): return np.random.rand()  # unrepeatable
    @numba.jit(nopython=True)
    def start(seed): random.seed(seed)
    def step(): return random.random()  # repeatable
    @numba.njit(parallel=True)
    def sweep():
        for n in numba.prange(9): random.random()  # unknown
    np.random.seed(1)
    walk()
    start(1)
    random.random()  # unrepeatable
    numba.njit(step)()
    sweep()
    np.random.rand()  # repeatable
    random.seed(1)
    if os.fork() == 0: random.random()  # unknown
    `)
}

test "of all the shared generators, only the one that's seeded is vouched for" {
  compiler = each("numba.njit", "numba.jit(cache=True)", "numba.vectorize(['f8(f8)'])")
  generators: List<(Text, Text, Text)> = [
    ("keep", "random.seed", "random.random"),
    ("keep", "np.random.seed", "np.random.rand"),
    ("keep", "torch.manual_seed", "torch.rand"),
    ("keep", "tf.random.set_seed", "tf.random.normal"),
    (compiler, "random.seed", "random.random"),
    (compiler, "np.random.seed", "np.random.rand"),
  ]

  for seeded, (first, seed, _) in generators {
    for drawn, (second, _, draw) in generators {
      check("""
        import numba, tensorflow as tf; keep = lambda function: function
        def helper(): {draw}()  # {if seeded == drawn { "repeatable" } else { "unrepeatable" }}
        @{first}
        def start(): {seed}(1)
        @{second}
        def run(): helper()
        start(); run()
        """)
    }
  }
}

test "a draw whose size is left to chance spoils the later ones, but one whose mean is doesn't" {
  check(`
    n = time.time_ns() % 9
    random.seed(1)
    random.gauss(n, 1)  # repeatable
    random.sample(range(99), Random(1).randint(1, 9))  # repeatable
    random.choice([n, n])  # repeatable
    random.sample(range(99), n)  # unrepeatable
    random.random()  # unrepeatable
    np.random.seed(1)
    np.random.normal(n, scale=n, size=3)  # repeatable
    np.random.choice(2, p=[n, 1 - n])  # repeatable
    np.random.normal(0, 1, (2, n))  # unrepeatable
    np.random.rand()  # unrepeatable
    torch.manual_seed(1)
    torch.randn(n)  # unrepeatable
    bits = np.random.PCG64(1)
    bits.advance(n)  # unrepeatable
    np.random.Generator(bits).random()  # unrepeatable
    `)
}

test "a seed varies with each argument that picks it, and not only with the first" {
  expect findings_in(`
    from itertools import islice
    for trial in range(3):
        np.random.Generator(np.random.Philox(key=42, counter=trial)).random()
        Random(list(islice([1, 2, 3], trial, None))[0]).random()
    `)
    .is_empty()
}

test "a shared generator is seeded anew by any of its names, and a device isn't a seed" {
  check(`
    np.random.seed(1)
    np.random.set_bit_generator(np.random.PCG64())
    np.random.rand()  # unknown
    torch.default_generator.manual_seed(1)
    torch.rand(1, generator=torch.default_generator)  # repeatable
    torch.default_generator.seed()
    torch.rand(1)  # unrepeatable
    torch.rand(1, generator=torch.Generator("cpu"))  # unrepeatable
    `)
}

test "a split that isn't shuffled draws nothing" {
  check(`
    from sklearn.model_selection import train_test_split
    train_test_split(data, labels, shuffle=False)
    train_test_split(data, labels, shuffle=mystery())  # unrepeatable
    train_test_split(data, labels, **mystery())  # unrepeatable
    train_test_split(data, labels)  # unrepeatable
    `)
}

test "what a function did before it yielded isn't done again when it goes on" {
  check(`
    import contextlib
    def batches():
        global seed
        seed = 1
        yield
    for batch in batches(): seed = None
    Random(seed).random()  # unrepeatable
    @contextlib.contextmanager
    def fixed():
        global seed
        before, seed = seed, 1
        yield
        seed = before
    seed = None
    with fixed(): Random(seed).random()  # repeatable
    Random(seed).random()  # unrepeatable
    `)
}

test "any library's now, utcnow and today are the clock, but the script's own are followed" {
  (name, verdict) = each(
    ("now", "unrepeatable"),
    ("utcnow", "unrepeatable"),
    ("today", "unrepeatable"),
    ("known", "repeatable"),
  )

  owner = each("arrow", "arrow.Arrow", "mystery()", "Stamp", "np.load('dates')[0]")
  check("""
    import arrow
    class Stamp(arrow.Arrow): pass
    class Simulation:
        def {name}(self): return 1
    random.seed(1)
    while Simulation().{name}() < end or mystery().{name} < end:
        random.random()  # repeatable
    while ({owner}.{name}() - start).seconds < 5:
        random.random()  # {verdict}
    if arrow.{name} is None:
        Random().random()  # unrepeatable
    """)
}

test "an operator's method can undo a seeding" {
  check(`
    class Noisy:
        def __add__(self, other): random.seed()
        def __sub__(self, other): return self
    random.seed(1)
    Noisy() - 1, Noisy() is None, 1 + 1
    random.random()  # repeatable
    Noisy() + 1
    random.random()  # unrepeatable
    `)
}

test "an operator's method vouches for nothing, and may tell the time" {
  check(`
    class Budget:
        def __neg__(self): random.seed(1)
        def __add__(self, other): return rng.random()  # unknown
        def __bool__(self): return time.time() < end
    budget, rng = Budget(), Random(1)
    -budget
    random.random()  # unrepeatable
    budget + 1
    rng.random()  # repeatable
    while budget: Random(2).random()  # unrepeatable
    `)
}

test "the function that's given to map runs when the result is read" {
  check(`
    random.seed(1)
    xs = map(lambda i: random.random(), range(3))  # unrepeatable
    random.seed()
    list(xs)
    `)
}

test "a manager goes on from the arm that it paused in, though it has changed its own test" {
  check(`
    import contextlib
    active = None
    @contextlib.contextmanager
    def seeded():
        global active
        if active is None:
            active = 1
            random.seed(1)
            yield
            random.seed()
        else:
            yield
    with seeded():
        random.random()  # repeatable
    random.random()  # unrepeatable
    `)
}
