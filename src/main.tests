import server/scenarios { CommandResult, run_command }

const late_seed = `
  import random
  import numpy as np
  order = random.sample(data, 5)
  random.seed(42)
  print(random.random())
  print(np.random.rand())
  print(np.random.randn())
  `

const late_seed_report = """
  Python's shared generator (random)
    a.py:3  draw  random.sample(data, 5)  NOT REPEATABLE
    a.py:4  seed  random.seed(42)         fixed at 42
    a.py:5  draw  random.random()         repeatable, seeded at a.py:4

  NumPy's shared generator (numpy.random)
    a.py:6  draw  np.random.rand()   NOT REPEATABLE
    a.py:7  draw  np.random.randn()  NOT REPEATABLE

  a.py:3: draw before seeding
    `random.sample(data, 5)` can run before its generator is seeded at a.py:4.

  a.py:6: never seeded
    `np.random.rand()` draws from NumPy's shared generator (numpy.random), which is never seeded. The seed at a.py:4 is for another generator. This affects draws on 1 more line.

  4 draws: 1 repeatable, 0 unknown, 3 not repeatable. 2 findings.

  """

fn with_files(files: [(Str, [u8])], scene: fn()) {
  scenarios.run(main, autostart: false, files: files, scene)
}

test "the map comes first, then the findings and a count" with scenarios {
  with_files([("a.py", late_seed)], () => {
    expect run_command("a.py") == CommandResult { exit_code: 1, stdout: late_seed_report }
  })
}

test "a script with no findings exits with 0" with scenarios {
  with_files([("a.py", ""), ("b.py", "import random\nrandom.Random(1).random()")], () => {
    expect run_command("a.py") == CommandResult { stdout: "No random draws were found.\n" }
    expect run_command("b.py").exit_code == 0
  })
}

test "a script that can't be read exits with 2" with scenarios {
  with_files([("a.py", "x = 1\ny = (")], () => {
    expect run_command("a.py")
      == CommandResult { exit_code: 2, stderr: "seedtrace: a.py:2: '(' was never closed\n" }
    expect run_command("b.py")
      == CommandResult { exit_code: 2, stderr: "seedtrace: \"b.py\": no such file or folder\n" }
  })
}

const project: [(Str, [u8])] = [
  (
    "study/train.py",
    "import util, lab.noise as n\nfrom .models import *\nutil.seed(1)\nn.add()\nbuild()",
  ),
  ("study/util.py", "import random, util\nfirst = random.random()\ndef seed(n): random.seed(n)"),
  ("study/models/__init__.py", "from .net import build"),
  ("study/models/net.py", "from .. import nothing\nimport random\ndef build(): random.gauss(0, 1)"),
  ("lib/lab/noise.py", "from random import Random\ndef add(): Random(2).random()"),
]

const project_report = """
  Python's shared generator (random)
    study/util.py:2        draw  random.random()     NOT REPEATABLE
    study/util.py:3        seed  random.seed(n)      fixed at 1
    study/models/net.py:3  draw  random.gauss(0, 1)  repeatable, seeded at study/util.py:3

  The generator made at lib/lab/noise.py:2 (by way of study/train.py:4)
    lib/lab/noise.py:2  seed  Random(2)           fixed at 2
    lib/lab/noise.py:2  draw  Random(2).random()  repeatable, seeded at lib/lab/noise.py:2

  study/util.py:2: draw before seeding (by way of study/train.py:1)
    `random.random()` can run before its generator is seeded at study/util.py:3.

  3 draws: 2 repeatable, 0 unknown, 1 not repeatable. 1 finding.

  """

test "the user's own modules are followed, and run when they're imported" with scenarios {
  with_files(project, () => {
    expect run_command("study/train.py --path lib")
      == CommandResult { exit_code: 1, stdout: project_report }
    expect not run_command("study/train.py").stdout.contains("noise")
  })
}

test "a trace that's cut short says so, and vouches for nothing" with scenarios {
  var script = "import random\ndef f0(): pass\n"
  for level in 1..40 {
    script.add("def f{level}(): f{level - 1}(); f{level - 1}()\n")
  }

  script.add("random.seed(1)\nf39()\nrandom.random()\nrandom.Random().random()\n")
  with_files([("a.py", script)], () => {
    result = run_command("a.py --effort 100")
    expect result.exit_code == 1 and result.stdout.contains("a.py:1: trace cut short")
    expect result.stdout.ends_with(
      "2 draws: 0 repeatable, 2 unknown, 0 not repeatable. 2 findings.\n"
    )
  })
}

const trials = `
  import argparse, random
  parser = argparse.ArgumentParser()
  parser.add_argument("--seed", default=0)
  parser.add_argument("--plot", action="store_true")
  args = parser.parse_args()
  for trial in range(5):
      split(data, random_state=1)
      random.seed(args.seed + trial)
      if args.plot: random.random()
      random.gauss(0, 1)
  `

const trials_report = """
  The generator made at a.py:7
    a.py:7  seed  split(data, random_state=1)  fixed at 1; the same whenever it's reached
    a.py:7  draw  split(data, random_state=1)  repeatable, seeded at a.py:7

  Python's shared generator (random)
    a.py:8   seed  random.seed(args.seed + trial)  from --seed; changes with the loop at a.py:6
    a.py:9   draw  random.random()                 repeatable, seeded at a.py:8
    a.py:10  draw  random.gauss(0, 1)              repeatable, seeded at a.py:8

  a.py:7: same seed in a loop
    `split(data, random_state=1)` uses the same seed on every turn of `for trial in range(5)` at a.py:6, so the turns draw the same numbers. Seed once before the loop, or put the trial number in the seed.

  a.py:9: optional step shifts later draws
    Whether `random.random()` runs depends on `args.plot` at a.py:9, and it changes what `random.gauss(0, 1)` draws at a.py:10. Give the step a generator of its own.

  3 draws: 3 repeatable, 0 unknown, 0 not repeatable. 2 findings.

  """

test "the map says where each seed comes from, and whether it changes between trials"
    with scenarios {
  with_files([("a.py", trials)], () => {
    expect run_command("a.py") == CommandResult { exit_code: 1, stdout: trials_report }
  })
}

const notebook = `
  {"cells": [{"cell_type": "code", "execution_count": null, "metadata": {}, "outputs": [], "source": ["import random\n", "print(random.random())"]}], "metadata": {}, "nbformat": 4, "nbformat_minor": 4}
  `

fn refusal(name: Str) -> CommandResult {
  stderr = "seedtrace: {name}: notebooks can't be read; export it as a script first\n"
  CommandResult { exit_code: 2, stderr }
}

test "a notebook is refused" with scenarios {
  with_files([("study.ipynb", notebook)], () => {
    expect run_command("study.ipynb") == refusal("study.ipynb")
  })
}

test "a script is refused just when its name ends in .ipynb, in any letter case" with scenarios {
  ending = ".{each("i", "I")}{each("pyn", "PYN", "pYn")}{each("b", "B")}"
  (name, is_notebook) = each(
    ("a{ending}", true),
    ("lab/a.py{ending}", true),
    ("a{ending}.py", false),
    ("a{ending}/b.py", false),
  )

  with_files([(name, each(notebook, "x = 1"))], () => {
    traced = CommandResult { stdout: "No random draws were found.\n" }
    expect run_command(name) == if is_notebook { refusal(name) } else { traced }
  })
}

fn expect_report(name: Str, script: Str, exit_code: u8, report: Str) {
  with_files([(name, script)], () => {
    expect run_command(name) == CommandResult { exit_code, stdout: "{report}\n" }
  })
}

test "shuffled folds are a draw from NumPy's shared generator" with scenarios {
  script = `
    import random
    from sklearn.model_selection import KFold

    random.seed(1)
    folds = KFold(5, shuffle=True)
    plain = KFold(5)
    `
  report = """
    Python's shared generator (random)
      folds.py:4  seed  random.seed(1)  fixed at 1

    NumPy's shared generator (numpy.random)
      folds.py:5  draw  KFold(5, shuffle=True)  NOT REPEATABLE

    folds.py:5: never seeded
      `KFold(5, shuffle=True)` draws from NumPy's shared generator (numpy.random), which is never seeded. The seed at folds.py:4 is for another generator.

    1 draw: 0 repeatable, 0 unknown, 1 not repeatable. 1 finding.
    """
  expect_report("folds.py", script, 1, report)
}

test "threads that share a generator can't be vouched for" with scenarios {
  script = `
    import random
    from concurrent.futures import ThreadPoolExecutor

    def run(trial):
        return sum(rng.random() for step in range(200000))

    rng = random.Random(1)
    with ThreadPoolExecutor(4) as pool:
        print(list(pool.map(run, range(4))))
    `
  report = """
    The generator made at threads.py:7
      threads.py:7  seed  random.Random(1)  fixed at 1
      threads.py:5  draw  rng.random()      unknown

    threads.py:5: can't tell (by way of threads.py:9)
      `rng.random()` is seeded at threads.py:9 from the state that a worker starts with, which can't be followed.

    1 draw: 0 repeatable, 1 unknown, 0 not repeatable. 1 finding.
    """
  expect_report("threads.py", script, 1, report)
}

test "a generator that a worker process inherits can't be vouched for" with scenarios {
  script = `
    import random
    from multiprocessing import Pool

    rng = random.Random(1)

    def run(trial):
        return sum(rng.random() for step in range(200000))

    if __name__ == "__main__":
        with Pool(4) as pool:
            print(pool.map(run, range(8)))
    `
  report = """
    The generator made at forked.py:4
      forked.py:4  seed  random.Random(1)  fixed at 1
      forked.py:7  draw  rng.random()      unknown

    forked.py:7: can't tell (by way of forked.py:11)
      `rng.random()` is seeded at forked.py:11 from the state that a worker starts with, which can't be followed.

    1 draw: 0 repeatable, 1 unknown, 0 not repeatable. 1 finding.
    """
  expect_report("forked.py", script, 1, report)
}

test "a generator that's made for one task stays repeatable" with scenarios {
  script = `
    import random
    from concurrent.futures import ThreadPoolExecutor

    def run(rng):
        return rng.random()

    with ThreadPoolExecutor(4) as pool:
        jobs = [pool.submit(run, random.Random(trial)) for trial in range(4)]
        print([job.result() for job in jobs])
    `
  report = """
    The generator made at own.py:8
      own.py:8  seed  random.Random(trial)  from fixed values; changes with the loop at own.py:8
      own.py:5  draw  rng.random()          repeatable, seeded at own.py:8

    1 draw: 1 repeatable, 0 unknown, 0 not repeatable. 0 findings.
    """
  expect_report("own.py", script, 0, report)
}

test "tasks that are each sent a copy of one generator repeat" with scenarios {
  script = `
    import random
    from concurrent.futures import ProcessPoolExecutor

    def run(rng):
        return rng.random()

    if __name__ == "__main__":
        rng = random.Random(1)
        with ProcessPoolExecutor(2) as pool:
            jobs = [pool.submit(run, rng) for trial in range(4)]
            print([job.result() for job in jobs])
    `
  report = """
    The generator made at pool.py:8
      pool.py:8  seed  random.Random(1)  fixed at 1
      pool.py:5  draw  rng.random()      repeatable, seeded at pool.py:8

    pool.py:10: same seed in a loop
      `pool.submit(run, rng)` copies the same generator state on every turn of `for trial in range(4)` at pool.py:10, so the turns draw the same numbers. Give each turn a generator with its own seed.

    1 draw: 1 repeatable, 0 unknown, 0 not repeatable. 1 finding.
    """
  expect_report("pool.py", script, 1, report)
}

test "trials that each copy one generator repeat" with scenarios {
  script = `
    import copy, random

    class World:
        def __init__(self):
            self.rng = random.Random(1)

    base = World()
    for trial in range(3):
        world = copy.deepcopy(base)
        print(world.rng.random())
    `
  report = """
    The generator made at clone.py:5 (by way of clone.py:7)
      clone.py:5  seed  random.Random(1)  fixed at 1

    The generator made at clone.py:9
      clone.py:9   seed  copy.deepcopy(base)  from the generator used at clone.py:9; the same whenever it's reached
      clone.py:10  draw  world.rng.random()   repeatable, seeded at clone.py:9

    clone.py:9: same seed in a loop
      `copy.deepcopy(base)` copies the same generator state on every turn of `for trial in range(3)` at clone.py:8, so the turns draw the same numbers. Give each turn a generator with its own seed.

    1 draw: 1 repeatable, 0 unknown, 0 not repeatable. 1 finding.
    """
  expect_report("clone.py", script, 1, report)
}

test "copies of a generator that moves on don't repeat" with scenarios {
  script = `
    import copy, random

    base = random.Random(1)
    for trial in range(3):
        rng = copy.deepcopy(base)
        print(rng.random())
        base.random()
    `
  report = """
    The generator made at moving.py:3
      moving.py:3  seed  random.Random(1)  fixed at 1
      moving.py:7  draw  base.random()     repeatable, seeded at moving.py:3

    The generator made at moving.py:5
      moving.py:5  seed  copy.deepcopy(base)  from the generator used at moving.py:5; changes with the loop at moving.py:4
      moving.py:6  draw  rng.random()         repeatable, seeded at moving.py:5

    2 draws: 2 repeatable, 0 unknown, 0 not repeatable. 0 findings.
    """
  expect_report("moving.py", script, 0, report)
}

const world_script = `
  import copy, multiprocessing, random
  from concurrent.futures import ProcessPoolExecutor

  class World:
      def __init__(self):
          self.rng = random.Random(1)

  def run(world, steps=1):
      return world.rng.random() * steps

  base = World()
  `

test "copies that are made first and mapped over by processes repeat" with scenarios {
  script = `
    worlds = [copy.deepcopy(base) for trial in range(4)]
    with multiprocessing.Pool(4) as pool:
        print(pool.map(run, worlds))
    `
  report = """
    The generator made at worlds.py:6 (by way of worlds.py:11)
      worlds.py:6  seed  random.Random(1)  fixed at 1

    The generator made at worlds.py:12
      worlds.py:12  seed  copy.deepcopy(base)  from the generator used at worlds.py:12; the same whenever it's reached
      worlds.py:9   draw  world.rng.random()   repeatable, seeded at worlds.py:12

    worlds.py:12: same seed in a loop
      `copy.deepcopy(base)` copies the same generator state on every turn of `for trial in range(4)` at worlds.py:12, so the turns draw the same numbers. Give each turn a generator with its own seed.

    1 draw: 1 repeatable, 0 unknown, 0 not repeatable. 1 finding.
    """
  expect_report("worlds.py", "{world_script}\n{script}", 1, report)
}

test "copies that are made first and submitted one by one repeat" with scenarios {
  script = `
    worlds = []
    for trial in range(4):
        worlds.append(copy.deepcopy(base))
    with ProcessPoolExecutor(4) as pool:
        jobs = [pool.submit(run, world) for world in worlds]
        print([job.result() for job in jobs])
    `
  report = """
    The generator made at jobs.py:6 (by way of jobs.py:11)
      jobs.py:6  seed  random.Random(1)  fixed at 1

    The generator made at jobs.py:14
      jobs.py:14  seed  copy.deepcopy(base)  from the generator used at jobs.py:14; the same whenever it's reached
      jobs.py:9   draw  world.rng.random()   repeatable, seeded at jobs.py:14

    jobs.py:14: same seed in a loop
      `copy.deepcopy(base)` copies the same generator state on every turn of `for trial in range(4)` at jobs.py:13, so the turns draw the same numbers. Give each turn a generator with its own seed.

    1 draw: 1 repeatable, 0 unknown, 0 not repeatable. 1 finding.
    """
  expect_report("jobs.py", "{world_script}\n{script}", 1, report)
}

test "copies that are held inside a task's arguments repeat" with scenarios {
  script = `
    tasks = [(copy.deepcopy(base), 5) for trial in range(4)]
    with multiprocessing.Pool(4) as pool:
        print(pool.starmap(run, tasks))
    `
  report = """
    The generator made at pairs.py:6 (by way of pairs.py:11)
      pairs.py:6  seed  random.Random(1)  fixed at 1

    The generator made at pairs.py:12
      pairs.py:12  seed  copy.deepcopy(base)  from the generator used at pairs.py:12; the same whenever it's reached
      pairs.py:9   draw  world.rng.random()   repeatable, seeded at pairs.py:12

    pairs.py:12: same seed in a loop
      `copy.deepcopy(base)` copies the same generator state on every turn of `for trial in range(4)` at pairs.py:12, so the turns draw the same numbers. Give each turn a generator with its own seed.

    1 draw: 1 repeatable, 0 unknown, 0 not repeatable. 1 finding.
    """
  expect_report("pairs.py", "{world_script}\n{script}", 1, report)
}

test "copies that are seeded before they're sent don't repeat" with scenarios {
  script = `
    worlds = []
    for trial in range(4):
        world = copy.deepcopy(base)
        world.rng.seed(trial)
        worlds.append(world)
    with multiprocessing.Pool(4) as pool:
        print(pool.map(run, worlds))
    `
  report = """
    The generator made at seeded.py:6 (by way of seeded.py:11)
      seeded.py:6  seed  random.Random(1)  fixed at 1

    The generator made at seeded.py:14
      seeded.py:14  seed  copy.deepcopy(base)    from the generator used at seeded.py:14; the same whenever it's reached
      seeded.py:15  seed  world.rng.seed(trial)  from fixed values; changes with the loop at seeded.py:13
      seeded.py:9   draw  world.rng.random()     repeatable, seeded at seeded.py:15

    1 draw: 1 repeatable, 0 unknown, 0 not repeatable. 0 findings.
    """
  expect_report("seeded.py", "{world_script}\n{script}", 0, report)
}

test "copies that are sent don't repeat if the original moved between them" with scenarios {
  script = `
    worlds = []
    for trial in range(4):
        base.rng.random()
        worlds.append(copy.deepcopy(base))
    with multiprocessing.Pool(4) as pool:
        print(pool.map(run, worlds))
    `
  report = """
    The generator made at moved.py:6 (by way of moved.py:11)
      moved.py:6   seed  random.Random(1)   fixed at 1
      moved.py:14  draw  base.rng.random()  repeatable, seeded at moved.py:6

    The generator made at moved.py:15
      moved.py:15  seed  copy.deepcopy(base)  from the generator used at moved.py:15; changes with the loop at moved.py:13
      moved.py:9   draw  world.rng.random()   repeatable, seeded at moved.py:15

    2 draws: 2 repeatable, 0 unknown, 0 not repeatable. 0 findings.
    """
  expect_report("moved.py", "{world_script}\n{script}", 0, report)
}

test "threads that give a shared generator one seed may or may not repeat" with scenarios {
  script = `
    import random
    from concurrent.futures import ThreadPoolExecutor

    def run(trial):
        random.seed(1)
        return sum(random.random() for step in range(200000))

    with ThreadPoolExecutor(4) as pool:
        print(list(pool.map(run, range(4))))
    `
  report = """
    Python's shared generator (random)
      threads.py:5  seed  random.seed(1)   from the order in which threads run, which can't be followed; the same whenever it's reached
      threads.py:6  draw  random.random()  unknown

    threads.py:5: can't tell (by way of threads.py:9)
      `random.seed(1)` uses the same seed on every turn of `pool.map(run, range(4))` at threads.py:9, but threads share this generator, so the turns may or may not draw the same numbers. Give each turn a generator with its own seed.

    threads.py:6: can't tell (by way of threads.py:9)
      `random.random()` is seeded at threads.py:5 from the order in which threads run, which can't be followed.

    1 draw: 0 repeatable, 1 unknown, 0 not repeatable. 2 findings.
    """
  expect_report("threads.py", script, 1, report)
}

test "that's so even if only a library draws from it" with scenarios {
  script = `
    import numpy as np
    import simulator
    from concurrent.futures import ThreadPoolExecutor

    def run(trial):
        np.random.seed(1)
        return simulator.simulate()

    with ThreadPoolExecutor(4) as pool:
        print(list(pool.map(run, range(4))))
    `
  report = """
    NumPy's shared generator (numpy.random)
      unseen.py:6  seed  np.random.seed(1)  from the order in which threads run, which can't be followed; the same whenever it's reached

    unseen.py:6: can't tell (by way of unseen.py:10)
      `np.random.seed(1)` uses the same seed on every turn of `pool.map(run, range(4))` at unseen.py:10, but threads share this generator, so the turns may or may not draw the same numbers. Give each turn a generator with its own seed.

    0 draws: 0 repeatable, 0 unknown, 0 not repeatable. 1 finding.
    """
  expect_report("unseen.py", script, 1, report)
}

test "processes that give a shared generator one seed repeat" with scenarios {
  script = `
    import random
    from concurrent.futures import ProcessPoolExecutor

    def run(trial):
        random.seed(1)
        return random.random()

    with ProcessPoolExecutor(4) as pool:
        print(list(pool.map(run, range(4))))
    `
  report = """
    Python's shared generator (random)
      procs.py:5  seed  random.seed(1)   fixed at 1; the same whenever it's reached
      procs.py:6  draw  random.random()  repeatable, seeded at procs.py:5

    procs.py:5: same seed in a loop (by way of procs.py:9)
      `random.seed(1)` uses the same seed on every turn of `pool.map(run, range(4))` at procs.py:9, so the turns draw the same numbers. Seed once before the loop, or put the trial number in the seed.

    1 draw: 1 repeatable, 0 unknown, 0 not repeatable. 1 finding.
    """
  expect_report("procs.py", script, 1, report)
}

test "one seed that starmap spreads beside the trial number is reported" with scenarios {
  script = `
    import multiprocessing, random
    def task(seed, trial):
        return random.Random(seed).random()
    multiprocessing.Pool().starmap(task, [(42, trial) for trial in range(4)])
    `
  with_files([("a.py", script)], () => {
    result = run_command("a.py")
    expect result.exit_code == 1 and result.stdout.contains("a.py:3: same seed in a loop")
    expect result.stdout.contains("fixed at 42; the same whenever it's reached")
  })
}

test "a loop that a library's clock ends is left to chance" with scenarios {
  script = `
    import random
    import pandas as pd
    random.seed(1)
    end = pd.Timestamp.now() + pd.Timedelta(seconds=1)
    while pd.Timestamp.now() < end:
        best = random.random()
    print(best)
    `
  report = """
    Python's shared generator (random)
      budget.py:3  seed  random.seed(1)   fixed at 1
      budget.py:6  draw  random.random()  NOT REPEATABLE

    budget.py:6: left to chance
      `random.random()` depends on `pd.Timestamp.now() < end` at budget.py:5, which takes a value from the clock.

    1 draw: 0 repeatable, 0 unknown, 1 not repeatable. 1 finding.
    """
  expect_report("budget.py", script, 1, report)
}

test "a loop that a timer's event ends can't be vouched for" with scenarios {
  script = `
    import random, threading
    stop = threading.Event()
    random.seed(1)
    threading.Timer(0.05, stop.set).start()
    while not stop.is_set():
        best = random.random()
    print(best)
    `
  report = """
    Python's shared generator (random)
      timer.py:3  seed  random.seed(1)   fixed at 1
      timer.py:6  draw  random.random()  unknown

    timer.py:6: can't tell
      `random.random()` depends on `stop.is_set()` at timer.py:5, which takes a value from the order in which the workers run, which can't be followed.

    1 draw: 0 repeatable, 1 unknown, 0 not repeatable. 1 finding.
    """
  expect_report("timer.py", script, 1, report)
}

const helper = "import random\n\ndef noise():\n    return random.random()\n"

fn path_refusal(location: Str) -> CommandResult {
  stderr =
    "seedtrace: {location}: this changes sys.path; name the folders that it adds with --path\n"
  CommandResult { exit_code: 2, stderr }
}

test "a script that changes sys.path is refused, unless there's a --path" with scenarios {
  script = "import sys\nsys.path.append(\"lib\")\nimport helpers\nprint(helpers.noise())\n"
  with_files([("run.py", script), ("lib/helpers.py", helper)], () => {
    expect run_command("run.py") == path_refusal("run.py:2")
    expect run_command("run.py --path lib").stdout.contains("lib/helpers.py:4: never seeded")
    expect run_command("run.py --path .")
      == CommandResult { stdout: "No random draws were found.\n" }
  })
}

test "the first --path that isn't a folder is refused" with scenarios {
  (options, named) = each(
    ("--path libb", "libb"),
    ("--path lib --path run.py --path libb", "run.py"),
    ("--path lib/helpers.py/ --path lib", "lib/helpers.py/"),
  )

  with_files(
    [("run.py", "import helpers\nprint(helpers.noise())\n"), ("lib/helpers.py", helper)],
    () => {
      expect run_command("run.py {options}")
        == CommandResult { exit_code: 2, stderr: "seedtrace: --path {named}: no such folder\n" }
    },
  )
}

test "the script's own first change to sys.path is named, and then those of its modules"
    with scenarios {
  change = "import sys\ndef unused(): sys.path.pop()\nsys.path.pop()\n"
  files: [(Str, [u8])] = [
    ("a.py", "import c\n{change}"),
    ("b.py", "import d, c"),
    ("c.py", change),
    ("d.py", "import lab.e"),
    ("lab/e.py", change),
    ("f.py", "import sys"),
  ]

  with_files(files, () => {
    expect run_command("a.py") == path_refusal("a.py:3")
    expect run_command("b.py") == path_refusal("lab/e.py:2")
    expect run_command("f.py").exit_code == 0
  })
}

test "eval may seed the shared generators, as exec may" with scenarios {
  script = `
    import random
    random.seed(1)
    eval("random.seed()")
    print(random.random())
    `
  report = """
    Python's shared generator (random)
      text.py:2  seed  random.seed(1)   fixed at 1
      text.py:4  draw  random.random()  unknown

    text.py:4: can't tell
      `random.random()` is seeded at text.py:3 from eval('random.seed()'), which can't be followed.

    1 draw: 0 repeatable, 1 unknown, 0 not repeatable. 1 finding.
    """
  expect_report("text.py", script, 1, report)
}

test "threads that give a library's objects one seed may or may not repeat" with scenarios {
  script = `
    import gym
    from concurrent.futures import ThreadPoolExecutor
    envs = [gym.make("CartPole-v1") for _ in range(2)]
    def run(i):
        envs[i % 2].seed(1)
        return envs[i % 2].reset()
    with ThreadPoolExecutor(4) as pool:
        print(list(pool.map(run, range(4))))
    `
  report = """
    A generator that can't be traced
      envs.py:5  seed  envs[i % 2].seed(1)  fixed at 1; the same whenever it's reached

    envs.py:5: can't tell (by way of envs.py:8)
      `envs[i % 2].seed(1)` uses the same seed on every turn of `pool.map(run, range(4))` at envs.py:8, but threads may share this generator, so the turns may or may not draw the same numbers. Give each turn a generator with its own seed.

    0 draws: 0 repeatable, 0 unknown, 0 not repeatable. 1 finding.
    """
  expect_report("envs.py", script, 1, report)
}

test "trials that give TensorFlow's draws their own seeds don't repeat" with scenarios {
  script = `
    import tensorflow as tf
    for trial in range(4):
        tf.random.set_seed(1)
        print(tf.random.normal([3], seed=trial))
    `
  report = """
    TensorFlow's shared generator
      noise.py:3  seed  tf.random.set_seed(1)              fixed at 1; the same whenever it's reached
      noise.py:4  draw  tf.random.normal([3], seed=trial)  repeatable, seeded at noise.py:3

    1 draw: 1 repeatable, 0 unknown, 0 not repeatable. 0 findings.
    """
  expect_report("noise.py", script, 0, report)
}

test "asyncio's tasks that share a generator can't be vouched for" with scenarios {
  script = `
    import asyncio, os, random
    rng = random.Random(1)
    async def run(trial):
        await asyncio.to_thread(os.listdir, ".")
        return rng.random()
    async def main():
        print(await asyncio.gather(*[run(t) for t in range(8)]))
    asyncio.run(main())
    `
  report = """
    The generator made at tasks.py:2
      tasks.py:2  seed  random.Random(1)  fixed at 1
      tasks.py:5  draw  rng.random()      unknown

    tasks.py:5: can't tell (by way of tasks.py:7, tasks.py:8)
      `rng.random()` is seeded at tasks.py:7 from the state that a worker starts with, which can't be followed.

    1 draw: 0 repeatable, 1 unknown, 0 not repeatable. 1 finding.
    """
  expect_report("tasks.py", script, 1, report)
}

test "a shuffled set of words is spoiled, whatever hash seed the script sets" with scenarios {
  script = `
    import os, random
    os.environ["PYTHONHASHSEED"] = "0"
    random.seed(0)
    words = "the quick brown fox jumps over the lazy dog".split()
    vocab = list(set(words))
    random.shuffle(vocab)
    print(vocab[:3], random.random())
    `
  report = """
    Python's shared generator (random)
      vocab.py:3  seed  random.seed(0)         fixed at 0
      vocab.py:6  draw  random.shuffle(vocab)  NOT REPEATABLE
      vocab.py:7  draw  random.random()        repeatable, seeded at vocab.py:3

    vocab.py:6: unstable order
      `random.shuffle(vocab)` depends on the order of `set(words)` at vocab.py:5, which can differ between runs unless it's sorted.

    2 draws: 1 repeatable, 0 unknown, 1 not repeatable. 1 finding.
    """
  expect_report("vocab.py", script, 1, report)
}

test "a seeded split of a module's listing is spoiled" with scenarios {
  script = `
    from sklearn.model_selection import train_test_split
    from data import images
    files = images("data")
    train, test = train_test_split(files, random_state=0)
    `
  module = `
    import os
    def images(folder):
        names = os.listdir(folder)
        return [os.path.join(folder, n) for n in names if n.endswith(".png")]
    `
  report = """
    The generator made at split.py:4
      split.py:4  seed  train_test_split(files, random_state=0)  fixed at 0
      split.py:4  draw  train_test_split(files, random_state=0)  NOT REPEATABLE

    split.py:4: unstable order
      `train_test_split(files, random_state=0)` depends on the order of `os.listdir(folder)` at data.py:3, which can differ between runs unless it's sorted.

    1 draw: 0 repeatable, 0 unknown, 1 not repeatable. 1 finding.
    """
  with_files([("split.py", script), ("data.py", module)], () => {
    expect run_command("split.py") == CommandResult { exit_code: 1, stdout: "{report}\n" }
  })
}

test "a loop over a set spoils its draws and the later ones" with scenarios {
  script = `
    import random
    subjects = {"ann", "bob", "cy", "di"}
    random.seed(1)
    arm = {}
    for s in subjects:
        arm[s] = random.randrange(len(s))
    print(sorted(arm.items()), random.random())
    random.seed(2)
    print(random.gauss(0, 1))
    `
  report = """
    Python's shared generator (random)
      arms.py:3  seed  random.seed(1)            fixed at 1
      arms.py:6  draw  random.randrange(len(s))  NOT REPEATABLE
      arms.py:7  draw  random.random()           NOT REPEATABLE
      arms.py:8  seed  random.seed(2)            fixed at 2
      arms.py:9  draw  random.gauss(0, 1)        repeatable, seeded at arms.py:8

    arms.py:6: unstable order
      `random.randrange(len(s))` depends on the order of `\{'ann', 'bob', 'cy', 'di'}` at arms.py:2, which can differ between runs unless it's sorted. This affects draws on 1 more line.

    3 draws: 1 repeatable, 0 unknown, 2 not repeatable. 1 finding.
    """
  expect_report("arms.py", script, 1, report)
}

test "a permutation of a listing's positions is spoiled" with scenarios {
  script = `
    import glob
    import numpy as np
    rng = np.random.default_rng(0)
    files = glob.glob("data/*.png")
    order = rng.permutation(len(files))
    train = [files[i] for i in order[:80]]
    noise = rng.normal(size=len(files))
    `
  report = """
    The generator made at index.py:3
      index.py:3  seed  np.random.default_rng(0)     fixed at 0
      index.py:5  draw  rng.permutation(len(files))  NOT REPEATABLE
      index.py:7  draw  rng.normal(size=len(files))  repeatable, seeded at index.py:3

    index.py:5: unstable order
      `rng.permutation(len(files))` depends on the order of `glob.glob('data/*.png')` at index.py:4, which can differ between runs unless it's sorted.

    2 draws: 1 repeatable, 0 unknown, 1 not repeatable. 1 finding.
    """
  expect_report("index.py", script, 1, report)
}

test "a draw from results in the order that workers finish is spoiled" with scenarios {
  script = `
    import random
    from multiprocessing import Pool
    def score(i):
        return sum(range(i * 10000))
    if __name__ == "__main__":
        with Pool(4) as pool:
            scores = list(pool.imap_unordered(score, range(20)))
        rng = random.Random(1)
        print(rng.choices(scores, k=5))
    `
  report = """
    The generator made at boot.py:8
      boot.py:8  seed  random.Random(1)          fixed at 1
      boot.py:9  draw  rng.choices(scores, k=5)  NOT REPEATABLE

    boot.py:9: unstable order
      `rng.choices(scores, k=5)` depends on the order of `pool.imap_unordered(score, range(20))` at boot.py:7, which can differ between runs unless it's sorted.

    1 draw: 0 repeatable, 0 unknown, 1 not repeatable. 1 finding.
    """
  expect_report("boot.py", script, 1, report)
}

test "ties and slices aren't mended by a sort" with scenarios {
  script = `
    import os, random
    random.seed(0)
    by_length = sorted({"ox", "cat", "dog"}, key=len)
    print(random.choice(by_length))
    some = sorted(os.listdir(".")[:100])
    print(random.choice(some))
    `
  report = """
    Python's shared generator (random)
      ties.py:2  seed  random.seed(0)            fixed at 0
      ties.py:4  draw  random.choice(by_length)  NOT REPEATABLE
      ties.py:6  draw  random.choice(some)       NOT REPEATABLE

    ties.py:4: unstable order
      `random.choice(by_length)` depends on the order of `\{'ox', 'cat', 'dog'}` at ties.py:3, which can differ between runs unless it's sorted.

    ties.py:6: unstable order
      `random.choice(some)` depends on the order of `os.listdir('.')` at ties.py:5, which can differ between runs unless it's sorted.

    2 draws: 0 repeatable, 0 unknown, 2 not repeatable. 2 findings.
    """
  expect_report("ties.py", script, 1, report)
}

test "sorted data, sizes and sets of numbers are sound" with scenarios {
  script = `
    import os, random
    random.seed(0)
    files = os.listdir(".")
    files.sort()
    random.shuffle(files)
    names = {"ann", "bob", "cy"}
    print(random.choice(sorted(names)))
    print(random.randrange(len(names)))
    rest = list(set(range(10)) - {2, 3})
    print(random.sample(rest, 3))
    for name in names:
        print(name in files)
    print(random.random())
    `
  report = """
    Python's shared generator (random)
      sound.py:2   seed  random.seed(0)                fixed at 0
      sound.py:5   draw  random.shuffle(files)         repeatable, seeded at sound.py:2
      sound.py:7   draw  random.choice(sorted(names))  repeatable, seeded at sound.py:2
      sound.py:8   draw  random.randrange(len(names))  repeatable, seeded at sound.py:2
      sound.py:10  draw  random.sample(rest, 3)        repeatable, seeded at sound.py:2
      sound.py:13  draw  random.random()               repeatable, seeded at sound.py:2

    5 draws: 5 repeatable, 0 unknown, 0 not repeatable. 0 findings.
    """
  expect_report("sound.py", script, 0, report)
}

test "an unseeded shuffle of a listing has just its own finding" with scenarios {
  script = `
    import os, random
    files = os.listdir(".")
    random.shuffle(files)
    print(files[:3])
    `
  report = """
    Python's shared generator (random)
      unseeded.py:3  draw  random.shuffle(files)  NOT REPEATABLE

    unseeded.py:3: never seeded
      `random.shuffle(files)` draws from Python's shared generator (random), which is never seeded.

    1 draw: 0 repeatable, 0 unknown, 1 not repeatable. 1 finding.
    """
  expect_report("unseeded.py", script, 1, report)
}

test "noise that's added to an unzipped column is in the report" with scenarios {
  script = `
    import random
    X, Y = [0.1, 0.2, 0.3, 0.4], [0, 1, 0, 1]
    random.seed(0)
    both = list(zip(X, Y))
    random.shuffle(both)
    X, Y = zip(*both)
    noise = random.Random()
    print([x + noise.gauss(0, 1) for x in X])
    `
  report = """
    Python's shared generator (random)
      noise.py:3  seed  random.seed(0)        fixed at 0
      noise.py:5  draw  random.shuffle(both)  repeatable, seeded at noise.py:3

    The generator made at noise.py:7
      noise.py:7  make  random.Random()    with no seed
      noise.py:8  draw  noise.gauss(0, 1)  NOT REPEATABLE

    noise.py:8: never seeded
      `noise.gauss(0, 1)` draws from the generator made at noise.py:7, which is never seeded. The seed at noise.py:3 is for another generator.

    2 draws: 1 repeatable, 0 unknown, 1 not repeatable. 1 finding.
    """
  expect_report("noise.py", script, 1, report)
}

test "one seed on every turn over a column is the same seed in a loop" with scenarios {
  script = `
    import random
    runs = [(f"run{i}", i) for i in range(3)]
    names, numbers = map(list, zip(*runs))
    for trial in numbers:
        random.seed(42)
        print(trial, random.random())
    `
  report = """
    Python's shared generator (random)
      trials.py:5  seed  random.seed(42)  fixed at 42; the same whenever it's reached
      trials.py:6  draw  random.random()  repeatable, seeded at trials.py:5

    trials.py:5: same seed in a loop
      `random.seed(42)` uses the same seed on every turn of `for trial in numbers` at trials.py:4, so the turns draw the same numbers. Seed once before the loop, or put the trial number in the seed.

    1 draw: 1 repeatable, 0 unknown, 0 not repeatable. 1 finding.
    """
  expect_report("trials.py", script, 1, report)
}

test "a column of times is seen to come from the clock" with scenarios {
  script = `
    import random, time
    runs = [(f"run{i}", time.time_ns()) for i in range(3)]
    names, seeds = zip(*runs)
    random.seed(0)
    for seed in seeds:
        random.seed(seed)
    print(random.random())
    `
  report = """
    Python's shared generator (random)
      clock.py:4  seed  random.seed(0)     fixed at 0
      clock.py:6  seed  random.seed(seed)  from the clock; changes with the loop at clock.py:5
      clock.py:7  draw  random.random()    NOT REPEATABLE

    clock.py:7: unrepeatable seed
      `random.random()` is seeded at clock.py:6 from the clock.

    1 draw: 0 repeatable, 0 unknown, 1 not repeatable. 1 finding.
    """
  expect_report("clock.py", script, 1, report)
}

test "a draw for each word of flattened documents is in the report" with scenarios {
  script = `
    import itertools, random
    docs = [line.split() for line in open("text.txt")]
    words = list(itertools.chain(*docs))
    print([w for w in words if random.random() < 0.5])
    `
  report = """
    Python's shared generator (random)
      drop.py:4  draw  random.random()  NOT REPEATABLE

    drop.py:4: never seeded
      `random.random()` draws from Python's shared generator (random), which is never seeded.

    1 draw: 0 repeatable, 0 unknown, 1 not repeatable. 1 finding.
    """
  expect_report("drop.py", script, 1, report)
}

test "a set of flattened or unzipped data has an unstable order" with scenarios {
  script = `
    import itertools, random
    docs = [line.split() for line in open("text.txt")]
    words = itertools.chain(*docs)
    vocab = list(set(words))
    random.Random(0).shuffle(vocab)
    rows = [(doc[0], doc[1]) for doc in docs]
    texts, labels = zip(*rows)
    classes = list(set(labels))
    print(vocab, random.Random(1).choice(classes))
    `
  report = """
    The generator made at vocab.py:5
      vocab.py:5  seed  random.Random(0)                 fixed at 0
      vocab.py:5  draw  random.Random(0).shuffle(vocab)  NOT REPEATABLE

    The generator made at vocab.py:9
      vocab.py:9  seed  random.Random(1)                  fixed at 1
      vocab.py:9  draw  random.Random(1).choice(classes)  NOT REPEATABLE

    vocab.py:5: unstable order
      `random.Random(0).shuffle(vocab)` depends on the order of `set(words)` at vocab.py:4, which can differ between runs unless it's sorted.

    vocab.py:9: unstable order
      `random.Random(1).choice(classes)` depends on the order of `set(labels)` at vocab.py:8, which can differ between runs unless it's sorted.

    2 draws: 0 repeatable, 0 unknown, 2 not repeatable. 2 findings.
    """
  expect_report("vocab.py", script, 1, report)
}

test "loops over a point, a batch and an updated set are followed" with scenarios {
  script = `
    import itertools, random
    grid = [[i, i + 1] for i in range(2)]
    for point in itertools.product(*grid):
        print([x + random.gauss(0, 1) for x in point])
    for batch in zip(*[iter(range(6))] * 2):
        print([x + random.random() for x in batch])
    ids = set()
    ids.update([], [1, 2])
    print([random.uniform(0, i) for i in ids])
    `
  report = """
    Python's shared generator (random)
      rows.py:4  draw  random.gauss(0, 1)    NOT REPEATABLE
      rows.py:6  draw  random.random()       NOT REPEATABLE
      rows.py:9  draw  random.uniform(0, i)  NOT REPEATABLE

    rows.py:4: never seeded
      `random.gauss(0, 1)` draws from Python's shared generator (random), which is never seeded. This affects draws on 2 more lines.

    3 draws: 0 repeatable, 0 unknown, 3 not repeatable. 1 finding.
    """
  expect_report("rows.py", script, 1, report)
}

test "fixed seeds beside times, and a column of sorted rows, are sound" with scenarios {
  script = `
    import os, random, time
    runs = [(time.time(), i) for i in range(3)]
    stamps, seeds = zip(*runs)
    for seed in seeds:
        print(random.Random(seed).random())
    names, sizes = zip(*sorted((f, len(f)) for f in os.listdir(".")))
    rng = random.Random(7)
    for name in names:
        print(name, rng.random())
    `
  report = """
    The generator made at sound.py:5
      sound.py:5  seed  random.Random(seed)           from fixed values; changes with the loop at sound.py:4
      sound.py:5  draw  random.Random(seed).random()  repeatable, seeded at sound.py:5

    The generator made at sound.py:7
      sound.py:7  seed  random.Random(7)  fixed at 7
      sound.py:9  draw  rng.random()      repeatable, seeded at sound.py:7

    2 draws: 2 repeatable, 0 unknown, 0 not repeatable. 0 findings.
    """
  expect_report("sound.py", script, 0, report)
}

// The option may come before the script or after it.
fn expect_fixed_report(name: Str, script: Str, exit_code: u8, report: Str) {
  stdout = "Assuming that PYTHONHASHSEED is fixed.\n\n{report}\n"
  with_files([(name, script)], () => {
    for command in ["{name} --fixed-hash-seed", "--fixed-hash-seed {name}"] {
      expect run_command(command) == CommandResult { exit_code, stdout }
    }
  })
}

test "a fixed hash seed is announced even if there are no draws" with scenarios {
  expect_fixed_report("plain.py", `print(sorted({"b", "a"}))`, 0, "No random draws were found.")
}

test "a refusal doesn't announce a fixed hash seed, and the help describes it" with scenarios {
  with_files(
    [("a.py", "y = ("), ("b.py", "import sys\nsys.path.append('lib')"), ("c.py", "")],
    () => {
      for rest in ["a.py", "b.py", "missing.py", "a.ipynb", "c.py --path nowhere", "c.py 0"] {
        refusal = run_command("--fixed-hash-seed {rest}")
        expect refusal.exit_code == 2 and refusal.stdout == ""
      }

      expect run_command("c.py --fixed-hash-seed=0").exit_code == 2
      expect run_command("--help").stdout.contains("--fixed-hash-seed  assume that every run has")
    },
  )
}

test "with a fixed hash seed, a name's hash changes with its loop" with scenarios {
  script = `
    import random
    for name in ["control", "low", "high"]:
        rng = random.Random(hash(name) % 1000)
        print(name, rng.random())
    `
  report = """
    The generator made at arms.py:3
      arms.py:3  seed  random.Random(hash(name) % 1000)  from fixed values; changes with the loop at arms.py:2
      arms.py:4  draw  rng.random()                      repeatable, seeded at arms.py:3

    1 draw: 1 repeatable, 0 unknown, 0 not repeatable. 0 findings.
    """
  expect_fixed_report("arms.py", script, 0, report)
}

test "with a fixed hash seed, an option's hash is from that option" with scenarios {
  script = `
    import argparse, random
    parser = argparse.ArgumentParser()
    parser.add_argument("--name", default="baseline")
    args = parser.parse_args()
    random.seed(hash(args.name))
    print(random.random())
    `
  report = """
    Python's shared generator (random)
      named.py:5  seed  random.seed(hash(args.name))  from --name
      named.py:6  draw  random.random()               repeatable, seeded at named.py:5

    1 draw: 1 repeatable, 0 unknown, 0 not repeatable. 0 findings.
    """
  expect_fixed_report("named.py", script, 0, report)
}

test "with a fixed hash seed, one string's hash repeats in a loop" with scenarios {
  script = `
    import random
    for trial in range(5):
        rng = random.Random(hash("baseline"))
        print(rng.random())
    `
  report = """
    The generator made at trials.py:3
      trials.py:3  seed  random.Random(hash('baseline'))  from fixed values; the same whenever it's reached
      trials.py:4  draw  rng.random()                     repeatable, seeded at trials.py:3

    trials.py:3: same seed in a loop
      `random.Random(hash('baseline'))` uses the same seed on every turn of `for trial in range(5)` at trials.py:2, so the turns draw the same numbers. Seed once before the loop, or put the trial number in the seed.

    1 draw: 1 repeatable, 0 unknown, 0 not repeatable. 1 finding.
    """
  expect_fixed_report("trials.py", script, 1, report)
}

test "with a fixed hash seed, a shuffled set of words is repeatable" with scenarios {
  script = `
    import random
    words = "the cat sat on the mat with a dog".split()
    rng = random.Random(7)
    vocab = list(set(words))
    rng.shuffle(vocab)
    print(vocab)
    `
  report = """
    The generator made at vocab.py:3
      vocab.py:3  seed  random.Random(7)    fixed at 7
      vocab.py:5  draw  rng.shuffle(vocab)  repeatable, seeded at vocab.py:3

    1 draw: 1 repeatable, 0 unknown, 0 not repeatable. 0 findings.
    """
  expect_fixed_report("vocab.py", script, 0, report)
}

test "with a fixed hash seed, so is a loop over a file's pairs of words" with scenarios {
  script = `
    import random
    random.seed(0)
    words = open("corpus.txt").read().split()
    pairs = frozenset(zip(words, words[1:]))
    weights = {}
    for pair in pairs:
        weights[pair] = random.gauss(0, 1)
    print(weights, random.random())
    `
  report = """
    Python's shared generator (random)
      embed.py:2  seed  random.seed(0)      fixed at 0
      embed.py:7  draw  random.gauss(0, 1)  repeatable, seeded at embed.py:2
      embed.py:8  draw  random.random()     repeatable, seeded at embed.py:2

    2 draws: 2 repeatable, 0 unknown, 0 not repeatable. 0 findings.
    """
  expect_fixed_report("embed.py", script, 0, report)
}

test "a fixed hash seed excuses neither a listing nor a missing seed" with scenarios {
  script = `
    import os, random
    rng = random.Random(1)
    print(rng.choice(list({"red", "green", "blue"})))
    print(rng.choice(os.listdir("data")))
    print(random.random())
    `
  report = """
    The generator made at files.py:2
      files.py:2  seed  random.Random(1)                            fixed at 1
      files.py:3  draw  rng.choice(list(\{'red', 'green', 'blue'}))  repeatable, seeded at files.py:2
      files.py:4  draw  rng.choice(os.listdir('data'))              NOT REPEATABLE

    Python's shared generator (random)
      files.py:5  draw  random.random()  NOT REPEATABLE

    files.py:4: unstable order
      `rng.choice(os.listdir('data'))` depends on the order of `os.listdir('data')` at files.py:4, which can differ between runs unless it's sorted.

    files.py:5: never seeded
      `random.random()` draws from Python's shared generator (random), which is never seeded. The seed at files.py:2 is for another generator.

    3 draws: 1 repeatable, 0 unknown, 2 not repeatable. 2 findings.
    """
  expect_fixed_report("files.py", script, 1, report)
}

test "setting the hash seed before importing random changes nothing" with scenarios {
  script = `
    import os
    os.environ["PYTHONHASHSEED"] = "0"
    import random
    words = "the cat sat on the mat with a dog".split()
    rng = random.Random(7)
    vocab = list(set(words))
    rng.shuffle(vocab)
    print(vocab)
    `
  report = """
    The generator made at inside.py:5
      inside.py:5  seed  random.Random(7)    fixed at 7
      inside.py:7  draw  rng.shuffle(vocab)  NOT REPEATABLE

    inside.py:7: unstable order
      `rng.shuffle(vocab)` depends on the order of `set(words)` at inside.py:6, which can differ between runs unless it's sorted.

    1 draw: 0 repeatable, 0 unknown, 1 not repeatable. 1 finding.
    """
  expect_report("inside.py", script, 1, report)
}

test "with a fixed hash seed, a set of a listing is blamed on the listing" with scenarios {
  script = `
    import os, random
    names = set(os.listdir("data"))
    random.Random(1).choice(list(names))
    `
  report = """
    The generator made at names.py:3
      names.py:3  seed  random.Random(1)                      fixed at 1
      names.py:3  draw  random.Random(1).choice(list(names))  NOT REPEATABLE

    names.py:3: unstable order
      `random.Random(1).choice(list(names))` depends on the order of `os.listdir('data')` at names.py:2, which can differ between runs unless it's sorted.

    1 draw: 0 repeatable, 0 unknown, 1 not repeatable. 1 finding.
    """
  expect_fixed_report("names.py", script, 1, report)
}

test "an option that's left out isn't a seed for a library" with scenarios {
  script = `
    import argparse
    import networkx as nx
    p = argparse.ArgumentParser()
    p.add_argument("--seed", type=int)
    args = p.parse_args()
    graph = nx.gnp_random_graph(9, 0.5, seed=args.seed)
    print(graph.edges)
    `
  report = """
    The generator made at s.py:6
      s.py:6  seed  nx.gnp_random_graph(9, 0.5, seed=args.seed)  from --seed and the operating system when the seed is None
      s.py:6  draw  nx.gnp_random_graph(9, 0.5, seed=args.seed)  NOT REPEATABLE

    s.py:6: unrepeatable seed
      `nx.gnp_random_graph(9, 0.5, seed=args.seed)` is seeded at s.py:6 from the operating system when the seed is None.

    1 draw: 0 repeatable, 0 unknown, 1 not repeatable. 1 finding.
    """
  expect_report("s.py", script, 1, report)
}

test "a None that the script writes itself leaves a library's seed as it was" with scenarios {
  script = `
    import argparse
    import gymnasium as gym
    p = argparse.ArgumentParser()
    p.add_argument("--seed", type=int, default=0)
    args = p.parse_args()
    env = gym.make("CartPole-v1")
    for episode in range(3):
        env.reset(seed=args.seed if episode == 0 else None)
    `
  report = """
    The generator made at s.py:8
      s.py:8  seed  env.reset(seed=args.seed if episode == 0 else...  from --seed; changes with the loop at s.py:7
      s.py:8  draw  env.reset(seed=args.seed if episode == 0 else...  repeatable, seeded at s.py:8

    1 draw: 1 repeatable, 0 unknown, 0 not repeatable. 0 findings.
    """
  expect_report("s.py", script, 0, report)
}

test "trials that merge one file's settings with their number repeat" with scenarios {
  script = `
    import json, random
    base = json.load(open("c.json"))
    for trial in range(3):
        config = {**base, "trial": trial}
        rng = random.Random(config["seed"])
        print(rng.random())
    `
  report = """
    The generator made at s.py:5
      s.py:5  seed  random.Random(config['seed'])  from a file; the same whenever it's reached
      s.py:6  draw  rng.random()                   repeatable, seeded at s.py:5

    s.py:5: same seed in a loop
      `random.Random(config['seed'])` uses the same seed on every turn of `for trial in range(3)` at s.py:3, so the turns draw the same numbers. Seed once before the loop, or put the trial number in the seed.

    1 draw: 1 repeatable, 0 unknown, 0 not repeatable. 1 finding.
    """
  expect_report("s.py", script, 1, report)
}

test "trials that each read their seed from one file may or may not repeat" with scenarios {
  script = `
    import json, random
    for trial in range(3):
        config = json.load(open("c.json"))
        rng = random.Random(config["seed"])
        print(rng.random())
    `
  report = """
    The generator made at s.py:4
      s.py:4  seed  random.Random(config['seed'])  from a file; may change with the loop at s.py:2
      s.py:5  draw  rng.random()                   repeatable, seeded at s.py:4

    s.py:4: can't tell
      `random.Random(config['seed'])` takes its seed from a file that's read again during `for trial in range(3)` at s.py:2, so the turns draw the same numbers unless the file is rewritten. Seed once before the loop, or put the trial number in the seed.

    1 draw: 1 repeatable, 0 unknown, 0 not repeatable. 1 finding.
    """
  expect_report("s.py", script, 1, report)
}

test "a module that's imported by its name is followed" with scenarios {
  script = `
    import importlib
    model = importlib.import_module("noise")
    print(model.run())
    `
  report = """
    Python's shared generator (random)
      noise.py:3  draw  random.random()  NOT REPEATABLE

    noise.py:3: never seeded (by way of s.py:3)
      `random.random()` draws from Python's shared generator (random), which is never seeded.

    1 draw: 0 repeatable, 0 unknown, 1 not repeatable. 1 finding.
    """
  with_files(
    [("s.py", script), ("noise.py", "import random\ndef run():\n    return random.random()\n")],
    () => {
      expect run_command("s.py") == CommandResult { exit_code: 1, stdout: "{report}\n" }
    },
  )
}

test "a module seeds itself once in each process, however many trials import it" with scenarios {
  run = "import multiprocessing\ndef run(trial): import noise\n"
  files: [(Str, [u8])] = [
    ("noise.py", "import random\nrandom.seed(0)\nrandom.random()"),
    ("a.py", "{run}for trial in range(3): run(trial)"),
    (
      "b.py",
      "{run}for trial in range(3): multiprocessing.Process(target=run, args=[trial]).start()",
    ),
  ]
  with_files(files, () => {
    expect run_command("a.py").exit_code == 0
    expect run_command("b.py").stdout.contains("noise.py:2: same seed in a loop")
  })
}

test "an import by name is refused, or taken for a library, just as a statement is" with scenarios {
  files: [(Str, [u8])] = [
    ("bad.py", "x = ("),
    ("a.py", "__import__('bad')"),
    ("b.py", "__import__('random').random()"),
    ("c.py", `for name in ["", "../bad", "./bad", "a\0", "/bad", "a..b"]: __import__(name)`),
  ]
  with_files(files, () => {
    expect run_command("a.py")
      == CommandResult { exit_code: 2, stderr: "seedtrace: bad.py:1: '(' was never closed\n" }
    expect run_command("b.py").stdout.contains("b.py:1: never seeded")
    expect run_command("c.py") == CommandResult { stdout: "No random draws were found.\n" }
  })
}

test "a module may undo a seeding, whether or not its name can be read" with scenarios {
  start = "import random, sys\nrandom.seed(1)\n"
  files: [(Str, [u8])] = [
    ("undo.py", "import random\nrandom.seed()"),
    ("draw.py", "import random\nrandom.random()"),
    ("a.py", "{start}for name in ['undo', 'draw']: __import__(name)"),
    ("b.py", "{start}__import__(sys.argv[1])\nrandom.random()\nrandom.Random(1).random()"),
  ]
  with_files(files, () => {
    expect run_command("a.py").stdout.contains("draw.py:2: unrepeatable seed")
    expect run_command("b.py").stdout
      .ends_with("1 repeatable, 1 unknown, 0 not repeatable. 2 findings.\n")
  })
}

test "a module whose name can't be read is a finding, though no draw was found" with scenarios {
  script = `
    import importlib, sys
    importlib.import_module(sys.argv[1]).run()
    `
  report = """
    s.py:2: can't tell
      `importlib.import_module(sys.argv[1])` may import a module whose name can't be read, so its draws and seedings are missing here.

    0 draws: 0 repeatable, 0 unknown, 0 not repeatable. 1 finding.
    """
  expect_report("s.py", script, 1, report)
}

test "the hash of built text can't be vouched for" with scenarios {
  script = `
    import random
    for trial in range(2):
        rng = random.Random(hash("run{}".format(trial)))
        print(rng.random())
    `
  report = """
    The generator made at s.py:3
      s.py:3  seed  random.Random(hash('run\{}'.format(trial)))  from a hash() of what may be a string, which can't be followed; may change with the loop at s.py:2
      s.py:4  draw  rng.random()                                unknown

    s.py:4: can't tell
      `rng.random()` is seeded at s.py:3 from a hash() of what may be a string, which can't be followed.

    1 draw: 0 repeatable, 1 unknown, 0 not repeatable. 1 finding.
    """
  expect_report("s.py", script, 1, report)
}

test "nor can the hash of a function, even with a fixed hash seed" with scenarios {
  script = `
    import random
    def model(): pass
    rng = random.Random(hash(model))
    print(rng.random())
    `
  report = """
    Assuming that PYTHONHASHSEED is fixed.

    The generator made at s.py:3
      s.py:3  seed  random.Random(hash(model))  from a hash() of what may be an object's address, which can't be followed
      s.py:4  draw  rng.random()                unknown

    s.py:4: can't tell
      `rng.random()` is seeded at s.py:3 from a hash() of what may be an object's address, which can't be followed.

    1 draw: 0 repeatable, 1 unknown, 0 not repeatable. 1 finding.
    """
  with_files([("s.py", script)], () => {
    expect run_command("s.py --fixed-hash-seed")
      == CommandResult { exit_code: 1, stdout: "{report}\n" }
  })
}

test "a loop over a function that yields until a deadline is left to chance" with scenarios {
  script = `
    import itertools, random, time
    def budget(seconds):
        end = time.time() + seconds
        while time.time() < end:
            yield 1
    rng = random.Random(1)
    for step in budget(0.01):
        rng.random()
    print(rng.random())
    `
  report = """
    The generator made at s.py:6
      s.py:6  seed  random.Random(1)  fixed at 1
      s.py:8  draw  rng.random()      NOT REPEATABLE
      s.py:9  draw  rng.random()      NOT REPEATABLE

    s.py:8: left to chance
      `rng.random()` depends on `for step in budget(0.01)` at s.py:7, which takes a value from the clock. This affects draws on 1 more line.

    2 draws: 0 repeatable, 0 unknown, 2 not repeatable. 1 finding.
    """
  expect_report("s.py", script, 1, report)
}

test "so is one that takewhile ends at a deadline" with scenarios {
  script = `
    import random, time
    from itertools import count, takewhile
    end = time.time() + 0.01
    def in_time(step):
        return time.time() < end
    rng = random.Random(1)
    for step in takewhile(in_time, count()):
        rng.random()
    print(rng.random())
    `
  report = """
    The generator made at s.py:6
      s.py:6  seed  random.Random(1)  fixed at 1
      s.py:8  draw  rng.random()      NOT REPEATABLE
      s.py:9  draw  rng.random()      NOT REPEATABLE

    s.py:8: left to chance
      `rng.random()` depends on `for step in takewhile(in_time, count())` at s.py:7, which takes a value from the clock. This affects draws on 1 more line.

    2 draws: 0 repeatable, 0 unknown, 2 not repeatable. 1 finding.
    """
  expect_report("s.py", script, 1, report)
}
