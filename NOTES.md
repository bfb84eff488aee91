# Notes

## Open questions
- **What if I draw from or seed a generator just after handing it to a process pool?** The ticket asks
  for no finding when the original moves between copies. But a pool makes its copy some time after the
  call, and real runs of such a script differ, so rule 6 wins: the task's draws are unknown unless I
  wait for the task first. They're never reported as repeating.
- **Does `random.seed(1)` in each of a pool's threads repeat?** It's still reported so, as before, though
  the threads may interleave and get different numbers, against rule 7. Their draws are unknown anyway.

## Rules that must always hold
1. A draw is called repeatable only if its generator is seeded from fixed or user-supplied values
   on every path.
2. Seeding one generator never vouches for another.
3. A seed that varies with the trial number is never reported as repeating.
4. What the tracer can't follow is called unknown, and never repeatable.
5. My script is only read. It's never run, and no file is changed.
6. A draw whose numbers depend on how the workers happen to be scheduled is never called repeatable.
7. Trials that get different numbers, from copies or otherwise, are never reported as repeating.

## Other rules that a user would notice
- If loops around a seed have the word "trial" in their header, those count the trials. Otherwise any
  of them might, so a seed that changes with any of them isn't reported as repeating.
- An option that may be left out is a user-supplied seed only if its default is a seed too. `--seed`
  with no default is None on one path, and None seeds from the operating system.
- The command line, the environment, `input()` and the contents of files are user-supplied. A `.get`
  with no default may be None.
- A test is decided only by a plain constant, such as a `seed=42` that was passed in. Every other arm
  is a path, even if two tests always agree, so some warnings are about paths that no run takes.
- A module's `NAME = True` or `False` is a switch that its user may edit, so both ways are followed.
- Any statement in a `try` may raise. Only imports of NumPy, PyTorch and TensorFlow are taken to succeed.
- The generators that one line makes in a loop are told apart only within their own turn. To seed them
  one by one in a later loop vouches for none of them.
- A step is optional if an option, a switch, a question about the machine, or a file or unknown value
  that's the same on each turn decides it. One that a draw decides is part of the algorithm.
- A seeding that only some turns reach, as under `if trial == 0`, isn't reported as repeating. Nor are
  two calls with one seed outside a loop. The tasks of `map` and of a pool are turns of a loop.
- Library code is taken to draw from a generator or a seed that it's given, to call the functions that
  it's given there and then, and to leave the data that it's given and the shared generators alone.
  Its own draws are listed only if src/catalog.stet knows of them. Its results are unknown.
- `exec`, and a library function with "seed" in its name that isn't known, make the shared generators
  unknown. So does running in a worker, until the worker seeds them, and seeding them in a thread.
- A generator of mine is unknown in a thread if another thread's task uses it, at any time, or if I use it
  before the task has finished. My later draws from it are unknown until I seed it after they finish.
  One that a process inherits is unknown there until the task seeds it, and mine is left as it was.
- A task has finished after `join`, `result`, `get` or `wait` with no time limit, after its executor's
  `with` or `shutdown`, and once its `map` has been read to the end. A loop that waits for each task in
  a list waits for them all. The tasks that one line starts count as one batch.
- A seed or a generator is unknown if it's read from a variable that others write while a thread runs,
  or that a pool's earlier task may have left in its process. So are a thread's draws in a loop that such
  a variable ends.
- A pool whose class isn't known has threads, unless the code that made it says "Pool" and not "Thread".
  joblib has threads if its settings may ask for them, and with one job it makes no copies.
- Copies of one generator in one state repeat, whether `copy` makes them or a process is sent them.
  They aren't reported if the original may be drawn from or given another seed in the loop, which a
  library that has it may do, or if the copy may be seeded before it's used or nothing draws from it.
  Nor are they if its holder has its own `__deepcopy__` or `__setstate__`, or if a `chunksize` may put all
  the tasks in one chunk, where they share a copy.
- Turns don't repeat if each calls `advance`, or picks one of the generators that it made, by its number.
- An `async` function is taken to run where it's called.
- A function that no call is found for is traced with unknown arguments, and the script's seedings
  don't vouch for it. In an imported module, that's done only for the methods of objects in use.
- Modules are looked for beside the script, in each `--path`, and in the working folder.
- When a trace runs out of effort, or calls go some hundreds deep, its draws are all unknown and no
  seed is reported as repeating.
- The script has to be Python that the interpreter it was built with can parse.
