# Notes

## Open questions
- **Is `seed=None if args.seed is None else args.seed + trial` a seed that I left out?** Given to a library, it makes
  runs differ when there's no `--seed`. But I write that None myself, so it's judged as it was, and called repeatable.

## Rules that must always hold
1. A draw is called repeatable only if its generator is seeded from fixed or user-supplied values
   on every path.
2. Seeding one generator never vouches for another.
3. A seed that varies with the trial number is never reported as repeating.
4. What the tracer can't follow is called unknown, and never repeatable. But a test that can't be read is
   taken to go the same way in every run, unless the clock, a draw or the workers are seen to decide it.
5. My script is only read. It's never run, and no file is changed.
6. A draw whose numbers depend on how the workers happen to be scheduled is never called repeatable.
7. Trials that get different numbers, from copies or otherwise, are never reported as repeating. Trials
   that start alike do repeat, however much each of them draws.
8. Copies that I leave untouched are reported alike, whether my own loop or a worker process draws
   from them. But "can't tell" is enough for copies that a process inherits, and copies that a `chunksize`
   may send in one chunk go unreported, since those trials may differ.
9. If an unstable order can change what a draw picks, or which item gets its numbers, that draw is never
   called repeatable. The exception is a test that the order decides, as in `if files[0] == "a"`, which is
   taken to go the same way in every run.
10. Data that I've plainly sorted, whole, is never blamed for its order.
11. A loop that can run is never skipped as empty, however its data was put together. Its draws and
    seedings are in the report. The exceptions are a collection that's filled only under a name that a library
    handed back, by `exec`, by a method with a computed name, by an `append` that's given as a sort's `key`, or by
    `format_map`'s lookups in a `defaultdict`.
12. Unzipping or flattening my data never hides where a seed came from, or an unstable order.
13. A loop is left to chance if chance decides how often its function yields, also through `list(g())` or `[*g()]`.
    So is one that chance ends through `takewhile`, `iter(f, sentinel)` or my own `__next__`. One that a count or a
    repeatable draw ends isn't.
14. With `--fixed-hash-seed`, nothing is blamed on the hash seed, and a draw that's repeatable without the option
    still is, unless a set's items are matched to another unstable order, or index it, so that rule 9 applies.
    Nothing else turns the option on, such as `PYTHONHASHSEED` in the script or where the command runs.
15. A draw is never called repeatable if its seed may be a setting that I left out, or a hash that changes
    between runs. A None that I write myself isn't such a setting.

## Other rules that a user would notice
- If loops around a seed have the word "trial" in their header, those count the trials. Otherwise any
  of them might, so a seed that changes with any of them isn't reported as repeating.
- An option that may be left out is a user-supplied seed only if its default is a seed too. `--seed`
  with no default is None on one path, and None seeds from the operating system. In a loop, such a seed
  is reported as repeating too, for the runs in which it isn't None.
- That holds of a seed that's passed to a library too. A setting may be left out if it's an option, a `.get`, a `pop`
  or a `getattr` that falls back on None, even a written one, or an argument that `fire` or `**settings` may not pass.
  Any other None that I write seeds nothing there. With `random_state`, an unseeded NumPy is still "never seeded".
- What my script passes to `parse_args`, or puts in `sys.argv`, may set any option. But in a written-out
  list that's passed, a word that follows an option's long flag sets that one alone.
- The command line, the environment, `input()` and the contents of files are user-supplied. A `.get`
  with no default may be None, and so may `setdefault`, `getint` and a search with `re`.
- Every clock in `time` is the clock, and so is a call of any library's `now`, `utcnow` or `today`.
- A test is decided only by a plain constant, such as a `seed=42` that was passed in. Every other arm
  is a path, even if two tests always agree, so some warnings are about paths that no run takes.
- A module's `NAME = True` or `False` is a switch that its user may edit, so both ways are followed.
- Any statement in a `try` may raise, and the nearest handlers are taken to catch a `raise` that chance
  decides on. So may any in a `with` whose manager is `suppress`, or is mine and may stop an exception.
  Only imports of NumPy, PyTorch and TensorFlow are taken to succeed.
- The generators that one line makes in a loop are told apart only within their own turn. To seed them
  one by one in a later loop vouches for none of them.
- A draw is left to chance, with its generator's later ones, if its count, its range or the length of what
  it picks from is. Its mean, scale and weights don't matter, nor does the data that a library is given.
  An array's length is taken to depend on all that its contents do.
- A set, a folder's listing and results in the order that workers finish have an unstable order, and so has
  whatever is built from one in order. A set that's seen to hold only numbers, written out or from `range`, is
  stable, and so is what a difference leaves of it. Setting `PYTHONHASHSEED` in the script changes nothing.
- Without `--fixed-hash-seed`, a `hash()` is repeatable only if it's of integers that are written out, or a tuple of them.
  That of a written-out string is an "unrepeatable seed", and any other is unknown. An `Enum`'s member isn't a number.
- With `--fixed-hash-seed`, a set of strings, numbers, or tuples or frozensets of them is stable too. It's still
  unstable if it's filled in an unstable order or by threads, since that decides where members that collide go, and
  the finding then names that order. So it is if a member may be hashed by its address, or comes from the clock or the like.
- With that option, `hash()` has its argument's sources and turns, and a stable set's items have their own. A `hash()` that
  may come from an address is unknown. A set of numbers that's stable without the option is stable with it, even if
  threads fill it. A set whose `add` or `update` is handed to a library is taken to be filled by threads.
- An unstable order spoils a draw that picks from it, shuffles it, splits it or takes its weights from it, and
  one whose result indexes it. The generator's later draws are judged as before.
- It also spoils a draw in a loop over it, and the generator's later ones until that's seeded again, unless
  the turn first seeds the generator with a seed that the order can't change.
- If turns that seed themselves may leave the generator in different states, the draws after the loop are spoiled.
- A loop is over an unstable order if it indexes or slices that by its own count, or takes from it by `pop` or `next`.
  A `while` that does the last is taken to get to every item. A function that's given to a library with unstable data
  is taken to be called for each item.
- A draw is spoiled too if its results are matched to unstable items by position, by `zip`, an index, an operator on
  arrays or a table's column, or if it's a scikit-learn model's or splitter's that's then given them.
- A slice, a `pop`, a `break`, a count from `enumerate` or a counter, and a `zip` with a list in another order all go
  by position, and no later sort mends that. A total that a loop adds up doesn't depend on the order.
- A loop that sorts one of a dict's or a list's lists on every turn is taken to sort them all. `os.walk` is stable if
  each turn sorts its subfolders in place, or only its first folder is read, though its lists of names aren't.
- The source of a list that threads append to is the call that starts the threads. `wait` returns sets.
- To look a key up in a `defaultdict` may add it, so a loop over its keys is followed.
- Data that reaches a call by `*`, or as one of several arguments, is judged as if a comprehension had built the
  result. So is that of `chain.from_iterable`. The gaps that `zip_longest` fills are None unless it's given a `fillvalue`.
- A loop over a row of `zip(*pairs)` is always followed.
- A collection that's empty when a library is given it or its `append`, or when a view or an iterator is made of it and
  it's filled later, is read as having unknown items.
- A spoiled draw's result counts as any unrepeatable draw's does, but the size of a spoiled shuffle, sample or split
  is steady. A draw that's unknown or not repeatable for another reason keeps that verdict and that finding alone.
- A step is optional if an option, a switch, a question about the machine, or a file or unknown value
  that's the same on each turn decides it. One that a draw or a race decides is part of the algorithm.
  To change only how much is drawn, as `rand(1000 if big else 10)` does, isn't an optional step.
- A scikit-learn model draws where it's made, and not at `fit`.
- A list's entries are known to be one seed if they're all one constant, or all one value that was set
  outside any loop, such as `args.seed`. Otherwise a seed that's taken from it "changes with the loop".
- Settings from a file are the same on each turn after `{**base}`, `dict(base)`, `base | other` or `update`.
- A file that each turn opens again, by a name that doesn't change, may have been rewritten. A seed that nothing else
  changes then gets "can't tell" where a fixed one would get "same seed in a loop", even under a test that the file
  decides. The map says that it "may change", and its draws are still repeatable. A fixed seed under such a test isn't reported.
- A seeding that only some turns reach, as under `if trial == 0`, isn't reported as repeating. Nor are
  two calls with one seed outside a loop. The tasks of `map` and of a pool are turns of a loop.
- Library code is taken to draw from a generator or a seed that it's given, to call the functions that
  it's given there and then, and to leave the data that it's given, the lists inside that and the shared generators alone.
  Its own draws are listed only if src/catalog.stet knows of them. Its results are unknown, and so is
  any parameter of a function that it calls, default or no. `fire.Fire` and `typer.run` pass options.
- A library's decorator is taken to leave its function as it is, unless it's Numba's or dask's. Compiled code has
  shared generators that only compiled code can seed, and they're unknown from a `prange` on.
- `exec`, `eval`, `os.fork`, and a library function with "seed" in its name that isn't known, make the shared
  generators unknown. So does running in a worker, until the worker seeds them, and seeding them in a thread.
- Code that's run by `exec` or `eval` isn't followed, so what it stores or does to my own generators isn't seen.
- An operator, a test or a built-in such as `len`, `sum` or `print` may call my special methods, such as
  `__add__` or `__bool__`. A seeding there can spoil later draws, but vouches for none. The method's own draws
  are judged as those of a function that no call is found for. `__getattr__` and a metaclass's methods
  aren't followed where they're used, and nor are those of an object that a library hands back.
- A generator of mine is unknown in a thread if another thread's task uses it, at any time, or if I use it
  before the task has finished. My later draws from it are unknown until I seed it after they finish.
  One that a process inherits is unknown there until the task seeds it, and mine is left as it was.
- A task has finished after `join`, `result`, `get` or `wait` with no time limit, after its executor's
  `with` or `shutdown`, and once its `map` has been read to the end. A loop that waits for each task in
  a list waits for them all. The tasks that one line starts count as one batch.
- `asyncio`'s tasks count as threads', from the `gather`, `create_task`, `ensure_future`, `wait` or `as_completed`
  that hands them over. They've finished once they're awaited, or their `TaskGroup` or `asyncio.run` has ended.
- So do `dask.delayed`'s, whatever the scheduler, from the call of the delayed function. They've finished once
  they're computed, or a task that was given them is. One that's seen to be computed twice never finishes.
- A task that's cancelled, as by the end of `asyncio.run` while it may be paused, leaves the generators and the
  variables that it changes unknown. Its own draws are judged as if it had run on, as a daemon thread's are, so
  they can be repeatable however many it got to.
- A seed or a generator is unknown if it's read from a variable that others write while a thread runs,
  or that a pool's earlier task may have left in its process. So is a draw if such a variable, the order
  of `as_completed` or a task's `done()` decides whether it happens, and so are its generator's later
  ones. A list that threads only append to has the same length in any order.
- In a script that starts workers, whatever a standard-library queue or event answers counts as `done()`
  does, even if no worker has it. So do `ready()`, `is_alive()`, `exitcode`, a `wait` that may end early,
  and a `get` or a `result` that may time out inside a `try`. The task may be a library's function.
- A process pool's `initializer` and a `worker_init_fn` run in processes, and leave my generators alone.
- A pool whose class isn't known has threads, unless the code that made it says "Pool" and not "Thread".
  joblib has threads if its settings may ask for them, and with one job it makes no copies.
- Copies of one generator in one state repeat, whether `copy` makes them or a process is sent them.
  They aren't reported if the original may be drawn from or given another seed in the loop, which a
  library that has it may do, or if the copy may be seeded before it's used or nothing draws from it.
  Nor are they if its holder has its own `__deepcopy__` or `__setstate__`, or if a `chunksize` may put all
  the tasks in one chunk, where they share a copy.
- Copies that I make first and send to processes later are reported once, at the call that made them.
  What the processes draw doesn't count if I may have drawn from the copies first. If a loop sends
  them all again on each turn, that may be a second finding. To send just one of them to every task is
  reported only where it's sent.
- A process pool makes its copy some time after the call. If I draw from or seed the generator before
  I've waited for the task, the task's draws are unknown, and they're never reported as repeating.
- One seed on every turn gets "can't tell", and not "same seed in a loop", if a thread gives it to a
  library's shared generator, even if the threads run one at a time. So it does if I give it while a
  thread may still use that generator, if a thread gives it to any object that can't be traced, or if a loop's
  threads give it to generators that they may share, as `rngs[i]` may be. A process that a thread starts is still a process.
- Turns don't repeat if each calls `advance`, or picks one of the generators that it made, by its number.
  Nor do they if a later loop advances what they made by its own, or if they share TensorFlow's global seed
  and any of their draws has a `seed=` that changes with them.
- A store under a name that can't be read, by `setattr`, `__dict__` or `globals()`, may replace any of
  that object's or module's values, but not its functions, classes or imports.
- A coroutine runs where it's awaited, or where code outside any coroutine gives it to a library. One that
  nothing is seen to run may run where it's made, and as a task if the script may have made it one.
- The function that's given to `map`, `filter` or one of `itertools`' may run both there and wherever the
  result is read. A generator expression that's passed straight to a call is taken to be used up by it, unless that's `takewhile`.
- Chance is taken to decide how often a function yields if it decides a test round any `yield`, unless both arms have
  as many, with no loop, jump, `try` or `with` in them.
  A `raise` in `__next__` or `__getitem__` may end the loop, unless it's named as an error other than `IndexError`.
  `map`'s calls are left to chance as a loop's turns are, but not by an array's length.
- A function that yields is followed from its start each time that it goes on. If its tests now lead away from
  a `yield` that it may have paused at, they're also taken to go as they did before.
- A function that no call is found for is traced with unknown arguments, and the script's seedings
  don't vouch for it. In an imported module, that's done only for the methods of objects in use.
- Modules are looked for beside the script, in each `--path`, and in the working folder. Symbolic links are
  followed as Python follows them. A module that isn't found is taken for a library.
- `import_module` and `__import__` are followed if the name is one of up to eight strings that are written out, however
  they get there. A name that's built, even from fixed parts, can't be read, and nor can a package's `__all__` that's computed.
- A module runs once in each process, so its own seeding isn't repeated by a loop that imports it.
- With no `--path`, a line that changes `sys.path` is refused even if it never runs. The script's own first
  such line is named, or else that of the first module that's loaded. `site.addsitedir` counts, and so does
  a variable that's ever set to `sys.path`. A function that's passed the list and changes it isn't noticed.
- When a trace runs out of effort, or calls go some hundreds deep, its draws are all unknown and no
  seed is reported as repeating.
- The script has to be Python that the interpreter it was built with can parse.
