# Notes

## Rules that must always hold
1. A draw is called repeatable only if its generator is seeded from fixed or user-supplied values
   on every path.
2. Seeding one generator never vouches for another.
3. A seed that varies with the trial number is never reported as repeating.
4. What the tracer can't follow is called unknown, and never repeatable.
5. My script is only read. It's never run, and no file is changed.

## Other rules that a user would notice
- If loops around a seed have the word "trial" in their header, those count the trials. Otherwise any
  of them might, so a seed that changes with any of them isn't reported as repeating.
- An option that may be left out is a user-supplied seed only if its default is a seed too. `--seed`
  with no default is None on one path, and None seeds from the operating system.
- The command line, the environment, `input()` and the contents of files are user-supplied. A `.get`
  with no default may be None.
- A test is decided only by a plain constant, such as a `seed=42` that was passed in. Every other arm
  is a path, even if two tests always agree, so some warnings are about paths that no run takes.
- A module's `NAME = True` or `False` is a switch that its user may edit, so both ways are followed.
- Any statement in a `try` may raise. Only imports of NumPy, PyTorch and TensorFlow are taken to succeed.
- The generators that one line makes in a loop are told apart only within their own turn. To seed them
  one by one in a later loop vouches for none of them.
- A step is optional if an option, a switch, a question about the machine, or a file or unknown value
  that's the same on each turn decides it. One that a draw decides is part of the algorithm.
- A seeding that only some turns reach, as under `if trial == 0`, isn't reported as repeating. Nor are
  two calls with one seed outside a loop. The tasks of `map` and of a pool are turns of a loop.
- Library code is taken to draw from a generator or a seed that it's given, to call the functions that
  it's given there and then, and to leave the data that it's given and the shared generators alone.
  Its own draws are listed only if src/catalog.stet knows of them. Its results are unknown.
- `exec`, and a library function with "seed" in its name that isn't known, make the shared generators
  unknown. So does running in a worker, until the worker seeds them, and seeding them in a thread.
- An `async` function is taken to run where it's called.
- A function that no call is found for is traced with unknown arguments, and the script's seedings
  don't vouch for it. In an imported module, that's done only for the methods of objects in use.
- Modules are looked for beside the script, in each `--path`, and in the working folder.
- When a trace runs out of effort, or calls go some hundreds deep, its draws are all unknown and no
  seed is reported as repeating.
- The script has to be Python that the interpreter it was built with can parse.
