# Notes

## Open questions
- **Which loop counts the trials?** The spec doesn't say. If loops around a seed have the word
  "trial" in their header, those do. Otherwise any of them might, so a seed that changes with any
  of them isn't reported as repeating.
- **Is an option that may be left out a user-supplied seed?** Only if its default is a seed too.
  `--seed` with no default is None on one path, and None seeds from the operating system.

## Rules that must always hold
1. A draw is called repeatable only if its generator is seeded from fixed or user-supplied values
   on every path.
2. Seeding one generator never vouches for another.
3. A seed that varies with the trial number is never reported as repeating.
4. What the tracer can't follow is called unknown, and never repeatable.
5. My script is only read. It's never run, and no file is changed.
