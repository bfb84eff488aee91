import ./helpers { findings_in }

fn after_seeding(script: Str) -> List<Text> {
  findings_in("AUGMENT = True; random.seed(1); np.random.seed(1)\n{script}")
}

test "an optional draw shifts the later draws of its stream" {
  expect after_seeding("if AUGMENT: random.random()\nrandom.gauss(0, 1)") == ["shift 3"]
  expect after_seeding("if not os.path.exists('a'): random.random()\nrandom.random()")
    == ["shift 3"]
  expect after_seeding("x = AUGMENT and random.random()\nrandom.random()") == ["shift 3"]
  expect after_seeding("if AUGMENT or f(): random.random()\nrandom.random()") == ["shift 3"]
}

test "nothing shifts in another stream, after a new seeding, or with no later draw" {
  expect after_seeding("if AUGMENT: np.random.rand()\nrandom.random()").is_empty()
  expect after_seeding("if AUGMENT: random.random()\nrandom.seed(2)\nrandom.random()").is_empty()
  expect after_seeding("random.random()\nif AUGMENT: random.random(); random.random()").is_empty()
}

test "a step isn't optional if a draw decides it, both arms draw alike, or the script ends" {
  expect after_seeding("if random.random() < 0.5: random.random()\nrandom.random()").is_empty()
  expect after_seeding("x = random.random() if AUGMENT else -random.random()\nrandom.random()")
    .is_empty()
  expect after_seeding("if AUGMENT: random.random(); sys.exit()\nrandom.random()").is_empty()
}

test "both arms are compared, whatever the test is made of" {
  test = each("AUGMENT", "AUGMENT and f()", "AUGMENT or f()", "f() and (AUGMENT or not g())")
  start = "if {test}: random.random()\nelse:\n "
  expect after_seeding("{start}random.random()\nrandom.random()").is_empty()
  expect after_seeding("{start}random.gauss(0, 1)").is_empty()
  expect after_seeding("{start}for n in range(2): random.random()\nrandom.random()").has("shift 3")
}

test "a turn may be skipped in one arm of a test, while chance may raise in the other" {
  expect after_seeding(`
    def check():
        if time.time() > 3: raise TimeoutError()
    try:
        for n in range(3):
            if AUGMENT: continue
            else: check()
            random.random()
    except TimeoutError: pass
    `)
    == ["left_to_chance 9"]
}
