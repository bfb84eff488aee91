import ./helpers { findings_in, traced }
import ./report { Report }

test "each cause is found once, at its first draw" {
  expect findings_in("random.random()\nrandom.random()") == ["never_seeded 2"]
  expect findings_in("r = Random()\nr.random()\nr.seed(1)") == ["before_seeding 3"]
  expect findings_in("random.seed(time.time())\nrandom.random()") == ["unrepeatable_seed 3"]
  expect findings_in("random.seed(mystery())\nrandom.random()") == ["unknown_seed 3"]
  expect findings_in("if x: random.seed(1)\nrandom.random()") == ["sometimes_unseeded 3"]
  expect findings_in("r = Random(1)\nif time.time(): r.seed(2)\nr.random()") == ["left_to_chance 4"]
}

// Each finding's kind and line, once the draw on line 3 is taken to meet an unstable order.
fn findings_if_spoiled(script: Str) -> List<Text> {
  var trace = traced(script)
  for action in copy trace.actions {
    if action.deed is :draw and trace.places[action.site].line == 3 {
      trace.spoiled[action.site] = 0
    }
  }

  Report.of(trace).findings.map(finding => "{finding.kind.name} {trace.places[finding.site].line}")
}

test findings_if_spoiled {
  "random.seed(1)\nrandom.random()\nrandom.random()"              => ["unstable_order 3"]
  "random.seed(1)\nx = random.random()\nRandom(x).random()"       => ["unstable_order 3", "unrepeatable_seed 4"]
  "random.seed(1)\nx = random.random()\nif x: random.random()"    => ["unstable_order 3", "left_to_chance 4"]
  "pass\nrandom.random()"                                         => ["never_seeded 3"]
  "random.seed(mystery())\nrandom.random()"                       => ["unknown_seed 3"]
  "random.seed(1)\nx = random.random()\nRandom(x + mystery()).random()" => ["unstable_order 3", "unknown_seed 4"]
  "random.seed(1); sys.argv and random.random()\nrandom.random()" => ["shift 2", "unstable_order 3"]
}
