import ./helpers { findings_in }

test "each cause is found once, at its first draw" {
  expect findings_in("random.random()\nrandom.random()") == ["never_seeded 2"]
  expect findings_in("r = Random()\nr.random()\nr.seed(1)") == ["before_seeding 3"]
  expect findings_in("random.seed(time.time())\nrandom.random()") == ["unrepeatable_seed 3"]
  expect findings_in("random.seed(mystery())\nrandom.random()") == ["unknown_seed 3"]
  expect findings_in("if x: random.seed(1)\nrandom.random()") == ["sometimes_unseeded 3"]
  expect findings_in("r = Random(1)\nif time.time(): r.seed(2)\nr.random()") == ["left_to_chance 4"]
}
