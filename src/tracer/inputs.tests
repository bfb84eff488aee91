import ../helpers { findings_in }

const prelude = `
  import argparse, click, copy, dataclasses, fire, functools, json, configparser, types, lib
  import tensorflow as tf
  from sklearn.model_selection import KFold, train_test_split
  np.random.seed(1); tf.random.set_seed(1); c = json.load(open("c")); p = argparse.ArgumentParser()
  `

// Each line calls `use` with a setting, which is DEFAULT if it's left out. Statements are separated
// by " ;; ".
const settings = `
  p.add_argument("--seed", default=DEFAULT) ;; use(p.parse_args().seed)
  p.add_argument("seed", nargs="?", default=DEFAULT) ;; use(**vars(p.parse_args()))
  p.add_argument("--seed", nargs="?", default=1, const=DEFAULT) ;; use(p.parse_args().seed)
  p.add_argument("--seed") ;; p.set_defaults(seed=DEFAULT) ;; use(p.parse_args().seed)
  p.add_argument("--seed", default=DEFAULT) ;; p.add_argument("--fix", dest="seed", default=0) ;; use(p.parse_args().seed)
  p.add_subparsers().add_parser("a").add_argument("--seed", default=1) ;; use(getattr(p.parse_args(), "seed", DEFAULT))
  @click.option("--seed", default=DEFAULT) ;; def main(seed): use(seed) ;; main()
  @click.argument("seed", required=False, default=DEFAULT) ;; def main(seed): use(seed) ;; main()
  def main(seed=DEFAULT): use(seed) ;; fire.Fire(main)
  def main(seed=DEFAULT): use(seed) ;; main(**c)
  @dataclasses.dataclass ;; class C: seed: int = DEFAULT ;; use(C(**c).seed)
  use(os.getenv("SEED", DEFAULT))
  use(os.environ.get("SEED", default=DEFAULT))
  use(c["run"].get("seed", DEFAULT))
  use(c.pop("seed", DEFAULT))
  use({**c}.get("seed", DEFAULT))
  use({"a": 1}.get(input(), DEFAULT))
  use({}.get("seed", DEFAULT))
  use(dict(c).pop("seed", DEFAULT))
  use(dict(c).setdefault("seed", DEFAULT))
  use(configparser.ConfigParser().getint("run", "seed", fallback=DEFAULT))
  `

// Each line hands `seed` to a library.
const handovers = `
  lib.graph(9, seed=seed)
  lib.make().reset(seed=seed if input() else None)
  lib.graph(**dict(random_seed=seed))
  functools.partial(lib.graph, rng=seed)(9)
  lib.graph(random_state=1, seed=seed)
  train_test_split(data, random_state=seed)
  KFold(5, True, seed)
  tf.random.normal([3], seed=seed)
  [lib.graph(seed=s) for s in [seed]]
  lib.graph(seed=copy.deepcopy(types.SimpleNamespace(s=seed)).s)
  lib.graph(seed=(lambda: seed)())
  class A: s = seed ;;  lib.graph(seed=A().s)
  `

fn kinds(setting: Str, default: Str, handover: Str) -> List<Text> {
  code = "def use(seed): ;;  {handover} ;; {setting.replace("DEFAULT", default)}"
  findings_in("{prelude}\n{code.replace(" ;; ", "\n")}").map(found => Text(found.cut(' ').0))
}

test "a library's seed is repeatable just if its setting can't be left as None" {
  for setting in settings.lines() {
    for handover in handovers.lines() {
      expect (setting, handover, kinds(setting, "None", handover))
        == (setting, handover, ["unrepeatable_seed"])
      expect (setting, handover, kinds(setting, "1", handover)) == (setting, handover, [])
    }
  }
}

test "a setting that's mended first is sound, even beside a None of the script's own" {
  mending = each("if seed is None: seed = 0", "seed = seed or 0", "assert seed is not None")
  handover = "{mending} ;;  lib.make().reset(seed=seed if input() else None)"
  for setting in settings.lines() {
    expect (setting, kinds(setting, "None", handover)) == (setting, [])
  }
}

test "a None that the script writes itself isn't a setting" {
  expect kinds(each("use(None)", "use(1 if input() else None)"), "", "lib.graph(seed=seed)") == []
  expect kinds("def f(s=None): use(s) ;; f()", "", "train_test_split(x, random_state=seed)") == []
}
