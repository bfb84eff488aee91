// Puts what's wrong with a script into words.
import ./flow { Stream }
import ./origin { Mark, Site }
import ./repeats { Repeat }
import ./shifts { Shift }
import ./trace { Trace }
import ./verdicts { Cause, Draw }

pub table Kind       | label: Str {
  never_seeded       | "never seeded"
  before_seeding     | "draw before seeding"
  sometimes_unseeded | "not always seeded"
  unrepeatable_seed  | "unrepeatable seed"
  left_to_chance     | "left to chance"
  unstable_order     | "unstable order"
  shift              | "optional step shifts later draws"
  repeated_seed      | "same seed in a loop"
  cut_short          | "trace cut short"
  unknown_seed       | "can't tell"
}

pub data Finding {
  site: Site,
  kind: Kind,
  message: Text,
  loop_site: Site? = none,  // the loop whose turns it says draw the same numbers
}

// Names the source of a value, to follow the word "from".
pub fn source(trace: Trace, mark: Mark) -> Text? {
  match mark {
    :option(name) | :file(name) | :machine(name) | :entropy(name) => name
    :unknown(code) => "{shortened(code)}, which can't be followed"
    :race(_) => "the order in which the workers run, which can't be followed"
    :draw(site) => "the generator used at {trace.location(site)}"
    :turn(_) | :reread(_) | :order(_) => none
  }
}

fn blamed(trace: Trace, mark: Mark) -> Text {
  source(trace, mark) else panic("a turn is never to blame, and an order has its own finding")
}

const max_code_chars = 48

pub fn shortened(code: Str) -> Text {
  if code.char_count() <= max_code_chars {
    code
  } else {
    "{code.first_bytes(max_code_chars - 3)}..."
  }
}

fn quoted(trace: Trace, site: Site) -> Text { "`{shortened(trace.places[site].text)}`" }

pub fn stream_name(trace: Trace, stream: Stream) -> Text {
  match stream {
    :shared(library) => library.title
    :own(id) => "the generator made at {trace.location(id.site)}"
    :system => "the operating system's generator"
    :untraced => "a generator that can't be traced"
  }
}

fn never_seeded(trace: Trace, stream: Stream) -> Text {
  problem = "draws from {stream_name(trace, stream)}, which is never seeded"
  other = trace.actions.first_where(action => action.deed is :seeding(_)) else return problem
  "{problem}. The seed at {trace.location(other.site)} is for another generator"
}

fn explain(trace: Trace, draw: Draw, cause: Cause) -> (Kind, Text) {
  match cause {
    :never_seeded(:system) =>
      (:never_seeded, "draws from the operating system, which can't be seeded")
    :uncalled(function) => (
      :unknown_seed,
      "depends on what calls {quoted(trace, function)}, and no call of that was found",
    )
    :cut_short => (:unknown_seed, "can't be vouched for, as the trace was cut short")
    :untraced => (:unknown_seed, "looks like a draw, but its generator can't be traced")
    :never_seeded(stream) => (:never_seeded, never_seeded(trace, stream))
    :before_seeding(seeding) =>
      (:before_seeding, "can run before its generator is seeded at {trace.location(seeding)}")
    :sometimes_unseeded(seeding) => (
      :sometimes_unseeded,
      "can be reached by a path that misses the seeding at {trace.location(seeding)}",
    )
    :chance(test, mark) => (
      if draw.verdict is :unknown { :unknown_seed } else { :left_to_chance },
      "depends on {quoted(trace, test)} at {trace.location(test)}, which takes a value from {blamed(trace, mark)}",
    )
    :amount(sized, mark) => (
      if draw.verdict is :unknown { :unknown_seed } else { :left_to_chance },
      "depends on how many numbers are drawn at {trace.location(sized)}, which comes from {blamed(trace, mark)}",
    )
    :order(made) => (
      :unstable_order,
      "depends on the order of {quoted(trace, made)} at {trace.location(made)}, which can differ between runs unless it's sorted",
    )
    :bad_seed(seeding, mark) => (
      if draw.verdict is :unknown { :unknown_seed } else { :unrepeatable_seed },
      "is seeded at {trace.location(seeding)} from {blamed(trace, mark)}",
    )
  }
}

// One finding for each cause, at the first draw that it spoils.
pub fn of_draws(trace: Trace, draws: [Draw]) -> List<Finding> {
  claim if any draw in draws { draw.cause is not none } { result.size > 0 }
  claim every finding in result { finding.kind is not :repeated_seed }

  var spoiled = Map<(Kind, Text), List<Site>>()
  for draw in draws {
    if draw.cause is some(cause) {
      spoiled.get_or_insert(explain(trace, draw, cause), []).push(draw.site)
    }
  }

  spoiled.map((problem, sites) => {
    others = Set.of(sites.map(site => trace.location(site))).size - 1
    more = if others > 0 {
      " This affects draws on {others.with_noun("more line", "more lines")}."
    } else {
      ""
    }

    Finding {
      site: sites[0],
      kind: problem.0,
      message: "{quoted(trace, sites[0])} {problem.1}.{more}",
    }
  })
}

pub fn of_shift(trace: Trace, shift: Shift) -> Finding {
  message =
    "Whether {quoted(trace, shift.optional)} runs depends on {quoted(trace, shift.test)} at "
      + "{trace.location(shift.test)}, and it changes what {quoted(trace, shift.later)} draws at "
      + "{trace.location(shift.later)}. Give the step a generator of its own."
  Finding { site: shift.optional, kind: :shift, message }
}

pub fn of_repeat(trace: Trace, repeat: Repeat) -> Finding {
  // Threads that share a generator take numbers from each other, so their turns may differ.
  claim result.site == repeat.seeding
  claim (result.kind is :repeated_seed) == not trace.contested.has(repeat.seeding)

  fact = "{quoted(trace, repeat.seeding)} uses the same seed on every turn of "
    + "{quoted(trace, repeat.loop_site)} at {trace.location(repeat.loop_site)}"
  if trace.contested.has(repeat.seeding) {
    is_picked =
      trace.picks.get(repeat.seeding) is some(pick) and pick.changes_with(repeat.loop_site)
    share = if is_picked { "may share" } else { "share" }
    message =
      "{fact}, but threads {share} this generator, so the turns may or may not draw the same "
        + "numbers. Give each turn a generator with its own seed."
    return Finding { site: repeat.seeding, kind: :unknown_seed, message }
  }

  message = "{fact}, so the turns draw the same numbers. Seed once before the loop, or put the "
    + "trial number in the seed."
  Finding { site: repeat.seeding, kind: :repeated_seed, message, loop_site: repeat.loop_site }
}

pub fn of_reread(trace: Trace, repeat: Repeat) -> Finding {
  claim result.kind is :unknown_seed

  message = "{quoted(trace, repeat.seeding)} takes its seed from a file that's read again during "
    + "{quoted(trace, repeat.loop_site)} at {trace.location(repeat.loop_site)}, so the turns draw the "
    + "same numbers unless the file is rewritten. Seed once before the loop, or put the trial number "
    + "in the seed."
  Finding { site: repeat.seeding, kind: :unknown_seed, message }
}

pub fn of_repeated_copy(trace: Trace, repeat: Repeat) -> Finding {
  message = "{quoted(trace, repeat.seeding)} copies the same generator state on every turn of "
    + "{quoted(trace, repeat.loop_site)} at {trace.location(repeat.loop_site)}, so the turns draw the "
    + "same numbers. Give each turn a generator with its own seed."
  Finding { site: repeat.seeding, kind: :repeated_seed, message, loop_site: repeat.loop_site }
}

pub fn of_unread_import(trace: Trace, site: Site) -> Finding {
  claim result.kind is :unknown_seed

  message = "{quoted(trace, site)} may import a module whose name can't be read, so its draws and "
    + "seedings are missing here."
  Finding { site, kind: :unknown_seed, message }
}

pub fn of_cutting_short() -> Finding {
  message = "There were too many calls and turns of loops to follow them all, so draws may be missing and none "
    + "is called repeatable. A larger --effort may help."
  Finding { site: 0, kind: :cut_short, message }
}
