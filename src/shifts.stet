// Finds optional steps that draw from a stream, and so change what the later draws get.
import ./flow { Stream }
import ./origin { Origin, Site }
import ./trace { Action, Trace }
import ./verdicts { Verdicts }

pub data Shift { test: Site, optional: Site, later: Site }

// A test that depends on a draw, or on each turn's data, is part of the algorithm and not a choice.
fn is_optional(test: Origin) -> Bool {
  if not test.chance().marks.is_empty() { return false }
  is_data = test.marks.any(mark => mark is :turn(_) | :reread(_))
  test.marks.any(
    mark => mark is :option(_) | :machine(_) or (not is_data and mark is :file(_) | :unknown(_))
  )
}

// The draws from one stream that one test decides on.
data Guarded {
  origin: Origin = Origin {},
  steps: List<Size> = [],
  arms: [Map<Site, Text>; 2] = [Map(), Map()],  // each draw's code, after that of its loops
}

// Arms that make the same draws leave the stream in the same state.
fn Guarded.is_balanced(self) -> Bool { @arms[0].values() == @arms[1].values() }

// A draw's code, with the headers of the loops between it and its test.
fn code_below(trace: Trace, draw: Action, test: Size) -> Text {
  loops = draw.guards[test..].filter(guard => guard.kind is :turns).map(guard => guard.site)
  (loops + [draw.site]).map(site => trace.places[site].text).join(": ")
}

// The first draw outside the test that can follow one of these steps. It may be a process's, from a
// copy of the generator.
fn next_draw(
  trace: Trace,
  verdicts: Verdicts,
  test: Site,
  stream: Stream,
  steps: [Size],
) -> Action? {
  var reached = Map.of_pairs([(stream, flow.downstream(trace.steps, stream, steps))])
  for action in trace.actions {
    if action.deed is not :draw | :handover(_) { continue }
    source = if action.deed is :handover(from) { from } else { action.stream }
    is_after = reached.get(source) is some(after) and after[action.step]
    if not is_after or action.guards.any(guard => guard.site == test) { continue }
    if action.deed is :draw {
      if verdicts.order_aside(action.site) is not :unrepeatable { return action }
    } else if action.stream is :own(id) and trace.sent.has(id.site) {
      reached[action.stream] = flow.downstream(trace.steps, action.stream, [action.step])
    }
  }

  none
}

pub fn find(trace: Trace, verdicts: Verdicts) -> List<Shift> {
  draws =
    trace.actions.filter(action => action.deed is :draw and action.stream is :shared(_) | :own(_))
  var tests = Map<(Site, Stream), Guarded>()
  for draw in draws {
    for depth, guard in draw.guards {
      if guard.kind is not :branch | :skip { continue }
      edit guarded = tests.get_or_insert((guard.site, draw.stream), Guarded {})
      guarded.origin.add(guard.origin)
      guarded.steps.push(draw.step)
      _ = guarded.arms[guard.arm].get_or_insert_by(draw.site, () => code_below(trace, draw, depth))
    }
  }

  var shifts = List<Shift>()
  for (test, stream), guarded in tests {
    if not is_optional(guarded.origin) or guarded.is_balanced() { continue }
    later = next_draw(trace, verdicts, test, stream, guarded.steps) else continue
    optional =
      draws.first_where(draw => draw.step == guarded.steps[0]) else panic("it's a draw's step")
    shifts.push(Shift { test, optional: optional.site, later: later.site })
  }

  shifts
}
