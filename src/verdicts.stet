// Judges each draw of a trace.
import ./flow
import ./origin { Site }
import ./trace { Trace }

pub table Verdict | word: Str {
  repeatable      | "repeatable"
  unknown         | "unknown"
  unrepeatable    | "NOT REPEATABLE"
}

pub type Verdicts { doubted: Set<Site>, refuted: Set<Site> }

pub fn Verdicts.of(trace: Trace) -> Verdicts {
  Verdicts {
    doubted: flow.doubted_draws(trace.steps, :strict),
    refuted: flow.doubted_draws(trace.steps, :lenient),
  }
}

pub fn Verdicts.on(self, draw: Site) -> Verdict {
  if not @doubted.has(draw) {
    :repeatable
  } else if @refuted.has(draw) {
    :unrepeatable
  } else {
    :unknown
  }
}
