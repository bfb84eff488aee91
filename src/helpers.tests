// A test's script says in a comment on each line what should be found there.
import ./syntax { Parser }
import ./trace { Trace }
import ./tracer
import ./verdicts { Verdicts }

// These imports take the place of the script's first line, so its lines keep their numbers.
const imports = "import os, sys, time, random, torch, numpy as np; from random import Random"

pub fn traced(script: Str) -> Trace {
  codes = Parser.parse("{imports}\n{script}").codes.map(code => Frozen.of(code))
  tracer.follow([tracer.Source { file: "a.py", codes }])
}

// The script, with its comments replaced by what the tracer found.
pub fn annotated(script: Str) -> Text {
  trace = traced(script)
  verdicts = Verdicts.of(trace)
  var tags = Map<Size, List<Text>>()
  for action in trace.actions {
    if action.deed is :draw {
      line = trace.places[action.site].line
      tags.get_or_insert(line, []).push_unique(Text(verdicts.on(action.site).name))
    }
  }

  var lines = List<Text>()
  for at, line in script.lines() {
    code = line.cut_text("  # ").0
    lines.push(if tags.get(at + 2) is some(found) { "{code}  # {found.join(", ")}" } else { code })
  }

  lines.join("\n")
}

pub fn check(script: Str) {
  found = annotated(script).lines().map(line => Text(line))
  for at, line in script.lines() { expect found[at] == line }
}
