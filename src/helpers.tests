// A test's script says in a comment on each line what should be found there.
import ./report { Report }
import ./syntax { Parser }
import ./trace { Trace }
import ./tracer

// Every script starts with this line.
const imports = "import os, sys, time, random, torch, numpy as np; from random import Random"

pub fn traced(script: Str, is_hash_seed_fixed: Bool = false) -> Trace {
  codes = Parser.parse("{imports}\n{script}").codes.map(code => Frozen.of(code))
  source = tracer.Source { file: "a.py", name: "__main__", package: "", codes }
  tracer.follow([source], 1_000_000, is_hash_seed_fixed)
}

// The script, with its comments replaced by what the tracer found.
pub fn annotated(script: Str, is_hash_seed_fixed: Bool = false) -> Text {
  trace = traced(script, is_hash_seed_fixed)
  found = Report.of(trace)
  var tags = Map<Size, List<Text>>()
  for draw in found.draws {
    tags.get_or_insert(trace.places[draw.site].line, []).push_unique(Text(draw.verdict.name))
  }

  var lines = List<Text>()
  for at, line in script.lines() {
    code = line.cut_text("  # ").0
    lines.push(if tags.get(at + 2) is some(words) { "{code}  # {words.join(", ")}" } else { code })
  }

  lines.join("\n")
}

pub fn check(script: Str) {
  found = annotated(script).lines().map(line => Text(line))
  for at, line in script.lines() { expect found[at] == line }
}

// Each finding's kind and line, as in "never_seeded 3". The script's own first line is line 2.
pub fn findings_in(script: Str) -> List<Text> {
  trace = traced(script)
  Report.of(trace).findings.map(finding => "{finding.kind.name} {trace.places[finding.site].line}")
}
