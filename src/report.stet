// The map of the streams, then the findings, then a count of the draws.
import unicode
import ./copied { Copies }
import ./findings { Finding }
import ./flow { Stream }
import ./origin { Origin, Site }
import ./repeats { Repeat }
import ./shifts
import ./syntax { Constant }
import ./trace { Action, Trace }
import ./verdicts { Draw, Verdict, Verdicts }

pub data Report { draws: List<Draw>, findings: List<Finding>, copies: Copies }

// Whether the graph bears out that this site's numbers are the same on each turn of that loop.
pub spec fn is_true_repeat(trace: Trace, repeat: Repeat) -> Bool {
  (repeats.is_seeded_alike(trace, repeat) and not trace.contested.has(repeat.seeding))
    or copied.is_copied_alike(trace, repeat)
}

pub fn Report.of(trace: Trace) -> Report {
  // Every draw is in the report, and it's repeatable there only if the proved rule says so.
  claim every action in trace.actions {
    if action.deed is :draw {
      any draw in result.draws { draw.site == action.site }
    }
  }

  claim every draw in result.draws {
    (draw.verdict is :repeatable) == not Verdicts.of(trace).doubted.has(draw.site)
  }

  // A draw that meets an unstable order isn't repeatable.
  claim every draw in result.draws {
    if trace.spoiled.has(draw.site) { draw.verdict is not :repeatable }
  }

  // A trace that was cut short vouches for nothing.
  claim if trace.cut_short.has(0) {
    every draw in result.draws { draw.verdict is :unknown }
  }

  // Any other draw than a repeatable one makes for a finding, and so for an exit code of 1.
  claim if any draw in result.draws { draw.verdict is not :repeatable } { result.findings.size > 0 }

  // So does an import that couldn't be followed, even if no draw was found.
  claim if not trace.unread_imports.is_empty() { result.findings.size > 0 }

  // Turns are said to draw the same numbers only if they're seeded alike, with no thread to contest
  // that, or are given copies of a generator that stands still.
  claim every finding in result.findings {
    if finding.kind is :repeated_seed {
      finding.loop_site is some(loop_site)
        and is_true_repeat(trace, Repeat { seeding: finding.site, loop_site })
    }
  }

  verdicts = Verdicts.of(trace)
  draws = verdicts.draws(trace)
  var found = findings.of_draws(trace, draws)
  reseedings = repeats.find(trace, draws)
  for repeat in reseedings.sure { found.push(findings.of_repeat(trace, repeat)) }
  for repeat in reseedings.reread { found.push(findings.of_reread(trace, repeat)) }
  copies = Copies.of(trace)
  for repeat in copies.repeats(trace, draws) {
    found.push(findings.of_repeated_copy(trace, repeat))
  }

  for site in trace.unread_imports { found.push(findings.of_unread_import(trace, site)) }
  if not trace.is_complete_at(0) { found.push(findings.of_cutting_short()) }
  for shift in shifts.find(trace, verdicts) { found.push(findings.of_shift(trace, shift)) }

  Report { draws, findings: tidied(trace, found), copies }
}

// Several chains of calls may lead to the same finding, and several tests may guard one step.
fn tidied(trace: Trace, found: [Finding]) -> List<Finding> {
  claim result.is_empty() == found.is_empty()
  claim every finding in result { found.has(finding) }

  var firsts = Map<(Text, findings.Kind, Text), Finding>()
  for finding in found {
    message = if finding.kind is :shift { "" } else { finding.message }
    _ = firsts.get_or_insert((trace.location(finding.site), finding.kind, message), finding)
  }

  firsts.values()
    .sorted_by(finding => (trace.places[finding.site].file, trace.places[finding.site].line))
}

fn literal(constant: Constant) -> Text {
  match constant {
    :nothing => "None"
    :truth(is_true) => if is_true { "True" } else { "False" }
    :integer(number) => "{number}"
    :text(text) => "'{text}'"
    :other(text) => text
  }
}

// Where a seed comes from, and whether it changes between turns.
fn Report.seed_note(self, trace: Trace, visits: [Action]) -> Text {
  origin = @copies.origin(visits[0].site, trace.seed_origin(visits))
  loops = repeats.loops_around(trace, visits).filter(around => around.goes_round)
  changing = loops
    .filter(around => origin.changes_with(around.site))
    .map(around => trace.location(around.site))
  trend = if not changing.is_empty() {
    is_reread = not loops.any(around => origin.marks.has(:turn(around.site)))
    verb = if is_reread or origin.marks.any(mark => mark is :unknown(_) | :race(_)) {
      "may change"
    } else {
      "changes"
    }

    "; {verb} with the loop at {Set.of(changing).keys().join(" and ")}"
  } else if loops.is_empty() {
    ""
  } else {
    "; the same whenever it's reached"
  }

  "{source_note(trace, visits, origin)}{trend}"
}

fn source_note(trace: Trace, visits: [Action], origin: Origin) -> Text {
  sources = Set.of(origin.marks.filter_map(mark => findings.source(trace, mark))).keys()
  if not sources.is_empty() { return "from {sources.join(" and ")}" }
  first = visits[0].deed
  if first is :seeding(some(constant)) and visits.all(action => action.deed == first) {
    return "fixed at {findings.shortened(literal(constant))}"
  }

  "from fixed values"
}

fn draw_note(trace: Trace, draw: Draw) -> Text {
  claim result.starts_with("repeatable") == (draw.verdict is :repeatable)

  if draw.verdict is not :repeatable { return draw.verdict.word }
  seedings = Set.of(draw.seedings.map(site => trace.location(site))).keys()
  "repeatable, seeded at {seedings.join(" or ")}"
}

// The calls that led to a site, the nearest first.
fn callers(trace: Trace, site: Site) -> Text {
  var locations = List<Text>(), at = site
  while trace.places[at].caller is some(caller) {
    if not trace.uncalled.has(caller) { locations.push(trace.location(caller)) }
    at = caller
  }

  locations.dedup()
  if locations.is_empty() { "" } else { " (by way of {locations.join(", ")})" }
}

fn heading(trace: Trace, stream: Stream) -> Text {
  name = findings.stream_name(trace, stream)
  "{name[..1].upper_ascii()}{name[1..]}{if stream is :own(id) { callers(trace, id.site) } else { "" }}"
}

fn indented(rows: [List<Text>]) -> Text {
  unicode.format_table(rows, []).lines().map(line => "  {line}\n").join("")
}

fn Report.stream_map(self, trace: Trace) -> Text {
  draw_at = Map.of(@draws, draw => (draw.site, draw))
  var streams = Map<Stream, Map<(Site, Bool), List<Action>>>()
  for action in trace.actions {
    // One call may both seed and draw, as `split(data, random_state=1)` does.
    if action.deed is not :seeding(_) | :left_unseeded | :draw { continue }
    key = (action.site, action.deed is :draw)
    streams.get_or_insert(trace.family(action.stream), Map()).get_or_insert(key, []).push(action)
  }

  var text = ""
  for stream, sites in streams {
    var rows = Set<List<Text>>()
    for (site, _), visits in sites {
      (verb, note) = match visits[0].deed {
        :seeding(_) => ("seed", @seed_note(trace, visits))
        :left_unseeded => ("make", Text("with no seed"))
        else => ("draw", draw_note(trace, draw_at[site]))
      }

      rows.put([trace.location(site), verb, findings.shortened(trace.places[site].text), note])
    }

    text.add("{heading(trace, stream)}\n{indented(rows.keys())}\n")
  }

  text
}

// A draw that's reached by several chains of calls counts once, under its worst verdict.
fn Report.summary(self, trace: Trace) -> Text {
  var worst = Map<(Text, Text), Verdict>()
  for draw in @draws {
    key = (trace.location(draw.site), trace.places[draw.site].text)
    edit verdict = worst.get_or_insert(key, draw.verdict)
    if Int(draw.verdict) > Int(verdict) { verdict = draw.verdict }
  }

  if worst.is_empty() and @findings.is_empty() { return "No random draws were found.\n" }
  counts = Verdict.all.map(wanted => {
    "{worst.count((_, verdict) => verdict == wanted).with_commas()} {wanted.word.lower_ascii()}"
  })

  "{worst.size.with_noun("draw", "draws")}: {counts.join(", ")}. "
    + "{@findings.size.with_noun("finding", "findings")}.\n"
}

pub fn Report.text(self, trace: Trace) -> Text {
  var text = @stream_map(trace)
  for finding in @findings {
    text.add("{trace.location(finding.site)}: {finding.kind.label}{callers(trace, finding.site)}\n")
    text.add("  {finding.message}\n\n")
  }

  text + @summary(trace)
}
