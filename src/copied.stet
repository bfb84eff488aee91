// Finds the copies of a generator that start every turn of a loop in the same state.
import ./flow { Stream }
import ./origin { Origin, Site }
import ./repeats { Repeat }
import ./trace { Action, Copying, Trace }
import ./verdicts { Draw, Past }

pub type Copies {
  actions: Map<Site, List<Action>>,  // on the generators from each site, where there are copies
  changes: Map<Site, Origin>,  // for each copying, the turns with which the copy's state may change
}

// Whether an action gives its stream a state that doesn't follow from the one that it had.
fn is_start(trace: Trace, action: Action) -> Bool {
  action.deed is :seeding(_) | :left_unseeded | :interference
    or (action.deed is :handover(_) and trace.copyings.has(action.site))
}

fn Copies.visits(self, trace: Trace, site: Site) -> List<Action> {
  @actions[trace.copyings[site].made].filter(
    action => action.site == site and is_start(trace, action)
  )
}

pub fn Copies.of(trace: Trace) -> Copies {
  var copies = Copies { actions: Map(), changes: Map() }
  if trace.copyings.is_empty() { return copies }
  for action in trace.actions {
    if action.stream is :own(id) { copies.actions.get_or_insert(id.site, []).push(action) }
  }

  past = Past.of(trace)
  for site, copying in trace.copyings {
    if not trace.is_complete_at(site) { continue }
    var change = copy copying.choice
    for around in repeats.loops_around(trace, copies.visits(trace, site)) {
      if not change.changes_with(around.site)
          and copies.may_move(trace, past, copying, around.site) {
        change.add(Origin.of(:turn(around.site)))
      }
    }

    copies.changes[site] = change
  }

  copies
}

// Whether the original may be in another state when the loop's next turn copies it.
fn Copies.may_move(self, trace: Trace, past: Past, copying: Copying, loop_site: Site) -> Bool {
  var is_seeded = false
  for stream, _ in copying.reads {
    :own(id) = stream else panic("only the script's own generators are copied")
    for action in @actions[id.site] {
      if not action.is_under(loop_site) { continue }
      if action.deed is :draw | :interference { return true }
      is_seeded = is_seeded or is_start(trace, action)
    }
  }

  if not is_seeded { return false }

  // Each turn may give it one and the same seed first.
  starts = starts_before(trace, past, copying.reads)
  [first, ..] = starts else return true
  origin = @origin(first.site, trace.seed_origin(starts)).plus(repeats.differences(trace, starts))
  starts.any(start => start.site != first.site)
    or (trace.copyings.has(first.site) and not @changes.has(first.site))
    or origin.changes_with(loop_site)
}

fn starts_before(trace: Trace, past: Past, reads: Map<Stream, List<Size>>) -> List<Action> {
  past.since_start(trace, reads).filter(action => is_start(trace, action))
}

// The tracer takes a state to be new each time that it's read. This says when a copy's really is.
pub fn Copies.origin(self, seeding: Site, take traced: Origin) -> Origin {
  change = @changes.get(seeding) else return traced
  traced.within([]).plus(change)
}

// The loop whose turns all make this copy alike, and then all get to this draw from it. If the draw
// is from one of several generators, each turn has to pick the same one.
fn Copies.repeating_loop(self, trace: Trace, site: Site, draw: [Action], is_one: Bool) -> Site? {
  visits = @visits(trace, site)
  loops = repeats.loops_around(trace, visits)
  var origin = (try @changes.get(site)).plus(repeats.differences(trace, visits))
  for visit in draw {
    for guard in visit.guards {
      if guard.kind is :branch { origin.add(guard.origin) }
    }
  }

  for around in loops {
    is_same_pick = is_one or draw.all(visit => {
      visit.is_under(around.site)
        and trace.picks.get(visit.site) is some(pick)
        and not pick.changes_with(around.site)
    })

    if not is_same_pick { origin.add(Origin.of(:turn(around.site))) }
  }

  repeats.repeating_loop(origin, loops)
}

// The copyings that started a history, or none if anything else may have.
fn Copies.copyings_in(self, trace: Trace, history: [Action]) -> List<Site>? {
  starts = history.filter(action => is_start(trace, action))
  if starts.any(start => start.deed is :interference or not @changes.has(start.site)) {
    return none
  }

  Set.of(starts.map(start => start.site)).keys()
}

// Whether this copying sends processes generators that were made earlier, and nothing on the way or
// in the tasks sets them apart.
fn passes_on(trace: Trace, site: Site) -> Bool {
  copying = trace.copyings[site]
  offset = trace.offsets.get(copying.made) else Origin {}
  trace.sent.has(copying.made)
    and copying.reads.any((original, _) => original is :own(id) and id.is_older)
    and not copying.may_diverge
    and offset.turns().marks.is_empty()
}

// Looks behind the copyings that only pass generators on, for those that made them. Returns none if
// they may not be copies, or if the script may have drawn from some before it sent them.
fn Copies.makers(self, trace: Trace, past: Past, sites: [Site]) -> List<Site>? {
  var makers = List<Site>(), seen = Set<Site>(), pending = copy sites
  while pending.pop() is some(site) {
    if not seen.add(site) { continue }
    if not passes_on(trace, site) {
      makers.push(site)
      continue
    }

    history = past.since_start(trace, trace.copyings[site].reads)
    is_touched = history.any(
      action => action.deed is :draw and action.stream is :own(id) and not trace.sent.has(id.site)
    )
    if is_touched { return none }
    pending.append(try @copyings_in(trace, history))
  }

  makers
}

// The repeats of these copyings, which a draw is from, or none of them unless they all repeat.
fn Copies.repeats_among(self, trace: Trace, sites: [Site], draw: [Action]) -> List<Repeat> {
  is_one = sites is [only] and trace.copyings[only].reads.keys() is [:own(id)] and not id.is_older
  var found = List<Repeat>()
  for site in sites {
    loop_site = @repeating_loop(trace, site, draw, is_one) else return []
    found.push(Repeat { seeding: site, loop_site })
  }

  found
}

// The repeating copies that a draw is from, or none of them if it may be from anything else.
fn Copies.repeats_of(self, trace: Trace, past: Past, draw: [Action]) -> List<Repeat> {
  var reads = Map<Stream, List<Size>>()
  for visit in draw { reads.get_or_insert(visit.stream, []).push(visit.step) }
  sites = @copyings_in(trace, past.since_start(trace, reads)) else return []
  found = @repeats_among(trace, sites, draw)

  // If every task is sent one and the same generator, its likeness to others doesn't matter.
  var choice = copy trace.picks.get(draw[0].site) else Origin {}
  for site in sites { choice.add(trace.copyings[site].choice) }
  if not found.is_empty() and choice.turns().marks.is_empty() { return found }
  makers = @makers(trace, past, sites) else return found
  found + @repeats_among(trace, makers, draw)
}

pub fn Copies.repeats(self, trace: Trace, draws: [Draw]) -> List<Repeat> {
  // Looking back from a draw is slow, so that's only done for those from copies that may repeat,
  // and from the processes' copies of those.
  var suspects = Set.of(
    @changes.keys()
      .filter(site => @repeating_loop(trace, site, [], true) is not none)
      .map(site => trace.copyings[site].made)
  )
  if suspects.is_empty() { return [] }
  families = Set.of(suspects.map(site => trace.sent.get(site) else site))
  for made, original in trace.sent {
    if families.has(original) { suspects.add(made) }
  }

  past = Past.of(trace)
  visits = trace.actions.filter(action => action.deed is :draw).group_by(action => action.site)
  var found = List<Repeat>()
  for draw in draws {
    if not visits[draw.site].all(visit => visit.stream is :own(id) and suspects.has(id.site)) {
      continue
    }

    var blamed = Set<Site>()  // One call may be found both as a sender's fault and as a maker.
    for repeat in @repeats_of(trace, past, visits[draw.site]) {
      // If each turn seeds or copies what it then sends to a process, the fault lies there.
      inside = draw.seedings.filter(
        site => trace.actions.any(
          action => action.site == site and action.is_under(repeat.loop_site)
        )
      )
      for site in if inside.is_empty() { [repeat.seeding] } else { inside } {
        if @changes.has(site) and blamed.add(site) {
          found.push_unique(Repeat { ..repeat, seeding: site })
        }
      }
    }
  }

  found
}
