// Finds the copies of a generator that start every turn of a loop in the same state.
import ./flow { Stream }
import ./origin { Origin, Site }
import ./repeats { Repeat }
import ./trace { Action, Trace }
import ./verdicts { Draw, Past }

// Both are by the site of a copy's first seeding.
pub type Copies {
  visits: Map<Site, List<Action>>,
  changes: Map<Site, Origin>,  // the turns with which its state may change
}

fn starts_stream(trace: Trace, action: Action) -> Bool {
  action.deed is :seeding(_) | :left_unseeded | :interference
    or (action.deed is :handover(_) and trace.copyings.has(action.site))
}

pub fn Copies.of(trace: Trace) -> Copies {
  var copies = Copies { visits: Map(), changes: Map() }
  if trace.copyings.is_empty() { return copies }
  for action in trace.actions {
    if trace.copyings.has(action.site) and starts_stream(trace, action) {
      copies.visits.get_or_insert(action.site, []).push(action)
    }
  }

  past = Past.of(trace)
  for site, copying in trace.copyings {
    history = past.since_start(trace, copying.reads)
    var change = copy copying.choice
    for around in repeats.loops_around(trace, copies.visits[site]) {
      if copies.may_move(trace, copying.reads, history, around.site) {
        change.add(Origin.of(:turn(around.site)))
      }
    }

    copies.changes[site] = change
  }

  copies
}

// Whether an original, which has this history when it's copied, may be in another state next turn.
fn Copies.may_move(
  self,
  trace: Trace,
  reads: Map<Stream, List<Size>>,
  history: [Action],
  loop_site: Site,
) -> Bool {
  if history.any(action => action.deed is :draw | :interference and action.is_under(loop_site)) {
    return true
  }

  starts = history.filter(action => starts_stream(trace, action))
  if not starts.any(start => start.is_under(loop_site)) { return false }

  // Each turn may give it one and the same seed, if it's only there to be copied.
  site = starts[0].site
  if starts.any(start => start.site != site) { return true }
  if trace.actions.any(
    action => action.deed is :draw and reads.has(action.stream) and action.is_under(loop_site)
  ) {
    return true
  }

  if trace.copyings.has(site) and not @changes.has(site) { return true }
  @origin(site, trace.seed_origin(starts))
    .plus(repeats.differences(trace, starts))
    .changes_with(loop_site)
}

// The tracer takes a generator's state to be new each time that it's read. This says when a copy's
// is.
pub fn Copies.origin(self, seeding: Site, take traced: Origin) -> Origin {
  change = @changes.get(seeding) else return traced
  traced.within([]).plus(change)
}

// What may keep some of the turns that make this copy from drawing the same numbers here.
fn draw_varies_with(
  trace: Trace,
  visits: [Action],
  loops: [repeats.Loop],
  is_one_generator: Bool,
) -> Origin {
  var origin = Origin {}
  for visit in visits {
    for guard in visit.guards {
      if guard.kind is :branch { origin.add(guard.origin) }
    }
  }

  if is_one_generator { return origin }

  // Each turn may pick another of the generators that were copied.
  pick = trace.picks.get(visits[0].site)
  for around in loops {
    if not (pick is some(chooser)
        and not chooser.changes_with(around.site)
        and visits[0].is_under(around.site)) {
      origin.add(Origin.of(:turn(around.site)))
    }
  }

  origin
}

// A draw that can only be from these copies, which nothing has seeded since.
data Use { draw: Draw, visits: List<Action>, copies: Set<Site> }

fn Copies.uses(self, trace: Trace, draws: [Draw]) -> List<Use> {
  if @changes.is_empty() { return [] }
  past = Past.of(trace)
  visits = trace.actions.filter(action => action.deed is :draw).group_by(action => action.site)
  draws.filter_map(draw => {
    var reads = Map<Stream, List<Size>>()
    for visit in visits[draw.site] {
      if visit.stream is not :own(_) { return none }
      reads.get_or_insert(visit.stream, []).push(visit.step)
    }

    starts = past.since_start(trace, reads).filter(action => starts_stream(trace, action))
    if not starts.all(start => start.deed is not :interference and @changes.has(start.site)) {
      return none
    }

    Use { draw, visits: visits[draw.site], copies: Set.of(starts.map(start => start.site)) }
  })
}

fn Copies.repeating_loop(self, trace: Trace, site: Site, use: Use) -> Site? {
  if not trace.is_complete_at(site) { return none }
  loops = repeats.loops_around(trace, @visits[site])
  is_one_generator =
    use.copies.size == 1 and trace.copyings[site].reads.keys() is [:own(id)] and not id.is_older
  var origin = @changes[site].plus(repeats.differences(trace, @visits[site]))
  origin.add(draw_varies_with(trace, use.visits, loops, is_one_generator))
  repeats.repeating_loop(origin, loops)
}

pub fn Copies.repeats(self, trace: Trace, draws: [Draw]) -> List<Repeat> {
  var found = List<Repeat>()
  for use in @uses(trace, draws) {
    repeating = use.copies.filter_map(
      site => @repeating_loop(trace, site, use)
        .map(loop_site => Repeat { seeding: site, loop_site })
    )
    if repeating.size < use.copies.size { continue }
    for repeat in repeating {
      // If each turn seeds or copies what it then sends to a process, the fault lies there.
      earlier = use.draw.seedings.filter(
        site => trace.actions.any(
          action => action.site == site and action.is_under(repeat.loop_site)
        )
      )
      for site in if earlier.is_empty() { [repeat.seeding] } else { earlier } {
        if @changes.has(site) { found.push_unique(Repeat { ..repeat, seeding: site }) }
      }
    }
  }

  found
}
