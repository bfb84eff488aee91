// Finds the copies of a generator that start every turn of a loop in the same state.
import ./flow { Stream }
import ./origin { Origin, Site }
import ./repeats { Loop, Repeat }
import ./trace { Action, Copying, Trace }
import ./verdicts { Draw, Past }

// The loops around one copying, and the turns with which the copy's state may change.
data Change { loops: List<Loop>, origin: Origin }

pub type Copies {
  actions: Map<Site, List<Action>>,  // on the generators from each site, where there are copies
  changes: Map<Site, Change>,        // for each copying
}

// Whether this is done, inside the loop, to a generator from the site of one that's copied.
pub spec fn is_on_original(action: Action, copying: Copying, loop_site: Site) -> Bool {
  action.stream is :own(id)
    and (any original, _ in copying.reads { original is :own(read_id) and read_id.site == id.site })
    and any guard in action.guards { guard.site == loop_site }
}

// Whether a loop's turns may copy different generators, or one that's drawn from or disturbed in
// it.
pub spec fn may_differ(trace: Trace, copying: Copying, loop_site: Site) -> Bool {
  copying.choice.marks.has(:turn(loop_site)) or any action in trace.actions {
    is_on_original(action, copying, loop_site) and action.deed is :draw | :interference
  }
}

// Whether they all copy the same generators, and do nothing to those but read their state.
pub spec fn is_untouched(trace: Trace, copying: Copying, loop_site: Site) -> Bool {
  not copying.choice.marks.has(:turn(loop_site)) and every action in trace.actions {
    if is_on_original(action, copying, loop_site) { action.deed is :peek }
  }
}

// Whether the trace wasn't cut short, and nothing in the repeat's loop can have moved the original.
pub spec fn is_copied_alike(trace: Trace, repeat: Repeat) -> Bool {
  not trace.cut_short.has(0)
    and trace.copyings.get(repeat.seeding) is some(copying)
    and not may_differ(trace, copying, repeat.loop_site)
}

// Whether a copying's change has the turn of each loop that may move its original, and of none that
// leaves it untouched. That holds alike of `copy` and of what's sent to a process.
spec fn is_judged(trace: Trace, site: Site, change: Change) -> Bool {
  not trace.cut_short.has(0)
    and trace.copyings.get(site) is some(copying)
    and every around in change.loops {
      (if may_differ(trace, copying, around.site) { change.origin.marks.has(:turn(around.site)) })
        and if is_untouched(trace, copying, around.site) {
          not change.origin.marks.has(:turn(around.site))
        }
    }
}

pub spec fn Copies.is_true_to(self, trace: Trace) -> Bool {
  every site, change in @changes { is_judged(trace, site, change) }
}

// Whether these are the trace's actions on the script's own generators, filed by their sites.
spec fn is_index(index: Map<Site, List<Action>>, actions: [Action]) -> Bool {
  (every action in actions {
    if action.stream is :own(id) { index.get(id.site) is some(filed) and filed.has(action) }
  })
    and every site, filed in index {
      every action in filed {
        actions.has(action) and action.stream is :own(id) and id.site == site
      }
    }
}

// Whether an action gives its stream a state that doesn't follow from the one that it had.
fn is_start(trace: Trace, action: Action) -> Bool {
  action.deed is :seeding(_) | :left_unseeded | :interference
    or (action.deed is :handover(_) and trace.copyings.has(action.site))
}

fn Copies.visits(self, trace: Trace, site: Site) -> List<Action> {
  @actions[trace.copyings[site].made].filter(
    action => action.site == site and is_start(trace, action)
  )
}

fn index_of(actions: [Action]) -> Map<Site, List<Action>> {
  claim is_index(result, actions)

  var index = Map<Site, List<Action>>()
  for at, action in actions {
    invariant is_index(index, actions[..at])

    if action.stream is :own(id) { index.get_or_insert(id.site, []).push(action) }
  }

  index
}

pub fn Copies.of(trace: Trace) -> Copies {
  claim result.is_true_to(trace)
  claim every site, _ in trace.copyings {
    result.changes.has(site) or not trace.is_complete_at(site)
  }

  if trace.copyings.is_empty() { return Copies { actions: Map(), changes: Map() } }
  var copies = Copies { actions: index_of(trace.actions), changes: Map() }
  past = Past.of(trace)
  for site, _ in trace.copyings {
    if trace.is_complete_at(site) { copies.changes[site] = copies.change(trace, past, site) }
  }

  copies
}

fn Copies.change(self, trace: Trace, past: Past, site: Site) -> Change {
  claim if is_index(@actions, trace.actions) and not trace.cut_short.has(0) {
    is_judged(trace, site, result)
  }

  copying = trace.copyings[site]
  loops = repeats.loops_around(trace, @visits(trace, site))
  var origin = copy copying.choice
  for at, around in loops {
    invariant if is_index(@actions, trace.actions) {
      every done in loops[..at] {
        if may_differ(trace, copying, done.site) { origin.marks.has(:turn(done.site)) }
      }
    }

    invariant if is_index(@actions, trace.actions) {
      every other: Site {
        if is_untouched(trace, copying, other) { not origin.marks.has(:turn(other)) }
      }
    }

    if not origin.marks.has(:turn(around.site)) and @may_move(trace, past, copying, around.site) {
      origin.add(Origin.of(:turn(around.site)))
    }
  }

  Change { loops, origin }
}

// Whether the original may be in another state when the loop's next turn copies it.
fn Copies.may_move(self, trace: Trace, past: Past, copying: Copying, loop_site: Site) -> Bool {
  claim if is_index(@actions, trace.actions) and may_differ(trace, copying, loop_site) {
    result or copying.choice.marks.has(:turn(loop_site))
  }

  claim if is_index(@actions, trace.actions) and is_untouched(trace, copying, loop_site) {
    not result
  }

  var is_seeded = false
  for stream, _ in copying.reads {
    invariant if is_index(@actions, trace.actions) and is_untouched(trace, copying, loop_site) {
      not is_seeded
    }

    invariant every original, _ in copying.reads {
      if not _rest.has(original) and original is :own(done) {
        @actions.get(done.site) is some(filed) and every action in filed {
          not (action.is_under(loop_site) and action.deed is :draw | :interference)
        }
      }
    }

    :own(id) = stream else panic("only the script's own generators are copied")
    uses = @actions[id.site]
    if uses.any(action => action.is_under(loop_site) and action.deed is :draw | :interference) {
      return true
    }

    is_seeded =
      is_seeded or uses.any(action => action.is_under(loop_site) and is_start(trace, action))
  }

  if not is_seeded { return false }

  // Each turn may give it one and the same seed first.
  starts = starts_before(trace, past, copying.reads)
  [first, ..] = starts else return true
  origin = @origin(first.site, trace.seed_origin(starts)).plus(repeats.differences(trace, starts))
  starts.any(start => start.site != first.site)
    or (trace.copyings.has(first.site) and not @changes.has(first.site))
    or origin.changes_with(loop_site)
}

fn starts_before(trace: Trace, past: Past, reads: Map<Stream, List<Size>>) -> List<Action> {
  past.since_start(trace, reads).filter(action => is_start(trace, action))
}

// The tracer takes a state to be new each time that it's read. This says when a copy's really is.
pub fn Copies.origin(self, seeding: Site, take traced: Origin) -> Origin {
  change = @changes.get(seeding) else return traced
  traced.within([]).plus(change.origin)
}

// The loop whose turns all make this copy alike, and then all get to this draw from it. If the draw
// is from one of several generators, each turn has to pick the same one.
fn Copies.repeating_loop(self, trace: Trace, site: Site, draw: [Action], is_one: Bool) -> Site? {
  change = try @changes.get(site)
  var origin = change.origin.plus(repeats.differences(trace, @visits(trace, site)))
  for visit in draw {
    for guard in visit.guards {
      if guard.kind is :branch { origin.add(guard.origin) }
    }
  }

  for around in change.loops {
    is_same_pick = is_one or draw.all(visit => {
      visit.is_under(around.site)
        and trace.picks.get(visit.site) is some(pick)
        and not pick.changes_with(around.site)
    })

    if not is_same_pick { origin.add(Origin.of(:turn(around.site))) }
  }

  repeats.repeating_loop(origin, change.loops)
}

// The copyings that started a history, or none if anything else may have.
fn Copies.copyings_in(self, trace: Trace, history: [Action]) -> List<Site>? {
  // A copy that may have been seeded since, or disturbed, is never taken for an untouched one.
  claim if result is some(sites) {
    every action in history {
      action.deed is not :interference
        and if action.deed is :seeding(_) | :left_unseeded {
          sites.has(action.site) and @changes.has(action.site)
        }
    }
  }

  starts = history.filter(action => is_start(trace, action))
  if starts.any(start => start.deed is :interference or not @changes.has(start.site)) {
    return none
  }

  Set.of(starts.map(start => start.site)).keys()
}

// Whether this copying sends processes generators that were made earlier, and nothing on the way or
// in the tasks sets them apart.
fn passes_on(trace: Trace, site: Site) -> Bool {
  copying = trace.copyings[site]
  offset = trace.offsets.get(copying.made) else Origin {}
  trace.sent.has(copying.made)
    and copying.reads.any((original, _) => original is :own(id) and id.is_older)
    and not copying.may_diverge
    and offset.turns().marks.is_empty()
}

// Looks behind the copyings that only pass generators on, for those that made them. Returns none if
// they may not be copies, or if the script may have drawn from some before it sent them.
fn Copies.makers(self, trace: Trace, past: Past, sites: [Site]) -> List<Site>? {
  var makers = List<Site>(), seen = Set<Site>(), pending = copy sites
  while pending.pop() is some(site) {
    if not seen.add(site) { continue }
    if not passes_on(trace, site) {
      makers.push(site)
      continue
    }

    history = past.since_start(trace, trace.copyings[site].reads)
    is_touched = history.any(
      action => action.deed is :draw and action.stream is :own(id) and not trace.sent.has(id.site)
    )
    if is_touched { return none }
    pending.append(try @copyings_in(trace, history))
  }

  makers
}

// The repeats of these copyings, which a draw is from, or none of them unless they all repeat.
fn Copies.repeats_among(self, trace: Trace, sites: [Site], draw: [Action]) -> List<Repeat> {
  is_one = sites is [only] and trace.copyings[only].reads.keys() is [:own(id)] and not id.is_older
  var found = List<Repeat>()
  for site in sites {
    loop_site = @repeating_loop(trace, site, draw, is_one) else return []
    found.push(Repeat { seeding: site, loop_site })
  }

  found
}

// The repeating copies that a draw is from, or none of them if it may be from anything else.
fn Copies.repeats_of(self, trace: Trace, past: Past, draw: [Action]) -> List<Repeat> {
  var reads = Map<Stream, List<Size>>()
  for visit in draw { reads.get_or_insert(visit.stream, []).push(visit.step) }
  sites = @copyings_in(trace, past.since_start(trace, reads)) else return []
  found = @repeats_among(trace, sites, draw)

  // If every task is sent one and the same generator, its likeness to others doesn't matter.
  var choice = copy trace.picks.get(draw[0].site) else Origin {}
  for site in sites { choice.add(trace.copyings[site].choice) }
  if not found.is_empty() and choice.turns().marks.is_empty() { return found }
  makers = @makers(trace, past, sites) else return found
  found + @repeats_among(trace, makers, draw)
}

// Whether this is a copying inside the loop, whose copy starts each turn in the same state.
fn Copies.is_steady(self, site: Site, loop_site: Site) -> Bool {
  @changes.get(site) is some(change)
    and change.loops.any(around => around.site == loop_site)
    and not change.origin.changes_with(loop_site)
}

pub fn Copies.repeats(self, trace: Trace, draws: [Draw]) -> List<Repeat> {
  // Copies of a generator that may move between the turns are never reported as repeating.
  claim if @is_true_to(trace) {
    every repeat in result { is_copied_alike(trace, repeat) }
  }

  // Looking back from a draw is slow, so that's only done for those from copies that may repeat,
  // and from the processes' copies of those.
  var suspects = Set.of(
    @changes.keys()
      .filter(site => @repeating_loop(trace, site, [], true) is not none)
      .map(site => trace.copyings[site].made)
  )
  if suspects.is_empty() { return [] }
  families = Set.of(suspects.map(site => trace.sent.get(site) else site))
  for made, original in trace.sent {
    if families.has(original) { suspects.add(made) }
  }

  past = Past.of(trace)
  visits = trace.actions.filter(action => action.deed is :draw).group_by(action => action.site)
  var found = List<Repeat>()
  for draw in draws {
    invariant every earlier in found { @is_steady(earlier.seeding, earlier.loop_site) }

    if not visits[draw.site].all(visit => visit.stream is :own(id) and suspects.has(id.site)) {
      continue
    }

    var blamed = Set<Site>()  // One call may be found both as a sender's fault and as a maker.
    for repeat in @repeats_of(trace, past, visits[draw.site]) {
      invariant every earlier in found { @is_steady(earlier.seeding, earlier.loop_site) }

      // If each turn seeds or copies what it then sends to a process, the fault lies there.
      inside = draw.seedings.filter(
        site => trace.actions.any(
          action => action.site == site and action.is_under(repeat.loop_site)
        )
      )
      for site in if inside.is_empty() { [repeat.seeding] } else { inside } {
        invariant every earlier in found { @is_steady(earlier.seeding, earlier.loop_site) }

        if @is_steady(site, repeat.loop_site) and blamed.add(site) {
          found.push_unique(Repeat { ..repeat, seeding: site })
        }
      }
    }
  }

  found
}
