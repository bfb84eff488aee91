// Judges each draw of a trace, and looks back from it for its seedings and for what's wrong.
import ./flow { Standard, Stream }
import ./origin { Mark, Site }
import ./trace { Action, Trace }

pub table Verdict | word: Str {
  repeatable      | "repeatable"
  unknown         | "unknown"
  unrepeatable    | "NOT REPEATABLE"
}

// Why a draw isn't repeatable. Each Site is a seeding's, unless it says otherwise.
pub type Cause =
  | never_seeded(Stream)
  | before_seeding(Site)
  | sometimes_unseeded(Site)
  | bad_seed(Site, Mark)
  | untraced
  | cut_short
  | uncalled(function: Site)
  | chance(test: Site, Mark)  // chance decides which seedings or draws happen
  | amount(draw: Site, Mark)  // or how many numbers a draw takes
  | order(source: Site)       // an unstable order decides what it picks, or who gets its numbers

pub data Draw {
  site: Site,
  verdict: Verdict,
  seedings: List<Site>,  // those that may be the latest when it runs
  cause: Cause?,
}

pub type Verdicts {
  pub readonly doubted: Set<Site>,
  pub readonly faulty: Set<Site>,  // those that would be doubted if every order were stable
  refuted: Set<Site>,              // those that would be unrepeatable
}

// Whether every draw but these is well seeded on every path, by way of no draw among these.
pub spec fn vouches_soundly(trace: Trace, doubted: Set<Site>) -> Bool {
  every path: [Size], stream: Stream {
    if flow.ends_in_other_draw(trace.steps, path, stream, doubted) {
      flow.ends_well_seeded(trace.steps, path, stream, doubted)
    }
  }
}

pub fn Verdicts.of(trace: Trace) -> Verdicts {
  claim vouches_soundly(trace, result.doubted)

  // Where the trace was cut short, a draw is neither vouched for nor blamed.
  claim every action in trace.actions {
    if not trace.is_complete_at(action.site) { result.on(action.site) is :unknown }
  }

  // A draw that meets an unstable order is never vouched for.
  claim every site, _ in trace.spoiled { result.doubted.has(site) }
  claim result.doubted.has_all(result.faulty)

  // The calls that weren't followed may have seeded anything, well or badly.
  unfollowed =
    trace.actions.map(action => action.site).filter(site => not trace.is_complete_at(site))
  doubted = flow.doubted_draws(trace.steps, :strict, unfollowed + trace.spoiled.keys())
  has_order =
    not trace.spoiled.is_empty() or trace.steps.any(step => step.order_source() is not none)
  faulty = if has_order {
    flow.doubted_draws(trace.steps, :orderless, unfollowed).intersection(doubted)
  } else {
    copy doubted
  }

  refuted = flow.doubted_draws(trace.steps, :lenient).difference(Set.of(unfollowed))
  Verdicts { doubted, faulty, refuted }
}

pub fn Verdicts.on(self, draw: Site) -> Verdict {
  // Only the proved rule can make a draw repeatable.
  claim (result is :repeatable) == not @doubted.has(draw)

  // An unstable order leaves any other fault's verdict as it is, and is never merely unknown.
  claim if @doubted.has(draw) {
    result == if @faulty.has(draw) { @order_aside(draw) } else { Verdict.unrepeatable }
  }

  if not @doubted.has(draw) { return :repeatable }
  if @faulty.has(draw) { @order_aside(draw) } else { :unrepeatable }
}

// What the verdict would be if every order were stable.
pub fn Verdicts.order_aside(self, draw: Site) -> Verdict {
  if not @faulty.has(draw) { return :repeatable }
  if @refuted.has(draw) { :unrepeatable } else { :unknown }
}

// The first of these marks that's bad enough to explain a draw's verdict.
fn Verdicts.blame(self, marks: [Mark], draw: Site) -> Mark? {
  match @order_aside(draw) {
    :unrepeatable => marks.first_where(mark => not flow.is_reliable(mark, @refuted, :lenient))
    :unknown => marks.first_where(mark => not flow.is_reliable(mark, @faulty, :orderless))
    :repeatable => marks.first_where(
      mark => mark is :draw(site) and @doubted.has(site) and not @faulty.has(site)
    )
  }
}

// The trace's graph, read backwards.
pub type Past { earlier: List<List<Size>>, action_at: Map<Size, Size> }

pub fn Past.of(trace: Trace) -> Past {
  var past = Past { earlier: List.filled(trace.steps.size, List<Size>()), action_at: Map() }
  for at, step in trace.steps {
    for next in step.next { past.earlier[next].push(at) }
  }

  for index, action in trace.actions { past.action_at[action.step] = index }
  past
}

// The actions on a stream that may lead up to a draw, back to the latest seeding on each path.
data History {
  actions: Set<Size> = Set(),
  unseeded: Stream? = none,
  stops_at_copies: Bool = false,  // or else a process's copy has its original's history too
}

fn Past.search(self, trace: Trace, stream: Stream, from: [Size], edit history: History) {
  var is_seen = List.filled(trace.steps.size, false), pending = copy from
  var handovers = Map<Stream, List<Size>>()
  while pending.pop() is some(later) {
    for at in @earlier[later] {
      if replace(edit is_seen[at], true) { continue }
      if at == 0 and stream is :shared(_) | :system { history.unseeded = stream }
      if @action_at.get(at) is some(index) and trace.actions[index].stream == stream {
        if history.actions.add(index) and trace.actions[index].deed is :handover(source) {
          is_copy = trace.copyings.has(trace.actions[index].site)
          if not (is_copy and history.stops_at_copies) {
            handovers.get_or_insert(source, []).push(at)
          }
        }

        if trace.actions[index].deed is :restore(saved) { pending.push(saved) }
        if trace.actions[index].deed is :left_unseeded { history.unseeded = stream }
      }

      if not trace.steps[at].seeds(stream) { pending.push(at) }
    }
  }

  for source, steps in handovers { @search(trace, source, steps, edit history) }
}

// What may have been done to each stream before these steps, since it was last seeded or copied.
pub fn Past.since_start(self, trace: Trace, reads: Map<Stream, List<Size>>) -> List<Action> {
  var history = History { stops_at_copies: true }
  for stream, steps in reads { @search(trace, stream, steps, edit history) }
  history.actions.map(index => trace.actions[index])
}

fn unseeded_cause(trace: Trace, stream: Stream, first_step: Size) -> Cause {
  seeding = trace.actions.first_where(
    action => action.deed is :seeding(_) and trace.family(action.stream) == trace.family(stream)
  ) else return :never_seeded(trace.family(stream))
  if seeding.step > first_step {
    :before_seeding(seeding.site)
  } else {
    :sometimes_unseeded(seeding.site)
  }
}

fn Verdicts.bad_seed(self, trace: Trace, actions: [Action], draw: Site) -> Cause? {
  claim result is not some(:order(_))

  for action in actions {
    :seed(_, origin) = trace.steps[action.step].event else continue
    if @blame(origin.marks, draw) is some(mark) { return :bad_seed(action.site, mark) }
  }

  none
}

// The seed, the test or the amount that's to blame for a draw, out of what leads up to it.
fn Verdicts.bad_input(self, trace: Trace, visits: [Action], earlier: [Action]) -> Cause? {
  claim result is not some(:order(_))

  draw = visits[0].site
  seedings = earlier.filter(action => action.deed is :seeding(_) | :interference)
  if @bad_seed(trace, seedings, draw) is some(cause) { return cause }
  for action in earlier + visits {
    for guard in action.guards {
      if @blame(guard.origin.chance().marks, draw) is some(mark) {
        return if guard.kind is :amount {
          :amount(guard.site, mark)
        } else {
          :chance(guard.site, mark)
        }
      }
    }
  }

  // All that's left is a state that was carried over, and was spoiled on some other visit.
  @bad_seed(trace, earlier, draw)
}

// Why a draw isn't repeatable, when it would be if every order were stable.
fn Verdicts.order_cause(self, trace: Trace, visits: [Action], earlier: [Action]) -> Cause? {
  if trace.spoiled.get(visits[0].site) is some(source) { return :order(source) }
  steps = (visits + earlier).map(action => trace.steps[action.step])
  if steps.filter_map(step => step.control.order_source()).first() is some(source) {
    return :order(source)
  }

  // A spoiled draw's result is blamed as any unrepeatable draw's is.
  @bad_input(trace, visits, earlier)
    else Cause.order(try steps.filter_map(step => step.order_source()).first())
}

const no_cause = "a draw is only doubted for something in its history"

fn Verdicts.cause(self, trace: Trace, visits: [Action], history: History) -> Cause? {
  claim visits.size > 0 and (result is none) == (@on(visits[0].site) is :repeatable)
  claim if result is some(:order(_)) { not @faulty.has(visits[0].site) }

  site = visits[0].site
  verdict = @on(site)
  if verdict is :repeatable { return none }
  earlier = history.actions.keys().sorted().map(index => trace.actions[index])
  if not @faulty.has(site) {
    return some(@order_cause(trace, visits, earlier) else panic(no_cause))
  }

  if not trace.is_complete_at(site) { return :cut_short }
  if history.unseeded is some(stream) { return unseeded_cause(trace, stream, visits[0].step) }
  if verdict is :unknown and trace.uncalled_function(site) is some(function) {
    return :uncalled(function)
  }

  if verdict is :unknown and visits.any(visit => visit.stream is :untraced) { return :untraced }
  some(@bad_input(trace, visits, earlier) else panic(no_cause))
}

// Every draw, in the order in which they're first reached.
pub fn Verdicts.draws(self, trace: Trace) -> List<Draw> {
  // No draw is left out. Each has its own site's verdict, and a cause unless it's repeatable.
  claim every action in trace.actions {
    if action.deed is :draw {
      any draw in result { draw.site == action.site }
    }
  }

  claim every draw in result {
    draw.verdict == @on(draw.site) and (draw.cause is none) == (draw.verdict is :repeatable)
  }

  // A draw with any other fault isn't blamed on an order.
  claim every draw in result {
    draw.cause is not some(:order(_)) or not @faulty.has(draw.site)
  }

  claim every draw in result {
    any action in trace.actions { action.site == draw.site }
  }

  past = Past.of(trace)
  var visits = Map<Site, List<Action>>()
  for at, action in trace.actions {
    invariant every done in trace.actions[..at] { done.deed is not :draw or visits.has(done.site) }
    invariant every site, found in visits {
      found.size > 0 and found[0].site == site and any done in trace.actions { done.site == site }
    }

    if action.deed is :draw { visits.get_or_insert(action.site, []).push(action) }
  }

  visits.map((site, actions) => @judge(trace, past, site, actions))
}

fn Verdicts.judge(self, trace: Trace, past: Past, site: Site, visits: [Action]) -> Draw {
  claim result.site == site and result.verdict == @on(site)
  claim visits.size > 0 and (result.cause is none) == (@on(visits[0].site) is :repeatable)
  claim if result.cause is some(:order(_)) { not @faulty.has(visits[0].site) }

  var history = History {}
  for stream in Set.of(visits.map(action => action.stream)) {
    steps = visits.filter(action => action.stream == stream).map(action => action.step)
    past.search(trace, stream, steps, edit history)
  }

  var seedings = List<Site>()
  for index in history.actions.keys().sorted() {
    if trace.actions[index].deed is :seeding(_) { seedings.push_unique(trace.actions[index].site) }
  }

  Draw { site, verdict: @on(site), seedings, cause: @cause(trace, visits, history) }
}
