// The order in which a script may seed its generators and draw from them, as a graph, and the rule
// that says which draws can be repeated. Nothing here knows about Python's syntax.
part proofs/flow

import ./origin { Mark, Origin, Site }

pub table Library | title: Str {
  python          | "Python's shared generator (random)"
  numpy           | "NumPy's shared generator (numpy.random)"
  torch           | "PyTorch's shared generator"
  tensorflow      | "TensorFlow's shared generator"
  numba_python    | "Numba's shared generator (random, in compiled code)"
  numba_numpy     | "Numba's shared generator (numpy.random, in compiled code)"
}

// A site in a loop makes many objects. The latest is told apart, and the older ones share one Id.
pub data Id { site: Site, is_older: Bool = false }

pub type Stream =
  | shared(Library)
  | own(Id)   // a generator that the script makes. Making it is its first seeding
  | system    // the operating system's, which can't be seeded
  | untraced  // any generator that the tracer lost track of

// A seeding always takes effect. One that only may is a step with a path around it.
pub type Event = start | pass | seed(Stream, Origin) | draw(Stream, Site)

pub data Step {
  event: Event,
  control: Origin = Origin {},  // what chance decides whether this step runs
  next: List<Size> = [],
}

// The strict standard decides what's repeatable. The orderless one overlooks unstable orders, which
// tells the draws that nothing else is wrong with. The lenient one also gives unknown sources the
// benefit of the doubt, which tells a draw that's unknown from one that's known to be unrepeatable.
pub type Standard = strict | orderless | lenient

// A path is the steps that one run takes, in order.
pub spec fn is_path(steps: [Step], path: [Size]) -> Bool {
  (every at in path { at < steps.size })
    and every i in 1..path.size { steps[path[i - 1]].next.has(path[i]) }
}

// Whether a value is made only of fixed values, what the user supplied, and repeatable draws.
pub spec fn is_steady(source: Origin, doubted: Set<Site>) -> Bool {
  every mark in source.marks {
    mark is :option(_) | :file(_) | :turn(_) | :reread(_)
      or (mark is :draw(site) and not doubted.has(site))
  }
}

// Whether the latest seeding of this stream on the path is steady, and neither it nor any draw from
// the stream since was left to chance. It looks at no other stream's seedings.
pub spec fn ends_well_seeded(
  steps: [Step],
  path: [Size],
  stream: Stream,
  doubted: Set<Site>,
) -> Bool {
  last = path.last() else return true
  step = steps.get(last) else return true
  if step.event is :start and stream is not :own(_) { return false }
  if step.event is :seed(seeded, source) and seeded == stream {
    return is_steady(source, doubted) and is_steady(step.control, doubted)
  }

  if step.event is :draw(drawn, _) and drawn == stream and not is_steady(step.control, doubted) {
    return false
  }

  ends_well_seeded(steps, path[..path.size - 1], stream, doubted)
}

// Whether the path ends in a draw from the stream that isn't one of these.
pub spec fn ends_in_other_draw(
  steps: [Step],
  path: [Size],
  stream: Stream,
  sites: Set<Site>,
) -> Bool {
  is_path(steps, path)
    and path.last() is some(last)
    and steps[last].event is :draw(drawn, site)
    and drawn == stream
    and not sites.has(site)
}

pub fn is_reliable(mark: Mark, doubted: Set<Site>, standard: Standard) -> Bool {
  match mark {
    :option(_) | :file(_) | :turn(_) | :reread(_) => true
    :machine(_) | :unknown(_) | :race(_) => standard is :lenient
    :order(_) => standard is not :strict
    :entropy(_) => false
    :draw(site) => not doubted.has(site)
  }
}

// Whether two runs may disagree on the state of the stream after this step, whatever came before.
fn spoils(step: Step, stream: Stream, doubted: Set<Site>, standard: Standard) -> Bool {
  // Whatever is done to one untraced generator may have been done to another.
  if stream is :untraced and standard is :lenient { return false }
  match step.event {
    :start => stream is not :own(_)
    :pass => false
    :seed(seeded, source) => seeded == stream
      and not (source.marks.all(mark => is_reliable(mark, doubted, standard))
        and step.control.marks.all(mark => is_reliable(mark, doubted, standard)))
    :draw(drawn, _) =>
      drawn == stream and not step.control.marks.all(mark => is_reliable(mark, doubted, standard))
  }
}

// The code that made an unstable order which decides this step, or its seed.
pub fn Step.order_source(self) -> Site? {
  @control.order_source() else if @event is :seed(_, source) { source.order_source() } else { none }
}

pub fn Step.seeds(self, stream: Stream) -> Bool { @event is :seed(seeded, _) and seeded == stream }

// Marks each step that can follow one of the sources with no seeding of the stream in between.
pub fn downstream(steps: [Step], stream: Stream, sources: [Size]) -> List<Bool> {
  require is_linked(steps), sources.all(at => at < steps.size)
  claim result.size == steps.size
  claim every at in 0..steps.size {
    if sources.has(at) or (result[at] and not steps[at].seeds(stream)) {
      every next in steps[at].next { result[next] }
    }
  }

  var is_reached = List.filled(steps.size, false), pending = copy sources
  while not pending.is_empty() {
    // Each step that passes the mark on has done so, or is waiting to.
    invariant every other in 0..steps.size {
      if sources.has(other) or (is_reached[other] and not steps[other].seeds(stream)) {
        pending.has(other) or every next in steps[other].next { is_reached[next] }
      }
    }

    at = pending.pop() else break
    for done, next in steps[at].next {
      invariant every earlier in steps[at].next[..done] { is_reached[earlier] }
      invariant every other in 0..steps.size {
        if other != at
            and (sources.has(other) or (is_reached[other] and not steps[other].seeds(stream))) {
          pending.has(other) or every after in steps[other].next { is_reached[after] }
        }
      }

      if is_reached[next] { continue }
      is_reached[next] = true
      if not steps[next].seeds(stream) { pending.push(next) }
    }
  }

  is_reached
}

pub fn is_linked(steps: [Step]) -> Bool {
  steps.all(step => step.next.all(next => next < steps.size))
}

// The draws from one stream that can't be vouched for, given those that are doubted already.
fn spoiled_draws(
  steps: [Step],
  stream: Stream,
  doubted: Set<Site>,
  standard: Standard,
) -> Set<Site> {
  require is_linked(steps)
  claim every path: [Size] {
    if standard is :strict and ends_in_other_draw(steps, path, stream, result) {
      ends_well_seeded(steps, path, stream, doubted)
    }
  }

  var sources = List<Size>()
  for at, step in steps {
    invariant every done in 0..at {
      if spoils(steps[done], stream, doubted, standard) { sources.has(done) }
    }

    if spoils(step, stream, doubted, standard) { sources.push(at) }
  }

  is_spoiled = downstream(steps, stream, sources)
  var found = Set<Site>()
  for at, step in steps {
    invariant every done in 0..at {
      if steps[done].event is :draw(drawn, site) and drawn == stream and not found.has(site) {
        not is_spoiled[done] and not spoils(steps[done], stream, doubted, standard)
      }
    }

    if step.event is :draw(drawn, site) and drawn == stream {
      if is_spoiled[at] or spoils(step, stream, doubted, standard) { found.add(site) }
    }
  }

  prove every path: [Size] {
    if standard is :strict and ends_in_other_draw(steps, path, stream, found) {
      ends_well_seeded(steps, path, stream, doubted)
    }
  } by {
    spoiling_follows_paths(steps, path, stream, doubted, is_spoiled)
  }

  found
}

// Returns the draws that can't be called repeatable, with those that are `given` as such. A draw
// may seed another generator, so doubt spreads until a round adds nothing.
pub fn doubted_draws(steps: [Step], standard: Standard, given: [Site] = []) -> Set<Site> {
  require is_linked(steps)
  claim every site in given { result.has(site) }

  // A draw is repeatable only if, on every path that leads to it, its own generator is well seeded
  // and nothing since was left to chance.
  claim every path: [Size], stream: Stream {
    if standard is :strict and ends_in_other_draw(steps, path, stream, result) {
      ends_well_seeded(steps, path, stream, result)
    }
  }

  var streams = Set<Stream>()
  for at, step in steps {
    invariant every done in 0..at {
      if steps[done].event is :draw(stream, _) { streams.has(stream) }
    }

    if step.event is :draw(stream, _) { streams.add(stream) }
  }

  var doubted = Set.of(given)
  loop {
    var found = Set<Site>()
    for stream in streams {
      invariant every path: [Size], done: Stream {
        if standard is :strict
            and not _rest.has(done)
            and ends_in_other_draw(steps, path, done, found) {
          ends_well_seeded(steps, path, done, doubted)
        }
      }

      found.add_all(spoiled_draws(steps, stream, doubted, standard))
    }

    if doubted.has_all(found) { return doubted }

    doubted.add_all(found)
  }
}

// A shared generator that's never seeded has no repeatable draw, however many others are seeded.
pub proof fn no_generator_vouches_for_another(steps: [Step], path: [Size], library: Library) {
  require is_linked(steps), is_path(steps, path), path.size > 0, steps[path[0]].event is :start
  require every step in steps { not step.seeds(:shared(library)) }
  claim if steps[path[path.size - 1]].event is :draw(:shared(drawn), site) and drawn == library {
    doubted_draws(steps, :strict).has(site)
  }

  never_seeded(steps, path, :shared(library), doubted_draws(steps, :strict))
}

// Whether a value may come from the clock or the like, a race, the machine, unreadable code or an
// unstable order.
pub spec fn is_unsure(source: Origin) -> Bool {
  any mark in source.marks {
    mark is :entropy(_) | :race(_) | :machine(_) | :unknown(_) | :order(_)
  }
}

// A draw that's left to chance is never repeatable, however well its generator is seeded.
pub proof fn no_chance_draw_is_repeatable(steps: [Step], at: Size) {
  require is_linked(steps), at < steps.size
  claim if steps[at].event is :draw(_, site) and is_unsure(steps[at].control) {
    doubted_draws(steps, :strict).has(site)
  }

  if steps[at].event is :draw(stream, _) and is_unsure(steps[at].control) {
    prove is_path(steps, [at])
  }
}

// Whether a step gives the stream an unsure seed, or is a use of it that's left to chance.
pub spec fn unsettles(step: Step, stream: Stream) -> Bool {
  match step.event {
    :seed(seeded, source) => seeded == stream and (is_unsure(source) or is_unsure(step.control))
    :draw(drawn, _) => drawn == stream and is_unsure(step.control)
    :start | :pass => false
  }
}

// Nor is any draw that can follow such a step, until its generator is seeded again. That's how a
// worker's draws are doubted, since the tracer gives a generator that's shared an unknown seed.
pub proof fn no_later_draw_is_repeatable(steps: [Step], path: [Size], stream: Stream) {
  require is_linked(steps), is_path(steps, path), path.size > 0, unsettles(steps[path[0]], stream)
  require every i in 1..path.size { not steps[path[i]].seeds(stream) }
  claim if steps[path[path.size - 1]].event is :draw(drawn, site) and drawn == stream {
    doubted_draws(steps, :strict).has(site)
  }

  stays_unsettled(steps, path, stream, doubted_draws(steps, :strict))
}
