// The order in which a script may seed its generators and draw from them, as a graph, and the rule
// that says which draws can be repeated. Nothing here knows about Python's syntax.
import ./origin { Mark, Origin, Site }

pub table Library | title: Str {
  python          | "Python's shared generator (random)"
  numpy           | "NumPy's shared generator (numpy.random)"
  torch           | "PyTorch's shared generator"
  tensorflow      | "TensorFlow's shared generator"
}

// A site in a loop makes many objects. The latest is told apart, and the older ones share one Id.
pub data Id { site: Site, is_older: Bool = false }

pub type Stream =
  | shared(Library)
  | own(Id)   // a generator that the script makes. Making it is its first seeding
  | system    // the operating system's, which can't be seeded
  | untraced  // any generator that the tracer lost track of

// A seeding always takes effect. One that only may is a step with a path around it.
pub type Event = start | pass | seed(Stream, Origin) | draw(Stream, Site)

pub data Step {
  event: Event,
  control: Origin = Origin {},  // what chance decides whether this step runs
  next: List<Size> = [],
}

// The strict standard decides what's repeatable. The lenient one gives unknown sources the benefit
// of the doubt, which tells a draw that's unknown from one that's known to be unrepeatable.
pub type Standard = strict | lenient

pub fn is_reliable(mark: Mark, doubted: Set<Site>, standard: Standard) -> Bool {
  match mark {
    :option(_) | :file(_) | :turn(_) => true
    :machine(_) | :unknown(_) => standard is :lenient
    :entropy(_) => false
    :draw(site) => not doubted.has(site)
  }
}

// Whether two runs may disagree on the state of the stream after this step, whatever came before.
fn spoils(step: Step, stream: Stream, doubted: Set<Site>, standard: Standard) -> Bool {
  match step.event {
    :start => match stream {
      :shared(_) | :system => true
      :untraced => standard is :strict
      :own(_) => false
    }
    :pass => false
    :seed(seeded, source) => seeded == stream
      and not (source.marks.all(mark => is_reliable(mark, doubted, standard))
        and step.control.marks.all(mark => is_reliable(mark, doubted, standard)))
    :draw(drawn, _) =>
      drawn == stream and not step.control.marks.all(mark => is_reliable(mark, doubted, standard))
  }
}

pub fn Step.seeds(self, stream: Stream) -> Bool { @event is :seed(seeded, _) and seeded == stream }

// Marks each step that can follow one of the sources with no seeding of the stream in between.
pub fn downstream(steps: [Step], stream: Stream, sources: [Size]) -> List<Bool> {
  require is_linked(steps), sources.all(at => at < steps.size)
  claim result.size == steps.size
  claim every at in 0..steps.size {
    if sources.has(at) or (result[at] and not steps[at].seeds(stream)) {
      every next in steps[at].next { result[next] }
    }
  }

  var is_reached = List.filled(steps.size, false), pending = copy sources
  while pending.pop() is some(at) {
    for next in steps[at].next {
      if is_reached[next] { continue }
      is_reached[next] = true
      if not steps[next].seeds(stream) { pending.push(next) }
    }
  }

  is_reached
}

pub fn is_linked(steps: [Step]) -> Bool {
  steps.all(step => step.next.all(next => next < steps.size))
}

// The draws from one stream that can't be vouched for, given those that are doubted already.
fn spoiled_draws(
  steps: [Step],
  stream: Stream,
  doubted: Set<Site>,
  standard: Standard,
) -> Set<Site> {
  var sources = List<Size>()
  for at, step in steps {
    if spoils(step, stream, doubted, standard) { sources.push(at) }
  }

  is_spoiled = downstream(steps, stream, sources)
  var found = Set<Site>()
  for at, step in steps {
    if step.event is :draw(drawn, site) and drawn == stream {
      if is_spoiled[at] or spoils(step, stream, doubted, standard) { found.add(site) }
    }
  }

  found
}

// Returns the draws that can't be called repeatable. A draw may seed another generator, so doubt
// spreads until a round adds nothing.
pub fn doubted_draws(steps: [Step], standard: Standard) -> Set<Site> {
  var streams = Set<Stream>()
  for step in steps {
    if step.event is :draw(stream, _) { streams.add(stream) }
  }

  var doubted = Set<Site>()
  loop {
    var found = Set<Site>()
    for stream in streams {
      found.add_all(spoiled_draws(steps, stream, doubted, standard))
    }

    if doubted.has_all(found) { return doubted }
    doubted.add_all(found)
  }
}
