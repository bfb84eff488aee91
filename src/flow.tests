const python = Stream.shared(:python)
const numpy = Stream.shared(:numpy)

// Links the events in a row after the start, and adds the extra edges.
fn graph(events: [Event], edges: [(Size, Size)] = []) -> List<Step> {
  var steps: List<Step> = [Step { event: :start }]
  for at, event in events {
    steps[at].next.push(at + 1)
    steps.push(Step { event })
  }

  for (from, to) in edges { steps[from].next.push(to) }
  steps
}

fn doubted(steps: [Step]) -> List<Site> { doubted_draws(steps, :strict).keys().sorted() }
fn fixed(stream: Stream) -> Event { :seed(stream, Origin {}) }

test "only a draw after the seeding is repeatable" {
  expect doubted(graph([:draw(python, 1), fixed(python), :draw(python, 2)])) == [1]
}

test "a path around the seeding spoils the draw" {
  expect doubted(graph([fixed(python), :draw(python, 1)], [(0, 2)])) == [1]
}

test "seeding one stream does nothing for another" {
  expect doubted(graph([fixed(python), :draw(numpy, 1), :draw(python, 2)])) == [1]
}

test "a later seeding from the clock comes round a loop" {
  clock = Event.seed(python, Origin.of(:entropy("clock")))
  expect doubted(graph([fixed(python), :draw(python, 1), clock])).is_empty()
  expect doubted(graph([fixed(python), :draw(python, 1), clock], [(3, 2)])) == [1]
}

test "a seed that's drawn is as good as its draw" {
  events: List<Event> = [:draw(python, 1), :seed(numpy, Origin.of(:draw(1))), :draw(numpy, 2)]
  expect doubted(graph(events)) == [1, 2]
  expect doubted(graph([fixed(python)] + events)).is_empty()
}

test "a draw that the clock decides on spoils the later ones" {
  var steps = graph([fixed(python), :draw(python, 1), :draw(python, 2), :draw(python, 3)])
  steps[3].control = Origin.of(:entropy("clock"))
  expect doubted(steps) == [2, 3]
}

test "an unknown seed is doubted only by the strict standard" {
  steps = graph([:seed(python, Origin.of(:unknown("f()"))), :draw(python, 1)])
  expect doubted(steps) == [1] and doubted_draws(steps, :lenient).is_empty()
}

test "a draw that an order decides spoils the later ones, by the strict standard alone" {
  var steps =
    graph([fixed(python), :draw(python, 1), :draw(python, 2), fixed(python), :draw(python, 3)])
  steps[2].control = Origin.of(:order(0))
  expect doubted(steps) == [1, 2]
  expect doubted_draws(steps, each(Standard.orderless, :lenient)).is_empty()
}

type Act = draw(Bool) | seed_well(Bool) | seed_badly(Bool)
type Acts = List<Act> where it.size <= 7

// Looks back from a step along every path, for a way in that isn't a good seeding.
fn can_arrive_unseeded(steps: [Step], at: Size, stream: Stream, visited: [Size]) -> Bool {
  for from, step in steps {
    if not step.next.has(at) or visited.has(from) { continue }
    is_bad = match step.event {
      :start => true
      :seed(seeded, source) if seeded == stream =>
        not source.marks.is_empty() or not step.control.marks.is_empty()
      :draw(drawn, _) if drawn == stream and not step.control.marks.is_empty() => true
      else => can_arrive_unseeded(steps, from, stream, visited + [from])
    }

    if is_bad { return true }
  }

  false
}

test "exactly the draws with a path that's badly seeded or left to chance are doubted" (
  acts: Acts,
  jumps: List<(u8, u8)>,
  raced: u8?,
) {
  var events = List<Event>()
  for at, act in acts {
    events.push(match act {
      :draw(is_python) => :draw(if is_python { python } else { numpy }, at + 1)
      :seed_well(is_python) => fixed(if is_python { python } else { numpy })
      :seed_badly(is_python) => {
        :seed(if is_python { python } else { numpy }, Origin.of(:entropy("clock")))
      }
    })
  }

  size = acts.size + 1
  var edges = List<(Size, Size)>()
  for (from, to) in jumps.first_items(6) { edges.push((Int(from) % size, Int(to) % size)) }
  var steps = graph(events, edges)
  if raced is some(at) { steps[Int(at) % size].control = Origin.of(:race(0)) }
  found = doubted(steps)
  for at, step in steps {
    if step.event is :draw(stream, site) {
      is_raced = not step.control.marks.is_empty()
      expect found.has(site) == (is_raced or can_arrive_unseeded(steps, at, stream, []))
    }
  }
}
