// Walks through a script as Python would, but with every value standing for all that it may be, and
// records each seeding and draw. A function is followed afresh for each chain of calls.
part tracer/statements
part tracer/branches
part tracer/expressions
part tracer/calls
part tracer/library
part tracer/streams
part tracer/collections
part tracer/builtins
part tracer/zipping
part tracer/unzipping
part tracer/emptiness
part tracer/loops
part tracer/functions
part tracer/classes
part tracer/operators
part tracer/exceptions
part tracer/pausing
part tracer/lazy
part tracer/endings
part tracer/coroutines
part tracer/inputs
part tracer/copies
part tracer/unknown
part tracer/callbacks
part tracer/pools
part tracer/dask
part tracer/workers
part tracer/sharing
part tracer/dealing
part tracer/races
part tracer/waiting
part tracer/timing
part tracer/imports
part tracer/uncalled
part tracer/order
part tracer/sets
part tracer/hashing
part tracer/sorting
part tracer/passes
part tracer/filling
part tracer/positions
part tracer/arrays

import ./catalog { Caller, Pool }
import ./flow { Event, Id, Library, Step, Stream }
import ./heap { CodeId, Heap, Key, Kind, Time, Wrapper }
import ./order { Order, Tag }
import ./origin { Mark, Origin, Site }
import ./syntax {
  Argument, Code, Constant, Expression, Handler, Import, Operand, Operator, Shape, Spot, Statement,
  Target, Test, Variable,
}
import ./trace { Action, Copying, Deed, Guard, GuardKind, Place, Trace }
import ./value { Thing, Value }
import ./verdicts { Past }

// One of the user's files. The script is the first.
pub data Source {
  file: Text,
  name: Text,  // as it's imported
  package: Text,
  codes: List<Frozen<Code>>,
  // what its `__all__` may add to its names, if that's all written out
  exports: List<Text>? = none,
}

// What sets a site apart from the others below the same one.
type Detail =
  | node(Size)
  | body(CodeId)
  | made(Kind)
  | copy_of(Site)
  | state_of(Stream)
  | uncalled(CodeId)
  | role(Text)

// All the runs that have got to one point.
data State {
  heap: Heap,
  tip: Size,                         // their latest step
  guards: List<Frozen<Guard>> = [],  // the tests that they all passed on the way
}

// The code that's running.
data Activation {
  module: Size,
  frame: Id,
  context: Site,
  outer_loops: Size = 0,  // how many of the open loops are its callers'
}

data OpenLoop {
  site: Site,
  began: Time,
  depth: Size,                 // how many guards a turn starts with
  source: Value,               // what it takes its items from
  stops: Origin = Origin {},   // what the jumps out of it depend on
  ending: Origin = Origin {},  // the chance that ends its iterator
  turn_began: Time = 0,
  fetched: Set<Id> = Set(),    // what this turn has read from variables that were set before it
  awaited: Set<Site> = Set(),  // the tasks that it waits for, one on each turn
  sorts: List<Sort> = [],      // of the lists that its turns get to
}

type Tracer {
  sources: List<Source>,
  trace: Trace,
  state: State,
  time: Time = 0,
  effort: Size,
  work: Size = 0,
  is_hash_seed_fixed: Bool,  // the user says that every run has the same PYTHONHASHSEED

  // What the code that's running is inside of, the innermost last.
  running: Activation,
  callees: List<Callee> = [],
  recursions: List<Recursion> = [],
  resumptions: List<Resumption> = [],
  producers: List<Producer> = [],
  loops: List<OpenLoop> = [],
  exits: Exits = Exits {},
  catcher: Catch? = none,
  gambles: Gambles? = none,
  collecting: Id? = none,  // what the innermost comprehension is making
  tasks: List<OpenTask> = [],
  is_compiled: Bool = false,  // by Numba
  is_implied: Bool = false,   // by an operator

  // What's known about the workers, with each task by its site.
  hindsight: Hindsight = Hindsight {},
  launches: Map<Site, Launch> = Map(),
  writers: Map<(Site, Key), Set<Site>> = Map(),  // who writes each slot from outside its task
  awaited: Map<Site, Set<Site>> = Map(),  // who has finished once each collection has been read

  // For a collection and what it holds, whether no two of its entries lead to the same such object.
  singles: Map<(Site, Site), Bool> = Map(),
  mixed: Set<Site> = Set(),  // the collections and objects for which that's no longer known

  // the views and iterators that were made of each collection while it was empty
  empty_views: Map<Site, Set<Site>> = Map(),

  // the nodes of the yields that each paused function got to
  paused_at: Map<Site, Set<Size>> = Map(),
  even_tests: Set<Site> = Set(),        // those whose arms yield equally often
  outcomes: Set<(Site, Bool)> = Set(),  // the ways that the tests inside paused functions have gone

  // what decides how many items the user's code gives, for each paused or lazy function and each
  // object
  endings: Map<Site, Origin> = Map(),

  measured: Set<Site> = Set(),  // the iterators whose items' values don't decide their length
  nexts: Set<Site> = Set(),  // the calls of `next`
  readers: Set<Site> = Set(),  // the blobs that are used up as they're read
  coroutines: Map<Site, Bool> = Map(),  // whether any from each site has been run

  // What's known about unstable orders. They aren't followed until there may be one.
  has_disorder: Bool = false,
  is_probing: Bool = false,  // this is a copy, whose trace is thrown away
  // the draws with many results, and whether those are new numbers
  arrays: Map<Site, Bool> = Map(),
  walks: Set<Site> = Set(),  // the calls of os.walk that go from the top down
  twins: Map<Site, Site> = Map(),
  defaulting: Set<Site> = Set(),          // the dicts that add a key when it's looked up
  passes: Map<Site, Pass> = Map(),        // the loops over one
  heads: Map<Site, List<Size>> = Map(),   // the steps at which each loop's turns start
  draw_turns: Map<Site, Origin> = Map(),  // the turns that each draw's arguments change with
  // a draw's step, and a loop whose turn made its generator
  made_in_turn: Set<(Size, Site)> = Set(),

  // What joblib has been told to use by default.
  joblib_jobs: Value = Value {},
  joblib_backend: Value = Value {},

  sites: Map<(Site, Detail), Site> = Map(),
  parents: List<Site> = [root],
  depths: List<Size> = [0],            // how many sites each one is below
  originals: Map<Site, Site> = Map(),  // what each copy was made from

  // The objects that every heap has.
  modules: List<Id> = [],
  environment: Id = Id { site: root },   // os.environ
  command_line: Id = Id { site: root },  // sys.argv
  held: Id = Id { site: root },          // keeps alive the instances that a library was given
  workers: Id = Id { site: root },       // holds the tasks that may not have finished

  given_away: Set<Site> = Set(),            // the generators that a library has had
  library_loops: Set<Site> = Set(),         // the loops that call a library
  given_at: Map<Site, List<Size>> = Map(),  // the steps at which a library was given each instance

  // the turns that a TensorFlow draw's own seed changes with, by step
  own_seeds: Map<Size, Origin> = Map(),

  // These tell which functions no call was found for.
  defined: Set<CodeId> = Set(),
  entered: Set<CodeId> = Set(),
  called: Set<CodeId> = Set(),  // those that were entered other than by way of an operator
  instantiated: Set<CodeId> = Set(),
  implied_draws: Set<Site> = Set(),
}

// The chains of calls can be exponentially many. After `effort` units of work, a function that has
// been followed already isn't followed again, nor is a loop's body, and the trace says that it was
// cut short.
pub fn follow(take sources: List<Source>, effort: Size, is_hash_seed_fixed: Bool) -> Trace {
  var tracer = Tracer.new(sources, effort, is_hash_seed_fixed)
  loop {
    known = copy tracer.hindsight
    tracer.run_script()
    if tracer.hindsight == known or not tracer.trace.is_complete_at(root) {
      return take tracer.trace
    }

    // Until it was known that there are workers, their objects weren't told apart.
    if tracer.hindsight.has_workers and not known.has_workers {
      tracer.hindsight = Hindsight { has_workers: true, callers: tracer.hindsight.callers }
    }

    tracer = tracer.afresh()
  }
}

// What later code shows about a task, a coroutine or a walk that has been followed already. A
// script is followed again until nothing is added.
data Hindsight {
  has_workers: Bool = false,
  dropped: Set<Site> = Set(),  // the coroutines that nothing was seen to run
  starts_unknown: Bool = false,  // asyncio is handed something that may be one of them
  callers: Map<Site, Caller> = Map(),  // who runs each call that joblib.delayed makes
  doubted: Map<Site, Set<Site>> = Map(),  // the generators that each task shares or inherits
  recomputed: Set<Site> = Set(),  // dask's tasks that may run again after they've finished
  sorted_walks: Set<Site> = Set(),  // the calls of os.walk whose folders come in a stable order
  sent_late: Set<(Site, Site)> = Set(),  // a task, and a generator that changes before it's sent
  unsteady: Set<(Site, Site, Key)> = Set(),  // a thread, and a slot that's written as it runs
}

// A tracer for the next pass, in which each site means what it did in this one.
fn Tracer.afresh(take self) -> Tracer {
  var next = Tracer.new(take @sources, @effort, @is_hash_seed_fixed)
  next.hindsight = take @hindsight
  next.sites = take @sites
  next.parents = take @parents
  next.depths = take @depths
  next.trace.places = take @trace.places
  next.trace.uncalled = take @trace.uncalled
  next
}

// The site that all the others are below.
const root: Site = 0

fn Tracer.new(take sources: List<Source>, effort: Size, is_hash_seed_fixed: Bool) -> Tracer {
  trace = Trace {
    files: sources.map(source => source.file),
    places: [Place { file: 0, line: 1, text: "", caller: none }],
    steps: [Step { event: :start }],
    actions: [],
    cut_short: Set(),
    uncalled: Set(),
    repeating: Set(),
    sent: Map(),
    copyings: Map(),
    picks: Map(),
    offsets: Map(),
    contested: Set(),
    spoiled: Map(),
  }

  var tracer = Tracer {
    sources,
    effort,
    is_hash_seed_fixed,
    trace,
    state: State { heap: Heap.new(), tip: 0 },
    running: Activation { module: 0, frame: Id { site: root }, context: root },
  }

  for module in 0..tracer.sources.size {
    id = tracer.create(root, :module(module))
    tracer.modules.push(id)
  }

  tracer.held = tracer.create(root, :frame)
  tracer.workers = tracer.create(tracer.below(root, :role("workers")), :frame)
  tracer.environment = tracer.outside("the environment")
  tracer.command_line = tracer.outside(command_line_name)
  tracer
}

fn Tracer.outside(edit self, name: Str) -> Id {
  @blob(@below(root, :role(name)), Origin.of(:option(name))).objects()[0]
}

fn Tracer.run_script(edit self) {
  // If no run reaches the script's end, the state is that of the last one that was followed.
  _ = @follow(@state, tracer => tracer.run_module(root, 0))
  @follow_uncalled(@state)
  @note_dropped()
  @unlist_implied_draws()
  @vary_copies_of_given()
  @offset_by_own_seeds()
  @spoil_turns()
}

fn Tracer.code(self, id: CodeId) -> Frozen<Code> { @sources[id.module].codes[id.code] }

fn Tracer.tick(edit self) -> Time {
  @time += 1
  @time
}

// The site of a node in the code that's running.
fn Tracer.site(edit self, spot: Spot) -> Site {
  context = @running.context
  if @sites.get((context, :node(spot.node))) is some(site) { return site }
  caller = if context == root { none } else { some(context) }
  place = Place { file: @running.module, line: spot.line, text: spot.text, caller }
  @add_site(context, :node(spot.node), place)
}

// A site for one of several things that happen at the same place.
fn Tracer.below(edit self, parent: Site, detail: Detail) -> Site {
  if @sites.get((parent, detail)) is some(site) { return site }
  site = @add_site(parent, detail, @trace.places[parent])
  if @trace.uncalled.has(parent) { @trace.uncalled.add(site) }
  site
}

fn Tracer.add_site(edit self, parent: Site, detail: Detail, take place: Place) -> Site {
  site = @trace.places.size
  @trace.places.push(place)
  @parents.push(parent)
  @depths.push(@depths[parent] + 1)
  @sites[(parent, detail)] = site
  site
}

fn Tracer.is_below(self, site: Site, ancestor: Site) -> Bool {
  var at = site
  while @depths[at] > @depths[ancestor] { at = @parents[at] }
  at == ancestor
}

fn Tracer.create(edit self, at: Site, kind: Kind, is_many: Bool = false) -> Id {
  site = @below(at, :made(kind))
  if kind is :collection(:set) { @has_disorder = true }
  @state.heap.create(site, kind, @tick(), is_many)
}

fn Tracer.kind(self, id: Id) -> Kind { @state.heap.kind(id) }

fn Tracer.read(self, id: Id, key: Key) -> Value {
  value = @state.heap.read(id, key)
  if not @hindsight.has_workers { return value }

  // What a worker may be changing can differ each time that it's read.
  race = @race_on(id, key)
  if race.has_race() { value.influenced_by(race.plus(@turns())) } else { value }
}

fn Tracer.is_data(self, value: Value) -> Bool {
  value.things.all(thing => {
    thing is :constant(_) | :plain | :part(_) or (thing is :object(id) and @kind(id) is :blob)
  })
}

fn Tracer.write(edit self, id: Id, key: Key, take value: Value, is_certain: Bool = true) {
  var current = value
  current.origin = current.origin.within(@open_loops())
  is_once = key is :name(_) and is_certain and not id.is_older and @loops.is_empty()
  if is_once and current.stamp is none and @is_data(current) { current.stamp = @tick() }
  if @hindsight.has_workers {
    @note_write(id, key)
    if key is not :size { current.origin.add(@race_in_thread(id, key)) }
  }

  @state.heap.write(id, key, current, is_certain, @tick())
  if not @empty_views.is_empty() { @fill_views(id) }
}

fn Tracer.link(edit self, from: Size, to: Size) { @trace.steps[from].next.push_unique(to) }

fn Tracer.new_step(edit self, take step: Step) -> Size {
  @trace.steps.push(step)
  @trace.steps.size - 1
}

// Adds a step after the current one, and moves to it.
fn Tracer.advance(edit self, take step: Step) {
  next = @new_step(step)
  @link(@state.tip, next)
  @state.tip = next
}

// The origin of something that may be different each time that it's read.
fn Tracer.turns(self) -> Origin { @turns_since(0) }

fn Tracer.turns_since(self, time: Time) -> Origin {
  Origin { marks: @loops.filter(open => open.began > time).map(open => Mark.turn(open.site)) }
}

fn Tracer.unknown(self, why: Str) -> Value {
  Value.of(:unknown, Origin.of(:unknown(why)).plus(@turns()))
}

// Python would fail where nothing is set. It's likelier that code which the tracer can't see set
// it.
fn Tracer.or_unknown(self, take value: Value, why: Str) -> Value {
  found = value.present()
  if found.things.is_empty() { @unknown(why) } else { found }
}
