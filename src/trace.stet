// What the tracer found: the graph of seedings and draws, and the code that each step stands for.
import ./flow { Id, Step, Stream }
import ./origin { Mark, Origin, Site }
import ./syntax { Constant }

pub data Place {
  file: Size,
  line: Size,
  text: Text,
  caller: Site?,  // the call that led to this code
}

// What's the same for all the chains of calls that lead to a place.
pub fn Place.code(self) -> (Size, Size, Text) { (@file, @line, @text) }

pub type GuardKind =
  | branch    // a test in the code
  | skip      // a test whose other arm only skips the rest of a turn
  | check     // a test that only decides how long the code goes on
  | turns     // a loop
  | dispatch  // which of several things a value is
  | amount    // the arguments that decide how many numbers a draw takes

// One outcome of a choice.
pub data Guard { site: Site, arm: Size, kind: GuardKind, origin: Origin }
  where @arm < 2 or @kind is not :branch | :skip, "a test in the code has two arms"

pub fn Guard.is_same_arm(self, other: Guard) -> Bool { @site == other.site and @arm == other.arm }

pub type Deed =
  | seeding(Constant?)   // with its seed, if that can be just one constant
  | left_unseeded        // a generator is made with no seed
  | interference         // a seeding by code that can't be read
  | restore(step: Size)  // a stream goes back to its state at an earlier step
  | draw
  | peek                    // its state is read, and left as it is
  | handover(from: Stream)  // a generator joins the older ones from its site, or goes to a process

// One visit to a seeding or a draw. A site in a loop is visited several times.
pub data Action { deed: Deed, stream: Stream, site: Site, step: Size, guards: List<Frozen<Guard>> }

pub fn Action.is_under(self, site: Site) -> Bool { @guards.any(guard => guard.site == site) }

// One call's copying of one generator.
pub data Copying {
  made: Site,                              // the copy's own
  reads: Map<Stream, List<Size>> = Map(),  // the steps at which it reads each original
  // the turns with which it may take another original, or copy it otherwise
  choice: Origin = Origin {},
  // The script's own methods may change the copy, or several tasks may draw from it in turn.
  may_diverge: Bool = false,
}

pub data Trace {
  files: List<Text>,
  places: List<Place>,  // one for each site
  steps: List<Step>,
  actions: List<Action>,
  cut_short: Set<Site>,  // site 0 if the script wasn't followed in full, and any such stand-ins
  uncalled: Set<Site>,  // stand-ins for the callers that weren't found
  repeating: Set<Site>,  // the loops that may take more than one turn
  sent: Map<Site, Site>,  // for each worker process's copy of a generator, the original
  copyings: Map<Site, Copying>,  // by the site of the copy's first seeding
  picks: Map<Site, Origin>,  // for a method of one of several generators, what chooses which
  // for a site's generators or its seeding, what decides which of their numbers a turn gets
  offsets: Map<Site, Origin>,
  contested: Set<Site>,  // the seedings of generators that threads share
  spoiled: Map<Site, Site>,  // for each draw that meets an unstable order, the code that made that
  wanted: Set<Text> = Set(),  // the modules that were imported by name, and aren't among the files
  unread_imports: Set<Site> = Set(),  // the imports whose module's name can't be read
}

pub fn Trace.location(self, site: Site) -> Text {
  place = @places[site]
  "{@files[place.file]}:{place.line}"
}

// The report shows a site's latest generator, its older ones and the processes' copies as one
// stream.
pub fn Trace.family(self, stream: Stream) -> Stream {
  if stream is :own(id) { :own(Id { site: @sent.get(id.site) else id.site }) } else { stream }
}

// Whether this action is a seeding whose seed has the mark.
pub spec fn Trace.is_seeded_by(self, action: Action, mark: Mark) -> Bool {
  @steps.get(action.step) is some(step)
    and step.event is :seed(_, source)
    and source.marks.has(mark)
}

// Where a seed comes from, over all the visits to its seeding.
pub fn Trace.seed_origin(self, visits: [Action]) -> Origin {
  claim every action in visits {
    every site: Site {
      (if @is_seeded_by(action, :turn(site)) { result.marks.has(:turn(site)) })
        and if @is_seeded_by(action, :reread(site)) { result.marks.has(:reread(site)) }
    }
  }

  var origin = Origin {}
  for action in visits {
    if @steps[action.step].event is :seed(_, source) { origin.add(source) }
  }

  origin
}

// The function that no call was found for, if that's how this site was reached.
pub fn Trace.uncalled_function(self, site: Site) -> Site? {
  var at = site
  while @places[at].caller is some(caller) { at = caller }
  if @uncalled.has(at) { at } else { none }
}

// Whether every call that could matter to this site was followed.
pub fn Trace.is_complete_at(self, site: Site) -> Bool {
  claim if @cut_short.has(0) { not result }
  claim if @cut_short.is_empty() { result }

  not @cut_short.has(0) and not @cut_short.has(@uncalled_function(site) else 0)
}
