// What the tracer found: the graph of seedings and draws, and the code that each step stands for.
import ./flow { Library, Step, Stream }
import ./origin { Site }
import ./syntax { Constant }

pub data Place {
  file: Size,
  line: Size,
  text: Text,
  caller: Site?,  // the call that led to this code
}

pub type Deed =
  | seeding(Constant?)  // with its seed, if that can be just one constant
  | left_unseeded       // a generator is made with no seed
  | draw

// One visit to a seeding or a draw. A site in a loop is visited several times.
pub data Action { deed: Deed, stream: Stream, site: Site, step: Size }

pub data Trace {
  files: List<Text>,
  places: List<Place>,  // one for each site
  steps: List<Step>,
  actions: List<Action>,
  libraries: Map<Site, Library>,  // which kind of generator each site makes
}

pub fn Trace.location(self, site: Site) -> Text {
  place = @places[site]
  "{@files[place.file]}:{place.line}"
}
