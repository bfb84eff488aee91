// Where a value came from. A value with no marks is fixed by the code alone.

// One place in the code, as reached by one chain of calls.
pub type Site = Size

// Each Text names the source for the report.
pub type Mark =
  | option(Text)   // the command line, the environment, a prompt or a switch
  | file(Text)     // the contents of a file
  | machine(Text)  // a question about the machine, such as whether a file exists
  | unknown(Text)  // something that the tracer can't follow
  | race(Site)     // the order in which the workers that this call starts happen to run
  | entropy(Text)  // something that's new in each run, such as the clock
  | draw(Site)     // a random draw
  | order(Site)    // the unstable order of the set, the listing or the results that this code makes
  | turn(Site)     // the value may change from one turn of this loop to the next
  | reread(Site)   // it's from a file that each turn opens again, so it changes only if that does

pub data Origin { marks: List<Mark> = [] }

pub fn Origin.of(take mark: Mark) -> Origin { Origin { marks: [mark] } }

// One unknown source says all that the report needs, and real code has thousands of them.
pub fn Origin.accounts_for(self, mark: Mark) -> Bool {
  if mark is :unknown(_) { @marks.any(own => own is :unknown(_)) } else { @marks.has(mark) }
}

pub fn Origin.covers(self, other: Origin) -> Bool { other.marks.all(mark => @accounts_for(mark)) }

pub fn Origin.add(edit self, other: Origin) {
  // A value that's made from two others loses no source of either, and gains none.
  claim every mark in (old @marks) { @marks.has(mark) }
  claim every mark in other.marks {
    @marks.has(mark) or (mark is :unknown(_) and any own in @marks { own is :unknown(_) })
  }

  claim every mark in @marks { (old @marks).has(mark) or other.marks.has(mark) }

  // The loop is quadratic, and these two cases are the commonest.
  if @marks == other.marks { return }
  if @marks.is_empty() { return @marks.extend(other.marks) }
  for mark in other.marks {
    if not @accounts_for(mark) { @marks.push(mark) }
  }
}

pub fn Origin.plus(take self, other: Origin) -> Origin {
  var sum = self
  sum.add(other)
  sum
}

pub fn Origin.changes_with(self, loop_site: Site) -> Bool {
  @marks.has(:turn(loop_site)) or @marks.has(:reread(loop_site))
}

pub fn Origin.turns(self) -> Origin {
  Origin {
    marks: @marks.filter_map(mark => if mark is :turn(site) | :reread(site) {
      Mark.turn(site)
    } else {
      none
    }),
  }
}

// The same origin, if no file is rewritten while the script runs.
pub fn Origin.with_files_unchanged(self) -> Origin {
  claim every mark in @marks { mark is :reread(_) or result.marks.has(mark) }

  Origin { marks: @marks.filter(mark => mark is not :reread(_)) }
}

// Forgets the turns of the loops that have ended, or they would pile up.
pub fn Origin.within(take self, open_loops: [Site]) -> Origin {
  claim every mark in (old self).marks {
    result.marks.has(mark) or (mark is :turn(site) | :reread(site) and not open_loops.has(site))
  }

  var rest = self
  rest.marks.retain(mark => if mark is :turn(site) | :reread(site) {
    open_loops.has(site)
  } else {
    true
  })

  rest
}

// The part of a condition's origin that can make two runs with the same inputs go different ways.
pub fn Origin.chance(self) -> Origin {
  claim every mark in @marks {
    result.marks.has(mark) == (mark is :entropy(_) | :draw(_) | :race(_))
  }

  Origin { marks: @marks.filter(mark => mark is :entropy(_) | :draw(_) | :race(_)) }
}

pub fn Origin.has_race(self) -> Bool { @marks.any(mark => mark is :race(_)) }

// The code that made an unstable order which this depends on.
pub fn Origin.order_source(self) -> Site? {
  :order(source) = try @marks.first_where(mark => mark is :order(_)) else return none
  source
}
