// Splits the runs at a test, and merges them again.
part of tracer

// No run gets past this point. Those that jumped elsewhere have been recorded there.
type Ended {}

// Follows some code from a state, and returns the state after it, if any run gets there.
fn Tracer.follow(edit self, take start: State?, code: fn(edit Tracer) fails Ended) -> State? {
  @state = try start
  code(edit self) catch Ended(_) { return none }
  @state
}

fn Tracer.resume(edit self, take state: State?) { @state = state else fail Ended {} }

// What the guards past the first few depend on.
fn State.deciders(self, skipped: Size) -> Origin {
  claim every guard in @guards[skipped..] {
    every mark in guard.origin.marks { mark is :unknown(_) or result.marks.has(mark) }
  }

  var origin = Origin {}
  for guard in @guards[skipped..] { origin.add(guard.origin) }
  origin
}

fn State.is_under(self, site: Site) -> Bool { @guards.any(guard => guard.site == site) }

// Gives the code's own tests, past the first few guards, another kind.
fn State.relabel(edit self, skipped: Size, kind: GuardKind) {
  for edit guard in @guards[skipped..] {
    guard.edit_value(own => if own.kind is :branch | :skip { own.kind = kind })
  }
}

fn State.guarded(take self, take guard: Guard) -> State {
  var state = self
  state.guards.push(Frozen.of(guard))
  state
}

fn Tracer.join_tips(edit self, first: Size, second: Size) -> Size {
  if first == second { return first }
  joined = @new_step(Step { event: :pass })
  @link(first, joined)
  @link(second, joined)
  joined
}

// The guards that two paths don't share are what chose between them.
fn Tracer.merge(edit self, take first: State?, take second: State?) -> State? {
  var merged = take first else return second
  other = second else return merged
  var shared = 0
  while shared < min(merged.guards.size, other.guards.size) {
    theirs = other.guards[shared]
    if not merged.guards[shared].is_same_arm(theirs) { break }
    if not merged.guards[shared].origin.covers(theirs.origin) {
      merged.guards[shared].edit_value(guard => guard.origin.add(theirs.origin))
    }

    shared += 1
  }

  decider = merged.deciders(shared).plus(other.deciders(shared)).within(@open_loops())
  merged.heap.join(other.heap, decider, @tick())
  merged.guards.truncate(shared)
  merged.tip = @join_tips(merged.tip, other.tip)
  merged
}

// Follows each of several possibilities from the current state. The result depends on the chooser.
fn Tracer.either<T>(
  edit self,
  at: Site,
  chooser: Origin,
  options: [T],
  follow: fn(edit Tracer, T) -> Value fails Ended,
) -> Value {
  if options is [only] { return follow(edit self, only).influenced_by(chooser) }
  start = copy @state
  var result = Value { origin: copy chooser }, merged: State? = none
  for arm, option in options {
    guard = Guard { site: at, arm, kind: :dispatch, origin: copy chooser }
    end = @follow(start.guarded(guard), tracer => result.add(follow(edit tracer, option)))
    merged = @merge(merged, end)
  }

  @resume(merged)
  result
}

data Outcomes { yes: State?, no: State? }

// `a and b` can fail in two ways, which are merged under a guard for the whole test. Each outcome
// then gets the other arm of the other's guards, so that they're seen to be alternatives.
fn Outcomes.oppose(edit self, depth: Size, failure: Guard) {
  edit failed = @no else return
  failed.guards.push(Frozen.of(failure))
  edit passed = @yes else return
  for guard in passed.guards[depth..] {
    if guard.kind is :branch {
      failed.guards.push(Frozen.of(Guard { ..guard.value, arm: 1 - guard.arm }))
    }
  }

  passed.guards.push(Frozen.of(Guard { ..failure, arm: 0 }))
}

fn Tracer.split(edit self, test: Test) -> Outcomes {
  match test {
    :negated(inner) => {
      Outcomes { yes, no } = @split(inner)
      Outcomes { yes: no, no: yes }
    }
    :both(spot, first, second) => {
      depth = @state.guards.size
      Outcomes { yes, no } = @split(first)
      var then = Outcomes { yes: none, no: none }
      _ = @follow(yes, tracer => then = tracer.split(second))
      var outcomes = Outcomes { yes: take then.yes, no: @merge(no, then.no) }
      if no is some(early) and then.no is some(late) {
        origin = early.deciders(depth).plus(late.deciders(depth))
        outcomes.oppose(depth, Guard { site: @site(spot), arm: 1, kind: :branch, origin })
      }

      outcomes
    }
    :holds(spot, subject) => @split_on(spot, subject, :is_true, "__bool__")
    :equals(spot, subject, constant, method) => @split_on(spot, subject, :equals(constant), method)
    :is_instance(spot, subject, classes) => {
      wanted = @evaluate(classes)
      @split_on(spot, subject, :is_instance(wanted), none)
    }
  }
}

// A field or a variable, which a test can tell more about.
data Cell { owner: Id, key: Key }

// `method` is the special one that Python asks the question with.
fn Tracer.split_on(
  edit self,
  spot: Spot,
  subject: Expression,
  question: Question,
  method: Text?,
) -> Outcomes {
  var value = @evaluate(subject)
  if method is some(name) and not value.objects().is_empty() {
    value.origin.add(@imply(@site(spot), value, name).origin)
  }

  var answers = value.things.map(thing => @answer(question, thing))
  if @is_changing(subject, value) { answers.push(none) }
  if not @resumptions.is_empty() {
    for outcome in [true, false] {
      if answers.all(answer => answer == not outcome) { continue }
      if @went_otherwise(@site(spot), outcome) { answers.push(not outcome) }
    }
  }

  if answers.all(answer => answer == true) { return Outcomes { yes: @state, no: none } }
  if answers.all(answer => answer == false) { return Outcomes { yes: none, no: @state } }

  site = @site(spot)
  origin = @decider(value, question)
  cell = @cell(subject)
  var arms = List<State>()
  for arm, excluded in [false, true] {
    var state = @state.guarded(Guard { site, arm, kind: :branch, origin })
    if cell is some(place) and answers.has(some(excluded)) {
      kept =
        @read(place.owner, place.key).things.filter(thing => @answer(question, thing) != excluded)
      state.heap.narrow(place.owner, place.key, kept, @tick())
    }

    arms.push(state)
  }

  no = arms.pop()
  Outcomes { yes: arms.pop(), no }
}

// What a test of this value depends on.
fn Tracer.decider(self, value: Value, question: Question) -> Origin {
  match question {
    :is_true if not value.things.has(:plain) and not @positions_of(value).is_stable() =>
      @size_of(value).origin.plus(@counted(value.origin))
    :is_true => @size_of(value, is_tested: true).origin.plus(value.origin)
    :equals(:nothing) | :is_instance(_) => value.origin
    :equals(_) => @origin_of(value)
  }
}

fn Tracer.cell(self, subject: Expression) -> Cell? {
  match subject {
    :variable(variable) | :bind(variable, _) => {
      [:object(owner)] = @owners(variable).things else return none
      Cell { owner, key: :name(variable.name) }
    }
    :attribute(_, holder, name) | :index(_, holder, :constant(:text(name))) => {
      outer = try @cell(holder)
      [:object(owner)] = @read(outer.owner, outer.key).things else return none
      Cell { owner, key: :name(name) }
    }
    else => none
  }
}

type Question = is_true | equals(Constant) | is_instance(Value)

// None means that it may go either way.
fn Tracer.answer(self, question: Question, thing: Thing) -> Bool? {
  match (question, thing) {
    (_, :unknown | :absent | :part(_)) => none
    (:is_true, :constant(constant)) => is_true(constant)
    (:is_true, :object(id)) => if @kind(id) is :generator(_) | :function(_) | :pool(_) {
      true
    } else {
      none
    }
    (:equals(wanted), :constant(constant)) => is_equal(wanted, constant)
    (:equals(:nothing), :library(name)) => if catalog.is_known(name) { false } else { none }
    (:equals(:nothing), _) => false
    (:is_instance(classes), _) => @is_instance_of_any(thing, classes)
    else => none
  }
}

table is_true(constant: Constant) -> Bool? {
  :nothing       => false
  :truth(is_set) => is_set
  :integer(n)    => n != 0
  :text(text)    => not text.is_empty()
  :other(_)      => none
}

// Numbers of different types may be equal, as 1, 1.0 and True are.
fn is_equal(first: Constant, second: Constant) -> Bool? {
  match (first, second) {
    (:nothing, _) | (_, :nothing) | (:truth(_), :truth(_)) | (:integer(_), :integer(_)) =>
      first == second
    (:text(_), _) | (_, :text(_)) => first == second
    else => none
  }
}

fn Tracer.branch(edit self, test: Test, body: [Statement], otherwise: [Statement]) {
  depth = @state.guards.size
  Outcomes { yes, no } = @split(test)
  if not @resumptions.is_empty() and even_yields(body, otherwise) is some(1..) {
    for arm in [yes, no] {
      if arm is some(state) {
        @even_tests.extend(state.guards[depth..].map(guard => guard.site))
      }
    }
  }

  tests = guard_count(yes) + guard_count(no)
  var after_yes = @follow(yes, tracer => tracer.run(body))
  var after_no = @follow(no, tracer => tracer.run(otherwise))
  if after_yes is none { @pass_over(body, depth, edit after_no) }
  if after_no is none { @pass_over(otherwise, depth, edit after_yes) }
  @rejoin(after_yes, after_no, depth, guard_count(after_yes) + guard_count(after_no) > tests)
}

fn guard_count(state: State?) -> Size { state?.guards.size else 0 }

// Carries on after two arms. If some runs left from inside one, as by a nested `return`, what
// follows still depends on the arms' guards.
fn Tracer.rejoin(edit self, take first: State?, take second: State?, depth: Size, some_left: Bool) {
  var kept = List<Frozen<Guard>>()
  if some_left and first is some(one) and second is some(other) {
    kept = one.guards + other.guards[depth..].filter(guard => not one.is_under(guard.site))
  }

  @resume(@merge(first, second))
  if not kept.is_empty() { @state.guards = kept }
}

// The code after `if bad: raise` or `if bad: sys.exit()` isn't an optional step.
fn Tracer.pass_over(self, ended: [Statement], depth: Size, edit survivor: State?) {
  edit state = survivor else return
  match ended.last() {
    some(:throw(_) | :evaluate(_)) if @catcher is none => state.guards.truncate(depth)
    some(:next_turn) => state.relabel(depth, :skip)
    some(:leave_loop | :throw(_) | :evaluate(_)) => state.relabel(depth, :check)
    else => {}
  }
}

fn Tracer.choose(edit self, test: Test, if_yes: Expression, if_no: Expression) -> Value {
  depth = @state.guards.size
  Outcomes { yes, no } = @split(test)
  var result = Value {}
  after_yes = @follow(yes, tracer => result.add(tracer.evaluate(if_yes)))
  after_no = @follow(no, tracer => result.add(tracer.evaluate(if_no)))
  if after_yes is some(first) and after_no is some(second) {
    result.origin.add(first.deciders(depth).plus(second.deciders(depth)))
  }

  @resume(@merge(after_yes, after_no))
  result.present()
}
