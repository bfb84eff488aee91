// Inside a `try`, any statement may raise, so a handler starts from all that the body goes through.
part of tracer

data Catch {
  thrown: State,
  seen: Heap,                 // the heap that was last merged into `thrown`
  cause: Origin = Origin {},  // what the `raise` statements depend on
}

fn Tracer.may_throw(edit self) {
  if @catcher is none { return }
  now = @tick()
  edit catcher = @catcher else return
  catcher.thrown.heap.join_changes(@state.heap, catcher.seen, Origin {}, now)
  catcher.seen = @state.heap
  @link(@state.tip, catcher.thrown.tip)
}

fn Tracer.throw(edit self) {
  @may_throw()
  if edit @catcher is some(catcher) {
    catcher.cause.add(@state.deciders(min(catcher.thrown.guards.size, @state.guards.size)))
  }

  if edit @gambles is some(gambles) {
    for guard in @state.guards[min(gambles.depth, @state.guards.size)..] {
      chance = guard.origin.chance()
      if not chance.marks.is_empty() { gambles.tests.push((guard.site, chance)) }
    }
  }

  fail Ended {}
}

// The tests by which chance may have made the code raise, inside the innermost `try` with handlers.
data Gambles {
  depth: Size,  // how many guards the `try` is under
  tests: List<(Site, Origin)> = [],
}

fn Tracer.gamble_count(self) -> Size { @gambles?.tests.size else 0 }

// The arm of a `check` guard which says that a call or a loop didn't raise.
const not_raised: Size = 3

// Chance may make a library raise here. That only matters if the script may carry on afterwards.
fn Tracer.gamble(edit self, at: Site, chance: Origin) {
  if @gambles is none { return }
  start = copy @state
  raised = Guard { site: at, arm: 0, kind: :check, origin: chance }
  _ = @follow(start.guarded(raised), tracer => tracer.throw())
  @state = start.guarded(Guard { ..raised, arm: not_raised })
}

// The guards for the code after a call or a loop, which runs only if its gambles didn't raise.
fn Tracer.past_gambles(self, take before: List<Frozen<Guard>>, first: Size) -> List<Frozen<Guard>> {
  gambles = @gambles else return before
  var tests = Map<Site, Origin>(), guards = before
  for (site, chance) in gambles.tests[first..] {
    is_known = guards.any(guard => guard.site == site and guard.origin.covers(chance))
    if not is_known { tests.get_or_insert(site, Origin {}).add(chance) }
  }

  for site, origin in tests {
    guards.push(Frozen.of(Guard { site, arm: not_raised, kind: :check, origin }))
  }

  guards
}

// Follows some code, and returns the states in which it ends and in which it raises.
fn Tracer.catching(edit self, at: Site, code: fn(edit Tracer) fails Ended) -> (State?, State) {
  tip = @new_step(Step { event: :pass })
  thrown = State { ..@state, tip }
  began = @tick()
  outer = replace(edit @catcher, Catch { thrown, seen: @state.heap })
  @may_throw()
  end = @follow(@state, code)
  var inner = replace(edit @catcher, outer) else panic("each `try` puts back the one around it")
  if edit @catcher is some(catcher) { catcher.cause.add(inner.cause) }

  // How far the code got may differ from turn to turn.
  origin = inner.cause.plus(@turns())
  inner.thrown.heap.influence(began, origin, @tick())
  (end, (take inner.thrown).guarded(Guard { site: at, arm: 0, kind: :dispatch, origin }))
}

// Runs `cleanup` on each way out of `body`.
fn Tracer.with_cleanup(
  edit self,
  at: Site,
  body: fn(edit Tracer) fails Ended,
  cleanup: fn(edit Tracer) fails Ended,
) {
  outer = replace(edit @exits, Exits {})
  (end, thrown) = @catching(at, body)
  inner = replace(edit @exits, outer)
  _ = @follow(State { ..thrown, guards: thrown.guards[..thrown.guards.size - 1] }, tracer => {
    cleanup(edit tracer)
    tracer.may_throw()
  })

  @clean_up(end, inner, cleanup)
}

// Runs `cleanup` for the runs that got to the end of a block, and for those that jumped out of it.
fn Tracer.clean_up(
  edit self,
  take end: State?,
  take exits: Exits,
  cleanup: fn(edit Tracer) fails Ended,
) {
  Exits { returned, broke, continued, .. } = exits
  after_return = @follow(returned, cleanup)
  @exits.returned = @merge(@exits.returned.take(), after_return)
  after_break = @follow(broke, cleanup)
  @exits.broke = @merge(@exits.broke.take(), after_break)
  after_continue = @follow(continued, cleanup)
  @exits.continued = @merge(@exits.continued.take(), after_continue)
  @resume(@follow(end, cleanup))
}

// Without a library there are no draws from it, so `try: import torch` is taken to succeed.
fn only_catches_missing_library(body: [Statement], handler: Handler) -> Bool {
  modules = body.filter_map(statement => if statement is :load(_, wanted, _) {
    some(wanted.module)
  } else {
    none
  })

  not handler.catches.is_empty()
    and handler.catches.all(name => name is "ImportError" | "ModuleNotFoundError")
    and not modules.is_empty()
    and modules.all(module => module.cut('.').0 is "numpy" | "torch" | "tensorflow")
}

fn Tracer.handle(
  edit self,
  at: Site,
  body: [Statement],
  handlers: [Handler],
  otherwise: [Statement],
) {
  if handlers.all(handler => only_catches_missing_library(body, handler)) {
    @run(body)
    return @run(otherwise)
  }

  depth = @state.guards.size
  outer = replace(edit @gambles, Gambles { depth })
  (end, thrown) = @catching(at, tracer => tracer.run(body))
  @gambles = outer
  _ = @follow(thrown, tracer => tracer.may_throw())
  var merged = @follow(end, tracer => tracer.run(otherwise))
  var kept = if merged is some(state) { copy state.guards[depth..] } else { [] }
  var all_go_on = true
  for arm, handler in handlers {
    var start = copy thrown
    start.guards[depth].edit_value(guard => guard.arm = arm)
    after = @follow(start, tracer => tracer.run(handler.body))
    if after is some(state) { kept.extend(state.guards[depth + 1..]) }
    all_go_on = all_go_on and after is not none
    merged = @merge(merged, after)
  }

  if all_go_on {
    kept.retain(guard => not (guard.kind is :check and guard.arm == not_raised))
  }

  // If some runs left from inside, as by a `return`, what follows depends on why these didn't.
  @resume(merged)
  for guard in kept {
    if not @state.is_under(guard.site) { @state.guards.push(guard) }
  }
}
