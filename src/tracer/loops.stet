// A loop's body is followed again and again, until one more turn would allow nothing new.
part of tracer

// The runs that have jumped, and wait for the code that they jumped to.
data Exits {
  returned: State? = none,
  broke: State? = none,
  continued: State? = none,
  finished: State? = none,  // the loop ran out, so its `else` is next
}

// Follows the turns of a loop, and returns the ways out of it. `length` is what their number
// depends on. Whatever a turn changes is marked as changing with this loop in the turns after it.
fn Tracer.repeat(
  edit self,
  at: Site,
  take length: Origin,
  take source: Value,
  turn: fn(edit Tracer) fails Ended,
) -> Exits {
  outer = replace(edit @exits, Exits {})
  guards = copy @state.guards
  gambles = @gamble_count()
  before = copy @state.heap
  began = @tick()
  level = @loops.size
  @loops.push(OpenLoop { site: at, began, depth: guards.size + 1, source })
  var count = length
  loop {
    @state.guards = guards + [Frozen.of(Guard { site: at, arm: 0, kind: :turns, origin: count })]
    @advance(Step { event: :pass })
    @heads.get_or_insert(at, []).push(@state.tip)
    order = @order_of_loop(at)
    head = copy @state
    since = @tick()
    @loops[level].turn_began = since
    @loops[level].fetched.clear()
    @state = @follow(head, turn) else break
    @trace.repeating.add(at)
    @mark_counters(at, since, before)
    @age(at, since)

    // The tests that this turn passed on its way round decide whether there's another.
    passed = @state.deciders(guards.size).plus(@loops[level].stops)
    new_count = count.plus(passed).within(@open_loops())
    var grown = copy head.heap
    now = @tick()
    grown.join(@state.heap, Origin.of(:turn(at)), now)
    is_settled = count.covers(new_count) and head.heap.covers(grown) and order == @order_of_loop(at)
    count = new_count
    is_spent = @work > @effort
    if is_spent and not is_settled { _ = @cut_short(at) }
    if is_settled or is_spent {
      @link(@state.tip, head.tip)
      break
    }

    @state.heap = grown
  }

  open = @loops.remove(level)
  @note_walk(open)
  count = count.plus(open.ending).within(@open_loops())
  inner = replace(edit @exits, outer)
  if @after_loop(inner.returned, open, count, before, is_cut: true) is some(returned) {
    @exits.returned = @merge(@exits.returned.take(), returned)
  }

  // If some runs returned from inside the loop, the code after it depends on why these didn't.
  var after = @past_gambles(guards, gambles)
  if inner.returned is not none {
    after.push(Frozen.of(Guard { site: at, arm: 1, kind: :check, origin: count }))
  }

  var exits = Exits {
    broke: @after_loop(inner.broke, open, count, before, is_cut: true),
    finished: @after_loop(inner.finished, open, count, before, is_cut: false),
  }

  exits.finished = @follow(exits.finished.take(), tracer => {
    tracer.wait_for_sites(open.awaited)
    tracer.read_to_end(open.source)
  })

  // If there are two ways out, the count also decides which is taken.
  is_either = exits.broke is not none and exits.finished is not none
  way = Guard { site: at, arm: 2, kind: :check, origin: count }
  if edit exits.broke is some(state) { state.guards = after }
  if edit exits.finished is some(state) {
    state.guards = if is_either { after + [Frozen.of(way)] } else { after }
  }

  exits
}

// Notes a jump out of all but the first few loops. The turns that go round may not have got to its
// test, as after a `continue`, and yet it decides how many there are.
fn Tracer.note_jump(edit self, kept_loops: Size) {
  for edit open in @loops[kept_loops..] { open.stops.add(@state.deciders(open.depth)) }
}

// Follows code that doesn't start again on each turn of the loops that began after a time.
fn Tracer.without_repeating(
  edit self,
  since: Time,
  code: fn(edit Tracer) -> Value fails Ended,
) -> Value {
  guards = copy @state.guards
  gambles = @gamble_count()
  for open in @loops.filter(open => open.began > since) {
    for edit guard in @state.guards {
      if guard.site == open.site and guard.kind is :turns {
        guard.edit_value(own => own.kind = :check)
      }
    }
  }

  result = code(edit self)
  @state.guards = @past_gambles(guards, gambles)
  result
}

fn Tracer.open_loops(self) -> List<Site> { @loops.map(open => open.site) }

fn Tracer.after_loop(
  edit self,
  take exit: State?,
  open: OpenLoop,
  count: Origin,
  before: Heap,
  is_cut: Bool,
) -> State? {
  var state = try @end_pass(open.site, exit)
  now = @tick()
  state.heap.settle(open.began, @open_loops(), count, now)
  @settle_sorts(edit state.heap, open, is_cut)
  @settle_order(edit state.heap, open, before, is_cut)
  state
}

// Each generator that the turn made hands its state over to the older ones from its site.
fn Tracer.age(edit self, at: Site, since: Time) {
  for id in @state.heap.age(since, @tick()) {
    older = Id { ..id, is_older: true }
    if @kind(older) is not :generator(_) { continue }
    @hand_over(@below(at, :copy_of(id.site)), id, older)
  }
}

// Runs a loop's body, and carries on with the runs that get to its end or `continue`.
fn Tracer.run_turn(edit self, body: [Statement]) {
  end = @follow(@state, tracer => tracer.run(body))
  @resume(@merge(end, @exits.continued.take()))
}

fn Tracer.finish(edit self, take state: State?) {
  @exits.finished = @merge(@exits.finished.take(), state)
}

fn Tracer.leave_loop(edit self, take exits: Exits, otherwise: [Statement]) {
  Exits { broke, finished, .. } = exits
  after_else = @follow(finished, tracer => tracer.run(otherwise))
  @resume(@merge(broke, after_else))
}

fn Tracer.for_each(
  edit self,
  at: Site,
  target: Target,
  source: Value,
  body: [Statement],
  otherwise: [Statement],
) {
  size = @size_of(source)
  known_size = if size.constant() is some(:integer(number)) { some(number) } else { none }
  may_be_empty = (known_size else 0) == 0
  exits = @repeat(at, size.origin, source, tracer => {
    var item = if known_size == 0 { Value {} } else { tracer.items(at, source) }
    tracer.end_loop_by(tracer.ending_of(source))
    if tracer.went_otherwise(at, not item.things.is_empty()) {
      item = tracer.or_unknown(item, "an item that's gone")
    }

    tracer.go_through(at, tracer.order_of(source), item)
    if may_be_empty { tracer.finish(tracer.state) }
    if item.things.is_empty() { fail Ended {} }

    tracer.assign(target, tracer.as_item(at, item.influenced_by(Origin.of(:turn(at))).present()))
    tracer.run_turn(body)
    if not may_be_empty { tracer.finish(tracer.state) }
    if known_size == 1 and tracer.size_of(source) == size { fail Ended {} }
  })

  @leave_loop(exits, otherwise)
}

fn Tracer.repeat_while(edit self, at: Site, test: Test, body: [Statement], otherwise: [Statement]) {
  exits = @repeat(at, Origin {}, Value {}, tracer => {
    depth = tracer.state.guards.size
    Outcomes { yes, no } = tracer.split(test)
    tracer.finish(no)
    tracer.resume(yes)
    tracer.state.relabel(depth, :check)
    tracer.run_turn(body)
  })

  @leave_loop(exits, otherwise)
}
