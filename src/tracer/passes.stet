// Loops over an unstable order, whose items get each other's numbers.
part of tracer

data Pass {
  order: Order,
  has_known_items: Bool = false,  // a repeatable seed may be made from the item
  is_by_position: Bool = false,   // it counts, and takes each item by its number
  drained: Set<Site> = Set(),     // the collections that it takes its items out of
  ends: List<Size> = [],          // the steps by which the loop is left
}

// Notes that a loop takes these items in this order.
fn Tracer.go_through(edit self, loop_site: Site, order: Order, items: Value = Value.of(:unknown)) {
  if order.is_stable() { return }
  is_known = not items.things.has(:unknown)
    and not @origin_of(items).marks.any(mark => mark is :unknown(_) | :machine(_) | :race(_))
  edit pass = @passes.get_or_insert(loop_site, Pass { order: Order {}, has_known_items: true })
  pass.order.add(order)
  pass.has_known_items = pass.has_known_items and is_known
}

fn Tracer.order_of_loop(self, loop_site: Site) -> Order {
  pass = @passes.get(loop_site) else return Order {}
  pass.order
}

// The orders of the open loops that began after a time.
fn Tracer.order_of_loops(self, since: Time) -> Order {
  var order = Order {}
  for open in @loops {
    if open.began > since { order.add(@order_of_loop(open.site)) }
  }

  order
}

// Notes the order in which a paused function yields its items.
fn Tracer.order_yield(edit self, paused: Id, began: Time) {
  order = @order_of_loops(began)
  if not order.is_stable() {
    @add_order(paused, order.plus(Order.cut_by(@state.deciders(0))))
  }
}

// The state in which a loop is left, with a step of its own if the loop's order is unstable.
fn Tracer.end_pass(edit self, loop_site: Site, take exit: State?) -> State? {
  var state = try exit
  if not @passes.has(loop_site) { return state }
  end = @new_step(Step { event: :pass })
  @link(replace(edit state.tip, end), end)
  @passes[loop_site].ends.push(end)
  state
}

// Notes what the graph doesn't say of a draw in such a loop.
fn Tracer.note_turn_draw(edit self, draw: Action, given: Value) {
  @draw_turns.get_or_insert(draw.site, Origin {}).add(@origin_of(given).turns())

  // A path goes round the making of one of many generators, but none of these is from before.
  :own(id) = draw.stream else return
  for open in @loops {
    if id.is_older and @state.heap.has(id) and @state.heap.born(id) > open.turn_began {
      @made_in_turn.add((draw.step, open.site))
    }
  }
}

// Where an action's guards have this loop's, if it's inside the loop.
fn depth_of(action: Action, loop_site: Site) -> Size? {
  action.guards.find_where(guard => {
    guard.site == loop_site and guard.arm == 0 and guard.kind is :turns | :check
  })
}

// Marks the steps of the graph that these loops' orders decide.
fn Tracer.spoil_turns(edit self) {
  if @passes.is_empty() { return }
  var inside = Map<(Site, Stream), List<Action>>()
  for action in @trace.actions {
    for site in Set.of(action.guards.map(guard => guard.site)) {
      if @passes.has(site) and depth_of(action, site) is not none {
        inside.get_or_insert((site, action.stream), []).push(action)
      }
    }
  }

  for (site, stream), actions in inside {
    if actions.any(action => action.deed is :draw | :seeding(_) | :handover(_)) {
      @spoil_stream(site, stream, actions)
    }
  }
}

// Whether an action starts its stream in a state that depends on how many turns came before.
fn Tracer.is_seeded_by_position(self, action: Action, loop_site: Site) -> Bool {
  if action.deed is not :seeding(_) | :handover(_) { return false }
  if @trace.copyings.get(action.site) is some(copying) {
    return copying.choice.changes_with(loop_site)
  }

  :seed(_, seed) = @trace.steps[action.step].event else return false
  if not seed.changes_with(loop_site) { return false }

  // An item, and what an inner loop reads from a list of seeds, both seem to change with the turn.
  inner = action.guards[(depth_of(action, loop_site) else 0) + 1..]
  may_be_item = @passes[loop_site].has_known_items
    or inner.any(guard => guard.kind is :turns and seed.changes_with(guard.site))
  @passes[loop_site].is_by_position
    or not may_be_item
    or seed.marks.any(mark => mark is :order(_) | :draw(_))
}

// Whether what an action does to its stream may differ from one item to another.
fn Tracer.varies_by_item(self, action: Action, loop_site: Site) -> Bool {
  inner = action.guards[(depth_of(action, loop_site) else 0) + 1..]
  inner.any(guard => guard.origin.changes_with(loop_site))
    or (@draw_turns.get(action.site) is some(turns) and turns.changes_with(loop_site))
    or @trace.seed_origin([action]).changes_with(loop_site)
}

// The actions are all those on the stream inside the loop.
fn Tracer.spoil_stream(edit self, loop_site: Site, stream: Stream, actions: [Action]) {
  cause = @passes[loop_site].order.by_position()
  var starts = copy @heads[loop_site]
  for action in actions.filter(action => @is_seeded_by_position(action, loop_site)) {
    starts.push(action.step)
    if edit @trace.steps[action.step].event is :seed(_, seed) { seed.add(cause) }
  }

  // To put a state back mends nothing, if it was saved from these.
  var is_carried = flow.downstream(@trace.steps, stream, starts)
  loop {
    restored = actions.filter(action => {
      action.deed is :restore(saved) and is_carried[saved] and not starts.has(action.step)
    })

    if restored.is_empty() { break }
    starts.append(restored.map(action => action.step))
    is_carried = flow.downstream(@trace.steps, stream, starts)
  }

  var varying = List<Size>()
  for action in actions.filter(action => action.deed is :draw | :seeding(_)) {
    is_spoiled = action.deed is :draw
      and is_carried[action.step]
      and not @made_in_turn.has((action.step, loop_site))
    if is_spoiled {
      @trace.steps[action.step].control.add(cause)
    } else if @varies_by_item(action, loop_site) {
      varying.push(action.step)
    }
  }

  if not varying.is_empty() { @spoil_ends(loop_site, stream, varying) }
}

// Turns that each seed a stream leave it as the last of them does, and that may be any item's.
fn Tracer.spoil_ends(edit self, loop_site: Site, stream: Stream, varying: [Size]) {
  is_left = flow.downstream(@trace.steps, stream, varying)
  site = @below(loop_site, :state_of(stream))
  control = @passes[loop_site].order.by_position()
  for end in @passes[loop_site].ends.filter(end => is_left[end]) {
    step = @new_step(Step { event: :draw(stream, site), control, next: [end] })
    @link(end, step)
    @trace.actions.push(Action { deed: :peek, stream, site, step, guards: [] })
  }
}
