// Python's generator functions, which run a piece at a time, and `with`. (They aren't called
// generators here, since that means a source of random numbers.)
part of tracer

// Where a paused function is left when it has been run.
type Stop = at_yield | at_end | anywhere

data Resumption {
  paused: Id,
  began: Time,
  depth: Size,  // how many guards it starts with
  stop: Stop,
  from: State?,  // if it has started already, the state from which it may go on after any `yield`
  yielded: State? = none,
  reached: Set<Size> = Set(),  // the nodes of the yields that it has got to
  is_retracing: Bool = false,  // its tests may also go any way that they went before
}

// Runs a paused function, and returns what it may yield. The whole body is followed each time.
fn Tracer.unpause(edit self, id: Id, stop: Stop) -> Value {
  has_started = @read(id, :result).things != [:absent]
  @write(id, :result, Value.nothing())
  turns = @turns_since(@state.heap.born(id))
  guards = copy @state.guards

  // What it has run already doesn't run again, so that isn't a repeated seeding.
  if has_started and stop is not :at_end {
    @state.guards.push(Frozen.of(Guard { site: id.site, arm: 0, kind: :dispatch, origin: turns }))
  }

  since = @tick()
  from = if has_started { some(@state) } else { none }
  items = @run_paused(Resumption { paused: id, began: since, depth: guards.size, stop, from })
  @state.guards = guards
  _ = @state.heap.sweep(since, items, @tick())
  items.influenced_by(turns.plus(@take_from(id)))
}

// Makes an object for a call whose body runs later.
fn Tracer.put_off(edit self, context: Site, kind: Kind, bindings: Bindings) -> Id {
  id = @create(context, kind)
  for (key, value) in bindings { @write(id, key, copy value) }
  id
}

// What the frame of such a call starts with. The objects are all from one site.
fn Tracer.bindings_in(self, calls: Value) -> Bindings {
  keys = @state.heap.keys(calls.objects()[0]).filter(key => key is :parent | :name(_))
  keys.map(key => (key, @field(calls, key)))
}

fn Tracer.run_paused(edit self, take resumption: Resumption) -> Value {
  id = resumption.paused
  :paused(code) = @kind(id) else panic("only a paused function is run")
  @resumptions.push(resumption)
  context = @below(id.site, :body(code))
  var items = Value {}
  end = @follow(@state, tracer => {
    items = tracer.start(context, Callee { site: root, code }, tracer.bindings_in(Value.object(id)))
  })

  done = @resumptions.pop() else panic("each paused function takes itself off")
  edit yields = @paused_at.get_or_insert(id.site, Set())
  is_lost = not done.reached.has_all(yields)
  yields.add_all(done.reached)

  // What its tests read may have changed since, and led it away from a yield that it's paused at.
  if is_lost and not done.is_retracing and done.from is some(from) {
    @state = from
    return @run_paused(Resumption { ..done, yielded: none, is_retracing: true })
  }

  @resume(end)
  items
}

// Notes a way that a test goes. Returns whether a function that's being retraced went the other
// way.
fn Tracer.went_otherwise(edit self, test: Site, outcome: Bool) -> Bool {
  if @resumptions.is_empty() { return false }
  @outcomes.add((test, outcome))
  @resumptions.any(open => open.is_retracing) and @outcomes.has((test, not outcome))
}

fn Tracer.yield(edit self, spot: Spot, take item: Value) -> Value {
  index = @resumptions.size - 1
  @resumptions[index].reached.add(spot.node)
  @write(@running.frame, :result, item.influenced_by(@state.deciders(0).chance()))
  Resumption { paused, began, depth, .. } = @resumptions[index]
  var decider = Origin {}
  for guard in @state.guards[depth..] {
    if not @even_tests.has(guard.site) { decider.add(guard.origin) }
  }

  @note_ending(paused, decider)
  @keep_variables(paused, began)
  @order_yield(paused, began)
  @resumptions[index].yielded = @merge(@resumptions[index].yielded.take(), @state)
  if copy @resumptions[index].from is some(from) { @go_on_from(from, paused) }
  @unknown("what's sent to a generator function")
}

// What the number of a value's items depends on, once any paused function in it has been run.
fn Tracer.count_of(self, value: Value) -> Origin {
  var others = copy value, count = Origin {}
  for id in value.objects() {
    if @kind(id) is not :paused(_) { continue }
    decider = @endings.get(id.site) else continue
    count.add(@counted(decider))
    others = others.without(:object(id))
  }

  count.plus(@size_of(others).origin)
}

// Saves the running function's variables for when it goes on. Of what it made itself, only
// containers are kept, since its generators and closures are made again each time.
fn Tracer.keep_variables(edit self, paused: Id, began: Time) {
  for key in @entry_keys(@running.frame) {
    :name(name) = key else continue
    var value = @read(@running.frame, key).without(:absent)
    value.things.retain(thing => @state.heap.reach(Value.of(thing).references()).all(id => {
      @state.heap.born(id) < began or @kind(id) is :collection(_) | :instance | :blob
    }))

    kept: Key = :kept(name)
    if not @read(paused, kept).covers(value) { @write(paused, kept, value, is_certain: false) }
  }
}

// The code before this `yield` may have run earlier, and not just now.
fn Tracer.go_on_from(edit self, from: State, paused: Id) {
  @state.tip = @join_tips(@state.tip, from.tip)
  @state.heap.join(from.heap, Origin {}, @tick())
  for key in @state.heap.keys(paused) {
    :kept(name) = key else continue
    @write(@running.frame, :name(name), @read(paused, key).without(:absent), is_certain: false)
  }
}

// The state in which a paused function is left, given the one in which it ends.
fn Tracer.stopped(edit self, take end: State?) -> State? {
  index = @resumptions.size - 1
  yielded = @resumptions[index].yielded.take()
  match @resumptions[index].stop {
    :at_yield => yielded
    :at_end => end
    :anywhere => @merge(yielded, end)
  }
}

// What a loop gets from an object whose items come from the user's code.
fn Tracer.produce(edit self, at: Site, id: Id) -> Value {
  if @kind(id) is :paused(_) { return @unpause(id, :anywhere) }
  @producing(id, tracer => tracer.ask_for_items(at, id))
}

fn Tracer.ask_for_items(edit self, at: Site, id: Id) -> Value {
  whole = Value.object(id)
  if @special(id, "__next__").things != [:absent] {
    @may_restart(at, id)
    items = @keep_asking(at, id, tracer => tracer.call_method(at, whole, "__next__", Arguments {}))
    return @ordered_items(id, items).influenced_by(@turns())
  }

  if @special(id, "__iter__").things != [:absent] {
    var iterator = @call_method(at, whole, "__iter__", Arguments {})
    iterator.things.retain(thing => {
      not (thing is :object(inner)
        and @kind(inner) is :instance
        and @special(inner, "__next__").may_be_absent())
    })

    items = @items(@below(at, :role("iterator")), iterator)
    @set_order(id, @order_of(iterator))
    @note_ending(id, @chance_of_size(iterator))
    return items
  }

  if @special(id, "__getitem__").things != [:absent] {
    items =
      @keep_asking(at, id, tracer => tracer.index(at, whole, Value.of(:plain, tracer.turns())))
    return @ordered_items(id, items)
  }

  for name in ["__aiter__", "__anext__"] { _ = @imply(at, whole, name) }
  @unknown("an object's items")
}

// Runs the code that some arguments have put off, as a library that's given them would.
fn Tracer.drain(edit self, at: Site, arguments: Arguments) -> Arguments {
  drained = arguments.map_unnamed(value => {
    if value.objects().any(id => @kind(id) is :paused(_)) {
      return @copy_items(at, :iterator, value)
    }

    if not @coroutines_in(value).is_empty() and not @is_in_coroutine() { return @await(at, value) }
    @catch_up(at, value)
    copy value
  })

  Arguments { ..arguments, positional: drained.positional, more: drained.more }
}

fn Tracer.may_swallow(self, manager: Value) -> Bool {
  manager.things.has(:library("contextlib.suppress")) or manager.objects().any(id => {
    ([id] + @inherited(id, "__exit__").objects()).any(
      part => @kind(part) is :paused(code) | :function(code) and @code(code).may_swallow
    )
  })
}

fn Tracer.run_block(edit self, at: Site, may_swallow: Bool, body: [Statement]) {
  if not may_swallow { return @run(body) }
  @handle(@below(at, :role("swallowed")), body, [Handler { catches: [], body: [] }], [])
}

fn Tracer.manage(edit self, at: Site, manager: Value, target: Target?, body: [Statement]) {
  own = manager.objects()
    .filter(id => @kind(id) is :paused(_) or @special(id, "__enter__").things != [:absent])
  if manager.things == [:library("torch.random.fork_rng")] {
    saved = @save(at, :shared(:torch))
    return @with_cleanup(at, tracer => tracer.run(body), tracer => tracer.restore(at, saved))
  }

  may_swallow = @may_swallow(manager)
  if own.is_empty() {
    if target is some(named) { @assign(named, manager) }
    if manager.things is [:object(id)] and @kind(id) is :pool(pool) {
      return @manage_pool(id, pool, body)
    }

    if manager.objects().any(id => @special(id, "__aenter__").things != [:absent]) {
      _ = @imply(at, manager, "__aenter__")
      return @with_cleanup(
        at,
        tracer => tracer.run(body),
        tracer => { _ = tracer.imply(at, manager, "__aexit__") },
      )
    }

    return @run_block(at, may_swallow, body)
  }

  entered = @either(at, manager.origin, manager.things, (tracer, thing) => match thing {
    :object(id) if tracer.kind(id) is :paused(_) => tracer.unpause(id, :at_yield)
    :object(id) if own.has(id) => tracer.call_method(at, Value.of(thing), "__enter__", Arguments {})
    else => Value.of(thing)
  })

  if target is some(named) { @assign(named, entered) }
  @with_cleanup(
    at,
    tracer => tracer.run_block(at, may_swallow, body),
    tracer => {
      _ = tracer.either(at, manager.origin, manager.things, (inner, thing) => match thing {
        :object(id) if inner.kind(id) is :paused(_) => inner.unpause(id, :at_end)
        :object(id) if own.has(id) => {
          inner.call_method(at, Value.of(thing), "__exit__", Arguments {
            more: Value.of(:plain).plus(Value.nothing()),
          })
        }
        else => Value {}
      })
    },
  )
}
