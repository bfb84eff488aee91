// Seedings and draws.
part of tracer

fn Arguments.seed(self) -> Value {
  @get(0, ["seed", "a", "x", "entropy", "key", "bit_generator", "bitgen", "state"])
}

fn Tracer.record(edit self, at: Site, deed: Deed, stream: Stream, take event: Event) {
  if deed is :draw { @before_reading(stream, is_changing: true) }
  if deed is :draw and @is_implied { @implied_draws.add(at) }
  if deed is :draw { @add_twin(at, stream) }
  before = @state.tip
  control = if deed is :peek | :handover(_) { Origin {} } else { @control() }
  @advance(Step { event, control })
  @trace.actions.push(Action { deed, stream, site: at, step: @state.tip, guards: @state.guards })

  @may_throw()

  // To seed one of many generators leaves the others as they were.
  is_many = stream is :untraced or (stream is :own(id) and id.is_older)
  if is_many and deed is not :draw | :peek | :restore(_) {
    @state.tip = @join_tips(before, @state.tip)
  }
}

// What can make two runs differ on whether they get here, or on how often.
fn Tracer.control(self) -> Origin {
  // No test on the way here is overlooked, of whatever kind, if the clock, a draw or a race decides
  // it.
  claim every guard in @state.guards {
    every mark in guard.origin.marks {
      if mark is :entropy(_) | :draw(_) | :race(_) { result.marks.has(mark) }
    }
  }

  @state.deciders(0).chance()
}

fn Tracer.stream_of(self, id: Id) -> Stream {
  if @kind(id) is :generator(maker) and maker.ends_with("SystemRandom") {
    :system
  } else {
    :own(id)
  }
}

fn Tracer.generators_in(self, value: Value) -> List<Id> {
  value.objects().filter(id => @kind(id) is :generator(_))
}

// Every library takes None to mean a seed from the operating system.
fn Tracer.seed_origin(self, seed: Value) -> Origin {
  given = seed.without(:absent).without(:constant(:nothing))
  if given.things.is_empty() {
    return Origin.of(:entropy("the operating system, as there's no seed")).plus(@turns())
  }

  origin = @origin_of(given).plus(@order_of(given).by_position())
  if given.things.size == seed.things.size { return origin }
  origin.plus(Origin.of(:entropy("the operating system when the seed is None")))
}

fn Tracer.seed(edit self, at: Site, stream: Stream, seed: Value) {
  if stream is :system { return }
  var origin = @seed_origin(seed)
  if @is_in_thread() and stream is :shared(_) {
    origin.add(Origin.of(:unknown("the order in which threads run")))
  }

  @record(at, :seeding(seed.constant()), stream, :seed(stream, origin))
  @after_seeding(at, stream)
}

// Reads a stream's state. It's as repeatable as a draw would be.
fn Tracer.peek(edit self, at: Site, stream: Stream, is_spawning: Bool = false) -> Value {
  @before_reading(stream, is_changing: is_spawning)  // Each spawning gives other children.
  site = @below(at, :role("state"))
  @record(site, :peek, stream, :draw(stream, site))
  Value.marked(:draw(site)).influenced_by(@turns())
}

// One generator carries on from another's state, and the report shows them as one.
fn Tracer.hand_over(edit self, at: Site, from: Id, to: Id) {
  @record(at, :peek, :own(from), :draw(:own(from), at))
  @record(at, :handover(:own(from)), :own(to), :seed(:own(to), Origin.of(:draw(at))))
}

fn Arguments.population(self) -> Value { @get(0, ["seq", "population", "a", "x"]).without(:absent) }

// What decides how many numbers a draw takes, and so which ones are left for the next.
fn Tracer.amount(self, method: Str, arguments: Arguments) -> Origin {
  var deciders = [arguments.more, arguments.more_named]
    + arguments.named.filter_map((name, value) => if catalog.is_amount_named(method, name) {
      value
    } else {
      none
    })

  for position, value in arguments.positional {
    if catalog.is_amount_at(method, position) { deciders.push(value) }
  }

  var origin = Origin {}
  for value in deciders {
    is_population = catalog.has_population(method) and value == arguments.population()
    origin.add(if is_population { @size_of(value).origin } else { @origin_of(value) })
  }

  origin
}

// Records some draws, as being left to whatever chance there is in their amount.
fn Tracer.with_amount(edit self, at: Site, amount: Origin, record: fn(edit Tracer)) {
  depth = @state.guards.size
  origin = amount.chance()
  if not origin.marks.is_empty() {
    @state.guards.push(Frozen.of(Guard { site: at, arm: 0, kind: :amount, origin }))
  }

  record(edit self)
  @state.guards.truncate(depth)
}

fn Tracer.draw(edit self, at: Site, stream: Stream, method: Str, arguments: Arguments) -> Value {
  is_shaped = method != "choice" and not @collections_in(arguments.get(0)).is_empty()
  if is_shaped
      or arguments.named.has("size")
      or arguments.named.has("shape")
      or catalog.gives_many(method, arguments.positional.size) {
    @arrays[at] = not catalog.has_population(method)
  }

  @with_amount(
    at,
    @amount(method, arguments),
    tracer => tracer.record(at, :draw, stream, :draw(stream, at)),
  )
  chance = Origin.of(:draw(at)).plus(@turns())
  population = arguments.population()
  lists = @collections_in(population)
  if method == "shuffle" {
    for id in lists { @loosen(id, chance) }
    for id in @blobs_in(population) { @add_items(id, Value.of(:plain, copy chance)) }
    return Value.nothing()
  }

  // What's picked from a list is one of its items, which may be a function or a generator.
  numbers = Value.of(:plain, chance.plus(@origin_of_all(arguments)))
  if lists.is_empty() or method is not "choice" | "choices" | "sample" | "permutation" {
    return if arguments.positional.is_empty() and arguments.named.is_empty() {
      numbers
    } else {
      @blob(at, numbers.origin)
    }
  }

  picked =
    @or_unknown(@items(at, population), "an item that isn't there").influenced_by(numbers.origin)
  if method == "choice" and arguments.positional.size + arguments.named.size == 1 { return picked }
  @collection_of(at, :collection(:sequence), picked, Value.of(:plain, @size_of(population).origin))
}

// What a new generator starts from. PyTorch's takes a device, and no seed.
fn Tracer.first_seed(self, maker: Str, arguments: Arguments) -> Value {
  if maker == "torch.Generator" { return Value.of(:absent) }
  counter = arguments.get(1, ["counter"])
  if not maker.ends_with("Philox") or counter.things == [:absent] { return arguments.seed() }
  arguments.seed().plus(Value.of(:plain, @origin_of(counter)))
}

// NumPy wraps a generator that it's given in place of a seed, so that both share one stream.
fn Tracer.make_generator(edit self, at: Site, maker: Str, seed: Value) -> Value {
  wrapped = Value { things: @generators_in(seed).map(id => Thing.object(id)), origin: seed.origin }
  number = Value { ..seed, things: seed.things.filter(thing => not wrapped.things.has(thing)) }
  options = [wrapped, number].filter(option => not option.things.is_empty())
  chooser = if options.size > 1 { seed.origin } else { Origin {} }
  @either(at, chooser, options, (tracer, option) => {
    if option == wrapped { wrapped } else { tracer.new_generator(at, maker, number) }
  })
}

fn Tracer.new_generator(edit self, at: Site, maker: Str, seed: Value) -> Value {
  id = @create(at, :generator(maker))
  if @stream_of(id) is :system { return Value.object(id) }
  if seed.things.all(thing => thing is :absent | :constant(:nothing)) {
    @record(at, :left_unseeded, :own(id), :seed(:own(id), @seed_origin(seed)))
  } else {
    @seed(at, :own(id), seed)
  }

  Value.object(id)
}

fn Tracer.call_generator(edit self, at: Site, id: Id, name: Str, arguments: Arguments) -> Value {
  stream = @stream_of(id)
  match name {
    "seed" | "manual_seed" | "setstate" | "set_state" => {
      @seed(at, stream, arguments.seed())
      Value.object(id)
    }
    "getstate" | "get_state" | "initial_seed" => @peek(at, stream)
    "spawn" | "jumped" => {
      child = @create(at, @kind(id), is_many: name == "spawn")
      state = @peek(at, stream, is_spawning: name == "spawn")
      @seed(at, @stream_of(child), state.influenced_by(@origin_of_all(arguments)))
      if name == "jumped" { return Value.object(child) }
      children = @collection_of(at, :collection(:sequence), Value.object(child), Value.of(:plain))
      for list in children.objects() { @note_single(list, child, is_single: true) }
      children
    }
    else => {
      if name == "advance" { @offset(id, @origin_of_all(arguments)) }
      @draw(at, stream, name, arguments)
    }
  }
}

// Notes that turns which start a generator in one state may still get different numbers from it.
fn Tracer.offset(edit self, generator: Id, cause: Origin) {
  for site in [generator.site, @trace.sent.get(generator.site) else generator.site] {
    origin = @ended_turns(site, cause).plus(cause)
    @trace.offsets.get_or_insert(site, Origin {}).add(origin)
  }
}

// TensorFlow mixes a draw's own seed with the global one.
fn Tracer.note_own_seed(edit self, name: Str, arguments: Arguments) {
  seed = arguments.get(catalog.seed_position(catalog.last_name(name)), ["seed"]).without(:absent)
  if seed.things.is_empty() or catalog.role(name) is :seeds(_) { return }
  var origin = @origin_of(seed)
  for guard in @state.guards {
    if guard.kind is :branch | :dispatch { origin.add(guard.origin) }
  }

  if origin.turns().marks.is_empty() { return }
  @advance(Step { event: :pass })
  @own_seeds[@state.tip] = origin.turns()
}

// Sets apart the turns of each seeding that such a draw may follow.
fn Tracer.offset_by_own_seeds(edit self) {
  if @own_seeds.is_empty() { return }
  past = Past.of(@trace)
  for step, turns in @own_seeds {
    for action in past.since_start(@trace, Map.of_pairs([(Stream.shared(:tensorflow), [step])])) {
      if action.deed is :seeding(_) {
        @trace.offsets.get_or_insert(action.site, Origin {}).add(turns)
      }
    }
  }
}

// A later loop may go through the generators that an earlier one made, so what changes with the
// later one may set apart the earlier one's turns.
fn Tracer.ended_turns(self, generator: Site, cause: Origin) -> Origin {
  making = @trace.actions.first_where(action => action.stream is :own(id) and id.site == generator)
    else return Origin {}
  if not @loops.any(open => cause.changes_with(open.site) and not making.is_under(open.site)) {
    return Origin {}
  }

  ended = making.guards.filter(guard => guard.kind is :turns and not @open_loops().has(guard.site))
  Origin { marks: ended.map(guard => Mark.turn(guard.site)) }
}

// Each turn may make the same generators afresh, and then pick its own by its number.
fn Tracer.note_pick(edit self, collection: Id, key: Value) {
  if not key.origin.marks.all(
    mark => mark is :turn(_) | :reread(_) | :option(_) | :file(_) | :order(_)
  ) {
    return
  }

  born = @state.heap.born(collection)
  for open in @loops.filter(open => open.began < born and key.origin.changes_with(open.site)) {
    generators = @held_by(collection).keys().filter(id => @kind(id) is :generator(_))
    is_carried = generators.any(id => @originals.has(id.site))  // Copies come from earlier turns.
    if is_carried or (generators is [only] and not only.is_older) { continue }
    for id in generators {
      if @state.heap.born(id) > open.began { @offset(id, Origin.of(:turn(open.site))) }
    }
  }
}
