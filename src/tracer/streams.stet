// Seedings and draws.
part of tracer

fn Arguments.seed(self) -> Value {
  @get(0, ["seed", "a", "x", "entropy", "key", "bit_generator"])
}

fn Tracer.record(edit self, at: Site, deed: Deed, stream: Stream, take event: Event) {
  @advance(Step { event, control: @state.deciders(0).chance() })
  @trace.actions.push(Action { deed, stream, site: at, step: @state.tip, guards: @state.guards })
}

fn Tracer.generators_in(self, value: Value) -> List<Id> {
  value.objects().filter(id => @kind(id) is :generator(_))
}

// Every library takes None to mean a seed from the operating system.
fn Tracer.seed_origin(self, seed: Value) -> Origin {
  given = seed.without(:absent).without(:constant(:nothing))
  if given.things.is_empty() {
    return Origin.of(:entropy("the operating system, as there's no seed"))
  }

  origin = @origin_of(given)
  if given.things.size == seed.things.size { return origin }
  origin.plus(Origin.of(:entropy("the operating system when the seed is None")))
}

fn Tracer.seed(edit self, at: Site, stream: Stream, seed: Value) {
  @record(at, :seeding(seed.constant()), stream, :seed(stream, @seed_origin(seed)))
}

fn Tracer.draw(edit self, at: Site, stream: Stream, arguments: Arguments) -> Value {
  @record(at, :draw, stream, :draw(stream, at))
  Value.marked(:draw(at)).influenced_by(@origin_of_all(arguments))
}

// NumPy wraps a generator that it's given in place of a seed, so that both share one stream.
fn Tracer.make_generator(edit self, at: Site, library: Library, seed: Value) -> Value {
  wrapped = Value { things: @generators_in(seed).map(id => Thing.object(id)), origin: seed.origin }
  number = Value { ..seed, things: seed.things.filter(thing => not wrapped.things.has(thing)) }
  options = [wrapped, number].filter(option => not option.things.is_empty())
  chooser = if options.size > 1 { seed.origin } else { Origin {} }
  @either(at, chooser, options, (tracer, option) => {
    if option == wrapped { wrapped } else { tracer.new_generator(at, library, number) }
  })
}

fn Tracer.new_generator(edit self, at: Site, library: Library, seed: Value) -> Value {
  id = @create(at, :generator(library))
  if seed.things.all(thing => thing is :absent | :constant(:nothing)) {
    @record(at, :left_unseeded, :own(id), :seed(:own(id), @seed_origin(seed)))
  } else {
    @seed(at, :own(id), seed)
  }

  Value.object(id)
}

fn Tracer.call_generator(edit self, at: Site, id: Id, name: Str, arguments: Arguments) -> Value {
  match name {
    "seed" | "manual_seed" => {
      @seed(at, :own(id), arguments.seed())
      Value.object(id)
    }
    else => @draw(at, :own(id), arguments)
  }
}
