// Seedings and draws.
part of tracer

fn Arguments.seed(self) -> Value {
  @get(0, ["seed", "a", "x", "entropy", "key", "bit_generator"])
}

fn Tracer.record(edit self, at: Site, deed: Deed, stream: Stream, take event: Event) {
  @advance(Step { event })
  @trace.actions.push(Action { deed, stream, site: at, step: @state.tip })
}

fn Tracer.streams_of(self, value: Value) -> List<Stream> {
  value.objects().filter(id => @kind(id) is :generator(_)).map(id => Stream.own(id))
}

// Every library takes None to mean a seed from the operating system.
fn Tracer.seed_origin(self, seed: Value) -> Origin {
  given = seed.without(:absent).without(:constant(:nothing))
  if given.things.is_empty() {
    return Origin.of(:entropy("the operating system, as there's no seed"))
  }

  origin = @origin_of(given)
  if given.things.size == seed.things.size { return origin }
  origin.plus(Origin.of(:entropy("the operating system when the seed is None")))
}

fn Tracer.seed(edit self, at: Site, streams: [Stream], seed: Value) {
  origin = @seed_origin(seed)
  for stream in streams {
    @record(at, :seeding(seed.constant()), stream, :seed(stream, origin))
  }
}

fn Tracer.draw(edit self, at: Site, streams: [Stream], arguments: Arguments) -> Value {
  for stream in streams { @record(at, :draw, stream, :draw(stream, at)) }
  Value.marked(:draw(at)).influenced_by(@origin_of_all(arguments))
}

fn Tracer.make_generator(edit self, at: Site, library: Library, seed: Value) -> Value {
  // NumPy wraps a generator that it's given in place of a seed, so both share one stream.
  if not @streams_of(seed).is_empty() { return seed }

  id = @create(at, :generator(library))
  @trace.libraries[id.site] = library
  if seed.things.all(thing => thing is :absent | :constant(:nothing)) {
    @record(at, :left_unseeded, :own(id), :seed(:own(id), @seed_origin(seed)))
  } else {
    @seed(at, [:own(id)], seed)
  }

  Value.object(id)
}

fn Tracer.call_generator(
  edit self,
  at: Site,
  generators: Value,
  name: Str,
  arguments: Arguments,
) -> Value {
  streams = @streams_of(generators)
  match name {
    "seed" | "manual_seed" => {
      @seed(at, streams, arguments.seed())
      generators
    }
    else => @draw(at, streams, arguments)
  }
}
