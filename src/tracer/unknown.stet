// Calls whose code can't be read. They're taken to draw from a generator that they're given, and to
// leave all else as it is.
part of tracer

const seed_keywords: [Str] = ["random_state", "seed", "random_seed", "rng", "generator"]

// A library that's called with no generator or seed draws from `default`, if it draws at all.
fn Tracer.draw_for_library(edit self, at: Site, arguments: Arguments, default: Stream?) -> Origin {
  var sources = Value {}
  for value in arguments.all() {
    sources.add(Value { things: value.things.filter(thing => @as_stream(thing) is not none) })
  }

  keyword = seed_keywords.first_where(name => arguments.named.has(name))
  if keyword is some(name) { sources.add(arguments.named[name]) }
  left_out = left_out_seeds(arguments)
  sources.add(left_out)
  if sources.things.is_empty() { sources = Value.nothing() }

  // By scikit-learn's convention, random_state=None means NumPy's shared generator.
  fallback = if keyword == "random_state" { default else Stream.shared(:numpy) } else { default }
  var number = Value {
    ..sources,
    things: sources.things.filter(
      thing => @as_stream(thing) is none and thing is not :absent | :constant(:nothing)
    ),
  }

  // The script's own None may mean "go on as you were", but a setting's means that there's no seed.
  if not left_out.things.is_empty() { number.add(Value.nothing()) }

  var streams = sources.things.filter_map(thing => @as_stream(thing))
  if (sources.may_be_none() or sources.may_be_absent()) and fallback is some(stream) {
    streams.push_unique(stream)
  }

  if not number.things.is_empty() {
    made = @create(at, :generator("a library"))
    @seed(at, :own(made), number)
    streams.push(:own(made))
  }

  if not streams.is_empty() { @arrays[at] = default == Stream.shared(:torch) }
  for stream in streams { @record(at, :draw, stream, :draw(stream, at)) }
  if streams.is_empty() { Origin {} } else { Origin.of(:draw(at)) }
}

// The seeds among a library's arguments that the user may not have given.
fn left_out_seeds(arguments: Arguments) -> Value {
  seeds = seed_keywords.filter_map(name => copy arguments.named.get(name))
  is_all_named = arguments.more_named.things.is_empty()
  either_of(
    seeds.filter(seed => seed.may_be_left_out() or (is_all_named and seed.may_be_withheld()))
  )
}

// A library's random module can be passed in place of a generator.
fn Tracer.as_stream(self, thing: Thing) -> Stream? {
  match thing {
    :object(id) if @kind(id) is :generator(_) => @stream_of(id)
    :library("random") => :shared(:python)
    :library("numpy.random") => :shared(:numpy)
    :library("torch.random") => :shared(:torch)
    else => none
  }
}

fn Tracer.call_unknown(
  edit self,
  at: Site,
  given: Arguments,
  default: Stream? = none,
  caller: Caller = :library,
) -> Value {
  arguments = @drain(at, given)
  if caller.is_worker and @may_have_function(arguments) { @hindsight.has_workers = true }
  @library_loops.extend(@open_loops())
  drawn = @draw_for_library(at, arguments, default)
  for value in arguments.all() { @give_away(at, value) }
  @give_away(at, @call_back_all(at, arguments, caller))

  // A library may wrap a coroutine in one of its own, which runs it wherever that's awaited.
  wrapped = Value.objects_of(arguments.positional.flat_map(value => @coroutines_in(value)))
  @unknown(@trace.places[at].text).influenced_by(drawn).plus(wrapped)
}

// Notes what a library now has hold of, and so may hand back as an unknown value.
fn Tracer.give_away(edit self, at: Site, value: Value) {
  for id in @collections_in(value) { @may_fill(at, id) }
  var pending = value.objects(), seen = Set<Id>()
  while pending.pop() is some(id) {
    if not seen.add(id) { continue }
    if @kind(id) is :instance and not @classes_of(id).is_empty() {
      @write(@held, :position(id.site), Value.object(id), is_certain: false)
      @advance(Step { event: :pass })
      @given_at.get_or_insert(id.site, []).push(@state.tip)
    }

    match @kind(id) {
      :generator(_) => @given_away.add(id.site)
      :collection(_) | :iterator | :instance => pending.append(@entries(id).objects())
      else => {}
    }
  }
}

fn Tracer.call_unknown_member(
  edit self,
  at: Site,
  owner: Origin,
  name: Str,
  arguments: Arguments,
) -> Value {
  if @call_pool(at, guess_pool(owner), none, name, arguments) is some(result) { return result }
  if @call_async(at, name, arguments) is some(result) { return result }
  if catalog.pool(name) is some(pool) { return @make_pool(at, pool, arguments) }

  // A Manager and a context have multiprocessing's own queues and events.
  if @make_channel(at, "multiprocessing.{name}", arguments) is some(channel) { return channel }
  if catalog.tells_time(name) { return @read_outside(at, catalog.clock, arguments) }
  if name is "seed" | "manual_seed" | "setstate" | "set_state" {
    @trace.picks.get_or_insert(at, Origin {}).add(owner)
    @seed_untraced(at, arguments.seed())
    return @unknown(@trace.places[at].text)
  }

  result = @call_unknown(at, arguments, catalog.stream_of_method(name), catalog.caller(name))
  @as_job(at, name, arguments, result)
}

// An unknown value may be any generator that was given away, so seeding it may spoil each of them.
fn Tracer.seed_untraced(edit self, at: Site, seed: Value) {
  @seed(at, :untraced, seed)
  for site in copy @given_away {
    for id in @live_ids(site) {
      @interfere(at, :own(id), "the seeding of an unknown object", is_certain: false)
    }
  }
}

// Code that can't be read seeds a stream, with who knows what.
fn Tracer.interfere(edit self, at: Site, stream: Stream, why: Str, is_certain: Bool = true) {
  before = @state.tip
  @record(at, :interference, stream, :seed(stream, Origin.of(:unknown(why))))
  if not is_certain { @state.tip = @join_tips(before, @state.tip) }
}

fn Tracer.interfere_with_shared(edit self, at: Site, why: Str) {
  for library in Library.all { @interfere(at, :shared(library), why) }
}
