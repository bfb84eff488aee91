// Functions of the user's that a library calls.
part of tracer

// Who makes the calls. A worker process has its own copies of the shared generators.
type Caller = library | builtin | threads | processes

fn Tracer.callables_in(self, value: Value) -> Value {
  things = value.things.filter(thing => match thing {
    :object(id) => @kind(id) is :function(_) | :wrapper(:partial)
    :method(_, _) => true
    :member(id, _) => @kind(id) is :generator(_)
    :library(name) => catalog.role(name) is :draws(_) | :seeds(_) | :makes_generator
    else => false
  })

  Value { things, origin: value.origin }
}

// Calls a function any number of times, and returns all that it may return.
fn Tracer.call_back(
  edit self,
  at: Site,
  caller: Caller,
  function: Value,
  arguments: fn(edit Tracer) -> Arguments fails Ended,
) -> Value {
  site = @below(at, :role("calls"))
  results = @new_collection(site, :sequence)
  saved = @save_shared(site, caller)

  exits = @repeat(site, Origin {}, tracer => {
    given = arguments(edit tracer)
    tracer.finish(tracer.state)
    tracer.add_items(results, tracer.call_as(site, caller, function, given))
  })

  // Nothing says that an unknown library calls it more than once, or that such calls are trials.
  if caller is :library { _ = @trace.repeating.swap_remove(site) }
  @resume(exits.finished)
  @restore_shared(site, caller, saved)
  @entries(results)
}

fn Tracer.call_as(
  edit self,
  at: Site,
  caller: Caller,
  function: Value,
  arguments: Arguments,
) -> Value {
  if caller is :processes | :threads {
    @interfere_with_shared(at, "the state that a worker starts with")
  }

  outer = replace(edit @is_in_thread, @is_in_thread or caller is :threads)
  var result = Value {}
  end = @follow(@state, tracer => result = tracer.call(at, function, arguments))
  @is_in_thread = outer
  @resume(end)
  result
}

// The user's functions among a call's arguments get whatever the library gives them.
fn Tracer.call_back_all(edit self, at: Site, arguments: Arguments) -> Value {
  functions = @callables_in(either_of(arguments.all()))
  if functions.things.is_empty() { return Value {} }
  @call_back(at, :library, Value { things: functions.things }, _ => Arguments {})
}

// Calls a function on the items of some collections, as map does.
fn Tracer.map_items(
  edit self,
  at: Site,
  caller: Caller,
  function: Value,
  columns: [Value],
  is_spread: Bool = false,
) -> Value {
  turn = Origin.of(:turn(@below(at, :role("calls"))))
  results = @call_back(at, caller, function, tracer => {
    var arguments = Arguments {}
    for column in columns {
      item =
        tracer.or_unknown(tracer.items(at, column), "an item that isn't there").influenced_by(turn)
      if is_spread { tracer.spread(at, item, edit arguments) } else { arguments.push(item) }
    }

    arguments
  })

  @collection_of(
    at,
    :collection(:sequence),
    results,
    Value.of(:plain, @size_of(either_of(columns)).origin),
  )
}

// One call in a worker, which may not have finished when the code after it runs.
fn Tracer.call_in_worker(
  edit self,
  at: Site,
  caller: Caller,
  function: Value,
  arguments: Arguments,
) -> Value {
  site = @below(at, :role("worker"))
  saved = @save_shared(site, caller)

  result = @either(site, Origin {}, [true, false], (tracer, has_run) => {
    if has_run { tracer.call_as(site, caller, function, arguments) } else { Value {} }
  })

  @restore_shared(site, caller, saved)
  result
}

// The arguments of `Process(target=f, args=…, kwargs=…)` or `pool.apply_async(f, args, kwds)`.
fn Tracer.packed_arguments(
  edit self,
  at: Site,
  arguments: Arguments,
  position: Size?,
) -> Arguments {
  var unpacked = Arguments {}
  @spread(at, arguments.get(position, ["args"]).without(:absent), edit unpacked)
  @spread_keyed(
    at,
    arguments.get(position.map(first => first + 1), ["kwargs", "kwds"]),
    edit unpacked,
  )
  unpacked
}

// Returns none if this isn't a pool's way to call a function.
fn Tracer.call_pool(edit self, at: Site, pool: Origin, name: Str, arguments: Arguments) -> Value? {
  [function, ..] = arguments.positional else return none
  if @callables_in(function).things.is_empty() { return none }
  is_processes = pool.marks.any(
    mark => mark is :unknown(code) and code.contains("Pool") and not code.contains("Thread")
  )
  caller: Caller = if is_processes { :processes } else { :threads }
  rest = arguments.positional[1..]
  match name {
    "map" | "imap" | "imap_unordered" | "map_async" if not rest.is_empty() =>
      @map_items(at, caller, function, rest)
    "starmap" | "starmap_async" =>
      @map_items(at, caller, function, rest.first_items(1), is_spread: true)
    "submit" | "apply_async" => {
      given = if name == "submit" {
        Arguments { ..arguments, positional: rest }
      } else {
        @packed_arguments(at, arguments, 1)
      }

      @give_away(at, @call_in_worker(at, caller, function, given))
      @unknown(@trace.places[at].text)
    }
    else => none
  }
}

// Returns none if the name isn't one of the functions that are known to call another.
fn Tracer.call_higher_order(edit self, at: Site, name: Str, arguments: Arguments) -> Value? {
  first = arguments.get(0).without(:absent)
  rest = arguments.positional.last_items(max(arguments.positional.size - 1, 0))
  match name.trim_prefix("builtins.") {
    "map" => @map_items(at, :builtin, first, rest)
    "filter" => {
      chosen = if @callables_in(first).things.is_empty() {
        Value {}
      } else {
        @map_items(at, :builtin, first, rest)
      }

      items = @items(at, either_of(rest)).influenced_by(@origin_of(chosen))
      @collection_of(at, :iterator, items, Value.of(:plain, items.origin))
    }
    "sorted" | "min" | "max" => {
      key = @callables_in(try arguments.named.get("key"))
      if key.things.is_empty() { return none }
      candidates = if rest.is_empty() { first } else { @tuple(at, arguments.positional) }
      order = @origin_of(@map_items(at, :builtin, key, [candidates]))
      @call_builtin(@below(at, :role("ordered")), name, arguments)
        .map(result => result.influenced_by(order))
    }
    "collections.defaultdict" => {
      id = @new_collection(at, :mapping)
      if not first.without(:constant(:nothing)).things.is_empty() {
        @add_items(id, @call_back(at, :library, first, _ => Arguments {}))
      }

      Value.object(id)
    }
    "functools.partial" | "joblib.delayed" => {
      bound = @wrap(at, if name == "joblib.delayed" { :delayed } else { :partial }, first)
      @set_field(bound, :position(0), @rest(at, arguments, 1))
      named = @new_collection(at, :mapping)
      @update_from(at, named, Arguments {
        named: arguments.named,
        more_named: arguments.more_named,
      })

      @set_field(bound, :position(1), Value.object(named))
      bound
    }
    "multiprocessing.Process" | "threading.Thread" => {
      caller: Caller = if name == "threading.Thread" { :threads } else { :processes }
      target = try arguments.named.get("target")
      _ = @call_in_worker(at, caller, target, @packed_arguments(at, arguments, none))
      @unknown(@trace.places[at].text)
    }
    else => none
  }
}

fn Tracer.call_partial(edit self, at: Site, partial: Value, arguments: Arguments) -> Value {
  var all = Arguments {}
  @spread(at, @field(partial, :position(0)), edit all)
  @spread_keyed(at, @field(partial, :position(1)), edit all)
  for value in arguments.positional { all.push(copy value) }
  for name, value in arguments.named { all.named[name] = value }
  all.more.add(arguments.more)
  all.more_named.add(arguments.more_named)

  // A loop may wrap a partial in one from the same site, whose function is then among these too.
  function = @field(partial, :wrapped)
  inner = Value {
    ..function,
    things: function.things.filter(thing => thing.target() != partial.things[0].target()),
  }

  if @kind(partial.objects()[0]) is :wrapper(:partial) {
    return @call(@below(at, :role("partial")), inner, all)
  }

  @give_away(at, @call_in_worker(at, :processes, inner, all))
  @unknown(@trace.places[at].text)
}

// A stream's state at one step, which a later step can go back to.
data Saved { stream: Stream, peek: Site, step: Size }

fn Tracer.save(edit self, at: Site, stream: Stream) -> Saved {
  peek = @below(at, :state_of(stream))
  @record(peek, :peek, stream, :draw(stream, peek))
  Saved { stream, peek, step: @state.tip }
}

fn Tracer.restore(edit self, at: Site, saved: Saved) {
  @record(at, :restore(saved.step), saved.stream, :seed(saved.stream, Origin.of(:draw(saved.peek))))
}

fn Tracer.save_shared(edit self, at: Site, caller: Caller) -> List<Saved> {
  if caller is :library | :builtin { return [] }
  Library.all.map(library => @save(at, :shared(library)))
}

// Processes leave the script's shared generators as they were, and threads those that they don't
// use.
fn Tracer.restore_shared(edit self, at: Site, caller: Caller, saved: [Saved]) {
  for state in saved {
    first = @trace.actions.partition_point(action => action.step <= state.step)
    is_used = @trace.actions[first..].any(
      action => action.stream == state.stream and action.deed is :draw | :seeding(_)
    )
    if caller is :processes or not is_used { @restore(at, state) }
  }
}
