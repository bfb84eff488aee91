// Functions of the user's that a library calls.
part of tracer

fn Tracer.callables_in(self, value: Value) -> Value {
  things = value.things.filter(thing => match thing {
    :object(id) => @kind(id) is :function(_) | :wrapper(:partial | :compiled | :dask)
    :method(_, _) => true
    :member(id, _) => @kind(id) is :generator(_)
    :library(name) => catalog.role(name) is :draws(_) | :seeds(_) | :makes_generator
    else => false
  })

  Value { things, origin: value.origin }
}

// Calls a function any number of times, or until it returns any sentinel, and returns a list of
// what it returns.
fn Tracer.call_back(
  edit self,
  at: Site,
  caller: Caller,
  function: Value,
  arguments: fn(edit Tracer) -> Arguments fails Ended,
  source: Value = Value {},
  pool: Site? = none,
  sentinel: Value = Value {},
) -> Id {
  site = @below(at, :role("calls"))
  results = @new_collection(site, :sequence)
  saved = @save_shared(site, caller)

  exits = @repeat(site, Origin {}, (copy source).plus(function), tracer => {
    given = arguments(edit tracer)
    tracer.end_loop_by(tracer.chance_of_size(source))
    tracer.finish(tracer.state)
    if not caller.is_worker {
      return tracer.add_item(results, tracer.call_or_stop(site, function, given, sentinel, results))
    }

    task = tracer.new_task(site, caller, pool)
    tracer.add_item(results, tracer.run_task(site, task, function, given))
    tracer.leave_running(task)
  })

  // Nothing says that calls which look for a sentinel are trials.
  if not sentinel.things.is_empty() { _ = @trace.repeating.swap_remove(site) }
  @resume(exits.finished)
  @restore_shared(site, caller, saved)
  results
}

// The user's functions among a call's arguments get whatever the library gives them.
fn Tracer.call_back_all(
  edit self,
  at: Site,
  arguments: Arguments,
  caller: Caller = :library,
) -> Value {
  all = either_of(arguments.all())
  for thing in all.things {
    :member(id, name) = thing else continue
    if @kind(id) is :collection(_) and catalog.ordering(name) is :fills { @may_fill(at, id) }
  }

  functions = @callables_in(all)
  if functions.things.is_empty() { return Value {} }

  // A subclass of Thread passes its `target` on by name.
  is_target = caller is :library
    and not @callables_in(arguments.named.get("target") else Value {}).things.is_empty()
  runner: Caller = if is_target { :threads } else { caller }
  given = Arguments.any(@unseen_arguments().more.plus(@channels_under(arguments)))
  if @has_disorder {
    // It's taken to call them for each item, as `apply` does.
    @go_through(@below(at, :role("calls")), @order_within(all).plus(arguments.owner))
  }

  results = @call_any_times(at, runner, Value { things: functions.things }, given)
  if runner is :threads { @share_with_threads(at, arguments) }
  results
}

// Nothing says that an unknown library calls a function more than once, or that such calls are
// trials.
fn Tracer.call_any_times(
  edit self,
  at: Site,
  caller: Caller,
  function: Value,
  arguments: Arguments,
) -> Value {
  results = @call_back(at, caller, function, _ => arguments)
  _ = @trace.repeating.swap_remove(@below(at, :role("calls")))
  @entries(results)
}

// The item that one of a map's calls gets.
fn Tracer.turn_item(edit self, at: Site, items: Value) -> Value {
  calls = @below(at, :role("calls"))
  @as_item(
    calls,
    @or_unknown(items, "an item that isn't there").influenced_by(Origin.of(:turn(calls))),
  )
}

// Calls a function on the items of some collections, as map does.
fn Tracer.map_items(
  edit self,
  at: Site,
  caller: Caller,
  function: Value,
  columns: Arguments,
  is_spread: Bool = false,
  pool: Site? = none,
  sentinel: Value = Value {},
) -> Value {
  source = either_of(columns.unnamed())
  results = @call_back(at, caller, function, tracer => {
    given = tracer.in_step(at, columns)
    for items in given.unnamed() {
      tracer.go_through(tracer.below(at, :role("calls")), tracer.order_of(source), items)
    }

    row = given.map_unnamed(items => tracer.turn_item(at, items))
    if not is_spread { return row }
    var arguments = Arguments {}
    tracer.spread(at, row.get(0).without(:absent), edit arguments)
    arguments
  }, source, pool, sentinel)

  size = Value.of(:plain, @total_size(columns).plus(@ending_of(Value.object(results))))
  @view_of(
    at,
    [Value.object(results)],
    @collection_of(at, :collection(:sequence), @entries(results), size),
  )
}

// Returns none if the name isn't one of the functions that are known to call another.
fn Tracer.call_higher_order(edit self, at: Site, name: Str, arguments: Arguments) -> Value? {
  first = arguments.get(0).without(:absent)
  rest = arguments.after_first()
  match name.trim_prefix("builtins.") {
    "map" => @lazy_map(at, first, rest)
    "filter" => {
      chosen = if @callables_in(first).things.is_empty() {
        Value {}
      } else {
        @lazy_map(at, first, rest)
      }

      items = @items_of_all(at, rest).influenced_by(@origin_of(chosen))
      size = items.origin.plus(@chance_of_size(either_of(rest.unnamed())))
      iterator = @collection_of(at, :iterator, items, Value.of(:plain, size))
      @deferring(@deferred_in([chosen] + rest.unnamed()), iterator)
    }
    "itertools.takewhile" | "itertools.dropwhile" | "itertools.filterfalse"
      if not first.may_be_none() => @select_by(at, first, rest)
    "iter" if arguments.positional.size == 2 and not @is_data(first) =>
      @call_until(at, first, arguments.get(1))
    _ if catalog.is_lazy(name) => @call_lazy_library(at, name, arguments)
    "sorted" | "min" | "max" => {
      key = @callables_in(try arguments.named.get("key"))
      if key.things.is_empty() { return none }
      is_one = rest.unnamed().is_empty() or name == "builtins.sorted"
      candidates = if is_one { first } else { @rest(at, arguments, 0) }
      order = @origin_of(@map_items(at, :builtin, key, Arguments { positional: [candidates] }))
      @call_builtin(@below(at, :role("ordered")), name, arguments)
        .map(result => result.influenced_by(order))
    }
    "collections.defaultdict" => {
      id = @new_collection(at, :mapping)
      if not first.without(:constant(:nothing)).things.is_empty() {
        @defaulting.add(id.site)
        @add_items(id, @call_any_times(at, :library, first, Arguments {}))
      }

      @update_from(at, id, rest)
      Value.object(id)
    }
    "fire.Fire" | "typer.run" => {
      main = @callables_in(first)
      if main.things.is_empty() { return none }
      @call(at, main, Arguments.any(Value.marked(:option(command_line_name))))
    }
    "functools.partial" | "joblib.delayed" => {
      bound = @wrap(at, if name == "joblib.delayed" { :delayed } else { :partial }, first)
      @set_field(bound, :position(0), @rest(at, arguments, 1))
      named = @new_collection(at, :mapping)
      @update_from(at, named, arguments.only_named())
      @set_field(bound, :position(1), Value.object(named))
      bound
    }
    "multiprocessing.Process" | "threading.Thread" => {
      target = try arguments.named.get("target")
      @call_in_worker(
        at,
        catalog.caller(name),
        none,
        target,
        @packed_arguments(at, arguments, none),
      )
    }
    else => none
  }
}

fn Tracer.call_partial(edit self, at: Site, partial: Value, arguments: Arguments) -> Value {
  var all = Arguments {}
  @spread(at, @field(partial, :position(0)), edit all)
  @spread_keyed(at, @field(partial, :position(1)), edit all)
  for value in arguments.positional { all.push(copy value) }
  for name, value in arguments.named { all.named[name] = value }
  all.more.add(arguments.more)
  all.more_count.add(arguments.more_count)
  all.more_order.add(arguments.more_order)
  all.sources.clear()
  all.more_named.add(arguments.more_named)
  all.more_names.add(arguments.more_names)

  // A loop may wrap a partial in one from the same site, whose function is then among these too.
  function = @field(partial, :wrapped)
  inner = Value {
    ..function,
    things: function.things.filter(thing => thing.target() != partial.things[0].target()),
  }

  if @kind(partial.objects()[0]) is :wrapper(:partial) {
    return @call(@below(at, :role("partial")), inner, all)
  }

  caller = @hindsight.callers.get(@below(at, :role("worker"))) else Caller.processes
  @call_in_worker(at, caller, none, inner, all)
}
