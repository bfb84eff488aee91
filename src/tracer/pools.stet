// The libraries' ways to start tasks.
part of tracer

// Returns none if the name isn't one of those that make a pool or set one up.
fn Tracer.call_pool_maker(edit self, at: Site, name: Str, arguments: Arguments) -> Value? {
  match name {
    "joblib.Parallel" => @make_pool(at, Pool { caller: @joblib_caller(arguments) }, arguments)
    "asyncio.TaskGroup" => @make_pool(at, Pool { caller: :threads, is_executor: true }, arguments)
    "joblib.parallel_backend" | "joblib.parallel_config" => {
      @joblib_jobs.add(arguments.get(1, ["n_jobs"]))
      if name.ends_with("backend") { @joblib_jobs.add(integer_value(-1)) }
      @joblib_backend.add(backend_settings(arguments, 0))
      none
    }
    else => @make_pool(at, try catalog.pool(name), arguments)
  }
}

fn Tracer.make_pool(edit self, at: Site, pool: Pool, arguments: Arguments) -> Value {
  // An initializer runs once in each process.
  caller: Caller = if pool.caller.is_process { :process } else { :library }
  origin = @call_unknown(at, arguments, caller: caller).origin
  Value.of(:object(@create(at, :pool(pool))), origin)
}

// For a pool that a library made, there's only the code that made it to go by.
fn guess_pool(owner: Origin) -> Pool {
  for mark in owner.marks {
    if mark is :unknown(code) and code.contains("Pool") and not code.contains("Thread") {
      return Pool { caller: :processes, is_executor: code.contains("Executor") }
    }
  }

  Pool { caller: :threads, is_executor: true }
}

fn backend_settings(arguments: Arguments, position: Size) -> Value {
  preferences = [arguments.get(none, ["prefer"]), arguments.get(none, ["require"])]
  arguments.get(position, ["backend"]).plus(either_of(preferences))
}

// A setting that can't be read may ask for threads.
fn Tracer.joblib_caller(self, arguments: Arguments) -> Caller {
  var jobs = arguments.get(0, ["n_jobs"]).or_none()
  if jobs.may_be_none() { jobs.add(@joblib_jobs) }
  if jobs.things.all(thing => thing is :absent | :constant(:nothing | :integer(1))) {
    return :in_turn
  }

  is_processes = backend_settings(arguments, 1)
    .plus(@joblib_backend).things
    .all(
      thing => thing is :absent
        | :constant(:nothing | :text("loky" | "multiprocessing" | "processes"))
    )

  if is_processes { :processes } else { :threads }
}

// joblib's tasks are followed where they're delayed, which is before it's known who runs them.
fn Tracer.call_parallel(edit self, at: Site, pool: Pool, arguments: Arguments) -> Value {
  drained = @drain(at, arguments)
  for holder in drained.get(0).objects() {
    for task in @entries(holder).objects().filter(id => @kind(id) is :task) {
      edit caller = @hindsight.callers.get_or_insert(@launches[task.site].call, pool.caller)
      if pool.caller is :threads or caller is :in_turn { caller = pool.caller }
      @wait_for_sites(Set.of([task.site]))
    }
  }

  @call_unknown(at, drained)
}

// The arguments of `Process(target=f, args=…, kwargs=…)` or `pool.apply_async(f, args, kwds)`.
fn Tracer.packed_arguments(
  edit self,
  at: Site,
  arguments: Arguments,
  position: Size?,
) -> Arguments {
  var unpacked = Arguments {}
  @spread(at, arguments.get(position, ["args"]).without(:absent), edit unpacked)
  @spread_keyed(
    at,
    arguments.get(position.map(first => first + 1), ["kwargs", "kwds"]),
    edit unpacked,
  )
  unpacked
}

fn Tracer.call_pool_member(
  edit self,
  at: Site,
  id: Id,
  pool: Pool,
  name: Str,
  arguments: Arguments,
) -> Value {
  if @call_pool(at, pool, id.site, name, arguments) is some(result) { return result }
  if @call_async(at, name, arguments, group: id.site) is some(result) { return result }
  is_patient = arguments.get(0, ["wait"]).things is [:absent] | [:constant(:truth(true))]
  if name is "join" | "shutdown" and is_patient { @wait_for_pool(id) }
  @as_job(at, name, arguments, @call_unknown(at, arguments, caller: pool.caller))
}

// Returns none if this isn't a pool's way to call a function. `made` is the pool's site, if it's
// known.
fn Tracer.call_pool(
  edit self,
  at: Site,
  pool: Pool,
  made: Site?,
  name: Str,
  arguments: Arguments,
) -> Value? {
  [function, ..] = arguments.positional else return none
  is_map = name is "map" | "imap" | "imap_unordered" | "map_async" | "starmap" | "starmap_async"

  // An unknown object's `apply` is likelier to be a table's.
  is_single = name is "submit" | "apply_async" or (name == "apply" and made is not none)
  if not (is_map or is_single) or not @is_task(pool, function, arguments) { return none }

  rest = arguments.after_first()
  match name {
    _ if is_map and not rest.unnamed().is_empty() => {
      is_spread = name.starts_with("star")
      columns = if is_spread { Arguments { positional: rest.unnamed()[..1] } } else { rest }
      results = @map_items(at, pool.caller, function, columns, is_spread, made)
      if @may_be_one_chunk(pool, columns.unnamed(), arguments) {
        @send_once(at, either_of(columns.unnamed()).plus(function))
      }

      @start_map(at, results, is_lazy: pool.is_executor or name is not "map" | "starmap")
      if name == "imap_unordered" {
        for id in results.objects() { @loosen(id, Origin.of(:race(at))) }
      }

      results
    }
    "submit" => @call_in_worker(at, pool.caller, made, function, rest)
    "apply_async" =>
      @call_in_worker(at, pool.caller, made, function, @packed_arguments(at, arguments, 1))
    "apply" => {
      task = @call_in_worker(at, pool.caller, made, function, @packed_arguments(at, arguments, 1))
      @call_task(at, task.objects()[0], "get", Arguments {})
    }
    else => none
  }
}

// A library's function is only worth following if it's given a generator or a coroutine.
fn Tracer.is_task(self, pool: Pool, function: Value, arguments: Arguments) -> Bool {
  is_callable_object = function.objects()
    .any(id => @kind(id) is :class(_) or @special(id, "__call__").things != [:absent])
  not @callables_in(function).things.is_empty()
    or (pool.caller is :threads and is_callable_object)
    or not @generators_under(arguments).is_empty()
    or @has_awaitable(arguments, kind => kind is :coroutine(_))
}

// Whether a map's tasks may all go to a process together.
fn Tracer.may_be_one_chunk(self, pool: Pool, columns: [Value], arguments: Arguments) -> Bool {
  given = arguments.get(if pool.is_executor { none } else { some(2) }, ["chunksize"]).or_none()
  chunk = match given.constant() {
    some(:nothing) => 1
    some(:integer(size)) => size
    else => return true
  }

  sizes = columns.filter_map(column => if @size_of(column).constant() is some(:integer(size)) {
    some(size)
  } else {
    none
  })

  if sizes.min() is some(size) { size <= chunk } else { chunk > 1 }
}

// The tasks of one chunk share a copy of each generator, and so draw different numbers from it.
// Where each has a generator of its own in the source, those are still copied one by one.
fn Tracer.send_once(edit self, at: Site, source: Value) {
  calls = @below(at, :role("calls"))
  sent = @below(calls, :role("sent"))
  dealt = @dealt(source)
  for site, edit copying in @trace.copyings {
    if @parents[site] != sent { continue }
    copying.choice.add(Origin.of(:turn(calls)))
    if not copying.reads.all((original, _) => original is :own(id) and dealt.has(id)) {
      copying.may_diverge = true
    }
  }
}

// Whether this is `start` or `join` on an instance of one of the script's subclasses of Thread.
fn Tracer.is_thread_method(self, id: Id, name: Str) -> Bool {
  name is "start" | "join" and @is_of_library(id, class => class == "threading.Thread")
}

fn Tracer.call_thread(
  edit self,
  at: Site,
  thread: Id,
  pick: Origin,
  name: Str,
  arguments: Arguments,
) -> Value {
  if name == "start" {
    run = @special(thread, "run").without(:absent).influenced_by(pick.turns())
    if not run.things.is_empty() {
      @write(thread, :task, @call_in_worker(at, :threads, none, run, Arguments {}))
    }
  } else if not thread.is_older and @read(thread, :task).objects() is [task] {
    _ = @call_task(at, task, name, arguments)
  }

  Value.nothing()
}
