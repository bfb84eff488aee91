// Tasks that run in threads and in worker processes.
part of tracer

fn Tracer.call_as(
  edit self,
  at: Site,
  caller: Caller,
  function: Value,
  arguments: Arguments,
) -> Value {
  if caller is :processes | :threads {
    @interfere_with_shared(at, "the state that a worker starts with")
  }

  outer = replace(edit @is_in_thread, @is_in_thread or caller is :threads)
  var result = Value {}
  end = @follow(@state, tracer => result = tracer.call(at, function, arguments))
  @is_in_thread = outer
  @resume(end)
  result
}

// One call in a worker, which may not have finished when the code after it runs.
fn Tracer.call_in_worker(
  edit self,
  at: Site,
  caller: Caller,
  function: Value,
  arguments: Arguments,
) -> Value {
  site = @below(at, :role("worker"))
  saved = @save_shared(site, caller)

  result = @either(site, Origin {}, [true, false], (tracer, has_run) => {
    if has_run { tracer.call_as(site, caller, function, arguments) } else { Value {} }
  })

  @restore_shared(site, caller, saved)
  result
}

// The arguments of `Process(target=f, args=…, kwargs=…)` or `pool.apply_async(f, args, kwds)`.
fn Tracer.packed_arguments(
  edit self,
  at: Site,
  arguments: Arguments,
  position: Size?,
) -> Arguments {
  var unpacked = Arguments {}
  @spread(at, arguments.get(position, ["args"]).without(:absent), edit unpacked)
  @spread_keyed(
    at,
    arguments.get(position.map(first => first + 1), ["kwargs", "kwds"]),
    edit unpacked,
  )
  unpacked
}

// Returns none if this isn't a pool's way to call a function.
fn Tracer.call_pool(edit self, at: Site, pool: Origin, name: Str, arguments: Arguments) -> Value? {
  [function, ..] = arguments.positional else return none
  if @callables_in(function).things.is_empty() { return none }
  is_processes = pool.marks.any(
    mark => mark is :unknown(code) and code.contains("Pool") and not code.contains("Thread")
  )
  caller: Caller = if is_processes { :processes } else { :threads }
  rest = arguments.positional[1..]
  match name {
    "map" | "imap" | "imap_unordered" | "map_async" if not rest.is_empty() =>
      @map_items(at, caller, function, rest)
    "starmap" | "starmap_async" =>
      @map_items(at, caller, function, rest.first_items(1), is_spread: true)
    "submit" | "apply_async" => {
      given = if name == "submit" {
        Arguments { ..arguments, positional: rest }
      } else {
        @packed_arguments(at, arguments, 1)
      }

      @give_away(at, @call_in_worker(at, caller, function, given))
      @unknown(@trace.places[at].text)
    }
    else => none
  }
}

// A stream's state at one step, which a later step can go back to.
data Saved { stream: Stream, peek: Site, step: Size }

fn Tracer.save(edit self, at: Site, stream: Stream) -> Saved {
  peek = @below(at, :state_of(stream))
  @record(peek, :peek, stream, :draw(stream, peek))
  Saved { stream, peek, step: @state.tip }
}

fn Tracer.restore(edit self, at: Site, saved: Saved) {
  @record(at, :restore(saved.step), saved.stream, :seed(saved.stream, Origin.of(:draw(saved.peek))))
}

fn Tracer.save_shared(edit self, at: Site, caller: Caller) -> List<Saved> {
  if caller is :library | :builtin { return [] }
  Library.all.map(library => @save(at, :shared(library)))
}

// Processes leave the script's shared generators as they were, and threads those that they don't
// use.
fn Tracer.restore_shared(edit self, at: Site, caller: Caller, saved: [Saved]) {
  for state in saved {
    first = @trace.actions.partition_point(action => action.step <= state.step)
    is_used = @trace.actions[first..].any(
      action => action.stream == state.stream and action.deed is :draw | :seeding(_)
    )
    if caller is :processes or not is_used { @restore(at, state) }
  }
}
