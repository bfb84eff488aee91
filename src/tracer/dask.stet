// A call of a function that dask has delayed is a thread's task from then until it's computed.
part of tracer

// Returns none if the name isn't one of dask's for delaying and computing.
fn Tracer.call_dask(edit self, at: Site, name: Str, arguments: Arguments) -> Value? {
  if name is "dask.compute" | "dask.base.compute" {
    @compute(arguments.as_given().map(given => given.value))
    return @call_unknown(at, arguments)
  }

  if not catalog.is_dask_delayed(name) { return none }
  first = arguments.get(0, ["obj"]).without(:absent)
  if first.things.is_empty() { return Value.of(:library(name)) }  // as in @delayed(pure=True)
  if first.objects().any(id => @kind(id) is :wrapper(:dask)) { return first }

  // Data can be delayed too, and so can a list of tasks.
  is_data = @is_data(first) or first.objects().any(id => match @kind(id) {
    :function(_) | :class(_) | :wrapper(_) => false
    else => @special(id, "__call__").things == [:absent]
  })

  if not is_data { return @wrap(at, :dask, first) }
  @new_job(at, @sure_tasks(first), @call_unknown(at, arguments).origin)
}

fn Tracer.call_delayed(edit self, at: Site, delayed: Value, arguments: Arguments) -> Value {
  given = arguments.as_given().map(argument => argument.value) + arguments.named.values()
  needs = given.flat_map(value => @sure_tasks(value))

  // The function gets the results of the tasks among its arguments.
  var results = Arguments {
    ..arguments,
    positional: arguments.positional.map(value => @result_of(at, value)),
    more: @result_of(at, arguments.more),
  }

  for _, edit value in results.named { value = @result_of(at, value) }
  task = @call_in_worker(at, :threads, none, @field(delayed, :wrapped), results)
  for id in task.objects() { @launches[id.site].needs = copy needs }
  task
}

// dask keeps no results, so a task that's computed twice runs twice. It's then never taken to have
// finished.
fn Tracer.compute(edit self, values: [Value]) {
  tasks = values.flat_map(value => @sure_tasks(value))
  computed = @with_needs(tasks).union(Set.of(either_of(values).objects()))
  for id in computed {
    if id.is_older or not @state.heap.has(id) { continue }
    if @state.heap.keys(id).has(:computed) {
      again = @with_needs(@sure_tasks(Value.object(id)))
      @hindsight.recomputed.extend(again.map(task => task.site))
    }

    @state.heap.write(id, :computed, Value.nothing(), is_certain: true, @tick())
  }

  @wait_for(tasks)
}
