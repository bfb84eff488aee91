// Calls of async functions. Each runs where it's awaited, or as a thread's task if it's handed to
// asyncio.
part of tracer

fn Tracer.coroutines_in(self, value: Value) -> List<Id> {
  value.objects().filter(id => @kind(id) is :coroutine(_))
}

fn Tracer.is_in_coroutine(self) -> Bool {
  @callees.any(callee => @code(callee.code).kind is :coroutine)
}

fn Tracer.make_coroutine(
  edit self,
  context: Site,
  function: Value,
  code: CodeId,
  bindings: Bindings,
) -> Value {
  id = @put_off(context, :coroutine(code), bindings)
  @write(id, :wrapped, function)
  _ = @coroutines.get_or_insert(id.site, false)
  coroutine = Value.object(id)
  if not @hindsight.dropped.has(id.site) { return coroutine }

  // A library may have got hold of it, so it may run all the same.
  if @hindsight.starts_unknown or (@hindsight.has_workers and @is_in_coroutine()) {
    _ = @start_coroutine(context, coroutine, none)
  } else {
    _ = @either(context, Origin {}, [true, false], (tracer, is_run) => {
      if is_run { tracer.await(context, coroutine) } else { Value {} }
    })
  }

  coroutine
}

fn Tracer.note_dropped(edit self) {
  for site, has_run in @coroutines {
    if not has_run { @hindsight.dropped.add(site) }
  }
}

// Runs one of some coroutines, which are all from one site.
fn Tracer.run_coroutine(edit self, at: Site, coroutines: Value) -> Value {
  id = coroutines.objects()[0]
  :coroutine(code) = @kind(id) else panic("only a coroutine is run")
  @coroutines[id.site] = true

  // It's a plain call from where it was made, unless what it makes belongs to a task.
  is_handed_over = @tasks.last() is some(task) and not @is_made_in(id, task.id)
  context = if is_handed_over { @below(at, :body(code)) } else { @parents[id.site] }
  is_one = coroutines.things.size == 1 and not id.is_older
  bindings = @bindings_in(if is_one { Value.object(id) } else { coroutines })
  since = @tick()
  result = @start(context, Callee { site: @read(id, :wrapped).objects()[0].site, code }, bindings)
  _ = @state.heap.sweep(since, result, @tick())
  result
}

fn Tracer.await(edit self, at: Site, value: Value) -> Value {
  if @hindsight.has_workers { @note_wait(at, value, "result", Arguments {}) }
  groups = value.things.group_by(thing => {
    if thing is :object(id) and @kind(id) is :coroutine(_) { thing.target() } else { Thing.plain }
  })

  @either(at, value.origin, groups.values(), (tracer, things) => {
    part = Value { ..value, things }
    if tracer.coroutines_in(part).is_empty() {
      tracer.await_other(at, part)
    } else {
      tracer.run_coroutine(at, part)
    }
  })
}

fn Tracer.await_other(edit self, at: Site, value: Value) -> Value {
  if @tasks.last() is some(task) { @launches[task.id.site].may_pause = true }
  _ = @imply(at, value, "__await__")
  @wait_for(@sure_tasks(value))
  @result_of(at, value)
}

// The function that an event loop's task is taken to call, with its coroutine.
const task_body = "asyncio.<task>"

fn Tracer.start_coroutine(edit self, at: Site, coroutine: Value, group: Site?) -> Id {
  body = Value.of(:library(task_body))
  @call_in_worker(at, :threads, group, body, Arguments { positional: [coroutine] }).objects()[0]
}

// Starts a task for each coroutine that's given, and returns those with the tasks that are surely
// given.
fn Tracer.start_coroutines(edit self, at: Site, arguments: Arguments, group: Site?) -> List<Id> {
  if either_of(arguments.all()).things.has(:unknown) { @hindsight.starts_unknown = true }
  var tasks = List<Id>()
  for position, given in arguments.as_given() {
    site = @below(at, :role("task {position}"))
    tasks.append(@sure_tasks(given.value))
    if not given.is_spread {
      if not @coroutines_in(given.value).is_empty() {
        tasks.push(@start_coroutine(site, given.value, group))
      }
    } else if not @coroutines_in(arguments.more).is_empty() {
      // What isn't a list has been read already.
      is_list = @collections_in(given.value).size == given.value.things.size
      list = if is_list {
        given.value
      } else {
        @collection_of(
          @below(site, :role("read")),
          :collection(:sequence),
          arguments.more,
          Value.of(:plain),
        )
      }

      @give_away(
        at,
        @map_items(
          site,
          :threads,
          Value.of(:library(task_body)),
          Arguments { positional: [list] },
          pool: group,
        ),
      )
      tasks.append(all_from(Set.of(@started_by(site).map(task => task.site))))
    }
  }

  tasks
}

fn Tracer.has_awaitable(self, arguments: Arguments, test: fn(Kind) -> Bool) -> Bool {
  if @coroutines.is_empty() and @launches.is_empty() { return false }
  given = either_of(arguments.all())
  items = either_of(@collections_in(given).map(id => @entries(id)))
  given.plus(items).objects().any(id => test(@kind(id)))
}

// Returns none if the name isn't that of one of asyncio's functions, or of a method or another
// library's function that's named like one and is given something to await. `group` is a
// TaskGroup's site.
fn Tracer.call_async(
  edit self,
  at: Site,
  name: Str,
  arguments: Arguments,
  group: Site? = none,
) -> Value? {
  function = catalog.last_name(name)
  is_asyncio = name.starts_with("asyncio.")
  if not is_asyncio and not @has_awaitable(arguments, kind => kind is :coroutine(_) | :task) {
    return none
  }

  first = arguments.get(0, ["coro", "main", "future", "fut", "fs"]).without(:absent)
  unknown = @unknown(@trace.places[at].text)
  match function {
    "<task>" => {
      task = @tasks.last() else panic("it's only called in a task")
      @launches[task.id.site].is_async = true
      @await(at, first)
    }
    "gather" => @new_job(at, @start_coroutines(at, arguments, group), unknown.origin)
    "create_task" | "ensure_future" | "run_coroutine_threadsafe" =>
      @new_job(at, @start_coroutines(at, Arguments { positional: [first] }, group), unknown.origin)
    "wait" | "as_completed" if is_asyncio => {
      var listed = Arguments {}
      @spread(at, first, edit listed)
      tasks = @start_coroutines(at, listed, group)
      if not may_end_early(arguments) and function == "wait" {
        return @new_job(at, tasks, unknown.origin)
      }

      if function == "wait" { return unknown.influenced_by(Origin.of(:race(at))) }
      @as_completed(at, unknown, @task_sites(@new_job(at, tasks, unknown.origin).objects()))
    }
    "wait_for" | "shield" if is_asyncio and not first.things.is_empty() => {
      if may_end_early(arguments) { @gamble(at, Origin.of(:race(at))) }
      first
    }
    "timeout" | "timeout_at" if is_asyncio => {
      @gamble(at, Origin.of(:race(at)))
      unknown
    }
    "run" | "run_until_complete"
        if (is_asyncio or function != "run") and not first.things.is_empty() => {
      before = @unfinished()
      result = @await(at, first)
      if is_asyncio { @close_loop(before) }
      @ordered(at, @call_unknown(at, Arguments { positional: [result] }), @order_of(result))
    }
    else => none
  }
}

// asyncio.run cancels the tasks that are left when it ends.
fn Tracer.close_loop(edit self, before: [Id]) {
  left = @unfinished().filter(task => @launches[task.site].is_async and not before.has(task))
  @cancel(left.filter(task => @launches[task.site].may_pause))
  @wait_for(left)
}
