// Tasks that run in threads and in worker processes.
part of tracer

// How the tasks from one site are started.
data Launch {
  call: Site,
  caller: Caller,
  pool: Site?,
  loop_site: Site?,                 // the innermost loop around it
  depth: Size,                      // how many guards it's under
  libraries: Set<Library> = Set(),  // the shared generators that they use
  // the tasks that have finished once one of these has. An older Id is all of its site's
  needs: List<Id> = [],
  is_async: Bool = false,   // an event loop runs them
  order: Order = Order {},  // of what they return
  may_pause: Bool = false,  // they await something other than the user's coroutines
}

// A task whose code is running, with what it has touched that it didn't make.
data OpenTask {
  id: Id,
  caller: Caller,
  began: Time,
  used: Map<Id, Bool> = Map(),  // generators, and whether it has changed each one's state
  written: Set<Cell> = Set(),
}

fn Tracer.new_task(edit self, at: Site, caller: Caller, pool: Site?) -> Id {
  @hindsight.has_workers = true
  @has_disorder = true
  task = @create(@below(at, :role("{caller.name} {pool else root}")), :task)
  _ = @launches.get_or_insert(task.site, Launch {
    call: at,
    caller,
    pool,
    loop_site: @loops.last()?.site,
    depth: @state.guards.size,
  })

  task
}

const worker_state = "the state that a worker starts with"

fn Tracer.run_task(edit self, at: Site, task: Id, function: Value, arguments: Arguments) -> Value {
  if not @launches[task.site].caller.is_process {
    return @enter_task(at, task, function, arguments)
  }

  var copier = Copier { at: @below(at, :role("sent")), kind: :sent }
  sent_function = @copy_value(function, edit copier)
  var sent = Arguments {
    positional: arguments.positional.map(value => @copy_value(value, edit copier)),
    more: @copy_value(arguments.more, edit copier),
    more_count: arguments.more_count,
    more_order: arguments.more_order,
    more_named: @copy_value(arguments.more_named, edit copier),
    more_names: arguments.more_names,
  }

  for name, value in arguments.named { sent.named[name] = @copy_value(value, edit copier) }
  @note_choices(copier, [function] + arguments.all())
  for original, site in copier.seedings {
    @note_sent(site, task, original, copier.copies[original])
  }

  // What the task does to the generators that it inherits stays in its process.
  saved = @doubted_by(task).map(stream => @save(at, stream))
  running = @unfinished()
  @set_unfinished([])
  result = @enter_task(at, task, sent_function, sent)
  @set_unfinished(running)
  for state in saved { @restore(at, state) }
  result
}

fn Tracer.enter_task(
  edit self,
  at: Site,
  task: Id,
  function: Value,
  arguments: Arguments,
) -> Value {
  @interfere_with_shared(at, worker_state)
  for stream in @doubted_by(task) { @interfere(at, stream, worker_state) }
  began = @tick()
  @tasks.push(OpenTask { id: task, caller: @launches[task.site].caller, began })
  var result = Value {}
  start = copy @state
  end = @follow(start, tracer => result = tracer.call(at, function, arguments))
  open = @tasks.pop() else panic("each task takes itself off")
  if end is not none { @launches[task.site].order.add(@order_of(result)) }
  if open.caller is :threads {
    @state = end else start  // The script carries on beside a thread that never returns.
    common = @common_since(0)
    @note_users(open, common)
    @note_writers(open, common)
  } else {
    @resume(end)
  }

  result
}

// One call in a worker, which may not have finished when the code after it runs. Returns its task.
fn Tracer.call_in_worker(
  edit self,
  at: Site,
  caller: Caller,
  pool: Site?,
  function: Value,
  arguments: Arguments,
) -> Value {
  site = @below(at, :role("worker"))
  saved = @save_shared(site, caller)
  task = @new_task(site, caller, pool)
  result = @either(site, Origin {}, [true, false], (tracer, has_run) => {
    if has_run { tracer.run_task(site, task, function, arguments) } else { Value {} }
  })

  @restore_shared(site, caller, saved)
  @leave_running(task)
  @give_away(at, result)
  Value.object(task).influenced_by(@unknown(@trace.places[at].text).origin)
}

// A stream's state at one step, which a later step can go back to.
data Saved { stream: Stream, peek: Site, step: Size }

fn Tracer.save(edit self, at: Site, stream: Stream) -> Saved {
  peek = @below(at, :state_of(stream))
  @record(peek, :peek, stream, :draw(stream, peek))
  Saved { stream, peek, step: @state.tip }
}

fn Tracer.restore(edit self, at: Site, saved: Saved) {
  @record(at, :restore(saved.step), saved.stream, :seed(saved.stream, Origin.of(:draw(saved.peek))))
}

fn Tracer.save_shared(edit self, at: Site, caller: Caller) -> List<Saved> {
  if not caller.is_worker { return [] }
  Library.all.map(library => @save(at, :shared(library)))
}

// Processes leave the script's shared generators as they were, and threads those that they don't
// use.
fn Tracer.restore_shared(edit self, at: Site, caller: Caller, saved: [Saved]) {
  for state in saved {
    first = @trace.actions.partition_point(action => action.step <= state.step)
    is_used = @trace.actions[first..].any(
      action => action.stream == state.stream and action.deed is :draw | :seeding(_)
    )
    if caller is not :threads or not is_used { @restore(at, state) }
  }
}
