// Tasks that run in threads and in worker processes.
part of tracer

// How the tasks from one site are started.
data Launch { call: Site, caller: Caller, pool: Site? }

// A task whose code is running.
data OpenTask { id: Id, caller: Caller }

fn Tracer.new_task(edit self, at: Site, caller: Caller, pool: Site?) -> Id {
  task = @create(@below(at, :role(caller.name)), :task)
  @launches[task.site] = Launch { call: at, caller, pool }
  task
}

const worker_state = "the state that a worker starts with"

fn Tracer.run_task(edit self, at: Site, task: Id, function: Value, arguments: Arguments) -> Value {
  if not @launches[task.site].caller.is_process {
    return @enter_task(at, task, function, arguments)
  }

  var copier = Copier { at, kind: :sent }
  sent_function = @copy_value(function, edit copier)
  var sent = Arguments {
    positional: arguments.positional.map(value => @copy_value(value, edit copier)),
    more: @copy_value(arguments.more, edit copier),
    more_named: @copy_value(arguments.more_named, edit copier),
  }

  for name, value in arguments.named { sent.named[name] = @copy_value(value, edit copier) }

  // What the task does to the generators that it inherits stays in its process.
  saved = @doubted_by(task).map(stream => @save(at, stream))
  result = @enter_task(at, task, sent_function, sent)
  for state in saved { @restore(at, state) }
  result
}

fn Tracer.enter_task(
  edit self,
  at: Site,
  task: Id,
  function: Value,
  arguments: Arguments,
) -> Value {
  @interfere_with_shared(at, worker_state)
  for stream in @doubted_by(task) { @interfere(at, stream, worker_state) }
  @tasks.push(OpenTask { id: task, caller: @launches[task.site].caller })
  var result = Value {}
  end = @follow(@state, tracer => result = tracer.call(at, function, arguments))
  _ = @tasks.pop()
  @resume(end)
  result
}

fn Tracer.doubt(edit self, task: Id, generator: Id) {
  @hindsight.doubted.get_or_insert(task.site, Set()).add(generator.site)
}

// The generators whose state depends on what the other workers have done when this task starts.
fn Tracer.doubted_by(self, task: Id) -> List<Stream> {
  sites = @hindsight.doubted.get(task.site) else return []
  sites.keys().flat_map(site => @live_ids(site)).map(id => Stream.own(id))
}

fn Tracer.live_ids(self, site: Site) -> List<Id> {
  [Id { site }, Id { site, is_older: true }].filter(id => @state.heap.has(id))
}

// Whether an object was made by a task's own code, or was sent to its process.
fn Tracer.is_made_in(self, id: Id, task: Id) -> Bool {
  @is_below(id.site, @launches[task.site].call)
}

// Called for each draw and seeding.
fn Tracer.note_use(edit self, stream: Stream) {
  :own(id) = stream else return
  process = @tasks.last_where(task => task.caller.is_process)?.id else return
  if not @is_made_in(id, process) { @doubt(process, id) }
}

// One call in a worker, which may not have finished when the code after it runs. Returns its task.
fn Tracer.call_in_worker(
  edit self,
  at: Site,
  caller: Caller,
  pool: Site?,
  function: Value,
  arguments: Arguments,
) -> Value {
  site = @below(at, :role("worker"))
  saved = @save_shared(site, caller)
  task = @new_task(site, caller, pool)
  result = @either(site, Origin {}, [true, false], (tracer, has_run) => {
    if has_run { tracer.run_task(site, task, function, arguments) } else { Value {} }
  })

  @restore_shared(site, caller, saved)
  @give_away(at, result)
  Value.object(task).influenced_by(@unknown(@trace.places[at].text).origin)
}

// A stream's state at one step, which a later step can go back to.
data Saved { stream: Stream, peek: Site, step: Size }

fn Tracer.save(edit self, at: Site, stream: Stream) -> Saved {
  peek = @below(at, :state_of(stream))
  @record(peek, :peek, stream, :draw(stream, peek))
  Saved { stream, peek, step: @state.tip }
}

fn Tracer.restore(edit self, at: Site, saved: Saved) {
  @record(at, :restore(saved.step), saved.stream, :seed(saved.stream, Origin.of(:draw(saved.peek))))
}

fn Tracer.save_shared(edit self, at: Site, caller: Caller) -> List<Saved> {
  if not caller.is_worker { return [] }
  Library.all.map(library => @save(at, :shared(library)))
}

// Processes leave the script's shared generators as they were, and threads those that they don't
// use.
fn Tracer.restore_shared(edit self, at: Site, caller: Caller, saved: [Saved]) {
  for state in saved {
    first = @trace.actions.partition_point(action => action.step <= state.step)
    is_used = @trace.actions[first..].any(
      action => action.stream == state.stream and action.deed is :draw | :seeding(_)
    )
    if caller is not :threads or not is_used { @restore(at, state) }
  }
}
