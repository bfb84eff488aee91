// What a script can learn of how far its workers have got, by asking a task, a queue or an event.
// Queues and events are both called channels here. In a script with no workers they're just
// unknown.
part of tracer

// Whether an object's class is one of a library's whose name passes a test, or inherits from one.
fn Tracer.is_of_library(self, id: Id, test: fn(Str) -> Bool) -> Bool {
  @kind(id) is :instance and @classes_of(id).any(class => {
    @ancestors(class).any(ancestor => ancestor is :library(name) and test(name))
  })
}

fn Tracer.is_channel(self, id: Id) -> Bool {
  @hindsight.has_workers and @is_of_library(id, name => catalog.is_channel(name))
}

// Returns none if the name isn't that of a channel's class.
fn Tracer.make_channel(edit self, at: Site, name: Str, arguments: Arguments) -> Value? {
  if not @hindsight.has_workers or not catalog.is_channel(name) { return none }
  origin = @call_unknown(at, arguments).origin
  id = @create(at, :instance)
  @write(id, :class, Value.of(:library(name)))
  Value.of(:object(id), origin)
}

fn Tracer.channels_under(self, arguments: Arguments) -> Value {
  if not @hindsight.has_workers { return Value {} }
  held = @state.heap.reach(either_of(arguments.all()).references())
  Value.objects_of(held.keys().filter(id => @is_channel(id)))
}

fn Tracer.is_worker_object(self, id: Id) -> Bool {
  @is_of_library(id, name => catalog.caller(name).is_worker)
}

// Whether an object stands for some tasks, as a future, a Thread or the result of `map_async` does.
fn Tracer.is_job(self, id: Id) -> Bool {
  @hindsight.has_workers and (@kind(id) is :task or @awaited.has(id.site) or @is_worker_object(id))
}

// Whether the timing of the workers decides what this member of an object answers.
fn Tracer.is_racing(self, id: Id, name: Str) -> Bool {
  @is_channel(id)
    or (name is "done" | "running" | "ready" | "is_alive" | "exitcode" and @is_job(id))
}

// A member that an object has from a library's class.
fn Tracer.foreign_member(self, id: Id, name: Str, is_called: Bool) -> Value {
  if not @is_racing(id, name) { return @unknown_member(name, is_called) }
  if is_called { return Value.of(:member(id, name)) }
  @unknown_member(name, is_called).influenced_by(Origin.of(:race(id.site)))
}

// Whether a method of a channel or a job raises if it has to wait too long.
fn may_time_out(name: Str, arguments: Arguments) -> Bool {
  match name {
    "get_nowait" | "put_nowait" => true
    "put" => arguments.positional.size + arguments.named.size > 1
    "get" | "result" | "exception" => not is_full_wait(name, arguments)
    else => false
  }
}

// Returns none unless the workers' timing decides what this method answers.
fn Tracer.call_racing(edit self, at: Site, id: Id, name: Str, arguments: Arguments) -> Value? {
  race = Origin.of(:race(at))
  if may_time_out(name, arguments) and (@is_channel(id) or @is_job(id)) { @gamble(at, race) }
  if @is_racing(id, name) { @call_unknown(at, arguments).influenced_by(race) } else { none }
}

// A worker needs something to run, and `psutil.Process(pid)` and `form.submit("yes")` have nothing.
fn Tracer.may_have_function(self, arguments: Arguments) -> Bool {
  not @is_data(either_of(arguments.all()))
}

// The result of a library's function or method. If that starts a task, it can be polled like any.
fn Tracer.as_job(edit self, at: Site, name: Str, arguments: Arguments, result: Value) -> Value {
  if not catalog.returns_job(name) or not @may_have_function(arguments) { return result }
  @new_job(at, [], result.origin)
}

// A task that runs none of the user's code itself, and finishes after those that it needs.
fn Tracer.new_job(edit self, at: Site, take needs: List<Id>, origin: Origin) -> Value {
  job = @new_task(@below(at, :role("job")), :threads, none)
  @launches[job.site].needs = needs
  Value.of(:object(job), origin)
}
