// A task may be running from the call that makes it until the script has surely waited for it.
part of tracer

fn Tracer.unfinished(self) -> List<Id> { @state.heap.read(@workers, :any_item).objects() }

fn Tracer.set_unfinished(edit self, tasks: [Id]) {
  if tasks == @unfinished() { return }
  @state.heap.write(@workers, :any_item, Value.objects_of(tasks), is_certain: true, @tick())
}

fn Tracer.leave_running(edit self, task: Id) {
  var tasks = @unfinished()
  tasks.push_unique(task)
  @set_unfinished(tasks)
}

fn all_from(sites: Set<Site>) -> List<Id> {
  sites.keys().flat_map(site => [Id { site }, Id { site, is_older: true }])
}

// These tasks, and those that they wait for. An older Id means all that it stands for.
fn Tracer.with_needs(self, tasks: [Id]) -> Set<Id> {
  var found = Set<Id>(), pending = copy tasks
  while pending.pop() is some(task) {
    if not found.add(task) { continue }
    Launch { needs, depth, loop_site, .. } = @launches[task.site]
    for needed in needs {
      pending.push(needed)

      // If each turn makes both, the earlier turns' tasks needed theirs.
      other = @launches[needed.site]
      if task.is_older and other.depth == depth and other.loop_site == loop_site {
        pending.push(Id { ..needed, is_older: true })
      }
    }
  }

  found
}

fn Tracer.wait_for(edit self, tasks: [Id]) {
  var finished = @with_needs(tasks)
  finished.retain(task => not @hindsight.recomputed.has(task.site))
  @set_unfinished(@unfinished().filter(task => not finished.has(task)))
}

fn Tracer.wait_for_sites(edit self, sites: Set<Site>) { @wait_for(all_from(sites)) }

// The tasks that a value surely is, or surely holds.
fn Tracer.sure_tasks(self, value: Value) -> List<Id> {
  if value.things is [:object(id)] and @kind(id) is :task {
    return if id.is_older { [] } else { [id] }
  }

  all_from(@tasks_in(value))
}

// A value with each task that it may be replaced by that task's result, which isn't followed.
fn Tracer.result_of(self, at: Site, value: Value) -> Value {
  others = value.things.filter(thing => not (thing is :object(id) and @kind(id) is :task))
  if others.size == value.things.size { return value }
  Value { things: others, origin: copy value.origin, order: @order_of(value) }.plus(
    @unknown(@trace.places[at].text)
  )
}

// A task that's cancelled has got as far as the timing let it.
fn Tracer.cancel(edit self, tasks: [Id]) {
  for task in @with_needs(tasks).keys().filter(task => @unfinished().has(task)) {
    for id in @state.heap.ids() {
      if @kind(id) is :generator(_) and @state.heap.read(id, :users(true)).objects().has(task) {
        @interfere(@launches[task.site].call, :own(id), "a task that may have been cancelled")
      }
    }

    for (site, key), writers in copy @writers {
      if not writers.has(task.site) { continue }
      for id in @live_ids(site) {
        @write(id, key, @state.heap.read(id, key).influenced_by(@race_with(task)))
      }
    }
  }
}

fn Tracer.wait_for_pool(edit self, pool: Id) {
  if pool.is_older { return }
  @set_unfinished(@unfinished().filter(task => @launches[task.site].pool != pool.site))
}

fn is_wait(name: Str) -> Bool { name is "join" | "result" | "exception" | "get" | "wait" }

// A wait that's given a time limit may end first.
fn is_full_wait(name: Str, arguments: Arguments) -> Bool {
  is_wait(name) and arguments.all().all(value => value.things is [] | [:constant(:nothing)])
}

// Once a Process has started, nothing that the script does can reach it.
fn Tracer.waits_for(self, task: Site, name: Str, arguments: Arguments) -> Bool {
  is_full_wait(name, arguments)
    or name == "compute"
    or (name == "start" and @launches[task].caller is :process)
}

fn Tracer.call_task(edit self, at: Site, task: Id, name: Str, arguments: Arguments) -> Value {
  if name == "cancel" { @cancel([task]) }
  if @waits_for(task.site, name, arguments) and not task.is_older { @wait_for([task]) }
  @call_unknown_member(at, Origin {}, name, arguments)
}

// The sites of the tasks among some objects, and of those that the threads among them have started.
fn Tracer.task_sites(self, ids: [Id]) -> Set<Site> {
  tasks = ids.flat_map(id => if @kind(id) is :task { [id] } else { @read(id, :task).objects() })
  Set.of(tasks.map(task => task.site))
}

// The sites of the tasks that are surely all in this collection.
fn Tracer.tasks_in(self, list: Value) -> Set<Site> {
  if list.things.size == 1 { @task_sites(@dealt(list).keys()) } else { Set() }
}

// A loop that waits for its item on every turn has waited for them all by its end.
fn Tracer.note_wait(edit self, at: Site, item: Value, name: Str, arguments: Arguments) {
  open = @loops.last() else return
  is_every_turn = @state.guards.count(guard => guard.site != at) == open.depth
  if not is_every_turn or not item.origin.changes_with(open.site) { return }
  var waited = @task_sites(item.references())
  waited.retain(task => @waits_for(task, name, arguments))
  if waited.is_empty() { return }
  listed = waited.intersection(@tasks_in(open.source))
  @loops[@loops.size - 1].awaited.add_all(listed)
}

fn may_end_early(wait: Arguments) -> Bool {
  wait.get(1, ["timeout"]).or_none().constant() is not some(:nothing)
    or not wait.get(2, ["return_when"]).things.all(thing => {
      thing is :absent or (thing is :library(name) and name.ends_with(".ALL_COMPLETED"))
    })
}

// Returns none if the name isn't one of the functions that wait for a list of tasks.
fn Tracer.call_waiter(edit self, at: Site, name: Str, arguments: Arguments) -> Value? {
  if name is not "concurrent.futures.wait" | "concurrent.futures.as_completed" { return none }
  is_patient = arguments.positional.size == 1 and arguments.named.is_empty()
  tasks = if is_patient { @tasks_in(arguments.get(0)) } else { Set() }
  result = @call_unknown(at, arguments)
  if name.ends_with("wait") {
    @wait_for_sites(tasks)
    return if may_end_early(arguments) {
      result.influenced_by(Origin.of(:race(at)))
    } else {
      result
    }
  }

  @as_completed(at, result, tasks)
}

fn Tracer.as_completed(edit self, at: Site, result: Value, tasks: Set<Site>) -> Value {
  size = Value.of(:plain, copy result.origin)
  completed =
    @collection_of(at, :collection(:sequence), result.influenced_by(Origin.of(:race(at))), size)
  for id in completed.objects() { @awaited[id.site] = copy tasks }
  completed
}

// The unfinished tasks of a call that starts any number of them.
fn Tracer.started_by(edit self, at: Site) -> List<Id> {
  calls = @below(at, :role("calls"))
  @unfinished().filter(task => @launches[task.site].call == calls)
}

// Some of a pool's maps return at once, and their results wait for the tasks as they're read.
fn Tracer.start_map(edit self, at: Site, results: Value, is_lazy: Bool) {
  tasks = Set.of(@started_by(at).map(task => task.site))
  if not is_lazy { return @wait_for_sites(tasks) }
  for id in results.objects() { @awaited[id.site] = copy tasks }
}

fn Tracer.awaited_by(self, value: Value) -> Set<Site> {
  [:object(id)] = value.things else return Set()
  if id.is_older { Set() } else { @awaited.get(id.site) else Set() }
}

fn Tracer.read_to_end(edit self, value: Value) { @wait_for_sites(@awaited_by(value)) }

// Leaving a `with` waits for an executor's tasks and kills a pool's processes, but not its threads.
fn Tracer.manage_pool(edit self, id: Id, pool: Pool, body: [Statement]) {
  outer = replace(edit @exits, Exits {})
  end = @follow(@state, tracer => tracer.run(body))
  inner = replace(edit @exits, outer)
  @clean_up(end, inner, tracer => {
    if pool.is_executor or pool.caller.is_process { tracer.wait_for_pool(id) }
  })
}
