// Variables, fields and entries whose values depend on how the workers are scheduled.
part of tracer

fn Tracer.race_with(self, task: Id) -> Origin { Origin.of(:race(@launches[task.site].call)) }

// A task can't have hold of an object that was made after it started.
fn Tracer.predates(self, id: Id, task: Id) -> Bool { @state.heap.born(id) < @state.heap.born(task) }

fn Tracer.note_write(edit self, id: Id, key: Key) {
  for thread in @other_threads() {
    if @predates(id, thread) { @hindsight.unsteady.add((thread.site, id.site, key)) }
  }

  for at in reverse 0..@tasks.size {
    OpenTask { id: task, caller, .. } = @tasks[at]
    if @is_made_in(id, task) { break }
    @tasks[at].written.add(Cell { owner: id, key })
    @writers.get_or_insert((id.site, key), Set()).add(task.site)
    if caller.is_process { break }
  }
}

// Called as a thread's task ends, since its writes may clash with those of its own site's earlier
// tasks.
fn Tracer.note_writers(edit self, task: OpenTask, common: Set<Id>) {
  for earlier in @unfinished().filter(other => other.site == task.id.site) {
    for cell in task.written {
      if not @state.heap.has(cell.owner) or not @predates(cell.owner, earlier) { continue }
      if common.has(cell.owner) or @kind(cell.owner) is :module(_) | :frame {
        @hindsight.unsteady.add((earlier.site, cell.owner.site, cell.key))
      }
    }
  }
}

// The race that a thread is in if others may write this slot while it runs.
fn Tracer.race_in_thread(self, id: Id, key: Key) -> Origin {
  task = @tasks.last_where(open => @hindsight.unsteady.has((open.id.site, id.site, key)))
    else return Origin {}
  @race_with(task.id)
}

// What a slot depends on besides the value that the tracer has for it.
fn Tracer.race_on(self, id: Id, key: Key) -> Origin {
  var race = @race_in_thread(id, key)
  writers = @writers.get((id.site, key)) else return race
  for thread in @other_threads() {
    if writers.has(thread.site) and @predates(id, thread) { race.add(@race_with(thread)) }
  }

  // A pool's process keeps what its earlier tasks left, and they may be any of them.
  process = @tasks.last_where(open => open.caller is :processes) else return race
  is_left = @state.heap.assigned(id, key) < process.began
    and writers.any(writer => @launches[writer].caller is :processes)
  if is_left { race.plus(@race_with(process.id)) } else { race }
}

// Whether a worker may be storing something else in the variable or the field that a test reads.
fn Tracer.is_changing(self, subject: Expression, value: Value) -> Bool {
  value.origin.has_race()
    and @cell(subject) is some(cell)
    and @race_on(cell.owner, cell.key).has_race()
}

// To take an item from an iterator changes what the next reader gets.
fn Tracer.take_from(edit self, iterator: Id) -> Origin {
  if not @hindsight.has_workers { return Origin {} }
  @note_write(iterator, :size)
  @race_on(iterator, :size)
}

// A generator that a race has put in a variable may be any task's.
fn Tracer.doubt_if_raced(edit self, value: Value) {
  some(:race(call)) = value.origin.marks.first_where(mark => mark is :race(_)) else return
  for id in @generators_in(value) {
    is_settled = @tasks.is_empty() and value.things.size == 1 and not id.is_older
    if not is_settled and @stream_of(id) is :own(_) { @interfere(call, :own(id), worker_state) }
  }
}
