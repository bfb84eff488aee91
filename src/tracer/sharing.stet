// Which generators a task shares with others, so that what it draws depends on how they're
// scheduled.
part of tracer

fn Tracer.doubt(edit self, task: Id, generator: Id) {
  @hindsight.doubted.get_or_insert(task.site, Set()).add(generator.site)
}

// The generators whose state depends on what the other workers have done when this task starts.
fn Tracer.doubted_by(self, task: Id) -> List<Stream> {
  sites = @hindsight.doubted.get(task.site) else return []
  sites.keys().flat_map(site => @live_ids(site)).map(id => Stream.own(id))
}

fn Tracer.live_ids(self, site: Site) -> List<Id> {
  [Id { site }, Id { site, is_older: true }].filter(id => @state.heap.has(id))
}

// Whether an object was made by a task's own code, or was sent to its process.
fn Tracer.is_made_in(self, id: Id, task: Id) -> Bool {
  @is_below(id.site, @launches[task.site].call)
}

fn Tracer.is_thread(self, task: Id) -> Bool { @launches[task.site].caller is :threads }

fn Tracer.is_in_thread(self) -> Bool { @tasks.any(task => task.caller is :threads) }

// The unfinished threads, but for those from the same sites as the tasks whose code this is.
fn Tracer.other_threads(self) -> List<Id> {
  @unfinished()
    .filter(task => @is_thread(task) and not @tasks.any(open => open.id.site == task.site))
}

// The tasks whose use of a generator clashes with this one.
fn Tracer.rivals(self, generator: Id, is_changing: Bool) -> List<Id> {
  changers = @read(generator, :users(true)).objects()
  if is_changing { changers + @read(generator, :users(false)).objects() } else { changers }
}

// Notes that the running code reads or changes a stream's state. Returns the call that started a
// thread which may change it at the same time.
fn Tracer.note_use(edit self, stream: Stream, is_changing: Bool) -> Site? {
  for at in reverse 0..@tasks.size {
    OpenTask { id: task, caller, .. } = @tasks[at]
    if stream is :shared(library) { @launches[task.site].libraries.add(library) }
    if stream is :own(id) and not @is_made_in(id, task) {
      edit has_changed = @tasks[at].used.get_or_insert(id, false)
      has_changed = has_changed or is_changing
      if caller.is_process and is_changing { @doubt(task, id) }
    }

    if caller.is_process { break }
  }

  threads = @other_threads()
  rival = match stream {
    :shared(library) => threads.first_where(task => @launches[task.site].libraries.has(library))
    :own(id) => {
      running = @rivals(id, is_changing)
        .filter(task => @unfinished().has(task) and not @had_another(task, id))
      for task in running {
        if threads.has(task) { @doubt(task, id) }
        if not @is_thread(task) { @hindsight.sent_late.add((task.site, id.site)) }
      }

      running.first_where(task => threads.has(task) and @rivals(id, is_changing: false).has(task))
    }
    :system | :untraced => none
  }

  @launches[(try rival).site].call
}

// Whether these are tasks from this loop's earlier turns, and each turn has its own such generator.
fn Tracer.had_another(self, task: Id, generator: Id) -> Bool {
  open = @loops.last_where(open => open.began < @state.heap.born(task)) else return false
  task.is_older
    and @launches[task.site].loop_site == open.site
    and not @common_since(open.began).has(generator)
}

// A pool copies a task's arguments when it gets round to it, and a Process when it's started.
fn Tracer.note_sent(edit self, at: Site, task: Id, original: Id, made: Id) {
  @add_user(original, task, is_changing: false)
  if not @hindsight.sent_late.has((task.site, original.site)) { return }
  @trace.copyings[at].choice.add(@turns())
  Launch { call, caller, .. } = @launches[task.site]
  if caller is :processes { @interfere(call, :own(made), worker_state) }
}

fn Tracer.add_user(edit self, generator: Id, task: Id, is_changing: Bool) {
  @state.heap.write(generator, :users(is_changing), Value.object(task), is_certain: false, @tick())
}

fn Tracer.before_reading(edit self, stream: Stream, is_changing: Bool) {
  // A shared generator has been unknown since the thread started.
  if @note_use(stream, is_changing) is some(call) and stream is :own(_) {
    @interfere(call, stream, worker_state)
  }
}

// Notes a seeding that a thread makes. Returns whether other threads like it may have that
// generator too.
fn Tracer.note_thread_seeding(edit self, at: Site, stream: Stream) -> Bool {
  task = @tasks.last_where(open => open.caller is not :in_turn) else return false
  if task.caller is not :threads { return false }
  if stream is :shared(_) { return true }
  loop_site = @launches[task.id.site].loop_site
  pick = @trace.picks.get(at) else return false
  if stream is :untraced {
    // Unknown objects can't be told apart, so unless the threads all have one, any turn's may be
    // new.
    is_common = loop_site is some(site) and not pick.changes_with(site)
    if not is_common { @trace.picks[at].add(@turns()) }
    return true
  }

  // Turns that each pick a generator may pick the same one, as `rngs[i % 2]` does, or a
  // variable that's read late.
  loop_site is not none and (@doubted_by(task.id).has(stream) or pick.has_race())
}

// To seed a generator does no good while another thread may use it.
fn Tracer.after_seeding(edit self, at: Site, stream: Stream) {
  rival = @note_use(stream, is_changing: true)
  if @note_thread_seeding(at, stream) or (stream is :shared(_) and rival is not none) {
    @trace.contested.add(at)
  }

  if @tasks.last() is some(task) and task.caller is :threads and @doubted_by(task.id).has(stream) {
    @interfere(@launches[task.id.site].call, stream, worker_state)
  } else if rival is some(call) {
    @interfere(call, stream, worker_state, is_certain: false)
  }
}

// A paused function is followed from its start each time, so its generators seem new when they
// aren't. The function stands in for them.
fn Tracer.keepers(self, generator: Id) -> List<Id> {
  var site = generator.site, keepers = [generator].filter(id => @state.heap.has(id))
  while not @is_below(@running.context, site) {
    keepers.append(@live_ids(site).filter(id => @kind(id) is :paused(_)))
    site = @parents[site]
  }

  keepers
}

// Called as a thread's task ends. Two threads that use one generator share it, whenever they run.
fn Tracer.note_users(edit self, task: OpenTask, common: Set<Id>) {
  for generator, is_changing in task.used {
    for id in @keepers(generator) {
      for rival in @rivals(id, is_changing) {
        if not @is_thread(rival) or (rival.site == task.id.site and not common.has(id)) { continue }
        @doubt(rival, generator)
        @doubt(task.id, generator)
      }

      @add_user(id, task.id, is_changing)
    }
  }
}

fn Tracer.generators_under(self, arguments: Arguments) -> List<Id> {
  held = @state.heap.reach(either_of(arguments.all()).references())
  held.keys().filter(id => @kind(id) is :generator(_) and @stream_of(id) is :own(_))
}

// What a library passes to the threads that it starts isn't followed, so it may be anything that
// it's given.
fn Tracer.share_with_threads(edit self, at: Site, arguments: Arguments) {
  for task in @started_by(at) {
    for id in @generators_under(arguments) {
      @interfere(at, :own(id), worker_state)
      @add_user(id, task, is_changing: true)
    }
  }
}
