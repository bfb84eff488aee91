// The older objects from one site share an Id. This tells when each turn of a loop surely has its
// own among them, as when it goes through a list of generators. A turn can only get hold of an
// object by making it, by taking it as its item, or by way of a variable that was set before the
// turn.
// Only workers need this, so a script that has none is spared the work.
part of tracer

fn Tracer.note_fetch(edit self, variable: Variable, value: Value) {
  if not @hindsight.has_workers { return }
  ids = value.references()
  if ids.is_empty() { return }
  for frame in @owners(variable).objects() {
    assigned = @state.heap.assigned(frame, :name(variable.name))
    for edit open in @loops {
      if assigned < open.turn_began { open.fetched.extend(ids) }
    }
  }
}

// The objects that this turn may have in common with others, of the loops that began after a time.
fn Tracer.common_since(self, time: Time) -> Set<Id> {
  var common = Set<Id>()
  for open in @loops {
    if open.began < time { continue }
    common.add_all(@state.heap.reach(open.fetched.keys()))
    common.add_all(@state.heap.reach(open.source.references()).difference(@dealt(open.source)))
  }

  common
}

fn Tracer.held_by(self, collection: Id) -> Set<Id> {
  @state.heap.reach(@entries(collection).references() + @read(collection, :any_key).references())
}

// The objects that some collections hold, such that no two entries lead to the same one.
fn Tracer.dealt(self, source: Value) -> Set<Id> {
  var held = Set<Id>(), doubled = List<Id>()
  for id in source.references() {
    if @kind(id) is not :collection(_) | :iterator {
      doubled.push(id)
      continue
    }

    for inner in @held_by(id) {
      is_single = @singles.get((id.site, inner.site)) == true and not @mixed.has(id.site)
      is_swapped = @kind(inner) is not :collection(_) and @mixed.has(inner.site)
      if not held.add(inner) or not is_single or is_swapped { doubled.push(inner) }
    }
  }

  held.difference(@state.heap.reach(doubled))
}

fn Tracer.note_single(edit self, collection: Id, held: Id, is_single: Bool) {
  edit so_far = @singles.get_or_insert((collection.site, held.site), true)
  so_far = so_far and is_single
}

// Called before one more entry goes into a collection. A comprehension adds just one on each turn.
fn Tracer.note_entry(edit self, collection: Id, entry: Value) {
  if not @hindsight.has_workers { return }
  held = @state.heap.reach(entry.references())
  if held.is_empty() { return }
  var taken = @common_since(@state.heap.born(collection))
  if @collecting != collection { taken.add_all(@held_by(collection)) }
  for id in held {
    // A list that has only some of a site's tasks can't be used to wait for them all.
    is_optional = @kind(id) is :task and @state.guards.size > @launches[id.site].depth
    @note_single(collection, id, is_single: not taken.has(id) and not is_optional)
  }
}

// Notes that a call has made a collection with one entry for each of its sources', and returns it.
fn Tracer.view_of(edit self, at: Site, sources: [Value], take view: Value) -> Value {
  if not @hindsight.has_workers { return view }
  for id in view.objects() {
    for source in sources {
      for task in @awaited_by(source) { @awaited.get_or_insert(id.site, Set()).add(task) }
    }

    held = @held_by(id)
    if held.is_empty() { continue }
    dealt = @dealt(either_of(sources))
    for inner in held {
      maker = @parents[inner.site]
      is_row = (maker == at or @parents[maker] == at) and @kind(inner) is :collection(_)
      @note_single(id, inner, is_single: dealt.has(inner) or is_row)
    }
  }

  view
}
