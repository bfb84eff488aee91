// Iterators that the user's code ends. What decides their length is known only once that code has
// been followed, so it's asked for after their items.
part of tracer

fn Tracer.note_ending(edit self, code: Id, decider: Origin) {
  @endings.get_or_insert(code.site, Origin {}).add(decider)
}

// How often each arm of a test yields, if that's plain to see and the same for both.
fn even_yields(body: [Statement], otherwise: [Statement]) -> Int? {
  count = try yields_in(body)
  if yields_in(otherwise) == count { count } else { none }
}

fn yields_in(statements: [Statement]) -> Int? {
  var count = 0
  for statement in statements {
    count += match statement {
      :evaluate(:yield(_, _)) | :assign(_, :yield(_, _)) => 1
      // yield from
      :evaluate(:comprehension(_, _, _)) | :assign(_, :comprehension(_, _, _)) => return none
      :evaluate(_) | :assign(_, _) => 0
      :branch(_, body, otherwise) => try even_yields(body, otherwise)
      else => return none
    }
  }

  count
}

// The chance that has been seen to end the code that a value runs as it's read.
fn Tracer.ending_of(self, value: Value) -> Origin {
  var chance = Origin {}
  if @endings.is_empty() { return chance }
  for id in value.objects() + @deferred_in([value]) {
    if @endings.get(id.site) is some(ending) { chance.add(ending.chance()) }
  }

  if @has_disorder { @counted(chance) } else { chance }
}

// The chance in how many items a value has. An array's is left out, as it can't be told from that
// in its contents.
fn Tracer.chance_of_size(self, value: Value) -> Origin {
  ids = value.objects().filter(id => @kind(id) is not :blob)
  @size_of(Value.objects_of(ids)).origin.chance()
}

// Notes that chance decides whether the innermost loop has this turn, and how many others.
fn Tracer.end_loop_by(edit self, chance: Origin) {
  if chance.marks.is_empty() { return }
  edit open = @loops[@loops.size - 1]
  open.ending.add(chance)
  @state.guards[open.depth - 1].edit_value(guard => guard.origin.add(chance))
}

// Follows `next`, which gives its default or raises once there are no more items.
fn Tracer.next_item(edit self, at: Site, iterator: Value, default: Value) -> Value {
  @nexts.add(at)
  item = if @take_columns(iterator) is some([column, ..]) { column } else { @items(at, iterator) }
  files = @blobs_in(iterator)
  is_file = files.size == iterator.things.size
  var origin = if is_file { @turns_reading(@origin_of(iterator)) } else { @turns() }
  for id in files { @add_items(id, Value.of(:plain)) }  // It has moved on, as by `readline`.

  chance = @chance_of_size(iterator)
  if default.things != [:absent] { origin.add(chance) }
  if default.may_be_absent() and not chance.marks.is_empty() {
    @note_stop(chance)
    @gamble(at, chance)
  }

  @or_unknown(item.plus(default), "next()").influenced_by(origin)
}

// An object that's being asked for an item, and how many guards that began under.
data Producer { id: Id, depth: Size }

fn Tracer.producing(edit self, id: Id, ask: fn(edit Tracer) -> Value fails Ended) -> Value {
  @producers.push(Producer { id, depth: @state.guards.size })
  var items = Value {}
  end = @follow(@state, tracer => items = ask(edit tracer))
  _ = @producers.pop()
  @resume(end)
  items
}

// One turn of a loop that calls a function until it returns a sentinel, or raises StopIteration.
fn Tracer.call_or_stop(
  edit self,
  at: Site,
  function: Value,
  arguments: Arguments,
  sentinel: Value,
  results: Id,
) -> Value {
  if sentinel.things.is_empty() { return @call(at, function, arguments) }
  result = @producing(results, tracer => tracer.call(at, function, arguments))
  @note_ending(results, @stopper(result, sentinel))
  @end_loop_by(@ending_of(Value.object(results)))
  result
}

// Notes that the code may raise StopIteration here, which ends the items of such an object.
fn Tracer.note_stop(edit self, chance: Origin = Origin {}) {
  Producer { id, depth } = @producers.last() else return
  @note_ending(id, @state.deciders(min(depth, @state.guards.size)).plus(chance))
}

// All but `next` call an iterator's `__iter__` before its first item, which may set its limit.
fn Tracer.may_restart(edit self, at: Site, id: Id) {
  if @nexts.has(at) { return }
  reading = @loops.filter(open => open.source.things.has(:object(id)))
  first_turn = Origin { marks: reading.map(open => Mark.turn(open.site)) }
  _ = @imply(at, Value.of(:object(id), first_turn), "__iter__")
}

// `for` and `next` ask an object for one item at a time. Anything else may ask until it stops.
fn Tracer.keep_asking(
  edit self,
  at: Site,
  id: Id,
  ask: fn(edit Tracer) -> Value fails Ended,
) -> Value {
  first = ask(edit self)
  if @nexts.has(at) or @open_loops().has(at) { return first }
  whole = Value.object(id)
  site = @below(at, :role("items"))
  later = @new_collection(site, :sequence)
  exits = @repeat(site, @ending_of(whole), whole, tracer => {
    tracer.finish(tracer.state)
    tracer.add_item(later, ask(edit tracer))
    tracer.end_loop_by(tracer.ending_of(whole))
  })

  @resume(exits.finished)
  _ = @trace.repeating.swap_remove(site)  // They aren't trials.
  first.plus(@entries(later))
}

// What decides whether a function's result is the sentinel.
fn Tracer.stopper(self, result: Value, sentinel: Value) -> Origin {
  constant = sentinel.constant() else return @origin_of(result).plus(@origin_of(sentinel))
  may_stop = result.things.any(thing => @answer(:equals(constant), thing) != false)
  if may_stop { @decider(result, :equals(constant)) } else { Origin {} }
}

fn without_sentinel(take results: Value, sentinel: Value) -> Value {
  if sentinel.constant() is some(constant) { results.without(:constant(constant)) } else { results }
}

// Follows `iter(function, sentinel)`.
fn Tracer.call_until(edit self, at: Site, function: Value, sentinel: Value) -> Value {
  calls = @lazy_map(at, function, Arguments {}, sentinel)
  results = @field(calls, :any_item).without(:absent)
  size = @size_of(calls).influenced_by(@stopper(results, sentinel))
  iterator = @collection_of(at, :iterator, without_sentinel(results, sentinel), size)
  code = @deferred_in([calls])
  @set_field(Value.objects_of(code), :result, iterator)
  @deferring(code, iterator)
}

// Follows `takewhile` and the like. The test decides how many items there are, which are unknown.
fn Tracer.select_by(edit self, at: Site, test: Value, data: Arguments) -> Value {
  items = @call_unknown(at, data)
  answers = @lazy_map(at, test, data, sentinel: Value.of(:plain))  // Any answer may matter.
  size = Value.of(:plain, items.origin.plus(@origin_of(answers)))
  iterator = @collection_of(at, :iterator, items, size)
  @measured.add(iterator.objects()[0].site)
  @deferring(@deferred_in([answers]), iterator)
}

// Where one of zip's sources ends decides how much of the others' code runs.
fn Tracer.end_together(edit self, at: Site, sources: [Value]) {
  for position, source in sources {
    chance = @chance_of_size(either_of(sources[..position] + sources[position + 1..]))
    if chance.marks.is_empty() or not @runs_code(source) { continue }
    guards = copy @state.guards
    @state.guards.push(Frozen.of(Guard { site: at, arm: 0, kind: :check, origin: chance }))
    _ = @items(at, source)
    @state.guards = guards
  }
}

fn Tracer.runs_code(self, source: Value) -> Bool {
  not @deferred_in([source]).is_empty() or source.objects().any(id => @kind(id) is :instance)
}
