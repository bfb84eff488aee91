// Iterators that run the user's code as they're read, as map's does. That code is followed where
// the iterator is made, which says what its items are, and again wherever it's read.
part of tracer

// The paused and the lazy functions that may run when any of these is read.
fn Tracer.deferred_in(self, sources: [Value]) -> List<Id> {
  var ids = Set<Id>()
  for id in either_of(sources).objects() {
    if @kind(id) is :paused(_) { ids.add(id) }
    ids.extend(@state.heap.read(id, :deferred).objects())
    if @kind(id) is :iterator { ids.extend(@read(id, :wrapped).objects()) }
  }

  ids.keys()
}

// Notes what an iterator runs as it's read, and returns it.
fn Tracer.deferring(edit self, code: [Id], take iterator: Value) -> Value {
  if not code.is_empty() { @set_field(iterator, :deferred, Value.objects_of(code)) }
  iterator
}

fn Tracer.lazy_map(
  edit self,
  at: Site,
  function: Value,
  columns: Arguments,
  sentinel: Value = Value {},
) -> Value {
  if columns.more.things.is_empty()
      and columns.positional is [only]
      and @convert_columns(at, function, only) is some(converted) {
    return @column_iterator(at, converted, @size_of(only).origin)
  }

  results = @map_items(at, :builtin, function, columns, sentinel: sentinel)
  var code = @deferred_in(columns.unnamed())
  if not function.things.all(thing => thing is :library(name) and catalog.role(name) is :computes) {
    lazy = @wrap(at, :lazy, function)
    @set_field(lazy, :result, results)
    for position, column in columns.positional { @set_field(lazy, :position(position), column) }
    @set_field(lazy, :any_item, columns.more)
    @set_field(lazy, :sentinel, sentinel)
    code.append(lazy.objects())
  }

  @deferring(code, results)
}

// What itertools passes to a function isn't followed, and nor is what it makes of the results.
fn Tracer.call_lazy_library(edit self, at: Site, name: Str, arguments: Arguments) -> Value {
  result = @call_unknown(at, arguments)
  given = either_of(arguments.all())
  _ = @items(at, Value.objects_of(arguments.get(0).objects().filter(id => @kind(id) is :instance)))
  var code = @deferred_in([given] + @collections_in(given).map(id => @entries(id)))
  functions = @callables_in(given)
  if not functions.things.is_empty() { code.append(@wrap(at, :lazy, functions).objects()) }
  chance = @chance_of_size(given)
  if code.is_empty() and chance.marks.is_empty() { return result }
  iterator = @collection_of(at, :iterator, result, Value.of(:plain, result.origin.plus(chance)))
  if not catalog.counts_by_value(name) { @measured.add(iterator.objects()[0].site) }
  @deferring(code, iterator)
}

// Runs the code that reading a value sets off.
fn Tracer.catch_up(edit self, at: Site, value: Value) {
  for id in value.objects() {
    // enumerate and zip read their sources a piece at a time too.
    if @kind(id) is :iterator {
      _ = @items(at, @read(id, :wrapped))
      @mix_columns(id)
    }

    // If nothing has happened since it was made, there's nothing new to see.
    code = @state.heap.read(id, :deferred).objects()
    if code.is_empty() or @state.heap.assigned(id, :deferred) == @time { continue }

    // Those of one iterator take turns, so each may follow any other.
    var results = Value {}
    for part in if code.size > 1 { code + code } else { code } {
      results.add(@run_deferred(at, part, @state.heap.born(id)))
    }

    known = @origin_of(Value.object(id))
    late = Origin {
      marks: @origin_of(results).chance().marks.filter(mark => not known.accounts_for(mark)),
    }

    if late.marks.is_empty() { continue }
    @write(id, :any_item, @read(id, :any_item).influenced_by(late))
    if not @measured.has(id.site) { @write(id, :size, @read(id, :size).influenced_by(late)) }
  }
}

// The loops that read an iterator go through its calls, and don't repeat them.
fn Tracer.run_deferred(edit self, at: Site, code: Id, made: Time) -> Value {
  @without_repeating(made, tracer => if tracer.kind(code) is :paused(_) {
    tracer.items(at, Value.object(code))
  } else {
    tracer.call_lazy(code)
  })
}

// Calls the function under the same sites as at first, so that its draws are the same draws.
fn Tracer.call_lazy(edit self, lazy: Id) -> Value {
  at = @parents[lazy.site]
  if @open_loops().has(@below(at, :role("calls"))) { return Value {} }
  function = @read(lazy, :wrapped)
  lists = @read(lazy, :result).objects()
  if lists.is_empty() {
    return @call_any_times(at, :library, function, @unseen_arguments())
  }

  columns = Arguments {
    positional: @entry_keys(lazy).filter(key => key is :position(_)).map(key => @read(lazy, key)),
    more: @read(lazy, :any_item).without(:absent),
  }

  sentinel = @read(lazy, :sentinel).without(:absent)
  calls = @call_back(
    at,
    :builtin,
    function,
    tracer => columns.map_unnamed(column => tracer.turn_item(at, tracer.items_so_far(at, column))),
    either_of(columns.unnamed()),
    sentinel: sentinel,
  )

  @note_ending(lazy, @ending_of(Value.object(calls)))
  results = @entries(calls)
  for list in lists {
    @write(list, :any_item, without_sentinel(results, sentinel), is_certain: false)
  }

  results
}
