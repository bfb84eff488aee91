// The functions and methods that make collections and move their items about.
part of tracer

// Returns none if the name isn't one of them.
fn Tracer.call_builtin(edit self, at: Site, name: Str, arguments: Arguments) -> Value? {
  first = arguments.get(0, ["iterable"]).without(:absent)
  match name.trim_prefix("builtins.") {
    "range" | "tqdm.trange" => @range(at, arguments)
    "len" => @size_of(first)
    "list" | "tuple" => match @take_columns(first) {
      some(columns) => @tuple(at, columns)
      none => @copy_items(at, :collection(:sequence), first)
    }
    "reversed" =>
      @copy_items(at, :collection(:sequence), first.influenced_by(@size_of(first).origin))
    "collections.deque" => {
      limit = @origin_of(arguments.get(1, ["maxlen"]))
      @copy_items(at, :collection(:sequence), first.influenced_by(limit))
    }
    "set" | "frozenset" => @copy_items(at, :collection(:set), first)
    "iter" if first.objects().any(id => @kind(id) is :paused(_)) => first
    "iter" | "itertools.cycle" =>
      @deferring(@deferred_in([first]), @copy_items(at, :iterator, first))
    "sorted" => {
      items = @unordered(at, first).influenced_by(@origin_of(arguments.get(none, ["reverse"])))
      @collection_of(at, :collection(:sequence), items, @size_of(first))
    }
    "min" | "max" => {
      var candidates = if arguments.positional.size == 1 { @unordered(at, first) } else { Value {} }
      if arguments.positional.size != 1 or not arguments.more.things.is_empty() {
        candidates.add(either_of(arguments.unnamed()).influenced_by(arguments.more_count))
      }

      candidates.plus(arguments.get(none, ["default"])).present()
    }
    "next" => @next_item(at, first, arguments.get(1))
    "dict" | "collections.OrderedDict" => {
      id = @new_collection(at, :mapping)
      @update_from(at, id, arguments)
      Value.object(id)
    }
    "enumerate" => {
      count = Value.of(:plain, @origin_of(arguments.get(1, ["start"])))
      items = @items(at, first)
      position = @order_of(first).by_position()
      @reading([first], @rows(at, [count.influenced_by(position), items], @size_of(first)))
    }
    "zip" | "itertools.zip_longest" => @zip(at, name, arguments)
    "itertools.product" => @product(at, arguments)
    "itertools.chain" => @deferring(@deferred_in(arguments.unnamed()), @chain(at, arguments))
    "itertools.chain.from_iterable" => {
      var parts = Arguments {}
      @spread_any(at, first, edit parts)
      chained = @ordered(at, @chain(at, parts), @order_of(parts.more))
      @deferring(@deferred_in([first, parts.more]), chained)
    }
    "set.union" | "frozenset.union" => @union(at, arguments)
    "itertools.islice" => {
      var items = @items(at, first)
      if arguments.get(2).things != [:absent] {
        items.origin.add(@origin_of(arguments.get(1)).plus(@origin_of(arguments.get(3))))
      }

      bounds = @origin_of_all(arguments.after_first())
      size = Value.of(:plain, @size_of(first).origin.plus(@origin_of(first).turns()).plus(bounds))
      @deferring(@deferred_in([first]), @collection_of(at, :iterator, items, size))
    }
    "itertools.repeat" => {
      size = Value.of(:plain, @origin_of(arguments.get(1, ["times"])))
      @collection_of(at, :iterator, arguments.get(0, ["object"]).without(:absent), size)
    }
    "itertools.count" => {
      @collection_of(at, :iterator, Value.of(:plain, @origin_of_all(arguments)), Value.of(:plain))
    }
    "heapq.heappush" | "bisect.insort" =>
      @call_method(at, first, "append", Arguments { positional: [arguments.get(1)] })
    "heapq.heappop" => @call_method(at, first, "pop", Arguments {})
    "tqdm.tqdm" | "tqdm.auto.tqdm" if not @collections_in(first).is_empty() => first
    "tqdm.tqdm" | "tqdm.auto.tqdm" =>
      @call_unknown(at, arguments).influenced_by(@chance_of_size(first))
    "hash" => @hash_of(first)
    "print" => Value.nothing()
    else => none
  }
}

fn either_of(values: [Value]) -> Value {
  var any_one = Value {}
  for value in values { any_one.add(value) }
  any_one
}

// Where a range stops decides how many items it has, but not what they are.
fn Tracer.range(edit self, at: Site, given: Arguments) -> Value {
  // What's spread may be any of the bounds.
  bounds = if given.more.things.is_empty() {
    given.positional
  } else {
    given.positional + [given.more, given.more, given.more]
  }

  var item = Value { things: [:plain], is_number: true }, size = Value.of(:plain)
  for position, bound in bounds {
    size.origin.add(@origin_of(bound))
    if bounds.size > 1 and position != 1 { item.origin.add(@origin_of(bound)) }
  }

  match bounds.map(bound => bound.constant()) {
    [some(:integer(stop))] => size = integer_value(max(stop, 0))
    [some(:integer(start)), some(:integer(stop))] => if stop.checked_sub(start) is some(count) {
      size = integer_value(max(count, 0))
    }
    else => {}
  }

  @collection_of(at, :collection(:sequence), item, size)
}

fn Tracer.copy_items(edit self, at: Site, kind: Kind, source: Value) -> Value {
  size = if kind is :collection(:sequence) {
    @size_of(source)
  } else {
    @size_of(source).plus(Value.of(:plain))
  }

  items = @items(at, source)
  length = if source.things.is_empty() { integer_value(0) } else { size }
  @collection_of(at, kind, items, length.influenced_by(@ending_of(source)))
}

// What the number of items in all of a call's positional arguments depends on.
fn Tracer.total_size(self, parts: Arguments) -> Origin {
  var size = copy parts.more_count
  for part in parts.unnamed() { size.add(@count_of(part)) }
  size
}

fn Tracer.items_of_all(edit self, at: Site, parts: Arguments) -> Value {
  either_of(parts.unnamed().map(part => @items(at, part)))
}

// The parts' sizes decide which item comes where.
fn Tracer.chain(edit self, at: Site, parts: Arguments) -> Value {
  items = @items_of_all(at, parts)
  size = @total_size(parts)
  @collection_of(at, :iterator, items.influenced_by(size.chance()), Value.of(:plain, size))
}

fn Tracer.union(edit self, at: Site, parts: Arguments) -> Value {
  members = either_of(parts.unnamed().map(part => @unordered(at, part)))
  @collection_of(at, :collection(:set), members, Value.of(:plain, @total_size(parts)))
}

// The items, for a function that doesn't go by their order.
fn Tracer.unordered(edit self, at: Site, source: Value) -> Value {
  var items = Value { origin: source.origin }
  for thing in source.things {
    is_set = thing is :object(id) and @kind(id) is :collection(:set)
    items.add(
      if is_set and thing is :object(id) { @entries(id) } else { @items(at, Value.of(thing)) }
    )
  }

  items.influenced_by(@size_of(source).origin)
}

// An iterator of tuples, as zip makes.
fn Tracer.rows(edit self, at: Site, columns: [Value], size: Value) -> Value {
  row = if columns.any(column => column.things.is_empty()) { Value {} } else { @tuple(at, columns) }
  @collection_of(at, :iterator, row, size)
}

// Notes which paused functions an iterator reads from, and what else its sources put off.
fn Tracer.reading(edit self, sources: [Value], take iterator: Value) -> Value {
  paused = either_of(sources).objects().filter(id => @kind(id) is :paused(_))
  @set_field(iterator, :wrapped, Value { things: paused.map(id => Thing.object(id)) })
  @deferring(@deferred_in(sources).filter(id => not paused.has(id)), iterator)
}

fn Tracer.update_from(edit self, at: Site, id: Id, arguments: Arguments) {
  @update(at, id, arguments.get(0))
  for name, value in arguments.named {
    @set_entry(id, text_value(name), value.without(:absent), not value.may_be_absent())
  }

  @add_unknown_names(id, arguments)
}

// Stores the arguments whose names aren't known.
fn Tracer.add_unknown_names(edit self, id: Id, arguments: Arguments) {
  if arguments.more_named.things.is_empty() { return }
  names = arguments.more_names
  @add_items(id, arguments.more_named, names.origin)
  @write(id, :any_key, Value { ..names, order: Order {} }, is_certain: false)
  if @kind(id) is :collection(_) { @add_order(id, names.order) }
}

fn Tracer.call_collection(edit self, at: Site, id: Id, name: Str, arguments: Arguments) -> Value {
  whole = Value.object(id)
  is_mapping = @kind(id) is not :collection(:sequence | :set)
  first = arguments.get(0).without(:absent)
  fallback = arguments.get(1, ["default"])
  match name {
    "append" | "add" => @add_item(id, first)
    "insert" | "appendleft" => {
      @add_items(id, arguments.unnamed().last() else first)
      @loosen(id, if name == "insert" { @origin_of(first) } else { Origin {} })
    }
    "update" if is_mapping => @update_from(at, id, arguments)
    "extend" | "extendleft" | "update" | "symmetric_difference_update" =>
      @add_items(id, @items_of_all(at, arguments), @total_size(arguments))
    "get" => return @entry_or(id, first, fallback.or_none())
    "setdefault" => {
      found = @entry_or(id, first, fallback.or_none())
      @set_entry(id, first, found)
      return found
    }
    "pop" if is_mapping => {
      found = @entry_or(id, first, fallback)
      if key_of(first) is some(key) {
        @write(id, key, Value.of(:absent))
      } else {
        @loosen(id, @origin_of(first))
      }

      @resize(id)
      return @or_unknown(found, "an entry that isn't set")
    }
    "pop" | "popleft" => {
      found = @or_unknown(@items(at, whole), "an item that isn't there")
      @loosen(id, @origin_of(first))
      return found.influenced_by(@origin_of(first).plus(@turns()))
    }
    "sort" => {
      key = @callables_in(arguments.get(none, ["key"]))
      order = if key.things.is_empty() {
        Value {}
      } else {
        @map_items(at, :builtin, key, Arguments { positional: [whole] })
      }

      @loosen(id, @origin_of(order).plus(@origin_of_all(arguments)))
    }
    "reverse" | "rotate" | "remove" | "discard" | "clear" => @loosen(id, @origin_of_all(arguments))
    "popitem" => {
      @loosen(id, Origin {})
      return @call_unknown(at, Arguments { positional: [whole] })
    }
    "keys" => return @collection_of(at, :collection(:sequence), @keys_of(id), @size_of(whole))
    "values" => return @view_of(
      at,
      [whole],
      @collection_of(at, :collection(:sequence), @entries(id), @size_of(whole)),
    )
    "items" =>
      return @view_of(at, [whole], @rows(at, [@keys_of(id), @entries(id)], @size_of(whole)))
    "union" =>
      return @union(at, Arguments { ..arguments, positional: [whole] + arguments.positional })
    "copy" if @kind(id) is :instance => {
      fields = @new_collection(at, :mapping)
      @update(at, fields, whole)
      return Value.object(fields)
    }
    "copy" | "difference" | "intersection" if @kind(id) is :collection(_) =>
      return @combine(at, :arithmetic, [whole] + arguments.unnamed())
    "index" | "count" => return Value.of(:plain, @origin_of(whole).plus(@origin_of_all(arguments)))
    else => return @call_unknown(at, Arguments { positional: [whole] + arguments.all() })
  }

  Value.nothing()
}

fn Tracer.entry_or(self, id: Id, key: Value, fallback: Value) -> Value {
  found = @entry(id, key)
  if found.may_be_absent() { found.plus(fallback.as_fallback()).present() } else { found.present() }
}
