// `zip`, `zip_longest` and `product`, which make tuples with one item of each of their arguments.
part of tracer

fn Tracer.one_of_each(edit self, at: Site, sources: Arguments) -> Arguments {
  sources.map_unnamed(source => @items(at, source))
}

// One item of each, all from the same position.
fn Tracer.in_step(edit self, at: Site, sources: Arguments) -> Arguments {
  var row = @one_of_each(at, sources)
  if not @has_disorder { return row }
  spread = sources.more.things.map(thing => Value { things: [thing], order: sources.more.order })
  dealt = @paired(sources.positional + spread, row.positional + spread)
  row.positional = dealt[..sources.positional.size]
  for source in dealt[sources.positional.size..] {
    row.more.origin.add(source.origin)

    // It may stand for lists in several orders, or for one iterator that's read several times.
    if @collections_in(source).all(id => id.is_older) {
      row.more.origin.add(@order_of(source).by_position())
    }
  }

  row
}

// The tuple of these items, one of which is from each of the sources.
fn Tracer.row_of(edit self, at: Site, sources: Arguments, items: Arguments) -> Value {
  if not items.positional.is_empty() or sources.sources.size != 1 { return @rest(at, items, 0) }
  size = Value.of(:plain, items.more_count)
  row = @ordered(at, @collection_of(at, :collection(:sequence), items.more, size), items.more_order)
  @view_of(at, [sources.sources[0].value], row)
}

// An iterator of such tuples. It has none if one of the sources surely has no item to give.
fn Tracer.rows_of(edit self, at: Site, sources: Arguments, items: Arguments) -> Value {
  is_empty = items.positional.any(item => item.things.is_empty())
  row = if is_empty { Value {} } else { @row_of(at, sources, items) }
  size = Value.of(:plain, @total_size(sources).plus(items.more_count))
  @reading(sources.unnamed(), @collection_of(at, :iterator, row, size))
}

fn Tracer.zip(edit self, at: Site, name: Str, sources: Arguments) -> Value {
  if @unzip(at, sources) is some(columns) { return columns }
  row = @in_step(at, sources)
  if name == "builtins.zip" { @end_together(at, sources.unnamed()) }
  if name == "builtins.zip" or @size_of(either_of(sources.unnamed())).constant() is not none {
    return @rows_of(at, sources, row)
  }

  filler = sources.get(none, ["fillvalue"]).or_none().influenced_by(@total_size(sources))
  @rows_of(at, sources, row.map_unnamed(item => filler.plus(item)))
}

fn Tracer.product(edit self, at: Site, sources: Arguments) -> Value {
  point = @one_of_each(at, sources)
  repeat = sources.get(none, ["repeat"])
  is_empty = repeat.constant() is some(:integer(1..))
    and point.positional.any(item => item.things.is_empty())
  if repeat.things == [:absent] or is_empty { return @rows_of(at, sources, point) }

  @rows_of(
    at,
    Arguments { ..sources, sources: [] },
    Arguments {
      more: either_of(point.unnamed()),
      more_count: point.more_count.plus(@origin_of(repeat)),
      more_order: point.more_order,
    },
  )
}

// Each tuple of `zip(*rows)` is in the order of the rows, and they come in that of a row's items.
fn Tracer.order_of_tuples(self, arguments: Arguments) -> Order {
  var order = @order_of(either_of(arguments.unnamed()))

  // A library's table may be unstable either way. To unpack its columns still doesn't cut them.
  for given in arguments.sources.filter(given => given.is_spread and @is_shapeless(given.value)) {
    order.add(@order_of(given.value).keyed())
  }

  order
}
