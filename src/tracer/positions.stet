// Items that are taken from an unstable order by position, and the draws that choose them.
part of tracer

// The draws that a value is made from.
fn Tracer.draws_in(self, value: Value) -> List<Site> {
  parts = either_of([value] + @state.heap.reach(@collections_in(value)).map(id => @entries(id)))
  seen = @origin_of(value).marks.filter_map(mark => if mark is :draw(site) { site } else { none })
  kept = parts.order.tags.filter_map(tag => if tag is :drawn(site) { site } else { none })
  (seen + kept).filter(site => @twins.get(@parents[site]) != site)
}

fn Tracer.is_drawn_in(self, draw: Site, loop_site: Site) -> Bool {
  @trace.actions.last_where(action => action.site == draw) is some(action)
    and action.is_under(loop_site)
}

// What a subscript of this value goes through by position. It's stable if it's a dict.
fn Tracer.positions_of(self, owner: Value) -> Order {
  if not @has_disorder { return Order {} }
  var order = owner.order.listed()
  for id in owner.objects() {
    if @kind(id) is :collection(:sequence | :set) | :iterator | :blob | :paused(_)
        or @has_foreign_base(id) {
      order.add(@layout_of(id).listed())
    }
  }

  if @mappings_in(owner).things.size == owner.things.size { Order {} } else { order }
}

// Notes that a key picks items by position. A loop goes through them if it changes the key, unless
// each of its turns draws that afresh.
fn Tracer.take_by(edit self, key: Value, order: Order) {
  if order.is_stable() { return }
  draws = @draws_in(key)
  for draw in draws { @spoil(draw, order) }
  origin = @origin_of(key)
  for site in @open_loops() {
    if not origin.changes_with(site) or draws.any(draw => @is_drawn_in(draw, site)) { continue }
    @go_through(site, order)
    @passes[site].is_by_position = true
  }
}

// The order that a key is a position in, as the count from `enumerate` is.
fn Tracer.order_counted_by(self, key: Value) -> Order {
  origin = @origin_of(key)
  var order = Order.cut_by(origin)
  for site in @open_loops().filter(site => origin.changes_with(site)) {
    if @passes.get(site) is some(pass) and pass.is_by_position { order.add(pass.order) }
  }

  order
}

// Notes that the items of a stable list go to those of an unstable one by position. Returns what
// that makes each of them depend on.
fn Tracer.deal_out(edit self, items: Value, order: Order) -> Origin {
  if order.is_stable() { return Origin {} }
  for draw in @draws_in(items) { @spoil(draw, order) }
  order.by_position()
}

// Whether this is `xs[i]` inside `for i in range(len(xs))`, which gets to each item once.
fn Tracer.is_each_item(self, holder: Expression, index: Expression) -> Bool {
  (:variable(list), :variable(counter)) = (holder, index) else return false
  header = "for {counter.name.cut('@').0} in range(len({list.name}))"
  @open_loops().any(site => @trace.places[site].text == header)
}

// Whether a key is `:`, or starts with that, and so leaves the rows as they are.
fn Tracer.is_whole(self, key: Value) -> Bool {
  key.order.has(:whole) or @collections_in(key).any(id => @read(id, :position(0)).order.has(:whole))
}

fn Tracer.is_column(self, key: Value) -> Bool {
  names = either_of([key] + @collections_in(key).map(id => @entries(id)))
  names.things.any(thing => thing is :constant(:text(_)))
    and names.things.all(thing => thing is :constant(:text(_)) | :object(_))
}

fn Tracer.evaluate_index(edit self, at: Site, holder: Expression, index: Expression) -> Value {
  owner = @evaluate(holder)
  key = @evaluate_key(at, index)
  var found = @index(at, owner, key)
  @fill_default(owner, key)
  if not @has_disorder { return found }
  if key_name(key) is some(name) and found.order.has(:sorted_under(name)) {
    found.order = found.order.sorted()
  }

  key_order = @order_of(key)
  if @mappings_in(owner).things.size == owner.things.size {
    return filed_under(key, found).influenced_by(key_order.by_position())
  }

  if @is_column(key) {
    return @ordered(at, found, @order_under(owner, key.text() else ""))
  }

  order = @positions_of(owner)

  // A mask that's made from a table's own rows keeps some of them, whatever their order.
  is_mask = @collections_in(owner).is_empty() and key_order.sorted() != key_order
  if is_mask or @is_whole(key) { return @ordered(at, found, order.plus(key_order)) }

  if @is_each_item(holder, index) and not order.is_stable() {
    @take_by(key, order)
    return found.influenced_by(order.contents())
  }

  found.influenced_by(@pick(owner, key).by_position().plus(key_order.by_position()))
}

// Follows a subscript that goes by position. Returns the order of what it takes.
fn Tracer.pick(edit self, owner: Value, key: Value) -> Order {
  order = @positions_of(owner).cut()

  // Its items may each have been picked by position, even if it has no such order of its own.
  @take_by(key, @order_of(owner).sorted().plus(order))
  if order.is_stable() { Order.cut_by(@deal_out(owner, @order_counted_by(key))) } else { order }
}

fn Tracer.ordered_slice(
  edit self,
  at: Site,
  take part: Value,
  whole: Value,
  bounds: [Value],
  is_whole: Bool,
) -> Value {
  if not @has_disorder { return part }
  if is_whole { return @ordered(at, part, @positions_of(whole)) }

  // A loop may go through a list by slicing what its last turn left.
  for id in whole.objects().filter(id => id.is_older) {
    born = @state.heap.born(id)
    for open in @loops.filter(open => open.began < born < open.turn_began) {
      @go_through(open.site, @layout_of(id).sorted())
    }
  }

  var some_items = @ordered(at, part, @pick(whole, either_of(bounds)))
  some_items.order.add(Order.of(:slice))
  some_items
}

fn Tracer.is_shapeless(self, value: Value) -> Bool {
  is_untracked(value) or not @blobs_in(value).is_empty()
}

// One of the values that `a, b = whole` assigns.
fn Tracer.ordered_part(
  edit self,
  at: Site,
  take part: Value,
  whole: Value,
  is_starred: Bool,
) -> Value {
  if not @has_disorder { return part }
  order = @positions_of(whole).plus(@order_of(@mappings_in(whole)))
  if is_starred { return @ordered(at, part, order.cut()) }

  // A library may return several arrays, each in the order that it was given.
  if @is_shapeless(whole) { return @ordered(at, part, order) }
  filed_under(whole, part).influenced_by(order.by_position())
}

// Follows `next`, `pop` and the like. A `while` that calls one is taken to get to all the items.
fn Tracer.take_next(edit self, call: ForeignCall, take item: Value) -> Value {
  source = call.subject()
  key = if call.name == "pop" { call.after_subject([]) } else { Value {} }
  order = @order_of(source)
  made = source.objects().map(id => @state.heap.born(id)).min() else 0
  if order.is_stable() {
    return item.influenced_by(@deal_out(item, @order_of_turns(source, made)))
  }

  draws = @draws_in(key)
  for draw in draws { @spoil(draw, order) }
  around = @loops.filter(open => made < open.turn_began)
  if around.last() is some(open) and open.source.things.is_empty() and draws.is_empty() {
    @go_through(open.site, order, item)
    @passes[open.site].drained.extend(source.objects().map(id => id.site))
    return item.influenced_by(order.contents())
  }

  for open in around {
    if draws.any(draw => @is_drawn_in(draw, open.site)) and not open.source.things.is_empty() {
      continue
    }

    @go_through(open.site, order.cut())
  }

  for id in source.objects() { @add_order(id, order.cut()) }
  item.influenced_by(order.by_position())
}

// The items that `zip` or `map` takes from some columns. One that isn't in the same order as the
// others is dealt out to them.
fn Tracer.paired(edit self, columns: [Value], take items: List<Value>) -> List<Value> {
  var dealt = items
  if not @has_disorder { return dealt }
  orders = columns.map(column => @order_of(column))
  all = @order_of(either_of(columns))
  for position, order in orders {
    // An iterator that's given twice deals its items out by position.
    is_shared = columns[position].objects().any(id => {
      @kind(id) is :iterator | :paused(_)
        and columns.count(other => other.things.has(:object(id))) > 1
    })

    others = if is_shared { all.cut() } else { all.cut().minus(order.cut()) }
    dealt[position].origin.add(
      if order.is_stable() { @deal_out(dealt[position], others) } else { others.by_position() }
    )
  }

  dealt
}

// What the first items of some rows depend on by position, which is what a sort or a dict goes by.
fn Tracer.order_of_firsts(self, rows: Value) -> Order {
  var order = Order.cut_by(@picked_in(rows))
  for id in @collections_in(rows) {
    order.add(Order.cut_by(@picked_in(@entry(id, integer_value(0)))))
  }

  order
}

// A pair's parts aren't told apart as they go into a dict, but its value's position isn't its
// key's.
fn Tracer.as_keys(self, parts: Value, pairs: Value) -> Value {
  var keys = copy parts
  if not @has_disorder or @collections_in(pairs).size < pairs.things.size { return keys }
  keys.origin.marks.retain(mark => mark is not :order(_))
  keys.influenced_by(@order_of_firsts(pairs).by_position())
}

// An object that hands out each of its items by position is in the order that it takes them from.
fn Tracer.ordered_items(edit self, id: Id, take items: Value) -> Value {
  if not @has_disorder { return items }
  @set_order(id, @order_within(items).sorted())
  items
}
