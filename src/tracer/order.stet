// Unstable orders: where they come from, what's made from them, and the draws that are given them.
// An object keeps its own order in the heap, so that a sort is seen through all of its names. Other
// data has it in its value.
part of tracer

fn Tracer.order_of(self, value: Value) -> Order {
  var order = Order {}, picked = Origin {}
  if not @has_disorder { return order }
  for id in value.objects() {
    order.add(@layout_of(id).faults())
    match @kind(id) {
      :task => for task in @with_needs([id]) { order.add(@launches[task.site].order) }
      :collection(_) | :iterator => picked.add(@picked_in(@members(id)))
      else => {}
    }
  }

  order.plus(value.order.faults()).plus(Order.cut_by(picked.plus(@picked_in(value))))
}

// What a value depends on, leaving out what any collection in it holds.
fn Tracer.picked_in(self, value: Value) -> Origin {
  var origin = copy value.origin
  for id in value.objects().filter(id => @kind(id) is :blob) {
    origin.add(@read(id, :wrapped).origin)
  }

  origin
}

// An object's order, whatever the values of its items depend on.
fn Tracer.layout_of(self, id: Id) -> Order {
  var order = Order {}
  if @kind(id) is :collection(:set) and not @is_placed_alike(@entries(id)) {
    order = Order.of(:unstable(@maker(id)))
  }

  order.add(@state.heap.order(id))
  if @kind(id) is :collection(_) | :iterator { order.add(Order.cut_by(@read(id, :size).origin)) }
  if @kind(id) is :blob {
    // A table's rows are in the order of any column that it has been given.
    columns = @entries(id)
    order.add(columns.order.faults())
    for inner in columns.objects() { order.add(@state.heap.order(inner).faults()) }
  }

  order
}

// The order of a table's column, or of another part that has a name.
fn Tracer.order_under(self, owner: Value, name: Str) -> Order {
  if catalog.is_row_attribute(name) { return @positions_of(owner) }
  var order = owner.order.under(name)
  for id in owner.objects() {
    if @kind(id) is :blob { order.add(@state.heap.order(id).listed()) }
  }

  order
}

// The code that made an object, or the one that it's a copy of.
fn Tracer.maker(self, id: Id) -> Site { @parents[@originals.get(id.site) else id.site] }

// The orders of a value and of the collections inside it, any of which a library may lay out.
fn Tracer.order_within(self, value: Value) -> Order {
  var order = Order {}, pending = [value].map(own => copy own), seen = Set<Id>()
  while pending.pop() is some(next) {
    var unseen = next
    unseen.things.retain(thing => thing is :object(id) and seen.add(id))
    order.add(@order_of(unseen))
    for id in @collections_in(unseen) { pending.push(@entries(id)) }
  }

  order
}

fn Tracer.new_disorder(edit self, source: Site) -> Order {
  @has_disorder = true
  Order.of(:unstable(source))
}

// An older Id stands for many objects, so it keeps the orders that it had.
fn Tracer.set_order(edit self, id: Id, order: Order) {
  if id.is_older { return @add_order(id, order) }
  if order != @state.heap.order(id) { @state.heap.set_order(id, order, @tick()) }
}

fn Tracer.add_order(edit self, id: Id, order: Order) {
  own = @state.heap.order(id)
  if not own.covers(order) { @state.heap.set_order(id, own.plus(order), @tick()) }
}

// Gives an order to what the code at a site has made.
fn Tracer.ordered(edit self, at: Site, take made: Value, order: Order) -> Value {
  var result = made
  if order.tags.is_empty() { return result }
  for thing in copy result.things {
    match thing {
      :object(id) if @kind(id) is :collection(_) | :iterator | :blob and @is_below(id.site, at) => {
        // To touch a lazy iterator would have its function followed once more.
        is_lazy = not @deferred_in([Value.object(id)]).is_empty()
        if is_lazy { result.order.add(order) } else { @add_order(id, order) }
      }
      :plain | :unknown | :part(_) | :member_of_data(_) | :member_of_unknown(_) =>
        result.order.add(order)
      else => {}
    }
  }

  result
}

// An attribute of an array or a table, such as a column, is in the same order.
fn Tracer.ordered_attribute(
  self,
  owner: Value,
  name: Str,
  is_called: Bool,
  take found: Value,
) -> Value {
  if not @has_disorder and owner.order.tags.is_empty() { return found }
  is_method = is_called or found.things.all(thing => thing is :member(_, _))
  if not is_method and catalog.is_size_attribute(name) { return @size_attribute(owner, found) }
  var ordered = found
  ordered.order.add(if is_method { copy owner.order } else { @order_under(owner, name) })
  if is_method and owner.objects().is_empty() and not @blobs_in(owner).is_empty() {
    ordered.order.add(Order.of(:of_part))
  }

  ordered
}

// One call of a library's function, or of a method that isn't the user's.
data ForeignCall {
  at: Site,
  name: Text,    // dotted for a function, and bare for a method
  owner: Value,  // it has no things unless this is a method
  arguments: Arguments,
}

// What a callee is a method of. Returns none if its code is the user's.
fn Tracer.owner_of(self, callee: Value) -> Value? {
  things: List<Thing> = match callee.things[0] {
    :library(_) => []
    :member(_, _) => callee.references().map(id => {
      if callee.order.has(:of_part) { Thing.part(id) } else { Thing.object(id) }
    })
    :member_of_data(_) | :member_of_unknown(_) | :unknown | :part(_) => [:unknown]
    :object(id) if @kind(id) is :blob | :pool(_) => callee.things
    else => return none
  }

  Value { ..callee, things }
}

// The data that a call works on, and the argument after that.
fn ForeignCall.subject(self) -> Value {
  if @owner.things.is_empty() { @arguments.get(0, ["iterable", "a", "ar"]) } else { @owner }
}

fn ForeignCall.after_subject(self, names: [Str]) -> Value {
  @arguments.get(if @owner.things.is_empty() { 1 } else { 0 }, names).without(:absent)
}

// All that it's given, in the order of any collections that were spread over it.
fn ForeignCall.data(self) -> Value {
  either_of([@owner] + @arguments.all() + [Value { order: @arguments.more_order }])
}

fn ForeignCall.has_key(self) -> Bool {
  @arguments.get(none, ["key", "order"]).or_none().constant() is not some(:nothing)
}

// Whether it works on each row of a table, and so leaves the rows in their order.
fn ForeignCall.is_by_row(self) -> Bool {
  not @name.starts_with("builtins.")
    and @after_subject(["axis", "dim"]).things.any(thing => thing is :constant(:integer(1..)))
}

// Calls a target, and follows what that does with unstable orders.
fn Tracer.call_in_order(edit self, at: Site, callee: Value, arguments: Arguments) -> Value {
  owner = @owner_of(callee) else return @call_target(at, callee, arguments)
  first = @trace.actions.size
  order = @order_of(owner)
  var result = if order.is_stable() {
    @call_target(at, callee, arguments)
  } else {
    @call_target(at, callee, Arguments { ..arguments, owner: order })
  }

  // Data is only called if it's something like an `itemgetter`.
  name = callee.things[0].name()
    else if callee.things[0] is :object(id) and @kind(id) is :blob { "getitem" } else { "" }
  if catalog.reads_late(name) { @note_empty_views(at, result, owner, arguments) }
  if catalog.makes_view(name) { result.order.add(Order.of(:view)) }
  if catalog.preallocates(name) { result.order.add(Order.of(:preallocated)) }
  if @hides_address(name, owner, arguments) { result.order.add(Order.of(:addressed)) }
  if is_unordered_by(name, arguments) { result.order.add(@new_disorder(at)) }
  @keep_draws(name, arguments, edit result)
  if not @has_disorder and not catalog.makes_order(name) { return result }

  call = ForeignCall { at, name, owner, arguments }
  draws = @trace.actions[first..].filter(action => action.site == at and action.deed is :draw)
  if not draws.is_empty() { @spoil(at, @order_drawn_on(call)) }
  for draw in draws { @note_turn_draw(draw, call.data()) }
  @apply_draws(call)
  @fill_by_workers(call)
  if @is_hash_seed_fixed { @fill_sets_unseen(call) }
  @order_result(call, result)
}

// Whether a worker is told to return a listing, or joblib to return results as they finish.
fn is_unordered_by(name: Str, arguments: Arguments) -> Bool {
  if name == "joblib.Parallel" {
    return arguments.get(none, ["return_as"]).text() == "generator_unordered"
  }

  arguments.positional.first() is some(task)
    and task.things is [:library(function)]
    and catalog.ordering(function) is :disorders
    and name != "builtins.map"
}

// The order of all that a call's result may be made from.
fn Tracer.order_given(self, call: ForeignCall, result: Value) -> Order {
  if call.name is "builtins.zip" | "itertools.zip_longest" | "builtins.map" {
    return if @has_columns(result) { Order {} } else { @order_of_tuples(call.arguments) }
  }

  given = call.data()

  // Python's own functions make a collection of the items that they're given, whatever those hold.
  is_flat = not catalog.is_lazy(call.name)
    and result.things.all(thing => thing is :object(id) and @kind(id) is :collection(_) | :iterator)
  if is_flat { return @order_of(given) }
  if not result.things.has(:unknown) { return @order_within(given) }

  // What's unknown says nothing of its arguments' origins, so this has to.
  @order_within(given)
    .plus(@order_of_datasets(call.at, given))
    .plus(Order.cut_by(@origin_of(given)))
}

fn Tracer.order_result(edit self, call: ForeignCall, take result: Value) -> Value {
  at = call.at
  ordering = catalog.ordering(call.name)
  is_unrelated = ordering is :ignores | :looks_up | :takes or result.constant() is not none
  order = if is_unrelated { Order {} } else { @order_given(call, result) }
  match ordering {
    :disorders if call.name == "os.walk" => {
      direction = call.arguments.get(1, ["topdown"]).without(:absent)
      @walk(at, result, direction.things.all(thing => @answer(:is_true, thing) == true))
    }
    :disorders if call.name.ends_with("as_completed") => {
      // Each job's result has the order that its task returned.
      jobs = @order_of(either_of(@collections_in(call.data()).map(id => @entries(id))))
      for id in @collections_in(result) {
        @state.heap.revise(id, :any_item, @tick(), job => Value { ..job, order: jobs })
      }

      @ordered(at, result, @new_disorder(at))
    }
    :disorders => @ordered(at, result, @new_disorder(at).plus(order.sorted()))
    :makes_set => {
      parts = either_of([call.owner] + call.arguments.all())
      membership = @membership(parts)

      // A union that's followed has its own members, even those that a paused function yielded.
      is_followed = @is_hash_seed_fixed
        and catalog.last_name(call.name) == "union"
        and @collections_in(result).size == result.things.size
      if is_followed and membership is :unsteady { return @ordered(at, result, order) }
      @ordered(at, @ordered_set(at, result, membership), order)
    }
    :subtracts => {
      left = @ordered_set(at, result, @membership(call.subject()))
      @ordered(at, left, @order_of(call.subject()).plus(order.sorted()))
    }
    :fills => {
      if not call.owner.references().is_empty() { @fill(call.owner, @order_added(call)) }
      @ordered(at, result, order)  // as by `np.append`
    }
    :keeps if @is_limited(call) => @ordered(at, result, order.cut())
    :keeps => @ordered(at, result, order)
    :cuts => @ordered(at, result, order.cut())
    :sorts
      if call.arguments.named.has("return_index") or call.arguments.named.has("return_inverse") =>
        @unique_with_positions(call, result, order)
    :sorts if call.has_key() or call.is_by_row() => @ordered(at, result, order)
    :sorts => {
      rows = either_of(@collections_in(result).map(id => @entries(id)))
      @ordered(at, result, order.sorted().plus(@order_of_firsts(rows)))
    }
    :measures if call.is_by_row() or @is_concatenation(call) => @ordered(at, result, order)
    :measures if not call.has_key() => result.influenced_by(order.contents())
    :measures | :locates =>
      result.influenced_by(@order_of(call.subject()).plus(call.arguments.more_order).by_position())
    :tests => @ordered(at, result, @order_within(call.subject()).plus(order.sorted()))
    // The results of `map_async` are a list to the tracer.
    :looks_up if call.arguments.positional.is_empty() => @ordered(at, result, @order_of(call.owner))
    :looks_up if call.owner.objects().any(id => @has_entries(id)) => {
      if call.name == "setdefault" { @fill(call.owner) }
      filed_under(call.arguments.get(0), result)
    }
    :looks_up =>
      @ordered(at, result, @order_under(call.owner, call.arguments.get(0).text() else ""))
    :makes_dict => @ordered(at, result, order.keyed())
    :takes if call.name == "pop" and @is_by_key(call) => result
    :takes if call.subject().objects() is [only] and @is_walk(only) => result  // It's the top.
    :takes => @take_next(call, result)
    :ignores if call.name == "builtins.len" => @ordered_length(call, result)
    :ignores => result
  }
}

fn Tracer.is_by_key(self, call: ForeignCall) -> Bool {
  not @mappings_in(call.owner).things.is_empty() or @is_column(call.arguments.get(0))
}

// Whether a call may stop short of the end of its data, as `zip(range(n), xs)` does.
fn Tracer.is_limited(self, call: ForeignCall) -> Bool {
  given = call.arguments
  match call.name[..] {
    "collections.deque" => given.get(1, ["maxlen"]).or_none().constant() is not some(:nothing)
    "builtins.zip" => given.positional.any(column => {
      is_counter = column == given.positional[0] and @holds_numbers(column)
      @order_of(column).is_stable() and (is_counter or @size_of(column).constant() is not none)
    })
    "most_common" => not given.positional.is_empty()
    "drop_duplicates" => given.positional.size + given.named.size > 0
    else => false
  }
}

// A length is the same in any order, unless it's that of one item that was taken by position.
fn Tracer.ordered_length(edit self, call: ForeignCall, take length: Value) -> Value {
  measured = call.subject()
  is_drawn = measured.origin.marks.any(mark => mark is :draw(_))  // It may be an array of them.
  order = if is_drawn { Order {} } else { Order.cut_by(measured.origin) }
  @ordered(call.at, length.influenced_by(@position_in(measured)), order)
}

// As in `sum(lists, [])`.
fn Tracer.is_concatenation(self, call: ForeignCall) -> Bool {
  call.name == "builtins.sum" and not @collections_in(call.after_subject(["start"])).is_empty()
}

// The order of what a draw picks from, takes its weights from, or gives a number to each item of.
fn Tracer.order_drawn_on(self, call: ForeignCall) -> Order {
  method = catalog.last_name(call.name)
  if catalog.takes_no_data(method) { return Order {} }
  named = call.arguments.named.filter((name, _) => name is not "size" | "k" | "n")
  given = ForeignCall { ..call, arguments: Arguments { ..call.arguments, named } }.data()

  // It doesn't matter to a shuffle what order each of the items is in.
  order = if catalog.has_population(method) { @order_of(given) } else { @order_within(given) }
  order.plus(@order_of_datasets(call.at, given)).plus(Order.cut_by(@origin_of(given)))
}

fn Tracer.spoil(edit self, draw: Site, order: Order) {
  if order.source() is some(source) { _ = @trace.spoiled.get_or_insert(draw, source) }
}
