// Operators on data with an unstable order, and which sets have one.
part of tracer

// Numbers hash alike in every run, so a set of them is stable.
fn Tracer.holds_numbers(self, value: Value) -> Bool {
  value.without(:absent).things.all(thing => {
    thing is :object(id) and @kind(id) is :collection(_) and @members(id).is_numbers()
  })
}

fn Tracer.members(self, id: Id) -> Value {
  if @kind(id) is :collection(:mapping) { @keys_of(id) } else { @entries(id) }
}

// Whether a set that's filled in a stable order puts these members in the same places in every run.
fn Tracer.is_placed_alike(self, members: Value) -> Bool {
  if members.is_numbers() { return true }
  @hashes_alike(members)
    and not @origin_of(@hashed_parts(members)).marks.any(mark => mark is :entropy(_))
}

// What's known of the members of a set that's about to be made.
type Membership =
  | numbers
  | steady  // they're placed alike, as the hash seed is fixed
  | unsteady

fn Tracer.membership(self, parts: Value) -> Membership {
  if @holds_numbers(parts) { return :numbers }
  if @is_placed_alike(parts) { :steady } else { :unsteady }
}

// Gives an order to a set that's made from others. The tracer may have mixed in members that were
// only subtracted, and may have taken it for a list, or for unknown data.
fn Tracer.ordered_set(edit self, at: Site, take made: Value, membership: Membership) -> Value {
  if membership is :unsteady { return @ordered(at, made, @new_disorder(at)) }
  for id in @collections_in(made) {
    if id.is_older { continue }
    var items = @state.heap.read(id, :any_item)
    if membership is :numbers {
      items.is_number = true
    } else {
      items.things.retain(thing => @hashes_alike(Value.of(thing)))
    }

    @state.heap.revise(id, :any_item, @tick(), _ => items)
  }

  made
}

// What a set's items depend on besides their own sources. They may change from run to run with the
// members' hashes.
fn Tracer.order_doubt(self, set: Id) -> Origin {
  is_sure = @is_hash_seed_fixed and @is_placed_alike(@entries(set))
  if is_sure { Origin {} } else { Origin.of(:unknown("the order of a set")) }
}

fn is_set_operator(method: Text?) -> Bool {
  method is some("__rand__" | "__ror__" | "__rsub__" | "__rxor__")
}

// A dict's keys and items combine as sets do.
fn Tracer.is_set_like(self, value: Value) -> Bool {
  value.order.has(:view) or value.objects().any(id => @kind(id) is :collection(:set))
}

// Applies an operator, and gives the result the orders of what went into it.
fn Tracer.operate_in_order(
  edit self,
  at: Site,
  operator: Operator,
  operands: [Operand],
  values: [Value],
) -> Value {
  if operands.is_empty() {
    return Value { ..@operate(at, operator, values), order: Order.of(:whole) }
  }

  makes_set = operands.any(operand => is_set_operator(operand.own_method))
    and values.any(value => @is_set_like(value))
  if not @has_disorder and not makes_set { return @operate(at, operator, values) }

  var parts = Value {}, order = Order {}, tested = Origin {}
  for position, value in values {
    method = operands[position].own_method
    is_formatted = method is some("__format__" | "__str__" | "__repr__")
    is_tested = method == "__contains__"
      or (makes_set and method == "__rsub__")
      or (operator is :scalar and not is_formatted and not @collections_in(value).is_empty())
    if is_tested { tested.add(@order_of(value).contents()) } else { parts.add(value) }
    if operator is :arithmetic and not @collections_in(value).is_empty() {
      order.add(@order_carried_by(value))
    }

    order.add(if is_tested { @order_of(value).sorted() } else { @order_of(value) })
  }

  // An operator on arrays matches their items by position.
  is_by_item = values.all(value => @collections_in(value).is_empty())
    and operands.all(operand => operand.own_method is not some("__rmatmul__" | "__contains__"))
  if is_by_item {
    @match_rows(values, (tracer, draw) => tracer.arrays.get(draw) != false and tracer.is_many(draw))
  }

  // An operator that works in place changes its left operand, so this is asked first.
  membership = if makes_set { @membership(parts) } else { Membership.unsteady }
  var result = @operate(at, operator, values)
  if makes_set { result = @ordered_set(at, result, membership) }
  if operator is :in_place | :merging {
    if makes_set and membership is :unsteady and order.is_stable() { order = @new_disorder(at) }

    // To add to an array or a number in place changes each of its items, whichever turn is first.
    @fill(
      Value { ..values[0], things: @collections_in(values[0]).map(id => Thing.object(id)) },
      order,
    )
    for id in @blobs_in(values[0]) { @add_order(id, order) }
  }

  @ordered(at, result, order).influenced_by(tested)
}

// Whether this is a set that's stable only if it's filled in a stable order. Of two members that
// collide, the first to come gets the place. A set of numbers is judged as it is with any hash
// seed.
fn Tracer.goes_by_filling(self, id: Id) -> Bool {
  @is_hash_seed_fixed and @kind(id) is :collection(:set) and not @entries(id).is_numbers()
}

// Gives such a set the order in which a call that isn't followed changes it.
fn Tracer.fill_sets_unseen(edit self, call: ForeignCall) {
  method = catalog.last_name(call.name)
  is_unbound = call.name.starts_with("builtins.set.") and catalog.ordering(method) is :fills
  if is_unbound or method is "intersection_update" | "difference_update" {
    target = call.subject()
    sets = Value.objects_of(target.objects().filter(id => @goes_by_filling(id)))
    given = if method == "add" { Order {} } else { @order_of(call.data()) }
    @fill(
      Value { ..target, things: sets.things },
      if method == "difference_update" { given.sorted() } else { given },
    )
  }

  // Whatever is handed a set's `add`, other than Python's own functions, may call it from threads.
  if call.name.starts_with("builtins.") { return }
  for thing in either_of(call.arguments.all()).things {
    if thing is :member(id, "add" | "update") and @goes_by_filling(id) {
      @add_order(id, @new_disorder(call.at))
    }
  }
}
