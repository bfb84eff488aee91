// What a loop over an unstable order builds, and what it leaves in its variables.
part of tracer

// The order that the open loops give to what's added to a collection that was made at this time. It
// gets none from a loop if it's the turn's own, as one that's filed under the turn's item is.
fn Tracer.order_of_turns(self, target: Value, made: Time) -> Order {
  var order = Order {}
  for open in @loops {
    if made < open.turn_began and not target.order.has(:item(open.site)) {
      order.add(@order_of_loop(open.site))
    }
  }

  order
}

// Notes that something has been added to whatever a value may be, besides its own order.
fn Tracer.fill(edit self, target: Value, order: Order = Order {}) {
  if not @has_disorder { return }
  for id in Set.of(target.objects() + @blobs_in(target)) {
    if @kind(id) is not :collection(_) | :blob and not @has_foreign_base(id) { continue }
    @add_order(id, @order_of_turns(target, @state.heap.born(id)).plus(order))
    if @kind(id) is not :collection(:set) or @goes_by_filling(id) {
      @add_order(id, @order_of_threads(id))
    }
  }
}

// The order of the threads that are adding to a collection at the same time, if this is one of
// them.
fn Tracer.order_of_threads(self, id: Id) -> Order {
  race = @race_in_thread(id, :size)
  Order {
    tags: race.marks.filter_map(mark => if mark is :race(call) {
      Tag.unstable(call)
    } else {
      none
    }),
  }
}

// A list's `append` may be handed to the workers, as a task or to be called as each one finishes.
fn Tracer.fill_by_workers(edit self, call: ForeignCall) {
  if not catalog.returns_job(call.name) and call.name != "add_done_callback" { return }
  callback = call.arguments.get(none, ["callback"])
  for thing in either_of([callback, call.arguments.get(0)]).things {
    :member(id, "append" | "extend") = thing else continue
    if @kind(id) is not :collection(_) { continue }
    @give_away(call.at, Value.object(id))
    @add_order(id, @new_disorder(call.at))
  }

  // The user's own `callback` isn't followed from here, so a copy of the tracer sees what it fills.
  if @is_probing or callback.objects().is_empty() and @callables_in(callback).things.is_empty() {
    return
  }

  var probe = Tracer { ..self, is_probing: true }
  since = probe.tick()
  end = probe.follow(probe.state, tracer => {
    _ = tracer.call(call.at, callback.without(:absent), tracer.unseen_arguments())
  }) else return

  for (id, key) in end.heap.written_since(since) {
    if key is not :size or not @state.heap.has(id) or @kind(id) is not :collection(_) { continue }
    @give_away(call.at, Value.object(id))
    @add_order(id, @new_disorder(call.at))
  }
}

// The same, for data that isn't an object.
fn Tracer.order_of_turns_at(self, holder: Expression, target: Value) -> Order {
  cell = @cell(holder) else return Order {}
  @order_of_turns(target, @state.heap.assigned(cell.owner, cell.key))
}

// The order of the open loops whose earlier turns may have made this value, as in `xs = xs + [x]`.
fn Tracer.order_carried_by(self, value: Value) -> Order {
  var order = Order {}
  for id in value.objects().filter(id => id.is_older) {
    for open in @loops.filter(open => open.began < @state.heap.born(id) < open.turn_began) {
      if not value.order.has(:item(open.site)) { order.add(@order_of_loop(open.site)) }
    }
  }

  order
}

// The item of a loop's turn, which no other turn gets.
fn Tracer.as_item(self, loop_site: Site, take item: Value) -> Value {
  var own = item
  if not own.order.tags.is_empty() { own.order = own.order.unsure() }
  if @passes.has(loop_site) { own.order.add(Order.of(:item(loop_site))) }
  own
}

// A dict's entry belongs to the turn whose item is its key.
fn filed_under(key: Value, take entry: Value) -> Value {
  var filed = entry
  if not filed.objects().is_empty() { filed.order.add(key.order.items()) }
  filed
}

// Whether a variable held a number or a flag before a loop, which its turns may count or add up in.
fn is_counter(before: Heap, cell: Cell) -> Bool {
  before.has(cell.owner)
    and before.read(cell.owner, cell.key).things
      .all(thing => thing is :plain or Value.of(thing).is_number)
}

// The arguments of a recursion's deeper calls are kept together, but each call has its own.
fn Tracer.variables_written(self, heap: Heap, since: Time) -> List<Cell> {
  heap.written_since(since)
    .filter(
      ((owner, key)) => key is :name(_) | :result
        and not @recursions.any(open => open.pending == owner)
    )
    .map(((owner, key)) => Cell { owner, key })
}

// Called as a turn ends. What the next one finds in a counter depends on its position.
fn Tracer.mark_counters(edit self, loop_site: Site, since: Time, before: Heap) {
  if not @passes.has(loop_site) { return }
  position = @order_of_loop(loop_site).by_position()
  for cell in @variables_written(@state.heap, since) {
    if not is_counter(before, cell) { continue }
    @state.heap.revise(cell.owner, cell.key, @tick(), value => (copy value).influenced_by(position))
  }
}

// The same value, once it's known not to depend on these positions.
fn Tracer.as_total(
  edit self,
  edit heap: Heap,
  value: Value,
  positions: Order,
  since: Time,
) -> Value {
  for id in value.objects().filter(id => heap.kind(id) is :blob and heap.born(id) > since) {
    heap.revise(id, :wrapped, @tick(), inner => inner.without_order(positions))
    heap.set_order(id, heap.order(id).minus(positions), @tick())
  }

  value.without_order(positions)
}

// A total is the same in any order. What else the turns wrote was built up in their order, or is
// the last one's.
fn Tracer.settle_order(edit self, edit heap: Heap, open: OpenLoop, before: Heap, is_cut: Bool) {
  if not @passes.has(open.site) { return }
  whole = @order_of_loop(open.site)
  order = if is_cut { whole.cut() } else { copy whole }
  positions = whole.cut().minus(order)
  for cell in @variables_written(heap, open.began) {
    value = heap.read(cell.owner, cell.key)
    is_new = is_untracked(value) or value.objects().any(id => {
      not before.has(id) and heap.kind(id) is :collection(_) | :iterator | :blob
    })

    var settled = Value { ..value, order: value.order.unsure() }
    if is_counter(before, cell) {
      settled = @as_total(edit heap, settled, positions, open.began)
    } else if is_new and value.stamp is none {
      settled.order.add(order)
    }

    if settled != value { heap.revise(cell.owner, cell.key, @tick(), _ => settled) }
  }

  // A loop that's left early has got to only some of its items.
  if not is_cut { return }
  var filled =
    heap.written_since(open.began).filter(((_, key)) => key is :size).map(((id, _)) => id)
  if @resumptions.last() is some(running) { filled.push(running.paused) }
  for id in filled.filter(id => before.has(id) and heap.has(id)) {
    if heap.kind(id) is :collection(_) or heap.order(id) != before.order(id) {
      heap.set_order(id, heap.order(id).plus(order), @tick())
    }
  }
}

// How many entries a collection has so far tells a turn that's filling it its position.
fn Tracer.position_in(self, collection: Value) -> Origin {
  var position = Origin {}
  for id in @collections_in(collection) {
    for open in @loops.filter(open => @read(id, :size).origin.changes_with(open.site)) {
      pass = @passes.get(open.site) else continue
      if @state.heap.born(id) < open.began and not pass.drained.has(id.site) {
        position.add(pass.order.by_position())
      }
    }
  }

  position
}

fn Tracer.mappings_in(self, value: Value) -> Value {
  ids = value.objects().filter(id => @kind(id) is :collection(:mapping))
  Value { ..value, things: ids.map(id => Thing.object(id)) }
}

// Follows `holder[index] = value`, and what it does to the order of its owner.
fn Tracer.store(edit self, at: Site, holder: Expression, index: Expression, value: Value) {
  owner = @evaluate(holder)
  key = @evaluate_key(at, index)
  if not @has_disorder { return @set_index(at, owner, key, value) }
  mappings = @mappings_in(owner)
  is_new = mappings.objects().any(id => @entry(id, key).may_be_absent())
  @set_index(at, owner, key, value)
  if is_new { @fill(mappings) }
  if mappings.things.size == owner.things.size { return }

  stored = @order_of(value)
  if key.order.has(:whole) { return @reorder(holder, owner, _ => stored) }
  @match_rows([owner, value], (tracer, draw) => tracer.is_many(draw))
  if key.text() is some(name) { return @store_part(holder, owner, name, value) }

  // What's stored by position goes where the order says, and what's stored by key goes at the end.
  @take_by(key, @positions_of(owner).cut())
  var order = @order_counted_by(key).cut()
  if index is :operation(_, :scalar, _) or @is_whole(key) { order.add(stored) }
  for id in @collections_in(owner) + @blobs_in(owner) { @add_order(id, order) }
  if @collections_in(owner).size == owner.things.size or owner.order.has(:preallocated) {
    return @revise_order(holder, own => own.plus(order))
  }

  for id in @blobs_in(owner) {
    @add_order(id, @order_of_turns(owner, @state.heap.born(id)).keyed())
  }

  if is_untracked(owner) {
    order.add(@order_of_turns_at(holder, owner).keyed())
    @revise_order(holder, own => own.plus(order))
  }
}

// Unknown data keeps no entries, so it notes the order of what's stored under each name.
fn Tracer.store_part(edit self, holder: Expression, owner: Value, name: Str, value: Value) {
  if not @has_disorder or not owner.things.has(:unknown) { return }
  stored = @order_of(value).held_as(name)
  @revise_order(holder, own => own.without_part(name).plus(stored))
}

// To look a key up in a defaultdict may add it.
fn Tracer.fill_default(edit self, owner: Value, key: Value) {
  for id in owner.objects().filter(id => @defaulting.has(id.site)) {
    @fill(Value { ..owner, things: [:object(id)] })
    @write(id, :any_key, key, is_certain: false)
  }
}
