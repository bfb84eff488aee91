// Draws that give many results at once, and the libraries that match those to data by position.
part of tracer

// An unstable order can change what a shuffle or a sample picks, but not how many. So a size that's
// read from the result depends on a twin of the draw, which takes the same numbers and meets no
// data.
fn Tracer.add_twin(edit self, draw: Site, stream: Stream) {
  if not @has_disorder or not @arrays.has(draw) { return }
  twin = @below(draw, :role("size"))
  @twins[draw] = twin
  @advance(Step { event: :draw(stream, twin), control: @control() })
}

// What a size depends on, if it's that of data with this origin.
fn Tracer.counted(self, origin: Origin) -> Origin {
  var counted = Origin {}
  for mark in origin.marks {
    match mark {
      :order(_) => {}
      :draw(site) => counted.marks.push_unique(:draw(@twins.get(site) else site))
      else => counted.marks.push(copy mark)
    }
  }

  counted
}

// An attribute such as `shape`.
fn Tracer.size_attribute(self, owner: Value, take found: Value) -> Value {
  origin = @origin_of(found)
  if @counted(origin) == origin or not @is_data(owner) and not owner.things.has(:unknown) {
    return found
  }

  Value {
    things: found.things.map(thing => if thing is :part(_) { :plain } else { thing }),
    origin: @counted(origin),
  }
}

// Whether a draw gives a number for each of many items, by one call or by a loop that has ended.
fn Tracer.is_many(self, draw: Site) -> Bool {
  @arrays.has(draw)
    or @trace.actions.last_where(action => action.site == draw) is some(action)
      and action.guards.any(guard => guard.kind is :turns and not @open_loops().has(guard.site))
}

// Spoils the draws whose results go to an unstable order's items, one to each.
fn Tracer.match_rows(edit self, columns: [Value], counts: fn(read Tracer, Site) -> Bool) {
  order = @order_of(either_of(columns))
  if order.is_stable() { return }
  for column in columns.filter(column => @order_of(column).is_stable()) {
    for draw in @draws_in(column).filter(draw => counts(self, draw)) { @spoil(draw, order) }
  }
}

// The arrays that a library is given, on their own or in a list or a dict of them.
fn Tracer.columns_of(self, call: ForeignCall) -> List<Value> {
  var columns = List<Value>()
  for value in [call.owner] + call.arguments.all() {
    inner = @collections_in(value).flat_map(id => @entry_keys(id).map(key => @read(id, key)))
    columns.append(
      if inner.is_empty() or not @order_of(value).is_stable() { [copy value] } else { inner }
    )
  }

  columns
}

// Follows a library's call that applies earlier draws to the data that it's given.
fn Tracer.apply_draws(edit self, call: ForeignCall) {
  match catalog.application(call.name) {
    none => {}
    some(:indexes) => @match_rows([call.owner] + call.arguments.all(), (_, _) => true)
    some(:pairs) => @match_rows(@columns_of(call), (tracer, draw) => tracer.is_many(draw))
    some(:fits) => {
      models = if call.owner.things.is_empty() {
        call.arguments.get(0, ["estimator"]).plus(call.arguments.get(none, ["cv"]))
      } else {
        call.owner
      }

      order = @order_within(either_of(call.arguments.all()))
      for draw in @draws_in(models) { @spoil(draw, order) }
    }
  }
}

// What a library makes is unknown, and so doesn't show the draws that it was made from.
fn Tracer.keep_draws(self, name: Str, arguments: Arguments, edit result: Value) {
  if not result.things.has(:unknown) or not catalog.keeps_draws(name) { return }
  for draw in @draws_in(either_of(arguments.all())) { result.order.add(Order.of(:drawn(draw))) }
}

// A library gets the items of one of the user's objects by code that isn't followed. To see their
// order, a copy of the tracer goes through them.
fn Tracer.order_of_datasets(self, at: Site, value: Value) -> Order {
  var order = Order {}
  for id in value.objects().filter(id => @kind(id) is :instance and not @is_probing) {
    is_dataset = ["__getitem__", "__iter__"].any(name => @special(id, name).things != [:absent])
    if not is_dataset or @state.heap.reach([id]).all(held => @is_in_order(held)) { continue }
    var probe = Tracer { ..self, is_probing: true }
    _ = probe.follow(probe.state, tracer => {
      _ = tracer.items(at, Value.object(id))
      found = tracer.state.heap.order(id).tags
      order.tags.extend(found.filter(tag => (tag.source() else 0) < @trace.places.size))
    })
  }

  order
}

fn Tracer.is_in_order(self, id: Id) -> Bool {
  @order_of(Value.object(id)).is_stable() and @entries(id).order.is_stable()
}
