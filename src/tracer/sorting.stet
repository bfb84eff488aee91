// Changes to a list that give it an unstable order, or mend one.
part of tracer

// The order that a call of `append`, `extend` or the like gives its collection.
fn Tracer.order_added(self, call: ForeignCall) -> Order {
  if not catalog.adds_many(call.name) { return Order {} }
  @order_of(ForeignCall { ..call, owner: Value {} }.data())
}

// Data that isn't an object has its order in the variable or the field that it's read from.
fn Tracer.revise_order(edit self, holder: Expression, change: nonblocking fn(Order) -> Order) {
  cell = @cell(holder) else return
  before = @state.heap.read(cell.owner, cell.key).order
  after = change(before)
  if after != before and (after.covers(before) or not cell.owner.is_older) {
    @set_cell_order(cell, after)
  }
}

fn Tracer.set_cell_order(edit self, cell: Cell, order: Order) {
  @state.heap.revise(cell.owner, cell.key, @tick(), value => Value { ..value, order })
}

fn is_untracked(value: Value) -> Bool {
  value.things.any(thing => thing is :plain | :unknown | :part(_))
}

// Follows what a method that has just been called did to the order of its owner.
fn Tracer.change_order(edit self, holder: Expression, call: ForeignCall) {
  if call.name == "sort" and not call.has_key() and not call.is_by_row() {
    @reorder(holder, call.owner, order => order.sorted())
    if holder is :attribute(_, outer, name) | :index(_, outer, :constant(:text(name))) {
      @revise_order(outer, order => order.without_part(name))
    }

    if holder is :index(_, outer, key) { @note_sorted_key(outer, key) }
  } else if call.name == "clear" {
    @reorder(holder, call.owner, _ => Order {})
  } else if catalog.ordering(call.name) is :fills and is_untracked(call.owner) {
    var added = @order_added(call).plus(@order_of_turns_at(holder, call.owner))
    if call.name == "update" { added = added.keyed() }
    @revise_order(holder, order => order.plus(added))
  }
}

// What tells a key from others, if it's a constant or was set outside any loop.
fn key_name(key: Value) -> Text? {
  if key.constant() is some(constant) { "{constant}" } else { "set at {try key.stamp}" }
}

// A dict's lists may all be one object to the tracer, so this notes which of them was sorted.
fn Tracer.note_sorted_key(edit self, holder: Expression, index: Expression) {
  key = match index {
    :constant(constant) => Value.of(:constant(constant))
    :variable(variable) => @variable(variable)
    else => return
  }

  sorted = Order.of(:sorted_under(key_name(key) else return))
  cell = @cell(holder) else return
  [:object(id)] = @read(cell.owner, cell.key).things else return
  if id.is_older { return }
  @set_cell_order(Cell { owner: id, key: :any_item }, @read(id, :any_item).order.plus(sorted))
}

// Gives a list another order, as a sort does.
fn Tracer.reorder(
  edit self,
  holder: Expression,
  list: Value,
  change: nonblocking fn(Order) -> Order,
) {
  if not list.order.is_stable() {
    // It may have been passed to the function that sorts it.
    callers = @cells_where((owner, value) => {
      owner != @running.frame
        and value.things == list.things
        and value.origin == list.origin
        and value.order == list.order
    })

    // Unknown data that looks the same may not be.
    if callers.size == 1 or not is_untracked(list) {
      for cell in callers.filter(cell => not cell.owner.is_older) {
        @set_cell_order(cell, change(list.order))
      }
    }
  }

  @revise_order(holder, change)
  is_certain = list.without(:constant(:nothing)).things is [:object(id)] and not id.is_older
  for id in list.objects().filter(id => @kind(id) is :collection(_) | :blob) {
    before = @state.heap.order(id)
    if change(before) == before { continue }
    @state.heap.set_order(id, change(before), @tick())
    if not is_certain and not @note_sort(list, id, before) {
      @leave_doubt(holder, list, id, before)
    }
  }
}

// Whether a sort is of a list that a loop has got to, as in `for group in groups: group.sort()`.
// One that every turn of such a loop makes is taken to sort them all.
fn Tracer.note_sort(edit self, list: Value, id: Id, before: Order) -> Bool {
  level = @loops.find_last_where(open => {
    list.origin.changes_with(open.site) and @state.heap.born(id) < open.began
  }) else return false

  OpenLoop { source, depth, .. } = @loops[level]
  is_short = @size_of(source).constant() is some(:integer(size)) and size < list.objects().size
  if source.things.is_empty() or source.order.has(:slice) or is_short { return false }
  sort = Sort {
    id,
    before,
    after: @state.heap.order(id),
    is_every_turn: @state.guards.size == depth,
  }

  @loops[level].sorts.push_unique(sort)
  true
}

data Sort { id: Id, before: Order, after: Order, is_every_turn: Bool }

// Gives the lists that a loop sorts their order after it, given whether it got to its end.
fn Tracer.settle_sorts(edit self, edit heap: Heap, open: OpenLoop, is_cut: Bool) {
  for sort in open.sorts.filter(sort => heap.has(sort.id)) {
    is_done = not is_cut and open.sorts.any(other => other.id == sort.id and other.is_every_turn)
    is_grown = not sort.before.covers(heap.order(sort.id))
    if is_done and not is_grown {
      heap.set_order(sort.id, sort.after, @tick())
    } else {
      heap.set_order(sort.id, heap.order(sort.id).plus(sort.before), @tick())
    }
  }
}

// Of the arrays that `np.unique` may return, only the first is sorted.
fn Tracer.unique_with_positions(
  edit self,
  call: ForeignCall,
  result: Value,
  order: Order,
) -> Value {
  if order.is_stable() { return result }
  at = @below(call.at, :role("positions"))
  others = @ordered(at, @blob(at, @origin_of(result)), order)
  @tuple(call.at, [@ordered(call.at, result, order.sorted()), others, others, others])
}

// What `os.walk` gives. Its folders come in a stable order if each one's subfolders are sorted.
fn Tracer.walk(edit self, at: Site, listing: Value, is_top_down: Bool) -> Value {
  origin = @origin_of(listing)
  order = @new_disorder(at)
  var row = [@blob(@below(at, :role("folder")), origin)].map(folder => copy folder)
  for name in ["subfolders", "files"] {
    id = @create(@below(at, :role(name)), :blob, is_many: true)
    @write(id, :wrapped, Value.of(:plain, origin))
    @add_order(id, order)
    row.push(Value.object(id))
  }

  walk = @collection_of(at, :iterator, @tuple(at, row), Value.of(:plain, origin))
  if is_top_down { @walks.add(at) }
  if @hindsight.sorted_walks.has(at) { walk } else { @ordered(at, walk, order) }
}

// Whether this is a walk that starts at the top.
fn Tracer.is_walk(self, id: Id) -> Bool { @kind(id) is :iterator and @walks.has(@maker(id)) }

// Called as a loop ends. One that stops at the first folder sees only the top.
fn Tracer.note_walk(edit self, open: OpenLoop) {
  [:object(id)] = open.source.things else return
  if not @state.heap.has(id) or not @is_walk(id) { return }
  at = @maker(id)
  subfolders = @below(at, :role("subfolders"))
  is_sorted = open.sorts.any(sort => {
    @parents[sort.id.site] == subfolders and sort.is_every_turn and sort.after.is_stable()
  })

  if is_sorted or not @trace.repeating.has(open.site) { @hindsight.sorted_walks.add(at) }
}

fn Tracer.cells_where(self, test: nonblocking fn(Id, Value) -> Bool) -> List<Cell> {
  var cells = List<Cell>()
  for owner in @state.heap.ids() {
    for key in @entry_keys(owner) {
      if test(owner, @state.heap.read(owner, key)) { cells.push(Cell { owner, key }) }
    }
  }

  cells
}

// Whichever of several lists was sorted is sorted under that name, and for the callers that passed
// it. Any other name for one of them may lead to one that wasn't.
fn Tracer.leave_doubt(edit self, holder: Expression, list: Value, id: Id, order: Order) {
  own = @cell(holder)
  for cell in @cells_where((_, value) => value.things.has(:object(id))) {
    value = @state.heap.read(cell.owner, cell.key)
    is_passed = cell.owner != @running.frame
      and @kind(cell.owner) is :frame | :module(_) | :instance
      and value.things == list.things
    if own != cell and not is_passed { @set_cell_order(cell, value.order.unsure().plus(order)) }
  }
}
