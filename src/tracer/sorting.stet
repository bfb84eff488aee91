// Changes to a list that give it an unstable order, or mend one.
part of tracer

// The order that a call of `append`, `extend` or the like gives its collection.
fn Tracer.order_added(edit self, call: ForeignCall) -> Order {
  if not catalog.adds_many(call.name) { return Order {} }
  var order = @order_of(ForeignCall { ..call, owner: Value {} }.data())

  // The tracer only adds the members of `update`'s first argument.
  for id in @collections_in(call.owner).filter(id => @kind(id) is :collection(:set)) {
    if not @holds_numbers(either_of(call.arguments.all())) { order.add(@new_disorder(@maker(id))) }
  }

  order
}

// Data that isn't an object has its order in the variable or the field that it's read from.
fn Tracer.revise_order(edit self, holder: Expression, change: nonblocking fn(Order) -> Order) {
  cell = @cell(holder) else return
  before = @state.heap.read(cell.owner, cell.key).order
  after = change(before)
  if after != before and (after.covers(before) or not cell.owner.is_older) {
    @set_cell_order(cell, after)
  }
}

fn Tracer.set_cell_order(edit self, cell: Cell, order: Order) {
  @state.heap.revise(cell.owner, cell.key, @tick(), value => Value { ..value, order })
}

fn is_untracked(value: Value) -> Bool {
  value.things.any(thing => thing is :plain | :unknown | :part(_))
}

// Follows what a method that has just been called did to the order of its owner.
fn Tracer.change_order(edit self, holder: Expression, call: ForeignCall) {
  if call.name == "sort" and not call.has_key() and not call.is_by_row() {
    @reorder(holder, call.owner, order => order.sorted())
  } else if call.name == "clear" {
    @reorder(holder, call.owner, _ => Order {})
  } else if catalog.ordering(call.name) is :fills and is_untracked(call.owner) {
    added = @order_added(call).plus(@order_of_turns_at(holder, call.owner))
    @revise_order(holder, order => order.plus(added))
  }
}

// Gives a list another order, as a sort does.
fn Tracer.reorder(
  edit self,
  holder: Expression,
  list: Value,
  change: nonblocking fn(Order) -> Order,
) {
  if not list.order.is_stable() {
    // It may have been passed to the function that sorts it.
    callers = @cells_where((owner, value) => {
      owner != @running.frame
        and value.things == list.things
        and value.origin == list.origin
        and value.order == list.order
    })

    if callers is [only] and not only.owner.is_older { @set_cell_order(only, change(list.order)) }
  }

  @revise_order(holder, change)
  is_certain = list.without(:constant(:nothing)).things is [:object(id)] and not id.is_older
  for id in list.objects().filter(id => @kind(id) is :collection(_) | :blob) {
    before = @state.heap.order(id)
    if change(before) == before { continue }
    @state.heap.set_order(id, change(before), @tick())
    if not is_certain { @leave_doubt(holder, list, id, before) }
  }
}

fn Tracer.cells_where(self, test: nonblocking fn(Id, Value) -> Bool) -> List<Cell> {
  var cells = List<Cell>()
  for owner in @state.heap.ids() {
    for key in @entry_keys(owner) {
      if test(owner, @state.heap.read(owner, key)) { cells.push(Cell { owner, key }) }
    }
  }

  cells
}

// Whichever of several lists was sorted is sorted under that name, and for the callers that passed
// it. Any other name for one of them may lead to one that wasn't.
fn Tracer.leave_doubt(edit self, holder: Expression, list: Value, id: Id, order: Order) {
  own = @cell(holder)
  for cell in @cells_where((_, value) => value.things.has(:object(id))) {
    value = @state.heap.read(cell.owner, cell.key)
    is_passed = cell.owner != @running.frame
      and @kind(cell.owner) is :frame | :module(_) | :instance
      and value.things == list.things
    if own != cell and not is_passed { @set_cell_order(cell, value.order.plus(order)) }
  }
}
