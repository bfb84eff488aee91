// The special methods of the user's that operators call, and built-ins such as `len`. Which of them
// Python picks isn't worked out, so each is only followed as one that may run, and vouches for
// nothing.
part of tracer

fn Tracer.implied_methods(self, id: Id, name: Str) -> Value {
  if @kind(id) is :collection(_) {
    names = catalog.passed_to_items(name)
    if names.is_empty() { return Value {} }
    items = @held_by(id).keys().filter(item => @kind(item) is :instance)
    return either_of(items.flat_map(item => names.map(passed => @implied_methods(item, passed))))
  }

  if @kind(id) is not :instance { return Value {} }
  var methods = @special(id, name)
  if methods.may_be_absent() {
    for other in catalog.stand_ins(name) { methods.add(@special(id, other)) }
  }

  methods.things.retain(thing => thing is :method(_, _))
  methods
}

// Follows a special method of whatever a value may be. Of its result, this returns the instances,
// whose own operators may be next, and what's left to chance.
fn Tracer.imply(
  edit self,
  at: Site,
  owner: Value,
  name: Str,
  other: Value = Value.of(:plain),
) -> Value {
  if @instantiated.is_empty() { return Value {} }
  methods = either_of(owner.objects().map(id => @implied_methods(id, name)))
  if methods.things.is_empty() { return Value {} }

  site = @below(at, :role(name))
  outer = replace(edit @is_implied, true)
  var result = Value {}
  end = @follow(@state, tracer => {
    result = tracer.either(site, owner.origin, [true, false], (inner, is_called) => {
      if not is_called { return Value {} }
      returned = inner.call(site, methods, Arguments { more: other })
      if not inner.coroutines_in(returned).is_empty() { return inner.await(site, returned) }
      inner.drain(site, Arguments { positional: [returned] }).get(0)
    })
  })

  @is_implied = outer
  @resume(end)
  instances = result.objects().filter(id => @kind(id) is :instance)
  Value.objects_of(instances).influenced_by(@origin_of(result).chance())
}

fn Tracer.evaluate_operation(
  edit self,
  at: Site,
  operator: Operator,
  operands: [Operand],
) -> Value {
  var values = List<Value>(), implied = Value {}
  for operand in operands {
    value = @evaluate(operand.value)
    if operand.own_method == "__contains__" { _ = @drain(at, Arguments { positional: [value] }) }
    if not @instantiated.is_empty() {
      left = either_of(values).plus(implied)
      if operand.left_method is some(name) { implied.add(@imply(at, left, name, value)) }
      if operand.own_method is some(name) { implied.add(@imply(at, value, name, left)) }
    }

    values.push(value)
  }

  @operate_in_order(at, operator, operands, values).plus(implied)
}

fn Tracer.evaluate_key(edit self, at: Site, key: Expression) -> Value {
  value = @evaluate(key)
  _ = @imply(at, value, "<key>")
  value
}

// Follows the special methods that one of Python's own functions calls.
fn Tracer.imply_by(edit self, at: Site, function: Str, arguments: Arguments) -> Value {
  if @instantiated.is_empty() { return Value {} }
  given = either_of(arguments.positional + [arguments.more])
  var implied = Value {}
  for name in catalog.methods_called_by(function) { implied.add(@imply(at, given, name, given)) }
  if arguments.named.has("key") { return implied }
  for name in catalog.methods_called_on_items_by(function) {
    items = either_of(@collections_in(given).map(id => @entries(id))).plus(given)
    implied.add(@imply(at, items, name, items))
  }

  implied
}

// Python calls special methods in more places than these, so they're also traced as functions that
// no call was found for. A draw that's listed there still takes its numbers here, but isn't listed
// twice.
fn Tracer.unlist_implied_draws(edit self) {
  if @implied_draws.is_empty() { return }
  var listed = Set<(Size, Size, Text)>()
  for action in @trace.actions {
    if action.deed is not :draw or @implied_draws.has(action.site) { continue }
    if @trace.uncalled_function(action.site) is not none {
      listed.add(@trace.places[action.site].code())
    }
  }

  for edit action in @trace.actions {
    is_implied = action.deed is :draw and @implied_draws.has(action.site)
    if is_implied and listed.has(@trace.places[action.site].code()) { action.deed = :peek }
  }
}
