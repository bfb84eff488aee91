// The user's own functions, and their variables.
part of tracer

// The frames that hold a variable. There are several if a closure may come from several calls.
fn Tracer.owners(self, variable: Variable) -> Value {
  :enclosing(depth) = variable.scope else return Value.object(@modules[@running.module])
  var frames = Value.object(@running.frame)
  for _ in 0..depth { frames = @field(frames, :parent).without(:absent) }
  frames
}

// A field of each of the objects that a value may be.
fn Tracer.field(self, owner: Value, key: Key) -> Value {
  var found = Value { origin: copy owner.origin }
  for id in owner.objects() { found.add(@read(id, key)) }
  found
}

fn Tracer.set_field(edit self, owner: Value, key: Key, value: Value) {
  for id in owner.objects() {
    if id.is_older and @kind(id) is :instance {
      @mixed.extend(value.references().filter(held => held.is_older).map(held => held.site))
    }

    is_certain = owner.things.size == 1 and not id.is_older and @kind(id) is not :blob
    @write(
      id,
      key,
      if is_certain { copy value } else { (copy value).influenced_by(owner.origin) },
      is_certain,
    )
  }
}

fn Tracer.variable(self, variable: Variable) -> Value {
  found = @field(@owners(variable), :name(variable.name))
  if variable.scope is :enclosing(0)
      and found.things == [:absent]
      and @kind(@running.frame) is :class(_) {
    return @variable(Variable { ..variable, scope: :global })
  }

  if variable.scope is :global and found.things == [:absent] { return @unset_global(variable.name) }

  @or_unknown(found, variable.name)
}

fn Tracer.set_variable(edit self, variable: Variable, value: Value) {
  @set_field(@owners(variable), :name(variable.name), value)
}

fn Tracer.define(edit self, at: Site, code: Size, defaults: [(Text, Expression)]) -> Value {
  id = @create(at, :function(CodeId { module: @running.module, code }))
  @defined.add(CodeId { module: @running.module, code })
  @write(id, :parent, Value.object(@running.frame))
  for (name, expression) in defaults { @write(id, :default(name), @evaluate(expression)) }
  Value.object(id)
}

// What a call's frame starts with.
type Bindings = List<(Key, Value)>

fn Tracer.bind(edit self, at: Site, code: Code, function: Value, arguments: Arguments) -> Bindings {
  var bindings: Bindings = [(:parent, @field(function, :parent))], position = 0
  for parameter in code.parameters {
    name = parameter.name
    var value = match parameter.kind {
      :positional => arguments.get(position, [name])
      :keyword => arguments.get(none, [name])
      :rest => @rest(at, arguments, position)
      :rest_keyed => @rest_keyed(at, arguments, code)
    }

    if parameter.kind is :positional {
      is_spread = position >= arguments.positional.size and not arguments.named.has(name)
      if is_spread { value.order.add(arguments.order_of_one()) }
      position += 1
    }

    if value.may_be_absent() {
      option = @field(function, :option(name))
      value = if option.may_be_absent() {
        default = @field(function, :default(name)).as_default_for(value)
        value.plus(option).plus(default)
      } else {
        option
      }
    }

    bindings.push((:name(name), @or_unknown(value, "the parameter {name}")))
  }

  bindings
}

fn Tracer.rest(edit self, at: Site, arguments: Arguments, used: Size) -> Value {
  id = @new_collection(at, :sequence)
  for value in arguments.positional[min(used, arguments.positional.size)..] { @push(id, value) }
  if not arguments.more.things.is_empty() { @add_items(id, arguments.more, arguments.more_count) }
  @add_order(id, arguments.more_order)
  Value.object(id)
}

fn Tracer.rest_keyed(edit self, at: Site, arguments: Arguments, code: Code) -> Value {
  id = @new_collection(at, :mapping)
  named = arguments.named.filter(
    (name, _) => not code.parameters.any(
      own => own.name == name and own.kind is :positional | :keyword
    )
  )
  @update_from(at, id, Arguments { ..arguments.only_named(), named })
  Value.object(id)
}

// Calls one function, of which there may be several closures.
fn Tracer.invoke(edit self, at: Site, function: Value, arguments: Arguments) -> Value {
  id = function.objects()[0]
  :function(code) = @kind(id) else panic("only a function is invoked")
  callee = Callee { site: id.site, code }
  context = @below(at, :body(code))
  since = @tick()
  bindings = @bind(context, @code(code), function, arguments)
  if @code(code).kind is :generator {
    return Value.object(@put_off(context, :paused(code), bindings))
  }

  if @code(code).kind is :coroutine { return @make_coroutine(context, function, code, bindings) }

  cached = @field(function, :cached)
  result = if cached.things.is_empty() or cached.may_be_absent() {
    @start(context, callee, bindings)
  } else {
    @either(context, @turns(), [true, false], (tracer, is_new) => {
      if is_new {
        tracer.start(context, callee, bindings)
      } else {
        cached.influenced_by(tracer.turns())
      }
    })
  }

  if not cached.may_be_absent() { @set_field(function, :cached, cached.plus(result)) }
  _ = @state.heap.sweep(since, result, @tick())
  result
}

fn Tracer.enter(edit self, context: Site, callee: Callee, bindings: Bindings) -> Value {
  frame = @create(context, :frame)
  for (key, value) in bindings { @write(frame, key, copy value) }
  @entered.add(callee.code)
  if not @is_implied { @called.add(callee.code) }
  @callees.push(callee)
  end = @run_body(context, callee.code, frame)
  _ = @callees.pop()
  @resume(end)
  @read(frame, :result).present()
}

// Runs some code in a frame, and returns the state once it has returned.
fn Tracer.run_body(edit self, context: Site, code: CodeId, frame: Id) -> State? {
  caller = replace(edit @running, Activation {
    module: code.module,
    frame,
    context,
    outer_loops: @loops.size,
  })

  outer = replace(edit @exits, Exits {})
  guards = copy @state.guards
  gambles = @gamble_count()
  body = @code(code)
  _ = @follow(@state, tracer => {
    tracer.run(body.body)
    tracer.give_back(Value.nothing())
  })

  @running = caller
  returned = replace(edit @exits, outer).returned
  var end = try (if body.kind is :generator { @stopped(returned) } else { returned })
  end.guards = @past_gambles(guards, gambles)
  end
}

fn Tracer.give_back(edit self, take value: Value) {
  is_paused = @callees.last() is some(callee) and @code(callee.code).kind is :generator
  @write(@running.frame, :result, if is_paused { Value {} } else { value })
  @note_jump(@running.outer_loops)
  @exits.returned = @merge(@exits.returned.take(), @state)
  fail Ended {}
}

data Callee { site: Site, code: CodeId }

// A function that has called itself once is followed as a loop, whose turns are the deeper calls.
data Recursion {
  callee: Callee,
  pending: Id,  // holds the arguments of all the deeper calls, and their results
  head: State? = none,
  deeper: State? = none,
}

// A decorator's wrapper runs inside itself without any recursion, so closures are told apart, but
// only so far, since a recursion may make a new closure at each level.
const max_closures_deep = 8

fn Tracer.start(edit self, context: Site, callee: Callee, bindings: Bindings) -> Value {
  if @work > @effort and @entered.has(callee.code) { return @cut_short(context) }

  is_deep = @callees.count(running => running.code == callee.code) >= max_closures_deep
  open = @recursions.find_last_where(
    open => open.callee == callee or (is_deep and open.callee.code == callee.code)
  )
  if open is some(index) { return @defer(index, bindings) }
  if is_deep or @callees.has(callee) {
    @recurse(context, callee, bindings)
  } else {
    @enter(context, callee, bindings)
  }
}

fn Tracer.recurse(edit self, context: Site, callee: Callee, bindings: Bindings) -> Value {
  pending = @create(@below(context, :role("pending")), :frame)
  for (key, value) in bindings { @write(pending, key, copy value) }
  index = @recursions.size
  @recursions.push(Recursion { callee, pending })
  exits = @repeat(context, Origin {}, Value.object(pending), tracer => {
    tracer.recursions[index].head = tracer.state
    joined = bindings.map(((key, _)) => (key, tracer.read(pending, key)))
    end = tracer.follow(tracer.state, inner => {
      inner.write(pending, :result, inner.enter(context, callee, joined), is_certain: false)
    })

    tracer.finish(end)
    deeper = tracer.recursions[index].deeper.take() else fail Ended {}
    tracer.resume(tracer.merge(end, deeper))
  })

  _ = @recursions.pop()
  @resume(exits.finished)
  @read(pending, :result).present()
}

// Leaves a call to the recursion's next turn, and carries on with what the earlier turns did.
fn Tracer.defer(edit self, index: Size, bindings: Bindings) -> Value {
  pending = @recursions[index].pending
  for (key, value) in bindings { @write(pending, key, copy value, is_certain: false) }
  @recursions[index].deeper = @merge(@recursions[index].deeper.take(), @state)

  head = copy @recursions[index].head else panic("a turn records its head first")
  result = head.heap.read(pending, :result).present()
  if not head.heap.keys(pending).has(:result) { fail Ended {} }
  @state.heap.join(head.heap, Origin {}, @tick())
  @state.tip = @join_tips(@state.tip, head.tip)
  result
}
