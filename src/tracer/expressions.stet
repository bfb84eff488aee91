part of tracer

fn Tracer.evaluate(edit self, expression: Expression) -> Value {
  value = @value_of(expression)
  if @hindsight.has_workers { @doubt_if_raced(value) }

  // Values are merged by comparing their parts in pairs.
  parts = value.things.size + value.origin.marks.size
  @work += parts * parts
  value
}

fn Tracer.value_of(edit self, expression: Expression) -> Value {
  match expression {
    :constant(constant) => Value.of(:constant(constant))
    :variable(variable) => {
      value = @variable(variable)
      @note_fetch(variable, value)
      value
    }
    :attribute(spot, owner, name) => {
      value = @evaluate(owner)
      @attribute(@site(spot), value, name, is_called: false)
    }
    :call(spot, callee, arguments) => @evaluate_call(@site(spot), callee, arguments)
    :index(spot, owner, key) => @evaluate_index(@site(spot), owner, key)
    :slice(spot, owner, bounds, is_whole) => {
      whole = @evaluate(owner)
      at = @site(spot)
      keys = bounds.map(bound => @evaluate_key(at, bound))
      part = @ordered_slice(at, @operate(at, :repetition, [whole] + keys), whole, keys, is_whole)
      part.plus(@imply(at, whole, "__getitem__"))
    }
    :operation(spot, operator, operands) => @evaluate_operation(@site(spot), operator, operands)
    :collection(spot, shape, entries) => {
      at = @site(spot)
      id = @new_collection(at, shape)
      for entry in entries { @collect(at, id, entry) }
      Value.object(id)
    }
    :comprehension(spot, shape, body) => {
      id = @new_collection(@site(spot), shape)
      outer = replace(edit @collecting, id)
      end = @follow(@state, tracer => tracer.run(body))
      @collecting = outer
      @resume(end)
      Value.object(id)
    }
    :function(spot, code, defaults) => @define(@site(spot), code, defaults)
    :choice(test, if_yes, if_no) => @choose(test, if_yes, if_no)
    :bind(variable, inner) => {
      value = @evaluate(inner)
      @set_variable(variable, value)
      value
    }
    :class(spot, code, bases) => @define_class(@site(spot), code, bases)
    :decorate(spot, decorator, inner) =>
      @decorate(@site(spot), @evaluate(decorator), @evaluate(inner))
    :await(spot, inner) => @await(@site(spot), @evaluate(inner))
    :yield(spot, item) => @yield(spot, @evaluate(item))
  }
}

// Where a value comes from, when it's used as data.
fn Tracer.origin_of(self, value: Value) -> Origin {
  var origin = value.origin, pending = copy value.things, seen = Set<Id>()
  while pending.pop() is some(thing) {
    match thing {
      :library(name) => if catalog.role(name) is not :computes { origin.add(@unknown(name).origin) }
      :object(id) if @kind(id) is :collection(_) | :iterator | :blob => if seen.add(id) {
        if @kind(id) is :iterator { origin.add(@turns_since(@state.heap.born(id))) }
        for key in @state.heap.keys(id) {
          if key is :deferred { continue }
          inner = @read(id, key).present()
          origin.add(inner.origin)
          pending.extend(inner.things)
        }
      }
      :part(id) => origin.add(@read(id, :any_item).origin.plus(@read(id, :any_key).origin))
      :object(id) if @kind(id) is :function(_) | :class(_) => {}
      :object(_) | :member(_, _) | :method(_, _) => origin.add(@unknown("an object").origin)
      else => {}
    }
  }

  origin
}
