part of tracer

fn Tracer.evaluate(edit self, expression: Expression) -> Value {
  match expression {
    :constant(constant) => Value.of(:constant(constant))
    :variable(variable) => @variable(variable)
    :attribute(spot, owner, name) => {
      value = @evaluate(owner)
      @attribute(@site(spot), value, name)
    }
    :call(spot, callee, arguments) => @evaluate_call(@site(spot), callee, arguments)
    :operation(_, _, operands) => {
      var origin = Origin {}
      for operand in operands {
        value = @evaluate(operand)
        origin.add(@origin_of(value))
      }

      Value.of(:plain, origin)
    }
    :choice(test, if_yes, if_no) => @choose(test, if_yes, if_no)
    :bind(variable, inner) => {
      value = @evaluate(inner)
      @set_variable(variable, value)
      value
    }
    else => panic("this expression isn't followed yet")
  }
}

fn Tracer.variable(edit self, variable: Variable) -> Value {
  found = @read(@modules[@running.module], :name(variable.name))
  if found.things == [:absent] {
    Value.of(:library("builtins.{variable.name}"))
  } else {
    found.present()
  }
}

fn Tracer.set_variable(edit self, variable: Variable, value: Value) {
  @write(@modules[@running.module], :name(variable.name), value)
}

fn Tracer.attribute(edit self, _at: Site, owner: Value, name: Str) -> Value {
  var found = Value { origin: owner.origin }
  for thing in owner.things {
    found.add(match thing {
      :library(path) => @library_member(path, name)
      :object(id) => Value.of(:member(id, name))
      :constant(_) | :plain => Value.of(:plain)
      else => @unknown(".{name}")
    })
  }

  found.present()
}

// Where a value comes from, when it's used as data.
fn Tracer.origin_of(self, value: Value) -> Origin {
  var origin = value.origin
  for thing in value.things {
    match thing {
      :library(name) => if catalog.role(name) is not :computes {
        origin.add(Origin.of(:unknown(name)))
      }
      :object(_) => origin.add(Origin.of(:unknown("an object")))
      else => {}
    }
  }

  origin
}
