part of tracer

data Arguments { positional: List<Value> = [], named: Map<Text, Value> = Map() }

// The argument at this position or with one of these names. It's absent if it may be left out.
fn Arguments.get(self, position: Size?, names: [Str] = []) -> Value {
  if position is some(at) and @positional.get(at) is some(value) { return value }
  for name in names {
    if @named.get(name) is some(value) { return value }
  }

  Value.of(:absent)
}

fn Arguments.all(self) -> List<Value> { @positional + @named.values() }

fn Tracer.arguments(edit self, given: [Argument]) -> Arguments {
  var arguments = Arguments {}
  for argument in given {
    match argument {
      :plain(expression) => arguments.positional.push(@evaluate(expression))
      :keyed(:constant(:text(name)), expression) => arguments.named[name] = @evaluate(expression)
      else => panic("this argument isn't followed yet")
    }
  }

  arguments
}

fn Tracer.evaluate_call(edit self, at: Site, callee: Expression, given: [Argument]) -> Value {
  function = @evaluate(callee)
  arguments = @arguments(given)
  @call(at, function, arguments)
}

fn Tracer.call(edit self, at: Site, function: Value, arguments: Arguments) -> Value {
  @either(at, function.origin, function.things, (tracer, thing) => match thing {
    :library(name) => tracer.call_library(at, name, arguments)
    :member(id, name) => tracer.call_generator(at, id, name, arguments)
    else => tracer.call_unknown(at, arguments)
  })
}
