part of tracer

data Arguments { positional: List<Value> = [], named: Map<Text, Value> = Map() }

// The argument at this position or with one of these names. It's absent if it may be left out.
fn Arguments.get(self, position: Size?, names: [Str] = []) -> Value {
  if position is some(at) and @positional.get(at) is some(value) { return value }
  for name in names {
    if @named.get(name) is some(value) { return value }
  }

  Value.of(:absent)
}

fn Arguments.all(self) -> List<Value> { @positional + @named.values() }

fn Tracer.arguments(edit self, given: [Argument]) -> Arguments {
  var arguments = Arguments {}
  for argument in given {
    match argument {
      :plain(expression) => arguments.positional.push(@evaluate(expression))
      :keyed(:constant(:text(name)), expression) => arguments.named[name] = @evaluate(expression)
      else => panic("this argument isn't followed yet")
    }
  }

  arguments
}

fn Tracer.evaluate_call(edit self, at: Site, callee: Expression, given: [Argument]) -> Value {
  function = @evaluate(callee)
  arguments = @arguments(given)
  match function.things {
    [:library(name)] => @call_library(at, name, arguments)
    [:member(id, name)] => @call_generator(at, Value.object(id), name, arguments)
    else => @call_unknown(at, arguments)
  }
}
