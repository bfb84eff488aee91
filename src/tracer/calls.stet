part of tracer

data Arguments {
  positional: List<Value> = [],
  named: Map<Text, Value> = Map(),
  more: Value = Value {},          // any number of further positional ones
  more_count: Origin = Origin {},  // what their number depends on
  more_order: Order = Order {},
  more_named: Value = Value {},  // any number under names that aren't known
  more_names: Value = Value {},  // those names, with their order and what their number depends on
  has_spread: Bool = false,      // some of the positional ones may have come by `*`
  sources: List<Given> = [],     // what went into `more`, where that's known
  owner: Order = Order {},       // that of the data whose method is called
}

// An argument, or a collection of them.
data Given { value: Value, is_spread: Bool = false }

// The argument at this position or with one of these names. It's absent if it may be left out.
fn Arguments.get(self, position: Size?, names: [Str] = []) -> Value {
  if position is some(at) and @positional.get(at) is some(value) { return value }
  for name in names {
    if @named.get(name) is some(value) { return value }
  }

  var found = Value.of(:absent)
  if position is not none { found.add(@more) }
  if not names.is_empty() { found.add(@more_named) }
  found
}

// Any arguments, or none, each of which is this value.
fn Arguments.any(value: Value) -> Arguments {
  Arguments { more: value, more_named: value, more_names: value }
}

fn Tracer.unseen_arguments(self) -> Arguments { Arguments.any(@unknown("a caller's argument")) }

fn Arguments.all(self) -> List<Value> { @positional + @named.values() + [@more, @more_named] }

// The positional ones, with `more` as the last if there may be any.
fn Arguments.unnamed(self) -> List<Value> {
  if @more.things.is_empty() { @positional } else { @positional + [@more] }
}

// The order of one that's taken from `more` by its position. A library may return several arrays,
// each in the order that it was given.
fn Arguments.order_of_one(self) -> Order {
  if is_untracked(@more) { @more_order } else { @more_order.cut() }
}

// The arguments after the function that comes first.
fn Arguments.after_first(self) -> Arguments {
  Arguments { ..self, positional: @positional.last_items(max(@positional.size - 1, 0)) }
}

fn Arguments.only_named(self) -> Arguments {
  Arguments { named: @named, more_named: @more_named, more_names: @more_names }
}

// The positional ones, each of which is changed in the same way.
fn Arguments.map_unnamed<E>(self, change: fn(Value) -> Value fails E) -> Arguments {
  Arguments {
    positional: @positional.map(value => change(value)),
    more: if @more.things.is_empty() { Value {} } else { change(@more) },
    more_count: @more_count,
    more_order: @more_order,
  }
}

fn Arguments.push(edit self, take value: Value) {
  if @more.things.is_empty() { return @positional.push(value) }
  @more.add(value)
  @sources.push(Given { value })
}

// The positional arguments as they were written, with what was spread still together.
fn Arguments.as_given(self) -> List<Given> {
  is_lost = @sources.is_empty() and not @more.things.is_empty()
  rest = if is_lost { [Given { value: Value.of(:unknown), is_spread: true }] } else { @sources }
  @positional.map(value => Given { value }) + rest
}

fn Tracer.arguments(edit self, at: Site, given: [Argument]) -> Arguments {
  var arguments = Arguments {}
  for argument in given {
    match argument {
      :plain(expression) => arguments.push(@evaluate(expression))
      :keyed(:constant(:text(name)), expression) => arguments.named[name] = @evaluate(expression)
      :keyed(_, _) => panic("a keyword is always a name")
      :spread(expression) => @spread(at, @evaluate(expression), edit arguments)
      :spread_keyed(expression) => @spread_keyed(at, @evaluate(expression), edit arguments)
    }
  }

  arguments
}

// How many items a value has, if each tuple that it may be has that many, all in known positions.
fn Tracer.row_size(self, value: Value) -> Int? {
  is_rows = value.things.all(thing => {
    thing is :object(id)
      and @kind(id) is :collection(:sequence)
      and @read(id, :any_item).things == [:absent]
  })

  if is_rows and @size_of(value).constant() is some(:integer(size)) { size } else { none }
}

fn Tracer.spread(edit self, at: Site, value: Value, edit arguments: Arguments) {
  arguments.has_spread = true
  if @take_columns(value) is some(columns) {
    for column in take columns { arguments.push(column) }
  } else if @row_size(value) is some(size) {
    for position in 0..size { arguments.push(@index(at, value, integer_value(position))) }
  } else {
    @spread_any(at, value, edit arguments)
    @read_to_end(value)
  }
}

// Adds a value's items without telling them apart.
fn Tracer.spread_any(edit self, at: Site, value: Value, edit arguments: Arguments) {
  arguments.more.add(@items(at, value))
  arguments.more_count.add(@count_of(value))
  arguments.more_order.add(@order_of(value))
  arguments.sources.push(Given { value, is_spread: true })
}

fn Tracer.spread_keyed(edit self, at: Site, value: Value, edit arguments: Arguments) {
  merged = @new_collection(at, :mapping)
  @update(at, merged, value)
  arguments.more_named.add(@read(merged, :any_item).without(:absent))
  names = @read(merged, :any_key).without(:absent).influenced_by(@read(merged, :size).origin)
  arguments.more_names.add(Value { ..names, order: @order_of(Value.object(merged)) })
  for key in @entry_keys(merged) {
    if key is :name(name) { arguments.named[name] = @entry(merged, text_value(name)) }
  }
}

// An object stands for its own __dict__, but its class may have an `update` that isn't the dict's.
fn is_dict_of_object(expression: Expression) -> Bool {
  expression is :attribute(_, _, "__dict__") | :call(_, :variable(Variable { name: "vars", .. }), _)
}

// The `update` of a dict, or of an object's __dict__.
fn Tracer.dict_update(edit self, at: Site, owner: Value) -> Value {
  if owner.objects().size < owner.things.size { return @attribute(at, owner, "update", true) }
  Value { things: owner.objects().map(id => Thing.member(id, "update")), origin: owner.origin }
}

fn Tracer.evaluate_call(edit self, at: Site, callee: Expression, given: [Argument]) -> Value {
  :attribute(spot, holder, name) = callee else {
    function = @evaluate(callee)
    return @call(at, function, @arguments(at, given))
  }

  owner = @evaluate(holder)
  if name == "__hash__" and given.is_empty() {
    return @call(at, Value.of(:library("builtins.hash")), Arguments { positional: [owner] })
  }

  method = if name == "update" and is_dict_of_object(holder) {
    @dict_update(@site(spot), owner)
  } else {
    @attribute(@site(spot), owner, name, is_called: true)
  }

  arguments = @arguments(at, given)
  result = @call(at, method, arguments)
  if not @has_disorder { return result }
  if owner.things == [:library("builtins.list")] and given is [:plain(list), ..] {
    // As in `list.sort(xs)`.
    rest = Arguments { ..arguments, positional: arguments.positional[1..] }
    @change_order(list, ForeignCall { at, name, owner: arguments.get(0), arguments: rest })
  } else {
    @change_order(holder, ForeignCall { at, name, owner, arguments })
  }

  result
}

fn Tracer.call_method(edit self, at: Site, owner: Value, name: Str, arguments: Arguments) -> Value {
  @call(at, @attribute(at, owner, name, is_called: true), arguments)
}

// This keeps the tracer within its stack. A call takes two or three levels of sites.
const max_site_depth = 1000

fn Tracer.cut_short(edit self, at: Site) -> Value {
  @trace.cut_short.add(@trace.uncalled_function(at) else root)
  @unknown(@trace.places[at].text)
}

fn Tracer.call(edit self, at: Site, function: Value, arguments: Arguments) -> Value {
  if @depths[at] > max_site_depth { return @cut_short(at) }
  targets = function.things.group_by(thing => thing.target()).values()
  @either(at, function.origin, targets, (tracer, things) => {
    tracer.call_in_order(
      at,
      Value { things, origin: function.origin, order: function.order },
      arguments,
    )
  })
}

// The callee's things differ only in which objects they belong to.
fn Tracer.call_target(edit self, at: Site, callee: Value, arguments: Arguments) -> Value {
  match callee.things[0] {
    :library(name) => {
      implied = @imply_by(at, name, arguments)
      @call_library(at, name, arguments).plus(implied)
    }
    :object(id) => match @kind(id) {
      :function(_) => @invoke(at, callee, arguments)
      :class(_) => @instantiate(at, callee, arguments)
      :wrapper(:partial | :delayed) => @call_partial(at, callee, arguments)
      :wrapper(:dask) => @call_delayed(at, callee, arguments)
      :wrapper(:compiled) => @call_compiled(at, callee, arguments)
      :instance => @call_instance(at, callee, arguments)
      :pool(pool) => @call_parallel(at, pool, arguments)
      else => @call_unknown(at, arguments)
    }
    :method(_, _) => {
      var receivers = Value { origin: callee.origin }, functions = Value { origin: callee.origin }
      for thing in callee.things {
        :method(receiver, function) = thing else panic("a target is all methods or none")
        receivers.add(Value.object(receiver))
        functions.add(Value.object(function))
      }

      var with_receiver = copy arguments
      with_receiver.positional.insert(0, receivers)
      @call_target(at, functions, with_receiver)
    }
    :member(_, name) => {
      owners = callee.references()
      if @hindsight.has_workers { @note_wait(at, callee, name, arguments) }
      if name == "compute" and owners is [task] and @kind(task) is :task {
        @compute([Value.object(task)])
      }

      if @kind(owners[0]) is :generator(_) {
        @trace.picks.get_or_insert(at, Origin {}).add(callee.origin)
      }

      // An older Id stands for many objects, so chance may choose among them too.
      options = if owners is [only]
          and only.is_older
          and not callee.origin.chance().marks.is_empty() {
        [only, only]
      } else {
        owners
      }

      @either(@below(at, :role("owner")), callee.origin.chance(), options, (tracer, id) => {
        tracer.call_member(at, id, callee.origin, name, arguments)
      })
    }
    :member_of_unknown(name) => @call_unknown_member(at, callee.origin, name, arguments)
    :member_of_data(name) => @call_data(at, callee.origin, name, arguments)
    else => @call_unknown(at, arguments)
  }
}

// `pick` is what chose this object.
fn Tracer.call_member(
  edit self,
  at: Site,
  id: Id,
  pick: Origin,
  name: Str,
  arguments: Arguments,
) -> Value {
  if @call_racing(at, id, name, arguments) is some(answer) { return answer }
  if is_full_wait(name, arguments) { @read_to_end(Value.object(id)) }
  match @kind(id) {
    :generator(_) => @call_generator(at, id, name, arguments)
    :wrapper(:property) if name == "setter" => {
      @write(id, :setter, arguments.get(0))
      Value.object(id)
    }
    :wrapper(:dask) => @call_unknown_member(at, pick, name, arguments)
    :pool(pool) => @call_pool_member(at, id, pool, name, arguments)
    :task => @call_task(at, id, name, arguments)
    :instance if @is_thread_method(id, name) => @call_thread(at, id, pick, name, arguments)
    :instance if name == "__init__" => @initialize_base(at, id, arguments)
    :paused(_) | :iterator | :collection(_) if name == "__next__" =>
      @next_item(at, Value.object(id), Value.of(:absent))
    :blob => @call_blob(at, id, name, arguments)
    :parser => @call_parser(at, id, name, arguments)
    :collection(_) | :iterator | :instance | :module(_) => @call_collection(at, id, name, arguments)
    else => @call_unknown(at, arguments)
  }
}
