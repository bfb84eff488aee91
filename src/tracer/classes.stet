// Classes, their instances, and attributes.
part of tracer

fn Tracer.define_class(edit self, at: Site, code: Size, bases: [Expression]) -> Value {
  code_id = CodeId { module: @running.module, code }
  id = @create(at, :class(code_id))
  @write(id, :parent, Value.object(@running.frame))
  @write(id, :name("__class__"), Value.object(id))
  for position, base in bases { @write(id, :base(position), @evaluate(base)) }
  @resume(@run_body(@below(at, :body(code_id)), code_id, id))
  Value.object(id)
}

// A class and all that it inherits from, in the order of a lookup. A shared base comes last.
fn Tracer.ancestors(self, class: Thing, below: [Thing] = []) -> List<Thing> {
  if below.has(class) { return [] }
  var line: List<Thing> = [class]
  :object(id) = class else return line
  for key in @state.heap.keys(id) {
    if key is not :base(_) { continue }
    for base in @read(id, key).things {
      inherited = @ancestors(base, below + [class])
      line.retain(earlier => not inherited.has(earlier))
      line.append(inherited)
    }
  }

  line
}

fn Tracer.classes_of(self, id: Id) -> List<Thing> {
  if @kind(id) is :class(_) { [:object(id)] } else { @read(id, :class).without(:absent).things }
}

// Looks a name up in an object's classes, or with `after` in those that super() would try.
fn Tracer.inherited(self, id: Id, name: Str, after: [Thing] = []) -> Value {
  var found = Value {}
  for class in @classes_of(id) {
    line = @ancestors(class)
    first = (line.find_where(ancestor => after.has(ancestor)) else -1) + 1
    var here = Value.of(:absent)
    for ancestor in line[first..] {
      if here.may_be_absent() and ancestor is :object(owner) {
        here = here.without(:absent).plus(@read(owner, :name(name)))
      }
    }

    found.add(here)
  }

  if found.things.is_empty() { Value.of(:absent) } else { found }
}

fn Tracer.has_foreign_base(self, id: Id) -> Bool {
  @classes_of(id).any(class => @ancestors(class).any(ancestor => match ancestor {
    :object(_) => false
    :library(name) => name is not "builtins.object" | "abc.ABC"
    else => true
  }))
}

// Whether this is an Enum whose members aren't numbers, whatever their values are.
fn Tracer.is_enum(self, id: Id) -> Bool {
  @kind(id) is :class(_)
    and @ancestors(:object(id)).any(ancestor => ancestor is :library("enum.Enum" | "enum.Flag"))
}

// What a lookup gives at once, and the methods that have to be called for the rest.
data Lookup { found: Value = Value {}, calls: Value = Value {} }

fn Tracer.settle(edit self, at: Site, lookup: Lookup, arguments: Arguments) -> Value {
  calls = lookup.calls.without(:absent).influenced_by(lookup.found.origin)
  if calls.things.is_empty() { return lookup.found }
  if lookup.found.things.is_empty() { return @call(at, calls, arguments) }
  @either(@below(at, :role("lookup")), lookup.found.origin, [true, false], (tracer, is_called) => {
    if is_called { tracer.call(at, calls, arguments) } else { lookup.found }
  })
}

fn methods_of(receiver: Id, functions: Value) -> Value {
  things = functions.things.map(thing => if thing is :object(function) {
    Thing.method(receiver, function)
  } else {
    thing
  })

  Value { things, origin: functions.origin }
}

// A special method such as __getitem__, which is absent if the object has none.
fn Tracer.special(self, id: Id, name: Str) -> Value { methods_of(id, @inherited(id, name)) }

// Binds what was found in a class to the object that it was asked of.
fn Tracer.bind_member(self, receiver: Id, member: Value, edit lookup: Lookup) {
  is_instance = @kind(receiver) is :instance
  lookup.found.origin.add(member.origin)
  lookup.found.order.add(member.order)
  for thing in member.without(:absent).things {
    :object(id) = thing else {
      lookup.found.add(Value { ..Value.of(thing), is_left_out: member.is_left_out })
      continue
    }

    match @kind(id) {
      :function(_) | :wrapper(:dask) if is_instance =>
        lookup.found.add(Value.of(:method(receiver, id)))
      :wrapper(:property) if is_instance =>
        lookup.calls.add(methods_of(receiver, @read(id, :wrapped)))
      :wrapper(:static_method) => lookup.found.add(@read(id, :wrapped))
      :wrapper(:class_method) => for class in @classes_of(receiver) {
        if class is :object(owner) { lookup.found.add(methods_of(owner, @read(id, :wrapped))) }
      }
      else => lookup.found.add(Value.of(thing))
    }
  }
}

fn Tracer.attribute(edit self, at: Site, owner: Value, name: Str, is_called: Bool) -> Value {
  var lookup = Lookup { found: Value { origin: owner.origin } }
  is_wide = owner.things.count(thing => thing is :library(_)) > max_library_names
  for thing in owner.things {
    match thing {
      :library(path) if not is_wide or catalog.is_random_module(path) =>
        lookup.found.add(@library_member(path, name))
      :object(id) | :part(id) => @look_up(id, name, is_called, edit lookup)
      :constant(:nothing) | :absent => {}
      :constant(_) | :plain =>
        lookup.found.add(Value.of(if is_called { :member_of_data(name) } else { :plain }))
      else => lookup.found.add(@unknown_member(name, is_called))
    }
  }

  @ordered_attribute(
    owner,
    name,
    is_called,
    @or_unknown(@settle(at, lookup, Arguments {}), ".{name}"),
  )
}

fn Tracer.unknown_member(self, name: Str, is_called: Bool) -> Value {
  if is_called { Value.of(:member_of_unknown(name)) } else { @unknown(".{name}") }
}

fn Tracer.has_attributes(self, id: Id) -> Bool {
  @kind(id) is :instance | :class(_) | :function(_) | :module(_)
}

// Whether a store under a name that can't be read may replace this. It's taken to leave code alone.
fn Tracer.is_setting(self, name: Str, value: Value) -> Bool {
  not name.starts_with("__") and value.things.any(thing => match thing {
    :object(id) => @kind(id) is not :function(_) | :class(_) | :module(_) | :wrapper(_)
    else => thing is not :library(_) | :absent
  })
}

fn Tracer.look_up(self, id: Id, name: Str, is_called: Bool, edit lookup: Lookup) {
  match @kind(id) {
    _ if @has_attributes(id) => {
      if name == "__dict__" { return lookup.found.add(Value.object(id)) }
      own = if @kind(id) is :class(_) { Value.of(:absent) } else { @read(id, :name(name)) }
      lookup.found.add(own.without(:absent))
      if not own.may_be_absent() { return }
      member = @inherited(id, name)
      @bind_member(id, member, edit lookup)
      if @is_enum(id) { lookup.found.is_number = false }
      if @is_setting(name, member) { lookup.found.add(@read(id, :any_item).without(:absent)) }
      if own.things != [:absent] or member.things != [:absent] { return }

      // A module stands for its own globals().
      is_of_fields = is_called and match @kind(id) {
        :instance => not @has_foreign_base(id)
        :module(_) => name == "update"
        else => false
      }

      lookup.found.add(
        if is_of_fields or @is_thread_method(id, name) {
          Value.of(:member(id, name))
        } else {
          @foreign_member(id, name, is_called)
        }
      )
    }
    :task if not is_called and not is_wait(name) =>
      lookup.found.add(@foreign_member(id, name, is_called))
    :blob if not is_called => lookup.found.add(@blob_entry(id, text_value(name)))
    :generator(_) if name == "bit_generator" => lookup.found.add(Value.object(id))
    :generator(_) if name is "state" | "seed_seq" =>
      lookup.calls.add(Value.of(:member(id, "getstate")))
    :wrapper(:super) => for receiver in @read(id, :wrapped).objects() {
      member = @inherited(receiver, name, after: @read(id, :class).things)
      if name == "__init__" and @kind(receiver) is :instance and is_filled_by_library(member) {
        lookup.found.add(Value.of(:member(receiver, name)))
        continue
      }

      @bind_member(receiver, member.influenced_by(@read(id, :wrapped).origin), edit lookup)
      if member.may_be_absent() { lookup.found.add(@foreign_member(receiver, name, is_called)) }
    }
    else => lookup.found.add(Value.of(:member(id, name)))
  }
}

fn Tracer.set_attribute(edit self, at: Site, owner: Value, name: Str, value: Value) {
  if not @blobs_in(owner).is_empty() { @set_in_blobs(owner, text_value(name), value) }
  if owner.things.has(:unknown) { @give_away(at, value) }
  if name == "argv" and owner.things.has(:library("sys")) {
    @add_items(@command_line, @items(at, value))
  }

  if name == "__dict__" {
    for id in owner.objects() { @update(at, id, value) }
  }

  var setters = Value { origin: owner.origin }
  for id in owner.objects() {
    if @kind(id) is :generator(_) and name == "state" {
      setters.add(Value.of(:member(id, "setstate")))
    }

    if @kind(id) is :instance {
      setters.add(methods_of(id, @field(@inherited(id, name), :setter).without(:absent)))
    }
  }

  if setters.things.size < owner.things.size { @set_field(owner, :name(name), value) }
  others = Value { things: if setters.things.size < owner.things.size { [:plain] } else { [] } }
  _ = @settle(at, Lookup { found: others, calls: setters }, Arguments { positional: [value] })
}

fn Tracer.instantiate(edit self, at: Site, class: Value, arguments: Arguments) -> Value {
  for ancestor in class.things.flat_map(thing => @ancestors(thing)) {
    if ancestor is :object(owner) and @kind(owner) is :class(code) { @instantiated.add(code) }
  }

  id = @create(at, :instance)
  @write(id, :class, class)
  if @is_worker_object(id) { @hindsight.has_workers = true }
  initializer = @special(id, "__init__").influenced_by(class.origin)
  if is_filled_by_library(initializer) {
    @fill_fields(at, id, arguments)
  } else {
    _ = @call(at, initializer.without(:absent), arguments)
  }

  Value.object(id)
}

// A class with annotated fields and no __init__ is a dataclass, a NamedTuple or the like. The
// parser gives a dataclass an __init__ of None.
fn is_filled_by_library(initializer: Value) -> Bool {
  initializer.things is [:absent] | [:constant(:nothing)]
}

// The argument for each annotated field, which is absent if it may be left out.
fn Tracer.field_arguments(self, id: Id, arguments: Arguments) -> Map<Text, Value> {
  var given = Map<Text, Value>(), position = 0
  for ancestor in reverse @classes_of(id).flat_map(class => @ancestors(class)) {
    :object(owner) = ancestor else continue
    :class(code) = @kind(owner) else continue
    for field in @code(code).parameters {
      if given.has(field.name) { continue }
      is_positional = field.kind is :positional
      given[field.name] = arguments.get(if is_positional { position } else { none }, [field.name])
      if is_positional { position += 1 }
    }
  }

  given
}

// A library's __init__ that's reached by super() may fill the fields, as a dataclass's does.
fn Tracer.initialize_base(edit self, at: Site, id: Id, arguments: Arguments) -> Value {
  for name, value in @field_arguments(id, arguments) {
    if value.things != [:absent] { @write(id, :name(name), copy value, is_certain: false) }
  }

  @call_unknown(at, arguments)
}

fn Tracer.fill_fields(edit self, at: Site, id: Id, arguments: Arguments) {
  fields = @field_arguments(id, arguments)
  if fields.is_empty() {
    _ = @call_unknown(at, arguments)
    @fill(Value.object(id), @order_of(either_of(arguments.all())))
  }

  for name, given in fields {
    var lookup = Lookup { found: given }
    if lookup.found.may_be_absent() {
      default = @inherited(id, name)
      is_factory = default.objects().any(each_one => @kind(each_one) is :wrapper(:factory))
      lookup.found = lookup.found.without(:absent)
      if is_factory {
        lookup.calls = @field(default, :wrapped)
      } else {
        lookup.found.add(default.as_default_for(given))
      }
    }

    @write(id, :name(name), @settle(@below(at, :role(name)), lookup, Arguments {}))
  }

  _ = @settle(at, Lookup { calls: @special(id, "__post_init__") }, Arguments {})
}

// A library's class, such as torch.nn.Module, calls `forward` when its instance is called.
fn Tracer.call_instance(edit self, at: Site, instances: Value, arguments: Arguments) -> Value {
  id = instances.objects()[0]
  name = if @inherited(id, "__call__").things == [:absent] { "forward" } else { "__call__" }
  if @inherited(id, name).things == [:absent] { return @call_unknown(at, arguments) }
  @call_method(@below(at, :role(name)), instances, name, arguments)
}

fn Tracer.wrap(edit self, at: Site, wrapper: Wrapper, inner: Value) -> Value {
  id = @create(at, :wrapper(wrapper))
  @write(id, :wrapped, inner)
  Value.object(id)
}

// A library's decorator is taken to leave the function as it is, unless it's Python's, Numba's or
// dask's.
fn Tracer.decorate(edit self, at: Site, decorator: Value, inner: Value) -> Value {
  // click passes each option to the parameter of the same name.
  if decorator.things is [:object(id)] and @kind(id) is :parser {
    for name, value in @options(id) { @set_field(inner, :option(name), value) }
    return inner
  }

  is_followed = decorator.things.all(thing => match thing {
    :library(name) if catalog.is_compiler(name) or catalog.is_dask_delayed(name) => true
    :library(name) => name is "builtins.property" | "builtins.staticmethod" | "builtins.classmethod"
      | "functools.cache" | "functools.lru_cache" | "functools.cached_property"
    :object(_) | :method(_, _) | :member(_, _) => true
    else => false
  })

  if is_followed { @call(at, decorator, Arguments { positional: [inner] }) } else { inner }
}

// Returns none if the name isn't one of the functions that deal in classes and attributes.
fn Tracer.call_reflection(edit self, at: Site, name: Str, arguments: Arguments) -> Value? {
  first = arguments.get(0).without(:absent)
  second = arguments.get(1).without(:absent)
  match name.trim_prefix("builtins.") {
    "property" => @wrap(at, :property, first)
    "staticmethod" => @wrap(at, :static_method, first)
    "classmethod" => @wrap(at, :class_method, first)
    "functools.cache" | "functools.lru_cache" | "functools.cached_property" => {
      if first.objects().is_empty() { return Value.of(:library(name)) }
      @set_field(first, :cached, Value {})
      if name.ends_with("property") { @wrap(at, :property, first) } else { first }
    }
    "functools.wraps" => @unknown("functools.wraps()")
    "super" => {
      proxy = @wrap(at, :super, second)
      @set_field(proxy, :class, first)
      proxy
    }
    "dataclasses.field" => if arguments.named.get("default_factory") is some(factory) {
      @wrap(at, :factory, factory)
    } else {
      @or_unknown(arguments.get(none, ["default"]), "a field with no default")
    }
    "types.SimpleNamespace" | "argparse.Namespace" => {
      id = @create(at, :instance)
      @update_from(at, id, arguments)
      Value.object(id)
    }
    "vars" | "dataclasses.asdict" if not first.things.is_empty() => first
    "getattr" => @get_by_name(at, first, second, arguments.get(2))
    "type"
        if arguments.positional.size == 1
          and first.things.all(thing => thing is :object(id) and @kind(id) is :instance) => {
      @or_unknown(@field(first, :class), "type()")
    }
    "setattr" | "object.__setattr__" => {
      value = arguments.get(2).without(:absent)
      if second.text() is some(text) {
        @set_attribute(at, first, text, value)
      } else {
        for id in first.objects() { @set_entry(id, second, value, is_certain: false) }
      }

      Value.nothing()
    }
    "delattr" => {
      @set_field(first, :name(try second.text()), Value.of(:absent))
      Value.nothing()
    }
    "<del>" => {
      _ = @imply(at, first, "__delitem__", second)
      _ = @imply(at, second, "<key>")
      @call_method(at, first, "pop", Arguments { positional: [second] })
    }
    "globals" => Value.object(@modules[@running.module])
    "locals" | "vars" if @kind(@running.frame) is :module(_) => Value.object(@running.frame)
    "hasattr" => {
      field = @field(first, second.text().map(text => Key.name(text)) else :any_item)
      Value.of(:plain, field.origin.plus(second.origin).plus(@turns()))
    }
    "isinstance" | "callable" => Value.of(:plain, first.origin.plus(@turns()))
    else => none
  }
}

fn Tracer.get_by_name(edit self, at: Site, owner: Value, name: Value, default: Value) -> Value {
  names = name.things.filter_map(thing => Value.of(thing).text())
  if names.size < name.things.size {
    // Whatever is picked from a random module by name is taken to draw.
    if owner.things.all(thing => thing is :library(_)) { return @attribute(at, owner, "?", false) }

    // From one of the user's modules, it may be any function or class that's there.
    modules = owner.objects().filter(id => @kind(id) is :module(_))
    members = modules
      .flat_map(id => @entries(id).objects())
      .filter(id => @kind(id) is :function(_) | :class(_))
    return @unknown("getattr()").plus(Value { things: members.map(id => Thing.object(id)) })
  }

  @either(at, name.origin, names, (tracer, text) => {
    is_set = owner.things.all(
      thing => thing is :object(id) and not tracer.read(id, :name(text)).may_be_absent()
    )
    is_unset = owner.things.all(thing => {
      thing is :object(id)
        and tracer.kind(id) is :instance
        and not tracer.has_foreign_base(id)
        and tracer.read(id, :name(text)).plus(tracer.inherited(id, text)).things == [:absent]
    })

    found = if is_unset { Value {} } else { tracer.attribute(at, owner, text, false) }
    tracer.or_unknown(if is_set { found } else { found.plus(default.as_fallback()) }, ".{text}")
  })
}

// Whether a thing is an instance of a class, or none if it may go either way.
fn Tracer.is_instance_of(self, thing: Thing, class: Thing) -> Bool? {
  is_data = thing is :constant(_) | :plain
  is_generator = thing is :object(id) and @kind(id) is :generator(_)
  match class {
    :library("builtins.object" | "types.NoneType") => none
    :library(_) if thing is :constant(:nothing) => false
    :library("builtins.int" | "numbers.Integral") if thing is :constant(:integer(_)) => true
    :library(name) => {
      if catalog.role(name) is :makes_generator {
        if thing is :object(id) and @kind(id) is :generator(maker) {
          return catalog.is_made_by(name, maker)
        }

        return if is_data { false } else { none }
      }

      if is_generator and (name.starts_with("numbers.") or catalog.role(name) is :computes) {
        false
      } else {
        none
      }
    }
    :object(id) if @kind(id) is :class(_) and (is_data or is_generator) => false
    else => none
  }
}

fn Tracer.is_instance_of_any(self, thing: Thing, classes: Value) -> Bool? {
  [class] = classes.things else return none
  listed = if class is :object(id) and @kind(id) is :collection(_) {
    @entries(id).things
  } else {
    [class]
  }

  answers = listed.map(each_one => @is_instance_of(thing, each_one))
  if answers.has(some(true)) {
    true
  } else if answers.all(answer => answer == false) {
    false
  } else {
    none
  }
}
