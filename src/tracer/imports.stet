part of tracer

fn Tracer.module_named(self, name: Str) -> Size? {
  @sources.find_where(source => source.name == name)
}

// A module runs when it's first imported. If only some paths have run it, it isn't followed again.
fn Tracer.run_module(edit self, at: Site, module: Size) {
  id = @modules[module]
  if @read(id, :name("__name__")).things != [:absent] { return }
  @write(id, :name("__name__"), text_value(@sources[module].name))
  if module != 0 {
    @write(id, :name("__package__"), text_value(@sources[module].package))
  }

  code = CodeId { module, code: @sources[module].codes.size - 1 }
  context = if module == 0 { root } else { @below(at, :body(code)) }

  // It runs once in each process, whatever loops the import is in.
  process_began = @tasks.last_where(task => task.caller.is_process)?.began else 0
  _ = @without_repeating(process_began, tracer => {
    tracer.resume(tracer.run_body(context, code, id))
    Value {}
  })
}

// Imports a module and the packages that it's in. One that isn't the user's is a library.
fn Tracer.import_module(edit self, at: Site, name: Str) -> Value {
  module = @module_named(name) else return Value.of(:library(name))
  (parent, some(last)) = name.cut_last('.') else {
    @run_module(at, module)
    return Value.object(@modules[module])
  }

  package = @import_module(at, parent)
  @run_module(at, module)
  if @field(package, :name(last)).things == [:absent] {
    @set_field(package, :name(last), Value.object(@modules[module]))
  }

  Value.object(@modules[module])
}

// The same, for a name that the loader may not have looked for.
fn Tracer.import_named(edit self, at: Site, name: Str) -> Value {
  if @module_named(name) is none { @trace.wanted.add(name) }
  @import_module(at, name)
}

// Imports what a package may have under these names, if it doesn't have them yet.
fn Tracer.import_members(edit self, at: Site, package: Str, module: Value, members: [Text]) {
  for member in members {
    if @field(module, :name(member)).things.any(thing => thing is not :absent) { continue }
    _ = @import_named(at, syntax.dotted(package, member))
  }
}

// Imports the submodules that a package's `__all__` names.
fn Tracer.import_listed(edit self, at: Site, package: Str, module: Value) {
  index = @module_named(package) else return
  if not @is_package(module) { return }
  match @texts_in(@field(module, :name("__all__"))) else copy @sources[index].exports {
    some(members) => @import_members(at, package, module, members)
    none => _ = @import_unread(at)
  }
}

// The module may draw, and may seed any of the shared generators.
fn Tracer.import_unread(edit self, at: Site) -> Value {
  code = copy @trace.places[at].text
  @trace.unread_imports.add(at)
  @interfere_with_shared(at, code)
  @unknown(code)
}

// The strings that a value may be, or none if it may be one that can't be read.
fn texts_of(value: Value) -> List<Text>? {
  things = value.without(:absent).without(:constant(:nothing)).things
  texts = things.filter_map(thing => Value.of(thing).text())
  if texts.size == things.size { texts } else { none }
}

// The same, of a list's items.
fn Tracer.texts_in(self, list: Value) -> List<Text>? {
  lists = @collections_in(list)
  if lists.size < list.without(:absent).without(:constant(:nothing)).things.size { return none }
  texts_of(either_of(lists.map(id => @members(id))))
}

// The modules that `import_module` may be asked for, or none if they can't be read.
fn names_for_import_module(arguments: Arguments) -> List<Text>? {
  var names = List<Text>()
  for name in try texts_of(arguments.get(0, ["name"])) {
    level = name.skip(0, ".")
    wanted = Import { module: name[level..], level, takes: :whole }
    packages: List<Text> = if level == 0 {
      [""]
    } else {
      try texts_of(arguments.get(1, ["package"]))
    }

    names.append(packages.filter_map(package => wanted.absolute_name(package)))
  }

  names
}

// The same, for `__import__`.
fn Tracer.names_for_builtin_import(self, arguments: Arguments) -> List<Text>? {
  given = arguments.get(4, ["level"])
  passed = if given.things == [:absent] { integer_value(0) } else { given }
  :integer(number) = try passed.constant() else return none
  level = try Size.of(number)
  package = @sources[@running.module].package
  names = try texts_of(arguments.get(0, ["name"]))
  names.filter_map(module => Import { module, level, takes: :whole }.absolute_name(package))
}

// Returns none if the function isn't one of those that import a module.
fn Tracer.call_importer(edit self, at: Site, function: Str, arguments: Arguments) -> Value? {
  if not catalog.imports(function) { return none }
  is_builtin = function.ends_with("__import__")
  found = if is_builtin {
    @names_for_builtin_import(arguments)
  } else {
    names_for_import_module(arguments)
  }

  names = found else return @import_unread(at)
  if names.is_empty() { return @unknown(@trace.places[at].text) }  // Python raises an error.

  chooser = @origin_of(arguments.get(0, ["name"]).plus(arguments.get(none, ["package"])))
  @either(at, chooser, names, (tracer, name) => {
    if names.size > 1 { tracer.import_in_any_order(at, name) }
    module = tracer.import_named(at, name)
    if is_builtin {
      tracer.import_from_list(at, name, module, arguments.get(3, ["fromlist"]))
    } else {
      module
    }
  })
}

// A loop over several names may get to this module after the others, as well as before them.
fn Tracer.import_in_any_order(edit self, at: Site, name: Str) {
  id = @modules[@module_named(name) else return]
  has_run = @read(id, :name("__name__"))
  if has_run.things.size == 1 { return }
  _ = @either(@below(at, :role("order")), has_run.origin, [true, false], (tracer, is_new) => {
    if is_new { tracer.write(id, :name("__name__"), Value.of(:absent)) }
    tracer.import_module(at, name)
  })
}

// `__import__` gives the outermost package, unless it's told what will be taken from the module.
fn Tracer.import_from_list(edit self, at: Site, name: Str, module: Value, list: Value) -> Value {
  top = @import_module(at, name.cut('.').0)
  members = @texts_in(list) else {
    if @is_package(module) { _ = @import_unread(at) }
    return module.plus(top)
  }

  if members.has("*") { @import_listed(at, name, module) }
  @import_members(at, name, module, members.filter(member => member != "*"))
  if members.is_empty() { top } else { module }
}

fn Tracer.is_package(self, module: Value) -> Bool {
  module.objects()
    .any(id => @kind(id) is :module(index) and @sources[index].package == @sources[index].name)
}

fn Tracer.load(edit self, at: Site, wanted: Import, variable: Variable?) {
  name = wanted.absolute_name(@sources[@running.module].package) else ".{wanted.module}"
  module = @import_module(at, name)
  value = match wanted.takes {
    :top => @import_module(at, name.cut('.').0)
    :whole => module
    :member(member) => {
      inner = syntax.dotted(name, member)
      if @module_named(inner) is not none
          and not @field(module, :name(member)).things.any(thing => thing is not :absent) {
        @import_module(at, inner)
      } else {
        @attribute(at, module, member, is_called: false)
      }
    }
    :everything => {
      @import_listed(at, name, module)
      return @load_everything(name, module)
    }
  }

  @set_variable(variable else panic("only `import *` names no variable"), value)
}

fn Tracer.load_everything(edit self, name: Str, module: Value) {
  here = @modules[@running.module]
  [:object(id)] = module.things else {
    if name == "numpy" {
      @write(here, :name("random"), Value.of(:library("numpy.random")))
    }

    return @write(here, :starred, module, is_certain: false)
  }

  listed = either_of(@collections_in(@read(id, :name("__all__"))).map(list => @entries(list)))
  for key in @state.heap.keys(id) {
    is_exported = match key {
      :name(member) if listed.things.is_empty() or listed.things.has(:plain) =>
        not member.starts_with("_") and not member.starts_with("<")
      :name(member) => listed.things.has(:constant(:text(member)))
      else => key is :starred
    }

    if is_exported {
      @write(here, key, @read(id, key), is_certain: key is :name(_))
    }
  }
}

// A global that the module doesn't set is a built-in, or came from a library's `import *`.
fn Tracer.unset_global(self, name: Str) -> Value {
  var found = Value {}
  for thing in @read(@modules[@running.module], :starred).things {
    if thing is :library(module) and catalog.exports(module, name) {
      found.add(@library_member(module, name))
    }
  }

  // NumPy is taken to have every name, so a name that another library is known to have is that
  // one's.
  known =
    found.things.filter(thing => not (thing is :library(path) and catalog.role(path) is :computes))
  if not known.is_empty() { found.things = known }
  if found.things.is_empty() { Value.of(:library("builtins.{name}")) } else { found }
}
