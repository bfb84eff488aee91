part of tracer

fn Tracer.module_named(self, name: Str) -> Size? {
  @sources.find_where(source => source.name == name)
}

// A module runs when it's first imported. If only some paths have run it, it isn't followed again.
fn Tracer.run_module(edit self, at: Site, module: Size) {
  id = @modules[module]
  if @read(id, :name("__name__")).things != [:absent] { return }
  @write(id, :name("__name__"), text_value(@sources[module].name))
  code = CodeId { module, code: @sources[module].codes.size - 1 }
  context = if module == 0 { root } else { @below(at, :body(code)) }

  // It runs once in each process, whatever loops the import is in.
  process_began = @tasks.last_where(task => task.caller.is_process)?.began else 0
  _ = @without_repeating(process_began, tracer => {
    tracer.resume(tracer.run_body(context, code, id))
    Value {}
  })
}

// Imports a module and the packages that it's in. One that isn't the user's is a library.
fn Tracer.import_module(edit self, at: Site, name: Str) -> Value {
  module = @module_named(name) else return Value.of(:library(name))
  (parent, some(last)) = name.cut_last('.') else {
    @run_module(at, module)
    return Value.object(@modules[module])
  }

  package = @import_module(at, parent)
  @run_module(at, module)
  if @field(package, :name(last)).things == [:absent] {
    @set_field(package, :name(last), Value.object(@modules[module]))
  }

  Value.object(@modules[module])
}

fn Tracer.load(edit self, at: Site, wanted: Import, variable: Variable?) {
  name = wanted.absolute_name(@sources[@running.module].package) else ".{wanted.module}"
  module = @import_module(at, name)
  value = match wanted.takes {
    :top => @import_module(at, name.cut('.').0)
    :whole => module
    :member(member) => {
      inner = syntax.dotted(name, member)
      if @module_named(inner) is not none
          and not @field(module, :name(member)).things.any(thing => thing is not :absent) {
        @import_module(at, inner)
      } else {
        @attribute(at, module, member, is_called: false)
      }
    }
    :everything => return @load_everything(name, module)
  }

  @set_variable(variable else panic("only `import *` names no variable"), value)
}

fn Tracer.load_everything(edit self, name: Str, module: Value) {
  here = @modules[@running.module]
  [:object(id)] = module.things else {
    if name == "numpy" {
      @write(here, :name("random"), Value.of(:library("numpy.random")))
    }

    return @write(here, :starred, module, is_certain: false)
  }

  listed = either_of(@collections_in(@read(id, :name("__all__"))).map(list => @entries(list)))
  for key in @state.heap.keys(id) {
    is_exported = match key {
      :name(member) if listed.things.is_empty() or listed.things.has(:plain) =>
        not member.starts_with("_") and not member.starts_with("<")
      :name(member) => listed.things.has(:constant(:text(member)))
      else => key is :starred
    }

    if is_exported {
      @write(here, key, @read(id, key), is_certain: key is :name(_))
    }
  }
}

// A global that the module doesn't set is a built-in, or came from a library's `import *`.
fn Tracer.unset_global(self, name: Str) -> Value {
  var found = Value {}
  for thing in @read(@modules[@running.module], :starred).things {
    if thing is :library(module) and catalog.exports(module, name) {
      found.add(@library_member(module, name))
    }
  }

  // NumPy is taken to have every name, so a name that another library is known to have is that
  // one's.
  known =
    found.things.filter(thing => not (thing is :library(path) and catalog.role(path) is :computes))
  if not known.is_empty() { found.things = known }
  if found.things.is_empty() { Value.of(:library("builtins.{name}")) } else { found }
}
