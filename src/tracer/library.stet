// Calls of code that isn't the user's.
part of tracer

// A loop such as `node = node.left or node.right` would make ever more names, and ever longer ones.
const max_dots = 8
const max_library_names = 4

fn Tracer.library_member(self, path: Str, name: Str) -> Value {
  if path.count(".") >= max_dots { return @unknown(path) }
  match "{path}.{name}"[..] {
    "numpy.random.mtrand" | "numpy.random._rand" | "random._inst" => Value.of(:library(path))
    "torch.default_generator" => Value.of(:library("torch.random"))
    "os.environ" => Value.object(@environment)
    "sys.argv" => Value.object(@command_line)
    else => Value.of(:library("{path}.{name}"))
  }
}

fn Tracer.origin_of_all(self, arguments: Arguments) -> Origin {
  var origin = Origin {}
  for value in arguments.all() {
    origin.add(@origin_of(value))
    for id in value.objects() {
      if @kind(id) is :collection(:set) { origin.add(@order_doubt(id)) }
    }
  }

  origin
}

fn Tracer.call_library(edit self, at: Site, name: Str, arguments: Arguments) -> Value {
  if catalog.reads_to_end(name) { @read_to_end(arguments.get(0)) }
  if @call_higher_order(at, name, arguments) is some(result) { return result }
  if @call_pool_maker(at, name, arguments) is some(result) { return result }
  if @make_channel(at, name, arguments) is some(result) { return result }
  if @call_async(at, name, arguments) is some(result) { return result }
  if @call_dask(at, name, arguments) is some(result) { return result }
  if @call_waiter(at, name, arguments) is some(result) { return result }
  if @call_builtin(at, name, arguments) is some(result) {
    is_view = catalog.is_view(name) and arguments.more.things.is_empty()
    return if is_view { @view_of(at, arguments.positional, result) } else { result }
  }

  if @call_reflection(at, name, arguments) is some(result) { return result }
  if @call_importer(at, name, arguments) is some(result) { return result }
  if @call_input(at, name, arguments) is some(result) { return result }
  if @call_copier(at, name, arguments) is some(result) { return result }
  if @call_numba(at, name, arguments) is some(result) { return result }
  if name == "torch.random.fork_rng" { return Value.of(:library(name)) }
  if name.ends_with(".suppress") { return Value.of(:library("contextlib.suppress")) }

  if name.cut('.').0 is "tensorflow" | "keras" { @note_own_seed(name, arguments) }
  match catalog.role(name) {
    :seeds(libraries) => {
      for library in libraries { @seed(at, @shared(library), arguments.seed()) }
      Value.nothing()
    }
    :draws(:torch) => {
      // The others are given tensors, whose sizes can't be told from their contents.
      is_sized = name is "torch.rand" | "torch.randn" | "torch.randint" | "torch.randperm"
      sizes = if is_sized { arguments.unnamed() + [arguments.get(none, ["size"])] } else { [] }
      var drawn = Origin {}
      @with_amount(at, @origin_of(either_of(sizes)), tracer => {
        drawn = tracer.draw_for_library(at, arguments, :shared(:torch))
      })

      if name.starts_with("torch.nn.") or name.starts_with("torch.utils.") {
        return @unknown(@trace.places[at].text)
      }

      @blob(at, drawn.plus(@origin_of_all(arguments)).plus(@turns()))
    }
    :draws_by_default(stream) => {
      is_in_order = name.ends_with(".train_test_split")
        and arguments.get(none, ["shuffle"]).things.all(thing => @answer(:is_true, thing) == false)
      if is_in_order {
        @unknown(@trace.places[at].text)
      } else {
        @call_unknown(at, arguments, stream)
      }
    }
    :splits_folds => @split_folds(at, arguments)
    :may_seed => {
      code = copy @trace.places[at].text
      @interfere_with_shared(at, code)
      for id in @generators_in(either_of(arguments.all())) { @interfere(at, :own(id), code) }
      @unknown(@trace.places[at].text)
    }
    :draws(library) => {
      // TensorFlow's draws take a seed of their own.
      if not left_out_seeds(arguments).things.is_empty() {
        unseeded = Map.of_pairs([(Text("seed"), Value.nothing().as_fallback())])
        _ = @draw_for_library(at, Arguments { named: unseeded }, none)
      }

      @draw(at, @shared(library), catalog.last_name(name), arguments)
    }
    :draws_from_system => @draw(at, :system, "", arguments)
    :saves_state(library) => @peek(at, @shared(library))
    :makes_seed => @blob(at, @seed_origin(arguments.seed()).plus(@origin_of_all(arguments)))
    :makes_generator => @make_generator(at, name, @first_seed(name, arguments))
    :reads(mark) => @read_outside(at, mark, arguments)
    :computes => {
      if catalog.fills_first(name) {
        for id in @collections_in(arguments.get(0)) { @may_fill(at, id) }
      }

      drained = @drain(at, arguments)
      called = @call_back_all(at, arguments)
      origin = @origin_of_all(drained).plus(@origin_of(called))
      if catalog.gives_scalar(name) { return Value.of(:plain, origin) }
      result = @blob(at, origin)
      if catalog.gives_reader(name) { @readers.add(result.objects()[0].site) }
      result.plus(missed(name.strip_prefix("re.") else "", arguments))
    }
    :exits => {
      @throw()
      Value {}
    }
    :unknown => {
      is_shuffled = name.ends_with(".DataLoader")
        and arguments.get(none, ["shuffle"]).things
          .any(thing => thing is not :absent | :constant(:truth(false)))
      result = @call_unknown(
        at,
        arguments,
        if is_shuffled { :shared(:torch) } else { none },
        if arguments.named.has("worker_init_fn") { :process } else { catalog.caller(name) },
      )

      @as_job(at, name, arguments, result)
    }
  }
}

// The generator that a library's functions use in the code that's running.
fn Tracer.shared(self, library: Library) -> Stream {
  :shared(if @is_compiled { catalog.in_compiled_code(library) } else { library })
}

// Returns none if the name isn't one of those that compile a function or spread a loop over
// threads.
fn Tracer.call_numba(edit self, at: Site, name: Str, arguments: Arguments) -> Value? {
  if name == "numba.prange" {
    for library in [Library.numba_python, :numba_numpy] {
      @interfere(at, :shared(library), worker_state)
    }

    return @range(at, arguments)
  }

  if not catalog.is_compiler(name) { return none }
  function = @callables_in(arguments.get(0))
  if function.things.is_empty() { Value.of(:library(name)) } else { @wrap(at, :compiled, function) }
}

fn Tracer.call_compiled(edit self, at: Site, compiled: Value, arguments: Arguments) -> Value {
  outer = replace(edit @is_compiled, true)
  var result = Value {}
  end = @follow(@state, tracer => {
    result =
      tracer.call(tracer.below(at, :role("compiled")), tracer.field(compiled, :wrapped), arguments)
  })

  @is_compiled = outer
  @resume(end)
  result
}

// Older versions of scikit-learn take `shuffle` and `random_state` by position too.
fn Tracer.split_folds(edit self, at: Site, arguments: Arguments) -> Value {
  shuffle = arguments.get(1, ["shuffle"]).without(:absent)
  if shuffle.things.all(thing => @answer(:is_true, thing) == false) {
    return @unknown(@trace.places[at].text)
  }

  var given = copy arguments
  if arguments.positional.get(2) is some(state) { given.named["random_state"] = state }
  @call_unknown(at, given, :shared(:numpy))
}
