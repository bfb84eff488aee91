// What the tracer knows about Python's libraries, by their dotted names.
import ./flow { Library, Stream }
import ./origin { Mark }

pub type Role =
  | seeds(List<Library>)
  | draws(Library)
  | saves_state(Library)
  | makes_generator
  | makes_seed  // NumPy's SeedSequence
  | draws_from_system
  | reads(Mark)               // its result comes from outside the code
  | computes                  // its result depends only on its arguments
  | draws_by_default(Stream)  // unless it's given a generator or a seed
  | splits_folds              // and draws by default, if it shuffles
  | may_seed                  // in a way that can't be read
  | exits
  | unknown

// Who calls a function of the user's. A worker process has its own copy of everything.
pub table Caller | is_worker: Bool | is_process: Bool {
  library        | false           | false
  builtin        | false           | false
  threads        | true            | false
  processes      | true            | true  // a pool's, each of which may run many tasks
  process        | true            | true  // one for each task
  in_turn        | true            | false  // joblib with one job, which runs each task where it stands
}

// An executor's `map` returns at once, but that of one of multiprocessing's pools waits.
pub data Pool { caller: Caller, is_executor: Bool = false }

// The pool that a class of this name makes. multiprocessing.dummy has threads under processes'
// names.
pub fn pool(name: Str) -> Pool? {
  if not name.ends_with("Pool") and not name.ends_with("PoolExecutor") { return none }
  is_threads = ["Thread", "dummy", "gevent", "Green"].any(word => name.contains(word))
  Pool {
    caller: if is_threads { :threads } else { :processes },
    is_executor: name.ends_with("Executor"),
  }
}

// Who runs the functions that are passed to a library's function or method of this name.
pub fn caller(name: Str) -> Caller {
  match last_name(name) {
    "Timer" if name.starts_with("threading.") => :threads
    "Thread" | "start_new_thread" | "to_thread" | "run_in_executor" | "add_done_callback"
      | "thread_map" => :threads
    "Process" => if name.contains("dummy") { :threads } else { :process }
    "process_map" => :processes
    else => :library
  }
}

// Whether a function or a method of this name starts a task, and returns what stands for it.
pub fn returns_job(name: Str) -> Bool {
  name == "threading.Timer"
    or last_name(name) is "Thread" | "Process" | "to_thread" | "run_in_executor" | "submit"
      | "apply_async" | "map_async" | "starmap_async"
}

pub fn imports(name: Str) -> Bool {
  name is "importlib.import_module" | "importlib.__import__" | "builtins.__import__"
}

pub fn is_dask_delayed(name: Str) -> Bool { name is "dask.delayed" | "dask.delayed.delayed" }

// Whether a class is one of the standard library's queues or events.
pub fn is_channel(name: Str) -> Bool {
  name.trim_prefix("torch.").cut('.').0 is "queue" | "threading" | "multiprocessing" | "asyncio"
    and last_name(name) is "Queue" | "LifoQueue" | "PriorityQueue" | "SimpleQueue" | "JoinableQueue"
      | "Event"
}

fn words(text: Str) -> Set<Text> { Set.of(text.words().map(word => Text(word))) }

// The methods of Python's and NumPy's generators that draw.
const draw_methods = words(`
  random randint randrange randbytes getrandbits choice choices sample shuffle uniform triangular
  gauss normalvariate lognormvariate expovariate betavariate gammavariate paretovariate
  vonmisesvariate weibullvariate binomialvariate rand randn random_sample random_integers ranf
  integers permutation permuted normal standard_normal multivariate_normal lognormal binomial
  negative_binomial multinomial poisson exponential standard_exponential gamma standard_gamma beta
  dirichlet geometric hypergeometric laplace logistic gumbel chisquare standard_t standard_cauchy
  pareto rayleigh vonmises wald weibull zipf
  `)

// How many of a draw's first parameters only move or stretch the numbers that it takes.
table scaling_parameters(method: Str) -> Size {
  "triangular" => 3
  "uniform" or "gauss" or "normalvariate" or "lognormvariate" or "weibullvariate" => 2
  "normal" or "lognormal" or "multivariate_normal" or "laplace" or "logistic" or "gumbel" => 2
  "expovariate" or "paretovariate" or "exponential" or "pareto" or "rayleigh" or "weibull" => 1
  else         => 0
}

// Whether the argument in this position may decide how many numbers a draw takes.
pub fn is_amount_at(method: Str, position: Size) -> Bool {
  is_weights = (method, position) is ("choices", 1) | ("choice", 3)
  position >= scaling_parameters(method) and not is_weights
}

// The same, of a keyword. TensorFlow's `seed` picks which numbers they are.
pub fn is_amount_named(method: Str, keyword: Str) -> Bool {
  if scaling_parameters(method) > 0 { return keyword is "size" | "seed" }
  keyword is not "p" | "weights" | "cum_weights"
}

// Where one of TensorFlow's functions takes a seed of its own, besides as `seed=`.
pub table seed_position(function: Str) -> Size? {
  "normal" or "uniform" or "truncated_normal" or "gamma" => 4
  "categorical" or "poisson" => 3
  "shuffle"                  => 1
  else                       => none
}

// Whether a draw picks from or reorders its first argument, so that only the size of that matters.
pub fn has_population(method: Str) -> Bool {
  method is "choice" | "choices" | "sample" | "shuffle" | "permutation" | "permuted"
}

const numpy_generators =
  words("default_rng RandomState Generator MT19937 PCG64 PCG64DXSM Philox SFC64")

const torch_draws = words(
  "rand rand_like randn randn_like randint randint_like randperm normal bernoulli multinomial poisson"
)

// Layers that draw their first weights, or draw as they run.
const torch_layers = words(`
  Linear Bilinear Conv1d Conv2d Conv3d ConvTranspose1d ConvTranspose2d ConvTranspose3d Embedding RNN
  LSTM GRU LSTMCell GRUCell MultiheadAttention Transformer TransformerEncoderLayer
  TransformerDecoderLayer Dropout Dropout2d functional.dropout functional.gumbel_softmax
  `)

// These seed several libraries with one call.
const seed_everything = words(`
  pytorch_lightning.seed_everything lightning.seed_everything lightning.pytorch.seed_everything
  transformers.set_seed accelerate.utils.set_seed
  `)

const clocks = words(`
  time.time time.time_ns time.perf_counter time.perf_counter_ns time.monotonic time.monotonic_ns
  time.process_time time.process_time_ns time.thread_time time.thread_time_ns time.clock
  time.clock_gettime time.clock_gettime_ns time.localtime time.gmtime time.ctime time.asctime
  time.strftime timeit.default_timer
  `)

pub const clock = Mark.entropy("the clock")
pub const file = Mark.file("a file")

// Whether a function or a method of this name reads the clock, whichever library it's from.
pub fn tells_time(name: Str) -> Bool { last_name(name) is "now" | "utcnow" | "today" }

pub fn last_name(name: Str) -> Str { name.cut_last('.').1 else name }

const other_entropy = words(`
  os.urandom os.getrandom os.getpid os.getppid uuid.uuid1 uuid.uuid4 builtins.id threading.get_ident
  multiprocessing.current_process
  `)

const machine_questions = words(`
  os.path.exists os.path.isfile os.path.isdir os.path.getsize os.path.getmtime os.listdir os.scandir
  os.walk os.getcwd pathlib.Path.cwd pathlib.Path.home os.cpu_count glob.glob glob.iglob socket.gethostname platform.node
  multiprocessing.cpu_count torch.cuda.is_available torch.cuda.device_count
  `)

const pure_builtins = words(
  "int float complex bool str bytes repr ascii format abs round pow divmod sum ord chr bin hex oct any all"
)

const pure_path_functions = words("os.path.join os.path.basename os.path.dirname os.path.splitext")

const file_readers = words(`
  builtins.open io.open gzip.open numpy.load numpy.loadtxt numpy.genfromtxt numpy.fromfile
  omegaconf.OmegaConf.load configparser.ConfigParser
  `)

// Methods of data that leave it as it is, and give the same result each time.
const reading_methods = words(`
  keys values items copy strip lstrip rstrip split rsplit splitlines join format replace lower upper
  encode decode startswith endswith zfill digest hexdigest to_bytes getint getfloat sum mean min max
  std astype tolist item reshape flatten generate_state
  `)

const whole_readers = words("list tuple set dict sorted sum min max numpy.fromiter")

// Whether a function reads all the items of its first argument.
pub fn reads_to_end(name: Str) -> Bool { whole_readers.has(name.trim_prefix("builtins.")) }

// Whether a function's result has each item of its arguments once.
pub fn is_view(name: Str) -> Bool {
  name.trim_prefix("builtins.") is "list" | "tuple" | "reversed" | "enumerate" | "zip"
}

const lazy_tools =
  words("starmap takewhile dropwhile filterfalse accumulate groupby compress pairwise batched")

// Whether a function is one of itertools' that put off their work, and whose items aren't followed.
pub fn is_lazy(name: Str) -> Bool {
  name.strip_prefix("itertools.") is some(tool) and lazy_tools.has(tool)
}

// Whether the values that one of those reads decide how many items it gives.
pub fn counts_by_value(name: Str) -> Bool {
  last_name(name) is "filterfalse" | "groupby" | "compress"
}

// Whether a function computes its result, but may add to its first argument too. A lookup adds to a
// defaultdict.
pub fn fills_first(name: Str) -> Bool {
  name.strip_prefix("operator.") is some(function)
    and function.trim_chars("_") is "iadd" | "iconcat" | "ior" | "ixor" | "setitem" | "getitem"
}

const late_readers =
  words("keys values items iter enumerate zip filter chain from_iterable islice cycle zip_longest")

// Whether a function's or a method's result also gets what's added to its data later.
pub fn reads_late(name: Str) -> Bool { late_readers.has(last_name(name)) }

pub fn is_reading_method(name: Str) -> Bool { reading_methods.has(name) }

// Whether a path's method reads its file from the start.
pub fn opens_file(method: Str) -> Bool { method is "open" | "read_text" | "read_bytes" }

// Everything in these is taken to be a function of its arguments, unless it's listed above.
const pure_modules = words(
  "math cmath statistics operator hashlib zlib binascii base64 struct string fractions decimal numpy json yaml toml tomllib csv pathlib configparser re"
)

// Those of scikit-learn's that draw whatever their other arguments are.
const sklearn_draws = words(`
  train_test_split ShuffleSplit StratifiedShuffleSplit GroupShuffleSplit RepeatedKFold
  RepeatedStratifiedKFold RandomizedSearchCV shuffle resample KMeans MiniBatchKMeans GaussianMixture
  TSNE RandomForestClassifier RandomForestRegressor ExtraTreesClassifier ExtraTreesRegressor
  IsolationForest MLPClassifier MLPRegressor SGDClassifier SGDRegressor make_classification
  make_regression make_blobs make_moons make_circles
  `)

const sklearn_folds = words("KFold StratifiedKFold GroupKFold StratifiedGroupKFold")

// What a method of this name draws from, if its object isn't known.
pub fn stream_of_method(name: Str) -> Stream? {
  match name {
    "rvs" => :shared(:numpy)
    "normal_" | "uniform_" | "bernoulli_" | "random_" | "exponential_" => :shared(:torch)
    _ if draw_methods.has(name) => :untraced
    else => none
  }
}

// A guess from the name alone, for a library that isn't listed.
fn unlisted_role(name: Str) -> Role {
  (path, last) = name.cut_last('.')
  function = last else name
  if path.starts_with("sklearn.") and sklearn_folds.has(function) { return :splits_folds }
  if function == "rvs" or (path.starts_with("sklearn.") and sklearn_draws.has(function)) {
    return :draws_by_default(:shared(:numpy))
  }

  if name is "builtins.exec" | "builtins.eval" | "os.fork"
      or (is_lower_case(function) and function.contains("seed")) {
    return :may_seed
  }

  if path.ends_with(".random") and draw_methods.has(function) {
    :draws_by_default(:untraced)
  } else {
    :unknown
  }
}

fn is_lower_case(name: Str) -> Bool { not name.has('.') and name == name.lower_ascii() }

// What a name in a library's random module does.
fn random_role(library: Library, name: Str) -> Role {
  match name {
    "seed" | "manual_seed" | "set_seed" | "setstate" | "set_state" | "set_bit_generator" =>
      :seeds([library])
    "getstate" | "get_state" => :saves_state(library)
    "SeedSequence" => :makes_seed
    "Random" | "SystemRandom" => :makes_generator
    _ if numpy_generators.has(name) => :makes_generator
    _ if is_lower_case(name) and not name.starts_with("stateless_") => :draws(library)
    else => :unknown
  }
}

fn torch_role(name: Str) -> Role {
  match name {
    "seed" | "manual_seed" | "set_rng_state" | "set_state" => :seeds([:torch])
    "get_rng_state" | "get_state" | "initial_seed" => :saves_state(:torch)
    "Generator" => :makes_generator
    "nn.init.zeros_" | "nn.init.ones_" | "nn.init.constant_" | "nn.init.calculate_gain" => :computes
    "utils.data.random_split" | "utils.data.RandomSampler" => :draws(:torch)
    _ if torch_draws.has(name) or name.starts_with("nn.init.") => :draws(:torch)
    _ if name.strip_prefix("nn.") is some(layer) and torch_layers.has(layer) => :draws(:torch)
    else => :unknown
  }
}

pub fn role(name: Str) -> Role {
  if name is "sys.exit" | "os._exit" | "builtins.exit" | "builtins.quit" { return :exits }
  if clocks.has(name) or tells_time(name) { return :reads(clock) }
  if other_entropy.has(name) { return :reads(:entropy(shown(name))) }
  if name is "numpy.empty" | "numpy.empty_like" | "numpy.datetime64" { return :unknown }
  if machine_questions.has(name) { return :reads(:machine(shown(name))) }
  if file_readers.has(name) or name.starts_with("pandas.read_") { return :reads(file) }
  if name == "builtins.input" { return :reads(:option("input()")) }
  if pure_path_functions.has(name) or name.starts_with("builtins.int.") { return :computes }
  if name.starts_with("secrets.") {
    return if name.ends_with("SystemRandom") { :makes_generator } else { :draws_from_system }
  }

  if seed_everything.has(name) { return :seeds([:python, :numpy, :torch]) }
  if name.ends_with("keras.utils.set_random_seed") { return :seeds([:python, :numpy, :tensorflow]) }
  if name is "tensorflow.set_random_seed" | "tensorflow.compat.v1.set_random_seed" {
    return :seeds([:tensorflow])
  }

  if name.strip_prefix("random.") is some(rest) { return random_role(:python, rest) }
  if name.strip_prefix("numpy.random.") is some(rest) { return random_role(:numpy, rest) }
  if name.strip_prefix("tensorflow.random.") is some(rest) { return random_role(:tensorflow, rest) }
  if name.strip_prefix("torch.") is some(rest) { return torch_role(rest.trim_prefix("random.")) }
  if name.strip_prefix("builtins.") is some(rest) and pure_builtins.has(rest) { return :computes }
  if pure_modules.has(name.cut('.').0) { :computes } else { unlisted_role(name) }
}

// The special methods that a function calls on its arguments.
pub fn methods_called_by(name: Str) -> List<Text> {
  if name.strip_prefix("operator.") is some(function) {
    bare = function.trim_chars("_")
    return if bare is "not" | "truth" { ["__bool__"] } else { ["__{bare}__", "__r{bare}__"] }
  }

  builtin = name.strip_prefix("builtins.") else return []
  match builtin {
    "abs" | "bool" | "len" | "int" | "float" | "complex" | "round" | "hash" | "str" | "repr"
      | "format" => ["__{builtin}__"]
    "pow" | "divmod" => ["__{builtin}__", "__r{builtin}__"]
    "print" => ["__str__"]
    else => []
  }
}

// The same, on their items.
pub fn methods_called_on_items_by(name: Str) -> List<Text> {
  match name {
    "builtins.sum" => ["__add__", "__radd__"]
    "builtins.sorted" | "builtins.min" | "builtins.max" => ["__lt__", "__gt__"]
    "builtins.any" | "builtins.all" => ["__bool__"]
    else => []
  }
}

// What Python, or functools.total_ordering, may call if an object doesn't have this special method.
pub fn stand_ins(method: Str) -> List<Text> {
  match method {
    "__bool__" => ["__len__"]
    "__ne__" => ["__eq__"]
    "__lt__" | "__le__" | "__gt__" | "__ge__" => ["__lt__", "__le__", "__gt__", "__ge__", "__eq__"]
    "__contains__" => ["__iter__", "__next__", "__getitem__"]
    "__format__" | "__str__" => ["__str__", "__repr__"]
    "__rmod__" => ["__str__", "__repr__", "__int__", "__float__", "__index__"]  // "%s" % x
    "__int__" | "__float__" | "__mul__" | "__rmul__" => ["__index__"]
    "<key>" => ["__hash__", "__eq__", "__index__"]  // which stands for any use as a key or an index
    else => if method.strip_prefix("__i") is some(rest) { ["__{rest}"] } else { [] }  // x += 1
  }
}

// What a built-in collection's special method calls on its items.
pub fn passed_to_items(method: Str) -> List<Text> {
  match method {
    "__eq__" | "__ne__" | "__contains__" => ["__eq__"]
    "__lt__" | "__le__" | "__gt__" | "__ge__" => ["__eq__", method]
    "__format__" | "__str__" | "__repr__" => ["__repr__"]
    "__rmod__" | "<key>" => stand_ins(method)
    else => []
  }
}

// What a function or a method does with the order of the data that it's given.
pub type Ordering =
  | disorders  // its result has an unstable order of its own
  | makes_set  // of its arguments' members
  | subtracts  // from a set
  | fills      // it adds to a collection
  | keeps
  | cuts   // it takes some of the items by position
  | takes  // the next item, or one by its position
  | makes_dict
  | sorts
  | measures  // its result is the same in any order
  | locates   // its result is a position
  | tests     // whether each item of its first argument is in its second
  | looks_up  // by key
  | ignores   // it goes by the size alone, or hands back what it was given

const order_makers = words(`
  listdir scandir glob iglob rglob iterdir union intersection symmetric_difference difference
  imap_unordered as_completed
  `)

// Whether a function or a method of this name matters before any unstable order has been seen.
pub fn makes_order(name: Str) -> Bool {
  name is "os.walk" | "concurrent.futures.wait" | "asyncio.wait"
    or order_makers.has(last_name(name))
}

pub fn makes_view(name: Str) -> Bool { name is "keys" | "items" | "builtins.dict.keys" }

// Whether a method adds all the items of its arguments to a collection.
pub fn adds_many(name: Str) -> Bool {
  name is "extend" | "extendleft" | "update" | "symmetric_difference_update" | "__init__"
}

const cutters = words(`
  islice takewhile dropwhile batched pairwise accumulate groupby head tail array_split chunk choice
  choices sample resample train_test_split random_split DataLoader argsort argwhere nonzero
  flatnonzero cumsum nlargest nsmallest take compress delete Subset
  `)

const measures = words(`
  min max amin amax nanmin nanmax sum fsum prod mean fmean nanmean median std var stdev variance
  percentile quantile any all count nunique count_nonzero int float bool item startswith endswith
  issubset issuperset isdisjoint
  `)

const order_ignorers = words(`
  len size shape dim numel range trange print isinstance hasattr getattr vars type deepcopy partial
  delayed
  `)

// A function has its dotted name, and a method its bare one.
pub fn ordering(name: Str) -> Ordering {
  match name {
    "builtins.sorted" | "numpy.sort" | "numpy.unique" => return :sorts
    "numpy.split" | "torch.split" => return :cuts
    "get" | "setdefault" => return :looks_up
    "builtins.next" | "__next__" | "pop" | "popleft" | "popitem" => return :takes
    "copy.copy" => return :ignores
    else => {}
  }

  match last_name(name) {
    "union" | "intersection" | "symmetric_difference" => :makes_set
    "difference" => :subtracts
    _ if makes_order(name) => :disorders
    bare if adds_many(bare) or bare is "append" | "appendleft" | "add" | "insert" => :fills
    "Counter" | "fromkeys" | "to_dict" | "value_counts" => :makes_dict
    "index" | "argmin" | "argmax" => :locates
    "isin" | "in1d" => :tests
    bare if cutters.has(bare) => :cuts
    bare if measures.has(bare) => :measures
    bare if order_ignorers.has(bare) or bare.ends_with("_like") => :ignores
    else => :keeps
  }
}

// How a library applies earlier draws to data.
pub type Application =
  | indexes  // it picks by position, as a subscript does
  | pairs    // it matches several arrays' items
  | fits     // a model or a splitter draws where it's made, and meets its data here

pub fn application(name: Str) -> Application? {
  if name.starts_with("sklearn.model_selection.") and is_lower_case(last_name(name)) {
    return if sklearn_draws.has(last_name(name)) { none } else { :fits }
  }

  if name is "split" | "fit" | "partial_fit" | "fit_transform" | "fit_predict" | "fit_resample" {
    return :fits
  }

  match last_name(name) {
    "take" | "take_along_axis" | "compress" | "delete" | "drop" | "reindex" | "select" | "gather"
      | "index_select" | "Subset" | "SubsetRandomSampler" | "__getitem__" | "getitem" | "roll"
      | "rotate" => :indexes
    "where" | "DataFrame" | "Series" | "assign" | "column_stack" | "TensorDataset" => :pairs
    "add" | "subtract" | "multiply" => if name.has('.') { :pairs } else { none }
    else => none
  }
}

// Whether a function's result may be used in place of the drawn positions or the model that it's
// given.
pub fn keeps_draws(name: Str) -> Bool {
  if name.starts_with("sklearn.") {
    return not is_lower_case(last_name(name))
      or name.ends_with("pipeline")
      or name.ends_with(".clone")
  }

  last_name(name) is "tensor" | "Tensor" | "LongTensor" | "as_tensor" | "from_numpy" | "tqdm"
    | "Series" | "argsort"
}

// Whether a draw with this many positional arguments gives many results, or reorders many items.
pub fn gives_many(method: Str, positional: Size) -> Bool {
  match method {
    "choice" | "poisson" | "exponential" => positional > 1
    "random" | "rand" | "randn" | "random_sample" | "standard_normal" => positional > 0
    "randrange" | "triangular" => positional > 3
    else => has_population(method) or positional > 2
  }
}

pub fn preallocates(name: Str) -> Bool {
  name.cut('.').0 is "numpy" | "torch"
    and last_name(name).trim_suffix("_like") is "zeros" | "ones" | "empty" | "full"
}

// Whether a table's attribute of this name has all its columns.
pub fn is_row_attribute(name: Str) -> Bool { name is "values" | "loc" | "iloc" | "T" }

// Whether an array's or a table's attribute of this name is the same in any order.
pub fn is_size_attribute(name: Str) -> Bool { name is "shape" | "size" | "ndim" | "dtype" }

// Whether a draw is only ever given numbers and shapes.
pub fn takes_no_data(method: Str) -> Bool {
  method is "random" | "rand" | "randn" | "randperm" | "gauss"
    or torch_layers.has(method)
    or method.ends_with("_like")
    or method.ends_with("variate")
}

// Numba's decorators. The code that they compile has shared generators of its own.
pub fn is_compiler(name: Str) -> Bool {
  name is "numba.jit" | "numba.njit" | "numba.vectorize" | "numba.guvectorize"
}

pub table in_compiled_code(library: Library) -> Library {
  :python => :numba_python
  :numpy  => :numba_numpy
  else    => library
}

pub fn is_random_module(name: Str) -> Bool { name is "random" | "numpy.random" }

// Whether a name is surely a module or a function, and not a setting of some library.
pub fn is_known(name: Str) -> Bool {
  if tells_time(name) { return name.starts_with("datetime.") }
  is_random_module(name) or role(name) is not :unknown | :may_seed
}

// Whether what a maker of generators returns is of this class, or none if it may be either.
pub fn is_made_by(class: Str, maker: Str) -> Bool? {
  match maker {
    "numpy.random.default_rng" => class == "numpy.random.Generator"
    "random.Random" | "numpy.random.RandomState" | "torch.Generator" => class == maker
    else => none
  }
}

// Whether a function that computes gives something that can't be changed, such as a number.
pub fn gives_scalar(name: Str) -> Bool { name.cut('.').0 is "builtins" | "math" | "zlib" | "os" }

// Whether it gives an iterator, whose items may be the pairs of a dict.
pub fn gives_reader(name: Str) -> Bool { name is "csv.reader" | "numpy.ndenumerate" }

const builtins = words(`
  range len list tuple set frozenset dict sorted reversed enumerate zip iter next map filter min max
  hash id print input open exec eval exit quit super property staticmethod classmethod vars getattr setattr
  delattr hasattr isinstance object globals locals <del> __import__
  `)

// Whether a name is one of Python's own functions or types, or a NaN.
pub fn is_hashed_by_address(name: Str) -> Bool {
  bare = name.strip_prefix("builtins.") else return last_name(name).lower_ascii() == "nan"
  builtins.has(bare) or pure_builtins.has(bare)
}

const pure_constants = words(`
  pi e tau inf infj euler_gamma ascii_letters ascii_lowercase ascii_uppercase digits hexdigits octdigits
  punctuation printable whitespace __version__
  `)

// Whether a name in a module that only computes is a function or a class, and not a constant.
pub fn is_pure_code(name: Str) -> Bool {
  last = last_name(name)
  role(name) is :computes and not pure_constants.has(last) and last != last.upper_ascii()
}

// Whether `from module import *` brings in a name that the tracer knows.
pub fn exports(module: Str, name: Str) -> Bool {
  if builtins.has(name) or pure_builtins.has(name) { return false }
  if module == "itertools" and name is "chain" | "product" | "zip_longest" | "takewhile" {
    return true
  }

  if imports("{module}.{name}") { return true }
  found = role("{module}.{name}")
  if found is :draws(_) { draw_methods.has(name) } else { found is not :unknown }
}

// A function's name as the report gives it.
fn shown(name: Str) -> Text { "{name.trim_prefix("builtins.")}()" }

test role {
  "random.seed"                => :seeds([:python])
  "numpy.random.seed"          => :seeds([:numpy])
  "numpy.random.default_rng"   => :makes_generator
  "numpy.random.rand"          => :draws(:numpy)
  "numpy.mean"                 => :computes
  "torch.nn.Linear"            => :draws(:torch)
  "torch.cuda.manual_seed"     => :unknown
  "tensorflow.random.set_seed" => :seeds([:tensorflow])
  "tensorflow.random.normal"   => :draws(:tensorflow)
  "transformers.set_seed"      => :seeds([:python, :numpy, :torch])
  "torch.random.get_rng_state" => :saves_state(:torch)
  "torch.nn.init.zeros_"       => :computes
  "os.path.join"               => :computes
  "numpy.empty"                => :unknown
  "time.time"                  => :reads(:entropy("the clock"))
  "randomness.seed"            => :may_seed
  "randomness.mix"             => :unknown
}
