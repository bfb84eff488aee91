// What comes from outside the code: options, the environment, files and arrays.
part of tracer

const command_line_name = "the command line"

// A blob is data whose shape isn't known, such as a parsed file or an array. It's an object so that
// a change to it is seen through all of its names. Whatever is read from it is one of its parts.
fn Tracer.blob(edit self, at: Site, origin: Origin) -> Value {
  id = @create(at, :blob)
  @write(id, :wrapped, Value.of(:plain, origin))
  Value.object(id)
}

fn Tracer.blobs_in(self, value: Value) -> List<Id> {
  value.things.filter_map(thing => match thing {
    :part(id) => id
    :object(id) if @kind(id) is :blob => id
    else => none
  })
}

fn Tracer.blob_entry(self, id: Id, key: Value) -> Value {
  @entry(id, key).without(:absent).plus(Value.of(:part(id), @read(id, :wrapped).origin))
}

// All the levels of a blob share their keys, so a write never replaces what was there.
fn Tracer.set_in_blobs(edit self, owner: Value, key: Value, value: Value) {
  for id in @blobs_in(owner) {
    @set_entry(id, key, (copy value).influenced_by(owner.origin), is_certain: false)
    if owner.things.has(:part(id)) {
      @write(id, :any_key, Value.of(:plain, @turns()), is_certain: false)
    }
  }
}

// What a method of this name gives if it's a lookup, and finds nothing.
fn missed(method: Str, arguments: Arguments) -> Value {
  fallback = arguments.named.get("fallback") else arguments.get(1, ["default"])
  match method {
    "get" | "setdefault" | "getint" | "getfloat" | "getboolean" => fallback.or_none().as_fallback()
    "pop" => fallback.without(:absent).as_fallback()
    "match" | "fullmatch" | "search" => Value.nothing()
    else => Value {}
  }
}

fn Tracer.call_blob(edit self, at: Site, id: Id, name: Str, arguments: Arguments) -> Value {
  if name == "get" {
    return @blob_entry(id, arguments.get(0)).plus(missed(name, arguments))
  }

  if name == "setdefault" {
    @set_in_blobs(Value.object(id), arguments.get(0), missed(name, arguments))
  }

  result = @call_data(at, @origin_of(Value.object(id)), name, arguments)
  if name == "update" { @update_blob(at, id, arguments) }
  if not catalog.is_reading_method(name) and not catalog.opens_file(name) {
    @add_items(id, Value.of(:plain, @origin_of_all(arguments)))
  }

  result
}

fn Tracer.update_blob(edit self, at: Site, id: Id, arguments: Arguments) {
  changes = @new_collection(at, :mapping)
  @update_from(at, changes, arguments)
  for key in @entry_keys(changes) {
    @write(id, key, @read(changes, key).without(:absent), is_certain: false)
  }
}

// Copies settings into a dict, which doesn't use them up. What the script has stored in them under
// a name keeps that name, and anything else may be one of their pairs.
fn Tracer.update_from_blob(edit self, id: Id, blob: Id, source: Value) {
  choice = @order_of(source).contents().plus(source.origin)
  var rest = Value.of(:part(blob), @read(blob, :wrapped).origin.plus(choice))
  for key in @entry_keys(blob) {
    value = @read(blob, key).without(:absent).influenced_by(choice)
    if key is :name(_) {
      @write(id, key, value, is_certain: false)
    } else {
      rest.add(value.plus(Value { origin: @origin_of(value) }))
      for pair in @collections_in(value) { rest.add(@entries(pair)) }
    }
  }

  @write(id, :any_key, copy rest, is_certain: false)
  @add_items(id, rest)
}

// A method of some data with this origin.
fn Tracer.call_data(edit self, at: Site, origin: Origin, name: Str, arguments: Arguments) -> Value {
  if catalog.tells_time(name) { return @read_outside(at, catalog.clock, arguments) }

  // A table's `sample` uses NumPy's generator. Data that came from who knows where may hold one.
  is_unknown = origin.marks.any(mark => mark is :unknown(_))
  if catalog.stream_of_method(name) is some(stream)
      and (is_unknown or name == "sample" or stream is not :untraced) {
    return @call_unknown(
      at,
      arguments,
      if is_unknown or name != "sample" { stream } else { :shared(:numpy) },
    )
  }

  drained = @drain(at, arguments)
  called = @call_back_all(at, arguments)
  var result = origin.plus(@origin_of_all(drained)).plus(@origin_of(called))
  if catalog.opens_file(name) {
    result.add(@file_read())
  } else if not catalog.is_reading_method(name) {
    result.add(@turns_reading(origin))
  }

  if name is "exists" | "is_file" | "is_dir" | "glob" | "rglob" | "iterdir" | "stat" {
    result.add(Origin.of(:machine(".{name}()")))
  }

  @blob(at, result).plus(missed(name, arguments))
}

// The origin of what's in a file that's opened here.
fn Tracer.file_read(self) -> Origin {
  Origin { marks: [catalog.file] + @loops.map(open => Mark.reread(open.site)) }
}

// The turns that change the next thing that's taken from some data. A file starts again on those
// that open it.
fn Tracer.turns_reading(self, source: Origin) -> Origin {
  going_on = @open_loops().filter(site => not source.marks.has(:reread(site)))
  Origin { marks: going_on.map(site => Mark.turn(site)) }
}

fn Tracer.read_outside(edit self, at: Site, mark: Mark, arguments: Arguments) -> Value {
  is_device = arguments.get(0).text() is some("/dev/urandom" | "/dev/random")
  source = if is_device { Mark.entropy("the operating system") } else { mark }
  again = if source is :file(_) { @file_read() } else { Origin.of(source).plus(@turns()) }
  origin = again.plus(@origin_of_all(arguments))
  if mark is :entropy(_) { Value.of(:plain, origin) } else { @blob(at, origin) }
}

// Notes an option of argparse's or click's. Its name holds what may be given, and it may have a
// default.
fn Tracer.add_option(edit self, parser: Id, arguments: Arguments, at: Site) {
  flags = arguments.positional.filter_map(flag => flag.text())
  long = flags.first_where(flag => flag.starts_with("--")) else flags.first() else return
  bare = flags.first_where(flag => not flag.starts_with("-"))
  name =
    arguments.get(none, ["dest"]).text() else (bare else long).trim_chars("-").replace("-", "_")
  origin = Origin.of(:option(long))
  action = arguments.get(none, ["action"]).text() else ""
  count = arguments.get(none, ["nargs"])
  is_flag = action is "store_true" | "store_false"
  var given = if is_flag {
    Value { things: [:constant(:truth(true)), :constant(:truth(false))], origin }
  } else if count.things == [:absent] and action is "" | "store" {
    @converted(at, arguments, origin)
  } else {
    list = @blob(at, origin)
    @set_in_blobs(list, Value.of(:plain), @converted(at, arguments, origin))
    list
  }

  if action == "store_const" or (count.text() == "?" and bare is none) {
    given.add(arguments.get(none, ["const"]).or_none().as_fallback())
  }

  is_first = @read(parser, :name(name)).things == [:absent]
  @write(parser, :name(name), given, is_certain: false)
  required = arguments.get(none, ["required"]).constant()
  is_required = required is some(:truth(true))
    or (not long.starts_with("-") and count.text() != "?" and required is not some(:truth(false)))
  default = arguments.get(none, ["default"])
  if is_required
      or (default.things == [:absent]
        and (is_flag or not @read(parser, :default(name)).may_be_absent())) {
    return
  }

  // Of several options with one name, argparse takes the first one's default.
  @write(parser, :default(name), default.or_none(), is_certain: is_first)
}

// A word of the command line, after the function of the user's that's given as its `type`.
fn Tracer.converted(edit self, at: Site, option: Arguments, origin: Origin) -> Value {
  word = Value.of(:plain, origin)
  convert = @callables_in(option.get(none, ["type"]))
  if convert.things.is_empty() { return word }
  @call(@below(at, :role("type")), convert, Arguments { positional: [word] }).influenced_by(origin)
}

// Each option's value, whether it's given or not. One that only a subcommand has may be absent.
fn Tracer.options(self, parser: Id) -> Map<Text, Value> {
  var options = Map<Text, Value>(), parsers: List<Id> = [parser], done = 0
  while parsers.get(done) is some(id) {
    for key in @state.heap.keys(id) {
      if key is :name(name) | :default(name) {
        edit value =
          options.get_or_insert(name, if done == 0 { Value {} } else { Value.of(:absent) })
        value.add(@read(id, key).plus(@read(id, :any_key)).without(:absent).as_fallback())
      }
    }

    for subcommand in @read(id, :any_item).objects() { parsers.push_unique(subcommand) }
    done += 1
  }

  options
}

// What the script itself has put among a parser's arguments, with the word before if that's known.
fn Tracer.own_words(edit self, at: Site, list: Value) -> List<(Text?, Origin)> {
  var words = Arguments {}
  given = list.without(:absent).without(:constant(:nothing))
  @spread(at, given, edit words)
  if given != list { words.more.add(@entries(@command_line)) }

  var found: List<(Text?, Origin)> = [(none, @origin_of(words.more))], before: Text? = none
  for word in words.positional {
    found.push((before, @origin_of(word)))
    before = word.text()
  }

  // Each option already says that it's from the command line.
  for edit word in found {
    word.1.marks.retain(mark => mark != :option(command_line_name))
  }

  found
}

// Any of the script's own words may set any option, unless it follows another one's flag.
fn Tracer.parse_options(edit self, at: Site, parser: Id, arguments: Arguments) -> Value {
  var options = @options(parser)
  for (before, origin) in @own_words(at, arguments.get(0, ["args"])) {
    flag = before.map(text => Mark.option(text))
    is_taken = options.any((_, value) => value.things.has(:plain) and is_from(value, flag))
    for _, edit value in options {
      if not is_taken or is_from(value, flag) { value.origin.add(origin) }
    }
  }

  // What a given namespace has already is used in place of a default.
  var namespace = arguments.get(1, ["namespace"]).or_none()
  if namespace.may_be_none() {
    namespace = namespace.without(:constant(:nothing)).plus(Value.object(@create(at, :instance)))
  }

  for name, edit value in options {
    for id in namespace.objects() {
      had = @entry(id, text_value(name)).plus(@inherited(id, name))
      value.add(had.without(:absent))
    }

    @set_field(namespace, :name(name), value)
  }

  namespace
}

fn is_from(value: Value, mark: Mark?) -> Bool { mark is some(own) and value.origin.marks.has(own) }

fn Tracer.call_parser(edit self, at: Site, parser: Id, name: Str, arguments: Arguments) -> Value {
  match name {
    "add_argument" => @add_option(parser, arguments, at)
    "set_defaults" => {
      for option, value in arguments.named { @write(parser, :default(option), copy value) }

      // These may be any option's.
      @write(parser, :any_key, arguments.more_named, is_certain: false)
    }
    "add_subparsers" =>
      @add_option(parser, Arguments { ..arguments, positional: [text_value("the subcommand")] }, at)
    "add_parser" => {
      subcommand = Value.object(@create(at, :parser))
      @write(parser, :any_item, subcommand, is_certain: false)
      return subcommand
    }
    "parse_args" | "parse_known_args" => {
      namespace = @parse_options(at, parser, arguments)
      if name == "parse_args" { return namespace }
      rest = Origin.of(:option(command_line_name)).plus(@origin_of(arguments.get(0, ["args"])))
      return @tuple(at, [namespace, @blob(at, rest)])
    }
    "error" | "exit" => @throw()
    else => {}
  }

  // A group of options is part of the same parser.
  Value.object(parser)
}

// Returns none if the name isn't one of the ways to get options.
fn Tracer.call_input(edit self, at: Site, name: Str, arguments: Arguments) -> Value? {
  match name {
    "argparse.ArgumentParser" => Value.object(@create(at, :parser))
    "click.option" | "click.argument" => {
      id = @create(at, :parser)
      @add_option(id, arguments, at)
      Value.object(id)
    }
    "os.getenv" => @call_blob(at, @environment, "get", arguments)
    else => none
  }
}
