// The columns of `zip(*rows)`, where all the rows are written out with one length. Their iterator
// has each in a position of its own, which holds until something is read from it.
part of tracer

// Returns none if the columns can't be told apart.
fn Tracer.unzip(edit self, at: Site, rows: Arguments) -> Value? {
  if not rows.has_spread { return none }
  width = try @row_size(either_of(rows.unnamed()))
  columns = List.filled_by(width, position => {
    items = rows.map_unnamed(row => @index(at, row, integer_value(position)))
    @row_of(@column_site(at, position), rows, items)
  })

  @column_iterator(at, columns, @total_size(rows))
}

fn Tracer.column_site(edit self, at: Site, position: Int) -> Site {
  @below(at, :role("column {position}"))
}

fn Tracer.column_iterator(edit self, at: Site, columns: [Value], size: Origin) -> Value {
  id = @create(at, :iterator)
  for position, column in columns { @write(id, :position(position), copy column) }
  @write(id, :size, Value.of(:plain, size))
  Value.object(id)
}

fn Tracer.has_columns(self, value: Value) -> Bool {
  [:object(id)] = value.things else return false
  @kind(id) is :iterator
    and @read(id, :any_item).things == [:absent]
    and @entry_keys(id).all(key => not @read(id, key).may_be_absent())
}

// Once an iterator has been read, any of its columns may be the next.
fn Tracer.mix_columns(edit self, id: Id) {
  if @has_columns(Value.object(id)) { @write(id, :any_item, @entries(id)) }
}

// Reads all of an iterator's columns. Returns none if it has none that are told apart.
fn Tracer.take_columns(edit self, value: Value) -> List<Value>? {
  if not @has_columns(value) { return none }
  id = value.objects()[0]
  choice = value.origin.plus(value.order.by_position())
  columns = @entry_keys(id).map(key => @read(id, key).influenced_by(choice))
  @mix_columns(id)
  columns
}

// Follows `map(list, zip(*rows))` and the like. Returns none unless the function only converts.
fn Tracer.convert_columns(edit self, at: Site, function: Value, source: Value) -> List<Value>? {
  [:library(name)] = function.things else return none
  if not catalog.reads_to_end(name) and catalog.role(name) is not :computes { return none }
  columns = try @take_columns(source)
  List.filled_by(columns.size, position => {
    @call(@column_site(at, position), function, Arguments { positional: [columns[position]] })
  })
}

// The same, for the loop of `[list(column) for column in zip(*rows)]`. Returns whether it's one.
fn Tracer.collect_columns(edit self, target: Target, source: Value, body: [Statement]) -> Bool {
  [:collect(:plain(:call(spot, callee, [:plain(:variable(given))])))] = body else return false
  is_named = callee is :variable(_) | :attribute(_, :variable(_), _)
  if not (is_named and target is :variable(item) and item == given and @has_columns(source)) {
    return false
  }

  columns = @convert_columns(@site(spot), @evaluate(callee), source) else return false
  id = @collecting else panic("only a comprehension collects")
  for column in columns { @push(id, column) }
  @fill(Value.object(id))
  true
}
