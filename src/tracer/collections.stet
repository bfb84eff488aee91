// Lists, tuples, dicts and sets. An entry has a slot of its own while its key or position is known.
part of tracer

// A longer literal is a table of data, whose entries needn't be told apart.
const max_positions = 32

fn key_of(value: Value) -> Key? {
  match try value.constant() {
    :text(text) => :name(text)
    :integer(position) => :position(position)
    :nothing | :truth(_) | :other(_) => none
  }
}

fn text_value(text: Str) -> Value { Value.of(:constant(:text(text))) }
fn integer_value(number: Int) -> Value { Value.of(:constant(:integer(number))) }

fn Tracer.new_collection(edit self, at: Site, shape: Shape) -> Id {
  id = @create(at, :collection(shape))
  @write(id, :size, integer_value(0))
  id
}

fn Tracer.tuple(edit self, at: Site, items: [Value]) -> Value {
  id = @new_collection(at, :sequence)
  for item in items { @push(id, item) }
  Value.object(id)
}

// A collection of any number of these items.
fn Tracer.collection_of(edit self, at: Site, kind: Kind, items: Value, size: Value) -> Value {
  id = @create(at, kind)
  @write(id, :any_item, items)
  @write(id, :size, (copy size).influenced_by(@growth(id, items)))
  Value.object(id)
}

fn Tracer.exact_size(self, id: Id) -> Int? {
  if id.is_older { return none }
  :integer(size) = try @read(id, :size).constant() else return none
  size
}

// A collection ends up as large in whatever order threads add to it, so this is in no race.
fn Tracer.resize(edit self, id: Id, cause: Origin = Origin {}) {
  @write(id, :size, Value.of(:plain, @state.heap.read(id, :size).origin.plus(cause)))
}

// Adds an item of a literal.
fn Tracer.push(edit self, id: Id, item: Value) {
  size = @exact_size(id) else return @add_item(id, item)
  if @kind(id) != :collection(:sequence) or size >= max_positions { return @add_item(id, item) }
  @note_entry(id, item)
  @write(id, :position(size), item)
  @write(id, :size, integer_value(size + 1))
}

// A set grows only if the item is new to it.
fn Tracer.growth(self, id: Id, items: Value) -> Origin {
  if @kind(id) is :collection(:set) { @origin_of(items) } else { Origin {} }
}

fn Tracer.add_item(edit self, id: Id, item: Value) {
  @note_entry(id, item)
  @write_anywhere(id, item)
  @resize(id, @growth(id, item))
}

// Stores a value under a key that isn't known. An attribute or a variable is read from its own slot
// alone, so each one that may be a setting gets the value too.
fn Tracer.write_anywhere(edit self, id: Id, value: Value) {
  @write(id, :any_item, value, is_certain: false)
  if not @has_attributes(id) { return }
  for key in @entry_keys(id) {
    if key is :name(name) and @is_setting(name, @read(id, key)) {
      @write(id, key, copy value, is_certain: false)
    }
  }
}

fn Tracer.add_items(edit self, id: Id, items: Value, count: Origin = Origin {}) {
  @mixed.add(id.site)
  @write_anywhere(id, items)
  @resize(id, @growth(id, items).plus(count))
}

fn Tracer.entry_keys(self, id: Id) -> List<Key> {
  @state.heap.keys(id).filter(key => key is :name(_) | :position(_) | :any_item)
}

fn Tracer.entries(self, id: Id) -> Value {
  var all = Value {}
  for key in @entry_keys(id) { all.add(@read(id, key)) }
  all.without(:absent)
}

fn Tracer.keys_of(self, id: Id) -> Value {
  var all = @read(id, :any_key)
  for key in @entry_keys(id) {
    origin = if @read(id, key).may_be_absent() { @read(id, :size).origin } else { Origin {} }
    if key is :name(name) { all.add(text_value(name).influenced_by(origin)) }
    if key is :position(number) { all.add(integer_value(number).influenced_by(origin)) }
  }

  all.without(:absent)
}

// A position from the end of a list says nothing about which slot it is.
fn Tracer.slot_for(self, id: Id, key: Value) -> Key? {
  slot = try key_of(key)
  if slot is :position(at) and at < 0 and @kind(id) is not :collection(:mapping) {
    none
  } else {
    slot
  }
}

// The entry for a key. It's absent too if there may be none.
fn Tracer.entry(self, id: Id, key: Value) -> Value {
  slot = @slot_for(id, key) else return @entries(id)
    .plus(Value.of(:absent))
    .influenced_by(@origin_of(key).plus(@read(id, :size).origin))

  @read(id, slot).plus(@read(id, :any_item).without(:absent))
}

fn Tracer.set_entry(edit self, id: Id, key: Value, value: Value, is_certain: Bool = true) {
  if @slot_for(id, key) is some(slot) {
    @note_entry(id, value)
    @write(id, slot, value, is_certain)
    if @kind(id) is :collection(:mapping) { @resize(id) }
  } else if @has_attributes(id) and key.things.all(thing => thing is :constant(:text(_))) {
    chosen = value.influenced_by(key.origin)
    for name in key.things { @set_entry(id, Value.of(name), chosen, is_certain: false) }
  } else {
    @note_entry(id, key)
    @add_item(id, value.influenced_by(@origin_of(key)))
    if @kind(id) is :collection(:mapping) or @has_attributes(id) {
      @write(id, :any_key, key, is_certain: false)
      @resize(id, @origin_of(key))
    }
  }
}

// After a sort, a shuffle or a removal, any item may be in any position.
fn Tracer.loosen(edit self, id: Id, cause: Origin) {
  items = @entries(id).influenced_by(cause)
  for key in @entry_keys(id) {
    @write(id, key, Value.of(:absent), is_certain: @kind(id) is :collection(:sequence))
  }

  @add_items(id, items)
}

fn Tracer.update(edit self, at: Site, id: Id, source: Value) {
  if not source.objects().is_empty() { @mixed.add(id.site) }
  for thing in source.things {
    if thing is :object(from) and @kind(from) is :collection(:mapping) | :instance {
      for key in @entry_keys(from) + [:any_key] {
        value = @read(from, key).influenced_by(source.origin)
        is_certain =
          source.things.size == 1 and not value.may_be_absent() and key is :name(_) | :position(_)
        if value.things == [:absent] { continue }
        if key is :any_item {
          @write_anywhere(id, value.without(:absent))
        } else {
          @write(id, key, value.without(:absent), is_certain)
        }
      }
    } else if @blobs_in(Value.of(thing)) is [blob] and not @readers.has(blob.site) {
      @update_from_blob(id, blob, source)
    } else if thing is not :absent {
      // A list of pairs, or an iterator of them.
      pairs = @items(at, Value.of(thing, copy source.origin))
      parts = @items(at, pairs)
      @write(id, :any_key, @as_keys(parts, pairs), is_certain: false)
      @add_items(id, parts)
    }
  }

  @resize(id, @size_of(source).origin)
  if @kind(id) is :collection(_) { @add_order(id, @order_of(source)) }
}

fn Tracer.collect(edit self, at: Site, id: Id, entry: Argument) {
  match entry {
    :plain(expression) => @push(id, @evaluate(expression))
    :keyed(key, expression) => @set_entry(id, @evaluate(key), @evaluate(expression))
    :spread(expression) => {
      value = @evaluate(expression)
      if @take_columns(value) is some(columns) {
        for column in columns { @push(id, column) }
        return
      }

      @add_items(id, @items(at, value), @size_of(value).origin)
      @add_order(id, @order_of(value))
    }
    :spread_keyed(expression) => @update(at, id, @evaluate(expression))
  }
}

// What a loop over this value may get.
fn Tracer.items(edit self, at: Site, value: Value) -> Value {
  @catch_up(at, value)
  var items = @items_so_far(at, value)
  if value.order.has(:addressed) { items.order.add(Order.of(:addressed)) }
  if @has_disorder { items.influenced_by(@order_of(value).contents()) } else { items }
}

fn Tracer.items_so_far(edit self, at: Site, value: Value) -> Value {
  runs_code = value.objects().any(id => @kind(id) is :paused(_) | :instance)
  if runs_code {
    return @either(at, value.origin, value.things, (tracer, thing) => tracer.items_of(at, thing))
      .present()
  }

  var items = Value { origin: copy value.origin }
  for thing in value.things { items.add(@items_of(at, thing)) }
  if @hindsight.has_workers {
    // A worker may be adding items that aren't there yet.
    for id in @collections_in(value) { items.origin.add(@race_on(id, :size)) }
  }

  items.present()
}

fn Tracer.items_of(edit self, at: Site, thing: Thing) -> Value {
  match thing {
    :object(id) | :part(id) => match @kind(id) {
      :blob => @blob_entry(id, Value.of(:plain)).influenced_by(@turns_since(@state.heap.born(id)))
      :collection(:mapping) => @keys_of(id)
      :collection(:set) => @entries(id).influenced_by(@order_doubt(id))
      :collection(:sequence) => @entries(id)
      :iterator =>
        @entries(id).influenced_by(@turns_since(@state.heap.born(id)).plus(@take_from(id)))
      else => @produce(at, id)
    }
    :constant(:nothing) | :absent => Value {}
    :constant(_) | :plain => Value.of(:plain)
    :library(name) => @unknown(name)
    else => @unknown("an object's items")
  }
}

// What's tested for truth may be a number and not an array, so all that it depends on counts.
fn Tracer.size_of(self, value: Value, is_tested: Bool = false) -> Value {
  is_counted = @has_disorder and not is_tested
  var size = Value { origin: if is_counted { @counted(value.origin) } else { copy value.origin } }
  for thing in value.things {
    if thing is :object(id) and @kind(id) is :collection(_) | :iterator {
      size.add(@read(id, :size).without(:absent))
    } else {
      origin = @origin_of(Value.of(thing))
      size.add(Value.of(:plain, if is_counted { @counted(origin) } else { origin }))
    }
  }

  size.origin.add(@ending_of(value))
  if is_counted { size.origin.marks.retain(mark => mark is not :order(_)) }
  size.present()
}

fn Tracer.index(edit self, at: Site, owner: Value, key: Value) -> Value {
  var lookup = Lookup { found: Value { origin: owner.origin } }
  for thing in owner.things {
    match thing {
      :object(id) if @special(id, "__getitem__").things != [:absent] =>
        lookup.calls.add(@special(id, "__getitem__"))
      :object(id) | :part(id) if @kind(id) is :blob => lookup.found.add(@blob_entry(id, key))
      :object(id) if @has_entries(id) => {
        @note_pick(id, key)
        lookup.found.add(@entry(id, key))
      }
      :library(name) if catalog.is_channel(name) => lookup.found.add(Value.of(thing))  // Queue[int]
      :constant(:nothing) => {}
      :constant(_) | :plain => lookup.found.add(Value.of(:plain, @origin_of(key)))
      else => lookup.found.add(@unknown("an object's entry"))
    }
  }

  @or_unknown(@settle(at, lookup, Arguments { positional: [key] }), "an entry that isn't set")
}

// An instance's attributes are its entries, as they are in its __dict__.
fn Tracer.has_entries(self, id: Id) -> Bool {
  @kind(id) is :collection(_) or (@kind(id) is :instance and not @has_foreign_base(id))
}

fn Tracer.set_index(edit self, at: Site, owner: Value, key: Value, value: Value) {
  setters = either_of(owner.objects().map(id => @special(id, "__setitem__")))
  others = if setters.may_be_absent() { Value.of(:plain, owner.origin) } else { Value {} }
  _ = @settle(at, Lookup { found: others, calls: setters }, Arguments { positional: [key, value] })
  if owner.things.has(:unknown) { @give_away(at, value) }
  @set_in_blobs(owner, key, value)
  for id in owner.objects() {
    if @kind(id) is :blob { continue }
    is_certain = owner.things.size == 1 and not id.is_older
    @set_entry(
      id,
      key,
      if is_certain { value } else { (copy value).influenced_by(owner.origin) },
      is_certain,
    )
  }
}

fn Tracer.unpack(edit self, at: Site, targets: [Target], starred: Size?, value: Value) {
  if @take_columns(value) is some(columns) {
    return @unpack(at, targets, starred, @tuple(@below(at, :role("columns")), columns))
  }

  is_ordered =
    value.things.all(thing => thing is :object(id) and @kind(id) is :collection(:sequence))
  any_item = @or_unknown(@items(at, value), "an item that isn't there")
  parts = List.filled_by(targets.size, position => {
    if starred == position {
      @collection_of(at, :collection(:sequence), any_item, Value.of(:plain, @size_of(value).origin))
    } else if is_ordered and position < (starred else targets.size) {
      @index(at, value, integer_value(position))
    } else {
      any_item
    }
  })

  for position, target in targets {
    @assign(target, @ordered_part(at, parts[position], value, is_starred: starred == position))
  }
}

// A slice, a sum or a product of collections, which has some of their items.
fn Tracer.combine(edit self, at: Site, operator: Operator, operands: [Value]) -> Value {
  var items = Value {}, size = Origin {}
  for operand in operands {
    for id in @collections_in(operand) { items.add(@entries(id).influenced_by(operand.origin)) }
    size.add(@size_of(operand).origin)
  }

  first = operands.flat_map(operand => @collections_in(operand))[0]
  if @kind(first) is :collection(:mapping) {
    merged = @new_collection(at, :mapping)
    for operand in operands { @update(at, merged, operand) }
    return Value.object(merged)
  }

  // With an array or a number, the operator may work on each item.
  for operand in operands {
    others =
      operand.things.filter(thing => not (thing is :object(id) and @kind(id) is :collection(_)))
    if others.is_empty() { continue }
    items.origin.add(@origin_of(operand))

    // What's added to a list may be a list too, with items of its own.
    is_array = operand.objects().any(id => @kind(id) is :blob)
    if operator is :repetition and not is_array { continue }
    items.add(Value.of(if @is_data(Value { things: others }) { :plain } else { :unknown }))
  }

  @collection_of(at, @kind(first), items, Value.of(:plain, size))
}

fn Tracer.collections_in(self, value: Value) -> List<Id> {
  value.objects().filter(id => @kind(id) is :collection(_))
}

// Whether a `|=` may be a dict's, and not a set's or a number's.
fn Tracer.is_of_dicts(self, target: Value, other: Value) -> Bool {
  is_shapeless = not @blobs_in(target).is_empty() or target.objects().any(id => @has_attributes(id))
  witness = if is_shapeless { other } else { target }
  witness.objects().any(id => @kind(id) is :collection(:mapping))
}

fn Tracer.operate(edit self, at: Site, operator: Operator, operands: [Value]) -> Value {
  if operator is :merging and @is_of_dicts(operands[0], operands[1]) {
    _ = @call(at, @dict_update(at, operands[0]), Arguments { positional: [operands[1]] })
    return operands[0]
  }

  var result = Value {}
  has_collection =
    operator is not :scalar and operands.any(operand => not @collections_in(operand).is_empty())
  if has_collection { result.add(@combine(at, operator, operands)) }
  if not has_collection
      or not operands.any(operand => @collections_in(operand).size == operand.things.size) {
    origin = @origin_of(either_of(operands))
    has_blob = operator is not :scalar and not @blobs_in(either_of(operands)).is_empty()
    is_number = operator is not :scalar and operands.all(operand => operand.is_number)
    result.add(
      if has_blob { @blob(at, origin) } else { Value { things: [:plain], origin, is_number } }
    )
  }

  if operator is :in_place | :merging {
    // A part of a blob is taken for a number, unless it's given a collection.
    is_extended = not @collections_in(operands[1]).is_empty()
    for id in @blobs_in(operands[0]) {
      if is_extended or operands[0].things.has(:object(id)) {
        @add_items(id, Value.of(:plain, @origin_of(operands[1])))
      }
    }

    for id in @collections_in(operands[0]) {
      @add_items(id, @items(at, operands[1]), @size_of(operands[1]).origin)
    }

    if @collections_in(operands[0]).size == operands[0].things.size { return operands[0] }
  }

  result
}
