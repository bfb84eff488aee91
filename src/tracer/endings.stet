// Iterators that the user's code ends. What decides their length is known only once that code has
// been followed, so it's asked for after their items.
part of tracer

// The chance that has been seen to end the code that a value runs as it's read.
fn Tracer.ending_of(self, value: Value) -> Origin {
  var chance = Origin {}
  if @endings.is_empty() { return chance }
  for id in @deferred_in([value]) {
    if @endings.get(id.site) is some(ending) { chance.add(ending.chance()) }
  }

  if @has_disorder { @counted(chance) } else { chance }
}

// The chance in how many items a value has. An array's is left out, as it can't be told from that
// in its contents.
fn Tracer.chance_of_size(self, value: Value) -> Origin {
  ids = value.objects().filter(id => @kind(id) is not :blob)
  @size_of(Value.objects_of(ids)).origin.chance()
}

// Notes that chance decides whether the innermost loop has this turn, and how many others.
fn Tracer.end_loop_by(edit self, chance: Origin) {
  if chance.marks.is_empty() { return }
  edit open = @loops[@loops.size - 1]
  open.ending.add(chance)
  @state.guards[open.depth - 1].edit_value(guard => guard.origin.add(chance))
}

// Follows `next`, which gives its default or raises once there are no more items.
fn Tracer.next_item(edit self, at: Site, iterator: Value, default: Value) -> Value {
  item = if @take_columns(iterator) is some([column, ..]) { column } else { @items(at, iterator) }
  files = @blobs_in(iterator)
  is_file = files.size == iterator.things.size
  var origin = if is_file { @turns_reading(@origin_of(iterator)) } else { @turns() }
  for id in files { @add_items(id, Value.of(:plain)) }  // It has moved on, as by `readline`.

  chance = @chance_of_size(iterator)
  if default.things != [:absent] { origin.add(chance) }
  if default.may_be_absent() and not chance.marks.is_empty() { @gamble(at, chance) }
  @or_unknown(item.plus(default), "next()").influenced_by(origin)
}
