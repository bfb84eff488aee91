// copy.copy and copy.deepcopy. A generator's copy is a stream of its own, which starts where it
// was.
part of tracer

fn Tracer.copy_value(
  edit self,
  at: Site,
  value: Value,
  is_deep: Bool,
  edit copies: Map<Id, Id>,
) -> Value {
  things = value.things.map(thing => match thing {
    :object(id) if @kind(id) is :collection(_) | :instance | :blob | :generator(_) => {
      Thing.object(@copy_object(at, id, is_deep, edit copies))
    }
    else => thing
  })

  Value { things, origin: value.origin }
}

fn Tracer.copy_object(edit self, at: Site, id: Id, is_deep: Bool, edit copies: Map<Id, Id>) -> Id {
  if copies.get(id) is some(made) { return made }

  // A copy of a copy is filed under the original, or a loop could go on making new sites.
  original = @originals.get(id.site) else id.site
  made = @create(@below(at, :copy_of(original)), @kind(id), is_many: id.is_older)
  @originals[made.site] = original
  copies[id] = made
  if @kind(id) is :generator(_) { @seed(at, @stream_of(made), @peek(at, @stream_of(id))) }
  for key in @state.heap.keys(id) {
    value = @read(id, key)
    @write(made, key, if is_deep { @copy_value(at, value, is_deep, edit copies) } else { value })
  }

  made
}

// Returns none if the name isn't one of the functions that copy.
fn Tracer.call_copier(edit self, at: Site, name: Str, arguments: Arguments) -> Value? {
  if name is not "copy.copy" | "copy.deepcopy" | "dataclasses.replace" { return none }
  var copies = Map<Id, Id>()
  made = @copy_value(at, arguments.get(0).without(:absent), name == "copy.deepcopy", edit copies)
  if name == "dataclasses.replace" {
    for field, value in arguments.named { @set_field(made, :name(field), value) }
    for id in made.objects() {
      _ = @settle(at, Lookup { calls: @special(id, "__post_init__") }, Arguments {})
    }
  }

  made
}
