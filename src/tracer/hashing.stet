// Which values have the same hash in every run. A number's never changes, a string's comes from the
// hash seed, and most other objects' come from their addresses.
part of tracer

fn Tracer.hash_of(self, value: Value) -> Value {
  parts = @collections_in(value).flat_map(id => @entries(id).things)
    + value.things.filter(thing => thing is not :object(_))
  origin = @origin_of(value)
  if parts.all(part => part is :constant(:integer(_))) or @hashes_alike(value) {
    return Value.of(:plain, origin)
  }

  mark: Mark = if @is_hash_seed_fixed {
    :unknown("a hash() of what may be an object's address")
  } else if parts.any(part => part is :constant(:text(_))) {
    :entropy("the hash() of a string")
  } else {
    :unknown("a hash() of what may be a string")
  }

  Value.marked(mark).influenced_by(origin)
}

// Whether the hash seed is fixed, and no address goes into the hash of this value or of its
// members. Data that can't be seen into is taken to be strings, numbers or tuples of them.
fn Tracer.hashes_alike(self, value: Value) -> Bool {
  if not @is_hash_seed_fixed { return false }
  var pending = [value].map(own => copy own), seen = Set<Id>()
  while pending.pop() is some(next) {
    if next.order.has(:addressed) or next.things.any(thing => @is_hashed_by_address(thing)) {
      return false
    }

    for id in next.objects() {
      if @kind(id) is not :blob and seen.add(id) { pending.push(@members(id)) }
    }
  }

  true
}

fn Tracer.is_hashed_by_address(self, thing: Thing) -> Bool {
  match thing {
    :constant(constant) => constant is :nothing | :other("Ellipsis")
    :library(name) => catalog.is_hashed_by_address(name)
    :object(id) => @kind(id) is not :collection(_) | :iterator | :blob
    :method(_, _) | :member(_, _) => true
    :plain | :unknown | :absent | :part(_) | :member_of_data(_) | :member_of_unknown(_) => false
  }
}

// Whether one of Python's own functions hides an address in a result that can't be seen into.
fn Tracer.hides_address(self, name: Str, owner: Value, arguments: Arguments) -> Bool {
  if not @is_hash_seed_fixed { return false }
  match name {
    "builtins.object" => true
    "builtins.float" => arguments.get(0).text() is some(text) and text.lower_ascii().contains("nan")
    "builtins.sum" | "builtins.dict.fromkeys" | "builtins.hash" =>
      not @hashes_alike(arguments.get(0))
    else => owner.order.has(:addressed)
  }
}
