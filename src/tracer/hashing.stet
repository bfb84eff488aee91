// Which values have the same hash in every run. A number's never changes, a string's comes from the
// hash seed, and most other objects' come from their addresses.
part of tracer

fn Tracer.hash_of(self, value: Value) -> Value {
  // The origin of any other object is unknown as it is.
  own = value.things.filter(thing => {
    not (thing is :object(id) and @kind(id) is not :blob | :iterator | :function(_) | :class(_))
  })

  members = either_of(@collections_in(value).map(id => @entries(id)))
  parts = members.things + own
  origin = @origin_of(value).plus(@turns_defining(value))

  // An Enum's member is an integer to the tracer, though not a number. It's hashed by its name.
  is_integers = parts.all(part => part is :constant(:integer(_)))
    and members.is_numbers()
    and (value.is_number or not value.objects().is_empty())
  has_library_code =
    @hashed_parts(value).things.any(thing => thing is :library(name) and catalog.is_pure_code(name))
  if is_integers or (@hashes_alike(value) and not has_library_code) {
    return Value.of(:plain, origin)
  }

  mark: Mark = if @is_hash_seed_fixed or @code_in(value).size == value.things.size {
    :unknown("a hash() of what may be an object's address")
  } else if parts.any(part => part is :constant(:text(_))) {
    :entropy("the hash() of a string")
  } else {
    :unknown("a hash() of what may be a string")
  }

  Value.marked(mark).influenced_by(origin)
}

// The user's functions and classes that a value may be.
fn Tracer.code_in(self, value: Value) -> List<Id> {
  value.objects().filter(id => @kind(id) is :function(_) | :class(_))
}

// One that each turn defines anew may have another address each time.
fn Tracer.turns_defining(self, value: Value) -> Origin {
  born = @code_in(value).map(id => @state.heap.born(id)).max() else 0
  Origin { marks: @loops.filter(open => open.began < born).map(open => Mark.turn(open.site)) }
}

// Whether the hash seed is fixed, and no address goes into the hash of this value or of its
// members. Data that can't be seen into is taken to be strings, numbers or tuples of them.
fn Tracer.hashes_alike(self, value: Value) -> Bool {
  if not @is_hash_seed_fixed { return false }
  parts = @hashed_parts(value)
  not parts.order.has(:addressed) and not parts.things.any(thing => @is_hashed_by_address(thing))
}

// A value, with its members and theirs.
fn Tracer.hashed_parts(self, value: Value) -> Value {
  var parts = copy value, pending = value.objects(), seen = Set<Id>()
  while pending.pop() is some(id) {
    if not @has_hashed_members(id) or not seen.add(id) { continue }
    members = @members(id)
    parts.add(members)
    pending.append(members.objects())
  }

  parts
}

// A NamedTuple and a frozen dataclass are hashed as tuples are.
fn Tracer.has_hashed_members(self, id: Id) -> Bool {
  if @kind(id) is not :instance { return @kind(id) is :collection(_) | :iterator }
  classes = @classes_of(id)
  not classes.is_empty()
    and @special(id, "__hash__").things == [:absent]
    and is_filled_by_library(@special(id, "__init__"))
    and classes.all(class => @ancestors(class).any(ancestor => match ancestor {
      :object(owner) => @kind(owner) is :class(code) and @code(code).hashes_fields
      else => ancestor is :library("typing.NamedTuple")
    }))
}

fn Tracer.is_hashed_by_address(self, thing: Thing) -> Bool {
  match thing {
    :constant(constant) => constant is :nothing | :other("Ellipsis")
    :library(name) => catalog.is_hashed_by_address(name)
    :object(id) => @kind(id) is not :blob and not @has_hashed_members(id)
    :method(_, _) | :member(_, _) => true
    :plain | :unknown | :absent | :part(_) | :member_of_data(_) | :member_of_unknown(_) => false
  }
}

// Whether one of Python's own functions hides an address in a result that can't be seen into.
fn Tracer.hides_address(self, name: Str, owner: Value, arguments: Arguments) -> Bool {
  if not @is_hash_seed_fixed { return false }
  match name {
    "builtins.object" => true
    "builtins.float" => arguments.get(0).text() is some(text) and text.lower_ascii().contains("nan")
    "builtins.sum" | "builtins.dict.fromkeys" | "builtins.hash" =>
      not @hashes_alike(arguments.get(0))
    else => owner.order.has(:addressed)
  }
}
