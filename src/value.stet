// What an expression may be when the script runs.
import ./flow { Id }
import ./order { Order }
import ./origin { Mark, Origin }
import ./syntax { Constant }

pub type Thing =
  | constant(Constant)
  | plain          // data that isn't None, such as a number or a string
  | unknown        // anything at all
  | absent         // a variable or a field that may not have been set
  | library(Text)  // a name from outside, such as "numpy.random.seed"
  | object(Id)
  | part(Id)                            // something inside an object whose shape isn't known
  | method(receiver: Id, function: Id)  // one of the script's functions, bound to an object
  | member(Id, Text)                    // a built-in method, such as a generator's `shuffle`
  | member_of_data(Text)                // a method of plain data, about to be called
  | member_of_unknown(Text)

// A value with no things belongs to code that can't be reached.
pub data Value {
  things: List<Thing> = [],
  origin: Origin = Origin {},
  // Set if this is surely the data that one assignment stored, outside any loop. Each has its own.
  stamp: Size? = none,
  order: Order = Order {},    // besides what its objects have in the heap
  is_number: Bool = false,    // it's seen to be a number that's written out or comes from `range`
  is_left_out: Bool = false,  // its None, if it has one, may be that of a setting that wasn't given
}

// Past this many, constants are kept as plain data, so that a long table stays cheap.
const max_constants = 8

pub fn Value.of(take thing: Thing, take origin: Origin = Origin {}) -> Value {
  is_number = match thing {
    :constant(:integer(_) | :truth(_)) => true
    :constant(:other(text)) =>
      text.to_float() is not none or text.trim_prefix("-").starts_with("0x")
    else => false
  }

  Value { things: [thing], origin, is_number }
}

pub fn Value.object(id: Id) -> Value { Value.of(:object(id)) }
pub fn Value.objects_of(ids: [Id]) -> Value { Value { things: ids.map(id => Thing.object(id)) } }
pub fn Value.nothing() -> Value { Value.of(:constant(:nothing)) }
pub fn Value.marked(take mark: Mark) -> Value { Value.of(:plain, Origin.of(mark)) }

fn Thing.is_data(self) -> Bool { self is :constant(constant) and constant is not :nothing }

// What a call of this thing runs, whichever of a site's objects it belongs to.
pub fn Thing.target(self) -> Thing {
  match self {
    :object(id) => :object(Id { site: id.site })
    :method(_, function) => :method(Id { site: function.site }, Id { site: function.site })
    :member(id, name) => :member(Id { site: id.site }, name)
    else => self
  }
}

// A library's function by its dotted name, or a built-in method by its bare one.
pub fn Thing.name(self) -> Str? {
  match self {
    :library(name) | :member(_, name) | :member_of_data(name) | :member_of_unknown(name) => name
    else => none
  }
}

fn Value.allows(self, thing: Thing) -> Bool {
  @things.has(thing) or (thing.is_data() and @things.has(:plain))
}

pub fn Value.covers(self, other: Value) -> Bool {
  other.things.all(thing => @allows(thing))
    and @origin.covers(other.origin)
    and (@stamp is none or @stamp == other.stamp)
    and @order.covers(other.order)
    and (not @is_number or other.is_numbers())
    and (@may_be_left_out() or not other.may_be_left_out())
}

fn Value.is_unset(self) -> Bool { @things is [] | [:absent] }

// Whether it's a number on every path that sets it.
pub fn Value.is_numbers(self) -> Bool { @is_number or @is_unset() }

// Makes this a value that may be either of the two.
pub fn Value.add(edit self, other: Value) {
  if @stamp != other.stamp and not other.is_unset() {
    @stamp = if @is_unset() { other.stamp } else { none }
  }

  if not other.is_unset() { @is_number = other.is_number and @is_numbers() }
  @is_left_out = @may_be_left_out() or other.may_be_left_out()
  @origin.add(other.origin)
  if not (@order.tags.is_empty() and other.order.tags.is_empty()) {
    if @is_unset() or other.is_unset() { @order.add(other.order) } else { @order.join(other.order) }
  }

  for thing in other.things {
    if not @allows(thing) { @things.push(thing) }
  }

  if @things.count(thing => thing.is_data()) > max_constants { @things.push_unique(:plain) }
  if @things.has(:plain) { @things.retain(thing => not thing.is_data()) }
}

pub fn Value.plus(take self, other: Value) -> Value {
  var sum = self
  sum.add(other)
  sum
}

pub fn Value.influenced_by(take self, origin: Origin) -> Value {
  var influenced = self
  influenced.origin.add(origin)
  influenced
}

// The same value, if it doesn't depend on these orders after all.
pub fn Value.without_order(self, order: Order) -> Value {
  positions = order.by_position().marks
  origin = Origin { marks: @origin.marks.filter(mark => not positions.has(mark)) }
  Value { ..copy self, origin, order: @order.minus(order) }
}

pub fn Value.constant(self) -> Constant? {
  [:constant(constant)] = @things else return none
  constant
}

pub fn Value.text(self) -> Text? {
  :text(text) = try @constant() else return none
  text
}

pub fn Value.may_be_none(self) -> Bool { @things.has(:constant(:nothing)) }
pub fn Value.may_be_absent(self) -> Bool { @things.has(:absent) }
pub fn Value.may_be_left_out(self) -> Bool { @is_left_out and @may_be_none() }

// What a setting falls back on if it isn't given.
pub fn Value.as_fallback(take self) -> Value { Value { ..self, is_left_out: true } }

pub fn Value.as_default_for(take self, argument: Value) -> Value {
  if argument.may_be_withheld() { @as_fallback() } else { self }
}

// Whether the user decides if this argument is passed, as by `**settings`. A script that passes one
// on only some turns decides that itself.
pub fn Value.may_be_withheld(self) -> Bool {
  @may_be_absent()
    and @origin.marks.any(mark => mark is :option(_) | :file(_))
    and (@origin.turns().marks.is_empty() or @things.any(thing => thing is :part(_)))
}

pub fn Value.without(take self, unwanted: Thing) -> Value {
  var rest = self
  rest.things.retain(thing => thing != unwanted)
  rest
}

// The value of a parameter whose default is None.
pub fn Value.or_none(take self) -> Value {
  if @may_be_absent() { @without(:absent).plus(Value.nothing()) } else { self }
}

// A worker may have stored something that the tracer hasn't got to, so no constant is certain.
fn Value.raced(take self) -> Value {
  var value = self
  if value.things is [] | [:constant(_)] { value.things.push(:unknown) }
  value.stamp = none
  value
}

// The value, given that it's set. One that can be only a single constant depends on nothing, and
// one that has a stamp is the same whichever turn picked it out.
pub fn Value.present(take self) -> Value {
  // A value that a race has a part in loses none of its sources, and is never taken for a constant.
  claim if any mark in (old self).origin.marks { mark is :race(_) } {
    result.origin == (old self).origin and result.things is not [] | [:constant(_)]
  }

  var rest = @without(:absent)
  if rest.origin.has_race() { return rest.raced() }
  if rest.things is [] | [:constant(_)] {
    return Value {
      things: take rest.things,
      is_number: rest.is_number,
      is_left_out: rest.is_left_out,
    }
  }

  if rest.stamp is not none { rest.origin = rest.origin.within([]) }
  rest
}

pub fn Value.objects(self) -> List<Id> {
  @things.filter_map(thing => if thing is :object(id) { id } else { none })
}

// Every object that this value keeps alive.
pub fn Value.references(self) -> List<Id> {
  var ids = List<Id>()
  for thing in @things {
    match thing {
      :object(id) | :part(id) | :member(id, _) => ids.push(id)
      :method(receiver, function) => ids.extend([receiver, function])
      :constant(_)
        | :plain
        | :unknown
        | :absent
        | :library(_)
        | :member_of_data(_)
        | :member_of_unknown(_) => {}
    }
  }

  ids
}

// The same value, once these objects have joined the older ones from their sites.
pub fn Value.aged(self, ids: Set<Id>) -> Value {
  var things = List<Thing>()
  for thing in @things {
    things.push_unique(match thing {
      :object(id) => :object(age(id, ids))
      :part(id) => :part(age(id, ids))
      :member(id, name) => :member(age(id, ids), name)
      :method(receiver, function) => :method(age(receiver, ids), age(function, ids))
      :constant(_)
        | :plain
        | :unknown
        | :absent
        | :library(_)
        | :member_of_data(_)
        | :member_of_unknown(_) => thing
    })
  }

  Value { ..self, things }
}

fn age(id: Id, ids: Set<Id>) -> Id {
  if ids.has(id) { Id { ..id, is_older: true } } else { id }
}
