// The script's objects at one point of a run. Modules and calls' frames are objects too, whose
// fields are their variables. A branch copies the heap, so the parts that it leaves alone are
// shared.
import ./catalog { Pool }
import ./flow { Id }
import ./order { Order }
import ./origin { Origin, Site }
import ./syntax { Shape }
import ./value { Thing, Value }

// Counts the tracer's changes. Two parts of heaps that last changed at one time are the same.
pub type Time = Size

pub data CodeId { module: Size, code: Size }

pub type Kind =
  | module(Size)
  | frame
  | function(CodeId)
  | collection(Shape)
  | iterator         // a collection that's used up as it's read
  | generator(Text)  // with the name of what made it
  | class(CodeId)
  | blob               // data whose shape isn't known
  | parser             // of command-line options
  | paused(CodeId)     // a call of a function that yields
  | coroutine(CodeId)  // a call of an async function
  | instance
  | wrapper(Wrapper)
  | pool(Pool)
  | task  // one call in a worker

pub type Wrapper =
  | property
  | static_method
  | class_method
  | factory
  | super
  | partial
  | delayed  // by joblib
  | dask
  | compiled
  | lazy  // a function that an iterator calls as it's read

pub type Key =
  | parent  // the frame that a function was defined in
  | default(Text)
  | option(Text)  // what click passes for a parameter
  | result
  | kept(Text)  // a paused function's variable
  | cached      // what a memoized function has returned
  | class
  | base(Size)
  | wrapped
  | deferred  // the code that runs as an iterator is read
  | sentinel  // the result with which a lazy function ends its iterator
  | starred   // the libraries that a module has imported everything from
  | setter
  | computed  // dask has run this task, or those in this collection
  | task      // what a Thread of the script's own has started
  // the tasks that have changed a generator's state, or have only read it
  | users(is_changing: Bool)
  | name(Text)  // a variable, an attribute, or a dict's entry
  | position(Int)
  | size      // how many entries a collection has
  | any_key   // a dict's keys that aren't known
  | any_item  // the entries whose keys aren't known

// Nothing that a slot held before it was `assigned` is still in it.
data Slot { value: Frozen<Value>, written: Time, assigned: Time }

data Object {
  kind: Kind,
  born: Time,
  changed: Time,
  slots: Map<Key, Slot>,
  order: Order = Order {},
}

data Bucket { changed: Time, objects: Map<Id, Frozen<Object>> }

const bucket_count = 64

pub type Heap { buckets: List<Frozen<Bucket>> }

pub fn Heap.new() -> Heap {
  Heap { buckets: List.filled(bucket_count, Frozen.of(Bucket { changed: 0, objects: Map() })) }
}

fn Heap.find(self, id: Id) -> read Frozen<Object>? {
  @buckets[id.site % bucket_count].objects.get(id)
}

fn Heap.object(self, id: Id) -> read Frozen<Object> {
  @find(id) else panic("a value only names objects that are in its heap")
}

fn Heap.put(edit self, id: Id, take object: Object, now: Time) {
  @buckets[id.site % bucket_count].edit_value(bucket => {
    bucket.changed = now
    bucket.objects[id] = Frozen.of(Object { ..object, changed: now })
  })
}

fn Heap.change(edit self, id: Id, now: Time, change: nonblocking fn(edit Object)) {
  @buckets[id.site % bucket_count].edit_value(bucket => {
    bucket.changed = now
    bucket.objects[id].edit_value(object => {
      object.changed = now
      change(edit object)
    })
  })
}

pub fn Heap.has(self, id: Id) -> Bool { @find(id) is not none }
pub fn Heap.kind(self, id: Id) -> Kind { @object(id).kind }
pub fn Heap.born(self, id: Id) -> Time { @object(id).born }
pub fn Heap.keys(self, id: Id) -> List<Key> { @object(id).slots.keys() }
pub fn Heap.order(self, id: Id) -> Order { @object(id).order }

pub fn Heap.set_order(edit self, id: Id, order: Order, now: Time) {
  @change(id, now, object => object.order = order)
}

pub fn Heap.ids(self) -> List<Id> { @changed_since(0).sorted_by(id => Int(id.site)) }

// These objects and all that they hold, but not the frames that their functions were defined in.
pub fn Heap.reach(self, from: [Id]) -> Set<Id> {
  var reached = Set<Id>(), pending = from.filter(id => @has(id))
  while pending.pop() is some(id) {
    if not reached.add(id) { continue }
    for key, slot in @object(id).slots {
      if key is not :parent | :task | :users(_) { pending.append(slot.value.references()) }
    }
  }

  reached
}

// Makes one object, or with `is_many` an Id that stands for any number of them.
pub fn Heap.create(edit self, site: Site, kind: Kind, now: Time, is_many: Bool = false) -> Id {
  id = Id { site, is_older: is_many or @has(Id { site }) }
  if not @has(id) {
    @put(id, Object { kind, born: now, changed: now, slots: Map() }, now)
  }

  id
}

pub fn Heap.read(self, id: Id, key: Key) -> Value {
  slot = @object(id).slots.get(key) else return Value.of(:absent)
  slot.value.value
}

pub fn Heap.assigned(self, id: Id, key: Key) -> Time {
  @object(id).slots.get(key)?.assigned else @born(id)
}

// Only a write that's certain, to an Id that stands for one object, replaces what was there.
pub fn Heap.write(edit self, id: Id, key: Key, take value: Value, is_certain: Bool, now: Time) {
  is_replaced = is_certain and not id.is_older
  stored = if is_replaced { value } else { @read(id, key).plus(value) }
  assigned = if is_replaced { now } else { @assigned(id, key) }
  @change(id, now, object => object.slots[key] = Slot {
    value: Frozen.of(stored),
    written: now,
    assigned,
  })
}

// Keeps only the things that passed a test. That isn't a write, so a loop doesn't see a change.
pub fn Heap.narrow(edit self, id: Id, key: Key, things: [Thing], now: Time) {
  if not id.is_older { @revise(id, key, now, value => Value { ..value, things }) }
}

// Changes what's known of the value in a slot, which isn't a write either.
pub fn Heap.revise(edit self, id: Id, key: Key, now: Time, change: nonblocking fn(Value) -> Value) {
  if not @object(id).slots.has(key) { return }
  revised = change(@read(id, key))
  @change(id, now, object => object.slots[key].value = Frozen.of(revised))
}

fn Object.join(edit self, other: Object, decider: Origin, now: Time) {
  @born = min(@born, other.born)
  @order.add(other.order)
  for key, edit slot in @slots {
    theirs = other.slots.get(key)
    if theirs is some(same) and same.written == slot.written {
      if same.value.things != slot.value.things
          or same.value.order != slot.value.order
          or same.value.is_number != slot.value.is_number {
        slot.value.edit_value(own => own.add(same.value))
      }

      continue
    }

    either =
      slot.value.plus(if theirs is some(their) { their.value.value } else { Value.of(:absent) })
    assigned = min(slot.assigned, theirs?.assigned else slot.assigned)
    slot = Slot { value: Frozen.of(either.influenced_by(decider)), written: now, assigned }
  }

  for key, theirs in other.slots {
    if @slots.has(key) { continue }
    either = theirs.value.plus(Value.of(:absent))
    @slots[key] = Slot { ..theirs, value: Frozen.of(either.influenced_by(decider)), written: now }
  }
}

// Merges two paths. What they wrote differently depends on whatever chose between them.
pub fn Heap.join(edit self, other: Heap, decider: Origin, now: Time) {
  @join_changes(other, copy self, decider, now)
}

// The same, for a heap that differs little from one that has been merged into this already.
pub fn Heap.join_changes(edit self, other: Heap, merged: Heap, decider: Origin, now: Time) {
  for at, bucket in other.buckets {
    if bucket.changed == merged.buckets[at].changed { continue }
    for id, theirs in bucket.objects {
      if merged.find(id)?.changed == theirs.changed { continue }
      match @find(id)?.changed {
        none => @put(id, theirs.value, now)
        some(changed) => if changed != theirs.changed {
          @change(id, now, own => own.join(theirs, decider, now))
        }
      }
    }
  }
}

// Whether the other heap, which grew from this one, allows nothing new.
pub fn Heap.covers(self, other: Heap) -> Bool {
  for at, bucket in other.buckets {
    if bucket.changed == @buckets[at].changed { continue }
    for id, theirs in bucket.objects {
      own = @find(id) else return false
      if own.changed == theirs.changed { continue }
      if not own.order.covers(theirs.order) { return false }
      if not theirs.slots.all((key, slot) => @read(id, key).covers(slot.value)) { return false }
    }
  }

  true
}

fn Heap.changed_since(self, since: Time) -> List<Id> {
  var ids = List<Id>()
  for bucket in @buckets {
    if bucket.changed <= since { continue }
    for id, object in bucket.objects {
      if object.changed > since { ids.push(id) }
    }
  }

  ids
}

pub fn Heap.written_since(self, since: Time) -> List<(Id, Key)> {
  @changed_since(since).flat_map(id => {
    @object(id).slots
      .filter_map((key, slot) => if slot.written > since { (id, copy key) } else { none })
  })
}

fn Heap.change_written(edit self, since: Time, now: Time, change: nonblocking fn(Value) -> Value) {
  for id in @changed_since(since) {
    @change(
      id,
      now,
      object => for _, edit slot in object.slots {
        if slot.written > since {
          slot = Slot { ..slot, value: Frozen.of(change(slot.value)), written: now }
        }
      },
    )
  }
}

// Makes all that was written after a time depend on this origin too.
pub fn Heap.influence(edit self, since: Time, origin: Origin, now: Time) {
  if origin.marks.is_empty() { return }
  @change_written(since, now, value => value.influenced_by(origin))
}

// What loops leave behind depends on how many turns they took, and no longer on which turn it is.
pub fn Heap.settle(edit self, since: Time, open_loops: [Site], count: Origin, now: Time) {
  @change_written(since, now, value => Value {
    ..value,
    origin: value.origin.plus(count).within(open_loops),
  })
}

fn Heap.remove(edit self, id: Id, now: Time) {
  @buckets[id.site % bucket_count].edit_value(bucket => {
    bucket.changed = now
    _ = bucket.objects.swap_remove(id)
  })
}

// Drops the objects born after a time that neither `kept` nor an earlier object leads to.
// Returns the rest of them.
pub fn Heap.sweep(edit self, since: Time, kept: Value, now: Time) -> List<Id> {
  changed = @changed_since(since)
  var pending = kept.references(), reached = Set<Id>()
  for id in changed {
    object = @object(id)
    if object.born > since { continue }
    for _, slot in object.slots {
      if slot.written > since { pending.append(slot.value.references()) }
    }
  }

  while pending.pop() is some(id) {
    if @born(id) <= since or not reached.add(id) { continue }
    for _, slot in @object(id).slots { pending.append(slot.value.references()) }
  }

  for id in changed {
    if @born(id) > since and not reached.has(id) { @remove(id, now) }
  }

  reached.keys()
}

// Ends a turn of a loop that began at `since`. What the turn made joins the older objects from its
// site, so that the next turn can make its own. Returns their Ids from before.
pub fn Heap.age(edit self, since: Time, now: Time) -> List<Id> {
  ids = Set.of(@sweep(since, Value {}, now).filter(id => not id.is_older))
  if ids.is_empty() { return [] }
  @change_written(since, now, value => value.aged(ids))
  for id in ids {
    var object = copy @object(id).value
    older = Id { ..id, is_older: true }
    if @find(older) is some(others) {
      for _, edit slot in object.slots { slot.written = 0 }  // No slot is shared with the others.
      object.join(others, Origin {}, now)
    }

    @remove(id, now)
    @put(older, object, now)
  }

  ids.keys()
}
