// copy.copy, copy.deepcopy, and what's sent to a worker process. A generator's copy is a stream of
// its own, which starts where it was.
part of tracer

type CopyKind = shallow | deep | sent

// One call's copying, with the copy of each object so far and the site that seeds each generator's.
data Copier {
  at: Site,
  kind: CopyKind,
  copies: Map<Id, Id> = Map(),
  seedings: Map<Id, Site> = Map(),
}

fn Tracer.copy_value(edit self, value: Value, edit copier: Copier) -> Value {
  is_sent = copier.kind is :sent
  things = value.things.map(thing => match thing {
    :object(id) => Thing.object(@copy_object(id, edit copier))
    :method(receiver, function) if is_sent =>
      Thing.method(@copy_object(receiver, edit copier), function)
    :member(id, name) if is_sent => Thing.member(@copy_object(id, edit copier), name)
    else => thing
  })

  Value { ..value, things }
}

// Functions, classes and the like are their own copies.
fn Tracer.copy_object(edit self, id: Id, edit copier: Copier) -> Id {
  kind = @kind(id)
  is_sent = copier.kind is :sent
  is_copied = kind is :collection(_) | :instance | :blob | :generator(_)
    or (is_sent and kind is :wrapper(:partial))
  if not is_copied { return id }
  if copier.copies.get(id) is some(made) { return made }

  // A copy of a copy is filed under the original, or a loop could go on making new sites.
  original = @originals.get(id.site) else id.site
  shown = @trace.sent.get(id.site) else id.site
  is_hidden = is_sent and kind is :generator(_)
  site = @below(copier.at, :copy_of(if is_hidden { shown } else { original }))
  made = @create(site, kind, is_many: id.is_older)
  @originals[made.site] = original
  copier.copies[id] = made
  if is_hidden { @trace.sent[made.site] = shown }
  if kind is :generator(_) and @stream_of(id) is :own(_) {
    copier.seedings[id] = site
    @copy_state(site, id, made, copier)
  }

  @add_order(made, @state.heap.order(id))
  for key in @state.heap.keys(id) {
    if key is :users(_) { continue }
    value = @read(id, key)
    @write(made, key, if copier.kind is :shallow { value } else { @copy_value(value, edit copier) })
  }

  made
}

fn Tracer.copy_state(edit self, at: Site, original: Id, made: Id, copier: Copier) {
  if copier.kind is :sent {
    @before_reading(:own(original), is_changing: false)
    @hand_over(at, original, made)
  } else {
    @seed(at, :own(made), @peek(copier.at, :own(original)))
  }

  peek = @trace.actions.last_where(action => action.deed is :peek)
    else panic("a copy reads its original")
  @trace.copyings
    .get_or_insert(at, Copying { made: made.site }).reads
    .get_or_insert(:own(original), [])
    .push(peek.step)
}

const copying_methods: [Str] = [
  "__copy__", "__deepcopy__", "__getstate__", "__setstate__", "__reduce__", "__reduce_ex__",
]

// Notes what decides which generators were copied, out of these values.
fn Tracer.note_choices(edit self, copier: Copier, values: [Value]) {
  if copier.seedings.is_empty() { return }
  holders = Set.of(
    copier.copies.keys()
      .filter(id => @state.heap.reach([id]).any(held => copier.seedings.has(held)))
  )
  var choices = Map<Id, Origin>(), pending = copy values
  while pending.pop() is some(value) {
    // If it can be only one object, nothing that led to it matters.
    ids = value.references().filter(id => holders.has(id))
    is_one = ids is [only] and not only.is_older and not value.things.has(:unknown)
    choice = if is_one { Origin {} } else { value.origin.turns() }
    if ids.all(id => choices.get(id) is some(known) and known.covers(choice)) { continue }
    for id in ids { choices.get_or_insert(id, Origin {}).add(choice) }
    for key in Set.of(ids.flat_map(id => @state.heap.keys(id))) {
      pending.push(@field(Value.objects_of(ids).influenced_by(choice), key))
    }
  }

  // The script's own methods for copying aren't followed, and they may seed each copy.
  is_custom = holders.any(id => copying_methods.any(name => @special(id, name).things != [:absent]))
  for id, site in copier.seedings {
    @trace.copyings[site].choice.add(if is_custom { @turns() } else { choices[id] })
    if is_custom { @trace.copyings[site].may_diverge = true }
  }
}

// A library may keep a generator that it was given, and draw from it whenever it's called.
fn Tracer.vary_copies_of_given(edit self) {
  turns = Origin { marks: @library_loops.map(site => Mark.turn(site)) }
  for _, edit copying in @trace.copyings {
    if copying.reads.any((original, _) => original is :own(id) and @given_away.has(id.site)) {
      copying.choice.add(turns)
    }
  }
}

// Returns none if the name isn't one of the functions that copy.
fn Tracer.call_copier(edit self, at: Site, name: Str, arguments: Arguments) -> Value? {
  if name is not "copy.copy" | "copy.deepcopy" | "dataclasses.replace" { return none }
  var copier = Copier { at, kind: if name == "copy.deepcopy" { :deep } else { :shallow } }
  made = @copy_value(arguments.get(0).without(:absent), edit copier)
  @note_choices(copier, [arguments.get(0)])
  if name == "dataclasses.replace" {
    for field, value in arguments.named { @set_field(made, :name(field), value) }
    for id in made.objects() {
      @add_unknown_names(id, arguments)
      _ = @settle(at, Lookup { calls: @special(id, "__post_init__") }, Arguments {})
    }
  }

  made
}
