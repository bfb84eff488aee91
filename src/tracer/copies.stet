// copy.copy, copy.deepcopy, and what's sent to a worker process. A generator's copy is a stream of
// its own, which starts where it was.
part of tracer

type CopyKind = shallow | deep | sent

// One call's copying, with the copy of each object so far.
data Copier { at: Site, kind: CopyKind, copies: Map<Id, Id> = Map() }

fn Tracer.copy_value(edit self, value: Value, edit copier: Copier) -> Value {
  is_sent = copier.kind is :sent
  things = value.things.map(thing => match thing {
    :object(id) => Thing.object(@copy_object(id, edit copier))
    :method(receiver, function) if is_sent =>
      Thing.method(@copy_object(receiver, edit copier), function)
    :member(id, name) if is_sent => Thing.member(@copy_object(id, edit copier), name)
    else => thing
  })

  Value { things, origin: value.origin }
}

// Functions, classes and the like are their own copies.
fn Tracer.copy_object(edit self, id: Id, edit copier: Copier) -> Id {
  kind = @kind(id)
  is_sent = copier.kind is :sent
  is_copied = kind is :collection(_) | :instance | :blob | :generator(_)
    or (is_sent and kind is :wrapper(:partial))
  if not is_copied { return id }
  if copier.copies.get(id) is some(made) { return made }

  // A copy of a copy is filed under the original, or a loop could go on making new sites.
  original = @originals.get(id.site) else id.site
  shown = @trace.sent.get(id.site) else id.site
  is_hidden = is_sent and kind is :generator(_)
  site = @below(copier.at, :copy_of(if is_hidden { shown } else { original }))
  made = @create(site, kind, is_many: id.is_older)
  @originals[made.site] = original
  copier.copies[id] = made
  if is_hidden {
    @trace.sent[made.site] = shown
    if @stream_of(id) is :own(_) {
      @before_reading(:own(id), is_changing: false)
      @hand_over(site, id, made)
    }
  } else if kind is :generator(_) {
    @seed(copier.at, @stream_of(made), @peek(copier.at, @stream_of(id)))
  }

  for key in @state.heap.keys(id) {
    if key is :users(_) { continue }
    value = @read(id, key)
    @write(made, key, if copier.kind is :shallow { value } else { @copy_value(value, edit copier) })
  }

  made
}

// Returns none if the name isn't one of the functions that copy.
fn Tracer.call_copier(edit self, at: Site, name: Str, arguments: Arguments) -> Value? {
  if name is not "copy.copy" | "copy.deepcopy" | "dataclasses.replace" { return none }
  var copier = Copier { at, kind: if name == "copy.deepcopy" { :deep } else { :shallow } }
  made = @copy_value(arguments.get(0).without(:absent), edit copier)
  if name == "dataclasses.replace" {
    for field, value in arguments.named { @set_field(made, :name(field), value) }
    for id in made.objects() {
      _ = @settle(at, Lookup { calls: @special(id, "__post_init__") }, Arguments {})
    }
  }

  made
}
