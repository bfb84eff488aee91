// Functions that no call was found for. A library or another script may call them at any time, so
// they're followed with unknown arguments, and with every generator in an unknown state.
part of tracer

fn Tracer.follow_uncalled(edit self, take end: State) {
  @state = State { ..end, guards: [] }
  for id in @state.heap.ids() {
    if @kind(id) is :generator(_) and @stream_of(id) is :own(_) {
      @interfere(root, :own(id), "an unknown caller", is_certain: false)
    }
  }

  @interfere_with_shared(root, "an unknown caller")
  start = copy @state
  for id in @state.heap.ids() {
    if @kind(id) is :instance { @follow_methods(start, Value.object(id)) }
  }

  // Of the rest, only the script's own code is of interest. A caller tends to come after its
  // helpers.
  for id in start.heap.ids().reversed() {
    match start.heap.kind(id) {
      :function(code)
          if code.module == 0 and start.heap.read(id, :parent).objects() == [@modules[0]] => {
        @follow_once(start, code, Value.object(id))
      }
      :class(code) if code.module == 0 and not @instantiated.has(code) => {
        at = @uncalled_site(code)
        var instance = Value {}
        made = @follow(
          start,
          tracer => instance = tracer.call(at, Value.object(id), tracer.unseen_arguments()),
        )
        if made is some(state) { @follow_methods(state, instance) }
      }
      else => {}
    }
  }

  // What's left are closures and the like, whose variables are gone.
  var done = 0
  while done < @defined.size {
    code = @defined.key_at(done)
    done += 1
    if code.module != 0 or @called.has(code) { continue }
    @state = start
    function = @create(@uncalled_site(code), :function(code))
    @follow_once(copy @state, code, Value.object(function))
  }
}

fn Tracer.uncalled_site(edit self, code: CodeId) -> Site {
  if @sites.get((root, :uncalled(code))) is some(site) { return site }
  place = Place { file: code.module, line: @code(code).line, text: @code(code).name, caller: none }
  site = @add_site(root, :uncalled(code), place)
  @trace.uncalled.add(site)
  site
}

fn Tracer.follow_once(edit self, start: State, code: CodeId, callee: Value) {
  if @called.has(code) { return }
  at = @uncalled_site(code)
  _ = @follow(start, tracer => {
    result = tracer.call(at, callee, tracer.unseen_arguments())
    _ = tracer.drain(at, Arguments { positional: [result] })
  })
}

fn Tracer.follow_methods(edit self, start: State, instance: Value) {
  @state = start
  id = instance.objects()[0]
  var methods = List<(CodeId, Id)>()
  for class in @classes_of(id).flat_map(class => @ancestors(class)) {
    :object(owner) = class else continue
    for function in @entries(owner).objects() {
      if @kind(function) is :function(code)
          and @inherited(id, @code(code).name).objects().has(function) {
        methods.push((code, function))
      }
    }
  }

  for (code, function) in reverse methods {
    first = @trace.actions.size
    @follow_once(start, code, Value.of(:method(id, function)))
    @disturb_after_giving(id.site, first)
  }
}

// If a library was given the object, it may call a method that seeds a shared generator from then
// on.
fn Tracer.disturb_after_giving(edit self, instance: Site, first_action: Size) {
  seedings = @trace.actions[first_action..].filter(
    action => action.deed is :seeding(_) and action.stream is :shared(_)
  )
  for step in copy (@given_at.get(instance) else return) {
    for seeding in seedings {
      @state.tip = step
      @state.guards.clear()
      @interfere(seeding.site, seeding.stream, "a library's call of that method")
      @link(@state.tip, step)
    }
  }
}
