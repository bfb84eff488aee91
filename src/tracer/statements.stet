part of tracer

fn Tracer.run(edit self, statements: [Statement]) {
  for statement in statements {
    @work += 1 + @loops.size * @loops.size
    @run_one(statement)
    @may_throw()
  }
}

fn Tracer.run_one(edit self, statement: Statement) {
  match statement {
    :evaluate(expression) => _ = @evaluate(expression)
    :assign(targets, expression) => {
      value = @evaluate(expression)
      for target in targets { @assign(target, value) }
    }
    :load(spot, wanted, variable) => @load(@site(spot), wanted, variable)
    :switch(variable) => {
      things: List<Thing> = [:constant(:truth(true)), :constant(:truth(false))]
      @set_variable(variable, Value { things, origin: Origin.of(:option(variable.name)) })
    }
    :branch(test, body, otherwise) => @branch(test, body, otherwise)
    :for_each(spot, target, source, body, otherwise) => {
      at = @site(spot)
      items = @evaluate(source)
      if not @collect_columns(target, items, body) { @for_each(at, target, items, body, otherwise) }
    }
    :repeat_while(spot, test, body, otherwise) => @repeat_while(@site(spot), test, body, otherwise)
    :leave_loop => {
      @note_jump(@loops.size - 1)
      @exits.broke = @merge(@exits.broke.take(), @state)
      fail Ended {}
    }
    :next_turn => {
      @exits.continued = @merge(@exits.continued.take(), @state)
      fail Ended {}
    }
    :collect(entry) => {
      id = @collecting else panic("only a comprehension collects")
      @collect(id.site, id, entry)
      @fill(Value.object(id))
    }
    :give_back(expression) => @give_back(@evaluate(expression))
    :attempt(spot, body, handlers, otherwise, last) => {
      at = @site(spot)
      if last.is_empty() { return @handle(at, body, handlers, otherwise) }
      @with_cleanup(
        at,
        tracer => tracer.handle(at, body, handlers, otherwise),
        tracer => tracer.run(last),
      )
    }
    :throw(may_stop) => {
      if may_stop { @note_stop() }
      @throw()
    }
    :manage(spot, manager, target, body) => @manage(@site(spot), @evaluate(manager), target, body)
  }
}

fn Tracer.assign(edit self, target: Target, value: Value) {
  match target {
    :variable(variable) => @set_variable(variable, value)
    :index(spot, holder, index) => @store(@site(spot), holder, index, value)
    :unpack(spot, targets, starred) => @unpack(@site(spot), targets, starred, value)
    :attribute(spot, holder, name) => {
      at = @site(spot)
      owner = @evaluate(holder)
      @set_attribute(at, owner, name, value)
      @store_part(holder, owner, name, value)
    }
  }
}
