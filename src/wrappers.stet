part of tracer

// Code that runs round a block, or takes turns with it, isn't followed. If it may disturb the
// input, a note stands wherever it runs.

fn Tracer.run_managed(edit self, managed: Managed, take routes: List<Route>) -> List<Route> {
  functions = @manager_functions(managed.manager)
  may_catch = functions.any(id => may_swallow_error(@catalog.function(id)))
  if not may_catch and not functions.any(id => @may_disturb(id)) {
    return @run(managed.body, @run(managed.entry, routes))
  }

  unseen = [unfollowed(managed.manager)]
  handlers: List<Arm> = if may_catch { [Arm { test: managed.manager, body: [] }] } else { [] }
  @attempt(managed.body, handlers, unseen, @run(unseen, routes))
}

// Returns the code in the file that a `with` runs, but for a generator that only makes checks.
fn Tracer.manager_functions(self, manager: Expression) -> List<Int> {
  :call(callee, _) = manager.form else return []
  if @catalog.class_named(callee, @function) is some(class) {
    return ["__enter__", "__exit__"].filter_map(name => @catalog.method_of(class, name))
  }

  id = @generator_called(manager) else return []
  is_check = @catalog.effects[id] is :rejects and not may_swallow_error(@catalog.function(id))
  if is_check { [] } else { [id] }
}

fn may_swallow_error(function: Function) -> Bool {
  function.has_part(part => {
    :statement(statement) = part else return false
    statement.action is :attempt(_, [_, ..], _)
      or function.name == "__exit__"
        and statement.action is :give(value)
        and value.source is not "False" | "None"
  })
}

// Returns the loop with notes in place of its generator, if that takes turns with the loop's body.
fn Tracer.with_turns_noted(self, each: ForLoop) -> ForLoop? {
  has_generator =
    each.items.has_part(used => @generator_called(used) is some(id) and @may_disturb(id))
  if not has_generator or not syntax.has_part(each.body, part => @is_seen_by_generator(part)) {
    return none
  }

  unseen: List<Statement> = [unfollowed(each.items)]
  ForLoop { ..each, body: unseen + each.body, otherwise: unseen + each.otherwise }
}

fn Tracer.is_seen_by_generator(self, part: Part) -> Bool {
  match part {
    :statement(statement) => statement.action is :give(_) | :leave_loop
    :expression(used) => match @catalog.meaning(used, @function, is_called: false) {
      :helper(_, _) => true
      :function(id) => @catalog.effects[id] is :peeks | :consumes
      :untraceable | :other => @may_read(used)
    }
  }
}

fn Tracer.generator_called(self, call: Expression) -> Int? {
  :call(callee, _) = call.form else return none
  :function(id) = @catalog.meaning(callee, @function, is_called: true) else return none
  if @catalog.function(id).is_generator { id } else { none }
}

// Whether a function may read, move or raise. To peek, as for a node's position, does no harm.
fn Tracer.may_disturb(self, function: Int) -> Bool {
  @catalog.effects[function] is :consumes
    or @catalog.reached_from(function)
      .any(id => @catalog.may_refuse_by_itself(id) or @catalog.uses[id].has(:untraceable))
}

// Returns a call to nothing that's known, which is written as this code.
fn unfollowed(code: Expression) -> Statement {
  call = Expression { ..code, form: :call(Expression { ..code, form: :other([]) }, []) }
  Statement { line: code.line, action: :evaluate(call) }
}

fn Tracer.note_decorators(edit self, function: Int) {
  for decorator in @catalog.function(function).decorators {
    _ = @note(decorator.line, decorator.source, :decorator)
  }
}
