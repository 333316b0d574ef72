part of tracer

// Each of these takes the routes that reach some code, and returns those that run off its end.
fn Tracer.run(edit self, body: [Statement], take arriving: List<Route>) -> List<Route> {
  @find_fallbacks(body)
  var routes = arriving
  for statement in body {
    if routes.is_empty() { break }
    @move_to_line(statement.line)
    routes = @run_statement(statement, routes)
  }

  routes
}

fn Tracer.run_statement(edit self, statement: Statement, take routes: List<Route>) -> List<Route> {
  match statement.action {
    :evaluate(value) => without_value(@evaluate(value, routes))
    :set_shared(target, value) | :set_local(target, value) => {
      var evaluated = @evaluate(value, routes)
      event = @lookahead.event_of(@catalog, statement, @function)
      replaces_token = event is some(:hold) and evaluated.any(route => route.stages.may_be_loaded())
      if event is some(happened) { evaluated = after_event(evaluated, happened) }
      if statement.action is :set_local(_, _) { return assigned(evaluated, target) }
      @set_shared(target, value, replaces_token, evaluated)
    }
    :decide(arms, otherwise) => @decide(arms, otherwise, routes)
    :while_loop(test, body, otherwise) => {
      @repeat(statement.line, :while_true(test), body, otherwise, routes)
    }
    :for_loop(each) => @run_for(each, routes)
    :attempt(body, handlers, cleanup) => @attempt(body, handlers, cleanup, routes)
    :managed(managed) => @run_managed(managed, routes)
    :give(value) => @leave(:give, match value.form {
      :literal(:boolean(truth)) => with_value(routes, if truth { :truthy } else { :falsy })
      :literal(:null) => with_value(routes, :absent)
      else => @evaluate(value, routes)
    })
    :leave_loop => @leave(:leave_loop, routes)
    :next_turn => @leave(:next_turn, routes)
    :reject => {
      @reject(routes)
      []
    }
  }
}

fn Tracer.set_shared(
  edit self,
  target: Str,
  value: Expression,
  replaces_token: Bool,
  take evaluated: List<Route>,
) -> List<Route> {
  is_in_place = evaluated.all(route => route.top() is :bookmark)
  var routes = without_value(evaluated)
  for edit route in routes { route.forget(target) }
  match @catalog.cursor.move_by_assigning(target, value, @catalog.function(@function)) {
    none => routes
    some(:step) if @is_loading_by_hand(routes) => routes
    some(:step) => @add_step(routes, :consume)
    some(:reset)
      if not replaces_token
        and not @chart.nodes.any(node => node.step is :consume | :call(_) | :loop_start) => routes
    some(:reset | :jump) if @is_making_parser => routes
    some(:jump) if is_in_place => routes
    some(:reset | :jump) => {
      @add_step(routes, :unfollowed(@note(value.line, "{target} = {value.source}", :unfollowed)))
    }
  }
}

// Whether a parser's constructor has yet to load its first token with a helper, or to test it.
fn Tracer.is_loading_by_hand(self, routes: [Route]) -> Bool {
  @is_making_parser
    and not @lookahead.is_empty()
    and not routes.any(route => route.stages.has(:under_way))
    and not @chart.nodes.any(node => node.step is :branch(:ahead(_, _)))
}

fn assigned(take routes: List<Route>, name: Str) -> List<Route> {
  for edit route in routes {
    value = route.pop()
    route.set_local(name, value)
  }

  routes
}

fn Tracer.leave(edit self, exit: Exit, take routes: List<Route>) -> List<Route> {
  for edit route in routes {
    // A stop may return from the middle of an expression, which is then never finished.
    if exit is :give and @callers.is_empty() {
      result = route.pop()
      _ = route.pop_many(route.operands.size)
      route.push(result)
    }
  }

  for route in take routes { @exits.push((exit, route)) }
  []
}

fn Tracer.run_arm(edit self, body: [Statement], take routes: List<Route>) -> List<Route> {
  @run(body, if @callers.is_empty() { @add_step(routes, :arm) } else { routes })
}

fn Tracer.decide(
  edit self,
  arms: [Arm],
  otherwise: [Statement],
  take routes: List<Route>,
) -> List<Route> {
  var done = List<Route>(), left = routes
  for arm in arms {
    @move_to_line(arm.test.line)
    fork = @test(arm.test, left)
    done += @run_arm(arm.body, fork.yes)
    left = fork.no
  }

  done + @run(otherwise, left)
}

// A handler is drawn as an alternative to the whole `try` block. Unless it goes back to where that
// began, it starts with a note that stands for the part that had been read.
fn Tracer.attempt(
  edit self,
  body: [Statement],
  handlers: [Arm],
  cleanup: [Statement],
  take routes: List<Route>,
) -> List<Route> {
  earlier = @exits.size
  var left = routes, caught = List<List<Route>>()
  for handler in reverse handlers {
    @move_to_line(handler.test.line)
    fork = @fork_on_note(left, handler.test, :handler)
    caught.insert(0, fork.yes)
    left = fork.no
  }

  node_count = @chart.nodes.size
  var done = @run_arm(body, left)
  has_read =
    @chart.nodes[node_count..].any(node => node.step is :consume | :call(_) | :unfollowed(_))
  gives_token = body.any(each => @lookahead.event_of(@catalog, each, @function) is some(:hold))
  for at, handler in handlers {
    var handling = if has_read { after_event(caught[at], :consume) } else { caught[at] }

    for name in set_before_failing(body) {
      handling = assigned(with_value(handling, :unknown), name)
    }

    // A None that's set here means that there was no token to give.
    if gives_token { handling = after_event(handling, :hold) }
    if has_read and not @goes_back(handler.body) {
      handling =
        @add_step(handling, :unfollowed(@note(handler.test.line, handler.test.source, :handler)))
    }

    done += @run_arm(handler.body, handling)
  }

  leaving = Exit.all.map(exit => @take_exits(earlier, exit))
  for exit in Exit.all { _ = @leave(exit, @run(cleanup, leaving[Int(exit)])) }
  @run(cleanup, done)
}

// Returns the locals that a `try` block may have set by the time that it fails.
fn set_before_failing(body: [Statement]) -> List<Text> {
  last = body.find_last_where(may_fail) else return []
  var names = List<Text>()
  syntax.walk(body[..last + Int(body[last].action is not :set_local(_, _))], part => {
    if part is :statement(Statement { action: :set_local(name, _), .. }) { names.push(name) }
  })

  names
}

fn may_fail(statement: Statement) -> Bool {
  (:set_local(_, value) | :give(value)) =
    statement.action else return statement.action is not :leave_loop | :next_turn

  value.form is not :literal(_) | :variable(_)
}

fn Tracer.goes_back(self, handler: [Statement]) -> Bool {
  [Statement { action: :set_shared(target, value), .. }, ..] = handler else return false
  @catalog.cursor.move_by_assigning(target, value, @catalog.function(@function)) is some(:jump)
}

fn Tracer.run_for(edit self, each: ForLoop, take arriving: List<Route>) -> List<Route> {
  // An earlier loop may have had a variable of the same name.
  routes = assigned(with_value(arriving, :unknown), each.variable)
  if @with_turns_noted(each) is some(noted) {
    return @repeat(each.items.line, :for_each(each.items), noted.body, noted.otherwise, routes)
  }

  [entry] = @chart.merge(@evaluate(each.items, routes)) else return []
  var going = without_value([entry])
  :collection(items) = entry.top()
    else return @repeat(each.items.line, :for_each(each.items), each.body, each.otherwise, going)

  // A loop over a list that's written in the code is traced once for each item.
  earlier = @exits.size
  for item in items {
    fallen = @run(each.body, assigned(with_value(going, item), each.variable))
    going = fallen + @take_exits(earlier, :next_turn)
  }

  broken = @take_exits(earlier, :leave_loop)
  broken + @run(each.otherwise, going)
}

type LoopTest = while_true(read Expression) | for_each(read Expression)

// The body is traced on the guess that each variable is the same at the start of every turn, as
// it is if it always holds the next token, and that the input's stage is too. Where that proves
// wrong, it's traced again.
fn Tracer.repeat(
  edit self,
  line: Int,
  test: LoopTest,
  body: [Statement],
  otherwise: [Statement],
  take routes: List<Route>,
) -> List<Route> {
  [entry] = @chart.merge(routes) else return []

  // The memberships that have held at the start of each turn so far.
  var kept: Set<Membership>? = none
  (node_count, note_count, earlier) = (@chart.nodes.size, @notes.size, @exits.size)
  var stages = entry.stages
  loop {
    var head = entry.at_loop_start(name => not @unsteady.has((line, name)))
    head.stages = stages
    if kept is some(steady) { head.memberships = steady }
    start = @chart.add(edit head, :loop_start)
    fork = match test {
      :while_true(condition) => @test(condition, [head])
      :for_each(items) => @fork_on_note([head], items, :more_items)
    }

    fallen = @run_arm(body, fork.yes)
    again = fallen + @take_exits(earlier, :next_turn)

    changed = head.locals().filter((name, value) => {
      value != :unknown and again.any(route => route.local(name) != value)
    })

    for route in again { stages = stages.with_later_turn(route.stages) }
    kept = head.memberships.filter(each => again.all(route => route.memberships.has(each)))
    if changed.is_empty() and stages == head.stages and kept == head.memberships {
      for route in @chart.merge(again) { @chart.end(route, :loop_again(start)) }
      broken = @take_exits(earlier, :leave_loop)
      return broken + @run(otherwise, fork.no)
    }

    for name, _ in changed { @unsteady.add((line, name)) }
    @chart.rewind(node_count)
    @move_to_line(line)
    @notes.truncate(note_count)
    @exits.truncate(earlier)
  }
}
