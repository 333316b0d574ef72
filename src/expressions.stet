part of tracer

// Returns the routes that leave an expression, each with its value as a new operand.
fn Tracer.evaluate(edit self, expression: Expression, take routes: List<Route>) -> List<Route> {
  if routes.is_empty() { return routes }
  match expression.form {
    :literal(literal) => with_value(routes, :literal(literal))
    :variable(name) if @catalog.is_local(name, @function) => {
      var reading = routes
      for edit route in reading { route.push(route.local(name)) }
      reading
    }
    :variable(_) | :attribute(_, _) => @evaluate_name(expression, routes)
    :call(callee, arguments) => @call(expression, callee, arguments, routes)
    :item(left, right) | :equal(left, right) | :member(left, right) | :joined(left, right) => {
      @apply(expression, @look_up(expression, @evaluate(right, @evaluate(left, routes))))
    }
    :collection(items) => {
      var listing = routes
      for item in items { listing = @evaluate(item, listing) }
      for edit route in listing {
        listed = route.pop_many(items.size)
        route.push(values.collection_of(listed))
      }

      listing
    }
    :distinct(inner) => with_value_changed(@evaluate(inner, routes), listed => listed.distinct())
    :negation(inner) => {
      var negating = @evaluate(inner, routes)
      for edit route in negating { route.push(@vocabulary.negate(route.pop())) }
      negating
    }
    :all_of(parts) | :any_of(parts) => {
      is_all = expression.form is :all_of(_)
      if not is_all { @find_fallbacks_among(parts) }
      (stopped, going) = @short_circuit(parts[..parts.size - 1], is_all, routes)
      stopped + @evaluate(parts[parts.size - 1], going)
    }
    :conditional(test, yes, no) => {
      fork = @test(test, routes)
      first = @evaluate(yes, fork.yes)
      first + @evaluate(no, fork.no)
    }
    :other(body) => with_value(@run_within_line(body, routes), :unknown)
    :after(body, value) => @evaluate(value, @run_within_line(body, routes))
  }
}

fn Tracer.run_within_line(edit self, body: [Statement], take routes: List<Route>) -> List<Route> {
  line = @chart.line
  done = @run(body, routes)
  @chart.line = line
  done
}

fn Tracer.evaluate_name(edit self, name: Expression, take routes: List<Route>) -> List<Route> {
  if @catalog.cursor.is_counter(name.source, @catalog.function(@function)) {
    return with_value(routes, :bookmark)
  }

  meaning = @catalog.meaning(name, @function, is_called: false)
  has_rivals = not @catalog.rivals(name, @function, is_called: false).is_empty()
  value: Value = match meaning {
    :function(id) if has_rivals and not @catalog.function(id).is_property => :unknown
    :helper(_, some(id)) | :function(id) if not @catalog.function(id).is_property => :function(id)
    :helper(:peek | :at_end, _) | :helper(_, some(_)) | :function(_) => {
      return @call(name, name, [], routes)
    }
    :other if @catalog.is_field(name, @function) => :unknown
    :helper(_, none) | :untraceable | :other => constants.value_of(@catalog.module, name)
  }

  :attribute(object, field) = name.form else return with_value(routes, value)
  with_value_changed(@evaluate(object, routes), whole => {
    if whole.as_token() is none { value } else { @vocabulary.attribute(whole, field) }
  })
}

// Replaces the last two operands with an operation's result.
fn Tracer.apply(edit self, operation: Expression, take routes: List<Route>) -> List<Route> {
  for edit route in routes {
    second = route.pop()
    first = route.pop()
    implied = if operation.form is :member(key, table) and @catalog.has_lookups() {
      @memberships_of(key, first, table, route)
    } else {
      List<Membership>()
    }

    route.push(@operate(operation, first, second), implied)
  }

  routes
}

fn Tracer.operate(edit self, operation: Expression, left: Value, right: Value) -> Value {
  if is_about_local(operation, name => @catalog.is_local(name, @function))
      and values.fixed_answer(
        operation.form is :member(_, _),
        @vocabulary.without_settings(left),
        @vocabulary.without_settings(right),
      ) is some(answer) {
    return :literal(:boolean(answer))
  }

  match operation.form {
    :equal(_, _) => @vocabulary.compare(left, right)
    :member(_, _) => @vocabulary.look_for(left, right)
    :joined(_, _) => values.joined(left, right)
    else => if right is :literal(:number(at)) { left.part("{at}") } else { :unknown }
  }
}

// A test of a global, such as `MODE == "strict"`, is left open, since that's how settings are made.
fn is_about_local(test: Expression, is_local: fn(Text) -> Bool) -> Bool {
  match test.form {
    :variable(name) => is_local(name)
    :equal(left, _) | :member(left, _) => is_about_local(left, is_local)
    else => false
  }
}

// Sorts the routes by a condition's truth.
fn Tracer.test(edit self, condition: Expression, take routes: List<Route>) -> Fork {
  fork = @sort(condition, routes)
  Fork { yes: without_value(fork.yes), no: without_value(fork.no) }
}

// The same, but leaves the condition's value on each route, as `and` and `or` need.
fn Tracer.sort(edit self, condition: Expression, take routes: List<Route>) -> Fork {
  match condition.form {
    :literal(:boolean(true) | :number(1)) => Fork { yes: with_value(routes, :truthy) }
    // A note on `a != b` asks whether `a == b`, but one on a missing text is worded as it's
    // written.
    :negation(inner)
        if inner.form is :equal(left, right) | :member(left, right)
          and not condition.source.starts_with("not ") => {
      operands = @evaluate(right, @evaluate(left, routes))
      is_about_text = operands.all(route => {
        route.operands is [.., first, second] and @vocabulary.asks_for_no_text(first, second)
      })

      compared = @apply(inner, operands)
      if is_about_text {
        @sort_by_value(condition, with_value_changed(compared, _ => :unknown))
      } else {
        opposite(@sort_by_value(inner, compared))
      }
    }
    :negation(inner) => opposite(@sort(inner, routes))
    :all_of(parts) => {
      (stopped, going) = @short_circuit(parts, true, routes)
      Fork { yes: with_value(going, :truthy), no: stopped }
    }
    :any_of(parts) => {
      // Tests that read nothing are joined into one branch. Those in `peek() == "a" or accept("b")`
      // stay apart, so the first begins an alternative, which keeps it ahead of the second.
      has_alternatives = condition.has_part(part => @may_read(part))
      @find_fallbacks_among(parts)
      (stopped, going) = @short_circuit(parts, false, routes, has_alternatives)
      Fork { yes: stopped, no: with_value(going, :falsy) }
    }
    :after(body, value) => @sort(value, @run_within_line(body, routes))
    else => @sort_by_value(condition, @evaluate(condition, routes))
  }
}

fn opposite(take fork: Fork) -> Fork {
  Fork {
    yes: with_value_changed(fork.no, _ => :truthy),
    no: with_value_changed(fork.yes, _ => :falsy),
  }
}

// Returns the routes that stop at one of the parts, with its value, and those that pass them all.
fn Tracer.short_circuit(
  edit self,
  parts: [Expression],
  goes_on_if: Bool,
  take routes: List<Route>,
  has_alternatives: Bool = false,
) -> (List<Route>, List<Route>) {
  var stopped = List<Route>(), going = routes
  for part in parts {
    var fork = @sort(part, going)
    for edit route in fork.yes {
      if has_alternatives and @chart.ends_in_branch(route) { @chart.add(edit route, :arm) }
    }

    stopped += if goes_on_if { fork.no } else { fork.yes }
    going = without_value(if goes_on_if { fork.yes } else { fork.no })
  }

  (stopped, going)
}

// Whether this is a call to a helper or a function that consumes.
fn Tracer.may_read(self, expression: Expression) -> Bool {
  :call(callee, _) = expression.form else return false
  meaning = @catalog.meaning(callee, @function, is_called: true)
  meaning is :helper(:consume | :accept, _)
    or meaning is :function(id) and @catalog.effects[id] is :consumes
}

fn Tracer.known_truth(edit self, condition: Expression, value: Value) -> Bool? {
  claim if has_note_on(old @notes, condition) or result is not none and not needs_no_note(value) {
    has_note_on(@notes, condition)
  }

  if value is :truthy | :taken(_) { return true }
  if value is :falsy | :absent { return false }
  is_local = is_about_local(condition, name => @catalog.is_local(name, @function))
  if not is_local and value is not :literal(:boolean(_)) | :built { return none }
  truth = try @vocabulary.without_settings(value).fixed_truth()
  _ = @note(condition.line, condition.source, :settled)
  truth
}

// Whether a value is a token, a test of one, or known from the way that the trace has come.
spec fn needs_no_note(value: Value) -> Bool {
  value is :token(_, _) | :test(_, _) | :taken(_) | :truthy | :falsy | :absent
}

spec fn has_note_on(notes: [Note], about: Expression) -> Bool {
  any note in notes { note.line == about.line and note.source == about.source }
}

// Every condition ends up here, and is either a test of a token, the outcome of an earlier test,
// or a note.
fn Tracer.sort_by_value(edit self, condition: Expression, take routes: List<Route>) -> Fork {
  spec is_level = every route in old routes { route.operands.size == (old routes)[0].operands.size }
  claim if is_level {
    every route in old routes { needs_no_note(route.top()) or has_note_on(@notes, condition) }
  }

  var sorted = Fork {}, undecided = List<Route>()
  for at, route in take routes {
    invariant if is_level {
      every each in undecided { each.operands.size == (old routes)[0].operands.size }
    }

    invariant has_note_on(@notes, condition)
      or (any each in undecided { not needs_no_note(each.top()) })
      or every done in (old routes)[..at] { needs_no_note(done.top()) }

    match @known_truth(condition, route.top()) {
      some(true) => sorted.yes.push(route)
      some(false) => sorted.no.push(route)
      none => undecided.push(route)
    }
  }

  [route] = @chart.merge(undecided) else return sorted
  var fork = if @vocabulary.negate(route.top()) is :test(distance, refused) {
    @fork([route], :ahead(distance, refused.complement()))
  } else if condition.has_part(
    used => @catalog.meaning(used, @function, is_called: false) is :helper(:peek, _)
  ) {
    @fork_on_note(after_event([route], :hold), condition, :condition)
  } else {
    @fork_on_note([route], condition, :condition)
  }

  for edit each in fork.yes { each.confirm() }
  sorted.yes += with_value_changed(fork.yes, value => if value is :token(_, _) {
    value
  } else {
    :truthy
  })

  sorted.no += with_value_changed(fork.no, _ => :falsy)
  sorted
}
