part of tracer

// A call whose arguments have been evaluated.
type Call {
  whole: read Expression,
  callee: read Expression,
  arguments: [Argument],
  given: List<Value>,
}

fn Tracer.call(
  edit self,
  whole: Expression,
  callee: Expression,
  written: [Argument],
  take arriving: List<Route>,
) -> List<Route> {
  arguments = @catalog.passed(callee, written, @function)
  var meaning = @catalog.meaning(callee, @function, is_called: true)

  // The routes on which a consume only loads the first token are kept apart from the others.
  if meaning is :helper(:consume, _)
      and arriving.any(route => route.is_about_to_load())
      and not arriving.all(route => route.is_about_to_load()) {
    loaded = @call(whole, callee, arguments, arriving.filter(route => route.is_about_to_load()))
    return loaded
      + @call(whole, callee, arguments, arriving.filter(route => not route.is_about_to_load()))
  }

  var routes = if meaning is :other | :untraceable {
    @evaluate(callee, arriving)
  } else if callee.form is :attribute(object, _) {
    with_value_changed(@evaluate(object, arriving), _ => :unknown)
  } else {
    with_value(arriving, :unknown)
  }

  for argument in arguments { routes = @evaluate(argument.value, routes) }

  [merged] = @chart.merge(@look_up(whole, routes)) else return []
  var route = merged
  given = route.pop_many(arguments.size)
  target = route.pop()
  if target is :function(id) { meaning = @catalog.meaning_of_function(id) }

  call = Call { whole, callee, arguments, given }
  is_second = @catalog.is_on_second_parser(whole, @callers + [@function])
  if meaning is :other | :untraceable and @catalog.class_named(callee, @function) is some(class) {
    constructed = if is_second {
      @construct_second(call, class, route)
    } else {
      @construct(call, class, route)
    }

    [made] = @chart.merge(constructed) else return []
    route = made
    if @catalog.made[class].constructors.any(id => @catalog.is_written_out(id)) { meaning = :other }
  } else if is_second and @touches_tokens(callee, meaning) {
    return @call_second_parser(call, meaning, route)
  }

  matters = meaning is :function(id) and @catalog.effects[id] is not :plain
  var called = List<Route>()
  for rival in @catalog.rivals(callee, @function, is_called: true) {
    if not matters and @catalog.effects[rival] is :plain { continue }
    note = @note(whole.line, whole.source, :calls(@catalog.function(rival).line))
    (yes, no) = @chart.fork(route, :note(note, true))
    called += @call_function(call, rival, yes)
    route = no
  }

  called + match meaning {
    :helper(role, definition) => @call_helper(call, @plan.signatures.get(role, definition), route)
    :function(id) => @call_function(call, id, route)
    :untraceable if target is :unknown => @call_unfollowed(call, route)
    :other
      if not @is_making_parser
        and @catalog.cursor.is_moved_by(whole, @catalog.function(@function)) =>
          @call_unfollowed(call, route)
    :other if @catalog.hands_over(whole, @function) => @call_unfollowed(call, route)
    :untraceable | :other => @call_outside(call, route)
  }
}

fn Tracer.call_unfollowed(edit self, call: Call, take route: Route) -> List<Route> {
  // The call may well be to a rule that this function names, as in a table, so those are shown too.
  for use in @catalog.uses[@function] {
    if use is :function(id)
        and @plan.treatments[id] is :rule
        and @plan.token_parameters[id].is_empty() {
      @enter(id, loading.only(:under_way))
      _ = @rule_for(id, Map())
    }
  }

  with_value(@add_unfollowed(call.whole, route), :unknown)
}

fn Tracer.touches_tokens(self, callee: Expression, meaning: Meaning) -> Bool {
  meaning is :helper(_, _) or @catalog.functions_run(callee, @function).any(id => {
    @catalog.effects[id] is :peeks | :consumes or @catalog.meaning_of_function(id) is :helper(_, _)
  })
}

// A second parser's tokens are no part of this input, but its rules are shown.
fn Tracer.call_second_parser(
  edit self,
  call: Call,
  meaning: Meaning,
  take route: Route,
) -> List<Route> {
  if meaning is :helper(:peek | :at_end, _) { return with_value([route], :unknown) }
  moved = Call { ..call, given: call.given.map(value => value.after_tokens()) }
  for id in @catalog.functions_run(call.callee, @function) {
    if @plan.treatments[id] is not :rule or @catalog.meaning_of_function(id) is :helper(_, _) {
      continue
    }

    @enter(id, loading.only(:unstarted))
    _ = @rule_for(id, bind(@catalog.module, @catalog.function(id), moved))
  }

  with_value(@add_unfollowed(call.whole, route), :unknown)
}

fn Tracer.add_unfollowed(edit self, call: Expression, take route: Route) -> List<Route> {
  @add_step([route], :unfollowed(@note(call.line, call.source, :unfollowed)))
}

// Code outside the file is taken to leave the tokens alone, unless it's handed a way to read them.
fn Tracer.call_outside(edit self, call: Call, take route: Route) -> List<Route> {
  is_given_reader = call.given.any(value => {
    value is :function(id)
      and (@catalog.effects[id] is :consumes or @catalog.meaning_of_function(id) is :helper(_, _))
  })

  if is_given_reader and not call.callee.is_setter() { return @call_unfollowed(call, route) }

  with_value([route], match call.given {
    [token, _] if call.callee.source == "isinstance" and token.as_token() is some((_, :whole)) => {
      @vocabulary.is_instance(token, @classes_named(call.arguments[1].value))
    }
    [_, ..] if @makes_true_object(call.callee) => :built
    [only] => constants.converted(call.callee.source, only)
    else => :unknown
  })
}

fn Tracer.makes_true_object(self, callee: Expression) -> Bool {
  class = @catalog.class_named(callee, @function)
  if class is some(known) and @catalog.module.classes[known].may_be_false { return false }
  name = syntax.bare_name(callee.source)
  name.get(0) is some('A'..='Z') and not syntax.is_in_capitals(name)
}

// Returns the classes that are named, each with those that descend from it.
fn Tracer.classes_named(self, classes: Expression) -> Value {
  listed: List<Expression> = if classes.form is :collection(items) { items } else { [classes] }
  module = @catalog.module
  if not listed.all(class => module.has_class(class.source)) { return :unknown }
  :collection(listed.flat_map(named => {
    module.classes
      .filter(class => class.lineage.any(ancestor => module.classes[ancestor].name == named.source))
      .map(class => Value.symbol(class.name))
  }))
}
