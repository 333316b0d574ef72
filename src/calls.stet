part of tracer

// A call whose arguments have been evaluated.
type Call {
  whole: read Expression,
  callee: read Expression,
  target: Value,  // The callee's value, if it's not known by its name.
  arguments: [Argument],
  given: List<Value>,  // The value of each argument.
}

fn Tracer.call(
  edit self,
  whole: Expression,
  callee: Expression,
  written: [Argument],
  take arriving: List<Route>,
) -> List<Route> {
  arguments = @catalog.passed(callee, written, @function)
  named = @catalog.meaning(callee, @function, is_called: true)
  if named is :helper(:consume, _) and are_partly_about_to_load(arriving) {
    return @call_apart(whole, callee, arguments, arriving)
  }

  var routes = @evaluate_callee(callee, named, arriving)
  for argument in arguments { routes = @evaluate(argument.value, routes) }

  [merged] = @chart.merge(@look_up(whole, routes)) else return []
  var route = merged
  given = route.pop_many(arguments.size)
  call = Call { whole, callee, target: route.pop(), arguments, given }
  meaning = if call.target is :function(id) { @catalog.meaning_of_function(id) } else { named }

  if meaning is :other | :untraceable and @catalog.class_named(callee, @function) is some(class) {
    @call_class(call, class, meaning, route)
  } else if @is_on_second_parser(call) and @touches_tokens(callee, meaning) {
    @call_second_parser(call, meaning, route)
  } else {
    @call_with_rivals(call, meaning, route)
  }
}

// A callee that's known by its name isn't evaluated, since that would call it if it's a property.
fn Tracer.evaluate_callee(
  edit self,
  callee: Expression,
  meaning: Meaning,
  take routes: List<Route>,
) -> List<Route> {
  if meaning is :other | :untraceable {
    @evaluate(callee, routes)
  } else if callee.form is :attribute(object, _) {
    with_value_changed(@evaluate(object, routes), _ => :unknown)
  } else {
    with_value(routes, :unknown)
  }
}

// If a name may mean other functions too, a note asks about each of them first.
fn Tracer.call_with_rivals(
  edit self,
  call: Call,
  meaning: Meaning,
  take route: Route,
) -> List<Route> {
  matters = meaning is :function(id) and @catalog.effects[id] is not :plain
  var called = List<Route>()
  for rival in @catalog.rivals(call.callee, @function, is_called: true) {
    if not matters and @catalog.effects[rival] is :plain { continue }
    note = @note(call.whole.line, call.whole.source, :calls(@catalog.function(rival).line))
    (yes, no) = @chart.fork(route, :note(note, true))
    called += @call_function(call, rival, yes)
    route = no
  }

  called + @call_meaning(call, meaning, route)
}

fn Tracer.call_meaning(edit self, call: Call, meaning: Meaning, take route: Route) -> List<Route> {
  match meaning {
    :helper(role, definition) => @call_helper(call, @plan.signatures.get(role, definition), route)
    :function(id) => @call_function(call, id, route)
    :untraceable if call.target is :unknown => @call_unfollowed(call, route)
    :other if @moves_by_hand(call) or @catalog.hands_over(call.whole, @function) =>
      @call_unfollowed(call, route)
    :untraceable | :other => @call_outside(call, route)
  }
}

// A parser's constructor only does that to set itself up.
fn Tracer.moves_by_hand(self, call: Call) -> Bool {
  not @is_making_parser and @catalog.cursor.is_moved_by(call.whole, @catalog.function(@function))
}

fn Tracer.call_unfollowed(edit self, call: Call, take route: Route) -> List<Route> {
  // The call may well be to a rule that this function names, as in a table, so those are shown too.
  for use in @catalog.uses[@function] {
    if use is :function(id)
        and @plan.treatments[id] is :rule
        and @plan.token_parameters[id].is_empty() {
      @enter(id, loading.only(:under_way))
      _ = @rule_for(id, Map())
    }
  }

  with_value(@add_unfollowed(call.whole, route), :unknown)
}

fn Tracer.add_unfollowed(edit self, call: Expression, take route: Route) -> List<Route> {
  @add_step([route], :unfollowed(@note(call.line, call.source, :unfollowed)))
}

// Code outside the file is taken to leave the tokens alone, unless it's handed a way to read them.
fn Tracer.call_outside(edit self, call: Call, take route: Route) -> List<Route> {
  is_given_reader = call.given.any(value => {
    value is :function(id)
      and (@catalog.effects[id] is :consumes or @catalog.meaning_of_function(id) is :helper(_, _))
  })

  if is_given_reader and not call.callee.is_setter() { return @call_unfollowed(call, route) }

  with_value([route], match call.given {
    [token, _] if call.callee.source == "isinstance" and token.as_token() is some((_, :whole)) => {
      @vocabulary.is_instance(token, @classes_named(call.arguments[1].value))
    }
    [_, ..] if @makes_true_object(call.callee) => :built
    [only] => constants.converted(call.callee.source, only)
    else => :unknown
  })
}

fn Tracer.makes_true_object(self, callee: Expression) -> Bool {
  class = @catalog.class_named(callee, @function)
  if class is some(known) and @catalog.module.classes[known].may_be_false { return false }
  name = syntax.bare_name(callee.source)
  name.get(0) is some('A'..='Z') and not syntax.is_in_capitals(name)
}

// Returns the classes that are named, each with those that descend from it.
fn Tracer.classes_named(self, classes: Expression) -> Value {
  listed: List<Expression> = if classes.form is :collection(items) { items } else { [classes] }
  module = @catalog.module
  if not listed.all(class => module.has_class(class.source)) { return :unknown }
  :collection(listed.flat_map(named => {
    module.classes
      .filter(class => class.lineage.any(ancestor => module.classes[ancestor].name == named.source))
      .map(class => Value.symbol(class.name))
  }))
}
