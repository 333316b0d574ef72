part of tracer

// A call whose arguments have been evaluated.
type Call {
  whole: read Expression,
  callee: read Expression,
  arguments: [Argument],
  given: List<Value>,
}

fn Tracer.call(
  edit self,
  whole: Expression,
  callee: Expression,
  written: [Argument],
  take arriving: List<Route>,
) -> List<Route> {
  arguments = @catalog.passed(callee, written, @function)
  var meaning = @catalog.meaning(callee, @function, is_called: true)

  // The routes on which a consume only loads the first token are kept apart from the others.
  if meaning is :helper(:consume, _)
      and arriving.any(route => route.is_about_to_load())
      and not arriving.all(route => route.is_about_to_load()) {
    loaded = @call(whole, callee, arguments, arriving.filter(route => route.is_about_to_load()))
    return loaded
      + @call(whole, callee, arguments, arriving.filter(route => not route.is_about_to_load()))
  }

  var routes = if meaning is :other | :untraceable {
    @evaluate(callee, arriving)
  } else if callee.form is :attribute(object, _) {
    with_value_changed(@evaluate(object, arriving), _ => :unknown)
  } else {
    with_value(arriving, :unknown)
  }

  for argument in arguments { routes = @evaluate(argument.value, routes) }

  [merged] = @chart.merge(@look_up(whole, routes)) else return []
  var route = merged
  given = route.pop_many(arguments.size)
  target = route.pop()
  if target is :function(id) { meaning = @catalog.meaning_of_function(id) }

  call = Call { whole, callee, arguments, given }
  is_second = @catalog.is_on_second_parser(whole, @callers + [@function])
  if meaning is :other | :untraceable and @catalog.class_named(callee, @function) is some(class) {
    constructed = if is_second {
      @construct_second(call, class, route)
    } else {
      @construct(call, class, route)
    }

    [made] = @chart.merge(constructed) else return []
    route = made
    if @catalog.made[class].constructors.any(id => @catalog.is_written_out(id)) { meaning = :other }
  } else if is_second and @touches_tokens(callee, meaning) {
    return @call_second_parser(call, meaning, route)
  }

  matters = meaning is :function(id) and @catalog.effects[id] is not :plain
  var called = List<Route>()
  for rival in @catalog.rivals(callee, @function, is_called: true) {
    if not matters and @catalog.effects[rival] is :plain { continue }
    note = @note(whole.line, whole.source, :calls(@catalog.function(rival).line))
    (yes, no) = @chart.fork(route, :note(note, true))
    called += @call_function(call, rival, yes)
    route = no
  }

  called + match meaning {
    :helper(role, definition) => @call_helper(call, role, definition, route)
    :function(id) => @call_function(call, id, route)
    :untraceable if target is :unknown => @call_unfollowed(call, route)
    :other
      if not @is_making_parser
        and @catalog.cursor.is_moved_by(whole, @catalog.function(@function)) =>
          @call_unfollowed(call, route)
    :other if @catalog.hands_over(whole, @function) => @call_unfollowed(call, route)
    :untraceable | :other => @call_outside(call, route)
  }
}

fn Tracer.call_unfollowed(edit self, call: Call, take route: Route) -> List<Route> {
  // The call may well be to a rule that this function names, as in a table, so those are shown too.
  for use in @catalog.uses[@function] {
    if use is :function(id)
        and @plan.treatments[id] is :rule
        and @plan.token_parameters[id].is_empty() {
      @enter(id, loading.only(:under_way))
      _ = @rule_for(id, Map())
    }
  }

  with_value(@add_unfollowed(call.whole, route), :unknown)
}

fn Tracer.touches_tokens(self, callee: Expression, meaning: Meaning) -> Bool {
  meaning is :helper(_, _) or @catalog.functions_run(callee, @function).any(id => {
    @catalog.effects[id] is :peeks | :consumes or @catalog.meaning_of_function(id) is :helper(_, _)
  })
}

// A second parser's tokens are no part of this input, but its rules are shown.
fn Tracer.call_second_parser(
  edit self,
  call: Call,
  meaning: Meaning,
  take route: Route,
) -> List<Route> {
  if meaning is :helper(:peek | :at_end, _) { return with_value([route], :unknown) }
  moved = Call { ..call, given: call.given.map(value => value.after_tokens()) }
  for id in @catalog.functions_run(call.callee, @function) {
    if @plan.treatments[id] is not :rule or @catalog.meaning_of_function(id) is :helper(_, _) {
      continue
    }

    @enter(id, loading.only(:unstarted))
    _ = @rule_for(id, bind(@catalog.module, @catalog.function(id), moved))
  }

  with_value(@add_unfollowed(call.whole, route), :unknown)
}

fn Tracer.add_unfollowed(edit self, call: Expression, take route: Route) -> List<Route> {
  @add_step([route], :unfollowed(@note(call.line, call.source, :unfollowed)))
}

// Code outside the file is taken to leave the tokens alone, unless it's handed a way to read them.
fn Tracer.call_outside(edit self, call: Call, take route: Route) -> List<Route> {
  is_given_reader = call.given.any(value => {
    value is :function(id)
      and (@catalog.effects[id] is :consumes or @catalog.meaning_of_function(id) is :helper(_, _))
  })

  if is_given_reader and not call.callee.is_setter() { return @call_unfollowed(call, route) }

  with_value([route], match call.given {
    [token, _] if call.callee.source == "isinstance" and token.as_token() is some((_, :whole)) => {
      @vocabulary.is_instance(token, @classes_named(call.arguments[1].value))
    }
    [_, ..] if @makes_true_object(call.callee) => :built
    [only] => constants.converted(call.callee.source, only)
    else => :unknown
  })
}

fn Tracer.makes_true_object(self, callee: Expression) -> Bool {
  class = @catalog.class_named(callee, @function)
  if class is some(known) and @catalog.module.classes[known].may_be_false { return false }
  name = syntax.bare_name(callee.source)
  name.get(0) is some('A'..='Z') and not syntax.is_in_capitals(name)
}

// Returns the classes that are named, each with those that descend from it.
fn Tracer.classes_named(self, classes: Expression) -> Value {
  listed: List<Expression> = if classes.form is :collection(items) { items } else { [classes] }
  module = @catalog.module
  if not listed.all(class => module.has_class(class.source)) { return :unknown }
  :collection(listed.flat_map(named => {
    module.classes
      .filter(class => class.lineage.any(ancestor => module.classes[ancestor].name == named.source))
      .map(class => Value.symbol(class.name))
  }))
}

// What a helper's arguments ask for.
type Request {
  wanted: TokenSet? = none,
  number: Int? = none,
  distance: Int? = 0,           // What that number means to a peek.
  is_unreadable: Bool = false,  // Some argument matters, and its value isn't known.
  has_unknown_count: Bool = false,
}

fn Tracer.request(edit self, call: Call, role: Role, definition: Int?) -> Request {
  var request = Request {}, by_field = Map<Bool, TokenSet>()
  for at, value in call.given {
    if at == 0 and @catalog.is_given_stream and call.callee.form is :variable(_) { continue }
    if value is :literal(:number(number)) {
      request.number = number
      request.distance = if definition is some(id) {
        signatures.distance_of(@catalog.function(id), call.arguments, at, number)
      } else {
        number
      }

      continue
    }

    field = @field_of_argument(call, at, definition) else {
      if role is :peek { request.is_unreadable = true }
      if definition is some(id)
          and @parameter_of(call, at, id) is some(name)
          and not signatures.is_stream(@catalog, id, name) {
        if signatures.is_tested(@catalog, id, name) { request.is_unreadable = true }
        if signatures.is_count(@catalog.function(id), name) { request.has_unknown_count = true }
      }

      continue
    }

    if value is :literal(:null) { continue }
    names = if definition is some(id) and value is :literal(:string(word)) {
      signatures.names_in_string(@catalog, id, call.arguments, at, word)
    } else {
      value
    }

    set = if names is :collection(_) {
      @vocabulary.member_of(field, names)
    } else {
      @vocabulary.equal_to(field, names)
    }

    if set is some(named) {
      edit earlier = by_field.get_or_insert(field.is_text(), tokens.nothing())
      earlier = earlier.union(named)
    } else {
      request.is_unreadable = true
    }
  }

  for _, set in by_field { request.wanted = (request.wanted else set).intersection(set) }
  request
}

fn Tracer.field_of_argument(self, call: Call, at: Int, definition: Int?) -> Field? {
  id = definition else {
    is_message = call.given[at] is :literal(:string(words)) and words.trim().has(' ')
    return if is_message or call.arguments[at].keyword is not none { none } else { :whole }
  }

  signatures.compared_field(@catalog, id, @parameter_of(call, at, id) else return :whole)
}

fn Tracer.parameter_of(self, call: Call, at: Int, function: Int) -> Text? {
  callee = @catalog.function(function)
  callee.parameters[try callee.slots(call.arguments)[at]].name
}

fn Tracer.call_helper(
  edit self,
  call: Call,
  role: Role,
  definition: Int?,
  take route: Route,
) -> List<Route> {
  if not @is_making_parser { @has_used_helper = true }
  if definition is some(id) { @note_decorators(id) }
  for test in definition.map(id => signatures.side_conditions(@catalog, id)) else [] {
    _ = @note(test.line, test.source, :in_helper)
  }

  for name in definition.map(id => signatures.compared_attributes(@catalog.function(id))) else [] {
    @vocabulary.meet(name)
  }

  if role is :at_end { return with_value([route], :test(0, tokens.end())) }
  request = @request(call, role, definition)
  given = if definition is some(id) { fields.returned_by(@catalog, id) } else { Field.whole }
  if role is :peek {
    return with_value([route], peeked(call.callee, request, given else :whole))
  }

  if request.has_unknown_count or request.number is some(count) and count != 1 {
    return @call_unfollowed(call, route)
  }

  is_lenient = role is :accept or definition is some(id) and signatures.is_lenient(@catalog, id)
  gives_next = definition is some(id) and signatures.gives_next_token(@catalog, id)
  result: Value = match given {
    some(:text) if is_lenient => :token(Int(gives_next), :text_or_none)
    some(field) => :token(Int(gives_next), field)
    none => if request.wanted is none { :unknown } else { :truthy }
  }

  fork = if request.is_unreadable or role is :accept and request.wanted is none {
    @fork_on_note([route], call.whole, :condition)
  } else if request.wanted is some(wanted) {
    @fork([route], :ahead(0, wanted))
  } else {
    return @load_or_consume(call, route, result)
  }

  if is_lenient {
    taken = with_value_changed(@consume(fork.yes, result), value => if value is :taken(_) {
      value
    } else {
      :truthy
    })

    return taken + with_value(fork.no, :absent)
  }

  @reject(fork.no)
  @consume(fork.yes, result)
}

// `result` is the call's value, as it's known before the token is read.
fn Tracer.consume(edit self, take routes: List<Route>, result: Value) -> List<Route> {
  @add_step(with_value(routes, result), :consume)
}

// A parser's own constructor always starts the input. Where that has been started on only some of
// the ways here, a note asks which it is.
fn Tracer.load_or_consume(edit self, call: Call, take route: Route, result: Value) -> List<Route> {
  if @is_making_parser { route.stages = route.stages.after(:clear) }
  if not route.stages.has(:started) { return @consume([route], result) }
  var fork = if route.is_about_to_load() {
    Fork { yes: [route] }
  } else {
    @fork_on_note([route], call.whole, :may_load)
  }

  for edit each in fork.yes {
    each.load()

    // Unless the helper is seen to draw straight from a stream, it may take several to fill it.
    if @is_making_parser and not @lookahead.has_stream() { each.stages = loading.only(:unstarted) }
  }

  loaded =
    with_value(fork.yes, if result is :token(1, field) { :token(0, field) } else { :unknown })
  loaded + @consume(fork.no, result)
}

// `given` is the field that the peek's own code returns.
fn peeked(callee: Expression, request: Request, given: Field) -> Value {
  distance = request.distance else return :unknown
  if request.is_unreadable or not 0 <= distance <= furthest_peek { return :unknown }
  if request.wanted is some(wanted) { return :test(distance, wanted) }
  :token(distance, if fields.is_named_for_text(callee) { :text } else { given })
}

// A grammar would spell out each token up to the one that's peeked at, so a note is clearer
// beyond this.
const furthest_peek = 16
