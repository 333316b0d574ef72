part of tracer

// The making of an object, and the calls on a second parser that's been made.

fn Tracer.call_class(
  edit self,
  call: Call,
  class: Int,
  meaning: Meaning,
  take route: Route,
) -> List<Route> {
  constructed = if @is_on_second_parser(call) {
    @construct_second(call, class, route)
  } else {
    @construct(call, class, route)
  }

  [made] = @chart.merge(constructed) else return []
  is_followed = @catalog.made[class].constructors.any(id => @catalog.is_written_out(id))
  @call_with_rivals(call, if is_followed { :other } else { meaning }, made)
}

// Runs the constructors that can refuse an object or read tokens, as if they were ordinary
// functions.
fn Tracer.construct(edit self, call: Call, class: Int, take route: Route) -> List<Route> {
  made = @catalog.made[class]
  (was_making_parser, note_count, earlier) = (@is_making_parser, @notes.size, route.stages)
  if made.is_parser {
    @is_making_parser = true
    route.stages = loading.only(:unstarted)
  }

  var routes: List<Route> = [route]
  for id in made.constructors {
    routes = @chart.merge(routes)
    if not @catalog.is_written_out(id) {
      for edit each in routes {
        each.stages = @lookahead.after_call(@catalog, id, each.stages)
      }
    } else if routes.pop() is some(only) {
      routes = without_value(@call_function(call, id, only))
    }
  }

  @is_making_parser = was_making_parser

  // One parser's method may make another, and then go on with its own input.
  if made.is_parser and @catalog.function(@function).is_method() {
    for edit each in routes { each.stages = each.stages.after(:enter_rule).union(earlier) }
  }

  // It can't matter whether an error that's raised is refused, so only the flowchart's notes count.
  if @catalog.module.classes[class].is_error { @notes.truncate(note_count) }
  routes
}

// A second parser's checks are written out too, unless they go by its tokens.
fn Tracer.construct_second(edit self, call: Call, class: Int, route: Route) -> List<Route> {
  (node_count, note_count) = (@chart.nodes.size, @notes.size)
  var routes = @construct(call, class, route)
  if @chart.nodes[node_count..].any(
    node => node.step is :consume | :call(_) | :branch(:ahead(0.., _))
  ) {
    @chart.rewind(node_count)
    @notes.truncate(note_count)
    return @add_unfollowed(call.whole, route)
  }

  for edit each in routes { each.stages = route.stages }
  routes
}

fn Tracer.is_on_second_parser(self, call: Call) -> Bool {
  @catalog.is_on_second_parser(call.whole, @callers + [@function])
}

fn Tracer.touches_tokens(self, callee: Expression, meaning: Meaning) -> Bool {
  meaning is :helper(_, _) or @catalog.functions_run(callee, @function).any(id => {
    @catalog.effects[id] is :peeks | :consumes or @catalog.meaning_of_function(id) is :helper(_, _)
  })
}

// A second parser's tokens are no part of this input, but its rules are shown.
fn Tracer.call_second_parser(
  edit self,
  call: Call,
  meaning: Meaning,
  take route: Route,
) -> List<Route> {
  if meaning is :helper(:peek | :at_end, _) { return with_value([route], :unknown) }
  moved = Call { ..call, given: call.given.map(value => value.after_tokens()) }
  for id in @catalog.functions_run(call.callee, @function) {
    if @plan.treatments[id] is not :rule or @catalog.meaning_of_function(id) is :helper(_, _) {
      continue
    }

    @enter(id, loading.only(:unstarted))
    _ = @rule_for(id, bind(@catalog.module, @catalog.function(id), moved))
  }

  with_value(@add_unfollowed(call.whole, route), :unknown)
}
