part of tracer

// Draws a call of a named helper, going by its signature.
fn Tracer.call_helper(
  edit self,
  call: Call,
  signature: Signature,
  take route: Route,
) -> List<Route> {
  if not @is_making_parser { @has_used_helper = true }
  @notes.extend(signature.notes)
  for name in signature.compared_attributes { @vocabulary.meet(name) }
  if signature.role is :at_end { return with_value([route], :test(0, tokens.end())) }

  request = signature.request(@catalog, edit @vocabulary, call.callee, call.arguments, call.given)
  if signature.role is :peek {
    return with_value([route], signature.peeked(call.callee, request))
  }

  if request.may_move_otherwise() { return @call_unfollowed(call, route) }

  result = signature.consumed(request)
  fork = if request.is_unreadable or signature.role is :accept and request.wanted is none {
    @fork_on_note([route], call.whole, :condition)
  } else if request.wanted is some(wanted) {
    @fork([route], :ahead(0, wanted))
  } else {
    return @load_or_consume(call, route, result)
  }

  if signature.is_lenient {
    taken = with_value_changed(@consume(fork.yes, result), value => if value is :taken(_) {
      value
    } else {
      :truthy
    })

    return taken + with_value(fork.no, :absent)
  }

  @reject(fork.no)
  @consume(fork.yes, result)
}

// `result` is the call's value, as it's known before the token is read.
fn Tracer.consume(edit self, take routes: List<Route>, result: Value) -> List<Route> {
  @add_step(with_value(routes, result), :consume)
}

fn are_partly_about_to_load(routes: [Route]) -> Bool {
  routes.any(route => route.is_about_to_load())
    and not routes.all(route => route.is_about_to_load())
}

// Keeps the routes on which a consume only loads the first token apart from the others.
fn Tracer.call_apart(
  edit self,
  whole: Expression,
  callee: Expression,
  arguments: [Argument],
  routes: [Route],
) -> List<Route> {
  loaded = @call(whole, callee, arguments, routes.filter(route => route.is_about_to_load()))
  loaded + @call(whole, callee, arguments, routes.filter(route => not route.is_about_to_load()))
}

// A parser's own constructor always starts the input. Where that has been started on only some of
// the ways here, a note asks which it is.
fn Tracer.load_or_consume(edit self, call: Call, take route: Route, result: Value) -> List<Route> {
  if @is_making_parser { route.stages = route.stages.after(:clear) }
  if not route.stages.has(:started) { return @consume([route], result) }
  var fork = if route.is_about_to_load() {
    Fork { yes: [route] }
  } else {
    @fork_on_note([route], call.whole, :may_load)
  }

  for edit each in fork.yes {
    each.load()

    // Unless the helper is seen to draw straight from a stream, it may take several to fill it.
    if @is_making_parser and not @lookahead.has_stream() { each.stages = loading.only(:unstarted) }
  }

  loaded =
    with_value(fork.yes, if result is :token(1, field) { :token(0, field) } else { :unknown })
  loaded + @consume(fork.no, result)
}
