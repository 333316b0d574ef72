part of tracer

// A rule. A function has one for each list of tokens or rules that it's called with.
type Instance { function: Int, bound: Map<Text, Value> }

fn Tracer.call_function(edit self, call: Call, id: Int, take route: Route) -> List<Route> {
  function = @catalog.function(id)
  is_free = not @callers.has(id) and id != @function
  match @plan.treatments[id] {
    :rule if is_free and @may_be_loader(id, route) => @inline(call, id, route)
    :rule => {
      @enter(id, route.stages, @context_of(call, id, route))
      @call_rule(call, @rule_for(id, bind(@catalog.module, function, call)), route)
    }
    :inlined if is_free => @inline(call, id, route)
    :inlined | :summarized if @catalog.effects[id] is :rejects => {
      route.stages = @lookahead.after_call(@catalog, id, route.stages)
      fork = @fork_on_note([route], call.whole, :may_reject)
      @reject(fork.no)
      with_value(fork.yes, :unknown)
    }
    :inlined | :summarized => @call_unfollowed(call, route)
    :ignored if is_free and is_question_about_token(function, call) => @inline(call, id, route)
    :ignored => {
      route.stages = @lookahead.after_call(@catalog, id, route.stages)
      with_value([route], :unknown)
    }
  }
}

// Whether a parser's constructor may be calling this to load its first token, as with `reset()`.
fn Tracer.may_be_loader(self, id: Int, route: Route) -> Bool {
  @is_making_parser
    and route.stages.may_be_unloaded()
    and not @catalog.insists(id)
    and not @catalog.callees(id)
      .any(callee => @catalog.effects[callee] is :consumes and @catalog.may_refuse(callee))
}

// If the rule declines some tokens, the test for them is drawn here, and left out of the rule.
fn Tracer.call_rule(edit self, call: Call, rule: Int, take route: Route) -> List<Route> {
  outcome = @outcome_of(rule) else return with_value(@add_step([route], :call(rule)), :unknown)
  has_fallback = @with_fallback.has((call.whole.line, call.whole.source))
  fork = if outcome.declined.is_empty() and not has_fallback {
    Fork { yes: [route] }
  } else {
    @fork([route], :ahead(0, outcome.declined.complement()))
  }

  found = with_value(@add_step(fork.yes, :call(rule)), outcome.found)
  found + with_value(fork.no, outcome.refusal)
}

fn Tracer.outcome_of(self, rule: Int) -> Outcome? {
  if rule < @start_count { return none }
  instance = @rules[rule]
  (try @outcomes.get(instance.function)).first_where(known => known.0 == instance.bound)?.1
}

// Whether this is a call such as `is_vowel(token)`, to a function that only returns a test.
fn is_question_about_token(function: Function, call: Call) -> Bool {
  [Statement { action: :give(result), .. }] = function.body else return false
  result.form is :equal(_, _) | :member(_, _) | :negation(_) | :all_of(_) | :any_of(_)
    and call.given.any(value => value.as_token() is not none)
}

// Returns the value of each parameter, where it's known.
fn bind(module: Module, function: Function, call: Call) -> Map<Text, Value> {
  slots = function.slots(call.arguments)
  is_unclear = slots.has(none)
  var bound = Map<Text, Value>()
  for slot, parameter in function.parameters {
    places = List.filled_by(slots.size, at => at).filter(at => slots[at] == slot)
    bound[parameter.name] = if parameter.is_variadic {
      var items = values.collection_of([])
      for at in places {
        more = if call.arguments[at].is_spread {
          call.given[at]
        } else {
          values.collection_of([call.given[at]])
        }

        items = values.joined(items, more)
      }

      if is_unclear { :unknown } else { items }
    } else if places.first() is some(at) {
      call.given[at]
    } else if parameter.fallback is some(fallback) and not is_unclear {
      constants.value_of(module, fallback)
    } else {
      :unknown
    }
  }

  bound
}

fn Tracer.inline(edit self, call: Call, id: Int, take route: Route) -> List<Route> {
  function = @catalog.function(id)
  @note_decorators(id)
  route.memberships.extend(@handed_memberships(call, id, route, route.frames.size))
  route.frames.push(bind(@catalog.module, function, call))
  caught_further_out = replace(edit @caught, @caught_at(call))
  @callers.push(@function)
  @function = id
  var returned = @run_function(function.body, [route])
  @function = @callers.pop() else panic("it was pushed above")
  @caught = caught_further_out
  for edit each in returned { each.leave_frame() }
  returned
}

// Any other argument is left unknown, so that a test of it is a note.
fn Tracer.rule_for(edit self, function: Int, arguments: Map<Text, Value>) -> Int {
  given = Map.of(arguments.entry_list(), each => (each.key, @bounded(each.value, function)))
  bound = given.filter((name, value) => {
    is_known = value.is_name() or value is :function(_) | :literal(:null)
    is_known and @plan.token_parameters[function].has(name)
      or value is :token(distance, _) and distance >= 0
  })

  instance = Instance { function, bound }
  @rules.find(instance) else {
    @rules.push(instance)
    return @rules.size - 1
  }
}

// A rule that calls itself with a longer or a deeper list would be written out for ever. So repeats
// are only kept for a rule that may go through them, and then only if it never comes back to
// itself.
fn Tracer.bounded(self, argument: Value, function: Int) -> Value {
  :collection(items) = argument else return argument
  is_flat = not items.any(item => item is :collection(_))
  if is_flat and argument.distinct() == argument { return argument }
  reached = @catalog.reached_from(function)
  if is_flat and not reached.any(id => @catalog.function(id).has_for_loop()) {
    return argument.distinct()
  }

  calls_itself = reached.any(id => @catalog.uses[id].has(:function(function)))
  if calls_itself { :unknown } else { argument }
}

// A rule's arguments are part of its name if they're needed to tell it from another.
fn Tracer.name_of(self, instance: Instance) -> Text {
  name = @catalog.function(instance.function).name
  labels = instance.bound.values().filter_map(value => @label(value))
  is_alone = @rules.count(each => each.function == instance.function) == 1
  if is_alone or labels.is_empty() { name } else { "{name}({labels.join(", ")})" }
}

fn Tracer.label(self, value: Value) -> Text? {
  match value {
    :literal(:string(word)) => values.spelled(word)
    :literal(:null) => "None"
    :symbol(name) => @vocabulary.name_of(name)
    :function(id) => rules.short_name(@catalog.function(id).name)
    :collection(items) => items.filter_map(item => @label(item)).join(" | ")
    else => none
  }
}
