part of tracer

// A lookup of a token is traced as a test that it's in the table, with an error if it isn't.

// Each route has the key as its last operand, and for `table[key]` the table before it. Returns
// those that get past the lookup, if this code is one.
fn Tracer.look_up(edit self, code: Expression, take routes: List<Route>) -> List<Route> {
  lookups = @catalog.lookups_in(@function)
  lookup = lookups.first_where(each => each.line == code.line and each.source == code.source)
    else return routes
  if @caught.has(lookup.error) { return routes }

  var settled = List<Route>(), asking = List<Route>()
  for route in take routes {
    if route.top().is_name() { settled.push(route) } else { asking.push(route) }
  }

  if code.form is :item(table, _) and table.source == lookup.table().source {
    for edit route in asking { route.operands.push(route.operands[route.operands.size - 2]) }
  } else {
    asking = @evaluate(lookup.table(), asking)
  }

  for edit route in asking {
    table = route.pop()
    key = copy route.top()
    route.operands.push(as_key(key, lookup))
    route.operands.push(@with_members(table, lookup, key))
  }

  fork = @sort_by_value(lookup.test, @apply(lookup.test, asking))
  @reject(fork.no)
  settled + without_value(fork.yes)
}

// A kind's name stands for its member, and says nothing of that member's `.value`.
fn as_key(take key: Value, lookup: Lookup) -> Value {
  if key is :token(_, :kind) and lookup.key().form is :attribute(_, "value") {
    :unknown
  } else {
    key
  }
}

// An enum takes its members as well as their values, so one that tokens are compared with is kept.
fn Tracer.with_members(self, table: Value, lookup: Lookup, key: Value) -> Value {
  :collection(items) = table else return table
  is_text = key.as_token() is some((_, field)) and field.is_text()
  :collection(List.filled_by(items.size, at => {
    if lookup.members.get(at) is some(member) and @vocabulary.is_compared(member, is_text) {
      Value.symbol(member)
    } else {
      items[at]
    }
  }))
}

// Returns the errors that are caught round a call, here or further out.
fn Tracer.caught_at(self, call: Call) -> Set<Text> {
  @catalog.function(@function).caught_at(call.whole.line).union(@caught)
}
