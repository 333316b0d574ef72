part of tracer

// A lookup of a token is traced as a test that it's in the table, with an error if it isn't.

// What a rule's lookups may rely on as it starts.
type Context { caught: Set<Text> = Set(), memberships: Set<Membership> = Set() }

// Each route has the key as its last operand, and for `table[key]` the table before it. Returns
// those that get past the lookup, if this code is one.
fn Tracer.look_up(edit self, code: Expression, take routes: List<Route>) -> List<Route> {
  lookups = @catalog.lookups_in(@function)
  lookup = lookups.first_where(each => each.line == code.line and each.source == code.source)
    else return routes
  if @caught.has(lookup.error) { return routes }

  var settled = List<Route>(), untested = List<Route>()
  for route in take routes {
    asked = @memberships_of(lookup.key(), route.top(), lookup.table(), route)
    if route.top().is_name() or asked.any(each => route.memberships.has(each)) {
      settled.push(route)
    } else {
      untested.push(route)
    }
  }

  if code.form is :item(table, _) and table.source == lookup.table().source {
    for edit route in untested { route.push(route.operands[route.operands.size - 2]) }
  } else {
    untested = @evaluate(lookup.table(), untested)
  }

  for edit route in untested {
    table = route.pop()
    key = copy route.top()
    route.push(as_key(key, lookup))
    route.push(@with_members(table, lookup, key))
  }

  fork = @sort_by_value(lookup.test, @apply(lookup.test, untested))
  @reject(fork.no)
  settled + without_value(fork.yes)
}

// A kind's name stands for its member, and says nothing of that member's `.value`.
fn as_key(take key: Value, lookup: Lookup) -> Value {
  if key is :token(_, :kind) and lookup.key().form is :attribute(_, "value") {
    :unknown
  } else {
    key
  }
}

// An enum takes its members as well as their values, so one that tokens are compared with is kept.
fn Tracer.with_members(self, table: Value, lookup: Lookup, key: Value) -> Value {
  :collection(items) = table else return table
  is_text = key.as_token() is some((_, field)) and field.is_text()
  :collection(List.filled_by(items.size, at => {
    if lookup.members.get(at) is some(member) and @vocabulary.is_compared(member, is_text) {
      Value.symbol(member)
    } else {
      items[at]
    }
  }))
}

// Returns the errors that are caught round a call, here or further out.
fn Tracer.caught_at(self, call: Call) -> Set<Text> {
  @catalog.function(@function).caught_at(call.whole.line).union(@caught)
}

// Returns what's known if a key with this value is in a table.
fn Tracer.memberships_of(
  self,
  key: Expression,
  value: Value,
  table: Expression,
  route: Route,
) -> List<Membership> {
  @keys_of(key, value, route)
    .map(each => Membership { table: table.source.trim_suffix(".keys()"), key: each })
}

// Returns the ways in which a key can be known again: by its place in the input, and by its name.
fn Tracer.keys_of(self, key: Expression, value: Value, route: Route) -> List<Key> {
  (holder, field): (read Expression, Field?) = match key.form {
    :attribute(token, name) if values.field_named(name) is some(part) => (token, part)
    :item(token, index) if values.field_named(index.source) is some(part) => (token, part)
    else => (key, none)
  }

  var keys = List<Key>()
  if memberships.key_of(value) is some(place) { keys.push(place) }
  if holder.form is :variable(name) and @catalog.is_local(name, @function) {
    keys.push(:local(route.frames.size - 1, name, field))
  } else if keys.is_empty() and not key.has_part(used => used.form is :call(_, _)) {
    keys.push(:written(key.source))
  }

  keys
}

// Returns the memberships about a call's arguments, as they are about its parameters in this frame.
fn Tracer.handed_memberships(
  self,
  call: Call,
  id: Int,
  route: Route,
  frame: Int,
) -> List<Membership> {
  if route.memberships.is_empty() { return [] }
  function = @catalog.function(id)
  var handed = List<Membership>()
  for at, slot in function.slots(call.arguments) {
    name = function.parameters[slot else continue].name
    for key in @keys_of(call.arguments[at].value, call.given[at], route) {
      handed += memberships.for_local(route.memberships.keys(), key, frame, name)
    }
  }

  handed
}

fn Tracer.context_of(self, call: Call, id: Int, route: Route) -> Context {
  ahead = route.memberships.keys().filter(each => each.key is :token(0.., _))
  known = ahead + @handed_memberships(call, id, route, 0)
  Context {
    caught: @caught_at(call),
    memberships: Set.of(known.filter(each => not @catalog.is_local(each.table, @function))),
  }
}
