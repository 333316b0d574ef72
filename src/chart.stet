// A flowchart that's being traced, and the places in it from which the trace goes on.
import ./conditions { Condition }
import ./flow { Node, Step }
import ./loading { Stages }
import ./memberships { Membership }
import ./values { Value }

// One way through the code so far. It ends in the jump `tail`, which doesn't lead anywhere yet.
pub type Route {
  pub readonly tail: Int,
  pub frames: List<Map<Text, Value>>,  // The local variables of each function that's under way.
  pub readonly operands: List<Value> = [],  // The values of the expressions that are under way.
  pub readonly is_next_real: Bool = false,  // A test has shown that the next token isn't the end.
  pub stages: Stages,
  pub memberships: Set<Membership> = Set(),

  // What's known if the last operand is true. It comes and goes with that operand.
  implied: List<Membership> = [],
}

pub fn Route.locals(self) -> read Map<Text, Value> { @frames[@frames.size - 1] }
pub fn Route.local(self, name: Str) -> Value { @locals().get(name) else :unknown }

pub fn Route.set_local(edit self, name: Str, take value: Value) {
  @frames[@frames.size - 1][name] = value
  @forget(name)
}

// Drops the memberships that go by a name.
pub fn Route.forget(edit self, name: Str) {
  frame = @frames.size - 1
  @memberships.retain(each => not each.goes_by(frame, name))
}

pub fn Route.leave_frame(edit self) {
  for name in @locals().keys() { @forget(name) }
  _ = @frames.pop()
  @implied.retain(each => each.key is :token(_, _))
}

// Records that the last operand is true.
pub fn Route.confirm(edit self) { @memberships.extend(@implied) }

pub fn Route.push(edit self, take value: Value, take implied: List<Membership> = []) {
  @operands.push(value)
  @implied = implied
}

pub fn Route.pop(edit self) -> Value {
  @implied = []
  @operands.pop() else panic("an expression leaves a value")
}

pub fn Route.top(self) -> read Value { @operands[@operands.size - 1] }

// Returns the last operands, in the order in which they were pushed.
pub fn Route.pop_many(edit self, count: Int) -> List<Value> {
  var popped = List.filled_by(count, _ => @pop())
  popped.reverse()
  popped
}

// Returns the route with only what may hold on every turn of a loop that starts here.
pub fn Route.at_loop_start(self, is_steady: fn(Text) -> Bool) -> Route {
  var head = self
  head.change_values(value => value.after_tokens())
  head.frames[@frames.size - 1] =
    @locals().filter((name, value) => is_steady(name) and not value.looks_back())
  head.is_next_real = false
  head
}

pub fn Route.is_about_to_load(self) -> Bool { @stages == loading.only(:started) }

// The first token is loaded, so whatever was peeked at before says nothing about it.
pub fn Route.load(edit self) {
  @change_values(value => value.after_tokens())
  @is_next_real = false
  @stages = @stages.after(:consume)
}

fn Route.change_values(edit self, change: fn(Value) -> Value) {
  if not @memberships.is_empty() { @move_memberships(change) }
  for edit frame in @frames {
    for _, edit value in frame { value = change(value) }
  }

  for edit value in @operands { value = change(value) }
}

// What's known of a token is kept for the locals that hold it, which may outlast its place.
fn Route.move_memberships(edit self, change: fn(Value) -> Value) {
  known = @memberships.keys()
  @memberships = Set.of(known.filter_map(each => each.moved(change)))
  for at, frame in @frames {
    for name, value in frame {
      if memberships.key_of(value) is some(key) {
        @memberships.extend(memberships.for_local(known, key, at, name))
      }
    }
  }
}

pub type Chart {
  pub readonly nodes: List<Node> = [],
  pub line: Int = 0,  // New nodes are given this line.
}

pub fn Chart.new() -> Chart { Chart {} }

pub fn Chart.start(edit self, take locals: Map<Text, Value>, stages: Stages) -> Route {
  Route { tail: @new_tail(), frames: [locals], stages }
}

fn Chart.new_tail(edit self) -> Int {
  @nodes.push(Node { line: @line, step: :jump, next: [] })
  @nodes.size - 1
}

// Adds a step that nothing follows.
pub fn Chart.end(edit self, route: Route, take step: Step) {
  @nodes[route.tail].next = [@nodes.size]
  @nodes.push(Node { line: @line, step, next: [] })
}

// Adds a step, and returns its position.
pub fn Chart.add(edit self, edit route: Route, take step: Step) -> ignorable Int {
  match step {
    :consume => {
      is_real = route.is_next_real
      route.change_values(value => value.after_token(is_real))
    }
    :call(_) | :unfollowed(_) => route.change_values(value => value.after_tokens())
    else => {}
  }

  if step is :consume | :call(_) | :unfollowed(_) { route.is_next_real = false }
  if step is :consume | :call(_) { route.stages = route.stages.after(:consume) }
  if step is :branch(:ahead(_, _)) { route.stages = route.stages.after(:hold) }
  at = @nodes.size
  @end(route, step)
  route.tail = @new_tail()
  @nodes[at].next = [route.tail]
  at
}

// Adds a branch, and returns the routes on which its condition does and doesn't hold.
pub fn Chart.fork(edit self, take route: Route, take condition: Condition) -> (Route, Route) {
  at = @add(edit route, :branch(condition))
  var otherwise = Route { ..route, tail: @new_tail() }
  @nodes[at].next.push(otherwise.tail)
  if not @nodes[at].lets_through(0).has(:end) { route.is_next_real = true }
  if not @nodes[at].lets_through(1).has(:end) { otherwise.is_next_real = true }
  (route, otherwise)
}

// Whether the route has just left a branch, whose two tails come straight after it.
pub fn Chart.ends_in_branch(self, route: Route) -> Bool {
  @nodes[..route.tail].last_items(2)
    .any(node => { node.step is :branch(_) and node.next.has(route.tail) })
}

// Makes the routes into one, unless there are none. What they disagree on becomes unknown.
pub fn Chart.merge(edit self, take routes: List<Route>) -> List<Route> {
  claim result.size == min((old routes).size, 1)
  claim every merged in result {
    merged.operands.size == (old routes)[0].operands.size
      and every route in old routes { agrees(merged.operands, route.operands) }
  }

  if routes.size <= 1 { return routes }
  var merged = Route { ..routes[0], tail: @new_tail() }
  for done, route in routes {
    invariant every each in routes[..done] { agrees(merged.operands, each.operands) }

    @nodes[route.tail].next = [merged.tail]
    if not route.is_next_real { merged.is_next_real = false }
    merged.stages = merged.stages.union(route.stages)
    merged.memberships = merged.memberships.intersection(route.memberships)
    if route.implied != merged.implied { merged.implied = [] }
    for depth, edit frame in merged.frames {
      frame.retain((name, value) => route.frames[depth].get(name) == value)
    }

    for at, edit value in merged.operands {
      if value != route.operands[at] { value = :unknown }
    }
  }

  [merged]
}

pub spec fn agrees(merged: [Value], own: [Value]) -> Bool {
  every at, value in merged { value is :unknown or at < own.size and value == own[at] }
}

// Takes back the nodes from `size` on.
pub fn Chart.rewind(edit self, size: Int) { @nodes.truncate(size) }
