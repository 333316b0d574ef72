// Searches a parser's flowcharts for a short run, which gives an input that the parser accepts.
import ./conditions { Condition, Note }
import ./flow { Edge, Node, Parser, Place }
import ./tokens { Token, TokenSet }
import ./windows { Window, is_possible }

pub data Run {
  input: List<Token> = [],
  allowed: List<TokenSet> = [],  // For each of those, the tokens that pass the same tests.
  following: List<Token> = [],   // What has to come after the input, if the end won't do.
  notes: Set<Note> = Set(),
  edges: Set<Edge> = Set(),  // The edges that it takes in the outermost rule.
}

// Few tokens count most, then few notes, and then few steps.
const token_cost = 1000
const note_cost = 100

// A rule's shortest input can be astronomically long, and a way through it can be impossible for
// reasons that only trying shows, so a search gives up after this many steps.
const most_steps = 50_000
const out_of_reach = most_steps * token_cost

pub type Finder {
  parser: read Parser,
  costs: List<List<Int>>,  // The least cost from each node to its rule's end, ignoring all tests.
  known_pairs: Set<Token>,
  shadowed: Set<(Place, Int)>,  // A rule's callers may shadow what it could do by itself.
}

// A token is only given both a kind and a text if they're in `known_pairs`, or if nothing else will
// do, since the lexer may never put them together.
pub fn Finder.new(parser: Parser, known_pairs: Set<Token>, shadowed: Set<(Place, Int)>) -> Finder {
  costs = parser.rules.map(rule => List.filled(rule.nodes.size, out_of_reach))
  var finder = Finder { parser, costs, known_pairs, shadowed }
  loop {
    var has_changed = false
    for rule, each in reverse parser.rules {
      for at, node in reverse each.nodes {
        cost = if node.step is :finish { 0 } else { finder.cost_from(node, finder.costs[rule]) }
        has_changed = has_changed or cost < finder.costs[rule][at]
        finder.costs[rule][at] = cost
      }
    }

    if not has_changed { return finder }
  }
}

fn own_cost(node: Node) -> Int {
  match node.step {
    :consume => token_cost
    :unfollowed(_) => 10 * token_cost  // Nobody knows what it reads, so it makes a poor example.
    :branch(condition) if not condition.notes().is_empty() => note_cost
    else => 1
  }
}

fn Finder.cost_through(self, node: Node, rest: Int) -> Int {
  inside = if node.step is :call(callee) { @costs[callee][0] } else { 0 }
  min(own_cost(node) + inside + rest, out_of_reach)
}

fn Finder.cost_from(self, node: Node, costs: [Int]) -> Int {
  @cost_through(node, node.successors().map(next => costs[next]).min() else out_of_reach)
}

// Returns the least cost from each node to the rule's end, by way of `edge`.
fn Finder.costs_by_way_of(self, rule: Int, edge: Edge) -> List<Int> {
  nodes = @parser.rules[rule].nodes
  var costs = List.filled(nodes.size, out_of_reach)
  costs[edge.from] = @cost_through(nodes[edge.from], @costs[rule][nodes[edge.from].next[edge.way]])
  loop {
    var has_changed = false
    for at, node in reverse nodes {
      cost = @cost_from(node, costs)
      if cost < costs[at] {
        costs[at] = cost
        has_changed = true
      }
    }

    if not has_changed { return costs }
  }
}

// Returns a short run of `rule`, which takes the edge `through` if there is one.
pub fn Finder.find(self, rule: Int, through: Edge?) -> Run? {
  detour = if through is some(edge) { @costs_by_way_of(rule, edge) } else { [] }
  var careful = Search { finder: self, rule, through, detour, allows_any_pair: false }
  if careful.run() is some(run) { return run }
  if not careful.has_refused_pair { return none }
  var free = Search { finder: self, rule, through, detour, allows_any_pair: true }
  free.run()
}

// A call that's under way. `rest` is the least cost of all that comes after it.
type Frame { caller: Int?, resume_at: Place, rest: Int }

type Position { frame: Int?, place: Place, needs_edge: Bool }
type Event = token(Token, allowed: TokenSet) | note(Note) | edge(Edge)

type State {
  position: Position,
  window: Window,  // What the tests so far allow for the next few tokens.
  cost: Int,
  last_event: Int?,
}

type Search {
  finder: read Finder,
  rule: Int,
  through: Edge?,
  detour: [Int],
  allows_any_pair: Bool,
  has_refused_pair: Bool = false,
  frames: Set<Frame> = Set(),
  events: List<(Event, Int?)> = [],  // Each has the position of the one before it.
  seen: Map<Position, List<Window>> = Map(),
  states: List<State> = [],
  queue: Heap<(Int, Int)> = Heap(),
}

fn Search.run(edit self) -> Run? {
  start = Position {
    frame: none,
    place: Place { rule: @rule, node: 0 },
    needs_edge: @through is not none,
  }

  @offer(State { position: start, window: [], cost: 0, last_event: none })
  for _ in 0..most_steps {
    (_, id) = try @queue.pop((a, b) => a < b)
    state = copy @states[id]
    edit tried = @seen.get_or_insert(state.position, [])
    if tried.has(state.window) { continue }
    tried.push(state.window)

    node = @finder.parser.node(state.position.place)
    if node.step is not :finish {
      for way in 0..node.successors().size { @step(state, node, way) }
    } else if state.position.frame is some(frame) {
      Frame { caller, resume_at, .. } = @frames.key_at(frame)
      @offer(State {
        ..state,
        position: Position { ..state.position, frame: caller, place: resume_at },
      })
    } else {
      return @finished(state)
    }
  }

  none
}

fn Search.least_cost_left(self, position: Position) -> Int {
  Place { rule, node } = position.place
  if position.frame is some(frame) {
    return @finder.costs[rule][node] + @frames.key_at(frame).rest
  }

  if position.needs_edge { @detour[node] } else { @finder.costs[rule][node] }
}

// What's left counts double. That keeps the search from trying every short beginning, when the
// tests force an input to be longer than the costs say.
fn Search.offer(edit self, take state: State) {
  left = @least_cost_left(state.position)
  if left >= out_of_reach { return }
  @queue.push((state.cost + 2 * left, @states.size), (a, b) => a < b)
  @states.push(state)
}

fn Search.record(edit self, edit state: State, take event: Event) {
  @events.push((event, state.last_event))
  state.last_event = @events.size - 1
}

fn Search.step(edit self, from: State, node: Node, way: Int) {
  if @finder.shadowed.has((from.position.place, way)) { return }
  var state = State { ..from, cost: from.cost + own_cost(node) }
  state.position.place.node = node.successors()[way]
  if from.position.frame is none {
    edge = Edge { from: from.position.place.node, way }
    @record(edit state, :edge(edge))
    if @through == edge { state.position.needs_edge = false }
  }

  match node.step {
    :consume => if not @consume(edit state) { return }
    :unfollowed(note) => @record(edit state, :note(note))
    :call(callee) => {
      Position { frame: caller, place: resume_at, .. } = state.position
      frame = Frame { caller, resume_at, rest: @least_cost_left(state.position) }
      @frames.add(frame)
      state.position.frame = @frames.position(frame)
      state.position.place = Place { rule: callee, node: 0 }
    }
    else => {}
  }

  condition = node.condition(way) else return @offer(state)
  for each in @assume(state, condition) { @offer(each) }
}

// Returns false if there's no token to be read.
fn Search.consume(edit self, edit state: State) -> Bool {
  allowed = state.window.first() else tokens.everything()
  if allowed == tokens.end() { return true }
  token = allowed.samples().first_where(each => {
    each is :ordinary(none, _) | :ordinary(_, none)
      or each is not :end and (@allows_any_pair or @finder.known_pairs.has(each))
  }) else {
    @has_refused_pair = true
    return false
  }

  passing = if state.window.is_empty() { tokens.everything() } else { state.window.remove(0) }
  @record(edit state, :token(token, passing))
  true
}

// Returns the ways in which a condition can be made to hold.
fn Search.assume(edit self, state: State, condition: Condition) -> List<State> {
  var assumed = copy state
  match condition {
    :ahead(distance, allowed) => {
      assumed.window.grow_to(distance + 1, tokens.everything())
      assumed.window[distance] = allowed.intersection(assumed.window[distance])
      if is_possible(assumed.window) { [assumed] } else { [] }
    }
    :note(note, _) => {
      @record(edit assumed, :note(note))
      [assumed]
    }
    :any_of(parts) => distinct(parts.flat_map(part => @assume(state, part)))
    :all_of(parts) => {
      var states: List<State> = [assumed]
      for part in parts {
        states = distinct(states.flat_map(each => @assume(each, part)))
      }

      states
    }
  }
}

// A long condition can hold in very many ways, of which a few are enough to try.
const most_ways = 32

fn distinct(states: [State]) -> List<State> {
  var kept = List<State>()
  for state in states {
    if kept.size == most_ways { break }
    if not kept.any(each => each.window == state.window) { kept.push(state) }
  }

  kept
}

fn Search.finished(self, state: State) -> Run {
  var events = List<Event>(), last = state.last_event
  while last is some(at) {
    events.push(@events[at].0)
    last = @events[at].1
  }

  var run = Run {}
  for event in reverse events {
    match event {
      :token(token, allowed) => {
        run.input.push(token)
        run.allowed.push(allowed)
      }
      :note(note) => run.notes.add(note)
      :edge(edge) => run.edges.add(edge)
    }
  }

  needed = state.window.find_last_where(set => not set.has(:end)) else -1
  run.following = state.window[..needed + 1].map(set => set.samples()[0])
  run
}
