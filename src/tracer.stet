// Follows each rule's code down every path at once, and draws its flowchart.
part statements, expressions, calls, helper_calls, functions, objects, wrappers, fallbacks, lookups

import ./catalog { Catalog, Meaning, Role }
import ./chart { Chart, Route }
import ./conditions { Note, NoteKind }
import ./constants
import ./flow { Parser, Rule, Step }
import ./loading { Event, Lookahead, Stages }
import ./memberships { Key, Membership }
import ./plan { Plan }
import ./results { Outcome }
import ./rules
import ./signatures { Signature }
import ./simplify { simplify }
import ./syntax {
  Argument, Arm, Expression, ForLoop, Function, Lookup, Managed, Module, Part, Statement,
}
import ./tokens { TokenSet }
import ./values { Ambiguity, Field, Value, Vocabulary }

type Exit = give | leave_loop | next_turn

type Tracer {
  catalog: read Catalog,
  plan: read Plan,
  lookahead: Lookahead,
  vocabulary: Vocabulary,
  rules: List<Instance> = [],  // Those that have been met so far.
  start_count: Int = 0,

  // For each function, the outcomes that are known, each with the arguments that it's for.
  outcomes: Map<Int, List<(Map<Text, Value>, Outcome)>> = Map(),
  has_new_outcome: Bool = false,

  // For each function, the stages at which it's called as a rule.
  entries: Map<Int, Stages> = Map(),

  // For each function, what holds wherever it's called as a rule.
  contexts: Map<Int, Context> = Map(),

  // The rest is about the rule that's being traced.
  function: Int = 0,
  callers: List<Int> = [],    // The functions that `function` is being traced inside.
  caught: Set<Text> = Set(),  // The errors that its callers catch.
  chart: Chart = Chart(),
  notes: List<Note> = [],
  exits: List<(Exit, Route)> = [],  // The routes that are on their way out of a loop or a function.
  is_making_parser: Bool = false,   // The parser's own constructor is being traced.

  has_used_helper: Bool = false,  // Other than in that constructor.

  // The variables that a loop is known to change, with the loop's line.
  unsteady: Set<(Int, Text)> = Set(),

  // The calls after which other code reads if they find nothing, each as its line and its source.
  with_fallback: Set<(Int, Text)> = Set(),
}

fn Tracer.new(
  catalog: Catalog,
  plan: Plan,
  end_names: [Text],
  ambiguity: Ambiguity = :kept,
) -> Tracer {
  vocabulary = Vocabulary(end_names, catalog.module.enum_members, ambiguity)
  Tracer { catalog, plan, lookahead: Lookahead(catalog), vocabulary }
}

// Returns the constructors on trial that read nothing, since they only peek or load the first
// token.
pub fn idle_constructors(catalog: Catalog, plan: Plan) -> Set<Int> {
  var tracer = Tracer(catalog, plan, []), idle = Set<Int>()
  for id in catalog.on_trial {
    tracer.is_making_parser = catalog.makes_parser(id)
    tracer.try_out(id, if tracer.is_making_parser { :unstarted } else { :under_way })
    if not tracer.chart.nodes.any(node => node.step is :consume | :call(_)) { idle.add(id) }
  }

  idle
}

// Whether the top level peeks or consumes, itself or through a helper.
pub fn is_top_level_reading(catalog: Catalog, plan: Plan) -> Bool {
  id = catalog.top_level else return false
  if not plan.may_use_helper(catalog, id) { return false }
  var tracer = Tracer(catalog, plan, [])
  tracer.try_out(id, :unstarted)
  tracer.has_used_helper or tracer.chart.nodes.any(node => node.step is :consume)
}

// Traces a function only to see what it does.
fn Tracer.try_out(edit self, id: Int, stage: loading.Stage) {
  @function = id
  @chart = Chart()
  _ = @run_function(@catalog.function(id).body, [@chart.start(Map(), loading.only(stage))])
}

// Traces the functions in `starts`, and all the rules that they lead to.
pub fn trace_parser(
  catalog: Catalog,
  plan: Plan,
  starts: [Int],
  end_names: [Text],
  ambiguity: Ambiguity = :kept,
) -> Parser {
  var tracer = Tracer(catalog, plan, end_names, ambiguity)
  for start in starts { tracer.enter(start, loading.only(:unstarted)) }

  // What one pass learns can change how earlier code should have been read.
  loop {
    known = copy tracer.vocabulary
    (entries, contexts) = (copy tracer.entries, copy tracer.contexts)
    tracer.has_new_outcome = false
    parser = tracer.trace_rules(starts)
    if tracer.vocabulary != known or tracer.entries != entries or tracer.contexts != contexts {
      tracer.outcomes.clear()
    } else if tracer.has_new_outcome {
      // Going from callees to callers learns a whole chain of outcomes in one pass.
      for rule in reverse 0..parser.rules.size { _ = tracer.trace_rule(rule) }
    } else {
      return parser
    }
  }
}

// With no lookup, or no variable to load, these make no difference, and aren't worth another pass.
fn Tracer.enter(edit self, rule_function: Int, stages: Stages, context: Context = Context {}) {
  if @catalog.has_lookups() {
    edit common = @contexts.get_or_insert(rule_function, context)
    common.caught = common.caught.intersection(context.caught)
    common.memberships = common.memberships.intersection(context.memberships)
  }

  if @lookahead.is_empty() { return }
  edit known = @entries.get_or_insert(rule_function, Stages {})
  known = known.union(stages.after(:enter_rule))
}

fn Tracer.trace_rules(edit self, starts: [Int]) -> Parser {
  @rules = Set.of(starts).map(function => Instance { function, bound: Map() })
  @start_count = @rules.size
  var traced = List<Rule>()
  while traced.size < @rules.size { traced.push(@trace_rule(traced.size)) }
  for at, edit rule in traced { rule.name = @name_of(@rules[at]) }
  Parser { rules: traced, start_count: @start_count, ambiguous_words: @vocabulary.ambiguous_words }
}

fn Tracer.trace_rule(edit self, rule: Int) -> Rule {
  claim every note in @notes { result.notes.has(note) }
  claim every node in result.nodes {
    every note: Note {
      if node.asks(note) { result.notes.has(note) }
    }
  }

  Instance { function: id, bound } = copy @rules[rule]
  function = @catalog.function(id)
  @function = id
  @chart = Chart()
  @chart.line = function.line
  @notes = []
  context = copy @contexts.get(id) else Context {}
  @caught = context.caught
  @note_decorators(id)
  stages = @entries.get(id) else loading.only(:under_way)
  var start = @chart.start(bound, stages)
  start.memberships = context.memberships
  returned = @run_function(function.body, [start])
  returns = with_value_changed(returned, value => @vocabulary.without_settings(value))

  known = @outcome_of(rule)
  is_known = known is not none
  if not is_known
      and rule >= @start_count
      and results.outcome(@chart.nodes, returns, @vocabulary.tests_kinds()) is some(outcome) {
    @outcomes.get_or_insert(id, []).push((bound, outcome))
    @has_new_outcome = true
  }

  for route in returns {
    @chart.end(route, if is_known and results.is_refusal(route.top()) { :reject } else { :finish })
  }

  nodes = simplify(@chart.nodes)
  @notes += nodes.flat_map(node => node.notes())
  Rule {
    name: function.name,
    line: function.line,
    nodes,
    notes: Set.of(@notes).keys(),
    declined: known?.declined else tokens.nothing(),
    is_for_decorator: @catalog.called_by_decorators.has(id),
  }
}

// Returns the routes that return, each with its result.
fn Tracer.run_function(edit self, body: [Statement], take routes: List<Route>) -> List<Route> {
  earlier = @exits.size
  fallen = with_value(@run(body, routes), :absent)
  @take_exits(earlier, :give) + fallen
}

// Removes and returns the routes that have left by `exit` since there were `earlier` exits.
fn Tracer.take_exits(edit self, earlier: Int, exit: Exit) -> List<Route> {
  var taken = List<Route>()
  for (kind, route) in @exits.split_off(earlier) {
    if kind == exit { taken.push(route) } else { @exits.push((kind, route)) }
  }

  taken
}

// A helper's steps all count as being on the line of the rule that called it.
fn Tracer.move_to_line(edit self, line: Int) {
  if @callers.is_empty() { @chart.line = line }
}

fn Tracer.note(edit self, line: Int, source: Str, kind: NoteKind) -> Note {
  note = Note { line, source, kind }
  @notes.push(note)
  note
}

// Adds one step for all the routes, and returns the route that leaves it, if any arrive.
fn Tracer.add_step(edit self, take routes: List<Route>, step: Step) -> List<Route> {
  var merged = @chart.merge(routes)
  for edit route in merged { @chart.add(edit route, step) }
  merged
}

fn Tracer.reject(edit self, take routes: List<Route>) {
  for route in @chart.merge(routes) { @chart.end(route, :reject) }
}

// The routes on which a condition holds, and those on which it doesn't.
type Fork { yes: List<Route> = [], no: List<Route> = [] }

fn Tracer.fork(edit self, take routes: List<Route>, condition: conditions.Condition) -> Fork {
  [route] = @chart.merge(routes) else return Fork {}
  (yes, no) = @chart.fork(route, condition)
  Fork { yes: [yes], no: [no] }
}

fn Tracer.fork_on_note(
  edit self,
  take routes: List<Route>,
  about: Expression,
  kind: NoteKind,
) -> Fork {
  claim (old routes).is_empty() or has_note_on(@notes, about)

  if routes.is_empty() { return Fork {} }
  @fork(routes, :note(@note(about.line, about.source, kind), true))
}

fn with_value(take routes: List<Route>, value: Value) -> List<Route> {
  for edit route in routes { route.push(value) }
  routes
}

fn after_event(take routes: List<Route>, event: Event) -> List<Route> {
  claim result.size == (old routes).size

  for edit route in routes { route.stages = route.stages.after(event) }
  routes
}

fn without_value(take routes: List<Route>) -> List<Route> {
  for edit route in routes { _ = route.pop() }
  routes
}

fn with_value_changed(take routes: List<Route>, change: fn(Value) -> Value) -> List<Route> {
  for edit route in routes {
    value = change(route.pop())
    route.push(value)
  }

  routes
}
