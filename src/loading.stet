// A parser that keeps its next token in a variable may load the first one with the helper that
// consumes. That call reads nothing, and this module tells it from the others.
import graph
import ./catalog { Catalog }
import ./syntax { Expression, Statement }

// How far a parser has got with its input.
pub type Stage =
  | unstarted
  | started  // The next consume loads the first token.
  | holding  // The variable has been tested or given a token, which the next consume reads.
  | under_way

pub type Event = clear | fresh_stream | hold | consume | enter_rule | next_turn

// To clear the variable once the input is under way is only to drop its token.
table next_stage(stage: Stage, event: Event) -> Stage {
  _          | :hold                     => :holding
  _          | :consume                  => :under_way
  :unstarted | :clear                    => :started
  :holding   | :fresh_stream             => :holding
  _          | :fresh_stream             => :started
  :started   | :enter_rule               => :unstarted
  :holding   | :enter_rule or :next_turn => :under_way
  _          | _                         => stage
}

// The stages that the parser may be at, over all the ways of reaching some code.
pub data Stages { is_possible: [Bool; 4] = [false; 4] }

pub fn only(stage: Stage) -> Stages {
  var stages = Stages {}
  stages.is_possible[Int(stage)] = true
  stages
}

pub fn Stages.has(self, stage: Stage) -> Bool { @is_possible[Int(stage)] }

pub fn Stages.may_be_unloaded(self) -> Bool { @has(:unstarted) or @has(:started) }
pub fn Stages.may_be_loaded(self) -> Bool { @has(:holding) or @has(:under_way) }

pub fn Stages.union(self, other: Stages) -> Stages {
  var both = self
  for at, is_possible in other.is_possible {
    if is_possible { both.is_possible[at] = true }
  }

  both
}

pub fn Stages.after(self, event: Event) -> Stages {
  var later = Stages {}
  for stage in Stage.all {
    if @has(stage) { later.is_possible[Int(next_stage(stage, event))] = true }
  }

  later
}

// Adds the stages at which a turn of a loop ends to those at which one begins, where that changes
// what a consume could do.
pub fn Stages.with_later_turn(self, later: Stages) -> Stages {
  if not @may_be_unloaded() and not later.may_be_unloaded() { return self }
  @union(later.after(:next_turn))
}

// The variables that `--peek` names and a consuming helper fills, and the streams that it fills
// them from.
pub type Lookahead {
  variables: List<Variable> = [],
  // The functions that fill them, whose None means the end of the input.
  fillers: Set<Int> = Set(),
}

// `name` is as the helper spells it, and `owner` is the helper's.
type Variable { name: Text, owner: Text, is_stream: Bool }

pub fn Lookahead.new(catalog: Catalog) -> Lookahead {
  consuming = List.filled_by(catalog.effects.size, id => id).filter(id => {
    catalog.meaning_of_function(id) is :helper(:consume | :accept, _)
  })

  var found = Lookahead {}
  for id in graph.reachable(consuming, each => catalog.callees(each)) {
    owner = catalog.function(id).owner
    syntax.walk(catalog.function(id).body, part => {
      :statement(Statement { action: :set_shared(target, value), .. }) = part else return
      if catalog.named_role(target) is not some(:peek) { return }
      found.fillers.add(id)
      found.variables.push_unique(Variable { name: target, owner, is_stream: false })
      for name in streams_in(catalog, value, id, []) {
        found.variables.push_unique(Variable { name, owner, is_stream: true })
      }
    })
  }

  found
}

pub fn Lookahead.is_empty(self) -> Bool { @variables.is_empty() }
pub fn Lookahead.has_stream(self) -> Bool { @variables.any(variable => variable.is_stream) }

// Returns what a value is drawn from: the `s` in `next(s)`, `s.pop()`, `s[at]` or `s()`. In
// `kinds[next(s)]` it's just the inner one. `pending` has the names that are being followed.
fn streams_in(catalog: Catalog, value: Expression, within: Int, pending: [Text]) -> List<Text> {
  var operands = List<Expression>(), source: read Expression? = none
  match value.form {
    :variable(local) => {
      if pending.has(local) { return [local] }
      return catalog.function(within)
        .values_of(local)
        .flat_map(given => streams_in(catalog, given, within, pending + [local]))
    }
    :call(callee, arguments) => {
      operands = [callee] + arguments.map(argument => argument.value)
      source = arguments.first()?.value else callee
      if callee.form is :attribute(object, _) and object.source != "self" {
        if not catalog.is_foreign(object, within) { source = object }
      } else if catalog.meaning(callee, within, is_called: true) is :function(id) {
        if pending.has(callee.source) { return [] }
        inner = catalog.function(id)
          .results()
          .flat_map(result => streams_in(catalog, result, id, pending + [callee.source]))
        if not inner.is_empty() { return inner }
      }
    }
    :item(whole, index) => (operands, source) = ([whole, index], whole)
    :attribute(inner, _) | :after(_, inner) => operands = [inner]
    :conditional(_, yes, no) => operands = [yes, no]
    :any_of(parts) | :all_of(parts) => operands = parts
    else => {}
  }

  inner = operands.flat_map(operand => streams_in(catalog, operand, within, pending))
  if inner.is_empty() and source is some(stream) { names_of(stream) } else { inner }
}

// A new `self.lexer` brings a new `self.lexer.tokens`.
fn names_of(stream: Expression) -> List<Text> {
  match stream.form {
    :variable(_) => [stream.source]
    :attribute(object, _) => [stream.source] + names_of(object)
    else => []
  }
}

// Returns what a statement in the function `within` does to the input, if it's an assignment.
pub fn Lookahead.event_of(self, catalog: Catalog, statement: Statement, within: Int) -> Event? {
  (:set_shared(target, value) | :set_local(target, value)) = statement.action else return none
  function = catalog.function(within)
  variable = try @variables.first_where(each => {
    if statement.action is :set_local(_, _) {
      return each.is_stream and each.name == target and each.owner == function.name
    }

    part = syntax.last_part(target)
    if syntax.last_part(each.name) != part { return false }
    if target == "self{part}" { return each.owner == function.owner }
    each.name == target or is_parser(catalog, target.trim_suffix(part), within)
  })

  if variable.is_stream {
    is_derived = value.mentions(target)
    return if is_derived { none } else { :fresh_stream }
  }

  if @fillers.has(catalog.original_of(within)) { return :hold }
  if value.source == "None" { :clear } else if value.source == "''" { none } else { :hold }
}

// Whether the function consumes with this object, which a node with like-named fields never does.
fn is_parser(catalog: Catalog, object: Str, within: Int) -> Bool {
  catalog.function(within).has_part(part => {
    :expression(Expression { form: :call(callee, arguments), .. }) = part else return false
    receiver = if callee.form is :attribute(it, _) {
      it.source
    } else {
      arguments.first()?.value.source else ""
    }

    receiver == object and catalog.meaning(callee, within, is_called: true) is :helper(_, _)
  })
}

// Returns the stages after a function that isn't traced. `callers` has those that it's called from.
pub fn Lookahead.after_call(
  self,
  catalog: Catalog,
  id: Int,
  before: Stages,
  callers: [Int] = [],
) -> Stages {
  if @is_empty() or callers.has(id) { return before }
  if catalog.effects[id] is :consumes { return before.after(:consume) }
  if @fillers.has(catalog.original_of(id)) { return before.after(:hold) }
  var stages = before
  for statement in without_managers(catalog.function(id).body) {
    is_sure = statement.action is :evaluate(_) | :set_local(_, _) | :set_shared(_, _)
    syntax.walk([statement], part => {
      later = match part {
        :statement(inner) => stages.after(@event_of(catalog, inner, id) else return)
        :expression(Expression { form: :call(callee, _), .. }) => {
          :function(called) = catalog.meaning(callee, id, is_called: true) else return
          if catalog.effects[called] is not :peeks { return }
          @after_call(catalog, called, stages, callers + [id])
        }
        :expression(_) => return
      }

      stages = if is_sure { later } else { stages.union(later) }
    })
  }

  stages
}

// What's directly inside a `with` is as sure to run as the `with` is.
fn without_managers(body: [Statement]) -> List<Statement> {
  body.flat_map(statement => {
    :managed(managed) = statement.action else return [copy statement]
    managed.entry + without_managers(managed.body)
  })
}
