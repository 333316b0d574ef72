// Finds the conditions that matter only by way of another, as `strict` does in
//
//     if strict: self.limit = 1
//     advance()
//     if self.limit: raise SyntaxError
//
// It goes by names, and ignores the order of statements, so it finds more than really do.
import graph
import ./catalog { Catalog }
import ./conditions { Note }
import ./syntax { Expression, Part, Statement }

// Something that the answer to a condition may depend on.
type Source =
  | code(line: Int, source: Text)  // An expression, known in the same way as its note.
  | statement(Int)
  | local(function: Int, Text)
  | shared(Text)          // A global, an attribute with its dot, or what a function returns.
  | calls(Text)           // When the functions with this name are called, and with what.
  | objects               // The same for constructors.
  | exits(function: Int)  // Whether a function or a loop is left early.

// Returns those of `others` that may change the answer to one of `deciding`.
pub fn feeding(catalog: Catalog, deciding: [Note], others: [Note]) -> List<Note> {
  if deciding.is_empty() or others.is_empty() { return [] }
  var found = Graph { catalog }
  for id in 0..catalog.module.functions.size { found.add_function(id) }

  starts = deciding.map(note => Source.code(note.line, note.source))
  reached = graph.reachable(starts, each => found.needs.get(each)?.keys() else [])
  others.filter(note => reached.has(:code(note.line, note.source)))
}

type Graph {
  catalog: read Catalog,
  needs: Map<Source, Set<Source>> = Map(),
  function: Int = 0,
  statement_count: Int = 0,
}

fn Graph.link(edit self, dependent: Source, source: Source) {
  @needs.get_or_insert(dependent, Set()).add(source)
}

fn code_of(expression: Expression) -> Source { :code(expression.line, expression.source) }

fn Graph.variable(self, dotted: Str) -> Source {
  name = syntax.last_part(dotted)
  if @catalog.is_local(name, @function) { :local(@function, name) } else { :shared(name) }
}

fn Graph.callers(self) -> Source { :calls(@catalog.function(@function).name) }

fn Graph.add_function(edit self, id: Int) {
  @function = id
  function = @catalog.function(id)
  if @catalog.is_constructor(id) { @link(@callers(), :objects) }
  if function.sets is some(property) { @link(@callers(), :calls(property)) }
  for parameter in function.parameters { @link(:local(id, parameter.name), @callers()) }
  for lookup in @catalog.lookups_in(id) {
    @link(code_of(lookup.test), :code(lookup.line, lookup.source))
  }

  syntax.walk(function.body, part => match part {
    :statement(statement) => @add_statement(statement)
    :expression(expression) => @add_expression(expression)
  })
}

fn Graph.add_expression(edit self, expression: Expression) {
  syntax.walk_expression(expression, part => @link_to_code(expression, part))
  if expression.form is :variable(name) {
    // A data class's fields are its constructor's arguments.
    is_new_object = name == "self" and @catalog.is_constructor(@function)
    @link(code_of(expression), if is_new_object { :objects } else { @variable(name) })
  } else if expression.form is :attribute(_, name) {
    @link(code_of(expression), :shared(".{name}"))
  }
}

fn Graph.link_to_code(edit self, dependent: Expression, part: Part) {
  if part is :expression(used) { @link(code_of(dependent), code_of(used)) }
}

// Whatever is changed in a statement, however deep, depends on that statement's own expressions.
fn Graph.add_statement(edit self, statement: Statement) {
  own = Source.statement(@statement_count)
  @statement_count += 1
  @link(own, :exits(@function))
  for expression in own_expressions(statement) { @link(own, code_of(expression)) }

  syntax.walk([statement], part => {
    for changed in @changed_by(part) {
      @link(changed, own)
      if changed is not :local(_, _) { @link(changed, @callers()) }
    }

    if part is :statement(inner) and is_exit(inner) and not is_exit(statement) {
      @link(:exits(@function), own)
    }
  })

  // After `seen = self.seen`, to change either name's object is to change the other's.
  if statement.action is :set_local(target, value) | :set_shared(target, value)
      and value.form is :variable(_) | :attribute(_, _) {
    @link(@variable(value.source), @variable(target))
  }

  match statement.action {
    :set_shared(target, value) => @link(:code(value.line, "{target} = {value.source}"), own)
    :managed(managed) => syntax.walk(managed.body, part => @link_to_code(managed.manager, part))
    :attempt(body, handlers, _) => for handler in handlers {
      syntax.walk(body, part => @link_to_code(handler.test, part))
    }
    else => {}
  }
}

fn is_exit(statement: Statement) -> Bool {
  statement.action is :give(_) | :reject | :leave_loop | :next_turn
}

fn own_expressions(statement: Statement) -> List<Expression> {
  match statement.action {
    :evaluate(value) | :set_local(_, value) | :set_shared(_, value) | :give(value) => [value]
    :decide(arms, _) | :attempt(_, arms, _) => arms.map(arm => arm.test)
    :while_loop(test, _, _) => [test]
    :for_loop(each) => [each.items]
    :managed(managed) => [managed.manager]
    :reject | :leave_loop | :next_turn => []
  }
}

fn Graph.changed_by(self, part: Part) -> List<Source> {
  name = @catalog.function(@function).name
  match part {
    :statement(statement) => match statement.action {
      :set_local(target, _) => [@variable(target), :shared(target)]  // A closure may read it.
      :set_shared(target, _) => [@variable(target)]
      :for_loop(each) => [@variable(each.variable)]
      :give(_) | :reject => [:shared(name), :shared(".{name}")]
      else => []
    }
    :expression(used) => {
      :call(callee, arguments) = used.form else return []
      @changed_by_call(callee, arguments.map(argument => argument.value.source))
    }
  }
}

// A method may change its object, and a function in the file may change its arguments too.
fn Graph.changed_by_call(self, callee: Expression, arguments: [Str]) -> List<Source> {
  var changed: List<Source> = [:calls(syntax.bare_name(callee.source))]
  if @catalog.class_named(callee, @function) is not none { changed.push(:objects) }
  var objects = List<Str>()
  if callee.form is :attribute(object, _) { objects.push(object.source) }
  if @catalog.meaning(callee, @function, is_called: true) is :function(_) {
    objects.extend(arguments)
  }

  changed + objects.filter(object => object != "self").map(object => @variable(object))
}
