part of signatures

// Whether a helper that consumes answers a wrong token with False or None, and doesn't raise.
fn is_lenient(catalog: Catalog, helper: Int) -> Bool {
  function = catalog.function(helper)

  returns_answer = function.has_part(part => {
    part is :statement(Statement { action: :give(value), .. })
      and value.form is :literal(:boolean(_) | :null)
  })

  falls_through = function.body.last()?.action is some(:decide([arm], [])) and returns(arm.body)
  if not returns_answer and not falls_through { return false }

  // An error that's more than one call away may be the lexer's, so it only counts if a wrong token
  // leads to it.
  not catalog.may_raise(function.body, helper, :unknown_calls)
    and not catalog.callees(helper).any(id => catalog.has_raise(id) and not catalog.is_copy(id))
    and not checkers(catalog, helper, id => if_wrong(catalog, id))
      .any(id => catalog.may_raise(if_wrong(catalog, id), id, :unknown_calls))
}

// Returns a helper, and the functions that it runs as checks, however many calls away. Those are
// called for their own sake or are told what's wanted, where a lexer is asked for a token. Only
// `code_of` each function is looked in.
fn checkers(catalog: Catalog, helper: Int, code_of: fn(Int) -> List<Statement>) -> Set<Int> {
  graph.reachable([helper], id => checkers_in(catalog, id, code_of(id)))
}

fn checkers_in(catalog: Catalog, within: Int, code: [Statement]) -> List<Int> {
  wanted = wanted_names(catalog, within)
  var found = List<Int>()
  syntax.walk(code, part => {
    calls: List<Expression> = match part {
      :statement(Statement { action: :evaluate(value) | :give(value), .. }) => single_tests(value)
      :expression(used) if used.form is :call(_, _) =>
        wanted.flat_map(name => calls_given(name, used))
      else => []
    }

    for call in calls {
      :call(callee, _) = call.form else continue
      found += catalog.rivals(callee, within, is_called: true)
      if catalog.meaning(callee, within, is_called: true) is :helper(_, some(id)) | :function(id) {
        found.push(id)
      }
    }
  })

  found
}

fn wanted_names(catalog: Catalog, id: Int) -> List<Text> {
  names = catalog.function(id).parameters.map(parameter => parameter.name)
  names.filter(name => compared_field(catalog, id, name) is not none)
}

// Returns the code that a function may run if the token is wrong, from where it first asks that.
fn if_wrong(catalog: Catalog, id: Int) -> List<Statement> {
  function = catalog.function(id)
  var names = wanted_names(catalog, id)
  if names.is_empty() { return function.body }
  var start: Int? = none
  for at, statement in function.body {
    syntax.walk([statement], part => match part {
      :statement(Statement { action: :set_local(name, value), .. }) => {
        if names.any(wanted => value.mentions(wanted)) { names.push(name) }
      }
      :statement(Statement { action: :for_loop(each), .. }) => {
        if names.has(each.items.source) { names.push(each.variable.trim_chars(brackets)) }
      }
      :statement(_) => {}
      :expression(used) => if start is none and names.has(used.source) { start = at }
    })
  }

  without_right_way(function.body[(start else 0)..], names)
}

// Leaves out what only a right token leads to, and what's tried with a handler to catch its error.
fn without_right_way(body: [Statement], wanted: [Text]) -> List<Statement> {
  var kept = List<Statement>()
  for statement in body {
    match statement.action {
      :decide(arms, otherwise) => {
        last = arms.find_where(arm => answer_if_wrong(arm.test, wanted) == true)
        for arm in arms[..(last.map(at => at + 1) else arms.size)] {
          kept += calls_in_test(arm.test, wanted)
          if answer_if_wrong(arm.test, wanted) != false {
            kept += without_right_way(arm.body, wanted)
          }
        }

        if last is none { kept += without_right_way(otherwise, wanted) }
        if last is some(at) and returns(arms[at].body) { break }
      }
      :for_loop(each) => kept += without_right_way(each.body + each.otherwise, wanted)
      :attempt(_, handlers, cleanup) if not handlers.is_empty() => {
        kept += handlers.flat_map(handler => handler.body) + cleanup
        if handlers.all(handler => returns(handler.body)) { break }
      }
      else => kept.push(statement)
    }
  }

  kept
}

fn returns(block: [Statement]) -> Bool { block.last()?.action is some(:give(_)) }

fn calls_in_test(test: Expression, wanted: [Text]) -> List<Statement> {
  calls = wanted.flat_map(name => calls_given(name, test))
  calls.map(call => Statement { line: call.line, action: :evaluate(call) })
}

// Returns what a test of the token comes to if that's wrong, or none if it's some other test.
fn answer_if_wrong(test: Expression, wanted: [Text]) -> Bool? {
  match test.form {
    :negation(inner) => not try answer_if_wrong(inner, wanted)
    :all_of(parts) | :any_of(parts) =>
      parts.filter_map(part => answer_if_wrong(part, wanted)).last()
    :equal(_, Expression { form: :literal(_), .. }) => none
    else => if wanted.any(name => test.mentions(name)) { false } else { none }
  }
}
