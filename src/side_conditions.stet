part of signatures

// Which of a helper's tests are about tokens, and which about settings.

// Returns the conditions in a helper that have nothing to do with its tokens, such as
// `self.is_strict`. The helper isn't traced, so they'd otherwise go unmentioned. A lexer in
// another class is left out.
fn side_conditions(catalog: Catalog, helper: Int) -> List<Expression> {
  own = tests_in(catalog.function(helper)) + catalog.lookups_in(helper).map(each => each.test)

  // A function that always raises only chooses its words.
  further = checkers(catalog, helper, id => catalog.function(id).body)
    .filter(id => catalog.meaning_of_function(id) is :function(_) and not catalog.never_returns(id))
  callees = Set.of(catalog.callees(helper))
    .union(further)
    .keys()
    .filter(id => catalog.function(id).owner == catalog.function(helper).owner)
  own.filter(test => not is_about_tokens(catalog, helper, test)) + callees.flat_map(callee => {
    checks =
      checks_in(catalog, callee, if further.has(callee) { :raising_calls } else { :no_calls })
    (checks + catalog.lookups_in(callee).map(each => each.test)).filter(
      test => not is_about_tokens(catalog, callee, test)
    )
  })
}

fn tests_in(function: Function) -> List<Expression> {
  var tests = List<Expression>()
  syntax.walk(function.body, part => match part {
    :statement(Statement { action: :decide(arms, _), .. }) => {
      tests += arms.flat_map(arm => single_tests(arm.test))
    }
    :statement(Statement { action: :while_loop(test, _, _), .. })
      | :expression(Expression { form: :conditional(test, _, _), .. }) =>
        tests += single_tests(test)
    else => {}
  })

  tests
}

// Returns the tests in a function that only decide whether it raises. A lexer's choices and the
// wording of an error are no part of the grammar.
fn checks_in(catalog: Catalog, id: Int, counted: Calls) -> List<Expression> {
  var tests = List<Expression>()
  syntax.walk(catalog.function(id).body, part => {
    :statement(Statement { action: :decide([arm], otherwise), .. }) = part else return
    if catalog.may_raise(arm.body, id, counted) or catalog.may_raise(otherwise, id, counted) {
      tests += single_tests(arm.test)
    }
  })

  tests
}

fn single_tests(test: Expression) -> List<Expression> {
  match test.form {
    :literal(_) => []
    :negation(inner) => single_tests(inner)
    :all_of(parts) | :any_of(parts) => parts.flat_map(single_tests)
    else => [test]
  }
}

fn is_about_tokens(catalog: Catalog, helper: Int, test: Expression) -> Bool {
  if test.form is :member(_, listed) and is_setting(catalog, helper, listed) { return false }
  if test.form is :equal(token, name) and is_setting(catalog, helper, name) {
    if token.has_part(used => is_helper(catalog, helper, used)) { return false }
  }

  test.has_part(used => {
    catalog.is_local(used.source, helper) and not holds_setting(catalog, helper, used.source, [])
      or touches_tokens(catalog, helper, used)
  })
}

fn is_helper(catalog: Catalog, within: Int, name: Expression) -> Bool {
  catalog.meaning(name, within, is_called: false) is :helper(_, _)
}

fn touches_tokens(catalog: Catalog, within: Int, name: Expression) -> Bool {
  catalog.cursor.has(name.source, catalog.function(within))
    or is_helper(catalog, within, name)
    or catalog.meaning(name, within, is_called: false) is :function(id)
      and catalog.effects[id] is :peeks | :consumes
}

// Whether a local is a copy of a setting, or a parameter that names no token, count or stream.
// `pending` has the locals that are being followed.
fn holds_setting(catalog: Catalog, helper: Int, local: Str, pending: [Text]) -> Bool {
  function = catalog.function(helper)
  if function.parameters.any(each => each.name == local) {
    return catalog.meaning_of_function(helper) is :helper(:consume | :accept, _)
      and not is_stream(catalog, helper, local)
      and compared_field(catalog, helper, local) is none
      and not is_count(function, local)
  }

  not pending.has(local) and function.values_of(local).flat_map(single_tests).any(name => {
    if catalog.is_local(name.source, helper) {
      return holds_setting(catalog, helper, name.source, pending + [local])
    }

    is_setting(catalog, helper, name)
  })
}

// Whether this is a name such as `self.inventory`, whose value isn't written in the file.
fn is_setting(catalog: Catalog, helper: Int, name: Expression) -> Bool {
  name.form is :variable(_) | :attribute(_, _)
    and not name.has_part(used => {
      catalog.is_local(used.source, helper) or touches_tokens(catalog, helper, used)
    })
    and constants.value_of(catalog.module, name) is :unknown
}
