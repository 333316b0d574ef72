// Reads a helper's own code, to learn what its arguments and its result mean.
part arguments, leniency

import graph
import ./catalog { Calls, Catalog }
import ./constants
import ./fields { field_of }
import ./syntax { Argument, Expression, Function, Statement }
import ./values { Field, Value }

// Returns the attributes that a helper compares with something, as in `token.type == kind`.
pub fn compared_attributes(helper: Function) -> List<Text> {
  var names = List<Text>()
  syntax.walk(helper.body, part => {
    :expression(used) = part else return
    (:equal(left, _) | :member(left, _)) = used.form else return
    if left.form is :attribute(_, name) { names.push(name) }
  })

  names
}

// Returns the calls in a test that have this local as an argument.
fn calls_given(name: Str, test: Expression) -> List<Expression> {
  single_tests(test).filter(part => part.as_call().1.any(argument => argument.value.source == name))
}

const brackets = ascii_set("()")  // A loop's variable is kept in these.

// Whether a helper that consumes returns the token after the one that it read.
pub fn gives_next_token(catalog: Catalog, helper: Int) -> Bool {
  some(:give(value)) = catalog.function(helper).body.last()?.action else return false
  is_next_token(catalog, helper, value)
}

// Whether this is a peek at the next token, or at its text.
fn is_next_token(catalog: Catalog, helper: Int, value: Expression) -> Bool {
  if value.form is :variable(local) and catalog.is_local(local, helper) { return false }
  if value.form is :attribute(token, _) | :item(token, _)
      and field_of(catalog, helper, value) is :text
      and is_next_token(catalog, helper, token) {
    return true
  }

  (callee, arguments) = value.as_call()
  if catalog.named_role(callee.source) is not some(:peek) { return false }
  arguments.is_empty()
    or arguments is [Argument { value: Expression { form: :literal(:number(number)), .. }, .. }]
      and catalog.meaning(callee, helper, is_called: true) is :helper(_, some(peek))
      and distance_of(catalog.function(peek), arguments, 0, number) == 0
}

// Returns how far ahead a peek looks if its argument at `at` is this number. It counts from the
// parameter's default, as in `peek(n=1)`, or else from 1 if it subtracts 1.
pub fn distance_of(peek: Function, arguments: [Argument], at: Int, number: Int) -> Int? {
  parameter = peek.parameters[peek.slots(arguments)[at] else return number]
  if parameter.fallback?.form is some(:literal(:number(first))) { return number.checked_sub(first) }
  number.checked_sub(Int(parameter.is_lowered_by_one))
}

// Whether a parameter is the parser or its tokens, as `p` is in `p.peek()`.
pub fn is_stream(catalog: Catalog, helper: Int, parameter: Str) -> Bool {
  function = catalog.function(helper)
  catalog.is_given_stream and function.parameters[0].name == parameter
    or function.has_part(part => {
      part is :expression(used)
        and used.source.starts_with("{parameter}.")
        and touches_tokens(catalog, helper, used)
    })
}

// Whether a helper asks about a token in terms of a parameter, as in `if fits(peek())`.
pub fn is_tested(catalog: Catalog, helper: Int, parameter: Str) -> Bool {
  function = catalog.function(helper)
  tests_in(function).any(test => {
    test.mentions(parameter) and is_about_tokens(catalog, helper, test)
      or test.has_part(used => function.values_of(used.source).any(it => it.mentions(parameter)))
  })
}

// Whether a parameter says how far a helper goes, as in `self.pos += count`.
pub fn is_count(helper: Function, parameter: Str) -> Bool {
  helper.has_part(part => {
    :statement(statement) = part else return false
    match statement.action {
      :set_shared(target, value) => value.mentions(target) and value.mentions(parameter)
      :for_loop(each) => each.items.mentions(parameter)
      else => false
    }
  })
}

// Returns the conditions in a helper that have nothing to do with its tokens, such as
// `self.is_strict`. The helper isn't traced, so they'd otherwise go unmentioned. A lexer in
// another class is left out.
pub fn side_conditions(catalog: Catalog, helper: Int) -> List<Expression> {
  own = tests_in(catalog.function(helper)) + catalog.lookups_in(helper).map(each => each.test)

  // A function that always raises only chooses its words.
  further = checkers(catalog, helper, id => catalog.function(id).body)
    .filter(id => catalog.meaning_of_function(id) is :function(_) and not catalog.never_returns(id))
  callees = Set.of(catalog.callees(helper))
    .union(further)
    .keys()
    .filter(id => catalog.function(id).owner == catalog.function(helper).owner)
  own.filter(test => not is_about_tokens(catalog, helper, test)) + callees.flat_map(callee => {
    checks =
      checks_in(catalog, callee, if further.has(callee) { :raising_calls } else { :no_calls })
    (checks + catalog.lookups_in(callee).map(each => each.test)).filter(
      test => not is_about_tokens(catalog, callee, test)
    )
  })
}

fn tests_in(function: Function) -> List<Expression> {
  var tests = List<Expression>()
  syntax.walk(function.body, part => match part {
    :statement(Statement { action: :decide(arms, _), .. }) => {
      tests += arms.flat_map(arm => single_tests(arm.test))
    }
    :statement(Statement { action: :while_loop(test, _, _), .. })
      | :expression(Expression { form: :conditional(test, _, _), .. }) =>
        tests += single_tests(test)
    else => {}
  })

  tests
}

// Returns the tests in a function that only decide whether it raises. A lexer's choices and the
// wording of an error are no part of the grammar.
fn checks_in(catalog: Catalog, id: Int, counted: Calls) -> List<Expression> {
  var tests = List<Expression>()
  syntax.walk(catalog.function(id).body, part => {
    :statement(Statement { action: :decide([arm], otherwise), .. }) = part else return
    if catalog.may_raise(arm.body, id, counted) or catalog.may_raise(otherwise, id, counted) {
      tests += single_tests(arm.test)
    }
  })

  tests
}

fn single_tests(test: Expression) -> List<Expression> {
  match test.form {
    :literal(_) => []
    :negation(inner) => single_tests(inner)
    :all_of(parts) | :any_of(parts) => parts.flat_map(single_tests)
    else => [test]
  }
}

fn is_about_tokens(catalog: Catalog, helper: Int, test: Expression) -> Bool {
  if test.form is :member(_, listed) and is_setting(catalog, helper, listed) { return false }
  if test.form is :equal(token, name) and is_setting(catalog, helper, name) {
    if token.has_part(used => is_helper(catalog, helper, used)) { return false }
  }

  test.has_part(used => {
    catalog.is_local(used.source, helper) and not holds_setting(catalog, helper, used.source, [])
      or touches_tokens(catalog, helper, used)
  })
}

fn is_helper(catalog: Catalog, within: Int, name: Expression) -> Bool {
  catalog.meaning(name, within, is_called: false) is :helper(_, _)
}

fn touches_tokens(catalog: Catalog, within: Int, name: Expression) -> Bool {
  catalog.cursor.has(name.source, catalog.function(within))
    or is_helper(catalog, within, name)
    or catalog.meaning(name, within, is_called: false) is :function(id)
      and catalog.effects[id] is :peeks | :consumes
}

// Whether a local is a copy of a setting, or a parameter that names no token, count or stream.
// `pending` has the locals that are being followed.
fn holds_setting(catalog: Catalog, helper: Int, local: Str, pending: [Text]) -> Bool {
  function = catalog.function(helper)
  if function.parameters.any(each => each.name == local) {
    return catalog.meaning_of_function(helper) is :helper(:consume | :accept, _)
      and not is_stream(catalog, helper, local)
      and compared_field(catalog, helper, local) is none
      and not is_count(function, local)
  }

  not pending.has(local) and function.values_of(local).flat_map(single_tests).any(name => {
    if catalog.is_local(name.source, helper) {
      return holds_setting(catalog, helper, name.source, pending + [local])
    }

    is_setting(catalog, helper, name)
  })
}

// Whether this is a name such as `self.inventory`, whose value isn't written in the file.
fn is_setting(catalog: Catalog, helper: Int, name: Expression) -> Bool {
  name.form is :variable(_) | :attribute(_, _)
    and not name.has_part(used => {
      catalog.is_local(used.source, helper) or touches_tokens(catalog, helper, used)
    })
    and constants.value_of(catalog.module, name) is :unknown
}
