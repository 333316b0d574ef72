part of signatures

// How a helper holds its arguments against a token, itself or in the functions that it hands them
// to.

type Comparison {
  field: Field,
  is_of_kind: Bool = false,  // The field may count as the whole token even so.

  // How many times the parameter is taken apart first, as it is once by `in` or by `for`. It's none
  // if what's done with it isn't known.
  depth: Int?,
}

// A function's local, and how many times a parameter was taken apart to give it.
type Receiver { function: Int, name: Text, depth: Int }

// Returns the field of a token that a helper compares its parameter with. It's none for a
// parameter that has some other use, such as a message.
pub fn compared_field(catalog: Catalog, helper: Int, parameter: Str) -> Field? {
  found = comparisons(catalog, helper, parameter, []).map(each => each.field)
  first = try found.first()
  if found.all(field => field == first) {
    first
  } else if found.has(:text) {
    :either
  } else {
    :whole
  }
}

// Returns the names that a string stands for as the argument at `at`. If the helper looks for the
// token in it, those are its characters, unless it's a kind's name.
pub fn names_in_string(
  catalog: Catalog,
  helper: Int,
  arguments: [Argument],
  at: Int,
  word: Str,
) -> Value {
  whole: Value = :literal(:string(word))
  receiver = receiver_at(catalog, helper, arguments, at) else return whole
  found = comparisons(catalog, helper, receiver.name, [])
  depths = found.filter_map(each => each.depth).map(depth => depth + receiver.depth)
  is_kind = values.is_kind_name(word) and found.any(each => each.is_of_kind)
  if word.is_empty() or is_kind or not depths.any(depth => depth > 0) { return whole }
  characters = values.characters_of(word)
  if depths.has(0) { values.joined(:collection([whole]), characters) } else { characters }
}

// `pending` has the locals that are being followed.
fn comparisons(
  catalog: Catalog,
  within: Int,
  name: Str,
  pending: [(Int, Text)],
) -> List<Comparison> {
  var found = List<Comparison>(), handed = List<List<Receiver>>()
  syntax.walk(catalog.function(within).body, part => match part {
    :expression(used) => match used.form {
      :equal(left, right) | :member(left, right) => {
        depth = Int(used.form is :member(_, _))
        if right.source == name { found += compared_with(catalog, within, left, depth) }
        if left.source == name { found += compared_with(catalog, within, right, 0) }
      }
      :call(callee, _) if catalog.meaning(callee, within, is_called: true) is :helper(_, _) => {
        handed += calls_given(name, used).map(call => receivers(catalog, within, name, call))
      }
      :call(_, _) => {
        checks = receivers(catalog, within, name, used).filter(each => is_check(catalog, each))
        if not checks.is_empty() { handed.push(checks) }
      }
      else => {}
    }
    :statement(statement) => match statement.action {
      :decide(arms, _) => for call in arms.flat_map(arm => calls_given(name, arm.test)) {
        handed.push(receivers(catalog, within, name, call))
      }
      :for_loop(each) if each.items.source == name => {
        handed.push([
          Receiver { function: within, name: each.variable.trim_chars(brackets), depth: 1 },
        ])
      }
      else => {}
    }
  })

  followed = pending + [(within, copy name)]
  for locals in handed {
    earlier = found.size
    for local in locals {
      if followed.has((local.function, local.name)) { continue }
      for each in comparisons(catalog, local.function, local.name, followed) {
        field: Field = if each.field is :kind { :whole } else { each.field }
        found.push(Comparison {
          ..each,
          field,
          depth: each.depth.map(depth => depth + local.depth),
        })
      }
    }

    if found.size == earlier { found.push(Comparison { field: :whole, depth: none }) }
  }

  if treats_strings_apart(catalog.function(within), name) {
    for edit each in found { each.depth = none }
  }

  found
}

// There may be several fields, as in `wanted in (token.kind, token.text)`.
fn compared_with(catalog: Catalog, within: Int, value: Expression, depth: Int) -> List<Comparison> {
  if value.form is :literal(_) { return [] }
  parts: List<Expression> = if value.form is :collection(items) { items } else { [value] }
  parts.map(part => Comparison {
    field: field_of(catalog, within, part),
    is_of_kind: fields.may_be_kind(catalog, within, part),
    depth: if syntax.is_in_capitals(part.source) { none } else { depth },
  })
}

// Whether a function asks what type a parameter has, or makes more of it than a collection of its
// items, as in `kinds = kinds.split()`.
fn treats_strings_apart(function: Function, name: Str) -> Bool {
  if not function.parameters.any(each => each.name == name) { return false }
  conversions = ["set", "frozenset", "tuple", "list"].map(callee => "{callee}({name})")
  function.values_of(name).any(value => not conversions.has(value.source))
    or function.has_part(part => {
      part is :expression(Expression { form: :call(callee, [first, ..]), .. })
        and callee.source is "isinstance" | "type"
        and first.value.source == name
    })
}

// Whether a function raises for some tokens, going by a parameter, as `require(kind)` does.
fn is_check(catalog: Catalog, receiver: Receiver) -> Bool {
  id = receiver.function
  not catalog.never_returns(id)
    and checks_in(catalog, id, :raising_calls)
      .any(test => test.mentions(receiver.name) and is_about_tokens(catalog, id, test))
}

// Returns the parameters in the file that a call gives a local to.
fn receivers(catalog: Catalog, within: Int, name: Str, call: Expression) -> List<Receiver> {
  (callee, arguments) = call.as_call()
  (:helper(_, some(id)) | :function(id)) =
    catalog.meaning(callee, within, is_called: true) else return []
  places = List.filled_by(arguments.size, at => at).filter(at => arguments[at].value.source == name)
  places.filter_map(at => receiver_at(catalog, id, arguments, at))
}

fn receiver_at(catalog: Catalog, id: Int, arguments: [Argument], at: Int) -> Receiver? {
  function = catalog.function(id)
  parameter = function.parameters[try function.slots(arguments)[at]]
  depth = Int(arguments[at].is_spread) - Int(parameter.is_variadic)
  Receiver { function: id, name: parameter.name, depth }
}
