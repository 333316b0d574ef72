part of signatures

// What a helper does with each argument, itself or in the functions that it hands them to.

// What a parameter is used for. The defaults are for an argument whose parameter isn't known.
type Usage {
  field: Field? = Field.whole,  // What it's compared with. It's none for a message or the like.
  first_number: Int = 0,

  // If it has no field, it may still matter in one of these ways.
  is_tested: Bool = false,
  is_count: Bool = false,

  // How many times an argument is taken apart for each comparison, and whether any is with a kind.
  depths: List<Int> = [],
  is_of_kind: Bool = false,
}

fn usage_of(catalog: Catalog, helper: Int, parameter: syntax.Parameter) -> Usage {
  name = parameter.name
  found = comparisons(catalog, helper, name, [])
  field = common_field(found)
  may_matter = field is none and not is_stream(catalog, helper, name)
  Usage {
    field,
    first_number: first_number(parameter),
    is_tested: may_matter and is_tested(catalog, helper, name),
    is_count: may_matter and is_count(catalog.function(helper), name),
    depths: found.filter_map(each => each.depth).map(depth => depth - Int(parameter.is_variadic)),
    is_of_kind: found.any(each => each.is_of_kind),
  }
}

// Returns the number with which a peek gives the next token. That's the parameter's default, as in
// `peek(n=1)`, or else 1 if it subtracts 1.
fn first_number(parameter: syntax.Parameter) -> Int {
  if parameter.fallback?.form is some(:literal(:number(first))) { return first }
  Int(parameter.is_lowered_by_one)
}

// Whether a parameter is the parser or its tokens, as `p` is in `p.peek()`.
fn is_stream(catalog: Catalog, helper: Int, parameter: Str) -> Bool {
  function = catalog.function(helper)
  catalog.is_given_stream and function.parameters[0].name == parameter
    or function.has_part(part => {
      part is :expression(used)
        and used.source.starts_with("{parameter}.")
        and touches_tokens(catalog, helper, used)
    })
}

// Whether a helper asks about a token in terms of a parameter, as in `if fits(peek())`.
fn is_tested(catalog: Catalog, helper: Int, parameter: Str) -> Bool {
  function = catalog.function(helper)
  tests_in(function).any(test => {
    test.mentions(parameter) and is_about_tokens(catalog, helper, test)
      or test.has_part(used => function.values_of(used.source).any(it => it.mentions(parameter)))
  })
}

// Whether a parameter says how far a helper goes, as in `self.pos += count`.
fn is_count(helper: Function, parameter: Str) -> Bool {
  helper.has_part(part => {
    :statement(statement) = part else return false
    match statement.action {
      :set_shared(target, value) => value.mentions(target) and value.mentions(parameter)
      :for_loop(each) => each.items.mentions(parameter)
      else => false
    }
  })
}

type Comparison {
  field: Field,
  is_of_kind: Bool = false,  // The field may count as the whole token even so.

  // How many times the parameter is taken apart first, as it is once by `in` or by `for`. It's none
  // if what's done with it isn't known.
  depth: Int?,
}

// A function's local, and how many times a parameter was taken apart to give it.
type Receiver { function: Int, name: Text, depth: Int }

// Returns the field of a token that a helper compares its parameter with. It's none for a
// parameter that has some other use, such as a message.
fn compared_field(catalog: Catalog, helper: Int, parameter: Str) -> Field? {
  common_field(comparisons(catalog, helper, parameter, []))
}

fn common_field(made: [Comparison]) -> Field? {
  found = made.map(each => each.field)
  first = try found.first()
  if found.all(field => field == first) {
    first
  } else if found.has(:text) {
    :kind_or_text
  } else {
    :whole
  }
}

// `pending` has the locals that are being followed.
fn comparisons(
  catalog: Catalog,
  within: Int,
  name: Str,
  pending: [(Int, Text)],
) -> List<Comparison> {
  var found = List<Comparison>(), handed = List<List<Receiver>>()
  syntax.walk(catalog.function(within).body, part => match part {
    :expression(used) => match used.form {
      :equal(left, right) | :member(left, right) => {
        depth = Int(used.form is :member(_, _))
        if right.source == name { found += compared_with(catalog, within, left, depth) }
        if left.source == name { found += compared_with(catalog, within, right, 0) }
      }
      :call(callee, _) if catalog.meaning(callee, within, is_called: true) is :helper(_, _) => {
        handed += calls_given(name, used).map(call => receivers(catalog, within, name, call))
      }
      :call(_, _) => {
        checks = receivers(catalog, within, name, used).filter(each => is_check(catalog, each))
        if not checks.is_empty() { handed.push(checks) }
      }
      else => {}
    }
    :statement(statement) => match statement.action {
      :decide(arms, _) => for call in arms.flat_map(arm => calls_given(name, arm.test)) {
        handed.push(receivers(catalog, within, name, call))
      }
      :for_loop(each) if each.items.source == name => {
        handed.push([
          Receiver { function: within, name: each.variable.trim_chars(brackets), depth: 1 },
        ])
      }
      else => {}
    }
  })

  followed = pending + [(within, copy name)]
  for locals in handed {
    earlier = found.size
    for local in locals {
      if followed.has((local.function, local.name)) { continue }
      for each in comparisons(catalog, local.function, local.name, followed) {
        field: Field = if each.field is :kind { :whole } else { each.field }
        found.push(Comparison {
          ..each,
          field,
          depth: each.depth.map(depth => depth + local.depth),
        })
      }
    }

    if found.size == earlier { found.push(Comparison { field: :whole, depth: none }) }
  }

  if treats_strings_apart(catalog.function(within), name) {
    for edit each in found { each.depth = none }
  }

  found
}

// There may be several fields, as in `wanted in (token.kind, token.text)`.
fn compared_with(catalog: Catalog, within: Int, value: Expression, depth: Int) -> List<Comparison> {
  if value.form is :literal(_) { return [] }
  parts: List<Expression> = if value.form is :collection(items) { items } else { [value] }
  parts.map(part => Comparison {
    field: field_of(catalog, within, part),
    is_of_kind: fields.may_be_kind(catalog, within, part),
    depth: if syntax.is_in_capitals(part.source) { none } else { depth },
  })
}

// Whether a function asks what type a parameter has, or makes more of it than a collection of its
// items, as in `kinds = kinds.split()`.
fn treats_strings_apart(function: Function, name: Str) -> Bool {
  if not function.parameters.any(each => each.name == name) { return false }
  conversions = ["set", "frozenset", "tuple", "list"].map(callee => "{callee}({name})")
  function.values_of(name).any(value => not conversions.has(value.source))
    or function.has_part(part => {
      part is :expression(Expression { form: :call(callee, [first, ..]), .. })
        and callee.source is "isinstance" | "type"
        and first.value.source == name
    })
}

// Whether a function raises for some tokens, going by a parameter, as `require(kind)` does.
fn is_check(catalog: Catalog, receiver: Receiver) -> Bool {
  id = receiver.function
  not catalog.never_returns(id)
    and checks_in(catalog, id, :raising_calls)
      .any(test => test.mentions(receiver.name) and is_about_tokens(catalog, id, test))
}

// Returns the parameters in the file that a call gives a local to.
fn receivers(catalog: Catalog, within: Int, name: Str, call: Expression) -> List<Receiver> {
  (callee, arguments) = call.as_call()
  (:helper(_, some(id)) | :function(id)) =
    catalog.meaning(callee, within, is_called: true) else return []
  places = List.filled_by(arguments.size, at => at).filter(at => arguments[at].value.source == name)
  places.filter_map(at => receiver_at(catalog, id, arguments, at))
}

fn receiver_at(catalog: Catalog, id: Int, arguments: [Argument], at: Int) -> Receiver? {
  function = catalog.function(id)
  parameter = function.parameters[try function.slots(arguments)[at]]
  depth = Int(arguments[at].is_spread) - Int(parameter.is_variadic)
  Receiver { function: id, name: parameter.name, depth }
}

// Returns the calls in a test that have this local as an argument.
fn calls_given(name: Str, test: Expression) -> List<Expression> {
  single_tests(test).filter(part => part.as_call().1.any(argument => argument.value.source == name))
}

const brackets = ascii_set("()")  // A loop's variable is kept in these.
