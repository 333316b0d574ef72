// Decides which functions are rules, and which are helpers to be traced wherever they're called.
import graph
import ./catalog { Catalog }
import ./signatures { Signatures }
import ./syntax { Argument, Expression, Function }

pub type Treatment =
  | ignored
  | inlined
  | summarized  // It may raise, and one note stands for all its reasons.
  | rule

pub data Plan {
  treatments: List<Treatment>,

  // For each function, the parameters that say which token or which rule it's to read.
  token_parameters: List<Set<Text>>,

  signatures: Signatures,
}

pub fn Plan.new(catalog: Catalog) -> Plan {
  helpers = Signatures(catalog)
  token_parameters = find_token_parameters(catalog, helpers)
  var treatments = List.filled_by(catalog.effects.size, id => first_treatment(catalog, id))

  // One like `expect(kind)` is a helper if all that it consumes with are helpers too.
  var has_changed = true
  while has_changed {
    has_changed = false
    for id, parameters in token_parameters {
      if treatments[id] is not :rule or parameters.is_empty() { continue }
      calls_rule =
        catalog.uses[id].any(use => use is :function(callee) and treatments[callee] is :rule)
      if not calls_rule and not has_loop(catalog.function(id), counts_for: false) {
        treatments[id] = :inlined
        has_changed = true
      }
    }
  }

  Plan { treatments, token_parameters, signatures: helpers }
}

// Whether a function names a helper, itself or in those that are written out in it.
pub fn Plan.may_use_helper(self, catalog: Catalog, id: Int) -> Bool {
  reached = graph.reachable([id], each => {
    catalog.callees(each).filter(callee => @treatments[callee] is :inlined)
  })

  reached.any(each => catalog.uses[each].any(use => use is :helper(_, _)))
}

fn first_treatment(catalog: Catalog, id: Int) -> Treatment {
  if id == catalog.top_level { return :rule }
  function = catalog.function(id)
  match catalog.effects[id] {
    :plain => :ignored
    :rejects => {
      ends_in_raise = function.body.last()?.action is some(:reject)
      if ends_in_raise or not has_loop(function, counts_for: true) { :inlined } else { :summarized }
    }
    :peeks => :inlined
    :consumes => {
      is_helper = catalog.named_role(function.name) is not none or catalog.is_copy(id)
      if is_helper or function.name.starts_with("lambda_") { :inlined } else { :rule }
    }
  }
}

fn has_loop(function: Function, counts_for: Bool) -> Bool {
  function.has_part(part => {
    :statement(statement) = part else return false
    statement.action is :while_loop(_, _, _) or counts_for and statement.action is :for_loop(_)
  })
}

fn find_token_parameters(catalog: Catalog, helpers: Signatures) -> List<Set<Text>> {
  var found = List.filled(catalog.effects.size, Set<Text>())
  loop {
    var has_changed = false
    for id, function in catalog.module.functions {
      if catalog.effects[id] is :plain | :rejects or function.parameters.is_empty() { continue }
      used = variables_naming_tokens(catalog, helpers, id, found)
      for parameter in function.parameters {
        if used.has(parameter.name) and found[id].add(parameter.name) { has_changed = true }
      }
    }

    if not has_changed { return found }
  }
}

// A variable that's only compared with a literal, as in `side == "left"`, is a setting.
fn variables_naming_tokens(
  catalog: Catalog,
  helpers: Signatures,
  id: Int,
  known: [Set<Text>],
) -> Set<Text> {
  var names = Set<Text>()
  syntax.walk(catalog.function(id).body, part => match part {
    :statement(statement) => if statement.action is :for_loop(each) {
      names.extend(variables_in(each.items))
    }
    :expression(used) => match used.form {
      :equal(left, right) | :member(left, right) => {
        if not is_fixed(left) { names.extend(variables_in(right)) }
        if not is_fixed(right) and used.form is :equal(_, _) { names.extend(variables_in(left)) }
      }
      :call(callee, arguments) => {
        names.extend(variables_in(callee))
        for at, argument in arguments {
          if names_token(catalog, helpers, id, callee, arguments, at, known) {
            names.extend(variables_in(argument.value))
          }
        }
      }
      else => {}
    }
  })

  names
}

fn names_token(
  catalog: Catalog,
  helpers: Signatures,
  caller: Int,
  callee: Expression,
  arguments: [Argument],
  at: Int,
  known: [Set<Text>],
) -> Bool {
  meaning = catalog.meaning(callee, caller, is_called: true)
  if at == 0
      and meaning is :helper(_, _)
      and callee.form is :variable(_)
      and catalog.is_given_stream {
    return false
  }

  (:helper(_, some(id)) | :function(id)) = meaning else return meaning is :helper(_, none)
  slot = catalog.function(id).slots(arguments)[at] else return false
  if meaning is :helper(role, _) { return helpers.get(role, id).names_token(slot) }
  known[id].has(catalog.function(id).parameters[slot].name)
}

fn is_fixed(expression: Expression) -> Bool {
  expression.form is :literal(_) or syntax.is_in_capitals(syntax.bare_name(expression.source))
}

fn variables_in(expression: Expression) -> List<Text> {
  match expression.form {
    :variable(name) => [name]
    :collection(items) => items.flat_map(variables_in)
    :joined(left, right) => variables_in(left) + variables_in(right)
    :distinct(inner) => variables_in(inner)
    else => []
  }
}
