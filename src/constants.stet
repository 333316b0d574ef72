// The values of names that are defined outside any function.
import ./syntax { Binding, Expression, Module }
import ./values { Value }

// Returns the value of an expression that names no local variable or function.
pub fn value_of(module: Module, expression: Expression) -> Value {
  evaluate(module, expression, [])
}

// `pending` has the constants whose values are being worked out.
fn evaluate(module: Module, expression: Expression, pending: [Text]) -> Value {
  match expression.form {
    :literal(literal) => :literal(literal)
    :variable(name) => look_up(module, name, expression.binding, pending)
    :attribute(object, name) => {
      dotted = object.dotted_name() else return :unknown
      is_class = syntax.bare_name(dotted).get(0) is some('A'..='Z')
      if not is_class and dotted is not "self" | "cls" and not module.imports.has(dotted) {
        return :unknown
      }

      value = look_up(module, name, expression.binding, pending)
      is_member = is_class and expression.binding is not :changing
      if value is :unknown and is_member { :symbol("{dotted}.{name}") } else { value }
    }
    :collection(items) => values.collection_of(items.map(item => evaluate(module, item, pending)))
    :distinct(inner) => evaluate(module, inner, pending).distinct()
    :after(_, value) => evaluate(module, value, pending)
    :joined(left, right) => {
      values.joined(evaluate(module, left, pending), evaluate(module, right, pending))
    }
    :call(callee, [argument]) => converted(callee.source, evaluate(module, argument.value, pending))
    else => :unknown
  }
}

fn look_up(module: Module, name: Str, binding: Binding, pending: [Text]) -> Value {
  match binding {
    :changing | :hiding => return :unknown
    :member(symbol) => return :symbol(symbol)
    :constant(key) => {
      if pending.has(key) { return :unknown }
      value = evaluate(module, module.constants[key], pending + [key])
      if value is :literal(:string(_)) | :symbol(_) | :collection(_) { return value }
      if value is :literal(:null) and syntax.is_in_capitals(name) { return value }
    }
    :unwritten => {}
  }

  if syntax.is_in_capitals(name) { :symbol(name) } else { :unknown }
}

// Returns the value of a call such as `frozenset("aeiou")`.
pub fn converted(callee: Str, argument: Value) -> Value {
  if callee is not "set" | "frozenset" | "tuple" | "list" { return :unknown }
  listed = match argument {
    :collection(_) => argument
    :literal(:string(word)) => values.characters_of(word)
    else => return :unknown
  }

  if callee is "set" | "frozenset" { listed.distinct() } else { listed }
}
