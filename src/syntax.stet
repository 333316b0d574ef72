// The parts of a Python file that matter to its grammar. syntax.py makes them with Python's ast.

pub data Module {
  functions: List<Function>,
  top_level: Function,  // The code outside any function. Its line is 0.

  // What's assigned once, at the top level or in a class, and never changed. A class's constant
  // is known as `Class.NAME`.
  constants: Map<Text, Expression>,

  // The names whose values are changed or chosen as the file runs.
  variables: List<Text>,

  enum_members: List<Text>,  // As symbols: `NAME`, `Kind.name`, or `Kind.NAME` if it's shared.
  imports: List<Text>,
  built_ins: List<Text>,  // Python's own functions, and with a dot the methods of its collections.
  classes: List<Class>,
}

// A class is known by its position in `Module.classes`.
pub data Class {
  name: Text,
  lineage: List<Int>,  // Itself and its ancestors in the file, in the order that Python tries them.
  is_nested: Bool,     // It's written directly in another class.
  is_data: Bool,       // `@dataclass` writes its `__init__`, unless it has one.
  is_error: Bool,
  may_be_false: Bool,  // Its objects may count as false, as an empty list does.
}

pub data Function {
  name: Text,
  line: Int,
  owner: Text,     // The function that it's in, or its class's first ancestor in the file.
  in_class: Int?,  // The class that it's a method of.
  is_property: Bool,
  sets: Text?,           // The property that it's the setter of.
  takes_self: Bool,      // It's a method that's neither static nor a class's.
  is_conditional: Bool,  // Its `def` is inside an `if` or a `try`.
  is_generator: Bool,
  is_decorator: Bool,  // It's only used as a decorator, or is a part of one, as its wrapper is.
  decorators: List<Expression>,  // Those that may change what it does.
  parameters: List<Parameter>,  // A method's `self` is left out.
  body: List<Statement>,

  // If it stops the program with status 0, its body with each such stop as a return.
  body_if_outermost: List<Statement>?,

  lookups: List<Lookup>,
  catches: List<Catch>,
}

// Code such as `table[key]` or `Arrow(key)`, which raises `error` unless `test` holds.
pub data Lookup {
  line: Int,
  source: Text,
  test: Expression,  // `key in table`
  error: Text,
  members: List<Text>,  // If the table is an enum's values, the symbol for each one.
}

// A lookup's error, and the lines on which it's caught.
pub data Catch { error: Text, first_line: Int, last_line: Int }

pub fn Lookup.key(self) -> read Expression { @sides().0 }
pub fn Lookup.table(self) -> read Expression { @sides().1 }

fn Lookup.sides(self) -> (read Expression, read Expression) {
  :member(key, table) = @test.form else panic("a lookup's test is an `in`")
  (key, table)
}

pub fn Function.caught_at(self, line: Int) -> Set<Text> {
  Set.of(@catches.filter(each => each.first_line <= line <= each.last_line).map(each => each.error))
}

pub data Parameter {
  name: Text,
  fallback: Expression?,
  is_variadic: Bool,
  is_lowered_by_one: Bool,  // Its function subtracts 1 from it, as in `tokens[pos + k - 1]`.
}

pub data Statement { line: Int, action: Action }

pub type Action =
  | evaluate(Expression)
  | set_local(name: Text, value: Expression)
  | set_shared(target: Text, value: Expression)  // Other code can change it, as with `self.depth`.
  | decide(arms: List<Arm>, otherwise: List<Statement>)
  | while_loop(test: Expression, body: List<Statement>, otherwise: List<Statement>)
  | for_loop(each: ForLoop)
  | attempt(body: List<Statement>, handlers: List<Arm>, cleanup: List<Statement>)
  | managed(Managed)
  | give(Expression)
  | reject
  | leave_loop
  | next_turn

pub data Arm { test: Expression, body: List<Statement> }

// A `with` block. `entry` evaluates `manager`, and gives it its name.
pub data Managed { manager: Expression, entry: List<Statement>, body: List<Statement> }

pub data ForLoop {
  variable: Text,
  items: Expression,
  body: List<Statement>,
  otherwise: List<Statement>,
}

pub data Expression { line: Int, source: Text, form: Form, binding: Binding = :unwritten }

// What a variable or an attribute stands for, by Python's rules of scope.
pub type Binding =
  | constant(Text)  // Its key in `Module.constants`.
  | member(Text)    // An enum's member whose name another enum has too, as `Kind.NAME`.
  | changing
  | hiding  // A function's variable, which keeps something in the file with that name out of sight.
  | unwritten  // The file has no value for it.

pub type Literal = string(Text) | number(Int) | boolean(Bool) | null

pub type Form =
  | literal(Literal)
  | variable(Text)
  | attribute(Expression, Text)
  | item(Expression, Expression)
  | call(callee: Expression, arguments: List<Argument>)
  | equal(Expression, Expression)
  | member(Expression, Expression)
  | negation(Expression)
  | all_of(List<Expression>)
  | any_of(List<Expression>)
  | conditional(test: Expression, yes: Expression, no: Expression)
  | collection(List<Expression>)    // A dictionary counts as its keys.
  | joined(Expression, Expression)  // `+`, or inside `distinct` a `|`
  | distinct(Expression)            // A collection without its repeats.
  | other(List<Statement>)          // An unknown value, which is worked out by these statements.
  | after(List<Statement>, Expression)

pub data Argument { keyword: Text?, is_spread: Bool, value: Expression }
pub data NotPython { line: Int?, message: Text }

pub port Python {
  parse(source: [u8]) readonly -> Module fails NotPython
}

pub fn Module.has_class(self, name: Str) -> Bool { @classes.any(class => class.name == name) }
pub fn Function.is_method(self) -> Bool { @in_class is not none }

// Returns the names that a function is called by. An assignment to a property calls `target=`.
pub fn Function.names(self) -> List<Text> {
  property = @sets else return [@name]
  if property == @name { ["{property}="] } else { [@name, "{property}="] }
}

pub fn Expression.is_setter(self) -> Bool { @form is :attribute(_, name) and name.ends_with("=") }

// Returns a name such as `self.tokens.peek`. An object that has no name is left out, so
// `Parser(text).rule` gives `.rule`.
pub fn Expression.dotted_name(self) -> Text? {
  match @form {
    :variable(name) => name
    :attribute(object, name) => "{object.dotted_name() else ""}.{name}"
    else => none
  }
}

// Returns what's called and with what. A name may be a property, which is called with nothing.
pub fn Expression.as_call(self) -> (read Expression, [Argument]) {
  if @form is :call(callee, arguments) { (callee, arguments) } else { (self, []) }
}

// Returns the end of a dotted name: `depth` or `.depth`.
pub fn last_part(dotted: Str) -> Str { dotted[(dotted.find_last('.') else 0)..] }

// The same, but never with its dot.
pub fn bare_name(dotted: Str) -> Str { last_part(dotted).trim_prefix(".") }

// Whether a name is written in capitals, as constants and kinds of token are.
pub fn is_in_capitals(name: Str) -> Bool {
  name.bytes.any(byte => byte is 'A'..='Z')
    and name.bytes.all(byte => byte is 'A'..='Z' | '0'..='9' | '_')
}

// Returns the position of the parameter that each argument is for, where that can be told.
pub fn Function.slots(self, arguments: [Argument]) -> List<Int?> {
  variadic = @parameters.find_where(parameter => parameter.is_variadic)
  var slots = List<Int?>(), is_after_spread = false
  for at, argument in arguments {
    is_after_spread = is_after_spread or argument.is_spread
    slots.push(
      if argument.keyword is some(keyword) {
        @parameters.find_where(parameter => parameter.name == keyword)
      } else if variadic is some(slot) and slot <= at {
        slot
      } else if at < @parameters.size and not is_after_spread {
        at
      } else {
        none
      }
    )
  }

  slots
}

// Returns the blocks that are directly inside a statement.
pub fn Statement.blocks(self) -> List<[Statement]> {
  match @action {
    :decide(arms, rest) => arms.map(arm => arm.body[..]) + [rest[..]]
    :attempt(body, handlers, cleanup) => handlers.map(arm => arm.body[..]) + [body[..], cleanup[..]]
    :while_loop(_, body, otherwise) | :for_loop(ForLoop { body, otherwise, .. }) => [
      body,
      otherwise,
    ]
    :managed(managed) => [managed.body]
    else => []
  }
}

pub type Part = statement(read Statement) | expression(read Expression)

// Calls `visit` on every statement and expression in `body`, however deep.
pub fn walk(body: [Statement], visit: fn(Part)) {
  for statement in body {
    visit(:statement(statement))
    match statement.action {
      :evaluate(value) | :set_local(_, value) | :set_shared(_, value) | :give(value) => {
        walk_expression(value, visit)
      }
      :decide(arms, rest) => walk_arms(arms, rest, visit)
      :attempt(attempted, handlers, cleanup) => {
        walk(attempted, visit)
        walk_arms(handlers, cleanup, visit)
      }
      :while_loop(test, inner, otherwise)
          | :for_loop(ForLoop { items: test, body: inner, otherwise, .. }) => {
        walk_expression(test, visit)
        walk(inner, visit)
        walk(otherwise, visit)
      }
      :managed(managed) => {
        walk(managed.entry, visit)
        walk(managed.body, visit)
      }
      :reject | :leave_loop | :next_turn => {}
    }
  }
}

fn walk_arms(arms: [Arm], rest: [Statement], visit: fn(Part)) {
  for arm in arms {
    walk_expression(arm.test, visit)
    walk(arm.body, visit)
  }

  walk(rest, visit)
}

pub fn walk_expression(expression: Expression, visit: fn(Part)) {
  visit(:expression(expression))
  match expression.form {
    :literal(_) | :variable(_) => {}
    :attribute(inner, _) | :negation(inner) | :distinct(inner) => walk_expression(inner, visit)
    :item(left, right) | :equal(left, right) | :member(left, right) | :joined(left, right) => {
      walk_expression(left, visit)
      walk_expression(right, visit)
    }
    :call(callee, arguments) => {
      walk_expression(callee, visit)
      for argument in arguments { walk_expression(argument.value, visit) }
    }
    :all_of(parts) | :any_of(parts) | :collection(parts) => {
      for part in parts { walk_expression(part, visit) }
    }
    :conditional(test, yes, no) => {
      walk_expression(test, visit)
      walk_expression(yes, visit)
      walk_expression(no, visit)
    }
    :other(body) => walk(body, visit)
    :after(body, value) => {
      walk(body, visit)
      walk_expression(value, visit)
    }
  }
}

pub fn Function.has_part(self, matches: fn(Part) -> Bool) -> Bool { has_part(@body, matches) }

pub fn has_part(body: [Statement], matches: fn(Part) -> Bool) -> Bool {
  var is_found = false
  walk(body, part => if matches(part) { is_found = true })
  is_found
}

pub fn Expression.has_part(self, matches: fn(Expression) -> Bool) -> Bool {
  var is_found = false
  walk_expression(self, part => if part is :expression(used) and matches(used) { is_found = true })
  is_found
}

pub fn Expression.mentions(self, name: Str) -> Bool { @has_part(used => used.source == name) }

// Returns all that a function assigns to a local. A loop's variable is given an item of what it
// goes through.
pub fn Function.values_of(self, local: Str) -> List<Expression> {
  var found = List<Expression>()
  walk(@body, part => match part {
    :statement(Statement { action: :set_local(name, value), .. }) if name == local =>
      found.push(value)
    :statement(Statement { action: :for_loop(each), .. }) if each.variable == local =>
      found.push(Expression { ..each.items, form: :item(each.items, each.items) })
    else => {}
  })

  found
}

// Returns all that a function returns.
pub fn Function.results(self) -> List<Expression> {
  var found = List<Expression>()
  walk(@body, part => {
    if part is :statement(Statement { action: :give(value), .. }) { found.push(value) }
  })

  found
}

pub fn Function.has_for_loop(self) -> Bool {
  @has_part(part => part is :statement(statement) and statement.action is :for_loop(_))
}
