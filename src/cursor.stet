// The variables with which a parser keeps its place. A rule that changes one by hand has moved
// through the input with no helper.
import ./syntax { Expression, Function, Statement }

pub type Cursor { variables: Map<Text, Variable> = Map() }

// A counter goes up by one for each token.
type Variable { owner: Text, is_counter: Bool }

pub type Move =
  | step   // One token is read.
  | reset  // The input is replaced, or is read again from its start.
  | jump

pub fn Cursor.new() -> Cursor { Cursor {} }

// Learns from a helper that consumes. `is_peeked` says whether a variable is what a peek gives.
pub fn Cursor.learn(edit self, helper: Function, is_peeked: fn(Str) -> Bool) {
  syntax.walk(helper.body, part => {
    (target, is_counter) = match part {
      :statement(Statement { action: :set_shared(name, value), .. }) => {
        if not is_increment(name, value) and not is_peeked(name) { return }
        (name[..], is_increment(name, value))
      }
      :expression(used) => (list_changed_by(used) else return, false)
      else => return
    }

    @variables[syntax.last_part(target)] = Variable { owner: helper.owner, is_counter }
  })
}

// Learns of any other step, such as `self.pos += count`, in a consuming helper or in what it calls.
// `is_read` says whether a peek goes by a variable.
pub fn Cursor.learn_steps(
  edit self,
  function: Function,
  is_helper: Bool,
  is_read: fn(Str) -> Bool,
) {
  syntax.walk(function.body, part => {
    :statement(Statement { action: :set_shared(target, value), .. }) = part else return
    if not value.mentions(target) or not is_read(target) { return }
    is_sum = value.has_part(used => used.form is :joined(_, _))

    // If it were a counter, a function that the helper steps with would be taken for a rule.
    variable = Variable { owner: function.owner, is_counter: is_sum and is_helper }
    _ = @variables.get_or_insert(syntax.last_part(target), variable)
  })
}

fn is_increment(target: Str, value: Expression) -> Bool { value.source == "{target} + 1" }

fn list_changed_by(expression: Expression) -> Str? {
  :call(callee, _) = expression.form else return none
  :attribute(list, method) = callee.form else return none
  if method is "pop" | "popleft" | "insert" | "appendleft" { list.source } else { none }
}

// A lexer in the same file often has a `self.pos` of its own.
fn Cursor.variable(self, name: Str, within: Function) -> read Variable? {
  part = syntax.last_part(name)
  variable = try @variables.get(part)
  if name == "self{part}" and within.owner != variable.owner { none } else { variable }
}

pub fn Cursor.has(self, name: Str, within: Function) -> Bool { @variable(name, within) is not none }

pub fn Cursor.is_counter(self, name: Str, within: Function) -> Bool {
  @variable(name, within)?.is_counter else false
}

pub fn Cursor.move_by_assigning(self, target: Str, value: Expression, within: Function) -> Move? {
  if not (try @variable(target, within)).is_counter {
    return if value.mentions(target) { :jump } else { :reset }
  }

  if is_increment(target, value) { :step } else if value.source == "0" { :reset } else { :jump }
}

// Whether this is a call such as `self.tokens.insert(0, token)`.
pub fn Cursor.is_moved_by(self, call: Expression, within: Function) -> Bool {
  list_changed_by(call) is some(list) and @variable(list, within) is not none
}
