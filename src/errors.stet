part of catalog

// Whether code raises an error. An `assert` and a stop count as a `raise` throughout.
//
// - Whether it may: `may_raise` is told which calls to count. It never counts a lookup, so it's the
//   one for a named helper's code, where a lookup is only a note.
// - Whether it may refuse the input: `may_refuse_by_itself` counts a function's lookups and none of
//   its calls. `may_refuse` counts all its calls too, and a helper that insists on a token.
// - Whether it must: `never_returns`.
// - Whether it's only there for an error's sake: `only_leads_to_error` for a lookup, and
//   `is_part_of_error` for a call of imported code.

// The calls that are taken to raise.
pub type Calls =
  | no_calls
  // Those that can't be traced, but for one of a function that's handed over, which is taken for a
  // test of the token.
  | unknown_calls
  // Those that are a whole statement, and are of a function that may get to a `raise`.
  | raising_calls

// Whether a block in the function `within` has a `raise`, or one of these calls.
pub fn Catalog.may_raise(self, block: [Statement], within: Int, counted: Calls) -> Bool {
  syntax.has_part(block, part => part is :statement(statement) and statement.action is :reject)
    or match counted {
      :no_calls => false
      :unknown_calls => syntax.has_part(block, part => @is_unknown_call(part, within))
      :raising_calls => syntax.has_part(block, part => @is_raising_call(part, within))
    }
}

// The same for a whole function, with no calls counted.
pub fn Catalog.has_raise(self, id: Int) -> Bool { @may_raise(@function(id).body, id, :no_calls) }

fn Catalog.is_unknown_call(self, part: Part, within: Int) -> Bool {
  part is :expression(Expression { form: :call(callee, _), .. })
    and @meaning(callee, within, is_called: true) is :untraceable
    and not @is_local(callee.source, within)
}

fn Catalog.is_raising_call(self, part: Part, within: Int) -> Bool {
  part is :statement(Statement { action: :evaluate(value) | :give(value), .. })
    and value.form is :call(callee, _)
    and @meaning(callee, within, is_called: true) is :function(id)
    and @reached_from(id).any(each => @has_raise(each))
}

pub fn Catalog.may_refuse_by_itself(self, id: Int) -> Bool {
  @has_raise(id) or not @lookups_in(id).is_empty()
}

// Whether a function may refuse or insists on a token, by itself or through what it calls or makes.
// It's only known in a file that has a constructor to run.
pub fn Catalog.may_refuse(self, id: Int) -> Bool { @refusing.has(id) }

// `constructors` has those that each function calls.
fn Catalog.find_refusing(self, constructors: [List<Int>]) -> Set<Int> {
  var callers = Links<Int> {}, found = List<Int>()
  for id, called in constructors {
    callers.add(called + @callees(id), [id])
    if @may_refuse_by_itself(id) or @insists(id) { found.push(id) }
  }

  callers.reached_from(found)
}

// Whether a function always raises, however many calls away, and reads nothing first. It isn't
// known of a constructor's copies, which are made later.
pub fn Catalog.never_returns(self, id: Int) -> Bool { @never_returning.has(id) }

fn Catalog.find_never_returning(edit self) {
  var has_changed = true
  while has_changed {
    has_changed = false
    for id in reverse 0..@effects.size {
      if @effects[id] is :plain | :consumes or @never_returns(id) { continue }
      if @must_raise(@function(id).body, id) {
        @never_returning.add(id)
        has_changed = true
      }
    }
  }
}

// Whether every way through a block ends in an error.
fn Catalog.must_raise(self, block: [Statement], within: Int) -> Bool {
  for at, statement in block {
    is_error = match statement.action {
      :reject => true
      :evaluate(value) | :give(value) => @is_call_with_no_return(value, within)
      :decide(arms, otherwise) =>
        @must_raise(otherwise, within) and arms.all(arm => @must_raise(arm.body, within))
      else => false
    }

    if is_error { return true }
    if syntax.has_part(block[at..=at], is_way_out) { return false }
  }

  false
}

fn is_way_out(part: Part) -> Bool {
  part is :statement(statement) and statement.action is :give(_) | :leave_loop | :next_turn
}

fn Catalog.is_call_with_no_return(self, call: Expression, within: Int) -> Bool {
  call.form is :call(callee, _)
    and @meaning(callee, within, is_called: true) is :function(id)
    and @never_returns(id)
    and @rivals(callee, within, is_called: true).all(rival => @never_returns(rival))
}

// Whether a lookup only runs on the way to an error, as it does where a message is put together.
fn Catalog.only_leads_to_error(self, lookup: Lookup, within: Int) -> Bool {
  var blocks: List<[Statement]> = [@function(within).body]
  while blocks.pop() is some(block) {
    at = block.find_where(statement => syntax.has_part([statement], part => {
      part is :expression(used) and used.line == lookup.line and used.source == lookup.source
    })) else continue

    if @must_raise(block[at..], within) { return true }
    blocks = block[at].blocks()
  }

  false
}

// Whether a call is a part of making an error, or of code that runs straight on to a `raise`.
// Unlike `only_leads_to_error`, it can't look past a call, since what each function does is worked
// out from this. Nor does it look past an `if`.
fn Catalog.is_part_of_error(self, call: Expression, within: Int) -> Bool {
  function = @function(within)
  if function.in_class is some(class) and @module.classes[class].is_error { return true }
  is_last_before_raise(call, function.body) or function.has_part(part => match part {
    :statement(statement) => statement.blocks().any(block => is_last_before_raise(call, block))
    :expression(used) => used.form is :call(callee, _)
      and @is_error_class(callee, within)
      and used.has_part(inner => inner == call)
  })
}

fn Catalog.is_error_class(self, name: Expression, within: Int) -> Bool {
  if @class_named(name, within) is some(class) { return @module.classes[class].is_error }
  ["Error", "Exception", "Warning"].any(ending => name.source.ends_with(ending))
}

fn is_last_before_raise(call: Expression, block: [Statement]) -> Bool {
  if block.last()?.action is not some(:reject) { return false }
  for statement in reverse block[..block.size - 1] {
    (:evaluate(value) | :set_local(_, value) | :set_shared(_, value)) = statement.action else break
    if value.has_part(used => used == call) { return true }
  }

  false
}
