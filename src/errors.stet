part of catalog

// The code that can only end in an error, however many calls away that's raised.

fn Catalog.find_doomed(edit self) {
  var has_changed = true
  while has_changed {
    has_changed = false
    for id in reverse 0..@effects.size {
      if @effects[id] is :plain | :consumes or @doomed.has(id) { continue }
      if @is_doomed(@function(id).body, id) {
        @doomed.add(id)
        has_changed = true
      }
    }
  }
}

pub fn Catalog.always_raises(self, id: Int) -> Bool { @doomed.has(id) }

// Whether every way through a block ends in an error.
fn Catalog.is_doomed(self, block: [Statement], within: Int) -> Bool {
  for at, statement in block {
    is_error = match statement.action {
      :reject => true
      :evaluate(value) | :give(value) => @is_doomed_call(value, within)
      :decide(arms, otherwise) =>
        @is_doomed(otherwise, within) and arms.all(arm => @is_doomed(arm.body, within))
      else => false
    }

    if is_error { return true }
    if syntax.has_part(block[at..=at], is_way_out) { return false }
  }

  false
}

fn is_way_out(part: syntax.Part) -> Bool {
  part is :statement(statement) and statement.action is :give(_) | :leave_loop | :next_turn
}

fn Catalog.is_doomed_call(self, call: Expression, within: Int) -> Bool {
  call.form is :call(callee, _)
    and @meaning(callee, within, is_called: true) is :function(id)
    and @doomed.has(id)
    and @rivals(callee, within, is_called: true).all(rival => @doomed.has(rival))
}

// Whether some code only runs on the way to an error, as it does where a message is put together.
fn Catalog.only_leads_to_error(self, line: Int, source: Str, within: Int) -> Bool {
  body = @function(within).body
  var blocks: List<[Statement]> = [body]
  while blocks.pop() is some(block) {
    at = block.find_where(statement => syntax.has_part([statement], part => {
      part is :expression(used) and used.line == line and used.source == source
    })) else continue

    if @is_doomed(block[at..], within) { return true }
    blocks = block[at].blocks()
  }

  false
}
