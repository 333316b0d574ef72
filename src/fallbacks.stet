part of tracer

// In `word() or mark()`, the code falls back on `mark` if `word` finds nothing. If `word` never
// declines, that way is drawn all the same, so that it's printed and warned about.

// Records the calls in a block, but not in those inside it, that have something to fall back on.
fn Tracer.find_fallbacks(edit self, body: [Statement]) {
  for at, statement in body {
    :decide(arms, otherwise) = statement.action else continue
    for place, arm in arms {
      (call, is_negated) = call_tested_by(arm.test, body[..at].last()) else continue
      if not @may_read(call) { continue }
      is_left = arm.body.last()?.action is some(:give(_) | :next_turn | :leave_loop)
      has_fallback = if is_negated {
        @has_read(arm.body)
      } else {
        later = Statement { ..statement, action: :decide(copy arms[place + 1..], otherwise) }
        @has_read([later]) or is_left and @has_read(body[at + 1..])
      }

      if has_fallback { @with_fallback.add((call.line, call.source)) }
    }
  }
}

// The same for the parts of an `or`.
fn Tracer.find_fallbacks_among(edit self, parts: [Expression]) {
  last = parts.find_last_where(part => part.has_part(used => @may_read(used))) else return
  for part in parts[..last] {
    if call_tested_by(part, none) is some((call, false)) {
      @with_fallback.add((call.line, call.source))
    }
  }
}

fn Tracer.has_read(self, body: [Statement]) -> Bool {
  syntax.has_part(body, part => part is :expression(used) and @may_read(used))
}

// Returns the call whose result a test looks at, and whether the test holds if that's None.
fn call_tested_by(test: Expression, previous: read Statement?) -> (Expression, Bool)? {
  match test.form {
    :call(_, _) => (test, false)
    :negation(inner) | :equal(inner, Expression { form: :literal(:null), .. }) => {
      (call, is_negated) = try call_tested_by(inner, previous)
      (call, not is_negated)
    }
    :after([setup], value) => call_tested_by(value, setup)
    :variable(name) if previous?.action is some(:set_local(target, value)) and target == name => {
      call_tested_by(value, none)
    }
    else => none
  }
}
