// Says whether a parser takes a line's tokens.
//
// It goes by the flowcharts and not the grammar. Tidying drops the tests that commit the parser to
// an alternative, so the grammar has inputs that the parser refuses.
import ./beginnings { Beginning }
import ./conditions { Note }
import ./flow { Node, Parser }
import ./readings { Answers, Readings }
import ./tokens { Token, TokenSet }
import ./windows

pub type Verdict =
  | fits
  | depends(Set<Note>)

  // `at` is the first token that no reading would get past, whatever came after it, or else the
  // end. What's expected includes the end if the line could stop short there.
  | refused(at: Int, expected: TokenSet)

pub type Judge {
  parser: Parser,
  rule: Int,
  answers: Answers,
  has_false_ends: Bool,  // Whether a token may look like the end, and have others after it.
}

// A token that's only read in order to raise an error mustn't count as one that a reading gets
// past. So a reading is rejected as soon as only errors lie ahead.
pub fn Judge.new(
  take parser: Parser,
  of_rules: [Beginning],
  rule: Int,
  answers: Answers,
  has_false_ends: Bool,
) -> Judge {
  for edit each in parser.rules {
    for at, rest in beginnings.of_nodes(each.nodes, of_rules) {
      if not rest.is_possible() {
        each.nodes[at] = Node { ..each.nodes[at], step: :reject, next: [] }
      }
    }
  }

  Judge { parser, rule, answers, has_false_ends }
}

pub fn Judge.verdict(self, line: [Token]) -> Verdict {
  readings = Readings(@parser, @rule, line, @answers)
  if not may_take_all(readings) {
    return @refusal(line, readings.states.map(state => state.position).max() else 0)
  }

  if must_take_all(readings) { :fits } else { :depends(readings.open_notes) }
}

// The line's own readings get as far as `reached`. Where it was a peek ahead that stopped them,
// other tokens would let them get further.
fn Judge.refusal(self, line: [Token], reached: Int) -> Verdict {
  // What's expected comes from the tokens before the one found, and no others.
  claim result is :refused(at, expected) and at <= line.size and every token: Token {
    if token is not :end { expected.has(token) == @passing_after(line[..at]).has(token) }
  }

  // The token that's found is never among them.
  claim if result is :refused(at, expected) and line.get(at) is some(found) and found is not :end {
    not expected.has(found)
  }

  var at = reached
  loop {
    passing = @passing_after(line[..at])
    if line.get(at) is some(token) and passing.has(token) {
      at += 1
    } else {
      may_end = may_take_all(Readings(@parser, @rule, line[..at], @answers))
      return :refused(
        at,
        if may_end { passing.union(tokens.end()) } else { passing.without(tokens.end()) },
      )
    }
  }
}

// Returns the next tokens that a reading would get past, with some tokens after them.
fn Judge.passing_after(self, start: [Token]) -> TokenSet {
  readings = Readings(@parser, @rule, start, @answers, goes_on: true)
  sequels = readings.sequels()
  further = readings.find_all(id => readings.is_reading_on(id) or readings.is_at_note(id))
  tokens.union_of(
    further
      .flat_map(id => sequels[id].all)
      .filter(window => @has_false_ends or windows.is_possible(window))
      .map(window => window.first() else tokens.everything())
  )
}

fn may_take_all(readings: Readings) -> Bool {
  readings.endings().any(id => readings.is_at_end(id))
    or not readings.find_all(id => readings.is_at_note(id)).is_empty()
}

// From a state that leads to no finish, a reading comes to an error or a `<note>`, or never ends.
fn must_take_all(readings: Readings) -> Bool {
  finishes = readings.find_all(id => readings.node(id).step is :finish)
  readings.endings().all(id => readings.is_at_end(id))
    and readings.leading_to(finishes).size == readings.states.size
}
