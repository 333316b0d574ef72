// Says whether a parser takes a line's tokens.
//
// It goes by the flowcharts and not the grammar. Tidying drops the tests that commit the parser to
// an alternative, so the grammar has inputs that the parser refuses.
import ./beginnings { Beginning }
import ./conditions { Note }
import ./flow { Node, Parser }
import ./readings { Answers, Readings }
import ./tokens { Token, TokenSet }

pub type Verdict =
  | fits
  | depends(Set<Note>)
  | refused(at: Int)  // The first token that no reading gets past, which may be the end.

pub type Judge { parser: Parser, rule: Int, answers: Answers }

// A token that's only read in order to raise an error mustn't count as one that a reading gets
// past. So a reading is rejected as soon as only errors lie ahead.
pub fn Judge.new(take parser: Parser, of_rules: [Beginning], rule: Int, answers: Answers) -> Judge {
  for edit each in parser.rules {
    for at, rest in beginnings.of_nodes(each.nodes, of_rules) {
      if not rest.is_possible() {
        each.nodes[at] = Node { ..each.nodes[at], step: :reject, next: [] }
      }
    }
  }

  Judge { parser, rule, answers }
}

pub fn Judge.verdict(self, line: [Token]) -> Verdict {
  readings = Readings(@parser, @rule, line, @answers)
  if not may_take_all(readings) {
    return :refused(readings.states.map(state => state.position).max() else 0)
  }

  if must_take_all(readings) { :fits } else { :depends(readings.open_notes) }
}

// Returns the tokens with which a reading would have got further, in place of the one at `at` that
// none gets past. They include the end if the line could stop short there.
pub fn Judge.expected(self, line: [Token], at: Int) -> TokenSet {
  gapped = line[..at] + [Token.ordinary(none, none)] + line[min(at + 1, line.size)..]
  readings = Readings(@parser, @rule, gapped, @answers, gap: at)
  fillings = readings.fillings()
  further = readings.find_all(id => readings.is_reading_gap(id) or readings.is_at_note(id))
  found = tokens.union_of(further.map(id => fillings[id]))
  may_end = may_take_all(Readings(@parser, @rule, line[..at], @answers))
  if may_end { found.union(tokens.end()) } else { found }
}

fn may_take_all(readings: Readings) -> Bool {
  readings.endings().any(id => readings.is_at_end(id))
    or not readings.find_all(id => readings.is_at_note(id)).is_empty()
}

// From a state that leads to no finish, a reading comes to an error or a `<note>`, or never ends.
fn must_take_all(readings: Readings) -> Bool {
  finishes = readings.find_all(id => readings.node(id).step is :finish)
  readings.endings().all(id => readings.is_at_end(id))
    and readings.leading_to(finishes).size == readings.states.size
}
