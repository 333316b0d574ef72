// Judges each line of a file against a parser, and puts the verdicts into words.
import ./conditions { Note }
import ./grammar
import ./lexer { Lexer }
import ./misreadings { Deriver }
import ./printed
import ./readings { Answers }
import ./recovery { Recovery }
import ./tokens { Token, TokenSet }
import ./values
import ./verdicts { Judge }

// The user's answer to the note that has this number.
pub data Answer { number: Int, is_yes: Bool }

pub Answer is Shown {
  fn text(self) -> Text { "{@number}={if @is_yes { "yes" } else { "no" }}" }
}

pub Answer is FromText {
  misfit = "must be like 2=yes or 2=no"

  fn read(text: Str) -> Answer? {
    (number, some(word)) = text.cut('=') else return none
    if word is not "yes" | "no" { return none }
    Answer { number: try number.to_int(), is_yes: word == "yes" }
  }
}

pub type AnswerError = not_asked(Int) | both_ways(Int)

pub type Checker {
  lexer: Lexer,
  judge: Judge,
  deriver: Deriver?,
  numbers: Map<Note, Int>,  // Of the notes that have a mark in the grammar.
  printed_terms: Set<Text>,
}

pub fn Checker.new(recovery: Recovery, take lexer: Lexer, given: [Answer]) -> Checker {
  rule = recovery.printing_order()[0]
  notes = recovery.notes()
  marked = recovery.grammar.productions.flat_map(each => grammar.notes_in(each.body))
  named = printed.tokens_named(recovery.grammar_lines())
  answers = answers_of(recovery, given)
  ambiguous = recovery.with_ambiguity()
  Checker {
    judge: Judge(ambiguous.parser, ambiguous.beginnings, rule, answers, lexer.has_false_ends()),
    lexer,
    deriver: misreadings.deriver_of(ambiguous, rule, answers),
    numbers: Map.of(marked, note => (note, grammar.number_of(note, notes))),
    printed_terms: Set.of(named.map(((name, text)) => Token.ordinary(name, text).label())),
  }
}

fn answers_of(recovery: Recovery, given: [Answer]) -> Answers {
  notes = recovery.notes()
  asked = recovery.grammar.productions.flat_map(each => grammar.questions_in(each.body))
  var answers = Answers()
  for answer in given {
    note = asked.first_where(each => grammar.number_of(each, notes) == answer.number)
      else fail AnswerError.not_asked(answer.number)
    if answers.get_or_insert(note, answer.is_yes) != answer.is_yes {
      fail AnswerError.both_ways(answer.number)
    }
  }

  answers
}

pub type Outcome =
  | fits
  | depends(notes: List<Int>)
  | refused(column: Int, found: Text, expected: List<Text>)

pub data Finding {
  line_number: Int,
  outcome: Outcome,
  meant_for: List<Int>,  // The warnings' lines, for the shadowed alternatives that could derive it.
}

pub fn Checker.findings(self, lines: [Str]) -> List<Finding> {
  claim result.size == lines.count(line => not line.is_blank())
  claim every at in 1..result.size { result[at - 1].line_number < result[at].line_number }

  // Each is about a line that isn't blank, and comes from that line alone.
  claim every each in result {
    lines.get(each.line_number - 1) is some(line)
      and not line.is_blank()
      and identical(each, @finding(each.line_number, line))
  }

  var findings = List<Finding>()
  for at, line in lines {
    if not line.is_blank() { findings.push(@finding(at + 1, line)) }
  }

  findings
}

fn Checker.finding(self, line_number: Int, line: Str) -> Finding {
  claim result.line_number == line_number

  (pieces, input) = @lexer.read(line)
  outcome: Outcome = match @judge.verdict(input) {
    :fits => :fits
    :depends(notes) => :depends(notes.filter_map(note => @numbers.get(note)).sorted())
    :refused(at, expected) => :refused(
      pieces.get(at)?.column else (line.char_count() + 1),
      pieces.get(at).map(piece => values.quoted(piece.text)) else "<end>",
      @in_printed_order(expected),
    )
  }

  Finding { line_number, outcome, meant_for: @deriver?.shadowed_lines(input) else [] }
}

fn Checker.in_printed_order(self, set: TokenSet) -> List<Text> {
  others = set.without(tokens.end())
  if others.is_empty() { return set.terms() }

  // A term may have exceptions after its name.
  labels = others.samples().map(token => token.label())
  terms = others.terms()
  order = List
    .filled_by(terms.size, at => at)
    .sorted_by(at => @printed_terms.position(labels[at]) else @printed_terms.size)
  Set.of(order.map(at => terms[at])).keys() + if set.has(:end) { ["<end>"] } else { [] }
}

pub data Tally { fit: Int, depend: Int, refused: Int }

pub fn tally(findings: [Finding]) -> Tally {
  claim result.fit + result.depend + result.refused == findings.size

  Tally {
    fit: findings.count(each => each.outcome is :fits),
    depend: findings.count(each => each.outcome is :depends(_)),
    refused: findings.count(each => each.outcome is :refused(_, _, _)),
  }
}

// Returns a line for each finding that needs the user's attention, and then the counts.
pub fn listing(file_name: Str, findings: [Finding]) -> List<Text> {
  listed = findings.filter(each => each.outcome is not :fits or not each.meant_for.is_empty())
  Tally { fit, depend, refused } = tally(findings)
  listed.map(
    each => "{file_name}:{each.line_number}: {wording(each.outcome)}{hint(each.meant_for)}"
  ) + ["fit {fit}, depend {depend}, refused {refused}"]
}

fn wording(outcome: Outcome) -> Text {
  match outcome {
    :fits => "fits"
    :depends([only]) => "depends on note {only}"
    :depends(notes) => "depends on notes {with_commas(notes)}"
    :refused(column, found, expected) => {
      "refused at column {column}: found {found}, expected {expected.join(" | ")}"
    }
  }
}

fn hint(meant_for: [Int]) -> Text {
  match meant_for {
    [] => ""
    [only] => "; may be meant for the alternative on line {only}"
    else => "; may be meant for the alternatives on lines {with_commas(meant_for)}"
  }
}

fn with_commas(numbers: [Int]) -> Text { numbers.map(number => "{number}").join(", ") }
