// Writes an example as a line that a user could type, which is split into the example's tokens.
import ./conditions { Note }
import ./derivation { derives, is_derivable }
import ./flow { Parser }
import ./lexer { Lexer }
import ./printed { Printed, read_grammar }
import ./readings { Answers, Readings }
import ./recovery { Recovery }
import ./runs { Run }
import ./spellings { line_end }
import ./tokens { Token }

pub type Typist { lexer: read Lexer, parser: read Parser, shown: Printed }

pub fn Typist.new(recovery: Recovery, lexer: Lexer) -> Typist {
  shown = read_grammar(recovery.grammar_lines()) else panic("a printed grammar can be read back")
  Typist { lexer, parser: recovery.with_ambiguity().parser, shown }
}

// `line` never has the line's end, even if that's the last token.
pub data Typed { line: Text, has_line_end: Bool }

// Returns none if the run's input can't be typed.
pub fn Typist.typed(self, rule: Int, run: Run) -> Typed? {
  claim if result is some(typed) {
    not typed.line.is_empty()
      and @shown.names.position(@parser.rules[rule].name) is some(shown_at)
      and is_derivable(@shown.grammar, shown_at, @tokens_of(typed), run.following)
  }

  var choices = run.input.map(token => @lexer.texts_for(token))
  if @derivable(rule, run, choices) is some(typed)
      and @notes_met(rule, run, typed) is some(notes)
      and run.notes.has_all(notes) {
    return typed
  }

  // A text may lead the parser another way than its kind does. Those that pass the run's tests
  // can't, but for a word that the parser takes as a kind or as a text, which the run has as one.
  for at, edit texts in choices {
    texts.retain(text => {
      run.allowed[at].has(@lexer.token(text)) or @lexer.is_ambiguous_word(run.input[at], text)
    })

    texts.sort_by(text => @parser.ambiguous_words.has(text))
  }

  typed = try @derivable(rule, run, choices)
  if @parser.ambiguous_words.is_empty() or @notes_met(rule, run, typed) is not none {
    typed
  } else {
    none
  }
}

// Returns the line with the earliest texts that stay apart, if the printed grammar derives it.
fn Typist.derivable(self, rule: Int, run: Run, choices: [List<Text>]) -> Typed? {
  has_line_end = (try choices.last()).has(line_end)
  written = choices[..choices.size - Int(has_line_end)].map(texts => texts.filter(can_be_shown))
  typed = Typed { line: (try @lexer.splitter.pick_apart(written)).join(""), has_line_end }
  if typed.line.is_empty() { return none }
  shown_at = @shown.names.position(@parser.rules[rule].name) else panic("every rule is printed")
  if derives(@shown.grammar, shown_at, @tokens_of(typed), run.following) { typed } else { none }
}

// Nothing is escaped, so a line's end and the like can't be.
fn can_be_shown(text: Text) -> Bool {
  text.chars.all(char => char == '\t' or not char.is_unsafe_to_print())
}

fn Typist.tokens_of(self, typed: Typed) -> List<Token> {
  var input = @lexer.splitter.written_pieces(typed.line).map(piece => @lexer.token(piece.text))
  if typed.has_line_end { input.push(@lexer.token(line_end)) }
  input
}

// Returns the notes that the parser may meet in the line, or none if it doesn't take it.
fn Typist.notes_met(self, rule: Int, run: Run, typed: Typed) -> Set<Note>? {
  (input, answers) = (@tokens_of(typed) + run.following, Answers())
  readings = Readings(@parser, rule, input, answers)
  is_taken = readings.endings().any(id => readings.states.key_at(id).position == run.input.size)
  if is_taken { readings.open_notes } else { none }
}
