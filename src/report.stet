// Writes a recovery out for people to read.
import printf
import unicode
import ./beginnings { Beginning }
import ./conditions { Note }
import ./grammar
import ./printed { read_grammar }
import ./recovery { Recovery }
import ./runs { Run }
import ./tokens { Token }
import ./typist { Typist }
import ./warnings { warnings }

// `checked` is what's said of a file's lines, if there's one to be checked. With a typist, the
// examples are shown as they'd be typed.
pub fn report(recovery: Recovery, checked: [Text] = [], typist: Typist? = none) -> Text {
  notes = recovery.notes()
  rules = recovery.printing_order().filter(rule => rule < recovery.parser.rules.size)
  warned = warnings(recovery.parser, recovery.shadows)
  grammar_lines = recovery.grammar_lines()
  examples = derivable_examples(recovery, grammar_lines, notes)
  beginning_lines =
    beside_names(recovery, rules, rule => [beginning_line(recovery.beginnings[rule])])
  example_lines = beside_names(recovery, rules, rule => {
    or_none_found(examples[rule].map(run => {
      if typist is some(typing) {
        typed_line(typing, rule, run, notes)
      } else {
        example_line(run, notes)
      }
    }))
  })

  // A typed text mustn't change the key, so that goes by each example's tokens.
  listed = rules.flat_map(rule => examples[rule].map(run => example_line(run, notes)))
  key = key_lines((grammar_lines + beginning_lines + listed + warned).join("\n"))

  sections: List<Text> = [
    section("Grammar", grammar_lines),
    section("How each rule can begin", beginning_lines),
    section("Examples", example_lines, keeps_tabs: typist is not none),
    section(
      "Warnings",
      if warned.is_empty() { ["No shadowed alternative was found."] } else { warned },
    ),
    section("Notes", note_lines(recovery, notes)),
    section("Lines, read as {recovery.parser.rules[rules[0]].name}", checked),
    section("Key", key),
  ]
  sections.filter(text => not text.is_empty()).join("\n")
}

fn section(title: Str, lines: [Text], keeps_tabs: Bool = false) -> Text {
  if lines.is_empty() { return "" }
  safe = lines.map(line => if keeps_tabs {
    line.split('\t').map(part => printf.replace_control_chars(part)).join("\t")
  } else {
    printf.replace_control_chars(line)
  })

  "{title}\n{safe.map(line => "  {line}\n").join("")}"
}

fn beside_names(recovery: Recovery, rules: [Int], lines_of: fn(Int) -> List<Text>) -> List<Text> {
  width = rules.map(rule => unicode.display_width(recovery.parser.rules[rule].name)).max() else 0
  var lines = List<Text>()
  for rule in rules {
    for at, line in lines_of(rule) {
      name = if at == 0 { recovery.parser.rules[rule].name[..] } else { "" }
      lines.push("{name}{" ".repeat(width - unicode.display_width(name))}   {line}")
    }
  }

  lines
}

fn beginning_line(beginning: Beginning) -> Text {
  if not beginning.is_possible() { return "(it can't succeed)" }
  if beginning.first.is_empty() { return "(it reads nothing)" }
  terms = beginning.first.terms().join(" | ")
  if beginning.skipped.is_empty() { terms } else { "{terms}  (or it reads nothing)" }
}

// Returns each rule's examples. A kind and a text that are spelled alike are one thing in print,
// so an example that needs them to differ is left out.
fn derivable_examples(
  recovery: Recovery,
  grammar_lines: [Text],
  notes: Set<Note>,
) -> List<List<Run>> {
  claim result.size == recovery.examples.size
  claim read_grammar(grammar_lines) is some(shown) and every rule, runs in result {
    every run in runs {
      shown.is_example(recovery.parser.rules[rule].name, example_line(run, notes))
    }
  }

  shown = read_grammar(grammar_lines) else panic("a printed grammar can be read back")
  var all = List<List<Run>>()
  for rule, runs in recovery.examples {
    name = recovery.parser.rules[rule].name
    all.push(runs.filter(run => shown.derives(name, example_line(run, notes))))
  }

  all
}

fn or_none_found(take lines: List<Text>) -> List<Text> {
  if lines.is_empty() { ["(no short input was found)"] } else { lines }
}

fn example_line(run: Run, notes: Set<Note>) -> Text {
  with_remarks(if run.input.is_empty() { "<empty>" } else { spaced(run.input) }, run, notes)
}

fn typed_line(typist: Typist, rule: Int, run: Run, notes: Set<Note>) -> Text {
  typed = typist.typed(rule, run) else return example_line(run, notes)
  with_remarks("`{typed.line}`", run, notes)
}

fn with_remarks(take line: Text, run: Run, notes: Set<Note>) -> Text {
  if not run.following.is_empty() { line += "  (before {spaced(run.following)})" }
  numbers = run.notes.map(note => grammar.number_of(note, notes)).sorted()
  noun = if numbers.size == 1 { "note" } else { "notes" }
  if not numbers.is_empty() {
    line += "  (see {noun} {numbers.map(each => "{each}").join(", ")})"
  }

  line
}

fn spaced(input: [Token]) -> Text { input.map(token => token.label()).join(" ") }

fn explanation(note: Note) -> Text {
  code = "`{note.source}`"
  match note.kind {
    :condition => "whether {code} is true"
    :more_items => "whether {code} has another item"
    :handler => "whether {code} catches an error, perhaps partway through its `try`"
    :may_reject => "whether {code} returns without raising an error"
    :may_load => "whether {code} only loads the first token, as it does once the input is started"
    :calls(line) => "whether {code} calls the function on line {line}"
    :settled => "{code} is settled by the code that leads to it, and the grammar follows that"
    :in_helper => "{code} is asked inside a helper, and the grammar leaves out what it changes"
    :decorator => "{code} wraps a function, and the grammar leaves out what it changes"
    :unfollowed => "{code} couldn't be followed, and may read tokens or reject the input"
  }
}

// A note that the grammar has no use for is listed all the same.
fn note_lines(recovery: Recovery, notes: Set<Note>) -> List<Text> {
  claim result.size == notes.size

  List.filled_by(notes.size, at => {
    note = notes.key_at(at)
    aside = if recovery.idle.has(note) {
      " (this makes no difference to the grammar)"
    } else if recovery.feeding.has(note) {
      " (this may change the answer to another note)"
    } else {
      ""
    }

    "{at + 1}. line {note.line}: {explanation(note)}{aside}."
  })
}

// Each mark is explained if the report has its `sign`.
table Mark   | sign: Str      | form: Str      | meaning: Str {
  choice     | " | "          | "a | b"        | "a, or else b. The parser takes the first that fits"
  option     | "[ "           | "[ a ]"        | "a, or nothing"
  repetition | "\{ "          | "\{ a }"       | "a, as many times as it fits, or not at all"
  wanted     | " &"           | "&a"           | "a has to come next, but isn't read here"
  unwanted   | " !"           | "!a"           | "a mustn't come next"
  exception  | " - "          | "A - B"        | "a token that's an A but not a B"
  pair       | `:"`           | `KIND:"t"`     | "a token with that kind and that text"
  anything   | "<any>"        | "<any>"        | "any one token"
  other      | "<other>"      | "<other>"      | "a token that the parser doesn't mention"
  end        | "<end>"        | "<end>"        | "the end of the input"
  holds      | "<if "         | "<if 1>"       | "only if the answer to that note is yes"
  is_denied  | "<unless "     | "<unless 1>"   | "only if the answer to that note is no"
  note       | "<note "       | "<note 1>"     | "something that only the note describes"
  shadowed   | "<shadowed>"   | "<shadowed>"   | "the parser never gets here, and a warning says why"
  impossible | "<impossible>" | "<impossible>" | "no input gets past this"
}

fn key_lines(text: Str) -> List<Text> {
  marks = with_quotes_emptied(text)
  Mark.all
    .filter(mark => marks.contains(mark.sign))
    .map(mark => "{mark.form.pad_end(12)}   {mark.meaning}")
}

// A token's text is never a mark.
fn with_quotes_emptied(text: Str) -> Text {
  var kept = "", is_quoted = false, is_escaped = false
  for char in text.chars {
    is_quote = char == '"' and not is_escaped
    if is_quote or not is_quoted { kept.push_char(char) }
    if is_quote { is_quoted = not is_quoted }
    is_escaped = char == '\\' and not is_escaped
  }

  kept
}
