// recover-grammar FILE --peek NAME --consume NAME
//
// Prints the grammar that a hand-written Python parser follows, and checks lines against it.
import cli
import io
import system
import ./catalog { Helper, Role }
import ./check { Answer, Checker }
import ./lexer { Lexer, MissingKinds }
import ./recovery { Hints, Recovery }
import ./report { report }
import ./rules
import ./spellings { Spellings }
import ./syntax
import ./typist { Typist }

type Names = List<Text> where it.size > 0, "is required"

// Recovers the grammar of a hand-written Python parser.
data Options {
  file: cli.File,
  peek: Names,  // a helper or an attribute that gives the next token, and leaves it there
  consume: Names,  // a helper that takes the next token, or insists on the one that it's given
  accept: List<Text>,  // a helper that takes the token it's given, only if that one is next
  at_end: List<Text>,  // a helper that says whether the input is used up
  end: List<Text>,  // a token that marks the end of the input (default: EOF)
  start: List<Text>,  // a function to start from (default: those that no other rule calls)
  check: cli.File?,  // a file whose lines are each to be judged as a whole input
  typed: Bool,  // show the examples as they'd be typed, and not as lists of tokens
  spell: cli.File?,  // a table for --check or --typed, with a kind and then its texts on each line
  answer: List<Answer>,  // settles a note for --check, as in 2=yes or 2=no
}
  where check is not none or typed or spell is none, "--spell needs --check or --typed",
    check is not none or answer.is_empty(), "--answer needs --check"

Options is cli.Cli {
  file as "FILE",
  peek as "--peek NAME",
  consume as "--consume NAME",
  accept as "--accept NAME",
  at_end as "--at-end NAME",
  end as "--end TOKEN",
  start as "--start NAME",
  check as "--check FILE",
  spell as "--spell FILE",
  answer as "--answer ANSWER"
}

type Failure { exit_code: u8, message: Text }

fn Options.hints(self) -> Hints {
  var hints = Hints { helpers: [], starts: @start }
  if not @end.is_empty() { hints.end_names = @end }
  for role in Role.all {
    names = match role {
      :peek => @peek[..]
      :consume => @consume[..]
      :accept => @accept[..]
      :at_end => @at_end[..]
    }

    for name in names {
      if hints.helpers.any(helper => helper.name == name and helper.role != role) {
        fail Failure { exit_code: 2, message: "`{name}` is named as two kinds of helper" }
      }

      hints.helpers.push(Helper { name, role })
    }
  }

  hints
}

fn read_text(path: Path) -> Text {
  io.read_text(path) catch e { fail Failure { exit_code: 2, message: "{e}" } }
}

fn Options.lexer(self, recovered: Recovery, end_names: [Text]) -> Lexer {
  table_text = if @spell is some(file) { read_text(file.path()) } else { "" }
  Lexer(recovered, Spellings(table_text), end_names) catch e {
    message: Text = match e {
      spellings.TwoKinds { text, first, second } =>
        "--spell lists `{text}` under both {first} and {second}"
      MissingKinds { kinds } => "--spell has to list these kinds: {kinds.join(", ")}"
    }

    fail Failure { exit_code: 2, message }
  }
}

fn Options.checker(self, recovered: Recovery, take lexer: Lexer) -> Checker {
  Checker(recovered, lexer, @answer) catch e {
    message: Text = match e {
      :not_asked(note) => "--answer: the grammar has no <if {note}> or <unless {note}>"
      :both_ways(note) => "--answer: note {note} is answered both yes and no"
    }

    fail Failure { exit_code: 2, message }
  }
}

fn run(options: Options) -> u8 {
  hints = options.hints()
  source = io.read(options.file.path()) catch e { fail Failure { exit_code: 2, message: "{e}" } }
  recovered = recovery.recover(source, hints) catch e {
    problem: Text = match e {
      syntax.NotPython { line: some(line), message } => "line {line}: {message}"
      syntax.NotPython { line: none, message } => message
      catalog.UnusedHelper { name } => "there's no helper named `{name}`"
      rules.StartError(:no_rules) => "no function consumes a token"
      rules.StartError(:no_such_rule(name)) => "no function named `{name}` consumes a token"
    }

    fail Failure { exit_code: 1, message: "{options.file}: {problem}" }
  }

  if options.check is none and not options.typed {
    print(report(recovered))
    return 0
  }

  text = if options.check is some(file) { read_text(file.path()) } else { "" }
  lexer = options.lexer(recovered, hints.end_names)
  typist: Typist? = if options.typed { Typist(recovered, lexer) } else { none }
  file = options.check else {
    print(report(recovered, [], typist))
    return 0
  }

  findings = options.checker(recovered, lexer).findings(text.lines())
  print(report(recovered, check.listing("{file}", findings), typist))
  if check.tally(findings).refused > 0 { 4 } else { 0 }
}

fn print(text: Str) {
  io.with_stdout(add => add(text)) catch e {
    fail Failure { exit_code: 3, message: "the output is incomplete: {e}" }
  }
}

fn main() -> u8 {
  options = cli.read<Options>("recover-grammar", reject_repeats: true) catch e {
    return cli.report(e)
  }

  run(options) catch failure {
    io.report(failure.exit_code, "recover-grammar: {system.unquoted_line(failure.message)}")
  }
}
