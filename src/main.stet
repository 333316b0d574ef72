// recover-grammar FILE --peek NAME --consume NAME
//
// Prints the grammar that a hand-written Python parser follows, and checks lines against it.
import cli
import io
import system
import ./catalog { Helper, Role }
import ./check { Answer, Checker, Finding }
import ./lexer { Lexer }
import ./recovery { Hints, Recovery }
import ./report { report }
import ./rules
import ./spellings { Spellings }
import ./syntax

type Names = List<Text> where it.size > 0, "is required"

// Recovers the grammar of a hand-written Python parser.
data Options {
  file: cli.File,
  peek: Names,  // a helper or an attribute that gives the next token, and leaves it there
  consume: Names,  // a helper that takes the next token, or insists on the one that it's given
  accept: List<Text>,  // a helper that takes the token it's given, only if that one is next
  at_end: List<Text>,  // a helper that says whether the input is used up
  end: List<Text>,  // a token that marks the end of the input (default: EOF)
  start: List<Text>,  // a function to start from (default: those that no other rule calls)
  check: cli.File?,  // a file whose lines are each to be judged as a whole input
  spell: cli.File?,  // a table for --check, with a kind and then its texts on each line
  answer: List<Answer>,  // settles a note for --check, as in 2=yes or 2=no
}
  where check is not none or spell is none, "--spell needs --check",
    check is not none or answer.is_empty(), "--answer needs --check"

Options is cli.Cli {
  file as "FILE",
  peek as "--peek NAME",
  consume as "--consume NAME",
  accept as "--accept NAME",
  at_end as "--at-end NAME",
  end as "--end TOKEN",
  start as "--start NAME",
  check as "--check FILE",
  spell as "--spell FILE",
  answer as "--answer ANSWER"
}

type Failure { exit_code: u8, message: Text }

fn Options.hints(self) -> Hints {
  var hints = Hints { helpers: [], starts: @start }
  if not @end.is_empty() { hints.end_names = @end }
  for role in Role.all {
    names = match role {
      :peek => @peek[..]
      :consume => @consume[..]
      :accept => @accept[..]
      :at_end => @at_end[..]
    }

    for name in names {
      if hints.helpers.any(helper => helper.name == name and helper.role != role) {
        fail Failure { exit_code: 2, message: "`{name}` is named as two kinds of helper" }
      }

      hints.helpers.push(Helper { name, role })
    }
  }

  hints
}

fn read_text(path: Path) -> Text {
  io.read_text(path) catch e { fail Failure { exit_code: 2, message: "{e}" } }
}

fn Options.findings(self, recovered: Recovery, end_names: [Text], text: Str) -> List<Finding> {
  table_text = if @spell is some(file) { read_text(file.path()) } else { "" }
  checker = Checker(
    recovered,
    Lexer(recovered, Spellings(table_text), end_names),
    @answer,
  ) catch e {
    message: Text = match e {
      spellings.TwoKinds { text: twice, first, second } =>
        "--spell lists `{twice}` under both {first} and {second}"
      lexer.MissingKinds { kinds } => "--spell has to list these kinds: {kinds.join(", ")}"
      check.AnswerError(:not_asked(note)) =>
        "--answer: the grammar has no <if {note}> or <unless {note}>"
      check.AnswerError(:both_ways(note)) => "--answer: note {note} is answered both yes and no"
    }

    fail Failure { exit_code: 2, message }
  }

  checker.findings(text.lines())
}

fn run(options: Options) -> u8 {
  hints = options.hints()
  source = io.read(options.file.path()) catch e { fail Failure { exit_code: 2, message: "{e}" } }
  recovered = recovery.recover(source, hints) catch e {
    problem: Text = match e {
      syntax.NotPython { line: some(line), message } => "line {line}: {message}"
      syntax.NotPython { line: none, message } => message
      catalog.UnusedHelper { name } => "there's no helper named `{name}`"
      rules.StartError(:no_rules) => "no function consumes a token"
      rules.StartError(:no_such_rule(name)) => "no function named `{name}` consumes a token"
    }

    fail Failure { exit_code: 1, message: "{options.file}: {problem}" }
  }

  file = options.check else {
    print(report(recovered))
    return 0
  }

  findings = options.findings(recovered, hints.end_names, read_text(file.path()))
  print(report(recovered, check.listing("{file}", findings)))
  if check.tally(findings).refused > 0 { 4 } else { 0 }
}

fn print(text: Str) {
  io.with_stdout(add => add(text)) catch e {
    fail Failure { exit_code: 3, message: "the output is incomplete: {e}" }
  }
}

fn main() -> u8 {
  options = cli.read<Options>("recover-grammar") catch e { return cli.report(e) }
  run(options) catch failure {
    io.report(failure.exit_code, "recover-grammar: {system.unquoted_line(failure.message)}")
  }
}
