import random
import ./conditions { Condition }
import ./flow { Rule, Step }
import ./samples { parser_of, recovery_of }

// `answers` go by the notes' source.
fn judge_of(source: Str, answers: [(Text, Bool)]) -> Judge {
  recovered = recovery_of(source)
  notes = recovered.notes().keys()
  settled = Map.of_pairs(answers.flat_map(((asked, answer)) => {
    notes.filter(note => note.source == asked).map(note => (note, answer))
  }))

  Judge(recovered.parser, recovered.beginnings, 0, settled, has_false_ends: false)
}

fn line_of(letters: Str) -> List<Token> {
  letters.char_list().map(letter => Token.ordinary("\"{letter}\"", none))
}

fn verdict(source: Str, letters: Str, answers: [(Text, Bool)] = []) -> Text {
  match judge_of(source, answers).verdict(line_of(letters)) {
    :fits => "fits"
    :depends(open) => "depends on {open.map(note => note.source).join(", ")}"
    :refused(at, _) => "refused at {at}"
  }
}

fn expected(source: Str, letters: Str, answers: [(Text, Bool)] = []) -> Text {
  :refused(_, passing) =
    judge_of(source, answers).verdict(line_of(letters)) else panic("the line is refused")
  passing.terms().sorted().join(" ").replace(`"`, "")
}

test "a line has to be read to its end" {
  source = "def rule(): expect('a'), accept('b')"
  expect verdict(source, each("a", "ab")) == "fits"
  expect verdict(source, each("", "b")) == "refused at 0"
  expect verdict(source, "abb") == "refused at 2"
}

test "the parser doesn't go back to an option, a turn of a loop or an alternative" {
  expect verdict("def rule(): accept('a'), expect('a')", "a") == "refused at 1"
  expect verdict("def rule():\n  while accept('a'): pass\n  expect('a', 'b')", "aa")
    == "refused at 2"
  expect verdict("def rule(): expect('b') if accept('a') else (advance(), expect('c'))", "ac")
    == "refused at 1"
}

test "it looks as far ahead as the parser does" {
  source = "def rule(): (expect('a'), advance()) if peek(1) == '=' else (expect('a'), expect('b'))"
  expect verdict(source, each("a=", "ab")) == "fits"
  expect verdict(source, "ac") == "refused at 1"
}

test "a line only depends on notes if some readings take it and some don't" {
  source = "def rule():\n  if not (lax and accept('x')): expect('a')\n  if accept('!'): assert bang"
  expect verdict(source, "a") == "fits"
  expect verdict(source, "x") == "depends on lax"
  expect verdict(source, "a!") == "depends on lax, bang"
  expect verdict(source, "xx") == "refused at 1"
  expect verdict(source, "x!", [("lax", true)]) == "depends on bang"
  expect verdict(source, "x!", [("lax", true), ("bang", true)]) == "fits"
  expect verdict(source, "x!", [("lax", false)]) == "refused at 0"
}

test "a note may go another way each time" {
  source = "def rule(): item(), item()\ndef item(): expect('a') if high else expect('b')"
  expect verdict(source, "ab") == "depends on high"
  expect verdict(source, "ab", [("high", true)]) == "refused at 1"
}

test "a note isn't met if the test before it settles the condition" {
  source = "def rule():\n  if peek() == 'x' and lax: advance()\n  expect('a')\n  assert sure"
  expect verdict(source, "a") == "depends on sure"
  expect verdict(source, "xa") == "depends on lax, sure"
}

test "a reading that reaches a call that can't be followed may succeed or fail" {
  source = "def rule():\n  expect('a')\n  if accept('/'): table[1](), expect('b')"
  expect verdict(source, "a") == "fits"
  expect verdict(source, each("a/", "a/b", "a/xyz")) == "depends on table[1]()"
  expect verdict(source, "b/") == "refused at 0"
}

test "a token that's only read in order to raise an error isn't got past" {
  failing = each("raise E(token)", "complain()")
  source = "def rule():\n  if accept('a'): return\n  token = advance()\n  {failing}"
  expect verdict("{source}\ndef complain(): advance(); raise E", "bc") == "refused at 0"
}

test "a reading that never ends doesn't take the line, unless an open note may end it" {
  expect verdict("def rule():\n  while peek() != ')': advance()\n  advance()", "ab")
    == "refused at 2"
  expect verdict("def rule():\n  if peek() == 'a': rule()\n  advance()", "a") == "refused at 0"
  expect verdict("def rule():\n  while odd and peek() == 'a': accept('b')\n  advance()", "a")
    == "fits"
  expect verdict("def rule():\n  if odd:\n    while peek() == 'a': pass\n  advance()", "a")
    == "depends on odd"
}

test "a rule that calls itself first may do so any number of times" {
  source = "def rule():\n  if more: rule()\n  expect('a')"
  expect verdict(source, "aaa") == "depends on more"
  expect verdict(source, "aab") == "refused at 2"
}

test "neither many notes nor deep nesting is a problem" {
  choice = "def rule():\n  while peek(): expect('a') if high else expect('a', 'b')"
  expect verdict(choice, "a".repeat(500)) == "fits"
  nested = "def rule():\n  if accept('('): rule(), expect(')')"
  expect verdict(nested, "(".repeat(50_000) + ")".repeat(50_000)) == "fits"
}

test "what's expected comes from every reading that gets furthest, and every rule under way" {
  source = """
    def rule(): item(), accept("!"), lax and accept("?")
    def item(): expect("a"), accept(":")
    """
  expect expected(source, each("", "x")) == "a"
  expect expected(source, "ax") == "! : ? <end>"
  expect expected(source, "a:x", [("lax", false)]) == "! <end>"
  expect expected(source, "a?x") == "<end>"
}

test "a token that only a peek ahead looks for is expected" {
  source = "def rule(): (expect('a'), advance()) if peek(1) == '=' else (expect('a'), expect('b'))"
  expect expected(source, each("a", "ac")) == "= b"
}

test "a token is got past, or expected, if it would be with some tokens after it" {
  source = "def rule(): expect('a') if peek(1) == '=' else expect('b')"
  expect expected(source, each("x=", "x")) == "a b"
  expect verdict(source, each("a", "ax", "b=")) == "refused at 1"
  expect expected(source, each("a", "ax")) == "<impossible>"
  expect expected(source, "b=") == "<end>"
}

test "the tokens after it have to pass every test on the way, in whichever rule" {
  source = """
    def rule():
        if peek(1) == "=" and peek(2) == "x": item(), advance(), advance()
        else: expect("z")
    def item():
        if peek(1) != "=": expect("a")
        elif peek(2) == "y": expect("b")
        else: expect("c")
    """
  expect expected(source, each("a=x", "b=y", "")) == "c z"
  expect expected(source, "cx") == "="
  expect expected(source, "c=y") == "x"
}

test "none of the tokens after it comes after the end" {
  source = "def rule():\n  assert peek(2) == 'x'\n  expect('a') if peek(1) is None else expect('b')"
  expect expected(source, "axx") == "b"
}

test "a token is got past if those after it could lead to a call that can't be followed" {
  source = "def rule(): table[1]() if peek(2) == '/' else expect('a')"
  expect verdict(source, "xyz") == "refused at 2"
  expect expected(source, "xyz") == "/"
}

test "many peeks far ahead aren't a problem" {
  asked = List.filled_by(15, at => "  if peek({at + 1}) == 'x' and peek({15 - at}) == 'y': print()")
  source = "def rule():\n{asked.join("\n")}\n  assert peek(16) == '!'\n  while peek(): advance()"
  parser = parser_of(source)
  judge = Judge(parser, beginnings.of_rules(parser), 0, Answers(), has_false_ends: false)
  expect judge.verdict(line_of("a".repeat(20))) == :refused(16, tokens.of_kind(`"!"`))
}

test "a token that an earlier test turns away isn't expected" {
  expect expected("def rule():\n  assert peek() != 'a'\n  expect('a', 'b')", "x") == "b"
  expect expected("def rule():\n  assert peek() not in 'ab'\n  advance()", "a")
    == "<any> - ( a | b )"
  expect expected("def rule():\n  if accept('a'): raise E\n  expect('b')", "a") == "b"
  expect expected("def rule(): expect('a'); assert lax", "a", [("lax", false)]) == "<impossible>"
}

test "a rule that two callers share gives each of them only its own tokens" {
  expect expected(
    """
      def rule():
          if peek() == "a": marks(), expect("a", "c")
          elif peek() in "bc": marks(), expect("b")
          else: raise E
      def marks(): accept("*")
      """,
    "x",
  ) == "a b"
}

test "a token that leads to a call that can't be followed is expected" {
  expect expected("def rule(): table[1]() if peek() == '/' else expect('a')", "x") == "/ a"
}

// Draws a rule's flowchart, which asks about the next three tokens and about one note.
fn random_rule(edit rng: random.Rng) -> Rule {
  var nodes: List<Node> = [Node { line: 0, step: :loop_start, next: [1] }]
  size = 8
  for at in 1..size {
    later = at + 1 + rng.below(size + 1 - at)
    (step, next): (Step, List<Int>) = match rng.below(20) {
      0..=9 => (:branch(random_condition(edit rng)), [at + 1, later])
      10..=14 => (:consume, [at + 1])
      15..=16 => (:call(rng.below(3)), [at + 1])
      17 => (:loop_again(0), [])
      18 if rng.below(3) == 0 => (:unfollowed(Note { ..asked_note, kind: :unfollowed }), [at + 1])
      else => (:reject, [])
    }

    nodes.push(Node { line: 0, step, next })
  }

  nodes += [Node { line: 0, step: :finish, next: [] }, Node { line: 0, step: :reject, next: [] }]
  Rule { name: "", line: 0, nodes, notes: [], declined: tokens.nothing() }
}

const asked_note = Note { line: 0, source: "", kind: :condition }

fn random_condition(edit rng: random.Rng) -> Condition {
  condition: Condition = match rng.below(10) {
    0..=2 => :all_of([random_condition(edit rng), random_condition(edit rng)])
    3 => :note(asked_note, true)
    else => :ahead(rng.below(3), tokens.like((line_of("ab") + [:end])[rng.below(3)]))
  }

  if rng.below(2) == 0 { condition } else { condition.opposite() }
}

fn short_lines(most: Int) -> List<List<Token>> {
  if most == 0 { return [[]] }
  [[]] + short_lines(most - 1).flat_map(rest => line_of("abz").map(token => [token] + rest))
}

// The slow way to see whether the last of these tokens is got past: it tries all that could follow.
fn is_got_past(judge: Judge, start: [Token]) -> Bool {
  short_lines(2).any(rest => {
    line = start + rest
    readings = Readings(judge.parser, judge.rule, line, judge.answers)
    readings.states.any(state => {
      state.position >= start.size or judge.parser.node(state.place).step is :unfollowed(_)
    })
  })
}

test "a refusal agrees with trying every way for the line to go on" (seed: u32, answer: Bool?) {
  var rng = random.new(seed), answers = Answers()
  if answer is some(given) { answers[asked_note] = given }
  parser = Parser { rules: List.filled_by(3, _ => random_rule(edit rng)), start_count: 1 }
  judge = Judge(parser, beginnings.of_rules(parser), 0, answers, has_false_ends: false)
  for line in short_lines(3) {
    :refused(at, passing) = judge.verdict(line) else continue
    expect at == 0 or is_got_past(judge, line[..at])
    expect at == line.size or not is_got_past(judge, line[..at + 1])
    for token in line_of("abz") {
      expect passing.has(token) == is_got_past(judge, line[..at] + [token])
    }
  }
}
