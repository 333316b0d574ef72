import ./samples { recovery_of }

// `answers` go by the notes' source.
fn judge_of(source: Str, answers: [(Text, Bool)]) -> Judge {
  recovered = recovery_of(source)
  notes = recovered.notes().keys()
  settled = Map.of_pairs(answers.flat_map(((asked, answer)) => {
    notes.filter(note => note.source == asked).map(note => (note, answer))
  }))

  Judge(recovered.parser, recovered.beginnings, 0, settled)
}

fn line_of(letters: Str) -> List<Token> {
  letters.char_list().map(letter => Token.ordinary("\"{letter}\"", none))
}

fn verdict(source: Str, letters: Str, answers: [(Text, Bool)] = []) -> Text {
  match judge_of(source, answers).verdict(line_of(letters)) {
    :fits => "fits"
    :depends(open) => "depends on {open.map(note => note.source).join(", ")}"
    :refused(at) => "refused at {at}"
  }
}

fn expected(source: Str, letters: Str, answers: [(Text, Bool)] = []) -> Text {
  (judge, line) = (judge_of(source, answers), line_of(letters))
  :refused(at) = judge.verdict(line) else panic("the line is refused")
  judge.expected(line, at).terms().sorted().join(" ").replace(`"`, "")
}

test "a line has to be read to its end" {
  source = "def rule(): expect('a'), accept('b')"
  expect verdict(source, each("a", "ab")) == "fits"
  expect verdict(source, each("", "b")) == "refused at 0"
  expect verdict(source, "abb") == "refused at 2"
}

test "the parser doesn't go back to an option, a turn of a loop or an alternative" {
  expect verdict("def rule(): accept('a'), expect('a')", "a") == "refused at 1"
  expect verdict("def rule():\n  while accept('a'): pass\n  expect('a', 'b')", "aa")
    == "refused at 2"
  expect verdict("def rule(): expect('b') if accept('a') else (advance(), expect('c'))", "ac")
    == "refused at 1"
}

test "it looks as far ahead as the parser does" {
  source = "def rule(): (expect('a'), advance()) if peek(1) == '=' else (expect('a'), expect('b'))"
  expect verdict(source, each("a=", "ab")) == "fits"
  expect verdict(source, "ac") == "refused at 1"
}

test "a line only depends on notes if some readings take it and some don't" {
  source = "def rule():\n  if not (lax and accept('x')): expect('a')\n  if accept('!'): assert bang"
  expect verdict(source, "a") == "fits"
  expect verdict(source, "x") == "depends on lax"
  expect verdict(source, "a!") == "depends on lax, bang"
  expect verdict(source, "xx") == "refused at 1"
  expect verdict(source, "x!", [("lax", true)]) == "depends on bang"
  expect verdict(source, "x!", [("lax", true), ("bang", true)]) == "fits"
  expect verdict(source, "x!", [("lax", false)]) == "refused at 0"
}

test "a note may go another way each time" {
  source = "def rule(): item(), item()\ndef item(): expect('a') if high else expect('b')"
  expect verdict(source, "ab") == "depends on high"
  expect verdict(source, "ab", [("high", true)]) == "refused at 1"
}

test "a note isn't met if the test before it settles the condition" {
  source = "def rule():\n  if peek() == 'x' and lax: advance()\n  expect('a')\n  assert sure"
  expect verdict(source, "a") == "depends on sure"
  expect verdict(source, "xa") == "depends on lax, sure"
}

test "a reading that reaches a call that can't be followed may succeed or fail" {
  source = "def rule():\n  expect('a')\n  if accept('/'): table[1](), expect('b')"
  expect verdict(source, "a") == "fits"
  expect verdict(source, each("a/", "a/b", "a/xyz")) == "depends on table[1]()"
  expect verdict(source, "b/") == "refused at 0"
}

test "a token that's only read in order to raise an error isn't got past" {
  failing = each("raise E(token)", "complain()")
  source = "def rule():\n  if accept('a'): return\n  token = advance()\n  {failing}"
  expect verdict("{source}\ndef complain(): advance(); raise E", "bc") == "refused at 0"
}

test "a reading that never ends doesn't take the line, unless an open note may end it" {
  expect verdict("def rule():\n  while peek() != ')': advance()\n  advance()", "ab")
    == "refused at 2"
  expect verdict("def rule():\n  if peek() == 'a': rule()\n  advance()", "a") == "refused at 0"
  expect verdict("def rule():\n  while odd and peek() == 'a': accept('b')\n  advance()", "a")
    == "fits"
  expect verdict("def rule():\n  if odd:\n    while peek() == 'a': pass\n  advance()", "a")
    == "depends on odd"
}

test "a rule that calls itself first may do so any number of times" {
  source = "def rule():\n  if more: rule()\n  expect('a')"
  expect verdict(source, "aaa") == "depends on more"
  expect verdict(source, "aab") == "refused at 2"
}

test "neither many notes nor deep nesting is a problem" {
  choice = "def rule():\n  while peek(): expect('a') if high else expect('a', 'b')"
  expect verdict(choice, "a".repeat(500)) == "fits"
  nested = "def rule():\n  if accept('('): rule(), expect(')')"
  expect verdict(nested, "(".repeat(50_000) + ")".repeat(50_000)) == "fits"
}

test "what's expected comes from every reading that gets furthest, and every rule under way" {
  source = """
    def rule(): item(), accept("!"), lax and accept("?")
    def item(): expect("a"), accept(":")
    """
  expect expected(source, each("", "x")) == "a"
  expect expected(source, "ax") == "! : ? <end>"
  expect expected(source, "a:x", [("lax", false)]) == "! <end>"
  expect expected(source, "a?x") == "<end>"
}

test "a token that only a peek ahead looks for is expected" {
  source = "def rule(): (expect('a'), advance()) if peek(1) == '=' else (expect('a'), expect('b'))"
  expect expected(source, each("a", "ac")) == "= b"
}

test "what's expected is tried with the rest of the line as it is" {
  source = "def rule(): expect('a') if peek(1) == '=' else expect('b')"
  expect expected(source, "x=") == "a"
  expect expected(source, "a") == "b"
}

test "a token that an earlier test turns away isn't expected" {
  expect expected("def rule():\n  assert peek() != 'a'\n  expect('a', 'b')", "x") == "b"
  expect expected("def rule():\n  assert peek() not in 'ab'\n  advance()", "a")
    == "<any> - ( a | b )"
  expect expected("def rule():\n  if accept('a'): raise E\n  expect('b')", "a") == "b"
  expect expected("def rule(): expect('a'); assert lax", "a", [("lax", false)]) == "<impossible>"
}

test "a rule that two callers share gives each of them only its own tokens" {
  expect expected(
    """
      def rule():
          if peek() == "a": marks(), expect("a", "c")
          elif peek() in "bc": marks(), expect("b")
          else: raise E
      def marks(): accept("*")
      """,
    "x",
  ) == "a b"
}

test "a token that leads to a call that can't be followed is expected" {
  expect expected("def rule(): table[1]() if peek() == '/' else expect('a')", "x") == "/ a"
}
