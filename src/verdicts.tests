import ./samples { recovery_of }

// Each letter is a token, and `answers` go by the notes' source.
fn verdict(source: Str, letters: Str, answers: [(Text, Bool)] = []) -> Text {
  recovered = recovery_of(source)
  notes = recovered.notes().keys()
  settled = Map.of_pairs(answers.flat_map(((asked, answer)) => {
    notes.filter(note => note.source == asked).map(note => (note, answer))
  }))

  line = letters.char_list().map(letter => Token.ordinary("\"{letter}\"", none))
  match Judge(recovered.parser, recovered.beginnings, 0, settled).verdict(line) {
    :fits => "fits"
    :depends(open) => "depends on {open.map(note => note.source).join(", ")}"
    :refused(at) => "refused at {at}"
  }
}

test "a line has to be read to its end" {
  source = "def rule(): expect('a'), accept('b')"
  expect verdict(source, each("a", "ab")) == "fits"
  expect verdict(source, each("", "b")) == "refused at 0"
  expect verdict(source, "abb") == "refused at 2"
}

test "the parser doesn't go back to an option, a turn of a loop or an alternative" {
  expect verdict("def rule(): accept('a'), expect('a')", "a") == "refused at 1"
  expect verdict("def rule():\n  while accept('a'): pass\n  expect('a', 'b')", "aa")
    == "refused at 2"
  expect verdict("def rule(): expect('b') if accept('a') else (advance(), expect('c'))", "ac")
    == "refused at 1"
}

test "it looks as far ahead as the parser does" {
  source = "def rule(): (expect('a'), advance()) if peek(1) == '=' else (expect('a'), expect('b'))"
  expect verdict(source, each("a=", "ab")) == "fits"
  expect verdict(source, "ac") == "refused at 1"
}

test "a line only depends on notes if some readings take it and some don't" {
  source = "def rule():\n  if not (lax and accept('x')): expect('a')\n  if accept('!'): assert bang"
  expect verdict(source, "a") == "fits"
  expect verdict(source, "x") == "depends on lax"
  expect verdict(source, "a!") == "depends on lax, bang"
  expect verdict(source, "xx") == "refused at 1"
  expect verdict(source, "x!", [("lax", true)]) == "depends on bang"
  expect verdict(source, "x!", [("lax", true), ("bang", true)]) == "fits"
  expect verdict(source, "x!", [("lax", false)]) == "refused at 0"
}

test "a note may go another way each time" {
  source = "def rule(): item(), item()\ndef item(): expect('a') if high else expect('b')"
  expect verdict(source, "ab") == "depends on high"
  expect verdict(source, "ab", [("high", true)]) == "refused at 1"
}

test "a note isn't met if the test before it settles the condition" {
  source = "def rule():\n  if peek() == 'x' and lax: advance()\n  expect('a')\n  assert sure"
  expect verdict(source, "a") == "depends on sure"
  expect verdict(source, "xa") == "depends on lax, sure"
}

test "a reading that reaches a call that can't be followed may succeed or fail" {
  source = "def rule():\n  expect('a')\n  if accept('/'): table[1](), expect('b')"
  expect verdict(source, "a") == "fits"
  expect verdict(source, each("a/", "a/b", "a/xyz")) == "depends on table[1]()"
  expect verdict(source, "b/") == "refused at 0"
}

test "a token that's only read in order to raise an error isn't got past" {
  failing = each("raise E(token)", "complain()")
  source = "def rule():\n  if accept('a'): return\n  token = advance()\n  {failing}"
  expect verdict("{source}\ndef complain(): advance(); raise E", "bc") == "refused at 0"
}

test "a reading that never ends doesn't take the line, unless an open note may end it" {
  expect verdict("def rule():\n  while peek() != ')': advance()\n  advance()", "ab")
    == "refused at 2"
  expect verdict("def rule():\n  if peek() == 'a': rule()\n  advance()", "a") == "refused at 0"
  expect verdict("def rule():\n  while odd and peek() == 'a': accept('b')\n  advance()", "a")
    == "fits"
  expect verdict("def rule():\n  if odd:\n    while peek() == 'a': pass\n  advance()", "a")
    == "depends on odd"
}

test "a rule that calls itself first may do so any number of times" {
  source = "def rule():\n  if more: rule()\n  expect('a')"
  expect verdict(source, "aaa") == "depends on more"
  expect verdict(source, "aab") == "refused at 2"
}

test "neither many notes nor deep nesting is a problem" {
  choice = "def rule():\n  while peek(): expect('a') if high else expect('a', 'b')"
  expect verdict(choice, "a".repeat(500)) == "fits"
  nested = "def rule():\n  if accept('('): rule(), expect(')')"
  expect verdict(nested, "(".repeat(50_000) + ")".repeat(50_000)) == "fits"
}
