import ./samples { recovery_of }
import ./spellings { Spellings }

fn checker_of(source: Str, table_text: Str, answers: [Answer]) -> Checker {
  recovered = recovery_of(source)
  Checker(recovered, Lexer(recovered, Spellings(table_text), ["EOF"]), answers)
}

fn checked(source: Str, text: Str, table_text: Str = "", answers: [Answer] = []) -> Text {
  listing("f", checker_of(source, table_text, answers).findings(text.lines())).join("\n")
}

// Returns what's said of one line.
fn said(source: Str, line: Str, table_text: Str = "", answers: [Answer] = []) -> Text {
  checked(source, line, table_text, answers).lines()[0].trim_prefix("f:1: ")
}

fn yes(number: Int) -> Answer { Answer { number, is_yes: true } }
fn no(number: Int) -> Answer { Answer { number, is_yes: false } }

const with_notes = """
  def rule():
      item()
      if early: print("this makes no difference")
      if accept("!"): assert bang
      if accept("/"): table[1]()
  def item():
      if not (lax and accept("x")): expect("ā")
  """

test "blank lines keep their numbers but aren't counted, and a line that fits is only counted" {
  expect checked(with_notes, "\u{feff}ā\r\n\r\n \t\r\nā!\r\nā ā\r\nā") == """
    f:4: depends on notes 2, 4
    f:5: refused at column 3: found "ā", expected "!" | "/" | <end>
    fit 2, depend 1, refused 1
    """
  expect checked(with_notes, "") == "fit 0, depend 0, refused 0"
}

test "an answer settles a note, and may be given twice" {
  expect said(with_notes, "x!/", answers: [yes(4), yes(4)]) == "depends on notes 2, 3"
  expect said(with_notes, "x", answers: [no(4)]) == `refused at column 1: found "x", expected "ā"`
}

test "only a note that has an <if> or an <unless> can be answered, and only one way" {
  number = each(0, 1, 3, 5)
  expect checked(with_notes, "", answers: [yes(number)]) fails AnswerError.not_asked(number)
  expect checked(with_notes, "", answers: [yes(2), no(4), no(2)]) fails AnswerError.both_ways(2)
}

test "a note that has no mark isn't listed, even if it's in the flowchart" {
  source = "def rule():\n  if loud and peek() == 'a': print()\n  advance()\n  assert sure"
  expect said(source, "a") == "depends on note 2"
}

test "a handler's <note> is open even if its <if> is answered" {
  source = "def rule():\n  try: expect('a')\n  except E: expect('b')"
  expect said(source, "b", answers: [yes(1)]) == "depends on note 1"
}

test "the end is in the column after the last character" {
  source = "def rule(): expect('ā'), accept('NEWLINE'), expect('b')"
  expect said(source, "ā  ", "NEWLINE")
    == `refused at column 4: found <end>, expected NEWLINE | "b"`
  expect said(source, "ā  ", `NEWLINE \n`) == `refused at column 4: found <end>, expected "b"`
}

test "what's expected is written like a beginning, in the order in which it's first printed" {
  source = """
    def rule():
        expect("z"), accept("STOP")
        expect("/"), item()
    def item():
        if peek().text == "h": raise E
        if peek().kind == "NAME" and peek().text == "if": return advance()
        expect("VOWEL", "STOP", "z")
    """
  expect said(source, "z/h", "STOP h\nVOWEL\nNAME")
    == `refused at column 3: found "h", expected "z" - "h" | STOP - "h" | NAME:"if" | VOWEL - "h"`
  expect said("def rule():\n  if peek() == 'a': raise E\n  advance()", "a")
    == `refused at column 1: found "a", expected <any> - "a" | <end>`
}

test "a token that only looks like the end may be got past, and have others after it" {
  source = "def rule():\n  assert peek(1) == 'EOF' and peek(2) == 'x'\n  while lax: advance()"
  expect said(source, "a;y", "EOF ;") == `refused at column 3: found "y", expected "x"`
  expect said(source, "a;y") == `refused at column 1: found "a", expected <impossible>`
}

test "lines are read as the first rule that's printed" {
  // The last is the first start that's found, since nothing calls it.
  source =
    "def one(): expect('a'), accept('+') and two()\ndef two(): one()\ndef last(): expect('b')"
  expect checked(source, "a+a") == "fit 1, depend 0, refused 0"
}

test "a line that a shadowed alternative could derive is listed, whatever its verdict" {
  source = """
    def rule():
        while peek() not in ("!", None): segment()
        if accept("!"): assert bang
    def segment():
        if peek() in "nk": advance()
        elif accept("n"): expect("k", "g")
        elif accept("k"): expect("w")
        else: raise E
    """
  expect checked(source, "kn\nnk\nnk!\nkwng\nkwg") == """
    f:2: fits; may be meant for the alternative on line 6
    f:3: depends on note 1; may be meant for the alternative on line 6
    f:4: refused at column 2: found "w", expected "!" | "n" | "k" | <end>; may be meant for the alternatives on lines 6, 7
    f:5: refused at column 2: found "w", expected "!" | "n" | "k" | <end>
    fit 2, depend 1, refused 2
    """
}

// Returns a rule with helpers that take a kind or a text.
fn with_either(rule: Str) -> Text {
  """
    def rule():
        {rule}
    def peek(wanted): return wanted in (tokens[0].kind, tokens[0].text)
    def advance(wanted=None): assert not wanted or wanted in (tokens[0].kind, tokens[0].text)
    """
}

test "a word that may be a kind or a text is printed once, and expected once" {
  source = with_either(
    "while not peek('>'): advance('SEGMENT')\n    advance('>'); assert not peek('>'); advance()"
  )
  expect samples.grammar_of(source) == `rule = { SEGMENT } ">" ( <any> - ">" )`
  kinds = "SEGMENT p\nARROW >"
  expect said(source, "pV", kinds) == `refused at column 2: found "V", expected SEGMENT | ">"`
  expect said(source, "p>>", kinds)
    == `refused at column 3: found ">", expected <any> - ">" | <end>`
}

test "it's printed as a text where the token is known to have another kind" {
  source = with_either(
    "assert peek('CLASS')\n    if peek('V'): advance(), advance('>')\n    else: advance()"
  )
  expect samples.grammar_of(source) == `rule = CLASS:"V" ">" | CLASS - "V"`
  expect said(source, "V>", "CLASS V C\nARROW >") == "fit 1, depend 0, refused 0"
}

test "a name with no quotes is only a kind" {
  expect said(with_either("advance('CV')"), "CV", "CV\nSHAPE CV")
    == `refused at column 1: found "CV", expected CV`
}
