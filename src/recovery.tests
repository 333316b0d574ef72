import ./samples { grammar_of, recovery_of }
import ./warnings { warnings }

type Letter = a | b | c | d

// The ways of writing the same choice.
type Style =
  | elif_chain
  | early_returns
  | nested_else
  | cases
  | accepted
  | read_first
  | texts
  | enum_members

fn choice_in(style: Style, letters: [Letter]) -> Text {
  var lines: List<Text> = ["def rule():"], indent = "  "
  if style is :read_first { lines.push("  token = advance()") }
  if style is :cases { lines.push("  match peek():") }
  for at, letter in letters {
    name = if style is :enum_members { printed(style, letter) } else { "'{letter.name}'" }
    action = "expect('T{at}')"
    lines.push(match style {
      :elif_chain =>
        "  {if at == 0 { "if" } else { "elif" }} peek() == {name}: return advance(), {action}"
      :early_returns => "  if peek() in [{name}]: return advance(), {action}"
      :nested_else =>
        "{indent}if peek() == {name}: return advance(), {action}\n{indent}else:\n{indent} pass"
      :cases => "    case {name}: return advance(), {action}"
      :accepted => "  if accept({name}): return {action}"
      :read_first => "  if token == {name}: return {action}"
      :texts => "  if peek().text == {name}: return advance(), {action}"
      :enum_members => "  if peek().type is {name}: return advance(), {action}"
    })

    indent += " "
  }

  "{lines.join("\n")}\n  raise E"
}

fn printed(style: Style, letter: Letter) -> Text {
  if style is :enum_members { "Kind.{letter.name}" } else { "\"{letter.name}\"" }
}

type Letters = List<Letter> where 1 <= it.size <= 6

test "alternatives keep their order, and just the repeated ones are shadowed" (
  style: Style,
  letters: Letters,
) {
  expected = List.filled_by(letters.size, at => {
    mark = if letters[..at].has(letters[at]) { "<shadowed> " } else { "" }
    "{mark}{printed(style, letters[at])} T{at}"
  })

  source = choice_in(style, letters)
  expect grammar_of(source).words().list().join(" ") == "rule = {expected.join(" | ")}"

  recovered = recovery_of(source)
  expect warnings(recovered.parser, recovered.shadows).size == letters.size - Set.of(letters).size
}

test "alternatives that go back on an error keep their order, and none is shadowed" (
  letters: Letters,
) {
  tries = List.filled_by(letters.size, at => """
      try: return self.expect('{letters[at].name}'), self.expect('T{at}')
      except SyntaxError: self.pos = start
    """)
  source = "def rule(self):\n  start = self.pos\n{tries.join("\n")}\n  raise E"
  helper = "def advance(): self.pos += 1"
  expected = List.filled_by(letters.size, at => "<unless {at + 1}> \"{letters[at].name}\" T{at}")
  recovered = recovery_of("{source}\n{helper}")
  expect samples.grammar_in(recovered).words().list().join(" ") == "rule = {expected.join(" | ")}"
  expect recovered.shadows.is_empty()
}

test "the parts of an `or` keep their order, even if only some of them read" {
  first = each(`peek() == "a"`, "strict", "is_a()")
  guard = if first == "strict" { "<if 1>" } else { `&"a"` }
  expect grammar_of("""
    def rule():
        if {first} or accept("b"): item()
        else: expect("c")
    def is_a(): return peek() == "a"
    def item(): advance()
    """)
    == "rule = {guard} item | \"b\" item | \"c\"\nitem = <any>"
}

test "an error that's suppressed leads on to the next alternative" {
  expect grammar_of("""
    def rule():
        with {each("suppress", "contextlib.suppress")}(SyntaxError):
            return expect("a")
        expect("b")
    """)
    == `rule = <unless 1> "a" | <note 1> "b"`
}

// Each of these puts the condition `strict` somewhere else.
table Spot       | code: Str {
  in_if          | "if strict: advance()"
  in_elif        | "if accept('a'): pass\n  elif strict: raise E"
  in_while       | "while strict and accept('a'): pass"
  in_assert      | "assert strict"
  in_or          | "if peek() == 'a' or not strict: advance()"
  in_conditional | "advance() if strict else None"
  in_and         | "strict and advance()"
  in_guard       | "match peek():\n    case 'a' if strict: advance()"
  in_filter      | "[advance() for _ in ('a', 'b') if strict]"
  in_argument    | "print(f'\{1 if strict else 2}')"
  same_both_ways | "if strict: advance()\n  else: advance()"
  idle           | "if strict: print()"
  before_raise   | "if accept('a'):\n    if strict: print()\n    raise E"
  shadowed       | "if accept('a'): pass\n  elif accept('a') and strict: pass"
  in_helper      | "check()\ndef check():\n  if strict: raise E"
}

test "a condition that isn't about tokens is a note, wherever it is" {
  notes = recovery_of("def rule():\n  advance()\n  {each(Spot.all).code}").notes()
  expect notes.any(note => note.source == "strict" and note.kind is :condition)
}
