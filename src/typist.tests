import ./samples { recovery_of }
import ./spellings { Spellings }

// Returns the first rule's examples, with ? for one that can't be typed.
fn typed(body: Str, table_text: Str = "") -> List<Text> {
  recovered = recovery_of("def rule():\n  {body}")
  lexer = Lexer(recovered, Spellings(table_text), ["EOF"])
  typist = Typist(recovered, lexer)
  recovered.examples[0].map(run => typist.typed(0, run)?.line else "?")
}

test "a quoted text is itself, and a kind is its first text" {
  expect typed("expect('SEGMENT'), expect('\"'), expect('\\\\'), expect('`')", "SEGMENT ŋ p")
    == ["ŋ\"\\`"]
  expect typed("assert peek().text == 'ng'; advance()", "SEGMENT p ng") == ["ng"]
  expect typed("assert peek().text == ARROW; advance()", "ARROW → >") == ["→"]
}

test "a quoted kind that the table lists is one of its texts" {
  expect typed("expect('vowel'), expect('V')", "vowel a e") == ["aV"]
  expect typed("expect('vowel')", "vowel") == ["?"]
}

test "a text that the table gives another kind can't be typed" {
  source = "assert peek().kind == 'NAME' and peek().text == 'lang'; advance()"
  expect typed(source, "NAME tongan lang") == ["lang"]
  expect typed(source, each("NAME tongan", "NAME\nWORD lang")) == ["?"]
  expect typed("expect('p')", "SEGMENT p") == ["?"]
}

test "an example that's empty, or has <other> or a kind with no text, can't be typed" {
  expect typed("accept('a') and advance()") == ["?", "?"]
  expect typed("expect('a'), accept('STRESS')", "STRESS") == ["a", "?"]
}

test "only the last token can be the line's end, which is left off" {
  source = "accept('a'), expect('NEWLINE'), accept('b')"
  expect typed(source, `NEWLINE \n`) == ["?", "a", "?"]
  expect typed(source, each(`NEWLINE \n ;`, `NEWLINE ; \n`)) == ["?", "a", ";b"]
  expect typed(`expect('a'), expect('\n')`, each("", `\n \n`)) == ["a"]
}

test "spaces and tabs are typed, and other control characters aren't" {
  expect typed(`expect('a'), expect(' '), expect('\t')`) == ["a \t"]
  expect typed("expect('a'), expect('{each(`\r`, `\x1b`, `b\n`)}')") == ["?"]
}

test "tokens that would run together take other texts, or aren't typed" {
  expect typed("expect('SEGMENT'), expect('SEGMENT')", "SEGMENT a aa p") == ["ap"]
  expect typed("accept('->') or (expect('-'), expect('>'))") == ["->", "?"]
}

test "a kind doesn't take a text that the grammar leaves out" {
  source = "expect('SEGMENT'); assert peek().text != 'h'; expect('SEGMENT')"
  expect typed(source, "SEGMENT h p") == ["hp"]
  expect typed(source, "SEGMENT h") == ["?"]
}

test "nor one that the parser would refuse, or that would meet another note" {
  source = "if peek().text == 'lang': advance(), expect(':')\n  else: expect('NAME'), expect('=')"
  expect typed(source, "NAME lang tongan") == ["lang:", "tongan="]
  expect typed("if peek().text == 'h': assert lax\n  expect('SEGMENT')", "SEGMENT h p")[0] == "p"
}

test "a test of a text that changes nothing doesn't keep a kind from its first" {
  expect typed("if peek().text == 'h': print()\n  expect('SEGMENT')", "SEGMENT h p")[0] == "h"
}

test "a call that can't be followed reads nothing" {
  expect typed("expect('a'), table[1](), expect('b')") == ["ab"]
}

test "a word that a helper takes as a kind or a text is typed, and isn't given to another kind" {
  source = """
    if peek('V'): advance()
      else: advance('CLASS'), advance('>')
    def peek(wanted): return wanted in (tokens[0].kind, tokens[0].text)
    def advance(wanted=None): assert not wanted or wanted in (tokens[0].kind, tokens[0].text)
    """
  expect typed(source, "CLASS V C\nARROW >") == ["V", "C>"]
}
