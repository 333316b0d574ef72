import ./samples { recovery_with }

test "only a note that changes nothing is said to make no difference" {
  source = """
    class Parser:
        def word(self):
            found = []
            while self.peek() == "p":
                found.append(self.advance())
            if self.is_loud: print(found)
            if self.is_old: self.inventory = OLD
            for seg in found:
                if seg not in self.inventory: raise SyntaxError(seg)
    """
  text = report(recovery_with(source, "peek", "advance"))
  expect text.lines().filter(line => line.contains(". line ")) == [
    "  1. line 6: whether `self.is_loud` is true (this makes no difference to the grammar).",
    "  2. line 7: whether `self.is_old` is true (this may change the answer to another note).",
    "  3. line 8: whether `found` has another item.",
    "  4. line 9: whether `seg in self.inventory` is true.",
  ]
}

fn examples_of(source: Str) -> List<Text> {
  recovered = recovery_with(source, "peek", "advance")
  notes = recovered.notes()
  lines = recovered.grammar_lines()
  derivable_examples(recovered, lines, notes)
    .flat_map(own => own.map(run => example_line(run, notes)))
}

test "examples are derived from the printed grammar, however things are named" {
  expect examples_of("""
    def parse_Number():
        assert isinstance(peek(), Number)
        advance(), listed(")"), listed('" | '), advance(kinds(" (").Kind.Open)
    def listed(mark):
        while peek() == mark: advance()
    class Number: pass
    """)
    == ["Number .Kind.Open", "<empty>", `")"`, "<empty>", `"\" | "`]
}

test "an example is left out if it needs a kind to differ from a text that's spelled alike" {
  source = """
    def rule():
        assert peek().text != "("
        if peek().kind == "(": item()
        else: advance("WORD")
    def item(): advance()
    """
  expect examples_of(source) == ["WORD", "<other>"]
}

fn key_of(source: Str) -> Text {
  report(recovery_with(source, "peek", "advance")).cut_text("\nKey\n").1 else ""
}

expect key_of("def rule(): peek(), advance(':')") == ""

type Piece = sign(Mark) | quote | backslash

test "the key is the same whatever the tokens' texts are" (pieces: List<Piece>, has_kind: Bool) {
  text = pieces.map(piece => match piece {
    :sign(mark) => mark.sign
    :quote => `"`
    :backslash => `\\`
  })

  source = """
    def rule():
        if peek().text == 'x': advance({if has_kind { "'NAME'" } else { "" }})
        elif peek().text == 'x': advance()
    """
  expect key_of(source.replace("'x'", "'x{text.join("")}'")) == key_of(source)
}
