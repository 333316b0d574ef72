// Whole reports, word for word.
import ./samples { recovery_with }

test "loading the first token reads nothing" {
  source = """
    class Parser:
        def parse(self, tokens):
            self.tokens = iter(tokens)
            self.tok = None
            self.advance()
            return self.change()

        def advance(self):
            self.tok = next(self.tokens, None)

        def expect(self, wanted):
            if self.tok != wanted:
                raise SyntaxError(wanted)
            self.advance()

        def change(self):
            self.expect("p")
            self.expect(">")
            self.expect("f")
    """
  expect report(recovery_with(source, "tok", "advance")) == """
    Grammar
      parse  = change
      change = "p" ">" "f"

    How each rule can begin
      parse    "p"
      change   "p"

    Examples
      parse    "p" ">" "f"
      change   "p" ">" "f"

    Warnings
      No shadowed alternative was found.

    """
}

test "a fresh stream starts the input too" {
  source = """
    class Parser:
        def __init__(self):
            self.last = self.ahead = None

        def step(self):
            self.last, self.ahead = self.ahead, next(self.stream, None)

        def accept(self, kind):
            if self.ahead and self.ahead.type == kind:
                self.step()
                return True
            return False

        def parse(self, tokens):
            self.stream = iter(tokens)
            self.step()
            while self.accept("SEGMENT"):
                pass
            if not self.accept("ARROW"):
                raise SyntaxError("expected an arrow")
    """
  expect report(recovery_with(source, "ahead", "step")) == """
    Grammar
      parse = \{ SEGMENT } ARROW

    How each rule can begin
      parse   SEGMENT | ARROW

    Examples
      parse   ARROW
              SEGMENT ARROW

    Warnings
      No shadowed alternative was found.

    Key
      a | b          a, or else b. The parser takes the first that fits
      \{ a }          a, as many times as it fits, or not at all

    """
}

test "the consume after the load reads a token" {
  source = """
    class Parser:
        def parse(self, tokens):
            self.tokens = iter(tokens)
            self.tok = None
            self.advance()
            self.advance()  # Skip the label.
            return self.change()

        def advance(self):
            self.tok = next(self.tokens, None)

        def expect(self, wanted):
            if self.tok != wanted:
                raise SyntaxError(wanted)
            self.advance()

        def change(self):
            self.expect("p")
            self.expect(">")
            self.expect("f")
    """
  expect report(recovery_with(source, "tok", "advance")) == """
    Grammar
      parse  = <any> change
      change = "p" ">" "f"

    How each rule can begin
      parse    <any>
      change   "p"

    Examples
      parse    <other> "p" ">" "f"
      change   "p" ">" "f"

    Warnings
      No shadowed alternative was found.

    Key
      <any>          any one token
      <other>        a token that the parser doesn't mention

    """
}

test "a consume reads the token that was loaded by hand" {
  source = """
    class Parser:
        def parse(self, tokens):
            self.tokens = iter(tokens)
            self.tok = next(self.tokens, None)
            self.advance()  # Skip the label.
            return self.change()

        def advance(self):
            self.tok = next(self.tokens, None)

        def expect(self, wanted):
            if self.tok != wanted:
                raise SyntaxError(wanted)
            self.advance()

        def change(self):
            self.expect("p")
            self.expect(">")
            self.expect("f")
    """
  expect report(recovery_with(source, "tok", "advance")) == """
    Grammar
      parse  = <any> change
      change = "p" ">" "f"

    How each rule can begin
      parse    <any>
      change   "p"

    Examples
      parse    <other> "p" ">" "f"
      change   "p" ">" "f"

    Warnings
      No shadowed alternative was found.

    Key
      <any>          any one token
      <other>        a token that the parser doesn't mention

    """
}

test "a data class's check is a note" {
  source = """
    from dataclasses import dataclass

    @dataclass
    class Change:
        old: list
        new: list

        def __post_init__(self):
            if len(self.old) != len(self.new):
                raise SyntaxError("the sides differ in length")

    def change():
        old = side()
        advance(">")
        return Change(old, side())

    def side():
        found = []
        while peek() == "p":
            found.append(advance())
        return found
    """
  expect report(recovery_with(source, "peek", "advance")) == """
    Grammar
      change = side ">" side <if 1>
      side   = \{ "p" }

    How each rule can begin
      change   "p" | ">"
      side     "p"  (or it reads nothing)

    Examples
      change   ">"  (see note 1)
      side     <empty>
               "p"

    Warnings
      No shadowed alternative was found.

    Notes
      1. line 9: whether `len(self.old) == len(self.new)` is true.

    Key
      a | b          a, or else b. The parser takes the first that fits
      \{ a }          a, as many times as it fits, or not at all
      <if 1>         only if the answer to that note is yes

    """
}

test "only a constructor that can refuse adds a note" {
  source = """
    ALLOW_DELETION = False

    class Deletion:
        def __init__(self, target):
            if not ALLOW_DELETION:
                raise SyntaxError("nothing may be deleted")
            self.target = target

    class Shift:
        def __init__(self, target, result):
            self.is_idle = True if target == result else False

    def change():
        target = advance("p")
        advance(">")
        if peek() == "0":
            advance()
            return Deletion(target)
        return Shift(target, advance("f"))
    """
  expect report(recovery_with(source, "peek", "advance")) == """
    Grammar
      change = "p" ">" ( "0" <if 1> | "f" )

    How each rule can begin
      change   "p"

    Examples
      change   "p" ">" "f"
               "p" ">" "0"  (see note 1)

    Warnings
      No shadowed alternative was found.

    Notes
      1. line 5: whether `ALLOW_DELETION` is true.

    Key
      a | b          a, or else b. The parser takes the first that fits
      <if 1>         only if the answer to that note is yes

    """
}

test "the parser's own constructor has its check noted, and its load reads nothing" {
  source = """
    class Parser:
        def __init__(self, tokens, dialect):
            if dialect is None:
                raise ValueError("no dialect")
            self.tokens = iter(tokens)
            self.tok = None
            self.advance()

        def advance(self):
            self.tok = next(self.tokens, None)

        def expect(self, wanted):
            if self.tok != wanted:
                raise SyntaxError(wanted)
            self.advance()

        def change(self):
            self.expect("p")
            self.expect(">")
            self.expect("f")

    def parse(tokens, dialect):
        return Parser(tokens, dialect).change()
    """
  expect report(recovery_with(source, "tok", "advance")) == """
    Grammar
      parse  = <unless 1> change
      change = "p" ">" "f"

    How each rule can begin
      parse    "p"
      change   "p"

    Examples
      parse    "p" ">" "f"  (see note 1)
      change   "p" ">" "f"

    Warnings
      No shadowed alternative was found.

    Notes
      1. line 3: whether `dialect is None` is true.

    Key
      <unless 1>     only if the answer to that note is no

    """
}

test "only a note that changes nothing is said to make no difference" {
  source = """
    class Parser:
        def word(self):
            found = []
            while self.peek() == "p":
                found.append(self.advance())
            if self.is_loud: print(found)
            if self.is_old: self.inventory = OLD
            for seg in found:
                if seg not in self.inventory: raise SyntaxError(seg)
    """
  text = report(recovery_with(source, "peek", "advance"))
  expect text.lines().filter(line => line.contains(". line ")) == [
    "  1. line 6: whether `self.is_loud` is true (this makes no difference to the grammar).",
    "  2. line 7: whether `self.is_old` is true (this may change the answer to another note).",
    "  3. line 8: whether `found` has another item.",
    "  4. line 9: whether `seg in self.inventory` is true.",
  ]
}

fn examples_of(source: Str) -> List<Text> {
  recovered = recovery_with(source, "peek", "advance")
  notes = recovered.notes()
  lines = recovered.grammar_lines()
  derivable_examples(recovered, lines, notes)
    .flat_map(own => own.map(run => example_line(run, notes)))
}

test "examples are derived from the printed grammar, however things are named" {
  expect examples_of("""
    def parse_Number():
        assert isinstance(peek(), Number)
        advance(), listed(")"), listed('" | '), advance(kinds(" (").Kind.Open)
    def listed(mark):
        while peek() == mark: advance()
    class Number: pass
    """)
    == ["Number .Kind.Open", "<empty>", `")"`, "<empty>", `"\" | "`]
}

test "an example is left out if it needs a kind to differ from a text that's spelled alike" {
  source = """
    def rule():
        assert peek().text != "("
        if peek().kind == "(": item()
        else: advance("WORD")
    def item(): advance()
    """
  expect examples_of(source) == ["WORD", "<other>"]
}

test "a call that stops the program is an error" {
  source = """
    import os, sys
    class Parser:
        def peek(self):
            return self.tokens[self.pos] if self.pos < len(self.tokens) else None

        def advance(self):
            self.pos += 1
            return self.tokens[self.pos - 1]

        def accept(self, wanted):
            if self.peek() == wanted:
                return self.advance()

        def expect(self, wanted):
            if self.peek() != wanted:
                raise SyntaxError(wanted)
            return self.advance()

        def fail(self, why):
            print(why)
            quit()

        def change(self):
            self.segment()
            if self.peek() != ">":
                return sys.exit("expected an arrow")
            self.advance()
            self.segment()
            if self.peek() != ";":
                os._exit(1)
            self.advance()

        def segment(self):
            if self.peek() in ("p", "f"):
                return self.advance()
            self.fail("expected a segment")
    """
  expect report(recovery_with(source, "peek", "advance")) == """
    Grammar
      change  = segment ">" segment ";"
      segment = "p" | "f"

    How each rule can begin
      change    "p" | "f"
      segment   "p" | "f"

    Examples
      change    "p" ">" "p" ";"
      segment   "p"

    Warnings
      No shadowed alternative was found.

    Key
      a | b          a, or else b. The parser takes the first that fits

    """
}

test "imported code that's handed the parser is a note" {
  source = """
    from environments import read_environment
    import features
    class Parser:
        def peek(self):
            return self.tokens[self.pos] if self.pos < len(self.tokens) else None

        def advance(self):
            self.pos += 1
            return self.tokens[self.pos - 1]

        def accept(self, wanted):
            if self.peek() == wanted:
                return self.advance()

        def expect(self, wanted):
            if self.peek() != wanted:
                raise SyntaxError(wanted)
            return self.advance()

        def change(self):
            target = self.expect("p")
            if self.accept("["):
                features.read(self)
            self.expect(">")
            result = self.expect("f")
            if self.accept("/"):
                read_environment(self)
            self.expect(";")
            print(target, result)
    """
  expect report(recovery_with(source, "peek", "advance")) == """
    Grammar
      change = "p" [ "[" <note 1> ] ">" "f" [ "/" <note 2> ] ";"

    How each rule can begin
      change   "p"

    Examples
      change   "p" ">" "f" ";"
               "p" "[" ">" "f" ";"  (see note 1)
               "p" ">" "f" "/" ";"  (see note 2)

    Warnings
      No shadowed alternative was found.

    Notes
      1. line 23: `features.read(self)` couldn't be followed, and may read tokens or reject the input.
      2. line 27: `read_environment(self)` couldn't be followed, and may read tokens or reject the input.

    Key
      [ a ]          a, or nothing
      <note 1>       something that only the note describes

    """
}

fn key_of(source: Str) -> Text {
  report(recovery_with(source, "peek", "advance")).cut_text("\nKey\n").1 else ""
}

expect key_of("def rule(): peek(), advance(':')") == ""

type Piece = sign(Mark) | quote | backslash

test "the key is the same whatever the tokens' texts are" (pieces: List<Piece>, has_kind: Bool) {
  text = pieces.map(piece => match piece {
    :sign(mark) => mark.sign
    :quote => `"`
    :backslash => `\\`
  })

  source = """
    def rule():
        if peek().text == 'x': advance({if has_kind { "'NAME'" } else { "" }})
        elif peek().text == 'x': advance()
    """
  expect key_of(source.replace("'x'", "'x{text.join("")}'")) == key_of(source)
}

test "a second parser's rule isn't printed as if it read the same input" {
  source = """
    class Parser:
        def __init__(self, text):
            self.tokens = tokenize(text)
            self.pos = 0

        def peek(self):
            return self.tokens[self.pos]

        def advance(self):
            self.pos += 1
            return self.tokens[self.pos - 1]

        def expect(self, kind):
            if self.peek().kind != kind:
                raise SyntaxError(kind)
            return self.advance()

        def segment(self):
            self.expect("SEGMENT")
            inside = self.expect("BUNDLE").text[1:-1]
            found = Parser(inside).feature()
            self.expect("ARROW")
            return found

        def feature(self):
            self.expect("PLUS")
            return self.expect("NAME")
    """
  expect report(recovery_with(source, "peek", "advance")) == """
    Grammar
      segment = SEGMENT BUNDLE <note 1> ARROW
      feature = PLUS NAME

    How each rule can begin
      segment   SEGMENT
      feature   PLUS

    Examples
      segment   SEGMENT BUNDLE ARROW  (see note 1)
      feature   PLUS NAME

    Warnings
      No shadowed alternative was found.

    Notes
      1. line 21: `Parser(inside).feature()` couldn't be followed, and may read tokens or reject the input.

    Key
      <note 1>       something that only the note describes

    """
}

test "a constructor that reads is written out, though it can't refuse" {
  source = """
    class Length:
        def __init__(self, parser):
            self.long = False
            if parser.accept(":"):
                self.long = True

    class Parser:
        def peek(self):
            return self.tokens[self.pos] if self.pos < len(self.tokens) else None

        def advance(self):
            self.pos += 1
            return self.tokens[self.pos - 1]

        def accept(self, wanted):
            if self.peek() == wanted:
                return self.advance()

        def expect(self, wanted):
            if self.peek() != wanted:
                raise SyntaxError(wanted)
            return self.advance()

        def vowel(self):
            self.expect("a")
            length = Length(self)
            self.expect(";")
            return length
    """
  expect report(recovery_with(source, "peek", "advance")) == """
    Grammar
      vowel = "a" [ ":" ] ";"

    How each rule can begin
      vowel   "a"

    Examples
      vowel   "a" ";"
              "a" ":" ";"

    Warnings
      No shadowed alternative was found.

    Key
      [ a ]          a, or nothing

    """
}

test "a check in a property's setter is a note" {
  source = """
    class Parser:
        def peek(self):
            return self.tokens[self.pos] if self.pos < len(self.tokens) else None

        def advance(self):
            self.pos += 1
            return self.tokens[self.pos - 1]

        def accept(self, wanted):
            if self.peek() == wanted:
                return self.advance()

        def expect(self, wanted):
            if self.peek() != wanted:
                raise SyntaxError(wanted)
            return self.advance()

        @property
        def target(self):
            return self._target

        @target.setter
        def target(self, segment):
            if self.frozen:
                raise SyntaxError("no more changes")
            self._target = segment

        def change(self):
            self.target = self.expect("p")
            self.expect(">")
            self.expect("f")
    """
  expect report(recovery_with(source, "peek", "advance")) == """
    Grammar
      change = "p" <unless 1> ">" "f"

    How each rule can begin
      change   "p"

    Examples
      change   "p" ">" "f"  (see note 1)

    Warnings
      No shadowed alternative was found.

    Notes
      1. line 24: whether `self.frozen` is true.

    Key
      <unless 1>     only if the answer to that note is no

    """
}

test "a peek that subtracts 1 from its number counts from 1" {
  source = """
    class Parser:
        def look(self, k):
            return self.tokens[self.pos + k - 1]

        def advance(self):
            self.pos += 1

        def segment(self):
            if self.look(1) == "n" and self.look(2) == "g":
                self.advance()
                self.advance()
            elif self.look(1) in ("n", "p"):
                self.advance()
            else:
                raise SyntaxError("expected a segment")
    """
  expect report(recovery_with(source, "look", "advance")) == """
    Grammar
      segment = "n" "g" | "n" | "p"

    How each rule can begin
      segment   "n" | "p"

    Examples
      segment   "p"
                "n" "g"

    Warnings
      No shadowed alternative was found.

    Key
      a | b          a, or else b. The parser takes the first that fits

    """
}

test "a token with no text isn't the end, in a parser that tests kinds" {
  source = """
    class Parser:
        def peek(self):
            return self.tokens[self.pos]

        def advance(self):
            self.pos += 1

        def target(self):
            while self.peek().value is not None:
                self.advance()
            if self.peek().type != "ARROW":
                raise SyntaxError("expected an arrow")
            self.advance()
    """
  expect report(recovery_with(source, "peek", "advance")) == """
    Grammar
      target = \{ <if 1> <any> } ARROW

    How each rule can begin
      target   <any>

    Examples
      target   ARROW  (see note 1)
               <other> ARROW  (see note 1)

    Warnings
      No shadowed alternative was found.

    Notes
      1. line 9: whether `self.peek().value is not None` is true.

    Key
      \{ a }          a, as many times as it fits, or not at all
      <any>          any one token
      <other>        a token that the parser doesn't mention
      <if 1>         only if the answer to that note is yes

    """
}

test "code at the top level that reads is a rule" {
  source = """
    import sys
    tokens = sys.stdin.read().split()

    def peek():
        return tokens[0] if tokens else None

    def advance():
        return tokens.pop(0)

    def expect(wanted):
        if peek() != wanted:
            raise SyntaxError(wanted)
        return advance()

    def change():
        expect("p")
        expect(">")
        expect("f")

    while peek() is not None:
        change()
        if "--strict" in sys.argv:
            expect(";")
    """
  expect report(recovery_with(source, "peek", "advance")) == """
    Grammar
      top_level = \{ change [ <if 1> ";" ] } <end>
      change    = "p" ">" "f"

    How each rule can begin
      top_level   "p"  (or it reads nothing)
      change      "p"

    Examples
      top_level   <empty>
                  "p" ">" "f"  (see note 1)
                  "p" ">" "f" ";"  (see note 1)
      change      "p" ">" "f"

    Warnings
      No shadowed alternative was found.

    Notes
      1. line 22: whether `'--strict' in sys.argv` is true.

    Key
      [ a ]          a, or nothing
      \{ a }          a, as many times as it fits, or not at all
      <end>          the end of the input
      <if 1>         only if the answer to that note is yes

    """
}

test "a stop with status 0 ends the outermost rule, and is an error in another" {
  source = """
    import sys
    class Parser:
        def peek(self):
            return self.tokens[self.pos] if self.pos < len(self.tokens) else None

        def advance(self):
            self.pos += 1
            return self.tokens[self.pos - 1]

        def accept(self, wanted):
            if self.peek() == wanted:
                return self.advance()

        def expect(self, wanted):
            if self.peek() != wanted:
                raise SyntaxError(wanted)
            return self.advance()

        def main(self):
            while self.peek() is not None:
                self.change()
            sys.exit(0)

        def change(self):
            self.expect("p")
            if self.peek() != ">":
                print("expected an arrow")
                sys.exit(0)
            self.advance()
            self.expect("f")
    """
  expect report(recovery_with(source, "peek", "advance")) == """
    Grammar
      main   = \{ change } <end>
      change = "p" ">" "f"

    How each rule can begin
      main     "p"  (or it reads nothing)
      change   "p"

    Examples
      main     <empty>
               "p" ">" "f"
      change   "p" ">" "f"

    Warnings
      No shadowed alternative was found.

    Key
      \{ a }          a, as many times as it fits, or not at all
      <end>          the end of the input

    """
}
