// Whole reports, word for word.
import ./samples { recovery_with }

test "loading the first token reads nothing" {
  source = """
    class Parser:
        def parse(self, tokens):
            self.tokens = iter(tokens)
            self.tok = None
            self.advance()
            return self.change()

        def advance(self):
            self.tok = next(self.tokens, None)

        def expect(self, wanted):
            if self.tok != wanted:
                raise SyntaxError(wanted)
            self.advance()

        def change(self):
            self.expect("p")
            self.expect(">")
            self.expect("f")
    """
  expect report(recovery_with(source, "tok", "advance")) == """
    Grammar
      parse  = change
      change = "p" ">" "f"

    How each rule can begin
      parse    "p"
      change   "p"

    Examples
      parse    "p" ">" "f"
      change   "p" ">" "f"

    Warnings
      No shadowed alternative was found.

    """
}

test "a fresh stream starts the input too" {
  source = """
    class Parser:
        def __init__(self):
            self.last = self.ahead = None

        def step(self):
            self.last, self.ahead = self.ahead, next(self.stream, None)

        def accept(self, kind):
            if self.ahead and self.ahead.type == kind:
                self.step()
                return True
            return False

        def parse(self, tokens):
            self.stream = iter(tokens)
            self.step()
            while self.accept("SEGMENT"):
                pass
            if not self.accept("ARROW"):
                raise SyntaxError("expected an arrow")
    """
  expect report(recovery_with(source, "ahead", "step")) == """
    Grammar
      parse = \{ SEGMENT } ARROW

    How each rule can begin
      parse   SEGMENT | ARROW

    Examples
      parse   ARROW
              SEGMENT ARROW

    Warnings
      No shadowed alternative was found.

    Key
      a | b          a, or else b. The parser takes the first that fits
      \{ a }          a, as many times as it fits, or not at all

    """
}

test "the consume after the load reads a token" {
  source = """
    class Parser:
        def parse(self, tokens):
            self.tokens = iter(tokens)
            self.tok = None
            self.advance()
            self.advance()  # Skip the label.
            return self.change()

        def advance(self):
            self.tok = next(self.tokens, None)

        def expect(self, wanted):
            if self.tok != wanted:
                raise SyntaxError(wanted)
            self.advance()

        def change(self):
            self.expect("p")
            self.expect(">")
            self.expect("f")
    """
  expect report(recovery_with(source, "tok", "advance")) == """
    Grammar
      parse  = <any> change
      change = "p" ">" "f"

    How each rule can begin
      parse    <any>
      change   "p"

    Examples
      parse    <other> "p" ">" "f"
      change   "p" ">" "f"

    Warnings
      No shadowed alternative was found.

    Key
      <any>          any one token
      <other>        a token that the parser doesn't mention

    """
}

test "a consume reads the token that was loaded by hand" {
  source = """
    class Parser:
        def parse(self, tokens):
            self.tokens = iter(tokens)
            self.tok = next(self.tokens, None)
            self.advance()  # Skip the label.
            return self.change()

        def advance(self):
            self.tok = next(self.tokens, None)

        def expect(self, wanted):
            if self.tok != wanted:
                raise SyntaxError(wanted)
            self.advance()

        def change(self):
            self.expect("p")
            self.expect(">")
            self.expect("f")
    """
  expect report(recovery_with(source, "tok", "advance")) == """
    Grammar
      parse  = <any> change
      change = "p" ">" "f"

    How each rule can begin
      parse    <any>
      change   "p"

    Examples
      parse    <other> "p" ">" "f"
      change   "p" ">" "f"

    Warnings
      No shadowed alternative was found.

    Key
      <any>          any one token
      <other>        a token that the parser doesn't mention

    """
}
