// Whole reports, word for word, as the command prints them.
import server/scenarios { CommandResult, run_command }
import ./commands { changes_parser, kind_helpers, plain_helpers, run_on, with_tool }

fn report_on(source: Str, peek: Str = "peek", consume: Str = "advance") -> Text {
  done = run_on(source, "", "", "", consume, peek)
  expect done.exit_code == 0 and done.stderr.is_empty()
  done.stdout
}

test "a parser is reported on" with scenarios {
  with_tool(() => {
    expect run_command("p.py --peek peek --consume eat --end END") == CommandResult {
      stdout: """
        Grammar
          word    = \{ segment } <end>
          segment = VOWEL | STOP

        How each rule can begin
          word      VOWEL | STOP  (or it reads nothing)
          segment   VOWEL | STOP

        Examples
          word      <empty>
                    VOWEL
          segment   VOWEL

        Warnings
          No shadowed alternative was found.

        Notes
          1. line 6: whether `self.is_strict` is true (this makes no difference to the grammar).

        Key
          a | b          a, or else b. The parser takes the first that fits
          \{ a }          a, as many times as it fits, or not at all
          <end>          the end of the input

        """,
    }

    expect not run_command("p.py --peek peek --consume eat --start segment").stdout.contains("word")
  })
}

test "loading the first token reads nothing" with scenarios {
  source = """
    class Parser:
        def parse(self, tokens):
            self.tokens = iter(tokens)
            self.tok = None
            self.advance()
            return self.change()

        def advance(self):
            self.tok = next(self.tokens, None)

        def expect(self, wanted):
            if self.tok != wanted:
                raise SyntaxError(wanted)
            self.advance()

        def change(self):
            self.expect("p")
            self.expect(">")
            self.expect("f")
    """
  expect report_on(source, peek: "tok") == """
    Grammar
      parse  = change
      change = "p" ">" "f"

    How each rule can begin
      parse    "p"
      change   "p"

    Examples
      parse    "p" ">" "f"
      change   "p" ">" "f"

    Warnings
      No shadowed alternative was found.

    """
}

test "a fresh stream starts the input too" with scenarios {
  source = """
    class Parser:
        def __init__(self):
            self.last = self.ahead = None

        def step(self):
            self.last, self.ahead = self.ahead, next(self.stream, None)

        def accept(self, kind):
            if self.ahead and self.ahead.type == kind:
                self.step()
                return True
            return False

        def parse(self, tokens):
            self.stream = iter(tokens)
            self.step()
            while self.accept("SEGMENT"):
                pass
            if not self.accept("ARROW"):
                raise SyntaxError("expected an arrow")
    """
  expect report_on(source, peek: "ahead", consume: "step") == """
    Grammar
      parse = \{ SEGMENT } ARROW

    How each rule can begin
      parse   SEGMENT | ARROW

    Examples
      parse   ARROW
              SEGMENT ARROW

    Warnings
      No shadowed alternative was found.

    Key
      a | b          a, or else b. The parser takes the first that fits
      \{ a }          a, as many times as it fits, or not at all

    """
}

test "the consume after the load reads a token" with scenarios {
  source = """
    class Parser:
        def parse(self, tokens):
            self.tokens = iter(tokens)
            self.tok = None
            self.advance()
            self.advance()  # Skip the label.
            return self.change()

        def advance(self):
            self.tok = next(self.tokens, None)

        def expect(self, wanted):
            if self.tok != wanted:
                raise SyntaxError(wanted)
            self.advance()

        def change(self):
            self.expect("p")
            self.expect(">")
            self.expect("f")
    """
  expect report_on(source, peek: "tok") == """
    Grammar
      parse  = <any> change
      change = "p" ">" "f"

    How each rule can begin
      parse    <any>
      change   "p"

    Examples
      parse    <other> "p" ">" "f"
      change   "p" ">" "f"

    Warnings
      No shadowed alternative was found.

    Key
      <any>          any one token
      <other>        a token that the parser doesn't mention

    """
}

test "a consume reads the token that was loaded by hand" with scenarios {
  source = """
    class Parser:
        def parse(self, tokens):
            self.tokens = iter(tokens)
            self.tok = next(self.tokens, None)
            self.advance()  # Skip the label.
            return self.change()

        def advance(self):
            self.tok = next(self.tokens, None)

        def expect(self, wanted):
            if self.tok != wanted:
                raise SyntaxError(wanted)
            self.advance()

        def change(self):
            self.expect("p")
            self.expect(">")
            self.expect("f")
    """
  expect report_on(source, peek: "tok") == """
    Grammar
      parse  = <any> change
      change = "p" ">" "f"

    How each rule can begin
      parse    <any>
      change   "p"

    Examples
      parse    <other> "p" ">" "f"
      change   "p" ">" "f"

    Warnings
      No shadowed alternative was found.

    Key
      <any>          any one token
      <other>        a token that the parser doesn't mention

    """
}

test "a data class's check is a note" with scenarios {
  source = """
    from dataclasses import dataclass

    @dataclass
    class Change:
        old: list
        new: list

        def __post_init__(self):
            if len(self.old) != len(self.new):
                raise SyntaxError("the sides differ in length")

    def change():
        old = side()
        advance(">")
        return Change(old, side())

    def side():
        found = []
        while peek() == "p":
            found.append(advance())
        return found
    """
  expect report_on(source) == """
    Grammar
      change = side ">" side <if 1>
      side   = \{ "p" }

    How each rule can begin
      change   "p" | ">"
      side     "p"  (or it reads nothing)

    Examples
      change   ">"  (see note 1)
      side     <empty>
               "p"

    Warnings
      No shadowed alternative was found.

    Notes
      1. line 9: whether `len(self.old) == len(self.new)` is true.

    Key
      a | b          a, or else b. The parser takes the first that fits
      \{ a }          a, as many times as it fits, or not at all
      <if 1>         only if the answer to that note is yes

    """
}

test "only a constructor that can refuse adds a note" with scenarios {
  source = """
    ALLOW_DELETION = False

    class Deletion:
        def __init__(self, target):
            if not ALLOW_DELETION:
                raise SyntaxError("nothing may be deleted")
            self.target = target

    class Shift:
        def __init__(self, target, result):
            self.is_idle = True if target == result else False

    def change():
        target = advance("p")
        advance(">")
        if peek() == "0":
            advance()
            return Deletion(target)
        return Shift(target, advance("f"))
    """
  expect report_on(source) == """
    Grammar
      change = "p" ">" ( "0" <if 1> | "f" )

    How each rule can begin
      change   "p"

    Examples
      change   "p" ">" "f"
               "p" ">" "0"  (see note 1)

    Warnings
      No shadowed alternative was found.

    Notes
      1. line 5: whether `ALLOW_DELETION` is true.

    Key
      a | b          a, or else b. The parser takes the first that fits
      <if 1>         only if the answer to that note is yes

    """
}

test "the parser's own constructor has its check noted, and its load reads nothing" with scenarios {
  source = """
    class Parser:
        def __init__(self, tokens, dialect):
            if dialect is None:
                raise ValueError("no dialect")
            self.tokens = iter(tokens)
            self.tok = None
            self.advance()

        def advance(self):
            self.tok = next(self.tokens, None)

        def expect(self, wanted):
            if self.tok != wanted:
                raise SyntaxError(wanted)
            self.advance()

        def change(self):
            self.expect("p")
            self.expect(">")
            self.expect("f")

    def parse(tokens, dialect):
        return Parser(tokens, dialect).change()
    """
  expect report_on(source, peek: "tok") == """
    Grammar
      parse  = <unless 1> change
      change = "p" ">" "f"

    How each rule can begin
      parse    "p"
      change   "p"

    Examples
      parse    "p" ">" "f"  (see note 1)
      change   "p" ">" "f"

    Warnings
      No shadowed alternative was found.

    Notes
      1. line 3: whether `dialect is None` is true.

    Key
      <unless 1>     only if the answer to that note is no

    """
}

test "a call that stops the program is an error" with scenarios {
  source = """
    import os, sys
    class Parser:
        def peek(self):
            return self.tokens[self.pos] if self.pos < len(self.tokens) else None

        def advance(self):
            self.pos += 1
            return self.tokens[self.pos - 1]

        def accept(self, wanted):
            if self.peek() == wanted:
                return self.advance()

        def expect(self, wanted):
            if self.peek() != wanted:
                raise SyntaxError(wanted)
            return self.advance()

        def fail(self, why):
            print(why)
            quit()

        def change(self):
            self.segment()
            if self.peek() != ">":
                return sys.exit("expected an arrow")
            self.advance()
            self.segment()
            if self.peek() != ";":
                os._exit(1)
            self.advance()

        def segment(self):
            if self.peek() in ("p", "f"):
                return self.advance()
            self.fail("expected a segment")
    """
  expect report_on(source) == """
    Grammar
      change  = segment ">" segment ";"
      segment = "p" | "f"

    How each rule can begin
      change    "p" | "f"
      segment   "p" | "f"

    Examples
      change    "p" ">" "p" ";"
      segment   "p"

    Warnings
      No shadowed alternative was found.

    Key
      a | b          a, or else b. The parser takes the first that fits

    """
}

test "imported code that's handed the parser is a note" with scenarios {
  source = """
    from environments import read_environment
    import features
    class Parser:
        def peek(self):
            return self.tokens[self.pos] if self.pos < len(self.tokens) else None

        def advance(self):
            self.pos += 1
            return self.tokens[self.pos - 1]

        def accept(self, wanted):
            if self.peek() == wanted:
                return self.advance()

        def expect(self, wanted):
            if self.peek() != wanted:
                raise SyntaxError(wanted)
            return self.advance()

        def change(self):
            target = self.expect("p")
            if self.accept("["):
                features.read(self)
            self.expect(">")
            result = self.expect("f")
            if self.accept("/"):
                read_environment(self)
            self.expect(";")
            print(target, result)
    """
  expect report_on(source) == """
    Grammar
      change = "p" [ "[" <note 1> ] ">" "f" [ "/" <note 2> ] ";"

    How each rule can begin
      change   "p"

    Examples
      change   "p" ">" "f" ";"
               "p" "[" ">" "f" ";"  (see note 1)
               "p" ">" "f" "/" ";"  (see note 2)

    Warnings
      No shadowed alternative was found.

    Notes
      1. line 23: `features.read(self)` couldn't be followed, and may read tokens or reject the input.
      2. line 27: `read_environment(self)` couldn't be followed, and may read tokens or reject the input.

    Key
      [ a ]          a, or nothing
      <note 1>       something that only the note describes

    """
}

test "a second parser's rule isn't printed as if it read the same input" with scenarios {
  source = """
    class Parser:
        def __init__(self, text):
            self.tokens = tokenize(text)
            self.pos = 0

        def peek(self):
            return self.tokens[self.pos]

        def advance(self):
            self.pos += 1
            return self.tokens[self.pos - 1]

        def expect(self, kind):
            if self.peek().kind != kind:
                raise SyntaxError(kind)
            return self.advance()

        def segment(self):
            self.expect("SEGMENT")
            inside = self.expect("BUNDLE").text[1:-1]
            found = Parser(inside).feature()
            self.expect("ARROW")
            return found

        def feature(self):
            self.expect("PLUS")
            return self.expect("NAME")
    """
  expect report_on(source) == """
    Grammar
      segment = SEGMENT BUNDLE <note 1> ARROW
      feature = PLUS NAME

    How each rule can begin
      segment   SEGMENT
      feature   PLUS

    Examples
      segment   SEGMENT BUNDLE ARROW  (see note 1)
      feature   PLUS NAME

    Warnings
      No shadowed alternative was found.

    Notes
      1. line 21: `Parser(inside).feature()` couldn't be followed, and may read tokens or reject the input.

    Key
      <note 1>       something that only the note describes

    """
}

test "a constructor that reads is written out, though it can't refuse" with scenarios {
  source = """
    class Length:
        def __init__(self, parser):
            self.long = False
            if parser.accept(":"):
                self.long = True

    class Parser:
        def peek(self):
            return self.tokens[self.pos] if self.pos < len(self.tokens) else None

        def advance(self):
            self.pos += 1
            return self.tokens[self.pos - 1]

        def accept(self, wanted):
            if self.peek() == wanted:
                return self.advance()

        def expect(self, wanted):
            if self.peek() != wanted:
                raise SyntaxError(wanted)
            return self.advance()

        def vowel(self):
            self.expect("a")
            length = Length(self)
            self.expect(";")
            return length
    """
  expect report_on(source) == """
    Grammar
      vowel = "a" [ ":" ] ";"

    How each rule can begin
      vowel   "a"

    Examples
      vowel   "a" ";"
              "a" ":" ";"

    Warnings
      No shadowed alternative was found.

    Key
      [ a ]          a, or nothing

    """
}

test "a check in a property's setter is a note" with scenarios {
  source = """
    class Parser:
        def peek(self):
            return self.tokens[self.pos] if self.pos < len(self.tokens) else None

        def advance(self):
            self.pos += 1
            return self.tokens[self.pos - 1]

        def accept(self, wanted):
            if self.peek() == wanted:
                return self.advance()

        def expect(self, wanted):
            if self.peek() != wanted:
                raise SyntaxError(wanted)
            return self.advance()

        @property
        def target(self):
            return self._target

        @target.setter
        def target(self, segment):
            if self.frozen:
                raise SyntaxError("no more changes")
            self._target = segment

        def change(self):
            self.target = self.expect("p")
            self.expect(">")
            self.expect("f")
    """
  expect report_on(source) == """
    Grammar
      change = "p" <unless 1> ">" "f"

    How each rule can begin
      change   "p"

    Examples
      change   "p" ">" "f"  (see note 1)

    Warnings
      No shadowed alternative was found.

    Notes
      1. line 24: whether `self.frozen` is true.

    Key
      <unless 1>     only if the answer to that note is no

    """
}

test "a peek that subtracts 1 from its number counts from 1" with scenarios {
  source = """
    class Parser:
        def look(self, k):
            return self.tokens[self.pos + k - 1]

        def advance(self):
            self.pos += 1

        def segment(self):
            if self.look(1) == "n" and self.look(2) == "g":
                self.advance()
                self.advance()
            elif self.look(1) in ("n", "p"):
                self.advance()
            else:
                raise SyntaxError("expected a segment")
    """
  expect report_on(source, peek: "look") == """
    Grammar
      segment = "n" "g" | "n" | "p"

    How each rule can begin
      segment   "n" | "p"

    Examples
      segment   "p"
                "n" "g"

    Warnings
      No shadowed alternative was found.

    Key
      a | b          a, or else b. The parser takes the first that fits

    """
}

test "a token with no text isn't the end, in a parser that tests kinds" with scenarios {
  source = """
    class Parser:
        def peek(self):
            return self.tokens[self.pos]

        def advance(self):
            self.pos += 1

        def target(self):
            while self.peek().value is not None:
                self.advance()
            if self.peek().type != "ARROW":
                raise SyntaxError("expected an arrow")
            self.advance()
    """
  expect report_on(source) == """
    Grammar
      target = \{ <if 1> <any> } ARROW

    How each rule can begin
      target   <any>

    Examples
      target   ARROW  (see note 1)
               <other> ARROW  (see note 1)

    Warnings
      No shadowed alternative was found.

    Notes
      1. line 9: whether `self.peek().value is not None` is true.

    Key
      \{ a }          a, as many times as it fits, or not at all
      <any>          any one token
      <other>        a token that the parser doesn't mention
      <if 1>         only if the answer to that note is yes

    """
}

test "code at the top level that reads is a rule" with scenarios {
  source = """
    import sys
    tokens = sys.stdin.read().split()

    def peek():
        return tokens[0] if tokens else None

    def advance():
        return tokens.pop(0)

    def expect(wanted):
        if peek() != wanted:
            raise SyntaxError(wanted)
        return advance()

    def change():
        expect("p")
        expect(">")
        expect("f")

    while peek() is not None:
        change()
        if "--strict" in sys.argv:
            expect(";")
    """
  expect report_on(source) == """
    Grammar
      top_level = \{ change [ <if 1> ";" ] } <end>
      change    = "p" ">" "f"

    How each rule can begin
      top_level   "p"  (or it reads nothing)
      change      "p"

    Examples
      top_level   <empty>
                  "p" ">" "f"  (see note 1)
                  "p" ">" "f" ";"  (see note 1)
      change      "p" ">" "f"

    Warnings
      No shadowed alternative was found.

    Notes
      1. line 22: whether `'--strict' in sys.argv` is true.

    Key
      [ a ]          a, or nothing
      \{ a }          a, as many times as it fits, or not at all
      <end>          the end of the input
      <if 1>         only if the answer to that note is yes

    """
}

test "a stop with status 0 ends the outermost rule, and is an error in another" with scenarios {
  source = """
    import sys
    class Parser:
        def peek(self):
            return self.tokens[self.pos] if self.pos < len(self.tokens) else None

        def advance(self):
            self.pos += 1
            return self.tokens[self.pos - 1]

        def accept(self, wanted):
            if self.peek() == wanted:
                return self.advance()

        def expect(self, wanted):
            if self.peek() != wanted:
                raise SyntaxError(wanted)
            return self.advance()

        def main(self):
            while self.peek() is not None:
                self.change()
            sys.exit(0)

        def change(self):
            self.expect("p")
            if self.peek() != ">":
                print("expected an arrow")
                sys.exit(0)
            self.advance()
            self.expect("f")
    """
  expect report_on(source) == """
    Grammar
      main   = \{ change } <end>
      change = "p" ">" "f"

    How each rule can begin
      main     "p"  (or it reads nothing)
      change   "p"

    Examples
      main     <empty>
               "p" ">" "f"
      change   "p" ">" "f"

    Warnings
      No shadowed alternative was found.

    Key
      \{ a }          a, as many times as it fits, or not at all
      <end>          the end of the input

    """
}

test "lines fit, depend on a note, are refused or may be meant for a shadowed alternative"
    with scenarios {
  source = changes_parser()
  changes = "p > f\n+v -> f\n\nʔ → ∅\nāng _ n\nk >\nnga#>na#\n+k > ∅"
  kinds = "SEGMENT p t k f v ng n ʔ\nSEGMENT a ā\n\nARROW > -> →\nNEWLINE \\n\n"
  expect run_on(source, changes, kinds, "--check changes.txt --spell kinds.txt") == CommandResult {
    exit_code: 4,
    stdout: """
      Grammar
        file     = \{ change NEWLINE } <end>
        change   = sequence ARROW ( <if 1> "∅" | sequence )
        sequence = element \{ element }
        element  = SEGMENT | "#" | "+" | <shadowed> "+" SEGMENT

      How each rule can begin
        file       SEGMENT | "#" | "+"  (or it reads nothing)
        change     SEGMENT | "#" | "+"
        sequence   SEGMENT | "#" | "+"
        element    SEGMENT | "#" | "+"

      Examples
        file       <empty>
                   SEGMENT ARROW "∅" NEWLINE  (see note 1)
        change     SEGMENT ARROW "∅"  (see note 1)
                   SEGMENT ARROW SEGMENT  (see note 1)
        sequence   SEGMENT
                   SEGMENT SEGMENT
        element    SEGMENT

      Warnings
        line 37, in element: the alternative for "+" is never reached, because line 35 takes "+" first.

      Notes
        1. line 26: whether `self.allow_deletion` is true.

      Lines, read as file
        changes.txt:2: fits; may be meant for the alternative on line 37
        changes.txt:4: depends on note 1
        changes.txt:5: refused at column 5: found "_", expected ARROW | SEGMENT | "#" | "+"
        changes.txt:6: refused at column 4: found "\\n", expected "∅" | SEGMENT | "#" | "+"
        changes.txt:8: depends on note 1; may be meant for the alternative on line 37
        fit 3, depend 2, refused 2

      Key
        a | b          a, or else b. The parser takes the first that fits
        \{ a }          a, as many times as it fits, or not at all
        <end>          the end of the input
        <if 1>         only if the answer to that note is yes
        <shadowed>     the parser never gets here, and a warning says why

      """,
  }
}

test "answers settle their notes, and the rest stay open" with scenarios {
  source = kind_helpers + """
        def change(self):
            if self.starred:
                self.expect("*")
            self.expect("SEGMENT")
            self.expect(">")
            if not (self.allow_deletion and self.accept("∅")):
                self.expect("SEGMENT")
            if self.accept("!") and self.strict:
                raise SyntaxError("no exceptions")
    """
  changes = "*p > f\np > f\n*k > ∅\n*t > k!\n*t > k k\n"
  kinds = "SEGMENT p t k f\n"
  expect run_on(
    source,
    changes,
    kinds,
    "--check changes.txt --spell kinds.txt --answer 1=yes --answer 2=no",
  )
    == CommandResult {
      exit_code: 4,
      stdout: """
        Grammar
          change = [ <if 1> "*" ] SEGMENT ">" ( <if 2> "∅" | SEGMENT ) [ "!" <unless 3> ]

        How each rule can begin
          change   "*" | SEGMENT

        Examples
          change   SEGMENT ">" "∅"  (see notes 1, 2)
                   "*" SEGMENT ">" "∅"  (see notes 1, 2)
                   SEGMENT ">" SEGMENT  (see notes 1, 2)
                   SEGMENT ">" "∅" "!"  (see notes 1, 2, 3)

        Warnings
          No shadowed alternative was found.

        Notes
          1. line 19: whether `self.starred` is true.
          2. line 23: whether `self.allow_deletion` is true.
          3. line 25: whether `self.strict` is true.

        Lines, read as change
          changes.txt:2: refused at column 1: found "p", expected "*"
          changes.txt:3: refused at column 6: found "∅", expected SEGMENT
          changes.txt:4: depends on note 3
          changes.txt:5: refused at column 8: found "k", expected "!" | <end>
          fit 1, depend 1, refused 3

        Key
          a | b          a, or else b. The parser takes the first that fits
          [ a ]          a, or nothing
          <if 1>         only if the answer to that note is yes
          <unless 1>     only if the answer to that note is no

        """,
    }
}

test "a grammar that quotes a space reads it as a token, and needs no table" with scenarios {
  source = plain_helpers + """
        def change(self):
            self.segment()
            self.spaces()
            self.expect(">")
            self.spaces()
            self.segment()

        def spaces(self):
            while self.accept(" "):
                pass

        def segment(self):
            if self.peek() in ("n", "k", "ā"):
                self.advance()
            elif self.accept("n"):
                self.expect("g")
            elif self.accept("k"):
                self.expect("w")
            else:
                raise SyntaxError("expected a segment")
    """
  changes = "ā > n\r\nā > ng\r\n k>n\r\nkw>ng\r\nā >\r\n"
  kinds = ""
  expect run_on(source, changes, kinds, "--check changes.txt") == CommandResult {
    exit_code: 4,
    stdout: """
      Grammar
        change  = segment spaces ">" spaces segment
        spaces  = \{ " " }
        segment = "n" | "k" | "ā" | <shadowed> "n" "g" | <shadowed> "k" "w"

      How each rule can begin
        change    "n" | "k" | "ā"
        spaces    " "  (or it reads nothing)
        segment   "n" | "k" | "ā"

      Examples
        change    "n" ">" "n"
        spaces    <empty>
                  " "
        segment   "n"

      Warnings
        line 32, in segment: the alternative for "n" is never reached, because line 30 takes "n" first.
        line 34, in segment: the alternative for "k" is never reached, because line 30 takes "k" first.

      Lines, read as change
        changes.txt:2: refused at column 6: found "g", expected <end>; may be meant for the alternative on line 32
        changes.txt:3: refused at column 1: found " ", expected "n" | "k" | "ā"
        changes.txt:4: refused at column 2: found "w", expected ">" | " "; may be meant for the alternatives on lines 32, 34
        changes.txt:5: refused at column 4: found <end>, expected " " | "n" | "k" | "ā"
        fit 1, depend 0, refused 4

      Key
        a | b          a, or else b. The parser takes the first that fits
        \{ a }          a, as many times as it fits, or not at all
        <shadowed>     the parser never gets here, and a warning says why

      """,
  }
}

test "a check follows texts, peeks ahead and the longest spelling" with scenarios {
  source = kind_helpers + """
        def line(self):
            if self.peek().kind == "NAME" and self.peek().text == "lang":
                self.advance()
                self.expect("NAME")
            elif self.peek().kind == "CLASS" and self.peek(1).kind == "=":
                self.advance()
                self.advance()
                self.expect("SEGMENT")
            else:
                self.change()

        def change(self):
            if not self.accept("CLASS"):
                self.expect("SEGMENT")
            self.accept("MINUS")
            self.expect("ARROW")
            self.expect("SEGMENT")
            self.accept("STRESS")

        def unused(self):
            self.expect("OTHER")
    """
  changes = "lang tongan\nV=a\nng->n\n \t\nV -\t->  ng\nl-->a\n"
  kinds = "NAME lang tongan\nCLASS V C\nSEGMENT a l n g ng\nMINUS -\nARROW ->\nSTRESS\nCOMMENT %\n"
  expect run_on(source, changes, kinds, "--check changes.txt --start line --spell kinds.txt")
    == CommandResult {
      exit_code: 0,
      stdout: """
        Grammar
          line   = NAME:"lang" NAME | CLASS "=" SEGMENT | change
          change = ( CLASS | SEGMENT ) [ MINUS ] ARROW SEGMENT [ STRESS ]

        How each rule can begin
          line     NAME:"lang" | CLASS | SEGMENT
          change   CLASS | SEGMENT

        Examples
          line     NAME:"lang" NAME
                   CLASS "=" SEGMENT
                   CLASS ARROW SEGMENT
          change   CLASS ARROW SEGMENT
                   SEGMENT ARROW SEGMENT
                   CLASS MINUS ARROW SEGMENT
                   CLASS ARROW SEGMENT STRESS

        Warnings
          No shadowed alternative was found.

        Lines, read as line
          fit 5, depend 0, refused 0

        Key
          a | b          a, or else b. The parser takes the first that fits
          [ a ]          a, or nothing
          KIND:"t"       a token with that kind and that text

        """,
    }
}

test "a check doesn't go back, and a line that reaches a <note> depends on it" with scenarios {
  source = "from environments import read_environment\n" + plain_helpers + """
        def change(self):
            if self.accept("("):
                self.expect("?")
                self.expect(")")
            self.target()
            self.expect(">")
            self.expect("f")
            if self.accept("/"):
                read_environment(self)

        def target(self):
            if self.accept("("):
                self.expect("p")
                self.expect(")")
            else:
                self.expect("p")
    """
  changes = "(?) (p) > f\n(p) > f\np > f / # _\np f / # _\n"
  kinds = ""
  expect run_on(source, changes, kinds, "--check changes.txt") == CommandResult {
    exit_code: 4,
    stdout: """
      Grammar
        change = [ "(" "?" ")" ] target ">" "f" [ "/" <note 1> ]
        target = "(" "p" ")" | "p"

      How each rule can begin
        change   "(" | "p"
        target   "(" | "p"

      Examples
        change   "p" ">" "f"
                 "(" "?" ")" "p" ">" "f"
                 "p" ">" "f" "/"  (see note 1)
        target   "p"
                 "(" "p" ")"

      Warnings
        No shadowed alternative was found.

      Notes
        1. line 27: `read_environment(self)` couldn't be followed, and may read tokens or reject the input.

      Lines, read as change
        changes.txt:2: refused at column 2: found "p", expected "?"
        changes.txt:3: depends on note 1
        changes.txt:4: refused at column 3: found "f", expected ">"
        fit 1, depend 1, refused 2

      Key
        a | b          a, or else b. The parser takes the first that fits
        [ a ]          a, or nothing
        <note 1>       something that only the note describes

      """,
  }
}

test "examples are typed with each kind's first text, and keep their remarks" with scenarios {
  source = changes_parser()
  kinds = "SEGMENT p t k\nSEGMENT a ā\nARROW → >\nNEWLINE \\n\n"
  expect run_on(source, "", kinds, "--spell kinds.txt --typed") == CommandResult {
    exit_code: 0,
    stdout: """
      Grammar
        file     = \{ change NEWLINE } <end>
        change   = sequence ARROW ( <if 1> "∅" | sequence )
        sequence = element \{ element }
        element  = SEGMENT | "#" | "+" | <shadowed> "+" SEGMENT

      How each rule can begin
        file       SEGMENT | "#" | "+"  (or it reads nothing)
        change     SEGMENT | "#" | "+"
        sequence   SEGMENT | "#" | "+"
        element    SEGMENT | "#" | "+"

      Examples
        file       <empty>
                   `p→∅`  (see note 1)
        change     `p→∅`  (see note 1)
                   `p→p`  (see note 1)
        sequence   `p`
                   `pp`
        element    `p`

      Warnings
        line 37, in element: the alternative for "+" is never reached, because line 35 takes "+" first.

      Notes
        1. line 26: whether `self.allow_deletion` is true.

      Key
        a | b          a, or else b. The parser takes the first that fits
        \{ a }          a, as many times as it fits, or not at all
        <end>          the end of the input
        <if 1>         only if the answer to that note is yes
        <shadowed>     the parser never gets here, and a warning says why

      """,
  }
}

test "a grammar with no kinds is typed without a table" with scenarios {
  source = plain_helpers + """
        def change(self):
            self.target()
            self.expect(">")
            self.expect("ʔ")
            if self.accept('"'):
                self.advance()

        def target(self):
            self.accept("*")
            self.expect("k")
            if self.peek() not in (">", "/"):
                raise SyntaxError("expected an arrow")
    """
  expect run_on(source, "", "", "--typed") == CommandResult {
    exit_code: 0,
    stdout: """
      Grammar
        change = target ">" "ʔ" [ "\\"" <any> ]
        target = [ "*" ] "k" &( ">" | "/" )

      How each rule can begin
        change   "*" | "k"
        target   "*" | "k"

      Examples
        change   `k>ʔ`
                 "k" ">" "ʔ" "\\"" <other>
        target   `k`  (before ">")
                 `*k`  (before ">")

      Warnings
        No shadowed alternative was found.

      Key
        a | b          a, or else b. The parser takes the first that fits
        [ a ]          a, or nothing
        &a             a has to come next, but isn't read here
        <any>          any one token
        <other>        a token that the parser doesn't mention

      """,
  }
}

test "an example that can't be typed stays a list of tokens, and lines are checked as well"
    with scenarios {
  source = kind_helpers + """
        def entry(self):
            if self.peek().kind == "NAME" and self.peek().text == "lang":
                self.advance()
                self.expect(":")
                self.expect("NAME")
                self.expect("NEWLINE")
            elif self.accept("NEWLINE"):
                return
            self.change()
            self.expect("NEWLINE")

        def change(self):
            if not self.accept("CLASS"):
                self.expect("SEGMENT")
            self.expect(">")
            self.expect("SEGMENT")
            self.accept("STRESS")

        def heading(self):
            if self.peek().kind != "NAME" or self.peek().text != "lang":
                raise SyntaxError("expected a heading")
            self.advance()
            self.expect(":")
            self.expect("NAME")
    """
  changes = "V>ŋ\nV>\n"
  kinds = "NAME tongan lang\nCLASS\nCLASS V C\nSEGMENT ŋ p\nSTRESS\nNEWLINE \\n\n"
  expect run_on(source, changes, kinds, "--check changes.txt --spell kinds.txt --typed")
    == CommandResult {
      exit_code: 4,
      stdout: """
        Grammar
          entry   = NAME:"lang" ":" NAME NEWLINE change NEWLINE | NEWLINE | change NEWLINE
          heading = NAME:"lang" ":" NAME
          change  = ( CLASS | SEGMENT ) ">" SEGMENT [ STRESS ]

        How each rule can begin
          entry     NAME:"lang" | NEWLINE | CLASS | SEGMENT
          heading   NAME:"lang"
          change    CLASS | SEGMENT

        Examples
          entry     NEWLINE
                    NAME:"lang" ":" NAME NEWLINE CLASS ">" SEGMENT NEWLINE
                    `V>ŋ`
          heading   `lang:tongan`
          change    `V>ŋ`
                    `ŋ>ŋ`
                    CLASS ">" SEGMENT STRESS

        Warnings
          No shadowed alternative was found.

        Lines, read as entry
          changes.txt:2: refused at column 3: found "\\n", expected SEGMENT
          fit 1, depend 0, refused 1

        Key
          a | b          a, or else b. The parser takes the first that fits
          [ a ]          a, or nothing
          KIND:"t"       a token with that kind and that text

        """,
    }
}

fn peeking_helpers() -> Text {
  plain_helpers
    .replace("peek(self)", "peek(self, ahead=0)")
    .replace("[self.pos] if self.pos <", "[self.pos + ahead] if self.pos + ahead <")
}

test "an arrow that the parser peeks ahead for is expected a token at a time" with scenarios {
  source = peeking_helpers() + """
        def change(self):
            self.expect("p")
            if self.peek() == "-" and self.peek(1) == ">":
                self.advance()
                self.advance()
            else:
                self.expect("=")
            self.expect("f")
    """
  changes = "p -> f\np f\np - f\np\np -\np ~> f\n"
  expect run_on(source, changes, "", "--check changes.txt") == CommandResult {
    exit_code: 4,
    stdout: """
      Grammar
        change = "p" ( "-" ">" | "=" ) "f"

      How each rule can begin
        change   "p"

      Examples
        change   "p" "=" "f"
                 "p" "-" ">" "f"

      Warnings
        No shadowed alternative was found.

      Lines, read as change
        changes.txt:2: refused at column 3: found "f", expected "-" | "="
        changes.txt:3: refused at column 5: found "f", expected ">"
        changes.txt:4: refused at column 2: found <end>, expected "-" | "="
        changes.txt:5: refused at column 4: found <end>, expected ">"
        changes.txt:6: refused at column 3: found "~", expected "-" | "="
        fit 1, depend 0, refused 5

      Key
        a | b          a, or else b. The parser takes the first that fits

      """,
  }
}

test "so is a definition that it peeks two tokens ahead for" with scenarios {
  source = kind_helpers + """
        def definition(self):
            if self.peek().kind == "CLASS" and self.peek(1).kind == "=" and self.peek(2).kind == "\{":
                self.advance()
                self.advance()
                self.advance()
                self.expect("SEGMENT")
                self.expect("}")
            else:
                raise SyntaxError("expected a definition")
    """
  changes = "V = \{a}\nV = a\nV \{a}\na = \{a}\na\n"
  kinds = "CLASS V C\nSEGMENT a e\n"
  expect run_on(source, changes, kinds, "--check changes.txt --spell kinds.txt") == CommandResult {
    exit_code: 4,
    stdout: """
      Grammar
        definition = CLASS "=" "\{" SEGMENT "}"

      How each rule can begin
        definition   CLASS

      Examples
        definition   CLASS "=" "\{" SEGMENT "}"

      Warnings
        No shadowed alternative was found.

      Lines, read as definition
        changes.txt:2: refused at column 5: found "a", expected "\{"
        changes.txt:3: refused at column 3: found "\{", expected "="
        changes.txt:4: refused at column 1: found "a", expected CLASS
        changes.txt:5: refused at column 1: found "a", expected CLASS
        fit 1, depend 0, refused 4

      """,
  }
}

test "a named helper that returns a token's text is compared as that text" with scenarios {
  source = """
    class Parser:
        def __init__(self, tokens):
            self.tokens, self.pos = tokens, 0

        def peek(self):
            return self.tokens[self.pos]

        def eat(self, kind):
            token = self.peek()
            if token.kind != kind:
                raise SyntaxError(kind)
            self.pos += 1
            return token.text

        def change(self):
            if self.eat("CLASS") == "V":
                self.eat("ARROW")
            self.eat("SEGMENT")
    """
  (changes, kinds) = ("V>p\nVp\nCp\nC>p\n", "SEGMENT p f\nCLASS V C\nARROW >\n")
  expect run_on(source, changes, kinds, "--check changes.txt --spell kinds.txt", "eat")
    == CommandResult {
      exit_code: 4,
      stdout: """
        Grammar
          change = ( CLASS:"V" ARROW | CLASS - "V" ) SEGMENT

        How each rule can begin
          change   CLASS

        Examples
          change   CLASS SEGMENT
                   CLASS:"V" ARROW SEGMENT

        Warnings
          No shadowed alternative was found.

        Lines, read as change
          changes.txt:2: refused at column 2: found "p", expected ARROW
          changes.txt:4: refused at column 2: found ">", expected SEGMENT
          fit 2, depend 0, refused 2

        Key
          a | b          a, or else b. The parser takes the first that fits
          A - B          a token that's an A but not a B
          KIND:"t"       a token with that kind and that text

        """,
    }
}

test "a named helper that takes a kind or a text matches a quoted token by either" with scenarios {
  source = """
    class Parser:
        def __init__(self, tokens):
            self.tokens, self.pos = tokens, 0

        def peek(self):
            return self.tokens[self.pos]

        def eat(self, wanted):
            token = self.peek()
            if token.kind != wanted and token.text != wanted:
                raise SyntaxError(wanted)
            self.pos += 1

        def change(self):
            self.eat("SEGMENT")
            self.eat(">")
            self.eat("CLASS")
    """
  (changes, kinds) = ("p>V\npV\np>f\n", "SEGMENT p f\nCLASS V C\nARROW >\n")
  expect run_on(source, changes, kinds, "--check changes.txt --spell kinds.txt", "eat")
    == CommandResult {
      exit_code: 4,
      stdout: """
        Grammar
          change = SEGMENT ">" CLASS

        How each rule can begin
          change   SEGMENT

        Examples
          change   SEGMENT ">" CLASS

        Warnings
          No shadowed alternative was found.

        Lines, read as change
          changes.txt:2: refused at column 2: found "V", expected ">"
          changes.txt:3: refused at column 3: found "f", expected CLASS
          fit 1, depend 0, refused 2

        """,
    }
}

test "a helper insists however many calls away its error is raised" with scenarios {
  source = """
    class Parser:
        def __init__(self, tokens):
            self.tokens, self.pos = tokens, 0

        def peek(self):
            return self.tokens[self.pos]

        def eat(self, kind):
            if self.peek().kind == kind:
                self.pos += 1
                return True
            self.unexpected(kind)

        def unexpected(self, kind):
            self.error("expected " + kind)

        def error(self, message):
            raise SyntaxError(message)

        def change(self):
            self.eat("SEGMENT")
            self.eat("ARROW")
            self.eat("SEGMENT")
    """
  (changes, kinds) = ("p>f\np>\n>\n", "SEGMENT p f\nCLASS V C\nARROW >\n")
  expect run_on(source, changes, kinds, "--check changes.txt --spell kinds.txt", "eat")
    == CommandResult {
      exit_code: 4,
      stdout: """
        Grammar
          change = SEGMENT ARROW SEGMENT

        How each rule can begin
          change   SEGMENT

        Examples
          change   SEGMENT ARROW SEGMENT

        Warnings
          No shadowed alternative was found.

        Lines, read as change
          changes.txt:2: refused at column 3: found <end>, expected SEGMENT
          changes.txt:3: refused at column 1: found ">", expected SEGMENT
          fit 1, depend 0, refused 2

        """,
    }
}

test "a string that a helper looks for the token in means one of its characters" with scenarios {
  source = """
    VOWELS = "aeiou"

    class Parser:
        def __init__(self, tokens):
            self.tokens, self.pos = tokens, 0

        def peek(self):
            return self.tokens[self.pos] if self.pos < len(self.tokens) else None

        def eat(self, chars):
            if self.peek() not in chars:
                raise SyntaxError(chars)
            self.pos += 1

        def change(self):
            self.eat("ptk")
            self.eat(">")
            self.eat(VOWELS)
    """
  (changes, kinds) = ("p>a\nk > u\npt>a\nt>k\n", "")
  expect run_on(source, changes, kinds, "--check changes.txt", "eat") == CommandResult {
    exit_code: 4,
    stdout: """
      Grammar
        change = ( "p" | "t" | "k" ) ">" ( "a" | "e" | "i" | "o" | "u" )

      How each rule can begin
        change   "p" | "t" | "k"

      Examples
        change   "p" ">" "a"

      Warnings
        No shadowed alternative was found.

      Lines, read as change
        changes.txt:3: refused at column 2: found "t", expected ">"
        changes.txt:4: refused at column 3: found "k", expected "a" | "e" | "i" | "o" | "u"
        fit 2, depend 0, refused 2

      Key
        a | b          a, or else b. The parser takes the first that fits

      """,
  }
}

test "an enum's member isn't another class's constant of the same name" with scenarios {
  source = """
    from enum import Enum

    class Kind(Enum):
        SEGMENT = 1
        ARROW = 2

    class Lexer:
        SEGMENT = "[a-z]"
        ARROW = "-?>"

    class Parser:
        def __init__(self, tokens):
            self.tokens, self.pos = tokens, 0

        def peek(self):
            return self.tokens[self.pos]

        def advance(self):
            self.pos += 1
            return self.tokens[self.pos - 1]

        def expect(self, wanted):
            if self.peek().kind != wanted:
                raise SyntaxError(wanted)
            return self.advance()

        def change(self):
            self.expect(Kind.SEGMENT)
            self.expect(Kind.ARROW)
            self.expect(Kind.SEGMENT)
    """
  (changes, kinds) = ("p>f\npf\n", "SEGMENT p f\nARROW >\n")
  expect run_on(source, changes, kinds, "--check changes.txt --spell kinds.txt") == CommandResult {
    exit_code: 4,
    stdout: """
      Grammar
        change = SEGMENT ARROW SEGMENT

      How each rule can begin
        change   SEGMENT

      Examples
        change   SEGMENT ARROW SEGMENT

      Warnings
        No shadowed alternative was found.

      Lines, read as change
        changes.txt:2: refused at column 2: found "f", expected ARROW
        fit 1, depend 0, refused 1

      """,
  }
}

test "a lookup of a token is grammar if its table is in the file, and otherwise a note"
    with scenarios {
  source = """
    from enum import Enum

    class Arrow(Enum):
        TO = ">"
        FROM = "<"

    SOUNDS = \{"p": "stop", "f": "fricative"}

    class Parser:
        def __init__(self, tokens):
            self.tokens, self.pos = tokens, 0

        def peek(self):
            return self.tokens[self.pos] if self.pos < len(self.tokens) else None

        def advance(self):
            self.pos += 1
            return self.tokens[self.pos - 1]

        def expect(self, wanted):
            if self.peek() != wanted:
                raise SyntaxError(wanted)
            return self.advance()

        def change(self):
            sound = SOUNDS[self.advance()]
            arrow = Arrow(self.advance())
            self.expect("@")
            name = self.advance()
            members = self.classes[name]
            self.expect(";")
            return sound, arrow, members
    """
  (changes, kinds) = ("p>@V;\nx>@V;\nf=@V;\nf<@V\n", "")
  expect run_on(source, changes, kinds, "--check changes.txt") == CommandResult {
    exit_code: 4,
    stdout: """
      Grammar
        change = ( "p" | "f" ) ( ">" | "<" ) "@" <any> <if 1> ";"

      How each rule can begin
        change   "p" | "f"

      Examples
        change   "p" ">" "@" <other> ";"  (see note 1)

      Warnings
        No shadowed alternative was found.

      Notes
        1. line 30: whether `name in self.classes` is true.

      Lines, read as change
        changes.txt:1: depends on note 1
        changes.txt:2: refused at column 1: found "x", expected "p" | "f"
        changes.txt:3: refused at column 2: found "=", expected ">" | "<"
        changes.txt:4: refused at column 5: found <end>, expected ";"
        fit 0, depend 1, refused 3

      Key
        a | b          a, or else b. The parser takes the first that fits
        <any>          any one token
        <other>        a token that the parser doesn't mention
        <if 1>         only if the answer to that note is yes

      """,
  }
}

test "a decorator and its wrapper are no rules, and its note stays" with scenarios {
  source = """
    def starred(rule):
        def wrapper(self):
            if self.peek() == "*":
                self.advance()
            return rule(self)
        return wrapper

    class Parser:
        def __init__(self, tokens):
            self.tokens, self.pos = tokens, 0

        def peek(self):
            return self.tokens[self.pos] if self.pos < len(self.tokens) else None

        def advance(self):
            self.pos += 1
            return self.tokens[self.pos - 1]

        def expect(self, wanted):
            if self.peek() != wanted:
                raise SyntaxError(wanted)
            return self.advance()

        @starred
        def change(self):
            self.expect("p")
            self.expect(">")
            self.expect("f")
    """
  (changes, kinds) = ("p>f\np>\n", "")
  expect run_on(source, changes, kinds, "--check changes.txt") == CommandResult {
    exit_code: 4,
    stdout: """
      Grammar
        change = "p" ">" "f"

      How each rule can begin
        change   "p"

      Examples
        change   "p" ">" "f"

      Warnings
        No shadowed alternative was found.

      Notes
        1. line 24: `@starred` wraps a function, and the grammar leaves out what it changes.

      Lines, read as change
        changes.txt:2: refused at column 3: found <end>, expected "f"
        fit 1, depend 0, refused 1

      """,
  }
}

test "a lookup adds nothing once its test has passed, or where its error is caught" with scenarios {
  source = """
    SOUNDS = \{"p": "stop", "f": "fricative"}

    class Parser:
        def __init__(self, tokens):
            self.tokens, self.pos = tokens, 0

        def peek(self, ahead=0):
            at = self.pos + ahead
            return self.tokens[at] if at < len(self.tokens) else None

        def advance(self):
            self.pos += 1
            return self.tokens[self.pos - 1]

        def expect(self, wanted):
            if self.peek() != wanted:
                raise SyntaxError(wanted)
            return self.advance()

        def members(self, name):
            return self.classes[name]

        def change(self):
            self.expect("@")
            name = self.advance()
            if name not in self.classes:
                raise SyntaxError(name)
            self.expect(">")
            self.source = self.members(name)
            sound = self.advance()
            try:
                self.manner = SOUNDS[sound]
            except KeyError:
                self.manner = None
            self.expect(";")
    """
  (changes, kinds) = ("@V>p;\n@V>x;\n@V p;\n", "")
  expect run_on(source, changes, kinds, "--check changes.txt") == CommandResult {
    exit_code: 4,
    stdout: """
      Grammar
        change = "@" <any> <if 1> ">" <any> ";"

      How each rule can begin
        change   "@"

      Examples
        change   "@" <other> ">" <other> ";"  (see note 1)

      Warnings
        No shadowed alternative was found.

      Notes
        1. line 26: whether `name in self.classes` is true.
        2. line 33: whether `except KeyError` catches an error, perhaps partway through its `try` (this makes no difference to the grammar).

      Lines, read as change
        changes.txt:1: depends on note 1
        changes.txt:2: depends on note 1
        changes.txt:3: refused at column 4: found "p", expected ">"
        fit 0, depend 2, refused 1

      Key
        <any>          any one token
        <other>        a token that the parser doesn't mention
        <if 1>         only if the answer to that note is yes

      """,
  }
}

test "names that are shared by enums, loops and comprehensions are kept apart" with scenarios {
  source = """
    from enum import Enum

    class Open(Enum):
        BRACE = 1

    class Close(Enum):
        BRACE = 2

    class Parser:
        def __init__(self, tokens):
            self.tokens, self.pos = tokens, 0

        def peek(self):
            return self.tokens[self.pos]

        def advance(self):
            self.pos += 1
            return self.tokens[self.pos - 1]

        def expect(self, wanted):
            if self.peek().kind != wanted:
                raise SyntaxError(wanted)
            return self.advance()

        def accept(self, wanted):
            return self.peek().kind == wanted and self.advance()

        def change(self):
            for mark in ("*", "?"):
                self.accept(mark)
            mark = self.peek().kind
            message = " or ".join(str(mark) for mark in ("\{", "SEGMENT"))
            if mark == Open.BRACE:
                self.advance()
                self.expect("SEGMENT")
                self.expect(Close.BRACE)
            elif mark == "SEGMENT":
                self.advance()
            else:
                raise SyntaxError(message)
            for mark in ("ː", "ʰ"):
                self.accept(mark)
    """
  (changes, kinds) = ("*\{p}ː\n?pʰ\n\{p\{\np?\n", "SEGMENT p f\nOpen.BRACE \{\nClose.BRACE }\n")
  expect run_on(source, changes, kinds, "--check changes.txt --spell kinds.txt") == CommandResult {
    exit_code: 4,
    stdout: """
      Grammar
        change = [ "*" ] [ "?" ] ( Open.BRACE SEGMENT Close.BRACE | SEGMENT ) [ "ː" ] [ "ʰ" ]

      How each rule can begin
        change   "*" | "?" | Open.BRACE | SEGMENT

      Examples
        change   SEGMENT
                 "*" SEGMENT
                 "?" SEGMENT
                 Open.BRACE SEGMENT Close.BRACE
                 SEGMENT "ː"
                 SEGMENT "ʰ"

      Warnings
        No shadowed alternative was found.

      Lines, read as change
        changes.txt:3: refused at column 3: found "\{", expected Close.BRACE
        changes.txt:4: refused at column 2: found "?", expected "ː" | "ʰ" | <end>
        fit 2, depend 0, refused 2

      Key
        a | b          a, or else b. The parser takes the first that fits
        [ a ]          a, or nothing

      """,
  }
}

test "a helper stays optional if its far error has nothing to do with a wrong token"
    with scenarios {
  source = """
    class Parser:
        def __init__(self, tokens):
            self.tokens, self.pos = tokens, 0

        def peek(self):
            return self.tokens[self.pos]

        def check_length(self):
            if self.pos > len(self.tokens):
                raise OverflowError

        def step(self):
            self.check_length()

        def eat(self, kind):
            if self.peek().kind != kind:
                return False
            self.pos += 1
            self.step()
            return True

        def fail(self, message):
            raise SyntaxError(message)

        def complain(self, message):
            if self.strict:
                self.fail(message)

        def change(self):
            if not self.eat("SEGMENT"):
                self.fail("expected a segment")
            if not self.eat("ARROW"):
                self.complain("expected an arrow")
            self.eat("SEGMENT")
    """
  (changes, kinds) = ("p>f\np>\npf\n>f\n", "SEGMENT p f\nARROW >\n")
  expect run_on(source, changes, kinds, "--check changes.txt --spell kinds.txt", "eat")
    == CommandResult {
      exit_code: 4,
      stdout: """
        Grammar
          change = SEGMENT ( ARROW | <unless 1> ) [ SEGMENT ]

        How each rule can begin
          change   SEGMENT

        Examples
          change   SEGMENT  (see note 1)
                   SEGMENT ARROW
                   SEGMENT SEGMENT  (see note 1)

        Warnings
          No shadowed alternative was found.

        Notes
          1. line 26: whether `self.strict` is true.

        Lines, read as change
          changes.txt:3: depends on note 1
          changes.txt:4: refused at column 1: found ">", expected SEGMENT
          fit 2, depend 1, refused 1

        Key
          a | b          a, or else b. The parser takes the first that fits
          [ a ]          a, or nothing
          <unless 1>     only if the answer to that note is no

        """,
    }
}

test "helpers may be handed the stream, and a rule is printed for each way that it's called"
    with scenarios {
  source = """
    def peek(stream):
        return stream[0] if stream else None

    def take(stream):
        return stream.pop(0)

    def skip(stream, wanted):
        if stream and stream[0] == wanted:
            return stream.pop(0)

    def is_done(stream):
        return not stream

    def parse_segment(stream):
        if peek(stream) not in ("p", "f"):
            raise SyntaxError("expected a segment")
        return take(stream)

    def parse_list(stream, separator):
        parse_segment(stream)
        while skip(stream, separator):
            parse_segment(stream)

    def parse_change(stream):
        parse_list(stream, ",")
        if not skip(stream, ">"):
            raise SyntaxError("expected an arrow")
        if not is_done(stream):
            parse_list(stream, "~")
    """
  (changes, kinds) = ("p,f>f~p\np>\np~f>f\np>f,p\n", "")
  expect run_on(
    source,
    changes,
    kinds,
    "--accept skip --at-end is_done --check changes.txt",
    "take",
  )
    == CommandResult {
      exit_code: 4,
      stdout: """
        Grammar
          change    = list(",") ">" [ list("~") ]
          segment   = "p" | "f"
          list(",") = segment \{ "," segment }
          list("~") = segment \{ "~" segment }

        How each rule can begin
          change      "p" | "f"
          segment     "p" | "f"
          list(",")   "p" | "f"
          list("~")   "p" | "f"

        Examples
          change      "p" ">"
                      "p" ">" "p"
          segment     "p"
          list(",")   "p"
                      "p" "," "p"
          list("~")   "p"
                      "p" "~" "p"

        Warnings
          No shadowed alternative was found.

        Lines, read as change
          changes.txt:3: refused at column 2: found "~", expected ">" | ","
          changes.txt:4: refused at column 4: found ",", expected "~" | <end>
          fit 2, depend 0, refused 2

        Key
          a | b          a, or else b. The parser takes the first that fits
          [ a ]          a, or nothing
          \{ a }          a, as many times as it fits, or not at all

        """,
    }
}

test "an alternative that's shadowed further ahead is warned of, typed around and hinted at"
    with scenarios {
  source = """
    class Parser:
        def __init__(self, tokens):
            self.tokens, self.pos = tokens, 0

        def peek(self, ahead=0):
            at = self.pos + ahead
            return self.tokens[at] if at < len(self.tokens) else None

        def advance(self):
            self.pos += 1
            return self.tokens[self.pos - 1]

        def expect(self, wanted):
            if self.peek() != wanted:
                raise SyntaxError(wanted)
            return self.advance()

        def change(self):
            if self.peek() == "n" and self.peek(1) in ("g", "y"):
                self.advance()
                self.advance()
            elif self.peek() == "n" and self.peek(1) == "g":
                self.advance()
                self.advance()
                self.expect("w")
            else:
                self.expect("&")
            self.expect(">")
    """
  (changes, kinds) = ("ng>\nngw>\nnw>\n", "")
  expect run_on(source, changes, kinds, "--typed --check changes.txt") == CommandResult {
    exit_code: 4,
    stdout: """
      Grammar
        change = ( "n" ( "g" | "y" ) | <shadowed> "n" "g" "w" | "&" ) ">"

      How each rule can begin
        change   "n" | "&"

      Examples
        change   `&>`
                 `ng>`

      Warnings
        line 22, in change: the alternative for "n" is never reached, because line 19 takes its tokens first.

      Lines, read as change
        changes.txt:2: refused at column 3: found "w", expected ">"; may be meant for the alternative on line 22
        changes.txt:3: refused at column 2: found "w", expected "g" | "y"
        fit 1, depend 0, refused 2

      Key
        a | b          a, or else b. The parser takes the first that fits
        <shadowed>     the parser never gets here, and a warning says why

      """,
  }
}

test "rules that decline are options, and an overridden rule is a choice" with scenarios {
  source = """
    class Parser:
        def __init__(self, tokens):
            self.tokens, self.pos = tokens, 0

        def peek(self, ahead=0):
            at = self.pos + ahead
            return self.tokens[at] if at < len(self.tokens) else "$"

        def advance(self):
            self.pos += 1
            return self.tokens[self.pos - 1]

        def expect(self, wanted):
            if self.peek() != wanted:
                raise SyntaxError(wanted)
            return self.advance()

        def accept(self, wanted):
            return self.peek() == wanted and self.advance()

        def vowel(self):
            if self.peek() in ("a", "i"):
                return self.advance()

        def stop(self):
            if self.peek() in ("p", "ʔ"):
                return self.advance()

        def arrow(self):
            self.expect(">")

        def change(self):
            while self.vowel() or self.stop():
                pass
            self.arrow()
            if self.peek() != "$":
                raise SyntaxError("expected the end")

    class OldParser(Parser):
        def arrow(self):
            self.expect("=")
    """
  (changes, kinds) = ("paʔi>\npa=\npa>a\n", "")
  expect run_on(source, changes, kinds, "--end $ --check changes.txt") == CommandResult {
    exit_code: 4,
    stdout: """
      Grammar
        change  = \{ vowel | stop } ( <if 1> arrow | arrow#2 ) <end>
        vowel   = "a" | "i"
        stop    = "p" | "ʔ"
        arrow   = ">"
        arrow#2 = "="

      How each rule can begin
        change    "a" | "i" | "p" | "ʔ" | ">" | "="
        vowel     "a" | "i"
        stop      "p" | "ʔ"
        arrow     ">"
        arrow#2   "="

      Examples
        change    ">"  (see note 1)
                  "a" ">"  (see note 1)
                  "p" ">"  (see note 1)
                  "="  (see note 1)
        vowel     "a"
        stop      "p"
        arrow     ">"
        arrow#2   "="

      Warnings
        No shadowed alternative was found.

      Notes
        1. line 35: whether `self.arrow()` calls the function on line 29.

      Lines, read as change
        changes.txt:1: depends on note 1
        changes.txt:2: depends on note 1
        changes.txt:3: refused at column 4: found "a", expected <end>
        fit 0, depend 2, refused 1

      Key
        a | b          a, or else b. The parser takes the first that fits
        \{ a }          a, as many times as it fits, or not at all
        <end>          the end of the input
        <if 1>         only if the answer to that note is yes

      """,
  }
}

test "a lookup straight after its key is assigned keeps its note" with scenarios {
  source = """
    class Parser:
        def __init__(self, tokens):
            self.tokens, self.pos = tokens, 0

        def peek(self, ahead=0):
            at = self.pos + ahead
            return self.tokens[at] if at < len(self.tokens) else None

        def advance(self):
            self.pos += 1
            return self.tokens[self.pos - 1]

        def expect(self, wanted):
            if self.peek() != wanted:
                raise SyntaxError(wanted)
            return self.advance()

        def change(self):
            name = self.advance()
            self.expect("=")
            self.classes[name] = []
            while self.peek() in ("a", "i"):
                self.classes[name].append(self.advance())
    """
  (changes, kinds) = ("V=\nV=ai\nV=p\n", "")
  expect run_on(source, changes, kinds, "--answer 1=yes --check changes.txt") == CommandResult {
    exit_code: 4,
    stdout: """
      Grammar
        change = <any> "=" \{ <if 1> ( "a" | "i" ) }

      How each rule can begin
        change   <any>

      Examples
        change   <other> "="
                 <other> "=" "a"  (see note 1)

      Warnings
        No shadowed alternative was found.

      Notes
        1. line 23: whether `name in self.classes` is true.

      Lines, read as change
        changes.txt:3: refused at column 3: found "p", expected "a" | "i" | <end>
        fit 2, depend 0, refused 1

      Key
        a | b          a, or else b. The parser takes the first that fits
        \{ a }          a, as many times as it fits, or not at all
        <any>          any one token
        <other>        a token that the parser doesn't mention
        <if 1>         only if the answer to that note is yes

      """,
  }
}
