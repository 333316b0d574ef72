import ./samples { grammar_in, grammar_of, recovery_of, recovery_with }

// Returns the notes of a rule that reads "a" and then runs `making`, beside these definitions.
fn notes_with(definitions: Str, making: Str) -> List<Text> {
  recovery_of("{definitions}\ndef rule():\n  expect('a')\n  {making}")
    .notes()
    .map(note => "{note.kind} {note.source}")
}

test "a constructor's check is reported as an ordinary function's is" {
  check = each(
    "if token not in ('a', 'b'): raise E",
    "assert mode == 'lax' or strict",
    "for each in items(): assert each",
    "if verbose: print()\n    expect('b')",
  )
  rule = "def rule(): Made(advance()), expect('c')\n"
  made = recovery_of("{rule}class Made:\n  def __init__(self, token, mode='lax'):\n    {check}")
  called = recovery_of("{rule}\ndef Made(token, mode='lax'):\n    {check}")
  expect made.notes().keys() == called.notes().keys()
  if check.contains("expect") {
    expect grammar_in(made) == `rule = <any> "b" "c"`
  } else {
    expect grammar_in(made) == grammar_in(called)
  }
}

test "a class is found however it's named" {
  classes = """
    class Change:
        def __init__(self): assert strict
        @classmethod
        def make(cls): return cls()
    class Tree:
        class Leaf(Change): pass
    """
  expect notes_with(classes, each("Change.make()", "Tree.Leaf()")) == ["condition strict"]
  expect notes_with("import other\n{classes}", "other.Leaf(), other.Change()").is_empty()
}

test "an ancestor from outside the file adds no note" {
  call = each("super().__init__()", "super(Node, self).__init__()", "Outside.__init__(self)")
  classes = "class Node(Outside):\n  def __init__(self):\n    {call}\n    assert strict"
  expect notes_with(classes, "Node()") == ["condition strict"]
}

test "an ancestor's constructor gets the arguments after self" {
  expect grammar_of("""
    class Segment:
        def __init__(self, token): assert token == "a"
    class Vowel(Segment):
        def __init__(self, token): Segment.__init__(self, token)
    def rule(): Vowel(advance())
    """)
    == `rule = "a"`
}

test "making an error only adds a note if the parser goes on" {
  error = "class Problem(SyntaxError):\n  def __init__(self, text): assert text"
  making = each(
    "raise Problem(why)",
    "found = Problem(why); raise found",
    "stop(Problem(why))\ndef stop(found): raise found",
  )
  expect notes_with(error, "if accept('b'): {making}").is_empty()
  expect notes_with(error, "problems.append(Problem(why))") == ["condition text"]
}

test "a node's field is neither the parser's next token nor its default" {
  classes = """
    @dataclass
    class Node:
        peek: str
        items: tuple = ()
        def __post_init__(self, size=0):
            assert self.peek == "a" and size
            assert peek() not in self.items
    """
  expect notes_with(classes, "Node(1, 2, 3)")
    == ["condition self.peek == 'a'", "condition size", "condition peek() in self.items"]
}

test "a constructor that makes its own class is a note" {
  classes = "class Node:\n  def __init__(self, size):\n    assert size\n    Node(size - 1)"
  expect notes_with(classes, "Node(depth)") == ["condition size", "may_reject Node(size - 1)"]
}

test "a named helper that makes a checked object still only accepts" {
  expect grammar_of("""
    class Node:
        def __init__(self): assert strict
    def advance(kind):
        if peek() == kind: return Node()
    def rule(): advance("a")
    """)
    == `rule = [ "a" ]`
}

// Returns what a function reads by making a parser, whose constructor checks and then runs `setup`.
fn made_with(setup: Str, fill: Str, peek: Str) -> Text {
  source = """
    def parse(lines):
        for line in lines: Parser(line).rule()
    class Parser:
        def __init__(self, line): assert strict; {setup}
        def peek(self): return self.tok
        def advance(self): {fill}
        def prime(self): self.advance()
        def rule(self): self.advance("p")
    """
  grammar_in(recovery_with(source, peek, "advance")).lines()[0].cut_text("= ").1 else ""
}

test "the parser's own constructor loads its first token, in any style" {
  (setup, fill) = each(
    ("self.tokens = iter(line); self.advance()", "self.tok = next(self.tokens)"),
    ("self.prime()", "self.tok = next(self.tokens)"),
    ("self.pos = -1; self.advance()", "self.pos += 1; self.tok = self.tokens[self.pos]"),
    ("self.tok = self.tokens.pop(0)", "self.tok = self.tokens.pop(0)"),
    ("self.advance(); self.advance()", "self.tok, self.after = self.after, next(self.tokens)"),
  )
  expect made_with(setup, fill, each("tok", "peek")) == "\{ <if 1> <if 2> rule }"
}

test "what the parser's constructor consumes after that is read" {
  fill = "self.tok = next(self.tokens)"
  expect made_with("self.advance(); self.advance()", fill, "tok") == "\{ <if 1> <if 2> <any> rule }"
  expect made_with("self.advance(); self.advance('#')", fill, each("tok", "peek"))
    == `{ <if 1> <if 2> "#" rule }`
}

test "a constructor may load the first token with the code that the helper uses" {
  source = """
    def parse(text): Source(text).advance()
    class Source:
        def __init__(self, text): self.text = text; self.fill()
        def fill(self):
            if self.is_empty: self.tok = None; return
            assert self.is_open
            self.tok = next(self.text)
        def advance(self): self.fill(); return self.tok
    """
  expect grammar_in(recovery_with(source, "tok", "advance")) == "parse = ( <if 1> | <if 2> ) <any>"
}

test "a new parser has a new input, and the one that made it keeps its own" {
  source = """
    def parse(lines):
        for line in lines: Parser(line).run()
    @dataclass
    class Parser:
        def __post_init__(self): self.tokens = iter(self.line)
        def advance(self): self.tok = next(self.tokens)
        def run(self):
            self.tok = None
            self.advance()
            inner = Parser(self.tok)
            self.advance()
    """
  expect grammar_in(recovery_with(source, "tok", "advance"))
    == "parse = \{ <if 1> run }\nrun   = <any>"
}

test "a parser that's made and kept for other code to read from is no second parser" {
  start = each(
    "global p; p = Parser(text); p.advance()",
    "global p; made = Parser(text); p = made; made.advance()",
    "global p; p = make(text)",
    "p = Parser(text); p.advance()\n  def rule(): p.advance('a')",
  )
  source = """
    def parse(text):
      {start}
      rule()
    {if start.contains("def") { "" } else { "def rule(): p.advance('a')" }}
    def look(): p.tok
    def make(text):
      made = Parser(text); made.advance(); return made
    class Parser:
      def __init__(self, text): self.tokens = iter(text)
      def advance(self, kind=None): assert kind in (None, self.tok); self.tok = next(self.tokens)
    """
  reading = grammar_in(recovery_with(source, "tok", "advance")).lines()[0].cut_text("= ").1
  expect reading == if start.contains("make") { "make rule" } else { "rule" }
}

test "a constructor that reads is written out, however it gets at the tokens" {
  (reading, expected) = each(
    ("p.accept(':')", `[ ":" ]`),
    ("self.p = p; self.p.advance()", "<any>"),
    ("Skip(p)", "<any>"),
    ("p.pos += 1", "<any>"),
    ("p.pos += 2", "<note 1>"),
    ("read(p)", "<note 1>"),
    ("p.marks()", "marks"),
  )
  grammar = grammar_of("""
    from other import read
    class Parser:
        def advance(self): self.pos += 1
        def vowel(self): self.expect("a"), Length(self)
        def marks(self): self.accept(":")
    class Length:
        def __init__(self, p): {reading}
    class Skip:
        def __init__(self, p): p.advance()
    """)
  expect grammar.lines()[0] == "vowel = \"a\" {expected}"
}

test "a constructor that only peeks, or that calls its ancestor's methods, is left out" {
  classes = "class Node(Outside):\n  def __init__(self):\n    if peek().is_long: self.mark()"
  expect notes_with(classes, "Node()").is_empty()
}

// Returns the grammar of a function that makes a parser, whose constructor can't refuse.
fn made_without_check(setup: Str) -> Text {
  source = """
    def parse(line): make(line), Parser(line).rule()
    def make(line): return Parser(line)
    class Parser:
        def __init__(self, line):
            self.tokens = iter(line)
            {setup}
        def advance(self): self.tok = next(self.tokens)
        def rule(self): self.advance("p"), self.tok
    """
  grammar_in(recovery_with(source, "tok", "advance"))
}

test "the parser's own constructor is only written out if it does more than load" {
  expect made_without_check("if loud: print()\n        self.advance()")
    == "parse = rule\nrule  = \"p\""
  expect made_without_check("self.advance()\n        if self.tok == '#': self.advance()")
    == "parse = make [ \"#\" ] rule\nmake  = [ \"#\" ]\nrule  = \"p\""
}

test "the parser's own constructor may load the first token by hand" {
  fill = "self.tok = self.tokens[self.pos]; self.pos += 1"
  source = """
    def parse(line): Parser(line).rule()
    class Parser:
        def __init__(self, line): self.tokens = line; self.pos = 0; {fill}
        def advance(self): {fill}
        def rule(self): self.advance("p"), self.tok
    """
  expect grammar_in(recovery_with(source, "tok", "advance")) == "parse = rule\nrule  = \"p\""
}
