import ./samples { grammar_in, recovery_with }

// Returns the grammar of a class with these methods, whose helper has this one line.
fn grammar_with(methods: Str, fill: Str = "self.tok = next(self.tokens, None)") -> Text {
  source = """
    PATTERN = compile(".")
    class Lexer:
        def read(self): return self.kinds[self.at]
    class Parser:
        def advance(self): {fill}
        def expect(self, kind):
            if self.tok != kind: raise E
            self.advance()
    {methods.lines().map(line => "    {line}").join("\n")}
    """
  grammar_in(recovery_with(source, "tok", "advance"))
}

// Returns what's read by a start that runs `setup`, and then consumes and expects "p".
fn start_with(setup: Str, fill: Str = "self.tok = next(self.tokens, None)") -> Text {
  grammar_with("def parse(self, given, node): {setup}; self.advance(); self.expect('p')", fill)
    .trim_prefix("parse = ")
}

test "only the stream that the helper draws from starts the input" {
  fill = each(
    "self.tok = self.tokens[self.pos] if self.pos < self.size else self.eof; self.pos += 1",
    "self.tok = self.tokens.pop(0) if self.tokens else None",
    "self.tok = self.tokens.lexer.scan(self.mode)",
    "self.tok = self.tokens()",
    "self.tok, *self.tokens = self.tokens",
    "\n        for each in self.tokens: self.tok = each; break",
    "self.tok = PATTERN.match(self.tokens, self.pos).group()",
    "self.tok = self.tokens.read()",
    "self.tok = scan(self.tokens, self.mode)",
    "word = next(self.tokens, self.eof); word = self.kinds[word]; self.tok = Token(self.mode, word)",
  )
  expect start_with("self.tokens = given", fill) == `"p"`
  expect start_with("self.mode = self.eof = self.kinds = self.size = given", fill) == `<any> "p"`
}

test "changing the stream, or another object's field, doesn't start the input" {
  setup = each(
    "self.tokens = self.tokens[1:]",
    "self.tokens += given",
    "self.tokens[0] = given",
    "node.tokens = given",
    "node.tok = None",
    "tokens = given",
  )
  expect start_with(setup) == `<any> "p"`
}

test "a token that's given or tested is read, in whichever order that's written" {
  expect start_with("self.tok = given; self.tokens = given") == `<any> "p"`
  expect start_with("self.tok = None; self.tok = given") == `<any> "p"`
  expect start_with("self.tok = None; assert self.tok == 'a'") == `"a" "p"`
  expect start_with("assert self.tok == 'a'; self.tok = None") == `"a" "p"`
  expect start_with("self.tok = None; assert self.tok.isalpha()") == `<if 1> <any> "p"`
  expect start_with("self.tokens = given; self.tok = ''; self.last = self.tok") == `"p"`
}

test "a None that stands for the end of the input doesn't start it" {
  load = "try: self.tok = next(self.tokens)\n    except StopIteration: self.tok = None"
  expect grammar_with("def parse(self):\n    {load}\n    self.advance(), self.expect('p')")
    == `parse = <any> "p"`

  methods = """
    def fill(self):
        if self.tokens: self.tok = self.tokens.pop()
        else: self.tok = None
    def parse(self, given):
        self.tokens = given
        self.fill(), self.advance(), self.expect("p")
    """
  expect grammar_with(methods, "self.fill()") == `parse = <any> "p"`
}

test "a consume in a rule that's called, or after one, reads a token" {
  expect grammar_with("""
    def parse(self):
        self.tok = None
        self.label(), self.advance()
    def label(self): self.advance()
    """)
    == "parse = label <any>\nlabel = <any>"
}

test "a rule that clears the attribute partway through the input drops a token" {
  expect grammar_with("""
    def parse(self): self.start(), self.expect("p"), self.item()
    def start(self): self.tok = None; self.advance()
    def item(self): self.drop()
    def drop(self): self.tok = None; self.advance()
    """)
    == "parse = start \"p\" item\nstart = <empty>\nitem  = drop\ndrop  = <any>"
}

test "a load that's only made on some ways through the code is a choice" {
  expect grammar_with("""
    def parse(self, given):
        if given: self.tokens = iter(given)
        self.advance(), self.expect("p")
    """)
    == `parse = ( <if 1> | <any> ) "p"`
}

test "each turn of a loop may start a new input" {
  expect grammar_with("""
    def parse(self, lines):
        for line in lines:
            self.tokens = iter(line)
            self.advance(), self.expect("p")
            assert self.tok != "p"
    """)
    == `parse = { <if 1> "p" !"p" }`
}

test "replacing the token that was just loaded is still a note" {
  expect start_with("self.tok = None; self.advance(); self.tok = next(self.tokens)")
    == `<note 1> <any> "p"`
}

test "the input may be started from outside the class, or in a closure" {
  source = each(
    """
      class Stream:
          def advance(self): self.tok = next(self.tokens)
      def parse(stream):
          stream.tok = None
          stream.advance(), stream.advance()
          return stream.tok
      """,
    """
      def parse(text):
          tok: str
          tokens = iter(text)
          def advance():
              nonlocal tok
              tok = next(tokens)
          advance(), advance()
          return tok
      """,
  )
  expect grammar_in(recovery_with(source, "tok", "advance")) == "parse = <any>"
}

test "an input may be started inside a `with`, in a function that isn't traced" {
  source = """
    class Parser:
        def parse(self): self.load(), self.advance(), self.advance(), self.tok
        def load(self):
            with open(self.path) as file: self.stream = iter(scan(file.read()))
        def advance(self): self.tok = next(self.stream, None)
    """
  expect samples.grammar_in(samples.recovery_with(source, "tok", "advance")) == "parse = <any>"
}

test "the variable that's peeked at may be a property with a setter" {
  methods = """
    @property
    def tok(self): return self.held
    @tok.setter
    def tok(self, token): self.held = token
    def parse(self, given): self.tokens = given; self.advance(); self.expect("p")
    """
  expect grammar_with(methods) == `parse = "p"`
}
