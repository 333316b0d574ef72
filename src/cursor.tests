import ./samples { grammar_of }

// Returns the grammar of a class that has these methods beside its helpers.
fn grammar_with(methods: Str) -> Text {
  grammar_of("""
    class Lexer:
        def scan(self): self.pos += 1
    class Parser:
        def peek(self): return self.tokens[self.pos]
        def advance(self):
            self.pos += 1
            self.last = self.pending.pop()
    {methods.lines().map(line => "    {line}").join("\n")}
    """)
}

test "stepping the counter by hand reads a token" {
  expect grammar_with("""
    def rule(self):
        self.pos, self.last = 0, None
        while self.peek() == "a": self.pos += 1
    """)
    == `rule = { "a" }`
}

test "any other move is a note" {
  expect grammar_with("""
    def rule(self):
        self.advance(), self.back_up()
        self.pending.insert(0, "a")
        self.pos = 0
    def back_up(self): self.pos -= 1
    """)
    == "rule = <any> <note 3> <note 1> <note 2>"
}

test "backtracking is a choice, with a note" {
  expect grammar_with("""
    def rule(self):
        saved = self.pos
        try:
            self.expect("a"), self.expect("b")
        except SyntaxError:
            self.pos = saved
            self.expect("a")
    """)
    == `rule = <unless 1> "a" "b" | "a"`
}

test "a handler that doesn't go back may start anywhere" {
  expect grammar_with("""
    def rule(self):
        if self.peek() != "a": return
        try: self.expect("a"), self.expect("b")
        except SyntaxError: self.expect("c")
    """)
    == `rule = !"a" | <unless 1> "a" "b" | <note 1> "c"`
}

test "going back is noticed however the helper steps" {
  step = each("self.pos = min(self.pos + 1, self.size)", "self.pos += count", "self.bump()")
  expect grammar_of("""
    class Parser:
        def peek(self): return self.tokens[self.pos]
        def advance(self, count=1): {step}
        def bump(self): self.pos += 1
        def rule(self):
            saved = self.pos
            self.advance()
            self.pos = saved
    """)
    .lines()
    .has("rule = <any> <note 1>")
}

test "a token that's skipped by hand is noticed before any other is read" {
  step = each("del self.tokens[0]", "self.peek = next(self.stream)")
  expect grammar_of("""
    class Parser:
        def advance(self): {step.replace("del self.tokens[0]", "self.tokens.pop(0)")}
        def rule(self):
            if self.peek == "a": {step}
            self.advance()
    """)
    == `rule = [ &"a" <note 1> ] <any>`
}
