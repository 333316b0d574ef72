import ./samples { grammar_of }

test "a guard goes if what follows begins with just its tokens" {
  expect grammar_of("""
    def rule():
        while peek() in ("a", "b"): item()
        if accept("/"): item()
    def item():
        if peek() == "b": advance()
        elif peek() == "a": advance(), advance()
        else: raise E
    """)
    == """
      rule = \{ item } [ "/" item ]
      item = "b" | "a" <any>
      """
}

test "a guard stays if it's narrower or wider than what follows" {
  expect grammar_of("""
    def rule():
        if peek() == "a": item()
        elif peek() in ("a", "b", "c"): item()
        else: expect("c", "d")
    def item(): expect("a", "b")
    """)
      .lines()[0]
    == `rule = &"a" item | &( "a" | "b" | "c" ) item | "c" | "d"`
  expect grammar_of("def rule():\n  if peek() in 'ab': expect('a')")
    == `rule = [ &( "a" | "b" ) "a" ]`
  expect grammar_of("def rule():\n  while peek() != 'EOF': expect('a')") == `rule = { "a" } <end>`
}

test "a wide guard goes if nothing else could use its tokens" {
  expect grammar_of("""
    def rule():
        if peek().kind == "OP":
            if peek().text == "+": return advance()
            if peek().text == "-": return advance(), rule()
        expect("NAME")
    """)
    == `rule = OP:"+" | OP:"-" rule | NAME`
}

test "lists with separators" {
  expect grammar_of("""
    def rule():
        while True:
            expect("a")
            if not accept(","): break
    """)
    == `rule = "a" { "," "a" }`
  expect grammar_of("""
    def rule():
        while peek() != "]":
            expect("a")
            if not accept(","): break
        expect("]")
    """)
    == `rule = { "a" "," } [ "a" ] "]"`
}

test "an early return makes the rest optional" {
  expect grammar_of("""
    def rule():
        if peek() != "/": return
        advance()
        if peek() == "]": pass
        else: expect("a")
        expect("]")
    """)
    == `rule = [ "/" [ "a" ] "]" ]`
}

test "a look further ahead narrows the token that it's about" {
  expect grammar_of("""
    def rule():
        if peek() == "a" and peek(1) == "=": advance(), advance()
        elif peek(1) == ":": rule()
        else: expect("a")
    """)
    == `rule = "a" "=" | &( <any> ":" ) rule | "a"`
}

test "kinds and texts are mixed" {
  expect grammar_of("""
    def rule():
        while peek().kind != "NEWLINE":
            token = peek()
            if token.kind == "OP" and token.text == "+": advance()
            elif token.text == "(": expect("(")
            else: expect("NAME")
        advance()
    """)
    == `rule = { OP:"+" | "(" | NAME } NEWLINE`
}

test "a note stays where it decides something" {
  expect grammar_of("""
    def rule(self):
        while self.more and peek() == "a": advance()
        if self.strict: raise E
        if self.long or peek() == "b": expect("b", "c")
    """)
    == `rule = { <if 1> "a" } <unless 2> [ ( <if 3> | &"b" ) ( "b" | "c" ) ]`
}

test "a check that reads nothing keeps its marks" {
  expect grammar_of("""
    def rule(self):
        found = []
        while peek() == "p": found.append(advance())
        for seg in found:
            if seg not in self.inventory: raise SyntaxError(seg)
    """)
    == `rule = { "p" } { <if 1> <if 2> }`
  expect grammar_of("""
    def rule(self):
        if self.strict:
            if self.old: raise E
            if peek() == "a": raise E
        advance()
    """)
    == `rule = [ <if 1> <unless 2> !"a" ] <any>`
}

test "a note that decides nothing has no mark, even beside a test of a token" {
  expect grammar_of("""
    def rule(self):
        if self.loud and peek() == "a": print()
        elif peek() == "b": print()
        advance()
    """)
    == "rule = <any>"
}

test "a search that reads nothing is left out if what follows has its marks" {
  expect grammar_of("""
    def rule(self):
        for each in self.known:
            if each.fits: return advance()
    """)
    == "rule = [ <if 1> <if 2> <any> ]"
}

test "a way out of a loop is left out if the loop has its marks" {
  expect grammar_of("""
    def rule(self):
        while self.more:
            if self.is_done: break
            advance()
    """)
    == "rule = \{ <if 1> <unless 2> <any> }"
}
