import ./samples { catalog_of, recovery_of }

test "a parameter names a token only if the helper tests it" {
  catalog = catalog_of("""
    def advance(kind, text=None, message=None):
        if not check(kind) or text is not None and peek().value != text:
            error(message if message else "wrong")
    """)
  expect compared_field(catalog, 0, "kind") == :whole
  expect compared_field(catalog, 0, "text") == :text
  expect compared_field(catalog, 0, "message") is none
}

test "a helper that returns False or None for a wrong token is lenient" {
  catalog = catalog_of("""
    def match(kind):
        if tokens[0] != kind: return False
    def expect(kind):
        if tokens[0] != kind: raise SyntaxError
        return True
    def maybe(kind):
        if tokens[0] == kind: return tokens.pop(0)
    def need(kind):
        if tokens[0] == kind: return True
        expect(kind)
    """)
  expect is_lenient(catalog, 0) and not is_lenient(catalog, 1)
  expect is_lenient(catalog, 2) and not is_lenient(catalog, 3)
}

test "a peek counts from its default" {
  expect with_peek("n=1", "pass") == `rule = [ "a" ]`
  expect with_peek("n", "pass") == `rule = [ <any> &"a" ]`
}

test "a helper's own settings are notes, and its checks on its place aren't" {
  recovered = recovery_of("""
    class Parser:
        def peek(self): return self.tokens[self.pos] if self.pos < len(self.tokens) else None
        def is_done(self): return self.peek() is None
        def advance(self, kind):
            if self.is_done() or self.peek() != kind and not self.is_lax: raise E
            self.pos += 1
        def rule(self): self.advance("a")
    """)
  expect recovered.notes().map(note => "{note.kind} {note.source}") == ["in_helper self.is_lax"]
}

test "a named helper's check of a token against a setting is a note" {
  listed = each("self.inventory", "inventory", "kinds", "VOWELS")
  recovered = recovery_of("""
    VOWELS = "aeiou"
    class Parser:
        def rule(self): self.advance("a")
        def advance(self, *kinds):
            if self.peek() not in {listed}: raise E
    """)
  expect recovered.notes().keys().map(note => "{note.kind} {note.source}")
    == if listed.ends_with("inventory") { ["in_helper self.peek() in {listed}"] } else { [] }
}

// Returns the notes on a rule that makes one call, to a helper that ends by reading a token.
fn notes_on(call: Str, parameters: Str, check: Str) -> List<Text> {
  recovered = recovery_of("""
    class Parser:
        def rule(self): self.advance({call})
        def check_size(self):
            if self.size > self.limit: raise E
        def advance(self, {parameters}):
            {check}
            self.pos += 1
    """)
  recovered.notes().keys().map(note => "{note.kind} {note.source}")
}

test "a setting that reaches a named helper in a roundabout way is a note" {
  check = "if self.peek() != kind and optional: return"
  expect notes_on("'a', True", "kind, optional", check) == ["in_helper optional"]
  expect notes_on("", "", "strict = self.strict; assert strict") == ["in_helper strict"]
  expect notes_on("", "", "self.check_size()") == ["in_helper self.size > self.limit"]
  expect notes_on("", "", "assert self.peek() != self.stop")
    == ["in_helper self.peek() == self.stop"]
}

test "an argument that a named helper goes by is a note if it can't be read" {
  expect notes_on("is_vowel", "fits", "assert fits(self.peek())")
    == ["condition self.advance(is_vowel)"]
  expect notes_on("self.width", "count", "self.pos += count - 1")
    == ["unfollowed self.advance(self.width)"]
  expect notes_on("self.hint", "message", "if self.peek() is None: error(message)").is_empty()
}

test "a named helper may be handed the parser" {
  expect samples.grammar_of("""
    def rule(p): advance(p, "a")
    def advance(p, kind):
        if not p.tokens or p.peek() != kind: raise E
        p.pos += 1
    """)
    == `rule = "a"`
}

test "the checks of a lexer that a named helper calls aren't notes" {
  expect recovery_of("""
    class Lexer:
        def scan(self):
            if self.char is None: raise E
    class Parser:
        def rule(self): self.advance()
        def advance(self): self.token = self.lexer.scan()
    """)
    .notes()
    .is_empty()
}

// Returns the grammar of a rule that asks a peek with this code for the token at 1.
fn with_peek(parameters: Str, body: Str) -> Text {
  samples.grammar_of("""
    def rule():
        if peek(1) == "a": advance()
    def peek({parameters}): {body}
    """)
}

test "a peek with no default counts from 1 if it subtracts 1 from its number" {
  body = each(
    "return tokens[pos + k - 1]",
    "return tokens[pos + (k - 1)]",
    "return tokens[k - 1 + pos]",
    "return tokens[pos - 1 + k]",
    "k -= 1; return tokens[pos + k]",
    "at = pos + k; return tokens[at - 1]",
  )
  expect with_peek(each("k", "k, missing=0"), body) == `rule = [ "a" ]`
}

test "a peek that subtracts 1 from something else counts from 0" {
  body = each(
    "return tokens[min(pos + k, len(tokens) - 1)]",
    "return tokens[len(tokens) - k - 1]",
    "count = k + 1; return fill(count)[count - 1]",
    "last = size - 1; return tokens[min(pos + k, last)]",
  )
  expect with_peek(each("k", "k, missing=1"), body) == `rule = [ <any> &"a" ]`
}

test "a helper may return the next token by its number" {
  expect samples.grammar_of("""
    def rule():
        if advance() == "a": advance()
    def advance(): return peek(1)
    def peek(k): return tokens[pos + k - 1]
    """)
    == `rule = <any> [ "a" ]`
}

// Returns the grammar of a rule whose `advance(kind)` ends with this code.
fn with_result(ending: Str, rule: Str) -> Text {
  samples.grammar_of("""
    def rule():
        {rule}
    def advance(kind):
        token = peek()
        if token.kind != kind: raise E
        {ending}
    """)
}

test "what a helper makes from a token's text is only known to be something" {
  ending = "return {each("token.text.lower()", "int(token.text)", "Segment(token[1])")}"
  expect with_result(ending, "if advance('NAME') == 'a': advance('MARK')")
    == "rule = NAME [ <if 1> MARK ]"
  expect with_result(ending, "if advance('NAME'): advance('MARK')") == "rule = NAME MARK"
}

test "a helper may return the next token's text" {
  expect with_result("return peek().text", "if advance('NAME') == 'a': advance('MARK')")
    == `rule = NAME [ &"a" MARK:"a" ]`
}

test "whether a helper's text is missing is a note, unless it has None for no token" {
  rule = "if advance('NAME') is not None: advance('MARK')"
  expect with_result("return token.text", rule) == "rule = NAME [ <if 1> MARK ]"
  expect with_result("return token and token.text", rule) == "rule = NAME MARK"
}

test "a kind that's looked for in a name in capitals is that kind, as it is in a rule" {
  (token, grammar) = each(("peek().kind", "CV"), ("peek()[0]", "CV"), ("peek().text", `"C" | "V"`))
  expect samples.grammar_of(
    "def rule(): advance('CV')\ndef advance(kinds): assert {token} in kinds"
  ) == "rule = {grammar}"
}
