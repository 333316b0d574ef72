import ./samples { catalog_of, recovery_of }

test "a parameter names a token only if the helper tests it" {
  catalog = catalog_of("""
    def advance(kind, text=None, message=None):
        if not check(kind) or text is not None and peek().value != text:
            error(message if message else "wrong")
    """)
  expect compared_field(catalog, 0, "kind") == :whole
  expect compared_field(catalog, 0, "text") == :text
  expect compared_field(catalog, 0, "message") is none
}

test "a helper that returns False or None for a wrong token is lenient" {
  catalog = catalog_of("""
    def match(kind):
        if tokens[0] != kind: return False
    def expect(kind):
        if tokens[0] != kind: raise SyntaxError
        return True
    def maybe(kind):
        if tokens[0] == kind: return tokens.pop(0)
    def need(kind):
        if tokens[0] == kind: return True
        expect(kind)
    """)
  expect is_lenient(catalog, 0) and not is_lenient(catalog, 1)
  expect is_lenient(catalog, 2) and not is_lenient(catalog, 3)
}

test "a peek counts from its default" {
  catalog = catalog_of("def peek(n=1): pass\ndef look(n): pass")
  expect first_distance(catalog.function(0)) == 1 and first_distance(catalog.function(1)) == 0
}

test "a helper's own settings are notes, and its checks on its place aren't" {
  recovered = recovery_of("""
    class Parser:
        def peek(self): return self.tokens[self.pos] if self.pos < len(self.tokens) else None
        def is_done(self): return self.peek() is None
        def advance(self, kind):
            if self.is_done() or self.peek() != kind and not self.is_lax: raise E
            self.pos += 1
        def rule(self): self.advance("a")
    """)
  expect recovered.notes().map(note => "{note.kind} {note.source}") == ["in_helper self.is_lax"]
}

test "a named helper's check of a token against a setting is a note" {
  listed = each("self.inventory", "inventory", "kinds", "VOWELS")
  recovered = recovery_of("""
    VOWELS = "aeiou"
    class Parser:
        def rule(self): self.advance("a")
        def advance(self, *kinds):
            if self.peek() not in {listed}: raise E
    """)
  expect recovered.notes().keys().map(note => "{note.kind} {note.source}")
    == if listed.ends_with("inventory") { ["in_helper self.peek() in {listed}"] } else { [] }
}
