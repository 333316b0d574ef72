import ./samples { catalog_of }

test "a function that's told what to read, and calls no rule, is a helper" {
  plan = Plan(catalog_of("""
    def check(kind): return peek() == kind
    def expect(kind, message):
        if not check(kind): error(message)
        advance()
    def error(message): raise E
    def validate(items):
        for item in items: assert item
    def segment(side):
        if side == "left": expect("A", side)
    def group(opener, closer): expect(opener, "no"), segment(closer)
    def skip(kinds):
        while peek() in kinds + ("SPACE",): advance()
    """))
  expect plan.treatments[..7] == [:inlined, :inlined, :inlined, :summarized, :rule, :rule, :rule]
  expect plan.token_parameters[..7].map(names => names.keys().join(" "))
    == ["kind", "kind", "", "", "", "opener", "kinds"]
}

test "the stream that's handed from rule to rule doesn't make them helpers" {
  plan = Plan(catalog_of("def item(stream):\n  if peek(stream) == 'A': advance(stream)"))
  expect plan.treatments[0] == :rule
}
