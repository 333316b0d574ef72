import ./samples { parser_of }

fn beginning_of(source: Str) -> Beginning { of_rules(parser_of(source))[0] }

test "a rule begins as its callees do, and past those that read nothing" {
  beginning = beginning_of("""
    def word():
        stress()
        if peek() == "(":
            advance(), word(), expect(")")
        else:
            expect("SEGMENT")
    def stress():
        while accept("'"): pass
    """)
  expect beginning.first.terms() == [`"'"`, `"("`, "SEGMENT"] and beginning.skipped.is_empty()
}

test "a test narrows what the rule behind it can begin with" {
  beginning = beginning_of("""
    def rule():
        if peek() != "b": item()
    def item(): expect("a", "b")
    """)
  expect beginning.first.terms() == [`"a"`] and beginning.skipped.terms() == [`"b"`]
}

test "a path that can only end in an error doesn't count" {
  expect beginning_of("def rule():\n  if accept('a'): raise E\n  expect('b')").first.terms()
    == [`"b"`]
  expect not beginning_of("def rule(): expect('a'), rule()").is_possible()
}
