import ./samples { parser_of }

fn shortest(source: Str) -> Text? {
  parser = parser_of(source)
  run = try Finder(parser, Set(), Set()).find(0, none)
  labels = (run.input + run.following).map(token => token.label())
  "{labels[..run.input.size].join(" ")} / {labels[run.input.size..].join(" ")}"
}

test "a run passes the tests of a rule's callers too" {
  expect shortest("""
    def rule():
        if peek() != "(": raise E
        item()
        if peek(1) != "!": raise E
    def item():
        if accept("("): item(), expect(")")
        else: expect("a")
    """)
    == `"(" "a" ")" / <other> "!"`
}

test "a run doesn't use a token that an earlier choice would take" {
  expect shortest("def rule():\n  while accept('a'): pass\n  expect('a', 'b')") == `"b" / `
  expect shortest("def rule():\n  while accept('a'): pass\n  expect('a')") is none
  expect shortest("def rule(): expect('EOF'), expect('a')") is none
}

test "a kind and a text are only put together as a last resort" {
  source = """
    def rule():
        if peek().text != "(": raise E
        item()
    def item():
        if not accept("NAME"): advance(), expect("NAME")
    """
  expect shortest(source) == `"(" NAME / `
  expect shortest(source.replace(`advance(), expect("NAME")`, "raise E")) == `NAME:"(" / `
}

test "the search gives up on endless and enormous runs" {
  expect shortest("def rule():\n  if peek() == 'a': rule()\n  else: expect('b')") == `"b" / `
  expect shortest("def rule():\n  if accept('('): rule()\n  else: expect('(')") is none
  doubling = List.filled_by(80, at => "def r{at}(): r{at + 1}(), r{at + 1}()").join("\n")
  expect shortest("{doubling}\ndef r80(): advance()") is none
}

test "a condition that can hold in very many ways doesn't hang the search" {
  tests = List.filled_by(40, at => "(flag{at} or peek({at % 5}) == 'a{at}')")
  expect shortest("def rule():\n  assert {tests.join(" and ")}\n  expect('b')") == `"b" / `
}
