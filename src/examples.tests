import ./samples { recovery_of }

fn inputs(source: Str) -> List<Text> {
  recovery_of(source).examples[0].map(run => run.input.map(token => token.label()).join(" "))
}

test "each alternative that can be reached has an example" {
  expect inputs("""
    def rule():
        if accept("AA"): item()
        elif accept("AA"): expect("ZZ")
        else: expect("BB")
        while accept("CC"): pass
    def item(): expect("DD")
    """)
    == ["BB", "AA DD", "BB CC"]
}

test "a rule with many alternatives has a few examples, and one that can't succeed has none" {
  arms = List.filled_by(50, at => "  if accept('A{at}'): return").join("\n")
  expect inputs("def rule():\n{arms}\n  raise E") == ["A0", "A1", "A2", "A3", "A4", "A5"]
  expect inputs("def rule(): advance(), rule()").is_empty()
}

test "an alternative that a caller shadows has no example" {
  recovered = recovery_of("""
    def rule():
        if not accept("AA"): item()
    def item():
        if accept("AA"): return item()
        expect("BB")
    """)
  expect recovered.examples[1].map(run => run.input.size) == [1]
}
