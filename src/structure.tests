import ./samples { parser_of }

fn written(source: Str) -> Text {
  grammar = grammar_of(parser_of(source), Set())
  grammar.lines(List.filled_by(grammar.productions.size, rule => rule), Set()).join("\n")
}

test "branches become a choice, in the order they're tried" {
  expect written("""
    def rule():
        if peek() == "c": advance()
        elif peek() == "a": rule()
        else: advance()
        expect("b")
    """)
    == `rule = ( &"c" "c" | &"a" rule | <any> - ( "c" | "a" ) ) &"b" "b"`
}

test "a loop is what goes round it, and then what leaves it" {
  expect written("""
    def rule():
        while True:
            advance()
            if not accept(","): break
    """)
    == `rule = { <any> &"," "," } <any> !","`
}

test "a rule that always raises is impossible" {
  expect written("def rule(): advance(); raise E") == "rule = <impossible>"
}

test "early returns don't double the grammar" {
  steps = List.filled_by(40, at => "  if accept('a{at}'):\n    if accept('b{at}'): return")
  grammar = grammar_of(parser_of("def rule():\n{steps.join("\n")}"), Set())
  expect grammar.productions.sum(production => weight(production.body)) < 1000
}
