fn token(kind: Str) -> Item { :token(tokens.of_kind(kind)) }
fn strict() -> Note { Note { line: 1, source: "strict", kind: :condition } }

fn written(body: [Item]) -> Text {
  grammar = Grammar { productions: [Production { name: "rule", line: 1, body }] }
  grammar.lines([0], Set.of([strict()])).join("\n")
}

test "brackets are only written where they're needed" {
  either: Item = :token(tokens.of_kind("A").union(tokens.of_kind("B")))
  expect written([either]) == "rule = A | B"
  expect written([either, :repeat([either])]) == `rule = ( A | B ) { A | B }`
  expect written([:choice([[either], [token("C"), :rule(0)], []])]) == "rule = [ A | B | C rule ]"
  expect written([]) == "rule = <empty>" and written([:choice([])]) == "rule = <impossible>"
}

test "guards show what they look at" {
  second: Condition = :ahead(1, tokens.of_kind("A"))
  guard = conditions.both(second, :note(strict(), true))
  expect written([:guard(guard)]) == "rule = &( <any> A ) <if 1>"
  expect written([:guard(guard.opposite())]) == "rule = ( !( <any> A ) | <unless 1> )"
  expect notes_in([:repeat([:guard(guard)])]) == [strict()]
}

test "a long choice has a line for each alternative" {
  long = "A".repeat(80)
  expect written([:choice([[token(long)], [token("B")]])]) == "rule = {long}\n     | B"
}
