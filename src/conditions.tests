fn next_is(kind: Str) -> Condition { :ahead(0, tokens.of_kind(kind)) }

fn strict() -> Condition {
  :note(Note { line: 1, source: "strict", kind: :condition }, true)
}

test "tests of one token are joined, and other tests are kept apart" {
  expect either(next_is("A"), next_is("B")) is :ahead(0, allowed) and allowed.terms() == ["A", "B"]
  expect both(both(next_is("A"), strict()), next_is("B").opposite())
    == :all_of([next_is("A"), strict()])
  expect both(next_is("A"), :ahead(1, tokens.of_kind("B"))).parts().size == 2
}

test "a note may go either way" {
  guarded = both(next_is("A"), strict())
  expect guarded.next_tokens() == tokens.of_kind("A")
  expect guarded.opposite().next_tokens().is_everything()
  expect guarded.opposite().notes() == strict().notes()
}
