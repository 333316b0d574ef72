type Name = a | b

type Formula =
  | kind(Name)
  | text(Name)
  | at_end
  | opposite(Formula)
  | both(Formula, Formula)
  | either(Formula, Formula)

fn Formula.set(self) -> TokenSet {
  match self {
    :kind(name) => of_kind(name.name)
    :text(name) => of_text(name.name)
    :at_end => end()
    :opposite(inner) => inner.set().complement()
    :both(left, right) => left.set().intersection(right.set())
    :either(left, right) => left.set().union(right.set())
  }
}

fn Formula.holds(self, token: Token) -> Bool {
  match self {
    :kind(name) => token is :ordinary(some(kind), _) and kind == name.name
    :text(name) => token is :ordinary(_, some(text)) and text == name.name
    :at_end => token is :end
    :opposite(inner) => not inner.holds(token)
    :both(left, right) => left.holds(token) and right.holds(token)
    :either(left, right) => left.holds(token) or right.holds(token)
  }
}

fn all_tokens() -> List<Token> {
  names: List<Text?> = ["a", "b", none]
  var found: List<Token> = [:end]
  for kind in names {
    for text in names { found.push(:ordinary(kind, text)) }
  }

  found
}

test "a set has just the tokens that its formula describes" (formula: Formula) {
  set = formula.set()
  expect all_tokens().all(token => set.has(token) == formula.holds(token))
  expect set.is_empty() == not all_tokens().any(token => formula.holds(token))
  expect set.samples().all(token => formula.holds(token))
  expect set.samples().is_empty() == set.is_empty()
}

test "sets with the same tokens are equal" (left: Formula, right: Formula) {
  are_alike = all_tokens().all(token => left.holds(token) == right.holds(token))
  expect (left.set() == right.set()) == are_alike
}

test "a set is written with its names in the order they were given" {
  stop = of_kind("STOP")
  glottal = of_text(`"ʔ"`)
  expect stop.union(of_kind("NASAL")).union(end()).label() == "( STOP | NASAL | <end> )"
  expect stop.intersection(glottal).label() == `STOP:"ʔ"`
  expect stop.without(glottal).terms() == [`STOP - "ʔ"`]
  expect glottal.without(stop).terms() == [`"ʔ" - STOP`]
  expect stop.union(glottal).complement().terms() == [`<any> - ( STOP | "ʔ" )`]
  expect everything().label() == "<any>" and nothing().label() == "<impossible>"
}
