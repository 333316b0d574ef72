type Letter = a | b | c
type Distance = Int where 0 <= it <= 2

type Formula =
  | has(Distance, Letter)
  | lacks(Distance, Letter)
  | both(Formula, Formula)
  | either(Formula, Formula)

fn Formula.windows(self) -> Windows {
  match self {
    :has(distance, letter) => everything().narrowed(distance, tokens.of_kind(letter.name))
    :lacks(distance, letter) => {
      everything().narrowed(distance, tokens.of_kind(letter.name).complement())
    }
    :both(left, right) => left.windows().intersection(right.windows())
    :either(left, right) => {
      var all = left.windows()
      _ = all.widen(right.windows())
      all
    }
  }
}

fn Formula.holds(self, input: [Letter]) -> Bool {
  match self {
    :has(distance, letter) => input[distance] == letter
    :lacks(distance, letter) => input[distance] != letter
    :both(left, right) => left.holds(input) and right.holds(input)
    :either(left, right) => left.holds(input) or right.holds(input)
  }
}

fn fits(input: [Letter], window: Window) -> Bool {
  List.filled_by(window.size, at => window[at].has(:ordinary(input[at].name, none))).all(has => has)
}

test "windows have just the inputs that they should" (formula: Formula) {
  all = formula.windows().all
  for first in Letter.all {
    for second in Letter.all {
      for third in Letter.all {
        input = [first, second, third]
        expect all.any(window => fits(input, window)) == formula.holds(input)
      }
    }
  }
}

test "widening by the same inputs again adds nothing" (first: Formula, second: Formula) {
  var all = first.windows()
  _ = all.widen(second.windows())
  expect not all.widen(first.windows()) and not all.widen(second.windows())
}

test "the two ways of a test become one window again" {
  var all = everything()
  for distance in 0..16 {
    other_way = all.narrowed(distance, tokens.of_kind("a").complement())
    all = all.narrowed(distance, tokens.of_kind("a"))
    expect all.widen(other_way) and all.all.size == 1
  }
}
