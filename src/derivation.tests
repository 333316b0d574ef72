import ./grammar { Production }

fn token(kind: Str) -> Item { :token(tokens.of_kind(kind)) }

fn letters(text: Str) -> List<Token> { text.char_list().map(char => :ordinary("{char}", none)) }

fn is_derived(body: [Item], input: Str, following: Str = "") -> Bool {
  grammar = Grammar { productions: [Production { name: "rule", line: 1, body }] }
  derives(grammar, 0, letters(input), letters(following))
}

test "only whole inputs that fit are derived" {
  list: List<Item> = [:repeat([token("a"), token(",")]), :choice([[token("a")], []])]
  expect is_derived(list, each("", "a", "a,", "a,a,a"))
  expect not is_derived(list, each(",", "aa", "a,,", "b"))
}

test "a rule may begin with itself" {
  sum: List<Item> = [:choice([[:rule(0), token("+"), token("a")], [token("a")]])]
  expect is_derived(sum, "a+a+a") and not is_derived(sum, "a+") and not is_derived([:rule(0)], "")
}

test "guards see what follows, and the end is only at the end" {
  closed: List<Item> = [token("a"), :guard(:ahead(0, tokens.of_kind("]")))]
  expect is_derived(closed, "a", "]")
    and not is_derived(closed, "a")
    and not is_derived(closed, "a]")
  expect is_derived([:token(tokens.end())], "") and not is_derived([:token(tokens.end())], "", "a")
  expect not is_derived([:shadowed(none), token("a")], "a")
}
