import ./samples { catalog_of, parser_of }

const source = """
  def parse_item(): advance(), parse_item()
  def parse_rule(): parse_item()
  def ping(): advance(), pong()
  def pong(): ping()
  def tokenize(): pass
  def unused_helper(kind): advance() if peek() == kind else None
  """

fn starts_of(file: Str, names: [Text]) -> List<Int> {
  catalog = catalog_of(file)
  starts(catalog, Plan(catalog), names)
}

test "every rule is reached from some start" { expect starts_of(source, []) == [1, 2] }

test "a start may be named, with or without its prefix" {
  expect starts_of(source, ["item", "parse_rule"]) == [0, 1]
  expect starts_of(source, ["tokenize"]) fails :no_such_rule("tokenize")
  expect starts_of("def tokenize(): pass", []) fails :no_rules
}

test "names are shortened, and stay distinct" {
  var parser = parser_of("""
    def _parse_rule(): parse_item(), item(), NP(), Old().item()
    def parse_item(): advance()
    def item(): advance()
    def NP(): advance()
    class Old:
        def item(self): advance()
    """)
  give_plain_names(edit parser.rules)
  expect parser.rules.map(rule => rule.name) == ["rule", "parse_item", "item", "NP()", "item#2"]
}

test "a function that chooses a rule by its name is a start, so that its note is shown" {
  expect starts_of("def rule(): globals()[peek()]()\ndef group(): advance()", []) == [0, 1]
}

test "a rule isn't given the name of a class that's a kind of token" {
  var parser = parser_of("""
    def parse_Number():
        assert isinstance(peek(), Number)
        advance(), parse_Sum()
    def parse_Sum(): return Sum(advance())
    class Number: pass
    class Sum: pass
    """)
  give_plain_names(edit parser.rules)
  expect parser.rules.map(rule => rule.name) == ["Number()", "Sum"]
}
