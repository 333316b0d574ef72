import ./samples { catalog_of, parser_of }

const source = """
  def parse_item(): advance(), parse_item()
  def parse_rule(): parse_item()
  def ping(): advance(), pong()
  def pong(): ping()
  def tokenize(): pass
  def unused_helper(kind): advance() if peek() == kind else None
  """

fn starts_of(file: Str, names: [Text]) -> List<Int> {
  catalog = catalog_of(file)
  starts(catalog, Plan(catalog), names)
}

test "every rule is reached from some start" { expect starts_of(source, []) == [1, 2] }

test "a start may be named, with or without its prefix" {
  expect starts_of(source, ["item", "parse_rule"]) == [0, 1]
  expect starts_of(source, ["tokenize"]) fails :no_such_rule("tokenize")
  expect starts_of("def tokenize(): pass", []) fails :no_rules
}

test "names are shortened, and stay distinct" {
  var parser = parser_of("""
    def _parse_rule(): parse_item(), item(), NP(), Old().item()
    def parse_item(): advance()
    def item(): advance()
    def NP(): advance()
    class Old:
        def item(self): advance()
    """)
  give_plain_names(edit parser.rules)
  expect parser.rules.map(rule => rule.name) == ["rule", "parse_item", "item", "NP()", "item#2"]
}

test "a function that chooses a rule by its name is a start, so that its note is shown" {
  expect starts_of("def rule(): globals()[peek()]()\ndef group(): advance()", []) == [0, 1]
}

test "a rule isn't given the name of a class that's a kind of token" {
  var parser = parser_of("""
    def parse_Number():
        assert isinstance(peek(), Number)
        advance(), parse_Sum()
    def parse_Sum(): return Sum(advance())
    class Number: pass
    class Sum: pass
    """)
  give_plain_names(edit parser.rules)
  expect parser.rules.map(rule => rule.name) == ["Number()", "Sum"]
}

const script = """
  class Parser:
      def __init__(self, text): assert text; self.tokens = iter(text); self.advance()
      def advance(self): self.peek = next(self.tokens)
      def need(self, kind):
          assert self.peek == kind
          self.advance()
      def change(self): self.need("p")
      def spare(self): self.need("f")
  """

// Returns the rules of a script that ends with this code, as `name = body`.
fn rules_with(code: Str) -> List<Text> {
  samples.grammar_of("{script}\n{code}").lines().map(line => line.words().list().join(" "))
}

test "code at the top level is a rule if it peeks or consumes" {
  (code, expected) = each(
    ("p.change(); p.need(';')", `change ";"`),
    ("token = p.peek\nif token == 'p': p.change()", "[ change ]"),
    ("if __name__ == '__main__': p.change(); p.advance()", "[ <if 2> change <any> ]"),
    ("strict = False\np.change()\nif strict: p.need(';')", `change [ <if 2> ";" ]`),
    ("RULES = \{1: Parser.spare}\np.change(); p.need(END)", "change END"),
  )
  expect rules_with("p = Parser(input())\n{code}").sorted()
    == [`change = "p"`, `spare = "f"`, "top_level = <if 1> {expected}"]
}

test "code at the top level that only calls rules changes nothing" {
  code = each(
    "if __name__ == '__main__': print(Parser(input()).change())",
    "for line in lines:\n  if line: p = Parser(line); p.change(), p.spare()",
    "TABLE = \{1: lambda p: p.need('a'), 2: Parser.advance}",
  )
  expect rules_with(code) == [`change = "p"`, `spare = "f"`]
}

test "the top level may start the input that its functions share" {
  file = """
    def advance():
        global tok
        tok = next(stream)
    def change(): advance()
    stream = iter(input())
    advance()
    while tok == "p": change()
    """
  expect samples.grammar_in(samples.recovery_with(file, "tok", "advance"))
    == "top_level = \{ &\"p\" change }\nchange    = <any>"
}
