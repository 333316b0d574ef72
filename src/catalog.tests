import ./samples { catalog_of }

fn Catalog.effect_of(self, name: Str) -> Effect { @effects[@by_name[name][0]] }

test "a function has the effects of what it calls" {
  catalog = catalog_of("""
    class Parser:
        def rule(self): self.item()
        def item(self): self.tokens.advance()
        def at(self, kind): return self.peek() == kind
        def error(self): raise SyntaxError
        def check(self): self.error()
        def build(self, node): return node.rule
    def parse(text): return Parser(text).rule()
    """)
  expect catalog.effects[..7]
    == [:consumes, :consumes, :peeks, :rejects, :rejects, :plain, :consumes]
}

test "another object's method isn't mistaken for the parser's" {
  catalog = catalog_of(
    """
      import re
      PATTERN = re.compile("a")
      class Parser:
          def match(self, kind): pass
          def group(self): self.match("(")
          def remember(self): self.stack.match(1)
      def tokenize(text):
          found = re.match("a", text) or PATTERN.match(text)
          return found.group()
      def main():
          parser = Parser()
          parser.group()
      """,
    [Helper { name: "match", role: :accept }],
  )
  expect catalog.effect_of("remember") == :plain and catalog.effect_of("tokenize") == :plain
  expect catalog.effect_of("main") == :consumes
}

test "a method may be its own class's or a subclass's" {
  catalog = catalog_of("""
    class Old:
        def rule(self): self.item()
        def item(self): pass
    class New(Old):
        def item(self): super().item()
    """)
  expect catalog.uses[0] == [:function(2), :function(1)] and catalog.uses[2] == [:function(1)]
}

test "a helper that's built on another is read like any function" {
  catalog = catalog_of(
    """
      def advance(): pass
      def expect(kind): advance()
      def rule(): expect("A"), advance()
      """,
    [Helper { name: "expect", role: :consume }],
  )
  expect catalog.uses[2] == [:function(1), :helper(:consume, 0)]
}

test "a helper that the file never mentions is refused" {
  expect catalog_of("", [Helper { name: "eat", role: :consume }]) fails UnusedHelper { name: "eat" }
}

expect catalog_of("def rule(tokens): peek(tokens), peek(tokens, 1)").is_given_stream
expect not catalog_of("def rule(n): peek(), peek(n)").is_given_stream

test "a method that's called through a class is that class's" {
  expect samples.grammar_of("""
    def rule(p): Vowel.read(p), Long().read_stop()
    class Vowel:
        @classmethod
        def read(cls, p): expect("a")
    class Stop:
        def read(self, kind): expect(kind), expect("h")
    class Long(Stop):
        def read_stop(self): Stop.read(self, "p")
    """)
    == """
      rule      = read read_stop
      read      = "a"
      read_stop = "p" "h"
      """
}

test "a name that may mean several functions is a choice, with a note" {
  definitions = each(
    "class Parser:\n  def rule(self): self.end('a')\n  def end(self, kind): expect(kind)\n"
      + "class Lax(Parser):\n  def end(self, kind): accept(kind)",
    "def rule(): end('a')\nif strict:\n  def end(kind): expect(kind)\n"
      + "else:\n  def end(kind): accept(kind)",
  )
  expect samples.grammar_of(definitions).lines()[0] == `rule = [ <if 1> "a" | "a" ]`
}

test "a call isn't lost for being made by a roundabout name" {
  (call, definition) = each(
    ("other()", "other = item"),
    ("other()", "other = partial(item)"),
    ("make().read()", "def make(): return Reader()"),
    ("readers[0].read()", ""),
    ("with Reader() as reader: reader.read()", ""),
  )
  catalog = catalog_of("""
    def rule():
        {call}
    def item(): advance()
    class Reader:
        def read(self): advance()
    {definition}
    """)
  expect catalog.effect_of("rule") is :peeks | :consumes
}
