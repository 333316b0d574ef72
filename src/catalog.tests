import ./samples { catalog_of, grammar_of, recovery_of }

fn Catalog.effect_of(self, name: Str) -> Effect { @effects[@by_name[name][0]] }

test "a function has the effects of what it calls" {
  catalog = catalog_of("""
    class Parser:
        def rule(self): self.item()
        def item(self): self.tokens.advance()
        def at(self, kind): return self.peek() == kind
        def error(self): raise SyntaxError
        def check(self): self.error()
        def build(self, node): return node.rule
    def parse(text): return Parser(text).rule()
    """)
  expect catalog.effects[..7]
    == [:consumes, :consumes, :peeks, :rejects, :rejects, :plain, :consumes]
}

test "another object's method isn't mistaken for the parser's" {
  catalog = catalog_of(
    """
      import re
      PATTERN = re.compile("a")
      class Parser:
          def match(self, kind): pass
          def group(self): self.match("(")
          def remember(self): self.stack.match(1)
      def tokenize(text):
          found = re.match("a", text) or PATTERN.match(text)
          return found.group()
      def main():
          parser = Parser()
          parser.group()
      """,
    [Helper { name: "match", role: :accept }],
  )
  expect catalog.effect_of("remember") == :plain and catalog.effect_of("tokenize") == :plain
  expect catalog.effect_of("main") == :consumes
}

test "a method may be its own class's or a subclass's" {
  catalog = catalog_of("""
    class Old:
        def rule(self): self.item()
        def item(self): pass
    class New(Old):
        def item(self): super().item()
    """)
  expect catalog.uses[0] == [:function(2), :function(1)] and catalog.uses[2] == [:function(1)]
}

test "a helper that's built on another is read like any function" {
  catalog = catalog_of(
    """
      def advance(): pass
      def expect(kind): advance()
      def rule(): expect("A"), advance()
      """,
    [Helper { name: "expect", role: :consume }],
  )
  expect catalog.uses[2] == [:function(1), :helper(:consume, 0)]
}

test "a helper that the file never mentions is refused" {
  expect catalog_of("", [Helper { name: "eat", role: :consume }]) fails UnusedHelper { name: "eat" }
}

expect catalog_of("def rule(tokens): peek(tokens), peek(tokens, 1)").is_given_stream
expect not catalog_of("def rule(n): peek(), peek(n)").is_given_stream

test "a method that's called through a class is that class's" {
  expect grammar_of("""
    def rule(p): Vowel.read(p), Long().read_stop()
    class Vowel:
        @classmethod
        def read(cls, p): expect("a")
    class Stop:
        def read(self, kind): expect(kind), expect("h")
    class Long(Stop):
        def read_stop(self): Stop.read(self, "p")
    """)
    == """
      rule      = read read_stop
      read      = "a"
      read_stop = "p" "h"
      """
}

test "a name that may mean several functions is a choice, with a note" {
  definitions = each(
    "class Parser:\n  def rule(self): self.end('a')\n  def end(self, kind): expect(kind)\n"
      + "class Lax(Parser):\n  def end(self, kind): accept(kind)",
    "def rule(): end('a')\nif strict:\n  def end(kind): expect(kind)\n"
      + "else:\n  def end(kind): accept(kind)",
  )
  expect grammar_of(definitions).lines()[0] == `rule = [ <if 1> "a" | "a" ]`
}

test "a call isn't lost for being made by a roundabout name" {
  (call, definition) = each(
    ("other()", "other = item"),
    ("other()", "other = partial(item)"),
    ("make().read()", "def make(): return Reader()"),
    ("readers[0].read()", ""),
    ("with Reader() as reader: reader.read()", ""),
  )
  catalog = catalog_of("""
    def rule():
        {call}
    def item(): advance()
    class Reader:
        def read(self): advance()
    {definition}
    """)
  expect catalog.effect_of("rule") is :peeks | :consumes
}

// Returns the grammar of a method that runs `code` between two tokens.
fn grammar_round(code: Str) -> Text {
  grammar_of("""
    import features, sounds.stops
    from environments import read, Reader, ParseError, make_error
    READ = features.read
    class Inherited(Reader): pass
    class Node:
        def check(self): read(self)
    class Parser:
        def rule(self):
            self.expect("a")
            {code}
            self.expect("b")
        def hand_over(self): read(self)
    def pass_on(given): read(given)
    """)
}

test "imported code is a note however it's handed the parser" {
  code = each(
    "read(self)",
    "read(1, parser=self)",
    "sounds.stops.format(self)",
    "Reader(self).run()",
    "Reader().rule(self)",
    "READ([self])",
    "Inherited(self)",
    "self.plugin.run(self)",
    "other = self; read(other)",
    "self.hand_over()",
    "pass_on(self)",
  )
  expect grammar_round(code) == `rule = "a" <note 1> "b"`
}

test "built-ins, calls that only get tokens and the making of an error aren't notes" {
  code = each(
    "print(self, repr(self), '\{}'.format(self))",
    "self.stack.append(self)",
    "read(self.peek(), self.tokens, self.pos)",
    "Node().check()",
    "self.errors.append(ParseError(self, read(self)))",
  )
  expect grammar_round(code) == `rule = "a" "b"`
}

test "code that runs straight on to a `raise` is the making of an error" {
  expect recovery_of("""
    from errors import make_error
    def rule(p):
        if not p.accept("a"):
            error = make_error(p)
            raise error
    """)
    .notes()
    .is_empty()
}

test "a parser is known by what's done with it, whatever it's called" {
  (parameter, parser, reading) = each(
    ("p", "p", "p.peek(), p.advance()"),
    ("tokens", "tokens", "peek(tokens), advance(tokens)"),
    ("state", "state.stream", "state.stream.advance()"),
    ("p", "p", "skip(p, 'a')"),
  )
  grammar = grammar_of("""
    from environments import *
    def rule({parameter}, other): {reading}, read({parser}), read(other), print({parser})
    def skip(given, kind):
        if given.advance() == kind: pass
    """)
  expect grammar.lines()[0] == "rule = <any> <note 1>"
}

test "the parser may reach imported code through a function that's passed around" {
  expect grammar_of("""
    from environments import read
    def rule(p): p.expect("a"), apply(p, lambda given: read(given))
    def apply(p, each): p.expect("b"), each(p)
    """)
    == `rule = "a" "b" <note 1>`
}

// Returns the grammar of a rule that runs `code` between two tokens, in a file with these
// functions.
fn with_second_parser(code: Str, others: Str = "") -> List<Text> {
  grammar_of("""
    class Parser:
        def __init__(self, text, parent=None): pass
        def advance(self): self.pos += 1
        def rule(self):
            inside = self.expect("a").text
            {code}
            self.expect("b")
        def feature(self): self.expect("+")
    {others}
    """)
    .lines()
    .map(line => line.words().list().join(" "))
}

test "a call of a second parser's rule is a note, and the rule is still printed" {
  (code, others) = each(
    ("Parser(inside).feature()", ""),
    ("sub = Parser(inside); sub.feature()", ""),
    ("self.sub = Parser(inside); self.sub.feature()", ""),
    ("Parser(inside, parent=self).feature()", ""),
    ("Inner(inside).feature()", "class Inner(Parser): pass"),
    ("make(inside).feature()", "def make(text): return Parser(text)"),
    ("run(Parser(inside))", "def run(p): p.feature()"),
    ("run(inside)", "def run(text): Parser(text).feature()"),
  )
  lines = with_second_parser(code, others).sorted()
  expect lines[..2] == [`feature = "+"`, `rule = "a" <note 1> "b"`]
  expect lines[2..] == if others.contains("run") { ["run = feature"] } else { [] }
}

test "a second parser's tokens aren't the rule's own" {
  expect with_second_parser(
    "sub = Parser(inside)\n        while sub.peek() == 'c': sub.advance()"
  )[0] == `rule = "a" { <if 1> <note 2> } "b"`
  checked = "class Inner(Parser):\n  def __init__(self, text): assert self.peek() == 'c'"
  expect with_second_parser("Inner(inside)", checked)[0] == `rule = "a" <note 1> "b"`
}

test "an object that's handed the parser reads the same input" {
  expect with_second_parser(
    "Part(self).run()",
    """
      class Part:
          def __init__(self, p): self.p = p
          def run(self): self.p.advance()
      """,
  )[0] == `rule = "a" run "b"`
}

test "the parser that a function makes and reads from is its own" {
  making = "def parse(text):\n  p = Parser(text)\n  inside = p.feature()\n  p.expect('c')"
  expect with_second_parser("", making).has(`parse = feature "c"`)
  expect with_second_parser("", "{making}\n  Parser(inside).rule()")
    .has(`parse = feature "c" <note 1>`)
}

test "a rule that's handed a new list of tokens reads another input" {
  expect grammar_of("""
    def rule(tokens):
        inside = advance(tokens, "a")
        {each("feature(inside.split())", "other = scan(inside); feature(other)", "other = [*inside]; feature(other)")}
        advance(tokens, "b")
    def feature(tokens):
        if peek(tokens) == "+": advance(tokens)
    def scan(text): return [word for word in text]
    """)
    == "rule    = \"a\" <note 1> \"b\"\nfeature = [ \"+\" ]"
}

test "a function that only makes a parser and runs it has no second one" {
  code = each(
    "Parser(lexer).rule()",
    "p = Parser(scan(lexer)); p.rule()",
    "p = Parser(scan(lexer)); apply(p, run)",
  )
  grammar = grammar_of("""
    def parse(lexer): {code}
    class Lexer:
        def advance(self): pass
    class Parser:
        def __init__(self, lexer): self.lexer = lexer; self.advance()
        def advance(self): self.tok = self.lexer.advance()
        def rule(self): self.expect("a")
    def apply(p, each): each(p)
    def run(p): p.rule()
    """)
  expect not grammar.contains("<note")
}

test "a function may step by hand through a parser that it has made" {
  making = "def parse(text):\n  p = Parser(text)\n  p.pos += 1\n  p.feature()"
  expect with_second_parser("", making).has("parse = <any> feature")
}

test "the questions about raising differ in what they count" {
  catalog = catalog_of("""
    def fail(): raise E
    def far(): fail()
    def maybe():
        if strict: far()
    def unknown(): table[0]()
    def looks_up(): return SOUNDS[peek()]
    def make(): return Node()
    class Node:
        def __init__(self): advance("a")
    """)
  all = List.filled_by(7, id => id)
  (counted, raising): (Calls, List<Int>) =
    each((Calls.no_calls, [0]), (Calls.unknown_calls, [0, 3]), (Calls.raising_calls, [0, 1, 2]))
  expect all.filter(id => catalog.may_raise(catalog.function(id).body, id, counted)) == raising
  expect all.filter(id => catalog.may_refuse_by_itself(id)) == [0, 4]
  expect all.filter(id => catalog.may_refuse(id)) == [0, 1, 2, 4, 5, 6]
  expect all.filter(id => catalog.never_returns(id)) == [0, 1]
}
