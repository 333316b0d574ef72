import ./samples
import ./syntax { Python }

fn value_in_file(name: Str) -> Value {
  module = Python.parse("""
    import lexer
    PLUS = "+"
    VOWELS = frozenset("ai") | set(\{PLUS: 1})
    LOOP = LOOP
    CLOSER = "]"
    class Kind(Enum):
        STOP = "stop"
    class Parser:
        OPENERS = ("(",)
        STARTERS = OPENERS + (Kind.STOP,)
        def relax(self):
            global CLOSER
            return {name}
    """)
  [syntax.Statement { action: :give(used), .. }] = module.functions[0].body else panic("a return")
  value_of(module, used)
}

fn string(word: Str) -> Value { :literal(:string(word)) }

test "constants are worked out from each other" {
  expect value_in_file("VOWELS") == :collection([string("a"), string("i"), string("+")])
  expect value_in_file("self.STARTERS") == :collection([string("("), :symbol("STOP")])
}

test "a name with no value in the file stands for itself, unless it may change" {
  expect value_in_file("lexer.ARROW") == :symbol("ARROW")
  expect value_in_file("Kind.nasal") == :symbol("Kind.nasal")
  expect value_in_file("LOOP") == :symbol("LOOP")
  expect value_in_file("CLOSER") == :unknown
  expect value_in_file("self.closer") == :unknown
}

test "two enums' members of one name are only told apart if tokens are compared with both" {
  enums =
    "class Open(Enum): PAREN = 1\nclass Close(Enum): PAREN = 2\ndef rule(): expect(Open.PAREN)"
  expect samples.grammar_of(enums) == "rule = PAREN"
  expect samples.grammar_of("{enums}, expect(Close.PAREN)") == "rule = Open.PAREN Close.PAREN"
}

test "a constant is its own class's, and is unknown if a subclass has another" {
  source = """
    import lexer
    SEP = ","
    class Lexer: END = "x"
    class Parser:
        SEP = SEP; END = ";"; MARK = "*"
        def rule(self): expect(self.SEP), expect(self.END), expect(lexer.END), expect(self.MARK)
    class Old(Parser): MARK = "+"
    """
  expect samples.grammar_of(source) == `rule = "," ";" END <if 1> <any>`
}
