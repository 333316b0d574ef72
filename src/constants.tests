import ./syntax { Python }

fn value_in_file(name: Str) -> Value {
  module = Python.parse("""
    import lexer
    PLUS = "+"
    VOWELS = frozenset("ai") | set(\{PLUS: 1})
    LOOP = LOOP
    CLOSER = "]"
    class Kind(Enum):
        STOP = "stop"
    class Parser:
        OPENERS = ("(",)
        STARTERS = OPENERS + (Kind.STOP,)
        def relax(self):
            global CLOSER
            return {name}
    """)
  [syntax.Statement { action: :give(used), .. }] = module.functions[0].body else panic("a return")
  value_of(module, used)
}

fn string(word: Str) -> Value { :literal(:string(word)) }

test "constants are worked out from each other" {
  expect value_in_file("VOWELS") == :collection([string("a"), string("i"), string("+")])
  expect value_in_file("self.STARTERS") == :collection([string("("), :symbol("STOP")])
}

test "a name with no value in the file stands for itself, unless it may change" {
  expect value_in_file("lexer.ARROW") == :symbol("ARROW")
  expect value_in_file("Kind.nasal") == :symbol("Kind.nasal")
  expect value_in_file("LOOP") == :symbol("LOOP")
  expect value_in_file("CLOSER") == :unknown
  expect value_in_file("self.closer") == :unknown
}
