fn names_in(function: Function) -> List<Text> {
  var names = List<Text>()
  walk(function.body, part => {
    if part is :expression(Expression { form: :call(callee, _), .. }) {
      names.push(callee.dotted_name() else "?")
    }
  })

  names
}

test "methods, nested functions and lambdas are found, with their owners" {
  module = Python.parse("""
    class Base:
        def rule(self, closer="]", *more): pass
    class Parser(Base):
        def rule(self): pass
    def parse(tokens):
        def item(): return lambda: 1
    """)
  expect module.functions.map(each => "{each.owner}.{each.name}")
    == ["Base.rule", "Base.rule", ".parse", "parse.item", "item.lambda_6_23"]
  expect module.functions[0].parameters.map(each => each.name) == ["closer", "more"]
}

test "a class has its ancestors in Python's order" {
  module = Python.parse("""
    from dataclasses import dataclass as record
    class Node(Outside): pass
    @record(frozen=True)
    class Left(Node): pass
    @dataclasses.dataclass(init=False)
    class Right(Node[T], ValueError): pass
    class Both(Left, Right):
        class Inner(Node, Left):
            def check(self): pass
    """)
  classes = module.classes
  expect classes.map(class => class.lineage) == [[0], [1, 0], [2, 0], [3, 1, 2, 0], [4, 0]]
  expect classes.filter(class => class.is_data).map(class => class.name) == ["Left"]
  expect classes.filter(class => class.is_error).map(class => class.name) == ["Right", "Both"]
  expect classes.filter(class => class.is_nested).map(class => class.name) == ["Inner"]
  expect module.functions[0].in_class == 4
}

test "a name is only a constant if nothing changes it" {
  module = Python.parse("""
    VOWELS = "aeiou"
    STOPS = ["p"]
    TWICE = 1
    TWICE = 2
    class Parser:
        OPENERS = ("(", "[")
        strict = False
        def relax(self):
            self.strict = True
            STOPS.append("t")
    """)
  expect module.constants.keys() == ["VOWELS", "Parser.OPENERS"]
  expect module.variables == ["Parser.strict", "STOPS", "TWICE"]
}

test "an elif chain is one decision" {
  module = Python.parse("def f():\n  if a: pass\n  elif b != c: pass\n  else: raise E")
  expect module.functions[0].body is [Statement { action: :decide(arms, [_]), .. }]
    and arms.map(arm => arm.test.source) == ["a", "b != c"]
}

test "no call is lost, wherever it's written" {
  module = Python.parse("""
    def f(self):
        x, *y = a()
        self.table[b()] = \{c(): d()}
        with e() as g: yield f"\{h()}"
        assert i() < (n := j())
        try: [k() for _ in l() if m()]
        except E: o().field = 1
        finally: Parser(t).p()
        match q():
            case [1, z] if r(): return -s()
    """)
  expect names_in(module.functions[0]).sorted().join(" ")
    == ".p Parser a b c d e h i j k l m o q r s"
}

test "what isn't Python is refused" {
  expect Python.parse("x = 1\ndef f(:") fails NotPython { line: some(2), .. }
  expect Python.parse([0xff, 0]) fails NotPython { .. }
  expect Python.parse("x = 1{" + 1".repeat(each(200, 5000))}") fails NotPython { .. }
}

test "code that's too deep to hand over is refused, and never crashes" {
  terms = each(50, 110, 117, 118, 119, 126)
  source = "x = 1\ndef f(): return 1{" + 1".repeat(terms)}"
  if terms <= 117 {
    expect Python.parse(source).functions.size == 1
  } else {
    expect Python.parse(source) fails NotPython { line: some(2), .. }
  }
}

expect ["self.tokens.pop", ".pop", "pop"].all(dotted => bare_name(dotted) == "pop")
