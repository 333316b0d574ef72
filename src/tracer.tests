import ./conditions { Condition }
import ./samples { grammar_of, parser_of }
import ./tokens { Token }

// A plain interpreter for flowcharts, whose tokens are letters. Each note may go either way.
fn may_hold(condition: Condition, input: Str, at: Int) -> Bool {
  match condition {
    :ahead(distance, allowed) => allowed.has(
      if input.get(at + distance) is some(letter) {
        Token.ordinary("\"{Char(letter)}\"", none)
      } else {
        Token.end
      }
    )
    :note(_, _) => true
    :all_of(parts) => parts.all(part => may_hold(part, input, at))
    :any_of(parts) => parts.any(part => may_hold(part, input, at))
  }
}

fn ends_of(parser: Parser, rule: Int, input: Str, start: Int) -> List<Int> {
  var seen = Set.of([(0, start)]), ends = List<Int>(), done = 0
  while done < seen.size {
    (at, position) = seen.key_at(done)
    done += 1
    node = parser.rules[rule].nodes[at]
    if node.step is :finish { ends.push(position) }
    for way, next in node.successors() {
      positions: List<Int> = match node.step {
        :consume => if position < input.size { [position + 1] } else { [] }
        :call(callee) => ends_of(parser, callee, input, position)
        else => {
          is_barred = node.condition(way) is some(guard) and not may_hold(guard, input, position)
          if is_barred { [] } else { [position] }
        }
      }

      for later in positions { seen.add((next, later)) }
    }
  }

  ends
}

// Returns the inputs of up to three letters, from a to c, that the first function reads in full.
fn accepted(source: Str) -> Text {
  parser = parser_of(source)
  var inputs: List<Text> = [""]
  for at in 0..13 {
    for letter in ["a", "b", "c"] { inputs.push(inputs[at] + letter) }
  }

  inputs
    .filter(input => ends_of(parser, 0, input, 0).has(input.size))
    .map(input => if input.is_empty() { "ε" } else { input })
    .join(" ")
}

fn notes(source: Str) -> List<Text> {
  parser_of(source).rules.flat_map(rule => rule.notes.map(note => "{note.kind} {note.source}"))
}

test "branches, calls and helpers" {
  source = """
    def rule():
        if peek() == "a":
            advance()
            item()
        elif not accept("b"):
            raise SyntaxError
    def item(): expect("b", "c", "an item is missing")
    """
  expect accepted(source) == "b ab ac" and notes(source).is_empty()
}

test "loops, with break, continue and else" {
  expect accepted("""
    def rule():
        while peek() in ("a", "b"):
            if accept("a"): continue
            advance()
            break
        else:
            expect("c")
    """)
    == "b c ab ac aab aac"
}

test "a variable may hold the next token all the way round a loop" {
  source = """
    def rule():
        token = peek()
        while token is not None and token.kind == "a":
            advance()
            token = peek()
    """
  expect accepted(source) == "ε a aa aaa" and notes(source).is_empty()
  expect notes(source.replace("advance()", "advance(); continue"))
    == ["condition token is None", "condition token.kind == 'a'"]
}

test "looking further ahead, matches and conditional expressions" {
  source = """
    def rule():
        match peek(1):
            case "a" | "b" as second if second != "b": advance(), advance()
            case None: return expect("b") if peek("b") else expect("c")
            case _: assert at_end()
    """
  expect accepted(source) == "b c aa ba ca" and notes(source).is_empty()
}

test "a finally block runs on every way out" {
  expect accepted("""
    def rule():
        try:
            if accept("a"): return
        finally:
            expect("c")
    """)
    == "c ac"
}

test "whatever isn't about tokens is a note, and may go either way" {
  source = """
    DEBUG = False
    def rule(self, strict):
        if DEBUG: print("rule")
        if strict and peek() == "a": advance()
        for _ in range(2): expect("b")
        try: int(peek().text)
        except ValueError: self.recover()
        HANDLERS[peek()]()
    """
  expect accepted(source) == "ε a b ab bb abb bbb"
  expect notes(source) == [
    "condition DEBUG",
    "condition strict",
    "more_items range(2)",
    "handler except ValueError",
    "unfollowed self.recover()",
    "unfollowed HANDLERS[peek()]()",
  ]
}

test "a token may be tested after it's read" {
  expect grammar_of("""
    def rule():
        token = advance()
        if token.kind == "(" and peek().kind != ")": rule()
        elif token.kind == "a": pass
        elif (other := accept("b", "c")) and other.kind == "c": rule()
        else: raise E
    """)
    == `rule = "(" !")" rule | "a" | ( <any> - "a" ) "c" rule`
  expect notes("def rule():\n  first = advance()\n  advance()\n  if first == 'a': raise E")
    == ["condition first == 'a'"]
}

test "a helper may return the token after the one it read" {
  expect grammar_of("""
    def rule():
        if advance() == "a": advance()
    def advance():
        return peek()
    """)
    == `rule = <any> [ "a" ]`
}

test "EOF is the end, unless the parser looks for None as well" {
  expect grammar_of("def rule(): expect('EOF')") == "rule = <end>"
  expect grammar_of("def rule():\n  assert peek()\n  expect('EOF')") == "rule = EOF"
}

test "helpers that are written in the parser are traced where they're called" {
  source = """
    def rule():
        while match("a", "b"): need("c", "the c is missing")
        if is_vowel(peek()): need("VOWEL", "no vowel", text="i")
    def check(kind):
        if at_end(): return False
        return peek().kind == kind
    def match(*kinds):
        for kind in kinds:
            if check(kind):
                advance()
                return True
        return False
    def need(kind, message, text=None):
        if not check(kind) or (text is not None and peek().text != text): error(message)
        return advance()
    def error(message): raise SyntaxError(message)
    def is_vowel(token): return token.kind == "VOWEL"
    """
  expect grammar_of(source) == `rule = { ( "a" | "b" ) "c" } [ &VOWEL VOWEL:"i" ]`
  expect notes(source) == ["settled text is None"]
}

test "a rule is written out for each list of tokens or rules that it's given" {
  expect grammar_of("""
    def rule():
        listed(parse_item, ","), listed(parse_item, ";"), skip("a")
    def listed(element, separator):
        element()
        while accept(separator): element()
    def skip(*kinds):
        while peek() in kinds: advance()
    def parse_item(): expect("b")
    """)
    == """
      rule              = listed(item, ",") listed(item, ";") skip
      listed(item, ",") = item \{ "," item }
      listed(item, ";") = item \{ ";" item }
      skip              = \{ "a" }
      item              = "b"
      """
}

test "a rule may be handed the token that its caller peeked at" {
  expect grammar_of("""
    def rule(): item(peek())
    def item(token):
        if token.kind == "a": advance()
    """)
    == "rule = item\nitem = [ \"a\" ]"
}

test "settings and checks in other functions are notes too" {
  expect notes("""
    def rule():
        if MODE == "strict": check(advance())
        item(side="left"), validate(), hook()
    def check(token):
        if token.text not in inventory(): raise E
    def item(side):
        if side == "left": advance()
    def validate():
        for each in seen: assert each
    def hook(): getattr(self, name)()
    MODE = "strict"
    """)
    == [
      "condition MODE == 'strict'",
      "condition token.text in inventory()",
      "may_reject validate()",
      "unfollowed getattr(self, name)()",
      "condition side == 'left'",
    ]
}

test "rules that are only called through a table are still shown" {
  expect grammar_of("""
    def rule(): \{"(": group}[peek()]()
    def group(): expect("("), expect(")")
    """)
    == "rule  = <note 1>\ngroup = \"(\" \")\""
}

test "a peek may give just a token's text" {
  source = """
    class Parser:
        def rule(self):
            if self.type == "OP" and self.value == "|": self.advance()
    """
  helpers = ["type", "value"].map(name => catalog.Helper { name, role: :peek })
  found = samples.catalog_of(source, helpers)
  parser = trace_parser(found, Plan(found), [0], [])
  expect parser.rules[0].nodes[0].lets_through(0).label() == `OP:"|"`
}

test "a setting isn't taken to be true just because it has a name" {
  (definition, value, question) = each(
    ("STRICT = False", "STRICT", "held"),
    ("from config import STRICT", "STRICT", "held"),
    ("MODE = int(argv[1])\nNEW = 2", "MODE", "held != NEW"),
    ("class Side:\n  def __len__(self): return 0", "Side(items)", "held"),
  )
  source = "def rule():\n  held = {value}\n  expect('a')\n  if {question}: expect('b')"
  expect accepted("{source}\n{definition}") == "a ab"
}

test "a constant that's chosen by a condition is a note" {
  expect notes("def rule(): expect(MARK)\nMARK = 'a' if loose else 'b'")
    == ["condition expect(MARK)"]
}

test "a handler may see what its `try` had set before it failed" {
  expect accepted("""
    def rule():
        seen = False
        try:
            seen = True
            expect("a")
        except SyntaxError: pass
        expect("b") if seen else expect("c")
    """)
    == "b c ab"
}

test "a loop over a list of tokens reads each as often as it's listed" {
  rule = each(
    "in_turn('a', 'b', 'a')",
    "in_turn(*HEAD, 'a')",
    "for kind in HEAD + ('a',): expect(kind)",
    "for kind in [*HEAD, 'a']: expect(kind)",
  )
  expect grammar_of("""
    def rule():
        {rule}
    def in_turn(*kinds):
        for kind in kinds: expect(kind)
    HEAD = ("a", "b")
    """)
    == `rule = "a" "b" "a"`
}

test "a rule that hands itself a longer list is written out only while that matters" {
  source = """
    def rule(): skip((";",))
    def skip(stops):
        while peek() not in stops:
            if advance() == "(": skip(stops + (")",))
    """
  expect parser_of(source).rules.map(rule => rule.name) == ["rule", `skip(";")`, `skip(";" | ")")`]
  expect notes(source.replace(`stops + (")",)`, "(stops,)")) == ["condition peek() in stops"]
}

test "a case that only captures still asks for its class or its length" {
  source = """
    def rule():
        match advance():
            case Segment(text): expect("a")
            case Mark(text): expect("b")
            case _: raise E
    class Segment: pass
    class Mark: pass
    """
  expect grammar_of(source) == `rule = Segment "a" | Mark "b"`
  expect notes("def rule(side):\n  match side:\n    case [only]: advance()")
    == ["condition side matches [only]"]
}

test "a case that names the kind needs no note on the tokens' one class" {
  expect grammar_of("""
    def rule():
        match peek():
            case Token("NAME", text) | Token(kind="(") | ("OP", "+"): advance()
    """)
    == `rule = [ NAME | "(" | OP:"+" ]`
}

test "code that's suspended round a block isn't taken to run before it" {
  source = """
    def rule():
        with brackets(): expect("a")
        for _ in commas(): expect("b")
    @contextmanager
    def brackets():
        expect("("); yield; expect(")")
    def commas():
        yield
        while accept(","): yield
    """
  expect grammar_of(source).lines()[0]
    == `rule     = <note 1> "a" <note 1> { <if 2> <note 3> "b" } <note 3>`
}

test "a generator or a `with` that can't disturb its block is read as before" {
  expect grammar_of("""
    def rule():
        with span():
            for each in items(): print(each)
    @contextmanager
    def span():
        start = peek(); yield
    def items():
        while accept("a"): yield
    """)
    == "rule  = items\nitems = \{ \"a\" }"
}

test "`any` stops at the first token that it takes" {
  expect accepted("def rule(): any(accept(kind) for kind in ('a', 'b'))") == "ε a b"
}

test "a decorator is a note" {
  expect notes("@optional\ndef rule(): advance()") == ["decorator @optional"]
}

test "what an assignment reads is read once, in Python's order" {
  statement = each(
    "table = \{expect('a'): expect('b')}",
    "counts[expect('a')] += weight(expect('b'))",
    "table[expect('a')][expect('b')] = 1",
    "node(expect('a')).size += len(expect('b'))",
    "expect('b')[0] = expect('a')",
  )
  expect grammar_of("def rule(): {statement}") == `rule = "a" "b"`
}

test "two tokens that are taken in one assignment aren't mixed up" {
  expect grammar_of("""
    def rule():
        first, second = advance(), advance()
        if first == "a": expect("b")
    """)
    == `rule = <any> <any> [ <if 1> "b" ]`
}

test "a list of tokens that's changed under another name isn't known" {
  change = each("widen(stops)", "widen(listed=stops)", "other = stops; other.append('b')")
  expect notes("""
    def rule():
        stops = ["a"]
        {change}
        if peek() in stops: advance()
    def widen(listed): listed.append("b")
    """)
    == ["condition peek() in stops"]
}

test "a call that stops the program is an error wherever it's written" {
  stop = each("quit", "exit", "sys.exit", "os._exit", "os.abort", "system.exit", "abort", "die")
  check = each(
    "if not accept('a'): STOP()",
    "if not accept('a'): return STOP()",
    "if not accept('a'): code = STOP()",
    "accept('a') or STOP()",
    "advance() if peek() == 'a' else STOP()",
  )
  expect grammar_of("""
    import os, sys, sys as system
    from os import abort
    die = sys.exit
    def rule():
        {check.replace("STOP", stop)}
        expect("b")
    """)
    == `rule = "a" "b"`
}

test "a stop with status 0 is a return, in a rule that no other calls or at the top level" {
  stop = each("sys.exit(0)", "quit(0)", "exit(code=0)", "os._exit(0)")
  check = each(
    "if not accept('a'): STOP",
    "if not accept('a'): code = STOP",
    "accept('a') or STOP",
    "print(1, advance() if peek() == 'a' else STOP)",
  ).replace("STOP", stop)
  expect grammar_of("def rule():\n  {check}\n  expect('b')") == `rule = [ "a" "b" ]`
  expect grammar_of("{check}\nexpect('b')") == `top_level = [ "a" "b" ]`
}

test "any other status is an error there too" {
  stop = each("exit()", "exit(1)", "exit(False)", "exit('0')", "exit(code)", "raise SystemExit(0)")
  expect grammar_of("def rule():\n  if not accept('a'): {stop}") == `rule = "a"`
}

test "a stop with status 0 is an error in a helper, or in a rule that another calls" {
  expect grammar_of("def rule(): accept('a') or done()\ndef done(): exit(0)") == `rule = "a"`
  (call, maker) = each(("item()", ""), ("Made()", "class Made:\n  def __init__(self): item()"))
  expect grammar_of("def rule(): {call}\ndef item(): accept('a') or exit(0)\n{maker}")
    == "rule = item\nitem = \"a\""
}

test "a stop that's a return stays one where the rule calls itself, or has a `finally`" {
  source = each(
    "if at_end(): LEAVE\n  expect('a'), rule()",
    "try: expect('a')\n  finally: LEAVE",
    "try: expect('a')\n  finally:\n    if lax: LEAVE",
    "try:\n    if not accept('a'): LEAVE\n  finally: expect('b')\n  expect('c')",
  )
  expect grammar_of("def rule():\n  {source.replace("LEAVE", "exit(0)")}")
    == grammar_of("def rule():\n  {source.replace("LEAVE", "return")}")
}

test "a stop in the middle of an expression goes through a `finally` with the other returns" {
  expect grammar_of("""
    def rule():
        try: return accept("a") and print(1, 2, accept("b") or exit(0))
        finally: expect("c")
    """)
    == `rule = [ "a" [ "b" ] ] "c"`
}

test "a parser may have a `quit` or an `exit` of its own" {
  name = each("quit", "exit")
  expect accepted("def rule():\n  {name}()\n  return {name}()\ndef {name}(): expect('a')") == "aa"
  expect accepted("def rule({name}): return expect('a'), {name}()") == "a"
}

test "a `finally` that's left early is a handler that catches everything" {
  (loop_head, leaving) = each(("if True", "return"), ("while True", "break"))
  source = """
    def rule():
        {loop_head}:
            try: expect("a"), expect("b")
            finally: expect("c"); {leaving}
    """
  expect grammar_of(source)
    == grammar_of(source.replace("finally", "except: pass\n        finally"))
  expect notes(source) == ["handler finally"]
}

test "a `finally` only swallows an error on the ways that leave it" {
  source = """
    def rule():
        try: expect("a")
        finally:
            for _ in ("b",): break
            if lax: return
        expect("c")
    """
  expect accepted(source) == "ε a ac"
  expect accepted(source.replace("return", "pass")) == "ac"
}

// Returns a parser whose rule runs `code`, and whose property `target` has a setter with this body.
fn with_setter(code: Str, body: Str) -> Text {
  """
    class Parser:
        def rule(self):
            {code}
            self.expect("c")
        def ordinary(self, token): {body}
        @property
        def target(self): return self.peek()
        @target.setter
        def target(self, token): {body}
        other = property(None, ordinary)
    class Node:
        def __init__(self, token): self.target = token
    """
}

test "a setter is an ordinary function that's called at the assignment" {
  body = each("assert token == 'a'", "assert not self.frozen", "print(token if self.loud else 1)")
  code = each(
    "self.target = self.advance()",
    "self.other = self.advance()",
    "self.target, size = self.advance(), 1",
    "self.target = self.last = self.advance()",
    "self.target: str = self.advance()",
  )
  (assigning, calling) =
    (with_setter(code, body), with_setter("self.ordinary(self.advance())", body))
  expect grammar_of(assigning) == grammar_of(calling) and notes(assigning) == notes(calling)
}

test "a setter doesn't run where its property isn't assigned" {
  code = each("Node(1)", "self.target[0] = 1", "del self.target", "print(self.target)")
  expect notes(with_setter(code, "assert not self.frozen")).is_empty()
}

test "a property that has a setter is still read by its getter" {
  expect accepted(with_setter("if self.target == 'a': self.advance()", "pass")) == "c ac"
}

test "a setter's object is worked out once" {
  code = "Parser(self.expect('a')).target {each("=", "+=")} 1"
  source = with_setter(code, "assert self.is_open")
  expect accepted(source) == "ac" and notes(source).has("condition self.is_open")
}

test "in a parser that tests kinds, whether a text is missing or empty is a note" {
  question = each("@ is None", "@ == ''", "@", "not @", "@ in (None, 'a')", "@ != ''", "'' != @")
    .replace("@", each("peek().value", "peek()[1]"))
  kind = each("peek().type == 'ARROW'", "peek('ARROW')", "isinstance(peek(), ARROW)")
  source = """
    def rule():
        if {question}: expect("NAME")
        arrow(), expect("EOF")
    def arrow(): assert {kind}; advance()
    class ARROW: pass
    """
  expect notes(source) == ["condition {question.trim_prefix("not ")}"]
  expect grammar_of(source).contains("arrow <end>")
}

test "the end is still asked for with the token itself, or with its text if no kind is tested" {
  (question, wanted) = each(
    ("peek() is not None", "peek().type"),
    ("peek()", "peek().type"),
    ("peek().value is not None", "peek().value"),
    ("peek().value", "peek().value"),
  )
  expect grammar_of("def rule():\n  while {question}: assert {wanted} == 'a'; advance()")
    == `rule = { "a" } <end>`
}

test "a text that a rule returns may be missing too" {
  expect grammar_of("""
    def rule():
        if text() is None: assert advance().type == "ARROW"
    def text(): return advance().value
    """)
    == "rule = text [ <if 1> ARROW ]\ntext = <any>"
}

// Returns the grammar of a rule that may look tokens up, and then what its notes ask.
fn with_tables(rule: Str) -> Text {
  recovered = samples.recovery_of("""
    SOUNDS = \{"p": 1, "f": 2}
    NAMES = ["SEGMENT", "ARROW"]
    class Arrow(str, Enum): TO = ">"; FROM = "<"
    class Tone(StrEnum): HIGH = auto()
    class Size(Enum): ONE = 1
    class Lax(Enum):
        TO = ">"
        def _missing_(cls, text): pass
    class Segment:
        def __init__(self, text): self.manner = SOUNDS[text]
    def fail(what): raise E
    def rule():
        {rule}
    """)
  ([samples.grammar_in(recovered)] + recovered.notes().map(note => note.source)).join("; ")
}

test "an enum's values are grammar if they're plain to see" {
  expect with_tables("Tone(advance())") == `rule = "high"`
  expect with_tables("Size(advance())") == "rule = <any> <if 1>; advance() in Size"
  expect with_tables("Lax(advance())") == "rule = <any> <if 1>; advance() in Lax"
  expect with_tables("if peek() in (Arrow.TO, Arrow.FROM): Arrow(advance())")
    == "rule = [ TO | FROM ]"
}

test "a token is looked up by way of a constructor, a list or a method of the table" {
  expect with_tables("Segment(advance())") == `rule = "p" | "f"`
  expect with_tables("classes.pop(advance())") == "rule = <any> <if 1>; advance() in classes"
  expect with_tables("all = []; all.append(advance()); [classes[name] for name in all]")
    == "rule = <any> \{ <if 1> <if 2> }; all; name in classes"
}

test "a lookup of something else, in a list or on the way to an error adds nothing" {
  code = each(
    "classes[setting], classes[peek().line], NAMES[peek().kind]",
    "classes[peek()] = 1; classes[peek()] += 1; classes.pop(peek(), None)",
    "if peek() != 'p': fail(classes[peek()])",
    "if peek() != 'p': message = classes[peek()]; raise E",
  )
  expect with_tables("{code}\n    expect('p')") == `rule = "p"`
}

test "a call through a table stays one note" {
  expect with_tables("SOUNDS[advance()]()") == "rule = <any> <note 1>; SOUNDS[advance()]()"
  expect with_tables("run = SOUNDS[advance()]; run()") == "rule = <any> <note 1>; run()"
}

test "a lookup inside a named helper is a note on that helper" {
  recovered = samples.recovery_of("""
    class Parser:
        def rule(self): self.advance()
        def advance(self):
            name = self.tokens[self.pos]
            self.pos += 1
            return self.classes[name]
    """)
  expect recovered.notes().map(note => "{note.kind} {note.source}")
    == ["in_helper name in self.classes"]
}

test "a lookup only repeats its test on a way that hasn't passed it, or once the key has changed" {
  expect with_tables("name = advance()\n    if name in classes: expect('p')\n    classes[name]")
    == `rule = <any> ( <if 1> "p" | <if 2> ); name in classes; name in classes`
  expect with_tables(
    "name = advance(); assert name in classes\n    while accept('p'): classes[name]"
  ) == `rule = <any> <if 1> { "p" }; name in classes`
  expect with_tables(
    "name = advance(); assert name in classes\n    while accept('p'): classes[name]; name = advance()"
  ) == `rule = <any> <if 1> { "p" <if 2> <any> }; name in classes; name in classes`
}
