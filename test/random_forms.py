#!/usr/bin/env python3
"""Writes small parsers that say one thing in many of Python's ways, and holds each report against what Python does.

To try others: random_forms.py FIRST_SEED COUNT
"""
import builtins
import dataclasses
import itertools
import re
import sys
import types

from families import Sample, block, check_families, check_notes, owns_up
from reports import Grammar, examples_in, report_on

HELPERS = {
    "peek": "def peek(self, n=0): return self.tokens[self.pos + n] if self.pos + n < len(self.tokens) else None",
    "advance": "def advance(self):\n    self.pos += 1\n    return self.tokens[self.pos - 1]",
    "accept": "def accept(self, kind):\n    if self.peek() == kind: return self.advance()",
    "expect": "def expect(self, kind):\n    if self.peek() != kind: raise SyntaxError\n    return self.advance()",
}
LETTERS = {('"a"',): "'a'", ('"b"',): "'b'", ('"c"',): "'c'"}


@dataclasses.dataclass
class Form(Sample):
    RULE, HELPERS = "rule", HELPERS

    options: str = "--peek peek --consume advance"
    script: str = ""  # Code at the top level, which is run in place of the rule. Its `give_input(p)` is left undefined.
    start: str = "Parser()"
    modules: dict = dataclasses.field(default_factory=dict)  # The source of each one that's made up for it to import.

    # The names that each token may be printed with, and the code that makes it.
    tokens: dict = dataclasses.field(default_factory=lambda: LETTERS)
    has_every_token: bool = True  # Otherwise an example may have one that can't be made, so it isn't run.

    def name(self):
        return "top_level" if self.script else self.RULE

    def lines(self):
        return [self.source(), self.script]


def either(test):
    return f"if {test}: self.expect('a')\nelse: self.expect('b')"


def stream(parser):
    while True:
        parser.pos += 1
        yield parser.peek()


def builtins_for(sample):
    """The real `quit` and `exit` would close standard input."""
    def load(name, *rest):
        if name not in sample.modules:
            return __import__(name, *rest)
        module = types.ModuleType(name)
        exec(sample.modules[name], vars(module))
        return module

    return {**vars(builtins), "__import__": load, "quit": sys.exit, "exit": sys.exit}


def reader(sample, setting):
    """Returns a function that says how many of some tokens the parser reads, or None if it fails."""
    names = {"SETTING": setting, "__builtins__": builtins_for(sample)}
    exec(sample.source(), names)
    script = compile(sample.script, "script", "exec")
    tokens = {printed: eval(code, names) for printed, code in sample.tokens.items()}

    def read(given):
        parser = eval(sample.start, names)
        parser.tokens, parser.pos, parser.setting = [tokens.get(each, "z") for each in given], 0, setting
        parser.next, parser.stream = parser.peek(), stream(parser)
        try:
            names["give_input"] = lambda made: setattr(made, "__dict__", vars(parser))
            exec(script, names) if sample.script else parser.rule()
        except (SyntaxError, IndexError):
            return None
        except SystemExit as stop:
            if stop.code != 0:
                return None
        size = parser.pos + len(given) - len(parser.tokens)
        return size if size <= len(given) else None

    read.names = names
    return read


def with_plain_names(report):
    """The grammar reader takes a name to be one word, so `go("a" | "b")` becomes `go_a_b_`."""
    def plain(line):
        return re.sub(r"(?<=\w)\([^()]*\)", lambda found: re.sub(r"\W+", "_", found[0]), line)

    return {title: list(map(plain, lines)) for title, lines in report.items()}


def check(sample, counts):
    report = report_on(sample.lines(), *sample.options.split(), "--start", sample.name())
    assert report, "no rule was found"
    report = with_plain_names(report)
    grammar = Grammar(report["Grammar"], False)
    inputs = [tokens for size in range(5) for tokens in itertools.product(sample.tokens, repeat=size)]
    readers = [reader(sample, setting) for setting in (False, True)]
    off, on = ({tokens: read(tokens) for tokens in inputs} for read in readers)
    check_notes(sample, report, off != on, counts)

    if "reached" in readers[0].names:
        is_warned = any("is never reached," in warning for warning in report["Warnings"])
        counts["shadows"] += is_warned
        assert is_warned != bool(readers[0].names["reached"]), "the warning is untrue" if is_warned else "a shadow has no warning"

    if owns_up(report):
        return
    for tokens, size in {*off.items(), *on.items()}:
        if size is not None:
            counts["accepted inputs"] += 1
            assert grammar.derives(sample.name(), tokens, size, may_jump=True), f"the grammar leaves out {tokens[:size]} in {tokens}"
    for line, rule, tokens, size in examples_in(report):
        if rule == sample.name() and sample.has_every_token and "(see note" not in line:
            counts["examples"] += 1
            assert all(read(tokens) == size for read in readers), f"refused: {line}"


def held_values(draw):
    """A value reaches a test by way of a variable, an argument or a result."""
    before, value = draw.choice([
        ("", "SETTING"), ("VALUE = SETTING", "VALUE"), ("VALUE = int(SETTING)", "VALUE"),
        (f"VALUE = {draw.choice([False, True, None, 0, 1, (), repr(''), repr('c')])}", "VALUE"),
        ("VALUE = 'c' if SETTING else None", "VALUE"), ("VALUE = SETTING and 'c' or 'b'", "VALUE"),
        ("class Options: strict = False", "Options.strict"), ("class Options: STRICT = SETTING", "Options.STRICT"),
        ("import enum\nclass Mode(enum.Enum): OLD = 1", "Mode.OLD"),
        ("class Side(list): pass", "Side([1] * SETTING)"),
        ("class Node:\n    def __init__(self, size): self.size = size\n    def __len__(self): return self.size\n"
         "class Side(Node): pass", "Side(SETTING)"),
    ])
    question = draw.choice(["held", "held", "not held", "held is None", "held == ONE", "held in (ONE, TWO)"])
    rule, method = draw.choice([
        (f"held = {value}\n{either(question)}", ""),
        (f"if self.ask({value}): self.expect('a')", f"def ask(self, held): return {question} and self.peek() != 'b'"),
        ("if self.ask(): self.expect('a')", f"def ask(self, held={value}): return {question} and self.peek() != 'b'"),
        (f"held = self.item()\n{either(question)}", f"def item(self):\n    self.expect('c')\n    return {value}"),
        (f"held = {value}\ntry:\n    held = not held\n    self.expect('c')\n    held = None\n"
         f"except SyntaxError: self.pos = start\n{either(question)}", ""),
        (f"held = None\ntry:\n    while self.accept('c'): held = {value}; self.expect('c')\n"
         f"except SyntaxError: self.pos = start\n{either(question)}", ""),
    ] + [(either(f"self.peek() == {value}"), "")] * ("'c'" in before))
    return Form(f"start = self.pos\n{rule}", f"ONE, TWO = 1, 2\n{before}", {"other": method})


def lists(draw):
    """A list of tokens is put together, and is then gone through or searched."""
    def items(least=1):
        return "".join(f"{draw.choice('ab')!r}, " for _ in range(draw.randint(least, 2)))

    listed = draw.choice([
        f"({items()}{items()})", f"HEAD + ({items()})", f"({items()}*HEAD, )", f"(*HEAD, {items(0)})", f"(*HEAD, *({items()}))",
        f"(*['a'] * SETTING, {items()})", "{'a', 'a'}", "{'a'} | {'a'}", "set('aa')", "{'a': 1, 'a': 2}", "tuple('aba')",
    ])
    use = draw.choice(["for kind in kinds: self.expect(kind)"] * 2 + ["while self.peek() in kinds: self.advance()"])
    again = draw.choice(["", "", "kinds + ('a',)", "kinds", "(kinds,)"]) if listed[0] in "(H" else ""
    method = draw.choice([use, f"{use}\nwhile self.accept('c'): pass"]) + f"\nif self.accept('c'): self.go({again})" * bool(again)
    rule, head = draw.choice([(f"self.go({listed})", "def go(self, kinds):")] + [
        (f"self.go(*{listed})", "def go(self, *kinds):"), (f"self.go(*{listed}, {items()})", "def go(self, *kinds):"),
        (f"kinds = {listed}\n{use}", "def go(self):"),
    ] * (not again))
    return Form(rule, f"HEAD = ({items()})", {"go": block(head, method)})


TOKEN_CLASSES = """
import dataclasses
@dataclasses.dataclass
class Token:
    type: str
    category: str
class Segment(Token): pass
class Vowel(Segment): pass
class Mark(Token): pass
"""
CLASSED = {
    ("Segment", "SEG", "STOP"): "Segment('SEG', 'STOP')", ("Vowel", "SEG", "OPEN"): "Vowel('SEG', 'OPEN')",
    ("Mark", "SIGN", "OPEN"): "Mark('SIGN', 'OPEN')",
}


def classed(rule):
    peek = "def peek(self): return self.tokens[self.pos] if self.pos < len(self.tokens) else Token('EOF', 'EOF')"
    return Form(rule, TOKEN_CLASSES, {"peek": peek}, tokens=CLASSED, has_every_token=False)


def kinds(draw):
    """A token is asked about by its class, its parent class and two of its fields."""
    questions = draw.choice([[0], [0], [0, 1], [1, 2], [0, 1, 2]])

    def test():
        return [
            f"isinstance(self.peek(), {draw.choice(['Segment', 'Vowel', 'Mark', '(Vowel, Mark)'])})",
            f"self.peek().type == {draw.choice(['SEG', 'SIGN'])!r}", f"self.peek().category == {draw.choice(['STOP', 'OPEN'])!r}",
        ][draw.choice(questions)]

    one, two = "self.advance()", "self.advance(), self.advance()"
    return classed(draw.choice([
        f"if {test()} and {test()}: {one}\nelif {test()}: {two}", f"if {test()}:\n    if {test()}: {two}\n    else: {one}",
    ]))


def patterns(draw):
    """A `match` takes apart a token, or something that depends on the setting."""
    is_token = draw.random() < 0.5
    cases = draw.choice([
        ["Vowel()", "Vowel(x)", "Segment(x, y)", "Segment(type=x)", "Mark(_)", "Mark(x) | Vowel(x)"],
        ["Token('SEG')", "Token(type='SIGN')", "Token(x, y)", "Vowel(x)"], ["Vowel('SEG')", "Segment('SEG')", "Mark(type='SIGN')"],
    ]) if is_token else ["[]", "[x]", "[x, y]", "[_, *rest]", "[1]", "[[x]]", "([x] as y)", "Mark(x)", "list(x)", "str()", "{}"]
    subject = "self.peek()" if is_token else draw.choice(["[1] * SETTING", "[[1]] if SETTING else [1]", "Mark(1, 2) if SETTING else []"])
    chosen = draw.sample(cases, 2) + ["_"]
    return classed(block(f"match {subject}:", *(f"case {case}: {'self.advance(), ' * size}" for size, case in enumerate(chosen, 1))))


def named_helpers(draw):
    """What a helper that's named on the command line does depends on the setting."""
    wrong = draw.choice(["raise SyntaxError", "return False"])
    relation, stops = draw.choice([("==", "'ab'"), ("in", "[('a',), ('b',)]")])
    parameters, arguments, lines = draw.choice([
        ("kind, lax", "'a', SETTING", [f"if self.peek() != kind and not lax: {wrong}"]),
        ("kind, lax=False", "'a', lax=SETTING", [block("if self.peek() != kind:", "if lax: return False", wrong)]),
        ("kind", "'a'", [f"if self.peek() != kind or self.setting: {wrong}"]),
        ("kind", "'a'", ["strict = self.setting", "checks = not strict", f"if checks and self.peek() != kind: {wrong}"]),
        ("kind", "'a'", ["self.check()", f"if self.peek() != kind: {wrong}"]),
        ("", "", [f"if self.peek() {relation} self.stop: {wrong}"]),
        ("fits", "lambda token: SETTING or token == 'a'", [f"if not fits(self.peek()): {wrong}"]),
        ("kind", "'A' if SETTING else 'B'", [f"if self.peek() != kind.lower(): {wrong}"]),
        ("kind", "'AB'[SETTING]", ["wanted = kind.lower()", f"if self.peek() != wanted: {wrong}"]),
        ("more", "SETTING", ["self.pos += more"]), ("more", "SETTING", ["for _ in range(more): self.pos += 1"]),
    ])
    check = draw.choice(["if self.setting: raise SyntaxError", "strict = self.setting\nif strict: raise SyntaxError"])
    methods = {
        "take": block(f"def take(self, {parameters}):", *lines, "self.pos += 1", "return True"),
        "check": block("def check(self):", check), "stop": "stop = property(lambda self: STOPS[self.setting])",
    }
    role = "--accept" if wrong == "return False" and draw.random() < 0.5 else "--consume"
    return Form(f"if self.take({arguments}): self.expect('c')", f"STOPS = {stops}", methods, options=f"--peek peek --consume advance {role} take")


def moves(draw):
    """A rule moves through its input by hand, as well as with a helper that steps in one of many ways."""
    counting = ["self.pos += 1", "self.pos = min(self.pos + 1, 9)", "self.pos += count", "self.pos = 1 + self.pos", "self.bump()"]
    steps, place, peek = draw.choice([
        (counting, "self.pos", "peek"), (counting, "self.pos", "peek"),
        (["self.tokens.pop(0)", "del self.tokens[0]", "self.tokens = self.tokens[1:]"], "self.tokens", "peek"),
        (["self.next = next(self.stream)"], None, "next"),
    ])
    by_hand = draw.choice(steps).replace("count", "2")
    test = f"if self.{'peek()' if peek == 'peek' else 'next'} == 'a'"
    saving = f"saved = {place}" + "[:]" * (place == "self.tokens")
    rule = draw.choice([f"{test}: {by_hand}\nself.advance()", f"self.advance()\n{test}: {by_hand}"] + [
        f"{saving}\nself.advance()\n{test}: {place} = saved",
    ] * bool(place))
    methods = {"advance": f"def advance(self, count=1): {draw.choice(steps)}", "bump": "def bump(self): self.pos += 1"}
    return Form(rule, "", methods, options=f"--peek {peek} --consume advance")


def calls(draw):
    """Several functions have the same name, and a rule reaches one of them in one of many ways."""
    def method(name, body, decorator="", first="self, "):
        return block(f"class {name}:", *[decorator] * bool(decorator), f"def read({first}p): {body}")

    bodies = ["p.expect('a')", "p.expect('b'), p.expect('b')", "p.accept('c')", "assert_not(SETTING)"]
    one, two, three = draw.sample(bodies, 3)
    classes = [method("One", one), method("Two(One)", draw.choice([two, f"super().read(p), {two}", f"One.read(self, p), {two}"]))]
    classes += [method("Three(One)", f"{three}, super(Three, self).read(p)"), method("Four", two, "@classmethod"), method("Five", three, "@staticmethod", "")]
    classes[0] += "\n    def go(self, p): self.read(p)"
    made = draw.choice(["One()", "Two()", "Three()", "Four()"])
    chosen = "[One(), Three()][SETTING]"
    rule, definitions = draw.choice([
        (f"{made}.read(self)", ""), (f"reader = {made}\nreader.read(self)", ""), (f"{draw.choice(['Four', 'Five'])}.read(self)", ""),
        (f"{draw.choice(['One()', 'Two()', 'Three()', chosen])}.go(self)", ""), (f"{chosen}.read(self)", ""),
        ("make().read(self)", f"def make(): return {chosen}"), ("reader = make()\nreader.read(self)", f"def make(): return {made}"),
        ("read(self)", f"if SETTING:\n    def read(p): {one}\nelse:\n    def read(p): {two}"),
        ("other(self)", f"def read(p): {one}\nother = {draw.choice(['read', 'functools.partial(read)', 'lambda p: read(p)'])}"),
        ("other(self)", f"def read(p): {one}\ndef skip(p): {two}\nother = read if SETTING else skip"),
        ("twice(self, read)", f"def read(p): {one}\ndef twice(p, each):\n    def once(): each(p)\n    once(), once()"),
    ])
    before = ["import functools", "def assert_not(flag):\n    if flag: raise SyntaxError", *classes, definitions]
    return Form(f"{rule}\nself.expect('c')", "\n".join(before))


def wrappers(draw):
    """Some code runs round a part of a rule, or takes turns with it."""
    steps = ["pass", "p.expect('a')", "p.accept('b')", "if SETTING: raise SyntaxError", "if p.peek() == 'c': raise SyntaxError"]
    first, last = draw.choice(steps), draw.choice(steps)
    catches = draw.random() < 0.4
    body = draw.choice(["self.expect('c')", "self.expect('c'), self.expect('a')", "if self.accept('c'): return"])

    def around(middle):
        return first, f"try: {middle}\nexcept SyntaxError: pass" if catches else middle, last

    manager = block("class Manager:", "def __init__(self, p): self.p = p", block("def __enter__(self):", "p = self.p", first),
                    block("def __exit__(self, *error):", "p = self.p", last, *["return True"] * catches))
    wrapper = block("def wrap(function):", block("def wrapper(p):", *around("function(p)")), "return wrapper")
    rule, before, method = draw.choice([
        (block("with manager(self):", body), "@contextlib.contextmanager\n" + block("def manager(p):", *around("yield")), ""),
        (block("with Manager(self):", body), manager, ""),
        (block(f"for _ in {draw.choice(['turns(self)', 'enumerate(turns(self))'])}:", draw.choice([body, "break"])),
         block("def turns(p):", first, "yield", "while p.accept('a'): yield", last), ""),
        (f"{draw.choice(['any', 'all'])}(self.{draw.choice(['accept', 'expect'])}(kind) for kind in ('a', 'b'))", "", ""),
        ("next((self.expect(kind) for kind in ('a', 'b') for _ in (1, 2)), None)", "", ""),
        ("self.item()", wrapper, "@wrap\n" + block("def item(self):", body)),
    ])
    return Form(f"{rule}\nself.expect('b')", f"import contextlib\n{before}", {"item": method})


EXPRESSIONS = [
    "@", "@", "@", "note($, $)", "note(key=$, *[$])", "note({$: $})", "note([$, $])", "note(f'{$}{$}')", "table[$][$]",
    "note($ == $)", "(held := $)", "note([$ for _ in [$]])",
]
STATEMENTS = [
    "$", "table[$] = $", "table[$] += $", "table[$][$] = $", "table[$][$] += $", "note($).size = $", "note($).size += $",
    "note($)[$] = $", "del table[$]", "table[$] = table[$] = $", "first, table[$] = $, $", "size: int = $",
]
ANYTHING = """
class Anything:
    __getitem__ = __iadd__ = __call__ = __setitem__ = __delitem__ = __getattr__ = lambda self, *_, **__: self
table = note = Anything()
"""


def evaluation(draw):
    """One statement reads several tokens, in places that Python doesn't come to from left to right."""
    if draw.random() < 0.2:
        takes = [draw.choice(["self.advance()", "self.peek()"]) for _ in range(3)]
        test = f"{draw.choice(['first', 'second', 'third'])} == 'a'"
        return Form(f"first, second, third = {', '.join(takes)}\n{either(test)}")

    while True:
        statement = re.sub(r"\$", lambda _: draw.choice(EXPRESSIONS).replace("$", "@"), draw.choice(STATEMENTS))
        if statement.count("@") <= 4:
            return Form(re.sub("@", lambda _: 'self.expect("%s")' % draw.choice("abc"), statement), ANYTHING)


def choices(draw):
    """The second alternative of a choice may never be reached, and must be warned about just then."""
    def test():
        first, second = (draw.choice(["== 'a'", "== 'a'", "== 'b'", "in ('a', 'b')"]) for _ in range(2))
        return draw.choice([f"self.peek() {first}", f"self.peek(1) {second}", *[f"self.peek() {first} and self.peek(1) {second}"] * 2])

    word = draw.choice([
        "return Word(self.expect('a'))", "if self.peek() == 'a': return Word(self.advance())",
        "while self.accept('a'): pass\nreturn Word(1)", "if self.peek() not in ('a', 'b'): return\nreturn Word(self.advance())",
    ])
    rule = draw.choice([
        "return self.word() or self.mark()", "if not self.word(): self.mark()", "if self.word(): pass\nelse: self.mark()",
        "found = self.word()\nif found: return found\nself.mark()", "if (found := self.word()) is None: self.mark()",
        *[f"if {test()}: self.advance()\nelif {test()}: self.mark()"] * 5,
    ])
    methods = {"word": block("def word(self):", word), "mark": "def mark(self): reached.append(1), self.advance()"}
    return Form(rule, "reached = []\nclass Word:\n    def __init__(self, text): pass", methods)


def aliases(draw):
    """The setting decides whether a list gets another token, by way of other names for that list."""
    made, name, before = draw.choice([
        ("stops = ['a']", "stops", ""), ("self.stops = ['a']", "self.stops", ""), ("STOPS[:] = ['a']", "STOPS", "STOPS = ['a']"),
    ])
    change = draw.choice([
        "if SETTING: widen({})", "if SETTING: self.widen(1, {})", "if SETTING: widen(listed={})", "if SETTING: pass_on({})",
        "other = {}\nif SETTING: other.append('b')", "other = {}\nthird = other\nif SETTING: widen(third)",
    ])
    before += "\ndef pass_on(given): widen(given)\ndef widen(listed): listed.append('b')"
    test = f"if self.peek() in {name}: self.advance()"
    return Form("\n".join([made, change.format(name), test]), before, {"widen": "def widen(self, count, into): into[count:] = 'b'"})


def stops(draw):
    """A rule refuses by stopping the program, and a `finally` may swallow that."""
    before, stop = draw.choice([
        ("", "quit"), ("", "exit"), ("import sys", "sys.exit"), ("import os", "os._exit"), ("import os", "os.abort"),
        ("import sys as system", "system.exit"), ("from os import _exit", "_exit"), ("from sys import exit as leave", "leave"),
        ("import sys\ndie = sys.exit", "die"), ("def fail(code): return quit(code)", "fail"), ("def exit(code): pass", "exit"),
    ])
    test = draw.choice(["self.accept('a')", "self.accept('a')", "SETTING"])
    rule = draw.choice([
        "if not {0}: {1}(1)", "if not {0}: return {1}(1)", "if not {0}: code = {1}(1)", "{0} or {1}(1)", "[1 if {0} else {1}(1)]",
    ]).format(test, stop) + "\nself.expect('b')"
    if draw.random() < 0.5:
        leave = draw.choice(["return", "break", "continue", "pass"])
        setting = "self.setting" if test == "SETTING" else "SETTING"  # One of the two may make no difference.
        cleanup = draw.choice([leave, f"self.accept('c')\n{leave}", f"if {setting}: {leave}", "while True: break"])
        handlers = draw.choice([[], [], ["except SyntaxError: self.expect('c')"], ["except: pass"]])
        rule = block("for _ in (1,):", block("try:", rule), *handlers, block("finally:", cleanup), "self.expect('a')")
    return Form(rule, before, modules={"os": "from sys import exit as _exit, exit as abort"})


def endings(draw):
    """The outermost rule, or the top level, succeeds by stopping the program with status 0."""
    stop = f"{draw.choice(['quit', 'exit', 'sys.exit'])}({draw.choice('0001')})"
    code = draw.choice([
        "if not $.accept('a'): @", "$.accept('a') or @", "size = max(1, len($.accept('a') or @))", "if SETTING: @",
        "while True:\n    if $.peek() != 'a': @\n    $.advance()", "try: $.expect('a')\nfinally: @",
        "try: $.accept('a') or @\nfinally: $.expect('c')", "try: $.expect('a')\nfinally: $.accept('c') or @",
    ]).replace("@", stop) + draw.choice(["\n$.expect('b')", "\n$.expect('b')\nsys.exit(0)"])
    if draw.random() < 0.5:
        return Form(code.replace("$", "self"), "import sys")
    return Form("self.expect('a')", "import sys", script="p = Parser()\ngive_input(p)\n" + code.replace("$", "p"))


OTHER_FILE = """
def read(p): p.expect('b')
def show(thing): pass
class Made:
    def __init__(self, p): read(p)
class Reader:
    def run(self, p): read(p)
class ParseError(Exception): pass
"""


def imports(draw):
    """Code in another file is handed the parser, and reads from it, or is handed something else."""
    before, prefix = draw.choice([
        ("import other", "other."), ("import other as o", "o."), ("from other import *", ""),
        ("from other import read, show, Made, Reader, ParseError", ""),
    ])
    is_plain = draw.random() < 0.3
    call, definition = draw.choice([
        ("@show(p.peek())", ""), ("@show(p.pos)", ""), ("id(p)", ""), ("[].append(p)", ""), ("problem = @ParseError(p)", ""),
        ("Node().go()", "class Node:\n    def go(self): @show(self)"),
    ] if is_plain else [
        ("@read(p)", ""), ("@read(p=p)", ""), ("@read(*[p])", ""), ("@Made(p)", ""), ("@Reader().run(p)", ""),
        ("reader = @Reader()\nreader.run(p)", ""), ("READER.run(p)", "READER = @Reader()"), ("alias(p)", "alias = @read"),
        ("Own(p)", "class Own(@Made): pass"), ("Own().run(p)", "class Own(@Reader): pass"), ("same = p\n@read(same)", ""),
        ("pass_on(p)", "def pass_on(given): @read(given)"),
    ])
    rule, method = draw.choice([
        (re.sub(r"\bp\b(?!=)", "self", call), ""), ("part(self)", ""), ("self.part()", block("def part(self):", "p = self", call)),
    ])
    before = "\n".join([before, definition, block("def part(p):", call)]).replace("@", prefix)
    rule = "\n".join(["self.expect('a')", rule.replace("@", prefix), "self.expect('c')"])
    return Form(rule, before, {"part": method.replace("@", prefix)}, modules={"other": OTHER_FILE}, is_plain=is_plain)


def second_parsers(draw):
    """A rule makes another parser with an input of its own, or hands its own input to another object."""
    reading = draw.choice(["$.item()", "$.item()", "item($)", "$.expect('b')", "$.accept('b')", "Part($).run()"])
    made = draw.choice(["Parser('bc')", "Inner('bc')", "make('bc')", "Checked('bc')", "Parser('bc', self)"])
    is_plain = draw.random() < 0.25
    code = reading.replace("$", "self") if is_plain else draw.choice([
        reading.replace("$", made), f"sub = {made}\n{reading.replace('$', 'sub')}", "run('bc')",
        f"self.sub = {made}\n{reading.replace('$', 'self.sub')}", f"sub = {made}\nif sub.peek() == 'b': self.expect('a')",
    ])
    after = [
        "class Inner(Parser): pass", "def make(text): return Parser(text)", "def item(p): p.expect('b')",
        block("class Checked(Parser):", block("def __init__(self, text):", "super().__init__(text)", "assert self.peek() == 'b'")),
        block("class Part:", "def __init__(self, p): self.p = p", "def run(self): self.p.item()"),
        block("def run(text):", "sub = Parser(text)", reading.replace("$", "sub")),
    ]
    methods = {
        "init": "def __init__(self, text='', parent=None): self.tokens, self.pos = list(text), 0",
        "item": "def item(self): self.expect('b')",
    }
    return Form(f"self.expect('a')\n{code}\nself.expect('c')", "", methods, "\n".join(after), is_plain=is_plain)


def makers(draw):
    """A rule makes an object whose constructor reads, though it may never refuse."""
    step = draw.choice([
        "$.accept('b')", "$.advance()", "$.expect('b')", "while $.peek() == 'b': $.advance()", "$.marks()", "$.pos += 1",
        "if SETTING: $.accept('b')", "Skip($)", "self.is_long = $.peek() == 'b'",
    ])
    kept = step.replace("$", "self.p")
    made = draw.choice([
        block("class Made:", block("def __init__(self, p):", step.replace("$", "p"))),
        block("class Made:", block("def __init__(self, p):", "self.p = p", kept)),
        block("class Made:", "def __init__(self, p): self.p = p; self.fill()", block("def fill(self):", kept)),
        block("@dataclasses.dataclass\nclass Made:", "p: object", block("def __post_init__(self):", kept)),
        block("class Base:", block("def __init__(self, p):", step.replace("$", "p")))
        + draw.choice(["\nclass Made(Base): pass", "\nclass Made(Base):\n    def __init__(self, p): super().__init__(p)"]),
    ])
    before = [
        "import dataclasses", made, "class Skip:\n    def __init__(self, p): p.accept('b')", "def build(p): return Made(p)",
        "def part(p): return Made(p), p.accept('a')",
    ]
    rule = f"self.expect('a')\n{draw.choice(['Made(self)', 'Made(self)', 'build(self)', 'part(self)'])}\nself.expect('c')"
    return Form(rule, "\n".join(before), {"marks": "def marks(self): self.accept('b')"}, is_plain="SETTING" not in step)


def setters(draw):
    """An assignment runs a property's setter, which may check a setting or the token, or read on."""
    body = draw.choice([
        "if SETTING: raise SyntaxError", "if token != 'a': raise SyntaxError", "$.accept('b')", "if token == 'a': $.expect('b')",
        "if token == 'a' and SETTING: raise SyntaxError",
    ])
    form = draw.choice([
        "@property\ndef held(self): return 0\n@held.setter\n" + block("def held(self, token):", body),
        block("def set_held(self, token):", body) + draw.choice(["\nheld = property(None, set_held)", "\nheld = property(fset=set_held)"]),
    ])
    assignment = draw.choice([
        "$.held = @", "$.held = other = @", "other, $.held = 1, @", "$.held: str = @", "for $.held in [@]: pass", "$.held, = [@]",
    ]).replace("@", "self.advance()")
    before = [
        block("class Node:", "def __init__(self, p): self.p = p", form.replace("$", "self.p")),
        block("class Made(Node):", "def __init__(self, p, token): self.p = p; self.held = token"), "class Plain: pass",
    ]
    rule = draw.choice([
        assignment.replace("$", "self"), "node = Node(self)\n" + assignment.replace("$", "node"), "Made(self, self.advance())",
        assignment.replace("$", "Node(self)"), "node = Plain()\n" + assignment.replace("$", "node"),
    ])
    methods = {"held": form.replace("$", "self")} if "self.held" in rule else {}
    return Form(f"{rule}\nself.expect('c')", "\n".join(before), methods, is_plain="Plain" in rule and "[self" not in rule)


def counting(draw):
    """A peek counts from 0 or from 1, and works out its place in one of many ways."""
    first = draw.randint(0, 1)
    place = draw.choice([
        ["at = self.pos + k", "at = k + self.pos", "at = min(self.pos + k, len(self.tokens) + 9 - 1)", "last = 9 - 1\nat = self.pos + k"],
        ["at = self.pos + k - 1", "at = self.pos + (k - 1)", "at = k - 1 + self.pos", "at = self.pos - 1 + k", "at = -1 + k + self.pos",
         "k -= 1\nat = self.pos + k", "after = self.pos + k\nat = after - 1", "at = self.pos + k\nat -= 1"],
    ][first])
    parameters = draw.choice(["k", "k", f"k={first}", f"k, missing={draw.randint(0, 1)}"])
    look = block(f"def look(self, {parameters}):", place, "return self.tokens[at] if at <= len(self.tokens) - 1 else None")

    def test():
        return f"self.look({draw.choice(['', 'k='])}{first + draw.randint(0, 1)}) == {draw.choice('ab')!r}"

    rule = f"if {test()} and {test()}: self.advance(), self.expect('b')\nelif {test()}: self.advance()\nelse: raise SyntaxError"
    return Form(rule, "", {"look": look}, options="--peek peek --peek look --consume advance", is_plain=True)


def textless(draw):
    """Some kinds of token have no text, and a rule asks about that as well as about kinds."""
    text = draw.choice(["self.peek().value", "self.peek()[1]", "token.value", "self.peek(1).value"])
    has_text = draw.choice(["{} is not None", "{}", "{} != ''", "{} not in (None, '')"]).format(text)
    second = "self.peek().type in ('ARROW', 'MARK')"
    rule = draw.choice([
        f"if {has_text}: self.advance()\nelif {second}: reached.append(1), self.advance(), self.advance()",
        f"if not ({has_text}) and {second}: reached.append(1), self.advance()",
        f"if {has_text}: return self.advance()\nreached.append(1), self.expect({draw.choice(['ARROW', 'MARK', 'SEG'])!r})",
    ])
    methods = {
        "peek": "def peek(self, n=0): return (self.tokens[self.pos + n:] + [Token('EOF', None)])[0]",
        "expect": "def expect(self, kind):\n    if self.peek().type != kind: raise SyntaxError\n    self.advance()",
    }
    tokens = {("SEG",): "Token('SEG', 'p')", ("ARROW",): "Token('ARROW', None)", ("MARK",): "Token('MARK', '')"}
    before = "import collections\nToken = collections.namedtuple('Token', 'type value')\nreached = []"
    return Form(f"token = self.peek()\n{rule}", before, methods, tokens=tokens, has_every_token=False)


def scripts(draw):
    """Code outside any function reads, by way of variables that functions may share."""
    setup, setting = draw.choice([
        ("", "SETTING"), ("strict = SETTING", "strict"), ("STRICT = SETTING", "STRICT"), ("strict = False\nif SETTING: strict = True", "strict"),
        ("strict = False\nchoose()", "strict"),
    ])
    reading = draw.choice([
        "p.expect('b')", "p.advance()", "need('b')", "if p.peek() == 'b': p.rule()", "token = p.advance()\nassert_not(token == 'b')",
        "token = p.peek()\nif token != 'b': quit()", "for kind in KINDS: p.accept(kind)", "p.accept('b'), inner()",
    ])
    body = "\n".join([draw.choice(["p.rule()", "change()"]), draw.choice([reading, block(f"if {setting}:", reading)])])
    body = draw.choice([body, block("while p.peek() == 'a':", body), block("if __name__ != 'other':", body)])
    after = [
        "KINDS = ('b', 'c')", "def assert_not(flag):\n    if flag: raise SyntaxError", "def choose():\n    global strict\n    strict = SETTING",
        "def inner():\n    other = Parser()\n    other.tokens, other.pos = 'a', 0\n    other.rule()",
    ]
    if "need" in body or "change" in body:
        after += ["def need(kind): p.expect(kind)", "def change(): p.rule()"]
    return Form("self.expect('a')", after="\n".join(after), script="\n".join([setup, "p = Parser()", "give_input(p)", body]))


FAMILIES = [
    held_values, lists, kinds, patterns, named_helpers, moves, calls, wrappers, evaluation, choices, aliases, stops,
    imports, second_parsers, makers, setters, counting, textless, scripts, endings,
]

if __name__ == "__main__":
    check_families(FAMILIES, check, ["settings that matter", "shadows", "accepted inputs", "examples"])
