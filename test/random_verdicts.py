#!/usr/bin/env python3
"""Writes small parsers that say one thing in many ways, and holds the verdict on every short line against Python's.

To try others: random_verdicts.py FIRST_SEED COUNT
"""
import collections
import dataclasses
import itertools
import re

from families import Sample, block, check_families, check_notes, owns_up
from reports import verdicts_on

Token = collections.namedtuple("Token", "kind text")
KINDS = {"p": "SEGMENT", "a": "vowel", "V": "CLASS", "C": "CLASS", ">": "ARROW"}
LINES = [line for size in range(1, 5) for line in map("".join, itertools.product(KINDS, repeat=size))]
HELPERS = {
    "peek": "def peek(self): return self.tokens[self.pos]",
    "advance": "def advance(self):\n    self.pos += 1\n    return self.tokens[self.pos - 1]",
}
EXPECT = "def expect(self, kind):\n    if self.peek().kind != kind: raise SyntaxError\n    return self.advance()"


@dataclasses.dataclass
class Change(Sample):
    RULE, HELPERS = "change", HELPERS

    is_plain: bool = True
    has_kinds: bool = True  # Otherwise a token is its text, and there's no table.
    twin: object = None  # Another sample, whose report has to have the same grammar and verdicts.

    def lines(self):
        """A `REACHED` stands first in a branch that mustn't be falsely warned of."""
        return [line.replace("REACHED", f"reached.add({above})") for above, line in enumerate(self.source().split("\n"))]


def accepted(sample, setting, reached):
    """Returns the lines that Python takes."""
    names = {"SETTING": setting, "reached": reached}
    exec("\n".join(sample.lines()), names)

    def takes(line):
        parser = names["Parser"]()
        parser.tokens = [Token(KINDS[text], text) for text in line] + [Token("EOF", "EOF")] if sample.has_kinds else [*line, "EOF"]
        parser.pos, parser.setting, parser.classes, parser.seen = 0, setting, {'V' if setting else 'p': 1}, {}
        try:
            parser.change()
        except (SyntaxError, LookupError, ValueError, AssertionError, SystemExit):
            return False
        return parser.pos == len(line)

    return set(filter(takes, LINES))


def judged(sample):
    table = [f"{kind} {text}" for text, kind in KINDS.items() if sample.has_kinds]
    return verdicts_on(sample.lines(), "change", LINES, table, "--peek", "peek", "--consume", "advance", *sample.options.split(), "--typed")


def check_verdicts(sample, report, said, counts):
    assert not any(re.match(r"starred|wrap|marked|__call__", line) for line in report["Grammar"]), "a decorator is a rule"
    reached = set()
    off, on = (accepted(sample, setting, reached) for setting in (False, True))
    check_notes(sample, report, off != on, counts)
    if owns_up(report):
        return
    for line, words in said.items():
        counts[words[:3]] += 1
        assert not words.startswith("fits") or line in off & on, f"`{line}` fits, but the parser refuses it"
        assert not words.startswith("refused") or line not in off | on, f"`{line}` is {words}, but the parser accepts it"
    for warning in report["Warnings"]:
        if found := re.match(r"line (\d+), in \w+: the alternative for .* is never reached, ", warning):
            assert int(found[1]) not in reached, f"untrue: {warning}"
    for example in report["Examples"]:
        if example[0] != " ":
            rule = example.split()[0]
        if rule == "change" and (typed := re.search(r"`(.{1,4})`$", example)) and set(typed[1]) <= set(KINDS):
            counts["typed examples"] += 1
            assert typed[1] in off & on, f"the parser refuses the example `{typed[1]}`"


def check(sample, counts):
    report, said = judged(sample)
    check_verdicts(sample, report, said, counts)
    if sample.twin:
        twin, _ = judged(sample.twin)
        for title in ["Grammar", "Lines, read as change"]:
            assert report[title] == twin[title], f"its twin differs in {title}: {report['Grammar']} and {twin['Grammar']}"


def branch(test, *body):
    return block(f"if {test}:", "REACHED", *body)


def returned_texts(draw):
    """A named helper gives a token's text in one of many ways, and a rule compares that."""
    setup, text = draw.choice([
        ("", "token.text"), ("", "token[1]"), ("text = token.text", "text"), ("_, text = token", "text"),
        ("", "self.tokens[self.pos - 1].text"), ("", "self.last_text()"), ("", "token.text if token else None"),
    ])
    wrong, role = draw.choice([("raise SyntaxError", "--consume")] * 2 + [("return None", "--consume"), ("return False", "--accept")])
    methods = {
        "eat": block("def eat(self, kind):", "token = self.tokens[self.pos]", setup, f"if token.kind != kind: {wrong}", "self.pos += 1", f"return {text}"),
        "last_text": "def last_text(self): return self.tokens[self.pos - 1].text",
    }
    test = draw.choice(["== 'V'", "!= 'V'", "in ('V', 'p')", "in 'pC'"])
    rules = ["name = self.eat('CLASS')\n" + block("if name:" if "return" in wrong else "if True:", branch(f"name {test}", "self.eat('ARROW')"))]
    if "raise" in wrong:
        rules.append(branch(f"self.eat('CLASS') {test}", "self.eat('ARROW')"))
    if draw.random() < 0.4:
        methods["peek"] = "def peek(self): return self.tokens[self.pos].text if self.pos < len(self.tokens) - 1 else None"
        rules = [branch(f"self.peek() {test}", "self.eat('CLASS')"), "while self.peek() is not None and self.peek() != 'p':\n    self.eat('CLASS')\n    break"]
    return Change(f"{draw.choice(rules)}\nself.eat('SEGMENT')", "", methods, options=f"{role} eat")


def kinds_or_texts(draw):
    """Named helpers take a kind or a text, and a rule asks for both."""
    setup, fits = draw.choice([
        ("", "token.kind == wanted or token.text == wanted"), ("", "wanted in (token.kind, token.text)"),
        ("", "token[0] == wanted or token[1] == wanted"), ("kind, text = token", "kind == wanted or text == wanted"),
        ("", "any(token.kind == each or token.text == each for each in wanted)"),
    ])
    given, test = "*wanted" if "each" in fits else "wanted", ["token = self.peek()", setup]
    asks = draw.choice([[*test, f"if not ({fits}): WRONG"], [f"if not self.at({given}): WRONG"]])
    methods = {
        "at": block(f"def at(self, {given}):", *test, f"return {fits}"),
        "eat": block(f"def eat(self, {given}):", *asks, "self.pos += 1").replace("WRONG", "raise SyntaxError"),
        "accept": block(f"def accept(self, {given}):", *asks, "self.pos += 1", "return True").replace("WRONG", "return False"),
    }

    def name():
        return repr(draw.choice(["SEGMENT", "CLASS", "ARROW", "vowel", ">", "V", "a"]))

    def step():
        return draw.choice([
            f"self.eat({name()})", f"self.accept({name()})", f"while self.accept({name()}): pass",
            branch(f"self.accept({name()})", f"self.eat({name()})") + f"\nelse: self.eat({name()})",
            block(f"if self.at({(outer := name())}):", branch(f"self.at({name()})", f"self.eat({outer})"), f"self.eat({name()})"),
        ])

    return Change(f"{step()}\n{step()}", "", methods, options="--peek at --consume eat --accept accept")


def chain(name, depth, last, draw):
    """Returns methods of which the first runs `last`, by way of the others."""
    calls = [draw.choice(["{}", "{}", "return {}", "if what: {0}\nelse: {0}"]).format(f"self.{name}{at + 1}(what)") for at in range(depth - 1)]
    return {f"{name}{at}": block(f"def {name}{at}(self, what):", body) for at, body in enumerate([*calls, last])}


def far_errors(draw):
    """A helper's error is some calls away. So is its lexer's, which has nothing to do with a wrong token."""
    error = draw.choice(["raise SyntaxError(what)", "sys.exit(what)", "assert not what", "if self.setting: raise SyntaxError"])
    methods = {**chain("fail", draw.randint(1, 4), error, draw), **chain("scan", draw.randint(2, 4), "assert what", draw)}
    methods["check"] = "def check(self, kind):\n    if self.peek().kind != kind: self.fail0(kind)\n    return True"
    methods["strictly"] = "def strictly(self, what):\n    if self.setting: self.fail0(what)"
    wrong = draw.choice(["self.fail0(kind)", "return self.fail0('wrong')", "self.fail0(kind); return False", "self.strictly(kind)", "return False"])
    right = "self.pos += 1; self.scan0(1); return True"
    body = draw.choice([
        [f"if self.peek().kind == kind: {right}", wrong], [f"if self.peek().kind == kind: {right}", f"else: {wrong}"],
        ["self.scan0(1)", block("if self.peek().kind != kind:", wrong, "return False"), right],
        ["fits = self.peek().kind == kind", f"if fits: {right}", wrong],
        [f"if self.check(kind): {right}", "return False"], ["self.check(kind)", right],
        [block("try:", "self.check(kind)"), "except (SyntaxError, SystemExit, AssertionError): return False", right],
    ][:4 if "setting" in error else 7])
    methods["eat"] = block("def eat(self, kind):", *body)
    rule = "self.eat('SEGMENT')\nself.eat('ARROW')\nself.eat('CLASS')"
    return Change(rule, "import sys", methods, options="--consume eat", is_plain="setting" not in error and "strictly" not in wrong)


def strings(draw):
    """A helper is given a string, which its code may take whole or as its characters."""
    has_kinds = draw.random() < 0.5
    token = "self.peek().text" if has_kinds else "self.peek()"
    given, setup, fits = draw.choice([
        ("chars", "", "{} in chars"), ("chars", "", "{} in chars"), ("chars", "chars = set(chars)", "{} in chars"),
        ("chars", "", "any({} == each for each in chars)"), ("*chars", "", "any({} in each for each in chars)"),
        ("chars", "", "self.among(chars)"), ("chars", "", "self.one_of(*chars)"), ("chars", "", "self.one_of(chars)"),
        ("chars", "", "{} == chars"), ("*chars", "", "{} in chars"), ("chars", "chars = chars.split()", "{} in chars"),
        ("chars", "if isinstance(chars, str): chars = [chars]", "{} in chars"),
        ("chars", "", "({0} == chars if isinstance(chars, str) else {0} in chars)"),
    ])
    fits = fits.format(token)
    methods = {
        "among": f"def among(self, listed): return {token} in listed", "one_of": f"def one_of(self, *listed): return {token} in listed",
        "at": block(f"def at(self, {given}):", setup, f"if {fits}: return True", "return False"),
        "eat": block(f"def eat(self, {given}):", setup, f"if not {fits}: raise SyntaxError", "self.pos += 1"),
        "accept": block(f"def accept(self, {given}):", setup, f"if not {fits}: return False", "self.pos += 1", "return True"),
    }

    def chars():
        """No line has an x, so a string that's taken whole doesn't change how lines are split."""
        return draw.choice(["'p'", "'>'", "'pxa'", "'Vx>'", "SOUNDS"] + ["*'p>'"] * ("*" in given))

    rule = f"self.eat({chars()})\nif self.at({chars()}): self.advance()\nwhile self.accept({chars()}): pass"
    return Change(rule, "SOUNDS = 'axC'", methods, options="--peek at --consume eat --accept accept", has_kinds=has_kinds)


def shared_names(draw):
    """A rule goes by something called CLASS or name, and something else is too. The twin calls that OTHER."""
    before, method, after, rule = draw.choice([
        ("class Kind(str, enum.Enum): CLASS = 'CLASS'", "", "", "self.expect(Kind.CLASS)"),
        ("class Kind: CLASS = 'ARROW'", "", "", "self.expect(Kind.CLASS)"),
        ("class Kind: CLASS = 'ARROW'\nclass Sort(Kind): pass\nK = Sort", "", "", "self.expect(K.CLASS)"),
        ("", "CLASS = 'ARROW'", "", "self.expect(self.CLASS)"), ("", "", "CLASS = 'ARROW'", "self.expect(CLASS)"),
        ("CLASS = 'ARROW'", "MARKS = (CLASS, 'vowel')", "", "if self.peek().kind in self.MARKS: self.advance()"),
        ("", "CLASS = 'ARROW'\ndef mark(self, kind=CLASS): self.expect(kind)", "", "self.mark()"),
        ("", "", "", "name = self.peek().kind\nINSIDE\nif name == 'ARROW': self.advance()"),
        ("", "", "", "INSIDE\nfor name in ['ARROW'][:]: self.expect(name)"),
        ("", "def pair(self, name):\n    def rest(): self.expect(name)\n    rest()", "", "self.pair('ARROW')"),
        ("", "", "def mark(p): p.expect('ARROW')\ndef run(p, name):\n    def once(): name(p)\n    once()", "run(self, mark)"),
    ])
    word = "name" if "name" in method + after + rule else "CLASS"
    inside, outside = draw.choice([
        ("", "class Lexer: OTHER = 'SEGMENT'"), ("", "class Lexer: OTHER = 'a'\nclass Colors: OTHER = 'b'"),
        ("", "class Lexer:\n    def __init__(self): self.OTHER = 'a'"), ("", "class Pattern(enum.Enum): OTHER = 'a'"),
    ] + [("", "OTHER = 'SEGMENT'"), ("", "def OTHER(p): pass")] * ("CLASS = " not in after and not before.startswith("CLASS")) + [
        ("[OTHER for OTHER in ('a', 'b')]", ""), ("any(OTHER for OTHER in ('a', ''))", ""),
    ] * 2 + [("for OTHER in ('a', 'b'): pass", "")] * 4 * ("for name" in rule))
    rule = (rule if "INSIDE" in rule else f"INSIDE\n{rule}").replace("INSIDE", inside) + "\nself.expect('SEGMENT')"
    methods = {"expect": EXPECT, "other": method}
    twin = Change(rule, f"import enum\n{outside}\n{before}", methods, after, is_plain=False)
    return dataclasses.replace(twin, rule=rule.replace("OTHER", word), before=twin.before.replace("OTHER", word), twin=twin)


TABLES = """
import collections, contextlib, enum
SOUNDS = {'p': 1, 'V': 2}
SIZES = {'CLASS': 1, 'ARROW': 2}
COUNTS = collections.defaultdict(int)
class Mark(enum.Enum): TO = '>'; V = 'p'
"""


def lookups(draw):
    """A token is looked up, near to where it's read or far. The twin tests it instead, or does nothing if it needn't."""
    lookup, listed, field = draw.choice([
        ("SOUNDS[{}]", "SOUNDS", ".text"), ("SIZES[{}]", "SIZES", draw.choice([".kind", "[0]"])), ("{{'a': 1, 'C': 2}}[{}]", "{'a': 1, 'C': 2}", "[1]"),
        ("Mark({})", "('>', 'p')", ".text"), ("Mark[{}]", "('TO', 'V')", ".text"), ("'pa'.index({})", "'pa'", ".text"),
    ] + [("self.classes[{}]", "self.classes", ".text")] * 3)
    test, error = f"if {{0}}{field} not in LISTED: raise SyntaxError", "ValueError" if "(" in lookup else "KeyError"
    passes = f"{{}}{field} in LISTED".format
    read, far = "token = self.expect('CLASS') if self.peek().kind == 'CLASS' else self.expect('SEGMENT')", "self.expect('ARROW')"
    read = draw.choice([read, "assert self.peek().kind != 'EOF'\ntoken = self.advance()", "token = self.peek()\nassert token.kind != 'EOF'\nself.advance()"])
    rule, method = draw.choice([
        ([read, "TESTS token"], ""), ([read, far, "TESTS token"], ""), (["TESTS self.peek()", "self.advance()"], ""),
        ([read, "self.find(token)"], "TESTS given"), ([read, "self.find(token)"], f"{far}\nTESTS given"),
        (["self.last = self.find(None)", "TESTS self.last"], f"{read}\nreturn token"),
        ([read, "TESTS token", far, "NEEDLESS token"], ""), ([read, test.format("token"), draw.choice([far, ""]), "NEEDLESS token"], ""),
        ([block(f"while {passes('self.peek()')}:", "token = self.advance()", draw.choice([far, ""]), "NEEDLESS token")], ""),
        ([block(f"if {passes('self.peek()')}:", "self.find(None)")], "token = self.advance()\nNEEDLESS token"),
        ([read, block(f"if {passes('token')}:", far, "self.find(token)")], "NEEDLESS given"),
        ([block("if self.find(None):", "token = self.advance()", "NEEDLESS token")], f"return {passes('self.peek()')}"),
        ([read, test.format("token"), read, "TESTS token"], ""), ([read, block(f"if {passes('token')}:", far), "TESTS token"], "pass"),
        ([read, block("try:", "NEEDLESS token"), f"except {draw.choice([error, 'Exception'])}: {far}"], ""),
        ([read, block("try:", "self.find(token)"), f"except {error}: {far}"], "NEEDLESS given"),
        ([read, block("try:", "TESTS token"), f"except OSError: {far}"], ""),
        ([read, "try: pass", f"except {error}: {far}", block("else:", "TESTS token")], ""),
        ([read, block(f"with contextlib.suppress({error}):", "NEEDLESS token")], ""),
        ([read, f"COUNTS[token{field}], self.classes.get(token{field})", f"self.seen[token{field}] = 1"], ""),
    ])
    if lookup[0] == "M" and "NEEDLESS" in "".join([*rule, method]) and "LISTED" in "".join([*rule, method]):
        lookup, listed = "SOUNDS[{}]", "SOUNDS"  # No test of a list is the same as an enum's.

    def sample(tests, needless):
        def written(code):
            code = re.sub(r"TESTS (.*)", lambda found: tests(found[1]), code)
            return re.sub(r"NEEDLESS (.*)", lambda found: needless(found[1]), code).replace("LISTED", listed)

        methods = {"expect": EXPECT, "find": block("def find(self, given):", written(method)) * bool(method)}
        return Change(written("\n".join(rule)), TABLES, methods, options="--start change", is_plain=False)

    def looks_up(token):
        return "found = " + lookup.format(token + field)

    # Where only one of two ways has passed the test, a twin would test on both.
    twin = method != "pass" and sample(test.format, lambda token: "found = len('')")
    return dataclasses.replace(sample(looks_up, looks_up), twin=twin)


def decorators(draw):
    """A decorator that reads is written in one of many ways. Lines are still read as the parser's own first rule."""
    reads = draw.choice(["if p.peek().kind == 'vowel': p.advance()", "p.expect('vowel')", "p.peek()", "p.stars()"])
    wrapper = block("def wrapper(p):", reads, "return rule(p)")
    plain = block("def starred(rule):", draw.choice(["", "@functools.wraps(rule)"]), wrapper, "return wrapper")
    before, inside, use = draw.choice([
        (plain, "", "@starred"), ("", plain, "@starred"),
        (block("def starred(mark):", block("def wrap(rule):", wrapper, "return wrapper"), "return wrap"), "", "@starred('*')"),
        ("def starred(rule): return lambda p: (p.advance(), rule(p))", "", "@starred"),
        (plain.replace("starred", "marked") + "\ndef starred(rule): return marked(rule)", "", "@starred"),
        (wrapper.replace("(p):", "(p, rule):") + "\ndef starred(rule): return functools.partialmethod(wrapper, rule)", "", "@starred"),
        (block("class Starred:", "def __init__(self, rule): self.rule = rule", "def __get__(self, p, _): return functools.partial(self, p)",
               block("def __call__(self, p):", reads, "return self.rule(p)")), "", "@Starred"),
    ])
    item = draw.choice([f"{use}\ndef item(self): self.expect('SEGMENT')", f"{use}\ndef item(self): pass"] + [
        "def item(self): self.expect('SEGMENT')\nitem = starred(item)",
    ] * (use == "@starred"))
    methods = {"expect": EXPECT, "inside": inside, "stars": "def stars(self): self.expect('vowel')" * ("stars" in before + inside), "item": item}
    return Change("self.item()\nself.expect('ARROW')", f"import functools\n{before}", methods, is_plain=False)


FAMILIES = [returned_texts, kinds_or_texts, far_errors, strings, shared_names, lookups, decorators]

if __name__ == "__main__":
    check_families(FAMILIES, check, ["fit", "ref", "typed examples"])
