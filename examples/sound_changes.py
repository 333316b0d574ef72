"""Reads sound changes such as:  *p > f / #_V   and   V = {a, e, i, o, u}"""
import re
from collections import namedtuple

Token = namedtuple("Token", "kind text")
Change = namedtuple("Change", "target result environments")
Definition = namedtuple("Definition", "name members")

PATTERN = re.compile(r"(?P<NEWLINE>\n)|(?P<CLASS>[A-Z])|(?P<SEGMENT>[^\W\d_])|(?P<MARK>\S)")
BOUNDARIES = ("#", "+")
ELEMENT_STARTS = ("SEGMENT", "CLASS", "*", "(", "{") + BOUNDARIES


def tokenize(text):
    for found in PATTERN.finditer(text):
        yield Token(found.group() if found.lastgroup == "MARK" else found.lastgroup, found.group())
    yield Token("EOF", "")


class Parser:
    def __init__(self, text, allow_deletion=True):
        self.tokens = list(tokenize(text))
        self.pos = 0
        self.allow_deletion = allow_deletion

    def peek(self, ahead=0):
        return self.tokens[min(self.pos + ahead, len(self.tokens) - 1)]

    def advance(self):
        self.pos += 1
        return self.tokens[self.pos - 1]

    def accept(self, kind):
        if self.peek().kind == kind:
            return self.advance()

    def expect(self, kind):
        if self.peek().kind != kind:
            raise SyntaxError(f"expected {kind}")
        return self.advance()

    def parse_file(self):
        lines = []
        while self.peek().kind != "EOF":
            if self.peek().kind == "CLASS" and self.peek(1).kind == "=":
                lines.append(self.parse_definition())
            else:
                lines.append(self.parse_change())
            self.expect("NEWLINE")
        return lines

    def parse_definition(self):
        name = self.expect("CLASS").text
        self.expect("=")
        return Definition(name, self.parse_set())

    def parse_change(self):
        target = self.parse_sequence()
        self.expect(">")
        if self.allow_deletion and self.accept("∅"):
            result = []
        else:
            result = self.parse_sequence()
        environments = []
        if self.accept("/"):
            while True:
                environments.append(self.parse_environment())
                if not self.accept(","):
                    break
        return Change(target, result, environments)

    def parse_environment(self):
        before = self.parse_sequence() if self.peek().kind != "_" else []
        self.expect("_")
        after = self.parse_sequence() if self.peek().kind in ELEMENT_STARTS else []
        return before, after

    def parse_sequence(self):
        elements = [self.parse_element()]
        while self.peek().kind in ELEMENT_STARTS:
            elements.append(self.parse_element())
        return elements

    def parse_element(self):
        kind = self.peek().kind
        if kind in ("SEGMENT", "CLASS"):
            return self.advance().text
        elif kind in BOUNDARIES:
            return self.advance().text
        elif self.accept("*"):
            return "*" + self.expect("SEGMENT").text
        elif self.accept("("):
            optional = self.parse_sequence()
            self.expect(")")
            return optional
        elif kind == "{":
            return self.parse_set()
        elif self.accept("+"):  # Meant for features, as in +v for voiced.
            return "+" + self.expect("SEGMENT").text
        raise SyntaxError(f"unexpected {kind}")

    def parse_set(self):
        self.expect("{")
        members = [self.expect("SEGMENT").text]
        while self.accept(","):
            members.append(self.expect("SEGMENT").text)
        self.expect("}")
        return members
