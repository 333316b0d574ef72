#!/usr/bin/env python3
"""Makes the checks of random_parsers.py on parsers that are written as real ones are.

Their tokens have a kind and a text, a kind may be an enum's member, and rules may go back and try again.
To try others: random_styles.py FIRST_SEED COUNT
"""
import collections
import random
import sys

from random_parsers import ARM, COUNTED, Writer, check
from reports import check_seeds, short_inputs

KINDS = ["NAME", "OP", "NUM"]
TEXTS = ["if", "+"]

Style = collections.namedtuple("Style", "definitions make kind text spelling")
NAMES = "NAME OP NUM EOF OTHER"
STYLES = [
    Style("from collections import namedtuple\nToken = namedtuple('Token', 'kind text')",
          "Token(kind, text)", "{}.kind", "{}.text", "'{}'"),
    Style("from dataclasses import dataclass\nfrom enum import Enum, auto\nclass Kind(Enum):\n"
          + "".join(f"    {name} = auto()\n" for name in NAMES.split())
          + "@dataclass\nclass Token:\n    type: Kind\n    value: str",
          "Token(Kind[kind], text)", "{}.type", "{}.value", "Kind.{}"),
    Style(f"{NAMES.replace(' ', ', ')} = range(5)", "(globals()[kind], text)", "{}[0]", "{}[1]", "{}"),
]

HELPERS = '''
from contextlib import suppress
{style.definitions}
class Parser:
    def peek(self, n=0):
        tick()
        kind, text = self.tokens[self.pos + n] if self.pos + n < len(self.tokens) else ("EOF", "")
        return {style.make}
    @property
    def current(self):
        return self.peek()
    def advance(self):
        token = self.peek()
        self.pos += 1
        self.pos = min(self.pos, len(self.tokens))
        return token
    def accept(self, *kinds):
        if {kind} in kinds: return self.advance()
    def keyword(self, text):
        if {text} != text: return False
        self.advance()
        return True
    def expect(self, kind, text=None):
        if {kind} != kind or text is not None and {text} != text: raise SyntaxError
        return self.advance()
    def mark(self):
        return self.pos
    def reset(self, place):
        self.pos = place
'''


class StyledWriter(Writer):
    INPUTS = short_inputs([("NAME", '"if"'), ("NAME",), ("OP", '"+"'), ("NUM",)])

    def __init__(self, seed):
        self.style = STYLES[seed // 3 % len(STYLES)]
        self.goes_back = random.Random(seed).random() < 0.5
        super().__init__(seed)

    def helpers(self):
        return HELPERS.format(style=self.style, kind=self.style.kind.format("self.peek()"), text=self.style.text.format("self.peek()"))

    @staticmethod
    def token(names):
        kind = next((name for name in names if name[0] != '"'), "OTHER")
        return kind, next((name.strip('"') for name in names if name[0] == '"'), "z")

    def kind(self):
        return self.style.spelling.format(self.random.choice(KINDS))

    def kinds(self):
        return "({}, {})".format(*map(self.style.spelling.format, self.random.sample(KINDS, 2)))

    def text(self):
        return repr(self.random.choice(TEXTS))

    def next_token(self):
        return self.random.choice(["self.peek()", "self.current"])

    def declining_test(self):
        return f"{self.style.kind.format('token')} not in {self.kinds()}"

    def test(self):
        kind, text = self.style.kind.format, self.style.text.format
        is_same = "is" if "Kind" in self.style.spelling and self.random.random() < 0.5 else "=="
        return self.random.choice(
            [f"{kind(self.next_token())} {is_same} {self.kind()}"] * 3 + [f"self.accept({self.kind()})"] * 3 + [
                f"{kind(self.next_token())} != {self.kind()}", f"{kind(self.next_token())} in {self.kinds()}",
                f"{text(self.next_token())} == {self.text()}", f"self.keyword({self.text()})", f"self.accept(*{self.kinds()})",
                f"{kind('self.peek(1)')} == {self.kind()}", f"{kind(self.next_token())} == {self.style.spelling.format('EOF')}",
                f"{kind('token')} == {self.kind()}", f"{text('token')} == {self.text()}", self.call(),
            ])

    def statement(self, depth, is_in_loop):
        roll = self.random.random()
        if depth < 4 and roll < 0.25 and self.goes_back:
            self.backtrack(depth, is_in_loop)
        elif depth < 4 and roll > 0.92:
            self.match(depth, is_in_loop)
        else:
            self.add(depth, self.random.choice([
                "self.advance()", "token = self.advance()", "token = self.current", f"self.accept({self.kind()})",
                f"self.expect({self.kind()})", f"self.expect({self.kind()})", f"self.expect({self.kind()}, {self.text()})", self.call(),
            ]))

    def add(self, depth, *lines):
        self.lines += ["    " * depth + line for line in lines]

    def match(self, depth, is_in_loop):
        """A `case` can't name a constant that has no dot, so those parsers match on the text."""
        field, value = (self.style.text, self.text) if self.style.spelling == "{}" else (self.style.kind, self.kind)
        self.add(depth, f"match {field.format(self.next_token())}:")
        for pattern in [value(), f"{value()} | {value()}", "_"][:self.random.randint(2, 3)]:
            self.add(depth + 1, f"case {pattern}:", "    " + ARM)
            self.block(depth + 2, is_in_loop)

    def backtrack(self, depth, is_in_loop):
        place = f"place{len(self.lines)}"
        save, restore = self.random.choice([(f"{place} = self.pos", f"self.pos = {place}")] * 3 + [(f"{place} = self.mark()", f"self.reset({place})")])
        self.add(depth, save)
        roll = self.random.random()
        if roll < 0.2:
            return self.add(depth, f"if {self.condition()} and {self.condition()}: return True", restore)
        if roll < 0.3:
            self.add(depth, "with suppress(SyntaxError):", "    " + ARM)
            return self.block(depth + 1, is_in_loop)
        self.add(depth, "try:", "    " + ARM)
        self.block(depth + 1, is_in_loop)
        self.add(depth, "except SyntaxError:", "    " + (restore if self.random.random() < 0.9 else "pass"), "    " + ARM)
        self.block(depth + 1, is_in_loop)


if __name__ == "__main__":
    check_seeds(lambda seed, counts: check(StyledWriter(seed), counts), COUNTED, *map(int, sys.argv[1:]))
