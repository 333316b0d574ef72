#!/usr/bin/env python3
"""Writes random parsers that keep their next token in a variable, and start their input in many ways.

Each is run on every short input, to see that $PROGRAM's grammar reads just as many tokens as it does.
To try others: random_starts.py FIRST_SEED COUNT
"""
import itertools
import random
import re
import sys

from random_parsers import Writer as PlainWriter
from reports import Grammar, check_seeds, examples_in, report_on

FILLS = [
    ["self.tok = next(self.stream, None)"],
    ["self.last, self.tok = self.tok, next(self.stream, None)"],
    ["found = next(self.stream, self.mode)", "self.tok = found"],
    ["self.tok = self.stream.take(self.mode)"],
    ["self.tok = self.scan()"],
    ["try: self.tok = next(self.stream)", "except StopIteration: self.tok = None"],
]
CLEARS = ["self.tok = None", "self.last = self.tok = None", "self.last, self.tok = None, None", "self.clear()"]
OPENS = ["self.stream = iter(self.source)", "self.open()"]
IDLE = ["self.mode = None", "self.last = self.tok", "print('here')", "if self.flag1: print('here')"]
BY_HAND = "self.tok = next(self.stream, None)"
HELPERS = {
    "scan(self)": ["return next(self.stream, None)"],
    "clear(self)": ["self.tok = None"],
    "open(self)": ["self.stream = iter(self.source)"],
    "expect(self, kind)": ["if self.tok != kind: raise SyntaxError", "self.advance()"],
    "drop(self)": ["self.tok = None", "self.advance()"],
}


def indented(lines):
    return ["    " + line for line in lines]


class Writer:
    """Writes a parser that's run by `main`. Each flag is a condition that isn't about tokens."""

    def __init__(self, seed):
        self.random = random.Random(seed)
        methods = {
            "advance(self)": self.random.choice(FILLS),
            **HELPERS,
            "parse(self)": self.start() + self.block(["self.item()", "self.drop()"]),
            "item(self)": self.block(["self.drop()"]),
        }
        if self.random.random() < 0.7:
            self.lines = ["class Parser:"]
            for head, body in methods.items():
                self.lines += indented([f"def {head}:", *indented(body)])
            self.lines += ["def main():", "    Parser().parse()"]
        else:
            self.lines = ["def main():", "    parse()"]
            for head, body in methods.items():
                lines = [f"def {head}:", *indented(["global tok, last, stream, mode", *body])]
                self.lines += [re.sub(r"self(\.|, )?", "", line) for line in lines]

    def some(self, choices):
        return self.random.sample(choices, self.random.randint(0, 2))

    def start(self):
        clear, fresh = self.random.choice(CLEARS), self.random.choice(OPENS)
        setup = self.random.choice([[clear], [fresh], [clear, fresh]]) + self.some(IDLE)
        self.random.shuffle(setup)
        return self.random.choice([
            [*setup, "self.advance()"],
            [*setup, "self.advance()"],
            [*setup, BY_HAND],
            [BY_HAND, "self.stream = iter(self.source)"],
            [*setup, f"if self.flag2: {BY_HAND}", *self.some(IDLE), "self.advance()"],
            ["if self.flag2:", *indented([*setup, "self.advance()"]), "else:", *indented([fresh, BY_HAND])],
            [*setup, "while True:", "    self.advance()", "    if self.tok != 'a': break"],
        ])

    def block(self, calls):
        def step():
            return self.random.choice(["self.advance()", f"self.expect({self.random.choice('abc')!r})", *calls])

        lines = []
        for _ in range(self.random.randint(1, 3)):
            test = f"if self.tok == {self.random.choice('abc')!r}:"
            lines += self.random.choice([
                [step()], [step()], [self.random.choice(IDLE), step()], [test, *indented([step()])],
                [test, *indented([self.random.choice(CLEARS), "self.advance()"])],
            ])
        return lines


class Source:
    """Hands out tokens, and then None for ever."""

    def __init__(self, tokens):
        self.tokens, self.taken = tokens, 0

    def __iter__(self):
        return self

    def take(self, _mode=None):
        self.taken += 1
        return self.tokens[self.taken - 1] if self.taken <= len(self.tokens) else None

    __next__ = take


def read(names, tokens, flags):
    """Returns how many tokens the parser reads, or None if it fails. The one that it holds is still unread."""
    source = Source([PlainWriter.token(each) for each in tokens])
    state = dict(source=source, stream=source, tok=None, last=None, mode=None, flag1=flags[0], flag2=flags[1])
    names.update(state)
    if "Parser" in names:
        names["Parser"].__init__ = lambda parser: vars(parser).update(state)
    try:
        names["main"]()
    except SyntaxError:
        return None
    return min(source.taken - 1, len(tokens))


def check(seed, counts):
    lines = Writer(seed).lines
    report = report_on(lines, "--peek", "tok", "--consume", "advance", "--start", "main")
    grammar, names = Grammar(report["Grammar"], False), {"print": lambda _: None}
    exec("\n".join(lines), names)
    settings = list(itertools.product([False, True], repeat=2))

    for tokens in PlainWriter.INPUTS:
        sizes = {read(names, tokens, flags) for flags in settings} - {None}
        for size in sizes:
            counts["accepted inputs"] += 1
            assert grammar.derives("main", tokens, size), f"the grammar leaves out {tokens[:size]} in {tokens}"

    for line, rule, tokens, size in examples_in(report):
        if rule == "main" and "(see note" not in line:
            counts["examples"] += 1
            assert read(names, tokens, settings[0]) == size, f"refused: {line}"


check_seeds(check, ["accepted inputs", "examples"], *map(int, sys.argv[1:]))
