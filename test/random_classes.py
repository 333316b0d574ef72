#!/usr/bin/env python3
"""Writes random families of classes, and a rule that makes an object of one.

Python is asked which settings make the rule refuse its input. $PROGRAM's grammar has to depend on just those,
wherever they're tested. To try others: random_classes.py FIRST_SEED COUNT
"""
import random
import re
import sys

from reports import check_seeds, report_on

MAKERS = [
    ["def rule(): advance('a'), {0}(advance('b'))"],
    ["def rule(): advance('a'), build(advance('b'))", "def build(token): return {0}(value=token)"],
    ["def rule(): advance('a'), item()", "def item(): return [{0}(advance('b'))]"],
]


class Writer:
    """Each of its conditions is a setting of its own, and `setting(7)` is on line 7."""

    def __init__(self, generator):
        self.random = generator
        self.lines = ["from dataclasses import dataclass", "def check(value):"]
        self.condition("    ", "raise SyntaxError")
        self.classes = []
        for number in range(self.random.randint(1, 5)):
            self.write_class(f"Node{number}")
        self.lines += [line.format(self.random.choice(self.classes[-2:])) for line in self.random.choice(MAKERS)]
        self.lines.append("def look(): return peek()")

    def condition(self, indent, action):
        self.lines.append(f"{indent}if setting({len(self.lines) + 1}): {action}")

    def write_class(self, name):
        bases = self.random.sample(self.classes, min(len(self.classes), self.random.choice([0, 1, 1, 1, 2])))
        self.lines += self.random.choice([[], [], [], ["@dataclass"], ["@dataclass"], ["@dataclass(init=False)"]])
        self.lines += [f"class {name}({', '.join(bases)}):", "    value: str"]
        for method, chance in [("__init__", 0.5), ("__post_init__", 0.4), ("verify", 0.5)]:
            if self.random.random() < chance:
                self.write_method(method, "value" if method == "__init__" else "", bases)
        if self.random.random() < 0.1:
            self.lines.append("    def __new__(cls, value):")
            self.condition("        ", "raise SyntaxError")
            self.lines.append("        return object.__new__(cls)")
        self.classes.append(name)

    def write_method(self, method, parameter, bases):
        calls = ["check(1)"] + [f"{other}(1)" for other in self.classes[:1]] + ["self.verify()"] * 3 * (method != "verify")
        for base in bases:
            calls += [f"super().{method}({parameter})"] * 2 + [f"{base}.{method}(self, {parameter})"]
        self.lines.append(f"    def {method}(self, {parameter}):")
        for _ in range(self.random.randint(1, 2)):
            if self.random.random() < 0.5:
                self.condition("        ", self.random.choice(["raise SyntaxError", "self.seen = True"]))
            else:
                self.lines.append("        " + self.random.choice(calls))


def run(lines, chosen):
    """Runs the rule with one setting on. Returns whether it accepts its input, and the settings that it asks about."""
    asked = set()
    names = {"advance": lambda token: token, "setting": lambda line: asked.add(line) or line == chosen}
    exec("\n".join(lines), names)
    try:
        names["rule"]()
    except SyntaxError:
        return False, asked
    return True, asked


def check(seed, counts):
    generator, asked = random.Random(seed), None
    while asked is None:
        lines = Writer(generator).lines
        try:
            _, asked = run(lines, None)
        except (AttributeError, TypeError):
            pass  # Python can't run it: a method isn't there, or the bases can't be put in order.
    refusing = {line for line in asked if not run(lines, line)[0]}
    notes = report_on(lines, "--peek", "peek", "--consume", "advance").get("Notes", [])
    found = [re.match(r"\d+\. line (\d+): whether `setting\(\1\)` is true( \(this makes no)?", note) for note in notes]
    assert all(found), f"a note isn't about a setting: {notes}"
    marked = {int(note[1]) for note in found if not note[2]}
    assert marked == refusing, f"lines {sorted(refusing)} can refuse, but the grammar has {sorted(marked)}"
    assert refusing or not notes, f"nothing can refuse, but there's {notes}"
    counts["checks" if refusing else "harmless constructors"] += 1


check_seeds(check, ["checks", "harmless constructors"], *map(int, sys.argv[1:]))
