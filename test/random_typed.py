#!/usr/bin/env python3
"""Has $PROGRAM type the examples of random parsers, with texts that run together, and runs them in Python.

To try others: random_typed.py FIRST_SEED COUNT
"""
import random
import re
import sys

from random_parsers import MOST_TICKS, Runner
from random_styles import KINDS, StyledWriter
from reports import Grammar, check_seeds, examples_in, file_of, report_on

# The parsers test for the texts `if` and `+`.
TEXTS = {"NAME": ["if", "i", "f", "ii", "x"], "OP": ["+", "++", "-"], "NUM": ["1", "11", "+1"]}


def split(line, table, grammar_lines):
    kinds = {text: kind for kind, texts in table.items() for text in texts}
    known = sorted([*kinds, *re.findall(r'"(.*?)"', " ".join(grammar_lines))], key=len, reverse=True)
    pieces = re.findall("|".join([*map(re.escape, known), "."]), line)
    return tuple((kinds[text], f'"{text}"') if text in kinds else (f'"{text}"',) for text in pieces)


def first_text(token, table):
    quoted = [name.strip('"') for name in token if name[0] == '"']
    return (quoted or table[token[0]] or [""])[0] if token else ""


def check(seed, counts):
    writer, draw = StyledWriter(seed), random.Random(seed)
    options = [*writer.OPTIONS, "--start", "r0"]
    plain = report_on(writer.lines, *options)
    if not plain:
        return
    table = {kind: draw.sample(TEXTS[kind], draw.randint(1, 3)) for kind in KINDS}
    path = file_of("table.txt", [f"{kind} {' '.join(texts)}" for kind, texts in table.items()] + ["EOF"])
    report = report_on(writer.lines, *options, "--typed", "--spell", path)
    assert {**report, "Examples": len(report["Examples"])} == {**plain, "Examples": len(plain["Examples"])}, "the rest changed"

    shown = [typed for typed in report["Examples"] if "no short input" not in typed]
    grammar, runner = Grammar(plain["Grammar"], False), Runner(writer)
    for typed, (listed, rule, tokens, size) in zip(shown, examples_in(plain), strict=True):
        def is_derived(line):
            own = split(line, table, plain["Grammar"])
            is_alike = len(own) == size and all(set(wanted) <= set(token) for wanted, token in zip(tokens, own))
            return is_alike and grammar.derives(rule, own + tokens[size:], size)

        def is_accepted(line):
            return runner.read(rule, split(line, table, plain["Grammar"]) + tokens[size:], (False,) * writer.MOST_FLAGS) == size

        firsts = [first_text(token, table) for token in tokens[:size]]
        if firsts and all(firsts) and "Notes" not in plain:
            stay_apart = [token[-1].strip('"') for token in split("".join(firsts), table, plain["Grammar"])] == firsts
            if stay_apart and is_derived("".join(firsts)) and is_accepted("".join(firsts)):
                counts["first texts"] += 1
                assert f"`{''.join(firsts)}`" in typed, f"{typed} doesn't have the first texts in {table}"
        if typed == listed:
            counts["listed"] += 1
            continue

        name, line, remarks = re.fullmatch(r"(.*?)`(.+)`(.*)", typed).groups()
        counts["later texts"] += line != "".join(firsts)
        assert listed.startswith(name) and remarks == re.search(r"(  \(.*)?$", listed)[0], f"{listed} became {typed}"
        assert is_derived(line), f"{typed} isn't split into {listed}, or can't be derived, with {table}"
        if "(see note" not in typed:
            # A loop that reads nothing is taken to end, and here its condition may never change.
            may_hang = any("(this " in note for note in plain.get("Notes", []))
            assert is_accepted(line) or may_hang and runner.ticks > MOST_TICKS, f"refused: {typed}, with {table}"


if __name__ == "__main__":
    check_seeds(check, ["first texts", "later texts", "listed"], *map(int, sys.argv[1:]))
