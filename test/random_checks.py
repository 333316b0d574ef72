#!/usr/bin/env python3
"""Has $PROGRAM check every short line against random parsers, and holds its verdicts against what Python does.

To try others: random_checks.py FIRST_SEED COUNT
"""
import functools
import itertools
import random
import re
import sys

from random_notes import NoteWriter
from random_parsers import Runner, Writer
from random_styles import StyledWriter
from reports import Grammar, check_seeds, report_on, verdicts_on

TABLE = ["NAME if name", "OP +", "NUM 1", "EOF"]
TEXTS = {
    ('"a"',): "a", ('"b"',): "b", ('"c"',): "c", (): "z",
    ("NAME", '"if"'): "if", ("NAME",): "name", ("OP", '"+"'): "+", ("NUM",): "1",
}


def spelled(tokens):
    return " ".join(TEXTS[token] for token in tokens)


def judged(writer, inputs, answers):
    """Returns the report, and what it says of each input. There's a blank line between each two."""
    lines = "\n \n".join(map(spelled, inputs)).split("\n")
    options = [f"--answer={number}={'yes' if answer else 'no'}" for number, answer in answers.items()]
    report, said = verdicts_on(writer.lines, "r0", lines, TABLE, *writer.OPTIONS, "--start", "r0", *options)
    return report, {tokens: said[spelled(tokens)] for tokens in inputs}


class StrictGrammar(Grammar):
    """The printed `<any>` doesn't say whether the end will do. It always does in a Grammar, and never here."""

    def word(self, word):
        return (lambda at: self.read(set(), at)) if word == "<any>" else super().word(word)


class Trial:
    """Runs a parser with each of the settings that the answers allow."""

    def __init__(self, writer, settings):
        self.runner, self.settings, self.beginnings = Runner(writer), settings, None
        self.sequels = [tokens for tokens in writer.INPUTS if len(tokens) <= 3]

    @functools.cache
    def outcomes(self, tokens):
        """Returns whether each run takes all the tokens, or None for one that never ends."""
        taken = [(flags, self.runner.read("r0", tokens, flags) == len(tokens)) for flags in self.settings]
        return {None if (tokens, flags) in self.runner.endless else takes_all for flags, takes_all in taken}

    def furthest(self, tokens):
        self.runner.read("r0", tokens, self.settings[0])
        return self.runner.parser.pos

    @functools.cache
    def may_get_past(self, start):
        return any(self.furthest(start + rest) >= len(start) for rest in self.sequels)

    def may_begin(self, start):
        """Whether a short input that's accepted begins with these tokens."""
        if self.beginnings is None:
            accepted = [tokens for tokens in self.runner.writer.INPUTS if True in self.outcomes(tokens)]
            self.beginnings = {tokens[:size] for tokens in accepted for size in range(len(tokens) + 1)}
        return start in self.beginnings


def check_refusal(tokens, words, said, trial, is_exact, counts):
    refusal = re.match(r"refused at column (\d+): found (\S+), expected ([^;]*)", words)
    column, found, terms = refusal.groups()
    at = len(spelled(tokens)[:int(column) - 1].split())
    if at == len(tokens) - 1:
        for rest in trial.sequels:
            longer = said.get(tokens + rest, words)
            assert longer.split(";")[0] == refusal[0], f"with {rest} after the token that's found, it's {longer}"
    else:
        assert said[tokens[:at + 1]].split(";")[0] == refusal[0], "the tokens after the one that's found matter"
    assert found == (f'"{TEXTS[tokens[at]]}"' if at < len(tokens) else "<end>"), "that isn't the token in that column"
    may_end = True in trial.outcomes(tokens[:at])
    assert terms.endswith("<end>") >= may_end and (terms.endswith("<end>") == may_end or not is_exact), "<end> is wrong"
    assert not is_exact or trial.may_get_past(tokens[:at]), "the parser doesn't get that far"
    assert at == len(tokens) or not trial.may_begin(tokens[:at + 1]), "the parser can get further"
    expected = Grammar([f"expected = {terms}"], False)
    for (other,) in (each for each in trial.runner.writer.INPUTS if len(each) == 1):
        start = tokens[:at] + (other,)
        if not expected.derives("expected", (other,), 1):
            assert True not in trial.outcomes(start + tokens[at + 1:]), f"{other} would mend it, but isn't expected"
            assert not trial.may_begin(start), f"{other} would do, but isn't expected"
        elif is_exact:
            counts["expected tokens"] += 1
            assert trial.may_get_past(start), f"{other} gets no further"


def check_verdicts(writer, report, said, answers, flags, counts):
    ways = [[answers[flags[flag]]] if flags.get(flag) in answers else [False, True] for flag in range(writer.flags or 0)]
    trial = Trial(writer, list(itertools.product(*ways)))
    is_exact = all(int(note.split(".")[0]) in answers for note in report.get("Notes", []))
    unbarred = [line.replace("<shadowed>", "<empty>") for line in report["Grammar"]]
    printed, opened, surely_opened = Grammar(report["Grammar"], False), Grammar(unbarred, False), StrictGrammar(unbarred, False)
    for tokens, words in said.items():
        try:
            outcomes = trial.outcomes(tokens)
            counts[words[:3]] += 1
            if words.startswith("fits"):
                # A loop that an open note may end is taken to end.
                assert outcomes <= ({True} if is_exact else {True, None}), "the parser refuses it"
            elif words.startswith("refused"):
                assert True not in outcomes, "the parser accepts it"
                if len(tokens) <= 3:
                    check_refusal(tokens, words, said, trial, is_exact, counts)
            else:
                numbers = set(map(int, re.match(r"depends on notes? (\d[\d, ]*)", words)[1].split(",")))
                assert not is_exact and not numbers & set(answers), "it depends on a note that isn't open"
            if "may be meant" in words:
                counts["shadows"] += 1
                assert opened.derives("r0", tokens, len(tokens), answers), "it can't be derived"
            elif unbarred != report["Grammar"] and surely_opened.derives("r0", tokens, len(tokens), answers):
                assert printed.derives("r0", tokens, len(tokens), answers), "it takes a shadowed alternative to derive it"
        except AssertionError as error:
            raise AssertionError(f"`{spelled(tokens)}` {words}, with {answers}: {error}") from None


def check(seed, counts):
    writer, draw = [Writer, StyledWriter, NoteWriter][seed % 3](seed // 3), random.Random(seed)
    plain = report_on(writer.lines, *writer.OPTIONS, "--start", "r0")
    if not plain:
        return
    inputs = [tokens for tokens in writer.INPUTS if tokens]
    report, said = judged(writer, inputs, {})
    assert {title: lines for title, lines in report.items() if not title.startswith("Lines")} == plain, "another section changed"
    others = draw.sample(inputs, len(inputs) // 2)
    assert judged(writer, others, {})[1].items() <= said.items(), "a verdict depends on the other lines"

    notes = re.findall(r"(\d+)\. .*`self.flag(\d)` is true", "\n".join(report.get("Notes", [])))
    asked = re.findall(r"<(?:if|unless) (\d+)>", " ".join(report["Grammar"]))
    flags = {int(flag) - 1: int(number) for number, flag in notes if number in asked}
    check_verdicts(writer, report, said, {}, flags, counts)
    if answers := {number: draw.random() < 0.5 for number in flags.values()}:
        counts["answers"] += 1
        check_verdicts(writer, *judged(writer, inputs, answers), answers, flags, counts)


if __name__ == "__main__":
    check_seeds(check, ["fit", "dep", "ref", "expected tokens", "shadows", "answers"], *map(int, sys.argv[1:]))
