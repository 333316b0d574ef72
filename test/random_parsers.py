#!/usr/bin/env python3
"""Writes random parsers, runs each on every short input, and holds $PROGRAM's report against what happened.

To try others: random_parsers.py FIRST_SEED COUNT
"""
import collections
import itertools
import random
import re
import sys

from reports import Grammar, check_seeds, examples_in, report_on, short_inputs, tokens_in

LETTERS = "abc"
MOST_TICKS = 150
ARM = "pass  # arm"

HELPERS = '''
class Parser:
    def peek(self, n=0):
        tick()
        return self.tokens[self.pos + n] if self.pos + n < len(self.tokens) else None
    def advance(self):
        if self.pos == len(self.tokens): return None
        self.pos += 1
        return self.tokens[self.pos - 1]
    def accept(self, *kinds):
        for kind in kinds:
            if self.peek() == kind: return self.advance()
    def expect(self, kind):
        if self.peek() != kind: raise SyntaxError
        return self.advance()
'''


class Writer:
    """Writes a parser whose rules are r0, r1 and r2. Each flag is a condition that isn't about tokens."""

    INPUTS = short_inputs([(f'"{letter}"',) for letter in LETTERS] + [()])
    OPTIONS = ["--peek", "peek", "--consume", "advance"]
    MOST_FLAGS = 3

    def __init__(self, seed):
        self.random = random.Random(seed)
        self.flags = 0 if seed % 3 == 0 else None
        self.lines = self.helpers().splitlines()
        for self.rule in range(3):
            self.lines.append(f"    def r{self.rule}(self):")
            self.lines.append("        token = self.peek()")
            if self.random.random() < 0.3:
                self.lines.append(f"        if {self.declining_test()}: return None")
            self.block(2, False)
            if self.random.random() < 0.6:
                self.lines.append("        return True")

    def helpers(self):
        return HELPERS

    @staticmethod
    def token(names):
        """Returns a token as the parser sees it."""
        return names[0].strip('"') if names else "z"

    def declining_test(self):
        return f"token not in {self.letters()}"

    def letter(self):
        return repr(self.random.choice(LETTERS))

    def letters(self):
        return repr(tuple(self.random.sample(LETTERS, 2)))

    def call(self):
        is_forward = self.rule < 2 and self.random.random() < 0.8
        return f"self.r{self.random.randint(self.rule + 1, 2) if is_forward else self.random.randint(0, 2)}()"

    def new_flag(self):
        self.flags += 1
        return f"self.flag{self.flags}"

    def condition(self, depth=0):
        if self.flags is not None and self.flags < self.MOST_FLAGS and self.random.random() < 0.2:
            return self.new_flag()
        if depth < 2 and self.random.random() < 0.25:
            parts = self.condition(depth + 1), self.condition(depth + 1)
            return self.random.choice(["({} and {})", "({} or {})", "not ({} and {})"]).format(*parts)
        return self.test()

    def test(self):
        return self.random.choice(
            [f"self.peek() == {self.letter()}"] * 4 + [f"self.accept({self.letter()})"] * 3 + [
                f"self.peek() != {self.letter()}", f"self.peek() in {self.letters()}", f"self.accept(*{self.letters()})",
                f"self.peek(1) == {self.letter()}", "self.peek() is None", f"token == {self.letter()}", self.call(),
            ])

    def statement(self, depth, is_in_loop):
        self.lines.append("    " * depth + self.random.choice([
            "self.advance()", "token = self.advance()", "token = self.peek()", f"self.accept({self.letter()})",
            f"self.expect({self.letter()})", f"self.expect({self.letter()})", self.call(),
        ]))

    def block(self, depth, is_in_loop):
        def add(text):
            self.lines.append("    " * depth + text)

        def arm(head, is_loop):
            add(head)
            add("    " + ARM)
            self.block(depth + 1, is_loop)

        for _ in range(self.random.randint(1, 3 if depth == 2 else 2)):
            roll = self.random.random()
            if depth < 5 and roll < 0.3:
                arm(f"if {self.condition()}:", is_in_loop)
                for _ in range(self.random.choice([0, 0, 1, 2])):
                    arm(f"elif {self.condition()}:", is_in_loop)
                if self.random.random() < 0.4:
                    arm("else:", is_in_loop)
            elif depth < 4 and roll < 0.42:
                arm(f"while {self.condition()}:" if roll < 0.38 else "while True:", True)
            elif depth > 2 and roll > 0.75:
                exits = ["return True", "return None", "raise SyntaxError"] + ["break", "break", "continue"] * is_in_loop
                return add(self.random.choice(exits))
            else:
                self.statement(depth, is_in_loop)


class Endless(Exception):
    pass


class Runner:
    """Runs a parser, and records which of its arms are ever entered, and which tokens come to each test."""

    def __init__(self, writer):
        self.writer, self.entered, self.flags_read = writer, set(), set()
        marked = [line.replace(ARM, f"tick(), entered.add({number})") for number, line in enumerate(writer.lines)]
        marked = [re.sub(r"^( *(if|elif|while)) ", rf"\1 arrive(self, {number}) or ", line) for number, line in enumerate(marked, 1)]
        self.arrived, self.endless = collections.defaultdict(set), set()
        names = {"tick": self.tick, "entered": self.entered, "arrive": self.arrive}
        exec("\n".join(marked), names)
        self.make = names["Parser"]
        self.make.__getattr__ = lambda _, flag: self.flag(flag)

    def flag(self, name):
        """A flag that's on is a list of one item, so that a loop can ask about it too."""
        self.flags_read.add(name)
        return [1] * self.flags[int(name[-1]) - 1]

    def tick(self):
        self.ticks += 1
        if self.ticks > MOST_TICKS:
            raise Endless

    def arrive(self, parser, line):
        self.arrived[line].update(self.tokens[parser.pos:parser.pos + 1])

    def read(self, rule, tokens, flags):
        """Returns how many tokens the rule reads, or None if it fails."""
        parser, self.ticks, self.flags, self.tokens = self.make(), 0, flags, tokens
        parser.tokens, parser.pos = [self.writer.token(names) for names in tokens], 0
        parser.mode, parser.seen, self.parser = False, [], parser
        try:
            getattr(parser, rule)()
        except SyntaxError:
            return None
        except (Endless, RecursionError):
            self.endless.add((tokens, flags))
            return None
        return parser.pos


def is_one_test(line, grammar):
    """A function that only peeks isn't a rule, and a warning about any of its tests has its caller's line."""
    is_plain = re.fullmatch(r" *(if|elif|while|case) .*:", line) and not re.search(r" (and|or|not|!=|is None)\b| != ", line)
    return is_plain and "token" not in line and all(rule in grammar.rules for rule in re.findall(r"\br\d", line))


def check_inputs(report, sizes, counts):
    """Whatever the parser accepts is in the grammar, with each setting's mark as it's answered."""
    grammar, ordered = Grammar(report["Grammar"], False), Grammar(report["Grammar"], True)
    numbers = {int(number): int(flag) for number, flag in re.findall(r"(\d+)\. .*`self.flag(\d)` is true", "\n".join(report.get("Notes", [])))}
    beginning = report["How each rule can begin"][0]
    first = Grammar(["first = " + re.sub(r"^r0|\((or )?it .*", "", beginning)], False)
    goes_back = any("<note" in line for line in report["Grammar"])

    # A loop that's left partway through a turn needs more than a greedy reading.
    is_ordered = "Notes" not in report and not any("{" in line for line in report["Grammar"])
    for (tokens, flags), size in sizes.items():
        if size is None:
            continue
        counts["accepted inputs"] += 1
        answers = {number: flags[flag - 1] for number, flag in numbers.items()}
        assert grammar.derives("r0", tokens, size, answers, True), f"the grammar leaves out {tokens[:size]} in {tokens}, with {flags}"
        if is_ordered:
            counts["ordered readings"] += 1
            assert ordered.derives("r0", tokens, size), f"read in order, the grammar doesn't take {tokens[:size]} in {tokens}"
        if size == 0 and tokens:
            assert "reads nothing" in beginning or goes_back, "r0 may read nothing"
        elif tokens:
            assert first.derives("first", tokens[:1], 1), f"r0 may begin with {tokens[0]}"


def check_examples(report, runner, counts):
    grammar = Grammar(report["Grammar"], False)
    for line, rule, tokens, size in examples_in(report):
        counts["examples"] += 1
        assert grammar.derives(rule, tokens, size), f"can't derive {line}"
        # A loop that reads nothing is taken to end, and here its condition may never change.
        may_hang = any("(this " in note for note in report.get("Notes", []))
        if "(see note" not in line:
            read = runner.read(rule, tokens, (False,) * runner.writer.MOST_FLAGS)
            assert read == size or may_hang and runner.ticks > MOST_TICKS, f"refused: {line}"


def check_warnings(report, runner, counts):
    grammar = Grammar(report["Grammar"], False)
    for warning in report["Warnings"]:
        found = re.match(r"line (\d+), .*the alternative for .* is never reached,", warning)
        if found and is_one_test(runner.writer.lines[int(found[1]) - 1], grammar):
            counts["unreachable arms"] += 1
            assert int(found[1]) not in runner.entered, f"untrue: {warning}"
        found = re.match(r"line (\d+), .*this alternative is never reached on (.*), because", warning)
        if found and is_one_test(runner.writer.lines[int(found[1]) - 1], grammar):
            for lost in tokens_in(re.sub(r",| or |<end>", " ", found[2])):
                counts["lost tokens"] += 1
                assert not any(set(lost) <= set(token) for token in runner.arrived[int(found[1])]), f"untrue: {warning}"


def check_order(writer, counts):
    """Each arm is made to read a token that's named after its line, so the printed order can be seen."""
    lines = [line.replace(ARM, f"self.expect('LINE{number}'); token = self.peek()") for number, line in enumerate(writer.lines, 1)]
    # After `if not accept("a")` it's the `else` that's tried first, so such a test is made to read nothing.
    lines = [re.sub(r"self.(accept|keyword|r\d)\b", "ask", line) if "not (" in line else line for line in lines]
    # A function that only peeks would be written out where it's called, with its arms among its caller's.
    lines = [re.sub(r"^    def r[12]", r"        self.advance()\n\g<0>", line) for line in lines] + ["        self.advance()"]
    report = report_on(lines, *writer.OPTIONS, "--start", "r0")
    for choice in Grammar(report["Grammar"], False).choices if report else []:
        arms = [int(found[1]) for words in choice if (found := re.search(r"LINE(\d+)", " ".join(words)))]
        arms = list(dict.fromkeys(arms))  # An arm is printed again for each way of coming to it.
        counts["ordered choices"] += len(arms) > 1
        assert arms == sorted(arms), f"the arms on lines {arms} are out of order"


def check_notes(report, runner, sizes, counts):
    for flag in runner.flags_read:
        counts["notes"] += 1
        notes = [note for note in report["Notes"] if re.search(f"whether `self.{flag}` (is true|has another item)", note)]
        assert notes, f"{flag} has no note"
        if any("no difference" in note for note in notes):
            counts["idle notes"] += 1
            check_idle(int(flag[-1]) - 1, sizes, runner.endless)


def check_idle(flag, sizes, endless):
    """A setting that's said to make no difference changes neither whether an input is accepted, nor how much is read."""
    for (tokens, flags), size in sizes.items():
        turned_on = tokens, flags[:flag] + (True,) + flags[flag + 1:]
        if not endless & {(tokens, flags), turned_on}:
            assert sizes[turned_on] == size, f"flag{flag + 1} makes a difference to {tokens}, with {flags}"


def check(writer, counts):
    report = report_on(writer.lines, *writer.OPTIONS, "--start", "r0")
    if not report:
        return
    runner, flag_count = Runner(writer), writer.flags or 0
    settings = itertools.product([False, True], repeat=flag_count)
    sizes = {(tokens, flags): runner.read("r0", tokens, flags) for flags in settings for tokens in writer.INPUTS}
    check_inputs(report, sizes, counts)
    check_warnings(report, runner, counts)  # Only the runs so far began at the start.
    check_examples(report, runner, counts)
    check_notes(report, runner, sizes, counts)
    check_order(writer, counts)


COUNTED = ["accepted inputs", "ordered readings", "ordered choices", "examples", "unreachable arms", "lost tokens", "notes", "idle notes"]

if __name__ == "__main__":
    check_seeds(lambda seed, counts: check(Writer(seed), counts), COUNTED, *map(int, sys.argv[1:]))
