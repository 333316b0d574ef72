"""What the scripts share: they run $PROGRAM, and read its printed report with a grammar reader of their own.

A token here is a tuple of its names as they're printed, such as ('NAME', '"if"'), or () for `<other>`.
"""
import collections
import itertools
import multiprocessing
import os
import re
import subprocess
import sys

NAME = r'"[^"]*"|[\w.#]+'


class Grammar:
    """The printed grammar. Each piece becomes a function from a position to the positions where it can end."""

    def __init__(self, lines, is_ordered):
        """An ordered grammar takes only the first alternative that fits, and repeats for as long as it can."""
        self.rules, self.is_ordered = {}, is_ordered
        self.choices = []  # For each alternative of each choice, the first word of each of its items.
        for production in re.split(r"\n(?! )", "\n".join(lines)):
            name, body = production.split("=", 1)
            self.words = re.findall(rf"<[^>]*>|(?:{NAME})(?::(?:{NAME}))?|\S", body)
            self.rules[name.strip()] = self.choice()
            assert not self.words

    def choice(self):
        alternatives, written = [[]], [[]]
        while self.words and self.words[0] not in ")]}":
            if self.words[0] == "|":
                alternatives.append([])
                written.append([])
                self.words.pop(0)
            else:
                written[-1].append(self.words[0])
                alternatives[-1].append(self.item())
        self.choices.append(written)
        return lambda at: self.pick(self.through(items, {at}) for items in alternatives)

    def pick(self, results):
        return next(filter(None, results), set()) if self.is_ordered else set().union(*results)

    def through(self, items, positions):
        for item in items:
            positions = {end for at in positions for end in item(at)}
        return positions

    def item(self):
        word = self.words.pop(0)
        if word in "([{":
            inner = self.choice()
            self.words.pop(0)
            return {"(": inner, "[": lambda at: self.pick([inner(at), {at}]), "{": lambda at: self.repeat(inner, at)}[word]
        if word in "&!":
            inner = self.item()
            return lambda at: {at} if bool(inner(at)) == (word == "&") else set()
        plain = self.word(word)
        if self.words[:1] == ["-"]:
            self.words.pop(0)
            barred = self.item()
            return lambda at: set() if barred(at) else plain(at)
        return plain

    def word(self, word):
        if word == "<any>":
            return lambda at: {min(at + 1, len(self.tokens))}
        if word == "<end>":
            return lambda at: {at} if at == len(self.tokens) else set()
        if word.startswith("<note "):
            return lambda at: set(range(len(self.tokens) + 1)) if self.may_jump else {at}
        if mark := re.fullmatch(r"<(if|unless) (\d+)>", word):
            number, holds = int(mark[2]), mark[1] == "if"
            return lambda at: {at} if self.answers.get(number, holds) == holds else set()
        if word[0] == "<":
            return lambda at: {at} if word == "<empty>" else set()
        names = set(re.findall(NAME, word))
        return lambda at: self.call(word, at) if word in self.rules else self.read(names, at)

    def read(self, names, at):
        return {at + 1} if at < len(self.tokens) and names.issubset(self.tokens[at]) else set()

    def repeat(self, body, start):
        ends = [start]
        for at in ends:
            ends += body(at) - set(ends)
        return set(ends[-1:] if self.is_ordered else ends)

    def call(self, rule, at):
        if (rule, at) not in self.tried:
            self.tried.add((rule, at))
            self.ends[rule, at] = self.rules[rule](at) | self.ends.get((rule, at), set())
        return self.ends.get((rule, at), set())

    def derives(self, rule, tokens, size, answers={}, may_jump=False):
        """A note that has no answer may go either way. With `may_jump`, a `<note 1>` may move to any place."""
        self.tokens, self.ends, self.answers, self.may_jump = tokens, {}, answers, may_jump
        while True:
            before, self.tried = dict(self.ends), set()
            if size in self.call(rule, 0):
                return True
            if self.ends == before:
                return False


def tokens_in(text):
    words = [word for word in text.replace(")", "").split() if word != "<empty>"]
    return tuple(() if word == "<other>" else tuple(re.findall(NAME, word)) for word in words)


def examples_in(report):
    """Yields each example's line, its rule, its tokens with those that follow, and how many of them it reads."""
    for line in report["Examples"]:
        name, text = re.match(r"(\S*) +([^(]*(?:\(before [^)]*)?)", line).groups()
        rule = name or rule
        if "no short input" not in line:
            example, _, following = text.partition("(before")
            yield line, rule, tokens_in(example) + tokens_in(following), len(tokens_in(example))


def short_inputs(tokens):
    return [word for size in range(5) for word in itertools.product(tokens, repeat=size)]


def file_of(name, lines):
    """Writes a file that's this process's own, and returns its path."""
    path = f"{os.getpid()}-{name}"
    with open(path, "w") as file:
        file.write("\n".join(lines))
    return path


def report_on(lines, *options):
    """Returns the lines of each section of the report on a parser, or None if it has no such rule."""
    path = file_of("parser.py", lines)
    done = subprocess.run([os.environ["PROGRAM"], path, *options], capture_output=True, text=True, timeout=60)
    if "consumes a token" in done.stderr:
        return None
    assert done.returncode == (4 if ": refused at column " in done.stdout else 0), done.stderr
    return {part.split("\n")[0]: [line[2:] for line in part.splitlines()[1:]] for part in done.stdout.split("\n\n")}


def verdicts_on(parser, rule, lines, table, *options):
    """Has these lines checked, as read by `rule`. Returns the report, and what it says of each line that isn't blank."""
    report = report_on(parser, *options, "--check", file_of("lines.txt", lines), "--spell", file_of("table.txt", table))
    assert report and f"Lines, read as {rule}" in report, "the lines aren't read as the first rule"
    *listed, totals = report[f"Lines, read as {rule}"]
    said = {line: "fits" for line in lines if line.strip()}
    for finding in listed:
        _, number, words = finding.split(":", 2)
        said[lines[int(number) - 1]] = words.strip()
    tally = collections.Counter(words[:3] for words in said.values())
    assert totals == f"fit {tally['fit']}, depend {tally['dep']}, refused {tally['ref']}", "the lines are miscounted"
    return report, said


def check_seed(seed):
    counts = collections.Counter()
    try:
        current_check(seed, counts)
    except AssertionError as error:
        raise AssertionError(f"seed {seed}: {error}") from None
    return counts


def start_worker(check):
    global current_check
    current_check = check


def check_seeds(check, counted, first_seed=0, count=300):
    """Much of the time goes in waiting for $PROGRAM, so a few seeds are checked at once."""
    with multiprocessing.get_context("fork").Pool(3, start_worker, [check]) as pool:
        try:
            counts = sum(pool.imap(check_seed, range(first_seed, first_seed + count)), collections.Counter())
        except AssertionError as error:
            sys.exit(str(error))
    print(dict(counts))
    assert all(counts[name] for name in counted), "some check was never made"
