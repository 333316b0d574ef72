"""What the scripts share: they run $PROGRAM, and read its printed report with a grammar reader of their own."""
import os
import re
import subprocess
import sys


class Grammar:
    """The printed grammar. Each piece becomes a function from a position to the positions where it can end."""

    def __init__(self, lines, is_ordered):
        """An ordered grammar takes only the first alternative that fits, and repeats for as long as it can."""
        self.rules, self.is_ordered = {}, is_ordered
        for production in re.split(r"\n(?! )", "\n".join(lines)):
            name, body = production.split("=", 1)
            self.words = re.findall(r'<[^>]*>|"."|[\w.]+|\S', body)
            self.rules[name.strip()] = self.choice()
            assert not self.words

    def choice(self):
        alternatives = [[]]
        while self.words and self.words[0] not in ")]}":
            if self.words[0] == "|":
                alternatives.append([])
                self.words.pop(0)
            else:
                alternatives[-1].append(self.item())
        return lambda at: self.pick(self.through(items, {at}) for items in alternatives)

    def pick(self, results):
        return next(filter(None, results), set()) if self.is_ordered else set().union(*results)

    def through(self, items, positions):
        for item in items:
            positions = {end for at in positions for end in item(at)}
        return positions

    def item(self):
        word = self.words.pop(0)
        if word in "([{":
            inner = self.choice()
            self.words.pop(0)
            return {"(": inner, "[": lambda at: self.pick([inner(at), {at}]), "{": lambda at: self.repeat(inner, at)}[word]
        if word in "&!":
            inner = self.item()
            return lambda at: {at} if bool(inner(at)) == (word == "&") else set()
        if word == "<any>" and self.words[:1] == ["-"]:
            self.words.pop(0)
            barred = self.item()
            return lambda at: set() if barred(at) else {min(at + 1, len(self.tokens))}
        if word == "<any>":
            return lambda at: {min(at + 1, len(self.tokens))}
        if word == "<end>":
            return lambda at: {at} if at == len(self.tokens) else set()
        if word[0] == "<":
            return lambda at: set() if word in ("<shadowed>", "<impossible>") else {at}
        if word[0] == '"':
            return lambda at: {at + 1} if self.tokens[at:at + 1] == (word[1],) else set()
        return lambda at: self.call(word, at)

    def repeat(self, body, start):
        ends = [start]
        for at in ends:
            ends += body(at) - set(ends)
        return set(ends[-1:] if self.is_ordered else ends)

    def call(self, rule, at):
        if (rule, at) not in self.tried:
            self.tried.add((rule, at))
            self.ends[rule, at] = self.rules[rule](at) | self.ends.get((rule, at), set())
        return self.ends.get((rule, at), set())

    def derives(self, rule, tokens, size):
        self.tokens, self.ends = tokens, {}
        while True:
            before, self.tried = dict(self.ends), set()
            if size in self.call(rule, 0):
                return True
            if self.ends == before:
                return False


def tokens_in(text):
    return tuple(word[1] if word != "<other>" else "z" for word in re.findall(r'"."|<other>', text))


def report_on(lines, *options):
    """Returns the lines of each section of the report on a parser, or None if it has no such rule."""
    with open("parser.py", "w") as file:
        file.write("\n".join(lines))
    done = subprocess.run([os.environ["PROGRAM"], "parser.py", *options], capture_output=True, text=True)
    if "consumes a token" in done.stderr:
        return None
    assert done.returncode == 0, done.stderr
    return {part.split("\n")[0]: [line[2:] for line in part.splitlines()[1:]] for part in done.stdout.split("\n\n")}


def check_seeds(check, counted, first_seed=0, count=300):
    counts = dict.fromkeys(counted, 0)
    for seed in range(first_seed, first_seed + count):
        try:
            check(seed, counts)
        except AssertionError as error:
            sys.exit(f"seed {seed}: {error}")
    print(counts)
    assert all(counts.values()), "some check was never made"
