#!/usr/bin/env python3
"""Makes the checks of random_parsers.py on parsers that ask about many settings, often only to check or to record something.

To try others: random_notes.py FIRST_SEED COUNT
"""
import sys

from random_parsers import COUNTED, Writer, check
from reports import check_seeds


class NoteWriter(Writer):
    INPUTS = [tokens for tokens in Writer.INPUTS if len(tokens) <= 3]
    MOST_FLAGS = 5

    def __init__(self, seed):
        super().__init__(3 * seed)  # These are the seeds that have flags.

    def helpers(self):
        return super().helpers() + "    def remember(self, token): self.mode = token\n"

    def question(self):
        if self.flags < self.MOST_FLAGS and self.random.random() < 0.7:
            return self.new_flag()
        return self.random.choice([f"self.peek() == {self.letter()}", "self.mode", "self.seen"])

    def test(self):
        return self.random.choice(["self.mode", "self.seen"]) if self.random.random() < 0.2 else super().test()

    def statement(self, depth, is_in_loop):
        if self.flags == self.MOST_FLAGS or self.random.random() < 0.5:
            return super().statement(depth, is_in_loop)
        head = self.random.choice(["if {}:", "if not {}:", "for each in {}:", "if {} and self.peek() != 'a':"])
        self.lines.append("    " * depth + head.format(self.new_flag()))
        for _ in range(self.random.randint(1, 2)):
            action = self.random.choice([
                "raise SyntaxError", "raise SyntaxError", "str(token)", "str(token)", "return True", "return None",
                "self.mode = not self.mode", "self.seen.append(token)", "self.remember(token)", "token = None",
            ])
            self.lines.append("    " * (depth + 1) + f"if {self.question()}: {action}")


if __name__ == "__main__":
    check_seeds(lambda seed, counts: check(NoteWriter(seed), counts), COUNTED, *map(int, sys.argv[1:]))
