"""What the scripts share that write small parsers which say one thing in many ways.

A family is a function that draws the parsers for one kind of thing. Any of them may use SETTING, which isn't
defined in its file, and each is run with that off and on.
"""
import dataclasses
import random
import sys
import textwrap

from reports import check_seeds

SEEDS_PER_FAMILY = 60


def block(head, *lines):
    return "\n".join([head, *(textwrap.indent(line, "    ") for line in lines)])


@dataclasses.dataclass
class Sample:
    """A class `Parser`. Each script's subclass has the RULE that it starts from, and the HELPERS that it has by default."""
    rule: str  # The body of that rule.
    before: str = ""  # What's defined above the class.
    methods: dict = dataclasses.field(default_factory=dict)
    after: str = ""
    options: str = ""  # Those for the command.
    is_plain: bool = False  # There's nothing in it that calls for a note.

    def source(self):
        methods = {**self.HELPERS, **self.methods, self.RULE: block(f"def {self.RULE}(self):", self.rule)}
        return "\n".join([self.before, block("class Parser:", *methods.values()), self.after])


def check_notes(sample, report, setting_matters, counts):
    notes = report.get("Notes", [])
    assert not (sample.is_plain and notes), f"a needless note: {notes}"
    if setting_matters:
        counts["settings that matter"] += 1
        assert any("is settled" not in note and "no difference" not in note for note in notes), "the setting has no note"
        assert not any("`SETTING`" in note and "no difference" in note for note in notes), "the setting makes a difference"


def owns_up(report):
    """Whether a note says that the grammar is wrong when an answer goes one way."""
    return any("the grammar leaves out what it changes" in note for note in report.get("Notes", []))


def check_families(families, check, counted):
    """The families take turns. The command line may give the first seed and the count."""
    def check_seed(seed, counts):
        sample = families[seed % len(families)](random.Random(seed // len(families)))
        try:
            check(sample, counts)
        except AssertionError as error:
            raise AssertionError("\n".join([str(error), sample.options, *sample.lines()])) from None

    check_seeds(check_seed, counted, *map(int, sys.argv[1:] or [0, SEEDS_PER_FAMILY * len(families)]))
