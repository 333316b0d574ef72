# Parser Grammar Recoverer

This command is for a notation that's defined only by a hand-written Python parser, such as a private way
of writing sound changes. It reads the parser, without running it, and prints the grammar that it follows,
with short examples and warnings about alternatives that can never be reached. It can also check a file
of changes, and say which lines the parser would refuse.

Please read [the first few limits](#the-likeliest-to-hurt) before you trust a verdict.

## Getting a grammar

You need Python 3.11 or later and a C compiler. Build the command from this folder, and keep all of out/
together.

    stet release -o out/recover-grammar

Then tell it which of the parser's helpers look at the next token, and which take it.

    $ out/recover-grammar examples/sound_changes.py --peek peek --consume advance
    ...
      change      = sequence ">" ( <if 1> "∅" | sequence ) [ "/" environment { "," environment } ]
      environment = [ sequence ] "_" [ sequence ]
    ...
      line 98, in element: the alternative for "+" is never reached, because line 88 takes "+" first.
    ...
      1. line 60: whether `self.allow_deletion` is true.

[The whole report](examples/sound_changes.txt) ends with a key to its marks. A name in capitals is a kind
of token. Anything that a grammar can't say becomes a numbered note, like the setting behind `<if 1>`.

| Option | What it names |
|-|-|
| `--peek NAME` | A helper or an attribute that gives the next token. A number looks further, and `peek("X")` tests it. |
| `--consume NAME` | A helper that takes the next token. `expect("X")` insists on that one. |
| `--accept NAME` | A helper that takes the token it's given, only if that one is next. |
| `--at-end NAME` | A helper that says whether the input is used up. |
| `--end TOKEN` | The token that marks the end, in place of `EOF`. |
| `--start NAME` | A function to start from. By default it's every rule that no other rule calls. |

The first two are required, and each may be repeated. You only need to name the innermost helpers, since
an `expect` that's written with them is worked out. A name may have dots, as in `tokens.pop`. If the
file's lexer has a `peek` of its own, use `--start` to leave it out.

## Checking a file of changes

The parser's lexer isn't read, so you first write a table of how tokens are spelled. Each line has a kind
and then its texts, and every kind that the grammar prints without quotes has to be there. A kind may
have several lines. If the table lists `\n`, that's the last token of every checked line.

    $ cat examples/kinds.txt
    SEGMENT p t k f v n ng a ā
    CLASS V C
    NEWLINE \n

Give that to `--spell`, and the changes to `--check`. Both files have to be UTF-8.

    $ cat examples/changes.txt
    *p > f / #_V
    k > ∅ / V_V
    +v > f / _#
    p f / V_V
    V = {a, ā}

    $ out/recover-grammar examples/sound_changes.py --peek peek --consume advance \
        --spell examples/kinds.txt --check examples/changes.txt
    ...
    Lines, read as file
      examples/changes.txt:2: depends on note 1
      examples/changes.txt:3: fits; may be meant for the alternative on line 98
      examples/changes.txt:4: refused at column 5: found "/", expected CLASS | ">" | SEGMENT | "#" | "+" | "*" | "(" | "{"
      fit 3, depend 1, refused 1

Each line that isn't blank is read as a whole input for the first rule printed. It's split from the left,
by the longest text that's in the table or quoted in the grammar, or else by one character.
- A line **fits** if the parser takes it all, however the notes are answered. It's then only counted.
- It's **refused** if the parser never does. You're told where, and what could have come there.
- Otherwise it **depends** on some notes. You can settle one that has an `<if>` or an `<unless>` with
  `--answer 1=yes` or `--answer 1=no`, and that option may be repeated.

A line that **may be meant for** an unreachable alternative is listed whatever its verdict. If it fits,
the parser may have misread it.

With `--typed`, the report's examples are shown as you'd write them, where that's possible. It needs the
same table, and works with or without `--check`.

    $ out/recover-grammar examples/sound_changes.py --peek peek --consume advance \
        --spell examples/kinds.txt --typed
    ...
      definition    `V={p}`
      change        `p>∅`  (see note 1)

The command exits with 0 if it printed a report, even one with warnings, 1 if the file isn't a parser that
it can read, 2 for a wrong option or table or a file that can't be opened, 3 if output was lost, and 4 if
a checked line is refused.

## Limits that can give a wrong verdict with no note

These can make the grammar or a warning wrong too. Those marked (bug) are known faults that are still open.

### The likeliest to hurt
- A named helper is taken to read one token. If it also skips spaces or comments, lines that have them
  are refused.
- Only raising an error or stopping counts as a refusal. If the parser returns `False`, adds to
  `self.errors` or calls an imported `fail("…")` instead, its bad lines are counted as fitting.
- If an unused rule comes above the real start, lines are checked against that one. Look at the heading
  "Lines, read as …", and give `--start` if it's wrong.
- Texts aren't normalized. An `ā` that's stored as `a` and a macron doesn't match one that's a single
  character, though they look the same.
- If a named helper searches its argument, as with `token.kind in kinds`, a string stands for its
  characters. So `eat("arrow")` or `eat("->")` is printed as single characters, and good lines are
  refused. A tuple such as `("->",)` is read rightly.

### Named helpers
- What a helper does to a token before comparing it, or a peek before returning it, is left out. If `eat`
  compares `peek().lower()`, `P` is refused for `eat("p")`.
- A helper whose code isn't in the file is taken to compare and return whole tokens, so
  `eat("CLASS") == "V"` is called never reached. So is one that gets the text from another class, or from
  a field that [NOTES.md](NOTES.md) doesn't list.
- A peek with no argument is taken to give the next token, even if it looks further. One with no default
  is taken to count from 0, unless it subtracts 1 itself. `peek(2)` is never taken to give two characters.
- A consuming helper that lets a wrong token go, without returning anything, is taken to insist (bug).
- An `advance` that returns the new next token straight from the list is taken to return the one that it
  read (bug).
- A default such as `eat(kind="SEG")` and a number such as `eat(1)` match any token, and `at("-", ">")` is
  taken for either token even if it means both in a row (bug).
- `Parser.eat(self, kind)` loses its argument where it may or may not load the first token (bug).

### Tokens and their spelling
- The tokens are those that your table gives, which the parser's lexer may not. A space can't be listed,
  so it can't have a kind such as `WS`. If `"ng"` is quoted anywhere, it's one token everywhere.
- `token[0]` is always taken for the kind, which is wrong for plain strings and for `(text, kind)`.
  `.text` and `.value` are taken for one field, even if they differ.
- `peek() in "mng"` means one of those characters, though Python also finds `ng` there, and `""`.
- `peek().kind in "CV"` is taken for the one kind `CV` (bug).
- With a helper that takes a kind or a text, a name with no quotes never matches a text that's spelled
  the same.
- A text that's returned in place of `None`, or is made from a token's text, is taken not to be empty.

### Constants, enums and results
- A name in capitals that's imported or comes from a call is printed as a kind, even if it's a setting
  such as `SEP = os.environ.get(…)`.
- A constant keeps its written value even if it's sorted later, or is only the fallback for an import (bug).
- A change to a list of tokens is missed if the list is returned, or is put inside something else.
- An enum's member isn't matched with its value, as in `Mark.STAR == "*"` or `kind.value == "seg"` (bug).
- An empty container of an imported class, such as `Counter`, is taken to be true. So is a returned kind
  that's numbered 0 (bug).

### Moving through the input
- Consuming at the end with no test first is taken to read nothing, a loop is taken to end if a note may
  end it, and rules may nest to any depth. So a line may fit though the parser would crash or hang.
- A parser gets an `<any>` too many if it starts its input in one function and loads the first token in
  another, only resets a position, or loads two tokens.
- A stream that's swapped partway is taken for a new input, unless it's made from the old one. Dropping
  the peeked token is taken for a new start in a rule whose call can't be followed.
- A rule that replaces or inserts a token isn't noticed. Nor is one that begins by going back to the start
  of the input, or that takes tokens straight from the stream, as `next(self.it)` does (bugs).

### Stopping the program
- A written `sys.exit(0)` is a success at the top level, or in a rule that no other rule calls, even after
  an error message. Every other stop is an error, even `sys.exit()` or `raise SystemExit(0)`.

### Lookups
A lookup such as `SOUNDS[self.advance()]` counts as a test of the token. But a line may wrongly fit if:
- the key is made from a token, as `name.lower()` and `(left, right)` are
- the token comes through another object's field, a data class's field, a tuple, a comprehension or a
  function that's passed around, or a rule takes it straight from the list of tokens
- the enum is imported or made by a call, or the lookup is a list's index, a `del` or a `remove`
- the lookup is in what's assigned to, as in `self.counts[name] += 1`
- the lookup is inside a named helper, and its table is written in the file
- a call takes the key out of the table between a test and the lookup.

### Code that isn't seen
- Only one file is read, and imported code only gets a note if the parser is its argument. There's none
  if it gets just the tokens, or reaches the parser through a global, through another object or because
  it kept it. Nor is there for an imported method that's called as `p.environment()`, or for imported
  code that's called by a named helper, or by code that doesn't read and that no rule calls.
- A second parser is missed if it's kept in a global, in a parameter or for a nested function, is made in
  one method and run in another, or is made from a stream that a token holds. A function that only makes
  parsers and calls a rule of each is printed as if they read one input.
- A generator that's kept in a variable is taken to run to its end where it's made. So is one that's given
  to `next`, directly or through `filter`, and `next` is never taken to fail for want of an item (bugs).
- A rule that's replaced by an assignment, as in `self.element = self.old_element`, isn't noticed (bug).
- A nested function's call of its method's variable isn't noticed.
- Checks in a metaclass, a descriptor, `__setattr__` or a library's validators aren't seen, and nor is a
  setter that's run by `setattr` or by a data class's own `__init__`.

## Other limits

### Notes
- A note is taken to go either way each time it's asked. So an example that says "see note" may need
  settings that never occur together.
- The grammar and the verdicts leave out what a call reads if it can't be followed, as one through a table
  can't. They also leave out what a decorator changes, and which text a second parser reads.
- Whether one condition changes the answer to another is judged by the names that they use. So it's
  often said of one that doesn't, and it's missed if an object is returned or put inside something else.

### The grammar and the warnings
- The grammar may allow more than the parser does, mainly where a loop is left partway through a turn. So
  a line may be refused though the printed grammar derives it.
- With a helper that takes a kind or a text, the grammar and the examples take each quoted word for just
  one of the two. Verdicts and warnings take it for both.
- It doesn't know which texts go with which kinds, so it won't warn that the kind `NAME` shadows `"if"`.
- It doesn't find shadows that are cast by backtracking. One that's cast by `peek(1)` is only found if
  it's total, and if both tests peek ahead in one rule with nothing read between them.

### Size, speed and crashes
- A rule with 200 options in a row takes half a second, and one with 1,000 more than half a minute. The
  time doubles with each level of helpers that call the next one twice.
- Five thousand lines take under a second to check. They take about 20 seconds if each is refused at a
  choice of 200 alternatives, and 150 if those all peek ahead.
- Code that's nested more than about 75 blocks or 115 operators deep is refused.
- The command may crash on a `finally` whose `break` or `continue` cancels a `return`, and on a `break`
  outside any loop (bugs).

## What's proved, and what's only tested

The parser is traced into flowcharts, which are simplified, turned into a grammar, tidied and printed.
The proofs are about single steps. **None shows that the grammar, a warning or a verdict is true of your
parser**, since reading its Python, joining the steps and printing the report are only tested.

- **Alternatives keep their order** when a branch becomes a choice, when an `if` is joined with the one
  inside it, and in tidying. Tidying adds, drops and reorders no token, rule or `<note>`, though it may
  narrow what a token matches. A branch whose two ways are swapped still decides the same. It's only
  tested that the other steps keep the order, where an alternative that reads nothing goes, and that
  tidying leaves each token in its own alternative and loses no input.
- **A condition that isn't about tokens gets a note** once tracing reaches it, unless its answer is taken
  to follow from the path there. This assumes that every path to it has equally many half-finished
  expressions. Every traced rule's notes are gathered for the report, tidying keeps a mark of each marked
  note, and a marked note is never classed as making no difference. It's only tested that tracing reaches
  and classes every condition rightly, that no note or mark is lost before tidying, and what's said of a
  note with no mark.
- **The check on examples passes only inputs that the grammar derives,** where a note may go either way
  each time and a `<note>` reads nothing. So the parser itself may still refuse one. It's only tested
  that the check passes every such input.
- **Combining tests keeps their meaning.** Unions, intersections, differences and complements of sets of
  tokens are exact, and a set that's called empty is. Negating or joining conditions keeps their meaning
  and their notes, and a single condition is never taken to rule out tokens that could pass it. The search
  for shadowed alternatives builds on these, and is only tested.
- **Each checked line is judged once, and alone.** The verdicts are in order, and the three counts add up
  to their number. Judging follows each way that a line's tokens and the answers let a condition go. The
  expected tokens other than `<end>` are worked out from those before the one found, and don't include
  it, though a kind and a text that are spelled alike count as different. Splitting a line, matching
  answers to notes, the verdict and its count, the column, what's expected and the hints are only tested.

Every example is also checked on every run, and the program stops if the grammar doesn't derive one. Each
is checked again against the printed text, and once more if it's typed. One that fails then is left out,
or stays a list of tokens. Reading the text back and choosing what to type are only tested.

Everything else is only tested. Besides whole reports that are compared word for word, a few thousand
generated parsers are run in Python on short inputs, and their grammars, examples, notes, warnings and
verdicts are held against what they really do.

## Working on it

[NOTES.md](NOTES.md) has the rules that must always hold, and the finer points of how a parser is read.
`recover` in src/recovery.stet runs the steps in order, and is the place to start reading. Before a change
lands, `stet prove --thorough` and `stet test --thorough --scripts` have to pass.
