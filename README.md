# Parser Grammar Recoverer

Reads a hand-written Python parser, and prints the grammar that it follows, how each rule can begin,
short example inputs, and warnings about alternatives that an earlier choice keeps it from reaching.
It can also check real inputs against the parser, a line at a time. The parser is read with Python's
`ast`, and is never run.

## Running it

Building needs Python 3.11 or later and a C compiler. Keep the whole out/ folder together.

    stet release -o out/recover-grammar
    out/recover-grammar examples/sound_changes.py --peek peek --consume advance

That prints [this report](examples/sound_changes.txt), which includes:

    change      = sequence ">" ( <if 1> "∅" | sequence ) [ "/" environment { "," environment } ]
    environment = [ sequence ] "_" [ sequence ]

    line 98, in element: the alternative for "+" is never reached, because line 88 takes "+" first.

    1. line 60: whether `self.allow_deletion` is true.

Each report ends with a key to the marks that it uses. Examples are lists of tokens, since the lexer
isn't read, unless they're [typed](#typed-examples).

| Option | Names |
|-|-|
| `--peek NAME` | A helper or an attribute that gives the next token. A number looks further, and `peek("X")` tests it. |
| `--consume NAME` | A helper that takes the next token. `expect("X")` insists on that one. |
| `--accept NAME` | A helper that takes the token it's given, only if that one is next. |
| `--at-end NAME` | A helper that says whether the input is used up. |
| `--end TOKEN` | The token that marks the end, in place of `EOF`. |
| `--start NAME` | A function to start from. By default it's every rule that no other rule calls. |

The first two are required, and each of these may be repeated. Only the innermost helpers need naming: an
`expect` or a `match` that's written with them is worked out. A name may have dots, as in
`tokens.pop`. If the file's lexer has a `peek` of its own, use `--start` to leave it out.

A named helper's own code says what its arguments and its result mean:
- If it returns the token's text, `eat("CLASS") == "V"` is `CLASS:"V"`.
- If it takes a kind or a text, a quoted token such as `">"` matches by either, and a name with no quotes
  is a kind.
- If it looks for the token in a string, `eat("ptk")` is any one of those characters.
- If a wrong token leads to an error, however many calls away, it insists.

A function that's only used as a decorator is no rule, and nor is its wrapper. Each use gets a note.

A peek's number counts from its default. With no default, it counts from 1 if the peek's own code
subtracts 1 from it, and otherwise from 0.

If code outside any function peeks or consumes, itself or through a helper, it's reported as the rule
`top_level`. If it only calls rules, it's left out.

It exits with 0 if it printed a report, even one with warnings, 1 if the file isn't a parser that it
can read, 2 for a wrong option or a file that can't be opened, 3 if output was lost, and 4 if a checked
line is refused.

## Checking lines

`--check FILE` judges each line that isn't blank, as a whole input for the first rule printed:

    Lines, read as file
      changes.txt:2: fits; may be meant for the alternative on line 98
      changes.txt:3: depends on note 1
      changes.txt:4: refused at column 4: found "_", expected CLASS | ">" | SEGMENT | "#" | "+" | "*" | "(" | "{"
      fit 2, depend 1, refused 1

`--spell FILE` says how tokens are spelled. Each line has a kind and then any texts, and a kind may have
several lines. It has to list every kind that the grammar prints without quotes. If it has the text `\n`,
that's every checked line's last token. Both files are UTF-8.

    SEGMENT p t k f v n ng a ā
    CLASS V C
    NEWLINE \n

A line is split from the left, by the longest text that's in the table or quoted in the grammar, or else
by one character. An unlisted text is its own kind. Spaces and tabs only part tokens, unless the grammar
quotes them.

The tokens are read as the parser would read them, with no more going back, so a line may be refused
though the printed grammar derives it. A note may go either way each time, and a reading that reaches a
`<note>` may succeed or fail.
- A line **fits** if every reading takes it all, and is then only counted.
- It's **refused** if none does, at the first token that none would get past, whatever tokens came after
  it. What's expected is the tokens that one would get past in its place, with some tokens after them.
  So where the parser peeks ahead for `-` and `>`, `p f` expects `"-"`, and `p - f` is refused at `f`.
- Otherwise it **depends** on the open notes that its readings meet. `--answer 2=yes` or `--answer 2=no`
  settles a note that has an `<if>` or an `<unless>`, and may be repeated.

Whatever its verdict, a line is listed if it could be derived by way of `<shadowed>` alternatives, with
their warnings' lines. If it fits, it may have been misread.

It exits with 2 and no report for a text under two kinds, a kind that the table lacks, an answer to a
note that has no `<if>` or `<unless>`, both answers to one, `--answer` without `--check`, `--spell` with
neither `--check` nor `--typed`, or a second `--check` or `--spell`.

A verdict has the grammar's limits, which are below, and leaves out what a note says the grammar does.
It's about the tokens that the table gives, which the parser's own lexer may not. Five thousand lines
take under a second, or about 20 if each is refused at a choice of 200 alternatives, and 150 if those
all peek ahead.

## Typed examples

`--typed` shows the examples as they'd be written in a file of changes. It works with or without
`--check`, and needs a table in the same way, with the same errors. The rest of the report stays as it is.

    change     `p>∅`  (see note 1)
    sequence   `pp`

The tokens are side by side, with nothing escaped. A quoted text is written as it is, and a kind as the
first of its texts in the table. A later text is used where the first would run together with its
neighbors, or isn't one that the parser takes there. A line's end is left off if it's the last token,
and such an example only fits, when it's checked, if the table lists `\n`.

An example stays a list of tokens if it would be empty or can't be typed. That's so if it has `<other>`,
a kind with no text that will do, an earlier line's end or a control character besides a tab, or if the
line would be split into other tokens, as `"-" ">"` is where `"->"` is a text too.

## Lookups

A lookup of a token, or of its kind or text, is reported as if the parser had first tested that it's
there, and raised an error if not. So the keys in `SOUNDS[self.advance()]` and the values in
`Arrow(self.advance())` are grammar, if they're written in the file. Any other table gets a note, such as
`name in self.classes`. A lookup adds nothing after the same test has passed, or where its error is
caught. Assignments, lookups with a default and calls through a table aren't lookups.

There's a note in place of grammar wherever the test would have one. That's so once another token has
been read after the key, if a rule returned the key, and if the table is set up in a constructor, is
made by a call or is ever changed. The test is also asked again if its answer was kept in a variable, or
if it was passed inside a rule that has since returned.

The limit is that these add nothing, so a line may fit though the parser refuses it:
- a key that's made from a token, as `name.lower()` and `(left, right)` are
- a token that gets there by way of another object's field, a data class's field, a tuple, a
  comprehension or a function that's passed around, or that a rule takes straight from the list of tokens
- an enum that's imported or made by a call, an index into a list, `del` and `remove`
- a lookup in what's assigned to, as in `self.counts[name] += 1` or `self.classes[name].size = 1`
- a lookup inside a named helper, if its table is written in the file
- a key that a call takes out of the table between the test and the lookup.

## Loading the first token

Where `--peek` names an attribute or a variable that the consuming helper fills, a function starts
the input if it sets that to `None`, or sets afresh the stream that the helper fills it from. Its next
consume only loads the first token, and reads nothing. Later ones read as usual. If the function tests
the attribute, gives it a token or calls a rule before that consume, the consume reads a token.

The limit is that the start and the load have to be in one function, counting the helpers that it
calls. A parser that starts in its constructor and loads in some rule, or that only resets a position,
or that consumes twice to fill two tokens of lookahead, still gets an `<any>` that it doesn't read.

To set the attribute to `None` partway through the input only drops a token, so the consume after it
does read one. That's missed in a rule that's only called in a way that can't be followed. A stream
that's swapped partway through is taken for a new input, unless it's written in terms of the old one.

## Constructors and setters

When a rule or a helper makes an object of a class in the file, a constructor that reads tokens or can
refuse is reported as an ordinary function called there would be. That covers `__init__`, `__new__` and
a data class's `__post_init__`, whether they're the class's own or inherited from a class in the file.
The parser's own constructor counts too, and loading the first token there reads nothing. A property's
setter is reported in the same way, at each assignment.

## Other files and other parsers

Imported code that's handed the parser is a call that couldn't be followed, with a `<note>`. Built-ins,
calls that only get tokens, and the making of an error have none. The limit is that only one file is
read, and the parser has to be an argument. So there's no note where imported code:
- reaches the parser through a global, through an object that holds it, or because it kept it earlier
- is handed only the list of tokens, even if it takes some from that list
- is a method of the parser that's called on a name other than `self`, as in `p.environment()`
- is called by a named helper, or by code that doesn't read and that no rule calls.

When a rule that reads its own input makes another parser, as in `Parser(token.text).feature()`, the
call is a `<note>` too, and the called rule is still printed. The limit is that the grammar doesn't say
which text that rule reads, and that a function that only makes parsers and calls a rule of each is
printed as if they read one input. A second parser is also missed if it's kept in a global, in a
parameter or for a nested function, or is made in one method and run in another, or if it's made from a
stream that a token holds.

## What it can't see

- A condition that isn't about tokens is a note, and is taken to go either way each time it's asked.
  So an example that says "see note" may need settings that never occur together.
- Whether one condition changes the answer to another is judged by the names that they use. So it's
  often said of one that doesn't. That, or a change to a list of tokens, is missed if the object gets
  to another name by being returned, or by being put inside something else.
- A call that it can't follow, such as one through a table, is a note too. The grammar doesn't have
  what that call reads. There's no note if a function inside a method calls that method's variable.
- It doesn't see checks in a metaclass, a descriptor, `__setattr__` or a library's validators, or a
  setter that's run by `setattr` or by a data class's own `__init__`.
- A name in capitals that's imported or comes from a call is printed as a kind of token, with no note,
  even if it's a setting such as `SEP = os.environ.get(…)`.
- A named helper whose code isn't in the file is taken to compare and return whole tokens, so
  `eat("CLASS") == "V"` is then called never reached. So is one that gets the text from a function in
  another class, or from a field that NOTES.md doesn't count as one. What a helper does to a text before
  comparing it is left out, and so is what a peek does before returning it. A test of what a consuming
  helper makes from a text, such as `token.text.lower()`, is a note, but that's taken not to be empty.
- With a helper that takes a kind or a text, a name with no quotes never matches a text that's spelled
  the same. The grammar and the examples take each quoted word for just one of the two, so they may leave
  out a token that has one such word as its kind and another as its text. Verdicts and warnings don't.
- A string that a token is looked for in means one of its characters, though Python would also find a
  longer piece of it, such as `ng` in `"mng"`.
- A named peek with no argument is taken to give the next token, so one that looks further gives a
  wrong grammar. So does one that counts from 1 with no default, unless it subtracts that 1 itself.
- A call that stops the program is an error, so what leads only to it is left out. The exception is a
  status that's written as 0, as in `sys.exit(0)`, at the top level or in the body of a rule that no
  other rule calls. That's a return, even if it follows an error message, or the rule calls itself. So
  the grammar leaves out a success by `sys.exit()`, `sys.exit(status)` or `raise SystemExit(0)`, and
  one by `sys.exit(0)` in a helper or in a rule that another calls.
- If a rule or a named helper returns a token's text, or `None` for another's token, that text is taken
  not to be empty.
- Consuming at the end of the input, with no test first, is taken to read nothing. A loop that reads
  nothing is taken to end if a note may end it, and rules may nest to any depth. So a line may fit
  though the parser would run off its list of tokens, hang, or reach Python's limit on recursion.
- It doesn't know which texts go with which kinds. So it won't warn that a test for the kind `NAME`
  shadows a later one for the text `"if"`.
- It doesn't find shadows that are cast by backtracking. One that's cast by `peek(1)` is only found if
  it's total, and if both tests peek ahead in one rule with nothing read between them.
- A generator that's kept in a variable is taken to run to its end where it's made. NOTES.md has the
  other guesses that it makes.
- Time grows quickly with the options in one rule: 200 in a row take half a second, and 1,000 more than
  half a minute. It doubles with each level of helpers that call the next one twice.
- The open bugs and the known gaps in [REVIEWS.md](REVIEWS.md) give wrong verdicts with no note.
- The grammar may allow more than the parser does, mainly where a loop is left partway through a turn.

## What's proved, checked and tested

The parser is traced into flowcharts, which are simplified, turned into a grammar, tidied and printed.
The proofs are about single steps. **None shows that the grammar, a warning or a verdict is true of your
parser**, since reading its Python, joining the steps and printing the report are only tested.
[REVIEWS.md](REVIEWS.md) has parsers that are read wrongly.

**Proved:**
- *Alternatives keep their order,* in three steps: making a choice from a branch, joining an `if` with
  the one inside it, and tidying. Tidying adds, drops and reorders no token, rule or `<note>`, though it
  may narrow what a token matches. Where a branch's two ways are swapped, as to put an error last, it
  still decides the same.
  Only tested: that the alternatives are found in the parser's order and keep it in the other steps,
  that tidying leaves each token in its own alternative and loses no input, and the place of an
  alternative that reads nothing.
- *A condition that isn't about tokens gets a note,* once tracing reaches it, unless its answer is
  taken to follow from the path there. This assumes that every path to it has equally many half-finished
  expressions. Every note that a traced rule has is gathered for the report. Tidying keeps at least one
  mark of each marked note, and a marked note is never classed as making no difference.
  Only tested: that tracing reaches every condition, tells rightly which are about tokens or already
  settled, and loses no note or mark before tidying, and what's said about a note with no mark.
- *The check on examples passes only inputs that the grammar derives.* Any alternative that isn't
  shadowed may be used, a condition's note may go either way each time, and a `<note>` reads nothing. So
  the parser itself may still refuse such an input.
  Only tested: that the check passes every such input.
- *Combining tests keeps their meaning.* The union, intersection, difference and complement of sets of
  tokens are exact, and a set that's called empty is. Negating or joining conditions keeps their meaning
  and their notes. A single condition is never taken to rule out tokens that could pass it.
  Only tested: the search for shadowed alternatives, which builds on these.
- *Each checked line is judged once, and alone.* Every line that isn't blank gets one verdict, in order,
  and the three counts add up to the number of verdicts. Judging a line follows each way that its tokens
  and the answers let a condition go. In a refusal, the expected tokens other than `<end>` are worked out
  from those before the one found, and don't include it. A kind and a text that are spelled alike count
  as different tokens, so a message can still say `found "V", expected "V"`.
  Only tested: splitting a line, matching each `--answer` to its note, the verdict itself and which count
  it goes in, the column, that the right tokens are expected, and the "may be meant for" hints.

**Checked on every run:** every example can be derived from the grammar. It's checked before printing,
and the program stops if that fails. It's checked again with the grammar and the example read back from
their printed text, and is left out if that fails. A typed example is split into tokens and checked a
third time, with any line's end that was left off, and stays a list of tokens if that fails. Reading
the text back and choosing what to type are only tested.

**Tested:** everything else. Generated choices, in eight styles, keep their order, and just their
repeated alternatives are shadowed. Those that backtrack keep their order, and none is shadowed.
Generated grammars derive the same inputs once they're printed and read back, and no generated text of
a token changes the key.

Nine hundred random parsers are run in Python on every short input. A third have plain tokens, a third
have kinds, texts, enums and backtracking, and a third ask about many settings. The scripts see that:
- the grammar, with each setting's mark answered, and the start's beginning leave out nothing that's
  accepted, where a `<note>` may stand for going back
- the arms of each choice are printed in order
- the examples are derivable, and are accepted unless they depend on a note
- a plain test that's called unreachable, wholly or on some token, is never passed with it
- every setting that's read has a note, and one that "makes no difference" changes no result.

Three hundred of them have every short line checked, with and without answers, and are run on the same
lines. None that's refused is accepted, and none that fits is refused. With no note open, none depends,
and each expected token does get further with some tokens after it. A token that would mend a line, or
that leads on to one that's accepted, is always expected, and no refusal changes with the tokens after
the one found. A line that only a shadowed alternative derives is listed, and no verdict changes among
other lines. In generated flowcharts that look three tokens ahead, each refusal's place and what's
expected there agree with trying every way for the line to go on.

Four hundred and twenty small parsers have every line of up to four tokens checked, and are run on the
same lines. They have helpers that return or match texts, search strings or raise from afar, lookups,
names that are shared, and decorators. No verdict or typed example is untrue unless a note says what's
left out. A lookup gives the same grammar and verdicts as the test that it stands for, and renaming
something that only shares a name changes neither.

Three hundred have their examples typed, from tables whose texts run together. Each typed line is split
into its example's tokens, is derivable, and is accepted unless it depends on a note. The examples keep
their number, order and remarks, and no other section changes.

Three hundred more keep their next token in a variable and start their input in many ways, to see that
the grammar reads just as many tokens as they do. And three hundred families of classes are run, to
see that the grammar depends on just the settings with which a constructor refuses.

Over a thousand small parsers say one thing in many of Python's ways: settings in variables, lists of
tokens, classes of tokens, `match`, named helpers, moves by hand, overrides and aliases, generators and
decorators, assignments, stopping with any status, imports, second parsers, constructors that read,
setters, peeks that count from 1, tokens with no text, and scripts. Each is run, to see that the grammar
leaves out nothing unless a note says so, and that a setting that matters has a note. In those that are
a choice of two, the second is called unreachable just when no input reaches it. The rest has example
tests.
