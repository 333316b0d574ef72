# Notes

## Open questions
- SPEC.md doesn't include the student's parser, so its style is a guess: recursive descent that looks
  at tokens and then commits. Other styles are read as far as they can be, and the rest becomes notes.
- SPEC.md doesn't say what "tokens" covers. Here a test of a token's kind or text against names that
  are written in the file is grammar. Any other question about a token, such as `peek().isalpha()`, is
  a note.
- Read to the letter, `self.tok = None` starts the input wherever it is. But partway through the input
  it drops a token, and the grammar would then leave out what the parser accepts. There rule 4 wins,
  and the consume reads a token.
- SPEC.md doesn't say whether rule 1 covers cases whose order can't be seen in what's accepted. Here it
  doesn't: tokens that lead to the same code are listed with kinds before texts, and a way that reads
  nothing may be written last, as in `[ a ]`. So may the first part of an `or` whose value is returned
  or stored, if that part reads nothing.
- Must a grammar be complete where a note owns up to a gap? Here a decorator, and a setting inside a
  named helper, get a note that says the grammar leaves out what they change. The alternative is a
  `<note>` at every call, which would bury the grammar of a parser that puts `@memoize` on each rule.
- Is a name in capitals always a kind of token? Here `expect(SEP)` is printed as `SEP`, with no note,
  even if `SEP` is imported or comes from `os.environ`, since kinds are defined in those ways too.
- Does a peek that's named with `--peek` always give the next token? Here it does, so one that looks
  further with no argument, or counts from 1 with no default, gives a wrong grammar or a false warning.
  The alternative is an option that says where a peek counts from.
- Is a token with no text the end? Here `token.value is None` and `not token.value` both ask for the
  end, which is wrong for a lexer whose punctuation has no value.
- Is the parser one file of functions that read one input? Here it is. So these get no note: a rule in
  another module that's handed the parser, code at the top level, and a second parser that's run on a
  token's text, whose rules are printed as if they read the same input.
- Should a constructor that skips tokens, but can't refuse, be traced? Here it isn't, so the grammar
  lacks those tokens. Nor is a property's setter, even one that can refuse.

## Rules that must always hold
1. Alternatives are printed in the order in which the parser tries them.
2. Every example can be derived from the printed grammar.
3. A condition that depends on anything besides tokens appears as a note, and is never silently dropped.
4. The grammar leaves out nothing that the parser accepts.
5. An alternative is only called unreachable if no input reaches it.
6. The parser is only read. It's never run or changed.
7. A note is only said to make no difference if it changes neither what's accepted nor what's read.

## Other rules
- A token's kind is the token itself, `[0]`, or a field such as `.kind` or `.type`. Its text is `[1]`,
  or a field such as `.text` or `.value`. `field_named` in src/values.stet has them all. A peek
  whose name ends in one of the latter, as `peek_value` does, gives the text.
- A token has one kind. If several attributes could be it, it's the first that's met, with `.tag`,
  `.category` and `.cat` last, and a test of another is a note. A class, with its subclasses, is a kind
  only if no field is tested as one.
- A `case` that names a value, as `Token("NAME", text)` does, is taken to fit every token's length, and
  its class too unless the `match` has cases for several.
- A name in capitals only settles a condition if it's an enum's member or is compared with a token.
- `peek() in "aeiou"` means one of those characters, and not a longer piece of the string.
- `None`, `""` and `EOF` all mean the end. If a parser looks for `EOF` as well as one of the others,
  `EOF` is an ordinary token. Consuming at the end of the input reads nothing, and isn't an error.
- A named helper is taken to do what it was named for. One given to `--consume` counts as `--accept`
  if its code answers a wrong token with `False` or `None`.
- If only some of the ways to a consume have started the input, and the grammar can't keep them apart,
  as in a loop, a note asks whether that consume only loads the first token.
- Code outside the file, constructors that can't refuse anything, and functions that neither touch a
  token nor raise are taken not to affect the input. Conditions inside those get no note, and nor does
  code that can't be reached, or the making of an error that's being raised.
- A constructor can refuse if it, or anything that it calls, raises, asserts or insists on a token. It's
  then written out where its object is made, and is never a rule.
- A class is a parser if it has a consuming helper, or calls one through `self`. Its constructor always
  starts the input, whatever `--peek` names. Unless that helper is seen to fill the peeked attribute
  straight from a stream, every consume there before the first test only loads.
- A function that only peeks or raises, or that's told what to read and calls no rule, is a helper,
  and is written out where it's called. Any other that consumes is a rule, named without its `parse_`.
- A rule that's told what to read is printed once for each way that it's called, as `list(item, ",")`.
- A rule that calls itself and has a `for` isn't told a list that has repeats, and no rule that calls
  itself is told a nested one. Its tests of such a list are notes.
- A rule that returns `None` or `False` for another's token is printed without that case, and its
  callers have the option.
- Code that two paths share is printed twice if it's short, and otherwise as a rule such as `word.1`.
- A note is listed even if it makes no difference to the grammar, or if the code settles it. A loop
  that reads nothing is taken to end. A note with no mark says so if it may change another's answer.
- A check that reads nothing is printed as its marks alone, as in `{ <if 1> <if 2> }`. It's left out if
  it's a loop or an option, and the items beside it have those marks.
- Inside a named helper, a test gets a note if it mentions no token, position, or argument that names
  one, or if it holds a token against a name whose value isn't in the file, as `token in self.inventory`
  does. So does a check that raises, in a function of the same class that the helper calls.
- A name that may mean several functions, as an overridden method does, is a choice among them, with a
  note. A method that only raises is left out if another overrides it.
- A `with` whose manager may read, refuse or catch has a `<note>` before and after its block. So does
  each turn of a loop that reads or leaves early, over a generator that reads or refuses.
- `with suppress(…)` is read as a `try` whose handler does nothing.
- A rule whose name looks like a kind of token has `()` after it.
- An alternative that only raises is no alternative, so it's neither printed nor warned about.
- A warning about a test inside a helper gives the line on which the rule calls that helper.
- A rule has at most six examples, and none if a bounded search finds no input for it. One that needs a
  kind to differ from a text that's spelled alike is left out.
- A peek more than 16 tokens ahead is a note. A definition that's nested more than about 75 blocks or
  115 operators deep is refused.
