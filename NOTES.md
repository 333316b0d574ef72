# Notes

## Rules that must always hold
1. Alternatives that lead to different code are printed in the order in which the parser tries them.
2. Every example can be derived from the printed grammar. A typed one is split as a checked line is.
3. A condition that depends on anything besides tokens appears as a note, and is never silently dropped.
4. The grammar leaves out nothing that the parser accepts, unless a note says so or README.md gives
   the limit.
5. An alternative is only called unreachable if no input reaches it. The limit is a rule or a named
   helper that returns a token's text, or `None` for another's token: that text is taken not to be
   missing or empty.
6. The parser is only read. It's never run or changed.
7. A note is only said to make no difference if it changes neither what's accepted nor what's read.
8. A line is only called refused if the parser refuses its tokens, and only said to fit if the parser
   accepts them, however the open notes go. The exceptions are what a note says the grammar leaves out,
   and README.md's limits on the grammar.
9. Every line that isn't blank is counted exactly once, and no line's verdict depends on another line.
10. `--typed` changes nothing outside the Examples section, and each rule keeps as many examples, in the
    same order.
11. A refusal's column, and what's expected there, don't depend on the tokens after the one found.
12. A constant or a variable is never given the value of another that only shares its name.

## Other rules

### Rules and how they're printed
- The parser is taken to be recursive descent that looks at tokens and then commits. Other styles are
  read as far as they can be, and the rest becomes notes.
- A function that only peeks or raises, or that's told what to read and calls no rule, is a helper,
  and is written out where it's called. Any other that consumes is a rule, named without its `parse_`,
  and with `()` after it if it looks like a kind of token.
- Code outside any function is the rule `top_level`, printed first, if it peeks or consumes, itself or
  through a helper. If it only calls rules, it's left out. Its variables are local, but for those that a
  function names, those in capitals, and those that are given one literal, which may be settings.
- A rule that's told what to read is printed once for each way that it's called, as `list(item, ",")`.
  If it calls itself, its tests of a nested list are notes, and so are those of a list with repeats if it
  has a `for`.
- A rule that returns `None` or `False` for another's token is printed without that case, and its
  callers have the option.
- Within one test, kinds may come before texts. A way that reads nothing may come last where the
  meaning is the same, as in `[ a ]`.
- Code that two paths share is printed twice if it's short, and otherwise as a rule such as `word.1`.
- An alternative that only raises is no alternative, so it's neither printed nor warned about.
- A warning about a test inside a helper gives the line on which the rule calls that helper.
- A rule has at most six examples, and none if a bounded search finds no input for it. One that needs a
  kind to differ from a text that's spelled alike is left out.

### Tokens
- A test of a token's kind or text against names that are written in the file is grammar. Any other
  question about a token, such as `peek().isalpha()`, is a note, and so is a peek more than 16 ahead.
- A token's kind is the token itself, `[0]`, or a field such as `.kind` or `.type`. Its text is `[1]`,
  or a field such as `.text` or `.value`. `field_named` in src/values.stet has them all.
- A token has one kind. If several attributes could be it, it's the first that's met, with `.tag`,
  `.category` and `.cat` last, and a test of another is a note. A class, with its subclasses, is a kind
  only if no field is tested as one.
- A `case` that names a value, as `Token("NAME", text)` does, is taken to fit every token's length, and
  its class too unless the `match` has cases for several.
- A name in capitals only settles a condition if it's an enum's member or is compared with a token. If
  tokens are compared with two enums' members of one name, each is printed with its enum, as `Open.PAREN`.
- `None`, `""` and `EOF` all mean the end. If a parser looks for `EOF` as well as one of the others,
  `EOF` is an ordinary token.
- In a parser that tests kinds, whether a token's text is missing or empty is a note, and not the end.
  A parser tests kinds if it tests a kind's field or a class, or holds a whole token against a name in
  capitals. A rule that always returns a text isn't then taken to return something true.

### Named helpers
- A named helper is taken to do what it was named for, and its own code says what its arguments and its
  result mean. A peek's number counts from its default, if it has one.
- It gives a token's text if its code returns that, or if it's a peek whose name ends in a text's field,
  as `peek_value` does. So `eat("CLASS") == "V"` is `CLASS:"V"`. A test of what a consuming helper makes
  from a text is a note.
- If it takes a kind or a text, a quoted word such as `">"` matches by either. The word is printed as a
  text if it's anywhere asked of a token that's known to have another kind. If both have quotes, the
  shorter is the text.
- To loop over a string is to search it, as `in` does. A string stays whole if the helper asks for its
  type or makes something else of it first, or if it's a name in capitals that a kind is looked for in.
- One given to `--consume` counts as `--accept` if its code answers a wrong token with `False` or `None`.
  It insists if it may raise, itself or in a function that it calls, or if a wrong token may lead to an
  error through any number of calls.
- A test inside it gets a note if it mentions no token, position, or argument that names one, or if it
  holds a token against a name whose value isn't in the file, as `token in self.inventory` does. So does
  a check that raises, in a function of the same class that the helper calls, or that it reaches through
  calls whose results aren't kept. Such a note says that the grammar leaves out what it changes, and
  there's no `<note>` at each call.

### Notes in the report
- A note is listed even if it makes no difference to the grammar, or if the code settles it. One with no
  mark says so if it may change another's answer. A loop that reads nothing is taken to end.
- A note on a missing text is worded as the parser writes it, as in `peek().value is not None`. Any
  other note on `a != b` asks whether `a == b`.
- A check that reads nothing is printed as its marks alone, as in `{ <if 1> <if 2> }`. It's left out if
  it's a loop or an option, and the items beside it have those marks.
- Code outside the file that isn't handed the parser, constructors that neither read nor can refuse, and
  functions that neither touch a token nor raise are taken not to affect the input. Conditions inside
  those get no note, and nor does code that can't be reached, or the making of an error that's being
  raised.
- A name that may mean several functions, as an overridden method does, is a choice among them, with a
  note. A method that only raises is left out if another overrides it.
- A `with` whose manager may read, refuse or catch has a `<note>` before and after its block. So does
  each turn of a loop that reads or leaves early, over a generator that reads or refuses.
- A function or a class that's only used as a decorator is no rule, and nor is its wrapper. Each use gets
  a note, with no `<note>` at each call. `rule = starred(rule)` counts as a use if both functions are in
  the file. A rule that only a decorator calls is still printed, but not first.

### Errors
- The stops are `quit`, `exit`, `sys.exit`, `os._exit` and `os.abort`, under any name that an import or
  an assignment gives them, but not where the file has its own `quit` or `exit`. For a stop with status 0,
  a rule's call of itself doesn't count, and `--start` doesn't change which rules are called.
- A `finally` with a `return`, `break` or `continue` that leaves it is a handler that catches
  everything, and its note has that statement's line. `with suppress(…)` is a `try` whose handler does
  nothing.
- A call is the making of an error if it's of a class whose name ends in `Error`, `Exception` or
  `Warning`, or is in such a call or in an error's own class, or runs straight on to a `raise`.

### Lookups
- A lookup is `table[key]`, `table.index(key)`, `table.pop(key)`, or an enum's `Arrow(key)` or
  `Arrow[key]`, where the key is a token or its kind or text. It's none if it has a default, as with a
  `defaultdict` or a `Counter`, if its result is called, or if only an error comes after it.
- It's reported as the test `key in table`, with an error if that fails. So it's grammar if the table is
  written in the file. It's a note wherever that test would be: once another token has been read after the
  key, if a rule returned the key, or if the table is set up in a constructor, made by a call or ever changed.
- It adds nothing if a handler for its error is round it, or round every call that leads there. Nor does it
  on a way that has passed an `in` or a lookup with the same key and with the table written alike. That's
  followed into the functions that a rule calls, but not back out of a rule, or through a variable that
  keeps the answer. Assigning the key doesn't count, so a lookup straight after that keeps its note.

### Loading the first token
- Where `--peek` names an attribute or a variable that the consuming helper fills, a function starts the
  input if it sets that to `None`, or sets afresh the stream that it's filled from. Its next consume, which
  may be in a helper that it calls, only loads the first token and reads nothing.
- That consume does read a token if the function first tests the attribute, gives it a token or calls a
  rule. So does one after the attribute is set to `None` partway through the input.
- If only some of the ways to a consume have started the input, and the grammar can't keep them apart,
  as in a loop, a note asks whether that consume only loads the first token.

### Constructors, other files and second parsers
- A constructor that reads, or that can refuse, is written out where its object is made, and is never a
  rule. It can refuse if it, or anything that it calls, raises, asserts or insists on a token. That covers
  `__init__`, `__new__` and a data class's `__post_init__`, even if they're inherited from a class in the
  file. A property's setter is reported like an ordinary function that's called at each assignment.
- A class is a parser if it has a consuming helper, or calls one through `self` and isn't lent a parser
  that's under way. Its constructor always starts the input, whatever `--peek` names. Unless that
  helper is seen to fill the peeked attribute straight from a stream, every consume there before the
  first test only loads.
- Imported code that's handed the parser is a `<note>`, unless it's the making of an error. The parser is
  any object that a helper is used on, such as `self`, `p` or `self.lexer`. Code that's neither in the
  file nor built into Python counts as imported, as a method of an unknown object does.
- When a rule that reads its own input calls a second parser, as in `Parser(token.text).feature()`, the call
  is a `<note>`, and the called rule is still printed. So is a call of a function that only makes a parser
  and calls it. A peek at a second parser's token is a note, and so is its constructor if that reads or
  tests one.
- A function with no input of its own takes the first parser that it makes for that, if it uses a
  helper or several rules on it. An object that's handed the parser or its stream shares its input.

### Checking lines
- The command exits with 2 and no report for a text under two kinds, a kind that the table lacks, an answer
  to a note that has no `<if>` or `<unless>`, both answers to one, `--answer` without `--check`, `--spell`
  with neither `--check` nor `--typed`, or a second `--check` or `--spell`.
- A character is a code point. A byte-order mark is dropped, and any Unicode space is blank. Spaces and tabs
  only part tokens, unless the grammar quotes them, and an unlisted text is its own kind.
- A kind in the table is written without quotes, even if the grammar quotes it, and `\n` may be a kind.
  To quote `"\n"` in the grammar doesn't make it a line's last token. Where the parser compares whole
  tokens, they're kinds, so `"p"` doesn't match a `p` that the table lists under `SEGMENT`.
- A token of a kind that means the end, as `EOF` or the one given to `--end` does, is the end if it's
  last. Earlier in the line it only looks like the end, and the rest still has to be read.
- A reading is one way for the parser to read a line, with no more going back than it does. It meets a
  note when the parser would ask it, so not in `a and b` once `a` has failed. A line depends on the open
  notes that its readings meet, but for those that have no mark in the grammar.
- A reading ends at a `<note>`, where it may succeed or fail, even if that note's `<if>` is answered. It
  also ends as soon as only errors lie ahead, so a token that's only read in order to raise an error is
  the one found, and is never expected.
- A reading that can't get out of a loop, or of a rule that calls itself, doesn't take the line. One
  that an open note may let out is taken to get out.
- A line is refused at the first token that no reading would get past, and what's expected is the tokens
  that one would get past in its place, or else `<impossible>`. To reach a `<note>` counts as getting past.
  Any tokens may follow, whether or not they're the line's own, but none comes after the end, unless a line
  can have a token that only looks like the end. So where the parser peeks ahead for `-` and `>`, `p f`
  expects `"-"`, and `p - f` is refused at `f`.
- `<end>` is expected if the tokens before the one found may be a whole input, with no `\n` added. It and
  the line's end are both in the column after the last character.
- A line may be meant for the `<shadowed>` alternatives by way of which the printed grammar derives it. It's
  derived as an example is, so a `<note>` reads nothing, but answers count. The warnings' lines for all its
  derivations are listed together.
- The key doesn't explain marks that only the checked lines use.

### Typed examples
- The tokens are side by side, with no space put in and nothing escaped. A quoted text is written as it is,
  and so is a space or a tab. A kind takes one of its texts in the table, even if it's quoted, as `"vowel"` is.
- A kind takes the first of its texts that keeps the tokens apart, and earlier tokens choose first. If
  the grammar or the parser wouldn't take that line, or it meets a note that the remark doesn't give,
  only texts that pass the same tests as the example's own tokens are used.
- A last token that can be the line's end is that, whatever else its kind lists, and is left off even if
  the table doesn't list `\n`. Such an example only fits, when it's checked, if the table does. An earlier
  one takes another of its kind's texts, if there is one.
- An example stays a list of tokens if it would be empty, or has `<other>`, a kind with no text that will
  do, an earlier line's end or a control character besides a tab. So it does if the table gives a quoted
  text the wrong kind, as when `NAME:"lang"` is wanted and `lang` isn't under `NAME`, or if no texts keep
  the tokens apart, as with `"-" ">"` where `"->"` is a text too.
