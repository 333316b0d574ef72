# Notes

## Rules that must always hold
1. Alternatives that lead to different code are printed in the order in which the parser tries them.
2. Every example can be derived from the printed grammar. A typed one is split as a checked line is.
3. A condition that depends on anything besides tokens appears as a note, and is never silently dropped.
4. The grammar leaves out nothing that the parser accepts, unless a note says so or README.md gives
   the limit.
5. An alternative is only called unreachable if no input reaches it. The limit is a rule or a named
   helper that returns a token's text, or `None` for another's token: that text is taken not to be
   missing or empty.
6. The parser is only read. It's never run or changed.
7. A note is only said to make no difference if it changes neither what's accepted nor what's read.
8. A line is only called refused if the parser refuses its tokens, and only said to fit if the parser
   accepts them, however the open notes go. The exceptions are what a note says the grammar leaves out,
   and README.md's limits on the grammar.
9. Every line that isn't blank is counted exactly once, and no line's verdict depends on another line.
10. `--typed` changes nothing outside the Examples section, and each rule keeps as many examples, in the
    same order.
11. A refusal's column, and what's expected there, don't depend on the tokens after the one found.
12. A constant or a variable is never given the value of another that only shares its name.

## Other rules
- The parser is taken to be recursive descent that looks at tokens and then commits. Other styles are
  read as far as they can be, and the rest becomes notes.
- A test of a token's kind or text against names that are written in the file is grammar. Any other
  question about a token, such as `peek().isalpha()`, is a note.
- `self.tok = None` partway through the input drops a token, so the consume after it reads one.
- Within one test, kinds may come before texts. A way that reads nothing may come last where the
  meaning is the same, as in `[ a ]`.
- A decorator, and a setting inside a named helper, get a note that says the grammar leaves out what
  they change, and no `<note>` at each call.
- A rule that only a decorator calls is still printed, but not first. `rule = starred(rule)` counts as a
  decorator if both functions are in the file, and so does a class that's only used as one.
- If tokens are compared with two enums' members of one name, each is printed with its enum, as
  `Open.PAREN`.
- A name in capitals that's imported or comes from a call is a kind, with no note.
- A named peek with no argument gives the next token.
- A token's kind is the token itself, `[0]`, or a field such as `.kind` or `.type`. Its text is `[1]`,
  or a field such as `.text` or `.value`. `field_named` in src/values.stet has them all. A peek
  whose name ends in one of the latter, as `peek_value` does, gives the text, and so does any named
  helper whose code returns it. A test of what a consuming helper makes from a text is a note.
- With a named helper that takes a kind or a text, a quoted word is printed as a text if it's anywhere
  asked of a token that's known to have another kind. If both have quotes, the shorter is the text.
- A token has one kind. If several attributes could be it, it's the first that's met, with `.tag`,
  `.category` and `.cat` last, and a test of another is a note. A class, with its subclasses, is a kind
  only if no field is tested as one.
- A `case` that names a value, as `Token("NAME", text)` does, is taken to fit every token's length, and
  its class too unless the `match` has cases for several.
- A name in capitals only settles a condition if it's an enum's member or is compared with a token.
- `peek() in "aeiou"` means one of those characters, and not a longer piece of the string. So does
  `eat("aeiou")` if the helper searches its argument or loops over it, unless it asks for its type or
  makes something else of it first, even if it's the token's kind that's looked for. A name in capitals
  that a kind is looked for in is that kind.
- `None`, `""` and `EOF` all mean the end. If a parser looks for `EOF` as well as one of the others,
  `EOF` is an ordinary token. Consuming at the end of the input reads nothing, and isn't an error.
- In a parser that tests kinds, whether a token's text is missing or empty is a note, and not the end.
  A parser tests kinds if it tests a kind's field or a class, or holds a whole token against a name in
  capitals. A rule that always returns a text isn't then taken to return something true.
- If a rule or a named helper returns a token's text, or `None` for another's token or for the end, a
  test of its result only asks whether it found its token.
- A note on a missing text is worded as the parser writes it, as in `peek().value is not None`. Any
  other note on `a != b` asks whether `a == b`.
- `quit`, `exit`, `sys.exit`, `os._exit` and `os.abort` are errors, under any name that an import or an
  assignment gives them, but not where the file has its own `quit` or `exit`.
- In the body of a rule that no other rule calls, or at the top level, a stop whose status is written
  as 0 is a return. Every other stop is an error, even `sys.exit()` or `raise SystemExit(0)`. `--start`
  doesn't change which rules are called.
- A `finally` with a `return`, `break` or `continue` that leaves it is a handler that catches
  everything. Its note has that statement's line.
- A named helper is taken to do what it was named for. One given to `--consume` counts as `--accept`
  if its code answers a wrong token with `False` or `None`. It doesn't if it may raise, itself or in a
  function that it calls, or if a wrong token may lead to an error through any number of calls.
- If only some of the ways to a consume have started the input, and the grammar can't keep them apart,
  as in a loop, a note asks whether that consume only loads the first token.
- Code outside the file that isn't handed the parser, constructors that neither read nor can refuse, and
  functions that neither touch a token nor raise are taken not to affect the input. Conditions inside
  those get no note, and nor does code that can't be reached, or the making of an error that's being
  raised.
- The parser is any object that a helper is used on, such as `self`, `p` or `self.lexer`. Code that's
  neither in the file nor built into Python counts as imported, as a method of an unknown object does.
- A call is the making of an error if it's of a class whose name ends in `Error`, `Exception` or
  `Warning`, or is in such a call or in an error's own class, or runs straight on to a `raise`.
- A constructor can refuse if it, or anything that it calls, raises, asserts or insists on a token. One
  that can refuse, or that reads, is written out where its object is made, and is never a rule.
- A class is a parser if it has a consuming helper, or calls one through `self` and isn't lent a parser
  that's under way. Its constructor always starts the input, whatever `--peek` names. Unless that
  helper is seen to fill the peeked attribute straight from a stream, every consume there before the
  first test only loads.
- A peek at a second parser's token is a note, and so is its constructor if that reads or tests one.
  A function with no input of its own takes the first parser that it makes for that, if it uses a
  helper or several rules on it. An object that's handed the parser or its stream shares its input.
- A function that only makes a parser and calls it is printed as if that were its own input. A call of
  that function, from a rule that reads its own, is a second parser's, and is a note.
- `top_level` is printed first. Its variables are local, but for those that a function names, those in
  capitals, and those that are given one literal, which may be settings.
- A function that only peeks or raises, or that's told what to read and calls no rule, is a helper,
  and is written out where it's called. Any other that consumes is a rule, named without its `parse_`.
- A rule that's told what to read is printed once for each way that it's called, as `list(item, ",")`.
- A rule that calls itself and has a `for` isn't told a list that has repeats, and no rule that calls
  itself is told a nested one. Its tests of such a list are notes.
- A rule that returns `None` or `False` for another's token is printed without that case, and its
  callers have the option.
- Code that two paths share is printed twice if it's short, and otherwise as a rule such as `word.1`.
- A note is listed even if it makes no difference to the grammar, or if the code settles it. A loop
  that reads nothing is taken to end. A note with no mark says so if it may change another's answer.
- A check that reads nothing is printed as its marks alone, as in `{ <if 1> <if 2> }`. It's left out if
  it's a loop or an option, and the items beside it have those marks.
- Inside a named helper, a test gets a note if it mentions no token, position, or argument that names
  one, or if it holds a token against a name whose value isn't in the file, as `token in self.inventory`
  does. So does a check that raises, in a function of the same class that the helper calls, or that it
  reaches through calls whose results aren't kept.
- A name that may mean several functions, as an overridden method does, is a choice among them, with a
  note. A method that only raises is left out if another overrides it.
- A `with` whose manager may read, refuse or catch has a `<note>` before and after its block. So does
  each turn of a loop that reads or leaves early, over a generator that reads or refuses.
- A lookup is `table[key]`, `table.index(key)`, `table.pop(key)`, or an enum's `Arrow(key)` or
  `Arrow[key]`. It's none if the table is a list, a `defaultdict` or a `Counter`, if it's anywhere in what's
  assigned to or deleted, if its result is called, or if only an error comes after it.
- A lookup's test has passed on each way to it that has an `in` or a lookup with the same key and with the
  table written alike. That's followed into the functions that a rule calls, but not back out of a rule.
  Nothing else excuses it, so a lookup straight after its key is assigned has its note.
- A lookup's error is caught if a handler for it is round the lookup, or round every call that leads there.
- `with suppress(…)` is read as a `try` whose handler does nothing.
- A rule whose name looks like a kind of token has `()` after it.
- An alternative that only raises is no alternative, so it's neither printed nor warned about.
- A warning about a test inside a helper gives the line on which the rule calls that helper.
- A rule has at most six examples, and none if a bounded search finds no input for it. One that needs a
  kind to differ from a text that's spelled alike is left out.
- A peek more than 16 tokens ahead is a note. Code that's nested more than about 75 blocks or 115
  operators deep is refused.

## Rules for checking lines
- A reading ends at a `<note>`, and meets no notes beyond it. That note is open even if its `<if>` is
  answered.
- A reading meets a note when the parser would ask it, so not in `a and b` once `a` has failed. A note
  that has no mark in the grammar is never listed.
- A reading ends as soon as only errors lie ahead. So a token that's only read in order to raise an
  error is the one found, and is never expected.
- A reading that can't get out of a loop, or of a rule that calls itself, doesn't take the line. One
  that an open note may let out is taken to get out.
- A token is got past, or expected, if a reading would get past it with some tokens after it, whether or
  not they're the line's own. None of those comes after the end, unless a line can have a token that only
  looks like the end.
- A token that leads a reading to a `<note>` counts as getting further. If no token would, what's
  expected is `<impossible>`.
- `<end>` is expected if the tokens before the one found may be a whole input, with no `\n` added.
- A line only ends in `"\n"` if the table lists `\n`, even if the grammar quotes it.
- A character is a code point, and texts aren't normalized. The line's end and `<end>` are both in the
  column after the last character. A byte-order mark is dropped, and any Unicode space is blank.
- A kind in the table is written without quotes, even if the grammar quotes it, and `\n` may be a kind.
  Where the parser compares whole tokens, they're kinds, so `"p"` doesn't match a `p` that the table
  lists under `SEGMENT`.
- A token of a kind that means the end, as `EOF` or the one given to `--end` does, is the end if it's
  last. Earlier in the line it only looks like the end, and the rest still has to be read.
- For shadows, a line is derived from the printed grammar as an example is, so a `<note>` reads
  nothing, but answers count. The lines of all its derivations are listed together.
- The key doesn't explain marks that only the checked lines use.

## Rules for typed examples
- A kind takes the first of its texts that keeps the tokens apart, and earlier tokens choose first. If
  the grammar or the parser wouldn't take that line, or it meets a note that the remark doesn't give,
  only texts that pass the same tests as the example's own tokens are used.
- If no texts keep the tokens apart, the example stays a list of tokens. No space is put in.
- A quoted text isn't typed if the table gives it the wrong kind, as when `NAME:"lang"` is wanted and
  `lang` isn't listed under `NAME`.
- A last `"\n"` is left off even if the table doesn't list `\n`.
- A quoted kind that the table lists, such as `"vowel"`, is written as one of its texts.
- A last token that can be the line's end is that, whatever else its kind lists. An earlier one takes
  another of its kind's texts, if there is one.
- A space or a tab is written as it is. A text with any other control character can't be typed.
