# Reviews

Bugs 1, 2, 3, 9, 10, 11 and 19 are fixed, and so is the gap about a lookup that refuses a token. The rest
are open.

## 2027-01-09, of f364a9d

I ran about 110 small hand-written parsers in Python on every line of up to four tokens, and compared
that with `--check`. I also tried `--typed` and `--check` on odd texts, CRLF, byte-order marks, empty,
piped and non-UTF-8 files, a parser cut short, doubled or linked, 50,000 lines, a line of 12,800 tokens
and inventories of up to 1,500 segments. There was no panic, and no fault in `--typed` or in a refusal's
column. The bugs are all in how the parser is read. "Rule N" is one of NOTES.md's that must always hold.

Each parser below is this class with the methods shown, and is run with
`--peek peek --consume advance --check lines.txt`:

    class Parser:
        def __init__(self, tokens): self.tokens, self.pos = tokens, 0
        def peek(self): return self.tokens[self.pos] if self.pos < len(self.tokens) else None
        def advance(self): self.pos += 1; return self.tokens[self.pos - 1]
        def accept(self, t): return self.peek() == t and self.advance()
        def expect(self, t):
            if not self.accept(t): raise SyntaxError(t)

Those that have an `eat` keep only `__init__` and `peek`, and their tokens have a `.kind` and a `.text`.
They're run with `--consume eat`, and a `--spell` table of the lines `SEG p`, `CLASS V C` and `ARROW >`.

### Bugs, worst first

**1. A named helper that returns or matches a token's text gives a false warning and wrong verdicts.**

    def eat(self, kind):
        tok = self.tokens[self.pos]
        if tok.kind != kind: raise SyntaxError(kind)
        self.pos += 1
        return tok.text
    def top(self):
        if self.eat("CLASS") == "V": self.eat("ARROW")
        self.eat("SEG")

- Right: Python accepts `V>p` and refuses `Vp`, and nothing is shadowed (rules 4, 5 and 8).
- Got: `top = &CLASS ( <shadowed> "V" ARROW | CLASS ) SEG`, and a warning that the alternative for `"V"`
  is never reached. `V>p` is refused and `Vp` fits, with no note.
- Likewise, with an `eat(want)` that raises `if tok.kind != want and tok.text != want`, Python accepts
  `CV` for `self.eat("CLASS"); self.eat("V")`. The program says `found "V", expected "V"`.

**2. A second `for` with the same variable is given the first loop's last token.**

    def top(self):
        for mark in ("*", "?"): self.accept(mark)
        self.expect("p")
        for mark in "ːʰ": self.accept(mark)

- Right: Python accepts `pʰ`, and doesn't read the `?` of `p?` (rules 4 and 8).
- Got: `top = [ "*" ] [ "?" ] "p" { <if 1> [ "?" ] }`, with the example `"p" "?"`. `pʰ` is refused with
  `expected "?" | <end>`. It's the same if the second loop is over a setting, such as `self.closers`.

**3. A comprehension's variable replaces a local of the same name, and alternatives vanish.**

    def top(self):
        tok = self.peek()
        wanted = ", ".join(repr(tok) for tok in ("*", "p"))
        if tok == "*": self.advance(); self.expect("p")
        elif tok == "p": self.advance()
        else: raise SyntaxError(wanted)

- Right: `top = "*" "p" | "p"`, since Python leaves `tok` as it was (rules 4 and 8).
- Got: `top = <any>`, with both tests called "settled by the code". `*p` is refused, and `*` and `x` fit.

**4. A rule that replaces or inserts a token gets no note.**

    def top(self):
        self.expect("p")
        if self.peek() == "→": self.tokens[self.pos] = ">"
        self.expect(">")

- Right: Python accepts `p→`, so the grammar has it or a note says that it's left out (rules 4 and 8).
- Got: `top = "p" ">"` with no note, and `p→` is refused. With `self.tokens.insert(self.pos, …)`, the
  code that reads the new token is also called never reached (rule 5).

**5. A consuming helper that lets a wrong token go is taken to insist.**

    def eat(self, kind):
        if self.peek().kind == kind: self.pos += 1
    def top(self): self.eat("CLASS"); self.eat("SEG")

- Right: Python accepts `p`. NOTES.md counts a helper that answers a wrong token with `None` as `--accept`.
- Got: `top = CLASS SEG` with no note, and `p` is refused. It's the same with an `else` that prints a warning.

**6. A string enum's member isn't matched with its value.** Here `class Mark(str, Enum)` has
`STAR = "*"` and `PLUS = "+"`, and there's no `--check`.

    def top(self):
        if self.peek() in (Mark.STAR, Mark.PLUS):
            if self.advance() == "*": self.expect("p")

- Right: no warning, since `Mark.STAR == "*"`, and so `*p` reaches the inner branch (rule 5).
- Got: `the alternative for "*" is never reached, because line 13 rules out "*"`.

**7. An imported container is taken to be true even when it's empty.** `Counter` is from `collections`.

    def top(self):
        if self.marks(): self.expect("p")
    def marks(self):
        found = []
        while self.peek() == "+": found.append(self.advance())
        return Counter(found)

- Right: with no `+`, Python reads nothing, so `p` doesn't fit (rules 4 and 8).
- Got: `top = marks "p"`, with the test called "settled by the code", and `p` fits.

**8. A generator that's given to `next` is run to its end.**

    def top(self): next(self.items()); self.expect(">")
    def items(self):
        self.expect("p"); yield
        self.expect("t"); yield

- Right: Python accepts `p>` and refuses `pt>`. README.md only excuses a generator that's kept in a variable.
- Got: `top = items ">"` and `items = "p" "t"`, with no note. `p>` is refused and `pt>` fits.

### Known gaps, for the owner to decide

README.md or NOTES.md allows each of these. I tried each, and it gave a wrong answer with no note.
- A named helper that skips tokens, as an `advance` that steps over `.` does: `p.a` is refused, though
  the parser takes it. This is a common way to skip spaces and comments.
- A lookup that refuses a token, as in `self.classes[self.advance()]` or `Mark(self.advance())`: the
  grammar has `<any>`, and a line with an undefined class fits, though the parser raises an error.
- A space can't be listed in the table, so a parser that needs a kind such as `WS` has `p >` refused.
- A quoted `"ng"` anywhere in the grammar makes `ng` one token everywhere. So `ngang>` is refused by
  `{ "n" | "g" | "a" } [ "ng" ] ">"`, which is wrong if the parser's lexer gives single characters.
- An unused rule above the real start is the one that lines are checked against. Only the heading,
  "Lines, read as …", shows it.
- An error message followed by `sys.exit(0)` makes the line fit, and a success by `sys.exit()` is refused.
- `p>` fits `advance(); expect(">"); advance()`, though the parser runs off its list of tokens.
- A second named peek that looks further, with no argument, gets a live alternative called never reached.
- A first token that's loaded in a rule, and not in the constructor, adds an `<any>`, so `p` is refused.
- `SEP = os.environ.get(…)` is printed as a kind, and imported code that's handed only `self.tokens`, or
  the pause in a generator that's kept in a variable, is left out. Lines that need them are refused.

## 2027-01-09, of 2ebb0c8

This looks where the review above didn't: names that collide, constants that change, the arguments and
results of named helpers, and input that's moved without one. I ran about 90 hand-written parsers in
Python on every line of up to four tokens, and compared that with `--check`, which found the bugs below.
I found nothing wrong in the verdicts of 7,000 random parsers that mix loops, `try`, stored tokens and
rules' results. There was no panic, there or in 43 files of Python's library and packages. Wide, deep and
far-peeking grammars took under 2 s. A line of 3,000 tokens took 14 s in an ambiguous grammar with a shadow.

Each parser is the class above, with the same options. One that has an `eat` keeps only `__init__` and
`peek`, and is run with `--consume eat`. Where there are kinds, tokens have a `.kind`, `peek` gives an
`EOF` token at the end, `accept` compares the kind, and the table is `SEG p` and `ARROW >`. There's no
note unless one is mentioned.

### Bugs, worst first

**9. An enum's member is replaced by another class's constant of the same name.**

    class Kind(Enum): SEG = 1; ARROW = 2
    class Lexer: SEG = "[a-z]"; ARROW = "-?>"
    def top(self): self.expect(Kind.SEG); self.expect(Kind.ARROW); self.expect(Kind.SEG)

- Right: `top = SEG ARROW SEG`, as is printed once `Lexer` is deleted. Python accepts `p>p` (rules 4 and 8).
- Got: `top = "[a-z]" "-?>" "[a-z]"`, and `p>p` is refused. If two such constants are equal, as in a
  class of colors, a live alternative is called never reached (rule 5).

**10. A helper that insists is taken to be optional if its error is raised two calls away.**

    def eat(self, kind):
        if self.peek().kind == kind: self.pos += 1; return True
        self.unexpected(kind)
    def unexpected(self, kind): self.error("expected " + kind)
    def error(self, message): raise SyntaxError(message)
    def top(self): self.eat("SEG"); self.eat("ARROW"); self.eat("SEG")

- Right: `top = SEG ARROW SEG`, as is printed if `eat` calls `error` itself. Python refuses `p>` (rule 8).
- Got: `top = [ SEG ] [ ARROW ] [ SEG ]`, and `p`, `>` and `p>` all fit.

**11. A string of characters that's given to a named helper is taken for one token.**

    def eat(self, chars):
        if self.peek() not in chars: raise SyntaxError(chars)
        self.pos += 1
    def top(self): self.eat("ptk"); self.eat(">"); self.eat("aeiou")

- Right: Python accepts `p>a`, and NOTES.md says that `peek() in "aeiou"` means one of those characters.
- Got: `top = "ptk" ">" "aeiou"`, and `p>a` is refused. It's the same for a helper given to `--accept`.

**12. Going back to the start is missed if it's the first thing that a called rule does.**

    def top(self): self.scan(); self.change()
    def scan(self):
        while self.peek() is not None: self.advance()
    def change(self): self.pos = 0; self.expect("p"); self.expect(">")

- Right: Python accepts `p>`, so there's a `<note>` for the move, and no warning (rules 4, 5 and 8).
- Got: `top = scan <shadowed> change`, with "change can never match here". Every line is refused.

**13. A kind that's looked for in a string of capitals is compared with the whole string.** The table is
`C p` and `V a`.

    def top(self):
        while self.peek().kind in "CV": self.advance()
        self.expect(">")

- Right: `top = { C | V } ">"`. Python accepts `pa>`, and `in` means one of the characters (rules 4 and 8).
- Got: `top = { CV } ">"`, and the table is refused for lacking `CV`. Once that's added, `pa>` is refused.

**14. An `advance` that returns the new next token is taken to return the one that it read.**

    def advance(self):
        self.pos += 1
        return self.tokens[self.pos] if self.pos < len(self.tokens) else None
    def top(self):
        if self.peek() != "p": raise SyntaxError
        if self.advance() == ">": self.advance()

- Right: `top = "p" [ ">" ]`, with no warning. Python accepts `p>` (rules 5 and 8).
- Got: `the alternative for ">" is never reached`, and `p>` is refused.

**15. Tokens that are taken straight from the stream are left out.** Here the only helper is `advance`,
which is `self.tok = next(self.it, None)`. The constructor calls it once, and the option is `--peek tok`.

    def top(self):
        if self.tok != "p": raise SyntaxError
        self.advance()
        if self.tok == ";":  # The rest is a comment.
            for _ in self.it: pass
            self.advance()

- Right: Python accepts `p;t`, so the grammar has it or a note says that it's left out (rules 4, 7 and 8).
- Got: `top = "p" [ ";" ]`, and `p;t` is refused. The loop's note says that it "makes no difference".
  There's no note at all for `list(self.it)` or `next(self.it)`, for `next(self)` or `list(self)` where the
  parser's `__next__` or `__iter__` consumes, or for `self.tokens.clear()` where `advance` pops that list.

**16. A named helper's other ways of asking for tokens are misread** (rules 4, 5 and 8).
- With `def eat(self, kind="SEG")`, `self.eat(); self.eat("ARROW"); self.eat()` is printed as
  `<any> ARROW <any>`. So `>>>` fits, though `eat` refuses it. A kind written as `eat(1)` is `<any>` too.
- With `--peek at`, where `at(*seq)` compares the next few tokens with `seq`, `at("-", ">")` is taken for
  either one. A later `elif self.at("-")` is called never reached, though the line `-` reaches it.

**17. A rule that's replaced by an assignment isn't noticed, and its setting is said not to matter.**

    def top(self):
        if self.legacy: self.element = self.old_element
        self.element()
    def element(self): self.expect("p")
    def old_element(self): self.expect("t")

- Right: with `legacy` set, Python accepts `t` and refuses `p`, so both depend on it (rules 4, 7 and 8).
- Got: `top = element`, and the note on `self.legacy` "makes no difference". `t` is refused and `p` fits.

**18. A constant keeps the value that's written for it, though the file changes it** (rules 1, 4 and 8).
- After `try: from inventory import VOWELS` and `except ImportError: VOWELS = "aeiou"`, the test
  `peek() in VOWELS` is printed as those five. A line with a vowel that only `inventory` has is refused.
- After `MARKS = ["?", "*"]; MARKS.sort()`, the loop `for m in MARKS: self.accept(m)` is printed as
  `[ "?" ] [ "*" ]`. Python accepts `*?` and not `?*`, and the verdicts are the other way round.

**19. A nested function is given a global's value in place of its outer function's variable.** The file
also has `sep = ","` at its top level.

    def top(self): self.pair(">")
    def pair(self, sep):
        def rest(): self.expect(sep); self.expect("p")
        self.expect("p"); rest()

- Right: Python accepts `p>p` and refuses `p,p` (rules 4 and 8).
- Got: `rest = "," "p"`, so `p>p` is refused and `p,p` fits.

**20. Three smaller ones,** of which the first two are near to bugs 6 and 8.
- In a plain `Enum` with `SEG = "seg"`, a test of `.kind.value == "seg"` inside one that lets `Kind.SEG`
  through is called never reached, though every `SEG` passes it (rule 5).
- `next(filter(None, (self.accept(t) for t in ("p", "t"))), None)` is printed as `[ "p" ] [ "t" ]`, so `pt`
  fits. Python stops after `p`. And `next(t for t in ("p", "t") if self.accept(t))` is printed as an
  option, though Python raises an error if neither comes (rule 8).
- With `SEG, CLASS, ARROW = range(3)`, a rule that returns its token's kind is taken to return something
  true. After `if self.kind(): self.expect(ARROW)`, `p` is refused, though `SEG` is 0 and Python accepts it.

### More known gaps, for the owner to decide

README.md or NOTES.md allows each of these, or leaves it open. Each gave a wrong answer with no note.
- Only raising or stopping counts as a refusal. If the start is `return accept("p") and accept(">") and
  accept("t")`, then `p` and `p>` fit. So do lines for which the parser adds to `self.errors`, or calls an
  imported `fail("…")` that raises. Such a parser's bad lines are only counted, as fitting.
- Texts aren't normalized. An `ā` that's stored as `a` and a macron is refused with `found "a", expected
  "ā"`. That's wrong if the parser's lexer normalizes, and the two look the same in an editor.
- `[0]` is always a token's kind. So `peek()[0] == "a"` on plain strings is taken to rule out `aː`, with a
  false warning, and tokens that are `(text, kind)` have their valid lines refused.
- `.text` and `.value` are one field. If a token's value differs from its text, a test of one inside a test
  of the other is called never reached.
- A `peek(2)` that gives the next two characters is taken to look further. `peek(2) == "->"` is printed as
  `<any> "->"`, and the line that has the arrow there is refused.
- `peek() in "aeiou"` is also true in Python of the token `ae`, whose line is refused, and of a `""` at the
  end, which can make the parser raise an error on a line that fits.
- What a named helper does to a token before comparing it is left out. If `eat` compares `peek().lower()`,
  `P` is refused for `eat("p")`.
