# Reviews

## 2027-01-09, of f364a9d

I ran about 110 small hand-written parsers in Python on every line of up to four tokens, and compared
that with `--check`. I also tried `--typed` and `--check` on odd texts, CRLF, byte-order marks, empty,
piped and non-UTF-8 files, a parser cut short, doubled or linked, 50,000 lines, a line of 12,800 tokens
and inventories of up to 1,500 segments. There was no panic, and no fault in `--typed` or in a refusal's
column. The bugs are all in how the parser is read. "Rule N" is one of NOTES.md's that must always hold.

Each parser below is this class with the methods shown, and is run with
`--peek peek --consume advance --check lines.txt`:

    class Parser:
        def __init__(self, tokens): self.tokens, self.pos = tokens, 0
        def peek(self): return self.tokens[self.pos] if self.pos < len(self.tokens) else None
        def advance(self): self.pos += 1; return self.tokens[self.pos - 1]
        def accept(self, t): return self.peek() == t and self.advance()
        def expect(self, t):
            if not self.accept(t): raise SyntaxError(t)

Those that have an `eat` keep only `__init__` and `peek`, and their tokens have a `.kind` and a `.text`.
They're run with `--consume eat`, and a `--spell` table of the lines `SEG p`, `CLASS V C` and `ARROW >`.

### Bugs, worst first

**1. A named helper that returns or matches a token's text gives a false warning and wrong verdicts.**

    def eat(self, kind):
        tok = self.tokens[self.pos]
        if tok.kind != kind: raise SyntaxError(kind)
        self.pos += 1
        return tok.text
    def top(self):
        if self.eat("CLASS") == "V": self.eat("ARROW")
        self.eat("SEG")

- Right: Python accepts `V>p` and refuses `Vp`, and nothing is shadowed (rules 4, 5 and 8).
- Got: `top = &CLASS ( <shadowed> "V" ARROW | CLASS ) SEG`, and a warning that the alternative for `"V"`
  is never reached. `V>p` is refused and `Vp` fits, with no note.
- Likewise, with an `eat(want)` that raises `if tok.kind != want and tok.text != want`, Python accepts
  `CV` for `self.eat("CLASS"); self.eat("V")`. The program says `found "V", expected "V"`.

**2. A second `for` with the same variable is given the first loop's last token.**

    def top(self):
        for mark in ("*", "?"): self.accept(mark)
        self.expect("p")
        for mark in "ːʰ": self.accept(mark)

- Right: Python accepts `pʰ`, and doesn't read the `?` of `p?` (rules 4 and 8).
- Got: `top = [ "*" ] [ "?" ] "p" { <if 1> [ "?" ] }`, with the example `"p" "?"`. `pʰ` is refused with
  `expected "?" | <end>`. It's the same if the second loop is over a setting, such as `self.closers`.

**3. A comprehension's variable replaces a local of the same name, and alternatives vanish.**

    def top(self):
        tok = self.peek()
        wanted = ", ".join(repr(tok) for tok in ("*", "p"))
        if tok == "*": self.advance(); self.expect("p")
        elif tok == "p": self.advance()
        else: raise SyntaxError(wanted)

- Right: `top = "*" "p" | "p"`, since Python leaves `tok` as it was (rules 4 and 8).
- Got: `top = <any>`, with both tests called "settled by the code". `*p` is refused, and `*` and `x` fit.

**4. A rule that replaces or inserts a token gets no note.**

    def top(self):
        self.expect("p")
        if self.peek() == "→": self.tokens[self.pos] = ">"
        self.expect(">")

- Right: Python accepts `p→`, so the grammar has it or a note says that it's left out (rules 4 and 8).
- Got: `top = "p" ">"` with no note, and `p→` is refused. With `self.tokens.insert(self.pos, …)`, the
  code that reads the new token is also called never reached (rule 5).

**5. A consuming helper that lets a wrong token go is taken to insist.**

    def eat(self, kind):
        if self.peek().kind == kind: self.pos += 1
    def top(self): self.eat("CLASS"); self.eat("SEG")

- Right: Python accepts `p`. NOTES.md counts a helper that answers a wrong token with `None` as `--accept`.
- Got: `top = CLASS SEG` with no note, and `p` is refused. It's the same with an `else` that prints a warning.

**6. A string enum's member isn't matched with its value.** Here `class Mark(str, Enum)` has
`STAR = "*"` and `PLUS = "+"`, and there's no `--check`.

    def top(self):
        if self.peek() in (Mark.STAR, Mark.PLUS):
            if self.advance() == "*": self.expect("p")

- Right: no warning, since `Mark.STAR == "*"`, and so `*p` reaches the inner branch (rule 5).
- Got: `the alternative for "*" is never reached, because line 13 rules out "*"`.

**7. An imported container is taken to be true even when it's empty.** `Counter` is from `collections`.

    def top(self):
        if self.marks(): self.expect("p")
    def marks(self):
        found = []
        while self.peek() == "+": found.append(self.advance())
        return Counter(found)

- Right: with no `+`, Python reads nothing, so `p` doesn't fit (rules 4 and 8).
- Got: `top = marks "p"`, with the test called "settled by the code", and `p` fits.

**8. A generator that's given to `next` is run to its end.**

    def top(self): next(self.items()); self.expect(">")
    def items(self):
        self.expect("p"); yield
        self.expect("t"); yield

- Right: Python accepts `p>` and refuses `pt>`. README.md only excuses a generator that's kept in a variable.
- Got: `top = items ">"` and `items = "p" "t"`, with no note. `p>` is refused and `pt>` fits.

### Known gaps, for the owner to decide

README.md or NOTES.md allows each of these. I tried each, and it gave a wrong answer with no note.
- A named helper that skips tokens, as an `advance` that steps over `.` does: `p.a` is refused, though
  the parser takes it. This is a common way to skip spaces and comments.
- A lookup that refuses a token, as in `self.classes[self.advance()]` or `Mark(self.advance())`: the
  grammar has `<any>`, and a line with an undefined class fits, though the parser raises an error.
- A space can't be listed in the table, so a parser that needs a kind such as `WS` has `p >` refused.
- A quoted `"ng"` anywhere in the grammar makes `ng` one token everywhere. So `ngang>` is refused by
  `{ "n" | "g" | "a" } [ "ng" ] ">"`, which is wrong if the parser's lexer gives single characters.
- An unused rule above the real start is the one that lines are checked against. Only the heading,
  "Lines, read as …", shows it.
- An error message followed by `sys.exit(0)` makes the line fit, and a success by `sys.exit()` is refused.
- `p>` fits `advance(); expect(">"); advance()`, though the parser runs off its list of tokens.
- A second named peek that looks further, with no argument, gets a live alternative called never reached.
- A first token that's loaded in a rule, and not in the constructor, adds an `<any>`, so `p` is refused.
- `SEP = os.environ.get(…)` is printed as a kind, and imported code that's handed only `self.tokens`, or
  the pause in a generator that's kept in a variable, is left out. Lines that need them are refused.
