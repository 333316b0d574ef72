import ./samples { grammar_of, recovery_of }

fn warned(source: Str) -> List<Text> {
  recovered = recovery_of(source)
  warnings(recovered.parser, recovered.shadows)
}

test "an alternative may be shadowed wholly or in part" {
  source = """
    def rule():
        if peek() in "ab": advance()
        elif peek() in "bc": advance(), advance()
        elif peek() in "ac": advance(), rule()
        else: raise E
    """
  expect warned(source) == [
    `line 3, in rule: this alternative is never reached on "b", because line 2 takes "b" first.`,
    `line 4, in rule: the alternative for "a" or "c" is never reached, `
      + `because line 2 takes "a" first, and line 3 takes "c" first.`,
  ]
  expect grammar_of(source)
    == `rule = "a" | "b" | ( "b" | "c" ) <any> | <shadowed> ( "a" | "c" ) rule`
}

test "a choice in a caller can shadow one in its callee" {
  expect warned("""
    def element():
        if not accept("#"): segment()
    def segment():
        if accept("a"): return
        if accept("#"): return segment()
        raise E
    """)
    == [
      `line 2, in element: segment is never tried on "#", because line 2 takes "#" first.`,
      `line 5, in segment: the alternative for "#" is never reached, `
        + `because line 2 in element takes "#" first.`,
    ]
}

test "a loop leaves none of its tokens for what follows" {
  expect warned("""
    def rule():
        many()
        if accept("!"): expect("b")
        else: one()
    def many():
        while accept("a"): pass
    def one(): expect("a")
    """)
      .first()
    == `line 4, in rule: one can never match here, because line 6 in many takes "a" first.`
}

test "an else that nothing is left for, and a test that its surroundings rule out" {
  expect warned("""
    def rule():
        if peek() == "a":
            if accept("b"): return
        elif peek() != "a": advance()
        else:
            rule()
    """)
    == [
      `line 3, in rule: the alternative for "b" is never reached, because line 2 rules out "b".`,
      `line 6, in rule: this alternative is never reached, because line 2 takes "a" first.`,
    ]
}

test "nothing is shadowed by a choice that also depends on something else" {
  expect warned("""
    def rule(self):
        if peek() == "a" and self.strict: advance()
        elif peek() == "a" and peek(1) == "b": advance(), advance()
        elif peek().text == "x": advance()
        elif peek() == "a": accept("a"), item()
        elif peek() == "c": item()
    def item():
        if at_end(): return
        expect("a", "c")
    """)
    .is_empty()
}

test "a warning gives the line of the test that's at fault" {
  expect warned("""
    def rule():
        if peek() == "c": raise E
        elif peek(1) == "a":
            accept("c")
        if peek() == "a" and peek() == "b": advance()
    """)
    == [
      `line 4, in rule: the alternative for "c" is never reached, because line 2 takes "c" first.`,
      "line 5, in rule: this alternative is never reached, because no token fits its condition.",
    ]
}

test "a loop that's traced twice keeps its line" {
  expect warned("""
    def rule():
        token = peek()
        if accept("a"): return
        while peek() == "a": advance()
    """)
    == [
      `line 4, in rule: the alternative for "a" is never reached, because line 3 takes "a" first.`,
    ]
}

test "an alternative that returns None isn't shadowed by its caller's test for that" {
  expect warned("""
    def rule(): item()
    def item():
        if peek() == "c":
            return accept("b")
        return expect("a")
    """)
    .filter(warning => warning.starts_with("line 3"))
    .is_empty()
}

test "a token of a subclass is one of its parent's too" {
  classes = "class Segment: pass\nclass Vowel(Segment): pass"
  expect warned("""
    def rule():
        if isinstance(peek(), Segment):
            if isinstance(advance(), Vowel): expect(":")
    {classes}
    """)
    .is_empty()
  expect warned("""
    def rule():
        if isinstance(peek(), Segment): advance()
        elif isinstance(peek(), Vowel): advance(), expect(":")
    {classes}
    """)
    == [
      "line 3, in rule: the alternative for Vowel is never reached, because line 2 takes Vowel first.",
    ]
}

test "a token's second way of being sorted doesn't clash with its kind" {
  question = each("peek().category == 'vowel'", "isinstance(peek(), Vowel)")
  source = "def rule():\n  if {question} and peek().type == 'SEG': advance()\nclass Vowel: pass"
  expect warned(source).is_empty() and grammar_of(source) == "rule = [ <if 1> SEG ]"
}

test "a rule that never declines shadows the alternatives after it" {
  choice = each(
    "return word() or mark()",
    "if not word(): mark()",
    "if (found := word()) is not None: return found\n  mark()",
    "found = word()\n  if found is None: mark()",
  )
  source = "def rule():\n  {choice}\ndef word(): return Word(expect('p'))\ndef mark(): expect('#')"
  expect grammar_of(source) == "rule = word | <shadowed> mark\nword = \"p\"\nmark = \"#\""
  expect warned(source) is [only] and only.ends_with("either matches or raises an error.")
}

test "a needless check on such a rule is no alternative" {
  source = "def rule():\n  if not word(): raise E\n  word()\ndef word(): return Word(expect('p'))"
  expect warned(source).is_empty() and grammar_of(source) == "rule = word word\nword = \"p\""
}

test "a peek further ahead can shadow an alternative" {
  first = each("peek(1) == '='", "peek() == 'a' and peek(1) in '=:'")
  source = """
    def rule():
        if {first}: advance()
        elif peek() == "a" and peek(1) == "=": advance(), rule()
    """
  expect warned(source) == [
    `line 3, in rule: the alternative for "a" is never reached, because line 2 takes its tokens first.`,
  ]
  expect warned(source.replace(`== "="`, `== ">"`)).is_empty()
}
