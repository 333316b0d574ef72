import ./samples { grammar_of, recovery_of }
import ./warnings { warnings }

const source = """
  def sequence():
      while (node := element()) is not None: pass
  def element():
      return vowel() or group() or long_vowel()
  def vowel():
      if peek() in "ai": return Vowel(advance())
  def group():
      if not accept("("): return None
      sequence()
      return expect(")")
  def long_vowel():
      if not accept("a"): return False
      expect(":")
      return True
  """

test "rules that return None for another's token make a choice" {
  expect grammar_of(source.replace("return False", "return")) == """
    sequence   = \{ element }
    element    = vowel | group | <shadowed> long_vowel
    vowel      = "a" | "i"
    group      = "(" sequence ")"
    long_vowel = "a" ":"
    """

  recovered = recovery_of(source)
  expect warnings(recovered.parser, recovered.shadows) == [
    `line 4, in element: the alternative for "a" is never reached, because line 4 takes "a" first.`,
  ]
}

test "a rule that may return None after reading leaves a note" {
  expect grammar_of("""
    def rule(): item() or expect("c")
    def item():
        if accept("a") and accept("b"): return True
    """)
    == """
      rule = item [ <unless 1> "c" ]
      item = [ "a" [ "b" ] ]
      """
}

test "a rule that the parser starts from keeps its empty case" {
  expect grammar_of("def rule():\n  if accept('('): return Group(rule(), expect(')'))")
    == `rule = [ "(" rule ")" ]`
}
