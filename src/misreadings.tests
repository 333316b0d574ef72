import ./samples { recovery_of }

// Each letter is a token, and `answer` is that of every note.
fn meant_for(source: Str, letters: Str, answer: Bool? = none) -> List<Int> {
  recovered = recovery_of(source)
  answers = Map.of_pairs(recovered.notes().filter_map(note => (note, try answer)))
  deriver = deriver_of(recovered, 0, answers) else panic("the sample has a shadow")
  deriver.shadowed_lines(letters.char_list().map(letter => Token.ordinary("\"{letter}\"", none)))
}

const segments = """
  def rule():
      while peek() in "nk": segment()
      if lax: expect("!")
      if accept("/"): table[1]()
  def segment():
      if peek() in "nk": advance()
      elif accept("k"): expect("w", "n")
      elif accept("n"): expect("g", "k")
  """

test "only a derivation of the whole line counts" {
  expect meant_for(segments, "ng") == [8]
  expect meant_for(segments, each("n", "nn", "ngx", "ngg")).is_empty()
}

test "the lines of all derivations are listed, in order and once each" {
  expect meant_for(segments, "ngkwng") == [7, 8]
  expect meant_for(segments, "nkn") == [7, 8]
}

test "a derivation keeps to the answers, and a call that can't be followed reads nothing" {
  expect meant_for(segments, "ng!") == [8]
  expect meant_for(segments, "ng!", false).is_empty()
  expect meant_for(segments, "ng/") == [8]
  expect meant_for(segments, "ng/x").is_empty()
}

test "a shadow may be cast by a loop, by a caller or on an `else`" {
  expect meant_for("def rule():\n  while accept('a'): pass\n  if accept('a'): expect('b')", "aab")
    == [3]
  by_caller = "def rule(): accept('a') or item()\ndef item():\n  if accept('a'): expect('b')\n  else: expect('c')"
  expect meant_for(by_caller, "ab") == [3]
  on_else = "def rule():\n  if accept('a'): pass\n  elif peek() != 'a': advance()\n  else:\n    expect('a'), expect('b')"
  expect meant_for(on_else, "ab") == [5]
}

test "an alternative that's only shadowed on some tokens isn't listed" {
  expect deriver_of(
    recovery_of("def rule(): accept('a') or accept('a', 'b') and advance()"),
    0,
    Map(),
  ) is none
}

test "two shadows that are printed as one keep their own lines" {
  item = "if accept('a'): pass\n@elif accept('a'): expect('b')\n@else: raise E"
  source = """
    def rule():
        while peek(2) == ",":
            {item.replace("@", "        ")}
            expect(",")
        {item.replace("@", "    ")}
    """
  expect meant_for(source, "ab") == [8]
  expect meant_for(source, "ab,a") == [4]
}
