fn string(word: Str) -> Value { :literal(:string(word)) }

test "a peeked token comes closer as others are read, and is forgotten after a rule" {
  expect Value.token(1, :whole).part("kind").after_token(true) == :token(0, :kind)
  expect Value.token(0, :kind).after_token(true) == :token(-1, :kind)
  expect Value.token(-1, :kind).after_token(true) == :unknown
  expect Value.token(1, :whole).after_tokens() == :unknown
  expect Value.token(0, :whole).part("stressed") == :unknown
}

test "names stand for kinds, texts or the end" {
  var vocabulary = Vocabulary(["EOF"])
  names = collection_of([string("VOWEL"), :symbol("STOP"), string("#"), string("EOF")])
  expect vocabulary.member_of(:kind, names)?.terms() == ["VOWEL", "STOP", `"#"`, "<end>"]
  expect vocabulary.member_of(:whole, string("aŋ"))?.terms() == [`"a"`, `"ŋ"`]
  expect vocabulary.member_of(:kind, collection_of([string("A"), :unknown])) is none
  expect vocabulary.equal_to(:whole, :literal(:null)) == tokens.end()
}

test "a string that's compared with a text is a text wherever the code doesn't say" {
  var vocabulary = Vocabulary([])
  expect vocabulary.equal_to(:whole, string("(")) == tokens.of_kind(`"("`)
  expect vocabulary.equal_to(:text, string("(")) == tokens.of_text(`"("`)
  expect vocabulary.equal_to(:whole, string("(")) == tokens.of_text(`"("`)
}

expect quoted("\"\\\n\u{1b}ʔ") == `"\"\\\n\u001bʔ"`

test "a word that's quoted can be read back" (word: Text) { expect unquoted(quoted(word)) == word }

expect unquoted(quoted("\\n\n\t\"\r1")) == "\\n\n\t\"\r1"
expect unquoted("SEGMENT") is none
