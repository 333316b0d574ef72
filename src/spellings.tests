fn split(table_text: Str, quoted: [Text], line: Str) -> Text {
  pieces = Splitter(Spellings(table_text), quoted).split(line)
  pieces.map(piece => "{piece.column}:{piece.text}").join("|")
}

test "a kind may have several lines, or no text, and an unlisted text is its own kind" {
  spellings = Spellings("\u{feff}SEGMENT p  ng\r\n\r\nSTRESS\r\n SEGMENT\tā p\r\n")
  expect spellings.kinds.keys() == ["SEGMENT", "STRESS"]
  expect spellings.kind_of(each("p", "ng", "ā")) == "SEGMENT"
  expect spellings.kind_of("n") == "n"
}

test "a text can't be under two kinds" {
  expect Spellings("A p ngw\nB ngw") fails TwoKinds { text: "ngw", first: "A", second: "B" }
  expect Spellings("A \\n\nB \\n") fails TwoKinds { text: `\n`, .. }
}

test "a line is split from the left, by the longest text or else by one character" {
  expect split("S n ng gw\nARROW ->", [], "ngwā-->n") == "1:ng|3:w|4:ā|5:-|6:->|8:n"
  expect split("S n ng", ["ngw", "ʔā"], "ngwʔāng") == "1:ngw|4:ʔā|6:ng"
}

test "spaces and tabs only part tokens, unless the grammar quotes them" {
  expect split("S ng", [], " n g\tng ") == "2:n|4:g|6:ng"
  expect split("", [" "], "a \tb") == "1:a|2: |4:b"
  expect split("", ["\t", ", "], "a, \t b") == "1:a|2:, |4:\t|6:b"
}

test "the line's end is a token if the table lists it" {
  expect split(`NEWLINE \n`, [], `ā\n `) == "1:ā|2:\\|3:n|5:\n"
  expect split("", ["\n"], "a") == "1:a"
  expect Spellings(`\n \n`).kind_of("\n") == "\n"
}

type Letter = n | g | space | macron

fn written(letters: [Letter]) -> Text {
  letters.map(letter => ["n", "g", " ", "ā"][Int(letter)]).join("")
}

test "each piece is the longest at its column, and only spaces are left out" (
  texts: List<[Letter; 2]>,
  longer: List<Letter>,
  letters: List<Letter>,
) {
  quoted = texts.map(text => written(text)) + [written(longer)]
  var column = 1
  for piece in Splitter(Spellings(""), quoted).split(written(letters)) {
    expect written(letters[column - 1..piece.column - 1]).is_blank()
    rest = written(letters[piece.column - 1..])
    longest = quoted.filter(text => rest.starts_with(text)).map(text => text.char_count()).max()
    expect piece.text == rest.first_chars(max(longest else 0, 1))
    column = piece.column + piece.text.char_count()
  }

  expect written(letters[column - 1..]).is_blank()
}

fn picked(table_text: Str, kinds: Str) -> Text? {
  spellings = Spellings(table_text)
  choices = kinds.words().map(kind => spellings.texts_of(kind))
  Splitter(spellings, []).pick_apart(choices)?.join(" ")
}

test "each kind takes its first text, unless that would run together with others" {
  expect picked("S n g\nV a", "S V S") == "n a n"
  expect picked("S n nn g", "S S S") == "n g n"
  expect picked("S n m\nG g\nW w\nX ngw", "S G W") == "m g w"
  expect picked("S n m\nG g\nW w\nX ngw", "S G") == "n g"
  expect picked("MINUS -\nOVER >\nARROW ->", "MINUS OVER") is none
  expect picked("S n\nSTRESS", "S STRESS") is none
}

test "a long example that can't be kept apart doesn't hang the search" {
  expect picked("S a b c d ab\nMINUS -\nOVER >\nARROW ->", "S ".repeat(5000) + "MINUS OVER") is none
}

type Word = List<Letter> where it.size <= 3

test "the texts that are picked are the first that are split into themselves" (
  others: List<Word>,
  words: [[Word; 3]; 3],
) {
  choices = words.map(own => own.map(word => written(word)))
  splitter = Splitter(Spellings(""), others.map(word => written(word)) + choices.join([]))
  all = choices[0].flat_map(first => choices[1].flat_map(second => {
    choices[2].map(third => [first, second, third].map(text => text))
  }))

  expect splitter.pick_apart(choices)
    == all.first_where(texts => splitter.split(texts.join("")).map(piece => piece.text) == texts)
}
