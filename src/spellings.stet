// The user's table of spellings, and how it splits a line into pieces.

pub type Spellings {
  pub readonly kinds: Set<Text> = Set(),  // A kind needn't have any text.
  kind_by_text: Map<Text, Text> = Map(),
}

pub data TwoKinds { text: Text, first: Text, second: Text }

pub const line_end = "\n"
const written_line_end = `\n`

fn as_meant(word: Str) -> Str {
  if word == written_line_end { line_end } else { word }
}

// Reads a table whose lines are like `ARROW > ->`.
pub fn Spellings.new(source: Str) -> Spellings {
  var spellings = Spellings {}
  for line in source.lines() {
    words = line.words().list()
    kind = as_meant(words.first() else continue)
    spellings.kinds.add(kind)
    for text in words[1..] {
      first = spellings.kind_by_text.get_or_insert(as_meant(text), kind)
      if first != kind { fail TwoKinds { text, first, second: kind } }
    }
  }

  spellings
}

pub fn Spellings.kind_of(self, text: Str) -> Str { @kind_by_text.get(text) else text }

// Returns a kind's texts in the order in which they're listed.
pub fn Spellings.texts_of(self, kind: Str) -> List<Text> {
  @kind_by_text.filter((_, own) => own == kind).keys()
}

// A column counts characters from 1.
pub data Piece { text: Text, column: Int }

pub type Splitter {
  texts: Set<Text>,
  sizes: List<Int>,       // Those of the texts, from the longest down.
  unfinished: Set<Text>,  // What a text begins with, short of the whole of it.
  adds_line_end: Bool,
}

// `quoted` has the texts that the grammar quotes.
pub fn Splitter.new(spellings: Spellings, quoted: [Text]) -> Splitter {
  texts = Set.of(spellings.kind_by_text.keys() + quoted).filter(text => not text.is_empty())
  Splitter {
    texts,
    sizes: Set.of(texts.map(text => text.size)).keys().sorted().reversed(),
    unfinished: Set.of(
      texts.keys()
        .flat_map(text => List.filled_by(text.char_count(), count => copy text.first_chars(count)))
    ),
    adds_line_end: spellings.kind_by_text.has(line_end),
  }
}

pub fn Splitter.split(self, line: Str) -> List<Piece> {
  var pieces = @written_pieces(line)
  if @adds_line_end {
    pieces.push(Piece { text: line_end, column: line.char_count() + 1 })
  }

  pieces
}

// The same, but for the line's end.
pub fn Splitter.written_pieces(self, line: Str) -> List<Piece> {
  var pieces = List<Piece>(), rest = line, column = 1
  while not rest.is_empty() {
    known = @longest_text(rest)
    text = known else rest.first_chars(1)
    if known is not none or text is not " " | "\t" { pieces.push(Piece { text, column }) }
    column += text.char_count()
    rest = rest[text.size..]
  }

  pieces
}

// Whether these texts, when they're side by side, are split into just themselves.
pub fn Splitter.keeps_apart(self, texts: [Text]) -> Bool {
  @written_pieces(texts.join("")).map(piece => piece.text) == texts
}

// Picks one text from each list, so that they're kept apart. Each is as early in its list as it can
// be, given those before it.
pub fn Splitter.pick_apart(self, choices: [List<Text>]) -> List<Text>? {
  var picked = List<Text>(), tried: List<Int> = [0], seen = Set<(Int, List<Text>)>()
  while picked.size < choices.size {
    at = picked.size
    if tried[at] == choices[at].size {
      _ = try picked.pop()
      _ = tried.pop()
      continue
    }

    text = choices[at][tried[at]]
    tried[at] += 1

    // Only the open end matters to the rest. So one that was seen here before has led nowhere.
    joined = @open_end(picked) + [text]
    if @keeps_apart(joined) and seen.add((at, copy @open_end(joined))) {
      picked.push(text)
      tried.push(0)
    }
  }

  picked
}

// Returns the last few texts, from the first that could yet become part of a longer one.
fn Splitter.open_end(self, texts: [Text]) -> [Text] {
  last = texts.last_items(@sizes.first() else 0)
  for at in 0..last.size {
    if @unfinished.has(last[at..].join("")) { return last[at..] }
  }

  []
}

// Returns the longest text that `rest` starts with.
fn Splitter.longest_text(self, rest: Str) -> Str? {
  for size in @sizes {
    if rest.slice(0, size) is some(text) and @texts.has(text) { return text }
  }

  none
}
