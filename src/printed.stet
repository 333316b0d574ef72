// Reads a printed grammar and its examples back, knowing only what a person who reads them knows.
// So a name such as "(" stands for a kind and for a text alike, and a note is just its number.
import ./conditions { Note }
import ./derivation { is_derivable }
import ./grammar { Grammar, Item, Production }
import ./tokens { Token, TokenSet }

pub data Printed { grammar: Grammar, names: Set<Text> }
pub data Example { input: List<Token>, following: List<Token> }

pub fn read_grammar(lines: [Text]) -> Printed? {
  var written = List<List<Text>>()
  for line in lines {
    if not line.starts_with(" ") { written.push([]) }
    (try written.last()).append(words_of(line))
  }

  names = Set.of(written.filter_map(words => words.first()))
  if names.size != written.size { return none }
  var productions = List<Production>()
  for words in written {
    [name, "=", ..] = words else return none
    var reader = Reader { words: words[2..], names }
    body = try reader.choice()
    if reader.next() is not none { return none }
    productions.push(Production { name, line: 0, body })
  }

  Printed { grammar: Grammar { productions }, names }
}

// Reads a line such as `NAME:"if" "("  (before ")")  (see note 1)`.
pub fn read_example(line: Str) -> Example? {
  (words, names) = (words_of(line), Set<Text>())
  var reader = Reader { words, names }
  input = if reader.accept("<empty>") { [] } else { try reader.tokens() }
  has_following = reader.accept("(") and reader.accept("before")
  Example { input, following: if has_following { try reader.tokens() } else { [] } }
}

// Whether a line shows an input that the rule with this name derives.
pub spec fn Printed.is_example(self, name: Str, line: Str) -> Bool {
  @names.position(name) is some(rule)
    and read_example(line) is some(example)
    and is_derivable(@grammar, rule, example.input, example.following)
}

pub fn Printed.derives(self, name: Str, line: Str) -> Bool {
  claim if result { @is_example(name, line) }

  rule = @names.position(name) else panic("every rule is printed")
  example = read_example(line) else panic("an example can be read back")
  derivation.derives(@grammar, rule, example.input, example.following)
}

// Returns each kind, text and pair such as `NAME:"if"` that a grammar has, as it first prints them.
pub fn tokens_named(lines: [Text]) -> List<(Text, Text?)> {
  rules = Set.of(lines.filter(line => not line.starts_with(" ")).map(line => words_of(line)[0]))
  words = lines.flat_map(line => words_of(line))
  var reader = Reader { words, names: rules }, found = Set<(Text, Text?)>()
  while reader.take_word() is some(word) {
    if rules.has(word) or word.starts_with("<") or "=|-&!()[]\{}".contains(word) { continue }
    found.add((word, if reader.accept(":") { reader.take_word() } else { none }))
  }

  found.keys()
}

fn words_of(line: Str) -> List<Text> {
  var words = List<Text>(), at = 0
  while at < line.size {
    end = word_end(line, at)
    if line[at] != ' ' { words.push(line[at..end]) }
    at = end
  }

  words
}

// A name may have brackets of its own, as `list(item, ")")` does.
fn word_end(line: Str, start: Int) -> Int {
  if line[start] is ' ' | '(' | ')' | ':' | '&' | '!' { return start + 1 }
  if line[start] == '<' {
    return line[start..].find('>').map(at => start + at + 1) else line.size
  }

  var at = start, depth = 0, is_quoted = false
  while at < line.size {
    match line[at] {
      '"' => is_quoted = not is_quoted
      '\\' if is_quoted => at += 1
      _ if is_quoted => {}
      ' ' | ':' | ')' if depth == 0 => return at
      '(' => depth += 1
      ')' => depth -= 1
      else => {}
    }

    at += 1
  }

  line.size
}

type Reader { words: [Text], names: read Set<Text>, at: Int = 0 }

fn Reader.next(self) -> read Text? { @words.get(@at) }

fn Reader.take_word(edit self) -> Text? {
  @at += 1
  @words.get(@at - 1)
}

fn Reader.accept(edit self, word: Str) -> Bool {
  is_next = @next() is some(next) and next == word
  if is_next { @at += 1 }
  is_next
}

fn Reader.tokens(edit self) -> List<Token>? {
  var found = List<Token>()
  while @next() is some(word) and word is not "(" | ")" {
    name = try @take_word()
    text: Text? = if @accept(":") { try @take_word() } else { none }
    found.push(if name == "<other>" { :ordinary(none, none) } else { :ordinary(name, text) })
  }

  found
}

fn Reader.choice(edit self) -> List<Item>? {
  var alternatives: List<List<Item>> = [try @sequence()]
  while @accept("|") { alternatives.push(try @sequence()) }
  if alternatives is [only] { only } else { [:choice(alternatives)] }
}

fn Reader.sequence(edit self) -> List<Item>? {
  var items = List<Item>()
  while @next() is some(word) and word is not "|" | ")" | "]" | "}" {
    var item = try @item()
    if @accept("-") {
      item = [:token((try set_of(item)).without(try set_of(try @item())))]
    }

    items += item
  }

  items
}

fn Reader.closed_by(edit self, bracket: Str) -> List<Item>? {
  inside = try @choice()
  if @accept(bracket) { inside } else { none }
}

fn Reader.item(edit self) -> List<Item>? {
  word = try @take_word()
  match word {
    "(" => @closed_by(")")
    "[" => [:choice([try @closed_by("]"), []])]
    "\{" => [:repeat(try @closed_by("}"))]
    "&" | "!" => {
      ahead = try @item()
      distance = try Size.of(ahead.size - 1)
      named = try set_of(ahead[distance..])
      [:guard(:ahead(distance, if word == "&" { named } else { named.complement() }))]
    }
    "<empty>" => []
    "<any>" => [:token(tokens.everything())]
    "<end>" => [:token(tokens.end())]
    "<impossible>" => [:token(tokens.nothing())]
    "<shadowed>" => [:shadowed(none)]
    _ if word.starts_with("<") => [try mark(word)]
    _ if @names.position(word) is some(rule) => [:rule(rule)]
    _ if @accept(":") => [
      :token(tokens.of_kind(word).intersection(tokens.of_text(try @take_word()))),
    ]
    else => [:token(tokens.of_kind(word).union(tokens.of_text(word)))]
  }
}

fn mark(word: Str) -> Item? {
  (form, some(number)) = word.trim_suffix(">").cut(' ') else return none
  note = Note { line: try number.to_int(), source: "", kind: :condition }
  match form {
    "<if" | "<unless" => :guard(:note(note, form == "<if"))
    "<note" => :unfollowed(note)
    else => none
  }
}

// Returns the tokens of a single token's item, or of a choice among such items.
fn set_of(items: [Item]) -> TokenSet? {
  if items is [:token(set)] { return set }
  [:choice(alternatives)] = items else return none
  var all = tokens.nothing()
  for each in alternatives { all = all.union(try set_of(each)) }
  all
}
