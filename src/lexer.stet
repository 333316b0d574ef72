// Stands in for the parser's own lexer, and makes tokens that are named as in the grammar.
import ./printed
import ./recovery { Recovery }
import ./spellings { Piece, Spellings, Splitter, line_end }
import ./tokens { Token }
import ./values

pub type Lexer {
  spellings: Spellings,
  pub readonly splitter: Splitter,
  end_names: List<Text>,

  // Those that the parser tests, even where the grammar has no need to say so.
  kinds: Set<Text>,
  text_names: Set<Text>,
  ambiguous_words: Set<Text>,
}

pub data MissingKinds { kinds: List<Text> }

pub fn Lexer.new(recovery: Recovery, take spellings: Spellings, end_names: [Text]) -> Lexer {
  var names = List<Text>()
  for (name, paired) in printed.tokens_named(recovery.grammar_lines()) {
    names.push_unique(name)
    if paired is some(text) { names.push_unique(text) }
  }

  missing = names.filter(name => is_unquoted(name) and not spellings.kinds.has(name))
  if not missing.is_empty() { fail MissingKinds { kinds: missing } }

  sets = recovery.parser.rules.flat_map(rule => rule.tested_sets())
  Lexer {
    splitter: Splitter(spellings, names.filter_map(name => values.unquoted(name))),
    spellings,
    end_names,
    kinds: Set.of(sets.flat_map(set => set.kinds())),
    text_names: Set.of(sets.flat_map(set => set.texts()).filter(is_unquoted)),
    ambiguous_words: recovery.parser.ambiguous_words,
  }
}

fn is_unquoted(name: Text) -> Bool { not name.starts_with(`"`) }

// Returns a line's pieces and their tokens, but for any that only mark its end.
pub fn Lexer.read(self, line: Str) -> (List<Piece>, List<Token>) {
  var pieces = @splitter.split(line)
  while pieces.last() is some(last) and @token(last.text) is :end { _ = pieces.pop() }
  (pieces, pieces.map(piece => @token(piece.text)))
}

// Whether a token that looks like the end can come partway through a line.
pub fn Lexer.has_false_ends(self) -> Bool {
  texts = @end_names.flat_map(name => @spellings.texts_of(name) + [name])
  texts.any(text => text != line_end and @splitter.keeps_apart([text]) and @token(text) is :end)
}

// Returns the texts that make a token like this one, in the table's order.
pub fn Lexer.texts_for(self, wanted: Token) -> List<Text> {
  :ordinary(kind, text) = wanted else return []
  name = (text else kind) else return []
  var texts = @spellings.texts_of(name)
  if values.unquoted(name) is some(word) {
    is_listed_kind = text is none and @spellings.kinds.has(word)
    texts = if is_listed_kind { @spellings.texts_of(word) } else { [word] }
  }

  alike = tokens.like(wanted)
  texts.filter(each => alike.has(@token(each)) or @is_ambiguous_word(wanted, each))
}

// Whether a token is printed as this text alone, which the parser takes whatever its kind is.
pub fn Lexer.is_ambiguous_word(self, token: Token, text: Str) -> Bool {
  @ambiguous_words.has(text) and token.label() == values.quoted(text)
}

pub fn Lexer.token(self, text: Str) -> Token {
  listed = @spellings.kind_of(text)
  kind: Text = if @kinds.has(listed) { listed } else { values.spelled(listed) }

  // A name that a text is compared with, as in `peek().text == ARROW`, is printed like a kind.
  if @text_names.has(listed) { return :ordinary(kind, listed) }

  // A name for the end is only tested as a kind if the parser has some other end as well.
  if @end_names.has(listed) and not @kinds.has(kind) { return :end }
  :ordinary(kind, values.quoted(text))
}
