// What's known about a Python value while a parser is traced.
import ./syntax { Literal }
import ./tokens { TokenSet }

pub type Field =
  | whole
  | kind
  | text
  // What a helper gives that has None for no token. It's a text wherever it isn't that.
  | text_or_none
  | kind_or_text  // What a helper goes by that takes a token for either.

pub fn Field.is_text(self) -> Bool { self is :text | :text_or_none }

// A distance counts from the next token, so it changes whenever one is read. Of those that have
// been read, only the last is kept track of.
pub type Value =
  | unknown
  | token(distance: Int, Field)
  | test(distance: Int, TokenSet)  // True if that token is in the set.
  | taken(Field)                   // The token at -1, which is known not to be the end.
  | bookmark                       // The parser's present place in its input.
  | literal(Literal)
  | symbol(Text)  // A name in capitals, such as an enum's member.
  | collection(List<Value>)
  | function(Int)
  | built  // A new object, such as a node of the parser's tree.

  // These are known from the way that the trace has come, so testing them asks nothing new.
  | truthy
  | falsy
  | absent  // None

// Returns the field that an attribute or an index of a token stands for.
pub table field_named(name: Str) -> Field? {
  "kind" or "type" or "typ" or "tag" or "category" or "cat" or "0" => :kind
  "token_type" or "tok_type" or "ttype" or "type_" => :kind
  "text" or "value" or "val" or "lexeme" or "string" or "symbol" or "1" => :text
  else => none
}

pub fn Value.part(self, name: Str) -> Value {
  (distance, outer) = @as_token() else return :unknown
  field: Field = match outer {
    :whole => field_named(name) else return :unknown
    :kind if name is "name" | "value" => :kind
    else => return :unknown
  }

  :token(distance, field)
}

pub fn Value.as_token(self) -> (Int, Field)? {
  match self {
    :token(distance, field) => (distance, field)
    :taken(field) => (-1, field)
    else => none
  }
}

// Returns the value as it is once a token has been read. `is_real` says that it wasn't the end.
pub fn Value.after_token(self, is_real: Bool) -> Value {
  match self {
    :token(0, field) if is_real and field is :whole | :text_or_none => :taken(field)
    :token(distance, field) if distance >= 0 => :token(distance - 1, field)
    :test(distance, set) if distance >= 0 => :test(distance - 1, set)
    else => @after_tokens()
  }
}

// Returns the value as it is once any number of tokens have been read.
pub fn Value.after_tokens(self) -> Value {
  match self {
    :token(_, _) | :test(_, _) | :bookmark => :unknown
    :taken(_) => :truthy
    else => self
  }
}

pub fn Value.looks_back(self) -> Bool { self is :token(-1, _) | :test(-1, _) | :taken(_) }

// A collection keeps no tokens, since it's only of use as a list of names.
pub fn collection_of(items: [Value]) -> Value {
  :collection(items.map(item => item.after_tokens()))
}

// Whether the value could stand for one or more tokens.
pub fn Value.is_name(self) -> Bool {
  match self {
    :literal(:string(_)) | :symbol(_) => true
    :collection(items) => items.all(item => item.is_name() or item is :literal(:null))
    else => false
  }
}

fn Value.is_nothing(self) -> Bool { self is :literal(:null | :string("")) | :absent }

// Returns whether a value that's written in the code counts as true.
pub fn Value.fixed_truth(self) -> Bool? {
  match self {
    :literal(:boolean(truth)) => truth
    :literal(:null) => false
    :literal(:number(number)) => number != 0
    :literal(:string(word)) => not word.is_empty()
    :collection(items) => not items.is_empty()
    :symbol(_) | :function(_) | :built => true
    else => none
  }
}

// Returns `left == right`, or with `is_membership` `left in right`, if both are written in the
// code.
pub fn fixed_answer(is_membership: Bool, left: Value, right: Value) -> Bool? {
  if is_membership {
    :collection(items) = right else return none
    answers = items.map(item => fixed_answer(false, left, item))
    return if answers.has(true) { true } else if answers.has(none) { none } else { false }
  }

  match (left, right) {
    (:literal(:string(_)), :literal(:string(_))) | (:symbol(_), :symbol(_)) => left == right
    (_, :literal(:null)) if left.fixed_truth() is not none => left == right
    else => none
  }
}

// Returns the value of `left + right`.
pub fn joined(take left: Value, right: Value) -> Value {
  :collection(items) = edit left else return :unknown
  :collection(more) = right else return :unknown
  items.extend(more)
  left
}

// Returns a collection without its repeats.
pub fn Value.distinct(self) -> Value {
  :collection(items) = self else return self
  var kept = List<Value>()
  for item in items {
    if item is :unknown or not kept.has(item) { kept.push(item) }
  }

  :collection(kept)
}

pub fn characters_of(word: Str) -> Value {
  :collection(word.char_list().map(char => :literal(:string("{char}"))))
}

// What a trace does with a word that may be a token's kind or its text (see ambiguity.stet).
pub type Ambiguity =
  | kept  // The word stands for both.
  // These are texts, and the others are read as if the code didn't say.
  | resolved(texts: List<Text>)

// Says which tokens a parser's names stand for.
pub type Vocabulary {
  end_names: List<Text>,

  // The strings that are compared with a token's text. One of these is also taken for a text where
  // the code doesn't say, as in `expect("(")`.
  texts: Set<Text> = Set(),

  // The symbols that are an enum's members or are compared with a token. Any other may be a
  // setting.
  symbols: Set<Text>,

  // Those that are compared, each with whether it's with a text.
  compared: Set<(Text, Bool)> = Set(),

  // A token has one kind here, though it may have a class and several attributes that could be it.
  kind_attributes: Set<Text> = Set(),
  has_tested_kind: Bool = false,

  // The quoted words that a token may have as its kind or as its text.
  pub readonly ambiguous_words: Set<Text> = Set(),
  ambiguity: Ambiguity,

  has_met_none: Bool = false,
  has_met_no_text: Bool = false,

  // The names in capitals that a whole token is compared with. They're only kept once a missing
  // text has been asked for, since to learn of one costs another pass.
  whole_names: Set<Text> = Set(),
}

pub Vocabulary is Equal

pub fn Vocabulary.new(
  end_names: [Text],
  enum_members: [Text] = [],
  ambiguity: Ambiguity = :kept,
) -> Vocabulary {
  texts = if ambiguity is :resolved(chosen) { Set.of(chosen) } else { Set<Text>() }
  Vocabulary { end_names, texts, symbols: Set.of(enum_members), ambiguity }
}

// Returns as much of a value as may be relied on to settle a condition.
pub fn Vocabulary.without_settings(self, value: Value) -> Value {
  match value {
    :symbol(name) if not @symbols.has(name) => :unknown
    :collection(items) => :collection(items.map(item => @without_settings(item)))
    else => value
  }
}

pub fn Vocabulary.is_compared(self, symbol: Str, with_text: Bool) -> Bool {
  @compared.has((symbol, with_text))
}

// Returns a symbol as it's printed. A member that shares its name only keeps its enum's, as in
// `Open.PAREN`, if tokens are compared with the other too.
pub fn Vocabulary.name_of(self, symbol: Str) -> Text {
  member = syntax.last_part(symbol)
  plain = member.strip_prefix(".") else return symbol
  has_rival = @compared.any(((other, _)) => other != symbol and other.ends_with(member))
  if has_rival or not syntax.is_in_capitals(plain) { symbol } else { plain }
}

// Records that tokens have this attribute.
pub fn Vocabulary.meet(edit self, attribute: Str) {
  if field_named(attribute) is some(:kind) { @kind_attributes.add(attribute) }
}

// Returns an attribute of a token. Where several could be its kind, only the likeliest is.
pub fn Vocabulary.attribute(edit self, token: Value, name: Str) -> Value {
  if token.as_token() is some((_, :whole)) { @meet(name) }
  likeliest = @kind_attributes.keys().min_by(each => each is "tag" | "category" | "cat")
  if @kind_attributes.has(name) and likeliest != name { :unknown } else { token.part(name) }
}

// Returns the value of `isinstance(token, …)`. A class is only a kind if no field is.
pub fn Vocabulary.is_instance(edit self, token: Value, classes: Value) -> Value {
  if @has_tested_kind { :unknown } else { @look_for(token, classes) }
}

// Where a parser asks for None as well as for a name such as EOF, they're two things, and that
// name is an ordinary token which comes before the end.
fn Vocabulary.is_end(self, word: Str) -> Bool {
  @end_names.has(word) and not @has_met_none and not (@has_met_no_text and not @tests_kinds())
}

pub fn Vocabulary.tests_kinds(self) -> Bool {
  @has_tested_kind or @whole_names.any(name => not @texts.has(name) and not @end_names.has(name))
}

// Whether to compare these is to ask if a text is missing or empty, where that isn't the end.
pub fn Vocabulary.asks_for_no_text(self, left: Value, right: Value) -> Bool {
  (token, names) = if left.as_token() is none { (right, left) } else { (left, right) }
  @tests_kinds()
    and token is :token(_, :text)
    and (names.is_nothing() or names is :collection(items) and items.any(item => item.is_nothing()))
}

// Returns the value of `not value`.
pub fn Vocabulary.negate(edit self, value: Value) -> Value {
  match value {
    :test(distance, set) => :test(distance, set.complement())
    :token(_, _) => @compare(value, :absent)
    :truthy | :taken(_) => :falsy
    :falsy | :absent => :truthy
    :literal(:boolean(truth)) => :literal(:boolean(not truth))
    else => :unknown
  }
}

// Returns the value of `left == right`.
pub fn Vocabulary.compare(edit self, left: Value, right: Value) -> Value {
  if right is :literal(:null) {
    if left is :absent { return :truthy }
    if left is :truthy | :taken(_) { return :falsy }
    if left is :built { return :literal(:boolean(false)) }
  }

  (token, name) = if left.as_token() is none { (right, left) } else { (left, right) }
  (distance, field) = token.as_token() else return :unknown
  if @equal_to(field, name) is some(set) { :test(distance, set) } else { :unknown }
}

// Returns the value of `item in names`.
pub fn Vocabulary.look_for(edit self, item: Value, names: Value) -> Value {
  (distance, field) = item.as_token() else return :unknown
  if @member_of(field, names) is some(set) { :test(distance, set) } else { :unknown }
}

// Returns the tokens whose field equals `name`.
pub fn Vocabulary.equal_to(edit self, field: Field, name: Value) -> TokenSet? {
  if field is :kind_or_text { return @equal_to_kind_or_text(name) }
  if name is :symbol(word) {
    @symbols.add(word)
    @compared.add((word, field.is_text()))
    plain = @name_of(word)
    if plain != word { return @equal_to(field, :symbol(plain)) }
  }

  if field is :kind { @has_tested_kind = true }
  if field is :whole and @has_met_no_text {
    if name is :symbol(word) { @whole_names.add(word) }
    if name is :literal(:string(word)) and is_kind_name(word) { @whole_names.add(word) }
  }

  match name {
    // Where tokens have kinds, one that isn't the end may have no text.
    _ if name.is_nothing() and field is :text => {
      @has_met_no_text = true
      if @tests_kinds() { none } else { tokens.end() }
    }
    _ if name.is_nothing() => {
      @has_met_none = true
      tokens.end()
    }
    :literal(:string(word)) | :symbol(word) if @is_end(word) => tokens.end()
    :symbol(word) => if field.is_text() { tokens.of_text(word) } else { tokens.of_kind(word) }
    :literal(:string(word)) => {
      if field.is_text() { @texts.add(word) }
      if field is not :kind and @texts.has(word) { return tokens.of_text(quoted(word)) }
      tokens.of_kind(spelled(word))
    }
    else => none
  }
}

// A name that's printed with no quotes stays a kind.
fn Vocabulary.equal_to_kind_or_text(edit self, name: Value) -> TokenSet? {
  set = try @equal_to(:whole, name)
  :literal(:string(word)) = name else return set
  if set == tokens.end() or is_kind_name(word) and not @texts.has(word) { return set }
  @ambiguous_words.add(word)
  if @ambiguity is :kept {
    tokens.of_kind(spelled(word)).union(tokens.of_text(quoted(word)))
  } else {
    set
  }
}

// Returns the tokens whose field is `in` `names`. A string counts as its characters.
pub fn Vocabulary.member_of(edit self, field: Field, names: Value) -> TokenSet? {
  items: List<Value> = match names {
    :collection(listed) => listed
    :literal(:string(word)) if field is :kind and is_kind_name(word) => [names]
    :literal(:string(word)) => return @member_of(field, characters_of(word))
    else => return none
  }

  var set = tokens.nothing()
  for item in items { set = set.union(try @equal_to(field, item)) }
  set
}

// Whether a string is printed with no quotes.
pub fn is_kind_name(word: Str) -> Bool { word.size > 1 and syntax.is_in_capitals(word) }

pub fn spelled(word: Str) -> Text {
  if is_kind_name(word) { word } else { quoted(word) }
}

pub fn quoted(word: Str) -> Text {
  var text = `"`
  for char in word.chars {
    text.add(match char {
      '"' | '\\' => "\\{char}"
      '\n' => `\n`
      '\t' => `\t`
      _ if char.is_unsafe_to_print() => "\\u{Int(char).hex(4)}"
      else => "{char}"
    })
  }

  text + `"`
}

// Returns the word that `quoted` made this from, or none if it has no quotes.
pub fn unquoted(name: Str) -> Text? {
  var rest = try name.strip_prefix(`"`)?.strip_suffix(`"`), word = ""
  while rest.next_char() is some(char) {
    word.push_char(
      if char != '\\' {
        char
      } else {
        match try rest.next_char() {
          'n' => '\n'
          't' => '\t'
          'u' => {
            code = try rest.slice(0, 4)?.parse_digits(16)
            rest = rest[4..]
            try Char.of(u32(code))
          }
          escaped => escaped
        }
      }
    )
  }

  word
}
