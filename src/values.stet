// What's known about a Python value while a parser is traced.
import ./syntax { Literal }
import ./tokens { TokenSet }

pub type Field = whole | kind | text

// A distance counts from the next token, so it changes whenever one is read.
pub type Value =
  | unknown
  | token(distance: Int, Field)
  | test(distance: Int, TokenSet)  // True if that token is in the set.
  | literal(Literal)
  | symbol(Text)  // A name in capitals, such as an enum's member.
  | collection(List<Value>)
  | function(Int)

  // These are known from the way that the trace has come, so testing them asks nothing new.
  | truthy
  | falsy
  | absent  // None

// Returns the field that an attribute or an index of a token stands for.
pub table field_named(name: Str) -> Field? {
  "kind" or "type" or "typ" or "tag" or "category" or "cat" or "0" => :kind
  "token_type" or "tok_type" or "ttype" or "type_" => :kind
  "text" or "value" or "val" or "lexeme" or "string" or "symbol" or "1" => :text
  else => none
}

pub fn Value.part(self, name: Str) -> Value {
  match self {
    :token(distance, :whole) if field_named(name) is some(field) => :token(distance, field)
    :token(_, :kind) if name is "name" | "value" => self
    else => :unknown
  }
}

// Returns the value as it is once a token has been read.
pub fn Value.after_token(self) -> Value {
  @moved(distance => if distance > 0 { distance - 1 } else { none })
}

// Returns the value as it is once any number of tokens have been read.
pub fn Value.after_tokens(self) -> Value { @moved(_ => none) }

fn Value.moved(self, move: fn(Int) -> Int?) -> Value {
  match self {
    :token(distance, field) => if move(distance) is some(now) {
      :token(now, field)
    } else {
      :unknown
    }
    :test(distance, set) => if move(distance) is some(now) { :test(now, set) } else { :unknown }
    else => self
  }
}

// A collection keeps no tokens, since it's only of use as a list of names.
pub fn collection_of(items: [Value]) -> Value {
  :collection(items.map(item => item.after_tokens()))
}

pub fn Value.is_outcome(self) -> Bool { self is :truthy | :falsy | :absent }

// Whether the value could stand for one or more tokens.
pub fn Value.is_name(self) -> Bool {
  match self {
    :literal(:string(_)) | :symbol(_) => true
    :collection(items) => items.all(item => item.is_name() or item is :literal(:null))
    else => false
  }
}

pub fn Value.negated(self) -> Value {
  match self {
    :test(distance, set) => :test(distance, set.complement())
    :token(distance, _) => :test(distance, tokens.end())
    :truthy => :falsy
    :falsy | :absent => :truthy
    else => :unknown
  }
}

// Returns the value of `left + right` or `left | right`.
pub fn joined(left: Value, right: Value) -> Value {
  (:collection(first), :collection(second)) = (left, right) else return :unknown
  :collection(first + second.filter(item => not first.has(item)))
}

pub fn characters_of(word: Str) -> Value {
  :collection(word.char_list().map(char => :literal(:string("{char}"))))
}

// Says which tokens a parser's names stand for.
pub type Vocabulary {
  end_names: List<Text>,

  // The strings that are compared with a token's text. One of these is also taken for a text where
  // the code doesn't say, as in `expect("(")`.
  pub readonly texts: Set<Text> = Set(),
}

pub fn Vocabulary.new(end_names: [Text]) -> Vocabulary { Vocabulary { end_names } }

// Returns the value of `left == right`.
pub fn Vocabulary.compare(edit self, left: Value, right: Value) -> Value {
  match (left, right) {
    (:token(distance, field), name) | (name, :token(distance, field)) => {
      if @equal_to(field, name) is some(set) { :test(distance, set) } else { :unknown }
    }
    (:absent, :literal(:null)) => :truthy
    (:truthy, :literal(:null)) => :falsy
    else => :unknown
  }
}

// Returns the value of `item in names`.
pub fn Vocabulary.look_for(edit self, item: Value, names: Value) -> Value {
  :token(distance, field) = item else return :unknown
  if @member_of(field, names) is some(set) { :test(distance, set) } else { :unknown }
}

// Returns the tokens whose field equals `name`.
pub fn Vocabulary.equal_to(edit self, field: Field, name: Value) -> TokenSet? {
  match name {
    :literal(:null | :string("")) | :absent => tokens.end()
    :literal(:string(word)) | :symbol(word) if @end_names.has(word) => tokens.end()
    :symbol(word) => if field is :text { tokens.of_text(word) } else { tokens.of_kind(word) }
    :literal(:string(word)) => {
      if field is :text { @texts.add(word) }
      if field is not :kind and @texts.has(word) { return tokens.of_text(quoted(word)) }
      tokens.of_kind(if is_kind_name(word) { word } else { quoted(word) })
    }
    else => none
  }
}

// Returns the tokens whose field is `in` `names`. A string counts as its characters.
pub fn Vocabulary.member_of(edit self, field: Field, names: Value) -> TokenSet? {
  items: List<Value> = match names {
    :collection(listed) => listed
    :literal(:string(word)) if field is :kind and is_kind_name(word) => [names]
    :literal(:string(word)) => return @member_of(field, characters_of(word))
    else => return none
  }

  var set = tokens.nothing()
  for item in items { set = set.union(try @equal_to(field, item)) }
  set
}

// Whether a string is printed with no quotes.
pub fn is_kind_name(word: Str) -> Bool { word.size > 1 and syntax.is_in_capitals(word) }

pub fn quoted(word: Str) -> Text {
  var text = `"`
  for char in word.chars {
    text.add(match char {
      '"' | '\\' => "\\{char}"
      '\n' => `\n`
      '\t' => `\t`
      _ if char.is_unsafe_to_print() => "\\u{Int(char).hex(4)}"
      else => "{char}"
    })
  }

  text + `"`
}
