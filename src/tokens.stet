// Sets of tokens. The lexer is out of sight, so nothing is known about which tokens exist: a token
// may have any kind together with any text, and a set may hold "every kind but these".
// Kinds and texts are kept as they're printed, so a text has its quotes.

// A kind or a text that's none is one that the parser never mentions.
pub type Token = end | ordinary(kind: Text?, text: Text?)

pub fn Token.label(self) -> Text {
  match self {
    :end => "<end>"
    :ordinary(some(kind), some(text)) => "{kind}:{text}"
    :ordinary(some(kind), none) => kind
    :ordinary(none, some(text)) => text
    :ordinary(none, none) => "<other>"
  }
}

// The listed texts, or if it's inverted, all the others.
type Texts { listed: Set<Text> = Set(), is_inverted: Bool }

fn Texts.has(self, text: Text?) -> Bool {
  (text is some(known) and @listed.has(known)) != @is_inverted
}

fn Texts.is_empty(self) -> Bool { not @is_inverted and @listed.is_empty() }

fn Texts.complement(self) -> Texts {
  Texts { listed: copy @listed, is_inverted: not @is_inverted }
}

fn Texts.intersection(self, other: Texts) -> Texts {
  claim every text: Text? { result.has(text) == (@has(text) and other.has(text)) }

  listed = match (@is_inverted, other.is_inverted) {
    (false, false) => @listed.intersection(other.listed)
    (false, true) => @listed.difference(other.listed)
    (true, false) => other.listed.difference(@listed)
    (true, true) => (copy @listed).union(other.listed)
  }

  Texts { listed, is_inverted: @is_inverted and other.is_inverted }
}

// `by_kind` holds only the kinds that differ from `other_kinds`, so that equal sets are `==`. It
// keeps the order in which the parser names them.
pub type TokenSet { by_kind: Map<Text, Texts> = Map(), other_kinds: Texts, has_end: Bool }

pub fn nothing() -> TokenSet {
  TokenSet { other_kinds: Texts { is_inverted: false }, has_end: false }
}

pub fn everything() -> TokenSet { nothing().complement() }
pub fn end() -> TokenSet { TokenSet { ..nothing(), has_end: true } }

pub fn of_kind(kind: Str) -> TokenSet {
  var set = nothing()
  set.by_kind[kind] = Texts { is_inverted: true }
  set
}

pub fn of_text(text: Str) -> TokenSet {
  var set = nothing()
  set.other_kinds.listed.add(text)
  set
}

// Returns the tokens that have whatever kind and text this one is known to have.
pub fn like(token: Token) -> TokenSet {
  :ordinary(kind, text) = token else return end()
  of_its_kind = kind.map(known => of_kind(known)) else end().complement()
  of_its_kind.intersection(text.map(known => of_text(known)) else everything())
}

fn TokenSet.texts_of(self, kind: Str) -> read Texts { @by_kind.get(kind) else @other_kinds }

pub fn TokenSet.has(self, token: Token) -> Bool {
  match token {
    :end => @has_end
    :ordinary(some(kind), text) => @texts_of(kind).has(text)
    :ordinary(none, text) => @other_kinds.has(text)
  }
}

pub fn TokenSet.is_empty(self) -> Bool {
  claim if result {
    every token: Token { not @has(token) }
  }

  not @has_end and @other_kinds.is_empty() and @by_kind.all((_, texts) => texts.is_empty())
}

// Returns the kinds that the set names, whether to have them or to leave them out.
pub fn TokenSet.kinds(self) -> List<Text> { @by_kind.keys() }

// The same for texts.
pub fn TokenSet.texts(self) -> List<Text> {
  @other_kinds.listed.keys() + @by_kind.values().flat_map(texts => texts.listed.keys())
}

pub fn TokenSet.is_everything(self) -> Bool { self == everything() }

// Whether the set is a list of names, as opposed to everything but such a list.
pub fn TokenSet.is_named(self) -> Bool { not @other_kinds.is_inverted }

pub fn TokenSet.complement(self) -> TokenSet {
  claim every token: Token { result.has(token) == not @has(token) }

  var by_kind = Map<Text, Texts>()
  for kind, texts in @by_kind {
    invariant every name: Text {
      by_kind.has(name) == (@by_kind.has(name) and not _rest.has(name))
    }

    invariant every name, done in by_kind { identical(done, @texts_of(name).complement()) }

    by_kind[kind] = texts.complement()
  }

  TokenSet { by_kind, other_kinds: @other_kinds.complement(), has_end: not @has_end }
}

pub fn TokenSet.intersection(self, other: TokenSet) -> TokenSet {
  claim every token: Token { result.has(token) == (@has(token) and other.has(token)) }

  other_kinds = @other_kinds.intersection(other.other_kinds)
  var by_kind = Map<Text, Texts>()
  kinds = @by_kind.keys() + other.by_kind.keys()
  for at, kind in kinds {
    invariant every name: Text, text: Text? {
      if by_kind.has(name) or kinds[..at].has(name) {
        (by_kind.get(name) else other_kinds).has(text)
          == (@texts_of(name).has(text) and other.texts_of(name).has(text))
      }
    }

    texts = @texts_of(kind).intersection(other.texts_of(kind))
    if texts != other_kinds { by_kind[kind] = texts }
  }

  TokenSet { by_kind, other_kinds, has_end: @has_end and other.has_end }
}

pub fn TokenSet.union(self, other: TokenSet) -> TokenSet {
  claim every token: Token { result.has(token) == (@has(token) or other.has(token)) }

  @complement().without(other).complement()
}

pub fn TokenSet.without(self, other: TokenSet) -> TokenSet {
  claim every token: Token { result.has(token) == (@has(token) and not other.has(token)) }

  @intersection(other.complement())
}

pub fn TokenSet.is_within(self, other: TokenSet) -> Bool { @without(other).is_empty() }
pub fn TokenSet.overlaps(self, other: TokenSet) -> Bool { not @intersection(other).is_empty() }

// Adds these tokens, and returns whether the set grew.
pub fn TokenSet.widen(edit self, take more: TokenSet) -> Bool {
  if @is_empty() {
    self = more
    return not @is_empty()
  }

  if more.is_within(self) { return false }
  self = @union(more)
  true
}

// It goes by halves, since a union takes as long as its larger set.
pub fn union_of(sets: [TokenSet]) -> TokenSet {
  match sets {
    [] => nothing()
    [only] => only
    else => union_of(sets[..sets.size / 2]).union(union_of(sets[sets.size / 2..]))
  }
}

// Returns one token for each name in the set. A kind is only paired with a text if the set doesn't
// have either of them alone.
pub fn TokenSet.samples(self) -> List<Token> {
  var found = List<Token>()
  for kind, texts in @by_kind {
    if texts.is_inverted {
      found.push(:ordinary(kind, none))
    } else {
      for text in texts.listed {
        if not @other_kinds.has(text) { found.push(:ordinary(kind, text)) }
      }
    }
  }

  if @is_named() {
    for text in @other_kinds.listed { found.push(:ordinary(none, text)) }
  } else {
    found.push(:ordinary(none, none))
  }

  if @has_end { found.push(:end) }
  found
}

// Returns the set as alternatives, such as `VOWEL`, `"#"` and `SEGMENT - "h"`. A set that isn't
// named is written as `<any>`, less its exceptions, with no mention of the end.
pub fn TokenSet.terms(self) -> List<Text> {
  if @is_empty() { return ["<impossible>"] }
  if not @is_named() {
    exceptions = @complement().without(end())
    return [less("<any>", if exceptions.is_empty() { [] } else { exceptions.terms() })]
  }

  @samples().map(token => less(token.label(), match token {
    :ordinary(some(kind), none) => @texts_of(kind).listed.keys()
    :ordinary(none, some(text)) => @by_kind.filter((_, texts) => not texts.has(text)).keys()
    else => []
  }))
}

fn less(term: Str, exceptions: [Text]) -> Text {
  if exceptions.is_empty() { term } else { "{term} - {grouped(Set.of(exceptions).keys())}" }
}

// Returns the set as one item of a grammar.
pub fn TokenSet.label(self) -> Text { grouped(@terms()) }

fn grouped(terms: [Text]) -> Text {
  if terms is [only] and not only.contains(" - ") { only } else { "( {terms.join(" | ")} )" }
}
