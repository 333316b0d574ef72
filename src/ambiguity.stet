part of recovery

// A word such as ">" is ambiguous if a named helper takes it as a token's kind or as its text. The
// two look alike in print, so such a parser is traced twice:
// - with the ambiguity kept, to read a line's tokens and to confirm each warning
// - with it resolved, so that each word is just one of the two, for the grammar and the examples.

// Returns the recovery that a line's tokens are to be read by.
pub fn Recovery.with_ambiguity(self) -> read Recovery {
  if @ambiguous is some(first) { first.value } else { self }
}

// A word is taken for a text if it's asked for where the token is known to have another kind. If
// that kind has quotes too, the shorter of the two is the likelier text.
fn resolve(parser: Parser) -> Ambiguity {
  :resolved(shadows.tokens_read(parser).flat_map(set => set.samples()).filter_map(token => {
    :ordinary(some(kind), some(text)) = token else return none
    word = try values.unquoted(text)
    is_likely = values.unquoted(kind) is none or text.size < kind.size
    if is_likely and parser.ambiguous_words.has(word) { word } else { none }
  }))
}

// Whether there's a shadow like one that was found in the other trace.
fn Recovery.confirms(self, other: Parser, shadow: Shadow) -> Bool {
  @shadows.any(own => {
    (own.place.rule, @parser.node(own.place).line, own.is_total)
      == (shadow.place.rule, other.node(shadow.place).line, shadow.is_total)
  })
}
