part of signatures

// What one call of a named helper asks for, and what it gives.

pub data Request {
  wanted: TokenSet? = none,
  number: Int? = none,
  distance: Int? = 0,           // What that number means to a peek.
  is_unreadable: Bool = false,  // Some argument matters, and its value isn't known.
  has_unknown_count: Bool = false,
}

// `given` has the value of each argument.
pub fn Signature.request(
  self,
  catalog: Catalog,
  edit vocabulary: Vocabulary,
  callee: Expression,
  arguments: [Argument],
  given: [Value],
) -> Request {
  var request = Request {}, by_field = Map<Bool, TokenSet>()
  for at, usage in @usages_for(catalog, arguments, given) {
    if at == 0 and catalog.is_given_stream and callee.form is :variable(_) { continue }
    value = given[at]
    if value is :literal(:number(number)) {
      request.number = number
      request.distance = number.checked_sub(usage.first_number)
      continue
    }

    field = usage.field else {
      if @role is :peek or usage.is_tested { request.is_unreadable = true }
      if usage.is_count { request.has_unknown_count = true }
      continue
    }

    if value is :literal(:null) { continue }
    names = usage.names_in(value, arguments[at].is_spread)
    set = if names is :collection(_) {
      vocabulary.member_of(field, names)
    } else {
      vocabulary.equal_to(field, names)
    }

    if set is some(named) {
      edit earlier = by_field.get_or_insert(field.is_text(), tokens.nothing())
      earlier = earlier.union(named)
    } else {
      request.is_unreadable = true
    }
  }

  for _, set in by_field { request.wanted = (request.wanted else set).intersection(set) }
  request
}

// Returns the usage of each argument. With no code to go by, one that has a keyword or several
// words is taken for a message.
fn Signature.usages_for(
  self,
  catalog: Catalog,
  arguments: [Argument],
  given: [Value],
) -> List<Usage> {
  if @definition is some(id) {
    slots = catalog.function(id).slots(arguments)
    return slots.map(slot => if slot is some(known) { @usages[known] } else { Usage {} })
  }

  List.filled_by(arguments.size, at => {
    has_words = given[at] is :literal(:string(words)) and words.trim().has(' ')
    if has_words or arguments[at].keyword is not none { Usage { field: none } } else { Usage {} }
  })
}

// Returns the names that an argument stands for. If the helper looks for the token in a string,
// those are its characters, unless it's a kind's name.
fn Usage.names_in(self, argument: Value, is_spread: Bool) -> Value {
  :literal(:string(word)) = argument else return argument
  depths = @depths.map(depth => depth + Int(is_spread))
  is_kind = values.is_kind_name(word) and @is_of_kind
  if word.is_empty() or is_kind or not depths.any(depth => depth > 0) { return argument }
  characters = values.characters_of(word)
  if depths.has(0) { values.joined(:collection([argument]), characters) } else { characters }
}

// Whether a helper that consumes may be told to read some other number of tokens than one.
pub fn Request.may_move_otherwise(self) -> Bool {
  @has_unknown_count or @number is some(count) and count != 1
}

// Returns the value of a call of a peek.
pub fn Signature.peeked(self, callee: Expression, request: Request) -> Value {
  distance = request.distance else return :unknown
  if request.is_unreadable or not 0 <= distance <= furthest_peek { return :unknown }
  if request.wanted is some(wanted) { return :test(distance, wanted) }
  :token(
    distance,
    if fields.is_named_for_text(callee) { :text } else { @returned_field else :whole },
  )
}

// A grammar would spell out each token up to the one that's peeked at, so a note is clearer
// beyond this.
const furthest_peek = 16

// Returns the value of a call that consumes, as it's known before the token is read.
pub fn Signature.consumed(self, request: Request) -> Value {
  distance = Int(@gives_next_token)
  match @returned_field {
    some(:text) if @is_lenient => :token(distance, :text_or_none)
    some(field) => :token(distance, field)
    none => if request.wanted is none { :unknown } else { :truthy }
  }
}
