// What a parser asks before it goes one way or another.
import ./tokens { TokenSet }

// Something in the parser that a grammar can't say.
pub data Note { line: Int, source: Text, kind: NoteKind }

pub type NoteKind =
  | condition
  | more_items
  | handler
  | may_reject
  | settled
  | in_helper
  | unfollowed
  | may_load

pub type Condition =
  | ahead(distance: Int, allowed: TokenSet)  // The next token is at 0, and the last one read at -1.
  | note(Note, holds: Bool)
  | all_of(List<Condition>)
  | any_of(List<Condition>)

pub fn Condition.opposite(self) -> Condition {
  match self {
    :ahead(distance, allowed) => :ahead(distance, allowed.complement())
    :note(note, holds) => :note(note, not holds)
    :all_of(parts) => :any_of(parts.map(part => part.opposite()))
    :any_of(parts) => :all_of(parts.map(part => part.opposite()))
  }
}

// Returns the condition as it's asked one token earlier.
pub fn Condition.one_earlier(self) -> Condition {
  match self {
    :ahead(distance, allowed) => :ahead(distance + 1, allowed)
    :note(_, _) => self
    :all_of(parts) => :all_of(parts.map(part => part.one_earlier()))
    :any_of(parts) => :any_of(parts.map(part => part.one_earlier()))
  }
}

// Returns the conditions that all have to hold.
pub fn Condition.parts(self) -> List<Condition> {
  if self is :all_of(parts) { parts } else { [self] }
}

// Tests of the same token become one.
pub fn both(first: Condition, second: Condition) -> Condition {
  var parts = first.parts()
  for part in second.parts() {
    if part is :ahead(distance, allowed)
        and parts.find_where(each => each is :ahead(other, _) and other == distance) is some(at)
        and parts[at] is :ahead(_, earlier) {
      parts[at] = :ahead(distance, earlier.intersection(allowed))
    } else {
      parts.push(part)
    }
  }

  if parts is [only] { only } else { :all_of(parts) }
}

pub fn either(first: Condition, second: Condition) -> Condition {
  both(first.opposite(), second.opposite()).opposite()
}

// Returns the next tokens with which the condition may hold.
pub fn Condition.next_tokens(self) -> TokenSet {
  match self {
    :ahead(0, allowed) => allowed
    :ahead(_, _) | :note(_, _) => tokens.everything()
    :all_of(parts) => {
      var allowed = tokens.everything()
      for part in parts { allowed = allowed.intersection(part.next_tokens()) }
      allowed
    }
    :any_of(parts) => {
      var allowed = tokens.nothing()
      for part in parts { allowed = allowed.union(part.next_tokens()) }
      allowed
    }
  }
}

// Returns the single tests that the condition is made of.
pub fn Condition.tests(self) -> List<Condition> {
  match self {
    :all_of(parts) | :any_of(parts) => parts.flat_map(part => part.tests())
    :ahead(_, _) | :note(_, _) => [self]
  }
}

pub fn Condition.notes(self) -> List<Note> {
  @tests().filter_map(test => if test is :note(note, _) { note } else { none })
}
