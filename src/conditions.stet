// What a parser asks before it goes one way or another.
import ./tokens { Token, TokenSet }

// Something in the parser that a grammar can't say.
pub data Note { line: Int, source: Text, kind: NoteKind }

pub type NoteKind =
  | condition
  | more_items
  | handler
  | may_reject
  | settled
  | in_helper
  | decorator
  | unfollowed
  | may_load
  | calls(line: Int)  // The line of one of the functions that a name may mean.

pub type Condition =
  | ahead(distance: Int, allowed: TokenSet)  // The next token is at 0, and the last one read at -1.
  | note(Note, holds: Bool)
  | all_of(List<Condition>)
  | any_of(List<Condition>)

// All that a condition can depend on. A token that isn't in `around` is the end.
pub spec data Situation { around: Map<Int, Token>, true_notes: Set<Note> }

pub spec fn Situation.token_at(self, distance: Int) -> Token { @around.get(distance) else :end }

pub spec fn Condition.holds(self, now: Situation) -> Bool {
  match self {
    :ahead(distance, allowed) => allowed.has(now.token_at(distance))
    :note(note, answer) => now.true_notes.has(note) == answer
    :all_of(parts) => every part in parts { part.holds(now) }
    :any_of(parts) => any part in parts { part.holds(now) }
  }
}

pub spec fn Condition.asks(self, note: Note) -> Bool {
  match self {
    :ahead(_, _) => false
    :note(own, _) => own == note
    :all_of(parts) | :any_of(parts) => any part in parts { part.asks(note) }
  }
}

pub fn Condition.opposite(self) -> Condition {
  claim every now: Situation { result.holds(now) == not @holds(now) }
  claim every note: Note { result.asks(note) == @asks(note) }

  match self {
    :ahead(distance, allowed) => :ahead(distance, allowed.complement())
    :note(note, holds) => :note(note, not holds)
    :all_of(parts) => :any_of(parts.map(part => part.opposite()))
    :any_of(parts) => :all_of(parts.map(part => part.opposite()))
  }
}

// Returns the condition as it's asked one token earlier.
pub fn Condition.one_earlier(self) -> Condition {
  claim every note: Note { result.asks(note) == @asks(note) }

  match self {
    :ahead(distance, allowed) => :ahead(distance + 1, allowed)
    :note(_, _) => self
    :all_of(parts) => :all_of(parts.map(part => part.one_earlier()))
    :any_of(parts) => :any_of(parts.map(part => part.one_earlier()))
  }
}

// Returns the conditions that all have to hold.
pub fn Condition.parts(self) -> List<Condition> {
  if self is :all_of(parts) { parts } else { [self] }
}

// Tests of the same token become one.
pub fn both(first: Condition, second: Condition) -> Condition {
  claim every now: Situation {
    result.holds(now) == (first.holds(now) and second.holds(now))
  }

  claim every note: Note { result.asks(note) == (first.asks(note) or second.asks(note)) }

  var parts = first.parts()
  added = second.parts()
  for done, part in added {
    invariant every now: Situation {
      (every each in parts { each.holds(now) })
        == (first.holds(now) and every each in added[..done] { each.holds(now) })
    }

    invariant every note: Note {
      (any each in parts { each.asks(note) })
        == (first.asks(note) or any each in added[..done] { each.asks(note) })
    }

    if part is :ahead(distance, allowed)
        and parts.find_where(each => each is :ahead(other, _) and other == distance) is some(at)
        and parts[at] is :ahead(_, earlier) {
      parts[at] = :ahead(distance, earlier.intersection(allowed))
    } else {
      parts.push(part)
    }
  }

  if parts is [only] { only } else { :all_of(parts) }
}

pub fn either(first: Condition, second: Condition) -> Condition {
  claim every now: Situation { result.holds(now) == (first.holds(now) or second.holds(now)) }
  claim every note: Note { result.asks(note) == (first.asks(note) or second.asks(note)) }

  both(first.opposite(), second.opposite()).opposite()
}

// Returns the next tokens with which the condition may hold.
pub fn Condition.next_tokens(self) -> TokenSet {
  claim every now: Situation {
    if @holds(now) { result.has(now.token_at(0)) }
  }

  match self {
    :ahead(0, allowed) => allowed
    :ahead(_, _) | :note(_, _) => tokens.everything()
    :all_of(parts) => {
      var allowed = tokens.everything()
      for part in parts { allowed = allowed.intersection(part.next_tokens()) }
      allowed
    }
    :any_of(parts) => {
      var allowed = tokens.nothing()
      for part in parts { allowed = allowed.union(part.next_tokens()) }
      allowed
    }
  }
}

// Returns the single tests that the condition is made of.
pub fn Condition.tests(self) -> List<Condition> {
  match self {
    :all_of(parts) | :any_of(parts) => parts.flat_map(part => part.tests())
    :ahead(_, _) | :note(_, _) => [self]
  }
}

pub fn Condition.notes(self) -> List<Note> {
  claim every note: Note { result.has(note) == @asks(note) }

  match self {
    :ahead(_, _) => []
    :note(note, _) => [note]
    :all_of(parts) | :any_of(parts) => parts.flat_map(part => part.notes())
  }
}
