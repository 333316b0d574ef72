// A grammar, and how it's written.
import unicode
import ./conditions { Condition, Note }
import ./tokens { Token, TokenSet }

// The parser's rules keep their positions. Productions for pieces that they share come after.
pub data Grammar { productions: List<Production> }
pub data Production { name: Text, line: Int, body: List<Item> }

pub type Item =
  | token(TokenSet)
  | rule(Int)
  | choice(List<List<Item>>)  // If the last alternative is empty, it's an option.
  | repeat(List<Item>)

  // These read nothing.
  | guard(Condition)
  | unfollowed(Note)
  | shadowed(line: Int?)  // The parser never gets past this, as the warning on that line says.

pub fn Item.sequences(self) -> List<List<Item>> {
  match self {
    :choice(alternatives) => alternatives
    :repeat(body) => [body]
    else => []
  }
}

pub spec fn marks(items: [Item], note: Note) -> Bool {
  any item in items { item.marks(note) }
}

pub spec fn Item.marks(self, note: Note) -> Bool {
  match self {
    :guard(condition) => condition.asks(note)
    :unfollowed(own) => own == note
    :choice(alternatives) => any each in alternatives { marks(each, note) }
    :repeat(body) => marks(body, note)
    :token(_) | :rule(_) | :shadowed(_) => false
  }
}

// Returns the notes that are marked in these items.
pub fn notes_in(items: [Item]) -> List<Note> {
  claim every note: Note { result.has(note) == marks(items, note) }

  items.flat_map(item => match item {
    :guard(condition) => condition.notes()
    :unfollowed(note) => [note]
    :choice(alternatives) => alternatives.flat_map(each => notes_in(each))
    :repeat(body) => notes_in(body)
    :token(_) | :rule(_) | :shadowed(_) => []
  })
}

// Returns those of them that have an `<if>` or an `<unless>`.
pub fn questions_in(items: [Item]) -> List<Note> {
  items.flat_map(item => {
    if item is :guard(condition) {
      condition.notes()
    } else {
      item.sequences().flat_map(questions_in)
    }
  })
}

// The items that may read something, in the order in which they're printed.
pub spec fn readers(items: [Item]) -> [Item] { items.flat_map(item => item.readers()) }

pub spec fn Item.readers(self) -> [Item] {
  match self {
    :token(_) | :rule(_) | :unfollowed(_) => [self]
    :choice(alternatives) => readers_of_each(alternatives)
    :repeat(body) => readers(body)
    :guard(_) | :shadowed(_) => []
  }
}

pub spec fn readers_of_each(alternatives: [List<Item>]) -> [Item] {
  alternatives.flat_map(each => readers(each))
}

const line_width = 80

// Returns the lines of the productions in `order`. A note is marked by its place in `notes`.
pub fn Grammar.lines(self, order: [Int], notes: Set<Note>) -> List<Text> {
  writer = Writer { grammar: self, notes }
  width = order.map(rule => unicode.display_width(@productions[rule].name)).max() else 0
  var lines = List<Text>()
  for rule in order {
    production = @productions[rule]
    head = production.name + " ".repeat(width - unicode.display_width(production.name))
    alternatives = writer.alternatives(production.body)
    whole = "{head} = {alternatives.join(" | ")}"
    if unicode.display_width(whole) <= line_width {
      lines.push(whole)
    } else {
      for at, each in alternatives {
        lines.push(if at == 0 { "{head} = {each}" } else { "{" ".repeat(width)} | {each}" })
      }
    }
  }

  lines
}

type Writer { grammar: read Grammar, notes: read Set<Note> }

// Writes items that have brackets or a whole production to themselves.
fn Writer.alternatives(self, items: [Item]) -> List<Text> {
  match items {
    [] => ["<empty>"]
    [:token(set)] => set.terms()
    [:choice(inner)] if inner.last() is some([_, ..]) => inner.flat_map(each => @alternatives(each))
    else => [items.map(item => @item(item)).join(" ")]
  }
}

fn Writer.item(self, item: Item) -> Text {
  match item {
    :token(set) => set.label()
    :rule(rule) => @grammar.productions[rule].name
    :choice([]) => "<impossible>"
    :choice(inner) if inner.last() is some([]) => {
      "[ {inner[..inner.size - 1].flat_map(each => @alternatives(each)).join(" | ")} ]"
    }
    :choice(_) => "( {@alternatives([item]).join(" | ")} )"
    :repeat(body) => "\{ {@alternatives(body).join(" | ")} }"
    :guard(condition) => @condition(condition)
    :unfollowed(note) => "<note {number_of(note, @notes)}>"
    :shadowed(_) => "<shadowed>"
  }
}

fn Writer.condition(self, condition: Condition) -> Text {
  match condition {
    :ahead(_, allowed) if allowed.is_empty() => "<impossible>"
    :ahead(_, allowed) if allowed.is_everything() => "<empty>"
    :ahead(0, allowed) if allowed == tokens.end() => allowed.label()  // There's nothing to read.
    :ahead(distance, allowed) => {
      sign = if allowed.is_named() { "&" } else { "!" }
      label = if allowed.is_named() { allowed.label() } else { allowed.complement().label() }
      if distance == 0 { sign + label } else { "{sign}( {"<any> ".repeat(distance)}{label} )" }
    }
    :note(note, holds) => "<{if holds { "if" } else { "unless" }} {number_of(note, @notes)}>"
    :all_of(parts) => parts.map(part => @condition(part)).join(" ")
    :any_of(parts) => "( {parts.map(part => @condition(part)).join(" | ")} )"
  }
}

pub fn number_of(note: Note, notes: Set<Note>) -> Int {
  1 + (notes.position(note) else panic("a rule lists every note in its flowchart"))
}
