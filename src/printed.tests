import ./conditions { Condition }
import ./derivation { derives }
import ./grammar { notes_in }

// Some of these look like the grammar's own marks.
table Name | printed: Str {
  noun     | "NOUN"
  bracket  | `")"`
  quote    | `"\" | <if 1>"`
  colon    | `":"`
}

type Tokens =
  | one(Name)
  | at_end
  | either(Tokens, Tokens)
  | both(Tokens, Tokens)
  | without(Tokens, Tokens)
  | all_but(Tokens)

type Distance = Int where 0 <= it <= 2

type Shape =
  | token(Tokens)
  | rule(is_first: Bool)
  | choice(List<List<Shape>>)
  | repeat(List<Shape>)
  | ahead(Distance, Tokens)
  | ahead_or_note(Tokens, is_first: Bool)
  | unfollowed(is_first: Bool)
  | shadowed

fn Tokens.set(self) -> TokenSet {
  match self {
    :one(name) => if name is :noun | :bracket {
      tokens.of_kind(name.printed)
    } else {
      tokens.of_text(name.printed)
    }
    :at_end => tokens.end()
    :either(left, right) => left.set().union(right.set())
    :both(left, right) => left.set().intersection(right.set())
    :without(left, right) => left.set().without(right.set())
    :all_but(inner) => inner.set().complement()
  }
}

fn note(is_first: Bool) -> Note {
  Note { line: 2 - Int(is_first), source: "", kind: :condition }
}

fn items_of(shapes: [Shape]) -> List<Item> {
  shapes.map(shape => match shape {
    // `<any>` is printed with no mention of the end, where it reads nothing.
    :token(chosen) => Item.token(
      if chosen.set().is_named() { chosen.set() } else { chosen.set().union(tokens.end()) }
    )
    :rule(is_first) => :rule(Int(not is_first))
    :choice(alternatives) => :choice(alternatives.map(each => items_of(each)))
    :repeat(body) => :repeat(items_of(body))
    :ahead(distance, chosen) => :guard(:ahead(distance, chosen.set()))
    :ahead_or_note(chosen, is_first) =>
      :guard(:any_of([:ahead(0, chosen.set()), :note(note(is_first), is_first)]))
    :unfollowed(is_first) => :unfollowed(note(is_first))
    :shadowed => :shadowed(none)
  })
}

fn short_inputs() -> List<List<Token>> {
  var all: List<Token> = [:ordinary(none, none), :ordinary(Name.noun.printed, Name.colon.printed)]
  all += Name.all.flat_map(name => Tokens.one(name).set().samples())
  var inputs: List<List<Token>> = [[]]
  for at in 0..=all.size { inputs += all.map(token => inputs[at] + [token]) }
  inputs
}

// The rules that are called and the notes that are marked, in order.
fn landmarks(items: [Item]) -> List<Int> {
  items.flat_map(item => match item {
    :rule(rule) => [-rule]
    :guard(_) | :unfollowed(_) => notes_in([item]).map(each => each.line)
    else => item.sequences().flat_map(inner => landmarks(inner))
  })
}

test "a grammar means the same, and is in the same order, once it's printed" (
  first: List<Shape>,
  second: List<Shape>,
) {
  grammar = Grammar {
    productions: [
      Production { name: "NOUN()", line: 1, body: items_of(first) },
      Production { name: `list(item, ")" | "=")#2.1`, line: 2, body: items_of(second) },
    ],
  }

  lines = grammar.lines([0, 1], Set.of([note(true), note(false)]))
  again = (read_grammar(lines) else panic("it can be read")).grammar
  for rule in 0..2 {
    expect landmarks(again.productions[rule].body) == landmarks(grammar.productions[rule].body)
    for input in short_inputs() {
      expect derives(again, rule, input, []) == derives(grammar, rule, input, [])
    }
  }
}

test "what isn't a grammar can't be read" {
  expect read_grammar(
    each(["a = ( B"], ["a = B ]"], ["a B"], [" | B"], ["a = B", "a = C"], ["a = &a"])
  ) is none
}

test "an example is read with what follows it, and without its notes" {
  expect read_example(`NAME:":" "("  (before ")" <other>)  (see notes 1, 2)`) == Example {
    input: [:ordinary("NAME", `":"`), :ordinary(`"("`, none)],
    following: [:ordinary(`")"`, none), :ordinary(none, none)],
  }

  expect read_example("<empty>  (see note 1)") == Example { input: [], following: [] }
}
