// Says whether an input can be derived from a grammar. It knows nothing of flowcharts, so it's an
// independent check on the examples, which are made from those.
part proofs/derivation

import ./conditions { Condition }
import ./grammar { Grammar, Item }
import ./tokens { Token }

// What it means for `rule` to derive `input`, where `following` and then the end come after it.
pub spec fn is_derivable(grammar: Grammar, rule: Int, input: [Token], following: [Token]) -> Bool {
  item_spans(grammar, input + following, :rule(rule), 0, input.size)
}

pub spec data Depth { levels: Int }

pub spec fn spans(grammar: Grammar, input: [Token], items: [Item], from: Int, to: Int) -> Bool {
  any depth: Depth { fits(grammar, input, items, from, to, depth.levels) }
}

pub spec fn item_spans(grammar: Grammar, input: [Token], item: Item, from: Int, to: Int) -> Bool {
  any depth: Depth { item_fits(grammar, input, item, from, to, depth.levels) }
}

// Whether a derivation that's at most `depth` deep leads from one position to the other.
pub spec fn fits(
  grammar: Grammar,
  input: [Token],
  items: [Item],
  from: Int,
  to: Int,
  depth: Int,
) -> Bool {
  decreases depth

  if depth <= 0 { return false }
  last = items.last() else return from == to
  any middle: Int {
    fits(grammar, input, items[..items.size - 1], from, middle, depth - 1)
      and item_fits(grammar, input, last, middle, to, depth - 1)
  }
}

// Any alternative may be used, and a note may go either way.
pub spec fn item_fits(
  grammar: Grammar,
  input: [Token],
  item: Item,
  from: Int,
  to: Int,
  depth: Int,
) -> Bool {
  decreases depth

  if depth <= 0 { return false }
  match item {
    :token(set) => set.has(input.get(from) else :end) and to == min(from + 1, input.size)
    :rule(rule) => grammar.productions.get(rule) is some(production)
      and fits(grammar, input, production.body, from, to, depth - 1)
    :choice(alternatives) => any each in alternatives {
      fits(grammar, input, each, from, to, depth - 1)
    }
    :repeat(body) => from == to or any middle: Int {
      item_fits(grammar, input, item, from, middle, depth - 1)
        and fits(grammar, input, body, middle, to, depth - 1)
    }
    :guard(condition) => from == to and can_hold(condition, input, from)
    :unfollowed(_) => from == to
    :shadowed(_) => false
  }
}

pub spec fn can_hold(condition: Condition, input: [Token], position: Int) -> Bool {
  match condition {
    :ahead(distance, allowed) => allowed.has(input.get(position + distance) else :end)
    :note(_, _) => true
    :all_of(parts) => every part in parts { can_hold(part, input, position) }
    :any_of(parts) => any part in parts { can_hold(part, input, position) }
  }
}

pub fn derives(grammar: Grammar, rule: Int, input: [Token], following: [Token]) -> Bool {
  claim if result { is_derivable(grammar, rule, input, following) }

  var matcher = Matcher { grammar, input: input + following }

  // A rule that begins with itself gets further in each round.
  loop {
    if matcher.ends_of_rule(rule, 0).has(input.size) { return true }
    if not matcher.has_grown { return false }
    matcher.has_grown = false
    matcher.tried.clear()
  }
}

type Matcher {
  grammar: read Grammar,
  input: List<Token>,
  ends: Map<(Int, Int), Set<Int>> = Map(),  // Where a rule that starts at a position can end.
  tried: Set<(Int, Int)> = Set(),
  has_grown: Bool = false,
}
  claim every key, known in @ends {
    every end in known { item_spans(@grammar, @input, :rule(key.0), key.1, end) }
  }

fn Matcher.ends_of_rule(edit self, rule: Int, start: Int) -> Set<Int> {
  claim every end in result { item_spans(@grammar, @input, :rule(rule), start, end) }

  if @tried.add((rule, start)) {
    found = @ends_of(@grammar.productions[rule].body, start)
    prove every end in found { item_spans(@grammar, @input, :rule(rule), start, end) } by {
      by_rule(@grammar, @input, rule, start, end)
    }

    edit known = @ends.get_or_insert((rule, start), Set())
    if not known.has_all(found) {
      known.add_all(found)
      @has_grown = true
    }
  }

  copy @ends.get_or_insert((rule, start), Set())
}

fn Matcher.ends_of(edit self, items: [Item], start: Int) -> Set<Int> {
  claim every end in result { spans(@grammar, @input, items, start, end) }

  proof by_nothing(@grammar, @input, items[..0], start)
  var positions = Set.of([start])
  for at, item in items {
    invariant every end in positions { spans(@grammar, @input, items[..at], start, end) }

    var ends = Set<Int>()
    for middle in positions {
      more = @ends_of_item(item, middle)
      prove every end in more { spans(@grammar, @input, items[..at + 1], start, end) } by {
        by_one_more(@grammar, @input, items[..at + 1], start, middle, end)
      }

      ends.add_all(more)
    }

    positions = ends
  }

  positions
}

fn Matcher.ends_of_item(edit self, item: Item, start: Int) -> Set<Int> {
  claim every end in result { item_spans(@grammar, @input, item, start, end) }

  proof at_once(@grammar, @input, item, start)
  here = Set.of([start])
  match item {
    :token(set) if set.has(@token_at(start)) => Set.of([min(start + 1, @input.size)])
    :guard(condition) if @may_hold(condition, start) => here
    :token(_) | :guard(_) | :shadowed(_) => Set()
    :unfollowed(_) => here
    :rule(rule) => @ends_of_rule(rule, start)
    :choice(alternatives) => {
      var ends = Set<Int>()
      for at, each in alternatives {
        more = @ends_of(each, start)
        prove every end in more { item_spans(@grammar, @input, item, start, end) } by {
          by_alternative(@grammar, @input, item, at, start, end)
        }

        ends.add_all(more)
      }

      ends
    }
    :repeat(body) => {
      var ends = here, done = 0
      while done < ends.size {
        invariant every end in ends { item_spans(@grammar, @input, item, start, end) }

        middle = ends.key_at(done)
        more = @ends_of(body, middle)
        prove every end in more { item_spans(@grammar, @input, item, start, end) } by {
          by_another_turn(@grammar, @input, item, start, middle, end)
        }

        ends.add_all(more)
        done += 1
      }

      ends
    }
  }
}

fn Matcher.token_at(self, position: Int) -> Token { @input.get(position) else :end }

fn Matcher.may_hold(self, condition: Condition, position: Int) -> Bool {
  claim result == can_hold(condition, @input, position)

  match condition {
    :ahead(distance, allowed) => allowed.has(@token_at(position + distance))
    :note(_, _) => true
    :all_of(parts) => parts.all(part => @may_hold(part, position))
    :any_of(parts) => parts.any(part => @may_hold(part, position))
  }
}
