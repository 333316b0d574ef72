// The ways to build a derivation from smaller ones, with no mention of its depth.
part of derivation

proof fn deeper(
  grammar: Grammar,
  input: [Token],
  items: [Item],
  from: Int,
  to: Int,
  depth: Int,
  more: Int,
) {
  require depth <= more, fits(grammar, input, items, from, to, depth)
  claim fits(grammar, input, items, from, to, more)
  decreases depth

  if items.last() is some(last) {
    rest = items[..items.size - 1]
    prove every middle: Int {
      if fits(grammar, input, rest, from, middle, depth - 1)
          and item_fits(grammar, input, last, middle, to, depth - 1) {
        fits(grammar, input, items, from, to, more)
      }
    } by {
      deeper(grammar, input, rest, from, middle, depth - 1, more - 1)
      item_deeper(grammar, input, last, middle, to, depth - 1, more - 1)
    }
  }
}

proof fn item_deeper(
  grammar: Grammar,
  input: [Token],
  item: Item,
  from: Int,
  to: Int,
  depth: Int,
  more: Int,
) {
  require depth <= more, item_fits(grammar, input, item, from, to, depth)
  claim item_fits(grammar, input, item, from, to, more)
  decreases depth

  match item {
    :rule(rule) =>
      deeper(grammar, input, grammar.productions[rule].body, from, to, depth - 1, more - 1)
    :choice(alternatives) => {
      prove every each in alternatives {
        if fits(grammar, input, each, from, to, depth - 1) {
          fits(grammar, input, each, from, to, more - 1)
        }
      } by {
        deeper(grammar, input, each, from, to, depth - 1, more - 1)
      }
    }
    :repeat(body) => {
      prove every middle: Int {
        if item_fits(grammar, input, item, from, middle, depth - 1)
            and fits(grammar, input, body, middle, to, depth - 1) {
          item_fits(grammar, input, item, from, to, more)
        }
      } by {
        item_deeper(grammar, input, item, from, middle, depth - 1, more - 1)
        deeper(grammar, input, body, middle, to, depth - 1, more - 1)
      }
    }
    else => {}
  }
}

proof fn found_at(
  grammar: Grammar,
  input: [Token],
  items: [Item],
  from: Int,
  to: Int,
  depth: Depth,
) {
  claim if fits(grammar, input, items, from, to, depth.levels) {
    spans(grammar, input, items, from, to)
  }
}

proof fn item_found_at(
  grammar: Grammar,
  input: [Token],
  item: Item,
  from: Int,
  to: Int,
  depth: Depth,
) {
  claim if item_fits(grammar, input, item, from, to, depth.levels) {
    item_spans(grammar, input, item, from, to)
  }
}

proof fn by_nothing(grammar: Grammar, input: [Token], items: [Item], at: Int) {
  require items.size == 0
  claim spans(grammar, input, items, at, at)

  found_at(grammar, input, items, at, at, Depth { levels: 1 })
}

proof fn at_once(grammar: Grammar, input: [Token], item: Item, from: Int) {
  claim every to: Int {
    if item_fits(grammar, input, item, from, to, 1) { item_spans(grammar, input, item, from, to) }
  }
}

proof fn by_one_more(
  grammar: Grammar,
  input: [Token],
  items: [Item],
  from: Int,
  middle: Int,
  to: Int,
) {
  require items.size > 0, spans(grammar, input, items[..items.size - 1], from, middle)
  require item_spans(grammar, input, items[items.size - 1], middle, to)
  claim spans(grammar, input, items, from, to)

  rest = items[..items.size - 1]
  last = items[items.size - 1]
  prove every one: Depth, other: Depth {
    if fits(grammar, input, rest, from, middle, one.levels)
        and item_fits(grammar, input, last, middle, to, other.levels) {
      spans(grammar, input, items, from, to)
    }
  } by {
    most = max(one.levels, other.levels)
    deeper(grammar, input, rest, from, middle, one.levels, most)
    item_deeper(grammar, input, last, middle, to, other.levels, most)
    found_at(grammar, input, items, from, to, Depth { levels: most + 1 })
  }
}

proof fn by_rule(grammar: Grammar, input: [Token], rule: Int, from: Int, to: Int) {
  require 0 <= rule < grammar.productions.size,
    spans(grammar, input, grammar.productions[rule].body, from, to)
  claim item_spans(grammar, input, :rule(rule), from, to)

  prove every depth: Depth {
    if fits(grammar, input, grammar.productions[rule].body, from, to, depth.levels) {
      item_spans(grammar, input, :rule(rule), from, to)
    }
  } by {
    item_found_at(grammar, input, :rule(rule), from, to, Depth { levels: depth.levels + 1 })
  }
}

proof fn by_alternative(grammar: Grammar, input: [Token], item: Item, at: Int, from: Int, to: Int) {
  require item is :choice(all) and 0 <= at < all.size and spans(grammar, input, all[at], from, to)
  claim item_spans(grammar, input, item, from, to)

  if item is :choice(alternatives) {
    prove every depth: Depth {
      if fits(grammar, input, alternatives[at], from, to, depth.levels) {
        item_spans(grammar, input, item, from, to)
      }
    } by {
      item_found_at(grammar, input, item, from, to, Depth { levels: depth.levels + 1 })
    }
  }
}

proof fn by_another_turn(
  grammar: Grammar,
  input: [Token],
  item: Item,
  from: Int,
  middle: Int,
  to: Int,
) {
  require item_spans(grammar, input, item, from, middle)
  require item is :repeat(turn) and spans(grammar, input, turn, middle, to)
  claim item_spans(grammar, input, item, from, to)

  if item is :repeat(body) {
    prove every one: Depth, other: Depth {
      if item_fits(grammar, input, item, from, middle, one.levels)
          and fits(grammar, input, body, middle, to, other.levels) {
        item_spans(grammar, input, item, from, to)
      }
    } by {
      most = max(one.levels, other.levels)
      item_deeper(grammar, input, item, from, middle, one.levels, most)
      deeper(grammar, input, body, middle, to, other.levels, most)
      item_found_at(grammar, input, item, from, to, Depth { levels: most + 1 })
    }
  }
}
