// How each rule can begin.
import ./flow { Node, Parser }
import ./tokens { TokenSet }

// Only runs that get to the end without an error are counted.
pub data Beginning {
  first: TokenSet,    // The tokens that can be read first.
  skipped: TokenSet,  // The next tokens with which nothing may be read at all.
}

pub fn impossible() -> Beginning {
  Beginning { first: tokens.nothing(), skipped: tokens.nothing() }
}

pub fn reading(first: TokenSet) -> Beginning { Beginning { first, skipped: tokens.nothing() } }
pub fn skipping(skipped: TokenSet) -> Beginning { Beginning { first: tokens.nothing(), skipped } }
pub fn empty() -> Beginning { skipping(tokens.everything()) }
pub fn unknown() -> Beginning { reading(tokens.everything()).or_else(empty()) }

pub fn Beginning.is_possible(self) -> Bool { not (@first.is_empty() and @skipped.is_empty()) }

// Returns the next tokens with which it can succeed.
pub fn Beginning.admitted(self) -> TokenSet { @first.union(@skipped) }

pub fn Beginning.or_else(self, other: Beginning) -> Beginning {
  Beginning { first: @first.union(other.first), skipped: @skipped.union(other.skipped) }
}

pub fn Beginning.then(self, rest: Beginning) -> Beginning {
  if not rest.is_possible() { return rest }
  Beginning {
    first: @first.union(@skipped.intersection(rest.first)),
    skipped: @skipped.intersection(rest.skipped),
  }
}

// Returns the beginning of each rule.
pub fn of_rules(parser: Parser) -> List<Beginning> {
  var known = List.filled(parser.rules.size, impossible())
  var pending = Set.of(List.filled_by(parser.rules.size, rule => rule))
  callers = parser.call_sites()
  while not pending.is_empty() {
    rule = pending.key_at(pending.size - 1)
    pending.swap_remove(rule)
    beginning = of_nodes(parser.rules[rule].nodes, known)[0]
    if beginning != known[rule] {
      known[rule] = beginning
      for site in callers[rule] { pending.add(site.rule) }
    }
  }

  known
}

// Returns how the rest of a rule can begin, from each of its nodes.
pub fn of_nodes(nodes: [Node], rules: [Beginning]) -> List<Beginning> {
  var known = List.filled(nodes.size, impossible())
  loop {
    var has_loop_changed = false
    for at, node in reverse nodes {
      var beginning = if node.step is :finish { empty() } else { impossible() }
      for way, next in node.successors() {
        beginning = beginning.or_else(of_step(node, way, rules).then(known[next]))
      }

      if node.step is :loop_start and beginning != known[at] { has_loop_changed = true }
      known[at] = beginning
    }

    if not has_loop_changed { return known }
  }
}

fn of_step(node: Node, way: Int, rules: [Beginning]) -> Beginning {
  match node.step {
    :consume => reading(tokens.everything())
    :call(rule) => rules[rule]
    :unfollowed(_) => unknown()
    else => skipping(node.lets_through(way))
  }
}
