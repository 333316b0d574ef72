// What a rule returns. Many parsers have rules that return None if the next token isn't theirs,
// and choose among them with `a() or b()`. Such a choice depends only on that token.
import ./chart { Route }
import ./flow { Node }
import ./tokens { TokenSet }
import ./values { Value }

pub data Outcome {
  declined: TokenSet,  // With these tokens next, the rule returns `refusal` and reads nothing.
  refusal: Value,
  found: Value,  // What it returns otherwise, which always counts as true.
}

pub fn is_refusal(value: Value) -> Bool { value is :absent | :falsy | :literal(:null) }

fn is_found(value: Value) -> Bool {
  value is :truthy | :taken(_) | :built | :token(-1, :kind | :text) or value.fixed_truth() == true
}

// Returns the outcome of a rule, if it has a plain one. `nodes` is its flowchart as it was traced,
// and each of `returns` has a result. `may_lack_text` says that a token needn't have one.
pub fn outcome(nodes: [Node], returns: [Route], may_lack_text: Bool) -> Outcome? {
  undecided = tokens_before_reading(nodes)
  var known = Outcome { declined: tokens.nothing(), refusal: :absent, found: :truthy }
  for route in returns {
    value = route.top()
    if is_refusal(value) {
      known.declined = known.declined.union(try undecided[route.tail])
      if value is :falsy { known.refusal = :falsy }
    } else if not is_found(value) {
      return none
    } else if value is :built {
      known.found = :built
    }
  }

  // If it never declines, a caller that tests its result is asking about the text.
  gives_text = returns.any(route => route.top() is :token(_, :text))
  if gives_text and may_lack_text and known.declined.is_empty() { return none }
  if known.declined.is_everything() { none } else { known }
}

// Returns the next tokens with which each node is reached, where nothing but that token decides.
fn tokens_before_reading(nodes: [Node]) -> List<TokenSet?> {
  var arriving = List<TokenSet?>.filled(nodes.size, tokens.nothing())
  arriving[0] = tokens.everything()
  for at, node in nodes {
    for way, next in node.next {
      arriving[next] = if node.step is :jump | :arm | :branch(:ahead(0, _))
          and arriving[at] is some(here)
          and arriving[next] is some(others) {
        others.union(here.intersection(node.lets_through(way)))
      } else {
        none
      }
    }
  }

  arriving
}
