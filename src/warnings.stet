// Puts shadows into words.
import ./flow { Parser }
import ./shadows { Cause, Shadow }
import ./tokens { Token }

// Returns a sentence for each shadow, in the order of their lines.
pub fn warnings(parser: Parser, found: [Shadow]) -> List<Text> {
  Set.of(found.sorted_by(shadow => line_of(parser, shadow)).map(each => warning(parser, each)))
    .keys()
}

fn is_else(shadow: Shadow) -> Bool { shadow.way == 1 and shadow.is_total }

// An `else` has no test of its own, so it's known by its first step.
pub fn line_of(parser: Parser, shadow: Shadow) -> Int {
  node = parser.node(shadow.place)
  if is_else(shadow) { parser.rules[shadow.place.rule].nodes[node.next[1]].line } else { node.line }
}

fn warning(parser: Parser, shadow: Shadow) -> Text {
  node = parser.node(shadow.place)
  lost = listed(shadow.causes.flat_map(cause => cause.lost))
  named = shadows.named_tokens(node, shadow.way)
  problem = if node.step is :call(callee) {
    name = parser.rules[callee].name
    if shadow.is_total { "{name} can never match here" } else { "{name} is never tried on {lost}" }
  } else if not shadow.is_total {
    "this alternative is never reached on {lost}"
  } else if named.is_empty() or is_else(shadow) {
    "this alternative is never reached"
  } else {
    "the alternative for {listed(named.samples())} is never reached"
  }

  reasons = shadow.causes.map(cause => reason(parser, cause, shadow.place.rule))
  because = if reasons.is_empty() { own_reason(parser, shadow) } else { reasons.join(", and ") }
  "line {line_of(parser, shadow)}, in {parser.rules[shadow.place.rule].name}: {problem}, because {because}."
}

// A rule that never declines is drawn behind a test that every token passes.
fn own_reason(parser: Parser, shadow: Shadow) -> Text {
  node = parser.node(shadow.place)
  if is_else(shadow)
      and node.lets_through(0).is_everything()
      and parser.rules[shadow.place.rule].nodes[node.next[0]].step is :call(callee) {
    return "{parser.rules[callee].name}, on line {node.line}, either matches or raises an error"
  }

  "no token fits its condition"
}

fn reason(parser: Parser, cause: Cause, own_rule: Int) -> Text {
  rule = cause.branch.rule
  place = "line {parser.node(cause.branch).line}"
    + if rule == own_rule { "" } else { " in {parser.rules[rule].name}" }
  lost = if cause.lost.is_empty() { "its tokens" } else { listed(cause.lost) }
  if cause.is_taken { "{place} takes {lost} first" } else { "{place} rules out {lost}" }
}

fn listed(lost: [Token]) -> Text {
  labels = lost.map(token => token.label())
  if labels.size <= 1 { return labels.join("") }
  "{labels[..labels.size - 1].join(", ")} or {labels[labels.size - 1]}"
}
