// Short inputs for each rule, which between them show its alternatives.
import ./derivation { derives, is_derivable }
import ./flow { Edge, Parser, Place }
import ./grammar { Grammar, Item }
import ./runs { Finder, Run }
import ./tokens { Token }

const most_examples = 6  // For each rule, so that they can be taken in at a glance.
const most_searches = 24

// Returns the examples of each of the parser's rules.
pub fn examples(parser: Parser, grammar: Grammar, shadowed: Set<(Place, Int)>) -> List<List<Run>> {
  claim result.size == parser.rules.size
  claim every rule, own in result {
    every run in own { is_derivable(grammar, rule, run.input, run.following) }
  }

  known_pairs = Set.of(grammar.productions.flat_map(each => tokens_in(each.body)))
  finder = Finder(parser, known_pairs, shadowed)
  var all = List<List<Run>>()
  for rule in 0..parser.rules.size {
    all.push(checked(grammar, rule, choose(finder, parser, rule)))
  }

  all
}

fn checked(grammar: Grammar, rule: Int, take found: List<Run>) -> List<Run> {
  claim every run in result { is_derivable(grammar, rule, run.input, run.following) }

  for run in found {
    if not derives(grammar, rule, run.input, run.following) {
      panic("the grammar has every input that its flowcharts have")
    }
  }

  found
}

fn tokens_in(items: [Item]) -> List<Token> {
  items.flat_map(item => {
    if item is :token(set) { set.samples() } else { item.sequences().flat_map(tokens_in) }
  })
}

// Takes the shortest run, and then one for each way out of a branch that no run has yet taken.
fn choose(finder: Finder, parser: Parser, rule: Int) -> List<Run> {
  shortest = finder.find(rule, none) else return []
  var chosen: List<Run> = [shortest], covered = copy shortest.edges, searches = 0
  nodes = parser.rules[rule].nodes
  can_finish = flow.leads_to(nodes, step => step is :finish | :loop_again(_))
  for from, node in nodes {
    for way, next in node.next {
      edge = Edge { from, way }
      if node.step is not :branch(_) or covered.has(edge) or not can_finish[next] { continue }
      if chosen.size == most_examples or searches == most_searches { return chosen }
      searches += 1
      run = finder.find(rule, edge) else continue
      covered.add_all(run.edges)
      if not chosen.any(each => each.input == run.input) { chosen.push(run) }
    }
  }

  chosen
}
