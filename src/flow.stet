// A parser as flowcharts, one for each rule, with only the steps that matter to its input.
import ./conditions { Condition, Note, Situation }
import ./tokens { TokenSet }

// The rules that the parser starts from come first.
pub data Parser {
  rules: List<Rule>,
  start_count: Int,
  ambiguous_words: Set<Text> = Set(),  // Those that a named helper takes as a kind or as a text.
}

// A rule begins at node 0. `notes` also has those that no node needs.
pub data Rule {
  name: Text,
  line: Int,
  nodes: List<Node>,
  notes: List<Note>,

  // The tokens for which the function returns None at once. Its callers test for them, and the
  // flowchart rejects them.
  declined: TokenSet,

  is_for_decorator: Bool = false,  // A decorator calls it.
}

// Every node in `next` comes later in the rule, so only `loop_again` leads back.
pub data Node { line: Int, step: Step, next: List<Int> }

pub type Step =
  | consume  // Reads any one token. At the end of the input, it stays there.
  | call(rule: Int)
  | branch(Condition)  // Goes to `next[0]`, the earlier alternative, if the condition holds.
  | unfollowed(Note)   // Code that may do anything to the input.
  | loop_start
  | loop_again(start: Int)
  | finish
  | reject

  // These two do nothing, and `simplify` removes them.
  | jump
  | arm  // Where an alternative begins, even an empty one.

pub fn Node.successors(self) -> List<Int> {
  if @step is :loop_again(start) { [start] } else { @next }
}

// Returns what has to hold for a branch to go to `next[way]`.
pub fn Node.condition(self, way: Int) -> Condition? {
  :branch(condition) = @step else return none
  if way == 0 { condition } else { condition.opposite() }
}

// Whether this is a branch that goes to `target`.
pub spec fn Node.sends_to(self, target: Int, now: Situation) -> Bool {
  @step is :branch(condition)
    and @next is [yes, no]
    and target == if condition.holds(now) { yes } else { no }
}

pub spec fn Node.asks(self, note: Note) -> Bool {
  @step is :branch(condition) and condition.asks(note)
}

// Returns the next tokens with which the node may be left by `successors()[way]`.
pub fn Node.lets_through(self, way: Int) -> TokenSet {
  @condition(way)?.next_tokens() else tokens.everything()
}

pub fn Node.notes(self) -> List<Note> {
  claim every note: Note {
    if @asks(note) { result.has(note) }
  }

  match @step {
    :branch(condition) => condition.notes()
    :unfollowed(note) => [note]
    else => []
  }
}

pub data Place { rule: Int, node: Int }

pub fn Parser.node(self, place: Place) -> read Node { @rules[place.rule].nodes[place.node] }

// Returns, for each rule, the nodes that call it.
pub fn Parser.call_sites(self) -> List<List<Place>> {
  var sites = List.filled(@rules.size, List<Place>())
  for rule, caller in @rules {
    for node, each in caller.nodes {
      if each.step is :call(callee) { sites[callee].push(Place { rule, node }) }
    }
  }

  sites
}

// Returns the set of each test of a token.
pub fn Rule.tested_sets(self) -> List<TokenSet> {
  tests = @nodes.flat_map(node => node.condition(0)?.tests() else [])
  tests.filter_map(test => if test is :ahead(_, allowed) { allowed } else { none })
}

pub data Edge { from: Int, way: Int }

pub fn edges_into(nodes: [Node]) -> List<List<Edge>> {
  var edges = List.filled(nodes.size, List<Edge>())
  for from, node in nodes {
    for way, target in node.successors() { edges[target].push(Edge { from, way }) }
  }

  edges
}

// Returns whether each node can reach a step that `is_goal` accepts, without going round a loop.
pub fn leads_to(nodes: [Node], is_goal: fn(Step) -> Bool) -> List<Bool> {
  var leads = List.filled(nodes.size, false)
  for at, node in reverse nodes {
    leads[at] = is_goal(node.step) or node.next.any(next => leads[next])
  }

  leads
}
