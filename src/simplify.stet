// Turns a flowchart as it was traced into one that's fit to be read as a grammar.
import ./conditions
import ./flow { Node }

pub fn simplify(traced: [Node]) -> List<Node> {
  var nodes = without_jumps(traced)
  join_conditions(edit nodes)
  put_earlier_alternatives_first(edit nodes)
  without_jumps(with_tests_before_reads(compacted(bypassed(nodes, way_round_idle))))
}

fn without_jumps(nodes: [Node]) -> List<Node> {
  compacted(bypassed(nodes, (all, at) => if all[at].step is :jump {
    all[at].next[0]
  } else {
    none
  }))
}

// Points every edge past the nodes for which `way_round` names a later one. The start is left as
// a jump if it's one of them.
fn bypassed(original: [Node], way_round: fn([Node], Int) -> Int?) -> List<Node> {
  var nodes = copy original, stand_ins = List.filled_by(original.size, at => at)
  for at in reverse 0..nodes.size {
    for edit next in nodes[at].next { next = stand_ins[next] }
    if way_round(nodes, at) is some(later) { stand_ins[at] = later }
  }

  if stand_ins[0] != 0 {
    nodes[0] = Node { ..nodes[0], step: :jump, next: [stand_ins[0]] }
  }

  nodes
}

// Drops the nodes that can't be reached, and a jump at the start.
fn compacted(nodes: [Node]) -> List<Node> {
  var is_reached = List.filled(nodes.size, false)
  is_reached[if nodes[0].step is :jump { nodes[0].next[0] } else { 0 }] = true
  var kept = List<Node>(), places = Map<Int, Int>()
  for at, node in nodes {
    if not is_reached[at] { continue }
    for next in node.next { is_reached[next] = true }
    places[at] = kept.size
    kept.push(node)
  }

  for edit node in kept {
    for edit next in node.next { next = places[next] }
    if node.step is :loop_again(start) { node.step = :loop_again(places[start]) }
  }

  kept
}

fn does_the_same(nodes: [Node], first: Int, second: Int) -> Bool {
  if first == second { return true }
  step = nodes[first].step
  if step != nodes[second].step or step is :arm | :loop_start { return false }
  if step is :consume {
    return does_the_same(nodes, nodes[first].next[0], nodes[second].next[0])
  }

  nodes[first].next == nodes[second].next
}

// `and`, `or` and helpers that test a token are traced as several branches. This makes those that
// came from one line into one again.
fn join_conditions(edit nodes: List<Node>) {
  var uses = flow.edges_into(nodes).map(edges => edges.size)
  for at in reverse 0..nodes.size {
    while joined_branch(nodes, uses, at) is some(joined) {
      for next in joined.next { uses[next] += 1 }
      for next in nodes[at].next { release(nodes, edit uses, next) }
      nodes[at] = joined
    }
  }
}

fn release(nodes: [Node], edit uses: List<Int>, at: Int) {
  uses[at] -= 1
  if uses[at] == 0 {
    for next in nodes[at].next { release(nodes, edit uses, next) }
  }
}

fn joined_branch(nodes: [Node], uses: [Int], at: Int) -> Node? {
  outer = nodes[at]
  if outer.step is not :branch(_) { return none }
  for way, next in outer.next {
    inner = nodes[next]
    if inner.step is not :branch(_) or inner.line != outer.line or uses[next] != 1 { continue }
    shared = outer.next[1 - way]
    for inner_way, target in inner.next {
      if does_the_same(nodes, inner.next[1 - inner_way], shared) {
        condition = conditions.both(try outer.condition(way), try inner.condition(inner_way))
        return Node { line: outer.line, step: :branch(condition), next: [target, shared] }
      }
    }
  }

  none
}

// Nodes are traced in the order in which the code is written.
fn put_earlier_alternatives_first(edit nodes: List<Node>) {
  for edit node in nodes {
    if node.step is :branch(condition) and node.next[0] > node.next[1] {
      node = Node { ..node, step: :branch(condition.opposite()), next: node.next.reversed() }
    }
  }
}

// Returns where a node leads, if it makes no difference to the input. A test of a token is kept
// even then, since one of its alternatives may be shadowed.
fn way_round_idle(nodes: [Node], at: Int) -> Int? {
  node = nodes[at]
  if node.step is :arm { return node.next[0] }
  if node.step is :loop_start { return way_round_idle_loop(nodes, at) }
  if asks_only_notes(node) and does_the_same(nodes, node.next[0], node.next[1]) {
    return node.next[0]
  }

  none
}

fn asks_only_notes(node: Node) -> Bool {
  node.step is :branch(condition) and condition.tests().all(test => test is :note(_, _))
}

fn way_round_idle_loop(nodes: [Node], start: Int) -> Int? {
  var seen = Set.of(nodes[start].next), exits = List<Int>(), done = 0
  while done < seen.size {
    at = seen.key_at(done)
    done += 1
    if asks_only_notes(nodes[at]) {
      seen.extend(nodes[at].next)
    } else if nodes[at].step != :loop_again(start) {
      exits.push(at)
    }
  }

  exit = try exits.first()
  if not exits.all(other => does_the_same(nodes, exit, other)) { return none }
  if flow.leads_to(nodes, step => step == :loop_again(start))[exit] { none } else { exit }
}

// A parser may read a token and only then ask what it was. This moves such branches ahead of the
// read, so that no condition looks back.
//
// Each node becomes three, of which most are never reached: a read that leads to the node, the node
// as it is before that read, and the node itself.
fn with_tests_before_reads(nodes: [Node]) -> List<Node> {
  var looks_back = List.filled(nodes.size, false)
  for at, node in reverse nodes {
    looks_back[at] = node.step is :branch(condition)
      and (condition.tests().any(test => test is :ahead(-1, _))
        or node.next.any(next => looks_back[next]))
  }

  var tripled = List<Node>()
  for at, node in nodes {
    before_read = node.next.map(next => 3 * next + Int(looks_back[next]))
    var itself = Node { ..node, next: node.next.map(next => 3 * next + 2) }
    match node.step {
      :loop_again(start) => itself.step = :loop_again(3 * start + 2)
      :consume if looks_back[node.next[0]] => itself = Node {
        ..node,
        step: :jump,
        next: before_read,
      }
      else => {}
    }

    tripled.push(Node { ..node, step: if at == 0 { :jump } else { :consume }, next: [3 * at + 2] })
    tripled.push(
      if node.step is :branch(condition) {
        Node { ..node, step: :branch(condition.one_earlier()), next: before_read }
      } else {
        Node { ..node, step: :reject, next: [] }
      }
    )
    tripled.push(itself)
  }

  tripled
}
