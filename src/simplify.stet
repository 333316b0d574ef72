// Turns a flowchart as it was traced into one that's fit to be read as a grammar.
import ./conditions { Note, Situation }
import ./flow { Node }
import ./tokens { TokenSet }

pub fn simplify(traced: [Node]) -> List<Node> {
  var nodes = without_jumps(traced)
  join_branches(edit nodes, joined_on_one_line)
  put_in_written_order(edit nodes)
  nodes = without_jumps(with_tests_before_reads(compacted(bypassed(nodes, way_round_idle))))
  put_errors_last(edit nodes)
  join_branches(edit nodes, joined_with_nested)
  nodes = compacted(nodes)
  skip_ruled_out_tests(edit nodes)
  nodes
}

pub fn without_jumps(nodes: [Node]) -> List<Node> {
  compacted(bypassed(nodes, (all, at) => if all[at].step is :jump {
    all[at].next[0]
  } else {
    none
  }))
}

// Points every edge past the nodes for which `way_round` names a later one. The start is left as
// a jump if it's one of them.
fn bypassed(original: [Node], way_round: fn([Node], Int) -> Int?) -> List<Node> {
  var nodes = copy original, stand_ins = List.filled_by(original.size, at => at)
  for at in reverse 0..nodes.size {
    for edit next in nodes[at].next { next = stand_ins[next] }
    if way_round(nodes, at) is some(later) { stand_ins[at] = later }
  }

  if stand_ins[0] != 0 {
    nodes[0] = Node { ..nodes[0], step: :jump, next: [stand_ins[0]] }
  }

  nodes
}

// Drops the nodes that can't be reached, and a jump at the start.
fn compacted(nodes: [Node]) -> List<Node> {
  var is_reached = List.filled(nodes.size, false)
  is_reached[if nodes[0].step is :jump { nodes[0].next[0] } else { 0 }] = true
  var kept = List<Node>(), places = Map<Int, Int>()
  for at, node in nodes {
    if not is_reached[at] { continue }
    for next in node.next { is_reached[next] = true }
    places[at] = kept.size
    kept.push(node)
  }

  for edit node in kept {
    for edit next in node.next { next = places[next] }
    if node.step is :loop_again(start) { node.step = :loop_again(places[start]) }
  }

  kept
}

fn does_the_same(nodes: [Node], first: Int, second: Int) -> Bool {
  if first == second { return true }
  step = nodes[first].step
  if step != nodes[second].step or step is :arm | :loop_start { return false }
  if step is :consume {
    return does_the_same(nodes, nodes[first].next[0], nodes[second].next[0])
  }

  nodes[first].next == nodes[second].next
}

// Replaces a branch and one that only it leads to with whatever `join` makes of the two.
fn join_branches(edit nodes: List<Node>, join: fn([Node], Node, Int) -> Node?) {
  var uses = flow.edges_into(nodes).map(edges => edges.size)
  for at in reverse 0..nodes.size {
    while nodes[at].step is :branch(_) {
      ways = List.filled_by(2, way => way).filter(way => uses[nodes[at].next[way]] == 1)
      [both, ..] = ways.filter_map(way => join(nodes, nodes[at], way)) else break
      for next in both.next { uses[next] += 1 }
      for next in nodes[at].next { release(nodes, edit uses, next) }
      nodes[at] = both
    }
  }
}

fn release(nodes: [Node], edit uses: List<Int>, at: Int) {
  uses[at] -= 1
  if uses[at] == 0 {
    for next in nodes[at].next { release(nodes, edit uses, next) }
  }
}

// `and`, `or` and helpers that test a token are traced as several branches.
fn joined_on_one_line(nodes: [Node], outer: Node, way: Int) -> Node? {
  if nodes[outer.next[way]].line != outer.line { return none }
  joined(nodes, outer, way, 0) else joined(nodes, outer, way, 1)
}

// An `if` that holds only another `if` is the same as `and`. If both test tokens they're left
// apart, so that a warning can give the line of the one at fault.
fn joined_with_nested(nodes: [Node], outer: Node, way: Int) -> Node? {
  claim if result is some(both) { both.next == [nodes[outer.next[0]].next[0], outer.next[1]] }

  inner = nodes[outer.next[way]]
  if way != 0 or not (asks_only_notes(outer) or asks_only_notes(inner)) { return none }
  both = try joined(nodes, outer, 0, 0)
  Node { ..both, line: if asks_only_notes(outer) { inner.line } else { outer.line } }
}

// Returns one branch for going `way` and then `inner_way`, if both the other ways lead to one
// place.
fn joined(nodes: [Node], outer: Node, way: Int, inner_way: Int) -> Node? {
  spec second = nodes[outer.next[way]]
  claim if result is some(both) {
    every note: Note { both.asks(note) == (outer.asks(note) or second.asks(note)) }
  }

  claim if result is some(both) and outer.step is :branch(asked) and second.step is :branch(then) {
    every now: Situation {
      both.sends_to(
        if asked.holds(now) == (way == 0) and then.holds(now) == (inner_way == 0) {
          second.next[inner_way]
        } else {
          outer.next[1 - way]
        },
        now,
      )
    }
  }

  inner = nodes[outer.next[way]]
  shared = outer.next[1 - way]
  if inner.step is not :branch(_) or not does_the_same(nodes, inner.next[1 - inner_way], shared) {
    return none
  }

  condition = conditions.both(try outer.condition(way), try inner.condition(inner_way))
  Node { line: outer.line, step: :branch(condition), next: [inner.next[inner_way], shared] }
}

// A path that falls out of one alternative may run on through the tests of others, which it can't
// pass. This leads it round them, so that they aren't written inside that alternative as well.
fn skip_ruled_out_tests(edit nodes: List<Node>) {
  var uses = flow.edges_into(nodes).map(edges => edges.size)
  var arriving = List.filled(nodes.size, tokens.nothing())
  arriving[0] = tokens.everything()
  for at in 0..nodes.size {
    for way in 0..nodes[at].next.size {
      var leaving = nodes[at].lets_through(way), next = nodes[at].next[way]
      if nodes[at].step is :branch(_) { leaving = leaving.intersection(arriving[at]) }
      while uses[next] > 1 and is_ruled_out(nodes[next], leaving) {
        uses[next] -= 1
        next = nodes[next].next[1]
        uses[next] += 1
      }

      nodes[at].next[way] = next
      arriving[next] = arriving[next].union(leaving)
    }
  }
}

fn is_ruled_out(node: Node, known: TokenSet) -> Bool {
  wanted = node.lets_through(0)
  known.is_named() and not known.is_empty() and wanted.is_named() and not wanted.overlaps(known)
}

// Nodes are traced in the order in which the code is written.
fn put_in_written_order(edit nodes: List<Node>) {
  claim nodes.size == (old nodes).size
  claim every at, node in nodes {
    decides_alike(node, (old nodes)[at])
      and if node.step is :branch(_) and node.next is [first, second] { first <= second }
  }

  for edit node in nodes {
    if node.next is [first, second] and first > second { node = with_ways_swapped(node) }
  }
}

// An error is no alternative, so it goes last wherever it's written.
fn put_errors_last(edit nodes: List<Node>) {
  claim nodes.size == (old nodes).size
  claim every at, before in old nodes {
    decides_alike(nodes[at], before)
      and (identical(nodes[at], before)
        or before.next is [first, _] and (old nodes).get(first) is some(Node { step: :reject, .. }))
  }

  is_error = nodes.map(node => node.step is :reject)
  for edit node in nodes {
    if node.next is [first, _] and is_error[first] { node = with_ways_swapped(node) }
  }
}

spec fn decides_alike(after: Node, before: Node) -> Bool {
  (every note: Note { after.asks(note) == before.asks(note) })
    and every target: Int, now: Situation {
      after.sends_to(target, now) == before.sends_to(target, now)
    }
}

fn with_ways_swapped(node: Node) -> Node {
  require node.next.size == 2
  claim decides_alike(result, node)
  claim if node.step is :branch(_) { result.next == [node.next[1], node.next[0]] }

  :branch(condition) = node.step else panic("only a branch has two ways")
  Node { ..node, step: :branch(condition.opposite()), next: [node.next[1], node.next[0]] }
}

// Returns where a node leads, if it makes no difference to the input. A test of a token is kept
// even then, since one of its alternatives may be shadowed.
fn way_round_idle(nodes: [Node], at: Int) -> Int? {
  node = nodes[at]
  if node.step is :arm { return node.next[0] }
  if node.step is :loop_start { return way_round_idle_loop(nodes, at) }
  if asks_only_notes(node) and does_the_same(nodes, node.next[0], node.next[1]) {
    return node.next[0]
  }

  none
}

fn asks_only_notes(node: Node) -> Bool {
  node.step is :branch(condition) and condition.tests().all(test => test is :note(_, _))
}

fn way_round_idle_loop(nodes: [Node], start: Int) -> Int? {
  var seen = Set.of(nodes[start].next), exits = List<Int>(), done = 0
  while done < seen.size {
    at = seen.key_at(done)
    done += 1
    if asks_only_notes(nodes[at]) {
      seen.extend(nodes[at].next)
    } else if nodes[at].step != :loop_again(start) {
      exits.push(at)
    }
  }

  exit = try exits.first()
  if not exits.all(other => does_the_same(nodes, exit, other)) { return none }
  if flow.leads_to(nodes, step => step == :loop_again(start))[exit] { none } else { exit }
}

// A parser may read a token and only then ask what it was. This moves such branches ahead of the
// read, so that no condition looks back.
//
// Each node becomes three, of which most are never reached: a read that leads to the node, the node
// as it is before that read, and the node itself.
fn with_tests_before_reads(nodes: [Node]) -> List<Node> {
  var looks_back = List.filled(nodes.size, false)
  for at, node in reverse nodes {
    looks_back[at] = node.step is :branch(condition)
      and (condition.tests().any(test => test is :ahead(-1, _))
        or node.next.any(next => looks_back[next]))
  }

  var tripled = List<Node>()
  for at, node in nodes {
    before_read = node.next.map(next => 3 * next + Int(looks_back[next]))
    var itself = Node { ..node, next: node.next.map(next => 3 * next + 2) }
    match node.step {
      :loop_again(start) => itself.step = :loop_again(3 * start + 2)
      :consume if looks_back[node.next[0]] => itself = Node {
        ..node,
        step: :jump,
        next: before_read,
      }
      else => {}
    }

    tripled.push(Node { ..node, step: if at == 0 { :jump } else { :consume }, next: [3 * at + 2] })
    tripled.push(
      if node.step is :branch(condition) {
        Node { ..node, step: :branch(condition.one_earlier()), next: before_read }
      } else {
        Node { ..node, step: :reject, next: [] }
      }
    )
    tripled.push(itself)
  }

  tripled
}
