// Turns flowcharts into a grammar: branches become choices, and loops become repetitions.
//
// A loop is written as the paths that go round it, repeated, and then the paths that leave it.
// Every test is kept as a guard, except that an alternative doesn't repeat that the earlier ones
// weren't taken.
import ./conditions { Condition }
import ./flow { Node, Parser, Place, Rule, Step }
import ./grammar { Grammar, Item, Production, readers }
import ./tokens { TokenSet }

// Where two paths can't be nested, what they share is written twice. Beyond this many items it
// gets a production of its own, which also keeps the grammar from doubling at each such place.
const longest_copy = 16

// A shadowed edge's mark has a line if `warned_on` gives it one.
pub fn grammar_of(
  parser: Parser,
  shadowed: Set<(Place, Int)>,
  warned_on: Map<(Place, Int), Int> = Map(),
) -> Grammar {
  var productions =
    parser.rules.map(rule => Production { name: rule.name, line: rule.line, body: [] })
  for id, rule in parser.rules {
    var builder = Builder {
      id,
      rule,
      shadowed,
      warned_on,
      expected: expected_tokens(rule.nodes),
      first_piece: productions.size,
    }

    // The first pass only finds the stretches that are needed more than once.
    _ = builder.whole_rule()
    builder.is_counting = false
    productions[id].body = builder.whole_rule()
    productions += builder.pieces
  }

  Grammar { productions }
}

// Returns the tokens that a `consume` at each node would be written as. Where a branch names its
// tokens they're kept as it names them, even if an earlier branch has taken some.
fn expected_tokens(nodes: [Node]) -> List<TokenSet> {
  var expected = List.filled(nodes.size, tokens.nothing())
  expected[0] = tokens.everything()
  for at, node in nodes {
    for way, next in node.next {
      allowed = node.lets_through(way)
      narrowed = if allowed.is_named() {
        allowed.intersection(expected[at])
      } else {
        expected[at].intersection(allowed)
      }

      is_narrowed = node.step is :branch(_)
        and not narrowed.is_empty()
        and (expected[at].is_named() or not allowed.is_named())
      expected[next] = expected[next].union(if is_narrowed { narrowed } else { allowed })
    }
  }

  expected
}

// The paths that end in one goal: the end of the rule, or the way back to one loop's start.
type Paths {
  loop_start: Int?,
  is_on_path: List<Bool>,

  // For each node, the next one that all paths from it go through, or the size of the rule.
  meeting: List<Int>,
}

fn Paths.new(nodes: [Node], loop_start: Int?) -> Paths {
  goal: Step = if loop_start is some(start) { :loop_again(start) } else { :finish }
  is_on_path = flow.leads_to(nodes, step => step == goal)
  var meeting = List.filled(nodes.size, nodes.size)
  for at, node in reverse nodes {
    ways = node.next.filter(next => is_on_path[next])
    var one = ways.first() else continue
    var other = ways[ways.size - 1]
    while one != other {
      if one < other { one = meeting[one] } else { other = meeting[other] }
    }

    meeting[at] = one
  }

  Paths { loop_start, is_on_path, meeting }
}

type Stretch { loop_start: Int?, from: Int, to: Int }

type Builder {
  id: Int,
  rule: read Rule,
  shadowed: read Set<(Place, Int)>,
  warned_on: read Map<(Place, Int), Int>,
  expected: List<TokenSet>,
  first_piece: Int,
  is_counting: Bool = true,
  uses: Map<Stretch, Int> = Map(),
  shared: Map<Stretch, List<Item>> = Map(),
  pieces: List<Production> = [],
}

fn Builder.whole_rule(edit self) -> List<Item> { @all_paths(none, 0) else [:choice([])] }

fn Builder.all_paths(edit self, loop_start: Int?, from: Int) -> List<Item>? {
  paths = Paths(@rule.nodes, loop_start)
  if paths.is_on_path[from] { @sequence(paths, from, @rule.nodes.size) } else { none }
}

fn Builder.sequence(edit self, paths: Paths, from: Int, to: Int) -> List<Item> {
  var items = List<Item>(), at = from
  while at != to {
    stretch = Stretch { loop_start: paths.loop_start, from: at, to }
    if @is_counting {
      @uses.increment(stretch)
      if @uses[stretch] > 1 { break }
    } else if @uses[stretch] > 1 {
      return items + @shared_items(paths, stretch)
    }

    items += @items_at(paths, at)
    at = paths.meeting[at]
  }

  items
}

fn Builder.shared_items(edit self, paths: Paths, stretch: Stretch) -> List<Item> {
  if @shared.get(stretch) is some(items) { return items }
  var body = @items_at(paths, stretch.from)
  body += @sequence(paths, paths.meeting[stretch.from], stretch.to)
  if weight(body) > longest_copy {
    name = "{@rule.name}.{@pieces.size + 1}"
    @pieces.push(Production { name, line: @rule.line, body })
    body = [:rule(@first_piece + @pieces.size - 1)]
  }

  @shared[stretch] = body
  body
}

// Guards aren't counted, since most are tidied away.
fn weight(items: [Item]) -> Int {
  items.sum(item => Int(item is not :guard(_)) + item.sequences().sum(inner => weight(inner)))
}

// Returns the items from a node up to where its paths meet.
fn Builder.items_at(edit self, paths: Paths, at: Int) -> List<Item> {
  node = @rule.nodes[at]
  match node.step {
    :consume => [:token(@expected[at])]
    :call(rule) => @mark(at, 0) + [:rule(rule)]
    :unfollowed(note) => [:unfollowed(note)]
    :loop_start => if @all_paths(at, node.next[0]) is some(body) { [:repeat(body)] } else { [] }
    :branch(condition) if not paths.is_on_path[node.next[1]] => @first_way(at, condition)
    :branch(condition) if not paths.is_on_path[node.next[0]] => {
      @mark(at, 1) + [:guard(condition.opposite())]
    }
    :branch(condition) => {
      meeting = paths.meeting[at]
      first = @first_way(at, condition) + @sequence(paths, node.next[0], meeting)
      choice_between(condition, first, @mark(at, 1) + @sequence(paths, node.next[1], meeting))
    }
    :loop_again(_) | :finish | :reject | :jump | :arm => []
  }
}

fn choice_between(condition: Condition, first: [Item], rest: [Item]) -> List<Item> {
  claim identical(readers(result), readers(first) + readers(rest))

  choice: Item = :choice([copy first] + if rest is [:choice(later)] { later } else { [copy rest] })

  // Tidying keeps every note's mark, so one that decides nothing is left out here.
  if not condition.notes().is_empty() and does_nothing(choice) { [] } else { [choice] }
}

// Whether this is a choice that neither reads nor refuses anything, whichever way it goes. Each
// alternative but the last begins with the guard that chooses it.
fn does_nothing(item: Item) -> Bool {
  claim if result { item.readers().size == 0 }

  :choice(alternatives) = item else return false
  for at, each in alternatives {
    invariant every done in alternatives[..at] { readers(done).size == 0 }

    is_last = at == alternatives.size - 1
    if not is_last and each is not [:guard(_), ..] { return false }
    for place, inner in each {
      if (is_last or place > 0) and not does_nothing(inner) { return false }
    }
  }

  not alternatives.is_empty()
}

// A test of a text is written with the kind that's known to go with it.
fn Builder.first_way(self, at: Int, condition: Condition) -> List<Item> {
  if condition is :ahead(0, allowed)
      and @expected[at].is_named()
      and allowed.overlaps(@expected[at]) {
    return @mark(at, 0) + [:guard(:ahead(0, allowed.intersection(@expected[at])))]
  }

  @mark(at, 0) + [:guard(condition)]
}

fn Builder.mark(self, node: Int, way: Int) -> List<Item> {
  edge = (Place { rule: @id, node }, way)
  if @shadowed.has(edge) { [:shadowed(@warned_on.get(edge))] } else { [] }
}
