// Finds the shadowed alternatives that a line may have been meant for.
//
// The grammar is drawn as flowcharts in which every choice is open and no mark bars the way. Their
// readings of a line are its derivations.
import ./chart { Chart, Route }
import ./conditions { Condition, Note }
import ./flow { Parser, Rule }
import ./grammar { Item, Production }
import ./loading
import ./readings { Answers, Readings }
import ./recovery { Recovery }
import ./shadows
import ./simplify { without_jumps }
import ./structure
import ./tidy { tidy }
import ./tokens { Token }
import ./warnings

// Each `<shadowed>` is an `arm` that has its warning's line.
pub type Deriver { parser: Parser, rule: Int, answers: Answers }

// Returns none if no alternative is shadowed.
pub fn deriver_of(recovery: Recovery, rule: Int, answers: Answers) -> Deriver? {
  shadowed = shadows.dead_ends(recovery.shadows)
  if shadowed.is_empty() { return none }

  // The printed grammar's marks have no lines, so that tidying can take two of them for the same.
  warned_on = Map.of(recovery.shadows, shadow => {
    ((shadow.place, shadow.way), warnings.line_of(recovery.parser, shadow))
  })

  lined = tidy(structure.grammar_of(recovery.parser, shadowed, warned_on), recovery.beginnings)
  Deriver { parser: Parser { rules: lined.productions.map(drawn), start_count: 0 }, rule, answers }
}

// Returns the lines of the shadowed alternatives in all the derivations of a whole input, in order.
pub fn Deriver.shadowed_lines(self, input: [Token]) -> List<Int> {
  readings = Readings(@parser, @rule, input, @answers)
  used = readings.leading_to(readings.endings().filter(id => readings.is_at_end(id)))
  marks = used.keys().filter(id => readings.node(id).step is :arm)
  Set.of(marks.map(id => readings.node(id).line)).keys().sorted()
}

fn drawn(production: Production) -> Rule {
  var chart = Chart()
  start = chart.start(Map(), loading.only(:under_way))
  chart.end(draw(edit chart, production.body, start), :finish)
  Rule {
    name: production.name,
    line: production.line,
    nodes: without_jumps(chart.nodes),
    notes: [],
    declined: tokens.nothing(),
  }
}

// No answer settles this, since it's none of the parser's notes.
const open_choice: Condition = :note(Note { line: 0, source: "", kind: :condition }, true)

// Returns the route that leaves the items.
fn draw(edit chart: Chart, items: [Item], take route: Route) -> Route {
  for item in items {
    match item {
      :token(set) => {
        route = guarded(edit chart, :ahead(0, set), route)
        chart.add(edit route, :consume)
      }
      :guard(condition) => route = guarded(edit chart, condition, route)
      :rule(rule) => chart.add(edit route, :call(rule))
      :choice([]) => route = guarded(edit chart, :ahead(0, tokens.nothing()), route)
      :choice(alternatives) => {
        var done = List<Route>()
        for each in alternatives[..alternatives.size - 1] {
          (taken, passed) = chart.fork(route, open_choice)
          done.push(draw(edit chart, each, taken))
          route = passed
        }

        done.push(draw(edit chart, alternatives[alternatives.size - 1], route))
        route = chart.merge(done)[0]
      }
      :repeat(body) => {
        start = chart.add(edit route, :loop_start)
        (taken, passed) = chart.fork(route, open_choice)
        chart.end(draw(edit chart, body, taken), :loop_again(start))
        route = passed
      }
      :shadowed(line) => {
        chart.line = line else panic("each shadow has a warning")
        chart.add(edit route, :arm)
      }
      :unfollowed(_) => {}  // As in an example, it's taken to read nothing.
    }
  }

  route
}

fn guarded(edit chart: Chart, condition: Condition, take route: Route) -> Route {
  (passed, barred) = chart.fork(route, condition)
  chart.end(barred, :reject)
  passed
}
