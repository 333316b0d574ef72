// Says whether an input can be derived from a grammar. It knows nothing of flowcharts, so it's an
// independent check on the examples, which are made from those.
import ./conditions { Condition }
import ./grammar { Grammar, Item }
import ./tokens { Token }

// Whether `rule` derives `input`, where `following` and then the end come after it. Any
// alternative may be used, and a note may go either way.
pub fn derives(grammar: Grammar, rule: Int, input: [Token], following: [Token]) -> Bool {
  var matcher = Matcher { grammar, input: input + following }

  // A rule that begins with itself gets further in each round.
  loop {
    if matcher.ends_of_rule(rule, 0).has(input.size) { return true }
    if not matcher.has_grown { return false }
    matcher.has_grown = false
    matcher.tried.clear()
  }
}

type Matcher {
  grammar: read Grammar,
  input: List<Token>,
  ends: Map<(Int, Int), Set<Int>> = Map(),  // Where a rule that starts at a position can end.
  tried: Set<(Int, Int)> = Set(),
  has_grown: Bool = false,
}

fn Matcher.ends_of_rule(edit self, rule: Int, start: Int) -> Set<Int> {
  if @tried.add((rule, start)) {
    found = @ends_of(@grammar.productions[rule].body, Set.of([start]))
    edit known = @ends.get_or_insert((rule, start), Set())
    if not known.has_all(found) {
      known.add_all(found)
      @has_grown = true
    }
  }

  copy @ends.get_or_insert((rule, start), Set())
}

fn Matcher.ends_of(edit self, items: [Item], starts: Set<Int>) -> Set<Int> {
  var positions = copy starts
  for item in items {
    var ends = Set<Int>()
    for start in positions { ends.add_all(@ends_of_item(item, start)) }
    positions = ends
  }

  positions
}

fn Matcher.ends_of_item(edit self, item: Item, start: Int) -> Set<Int> {
  here = Set.of([start])
  match item {
    :token(set) if set.has(@token_at(start)) => Set.of([min(start + 1, @input.size)])
    :guard(condition) if @may_hold(condition, start) => here
    :token(_) | :guard(_) | :shadowed => Set()
    :unfollowed(_) => here
    :rule(rule) => @ends_of_rule(rule, start)
    :choice(alternatives) => {
      var ends = Set<Int>()
      for each in alternatives { ends.add_all(@ends_of(each, here)) }
      ends
    }
    :repeat(body) => {
      var ends = here, done = 0
      while done < ends.size {
        more = @ends_of(body, Set.of([ends.key_at(done)]))
        ends.add_all(more)
        done += 1
      }

      ends
    }
  }
}

fn Matcher.token_at(self, position: Int) -> Token { @input.get(position) else :end }

fn Matcher.may_hold(self, condition: Condition, position: Int) -> Bool {
  match condition {
    :ahead(distance, allowed) => allowed.has(@token_at(position + distance))
    :note(_, _) => true
    :all_of(parts) => parts.all(part => @may_hold(part, position))
    :any_of(parts) => parts.any(part => @may_hold(part, position))
  }
}
