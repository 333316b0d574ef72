// Finds the alternatives that an earlier choice keeps the parser from reaching.
//
// It works out which tokens can be next at each node, counting every note as able to go either
// way. That may be too many tokens, but never too few, so a shadow that's found is real.
import ./beginnings { Beginning }
import ./conditions { Condition, Situation }
import ./flow { Edge, Node, Parser, Place }
import ./tokens { Token, TokenSet }

pub data Shadow {
  place: Place,  // A branch or a call.
  way: Int,
  is_total: Bool,  // No token reaches it, and not just those in `causes`.
  causes: List<Cause>,
}

pub data Cause {
  branch: Place,
  is_taken: Bool,  // Another alternative has the tokens. Otherwise the branch just rules them out.
  lost: List<Token>,  // It's empty if no one token is lost, but only some in a row.
}

pub fn find_shadows(parser: Parser, of_rules: [Beginning]) -> List<Shadow> {
  search = Search {
    parser,
    arriving: arriving_tokens(parser),
    edges: parser.rules.map(rule => flow.edges_into(rule.nodes)),
    call_sites: parser.call_sites(),
  }

  var shadows = List<Shadow>()
  for id, rule in parser.rules {
    rests = beginnings.of_nodes(rule.nodes, of_rules)
    for at, node in rule.nodes {
      place = Place { rule: id, node: at }
      if search.tokens_at(place).is_empty() { continue }
      for way, next in node.next {
        shadow = match node.step {
          _ if not rests[next].is_possible() => none
          :branch(_) => search.shadow_on_branch(place, way, rests[next])
          :call(callee) => search.shadow_on_call(place, of_rules[callee])
          else => none
        }

        if shadow is some(found) { shadows.push(found) }
      }
    }
  }

  shadows
}

// Returns the edges that are never taken, each as a node and a way out of it.
pub fn dead_ends(found: [Shadow]) -> Set<(Place, Int)> {
  Set.of(found.filter(shadow => shadow.is_total).map(shadow => (shadow.place, shadow.way)))
}

// Returns the tokens that each `consume` can read.
pub fn tokens_read(parser: Parser) -> List<TokenSet> {
  var found = List<TokenSet>()
  for rule, arriving in arriving_tokens(parser) {
    for at, node in parser.rules[rule].nodes {
      if node.step is :consume { found.push(arriving[at]) }
    }
  }

  found
}

// Returns the tokens that can be next at each node of each rule.
fn arriving_tokens(parser: Parser) -> List<List<TokenSet>> {
  var arriving = parser.rules.map(rule => List.filled(rule.nodes.size, tokens.nothing()))
  var leaving = List.filled(parser.rules.size, tokens.nothing())
  call_sites = parser.call_sites()

  // Code that wasn't followed may call any rule.
  is_open = parser.rules.any(rule => rule.notes.any(note => note.kind is :unfollowed))
  var pending = Set<Int>()
  for rule in 0..if is_open { parser.rules.size } else { parser.start_count } {
    arriving[rule][0] = tokens.everything()
    pending.add(rule)
  }

  while not pending.is_empty() {
    rule = pending.key_at(pending.size - 1)
    pending.swap_remove(rule)
    for at, node in parser.rules[rule].nodes {
      here = copy arriving[rule][at]
      if here.is_empty() { continue }
      if node.step is :call(callee)
          and arriving[callee][0].widen(here.union(parser.rules[callee].declined)) {
        pending.add(callee)
      }

      if node.step is :finish and leaving[rule].widen(here) {
        for site in call_sites[rule] { pending.add(site.rule) }
      }

      for way, next in node.successors() {
        after = match node.step {
          :consume | :unfollowed(_) => tokens.everything()
          :call(callee) => copy leaving[callee]
          else => here.intersection(node.lets_through(way))
        }

        if arriving[rule][next].widen(after) and next <= at { pending.add(rule) }
      }
    }
  }

  arriving
}

type Search {
  parser: read Parser,
  arriving: List<List<TokenSet>>,
  edges: List<List<List<Edge>>>,
  call_sites: List<List<Place>>,
}

fn Search.tokens_at(self, place: Place) -> read TokenSet { @arriving[place.rule][place.node] }

// Returns the tokens that a branch asks for by name, to go one way.
pub fn named_tokens(node: Node, way: Int) -> TokenSet {
  var named = tokens.nothing()
  for test in node.condition(way)?.tests() else [] {
    if test is :ahead(0, allowed) and allowed.is_named() { named = named.union(allowed) }
  }

  named.intersection(node.lets_through(way))
}

// `rest` is how the code beyond the branch begins.
fn Search.shadow_on_branch(self, place: Place, way: Int, rest: Beginning) -> Shadow? {
  node = @parser.node(place)
  allowed = node.lets_through(way)
  if allowed.overlaps(@tokens_at(place)) {
    if way == 0 and @culprit_further_ahead(place) is some(cause) {
      return Shadow { place, way, is_total: true, causes: [cause] }
    }

    return @partial(place, way, named_tokens(node, way))
  }

  // An `else` that isn't needed only matters if it has code of its own.
  target = Place { rule: place.rule, node: node.next[way] }
  is_code_lost = @tokens_at(target).is_empty() and @parser.node(target).step is not :finish
  if not is_code_lost and (way == 1 or allowed == tokens.end()) { return none }
  usable = rest.admitted().intersection(allowed)
  @total(place, way, if allowed.is_named() or usable.is_empty() { allowed } else { usable })
}

fn Search.shadow_on_call(self, place: Place, callee: Beginning) -> Shadow? {
  if not callee.is_possible() { return none }
  if not callee.admitted().overlaps(@tokens_at(place)) {
    return @total(place, 0, callee.admitted())
  }

  if callee.first.is_named() { @partial(place, 0, callee.first) } else { none }
}

fn Search.total(self, place: Place, way: Int, wanted: TokenSet) -> Shadow {
  Shadow { place, way, is_total: true, causes: @causes(place, wanted.samples(), true) }
}

fn Search.partial(self, place: Place, way: Int, wanted: TokenSet) -> Shadow? {
  missed = wanted.without(@tokens_at(place))
  lost = wanted.samples().filter(token => {
    missed.has(token) and not tokens.like(token).intersection(wanted).overlaps(@tokens_at(place))
  })

  causes = @causes(place, lost, false)
  if causes.is_empty() { none } else { Shadow { place, way, is_total: false, causes } }
}

fn Search.causes(self, place: Place, lost: [Token], is_total: Bool) -> List<Cause> {
  var grouped = Map<(Place, Bool), List<Token>>()
  for token in lost {
    if @culprit(place, token, is_total) is some(culprit) {
      grouped.get_or_insert(culprit, []).push(token)
    }
  }

  grouped.map((culprit, group) => Cause { branch: culprit.0, is_taken: culprit.1, lost: group })
}

// Walks back to the nearest branch that sends `token` elsewhere, and says whether another
// alternative takes it. A partial shadow is only worth a warning if one does, and only at the
// first place that asks for the token.
fn Search.culprit(self, start: Place, token: Token, is_total: Bool) -> (Place, Bool)? {
  var seen = Set.of([start]), done = 0
  while done < seen.size {
    place = seen.key_at(done)
    done += 1
    if place.node == 0 and is_total { seen.extend(@call_sites[place.rule]) }
    for edge in @edges[place.rule][place.node] {
      before = Place { rule: place.rule, node: edge.from }
      node = @parser.node(before)
      if @tokens_at(before).is_empty() { continue }
      if node.step is :call(callee) {
        for at, each in @parser.rules[callee].nodes {
          if each.step is :finish { seen.add(Place { rule: callee, node: at }) }
        }

        continue
      }

      if not node.lets_through(edge.way).has(token) {
        is_taken = edge.way == 1 or named_tokens(node, 1).has(token)
        if not is_total and not is_taken { continue }
        if @tokens_at(before).has(token) { return (before, is_taken) }
      } else if not is_total and named_tokens(node, edge.way).has(token) {
        continue
      }

      seen.add(before)
    }
  }

  none
}

// Walks back from a branch that peeks past the next token, along the tests that every way to it
// has passed, until no run of tokens is left that fits them all.
fn Search.culprit_further_ahead(self, start: Place) -> Cause? {
  own = try @parser.node(start).condition(0)
  if not own.tests().any(test => test is :ahead(1.., _)) { return none }
  var surroundings = Surroundings {}, place = start
  surroundings.narrow(own)
  while @edges[place.rule][place.node] is [edge] {
    place.node = edge.from
    passed = try @parser.node(place).condition(edge.way)
    if not surroundings.allows(passed) {
      return Cause { branch: place, is_taken: edge.way == 1, lost: [] }
    }

    surroundings.narrow(passed)
  }

  none
}

// The tokens that may be at each distance, behind as well as ahead. It may have too many, but never
// too few.
type Surroundings { by_distance: Map<Int, TokenSet> = Map() }

fn Surroundings.at(self, distance: Int) -> TokenSet {
  @by_distance.get(distance) else tokens.everything()
}

spec fn Surroundings.fits(self, now: Situation) -> Bool {
  every distance, allowed in @by_distance { allowed.has(now.token_at(distance)) }
}

fn Surroundings.allows(self, condition: Condition) -> Bool {
  claim every now: Situation {
    if @fits(now) and condition.holds(now) { result }
  }

  match condition {
    :ahead(distance, allowed) => allowed.overlaps(@at(distance))
    :note(_, _) => true
    :all_of(parts) => parts.all(part => @allows(part))
    :any_of(parts) => parts.any(part => @allows(part))
  }
}

fn Surroundings.narrow(edit self, condition: Condition) {
  match condition {
    :ahead(distance, allowed) => @by_distance[distance] = @at(distance).intersection(allowed)
    :note(_, _) => {}
    :all_of(parts) => for part in parts { @narrow(part) }
    :any_of(parts) => if parts.filter(part => @allows(part)) is [only] { @narrow(only) }
  }
}
