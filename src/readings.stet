// Runs a parser's flowcharts on some tokens, in every way that its open notes can go.
//
// Readings that come to the same state go on as one, and a rule is only run once from each
// position. So the work doesn't double at each note, and no depth of nesting uses up the stack.
import ./conditions { Condition, Note, Situation }
import ./flow { Node, Parser, Place }
import ./tokens { Token, TokenSet }
import ./windows { Windows }

pub type Answers = Map<Note, Bool>

// `start` is the position at which the state's rule was called.
pub data State { place: Place, start: Int, position: Int }

// A state is known by its position in `Readings.states`.
pub data Move { from: Int, to: Int, kind: MoveKind }

pub type MoveKind =
  | step(way: Int)
  | into_call
  | past_call(finish: Int)  // The state in which the called rule finished.

pub type Readings {
  parser: read Parser,
  input: [Token],
  answers: read Answers,
  goes_on: Bool,
  pub readonly states: Set<State> = Set(),
  pub readonly moves: List<Move> = [],
  pub readonly open_notes: Set<Note> = Set(),  // Those that some reading meets.
  calls: Map<(Int, Int), Call> = Map(),        // By the rule, and the position that it starts at.
}

type Call { callers: List<Int> = [], finishes: List<Int> = [] }

// If the input `goes_on`, the tokens after it are unknown. A test of one may go either way, and a
// reading ends on coming to read the first.
pub fn Readings.new(
  parser: Parser,
  rule: Int,
  input: [Token],
  answers: Answers,
  goes_on: Bool = false,
) -> Readings {
  var readings = Readings { parser, input, answers, goes_on }, done = 0
  readings.states.add(entry(rule, 0))
  while done < readings.states.size {
    if not readings.is_reading_on(done) { readings.go_on(done) }
    done += 1
  }

  readings
}

fn entry(rule: Int, position: Int) -> State {
  State { place: Place { rule, node: 0 }, start: position, position }
}

pub fn Readings.node(self, id: Int) -> read Node { @parser.node(@states.key_at(id).place) }

pub fn Readings.is_reading_on(self, id: Int) -> Bool {
  @is_unknown(@states.key_at(id).position) and @node(id).step is :consume
}

fn Readings.is_unknown(self, position: Int) -> Bool { @goes_on and position >= @input.size }

fn Readings.go_on(edit self, id: Int) {
  state = @states.key_at(id)
  parser = @parser
  node = parser.node(state.place)
  match node.step {
    :consume => @move_to(id, node.next[0], min(state.position + 1, @input.size), :step(0))
    :branch(condition) => {
      ways = @ask(condition, state.position)
      if ways.may_hold { @move_to(id, node.next[0], state.position, :step(0)) }
      if ways.may_fail { @move_to(id, node.next[1], state.position, :step(1)) }
    }
    :call(rule) => {
      @add_move(id, entry(rule, state.position), :into_call)
      edit call = @calls.get_or_insert((rule, state.position), Call {})
      call.callers.push(id)
      for finish in copy call.finishes { @resume(id, finish) }
    }
    :finish => {
      edit call = @calls.get_or_insert((state.place.rule, state.start), Call {})
      call.finishes.push(id)
      for caller in copy call.callers { @resume(caller, id) }
    }
    :loop_start | :jump | :arm => @move_to(id, node.next[0], state.position, :step(0))
    :loop_again(start) => @move_to(id, start, state.position, :step(0))
    :unfollowed(note) => @open_notes.add(note)  // Nothing is known of the reading from here on.
    :reject => {}
  }
}

fn Readings.resume(edit self, caller: Int, finish: Int) {
  @move_to(caller, @node(caller).next[0], @states.key_at(finish).position, :past_call(finish))
}

fn Readings.move_to(edit self, from: Int, node: Int, position: Int, kind: MoveKind) {
  state = @states.key_at(from)
  @add_move(from, State { ..state, place: Place { ..state.place, node }, position }, kind)
}

fn Readings.add_move(edit self, from: Int, state: State, kind: MoveKind) {
  to = if @states.add(state) {
    @states.size - 1
  } else {
    @states.position(state) else panic("it was already there")
  }

  @moves.push(Move { from, to, kind })
}

fn Readings.is_among(self, position: Int, allowed: TokenSet) -> Bool {
  allowed.has(@input.get(position) else :end)
}

type Ways { may_hold: Bool, may_fail: Bool }

const either_way = Ways { may_hold: true, may_fail: true }

fn settled(holds: Bool) -> Ways { Ways { may_hold: holds, may_fail: not holds } }

// Whether the parser could be in this situation at a position, given its input and the answers.
spec fn Readings.allows(self, now: Situation, position: Int) -> Bool {
  (every distance: Int {
    @goes_on and position + distance >= @input.size
      or now.token_at(distance) == (@input.get(position + distance) else :end)
  }) and every note, answer in @answers { now.true_notes.has(note) == answer }
}

// Like the parser, it doesn't ask the parts that come after one that settles the condition.
fn Readings.ask(edit self, condition: Condition, position: Int) -> Ways {
  claim identical(self, Readings { ..old self, open_notes: @open_notes })
  claim every now: Situation {
    if @allows(now, position) {
      if condition.holds(now) { result.may_hold } else { result.may_fail }
    }
  }

  match condition {
    :ahead(distance, _) if @is_unknown(position + distance) => either_way
    :ahead(distance, allowed) => settled(@is_among(position + distance, allowed))
    :note(note, wanted) => {
      if @answers.get(note) is some(answer) { return settled(answer == wanted) }
      @open_notes.add(note)
      either_way
    }
    :all_of(parts) => {
      var ways = settled(true)
      for part in parts {
        own = @ask(part, position)
        ways = Ways { may_hold: own.may_hold, may_fail: ways.may_fail or own.may_fail }
        if not ways.may_hold { break }
      }

      ways
    }
    :any_of(parts) => {
      var ways = settled(false)
      for part in parts {
        own = @ask(part, position)
        ways = Ways { may_hold: ways.may_hold or own.may_hold, may_fail: own.may_fail }
        if not ways.may_fail { break }
      }

      ways
    }
  }
}

pub fn Readings.find_all(self, matches: fn(Int) -> Bool) -> List<Int> {
  List.filled_by(@states.size, id => id).filter(matches)
}

// Returns the states in which the first rule finishes.
pub fn Readings.endings(self) -> [Int] {
  if @calls.get((@states.key_at(0).place.rule, 0)) is some(call) { call.finishes } else { [] }
}

pub fn Readings.is_at_note(self, id: Int) -> Bool { @node(id).step is :unfollowed(_) }
pub fn Readings.is_at_end(self, id: Int) -> Bool { @states.key_at(id).position == @input.size }

// Returns the goals, and the states that lead to one within its rule or the rules that that calls.
pub fn Readings.leading_to(self, goals: [Int]) -> Set<Int> {
  var earlier = List.filled(@states.size, List<Int>())
  for move in @moves {
    if move.kind is not :into_call { earlier[move.to].push(move.from) }
    if move.kind is :past_call(finish) { earlier[move.to].push(finish) }
  }

  var found = Set.of(goals), done = 0
  while done < found.size {
    found.extend(earlier[found.key_at(done)])
    done += 1
  }

  found
}

// Returns, for each state, the ways for the input to go on with which a reading comes to it.
pub fn Readings.sequels(self) -> List<Windows> {
  var onward = List.filled(@states.size, List<Move>())
  for move in @moves {
    onward[move.from].push(move)
    if move.kind is :past_call(finish) { onward[finish].push(move) }
  }

  var arriving = List.filled(@states.size, windows.nothing()), pending = Heap<Int>()
  arriving[0] = windows.everything()
  pending.push(0, (a, b) => a < b)
  while pending.pop((a, b) => a < b) is some(id) {
    var by_way = [windows.nothing(), windows.nothing()]
    if @node(id).step is :branch(condition) {
      by_way = @split(condition, @states.key_at(id).position, arriving[id])
    }

    for move in onward[id] {
      more = match move.kind {
        :past_call(finish) => arriving[move.from].intersection(arriving[finish])
        :step(way) if @node(id).step is :branch(_) => replace(edit by_way[way], windows.nothing())
        :step(_) | :into_call => copy arriving[id]
      }

      if arriving[move.to].widen(more) { pending.push(move.to, (a, b) => a < b) }
    }
  }

  arriving
}

// Returns the sequels with which a condition may hold, and those with which it may fail.
fn Readings.split(self, condition: Condition, position: Int, given: Windows) -> [Windows; 2] {
  match condition {
    :ahead(distance, allowed) if @is_unknown(position + distance) => {
      beyond = position + distance - @input.size
      [given.narrowed(beyond, allowed), given.narrowed(beyond, allowed.complement())]
    }
    :ahead(distance, allowed) => one_way(@is_among(position + distance, allowed), given)
    :note(note, wanted) if @answers.get(note) is some(answer) => one_way(answer == wanted, given)
    :note(_, _) => [given, given]
    :all_of(parts) | :any_of(parts) => {
      // A part that goes this way settles the whole.
      settling = Int(condition is :all_of(_))
      var ways = one_way(condition is :all_of(_), given)
      for part in parts {
        settled_earlier = replace(edit ways[settling], windows.nothing())
        ways = @split(part, position, ways[1 - settling])
        later = replace(edit ways[settling], settled_earlier)
        _ = ways[settling].widen(later)
      }

      ways
    }
  }
}

fn one_way(holds: Bool, take given: Windows) -> [Windows; 2] {
  if holds { [given, windows.nothing()] } else { [windows.nothing(), given] }
}
