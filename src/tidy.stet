// Rewrites a grammar as a person would write it.
//
// A reader takes the first alternative that fits, and repeats for as long as possible. A guard is
// dropped if that, or what comes after it, already says as much. No rewrite loses an input that
// the grammar had, or the last mark of a note.
import ./beginnings { Beginning }
import ./conditions { Condition, Note }
import ./grammar { Grammar, Item, marks, notes_in, readers, readers_of_each }
import ./tokens { Token, TokenSet }

pub fn tidy(take grammar: Grammar, of_rules: [Beginning]) -> Grammar {
  claim result.productions.size == (old grammar).productions.size
  claim every rule, before in (old grammar).productions {
    keeps_marks(result.productions[rule].body, before.body)
      and lines_up(readers(result.productions[rule].body), readers(before.body))
  }

  var tidier = Tidier { beginnings: of_rules }
  for piece in grammar.productions[of_rules.size..] {
    tidier.beginnings.push(tidier.beginning(piece.body))
  }

  anywhere = Setting { follow: tokens.everything(), taken: tokens.nothing() }
  for edit production in grammar.productions {
    production.body = tidier.settled(production.body, anywhere)
  }

  grammar
}

pub spec fn keeps_marks(after: [Item], before: [Item]) -> Bool {
  every note: Note {
    if marks(before, note) { marks(after, note) }
  }
}

// Nothing is added, dropped or moved, though a guard may have narrowed the token that it's about.
pub spec fn lines_up(after: [Item], before: [Item]) -> Bool {
  after.size == before.size and every at in 0..after.size { is_within(after[at], before[at]) }
}

pub spec fn is_within(after: Item, before: Item) -> Bool {
  if after is :token(narrow) and before is :token(wide) {
    every token: Token {
      if narrow.has(token) { wide.has(token) }
    }
  } else {
    identical(after, before)
  }
}

proof fn lines_up_joined(left: [Item], old_left: [Item], right: [Item], old_right: [Item]) {
  require lines_up(left, old_left), lines_up(right, old_right)
  claim lines_up(left + right, old_left + old_right)
}

type Tidier { beginnings: List<Beginning> }

// What a reader knows on coming to some items.
type Setting {
  follow: TokenSet,  // The tokens that can come after them.
  taken: TokenSet,  // The tokens that can't be next, since something earlier would have had them.
  is_deciding: Bool = false,  // Whether their start is what chooses them over something else.
  rivals: TokenSet = tokens.nothing(),  // The tokens that the something else could use.
}

fn Tidier.beginning(self, items: [Item]) -> Beginning {
  var beginning = beginnings.empty()
  for item in items {
    beginning = beginning.then(match item {
      :token(set) => beginnings.reading(set)
      :rule(rule) => @beginnings[rule]
      :choice(alternatives) => @beginning_of_any(alternatives)
      :repeat(body) => @beginning(body).or_else(beginnings.empty())
      :guard(condition) => beginnings.skipping(condition.next_tokens())
      :unfollowed(_) => beginnings.unknown()
      :shadowed(_) => beginnings.empty()
    })

    if beginning.skipped.is_empty() { break }
  }

  beginning
}

fn Tidier.beginning_of_any(self, alternatives: [List<Item>]) -> Beginning {
  var any = beginnings.impossible()
  for each in alternatives { any = any.or_else(@beginning(each)) }
  any
}

// Returns the next tokens with which `items`, and then one of `follow`, can succeed.
fn Tidier.admitted(self, items: [Item], follow: TokenSet) -> TokenSet {
  @beginning(items).then(beginnings.reading(follow)).first
}

fn is_guard(item: Item) -> Bool { item is :guard(_) }

// One rewrite may make way for another.
fn Tidier.settled(self, original: [Item], setting: Setting) -> List<Item> {
  claim keeps_marks(result, original)
  claim lines_up(readers(result), readers(original))

  var items = copy original
  loop {
    tidied = @sequence(items, setting)
    if tidied == items { return items }
    items = tidied
  }
}

// Works from the end, since a guard is judged by what follows it.
fn Tidier.sequence(self, original: [Item], setting: Setting) -> List<Item> {
  claim keeps_marks(result, original)
  claim lines_up(readers(result), readers(original))

  turned = with_loops_turned(original)

  // The tokens that choose an alternative stay apart from those that it then insists on.
  apart =
    Int(setting.is_deciding and turned is [:guard(first), ..] and first.next_tokens().is_named())
  items = turned[..apart] + with_guards_joined(turned[apart..])
  prove identical(readers(items), readers(original))
  var done = List<Item>()
  for at, item in reverse items {
    invariant keeps_marks(items[..at] + done, items)
    invariant lines_up(readers(done), readers(items[at..]))

    prove identical(readers(items[at..]), item.readers() + readers(items[at + 1..]))
    if item is not :choice(_) | :repeat(_) | :guard(_) {
      done.insert(0, item)
      continue
    }

    is_leading = items[..at].all(each => each is :guard(_) | :shadowed(_))
    looped = if items.get(at - 1) is some(:repeat(body)) { body[..] } else { [] }
    here = Setting {
      follow: @admitted(done, setting.follow),
      taken: if is_leading { copy setting.taken } else { @beginning(looped).first },
      is_deciding: is_leading and setting.is_deciding,
      rivals: if is_leading { copy setting.rivals } else { tokens.nothing() },
    }

    tidied: List<Item> = match item {
      :choice(alternatives) => @choice(alternatives, here)
      :repeat(body) => @repeat(body, here.follow)
      :guard(condition) => @guard(condition, looped, here, edit done)
      else => panic("other items were passed over")
    }

    prove identical(items[..at + 1], items[..at] + [item])
    prove keeps_marks(items[..at] + tidied + done, items)

    // Such a check may still refuse the input, so it stays unless its notes are marked beside it.
    if is_optional_check(tidied) and are_marked(notes_in(tidied), items[..at], done) { continue }
    done = tidied + done
  }

  done
}

// Whether this is a loop or an option that holds nothing but guards.
fn is_optional_check(items: [Item]) -> Bool {
  claim if result { readers(items).size == 0 }

  is_optional = items is [:repeat(_)]
    or items is [:choice(alternatives)] and alternatives.any(each => each.is_empty())
  is_optional and has_only_guards(items)
}

fn has_only_guards(items: [Item]) -> Bool {
  claim if result {
    every item in items { item.readers().size == 0 }
  }

  items.all(item => match item {
    :guard(_) => true
    :choice(alternatives) => alternatives.all(each => has_only_guards(each))
    :repeat(body) => has_only_guards(body)
    :token(_) | :rule(_) | :unfollowed(_) | :shadowed(_) => false
  })
}

// `{ a b } a` becomes `a { b a }`, which is how a list with separators is written.
fn with_loops_turned(original: [Item]) -> List<Item> {
  claim keeps_marks(result, original)
  claim identical(readers(result), readers(original))

  var items = copy original
  for at in 0..items.size {
    invariant identical(readers(items), readers(original))

    :repeat(body) = items[at] else continue
    var common = 0
    while common < body.size and items.get(at + 1 + common) == body[common] { common += 1 }
    if common == body.size or body[..common].all(is_guard) { continue }
    end = at + 1 + common
    turned = loop_turned(body, items[at + 1..end])
    prove identical(items[at..end], [items[at]] + items[at + 1..end])
    items = spliced(items, at, end, turned)
  }

  items
}

// `repeated` comes after the loop, and is the same as the start of its body.
fn loop_turned(body: [Item], repeated: [Item]) -> List<Item> {
  require repeated.size <= body.size
  claim keeps_marks(result, body) and keeps_marks(result, repeated)
  claim identical(readers(result), readers(body) + readers(repeated))

  turned: Item = :repeat(body[repeated.size..] + repeated)
  body[..repeated.size] + [turned]
}

fn spliced(items: [Item], from: Size, to: Size, middle: [Item]) -> List<Item> {
  require from <= to <= items.size
  claim if keeps_marks(middle, items[from..to]) { keeps_marks(result, items) }
  claim if identical(readers(middle), readers(items[from..to])) {
    identical(readers(result), readers(items))
  }

  items[..from] + middle + items[to..]
}

fn with_guards_joined(items: [Item]) -> List<Item> {
  claim keeps_marks(result, items)
  claim identical(readers(result), readers(items))

  var joined = List<Item>()
  for item in items {
    if item is :guard(condition) and joined.last() is some(:guard(earlier)) {
      joined[joined.size - 1] = :guard(conditions.both(earlier, condition))
    } else {
      joined.push(item)
    }
  }

  joined
}

// `looped` is the body of the repetition just before the guard, if there is one.
fn Tidier.guard(
  self,
  condition: Condition,
  looped: [Item],
  setting: Setting,
  edit rest: List<Item>,
) -> List<Item> {
  claim readers(result).size == 0 and lines_up(readers(rest), readers(old rest))
  claim keeps_marks(rest, old rest)
  claim every note: Note {
    if condition.asks(note) { marks(result, note) or marks(looped, note) }
  }

  ends_loop = entry_guards(looped)
    .filter(entry => entry is not :ahead(0, _))
    .flat_map(entry => entry.opposite().parts())
  var kept = List<Item>()
  parts = condition.parts()
  for at, part in parts {
    invariant readers(kept).size == 0 and lines_up(readers(rest), readers(old rest))
    invariant every done in parts[..at] {
      every note: Note {
        if done.asks(note) { marks(kept, note) or marks(looped, note) }
      }
    }

    is_needless = ends_loop.has(part) and are_marked(part.notes(), looped, [])
      or part is :ahead(distance, allowed) and @absorb(distance, allowed, setting, edit rest)
    if not is_needless { kept.push(:guard(part)) }
  }

  with_guards_joined(kept)
}

fn are_marked(notes: [Note], before: [Item], after: [Item]) -> Bool {
  claim result == every note in notes { marks(before, note) or marks(after, note) }

  marked = Set.of(notes_in(before) + notes_in(after))
  notes.all(note => marked.has(note))
}

fn entry_guards(items: [Item]) -> List<Condition> {
  match items {
    [:guard(condition), ..] => [condition]
    [:choice(alternatives), ..] => alternatives.flat_map(each => entry_guards(each))
    else => []
  }
}

// Returns whether `rest` says all that a test of one token does, once the test has been moved as
// close to that token as it can be.
fn Tidier.absorb(
  self,
  distance: Int,
  allowed: TokenSet,
  setting: Setting,
  edit rest: List<Item>,
) -> Bool {
  claim keeps_marks(rest, old rest)
  claim lines_up(readers(rest), readers(old rest))

  if distance == 0 {
    admitted = if setting.is_deciding { @beginning(rest).admitted() } else { setting.follow }

    // The guard also keeps tokens from a later alternative, even those that it can't use.
    if allowed.is_named() and allowed.without(admitted).overlaps(setting.rivals) { return false }
    if covers(allowed, admitted) { return true }
    if not setting.is_deciding and allowed.union(setting.taken).is_everything() { return true }
  }

  some(:token(set)) = rest.first() else return false
  if distance > 0 {
    rest.insert(1, :guard(:ahead(distance - 1, allowed)))
    return true
  }

  narrowed = allowed.intersection(set)
  if narrowed.is_empty() { return false }
  rest[0] = :token(narrowed)
  true
}

// Whether `outer` has all of `inner`. A text that `inner` has with any kind needn't come with a
// kind that `outer` leaves out, since the lexer is unlikely to make such a token.
fn covers(outer: TokenSet, inner: TokenSet) -> Bool {
  inner.without(outer).samples().all(token => {
    token is :ordinary(some(_), some(text)) and inner.has(:ordinary(none, text))
  })
}

fn Tidier.repeat(self, body: [Item], follow: TokenSet) -> List<Item> {
  claim lines_up(readers(result), readers(body))
  claim keeps_marks(result, body)

  after_turn = @admitted(body, follow).union(follow)
  tidied = @sequence(body, Setting {
    follow: after_turn,
    taken: tokens.nothing(),
    is_deciding: true,
    rivals: follow,
  })

  if tidied is [:choice(alternatives)] and alternatives.last() is some([]) {
    return [:repeat(choice_of(alternatives[..alternatives.size - 1]))]
  }

  [:repeat(tidied)]
}

fn choice_of(alternatives: [List<Item>]) -> List<Item> {
  claim identical(readers(result), readers_of_each(alternatives))

  if alternatives is [only] { only } else { [:choice(alternatives)] }
}

fn Tidier.choice(self, original: [List<Item>], setting: Setting) -> List<Item> {
  claim every each in original { keeps_marks(result, each) }
  claim lines_up(readers(result), readers_of_each(original))

  var rivals = List.filled(original.size, setting.rivals)
  for at in reverse 1..original.size {
    rivals[at - 1] = rivals[at].union(@admitted(original[at], setting.follow))
  }

  var alternatives = List<List<Item>>(), taken = copy setting.taken
  for at, each in original {
    invariant lines_up(readers_of_each(alternatives), readers_of_each(original[..at]))
    invariant every note: Note {
      if any done in original[..at] { marks(done, note) } {
        any done in alternatives { marks(done, note) }
      }
    }

    is_last = at == original.size - 1
    tidied = @sequence(each, Setting {
      follow: copy setting.follow,
      taken: copy taken,
      is_deciding: not is_last or setting.is_deciding,
      rivals: copy rivals[at],
    })

    proof lines_up_joined(
      readers_of_each(alternatives),
      readers_of_each(original[..at]),
      readers(tidied),
      readers(each),
    )
    taken = taken.union(@beginning(tidied).first)
    if tidied is [:choice(inner)] and (is_last or inner.last() is some([_, ..])) {
      alternatives += inner
    } else {
      alternatives.push(tidied)
    }
  }

  @shortest_form(alternatives, setting.follow)
}

fn Tidier.shortest_form(self, alternatives: [List<Item>], follow: TokenSet) -> List<Item> {
  claim every each in alternatives { keeps_marks(result, each) }
  claim identical(readers(result), readers_of_each(alternatives))

  if alternatives.all(each => each.all(is_guard)) {
    is_optional = alternatives.any(each => each.is_empty())
    return if is_optional { choice_of(alternatives) } else { as_guard(alternatives) }
  }

  at = @find_way_out(alternatives, follow) else return choice_of(alternatives)
  prove readers(alternatives[at]).size == 0
  choice_of(alternatives[..at] + alternatives[at + 1..] + [List<Item>()])
}

fn as_guard(alternatives: [List<Item>]) -> List<Item> {
  claim every each in alternatives { keeps_marks(result, each) }
  claim readers(result).size == 0

  var so_far: Condition? = none
  for at, each in alternatives {
    invariant every done in alternatives[..at] {
      every note: Note {
        if marks(done, note) { so_far is some(joined) and joined.asks(note) }
      }
    }

    [:guard(condition)] = with_guards_joined(each) else panic("it has guards, and nothing else")
    so_far = if so_far is some(earlier) { conditions.either(earlier, condition) } else { condition }
  }

  if so_far is some(condition) { [:guard(condition)] } else { [:choice([])] }
}

// Finds an alternative that reads nothing, and is taken just when no other can be. The choice is
// then an option, as in `( &"]" | items ) "]"`.
fn Tidier.find_way_out(self, alternatives: [List<Item>], follow: TokenSet) -> Int? {
  claim if result is some(at) {
    0 <= at < alternatives.size and alternatives[at] is [:guard(:ahead(0, _))]
  }

  at = try alternatives.find_where(each => each is [:guard(:ahead(0, _))])
  [:guard(:ahead(_, allowed))] = alternatives[at] else return none
  later = @beginning_of_any(alternatives[at + 1..])
  is_apart = later.skipped.is_empty() and not later.first.overlaps(allowed)
  others = later.or_else(@beginning_of_any(alternatives[..at])).first
  if is_apart and covers(allowed.union(others), follow) { at } else { none }
}
