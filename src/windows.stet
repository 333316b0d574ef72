// Sets of the ways in which an input may go on, beyond the tokens that are known.
import ./tokens { Token, TokenSet }

// What's allowed for each of the next few tokens. Any may come after those.
pub type Window = List<TokenSet>

// Nothing but the end comes after the end.
pub fn is_possible(window: [TokenSet]) -> Bool {
  ending = window.find(tokens.end()) else window.size
  window.all(set => not set.is_empty()) and window[ending..].all(set => set.has(:end))
}

// The inputs that fit any of the windows.
pub type Windows { pub readonly all: List<Window> = [] }

pub fn nothing() -> Windows { Windows {} }
pub fn everything() -> Windows { Windows { all: [[]] } }

pub fn Windows.is_empty(self) -> Bool { @all.is_empty() }

// Returns the inputs that have one of the allowed tokens at this distance.
pub fn Windows.narrowed(self, distance: Int, allowed: TokenSet) -> Windows {
  var kept = List<Window>()
  for window in @all {
    left = window.get(distance).map(own => allowed.intersection(own)) else allowed
    if left.is_empty() { continue }
    var narrower = copy window.first_items(distance)
    narrower.grow_to(distance, tokens.everything())
    narrower.push(left)
    if distance < window.size { narrower.extend(window[distance + 1..]) }
    kept.push(narrower)
  }

  Windows { all: kept }
}

pub fn Windows.intersection(self, other: Windows) -> Windows {
  var shared = nothing()
  for window in @all {
    var part = copy other
    for distance, allowed in window { part = part.narrowed(distance, allowed) }
    _ = shared.widen(part)
  }

  shared
}

// Adds these inputs, and returns true if any may be new.
pub fn Windows.widen(edit self, take more: Windows) -> Bool {
  if @is_empty() {
    self = more
    return not @is_empty()
  }

  var has_grown = false
  for window in take more.all {
    if @all.any(own => is_within(window, own)) { continue }
    @add(window)
    has_grown = true
  }

  has_grown
}

// Windows that differ in just one token become one. Otherwise their number would double at each
// test whose two ways meet again.
fn Windows.add(edit self, take window: Window) {
  loop {
    @all.retain(own => not is_within(own, window))
    at = @all.find_where(own => differences(own, window) == 1) else break
    own = @all.remove(at)
    window.truncate(own.size)
    for distance, edit allowed in window { _ = allowed.widen(own[distance]) }
  }

  @all.push(window)
}

fn is_within(inner: Window, outer: Window) -> Bool {
  for distance, allowed in outer {
    if not (inner.get(distance).map(own => own.is_within(allowed)) else allowed.is_everything()) {
      return false
    }
  }

  true
}

fn differences(first: Window, second: Window) -> Int {
  anything = tokens.everything()
  var count = 0
  for distance in 0..max(first.size, second.size) {
    if (first.get(distance) else anything) != (second.get(distance) else anything) { count += 1 }
  }

  count
}
