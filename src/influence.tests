import ./samples { recovery_of }

// Says what's made of `strict`, where the rule later refuses its input if `check` holds.
fn is_feeding(code: Str, check: Str, definitions: Str = "") -> Bool {
  rule = "def rule(self):\n  {code}\n  advance()\n  if {check}: raise E"
  recovered = recovery_of("{rule}\n{definitions}")
  expect recovered.notes().any(note => note.source == "strict")
  recovered.feeding.any(note => note.source == "strict")
}

test "a condition feeds a check by what it sets, or by what it lets be set" {
  (code, check) = each(
    ("if strict: self.limit = 1", "self.limit"),
    ("limit = size() if strict else 0", "limit > 2"),
    ("if strict: seen.append(1)", "len(seen)"),
    ("if strict: self.seen[1] = 2", "self.seen"),
    ("if strict: self.low = 1\n  self.high = self.low + 1", "self.high"),
    ("for each in items:\n    if strict: continue\n    self.last = each", "self.last"),
  )
  expect is_feeding(code, check)
}

test "a condition feeds a check by way of another function" {
  expect is_feeding("if strict: tighten()", "LIMIT", "def tighten():\n  global LIMIT\n  LIMIT = 1")
  expect is_feeding("if strict: note(self.seen)", "self.seen", "def note(into): into.append(1)")
  expect is_feeding("pass", "item()", "def item():\n  advance()\n  return size() if strict else 0")
  expect is_feeding("item(a if strict else b)", "x", "def item(size):\n  advance()\n  assert size")
  expect is_feeding(
    "Node(a if strict else b)",
    "x",
    """
      @dataclass
      class Node:
          def __post_init__(self): assert self.size
      """,
  )
  expect is_feeding("if strict: limit = 1", "is_over()", "  def is_over(): assert limit")
}

test "a condition feeds a handler that may catch what it leads to" {
  expect is_feeding("try:\n    if strict: int(text)\n  except ValueError: advance()", "x")
}

test "a condition that only prints, or sets something else, feeds nothing" {
  code = each("if strict: print(self.limit)", "if strict: self.log.append(self.limit)")
  expect not is_feeding(code, "self.limit")
  expect not is_feeding(
    "size = 1 if strict else 2; item()",
    "x",
    """
      def item():
          size = len(advance())
          assert size
      """,
  )
}

test "a condition feeds a check on an object that it changes under another name" {
  expect is_feeding("seen = self.seen\n  if strict: seen.append(1)", "self.seen")
}

test "a condition feeds a case by way of what's matched" {
  pattern = each("[]", "[_, *rest]", "\{}")
  code = "match [] if strict else other:\n    case {pattern}: raise E"
  expect is_feeding(code, "x")
}
