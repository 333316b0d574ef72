import ./conditions { Condition, Note }
import ./flow { Step }
import ./samples { grammar_of }

fn node(step: Step, next: [Int], line: Int = 1) -> Node { Node { line, step, next } }
fn next_is(kind: Str) -> Condition { :ahead(0, tokens.of_kind(kind)) }

fn strict() -> Condition {
  :note(Note { line: 1, source: "strict", kind: :condition }, true)
}

// Two tests that each lead to a copy of the same step.
fn two_tests(second_line: Int) -> List<Node> {
  [
    node(:jump, [1]),
    node(:branch(next_is("A")), [2, 3]),
    node(:consume, [5]),
    node(:branch(next_is("B")), [4, 6], second_line),
    node(:consume, [5]),
    node(:finish, []),
    node(:reject, []),
  ]
}

test "tests on one line become one, and those on two lines stay apart" {
  expect simplify(two_tests(1)).map(each => each.step)
    == [:branch(conditions.either(next_is("A"), next_is("B"))), :consume, :finish, :reject]
  expect simplify(two_tests(2)).count(each => each.step is :branch(_)) == 2
}

test "an empty alternative stays first if it was written first" {
  nodes = [
    node(:branch(next_is("A")), [2, 1]),
    node(:arm, [3]),
    node(:consume, [3]),
    node(:finish, []),
  ]
  expect simplify(nodes)[0] == node(:branch(next_is("A").opposite()), [2, 1])
}

test "a loop or a branch that reads nothing and tests no token is removed" {
  nodes = [
    node(:loop_start, [1]),
    node(:branch(strict()), [2, 3]),
    node(:loop_again(0), []),
    node(:branch(strict()), [4, 5], 2),
    node(:finish, []),
    node(:finish, []),
  ]
  expect simplify(nodes) == [node(:finish, [])]
}

test "what follows a nested test isn't written twice" {
  expect grammar_of("""
    def rule(strict):
        if strict:
            if accept("a"): return
        if peek() in "bc":
            if accept("b"): return
        if accept("d"): return
        expect("e")
    """)
    == `rule = <if 1> "a" | "b" | "d" | "e"`
}
