// These tests run the real main on a simulated machine.
import server/scenarios { CommandResult, run_command }

const parser = """
  class Parser:
      def parse_word(self):
          while self.peek() != "END":
              self.parse_segment()
      def parse_segment(self):
          if self.is_strict: print("checking")
          self.eat("VOWEL", "STOP")
  """

fn with_tool(scene: fn()) {
  idle = "def f(): peek()\ndef eat(): 1"
  scenarios.run(
    main,
    autostart: false,
    files: [("p.py", parser), ("bad.py", "x = 1\ndef f(:"), ("idle.py", idle)],
    scene,
  )
}

fn refusal(exit_code: u8, message: Str) -> CommandResult {
  CommandResult { exit_code, stderr: "recover-grammar: {message}\n" }
}

test "a parser is reported on" with scenarios {
  with_tool(() => {
    expect run_command("p.py --peek peek --consume eat --end END") == CommandResult {
      stdout: """
        Grammar
          word    = \{ segment } <end>
          segment = VOWEL | STOP

        How each rule can begin
          word      VOWEL | STOP  (or it reads nothing)
          segment   VOWEL | STOP

        Examples
          word      <empty>
                    VOWEL
          segment   VOWEL

        Warnings
          No shadowed alternative was found.

        Notes
          1. line 6: whether `self.is_strict` is true (this makes no difference to the grammar).

        Key
          a | b          a, or else b. The parser takes the first that fits
          \{ a }          a, as many times as it fits, or not at all
          <end>          the end of the input

        """,
    }

    expect not run_command("p.py --peek peek --consume eat --start segment").stdout.contains("word")
  })
}

test "each mistake has its message and its exit code" with scenarios {
  with_tool(() => {
    helpers = "--peek peek --consume eat"
    expect run_command("bad.py {helpers}") == refusal(1, "bad.py: line 2: invalid syntax")
    expect run_command("idle.py {helpers}") == refusal(1, "idle.py: no function consumes a token")
    expect run_command("p.py {helpers} --accept match")
      == refusal(1, "p.py: there's no helper named `match`")
    expect run_command("p.py {helpers} --start rule")
      == refusal(1, "p.py: no function named `rule` consumes a token")
    expect run_command("p.py {helpers} --accept eat")
      == refusal(2, "`eat` is named as two kinds of helper")
    expect run_command("x.py {helpers}") == refusal(2, "\"x.py\": no such file or folder")
    expect run_command("p.py --peek peek").exit_code == 2
  })
}
