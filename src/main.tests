// These tests run the real main on a simulated machine.
import server/scenarios { CommandResult, run_command, write_file }

const parser = """
  class Parser:
      def parse_word(self):
          while self.peek() != "END":
              self.parse_segment()
      def parse_segment(self):
          if self.is_strict: print("checking")
          self.eat("VOWEL", "STOP")
  """

fn with_tool(scene: fn()) {
  idle = "def f(): peek()\ndef eat(): 1"
  scenarios.run(
    main,
    autostart: false,
    files: [("p.py", parser), ("bad.py", "x = 1\ndef f(:"), ("idle.py", idle)],
    scene,
  )
}

fn refusal(exit_code: u8, message: Str) -> CommandResult {
  CommandResult { exit_code, stderr: "recover-grammar: {message}\n" }
}

test "a parser is reported on" with scenarios {
  with_tool(() => {
    expect run_command("p.py --peek peek --consume eat --end END") == CommandResult {
      stdout: """
        Grammar
          word    = \{ segment } <end>
          segment = VOWEL | STOP

        How each rule can begin
          word      VOWEL | STOP  (or it reads nothing)
          segment   VOWEL | STOP

        Examples
          word      <empty>
                    VOWEL
          segment   VOWEL

        Warnings
          No shadowed alternative was found.

        Notes
          1. line 6: whether `self.is_strict` is true (this makes no difference to the grammar).

        Key
          a | b          a, or else b. The parser takes the first that fits
          \{ a }          a, as many times as it fits, or not at all
          <end>          the end of the input

        """,
    }

    expect not run_command("p.py --peek peek --consume eat --start segment").stdout.contains("word")
  })
}

test "each mistake has its message and its exit code" with scenarios {
  with_tool(() => {
    helpers = "--peek peek --consume eat"
    expect run_command("bad.py {helpers}") == refusal(1, "bad.py: line 2: invalid syntax")
    expect run_command("idle.py {helpers}") == refusal(1, "idle.py: no function consumes a token")
    expect run_command("p.py {helpers} --accept match")
      == refusal(1, "p.py: there's no helper named `match`")
    expect run_command("p.py {helpers} --start rule")
      == refusal(1, "p.py: no function named `rule` consumes a token")
    expect run_command("p.py {helpers} --accept eat")
      == refusal(2, "`eat` is named as two kinds of helper")
    expect run_command("x.py {helpers}") == refusal(2, "\"x.py\": no such file or folder")
    expect run_command("p.py --peek peek").exit_code == 2
  })
}

const checking = "p.py --peek peek --consume eat --end END --check lines.txt"

test "checked lines add a section before the key, and a refused one exits with 4" with scenarios {
  with_tool(() => {
    plain = run_command("p.py --peek peek --consume eat --end END").stdout
    write_file("kinds.txt", "VOWEL a\r\nSTOP p\r\n")
    (text, listed, exit_code) = each(
      ("pa\n", "fit 1, depend 0, refused 0", u8(0)),
      (
        "pa\npi",
        `lines.txt:2: refused at column 2: found "i", expected VOWEL | STOP | <end>`
          + "\n  fit 1, depend 0, refused 1",
        u8(4),
      ),
    )
    write_file("lines.txt", text)
    expect run_command("{checking} --spell kinds.txt") == CommandResult {
      exit_code,
      stdout: plain.replace("Key\n", "Lines, read as word\n  {listed}\n\nKey\n"),
    }
  })
}

test "each mistake in a check exits with 2 and no report" with scenarios {
  with_tool(() => {
    write_file("kinds.txt", "VOWEL a\nSTOP p")
    write_file("twice.txt", "VOWEL a ngw\nSTOP ngw")
    write_file("latin.txt", [u8(0xe9)])
    expect run_command("{checking} --spell kinds.txt")
      == refusal(2, `"lines.txt": no such file or folder`)
    write_file("lines.txt", "pa")
    expect run_command("{checking} --spell x.txt") == refusal(2, `"x.txt": no such file or folder`)
    expect run_command("{checking} --spell latin.txt")
      == refusal(2, `"latin.txt": it isn't UTF-8 text`)
    expect run_command("{checking} --spell twice.txt")
      == refusal(2, "--spell lists `ngw` under both VOWEL and STOP")
    expect run_command(checking) == refusal(2, "--spell has to list these kinds: VOWEL, STOP")
    expect run_command("{checking} --spell kinds.txt --answer 1=yes")
      == refusal(2, "--answer: the grammar has no <if 1> or <unless 1>")

    write_file("p.py", "def rule():\n  if lax: eat(), peek()")
    expect run_command("{checking} --answer 1=yes --answer 1=no")
      == refusal(2, "--answer: note 1 is answered both yes and no")
  })
}

test "the options of a check need --check, and an answer has one form" with scenarios {
  with_tool(() => {
    (options, message) = each(
      ("--spell p.py", "--spell needs --check"),
      ("--answer 1=yes", "--answer needs --check"),
      ("--check p.py --answer 1=maybe", "must be like 2=yes or 2=no"),
      ("--check p.py --answer yes", "must be like 2=yes or 2=no"),
    )
    done = run_command("p.py --peek peek --consume eat {options}")
    expect done.exit_code == 2 and done.stdout.is_empty()
    expect done.stderr.contains(message)
  })
}
