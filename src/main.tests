// The command's options, its mistakes and its exit codes.
import server/scenarios { CommandResult, run_command, write_file }
import ./commands { changes_parser, plain_helpers, run_on, with_tool }

fn refusal(exit_code: u8, message: Str) -> CommandResult {
  CommandResult { exit_code, stderr: "recover-grammar: {message}\n" }
}

test "each mistake has its message and its exit code" with scenarios {
  with_tool(() => {
    helpers = "--peek peek --consume eat"
    expect run_command("bad.py {helpers}") == refusal(1, "bad.py: line 2: invalid syntax")
    expect run_command("idle.py {helpers}") == refusal(1, "idle.py: no function consumes a token")
    expect run_command("p.py {helpers} --accept match")
      == refusal(1, "p.py: there's no helper named `match`")
    expect run_command("p.py {helpers} --start rule")
      == refusal(1, "p.py: no function named `rule` consumes a token")
    expect run_command("p.py {helpers} --accept eat")
      == refusal(2, "`eat` is named as two kinds of helper")
    expect run_command("x.py {helpers}") == refusal(2, "\"x.py\": no such file or folder")
    expect run_command("p.py --peek peek").exit_code == 2
  })
}

const checking = "p.py --peek peek --consume eat --end END --check lines.txt"

test "checked lines add a section before the key, and a refused one exits with 4" with scenarios {
  with_tool(() => {
    plain = run_command("p.py --peek peek --consume eat --end END").stdout
    write_file("kinds.txt", "VOWEL a\r\nSTOP p\r\n")
    (text, listed, exit_code) = each(
      ("pa\n", "fit 1, depend 0, refused 0", u8(0)),
      (
        "pa\npi",
        `lines.txt:2: refused at column 2: found "i", expected VOWEL | STOP | <end>`
          + "\n  fit 1, depend 0, refused 1",
        u8(4),
      ),
    )
    write_file("lines.txt", text)
    expect run_command("{checking} --spell kinds.txt") == CommandResult {
      exit_code,
      stdout: plain.replace("Key\n", "Lines, read as word\n  {listed}\n\nKey\n"),
    }
  })
}

test "each mistake in a check exits with 2 and no report" with scenarios {
  with_tool(() => {
    write_file("kinds.txt", "VOWEL a\nSTOP p")
    write_file("twice.txt", "VOWEL a ngw\nSTOP ngw")
    write_file("latin.txt", [u8(0xe9)])
    expect run_command("{checking} --spell kinds.txt")
      == refusal(2, `"lines.txt": no such file or folder`)
    write_file("lines.txt", "pa")
    expect run_command("{checking} --spell x.txt") == refusal(2, `"x.txt": no such file or folder`)
    expect run_command("{checking} --spell latin.txt")
      == refusal(2, `"latin.txt": it isn't UTF-8 text`)
    expect run_command("{checking} --spell twice.txt")
      == refusal(2, "--spell lists `ngw` under both VOWEL and STOP")
    expect run_command(checking) == refusal(2, "--spell has to list these kinds: VOWEL, STOP")
    expect run_command("{checking} --spell kinds.txt --answer 1=yes")
      == refusal(2, "--answer: the grammar has no <if 1> or <unless 1>")

    write_file("p.py", "def rule():\n  if lax: eat(), peek()")
    expect run_command("{checking} --answer 1=yes --answer 1=no")
      == refusal(2, "--answer: note 1 is answered both yes and no")
  })
}

test "the options of a check need --check, and an answer has one form" with scenarios {
  with_tool(() => {
    (options, message) = each(
      ("--spell p.py", "--spell needs --check or --typed"),
      ("--typed --answer 1=yes", "--answer needs --check"),
      ("--answer 1=yes", "--answer needs --check"),
      ("--check p.py --answer 1=maybe", "must be like 2=yes or 2=no"),
      ("--check p.py --answer yes", "must be like 2=yes or 2=no"),
    )
    done = run_command("p.py --peek peek --consume eat {options}")
    expect done.exit_code == 2 and done.stdout.is_empty()
    expect done.stderr.contains(message)
  })
}

test "--typed needs a table as --check does" with scenarios {
  with_tool(() => {
    typing = "p.py --peek peek --consume eat --end END --typed"
    write_file("twice.txt", "VOWEL a ngw\nSTOP ngw")
    expect run_command(typing) == refusal(2, "--spell has to list these kinds: VOWEL, STOP")
    expect run_command("{typing} --spell x.txt") == refusal(2, `"x.txt": no such file or folder`)
    expect run_command("{typing} --spell twice.txt")
      == refusal(2, "--spell lists `ngw` under both VOWEL and STOP")
  })
}

test "a typed text isn't escaped, and changes nothing else" with scenarios {
  with_tool(() => {
    (written, text) = each((`"`, `"`), (`[ \t{`, "[ \t\{"), ("<any>", "<any>"), (`\\`, `\`))
    write_file(
      "p.py",
      "def rule(): assert peek() == '{written}'; eat()\ndef last(): eat('a'), eat()",
    )
    plain = run_command("p.py --peek peek --consume eat").stdout
    listed = plain.cut_text("Examples\n").1?.lines().first() else panic("there's an example")
    (before, after) = plain.cut_text("Examples\n{listed}")
    expect run_command("p.py --peek peek --consume eat --typed")
      == CommandResult { stdout: "{before}Examples\n  rule   `{text}`{after else ""}" }
  })
}

test "a table that lacks kinds, or has a text twice, gives no report" with scenarios {
  (kinds, message) = each(
    ("SEGMENT p f\n", "--spell has to list these kinds: NEWLINE, ARROW"),
    (
      "SEGMENT p f ngw\nARROW > ngw\nNEWLINE \\n\n",
      "--spell lists `ngw` under both SEGMENT and ARROW",
    ),
  )
  expect run_on(changes_parser(), "p > f\n", kinds, "--check changes.txt --spell kinds.txt")
    == refusal(2, message)
}

test "typing gives no report if the table lacks a kind" with scenarios {
  source = changes_parser()
  kinds = "SEGMENT p f\nNEWLINE \\n\n"
  expect run_on(source, "", kinds, "--typed --spell kinds.txt")
    == refusal(2, "--spell has to list these kinds: ARROW")
}

test "a second file to check or table to spell by is refused" with scenarios {
  (options, name) = each(
    ("--check changes.txt --check kinds.txt", "--check"),
    ("--check changes.txt --check=changes.txt", "--check"),
    ("--check changes.txt --spell kinds.txt --spell changes.txt", "--spell"),
    ("--typed --spell kinds.txt --spell kinds.txt", "--spell"),
  )
  source =
    plain_helpers + "    def change(self): self.expect('p'), self.expect('>'), self.expect('f')"
  done = run_on(source, "p>\n", "p>f\n", options)
  expect done.exit_code == 2 and done.stdout.is_empty()
  expect done.stderr.contains("{name} was given twice")
}

test "--typed may be repeated, since nothing is lost" with scenarios {
  source = plain_helpers + "    def change(self): self.expect('p')"
  expect run_on(source, "", "", "--typed --typed") == run_on(source, "", "", "--typed")
}
