// What main.tests and whole_reports.tests share, to run the real main on a simulated machine.
import server/scenarios { CommandResult, run_command, write_file }
import ./main

const parser = """
  class Parser:
      def parse_word(self):
          while self.peek() != "END":
              self.parse_segment()
      def parse_segment(self):
          if self.is_strict: print("checking")
          self.eat("VOWEL", "STOP")
  """

pub fn with_tool(scene: fn()) {
  idle = "def f(): peek()\ndef eat(): 1"
  scenarios.run(
    main.main,
    autostart: false,
    files: [("p.py", parser), ("bad.py", "x = 1\ndef f(:"), ("idle.py", idle)],
    scene,
  )
}

pub const kind_helpers = """
  class Parser:
      def peek(self, ahead=0):
          return self.tokens[min(self.pos + ahead, len(self.tokens) - 1)]

      def advance(self):
          self.pos += 1
          return self.tokens[self.pos - 1]

      def accept(self, kind):
          if self.peek().kind == kind:
              return self.advance()

      def expect(self, kind):
          if self.peek().kind != kind:
              raise SyntaxError(kind)
          return self.advance()


  """

pub const plain_helpers = """
  class Parser:
      def peek(self):
          return self.tokens[self.pos] if self.pos < len(self.tokens) else None

      def advance(self):
          self.pos += 1
          return self.tokens[self.pos - 1]

      def accept(self, wanted):
          if self.peek() == wanted:
              return self.advance()

      def expect(self, wanted):
          if self.peek() != wanted:
              raise SyntaxError(wanted)
          return self.advance()


  """

pub fn run_on(
  source: Str,
  changes: Str,
  kinds: Str,
  options: Str,
  consume: Str = "advance",
  peek: Str = "peek",
) -> CommandResult {
  var done = CommandResult {}
  with_tool(() => {
    write_file("parser.py", source)
    write_file("changes.txt", changes)
    write_file("kinds.txt", kinds)
    done = run_command("parser.py --peek {peek} --consume {consume} {options}")
  })

  done
}

pub fn changes_parser() -> Text {
  kind_helpers + """
        def file(self):
            while self.peek().kind != "EOF":
                self.change()
                self.expect("NEWLINE")

        def change(self):
            self.sequence()
            self.expect("ARROW")
            if not (self.allow_deletion and self.accept("∅")):
                self.sequence()

        def sequence(self):
            self.element()
            while self.peek().kind in ("SEGMENT", "#", "+"):
                self.element()

        def element(self):
            if self.peek().kind in ("SEGMENT", "#", "+"):
                self.advance()
            elif self.accept("+"):  # Meant for features.
                self.expect("SEGMENT")
            else:
                raise SyntaxError("expected an element")
    """
}
