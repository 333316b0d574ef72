#!/bin/sh
# Runs the built program, $PROGRAM, on real files.
set -e
examples=$(dirname "$0")/../examples

"$PROGRAM" "$examples/sound_changes.py" --peek peek --consume advance > out
diff "$examples/sound_changes.txt" out

# The parser is only read, so its first line must leave no file behind.
cat > parser.py <<'END'
open("ran", "w")
def rule():
    if peek() == "ŋ":
        advance()
END
"$PROGRAM" parser.py --peek peek --consume advance > out
grep -q 'rule = \[ "ŋ" \]' out
test ! -e ran

code=0
"$PROGRAM" missing.py --peek peek --consume advance 2> err || code=$?
test "$code" = 2
grep -q 'no such file' err

# Far more than anyone would write by hand: 2,000 rules, each with one shadowed alternative.
awk 'BEGIN {
  for (i = 0; i < 2000; i++) {
    printf "def r%d():\n  if accept(\"K%d\"): r%d()\n", i, i, (i + 1) % 2000
    printf "  elif peek() == \"K%d\": advance()\n  else: advance()\n", i
  }
}' > large.py
"$PROGRAM" large.py --peek peek --consume advance --accept accept > out
test "$(grep -c 'is never reached' out)" = 2000

# And a script that asks the parser that it makes for 1,000 tokens in a row.
awk 'BEGIN {
  print "class Parser:\n  def advance(self, kind): assert self.peek() == kind\np = Parser()"
  for (i = 0; i < 1000; i++) printf "p.advance(\"K%d\")\n", i
}' > script.py
timeout 20 "$PROGRAM" script.py --peek peek --consume advance > out
grep -q 'top_level = K0 K1 .* K999$' out

# Both again, with their examples typed from a table of 2,000 kinds.
awk 'BEGIN { for (i = 0; i < 2000; i++) printf "K%d k%d\n", i, i }' > many.txt
timeout 20 "$PROGRAM" script.py --peek peek --consume advance --typed --spell many.txt > out
grep -q 'top_level   `k0k1.*k999`$' out
timeout 60 "$PROGRAM" large.py --peek peek --consume advance --accept accept --typed --spell many.txt > out
test "$(grep -c 'is never reached' out)" = 2000

# Five thousand sound changes, of which every fifth is refused and every fifth may have been misread.
printf 'SEGMENT p t k f v n ng a ā\nCLASS V C\nNEWLINE \\n\n' > kinds.txt
awk 'BEGIN {
  for (i = 0; i < 1000; i++) {
    print "*pānga > f(a)ng / #_V, {p, t, k}(V)_#\nV = {a, ā}\nk > ∅ / V_V\n+v > f / _#\nng > n / V_V,"
  }
}' > changes.txt
check() {
  code=0
  timeout 60 "$PROGRAM" "$@" --peek peek --consume advance > out || code=$?
  test "$code" = 4
}
check "$examples/sound_changes.py" --check changes.txt --spell kinds.txt
grep -q '^  fit 3000, depend 1000, refused 1000$' out
test "$(grep -c 'fits; may be meant for the alternative on line 98$' out)" = 1000

# And one line that nests far deeper than Python could.
awk 'BEGIN {
  for (i = 0; i < 20000; i++) printf "("
  printf "p"
  for (i = 0; i < 20000; i++) printf ")"
}' > deep.txt
check "$examples/sound_changes.py" --check deep.txt --spell kinds.txt
grep -q '^  deep.txt:1: refused at column 40002: found "\\n", expected CLASS | ">" | SEGMENT' out

# A hundred lines that are refused at a choice of 200 alternatives, each of which peeks ahead.
awk 'BEGIN {
  print "def rule():"
  for (i = 0; i < 200; i++) printf "  if peek() == \"k%d\" and peek(1) == \"m%d\": return advance(), advance()\n", i, i
  print "  raise SyntaxError"
}' > peeks.py
awk 'BEGIN { for (i = 0; i < 100; i++) print "k7 m8" }' > pairs.txt
check peeks.py --check pairs.txt
test "$(grep -c 'refused at column 4: found "m8", expected "m7"$' out)" = 100
