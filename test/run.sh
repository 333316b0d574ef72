#!/bin/sh
# Runs the built program, $PROGRAM, on a real file.
set -e

# The parser is only read, so its first line must leave no file behind.
cat > parser.py <<'END'
open("ran", "w")
def rule():
    if peek() == "ŋ":
        advance()
END
"$PROGRAM" parser.py --peek peek --consume advance > out
grep -q 'rule = .*"ŋ"' out
test ! -e ran

code=0
"$PROGRAM" missing.py --peek peek --consume advance 2> err || code=$?
test "$code" = 2
grep -q 'no such file' err
