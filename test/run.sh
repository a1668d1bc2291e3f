#!/bin/sh
# Runs the built program, $PROGRAM, on a list far larger than any wedding's.
set -eu

awk 'BEGIN {
  for (n = 1; n <= 100000; n++) {
    print "@ " n " Elm Street | Salem"
    print "  Ann " n " | yes | fish"
    print "    + ? | yes"
    print "  Bob " n " | no | beef"
    print "    + ? | yes | beef"
  }
}' > guests.txt

# Each name has a digit, so each gets that warning and no other.
"$PROGRAM" guests.txt > out 2> err
test "$(grep -c 'An address belongs on the @ line$' err)" = 200000
test "$(wc -l < err)" -eq 200000
test "$(grep -c ' Elm Street$' out)" = 100000
printf 'MEALS\n\nfish       100000\nundecided  100000\nTotal      200000\n' > expected
tail -n 5 out | diff expected -

# With letters in place of the digits, there are none.
tr 0-9 a-j < guests.txt | "$PROGRAM" - > out 2> err
test ! -s err
tail -n 5 out | diff expected -

# One slip on the very last line stops the run, with nothing printed.
echo '   Cy | yes' >> guests.txt
code=0
"$PROGRAM" - < guests.txt > out 2> err || code=$?
test "$code" = 1
test ! -s out
grep -q '^guestlist: line 500001: unclear indentation' err
