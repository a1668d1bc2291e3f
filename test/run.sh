#!/bin/sh
# Runs the built program, $PROGRAM, on a list far larger than any wedding's.
set -eu

awk 'BEGIN {
  for (n = 1; n <= 100000; n++) {
    print "@ " n " Elm Street | Salem"
    print "  Ann " n " | yes | fish"
    print "    + ? | yes"
    print "  Bob " n " | no | beef"
    print "    + ? | yes | beef"
  }
}' > guests.txt

"$PROGRAM" guests.txt > out 2> err
test ! -s err
test "$(grep -c ' Elm Street$' out)" = 100000
printf 'MEALS\n\nfish       100000\nundecided  100000\nTotal      200000\n' > expected
tail -n 5 out | diff expected -

# One slip on the very last line stops the run, with nothing printed.
echo '   Cy | yes' >> guests.txt
code=0
"$PROGRAM" - < guests.txt > out 2> err || code=$?
test "$code" = 1
test ! -s out
grep -q '^guestlist: line 500001: unclear indentation' err
