#!/bin/sh
# Runs the built program, $PROGRAM, on a list far larger than any wedding's.
set -eu

awk 'BEGIN {
  for (n = 1; n <= 100000; n++) {
    print "@ " n " Elm Street | Salem"
    print "  Ann " n " | yes | fish"
    print "    + ? | yes"
    print "  Bob " n " | no | beef"
    print "    + ? | yes | beef"
  }
}' > guests.txt

# Each name has a digit, so each gets that warning and no other.
"$PROGRAM" guests.txt > out 2> err
test "$(grep -c 'An address belongs on the @ line$' err)" = 200000
test "$(wc -l < err)" -eq 200000
test "$(grep -c ' Elm Street$' out)" = 100000
printf 'MEALS\n\nfish       100000\nundecided  100000\nTotal      200000\n' > expected
tail -n 5 out | diff expected -

# With letters in place of the digits, there are none.
tr 0-9 a-j < guests.txt | "$PROGRAM" - > out 2> err
test ! -s err
tail -n 5 out | diff expected -

# Here each household has a dish of its own, so a search of the menu for each person would be slow.
awk 'BEGIN {
  printf "="
  for (n = 1; n <= 100000; n++) printf " dish " n " |"
  print ""
  for (n = 1; n <= 100000; n++) {
    print "@ " n " Elm Street"
    print "  Ann " n " | yes | Dish " n " | Note " n
    print "    + ? | | dish " n
  }
}' | tr 0-9 a-j > menu.txt

awk 'BEGIN {
  for (n = 1; n <= 100000; n++) print "dish " n ": ONE\n  Ann " n " | Note " n
  for (n = 1; n <= 100000; n++) print "  Guest of Ann " n > "awaited"
}' | tr 0-9 a-j | sed 's/ONE$/1/' > sheet
printf 'undecided: 0\nTotal: 100000\n\nAwaited: 100000\n' >> sheet
tr 0-9 a-j < awaited >> sheet
echo 'At most: 200000' >> sheet
"$PROGRAM" --caterer menu.txt > out 2> err
test ! -s err
cmp sheet out
"$PROGRAM" menu.txt > out
test "$(grep -c '^dish [a-j]*  *1$' out)" = 100000

# Households take turns to say yes, no and nothing, and the last of them is huge.
awk 'BEGIN {
  split("yes |,no |,", reply, ",")
  for (n = 0; n < 99999; n++) {
    print "@ " reply[n % 3 + 1] " " n " Elm Street"
    print "  Ann " n " | | fish"
    print "    + ?"
    print "  Bob " n " | ?"
    print "    + ? | | beef"
  }
  print "@ yes"
  for (n = 0; n < 100000; n++) print "  Cy " n " | | beef"
}' | tr 0-9 a-j > families.txt

"$PROGRAM" families.txt > out 2> err
test ! -s err
test "$(grep -c '^[a-j]* Elm Street$' out)" = 99999
test "$(grep -c -x -e yes -e no out)" = 0
printf 'beef       100000\nfish        33333\nundecided   33333\nTotal      166666\n' > expected
tail -n 4 out | diff expected -
"$PROGRAM" --caterer families.txt > out
grep -qx 'Awaited: 233331' out
grep -qx 'At most: 399997' out

# Every line nearly has a slip that would stop the run, and two in three get a warning.
awk 'BEGIN {
  for (n = 1; n <= 100000; n++) {
    print "@ yes, " n " Elm Street | Apt # (rear)"
    print "  # ann@example.com"
    print "  (Ann " n ") | | no fish | ann@example.com"
  }
}' | tr 0-9 a-j > doubtful.txt

"$PROGRAM" --caterer doubtful.txt > out 2> err
test "$(grep -c 'where REPLY is just yes or no$' err)" = 100000
test "$(grep -c 'A comment begins with #$' err)" = 100000
test "$(wc -l < err)" -eq 200000
grep -qx 'Awaited: 100000' out

# One slip on the very last line stops the run, with nothing printed.
echo '   Cy | yes' >> guests.txt
code=0
"$PROGRAM" - < guests.txt > out 2> err || code=$?
test "$code" = 1
test ! -s out
grep -q '^guestlist: line 500001: unclear indentation' err
