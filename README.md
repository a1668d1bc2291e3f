# guestlist

This command is for a couple who keep their wedding's guest list in a text file. It reads the list,
and prints the names and address for each household's envelope, and the meal totals for the caterer.
A plus-one with no name is counted only if they're coming and their own guest has accepted.

## Writing the list
The project comes with a sample list:

    $ cat example.txt
    # Our guest list
    @ 12 Elm Street | Salem, OR 97301
      Ann Lee | yes | fish
      Bob Lee | yes | beef
      Cara Lee | no
        + ? | yes | beef

    @ 4 Harbour Road | Cork T12 X2Y3 | Ireland
      Dara Byrne | yes | Fish
        + ? | yes
      Niamh Byrne
        + Tom Walsh

A household's line begins with `@` at the margin, and gives the address. Its guests are indented
beneath it, each with a name, a reply and a meal, split by `|`. Leave out a reply or a meal that you
don't have yet. A plus-one goes beneath their guest and begins with `+`, with `?` for a name that
you don't know. A line that begins with `#` is a comment.

You can also:
- add a note for the caterer, as in `Ann Lee | yes | fish | No nuts`.
- reply for a whole household, as in `@ yes | 12 Elm Street`. That covers everyone there who has no
  `yes`, `no` or `?` as their own reply.
- put a menu at the top, as in `= fish | beef`, so that a mistyped meal is caught.

[FORMAT.md](FORMAT.md) is the list's full specification.

## Running it
Build the program with `stet build`, which writes tmp/main. Then give it the list's name, or `-` to
read standard input:

    $ tmp/main example.txt
    ENVELOPES

    Ann Lee and Bob Lee
    Cara Lee and Guest
    12 Elm Street
    Salem, OR 97301

    Dara Byrne and Guest
    Niamh Byrne and Tom Walsh
    4 Harbour Road
    Cork T12 X2Y3
    Ireland

    MEALS

    beef       1
    fish       2
    undecided  1
    Total      4

Cara's plus-one gets no beef, because Cara has declined. Dara's is counted, and is undecided until
they choose a meal. Niamh and Tom haven't replied, so they aren't counted yet.

Add `--caterer` to see who eats what, and who has still to reply. The last line is what the total
will be if they all say yes:

    $ tmp/main --caterer example.txt
    beef: 1
      Bob Lee
    fish: 2
      Ann Lee
      Dara Byrne
    undecided: 1
      Guest of Dara Byrne
    Total: 4

    Awaited: 2
      Niamh Byrne
      Tom Walsh
    At most: 6

## When something is wrong
If the indentation is unclear, or the list has another mistake, the program tells you the line's
number and prints no envelopes or totals. For example, it stops at `Cy Lee, no`, which should be
`Cy Lee | no`. It also stops if you comment out a guest or a household, but not the people beneath
them. A line that only looks doubtful, such as a name that's listed twice, gets a warning on
standard error, and the run goes on.

The exit code is 1 for a mistake in the list, 2 for a wrong argument or a file that can't be read,
and 3 if the output can't be written.

## Limits
- Only the words that FORMAT.md lists, such as `?`, `TBC` and `Guest 2`, make a plus-one unnamed.
  Anything else, such as "her boyfriend", is a name. It's printed on the envelope, and is counted on
  its own yes, with a warning if the guest hasn't accepted.
- An address that wraps on to an indented line is read as a guest. One with a digit, such as
  "Salem, OR 97301", gets a warning, or stops the run if it begins with a number. A wrapped line
  with no digit isn't noticed, if it begins with a letter. Under a household's yes, a wrapped
  address gets a meal.
- A misplaced `no` is noticed only if it ends the name, or is the whole meal or note, and the reply
  is blank or left out. Under a household's yes, `Cy Lee, no thanks`, `Cy Lee (declined)` and
  `Cy Lee | | no, sorry` each get a meal, with no warning.
- A household's `@` with no space after it isn't noticed in the middle of a line. After
  `# moved: @9 Oak Road` or `# moved: 9 Oak Road`, its guests join the household above. Nor is an
  `@` noticed in the middle of a household's line.
- A remark on a household's line is noticed only if it has a `#`, a space and then a letter.
  `#maybe`, `# 2nd choice`, `# (maybe)` and `(if we have room)` are printed on the envelope.
- A household's reply in other words, or after its address in the same field, is printed as address
  with no warning, as in `@ coming | 12 Elm Street` or `@ 12 Elm Street, yes`. So is
  `@ No. 9 Oak Road`, even if it was meant as a no.
- A reminder that begins with a letter, such as `ask Mum about the kids`, is a person, with no
  warning. One that gets the warning is still a person. Under a household's yes, both get a meal.

## What's proved
`stet prove` shows that the statements below hold for every possible list, all the way from reading
it to printing the report (the envelopes and totals) or the caterer's sheet. They go by what's
written, as FORMAT.md reads it: a `no` among a note's other words isn't a reply, and a wrapped
address is a guest. A field is one of the parts of a line that `|` separates. The proofs rely on the
first three jobs under "What's only tested".

**Reading the list**
- A list is accepted exactly when it follows FORMAT.md's rules for lines, indentation, comments,
  fields and the menu. That includes the rules for a misplaced `yes` or `no`, an `@` that may be a
  household's, and a `#` on a household's line.
- Nobody is lost, repeated or moved. Every line that isn't blank or a comment becomes the menu, or
  one household or person, under the nearest household or guest above it.
- If you comment out lines by putting just `#` in front, either the list is refused, or everyone who
  remains keeps their household and their guest.
- In a list that's accepted, no comment between a guest and their household has an `@` that's
  followed by a space, a tab or the line's end, whatever words come before it.
- Dishes, addresses, names, replies, meals and notes come from their own fields. Only `yes` accepts,
  and only FORMAT.md's placeholders make a plus-one unnamed or a meal undecided.
- Unclear indentation stops the run, and the message has the number of the first line that's
  unclear. Only a control character or text that isn't UTF-8 is reported ahead of it.
- In a list that's accepted, households, guests and plus-ones each have an indentation of their own.
- With a menu, a list with no other mistake is refused exactly when someone who's counted or awaited
  has chosen a meal that isn't on it. The first of them is the one that's found. Putting their
  line's number in the message is only tested.

**A household's reply**
- The first field of a household's line is its reply exactly when it's `yes` or `no`. Every other
  field that isn't blank is address.
- Everyone there whose reply is blank or left out takes the household's, and nothing else changes.
  It never replaces a `yes`, `no` or `?` on a person's own line, and never reaches another
  household.
- Nobody takes it if their own name ends in the word `no`, or their meal or note is just `no`.
  Splitting a field into words is only tested.
- It never changes an envelope.
- A reply that someone takes from their household counts as their own in the menu's check, the
  totals and the sheet.

**Envelopes**
- Each household gets one, in the list's order, with its own address and worded as FORMAT.md says.
- Everyone who's invited is on it once. A guest with plus-ones shares a line with them alone, and
  that line says how many of them are unnamed.

**Meals**
- An unnamed plus-one is counted exactly when they're marked as coming and their own guest has
  accepted. Guests and named plus-ones are counted exactly when they've accepted.
- Each of those people is counted once, under their meal or as undecided, and the meals add up to
  the total.
- The table has one row for each dish, in the menu's order, then undecided and the total. Each has
  the right count, and there are no other rows. With no menu, the meals that were chosen take the
  dishes' place, in sorted order.

**The caterer's sheet**
- It's worded as FORMAT.md says, and has the same meals as the table, in the same order. Awaited
  lists exactly the people whom FORMAT.md calls awaited.
- Everyone who's counted is on it exactly once, under their own meal and with their own note, and
  nobody else is under a meal. Each meal's number, and the total, are the same as in the table.
- However the missing replies come in, from people or from households, the final total is between
  Total and At most. If everyone without a reply says yes, it's exactly At most. This assumes that
  nobody changes a reply, even one that they took from their household, and that nobody is added,
  removed or named. Naming the plus-one of a guest who has declined can take the total past At most.

**The command**
- A valid list's report, or its sheet with `--caterer`, is printed whole and the run exits with 0,
  or else the write failed and it exits with 3.
- If a list is refused, the run exits with 1, and nothing goes to standard output.
- Only the report or the sheet ever goes there, apart from the help and other text about the
  arguments.
- No list makes it crash, unless it runs out of memory.

## What's only tested
`stet test --scripts` checks these jobs on examples. The proofs take the first three as given, so a
slip there wouldn't fail a proof.

- src/spelling.stet cleans up a field's text. It evens out spaces, ignores case, punctuation and
  invisible characters, and decides whether a field is blank, has a letter or begins with a number.
- A library turns the table's rows into lined-up text.
- The command reads its arguments, and opens the file that they name.
- Messages have the right words, name the right comment and reach standard error. Their line numbers
  are only tested too, except for unclear indentation.
- Each warning is given on the right lines, and in the right order.

The tests also compare the whole report and the sheet with a plain model on generated lists, and run
the built program on 100,000 households, 100,000 dishes and a household of 100,000. No rule
relies on a check at run time.

## Finding your way in the code
The code is in src/, and a list goes through it in this order:

1. lines.stet splits the file into lines, and indentation.stet checks how they're indented.
2. entries.stet reads each line's fields, helped by spelling.stet, placeholders.stet and signs.stet.
3. households.stet puts people in their households, and household_replies.stet passes replies down.
4. roll.stet decides who's counted and who's awaited. No other running code does.
5. menu.stet checks those people's meals, and meals.stet adds up the ones that are counted.
6. report.stet, envelopes.stet and sheet.stet lay out what main.stet prints. The messages are in
   mistakes.stet and warnings.stet.

A `spec fn` states one of FORMAT.md's rules for the proofs, and never runs. It repeats what the code
does on purpose, as the model in model.tests does, so that one slip can't change both.
commenting_out.stet and late_replies.stet hold nothing but proofs.
