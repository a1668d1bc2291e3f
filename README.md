# guestlist

Reads a wedding's guest list, and prints each household's envelope and the meal totals for the
caterer. An unnamed plus-one is counted only if they're coming and their own guest has accepted.

    stet build
    tmp/main example.txt
    tmp/main - < example.txt
    tmp/main --caterer example.txt

Households are at the margin, with guests beneath them and plus-ones beneath their guest.
[FORMAT.md](FORMAT.md) specifies the list, and how names are joined on envelopes. This list:

    @ 12 Elm Street | Salem, OR 97301
      Ann Lee | yes | fish
      Bob Lee | yes
      Cara Lee | no
        + ? | yes | beef

gives this, with no beef, because Cara has declined:

    ENVELOPES

    Ann Lee and Bob Lee
    Cara Lee and Guest
    12 Elm Street
    Salem, OR 97301

    MEALS

    fish       1
    undecided  1
    Total      2

A household's line may begin with its reply, `yes` or `no`. Everyone there whose reply is blank or
left out takes it, and a `yes`, `no` or `?` on a person's own line stands. Here Ann and Bob are
counted. Cy is awaited, and so is his unnamed plus-one, who still needs Cy's yes:

    @ yes | 12 Elm Street
      Ann Lee | | fish
      Bob Lee
      Cy Lee | ?
        + ?

A person may have a note in a fourth field, and the list may begin with a menu. Then every dish has
a row in the totals, and any other meal stops the run, if its person is counted or awaited.
`--caterer` prints a sheet in place of the envelopes and totals. This list:

    = fish | beef
    @ 12 Elm Street
      Ann Lee | yes | fish | No nuts
        + ? | yes | fish
      Bob Lee | yes
      Cy Lee | | beef | Coeliac

gives this sheet, whose last line is the total if every missing reply is yes:

    fish: 2
      Ann Lee | No nuts
      Guest of Ann Lee
    beef: 0
    undecided: 1
      Bob Lee
    Total: 3

    Awaited: 1
      Cy Lee | Coeliac
    At most: 4

If you comment out a guest or a household, comment out the people beneath them too. Anyone who's
left behind counts as unclear indentation, and so does a plus-one with an ordinary comment between
them and their guest. So does a guest below a comment that may be their household, such as
`# moved: @ 9 Oak Road`.

The run also stops at a `yes` or `no` that's outside a blank reply's field, as in `Cy Lee, no`, at
what may be a household's `@` on a person's line, and at a comment on a household's line.

Unclear indentation or any other mistake in the list is reported with its line number, and stops the
run with exit code 1. A wrong argument or an unreadable file exits with 2, and output that can't be
written with 3. Warnings, such as for a name that's listed twice, go to standard error.

## Limits
- Only the words that FORMAT.md lists, such as `?`, `TBC` and `Guest 2`, make a plus-one unnamed.
  Anything else, such as "her boyfriend", is a name. It's printed on the envelope, and is counted on
  its own yes, with a warning if the guest hasn't accepted.
- An address that wraps on to an indented line is read as a guest. One with a digit, such as
  "Salem, OR 97301", gets a warning, or stops the run if it begins with a number. A wrapped line
  with no digit isn't noticed, if it begins with a letter. Under a household's yes, a wrapped
  address gets a meal.
- A misplaced `no` is noticed only if it ends the name, or is the whole meal or note, and the reply
  is blank or left out. Under a household's yes, `Cy Lee, no thanks`, `Cy Lee (declined)` and
  `Cy Lee | | no, sorry` each get a meal, with no warning.
- A household's `@` with no space after it isn't noticed in the middle of a line. After
  `# moved: @9 Oak Road` or `# moved: 9 Oak Road`, its guests join the household above. Nor is an
  `@` noticed in the middle of a household's line.
- A remark on a household's line is noticed only if it has a `#`, a space and then a letter.
  `#maybe`, `# 2nd choice`, `# (maybe)` and `(if we have room)` are printed on the envelope.
- A household's reply in other words, or after its address in the same field, is printed as address
  with no warning, as in `@ coming | 12 Elm Street` or `@ 12 Elm Street, yes`. So is
  `@ No. 9 Oak Road`, even if it was meant as a no.
- A reminder that begins with a letter, such as `ask Mum about the kids`, is a person, with no
  warning. One that gets the warning is still a person. Under a household's yes, both get a meal.

## What's proved
These hold for every file, all the way from reading it to printing the report (the envelopes and
totals) or the sheet. They go by what's written, as FORMAT.md reads it: a `no` among a note's other
words isn't a reply, and a wrapped address is a guest. They rely on the first three jobs under
"What's only tested".

**Reading the list**
- A list is accepted exactly when it follows FORMAT.md's rules for lines, indentation, comments,
  fields and the menu. That includes the rules for a misplaced `yes` or `no`, an `@` that may be a
  household's, and a `#` on a household's line.
- Nobody is lost, repeated or moved. Every line that isn't blank or a comment becomes the menu, or
  one household or person, under the nearest household or guest above it.
- If you comment out lines by putting just `#` in front, either the list is refused, or everyone who
  remains keeps their household and their guest.
- In a list that's accepted, no comment between a guest and their household has an `@` that's
  followed by a space, a tab or the line's end, whatever words come before it.
- Dishes, addresses, names, replies, meals and notes come from their own fields. Only `yes` accepts,
  and only FORMAT.md's placeholders make a plus-one unnamed or a meal undecided.
- Unclear indentation stops the run, and the message has the number of the first line that's
  unclear. Only a control character or text that isn't UTF-8 is reported ahead of it.
- In a list that's accepted, households, guests and plus-ones each have an indentation of their own.
- With a menu, a list with no other mistake is refused exactly when someone who's counted or awaited
  has chosen a meal that isn't on it. The first of them is the one that's found. Putting their
  line's number in the message is only tested.

**A household's reply**
- The first field of a household's line is its reply exactly when it's `yes` or `no`. Every other
  field that isn't blank is address.
- Everyone there whose reply is blank or left out takes the household's, and nothing else changes.
  It never replaces a `yes`, `no` or `?` on a person's own line, and never reaches another
  household.
- Nobody takes it if their own name ends in the word `no`, or their meal or note is just `no`.
  Splitting a field into words is only tested.
- It never changes an envelope.
- A reply that someone takes from their household counts as their own in the menu's check, the
  totals and the sheet.

**Envelopes**
- Each household gets one, in the list's order, with its own address and worded as FORMAT.md says.
- Everyone who's invited is on it once. A guest with plus-ones shares a line with them alone, and
  that line says how many of them are unnamed.

**Meals**
- An unnamed plus-one is counted exactly when they're marked as coming and their own guest has
  accepted. Guests and named plus-ones are counted exactly when they've accepted.
- Each of those people is counted once, under their meal or as undecided, and the meals add up to
  the total.
- The table has one row for each dish, in the menu's order, then undecided and the total. Each has
  the right count, and there are no other rows. With no menu, the meals that were chosen take the
  dishes' place, in sorted order.

**The caterer's sheet**
- It's worded as FORMAT.md says, and has the same meals as the table, in the same order. Awaited
  lists exactly the people whom FORMAT.md calls awaited.
- Everyone who's counted is on it exactly once, under their own meal and with their own note, and
  nobody else is under a meal. Each meal's number, and the total, are the same as in the table.
- However the missing replies come in, from people or from households, the final total is between
  Total and At most. If everyone without a reply says yes, it's exactly At most. This assumes that
  nobody changes a reply, even one that they took from their household, and that nobody is added,
  removed or named. Naming the plus-one of a guest who has declined can take the total past At most.

**The command**
- A valid list's report, or its sheet with `--caterer`, is printed whole and the run exits with 0,
  or else the write failed and it exits with 3.
- If a list is refused, the run exits with 1, and nothing goes to standard output.
- Only the report or the sheet ever goes there, apart from the help and other text about the
  arguments.
- No list makes it crash, unless it runs out of memory.

## What's only tested
The proofs take the first three as given, so a slip there wouldn't fail a proof.

- How a field's text is cleaned up: evening out its spaces, ignoring case, punctuation and
  invisible characters, and deciding whether it's blank, has a letter or begins with a number. Those
  are `tidy`, `key`, `wording`, `is_blank`, `has_letter` and `begins_with_number` in
  src/spelling.stet.
- Turning the table's rows into lined-up text, which a library does.
- Reading the arguments, and opening the file that they name.
- The wording of messages, including which comment they name, that they reach standard error, and
  the line number in the message for any mistake other than unclear indentation.
- Warnings, including those for a name that doesn't begin with a letter, and for a household's first
  field that only looks like a reply.

The tests also compare the whole report and the sheet with a plain model on generated lists, and run
the built program on 100,000 households, 100,000 dishes and a household of 100,000. No rule
relies on a check at run time.
