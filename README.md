# guestlist

Reads a wedding's guest list, and prints each household's envelope and the meal totals for the
caterer. An unnamed plus-one is counted only if they're coming and their own guest has accepted.

    stet build
    tmp/main example.txt
    tmp/main - < example.txt

Households are at the margin, with guests beneath them and plus-ones beneath their guest.
[FORMAT.md](FORMAT.md) specifies the list, and how names are joined on envelopes. This list:

    @ 12 Elm Street | Salem, OR 97301
      Ann Lee | yes | fish
      Bob Lee | yes
      Cara Lee | no
        + ? | yes | beef

gives this, with no beef, because Cara has declined:

    ENVELOPES

    Ann Lee and Bob Lee
    Cara Lee and Guest
    12 Elm Street
    Salem, OR 97301

    MEALS

    fish       1
    undecided  1
    Total      2

Unclear indentation or any other mistake in the list is reported with its line number, and stops the
run with exit code 1. A wrong argument or an unreadable file exits with 2, and output that can't be
written with 3. Warnings, such as for a name that's listed twice, go to standard error.

## What's proved
- An unnamed plus-one is counted exactly when they're marked as coming and their own guest has
  accepted. Guests and named plus-ones are counted exactly when they've accepted.
- Each of those people is counted once, under their meal or as undecided, and the meals add up to
  the total.
- Grouping the lines into households loses, repeats and moves nobody.
- The check of the indentation passes exactly when the lines are indented as FORMAT.md says, and
  otherwise names the first line that isn't. If it passes, no two kinds of line share an indentation.
- A list that's refused exits with 1, and no report is written.

## What's only tested
- Turning the text into lines and fields: measuring the indentation, numbering the lines, and
  recognizing names, replies, meals and placeholders.
- That every list goes through the check of the indentation, and that an empty household is refused.
- The wording of envelopes, messages and warnings, and the printing of the totals.

The tests compare the printed report with a plain model on generated lists, and run the built
program on 100,000 households. That each person has a household or a guest to join is checked again
at run time, as they're grouped.
