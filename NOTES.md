# Notes

## Open questions about the spec
None.

## Rules that must always hold
1. An unnamed plus-one, however written among FORMAT.md's words, gets a meal only if they're marked
   as coming and their own guest has accepted, whatever the rest of the household said.
2. Everyone who's attending is in the totals exactly once, and on the caterer's sheet exactly once
   with their own note. In both they're under the meal that they chose, or under "undecided" if they
   chose none. Nobody else is under a meal, so the two always have the same numbers.
3. Nobody is lost, or put in the wrong household or with the wrong guest. When lines are commented
   out, everyone who remains stays where they were, or else the run stops.
4. Unclear indentation is never guessed at. The run stops with the line's number, and prints no
   envelopes and no totals.
5. Each household gets one envelope, with its own address and everyone who's invited there. No reply
   changes it, whether it's a person's or the household's.
6. A household's reply reaches only the people in that household whose own reply is blank or left
   out, so it never replaces a `yes`, `no` or `?`. Nobody takes its yes when their own name ends in
   the word `no`, or their meal or note is just `no`.
7. However the missing replies come in, the final total is between today's Total and At most. If
   they're all yes, it's exactly At most.
8. A note never changes a count or an envelope, though one that FORMAT.md refuses stops the run.
9. With a menu, nobody who's counted or awaited has a meal that isn't on it, or else the run stops.

## Other rules
Reading the list:
- `Guest2`, with no space, is an unnamed plus-one.
- Any kind of space after an `@` or a `#`, such as a no-break space, counts as a space.

Mistakes:
- Unclear indentation is reported ahead of a second menu or one below a household. Those come ahead
  of an empty household or a mistake in a field, and a menu's dishes take their turn among the
  fields. On a person's line, an `@` that may be a household's comes first of the fields' mistakes.
- If several comments leave a person unclear, the message names the nearest. If their line is also
  wrongly indented, or has no guest or household above it, the message says that instead.
- The message about a meal that isn't on the menu shows the meal and the dishes as the totals do, in
  lower case.

Warnings:
- A family's name, such as `The Lees`, is one person and gets no warning.
- A digit is one of any script, such as ７, both in a name and after `No.`. There, anything that
  begins with one is a number, such as `10b`. With no full stop, `No 10 Mill Lane` gets the warning.
- A name begins with its first visible character. `2nd Lt. Lee` gets both the warning about a
  comment and the one about an address.
- A household's line gets one warning for its later fields, however many of them are `yes` or `no`.
  Any warning about its first field comes before that one.
