# Notes

## Open questions about the spec
None.

## Rules that must always hold
1. An unnamed plus-one, however written among FORMAT.md's words, gets a meal only if they're marked
   as coming and their own guest has accepted, whatever the rest of the household said. A
   household's yes is the yes of either of them only if that person's own reply is blank or left
   out.
2. Everyone who's attending is in the totals exactly once, under the meal that they chose, or under
   "undecided" if they chose none. Nobody else is in the totals.
3. Nobody is lost, or put in the wrong household or with the wrong guest.
4. Unclear indentation is never guessed at. The run stops with the line's number, and prints no
   envelopes and no totals.
5. Each household gets one envelope, with its own address and everyone who's invited there.
6. Commenting out lines never moves a remaining person to another household or another guest. Either
   they stay where they were, or the run stops.
7. Everyone who's counted is on the caterer's sheet exactly once, under their own meal and with
   their own note, and each meal's number is the same as in the ordinary totals. Nobody else is
   under a meal.
8. However the missing replies come in, the final total is between today's Total and At most. If
   they're all yes, it's exactly At most.
9. A note never changes a count or an envelope, though one that FORMAT.md refuses stops the run.
10. With a menu, nobody who's counted or awaited has a meal that isn't on it, or else the run stops.
11. A household's reply never replaces a `yes`, `no` or `?` on a person's own line, and never
    reaches anyone in another household.
12. A household's reply never changes an envelope.
13. Nobody takes their household's yes when their own name ends in the word `no`, or their meal or
    note is just `no`.

## Other rules
- A named plus-one counts on their own yes or the one they take from their household, with a warning
  if their guest hasn't accepted.
- A name that's listed twice is two people, with a warning.
- Replies don't change an envelope.
- "The Lees" is one person, with no warning.
- If several comments leave a person unclear, the message names the nearest. If their line is also
  wrongly indented, or has no guest or household above it, the message says that instead.
- A digit of any script, such as ７, gets a name the warning about an address.
- A name begins with its first visible character. "2nd Lt. Lee" gets both the warning about a
  comment and the one about an address.
- "Guest2", with no space, is an unnamed plus-one.
- Only a blank note is no note. One that's `-`, `?` or `tbc` is printed as it's written.
- A second menu, or one below a household, is reported after any unclear indentation, and ahead of
  an empty household or a mistake in a field. A menu's dishes take their turn among the fields.
- The message about a meal that isn't on the menu shows the meal and the dishes as the totals do, in
  lower case.
- A blank first field on a household's line is still its first, so the yes in `@ | yes` is address.
- Any kind of space after an `@` or a `#`, such as a no-break space, counts as a space.
- An `@` that may be a household's is reported ahead of any other mistake in that person's fields,
  but after any unclear indentation in the list.
- A household's line gets one warning for its later fields, however many of them are `yes` or `no`.
  Any warning about its first field comes before that one.
- After `No.`, anything that begins with a digit of any script is a number, such as `10b`. Without
  the full stop, `No 10 Mill Lane` gets the warning.
