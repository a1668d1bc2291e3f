# Notes

## Open questions about the spec
- **Is "Guest2", with no space, an unnamed plus-one?** The owner asked for `guest` followed by one
  number, as in "Guest 2". The space is taken to be optional, as it is in "plus1", since a name
  would get a meal though their guest had declined.

## Rules that must always hold
1. An unnamed plus-one, however written among FORMAT.md's words, gets a meal only if they're marked
   as coming and their own guest has accepted, whatever the rest of the household said.
2. Everyone who's attending is in the totals exactly once, under the meal that they chose, or under
   "undecided" if they chose none. Nobody else is in the totals.
3. Nobody is lost, or put in the wrong household or with the wrong guest.
4. Unclear indentation is never guessed at. The run stops with the line's number, and prints no
   envelopes and no totals.
5. Each household gets one envelope, with its own address and everyone who's invited there.
6. Commenting out lines never moves a remaining person to another household or another guest. Either
   they stay where they were, or the run stops.

## Other rules
- A named plus-one counts on their own yes, with a warning if their guest hasn't accepted.
- A name that's listed twice is two people, with a warning.
- Replies don't change an envelope.
- "The Lees" is one person, with no warning.
- If several comments leave a person unclear, the message names the nearest. If their line is also
  wrongly indented, or has no guest or household above it, the message says that instead.
- A digit of any script, such as ７, gets a name the warning about an address.
