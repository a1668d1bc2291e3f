# The guest list's format

A list is plain text in UTF-8, with one household or person on each line, and perhaps a menu.

    = fish | beef | veg curry
    # Ann's side
    @ 12 Elm Street | Salem, OR 97301
      Ann Lee | yes | fish | No nuts
      Bob Lee | no
        + ? | yes | beef

## Lines
A line's first visible character says what it is.

| It begins with | It's | Written as |
|-|-|-|
| `=` | the menu | `= DISH \| DISH \| …` |
| `@` | a household | `@ ADDRESS LINE \| ADDRESS LINE \| …`, or `@ REPLY \| ADDRESS LINE \| …` |
| `+` | a plus-one of the nearest guest above | `+ NAME \| REPLY \| MEAL \| NOTE` |
| `#` | a comment, at any indentation | `# anything` |
| anything else | a guest in the nearest household above | `NAME \| REPLY \| MEAL \| NOTE` |

Blank lines are ignored. So are spaces and tabs around a field, and a run of them inside a field is
one space. Control characters other than tabs are refused everywhere, and so are the hidden marks
that change the direction of text. Lines may end with LF or CR LF.

A comment needs a line of its own, so a `#` is refused on a person's line or the menu's. On a
household's line, it's refused if it's followed by spaces or tabs and then a letter, of any script.
Any other `#` there is address, as in `Apt #4`, `Apt # 4` and `Unit #B`.

An `@` that's followed by a space, a tab or the line's end may be a household's, as when two lists
are joined with no newline between them. One on a person's line stops the run there. An e-mail
address, such as `ann@example.com`, is fine on a person's line and in a comment.

## Indentation
1. A household is at the margin, and has at least one guest. The menu is at the margin too.
2. A guest is indented, beneath a household. Every guest in the file is indented like the first.
3. A plus-one is indented further, beneath a guest of the same household. Every plus-one in the file
   is indented like the first. A guest may have several.
4. Any width will do, but a file is indented with only spaces or only tabs.
5. No comment lies between a plus-one and their guest, unless its text begins with `+`.
6. No comment lies between a guest and their household if its text begins with `@`, or if it has an
   `@` anywhere that may be a household's, as in `# moved: @ 9 Oak Road`.

A comment's text is what follows its leading `#` signs and blanks, in any mix. Apart from rules 5
and 6, comments are ignored.

Anything else is unclear, and stops the run. Because a line's first character and its indentation
have to agree, a line that slips to another level is always caught. So is a person who's left behind
when their guest or household is commented out: comment their line out as well, or move the comment.

## Fields
Case doesn't matter in a reply, a meal or any of the words below, and nor does whether an
apostrophe is straight or curly. The one exception is that `I` goes with `i`, and not with the
Turkish `ı`.

- **ADDRESS** has any number of lines, and blank ones are dropped, as are those with only invisible
  characters. Write a bare `@` if you don't have the address yet.
- **NAME** is one person, as they should appear on the envelope. It can't have a `+`. Unless it's
  blank, `?` or `1`, it needs a letter, and its first word can't be a number, as in `+2 kids` or
  `+1 Tom`. A plus-one is *unnamed* if it's blank or is `?`, `1`, `one`, `plus one`, `plusone`,
  `plus 1`, `plus1`, `guest`, `date`, `partner`, `unnamed`, `unknown`, `n/a`, `tba`, `tbc` or `tbd`,
  or is `guest` followed by one number in the digits 0 to 9. So `+`, `+1`, `+ Guest` and `+ Guest 2`
  mean the same, and each is one person. A guest has to be named.
- **REPLY** is `yes` or `no`. If there's none yet, leave it out, leave it blank or write `?`. In a
  household that has replied, only `?` means that there's none yet.
- **MEAL** is any text. It's *undecided* if it's left out, is blank, is only punctuation such as `?`
  or `-`, or is `undecided`, `unknown`, `tba`, `tbc` or `tbd`.
- **NOTE** is any text for the caterer, such as `No nuts`, and keeps its case. There's none if it's
  left out or blank. It never changes a count or an envelope. A fifth field is refused.

Those words for an unnamed plus-one or an undecided meal match only a whole field. Punctuation in
them is taken as a space, and `tba`, `tbc` and `tbd` may be spaced out. So `(Guest)`, `plus-one`,
`N.A.` and `T.B.D.` are among them, and `Kate Date` and `Na` are names.

If a person's reply is blank or left out, the run stops at their line when `yes` or `no` is the last
word of their name, their whole meal or their whole note, whatever their household said. Punctuation
is taken as a space here too. So `Cy Lee, no`, `+ no` and `Di Lee | | | No.` are refused. The note
`No nuts` is fine, and so is `Kim No | ?`, whose reply's field is filled.

## A household's reply
    @ yes | 12 Elm Street | Salem, OR 97301
      Ann Lee | | fish
      Bob Lee
      Cy Lee | no

- If the first field of a household's line is `yes` or `no`, it's the household's reply, and isn't
  part of the address. So `@ yes` alone has no address. Any other first field, such as
  `No. 10 Mill Lane` or `?`, is address. So is every later field, even after a blank one.
- Everyone in that household whose reply is blank or left out takes the household's, guests and
  plus-ones alike. Here Ann and Bob have said yes.
- A `yes`, `no` or `?` on a person's own line stands. So `?` marks the one who isn't sure yet.

A reply that someone takes is their reply for the totals, the sheet and the menu. So under a `no`,
nobody who takes it is counted or awaited. Under a `yes` they're all counted, except that an unnamed
plus-one still needs their own guest's yes. They're awaited if that guest wrote `?`, and aren't
coming if that guest wrote `no`.

## The menu
A list may have one menu, above the first household. Its blank fields are dropped, and its dishes
are compared and shown as meals are. These are mistakes, and are reported at the menu's line: a
second menu, a menu below a household, no dishes, a dish that's given twice, a dish that would mean
undecided, and a `#`.

With a menu, the run stops if someone who's counted or awaited has a meal that isn't on it. The
first such line is reported, and only if the list has no other mistake. Undecided is always allowed,
and other people's meals aren't checked.

## Envelopes
Each household gets one, in the list's order, with its names and then its address. Replies don't
change it.

- Names are written in full, in the list's order: `Ann Lee, Bob Lee and Cy Lee`.
- A guest with plus-ones has a line of their own: `Di Park and Ed Ruiz`.
- Unnamed plus-ones end that line: `Di Park and Guest`, or `Di Park and 2 Guests`.
- A household with no address shows `[address needed]`.

## Meal totals
- A guest or a named plus-one is attending if their reply is `yes`.
- An unnamed plus-one is attending if their reply is `yes` and so is their own guest's.

Each person who's attending is counted once. Meals are shown in lower case, with `ss` for `ß`, and
sorted. With a menu, there's instead a row for every dish, in the menu's order, even at 0. They're
followed by `undecided` and the total.

## Who's awaited
- A guest or a named plus-one is awaited if they have no reply.
- An unnamed plus-one is awaited if they aren't counted, and neither they nor their own guest has
  said `no`.

## The caterer's sheet
With `--caterer`, before or after the list's name, this is printed in place of the envelopes and the
totals. Mistakes, warnings and exit codes are the same either way.

    fish: 2
      Ann Lee | No nuts
      Guest of Ann Lee
    beef: 0
    undecided: 1
      Bob Lee
    Total: 3

    Awaited: 1
      Cy Lee | Coeliac
    At most: 4

- The meals and their order are those of the totals, with or without a menu. The lines for
  undecided, Total, Awaited and At most always appear, even at 0.
- Beneath each meal are the people who are counted for it, and beneath Awaited those who are
  awaited. Each has one line, indented two spaces, in the list's order, with ` | ` and their note if
  they have one.
- Each unnamed plus-one is `Guest of` and their own guest's name, even if that repeats a line.
- At most is Total plus Awaited. However the missing replies come in, the final total is between
  Total and At most. If they're all `yes`, it's At most.

## Warnings
These are pointed out on standard error. They don't stop the run or change the totals.

- A name is listed twice. Each line is taken to be a different person.
- A name has `and` or `&` in it. A line is only ever one person.
- A named person's name doesn't begin with a letter, of any script, as in `// Bob Lee`. They're
  still a person, since a comment begins with `#`. `+ (Guest)` is unnamed, and gets no warning.
- A named person has a digit in their name. It may be part of an address, which belongs on the `@`
  line.
- Someone isn't counted and has no `yes` or `no` as the reply on their own line, but has the word
  `yes` anywhere in their name, their meal or their note, where it doesn't stop the run.
- A named plus-one is counted, though their guest hasn't accepted.
- A field of a household's line, other than the first, is just `yes` or `no`. It stays in the
  address, since a household's reply goes first.
- A household's first field isn't a reply, but is just `?`, or its first word is `yes` or `no`, with
  punctuation taken as a space, as in `@ yes, 12 Elm Street`. It stays in the address. `No.`
  followed by a number, as in `No. 10 Mill Lane` or `No.10`, gets no warning.
