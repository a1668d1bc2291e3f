# Reviews

## 2027-01-06, at 82d7c34
**No bug found.** Every answer that I saw is the one that FORMAT.md gives.

### What I tried, on the built program
- 30,000 generated lists against a separate model written from FORMAT.md, comparing the report or
  the sheet, the exit code, and the line of each mistake and warning. They mixed menus, households'
  replies and placeholders with lines that were slipped, repeated, cut short or commented out.
  About a fifth were refused. None differed.
- About 90 lists by hand: replies in the wrong place, lookalike signs, other scripts, emoji, control
  and invisible characters, byte order marks, CR, UTF-16, and an empty file.
- The same list twice, the program piped into itself, a link, a folder, odd file names and
  arguments, and a full or closed output.
- 200,000 households, guests, plus-ones, meals, address lines or comments, and lines of 2 MB. Each
  run took under a second.

### For the owner to decide
These follow FORMAT.md, but could give the caterer a wrong number or spoil an envelope. The worst is
first. All exit with 0, and only 5 and 7 get a warning.

1. **Under a household's yes, someone whose `no` is misplaced is counted.** This list has a total
   of 4, though only Ann is coming, and its envelope begins `Ann Lee and no`. A misplaced yes gets a
   warning. Should a misplaced no? A menu catches only a `no` in the meal's field.

       = fish
       @ yes | 1 Elm Street
         Ann Lee
           + no
         Cy Lee, no
         Di Lee | | | no

2. **A household that's commented out with a word in front loses its guests to the one above.** Bob
   goes on Ann's envelope and takes her household's yes, so the total is 2. With `# @ 9 Oak Road`,
   the run stops.

       @ yes | 1 Elm Street
         Ann Lee
       # moved: @ 9 Oak Road
         Bob Park

3. **Under a household's yes, a wrapped address gets a meal.** README.md says that a wrapped line
   with no digit isn't noticed, but not that it's now counted. This has a total of 2, and the
   envelope begins `Cork, Ireland and Dara Byrne`.

       @ yes | 4 Harbour Road
         Cork, Ireland
         Dara Byrne

4. **A household's reply that isn't alone in its field is printed as address.**
   `@ yes, 12 Elm Street`, `@ yes 12 Elm Street` and `@ Yes! | 12 Elm Street` each put the yes on
   the envelope, and leave the family awaited. `@ ? | 12 Elm Street` prints a line with just `?`.
5. **A stand-in that FORMAT.md doesn't list is counted though their guest has declined.** Under
   `@ yes` and `Ann Lee | no`, `+ her boyfriend` and `+ Guest TBC` each get a meal, with no yes on
   their own lines.
6. **Several people on one line get one meal,** as in `The Lees`, `+ kids` or `+ two kids`. Only
   `and`, `&` or a digit is noticed.
7. **Naming a plus-one can take the total past At most.** `Ann Lee | no` with `+ ?` gives
   `At most: 0`. If that line later becomes `+ Tom | yes`, the total is 1.

I also saw what NOTES.md's open question describes: under `@ yes`, an unnamed plus-one isn't counted
if their guest wrote `no` or `?`. That agrees with SPEC.md.

## 2027-01-06, at 6063d0f
**No bug found.** This second review looked where the one above didn't, mostly at what README.md
says is only tested.

### What I tried, on the built program
- Nearly every Unicode code point as a meal. Then each assigned one in eight settings, in upper,
  lower and title case, composed and decomposed. Only the Turkish `ı` gave two meals for one, as
  FORMAT.md says, and no two different meals became one.
- Each of those in a name, an address, a meal and a note. Names, addresses and notes came out as
  written, the table agreed with the sheet, and exactly the digits got the address warning.
- Input a byte at a time, from a terminal, a named pipe and a non-blocking pipe, and with standard
  input closed. A slow reader, a full or closed standard error, and signals during a run.
- A list cut short at every byte, two lists joined, and about 80 lists by hand, reading each
  message to see whether its advice was right.
- 100,000 households in Greek, 100,000 accents on one letter, and a million fields on one line.
  Each run took under a second.

### For the owner to decide
These are new, and are numbered on from the seven above. They follow FORMAT.md. The worst is first.
All exit with 0, and only 13 gets a warning.

8. **Joining two lists can lose a household.** If the first file has no newline at its end, then
   `cat ours.txt theirs.txt | tmp/main -` reads the list below. Bob has declined, but goes on Ann's
   envelope and takes her household's yes, so the total is 2. A menu catches this one, but not if
   the first file ends in a comment. Should an `@` inside a meal or a comment get a warning?

       @ yes | 1 Elm Street
         Ann Lee | | fish@ no | 9 Oak Road
         Bob Park

9. **Under a household's yes, a remark that doesn't begin with `#` gets a meal.** This has a total
   of 3, even with a menu, and all three lines go on the envelope. So does `Ann's plus one`, written
   as a guest, even if Ann has declined.

       @ yes | 1 Elm Street
         Ann Lee
         (ask Mum about the kids)
         // Bob Lee

10. **A comment at the end of a household's line is printed on their envelope,** as in
    `@ 1 Elm Street # only invite if we have room`. After a reply, as in
    `@ yes # card came in May | 1 Elm Street`, it also leaves the family awaited. The same comment
    on a person's line stops the run. FORMAT.md allows it here, and an address may need `Apt #4`.
11. **A ditto mark for a meal is undecided.** Beneath `Ann Lee | yes | fish`, `Bob Lee | yes | "`
    gives one fish and one undecided, even with a menu.
12. **With no menu, nearly equal meals get a row each,** such as `fish` and `fish.`, or `stir-fry`
    with a hyphen and with a dash. Rows are sorted by code point, so `éclair` follows `zucchini`.
13. **The warning about a misplaced yes can give the wrong reason.** Under `@ yes` and
    `Ann Lee | no`, `+ ? | | fish | yes to wine` is told that it "isn't counted, as the yes is
    misplaced". It's left out because Ann has declined, and moving the yes changes no total.
