import ./helpers { single_spaced, verdict_of }
import ./lines { split }
import ./spelling { key, tidy }

fn entry(line: Str) -> Entry { read(split(line)[0]) }

fn household(first_field: Str, reply: Reply, address: List<Text>) -> Entry {
  :household(HouseholdLine { line_number: 1, first_field, reply, address })
}

fn rsvp_of(line: Str) -> Rsvp {
  :guest(guest) = entry(line) else panic("not a guest")
  guest.rsvp
}

fn plus_one_name(line: Str) -> Text? {
  :plus_one(plus_one) = entry(line) else panic("not a plus-one")
  plus_one.name
}

fn line_verdict(line: Str) -> Text { verdict_of(() => entry(line)) }

test "an address has a line for each field that isn't blank" {
  expect entry("@ 12  Elm St #4 || Salem, OR |")
    == household("12 Elm St #4", :awaited, ["12 Elm St #4", "Salem, OR"])
  expect entry("@") == household("", :awaited, [])
}

test "an address line that shows nothing is blank" {
  expect entry("@ \u{200b}") == household("\u{200b}", :awaited, [])
  expect entry("@ Elm St | \u{feff} \u{200b} | Salem")
    == household("Elm St", :awaited, ["Elm St", "Salem"])
}

test "a household's first field is its reply if it's yes or no, in any case" {
  (word, reply) = each(
    ("yes", Reply.accepted),
    (" YES\t", Reply.accepted),
    (" \u{200b}Yes", Reply.accepted),
    (" no", Reply.declined),
    (" No ", Reply.declined),
  )

  expect entry("@{word}") == household(word.trim(), reply, [])
  expect entry("@{word}| Elm St || Salem") == household(word.trim(), reply, ["Elm St", "Salem"])
}

test "any other first field is address" {
  first = each("No. 10 Mill Lane", "?", "No.", "yes!", "yes no", "Yes Road", "Nome")
  expect entry("@ {first} | Salem") == household(first, :awaited, [first, "Salem"])
}

test "a later yes or no is address, even after a blank field" {
  expect entry("@ Elm St | Yes") == household("Elm St", :awaited, ["Elm St", "Yes"])
  blank = each("", "\u{200b}")
  expect entry("@ {blank} | yes") == household(blank, :awaited, ["yes"])
  expect entry("@ yes | no") == household("yes", :accepted, ["no"])
}

table Token | written: Str | shape: Str {
  sign      | "#"          | "#"
  space     | " "          | " "
  tab       | "\t"         | " "
  no_break  | "\u{a0}"     | " "
  letter    | "B"          | "a"
  chinese   | "李"         | "a"
  digit     | "4"          | "."
  bracket   | "("          | "."
  bar       | "|"          | "."
}

test "a household's line is refused exactly when a # has a gap and then a letter after it" (
  tokens: List<Token>,
) {
  rest = tokens.map(token => "{token.written}").join("")
  shape = single_spaced(tokens.map(token => "{token.shape}"))
  for start in ["@", "@ yes ", "@ no | Elm St"] {
    expect line_verdict("{start}{rest}")
      == if shape.contains("# a") {
        "line 1: a comment (#) needs a line of its own"
      } else {
        "accepted"
      }
  }
}

test "a menu has a dish for each field that isn't blank, spelled as a meal is" {
  expect entry("= Fish | beef || Veg  Curry | \u{200b} | Weißwurst |")
    == :menu(["fish", "beef", "veg curry", "weisswurst"])
}

test "a menu needs dishes that all differ, and that are all meals" {
  expect line_verdict(each("=", "= | \u{200b} |"))
    == "line 1: this menu has no dishes. Write = DISH | DISH"
  expect line_verdict("= Kid’s  meal | beef | KID'S MEAL")
    == "line 1: \"kid's meal\" is on the menu twice"
  expect line_verdict(each("= fish # or beef", "= fish | #"))
    == "line 1: a comment (#) needs a line of its own"
  for dish in ["?", "-", "Undecided", "unknown", "TBA", "T.B.C.", "(tbd)"] {
    expect line_verdict("= fish | {dish}")
      == "line 1: \"{dish}\" can't be a dish, as it means undecided"
  }
}

test "a person has a name, a reply and a meal" {
  rsvp = Rsvp { reply: :accepted, meal: "fish" }
  expect entry("Ann\t Lee, Jr.|YES|  Fish ")
    == :guest(Guest { line_number: 1, name: "Ann Lee, Jr.", rsvp })
  expect entry("+李明 | yes | fish") == :plus_one(PlusOne { line_number: 1, name: "李明", rsvp })
}

test "the reply and the meal can be left out" {
  expect rsvp_of(each("Ann", "Ann |", "Ann | |"))
    == Rsvp { reply: :awaited, meal: none, follows_household: true }
  expect rsvp_of("Ann | ? | ?") == Rsvp { reply: :awaited, meal: none }
  expect rsvp_of("Ann | no") == Rsvp { reply: :declined, meal: none }
  expect rsvp_of("Ann | | fish") == Rsvp { reply: :awaited, meal: "fish", follows_household: true }
}

test "a note keeps its case, and has its spaces evened out" {
  rsvp = Rsvp { reply: :accepted, meal: "fish", note: "No NUTS, Ann’s EpiPen" }
  fields = "| yes | fish |\tNo   NUTS,\u{a0}Ann’s EpiPen "
  expect rsvp_of("Ann {fields}") == rsvp
  expect entry("+ {fields}") == :plus_one(PlusOne { line_number: 1, name: none, rsvp })
}

test "only a blank note is no note" {
  expect rsvp_of("Ann | yes | fish |{each("", " \t", " \u{200b}")}").note is none
  note = each("-", "?", "TBC")
  expect rsvp_of("Ann ||| {note}")
    == Rsvp { reply: :awaited, meal: none, note, follows_household: true }
}

test "a placeholder isn't a meal" {
  meal = each("", "?", "-", "Undecided", "unknown", "TBA", "tbd", "\u{200b}")
  expect rsvp_of("Ann | yes | {meal}").meal is none
}

test "spellings of a meal that look alike are one meal" {
  meal = each("CRÊPE  Salad", "cre\u{302}pe\u{a0}salad", "crêpe \u{200b} salad\u{200b}")
  expect rsvp_of("Ann | yes | {meal}").meal == "crêpe salad"
}

test "a placeholder isn't a name" {
  name =
    each("", "?", "1", "one", "Plus One", "plus-one", "Guest", "unknown", "TBA", "tbd", "\u{200b}")
  expect plus_one_name("+{name} | yes") is none
  expect line_verdict("{name} | yes")
    == "line 1: a guest needs a name. For a plus-one, write + on a line beneath their guest"
  expect plus_one_name("+ Christopher Guest") == "Christopher Guest"
}

// What people, and editors that correct them, put around and between words.
table Mark  | written: Str {
  space     | " "
  full_stop | "."
  question  | "?"
  hyphen    | "-"
  no_break  | "\u{2011}"
  long_dash | "\u{2014}"
  ellipsis  | "…"
  low_line  | "_"
  star      | "*"
  quote     | "\""
  curly     | "”"
  round     | "("
  square    | "]"
  angle     | "<"
  wide      | "？"
}

data Punctuation { before: List<Mark>, between: Mark, after: List<Mark> }

fn Punctuation.apply(self, phrase: Str) -> Text {
  @before.map(mark => "{mark.written}").join("")
    + phrase.replace(" ", @between.written)
    + @after.map(mark => "{mark.written}").join("")
}

test "punctuation never decides whether a plus-one is named" (marks: Punctuation) {
  for phrase in [
    "one", "Plus One", "plus 1", "PlusOne", "plus1", "Guest", "unknown", "TBA", "tbd",
  ] {
    expect plus_one_name("+ {marks.apply(phrase)} | yes") is none
  }

  for phrase in ["T B A", "t b d"] {
    expect plus_one_name("+ {marks.apply(phrase)} | yes") is none
  }

  for name in ["Jo Guest", "T Ba", "O Ne", "Plus Ng", "李 明"] {
    expect plus_one_name("+ {marks.apply(name)} | yes") == tidy(marks.apply(name))
  }
}

test "punctuation never decides whether a meal is chosen" (marks: Punctuation) {
  for phrase in ["", "Undecided", "unknown", "TBA", "tbd", "T B A", "t b d"] {
    expect rsvp_of("Ann | yes | {marks.apply(phrase)}").meal is none
  }

  for meal in ["fish", "t bone", "unknown fish", "2", "🐟"] {
    expect rsvp_of("Ann | yes | {marks.apply(meal)}").meal == tidy(marks.apply(meal))
  }
}

test "a stand-in is never a name, and only tbc is an undecided meal" (
  number: u64,
  marks: Punctuation,
) {
  for phrase in ["TBC", "t b c"] {
    expect rsvp_of("Ann | yes | {marks.apply(phrase)}").meal is none
  }

  only_names: List<Text> = [
    "Unnamed",
    "N A",
    "n/a",
    "DATE",
    "partner",
    "Guest {number}",
    "guest{number}",
    "GUEST 0{number}{number}",
  ]

  for phrase in only_names + ["TBC", "t b c"] {
    expect plus_one_name("+ {marks.apply(phrase)} | yes") is none
    expect line_verdict("{marks.apply(phrase)} | yes").starts_with("line 1: a guest needs a name")
  }

  for phrase in only_names {
    expect rsvp_of("Ann | yes | {marks.apply(phrase)}").meal == key(marks.apply(phrase))
  }
}

test "a name that's more than a stand-in stays a name" (number: u64, marks: Punctuation) {
  names: List<Text> = [
    "Kate Date",
    "her partner",
    "her boyfriend",
    "Na",
    "T Bc",
    "Guest two",
    "Guest {number} 2",
    "Guest {number}b",
    "Guests {number}",
    "Jo Guest {number}",
    "Partner {number}",
    "Guest ２",
  ]

  for name in names {
    expect plus_one_name("+ {marks.apply(name)} | yes") == tidy(marks.apply(name))
  }
}

test "a line that could be miscounted is refused" {
  expect line_verdict("+2 | yes")
    == "line 1: \"2\" isn't a name. Give each person a line, with ? for an unnamed plus-one"
  expect line_verdict("+{each("-", "??", "-1")} | yes").contains("isn't a name")
  expect line_verdict("Ann +1 | yes")
    == "line 1: a name can't have a + in it. A plus-one goes on a line beneath their guest"
  expect line_verdict("Ann | fish")
    == "line 1: \"fish\" isn't a reply. Write yes or no, or leave it blank"
  expect line_verdict("Ann | yes | fish | No nuts |{each(" beef", "")}")
    == "line 1: too many fields. Write NAME | REPLY | MEAL | NOTE"
  expect line_verdict("Ann | yes | fish | Table #4")
    == "line 1: a comment (#) needs a line of its own"
  expect line_verdict(each("+ # ask Ann", "Ann | yes # phoned", "Ann | yes | fish # no nuts"))
    == "line 1: a comment (#) needs a line of its own"
}

test "a count is never taken for part of one person's name" (count: u16, marks: Punctuation) {
  for marker in ["", "+", "+ "] {
    for people in ["guests", "Guest", "kids", "Tom Walsh", "李明"] {
      expect line_verdict("{marker}{marks.apply("{count} {people}")} | yes")
        .starts_with("line 1: a name can't begin with a number")
    }

    for name in ["{count}nd Lt Ann Lee", "{count}LT Lee", "Tom Walsh {count}"] {
      expect line_verdict("{marker}{marks.apply(name)} | yes") == "accepted"
    }
  }
}

table Phrase | written: Str | ends_in_reply: Bool | is_reply: Bool {
  yes        | "yes"        | true                | true
  no         | "No"         | true                | true
  hidden     | "N\u{ad}O"   | true                | true
  last_yes   | "Bob YES"    | true                | false
  last_no    | "Cy Lee no"  | true                | false
  first      | "No nuts"    | false               | false
  middle     | "Bo yes Lee" | false               | false
  ending     | "Bruno"      | false               | false
  beginning  | "Yesenia"    | false               | false
  spelled    | "N O"        | false               | false
}

test "a blank reply is refused exactly when a yes or no ends the name, or is the meal or note" (
  marks: Punctuation,
) {
  for phrase in Phrase.all {
    text = marks.apply(phrase.written)
    for marker in ["", "+ "] {
      for reply in ["", "\u{200b}", "?", "yes", "no"] {
        for (line, is_misplaced) in [
          ("{marker}{text} | {reply}", phrase.ends_in_reply),
          ("{marker}Ann | {reply} | {text}", phrase.is_reply),
          ("{marker}Ann | {reply} | fish | {text}", phrase.is_reply),
        ] {
          if is_misplaced and reply is "" | "\u{200b}" {
            expect line_verdict(line).starts_with("line 1: this yes or no is misplaced")
          } else {
            expect line_verdict(line) == "accepted"
          }
        }
      }
    }
  }
}

test "a word that only resembles a placeholder or a reply isn't taken for one" {
  name = each("Guest Lee", "Tba Ng", "Onegin", "Uno")
  expect plus_one_name("+ {name} | yes") == name
  expect rsvp_of("Ann | yes | unknown fish").meal == "unknown fish"
  expect line_verdict("Ann | {each("yes?", "y", "not yet", "yes no", "tbd")}")
    .contains("isn't a reply")
}
