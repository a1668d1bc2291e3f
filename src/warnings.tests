import ./households { parse }
import ./mistakes { Mistake }

fn warnings(list: Str) -> List<Text> { about(parse(list).households) }

test "an ordinary list has no warnings" {
  expect warnings("@ a\n  Sandy Hayes\n    + | yes\n  Bob Yes | yes\n    +\n    + Di | yes")
    .is_empty()
}

test "a family's name gets no warning" { expect warnings("@ a\n  The Lees | yes").is_empty() }

test "a name that's listed twice" {
  expect warnings("@ a\n  Ann Lee | yes\n@ b\n  Bob | yes\n    + ann  LEE | yes")
    == ["line 5: warning: ann LEE is also on line 2, and is taken to be a different person"]
}

test "a name that's listed twice, and typed in two ways" {
  (one_way, another) = each(("Pat O’Neil", "Pat O'Neil"), ("Jan Weiß", "JAN WEISS"))
  expect warnings("@ a\n  {one_way} | yes\n@ b\n  {another} | yes")
    == ["line 4: warning: {another} is also on line 2, and is taken to be a different person"]
}

test "two people on one line" {
  expect warnings("@ a\n  {each("Ann and Bob", "Mr & Mrs Lee", "Ann and Guest")} | yes")
    == ["line 2: warning: this looks like more than one person, but a line counts as one"]
}

test "a yes that isn't in the reply's field" {
  line = each("Ann, yes, fish", "Ann Yes | ?", "Ann | ? | yes", "Ann | ? | fish | Yes")
  expect warnings("@ a\n  {line}")
    == ["line 2: warning: this isn't counted, as the yes is misplaced. Write NAME | REPLY | MEAL"]
}

test "a named plus-one who's coming without their guest" {
  expect warnings("@ a\n  Ann | {each("no", "")}\n    + her boyfriend | yes")
    == ["line 3: warning: this named plus-one is counted, though Ann hasn't accepted"]
}

test "warnings come in the order of their lines, and a repeat names the first of them" {
  expect warnings("""
    # Comments and blank lines count.
    @ a
      Ann | no

        + Bo & Cy | yes
      ann
    @ b
      Di | yes
        + | | yes, fish
        + Ed | yes
      ANN | no
    """)
    == [
      "line 5: warning: this looks like more than one person, but a line counts as one",
      "line 5: warning: this named plus-one is counted, though Ann hasn't accepted",
      "line 6: warning: ann is also on line 3, and is taken to be a different person",
      "line 9: warning: this isn't counted, as the yes is misplaced. Write NAME | REPLY | MEAL",
      "line 11: warning: ANN is also on line 3, and is taken to be a different person",
    ]
}

table Piece | written: Str | is_digit: Bool {
  letter    | "x"          | false
  space     | " "          | false
  comma     | ","          | false
  roman     | "III"        | false
  chinese   | "李"         | false
  zero      | "0"          | true
  nine      | "9"          | true
  wide      | "７"         | true
  arabic    | "٣"          | true
}

test "a named person gets the address warning exactly when their name has a digit" (
  pieces: List<Piece>,
) {
  name = "Salem" + pieces.map(piece => "{piece.written}").join("")
  expected: List<Text> = if pieces.any(piece => piece.is_digit) {
    ["line 3: warning: this name has a digit in it. An address belongs on the @ line"]
  } else {
    []
  }

  for start in ["  ", "    + "] {
    for rest in ["", " | no", " | yes | menu 2"] {
      expect warnings("@ 12 Elm St\n  Ann | yes\n{start}{name}{rest}") == expected
    }
  }
}

test "a title with a digit gets the address warning, and an unnamed plus-one doesn't" {
  expect warnings("@ a\n  2nd Lt. Lee\n    +1\n    + plus 1\n    + Guest 2\n    + Guest 2") == [
    "line 2: {not_a_letter}",
    "line 2: warning: this name has a digit in it. An address belongs on the @ line",
  ]
}

table Word    | written: Str | is_yes: Bool {
  yes         | "yes"        | true
  shouted     | "YES"        | true
  soft_hyphen | "Y\u{ad}es"  | true
  fish        | "fish"       | false
  no          | "no"         | false
  ending      | "eyes"       | false
  beginning   | "yesterday"  | false
}

table Gap     | written: Str {
  space       | " "
  comma       | ", "
  slash       | "/"
  bracket     | " ("
  long_dash   | "\u{2014}"
  exclamation | "!"
}

fn Word.is_reply(self) -> Bool { @is_yes or self == :no }

fn ends_in_reply(words: [(Gap, Word)]) -> Bool {
  words.last() is some((_, word)) and word.is_reply()
}

fn is_just_reply(words: [(Gap, Word)]) -> Bool { words.size == 1 and ends_in_reply(words) }

fn phrase(words: [(Gap, Word)]) -> Text {
  words.map(((gap, word)) => "{gap.written}{word.written}").join("")
}

test "unless the run stops, a yes in the name or meal of someone with no reply gets one warning" (
  name: List<(Gap, Word)>,
  meal: List<(Gap, Word)>,
) {
  for (start, in_name) in [("  Bo", name), ("    + Bo", name), ("  Bo", []), ("    + ?", [])] {
    has_yes = (in_name + meal).any(((_, word)) => word.is_yes)
    for reply in ["", "?", "yes", "no"] {
      list = "@ a\n  Ann | yes\n{start}{phrase(in_name)} | {reply} |{phrase(meal)}"
      if reply == "" and (ends_in_reply(in_name) or is_just_reply(meal)) {
        expect parse(list) fails Mistake { line_number: 3, problem: :misplaced_reply }
        continue
      }

      expected: List<Text> = if has_yes and reply is "" | "?" {
        ["line 3: warning: this isn't counted, as the yes is misplaced. Write NAME | REPLY | MEAL"]
      } else {
        []
      }

      expect warnings(list) == expected
    }
  }
}

test "a yes in the note gets that one warning too" (note: List<(Gap, Word)>, meal: Word) {
  has_yes = meal.is_yes or note.any(((_, word)) => word.is_yes)
  for start in ["  Bo", "    + Bo", "    + ?"] {
    for reply in ["", "?", "yes", "no"] {
      list = "@ a\n  Ann | yes\n{start} | {reply} | {meal.written} |{phrase(note)}"
      if reply == "" and (meal.is_reply() or is_just_reply(note)) {
        expect parse(list) fails Mistake { line_number: 3, problem: :misplaced_reply }
        continue
      }

      expected: List<Text> = if has_yes and reply is "" | "?" {
        ["line 3: warning: this isn't counted, as the yes is misplaced. Write NAME | REPLY | MEAL"]
      } else {
        []
      }

      expect warnings(list) == expected
    }
  }
}

test "a misplaced yes goes by the person's own line, unless their household's yes counts them" {
  household = each("yes", "no")
  reply = each("", "?", "yes", "no")
  line = each(
    "  Bo Yes Lee | {reply}",
    "    + Bo | {reply} | yes, fish",
    "    + ? | {reply} | | yes please",
  )
  expected: List<Text> = if reply == "?" or (reply == "" and household == "no") {
    ["line 3: warning: this isn't counted, as the yes is misplaced. Write NAME | REPLY | MEAL"]
  } else {
    []
  }

  expect warnings("@ {household}\n  Ann | yes\n{line}") == expected
}

test "an unnamed plus-one who takes a yes, but isn't counted, is warned of a misplaced one" {
  expect warnings("@ yes\n  Ann | {each("no", "?")}\n    + ? | | yes, fish")
    == ["line 3: warning: this isn't counted, as the yes is misplaced. Write NAME | REPLY | MEAL"]
}

test "a named plus-one's warning goes by the replies that they and their guest take" {
  expect warnings("@ yes\n  Ann\n    + Bo\n    + Cy | yes").is_empty()
  list =
    each("@ yes\n  Ann | no\n    + Bo", "@ yes\n  Ann | ?\n    + Bo", "@ no\n  Ann\n    + Bo | yes")
  expect warnings(list)
    == ["line 3: warning: this named plus-one is counted, though Ann hasn't accepted"]
}

test "a later field that's just yes or no gets one warning, at its household's line" {
  fields =
    each("Elm St | yes", "Elm St |NO| Salem", "| yes", "yes | no", "a | yes | no", "a | N\u{ad}o")
  expect warnings("@ a\n  Ann\n\n@ {fields}\n  Ann") == [
    "line 4: warning: this yes or no is taken as part of the address. A household's reply goes first: @ REPLY | ADDRESS",
    "line 5: warning: Ann is also on line 2, and is taken to be a different person",
  ]
}

test "no other field of a household's line gets a warning" {
  fields = each("yes", "No | Elm St", "Elm St | ?", "Flat 2 | No. 10", "a | Yes Road | No. | Nome")
  expect warnings("@ {fields}\n  Ann").is_empty()
}

const reply_as_address = "line 1: warning: the first field looks like a reply, but is taken as "
  + "part of the address. Write @ REPLY | ADDRESS, where REPLY is just yes or no"

test "a first field gets a warning exactly when it begins with a reply, and isn't just that" (
  before: Gap?,
  first: Word,
  rest: List<(Gap, Word)>,
) {
  field = "{before?.written else ""}{first.written}{phrase(rest)}"
  is_alone = before is none | some(:space) and rest.is_empty()
  expected: List<Text> = if first.is_reply() and not is_alone { [reply_as_address] } else { [] }
  expect warnings("@ {field} | Salem\n  Ann") == expected

  // Any later field that has more than a reply in it is plain address.
  for start in ["", "\u{200b}", "yes", "Elm St"] {
    expect warnings("@ {start} | {field} Road\n  Ann").is_empty()
  }
}

test "only No. with a full stop and a number is taken for a house's number" (number: u16) {
  for start in ["No. ", "No.", "NO.\t ", "no.\u{a0}", "(No. ", "No. ７"] {
    for rest in ["", "b", " Mill Lane"] {
      expect warnings("@ {start}{number}{rest}\n  Ann").is_empty()
    }
  }

  for start in ["No ", "No, ", "Yes. ", "No. Flat ", "No. | ", "yes, No. "] {
    expect warnings("@ {start}{number} Mill Lane\n  Ann") == [reply_as_address]
  }
}

test "a ? gets that warning only if it's the whole of the first field" {
  expect warnings("@{each("?", " ? | Elm St", " \u{200b}? |")}\n  Ann") == [reply_as_address]
  expect warnings("@ {each("? Elm St", "??", "| ?", "yes | ?")}\n  Ann").is_empty()
}

test "a doubtful first field and a later yes get a warning each" {
  expect warnings("@ ? | Yes\n  Ann") == [
    reply_as_address,
    "line 1: warning: this yes or no is taken as part of the address. A household's reply goes first: @ REPLY | ADDRESS",
  ]
}

const not_a_letter =
  "warning: this doesn't begin with a letter, but is taken to be a person. A comment begins with #"

table Opening | written: Str | is_letter: Bool? {
  capital     | "B"          | true
  accented    | "É"          | true
  decomposed  | "e\u{301}"   | true
  chinese     | "李"         | true
  arabic      | "ع"          | true
  okina       | "ʻ"          | true
  bracket     | "("          | false
  slash       | "/"          | false
  dash        | "\u{2014}"   | false
  semicolon   | ";"          | false
  apostrophe  | "’"          | false
  picture     | "🎉"         | false
  zero_width  | "\u{200b}"   | none
  space       | " "          | none
}

test "a named person gets the comment warning exactly when what shows first isn't a letter" (
  openings: List<Opening>,
) {
  name = openings.map(opening => "{opening.written}").join("") + "Bob"
  begins_with_letter = openings.filter_map(opening => opening.is_letter).first() else true
  expected: List<Text> = if begins_with_letter { [] } else { ["line 3: {not_a_letter}"] }

  // Anything that doesn't show would be part of a guest's indentation.
  guest = "  {unicode.trim_where(name, char => char is ' ' | '\u{200b}')}"
  for household in ["yes", "no", "Elm St"] {
    for line in [guest[..], "    +{name}"] {
      for rest in ["", " | yes | (fish)", " | no"] {
        expect warnings("@ {household}\n  Ann | yes\n{line}{rest}") == expected
      }
    }
  }
}

test "an unnamed plus-one never gets the comment warning" {
  expect warnings("@ yes\n  Ann\n    +{each("", " ?", "1", " (Guest)", " [TBC]", " <date>")}")
    .is_empty()
}

test "one line's warnings always come in the same order" {
  about_the_name: List<Text> = [
    "warning: this looks like more than one person, but a line counts as one",
    not_a_letter,
    "warning: this name has a digit in it. An address belongs on the @ line",
  ]

  expect warnings("@ a\n  (Al & yes2)\n    + (Al & yes2) | yes")
    == ["line 2: warning: this isn't counted, as the yes is misplaced. Write NAME | REPLY | MEAL"]
      + about_the_name.map(warning => "line 2: {warning}")
      + about_the_name.map(warning => "line 3: {warning}")
      + [
        "line 3: warning: (Al & yes2) is also on line 2, and is taken to be a different person",
        "line 3: warning: this named plus-one is counted, though (Al & yes2) hasn't accepted",
      ]
}
