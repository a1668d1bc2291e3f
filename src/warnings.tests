import ./helpers {
  counted_without_guest, digit_in_name, misplaced_yes, no_letter_first, repeated_name,
  reply_in_later_field, reply_like_first_field, several_people,
}
import ./households { parse }
import ./mistakes { Mistake }

fn warnings(list: Str) -> List<Text> { about(parse(list).households) }

test "an ordinary list has no warnings" {
  expect warnings("@ a\n  Sandy Hayes\n    + | yes\n  Bob Yes | yes\n    +\n    + Di | yes")
    .is_empty()
}

test "a family's name gets no warning" { expect warnings("@ a\n  The Lees | yes").is_empty() }

test "a name that's listed twice" {
  expect warnings("@ a\n  Ann Lee | yes\n@ b\n  Bob | yes\n    + ann  LEE | yes")
    == ["line 5: {repeated_name("ann LEE", 2)}"]
}

test "a name that's listed twice, and typed in two ways" {
  (one_way, another) = each(("Pat O’Neil", "Pat O'Neil"), ("Jan Weiß", "JAN WEISS"))
  expect warnings("@ a\n  {one_way} | yes\n@ b\n  {another} | yes")
    == ["line 4: {repeated_name(another, 2)}"]
}

test "two people on one line" {
  expect warnings("@ a\n  {each("Ann and Bob", "Mr & Mrs Lee", "Ann and Guest")} | yes")
    == ["line 2: {several_people}"]
}

test "a yes that isn't in the reply's field" {
  line = each("Ann, yes, fish", "Ann Yes | ?", "Ann | ? | yes", "Ann | ? | fish | Yes")
  expect warnings("@ a\n  {line}") == ["line 2: {misplaced_yes}"]
}

test "a named plus-one who's coming without their guest" {
  expect warnings("@ a\n  Ann | {each("no", "")}\n    + her boyfriend | yes")
    == ["line 3: {counted_without_guest("Ann")}"]
}

test "warnings come in the order of their lines, and a repeat names the first of them" {
  expect warnings("""
    # Comments and blank lines count.
    @ a
      Ann | no

        + Bo & Cy | yes
      ann
    @ b
      Di | yes
        + | | yes, fish
        + Ed | yes
      ANN | no
    """)
    == [
      "line 5: {several_people}",
      "line 5: {counted_without_guest("Ann")}",
      "line 6: {repeated_name("ann", 3)}",
      "line 9: {misplaced_yes}",
      "line 11: {repeated_name("ANN", 3)}",
    ]
}

table Piece | written: Str | is_digit: Bool {
  letter    | "x"          | false
  space     | " "          | false
  comma     | ","          | false
  roman     | "III"        | false
  chinese   | "李"         | false
  zero      | "0"          | true
  nine      | "9"          | true
  wide      | "７"         | true
  arabic    | "٣"          | true
}

test "a named person gets the address warning exactly when their name has a digit" (
  pieces: List<Piece>,
) {
  name = "Salem" + pieces.map(piece => "{piece.written}").join("")
  expected: List<Text> = if pieces.any(piece => piece.is_digit) {
    ["line 3: {digit_in_name}"]
  } else {
    []
  }

  for start in ["  ", "    + "] {
    for rest in ["", " | no", " | yes | menu 2"] {
      expect warnings("@ 12 Elm St\n  Ann | yes\n{start}{name}{rest}") == expected
    }
  }
}

test "a title with a digit gets the address warning, and an unnamed plus-one doesn't" {
  expect warnings("@ a\n  2nd Lt. Lee\n    +1\n    + plus 1\n    + Guest 2\n    + Guest 2")
    == ["line 2: {no_letter_first}", "line 2: {digit_in_name}"]
}

table Word    | written: Str | is_yes: Bool {
  yes         | "yes"        | true
  shouted     | "YES"        | true
  soft_hyphen | "Y\u{ad}es"  | true
  fish        | "fish"       | false
  no          | "no"         | false
  ending      | "eyes"       | false
  beginning   | "yesterday"  | false
}

table Gap     | written: Str {
  space       | " "
  comma       | ", "
  slash       | "/"
  bracket     | " ("
  long_dash   | "\u{2014}"
  exclamation | "!"
}

fn Word.is_reply(self) -> Bool { @is_yes or self == :no }

fn ends_in_reply(words: [(Gap, Word)]) -> Bool {
  words.last() is some((_, word)) and word.is_reply()
}

fn is_just_reply(words: [(Gap, Word)]) -> Bool { words.size == 1 and ends_in_reply(words) }

fn phrase(words: [(Gap, Word)]) -> Text {
  words.map(((gap, word)) => "{gap.written}{word.written}").join("")
}

test "unless the run stops, a yes in the name or meal of someone with no reply gets one warning" (
  name: List<(Gap, Word)>,
  meal: List<(Gap, Word)>,
) {
  for (start, in_name) in [("  Bo", name), ("    + Bo", name), ("  Bo", []), ("    + ?", [])] {
    has_yes = (in_name + meal).any(((_, word)) => word.is_yes)
    for reply in ["", "?", "yes", "no"] {
      list = "@ a\n  Ann | yes\n{start}{phrase(in_name)} | {reply} |{phrase(meal)}"
      if reply == "" and (ends_in_reply(in_name) or is_just_reply(meal)) {
        expect parse(list) fails Mistake { line_number: 3, problem: :misplaced_reply }
        continue
      }

      expected: List<Text> = if has_yes and reply is "" | "?" {
        ["line 3: {misplaced_yes}"]
      } else {
        []
      }

      expect warnings(list) == expected
    }
  }
}

test "a yes in the note gets that one warning too" (note: List<(Gap, Word)>, meal: Word) {
  has_yes = meal.is_yes or note.any(((_, word)) => word.is_yes)
  for start in ["  Bo", "    + Bo", "    + ?"] {
    for reply in ["", "?", "yes", "no"] {
      list = "@ a\n  Ann | yes\n{start} | {reply} | {meal.written} |{phrase(note)}"
      if reply == "" and (meal.is_reply() or is_just_reply(note)) {
        expect parse(list) fails Mistake { line_number: 3, problem: :misplaced_reply }
        continue
      }

      expected: List<Text> = if has_yes and reply is "" | "?" {
        ["line 3: {misplaced_yes}"]
      } else {
        []
      }

      expect warnings(list) == expected
    }
  }
}

test "a misplaced yes goes by the person's own line, unless their household's yes counts them" {
  household = each("yes", "no")
  reply = each("", "?", "yes", "no")
  line = each(
    "  Bo Yes Lee | {reply}",
    "    + Bo | {reply} | yes, fish",
    "    + ? | {reply} | | yes please",
  )
  expected: List<Text> = if reply == "?" or (reply == "" and household == "no") {
    ["line 3: {misplaced_yes}"]
  } else {
    []
  }

  expect warnings("@ {household}\n  Ann | yes\n{line}") == expected
}

test "an unnamed plus-one who takes a yes, but isn't counted, is warned of a misplaced one" {
  expect warnings("@ yes\n  Ann | {each("no", "?")}\n    + ? | | yes, fish")
    == ["line 3: {misplaced_yes}"]
}

test "a named plus-one's warning goes by the replies that they and their guest take" {
  expect warnings("@ yes\n  Ann\n    + Bo\n    + Cy | yes").is_empty()
  list =
    each("@ yes\n  Ann | no\n    + Bo", "@ yes\n  Ann | ?\n    + Bo", "@ no\n  Ann\n    + Bo | yes")
  expect warnings(list) == ["line 3: {counted_without_guest("Ann")}"]
}

test "a later field that's just yes or no gets one warning, at its household's line" {
  fields =
    each("Elm St | yes", "Elm St |NO| Salem", "| yes", "yes | no", "a | yes | no", "a | N\u{ad}o")
  expect warnings("@ a\n  Ann\n\n@ {fields}\n  Ann")
    == ["line 4: {reply_in_later_field}", "line 5: {repeated_name("Ann", 2)}"]
}

test "no other field of a household's line gets a warning" {
  fields = each("yes", "No | Elm St", "Elm St | ?", "Flat 2 | No. 10", "a | Yes Road | No. | Nome")
  expect warnings("@ {fields}\n  Ann").is_empty()
}

test "a first field gets a warning exactly when it begins with a reply, and isn't just that" (
  before: Gap?,
  first: Word,
  rest: List<(Gap, Word)>,
) {
  field = "{before?.written else ""}{first.written}{phrase(rest)}"
  is_alone = before is none | some(:space) and rest.is_empty()
  expected: List<Text> = if first.is_reply() and not is_alone {
    ["line 1: {reply_like_first_field}"]
  } else {
    []
  }

  expect warnings("@ {field} | Salem\n  Ann") == expected

  // Any later field that has more than a reply in it is plain address.
  for start in ["", "\u{200b}", "yes", "Elm St"] {
    expect warnings("@ {start} | {field} Road\n  Ann").is_empty()
  }
}

test "only No. with a full stop and a number is taken for a house's number" (number: u16) {
  for start in ["No. ", "No.", "NO.\t ", "no.\u{a0}", "(No. ", "No. ７"] {
    for rest in ["", "b", " Mill Lane"] {
      expect warnings("@ {start}{number}{rest}\n  Ann").is_empty()
    }
  }

  for start in ["No ", "No, ", "Yes. ", "No. Flat ", "No. | ", "yes, No. "] {
    expect warnings("@ {start}{number} Mill Lane\n  Ann") == ["line 1: {reply_like_first_field}"]
  }
}

test "a ? gets that warning only if it's the whole of the first field" {
  expect warnings("@{each("?", " ? | Elm St", " \u{200b}? |")}\n  Ann")
    == ["line 1: {reply_like_first_field}"]
  expect warnings("@ {each("? Elm St", "??", "| ?", "yes | ?")}\n  Ann").is_empty()
}

test "a doubtful first field and a later yes get a warning each" {
  expect warnings("@ ? | Yes\n  Ann")
    == ["line 1: {reply_like_first_field}", "line 1: {reply_in_later_field}"]
}

table Opening | written: Str | is_letter: Bool? {
  capital     | "B"          | true
  accented    | "É"          | true
  decomposed  | "e\u{301}"   | true
  chinese     | "李"         | true
  arabic      | "ع"          | true
  okina       | "ʻ"          | true
  bracket     | "("          | false
  slash       | "/"          | false
  dash        | "\u{2014}"   | false
  semicolon   | ";"          | false
  apostrophe  | "’"          | false
  picture     | "🎉"         | false
  zero_width  | "\u{200b}"   | none
  space       | " "          | none
}

test "a named person gets the comment warning exactly when what shows first isn't a letter" (
  openings: List<Opening>,
) {
  name = openings.map(opening => "{opening.written}").join("") + "Bob"
  begins_with_letter = openings.filter_map(opening => opening.is_letter).first() else true
  expected: List<Text> = if begins_with_letter { [] } else { ["line 3: {no_letter_first}"] }

  // Anything that doesn't show would be part of a guest's indentation.
  guest = "  {unicode.trim_where(name, char => char is ' ' | '\u{200b}')}"
  for household in ["yes", "no", "Elm St"] {
    for line in [guest[..], "    +{name}"] {
      for rest in ["", " | yes | (fish)", " | no"] {
        expect warnings("@ {household}\n  Ann | yes\n{line}{rest}") == expected
      }
    }
  }
}

test "an unnamed plus-one never gets the comment warning" {
  expect warnings("@ yes\n  Ann\n    +{each("", " ?", "1", " (Guest)", " [TBC]", " <date>")}")
    .is_empty()
}

test "one line's warnings always come in the same order" {
  about_the_name: List<Text> = [several_people, no_letter_first, digit_in_name]

  expect warnings("@ a\n  (Al & yes2)\n    + (Al & yes2) | yes")
    == ["line 2: {misplaced_yes}"]
      + about_the_name.map(warning => "line 2: {warning}")
      + about_the_name.map(warning => "line 3: {warning}")
      + [
        "line 3: {repeated_name("(Al & yes2)", 2)}",
        "line 3: {counted_without_guest("(Al & yes2)")}",
      ]
}
