import ./helpers { verdict_of }

fn indent_of(line: Str) -> Indent { split(line)[0].indent }

fn split_verdict(file: [u8]) -> Text { verdict_of(() => split(file)) }

test "a line's first character gives its kind" {
  expect split("@ 1 Elm St #4\n  Ann | yes\n    + Bo") == [
    Line { number: 1, indent: :margin, kind: :household, text: " 1 Elm St #4" },
    Line { number: 2, indent: :spaces(2), kind: :guest, text: "Ann | yes" },
    Line { number: 3, indent: :spaces(4), kind: :plus_one, text: " Bo" },
  ]
}

test "blank lines and comments are skipped, but keep their numbers" {
  expect split("").is_empty()
  expect split("# one\n\n \t\u{a0}\n   # four\n@ Elm St\n").map(line => line.number) == [5]
}

test "a file from Windows reads the same" {
  expect split("\u{feff}@ Elm St\r\n  Ann\r\n") == split("@ Elm St\n  Ann\n")
}

test "only all spaces or all tabs can be measured" {
  expect indent_of("   Ann") == :spaces(3)
  expect indent_of("\t\tAnn") == :tabs(2)
  blanks = each(" \t", "\t ", "\u{a0}\u{a0}", "\u{3000}", "  \u{200b}")
  expect indent_of("{blanks}Ann") == :mixed
}

test "bytes that aren't UTF-8 are refused with their line" {
  expect split_verdict(concat(["@ Elm St\n\n  Ren", [0xe9], "\n  Bo\n"]))
    == "line 3: this isn't UTF-8 text. Save the list as plain text in UTF-8"
}

test "control characters are refused, even in a comment" {
  expect split_verdict("@ Elm St\n  Ann\u{1b}[2J")
    == "line 2: remove the hidden control character U+001B"
  expect split_verdict("# list\r@ Elm St\r") == "line 1: remove the hidden control character U+000D"
  expect split_verdict("# list\u{2028}@ Elm St")
    == "line 1: remove the hidden control character U+2028"
}
