import ./households { parse }

fn sheet(list: Str) -> Text { render(parse(list)) }

test "undecided, Total, Awaited and At most always appear, and so does every dish" {
  ending = "undecided: 0\nTotal: 0\n\nAwaited: 0\nAt most: 0\n"
  expect sheet(each("", "@ a\n  Ann | no | fish | Vegan")) == ending
  expect sheet("= fish | beef") == "fish: 0\nbeef: 0\n{ending}"
}

test "people keep the list's order, and a line that repeats is still printed" {
  expect sheet(
    "@ a\n  Zoe | yes | fish\n    + | yes | fish\n    + | yes | fish\n@ b\n  Al | yes | Fish"
  )
    == "fish: 4\n  Zoe\n  Guest of Zoe\n  Guest of Zoe\n  Al\n"
      + "undecided: 0\nTotal: 4\n\nAwaited: 0\nAt most: 4\n"
}

test "a meal can't be mistaken for one of the sheet's own lines" {
  expect sheet("@ a\n  Ann | yes | Total\n  Bo | yes | Awaited")
    == "awaited: 1\n  Bo\ntotal: 1\n  Ann\nundecided: 0\nTotal: 2\n\nAwaited: 0\nAt most: 2\n"
}
