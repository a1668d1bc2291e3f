import ./households { parse }

fn envelope(list: Str) -> Text { lines(parse(list).households[0]).join(" / ") }

test "guests share a line, above the address" {
  expect envelope("@ Elm St | Salem\n  Ann") == "Ann / Elm St / Salem"
  expect envelope("@ Elm St\n  Ann\n  Bob") == "Ann and Bob / Elm St"
  expect envelope("@ Elm St\n  Ann\n  Bob\n  Cy") == "Ann, Bob and Cy / Elm St"
}

test "a guest with plus-ones has their own line" {
  expect envelope("@ Elm St\n  Ann\n  Bob\n  Cy\n    +\n  Di\n    + Ed\n  Flo")
    == "Ann and Bob / Cy and Guest / Di and Ed / Flo / Elm St"
}

test "unnamed plus-ones come last, together" {
  expect envelope("@ Elm St\n  Ann\n    +\n    + Bob\n    +") == "Ann, Bob and 2 Guests / Elm St"
}

test "replies don't change an envelope" {
  expect envelope("@ Elm St\n  Ann | {each("yes", "no", "")}\n    + | {each("yes", "no", "")}")
    == "Ann and Guest / Elm St"
}

test "a household's reply doesn't change its envelope" {
  reply = each("yes", "NO")
  expect envelope("@ {reply} | Elm St | Salem\n  Ann\n    +\n  Bob | no")
    == "Ann and Guest / Bob / Elm St / Salem"
  expect envelope("@ {reply}\n  Ann") == "Ann / [address needed]"
}

test "a missing address is marked" { expect envelope("@\n  Ann") == "Ann / [address needed]" }
