import ./helpers { list_verdict }

test "the message gives the line, the meal and the dishes" {
  expect list_verdict("= Fish | veg  curry\n@ a\n  Ann | yes | Fish, no nuts")
    == "line 3: \"fish, no nuts\" isn't on the menu (fish | veg curry). A note goes in the fourth field"
}

test "the meal of anyone who's counted or awaited is checked" {
  (guest, person) = each(
    ("no", "  Bo | yes"),
    ("no", "  Bo |"),
    ("no", "    + Bo | yes"),
    ("no", "    + Bo |"),
    ("yes", "    + ? | yes"),
    ("yes", "    + ? |"),
    ("", "    + ? | yes"),
    ("", "    + ? |"),
  )

  above = "= fish\n@ a\n  Ann | {guest}\n"
  expect list_verdict("{above}{person} | lamb").starts_with("line 4: \"lamb\" isn't on the menu")
  for meal in ["FISH", "", "?", "Undecided", "T.B.C."] {
    expect list_verdict("{above}{person} | {meal} | lamb") == "accepted"
  }
}

test "nobody else's meal is checked" {
  (guest, person) = each(
    ("yes", "  Bo | no"),
    ("yes", "    + Bo | no"),
    ("yes", "    + ? | no"),
    ("", "    + ? | no"),
    ("no", "    + ? | yes"),
    ("no", "    + ? |"),
  )

  expect list_verdict("= fish\n@ a\n  Ann | {guest}\n{person} | lamb") == "accepted"
}

test "the first such line is reported, whether that person is counted or awaited" {
  (first, second) = each(("yes", ""), ("", "yes"))
  expect list_verdict("= fish\n@ a\n  Ann | {first} | lamb\n  Bo | {second} | beef")
    .starts_with("line 3: ")
}

test "any other mistake is reported ahead of a meal that isn't on the menu" {
  line = each("  Bo | maybe", "  = beef", "= beef", "@ b", "Bo", "  Bo | | | |", "  Bo\u{7}")
  expect list_verdict("= fish\n@ a\n  Ann | yes | lamb\n{line}").starts_with("line 4: ")
}
