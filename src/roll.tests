import ./helpers { standings }
import ./households { parse }

test "everyone is there in the list's order, and an unnamed plus-one goes by their own guest" {
  list = parse("@ a\n  Ann\n  Bob | no\n    + Cy\n    + ?\n\n@ b\n  Di\n    + Guest2")
  expect everyone(list.households).map(person => (person.line_number, person.name)) == [
    (2, Name.own("Ann")),
    (3, Name.own("Bob")),
    (4, Name.own("Cy")),
    (5, Name.guest_of("Bob")),
    (8, Name.own("Di")),
    (9, Name.guest_of("Di")),
  ]
}

test "a guest or a named plus-one stands by their own reply" {
  (reply, standing) =
    each(("yes", Standing.counted), ("no", Standing.not_coming), ("?", Standing.awaited))
  expect standings("@ a\n  Ann | {reply}")[0] == standing
  expect standings("@ a\n  Ann | {each("yes", "no", "")}\n    + Bo | {reply}")[1] == standing
}

test "an unnamed plus-one is awaited until they or their own guest say no, or both say yes" {
  (guest, plus_one, standing) = each(
    ("yes", "yes", Standing.counted),
    ("yes", "", Standing.awaited),
    ("", "yes", Standing.awaited),
    ("", "", Standing.awaited),
    ("yes", "no", Standing.not_coming),
    ("", "no", Standing.not_coming),
    ("no", "yes", Standing.not_coming),
    ("no", "", Standing.not_coming),
    ("no", "no", Standing.not_coming),
  )

  other = each("yes", "no", "")
  expect standings("@ a\n  Ann | {other}\n  Bob | {guest}\n    + | {plus_one}")[2] == standing
}
