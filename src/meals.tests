import ./households { parse }

fn totals(list: Str) -> Totals { count(parse(list).households) }

test "an unnamed plus-one needs their own yes and their guest's, whatever the others said" {
  guest = each("yes", "no", "")
  plus_one = each("yes", "no", "")
  others = each("yes", "no", "")
  counted =
    totals("@ a\n  Ann | {others}\n  Bob | {guest}\n    + | {plus_one} | beef\n  Cy | {others}")
  expect (counted.by_meal.get("beef") else 0)
    == if guest == "yes" and plus_one == "yes" { 1 } else { 0 }
}

test "a named plus-one counts on their own reply" {
  guest = each("yes", "no", "")
  plus_one = each("yes", "no", "")
  counted = totals("@ a\n  Bob | {guest}\n    + Di | {plus_one} | beef")
  expect (counted.by_meal.get("beef") else 0) == if plus_one == "yes" { 1 } else { 0 }
}

test "a named plus-one can't stand in for the guest of an unnamed one" {
  expect totals("@ a\n  Bob | no\n    + Di | yes\n    + ? | yes").people == 1
}

test "meals add up across households, and missing ones are undecided" {
  counted = totals("""
    @ a
      Ann | yes | Fish
        + | yes
      Bob | no | beef
      Cy | | beef
    @ b
      Di | yes | fish
      Ed | yes | undecided
    """)
  expect counted == Totals { people: 4, by_meal: Map.of_pairs([(some("fish"), 2), (none, 2)]) }
}

test "a stand-in for a name gets no meal when their guest has declined" {
  name = each("plus 1", "plus\u{2011}one", "(Guest)", "Guest?", "T.B.D.")
  expect totals("@ a\n  Ann | no\n    + {name} | yes | beef").people == 0
}

test "a stand-in for a meal is counted as undecided" {
  meal = each("??", "\u{2014}", "(TBD)")
  expect totals("@ a\n  Ann | yes | {meal}").by_meal == Map.of_pairs([(none, 1)])
}

test "a meal that's typed in two ways has one count" {
  (one_way, another) = each(
    ("Weißwurst", "WEISSWURST"),
    ("İskender", "iskender"),
    ("\u{fb01}sh", "fish"),
    ("Kid’s meal", "Kid's meal"),
  )

  expect totals("@ a\n  Ann | yes | {one_way}\n  Bob | yes | {another}").by_meal.values() == [2]
}
