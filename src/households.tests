import ./mistakes { Mistake }

fn sketch(party: Party) -> Text {
  ([party.guest.name] + party.plus_ones.map(plus_one => plus_one.name else "?")).join("+")
}

test "people belong to the nearest household and guest above them" {
  households = parse("""
    @ Elm St
      Ann
      Bob
        + ?

        # + A gap doesn't end a household.
        + Cy
    @ Oak St
      Di
        + Ed
    """).households
  expect households.map(household => household.line.address.join("/")) == ["Elm St", "Oak St"]
  expect households.map(household => household.parties.map(sketch).join(" "))
    == ["Ann Bob+?+Cy", "Di+Ed"]
}

test "an empty list has no households" { expect parse("# nobody yet\n").households.is_empty() }

test "a household needs a guest" {
  for list in ["@ Elm St\n  Ann\n@ Oak St", "@ Elm St\n  Ann\n@ Oak St\n@ Salem, OR\n  Bob"] {
    expect parse(list) fails Mistake { line_number: 3, problem: :empty_household }
  }
}

test "indentation is reported ahead of a mistake in a field" {
  expect parse("@ Elm St\n  Ann | maybe\nBob") fails Mistake {
    line_number: 3,
    problem: :guest_at_margin,
  }
}

// For each person's line, their household's address and the line of the guest whose party it is.
fn places(list: GuestList) -> Map<Int, (List<Text>, Int)> {
  var by_line = Map<Int, (List<Text>, Int)>()
  for household in list.households {
    for party in household.parties {
      place = (household.line.address, party.guest.line_number)
      by_line[party.guest.line_number] = place
      for plus_one in party.plus_ones { by_line[plus_one.line_number] = place }
    }
  }

  by_line
}

// The list has each kind of line after each kind that it can follow.
test "whichever lines are commented out, everyone else stays where they were or the run stops" {
  list: List<Text> = [
    "@ Elm St", "  Ann", "  Bob", "    + ?", "    + Cy", "  Di", "@ Oak St", "  Ed", "    +1",
    "@ Ash St", "  Flo",
  ]

  before = places(parse(list.join("\n")))
  sign = each("#", "# ", "  ##", "\t# #\u{a0}#\u{200b}")
  for chosen in 0..(1 << list.size) {
    var edited = List<Text>(), remaining = copy before
    for at, line in list {
      is_chosen = ((chosen >> at) & 1) == 1
      edited.push(if is_chosen { "{sign}{line}" } else { line })
      if is_chosen { remaining.swap_remove(at + 1) }
    }

    after = parse(edited.join("\n")) catch _ { continue }
    expect places(after) == remaining
  }
}

table Ending | written: Str {
  guest      | "  Bo"
  reply      | "  Bo | yes"
  meal       | "  Bo | | fish"
  note       | "  Bo | | | bo@example.com"
  plus_one   | "    +"
  comment    | "# moved:"
  bare       | "#"
  old_guest  | "#  Bo | no"
  old_plus   | "#    + ?"
}

table Heading | written: Str {
  bare        | "@"
  address     | "@ 9 Oak Road"
  tabbed      | "@\t9 Oak Road"
  no_break    | "@\u{a0}Oak Road"
  reply       | "@ no | 9 Oak Road"
}

test "whatever a household's line is joined on to, its guests never go to the one above" (
  ending: Ending,
  words: List<u8>,
  heading: Heading,
) {
  between = words.map(byte => ' ' + byte % 95).utf8_lossy()
  for joint in ["", between[..]] {
    list = "@ yes | Elm St\n  Ann\n{ending.written}{joint}{heading.written}\n  Cy\n"
    line = if ending.written.starts_with("#") { 4 } else { 3 }
    expect parse(list) fails Mistake { line_number, .. } and line_number == line
  }
}

test "a menu goes above the first household, and may be all that there is" {
  list = parse("# Dinner\n\n= fish | beef\n@ Elm St\n  Ann")
  expect list.menu == ["fish", "beef"]
  expect list.households.map(household => household.parties.map(sketch).join(" ")) == ["Ann"]
  expect parse("=fish") == GuestList { menu: ["fish"], households: [] }
  expect parse("# = fish\n@ Elm St = home\n  Ann").menu is none
}

test "a menu anywhere else is refused at its own line" {
  list: List<Text> = ["@ Elm St", "  Ann", "    + ?", "    + Bo", "  Cy", "@ Oak St", "  Di"]
  for at in 0..=list.size {
    edited = (list[..at] + ["= fish"] + list[at..]).join("\n")
    expect parse("\n= beef\n{edited}") fails Mistake { line_number, problem: :second_menu(2) }
      and line_number == at + 3
    if at > 0 {
      expect parse(edited) fails Mistake { line_number, problem: :menu_below_household }
        and line_number == at + 1
    }
  }
}

test "a misplaced menu is reported after indentation, and ahead of other mistakes" {
  expect parse("@ a\n  Ann\n= fish\nBob") fails Mistake { line_number: 4, .. }
  expect parse("@ a\n@ b\n  Ann | maybe\n= fish") fails Mistake { line_number: 4, .. }
}
