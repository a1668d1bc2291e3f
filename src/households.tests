import ./mistakes { Mistake }

fn sketch(party: Party) -> Text {
  ([party.guest.name] + party.plus_ones.map(plus_one => plus_one.name else "?")).join("+")
}

test "people belong to the nearest household and guest above them" {
  households = parse("""
    @ Elm St
      Ann
      Bob
        + ?

        # A gap doesn't end a household.
        + Cy
    @ Oak St
      Di
        + Ed
    """)
  expect households.map(household => household.address.join("/")) == ["Elm St", "Oak St"]
  expect households.map(household => household.parties.map(sketch).join(" "))
    == ["Ann Bob+?+Cy", "Di+Ed"]
}

test "an empty list has no households" { expect parse("# nobody yet\n").is_empty() }

test "a household needs a guest" {
  for list in ["@ Elm St\n  Ann\n@ Oak St", "@ Elm St\n  Ann\n@ Oak St\n@ Salem, OR\n  Bob"] {
    expect parse(list) fails Mistake { line_number: 3, problem: :empty_household }
  }
}

test "indentation is reported ahead of a mistake in a field" {
  expect parse("@ Elm St\n  Ann | maybe\nBob") fails Mistake {
    line_number: 3,
    problem: :guest_at_margin,
  }
}
