// Lays out the envelopes and the meal totals.
import unicode
import ./envelopes
import ./households { GuestList, Household }
import ./meals

spec fn envelopes_for(households: [Household]) -> [u8] {
  households.flat_map(household => envelopes.envelope_for(household).join("\n") + "\n\n")
}

pub fn render(list: GuestList) -> Text {
  // Each household has one envelope, and the totals are for those same households.
  claim result
    == "ENVELOPES\n\n"
      + envelopes_for(list.households)
      + "MEALS\n\n"
      + unicode.format_table(meal_rows(list), [:left, :right])

  var report = "ENVELOPES\n\n"
  for household in list.households { report.add("{envelopes.lines(household).join("\n")}\n\n") }
  report + "MEALS\n\n" + unicode.format_table(meal_rows(list), [:left, :right])
}

spec fn is_row(row: [Text], label: [u8], count: Int) -> Bool {
  row.size == 2 and row[0] == label and row[1] == signed_decimal(count)
}

// Meals are in lower case, so none of them can be mistaken for the last row.
fn meal_rows(list: GuestList) -> List<List<Text>> {
  spec owed = meals.meals_owed(list.households)
  claim result.size >= 2
  claim is_row(result[result.size - 1], "Total", owed.size)
  claim is_row(result[result.size - 2], "undecided", owed.count(meal => meal == none))

  // Above those, each meal that's listed has a row, and no other meal has any.
  spec meal_names = result[..result.size - 2].map(row => row.first() else "")
  claim meal_names == meals.listed(list.menu, meals.count(list.households).by_meal)
  claim if list.menu is some(dishes) {
    meal_names == dishes
  } else {
    (every meal: Text { meal_names.has(meal) == owed.has(meal) })
      and every at in 1..meal_names.size { meal_names[at - 1] < meal_names[at] }
  }

  claim every at, name in meal_names { is_row(result[at], name, owed.count(meal => meal == name)) }

  totals = meals.count(list.households)
  listed = meals.listed(list.menu, totals.by_meal)
  var rows: List<List<Text>> = listed.map(meal => [meal, "{totals.by_meal.get(meal) else 0}"])
  rows.push(["undecided", "{totals.by_meal.get(none) else 0}"])
  rows.push(["Total", "{totals.people}"])
  prove rows[..rows.size - 2].map(row => row.first() else "") == listed
  rows
}
