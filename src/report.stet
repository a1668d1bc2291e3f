// Lays out the envelopes and the meal totals.
import unicode
import ./envelopes
import ./households { Household }
import ./meals { Totals }

spec fn envelopes_for(households: [Household]) -> [u8] {
  households.flat_map(household => envelopes.envelope_for(household).join("\n") + "\n\n")
}

pub fn render(households: [Household]) -> Text {
  // Each household has one envelope, and the totals are for those same households.
  claim result
    == "ENVELOPES\n\n"
      + envelopes_for(households)
      + "MEALS\n\n"
      + unicode.format_table(meal_rows(households), [:left, :right])

  var report = "ENVELOPES\n\n"
  for household in households { report.add("{envelopes.lines(household).join("\n")}\n\n") }
  report + "MEALS\n\n" + unicode.format_table(meal_rows(households), [:left, :right])
}

spec fn is_row(row: [Text], label: [u8], count: Int) -> Bool {
  row.size == 2 and row[0] == label and row[1] == signed_decimal(count)
}

// Meals are in lower case, so none of them can be mistaken for the last row.
fn meal_rows(households: [Household]) -> List<List<Text>> {
  spec owed = meals.meals_owed(households)
  claim result.size >= 2
  claim is_row(result[result.size - 1], "Total", owed.size)
  claim is_row(result[result.size - 2], "undecided", owed.count(meal => meal == none))

  // Above those, each meal that's owed has one row, in sorted order, and no other meal has any.
  spec meal_names = result[..result.size - 2].map(row => row.first() else "")
  claim every meal: Text { meal_names.has(meal) == owed.has(meal) }
  claim every at in 1..meal_names.size { meal_names[at - 1] < meal_names[at] }
  claim every at, name in meal_names { is_row(result[at], name, owed.count(meal => meal == name)) }

  totals = meals.count(households)
  chosen = chosen_meals(totals)
  var rows: List<List<Text>> = chosen.map(meal => [meal, "{totals.by_meal[meal]}"])
  rows.push(["undecided", "{totals.by_meal.get(none) else 0}"])
  rows.push(["Total", "{totals.people}"])
  prove rows[..rows.size - 2].map(row => row.first() else "") == chosen
  rows
}

fn chosen_meals(totals: Totals) -> List<Text> {
  claim every meal: Text { result.has(meal) == totals.by_meal.has(meal) }
  claim every at in 1..result.size { result[at - 1] < result[at] }

  // A Map's keys all differ, so sorting them leaves no ties.
  var chosen = totals.by_meal.keys().filter_map(meal => meal)
  prove every meal: Text { chosen.has(meal) == totals.by_meal.has(meal) }
  prove every b in 0..chosen.size {
    every a in 0..b { chosen[a] != chosen[b] }
  }

  chosen.sort()
  prove every b in 0..chosen.size {
    every a in 0..b { chosen[a] != chosen[b] }
  }

  chosen
}
