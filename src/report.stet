// Lays out the envelopes and the meal totals.
import unicode
import ./envelopes
import ./households { Household }
import ./meals { Totals }

pub fn render(households: [Household]) -> Text {
  var report = "ENVELOPES\n\n"
  for household in households { report.add("{envelopes.lines(household).join("\n")}\n\n") }
  report + "MEALS\n\n" + meal_table(meals.count(households))
}

// Meals are in lower case, so none of them can be mistaken for the last row.
fn meal_table(totals: Totals) -> Text {
  var rows = List<List<Text>>()
  for meal, count in totals.by_meal {
    if meal is some(name) { rows.push([name, "{count}"]) }
  }

  rows.sort()
  rows.push(["undecided", "{totals.by_meal.get(none) else 0}"])
  rows.push(["Total", "{totals.people}"])
  unicode.format_table(rows, [:left, :right])
}
