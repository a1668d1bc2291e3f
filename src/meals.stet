// Adds up the meals of the people whom the roll counts, and says which meals are listed.
import ./entries
import ./households { Household, Party }
import ./roll

// `people` counts everyone who's attending. In `by_meal`, none stands for undecided.
pub data Totals { people: Int, by_meal: Map<Text?, Int> }

// The meal of each person who's attending, in the spec's words and without the code's rule.
pub spec fn meals_owed(households: [Household]) -> [Text?] {
  households.flat_map(household => household.parties.flat_map(party => meals_owed_to(party)))
}

pub spec fn meals_owed_to(party: Party) -> [Text?] {
  coming = party.plus_ones.filter(plus_one => plus_one.rsvp.reply == :accepted)
  if party.guest.rsvp.reply == :accepted {
    [party.guest.rsvp.meal] + coming.map(plus_one => plus_one.rsvp.meal)
  } else {
    coming.filter(plus_one => plus_one.name is not none).map(plus_one => plus_one.rsvp.meal)
  }
}

pub fn count(households: [Household]) -> Totals {
  claim result.people == meals_owed(households).size
  claim every meal: Text? {
    (result.by_meal.get(meal) else 0) == meals_owed(households).count(owed => owed == meal)
  }

  claim every meal: Text? { result.by_meal.has(meal) == meals_owed(households).has(meal) }

  // The caterer cooks one meal for each person.
  claim result.by_meal.values().sum() == result.people

  proof roll.counts_as_the_totals_do(households)
  orders = roll.everyone(households)
    .filter(person => person.standing == :counted)
    .map(person => person.rsvp.meal)
  var by_meal = Map<Text?, Int>()
  for at, order in orders {
    invariant every meal: Text? {
      (by_meal.get(meal) else 0) == orders[..at].count(owed => owed == meal)
    }

    invariant every meal: Text? { by_meal.has(meal) == orders[..at].has(meal) }

    by_meal.increment(order)
  }

  Totals { people: orders.size, by_meal }
}

// The meals that have a row in the totals and a heading on the sheet, apart from undecided. They're
// the menu's dishes, or else the meals that were chosen.
pub fn listed<T>(menu: List<Text>?, by_meal: Map<Text?, T>) -> List<Text> {
  menu else chosen_meals(by_meal)
}

fn chosen_meals<T>(by_meal: Map<Text?, T>) -> List<Text> {
  claim every meal: Text { result.has(meal) == by_meal.has(meal) }
  claim every at in 1..result.size { result[at - 1] < result[at] }
  claim entries.all_differ(result)

  // A Map's keys all differ, so sorting them leaves no ties.
  var chosen = by_meal.keys().filter_map(meal => meal)
  prove every b in 0..chosen.size {
    every a in 0..b { chosen[a] != chosen[b] }
  }

  chosen.sort()
  chosen
}
