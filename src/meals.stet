// Decides who's attending, and counts their meals.
import ./entries { Guest, PlusOne }
import ./households { Household, Party }

// `people` counts everyone who's attending. In `by_meal`, none stands for undecided.
pub data Totals { people: Int, by_meal: Map<Text?, Int> }

// A plus-one is judged by their reply and their own guest's, and never by anyone else's.
pub fn is_attending(plus_one: PlusOne, guest: Guest) -> Bool {
  // No meal is ordered for someone who isn't marked as coming, or for a stranger with no guest.
  claim if plus_one.rsvp.reply != :accepted { not result }
  claim if plus_one.name is none and guest.rsvp.reply != :accepted { not result }

  // Nobody else goes hungry.
  claim if plus_one.rsvp.reply == :accepted and guest.rsvp.reply == :accepted { result }
  claim if plus_one.rsvp.reply == :accepted and plus_one.name is not none { result }

  plus_one.rsvp.reply == :accepted and (plus_one.name is not none or guest.rsvp.reply == :accepted)
}

// The meal of each person who's attending, in the spec's words and without the code's rule.
pub spec fn meals_owed(households: [Household]) -> [Text?] {
  households.flat_map(household => household.parties.flat_map(party => meals_owed_to(party)))
}

pub spec fn meals_owed_to(party: Party) -> [Text?] {
  coming = party.plus_ones.filter(plus_one => plus_one.rsvp.reply == :accepted)
  if party.guest.rsvp.reply == :accepted {
    [party.guest.rsvp.meal] + coming.map(plus_one => plus_one.rsvp.meal)
  } else {
    coming.filter(plus_one => plus_one.name is not none).map(plus_one => plus_one.rsvp.meal)
  }
}

pub fn count(households: [Household]) -> Totals {
  claim result.people == meals_owed(households).size
  claim every meal: Text? {
    (result.by_meal.get(meal) else 0) == meals_owed(households).count(owed => owed == meal)
  }

  claim every meal: Text? { result.by_meal.has(meal) == meals_owed(households).has(meal) }

  // The caterer cooks one meal for each person.
  claim result.by_meal.values().sum() == result.people

  orders = households.flat_map(household => household.parties.flat_map(party => orders_for(party)))
  var by_meal = Map<Text?, Int>()
  for at, order in orders {
    invariant every meal: Text? {
      (by_meal.get(meal) else 0) == orders[..at].count(owed => owed == meal)
    }

    invariant every meal: Text? { by_meal.has(meal) == orders[..at].has(meal) }

    by_meal.increment(order)
  }

  Totals { people: orders.size, by_meal }
}

fn orders_for(party: Party) -> List<Text?> {
  claim result == meals_owed_to(party)

  var orders = List<Text?>()
  if party.guest.rsvp.reply == :accepted { orders.push(party.guest.rsvp.meal) }
  for plus_one in party.plus_ones {
    if is_attending(plus_one, party.guest) { orders.push(plus_one.rsvp.meal) }
  }

  orders
}
