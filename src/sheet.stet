// Lays out the caterer's sheet: who eats what, and who's still to reply.
import ./households { GuestList, Household }
import ./meals
import ./roll { Person }

// The sheet that FORMAT.md describes. `listed` is the meals that it has, apart from undecided.
spec fn sheet_for(people: [Person], listed: [Text]) -> [u8] {
  counted = people.filter(person => person.standing == :counted)
  awaited = people.filter(person => person.standing == :awaited)
  meal_sections_for(counted, listed)
    + section_for("undecided", counted.filter(person => person.rsvp.meal == none))
    + heading_for("Total", counted.size)
    + "\n"
    + section_for("Awaited", awaited)
    + heading_for("At most", counted.size + awaited.size)
}

spec fn meal_sections_for(counted: [Person], listed: [Text]) -> [u8] {
  listed.flat_map(meal => section_for(meal, counted.filter(person => person.rsvp.meal == meal)))
}

spec fn section_for(label: [u8], people: [Person]) -> [u8] {
  heading_for(label, people.size) + people.flat_map(person => line_for(person))
}

spec fn heading_for(label: [u8], count: Int) -> [u8] { label + ": " + signed_decimal(count) + "\n" }

spec fn line_for(person: Person) -> [u8] {
  name = match person.name {
    :own(own) => own.bytes
    :guest_of(guest) => "Guest of ".bytes + guest.bytes
  }

  if person.rsvp.note is some(note) {
    "  " + name + " | " + note + "\n"
  } else {
    "  " + name + "\n"
  }
}

pub fn render(list: GuestList) -> Text {
  claim result == sheet_for(
    roll.people_in(list.households),
    meals.listed(list.menu, meals.count(list.households).by_meal),
  )

  people = roll.everyone(list.households)
  counted = people.filter(person => person.standing == :counted)
  awaited = people.filter(person => person.standing == :awaited)
  by_meal = counted.group_by(person => person.rsvp.meal)
  listed = meals.listed(list.menu, by_meal)
  prove if meals.count(list.households) returns totals {
    listed == meals.listed(list.menu, totals.by_meal)
  } by {
    has_the_same_meals_as_the_totals(list, by_meal)
  }

  var sheet = ""
  for at, meal in listed {
    invariant sheet == meal_sections_for(counted, listed[..at])

    prove (by_meal.get(meal) else []) == counted.filter(person => person.rsvp.meal == meal)
    sheet.add(section(meal, by_meal.get(meal) else []))
  }

  prove (by_meal.get(none) else []) == counted.filter(person => person.rsvp.meal == none)
  sheet
    + section("undecided", by_meal.get(none) else [])
    + "Total: {counted.size}\n\n"
    + section("Awaited", awaited)
    + "At most: {counted.size + awaited.size}\n"
}

fn section(label: Str, people: [Person]) -> Text {
  claim result == section_for(label, people)

  var text = "{label}: {people.size}\n"
  for person in people { text.add(line(person)) }
  text
}

fn line(person: Person) -> Text {
  claim result == line_for(person)

  var text = match person.name {
    :own(name) => "  {name}"
    :guest_of(guest) => "  Guest of {guest}"
  }

  if person.rsvp.note is some(note) { text.add(" | {note}") }
  text + "\n"
}

// Grouping people finds the meals that counting them does, and there's only one way to sort those.
proof fn has_the_same_meals_as_the_totals(list: GuestList, by_meal: Map<Text?, List<Person>>) {
  require every meal: Text {
    by_meal.has(meal) == roll.meals_of_counted(roll.people_in(list.households)).has(meal)
  }

  claim if meals.count(list.households) returns totals {
    meals.listed(list.menu, by_meal) == meals.listed(list.menu, totals.by_meal)
  }

  roll.counts_as_the_totals_do(list.households)
  if list.menu is none and meals.count(list.households) returns totals {
    same_members_sorted(
      meals.listed(list.menu, by_meal),
      meals.listed(list.menu, totals.by_meal),
      (a, b) => a < b,
    )
  }
}

// The numbers on the sheet are those in the ordinary totals.
pub proof fn agrees_with_the_totals(households: [Household], meal: Text?) {
  spec counted = roll.people_in(households).filter(person => person.standing == :counted)
  claim counted.size == meals.count(households).people
  claim counted.filter(person => person.rsvp.meal == meal).size
    == (meals.count(households).by_meal.get(meal) else 0)

  roll.counts_as_the_totals_do(households)
  counts_meals(counted, meal)
}

proof fn counts_meals(people: [Person], meal: Text?) {
  claim people.filter(person => person.rsvp.meal == meal).size
    == people.map(person => person.rsvp.meal).count(owed => owed == meal)

  if people.size > 0 { counts_meals(people[..people.size - 1], meal) }
}

// Whatever a counted person chose has exactly one heading, so they're neither left off the sheet
// nor cooked for twice.
pub proof fn has_one_place_for(person: Person, meal: Text, file: [u8], list: GuestList) {
  require households.parse(file) returns parsed and parsed == list
  require roll.people_in(list.households).has(person)
  require person.standing == :counted, person.rsvp.meal == meal
  claim meals.listed(list.menu, meals.count(list.households).by_meal)
      .count(listed => listed == meal)
    == 1

  roll.counts_as_the_totals_do(list.households)
  names = meals.listed(list.menu, meals.count(list.households).by_meal)
  prove names.has(meal)
}
