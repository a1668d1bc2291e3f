// Holds people's meals to the menu, if the list has one.
import ./households { GuestList }
import ./mistakes { Mistake }
import ./roll { Person }

spec fn is_off_menu(person: Person, dishes: [Text]) -> Bool {
  person.standing is :counted | :awaited and person.rsvp.meal is some(meal) and not dishes.has(meal)
}

pub spec fn is_kept(list: GuestList) -> Bool {
  dishes = list.menu else return true
  every person in roll.people_in(list.households) { not is_off_menu(person, dishes) }
}

pub spec fn is_first_off_menu(line_number: Int, list: GuestList) -> Bool {
  dishes = list.menu else return false
  people = roll.people_in(list.households)
  any at, person in people {
    person.line_number == line_number
      and is_off_menu(person, dishes)
      and every earlier in people[..at] { not is_off_menu(earlier, dishes) }
  }
}

// Fails at the first person who's counted or awaited, and whose meal isn't on the menu.
pub fn check(list: GuestList) fails Mistake {
  claim succeeds == is_kept(list)
  claim if fails Mistake { line_number, .. } { is_first_off_menu(line_number, list) }

  dishes = list.menu else return
  offered = Set.of(dishes)
  for person in roll.everyone(list.households) {
    if person.standing != :not_coming and person.rsvp.meal is some(meal) and not offered.has(meal) {
      fail Mistake { line_number: person.line_number, problem: :off_menu(meal, dishes) }
    }
  }
}
