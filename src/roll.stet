// Lists everyone who's invited, and decides whether they're counted, awaited or not coming. The
// totals, the sheet, the menu's check and the warnings all go by what's decided here.
part late_replies

import ./entries { Guest, PlusOne, Reply, Rsvp }
import ./household_replies
import ./households { GuestList, Household, Party }
import ./meals

pub type Standing = counted | awaited | not_coming

// An unnamed plus-one goes by their own guest's name.
pub type Name = own(Str) | guest_of(Str)

// A Person borrows from the list, so that taking the roll copies no text.
pub data Person { line_number: Int, name: Name, rsvp: read Rsvp, standing: Standing }

// Everyone, in the list's order and in FORMAT.md's words.
pub spec fn people_in(households: [Household]) -> [Person] {
  households.flat_map(household => household.parties.flat_map(party => people_of(party)))
}

spec fn people_of(party: Party) -> [Person] {
  guest = party.guest
  [named(guest.line_number, guest.name, guest.rsvp)]
    + party.plus_ones.map(plus_one => companion(plus_one, guest))
}

spec fn named(line_number: Int, name: Str, rsvp: Rsvp) -> Person {
  standing: Standing = match rsvp.reply {
    :accepted => :counted
    :awaited => :awaited
    :declined => :not_coming
  }

  Person { line_number, name: :own(name), rsvp, standing }
}

spec fn companion(plus_one: PlusOne, guest: Guest) -> Person {
  if plus_one.name is some(name) { return named(plus_one.line_number, name, plus_one.rsvp) }
  standing: Standing = match (plus_one.rsvp.reply, guest.rsvp.reply) {
    (:accepted, :accepted) => :counted
    (:declined, _) | (_, :declined) => :not_coming
    else => :awaited
  }

  Person {
    line_number: plus_one.line_number,
    name: :guest_of(guest.name),
    rsvp: plus_one.rsvp,
    standing,
  }
}

pub fn everyone(households: [Household]) -> List<Person> {
  claim result == people_in(households)

  households.flat_map(household => household.parties.flat_map(party => members(party)))
}

// The guest comes first, and then their plus-ones.
pub fn members(party: Party) -> List<Person> {
  claim result == people_of(party)

  Guest { line_number, name, rsvp } = party.guest
  [Person { line_number, name: :own(name), rsvp, standing: own_standing(rsvp.reply) }]
    + party.plus_ones.map(plus_one => Person {
      line_number: plus_one.line_number,
      name: if plus_one.name is some(own) { :own(own) } else { :guest_of(name) },
      rsvp: plus_one.rsvp,
      standing: plus_one_standing(plus_one, party.guest),
    })
}

// A guest or a named plus-one goes by their own reply alone.
table own_standing(reply: Reply) -> Standing {
  :accepted => :counted
  :awaited  => :awaited
  :declined => :not_coming
}

// A plus-one is judged by their reply and their own guest's, and never by anyone else's.
fn plus_one_standing(plus_one: PlusOne, guest: Guest) -> Standing {
  // No meal is ordered for someone who isn't marked as coming, or for a stranger with no guest.
  claim if plus_one.rsvp.reply != :accepted { result != :counted }
  claim if plus_one.name is none and guest.rsvp.reply != :accepted { result != :counted }

  // Nobody else goes hungry.
  claim if plus_one.rsvp.reply == :accepted and guest.rsvp.reply == :accepted { result == :counted }
  claim if plus_one.rsvp.reply == :accepted and plus_one.name is not none { result == :counted }

  own = own_standing(plus_one.rsvp.reply)
  if plus_one.name is none { unnamed_standing(own, own_standing(guest.rsvp.reply)) } else { own }
}

// An unnamed plus-one is never surer to come than their guest is.
table unnamed_standing(own: Standing, guests: Standing) -> Standing {
  :counted    | :counted    => :counted
  :not_coming | _           => :not_coming
  _           | :not_coming => :not_coming
  _           | _           => :awaited
}

// Those who are counted here are the ones in the meal totals, with the same meals.
pub proof fn counts_as_the_totals_do(households: [Household]) {
  claim meals_of_counted(people_in(households)) == meals.meals_owed(households)

  if households.last() is some(last) {
    counts_as_the_totals_do(households[..households.size - 1])
    counts_parties_as_the_totals_do(last.parties)
  }
}

pub spec fn meals_of_counted(people: [Person]) -> [Text?] {
  people.filter(person => person.standing == :counted).map(person => person.rsvp.meal)
}

proof fn counts_parties_as_the_totals_do(parties: [Party]) {
  claim meals_of_counted(parties.flat_map(party => people_of(party)))
    == parties.flat_map(party => meals.meals_owed_to(party))

  if parties.last() is some(last) {
    counts_parties_as_the_totals_do(parties[..parties.size - 1])
    counts_party_as_the_totals_do(last)
  }
}

proof fn counts_party_as_the_totals_do(party: Party) {
  claim meals_of_counted(people_of(party)) == meals.meals_owed_to(party)
  decreases party.plus_ones.size

  if party.plus_ones.last() is some(last) {
    fewer = Party { guest: party.guest, plus_ones: party.plus_ones[..party.plus_ones.size - 1] }
    counts_party_as_the_totals_do(fewer)
    prove party.plus_ones == fewer.plus_ones + [last]
    prove people_of(party) == people_of(fewer) + [companion(last, party.guest)]
    prove meals.meals_owed_to(party)
      == meals.meals_owed_to(fewer) + meals_of_counted([companion(last, party.guest)])
  }
}
