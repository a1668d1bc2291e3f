// Proves what the replies that are still missing can do to the total. None of this is built.
part of roll

// A reply that's been given stays as it is. A missing one may become anything or stay missing,
// unless `all_yes`.
spec fn may_become(now: Reply, later: Reply, all_yes: Bool) -> Bool {
  if now != :awaited { later == now } else { later == :accepted or not all_yes }
}

spec fn party_may_become(now: Party, later: Party, all_yes: Bool) -> Bool {
  may_become(now.guest.rsvp.reply, later.guest.rsvp.reply, all_yes)
    and now.plus_ones.size == later.plus_ones.size
    and every at, plus_one in now.plus_ones {
      later.plus_ones[at].name == plus_one.name
        and may_become(plus_one.rsvp.reply, later.plus_ones[at].rsvp.reply, all_yes)
    }
}

spec fn parties_may_become(now: [Party], later: [Party], all_yes: Bool) -> Bool {
  now.size == later.size and every at, party in now { party_may_become(party, later[at], all_yes) }
}

spec fn list_may_become(now: [Household], later: [Household], all_yes: Bool) -> Bool {
  now.size == later.size and every at, household in now {
    parties_may_become(household.parties, later[at].parties, all_yes)
  }
}

spec fn number_with(standing: Standing, people: [Person]) -> Int {
  people.filter(person => person.standing == standing).size
}

// Whether the later total is between Total and At most, and is At most if `all_yes`.
spec fn is_in_bounds(now: [Person], later: [Person], all_yes: Bool) -> Bool {
  at_most = number_with(:counted, now) + number_with(:awaited, now)
  number_with(:counted, now) <= number_with(:counted, later) <= at_most
    and (number_with(:counted, later) == at_most or not all_yes)
}

// However the missing replies come in, the caterer never needs fewer meals than today's Total, or
// more than At most. If they're all yes, it's exactly At most.
pub proof fn total_stays_in_bounds(now: [Household], later: [Household], all_yes: Bool) {
  require list_may_become(now, later, all_yes)
  claim is_in_bounds(people_in(now), people_in(later), all_yes)

  if now.size > 0 {
    last = now.size - 1
    total_stays_in_bounds(now[..last], later[..last], all_yes)
    parties_stay_in_bounds(now[last].parties, later[last].parties, all_yes)
  }
}

proof fn parties_stay_in_bounds(now: [Party], later: [Party], all_yes: Bool) {
  require parties_may_become(now, later, all_yes)
  claim is_in_bounds(
    now.flat_map(party => people_of(party)),
    later.flat_map(party => people_of(party)),
    all_yes,
  )

  if now.size > 0 {
    last = now.size - 1
    parties_stay_in_bounds(now[..last], later[..last], all_yes)
    party_stays_in_bounds(now[last], later[last], all_yes)
  }
}

proof fn party_stays_in_bounds(now: Party, later: Party, all_yes: Bool) {
  require party_may_become(now, later, all_yes)
  claim is_in_bounds(people_of(now), people_of(later), all_yes)

  people_stay_in_bounds(people_of(now), people_of(later), all_yes)
}

proof fn people_stay_in_bounds(now: [Person], later: [Person], all_yes: Bool) {
  require now.size == later.size
  require every at, person in now {
    if person.standing == :awaited {
      later[at].standing == :counted or not all_yes
    } else {
      later[at].standing == person.standing
    }
  }

  claim is_in_bounds(now, later, all_yes)

  if now.size > 0 {
    people_stay_in_bounds(now[..now.size - 1], later[..now.size - 1], all_yes)
  }
}

// A household's reply is one more way for missing replies to come in.
pub proof fn household_replies_stay_in_bounds(now: GuestList, later: GuestList) {
  require now.households.size == later.households.size
  require every at, household in now.households {
    later.households[at].parties == household.parties
      and may_become(household.line.reply, later.households[at].line.reply, false)
  }

  claim is_in_bounds(
    people_in(household_replies.pass_down(now).households),
    people_in(household_replies.pass_down(later).households),
    false,
  )

  total_stays_in_bounds(
    household_replies.pass_down(now).households,
    household_replies.pass_down(later).households,
    false,
  )
}
