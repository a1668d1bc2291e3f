// Gives a household's reply to everyone in it who has none of their own.
import ./entries { Guest, HouseholdLine, PlusOne, Reply, Rsvp }
import ./envelopes
import ./households { GuestList, Household, Party }

// Each household's members are filled in from its own reply, and nothing else changes.
pub spec fn is_passed_down(after: GuestList, written: GuestList) -> Bool {
  after.menu == written.menu
    and after.households.size == written.households.size
    and every at, household in written.households {
      is_household_filled_in(after.households[at], household)
    }
}

spec fn is_household_filled_in(after: Household, written: Household) -> Bool {
  after == Household { ..written, parties: after.parties }
    and are_parties_filled_in(after.parties, written.parties, written.line.reply)
}

spec fn are_parties_filled_in(after: [Party], written: [Party], reply: Reply) -> Bool {
  after.size == written.size
    and every at, party in written { is_party_filled_in(after[at], party, reply) }
}

spec fn is_party_filled_in(after: Party, written: Party, reply: Reply) -> Bool {
  after.guest == Guest { ..written.guest, rsvp: filled_in(written.guest.rsvp, reply) }
    and after.plus_ones == written.plus_ones.map(plus_one => PlusOne {
      ..plus_one,
      rsvp: filled_in(plus_one.rsvp, reply),
    })
}

// A yes, no or ? on a person's own line stands.
spec fn filled_in(written: Rsvp, reply: Reply) -> Rsvp {
  if written.follows_household { Rsvp { ..written, reply } } else { written }
}

// This only fills in replies. Who's counted is decided from them afterwards, so an unnamed plus-one
// who takes a yes still needs their own guest's.
pub fn pass_down(take list: GuestList) -> GuestList {
  claim is_passed_down(result, old list)

  for edit household in list.households { pass_to_members(edit household) }
  list
}

fn pass_to_members(edit household: Household) {
  claim is_household_filled_in(household, old household)

  reply = household.line.reply
  for edit party in household.parties { pass_to_party(edit party, reply) }
}

fn pass_to_party(edit party: Party, reply: Reply) {
  claim is_party_filled_in(party, old party, reply)

  fill_in(edit party.guest.rsvp, reply)
  for edit plus_one in party.plus_ones { fill_in(edit plus_one.rsvp, reply) }
}

fn fill_in(edit rsvp: Rsvp, reply: Reply) {
  if rsvp.follows_household { rsvp.reply = reply }
}

// What becomes of a household doesn't depend on what any other household said.
pub proof fn reaches_no_other_household(one: GuestList, other: GuestList, at: Size) {
  require at < one.households.size, at < other.households.size
  require one.households[at] == other.households[at]
  claim pass_down(one).households[at] == pass_down(other).households[at]
}

// Passing a reply down leaves the envelope as it would be with any other reply, or with none.
pub proof fn changes_no_envelope(list: GuestList, at: Size, reply: Reply) {
  require at < list.households.size
  claim envelopes.envelope_for(pass_down(list).households[at])
    == envelopes.envelope_for(with_reply(list.households[at], reply))

  envelopes.goes_by_names_and_address(
    pass_down(list).households[at],
    with_reply(list.households[at], reply),
  )
}

spec fn with_reply(household: Household, reply: Reply) -> Household {
  Household { ..household, line: HouseholdLine { ..household.line, reply } }
}
