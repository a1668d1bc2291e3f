// Gives a household's reply to everyone in it who has none of their own.
import ./entries { Reply, Rsvp }
import ./households { GuestList, Household }

// This only fills in replies. Who's counted is decided from them afterwards, so an unnamed plus-one
// who takes a yes still needs their own guest's.
pub fn pass_down(take list: GuestList) -> GuestList {
  for edit household in list.households { pass_to_members(edit household) }
  list
}

fn pass_to_members(edit household: Household) {
  reply = household.reply
  for edit party in household.parties {
    fill_in(edit party.guest.rsvp, reply)
    for edit plus_one in party.plus_ones { fill_in(edit plus_one.rsvp, reply) }
  }
}

fn fill_in(edit rsvp: Rsvp, reply: Reply) {
  if rsvp.follows_household { rsvp.reply = reply }
}
