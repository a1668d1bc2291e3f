// Puts each guest in their household, and each plus-one with their guest.
import ./entries { Entry, Guest, PlusOne }
import ./indentation
import ./lines { Line }

// A guest, and the companions that they may bring.
pub data Party { guest: Guest, plus_ones: List<PlusOne> }

pub data Household { address: List<Text>, parties: List<Party> }

// All of the indentation is checked before any line's fields are read.
pub fn parse(file: [u8]) -> List<Household> {
  list = lines.split(file)
  indentation.check(list)
  refuse_empty_households(list)
  nest(list.map(line => entries.read(line)))
}

// An empty household is likely half of an address, or has lost its guests to another household.
fn refuse_empty_households(list: [Line]) {
  for at, line in list {
    has_guest = list.get(at + 1) is some(next) and next.kind == :guest
    if line.kind == :household and not has_guest { fail line.mistake(:empty_household) }
  }
}

// The entries that it would take to write the households out again.
spec fn written_out(households: [Household]) -> [Entry] {
  households.flat_map(
    household => [Entry.household(household.address)] + parties_written_out(household.parties)
  )
}

spec fn parties_written_out(parties: [Party]) -> [Entry] {
  parties.flat_map(
    party => [Entry.guest(party.guest)] + party.plus_ones.map(plus_one => Entry.plus_one(plus_one))
  )
}

fn nest(list: [Entry]) -> List<Household> {
  // Nobody is lost, repeated or moved.
  claim written_out(result) == list

  var households = List<Household>()
  for at, entry in list {
    invariant written_out(households) == list[..at]

    // The check of the indentation has made sure that there's a household or a guest to join.
    match entry {
      :household(address) => households.push(Household { address, parties: [] })
      :guest(guest) => {
        edit household = households.last() else panic("a guest has no household")
        household.parties.push(Party { guest, plus_ones: [] })
      }
      :plus_one(plus_one) => {
        edit household = households.last() else panic("a plus-one has no household")
        edit party = household.parties.last() else panic("a plus-one has no guest")
        party.plus_ones.push(plus_one)
      }
    }
  }

  households
}
