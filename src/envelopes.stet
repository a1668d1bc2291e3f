// Words a household's envelope.
import ./households { Household, Party }

pub fn lines(household: Household) -> List<Text> {
  address: List<Text> = if household.address.is_empty() {
    ["[address needed]"]
  } else {
    household.address
  }

  name_lines(household.parties) + address
}

// A guest with plus-ones has a line of their own, so that it's plain whose companions they are.
fn name_lines(parties: [Party]) -> List<Text> {
  var groups = List<List<Text>>()
  for at, party in parties {
    shares_line = at > 0 and party.plus_ones.is_empty() and parties[at - 1].plus_ones.is_empty()
    if not shares_line { groups.push([]) }
    groups[groups.size - 1].append(names_in(party))
  }

  groups.map(names => join_names(names))
}

fn names_in(party: Party) -> List<Text> {
  var names = [party.guest.name] + party.plus_ones.filter_map(plus_one => plus_one.name)
  match party.plus_ones.count(plus_one => plus_one.name is none) {
    0 => {}
    1 => names.push("Guest")
    unnamed => names.push("{unnamed} Guests")
  }

  names
}

fn join_names(names: [Text]) -> Text {
  last = names.size - 1
  if last == 0 { names[0] } else { "{names[..last].join(", ")} and {names[last]}" }
}
