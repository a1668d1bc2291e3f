// Words a household's envelope.
import ./entries { PlusOne }
import ./households { Household, Party }

// The envelope that FORMAT.md describes.
pub spec fn envelope_for(household: Household) -> [[u8]] {
  names_by_line(household.parties).map(names => as_phrase(names))
    + if household.line.address.size == 0 {
      ["[address needed]".bytes]
    } else {
      household.line.address.map(line => line.bytes)
    }
}

spec fn names_by_line(parties: [Party]) -> [[[u8]]] {
  // Everyone who's invited is there once, in the list's order, and nobody else is.
  claim result.flat_map(names => names) == parties.flat_map(party => invited_in(party))

  // No plus-one could be taken for another guest's.
  claim every party in parties {
    if party.plus_ones.size > 0 { result.has(invited_in(party)) }
  }

  claim (result.size > 0) == (parties.size > 0)
  claim every names in result { names.size > 0 }

  last = parties.last() else return []
  earlier = parties[..parties.size - 1]
  above = names_by_line(earlier)
  if earlier.last() is some(previous)
      and previous.plus_ones.size == 0
      and last.plus_ones.size == 0 {
    above[..above.size - 1] + [above[above.size - 1] + invited_in(last)]
  } else {
    above + [invited_in(last)]
  }
}

spec fn invited_in(party: Party) -> [[u8]] {
  named = party.plus_ones.filter_map(plus_one => plus_one.name).map(name => name.bytes)
  unnamed = party.plus_ones.size - named.size
  [party.guest.name.bytes]
    + named
    + if unnamed == 0 {
      []
    } else if unnamed == 1 {
      ["Guest".bytes]
    } else {
      [signed_decimal(unnamed) + " Guests"]
    }
}

spec fn as_phrase(names: [[u8]]) -> [u8] {
  if names.size <= 1 { return names.join("") }
  names[..names.size - 1].join(", ") + " and " + names[names.size - 1]
}

pub fn lines(household: Household) -> List<Text> {
  claim result == envelope_for(household)

  address: List<Text> = if household.line.address.is_empty() {
    ["[address needed]"]
  } else {
    household.line.address
  }

  name_lines(household.parties) + address
}

// A guest with plus-ones has a line of their own, so that it's plain whose companions they are.
fn name_lines(parties: [Party]) -> List<Text> {
  claim result == names_by_line(parties).map(names => as_phrase(names))

  var groups = List<List<Text>>()
  for at, party in parties {
    invariant groups == names_by_line(parties[..at])

    shares_line = at > 0 and party.plus_ones.is_empty() and parties[at - 1].plus_ones.is_empty()
    if not shares_line { groups.push([]) }
    groups[groups.size - 1].append(names_in(party))
  }

  groups.map(names => join_names(names))
}

fn names_in(party: Party) -> List<Text> {
  claim result == invited_in(party)

  var names = [party.guest.name] + party.plus_ones.filter_map(plus_one => plus_one.name)
  match party.plus_ones.count(plus_one => plus_one.name is none) {
    0 => {}
    1 => names.push("Guest")
    unnamed => names.push("{unnamed} Guests")
  }

  names
}

fn join_names(names: [Text]) -> Text {
  require names.size > 0
  claim result == as_phrase(names)

  last = names.size - 1
  if last == 0 { names[0] } else { "{names[..last].join(", ")} and {names[last]}" }
}

pub spec fn have_same_names(one: [Party], other: [Party]) -> Bool {
  one.size == other.size and every at, party in one {
    party.guest.name == other[at].guest.name
      and party.plus_ones.map(plus_one => plus_one.name)
        == other[at].plus_ones.map(plus_one => plus_one.name)
  }
}

// No reply, whether the household's or a person's, has any part in an envelope.
pub proof fn goes_by_names_and_address(one: Household, other: Household) {
  require one.line.address == other.line.address, have_same_names(one.parties, other.parties)
  claim envelope_for(one) == envelope_for(other)

  lines_go_by_names(one.parties, other.parties)
}

proof fn lines_go_by_names(one: [Party], other: [Party]) {
  require have_same_names(one, other)
  claim names_by_line(one) == names_by_line(other)

  if one.size > 0 {
    last = one.size - 1
    lines_go_by_names(one[..last], other[..last])
    named_go_by_names(one[last].plus_ones, other[last].plus_ones)
  }
}

proof fn named_go_by_names(one: [PlusOne], other: [PlusOne]) {
  require one.map(plus_one => plus_one.name) == other.map(plus_one => plus_one.name)
  claim one.filter_map(plus_one => plus_one.name) == other.filter_map(plus_one => plus_one.name)

  if one.size > 0 {
    named_go_by_names(one[..one.size - 1], other[..one.size - 1])
  }
}
