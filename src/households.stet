// Puts each guest in their household, and each plus-one with their guest.
part commenting_out

import ./entries { Entry, Guest, HouseholdLine, PlusOne }
import ./household_replies
import ./indentation
import ./lines { Kind, Line }
import ./menu
import ./mistakes { Mistake }

// A guest, and the companions that they may bring.
pub data Party { guest: Guest, plus_ones: List<PlusOne> }

pub data Household { line: HouseholdLine, parties: List<Party> }
pub data GuestList { menu: List<Text>?, households: List<Household> }

// Meals are held to the menu only once the list has no other mistake.
pub fn parse(file: [u8]) -> GuestList {
  claim succeeds
    == (read_lines(file) returns list and menu.is_kept(household_replies.pass_down(list)))
  claim if succeeds { result == household_replies.pass_down(read_lines(file)) }
  claim if read_lines(file) fails other { fails mistake and mistake == other }
  claim if read_lines(file) returns written
      and household_replies.pass_down(written) returns list
      and not menu.is_kept(list) {
    fails Mistake { line_number, .. } and menu.is_first_off_menu(line_number, list)
  }

  list = household_replies.pass_down(read_lines(file))
  menu.check(list)
  list
}

// All of the indentation is checked before any line's fields are read.
fn read_lines(file: [u8]) -> GuestList {
  // Unclear indentation is refused at its first line, whatever else is wrong with the fields.
  claim if lines.split(file) returns list and not indentation.is_all_clear(list) {
    fails Mistake { line_number, .. } and indentation.is_first_unclear(line_number, list)
  }

  // A list is refused only for a reason that FORMAT.md gives.
  claim succeeds
    == (lines.split(file) returns list
      and indentation.is_all_clear(list)
      and has_no_misplaced_menu(list)
      and has_no_empty_household(list)
      and every line in list { entries.read(line) succeeds })

  // The menu and the households hold what each line says, in the list's order, and nothing else.
  claim if succeeds {
    lines.split(file) returns list
      and written_out(result).size == list.size
      and every at, line in list { written_out(result)[at] == entries.read(line) }
  }

  // Nobody takes their household's reply if their name ends in no, or their meal or note is just
  // no.
  claim if succeeds {
    every entry in written_out(result) { not entries.follows_despite_no(entry) }
  }

  claim if succeeds and result.menu is some(dishes) { entries.all_differ(dishes) }

  list = lines.split(file)
  indentation.check(list)
  refuse_misplaced_menus(list)
  refuse_empty_households(list)
  nest(list.map(line => entries.read(line)))
}

// Only the first line may be a menu, so there's at most one, and it's above every household.
spec fn has_no_misplaced_menu(list: [Line]) -> Bool {
  every at, line in list {
    if line.kind == :menu { at == 0 }
  }
}

fn refuse_misplaced_menus(list: [Line]) {
  claim succeeds == has_no_misplaced_menu(list)

  for at, line in list {
    if at == 0 or line.kind != :menu { continue }
    if list[0].kind == :menu { fail line.mistake(:second_menu(list[0].number)) }
    fail line.mistake(:menu_below_household)
  }
}

spec fn has_no_empty_household(list: [Line]) -> Bool {
  every at, line in list {
    if line.kind == :household { at + 1 < list.size and list[at + 1].kind == :guest }
  }
}

// An empty household is likely half of an address, or has lost its guests to another household.
fn refuse_empty_households(list: [Line]) {
  claim succeeds == has_no_empty_household(list)

  for at, line in list {
    has_guest = list.get(at + 1) is some(next) and next.kind == :guest
    if line.kind == :household and not has_guest { fail line.mistake(:empty_household) }
  }
}

// The entries that it would take to write the list out again.
spec fn written_out(list: GuestList) -> [Entry] {
  menu_written_out(list.menu) + households_written_out(list.households)
}

spec fn menu_written_out(offered: List<Text>?) -> [Entry] {
  if offered is some(dishes) { [Entry.menu(dishes)] } else { [] }
}

spec fn households_written_out(households: [Household]) -> [Entry] {
  households.flat_map(
    household => [Entry.household(household.line)] + parties_written_out(household.parties)
  )
}

spec fn parties_written_out(parties: [Party]) -> [Entry] {
  parties.flat_map(
    party => [Entry.guest(party.guest)] + party.plus_ones.map(plus_one => Entry.plus_one(plus_one))
  )
}

// Whether any menu comes first, and there's a household for every guest to join, and a guest for
// every plus-one.
spec fn has_place_for_everyone(list: [Entry]) -> Bool {
  every at, entry in list {
    match entry {
      :menu(_) => at == 0
      :household(_) => true
      :guest(_) => at > 0 and list[at - 1] is not :menu(_)
      :plus_one(_) => at > 0 and list[at - 1] is :guest(_) | :plus_one(_)
    }
  }
}

fn nest(list: [Entry]) -> GuestList {
  proved require has_place_for_everyone(list)
  claim never panics

  // Nobody is lost, repeated or moved.
  claim written_out(result) == list

  var offered: List<Text>? = none, households = List<Household>()
  for at, entry in list {
    invariant menu_written_out(offered) + households_written_out(households) == list[..at]
    invariant if at > 0 and list[at - 1] is not :menu(_) { households.size > 0 }
    invariant if at > 0 and list[at - 1] is :guest(_) | :plus_one(_) {
      households[households.size - 1].parties.size > 0
    }

    match entry {
      :menu(dishes) => offered = dishes
      :household(line) => households.push(Household { line, parties: [] })
      :guest(guest) => {
        edit household = households.last() else panic("a guest has no household")
        household.parties.push(Party { guest, plus_ones: [] })
      }
      :plus_one(plus_one) => {
        edit household = households.last() else panic("a plus-one has no household")
        edit party = household.parties.last() else panic("a plus-one has no guest")
        party.plus_ones.push(plus_one)
      }
    }
  }

  GuestList { menu: offered, households }
}
