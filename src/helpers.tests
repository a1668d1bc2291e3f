// What the tests of several modules share.
import ./households { parse }
import ./mistakes { Mistake }
import ./roll { Standing }

// The warnings' words. They're typed out here, and not taken from the code that's being tested.
pub const reply_like_first_field = "warning: the first field looks like a reply, but is taken as "
  + "part of the address. Write @ REPLY | ADDRESS, where REPLY is just yes or no"

pub const reply_in_later_field = "warning: this yes or no is taken as part of the address. "
  + "A household's reply goes first: @ REPLY | ADDRESS"

pub const misplaced_yes =
  "warning: this isn't counted, as the yes is misplaced. Write NAME | REPLY | MEAL"

pub const several_people = "warning: this looks like more than one person, but a line counts as one"

pub const no_letter_first =
  "warning: this doesn't begin with a letter, but is taken to be a person. A comment begins with #"

pub const digit_in_name = "warning: this name has a digit in it. An address belongs on the @ line"

pub fn repeated_name(name: Str, first_line: Int) -> Text {
  "warning: {name} is also on line {first_line}, and is taken to be a different person"
}

pub fn counted_without_guest(guest_name: Str) -> Text {
  "warning: this named plus-one is counted, though {guest_name} hasn't accepted"
}

// The message for the mistake that `step` fails with, or else "accepted".
pub fn verdict_of<T>(step: fn() -> T fails Mistake) -> Text {
  _ = step() catch mistake { return mistake.message() }
  "accepted"
}

pub fn list_verdict(list: Str) -> Text { verdict_of(() => parse(list)) }

// Whether each person is counted, awaited or not coming, in the list's order.
pub fn standings(list: Str) -> List<Standing> {
  roll.everyone(parse(list).households).map(person => person.standing)
}

pub fn single_spaced(parts: [Text]) -> Text { parts.join("").words().list().join(" ") }
