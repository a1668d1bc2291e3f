// Points out lines that are valid, but may spoil an envelope or give the caterer a wrong number.
//
// Each warning is a case of Doubt, with one function that notices it and one message in `explain`.
// `check_household` and `check_person` give the order that a line's warnings come in.
import unicode
import ./entries { HouseholdLine }
import ./households { Household }
import ./roll { Person }
import ./spelling { key, without_punctuation }

type Doubt =
  | reply_like_first_field
  | reply_in_later_field
  | misplaced_yes
  | several_people
  | no_letter_first
  | digit_in_name
  | repeated_name(name: Str, first_line: Int)
  | counted_without_guest(guest_name: Str)

// The warnings come in the order of their lines.
pub fn about(households: [Household]) -> List<Text> {
  var review = Review {}
  for household in households {
    review.check_household(household.line)
    for party in household.parties {
      members = roll.members(party)
      for person in members { review.check_person(person, guest: members[0]) }
    }
  }

  review.warnings
}

type Review { first_line_by_name: Map<Text, Int> = Map(), warnings: List<Text> = [] }

fn Review.check_household(edit self, line: HouseholdLine) {
  if has_reply_like_first_field(line) { @warn(line.line_number, :reply_like_first_field) }
  if has_reply_in_later_field(line) { @warn(line.line_number, :reply_in_later_field) }
}

// `guest` is the one whose party this is, and so may be `person` themselves.
fn Review.check_person(edit self, person: Person, guest: Person) {
  line_number = person.line_number
  name_key = key(own_name(person) else "")
  if has_misplaced_yes(person, name_key) { @warn(line_number, :misplaced_yes) }
  if own_name(person) is some(name) {
    if has_several_people(name_key) { @warn(line_number, :several_people) }
    if has_no_letter_first(name_key) { @warn(line_number, :no_letter_first) }
    if has_digit_in_name(name) { @warn(line_number, :digit_in_name) }
    if @find_repeated_name(name_key, line_number) is some(first_line) {
      @warn(line_number, :repeated_name(name, first_line))
    }
  }

  if is_counted_without_guest(person, guest) and own_name(guest) is some(guest_name) {
    @warn(line_number, :counted_without_guest(guest_name))
  }
}

fn own_name(person: Person) -> Str? {
  if person.name is :own(name) { name } else { none }
}

fn has_reply_like_first_field(line: HouseholdLine) -> Bool {
  if line.reply != :awaited { return false }
  field_key = key(line.first_field)
  begins_with_reply = entries.is_reply(without_punctuation(field_key).cut(' ').0)
  field_key == "?" or (begins_with_reply and not begins_with_house_number(field_key))
}

// As in "No. 10 Mill Lane" or "(No.10)".
fn begins_with_house_number(field_key: Str) -> Bool {
  (_, from_first_word) = unicode.split_prefix_where(field_key, char => not unicode.is_letter(char))
  rest = from_first_word.strip_prefix("no.") else return false
  rest.trim_start().chars.first() is some(char) and unicode.is_digit(char)
}

// A yes or no in the first field was taken as the reply, so any that's in the address came later.
fn has_reply_in_later_field(line: HouseholdLine) -> Bool {
  line.address.any(field => entries.is_reply(key(field)))
}

fn has_misplaced_yes(person: Person, name_key: Str) -> Bool {
  rsvp = person.rsvp
  has_own_reply = rsvp.reply != :awaited and not rsvp.follows_household
  person.standing != :counted
    and not has_own_reply
    and (has_word(name_key, "yes")
      or (rsvp.meal is some(meal) and has_word(meal, "yes"))
      or (rsvp.note is some(note) and has_word(key(note), "yes")))
}

fn has_several_people(name_key: Str) -> Bool { has_word(name_key, "and") or name_key.has('&') }

// Here a word ends at anything but a letter, while `spelling.wording` keeps digits and pictures in
// it. That one decides what a field means, so it mustn't take "yes2" for a reply. A warning only
// asks for a second look, so it should notice the yes there.
fn has_word(text: Str, word: Str) -> Bool {
  unicode.split_where(text, char => not unicode.is_letter(char)).has(word)
}

fn has_no_letter_first(name_key: Str) -> Bool {
  name_key.chars.first() is some(first) and not unicode.is_letter(first)
}

fn has_digit_in_name(name: Str) -> Bool { name.chars.any(unicode.is_digit) }

// Returns the earlier line that first had this name. A new name is remembered for the lines below.
fn Review.find_repeated_name(edit self, name_key: Str, line_number: Int) -> Int? {
  first_line = @first_line_by_name.get_or_insert(name_key, line_number)
  if first_line == line_number { none } else { first_line }
}

// Only a named plus-one can be. Their "name" may be a stand-in that the format doesn't know, such
// as "her boyfriend".
fn is_counted_without_guest(person: Person, guest: Person) -> Bool {
  person.standing == :counted and guest.standing != :counted
}

fn Review.warn(edit self, line_number: Int, doubt: Doubt) {
  @warnings.push("line {line_number}: warning: {explain(doubt)}")
}

fn explain(doubt: Doubt) -> Text {
  match doubt {
    :reply_like_first_field =>
      "the first field looks like a reply, but is taken as part of the address. "
        + "Write @ REPLY | ADDRESS, where REPLY is just yes or no"
    :reply_in_later_field => "this yes or no is taken as part of the address. "
      + "A household's reply goes first: @ REPLY | ADDRESS"
    :misplaced_yes => "this isn't counted, as the yes is misplaced. Write NAME | REPLY | MEAL"
    :several_people => "this looks like more than one person, but a line counts as one"
    :no_letter_first =>
      "this doesn't begin with a letter, but is taken to be a person. A comment begins with #"
    :digit_in_name => "this name has a digit in it. An address belongs on the @ line"
    :repeated_name(name, first_line) =>
      "{name} is also on line {first_line}, and is taken to be a different person"
    :counted_without_guest(guest_name) =>
      "this named plus-one is counted, though {guest_name} hasn't accepted"
  }
}
