// Points out lines that are valid, but may spoil an envelope or give the caterer a wrong number.
import unicode
import ./entries { Rsvp }
import ./households { Household }
import ./roll { Person }
import ./spelling

// The warnings come in the order of their lines.
pub fn about(households: [Household]) -> List<Text> {
  var review = Review {}
  for household in households {
    if household.line.reply == :awaited {
      review.check_first_field(household.line.line_number, household.line.first_field)
    }

    review.check_address(household.line.line_number, household.line.address)
    for party in household.parties {
      members = roll.members(party)
      for person in members {
        review.check_person(person)

        // The "name" may be a stand-in that the format doesn't know, such as "her boyfriend".
        if person.standing == :counted and members[0].standing != :counted {
          review.warn(
            person.line_number,
            "this named plus-one is counted, though {party.guest.name} hasn't accepted",
          )
        }
      }
    }
  }

  review.warnings
}

type Review { first_line_by_name: Map<Text, Int> = Map(), warnings: List<Text> = [] }

fn Review.check_first_field(edit self, line_number: Int, field: Str) {
  field_key = spelling.key(field)
  begins_with_reply = entries.is_reply(spelling.wording(field).cut(' ').0)
  if field_key == "?" or (begins_with_reply and not begins_with_house_number(field_key)) {
    @warn(
      line_number,
      "the first field looks like a reply, but is taken as part of the address. "
        + "Write @ REPLY | ADDRESS, where REPLY is just yes or no",
    )
  }
}

// As in "No. 10 Mill Lane" or "(No.10)".
fn begins_with_house_number(field_key: Str) -> Bool {
  (_, from_first_word) = unicode.split_prefix_where(field_key, char => not unicode.is_letter(char))
  rest = from_first_word.strip_prefix("no.") else return false
  rest.trim_start().chars.first() is some(char) and unicode.is_digit(char)
}

// A yes or no in the first field was taken as the reply, so any that's in the address came later.
fn Review.check_address(edit self, line_number: Int, address: [Text]) {
  if address.any(field => entries.is_reply(spelling.key(field))) {
    @warn(
      line_number,
      "this yes or no is taken as part of the address. A household's reply goes first: @ REPLY | ADDRESS",
    )
  }
}

fn Review.check_person(edit self, person: Person) {
  Person { line_number, rsvp, .. } = person
  name: Str? = if person.name is :own(own) { own } else { none }
  is_counted = person.standing == :counted
  name_key = spelling.key(name else "")
  words = words_in(name_key)
  has_own_reply = rsvp.reply != :awaited and not rsvp.follows_household
  if not is_counted and not has_own_reply and (words.has("yes") or has_yes_in_meal_or_note(rsvp)) {
    @warn(line_number, "this isn't counted, as the yes is misplaced. Write NAME | REPLY | MEAL")
  }

  if words.has("and") or name_key.has('&') {
    @warn(line_number, "this looks like more than one person, but a line counts as one")
  }

  written = name else return
  if name_key.chars.first() is some(first) and not unicode.is_letter(first) {
    @warn(
      line_number,
      "this doesn't begin with a letter, but is taken to be a person. A comment begins with #",
    )
  }

  if written.chars.any(unicode.is_digit) {
    @warn(line_number, "this name has a digit in it. An address belongs on the @ line")
  }

  first_line = @first_line_by_name.get_or_insert(name_key, line_number)
  if first_line != line_number {
    @warn(
      line_number,
      "{written} is also on line {first_line}, and is taken to be a different person",
    )
  }
}

fn has_yes_in_meal_or_note(rsvp: Rsvp) -> Bool {
  words_in(rsvp.meal else "").has("yes")
    or (rsvp.note is some(note) and words_in(spelling.key(note)).has("yes"))
}

fn words_in(text: Str) -> List<Str> {
  unicode.split_where(text, char => not unicode.is_letter(char))
}

fn Review.warn(edit self, line_number: Int, message: Str) {
  @warnings.push("line {line_number}: warning: {message}")
}
