// Reads what one line says: the dishes, a household's reply and address, or a person's name, reply,
// meal and note. The spec functions are FORMAT.md's rules, each above the code that follows it.
import ./lines { Line }
import ./placeholders { is_undecided, is_undecided_spec, is_unnamed, is_unnamed_spec }
import ./signs
import ./spelling { begins_with_number, has_letter, is_blank, key, tidy, wording }

pub type Reply = accepted | declined | awaited

// These are the only words that give a reply. `word` has to be in lower case, as a key is.
table reply_for(word: Str) -> Reply? {
  "yes" => :accepted
  "no"  => :declined
  else  => none
}

pub fn is_reply(word: Str) -> Bool { reply_for(word) is not none }

// `meal` is in the form that `key` gives, and is none until a meal is chosen. Someone whose own
// reply is blank or left out follows their household, and `households.parse` gives them its reply.
pub data Rsvp { reply: Reply, meal: Text?, note: Text? = none, follows_household: Bool = false }

// `address` leaves out the reply and any blank field, so only `first_field` shows how the line
// began. A warning needs that to tell "@ ? | Elm St" from "@ | ? | Elm St".
pub data HouseholdLine { line_number: Int, first_field: Text, reply: Reply, address: List<Text> }

pub data Guest { line_number: Int, name: Text, rsvp: Rsvp }
pub data PlusOne { line_number: Int, name: Text?, rsvp: Rsvp }

// Dishes are in the same form as meals.
pub type Entry =
  | menu(dishes: List<Text>)
  | household(HouseholdLine)
  | guest(Guest)
  | plus_one(PlusOne)

pub fn read(line: Line) -> Entry {
  claim if succeeds { (result is :menu(_)) == (line.kind == :menu) }
  claim if succeeds { (result is :household(_)) == (line.kind == :household) }
  claim if succeeds { (result is :guest(_)) == (line.kind == :guest) }

  spec written = fields_of(line)
  claim succeeds == match line.kind {
    :menu => is_valid_menu(written.filter(field => not is_blank(field)))
    :household => not signs.has_trailing_comment_spec(line.text)
    :guest => is_valid_name(written[0])
      and not is_unnamed_spec(wording(written[0]))
      and is_valid_rsvp(written)
      and not has_misplaced_reply(written)
      and not signs.has_household_sign_spec(line.text)
    :plus_one => is_valid_name(written[0])
      and is_valid_rsvp(written)
      and not has_misplaced_reply(written)
      and not signs.has_household_sign_spec(line.text)
  }

  claim if succeeds { not follows_despite_no(result) }

  claim if succeeds and result is :menu(dishes) {
    dishes == written.filter(field => not is_blank(field)).map(dish => key(dish))
      and all_differ(dishes)
  }

  claim if succeeds and result is :household(household) {
    household.line_number == line.number
      and household.first_field == written[0]
      and (household.reply == :accepted) == (key(written[0]) == "yes")
      and (household.reply == :declined) == (key(written[0]) == "no")
      and if key(written[0]) is "yes" | "no" {
        household.address == written[1..].filter(field => not is_blank(field))
      } else {
        household.address == written.filter(field => not is_blank(field))
      }
  }

  claim if succeeds and result is :guest(guest) {
    guest.line_number == line.number
      and guest.name == written[0]
      and is_rsvp_in(guest.rsvp, written)
  }

  claim if succeeds and result is :plus_one(plus_one) {
    plus_one.line_number == line.number
      and is_rsvp_in(plus_one.rsvp, written)
      and if is_unnamed_spec(wording(written[0])) {
        plus_one.name is none
      } else {
        plus_one.name == written[0]
      }
  }

  fields = fields_of(line)
  match line.kind {
    :menu => :menu(read_dishes(line, fields.filter(field => not is_blank(field))))
    :household => :household(read_household(line, fields))
    :guest | :plus_one => read_person(line, fields)
  }
}

fn fields_of(line: Line) -> List<Text> {
  claim result.size == line.text.parts('|').size
  claim every at, field in line.text.split('|').list() { result[at] == tidy(field) }

  line.text.split('|').map(field => tidy(field))
}

spec fn is_valid_menu(dishes: [Text]) -> Bool {
  dishes.size > 0
    and (every dish in dishes { not dish.has('#') and not is_undecided_spec(wording(dish)) })
    and every b in 0..dishes.size {
      every a in 0..b { key(dishes[a]) != key(dishes[b]) }
    }
}

pub spec fn all_differ(names: [Text]) -> Bool {
  every b in 0..names.size {
    every a in 0..b { names[a] != names[b] }
  }
}

fn read_dishes(line: Line, fields: [Text]) -> List<Text> {
  claim succeeds == is_valid_menu(fields)
  claim if succeeds {
    result == fields.map(dish => key(dish)) and all_differ(result)
  }

  if fields.any(field => field.has('#')) { fail line.mistake(:trailing_comment) }
  if fields.is_empty() { fail line.mistake(:empty_menu) }
  dishes = fields.map(dish => key(dish))
  var seen = Set<Text>()
  for at, dish in dishes {
    invariant every other: Text { seen.has(other) == dishes[..at].has(other) }
    invariant all_differ(dishes[..at])

    if is_undecided(wording(fields[at])) { fail line.mistake(:undecided_dish(fields[at])) }
    if seen.has(dish) { fail line.mistake(:repeated_dish(dish)) }
    seen.add(dish)
  }

  dishes
}

fn read_household(line: Line, fields: [Text]) -> HouseholdLine {
  require fields.size > 0

  if signs.has_trailing_comment(line.text) { fail line.mistake(:trailing_comment) }
  reply = reply_for(key(fields[0]))
  address = if reply is none { fields } else { fields[1..] }
  HouseholdLine {
    line_number: line.number,
    first_field: fields[0],
    reply: reply else :awaited,
    address: address.filter(field => not is_blank(field)),
  }
}

// A guest and a plus-one are written alike, except that a guest has to be named.
fn read_person(line: Line, fields: [Text]) -> Entry {
  require fields.size > 0

  // This comes first, as the fields of two lines that were joined would be misread.
  if signs.has_household_sign(line.text) { fail line.mistake(:household_sign) }
  NameField { name, ends_in_reply } = read_name(line, fields[0])
  if line.kind == :guest and name is none { fail line.mistake(:unnamed_guest) }
  rsvp = read_rsvp(line, fields, name_ends_in_reply: ends_in_reply)
  if line.kind == :guest and name is some(own) {
    :guest(Guest { line_number: line.number, name: own, rsvp })
  } else {
    :plus_one(PlusOne { line_number: line.number, name, rsvp })
  }
}

spec fn is_valid_name(name: Str) -> Bool {
  not name.has('#')
    and not name.has('+')
    and (key(name) is "" | "?" | "1"
      or (has_letter(key(name)) and not begins_with_number(wording(name))))
}

// `name` is none for a placeholder.
data NameField { name: Str?, ends_in_reply: Bool }

fn read_name(line: Line, name: Str) -> NameField {
  if name.has('#') { fail line.mistake(:trailing_comment) }
  if name.has('+') { fail line.mistake(:plus_in_name) }
  name_key = key(name)
  words = spelling.without_punctuation(name_key)
  if name_key is not "" | "?" | "1" {
    if not has_letter(name_key) { fail line.mistake(:not_a_name(name)) }
    if begins_with_number(words) { fail line.mistake(:number_before_name) }
  }

  NameField {
    name: if is_unnamed(words) { none } else { name },
    ends_in_reply: is_reply(last_word(words)),
  }
}

fn last_word(words: Str) -> Str { words.cut_last(' ').1 else words }

// `fields` is always the whole of a person's line: NAME | REPLY | MEAL | NOTE.
spec fn name_in(fields: [Text]) -> Str { fields.get(0) else "" }
spec fn reply_in(fields: [Text]) -> Str { fields.get(1) else "" }
spec fn meal_in(fields: [Text]) -> Str { fields.get(2) else "" }
spec fn note_in(fields: [Text]) -> Str { fields.get(3) else "" }

spec fn is_valid_rsvp(fields: [Text]) -> Bool {
  fields.size <= 4
    and key(reply_in(fields)) is "yes" | "no" | "" | "?"
    and every field in fields { not field.has('#') }
}

spec fn has_misplaced_reply(fields: [Text]) -> Bool {
  key(reply_in(fields)) == ""
    and (has_last_word(wording(name_in(fields)), "yes")
      or has_last_word(wording(name_in(fields)), "no")
      or wording(meal_in(fields)) is "yes" | "no"
      or wording(note_in(fields)) is "yes" | "no")
}

spec fn has_last_word(words: [u8], last: [u8]) -> Bool {
  words == last or words.ends_with(" " + last)
}

spec fn is_rsvp_in(rsvp: Rsvp, fields: [Text]) -> Bool {
  reply = key(reply_in(fields))
  meal = meal_in(fields)
  note = note_in(fields)
  (rsvp.reply == :accepted) == (reply == "yes")
    and (rsvp.reply == :declined) == (reply == "no")
    and rsvp.follows_household == (reply == "")
    and (if is_blank(note) { rsvp.note is none } else { rsvp.note is some(kept) and kept == note })
    and if is_undecided_spec(wording(meal)) {
      rsvp.meal is none
    } else {
      rsvp.meal is some(chosen) and chosen == key(meal)
    }
}

fn read_rsvp(line: Line, fields: [Text], name_ends_in_reply: Bool) -> Rsvp {
  if fields.any(field => field.has('#')) { fail line.mistake(:trailing_comment) }
  if fields.size > 4 { fail line.mistake(:too_many_fields) }
  written_reply = fields.get(1) else ""
  reply_key = key(written_reply)
  reply = reply_for(reply_key)
  if reply is none and reply_key is not "" | "?" {
    fail line.mistake(:unknown_reply(written_reply))
  }

  meal_key = key(fields.get(2) else "")
  meal_words = spelling.without_punctuation(meal_key)
  note = fields.get(3) else ""
  if reply_key.is_empty()
      and (name_ends_in_reply or is_reply(meal_words) or is_reply(wording(note))) {
    fail line.mistake(:misplaced_reply)
  }

  Rsvp {
    reply: reply else :awaited,
    meal: if is_undecided(meal_words) { none } else { meal_key },
    note: if is_blank(note) { none } else { note },
    follows_household: reply_key.is_empty(),
  }
}

// Whether someone would take their household's reply, though their own line seems to decline.
pub spec fn follows_despite_no(entry: Entry) -> Bool {
  match entry {
    :menu(_) | :household(_) => false
    :guest(guest) => guest.rsvp.follows_household and says_no(guest.name, guest.rsvp)
    :plus_one(plus_one) => plus_one.rsvp.follows_household and says_no(plus_one.name, plus_one.rsvp)
  }
}

spec fn says_no(name: Text?, rsvp: Rsvp) -> Bool {
  (name is some(own) and has_last_word(wording(own), "no"))
    or (rsvp.meal is some(meal) and spelling.without_punctuation(meal) == "no")
    or (rsvp.note is some(note) and wording(note) == "no")
}
