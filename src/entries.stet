// Reads what one line says: an address, or a person's name, reply and meal.
import unicode
import ./lines { Line }

pub type Reply = accepted | declined | awaited

// `meal` is in the form that `key` gives, and is none until a meal is chosen.
pub data Rsvp { reply: Reply, meal: Text? }

pub data Guest { line_number: Int, name: Text, rsvp: Rsvp }
pub data PlusOne { line_number: Int, name: Text?, rsvp: Rsvp }

pub type Entry = household(address: List<Text>) | guest(Guest) | plus_one(PlusOne)

// What people write for a name or a meal that they don't know yet. Taking "+1" or "+ Guest" for a
// name would order a meal for the companion of someone who isn't coming.
const unknown_names: List<Text> = [
  "", "?", "1", "one", "plus one", "plus-one", "guest", "unknown", "tba", "tbd",
]

const unknown_meals: List<Text> = ["", "?", "-", "undecided", "unknown", "tba", "tbd"]

pub fn read(line: Line) -> Entry {
  claim if succeeds { (result is :household(_)) == (line.kind == :household) }
  claim if succeeds { (result is :guest(_)) == (line.kind == :guest) }

  fields = line.text.split('|').map(field => unicode.words(field).join(" "))
  match line.kind {
    :household => :household(fields.filter(field => not is_blank(field)))
    :guest => {
      name = read_name(line, fields[0]) else fail line.mistake(:unnamed_guest)
      :guest(Guest { line_number: line.number, name, rsvp: read_rsvp(line, fields[1..]) })
    }
    :plus_one => {
      name = read_name(line, fields[0])
      :plus_one(PlusOne { line_number: line.number, name, rsvp: read_rsvp(line, fields[1..]) })
    }
  }
}

// Spellings that differ only in case, spacing or invisible characters have the same key.
pub fn key(written: Str) -> Text {
  var visible = ""
  for char in written.chars {
    if not unicode.is_default_ignorable(char) { visible.push_char(char) }
  }

  unicode.nfc(unicode.lower(unicode.words(visible).join(" ")))
}

// Pasted text can leave an invisible character behind, which mustn't pass for an address.
fn is_blank(field: Str) -> Bool { field.chars.all(lines.is_invisible) }

fn read_name(line: Line, name: Str) -> Text? {
  if name.has('#') { fail line.mistake(:comment_after_person) }
  if name.has('+') { fail line.mistake(:plus_in_name) }
  name_key = key(name)
  if unknown_names.has(name_key) { return none }
  if not name_key.chars.any(unicode.is_letter) { fail line.mistake(:not_a_name(name)) }
  name
}

fn read_rsvp(line: Line, fields: [Text]) -> Rsvp {
  if fields.any(field => field.has('#')) { fail line.mistake(:comment_after_person) }
  if fields.size > 2 { fail line.mistake(:too_many_fields) }
  written_reply = fields.get(0) else ""
  reply = reply_for(key(written_reply)) else fail line.mistake(:unknown_reply(written_reply))
  meal = key(fields.get(1) else "")
  Rsvp { reply, meal: if unknown_meals.has(meal) { none } else { meal } }
}

table reply_for(word: Str) -> Reply? {
  "yes"     => :accepted
  "no"      => :declined
  "" or "?" => :awaited
  else      => none
}
