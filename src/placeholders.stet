// Knows what people write for a name or a meal that they don't know yet. Taking "+1" or "+ Guest"
// for a name would order a meal for the companion of someone who isn't coming.
//
// `words` is always in the form that `spelling.wording` gives. Each `_spec` function is FORMAT.md's
// rule. It has its own list of words, so that one slip can't change both it and the code.

pub spec fn is_unnamed_spec(words: [u8]) -> Bool {
  is_not_known_yet(words)
    or words is "1" | "one" | "plus one" | "plusone" | "plus 1" | "plus1" | "guest"
    or words is "unnamed" | "n a" | "date" | "partner"
    or (words.starts_with("guest ") and is_number(words[6..]))
    or (words.starts_with("guest") and is_number(words[5..]))
}

spec fn is_number(word: [u8]) -> Bool {
  word.size > 0 and every byte in word { '0' <= byte <= '9' }
}

const unknown_names: List<Text> = [
  "", "1", "one", "plus one", "plusone", "plus 1", "plus1", "guest", "unknown", "tba", "t b a",
  "tbc", "t b c", "tbd", "t b d", "unnamed", "n a", "date", "partner",
]

pub fn is_unnamed(words: Str) -> Bool {
  claim result == is_unnamed_spec(words)

  unknown_names.has(words) or is_numbered_guest(words)
}

// "Guest 2" is one person. As in "plus1", the space can be left out.
fn is_numbered_guest(words: Str) -> Bool {
  rest = words.strip_prefix("guest") else return false
  number = rest.trim_prefix(" ")
  not number.is_empty() and number.bytes.all(byte => byte.is_digit())
}

pub spec fn is_undecided_spec(words: [u8]) -> Bool {
  is_not_known_yet(words) or words is "undecided"
}

spec fn is_not_known_yet(words: [u8]) -> Bool {
  words is "" | "unknown" | "tba" | "t b a" | "tbc" | "t b c" | "tbd" | "t b d"
}

const unknown_meals: List<Text> = [
  "", "undecided", "unknown", "tba", "t b a", "tbc", "t b c", "tbd", "t b d",
]

pub fn is_undecided(words: Str) -> Bool {
  claim result == is_undecided_spec(words)

  unknown_meals.has(words)
}
