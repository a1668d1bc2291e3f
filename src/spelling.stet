// Cleans up a field's text, so that different ways of typing the same thing compare as equal.
//
// The proofs take everything here as given. The code and its claims both call these functions, so
// a slip in one wouldn't fail a proof, and only the tests would catch it.
import unicode
import ./lines

// Drops the spaces around a field, and makes each run of them inside it one space.
pub fn tidy(field: Str) -> Text { unicode.words(field).join(" ") }

// Spellings that differ only in case, spacing, style of apostrophe or invisible characters have the
// same key.
pub fn key(written: Str) -> Text {
  // Most fields are ASCII, and needn't go through Unicode's tables.
  if written.is_ascii() { return tidy(written).lower_ascii() }

  var visible = ""
  for char in written.chars {
    if unicode.is_default_ignorable(char) { continue }
    visible.push_char(if char is '‘' | '’' { '\'' } else { char })
  }

  unicode.nfc(without_case(tidy(visible)))
}

// Lower case alone would keep ß apart from SS. Folding alone would misspell a meal, since it leaves
// a second dot on the i from İ, and ends a Greek word with σ where `lower` writes ς.
fn without_case(text: Str) -> Text {
  folded = unicode.fold_full(unicode.nfd(text))
  unicode.lower(folded.replace("i\u{307}", "i").replace("σ", "Σ"))
}

// A field's key with its punctuation taken as spaces, so that "(T.B.D.)" is "t b d". Closing the
// gaps up would take the name "T. Ba" for a placeholder.
pub fn wording(field: Str) -> Text { without_punctuation(key(field)) }

// This gives the wording of a field whose key is already known.
pub fn without_punctuation(text: Str) -> Text {
  tidy(unicode.split_where(text, is_punctuation).join(" "))
}

// This includes signs such as < and ~, but not pictures, since an emoji can stand for a meal.
fn is_punctuation(char: Char) -> Bool {
  unicode.is_punctuation_or_symbol(char) and unicode.category(char) != :other_symbol
}

// Pasted text can leave an invisible character behind, which mustn't pass for an address.
pub fn is_blank(field: Str) -> Bool { field.chars.all(lines.is_invisible) }

pub fn has_letter(name: Str) -> Bool { name.chars.any(unicode.is_letter) }

// The number has to be a word by itself, since "2nd Lt." and "2LT" are titles.
pub fn begins_with_number(words: Str) -> Bool {
  unicode.words(words).first() is some(word) and word.chars.all(unicode.is_digit)
}
