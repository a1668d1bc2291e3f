// The tests of placeholders and names in entries.tests pin down `wording` and `begins_with_number`,
// and these do the rest.
import ./helpers { single_spaced }

table Piece   | written: Str | in_key: Str | is_space: Bool {
  small       | "a"          | "a"         | false
  capital     | "B"          | "b"         | false
  digit       | "7"          | "7"         | false
  hyphen      | "-"          | "-"         | false
  accented    | "É"          | "é"         | false
  decomposed  | "e\u{301}"   | "é"         | false
  unaccented  | "e"          | "e"         | false
  chinese     | "李"         | "李"        | false
  apostrophe  | "'"          | "'"         | false
  closing     | "’"          | "'"         | false
  opening     | "‘"          | "'"         | false
  zero_width  | "\u{200b}"   | ""          | false
  soft_hyphen | "\u{ad}"     | ""          | false
  space       | " "          | " "         | true
  tab         | "\t"         | " "         | true
  no_break    | "\u{a0}"     | " "         | true
}

test "tidying changes only spaces, and a key only case, apostrophes and what doesn't show" (
  pieces: List<Piece>,
) {
  field = pieces.map(piece => "{piece.written}").join("")
  expect tidy(field)
    == single_spaced(pieces.map(piece => if piece.is_space { " " } else { "{piece.written}" }))
  expect key(field) == single_spaced(pieces.map(piece => "{piece.in_key}"))
  expect is_blank(field) == pieces.all(piece => piece.in_key.is_blank())
  expect has_letter(field) == pieces.any(
    piece => piece is :small | :capital | :accented | :decomposed | :unaccented | :chinese
  )
}

test "every letter has one key, whatever its case" {
  for code in 0..=0x10_ffff {
    char = Char.of(u32(code)) else continue

    // The capital of a dotless i is I, whose small form is i in most languages.
    if char == 'ı' or not (unicode.is_letter(char) or unicode.is_lower(char)) { continue }
    written = "{char}"
    for recased in [unicode.upper(written), unicode.lower(written), unicode.lower_simple(written)] {
      if recased == written { continue }
      expect key("a{recased}") == key("a{written}")
      expect key("{recased}a") == key("{written}a")
    }
  }
}

// An invisible character doesn't change a key, but takes it off the shortcut.
test "an ASCII field has the same key with or without the shortcut" (bytes: List<u8>) {
  field = bytes.map(byte => byte % 128).utf8_lossy()
  expect key(field) == key("{field}\u{200b}")
}

test "a key is spelled as a meal should be shown" {
  expect key("ΓΎΡΟΣ ΣΟΥΒΛΆΚΙ") == "γύρος σουβλάκι"
  expect key("İskender Balık") == "iskender balık"
}
